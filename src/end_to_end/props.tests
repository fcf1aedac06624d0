// Declaring props, giving them, and deciding conditions by them.
import server/scenarios
import ./harness { expect_no_problems, expect_problems, expect_refusal }

test "props mend a link in a link, choose an element, and make conditions agree" with scenarios {
  site = """
    <component name="Byline">
    <prop name="linked" default="true"/>
    <p>\{#if author.url && linked}<a>\{author.name}</a>\{:else}\{author.name}\{/if}</p>
    </component>
    <component name="Card">
    <prop name="as" values="li div"/>
    <prop name="href"/>
    \{#if as === "li" && href}<li><a><Byline linked=\{!href}/></a></li>
    \{:else if as !== "div"}<li><Byline/></li>\{:else}<div><Byline linked/></div>\{/if}
    </component>
    <component name="Facts">
    <prop name="dated"/>
    <dl><dt/><dd/>\{#if dated}<dt/>\{/if}\{#if dated}<dd/>\{/if}</dl>
    </component>
    <page name="P">
    <a><Byline linked=\{false} class="small"/></a>
    <ul>\{#each+ stories as story}<Card \{...story} as="li"/>\{/each}</ul>
    <Facts dated=\{story.date}/>
    </page>
    """
  expect_no_problems(site)
}

test "a mistaken declaration can't turn a branch off" with scenarios {
  advice = "can't be listed: use spaces between values, or a flag for true and false"
  (attributes, condition, reason) = each(
    (
      `name="linked" defualt="true"`,
      "linked",
      "<prop> takes only `name`, `values` and `default`, and not `defualt`",
    ),
    (`name="as" values="a,span"`, `as === "a"`, "`a,span` {advice}"),
    (`name="plain" values="true false" default="false"`, "!plain", "`true` {advice}"),
  )
  site = """
    <component name="Byline">
    <prop {attributes}/>
    \{#if {condition}}<a>x</a>\{/if}
    </component>
    <page name="P"><a><Byline as=\{x}/></a></page>
    """
  expect_refusal(site, "site.html:2:1: {reason}")
}

test "a spread undoes the props before it, and not those after it" with scenarios {
  site = """
    <component name="Byline">
    <prop name="linked" default="true"/>
    <p>\{#if author.url && linked}<a>\{author.name}</a>\{:else}\{author.name}\{/if}</p>
    </component>
    <page name="P">
    <a><Byline \{...story} linked=\{false}/></a>
    <a><Byline linked=\{false} \{...story}/></a>
    </page>
    """
  stdout = """
    site.html:7:4: <a> can't be anywhere inside <a>
      site.html:7:1   P       <a>  <-- its rule is broken
      site.html:7:4   P         <Byline>
      site.html:3:1   Byline      <p>
      site.html:3:4   Byline        \{#if author.url && linked} is true
      site.html:3:30  Byline          <a>  <-- here
      the rule at rules:1:1 is `a: transparent, never a`

    1 problem

    """
  expect_problems(site, stdout)
}

test "a default isn't trusted where the use may give the prop" with scenarios {
  site = """
    <component name="Byline">
    <prop name="linked"/>
    \{#if linked}<a>x</a>\{/if}
    </component>
    <page name="P">
    <a><Byline bind:linked=\{x}/></a>
    <a><Byline linked=\{false} :linked=""/></a>
    <a><Byline \{story.attrs}/></a>
    <a><Byline \{"linked"}/></a>
    <a><Byline bind:linked=\{x} \{story.attrs} linked=\{false}/></a>
    <a><Byline \{author} bind:unlinked=\{x} data-linked/></a>
    </page>
    """
  reports = [6, 7, 8, 9].map(line => """
    site.html:{line}:4: <a> can't be anywhere inside <a>
      site.html:{line}:1   P       <a>  <-- its rule is broken
      site.html:{line}:4   P         <Byline>
      site.html:3:1   Byline      \{#if linked} is true
      site.html:3:13  Byline        <a>  <-- here
      the rule at rules:1:1 is `a: transparent, never a`
    """)
  stdout = "{reports.join("\n\n")}\n\n4 problems\n"
  expect_problems(site, stdout)
}

test "a fill's condition is on its own definition's prop, and a problem is reported once"
    with scenarios {
  site = """
    <component name="Box">
    <prop name="linked"/>
    \{#if linked}<a><slot/></a>\{:else}<slot/>\{/if}
    </component>
    <component name="Good">
    <prop name="linked"/>
    <Box linked=\{!linked}>\{#if linked}<a/>\{/if}</Box>
    </component>
    <component name="Bad">
    <prop name="linked"/><prop name="wide"/>
    <Box \{linked}>\{#if linked}<a/>\{/if}</Box>
    </component>
    <page name="P">
    <Good linked=\{x}/><Bad linked/><Bad linked wide/>
    </page>
    """
  stdout = """
    site.html:11:27: <a> can't be anywhere inside <a>
      site.html:11:1   Bad  <Box>
      site.html:3:1    Box    \{#if linked} is true
      site.html:3:13   Box      <a>  <-- its rule is broken
      site.html:3:16   Box        <slot>
      site.html:11:15  Bad          \{#if linked} is true
      site.html:11:27  Bad            <a>  <-- here
      the rule at rules:1:1 is `a: transparent, never a`

    1 problem

    """
  expect_problems(site, stdout)
}

test "a ternary is unknown as a whole, unless it's in parentheses" with scenarios {
  site = """
    <component name="Tag">
    <prop name="linked"/>
    \{#if linked && short ? brief : url}<a/>\{/if}
    \{#if linked && (short ? brief : url)}<a/>\{/if}
    </component>
    <page name="P">
    <a><Tag/></a>
    </page>
    """
  stdout = """
    site.html:7:4: <a> can't be anywhere inside <a>
      site.html:7:1   P    <a>  <-- its rule is broken
      site.html:7:4   P      <Tag>
      site.html:3:1   Tag      \{#if linked && short ? brief : url} is true
      site.html:3:36  Tag        <a>  <-- here
      the rule at rules:1:1 is `a: transparent, never a`

    1 problem

    """
  expect_problems(site, stdout)
}

test "a recursion can deepen its headings while a condition keeps them on the list" with scenarios {
  site = """
    <component name="Heading">
    <prop name="level" values="2 3 4" default="2"/>
    \{#if level === 2}<h2/>\{:else if level === 3}<h3/>\{:else}<h4/>\{/if}
    </component>
    <component name="Thread">
    <prop name="level" values="2 3 4"/>
    <Heading level=\{level}/>
    \{#each replies as reply}
    \{#if level < 4}<Thread level=\{level + 1}/>\{:else}<Thread \{level}/>\{/if}
    \{/each}
    </component>
    <page name="P">
    <h1/><Thread level=\{2}/>
    </page>
    """
  expect_no_problems(site)
}

test "a level that can leave its list is refused" with scenarios {
  site = """
    <component name="Heading">
    <prop name="level" values="2 3 4" default="2"/>
    \{#if level === 2}<h2/>\{:else if level === 3}<h3/>\{:else}<h4/>\{/if}
    </component>
    <component name="Thread">
    <prop name="level" values="2 3 4"/>
    <Heading level=\{level}/>
    \{#each replies as reply}
    \{#if level <= 4}<Thread level=\{level + 1}/>\{:else}<Thread \{level}/>\{/if}
    \{/each}
    </component>
    <page name="P">
    <h1/><Thread level=\{2}/>
    </page>
    """
  reason = "site.html:9:17: Thread's level can be 5, which is off its list: 2 | 3 | 4"
  expect_refusal(site, reason)
}

test "a recursion that one combination can't leave is refused" with scenarios {
  site = """
    <component name="Menu">
    <prop name="open"/>
    \{#if open}<Menu open/>\{/if}
    </component>
    <page name="P">
    <Menu/>
    </page>
    """
  reason = "site.html:1:1: Menu can't finish rendering when open is true, since it reaches a "
    + "recursion with no way out"
  expect_refusal(site, reason)
}
