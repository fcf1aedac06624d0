// These tests run the real main on a simulated machine.
import server/scenarios { CommandResult, run_command, write_file }

// Reports cite these by their lines, so add new ones at the end.
const common_rules = """
  a: transparent, never a;
  p h1 h2 h3 h4 button dt dd td: (#text | a)*;
  li div: (#text | a | p | ul | h2 | h3 | h4)*;
  ul: li+;
  tr: td+;
  dl: (dt+ dd+)+;
  title textarea: #text?;
  hr input: empty;
  """

// Each file is a name and its text.
fn expect_run(arguments: Str, files: [(Str, Str)], expected: CommandResult) {
  scenarios.run(main, autostart: false, () => {
    for (name, text) in files { write_file(name, text) }
    expect run_command(arguments) == expected
  })
}

// The empty file mustn't make any difference.
fn expect_result(options: Str, rules: Str, site: Str, expected: CommandResult) {
  files = [("rules", rules), ("site.html", site), ("empty.html", "")]
  expect_run("{options} rules site.html empty.html".trim(), files, expected)
}

fn expect_summaries(site: Str, stdout: Str, rules: Str = common_rules) {
  expect_result("", rules, site, CommandResult { stdout })
}

fn expect_no_problems(site: Str, rules: Str = common_rules) {
  expect_result("--quiet", rules, site, CommandResult { stdout: "no problems\n" })
}

fn expect_problems(site: Str, stdout: Str, rules: Str = common_rules) {
  expect_result("--quiet", rules, site, CommandResult { exit_code: 1, stdout })
}

fn expect_refusal(site: Str, reason: Str, rules: Str = common_rules) {
  expect_result("--quiet", rules, site, CommandResult { exit_code: 2, stderr: "{reason}\n" })
}

// The body is on line 2.
fn page_with(body: Str) -> Text { "<page name=\"P\">\n{body}\n</page>\n" }

const list_files: List<(Str, Str)> = [
  ("rules", common_rules),
  ("bad.rules", "ul: il+;"),
  ("list", "\u{feff}<component name=List><ul><slot/></ul></component>"),
  ("good", "<page name=Home><List><li/></List></page>"),
  ("bad", "<page name=Home>\n<List>\n\{#each x\u{1b}}<li/>\{/each}</List></page>"),
]

const figure_rules = """
  a: transparent #text img figure, never a;
  figure: (a | img)* figcaption?;
  figcaption title textarea: #text?;
  img: empty;
  """

test "components that fit are summarized, and exit with 0" with scenarios {
  stdout = """
    component List (list:1:1)
      emits: ul
      can contain: ul
      slot default:
        in <ul>, must match: li+

    page Home (good:1:1)
      emits: ul
      can contain: li ul

    no problems

    """
  expect_run("rules list good", list_files, CommandResult { stdout })
}

test "a problem is printed with its trace and its rule, and exits with 1" with scenarios {
  stdout = """
    bad:2:1: <ul> can end without a required <li>
      bad:2:1    Home  <List>
      list:1:22  List    <ul>  <-- its rule is broken
      list:1:26  List      <slot>
      bad:3:1    Home        \{#each x\u{fffd}} is empty
      the rule at rules:4:1 is `ul: li+`

    1 problem

    """
  expect_run("--quiet rules list bad", list_files, CommandResult { exit_code: 1, stdout })
}

test "input that can't be checked exits with 2" with scenarios {
  (arguments, reason) = each(
    ("rules x", `nestcheck: "x": no such file or folder`),
    ("bad.rules list", "bad.rules:1:5: <il> has no rule"),
    ("rules good", "good:1:17: there's no component List"),
    ("rules", "nestcheck: too few arguments for RULES FILE...: expected at least 2 (see --help)"),
  )
  expect_run(arguments, list_files, CommandResult { exit_code: 2, stderr: "{reason}\n" })
}

test "a mistyped or foreign directive can't hide a skipped heading" with scenarios {
  (body, reason) = each(
    (`<h1/>{#if x}<h2/>{else}<h3/>{/if}`, `site.html:2:18: {else} can't be checked`),
    (`<h1/>{{#if x}}<h2/>{{/if}}<h3/>`, `site.html:2:6: {{#if}} can't be checked`),
    (`<h1/>{% if x %}<h2/>{% endif %}<h3/>`, `site.html:2:6: {%} can't be checked`),
  )
  expect_refusal(page_with(body), reason)
}

test "a caption inside a link is reported, with the link's rule" with scenarios {
  photo = "<component name=\"Photo\">\n<figure><a><slot/></a></figure>\n</component>\n"
  stdout = """
    site.html:5:8: <figcaption> isn't permitted in <a>
      site.html:5:1   P      <Photo>
      site.html:2:1   Photo    <figure>
      site.html:2:9   Photo      <a>  <-- its rule is broken
      site.html:2:12  Photo        <slot>
      site.html:5:8   P              <figcaption>  <-- here
      the rule at rules:1:1 is `a: transparent #text img figure, never a`

    1 problem

    """
  site = photo + page_with("<Photo><figcaption/></Photo>")
  expect_problems(site, stdout, figure_rules)
}

test "two textareas can't hide a link in a link" with scenarios {
  site = page_with("<textarea><!--</textarea><a><a>x</a></a><textarea>--></textarea>")
  expect_refusal(site, "site.html:2:11: <! inside <textarea> can't be checked")
}

test "two regular expressions can't hide a link in a link" with scenarios {
  code = `{(() => { if (x) /"/.test(s) })()}`
  expect_refusal(
    page_with("{code}<a><a>x</a></a>{code}"),
    "site.html:2:19: after a division, a string that holds } can't be checked",
  )
}

test "a run with nothing to check is refused" with scenarios {
  reason = "nestcheck: nothing to check, since the files define no component and no page"
  expect_refusal(each("<!-- to do -->\n", "", "\u{feff}<!doctype html> "), reason)
}

test "an empty file, and what only resembles a refused input, still pass" with scenarios {
  site = `<component name="Title"><title><slot/></title></component>` + page_with(
    [
      `<Title>{{ title }} {elsewhere} {end} {format(day)}</Title>`,
      `<textarea>{#if draft}{draft}{/if}</textarea><!-- fine here -->`,
      `<a><figure><img width={(a + b) / 2 + "px"}>`,
      "<figcaption>\{n / 2 + ` of $\{total}`} \{\"}\"}</figcaption></figure></a>",
    ].join("\n")
  )
  expect_no_problems(site, figure_rules)
}

test "props mend a link in a link, choose an element, and make conditions agree" with scenarios {
  site = """
    <component name="Byline">
    <prop name="linked" default="true"/>
    <p>\{#if author.url && linked}<a>\{author.name}</a>\{:else}\{author.name}\{/if}</p>
    </component>
    <component name="Card">
    <prop name="as" values="li div"/>
    <prop name="href"/>
    \{#if as === "li" && href}<li><a><Byline linked=\{!href}/></a></li>
    \{:else if as !== "div"}<li><Byline/></li>\{:else}<div><Byline linked/></div>\{/if}
    </component>
    <component name="Facts">
    <prop name="dated"/>
    <dl><dt/><dd/>\{#if dated}<dt/>\{/if}\{#if dated}<dd/>\{/if}</dl>
    </component>
    <page name="P">
    <a><Byline linked=\{false} class="small"/></a>
    <ul>\{#each+ stories as story}<Card \{...story} as="li"/>\{/each}</ul>
    <Facts dated=\{story.date}/>
    </page>
    """
  expect_no_problems(site)
}

test "a spread undoes the props before it, and not those after it" with scenarios {
  site = """
    <component name="Byline">
    <prop name="linked" default="true"/>
    <p>\{#if author.url && linked}<a>\{author.name}</a>\{:else}\{author.name}\{/if}</p>
    </component>
    <page name="P">
    <a><Byline \{...story} linked=\{false}/></a>
    <a><Byline linked=\{false} \{...story}/></a>
    </page>
    """
  stdout = """
    site.html:7:4: <a> can't be anywhere inside <a>
      site.html:7:1   P       <a>  <-- its rule is broken
      site.html:7:4   P         <Byline>
      site.html:3:1   Byline      <p>
      site.html:3:4   Byline        \{#if author.url && linked} is true
      site.html:3:30  Byline          <a>  <-- here
      the rule at rules:1:1 is `a: transparent, never a`

    1 problem

    """
  expect_problems(site, stdout)
}

test "a summary lists the props, and follows the values that a page gives" with scenarios {
  site = """
    <component name="Heading">
    <prop name="level" values="2 3 4" default="2"/>
    \{#if level === 2}<h2/>\{:else if level === 3}<h3/>\{:else}<h4/>\{/if}
    </component>
    <component name="Button">
    <prop name="href"/>
    \{#if href}<a/>\{:else}<button/>\{/if}
    </component>
    <page name="P">
    <h1/><Heading/><Button href="/more"/><Heading level=\{3}/><Button/>
    </page>
    """
  stdout = """
    component Heading (site.html:1:1)
      prop level: 2 | 3 | 4, default 2
      emits: h2 | h3 | h4
      can contain: h2 h3 h4
      first heading: h2 | h3 | h4
      last heading: h2 | h3 | h4

    component Button (site.html:5:1)
      prop href: true | false, default false
      emits: a | button
      can contain: a button

    page P (site.html:9:1)
      emits: h1 h2 a h3 button
      can contain: a button h1 h2 h3
      first heading: h1
      last heading: h3

    no problems

    """
  expect_summaries(site, stdout)
}

test "a fill's condition is on its own definition's prop, and a problem is reported once"
    with scenarios {
  site = """
    <component name="Box">
    <prop name="linked"/>
    \{#if linked}<a><slot/></a>\{:else}<slot/>\{/if}
    </component>
    <component name="Good">
    <prop name="linked"/>
    <Box linked=\{!linked}>\{#if linked}<a/>\{/if}</Box>
    </component>
    <component name="Bad">
    <prop name="linked"/><prop name="wide"/>
    <Box \{linked}>\{#if linked}<a/>\{/if}</Box>
    </component>
    <page name="P">
    <Good linked=\{x}/><Bad linked/><Bad linked wide/>
    </page>
    """
  stdout = """
    site.html:11:27: <a> can't be anywhere inside <a>
      site.html:11:1   Bad  <Box>
      site.html:3:1    Box    \{#if linked} is true
      site.html:3:13   Box      <a>  <-- its rule is broken
      site.html:3:16   Box        <slot>
      site.html:11:15  Bad          \{#if linked} is true
      site.html:11:27  Bad            <a>  <-- here
      the rule at rules:1:1 is `a: transparent, never a`

    1 problem

    """
  expect_problems(site, stdout)
}

test "a recursion can deepen its headings while a condition keeps them on the list" with scenarios {
  site = """
    <component name="Heading">
    <prop name="level" values="2 3 4" default="2"/>
    \{#if level === 2}<h2/>\{:else if level === 3}<h3/>\{:else}<h4/>\{/if}
    </component>
    <component name="Thread">
    <prop name="level" values="2 3 4"/>
    <Heading level=\{level}/>
    \{#each replies as reply}
    \{#if level < 4}<Thread level=\{level + 1}/>\{:else}<Thread \{level}/>\{/if}
    \{/each}
    </component>
    <page name="P">
    <h1/><Thread level=\{2}/>
    </page>
    """
  expect_no_problems(site)
}

test "a level that can leave its list is refused" with scenarios {
  site = """
    <component name="Heading">
    <prop name="level" values="2 3 4" default="2"/>
    \{#if level === 2}<h2/>\{:else if level === 3}<h3/>\{:else}<h4/>\{/if}
    </component>
    <component name="Thread">
    <prop name="level" values="2 3 4"/>
    <Heading level=\{level}/>
    \{#each replies as reply}
    \{#if level <= 4}<Thread level=\{level + 1}/>\{:else}<Thread \{level}/>\{/if}
    \{/each}
    </component>
    <page name="P">
    <h1/><Thread level=\{2}/>
    </page>
    """
  reason = "site.html:9:17: Thread's level can be 5, which is off its list: 2 | 3 | 4"
  expect_refusal(site, reason)
}

test "a recursion that one combination can't leave is refused" with scenarios {
  site = """
    <component name="Menu">
    <prop name="open"/>
    \{#if open}<Menu open/>\{/if}
    </component>
    <page name="P">
    <Menu/>
    </page>
    """
  reason = "site.html:1:1: Menu can't finish rendering when open is true, since it reaches a "
    + "recursion with no way out"
  expect_refusal(site, reason)
}

test "a ternary is unknown as a whole, unless it's in parentheses" with scenarios {
  site = """
    <component name="Tag">
    <prop name="linked"/>
    \{#if linked && short ? brief : url}<a/>\{/if}
    \{#if linked && (short ? brief : url)}<a/>\{/if}
    </component>
    <page name="P">
    <a><Tag/></a>
    </page>
    """
  stdout = """
    site.html:7:4: <a> can't be anywhere inside <a>
      site.html:7:1   P    <a>  <-- its rule is broken
      site.html:7:4   P      <Tag>
      site.html:3:1   Tag      \{#if linked && short ? brief : url} is true
      site.html:3:36  Tag        <a>  <-- here
      the rule at rules:1:1 is `a: transparent, never a`

    1 problem

    """
  expect_problems(site, stdout)
}

test "a length check guards its loop, alone or in a chain" with scenarios {
  site = """
    <component name="Tags">
    \{#if tags.length}<ul>\{#each tags as tag}<li>\{tag}</li>\{/each}</ul>\{/if}
    </component>
    <component name="Card">
    <prop name="wide"/>
    \{#if wide && story.tags?.length}<div><ul>\{#each story.tags as tag, i (tag.id)}<li/>\{/each}</ul></div>\{/if}
    </component>
    <page name="P">
    <Tags/><Card wide/>
    \{#if busy}<p/>\{:else if (terms.length>0) && notes.length}
    <dl>\{#each terms as term}<dt/>\{/each}\{#each notes as note}<dd/>\{/each}</dl>
    \{/if}
    </page>
    """
  expect_no_problems(site)
}

test "a check for an empty list guards every later branch" with scenarios {
  site = """
    <page name="P">
    \{#if stories.length === 0}<p>No news</p>\{:else}<ul>\{#each stories as story}<li/>\{/each}</ul>\{/if}
    \{#if busy}<p/>\{:else if !site?.picks?.length}<p/>
    \{:else if compact}<ul>\{#each site.picks as pick}<li/>\{/each}</ul>
    \{:else}<div><ul>\{#each site.picks as pick}<li/>\{/each}</ul></div>\{/if}
    </page>
    """
  expect_no_problems(site)
}

test "a guard holds at any depth, and in a recursion" with scenarios {
  site = """
    <component name="Comment">
    <li><p/>\{#if comment.replies.length > 0}<ul>\{#each comment.replies as reply}<Comment comment=\{reply}/>\{/each}</ul>\{/if}</li>
    </component>
    <component name="Rows">
    \{#if columns.length}\{#each rows as row}<tr>\{#each columns as column}<td/>\{/each}</tr>\{/each}\{/if}
    </component>
    <page name="P">
    \{#each stories as story}\{#if story.comments.length}<ul>\{#each story.comments as comment}<Comment \{comment}/>\{/each}</ul>\{/if}\{/each}
    </page>
    """
  expect_no_problems(site)
}

test "a guarded loop's else is left out of the summary" with scenarios {
  site = """
    <component name="Notes">
    \{#if notes.length}<dt/>\{#each notes as note}<dd/>\{:else}<ul/>\{/each}\{/if}
    </component>
    """
  stdout = """
    component Notes (site.html:1:1)
      emits: (dt dd+)?
      can contain: dd dt

    no problems

    """
  expect_summaries(site, stdout)
}

test "a guard needs a chain of &&, and a loop over just that list" with scenarios {
  site = """
    <page name="P">
    \{#if tags.length || editing}
    <ul>\{#each tags as tag}<li/>\{/each}</ul>\{/if}
    \{#if tags.length}
    <ul>\{#each tags.filter(f) as tag}<li/>\{/each}</ul>\{/if}
    \{#if tags.length}
    <ul>\{#each story.tags as tag}<li/>\{/each}</ul>\{/if}
    </page>
    """
  stdout = """
    site.html:3:1: <ul> can end without a required <li>
      site.html:2:1  P  \{#if tags.length || editing} is true
      site.html:3:1  P    <ul>  <-- its rule is broken
      site.html:3:5  P      \{#each tags as tag} is empty
      the rule at rules:4:1 is `ul: li+`

    site.html:5:1: <ul> can end without a required <li>
      site.html:4:1  P  \{#if tags.length} is true
      site.html:5:1  P    <ul>  <-- its rule is broken
      site.html:5:5  P      \{#each tags.filter(f) as tag} is empty
      the rule at rules:4:1 is `ul: li+`

    site.html:7:1: <ul> can end without a required <li>
      site.html:6:1  P  \{#if tags.length} is true
      site.html:7:1  P    <ul>  <-- its rule is broken
      site.html:7:5  P      \{#each story.tags as tag} is empty
      the rule at rules:4:1 is `ul: li+`

    3 problems

    """
  expect_problems(site, stdout)
}

test "a later branch is guarded only by a whole check for an empty list" with scenarios {
  site = """
    <page name="P">
    \{#if tags.length}<p/>\{:else}
    <ul>\{#each tags as tag}<li/>\{/each}</ul>\{/if}
    \{#if tags?.length === 0}<p/>\{:else}
    <ul>\{#each tags as tag}<li/>\{/each}</ul>\{/if}
    \{#if !tags.length && ready}<p/>\{:else}
    <ul>\{#each tags as tag}<li/>\{/each}</ul>\{/if}
    </page>
    """
  stdout = """
    site.html:3:1: <ul> can end without a required <li>
      site.html:2:1  P  \{#if tags.length} is false
      site.html:3:1  P    <ul>  <-- its rule is broken
      site.html:3:5  P      \{#each tags as tag} is empty
      the rule at rules:4:1 is `ul: li+`

    site.html:5:1: <ul> can end without a required <li>
      site.html:4:1  P  \{#if tags?.length === 0} is false
      site.html:5:1  P    <ul>  <-- its rule is broken
      site.html:5:5  P      \{#each tags as tag} is empty
      the rule at rules:4:1 is `ul: li+`

    site.html:7:1: <ul> can end without a required <li>
      site.html:6:1  P  \{#if !tags.length && ready} is false
      site.html:7:1  P    <ul>  <-- its rule is broken
      site.html:7:5  P      \{#each tags as tag} is empty
      the rule at rules:4:1 is `ul: li+`

    3 problems

    """
  expect_problems(site, stdout)
}

test "a trace shows a guarded loop as it's written" with scenarios {
  site = """
    <page name="P">
    \{#if tags.length}
    <ul>\{#each tags as tag}
    <p/>
    \{/each}</ul>\{/if}
    </page>
    """
  stdout = """
    site.html:4:1: <p> isn't permitted in <ul>
      site.html:2:1  P  \{#if tags.length} is true
      site.html:3:1  P    <ul>  <-- its rule is broken
      site.html:3:5  P      \{#each tags as tag}
      site.html:4:1  P        <p>  <-- here
      the rule at rules:4:1 is `ul: li+`

    1 problem

    """
  expect_problems(site, stdout)
}

test "a loop's own name isn't taken for a prop" with scenarios {
  (items, reason) = each(
    ("pages, page", "page is a prop, so it can't be this loop's index"),
    ("page of pages", "a loop with `of` and no `as` can't be checked: write `list as item`"),
  )
  site = """
    <component name="Pager">
    <prop name="page" values="0 1 2" default="0"/>
    \{#each pages, i}\{i}\{/each}\{#each story.in}\{/each}
    \{#each {items}}\{#if page > 0}<a>\{page}</a>\{/if}\{/each}
    </component>
    <page name="P"><a><Pager/></a></page>
    """
  expect_refusal(site, "site.html:4:1: {reason}")
}

test "a loop's own name isn't taken for a guarded list" with scenarios {
  site = """
    <page name="P">
    \{#if tags.length}
    \{#each tags of groups}
    <ul>\{#each tags as tag}<li/>\{/each}</ul>
    \{/each}
    \{/if}
    </page>
    """
  reason = "site.html:3:1: a loop with `of` and no `as` can't be checked: write `list as item`"
  expect_refusal(site, reason)
}

test "a default isn't trusted where the use may give the prop" with scenarios {
  site = """
    <component name="Byline">
    <prop name="linked"/>
    \{#if linked}<a>x</a>\{/if}
    </component>
    <page name="P">
    <a><Byline bind:linked=\{x}/></a>
    <a><Byline linked=\{false} :linked=""/></a>
    <a><Byline \{story.attrs}/></a>
    <a><Byline \{"linked"}/></a>
    <a><Byline bind:linked=\{x} \{story.attrs} linked=\{false}/></a>
    <a><Byline \{author} bind:unlinked=\{x} data-linked/></a>
    </page>
    """
  reports = [6, 7, 8, 9].map(line => """
    site.html:{line}:4: <a> can't be anywhere inside <a>
      site.html:{line}:1   P       <a>  <-- its rule is broken
      site.html:{line}:4   P         <Byline>
      site.html:3:1   Byline      \{#if linked} is true
      site.html:3:13  Byline        <a>  <-- here
      the rule at rules:1:1 is `a: transparent, never a`
    """)
  stdout = "{reports.join("\n\n")}\n\n4 problems\n"
  expect_problems(site, stdout)
}

test "a mistaken declaration can't turn a branch off" with scenarios {
  advice = "can't be listed: use spaces between values, or a flag for true and false"
  (attributes, condition, reason) = each(
    (
      `name="linked" defualt="true"`,
      "linked",
      "<prop> takes only `name`, `values` and `default`, and not `defualt`",
    ),
    (`name="as" values="a,span"`, `as === "a"`, "`a,span` {advice}"),
    (`name="plain" values="true false" default="false"`, "!plain", "`true` {advice}"),
  )
  site = """
    <component name="Byline">
    <prop {attributes}/>
    \{#if {condition}}<a>x</a>\{/if}
    </component>
    <page name="P"><a><Byline as=\{x}/></a></page>
    """
  expect_refusal(site, "site.html:2:1: {reason}")
}

test "stray braces can't hide a void element" with scenarios {
  site = page_with(
    [
      `<p>{i < col && x} {i<input.length} {"<hr>"}</p>`,
      "<p>Type \{ to open a block <hr>{each(" ", "\n")}and } to close it</p>",
    ].join("\n")
  )
  reason = "site.html:3:27: markup inside \{…} can't be checked"
  expect_refusal(site, reason)
}

test "stray braces in two attributes can't hide a link in a link" with scenarios {
  site = page_with(
    [
      `<input pattern="[0-9]{3}"><p>{s.replace(/[(]/, "]")}</p>`,
      `<input pattern="[^{]*"><a><a>x</a></a><input pattern="[^}]*">`,
    ].join("\n")
  )
  reason = "site.html:3:19: a \{…} whose brackets don't pair up can't be checked"
  expect_refusal(site, reason)
}

test "a skipped heading's trace shows why the missing heading isn't there" with scenarios {
  site = """
    <component name="Masthead">
    \{#if title}<h1>\{title}</h1>\{/if}
    </component>
    <page name="P">
    <Masthead/>
    \{#if ad}<p/>\{/if}
    <h2>News</h2>
    </page>
    <page name="Q">
    <h1/>
    \{#each stories as story}<h2/>\{/each}
    <h3/>
    </page>
    """
  stdout = """
    site.html:7:1: <h2> can be the page's first heading, which skips <h1>
      site.html:5:1  P         <Masthead>
      site.html:2:1  Masthead    \{#if title} is false
      site.html:7:1  P         <h2>  <-- here

    site.html:12:1: <h3> can follow <h1>, which skips <h2>
      site.html:10:1  Q  <h1>  <-- the heading before it
      site.html:11:1  Q  \{#each stories as story} is empty
      site.html:12:1  Q  <h3>  <-- here

    2 problems

    """
  expect_problems(site, stdout)
}
