// What summaries and traces show.
import server/scenarios
import ./harness { expect_problems, expect_summaries, figure_rules, page_with }

test "a summary lists the props, and follows the values that a page gives" with scenarios {
  site = """
    <component name="Heading">
    <prop name="level" values="2 3 4" default="2"/>
    \{#if level === 2}<h2/>\{:else if level === 3}<h3/>\{:else}<h4/>\{/if}
    </component>
    <component name="Button">
    <prop name="href"/>
    \{#if href}<a/>\{:else}<button/>\{/if}
    </component>
    <page name="P">
    <h1/><Heading/><Button href="/more"/><Heading level=\{3}/><Button/>
    </page>
    """
  stdout = """
    component Heading (site.html:1:1)
      prop level: 2 | 3 | 4, default 2
      emits: h2 | h3 | h4
      can contain: h2 h3 h4
      first heading: h2 | h3 | h4
      last heading: h2 | h3 | h4

    component Button (site.html:5:1)
      prop href: true | false, default false
      emits: a | button
      can contain: a button

    page P (site.html:9:1)
      emits: h1 h2 a h3 button
      can contain: a button h1 h2 h3
      first heading: h1
      last heading: h3

    no problems

    """
  expect_summaries(site, stdout)
}

test "a caption inside a link is reported, with the link's rule" with scenarios {
  photo = "<component name=\"Photo\">\n<figure><a><slot/></a></figure>\n</component>\n"
  stdout = """
    site.html:5:8: <figcaption> isn't permitted in <a>
      site.html:5:1   P      <Photo>
      site.html:2:1   Photo    <figure>
      site.html:2:9   Photo      <a>  <-- its rule is broken
      site.html:2:12  Photo        <slot>
      site.html:5:8   P              <figcaption>  <-- here
      the rule at rules:1:1 is `a: transparent #text img figure, never a`

    1 problem

    """
  site = photo + page_with("<Photo><figcaption/></Photo>")
  expect_problems(site, stdout, figure_rules)
}

test "a trace shows a guarded loop as it's written" with scenarios {
  site = """
    <page name="P">
    \{#if tags.length}
    <ul>\{#each tags as tag}
    <p/>
    \{/each}</ul>\{/if}
    </page>
    """
  stdout = """
    site.html:4:1: <p> isn't permitted in <ul>
      site.html:2:1  P  \{#if tags.length} is true
      site.html:3:1  P    <ul>  <-- its rule is broken
      site.html:3:5  P      \{#each tags as tag}
      site.html:4:1  P        <p>  <-- here
      the rule at rules:4:1 is `ul: li+`

    1 problem

    """
  expect_problems(site, stdout)
}

test "a skipped heading's trace shows why the missing heading isn't there" with scenarios {
  site = """
    <component name="Masthead">
    \{#if title}<h1>\{title}</h1>\{/if}
    </component>
    <page name="P">
    <Masthead/>
    \{#if ad}<p/>\{/if}
    <h2>News</h2>
    </page>
    <page name="Q">
    <h1/>
    \{#each stories as story}<h2/>\{/each}
    <h3/>
    </page>
    """
  stdout = """
    site.html:7:1: <h2> can be the page's first heading, which skips <h1>
      site.html:5:1  P         <Masthead>
      site.html:2:1  Masthead    \{#if title} is false
      site.html:7:1  P         <h2>  <-- here

    site.html:12:1: <h3> can follow <h1>, which skips <h2>
      site.html:10:1  Q  <h1>  <-- the heading before it
      site.html:11:1  Q  \{#each stories as story} is empty
      site.html:12:1  Q  <h3>  <-- here

    2 problems

    """
  expect_problems(site, stdout)
}

test "a trace shows a prop, a fill and a condition that each pass over a heading" with scenarios {
  site = """
    <component name="Title"><prop name="on"/>
    \{#if on}<h2/>\{/if}
    </component>
    <component name="Card">
    <slot name="top"><h2/></slot>
    \{#if open}<slot/>\{/if}
    </component>
    <page name="P">
    <h1/>
    <Title/>
    <Card><fill slot="top"><p/></fill><h2/></Card>
    <h3/>
    </page>
    """
  stdout = """
    site.html:12:1: <h3> can follow <h1>, which skips <h2>
      site.html:9:1   P      <h1>  <-- the heading before it
      site.html:10:1  P      <Title>
      site.html:2:1   Title    \{#if on} is false
      site.html:11:1  P      <Card>
      site.html:5:1   Card     <slot name="top">
      site.html:6:1   Card     \{#if open} is false
      site.html:12:1  P      <h3>  <-- here

    1 problem

    """
  expect_problems(site, stdout)
}

test "a trace shows a loop that runs, and a condition around an unknown slot" with scenarios {
  site = """
    <component name="Frame">
    <h1/>
    \{#each stories as story}<p/>\{:else}<h2/>\{/each}
    \{#if open}<slot/>\{/if}
    <h3/>
    </component>
    """
  stdout = """
    site.html:5:1: <h3> can follow <h1>, which skips <h2>
      site.html:2:1  Frame  <h1>  <-- the heading before it
      site.html:3:1  Frame  \{#each stories as story}
      site.html:4:1  Frame  \{#if open} is false
      site.html:5:1  Frame  <h3>  <-- here

    1 problem

    """
  expect_problems(site, stdout)
}

test "a trace shows the 20 causes that are nearest the fault" with scenarios {
  conditions = List.filled_by(22, n => "\{#if x{n + 1}}<h2/>\{/if}\n").join("")
  causes = List.filled_by(20, n => {
    "  site.html:{"{n + 5}:1".pad_end(4)}  P  \{#if x{n + 3}} is false"
  })

  stdout = """
    site.html:25:1: <h3> can follow <h1>, which skips <h2>
      site.html:2:1   P  <h1>  <-- the heading before it
      site.html:4:1   P  …
    {causes.join("\n")}
      site.html:25:1  P  <h3>  <-- here

    1 problem

    """
  expect_problems(page_with("<h1/>\n{conditions}<h3/>"), stdout)
}

test "a trace shows each turn of a loop before a misplaced child" with scenarios {
  site = """
    <page name="P">
    <figure>
    <img>
    \{#each+ credits as credit}
    <figcaption/>
    \{/each}
    </figure>
    </page>
    """
  stdout = """
    site.html:5:1: <figcaption> can't come at this point in <figure>
      site.html:2:1  P  <figure>  <-- its rule is broken
      site.html:3:1  P    <img>
      site.html:4:1  P    \{#each+ credits as credit}
      site.html:5:1  P      <figcaption>
      site.html:4:1  P    \{#each+ credits as credit}
      site.html:5:1  P      <figcaption>  <-- here
      the rule at rules:1:1 is `figure: img figcaption?`

    1 problem

    """
  expect_problems(site, stdout, rules: "figure: img figcaption?; img figcaption: empty;")
}

test "a summary has a slot's demands on children, descendants and headings" with scenarios {
  rules = """
    a: transparent, never a;
    p b h1 h2 h3 h4 figcaption: (#text | a | b)*;
    li: (a | p | h2 | h3 | h4)*;
    figure: img figcaption?;
    img: empty;
    button: (#text | b)*, only #text b;
    """
  site = """
    <component name="Card">
    <li><a><h2/><slot/><h4/></a></li>
    </component>
    <component name="Photo">
    <figure><img><slot name="caption"/></figure>
    <button><slot name="label"/></button>
    </component>
    """
  stdout = """
    component Card (site.html:1:1)
      emits: li
      can contain: a h2 h4 li
      first heading: h2
      last heading: h4
      slot default:
        in <li>, must match: (a | h2 | h3 | h4 | p)*
        inside <a>, must never contain: a
        after <h2>, its first heading can't be deeper than <h3>
        before <h4>, the last heading by its end must be <h3> or deeper

    component Photo (site.html:4:1)
      emits: figure button
      can contain: button figure img
      slot caption:
        in <figure>, must match: figcaption?
      slot label:
        in <button>, must match: (#text | b)*
        inside <button>, may only contain: #text b

    no problems

    """
  expect_summaries(site, stdout, rules)
}
