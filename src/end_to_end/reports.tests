// What summaries and traces show.
import server/scenarios
import ./harness { expect_problems, expect_summaries, figure_rules, page_with }

test "a summary lists the props, and follows the values that a page gives" with scenarios {
  site = """
    <component name="Heading">
    <prop name="level" values="2 3 4" default="2"/>
    \{#if level === 2}<h2/>\{:else if level === 3}<h3/>\{:else}<h4/>\{/if}
    </component>
    <component name="Button">
    <prop name="href"/>
    \{#if href}<a/>\{:else}<button/>\{/if}
    </component>
    <page name="P">
    <h1/><Heading/><Button href="/more"/><Heading level=\{3}/><Button/>
    </page>
    """
  stdout = """
    component Heading (site.html:1:1)
      prop level: 2 | 3 | 4, default 2
      emits: h2 | h3 | h4
      can contain: h2 h3 h4
      first heading: h2 | h3 | h4
      last heading: h2 | h3 | h4

    component Button (site.html:5:1)
      prop href: true | false, default false
      emits: a | button
      can contain: a button

    page P (site.html:9:1)
      emits: h1 h2 a h3 button
      can contain: a button h1 h2 h3
      first heading: h1
      last heading: h3

    no problems

    """
  expect_summaries(site, stdout)
}

test "a caption inside a link is reported, with the link's rule" with scenarios {
  photo = "<component name=\"Photo\">\n<figure><a><slot/></a></figure>\n</component>\n"
  stdout = """
    site.html:5:8: <figcaption> isn't permitted in <a>
      site.html:5:1   P      <Photo>
      site.html:2:1   Photo    <figure>
      site.html:2:9   Photo      <a>  <-- its rule is broken
      site.html:2:12  Photo        <slot>
      site.html:5:8   P              <figcaption>  <-- here
      the rule at rules:1:1 is `a: transparent #text img figure, never a`

    1 problem

    """
  site = photo + page_with("<Photo><figcaption/></Photo>")
  expect_problems(site, stdout, figure_rules)
}

test "a trace shows a guarded loop as it's written" with scenarios {
  site = """
    <page name="P">
    \{#if tags.length}
    <ul>\{#each tags as tag}
    <p/>
    \{/each}</ul>\{/if}
    </page>
    """
  stdout = """
    site.html:4:1: <p> isn't permitted in <ul>
      site.html:2:1  P  \{#if tags.length} is true
      site.html:3:1  P    <ul>  <-- its rule is broken
      site.html:3:5  P      \{#each tags as tag}
      site.html:4:1  P        <p>  <-- here
      the rule at rules:4:1 is `ul: li+`

    1 problem

    """
  expect_problems(site, stdout)
}

test "a skipped heading's trace shows why the missing heading isn't there" with scenarios {
  site = """
    <component name="Masthead">
    \{#if title}<h1>\{title}</h1>\{/if}
    </component>
    <page name="P">
    <Masthead/>
    \{#if ad}<p/>\{/if}
    <h2>News</h2>
    </page>
    <page name="Q">
    <h1/>
    \{#each stories as story}<h2/>\{/each}
    <h3/>
    </page>
    """
  stdout = """
    site.html:7:1: <h2> can be the page's first heading, which skips <h1>
      site.html:5:1  P         <Masthead>
      site.html:2:1  Masthead    \{#if title} is false
      site.html:7:1  P         <h2>  <-- here

    site.html:12:1: <h3> can follow <h1>, which skips <h2>
      site.html:10:1  Q  <h1>  <-- the heading before it
      site.html:11:1  Q  \{#each stories as story} is empty
      site.html:12:1  Q  <h3>  <-- here

    2 problems

    """
  expect_problems(site, stdout)
}
