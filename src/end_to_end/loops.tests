// Guards, and the names that a loop binds.
import server/scenarios
import ./harness { expect_no_problems, expect_problems, expect_refusal, expect_summaries }

test "a length check guards its loop, alone or in a chain" with scenarios {
  site = """
    <component name="Tags">
    \{#if tags.length}<ul>\{#each tags as tag}<li>\{tag}</li>\{/each}</ul>\{/if}
    </component>
    <component name="Card">
    <prop name="wide"/>
    \{#if wide && story.tags?.length}<div><ul>\{#each story.tags as tag, i (tag.id)}<li/>\{/each}</ul></div>\{/if}
    </component>
    <page name="P">
    <Tags/><Card wide/>
    \{#if busy}<p/>\{:else if (terms.length>0) && notes.length}
    <dl>\{#each terms as term}<dt/>\{/each}\{#each notes as note}<dd/>\{/each}</dl>
    \{/if}
    </page>
    """
  expect_no_problems(site)
}

test "a check for an empty list guards every later branch" with scenarios {
  site = """
    <page name="P">
    \{#if stories.length === 0}<p>No news</p>\{:else}<ul>\{#each stories as story}<li/>\{/each}</ul>\{/if}
    \{#if busy}<p/>\{:else if !site?.picks?.length}<p/>
    \{:else if compact}<ul>\{#each site.picks as pick}<li/>\{/each}</ul>
    \{:else}<div><ul>\{#each site.picks as pick}<li/>\{/each}</ul></div>\{/if}
    </page>
    """
  expect_no_problems(site)
}

test "a guard holds at any depth, and in a recursion" with scenarios {
  site = """
    <component name="Comment">
    <li><p/>\{#if comment.replies.length > 0}<ul>\{#each comment.replies as reply}<Comment comment=\{reply}/>\{/each}</ul>\{/if}</li>
    </component>
    <component name="Rows">
    \{#if columns.length}\{#each rows as row}<tr>\{#each columns as column}<td/>\{/each}</tr>\{/each}\{/if}
    </component>
    <page name="P">
    \{#each stories as story}\{#if story.comments.length}<ul>\{#each story.comments as comment}<Comment \{comment}/>\{/each}</ul>\{/if}\{/each}
    </page>
    """
  expect_no_problems(site)
}

test "a guarded loop's else is left out of the summary" with scenarios {
  site = """
    <component name="Notes">
    \{#if notes.length}<dt/>\{#each notes as note}<dd/>\{:else}<ul/>\{/each}\{/if}
    </component>
    """
  stdout = """
    component Notes (site.html:1:1)
      emits: (dt dd+)?
      can contain: dd dt

    no problems

    """
  expect_summaries(site, stdout)
}

test "a guard needs a chain of &&, and a loop over just that list" with scenarios {
  site = """
    <page name="P">
    \{#if tags.length || editing}
    <ul>\{#each tags as tag}<li/>\{/each}</ul>\{/if}
    \{#if tags.length}
    <ul>\{#each tags.filter(f) as tag}<li/>\{/each}</ul>\{/if}
    \{#if tags.length}
    <ul>\{#each story.tags as tag}<li/>\{/each}</ul>\{/if}
    </page>
    """
  stdout = """
    site.html:3:1: <ul> can end without a required <li>
      site.html:2:1  P  \{#if tags.length || editing} is true
      site.html:3:1  P    <ul>  <-- its rule is broken
      site.html:3:5  P      \{#each tags as tag} is empty
      the rule at rules:4:1 is `ul: li+`

    site.html:5:1: <ul> can end without a required <li>
      site.html:4:1  P  \{#if tags.length} is true
      site.html:5:1  P    <ul>  <-- its rule is broken
      site.html:5:5  P      \{#each tags.filter(f) as tag} is empty
      the rule at rules:4:1 is `ul: li+`

    site.html:7:1: <ul> can end without a required <li>
      site.html:6:1  P  \{#if tags.length} is true
      site.html:7:1  P    <ul>  <-- its rule is broken
      site.html:7:5  P      \{#each story.tags as tag} is empty
      the rule at rules:4:1 is `ul: li+`

    3 problems

    """
  expect_problems(site, stdout)
}

test "a later branch is guarded only by a whole check for an empty list" with scenarios {
  site = """
    <page name="P">
    \{#if tags.length}<p/>\{:else}
    <ul>\{#each tags as tag}<li/>\{/each}</ul>\{/if}
    \{#if tags?.length === 0}<p/>\{:else}
    <ul>\{#each tags as tag}<li/>\{/each}</ul>\{/if}
    \{#if !tags.length && ready}<p/>\{:else}
    <ul>\{#each tags as tag}<li/>\{/each}</ul>\{/if}
    </page>
    """
  stdout = """
    site.html:3:1: <ul> can end without a required <li>
      site.html:2:1  P  \{#if tags.length} is false
      site.html:3:1  P    <ul>  <-- its rule is broken
      site.html:3:5  P      \{#each tags as tag} is empty
      the rule at rules:4:1 is `ul: li+`

    site.html:5:1: <ul> can end without a required <li>
      site.html:4:1  P  \{#if tags?.length === 0} is false
      site.html:5:1  P    <ul>  <-- its rule is broken
      site.html:5:5  P      \{#each tags as tag} is empty
      the rule at rules:4:1 is `ul: li+`

    site.html:7:1: <ul> can end without a required <li>
      site.html:6:1  P  \{#if !tags.length && ready} is false
      site.html:7:1  P    <ul>  <-- its rule is broken
      site.html:7:5  P      \{#each tags as tag} is empty
      the rule at rules:4:1 is `ul: li+`

    3 problems

    """
  expect_problems(site, stdout)
}

test "a loop's own name isn't taken for a prop" with scenarios {
  (items, reason) = each(
    ("pages, page", "page is a prop, so it can't be this loop's index"),
    ("page of pages", "a loop with `of` and no `as` can't be checked: write `list as item`"),
  )
  site = """
    <component name="Pager">
    <prop name="page" values="0 1 2" default="0"/>
    \{#each pages, i}\{i}\{/each}\{#each story.in}\{/each}
    \{#each {items}}\{#if page > 0}<a>\{page}</a>\{/if}\{/each}
    </component>
    <page name="P"><a><Pager/></a></page>
    """
  expect_refusal(site, "site.html:4:1: {reason}")
}

test "a loop's own name isn't taken for a guarded list" with scenarios {
  site = """
    <page name="P">
    \{#if tags.length}
    \{#each tags of groups}
    <ul>\{#each tags as tag}<li/>\{/each}</ul>
    \{/each}
    \{/if}
    </page>
    """
  reason = "site.html:3:1: a loop with `of` and no `as` can't be checked: write `list as item`"
  expect_refusal(site, reason)
}

test "a key can't name a prop after an `as`" with scenarios {
  site = """
    <component name="Pager">
    <prop name="page"/>
    \{#each pages as p (page.id)}<p/>\{/each}
    </component>
    """
  expect_refusal(site, "site.html:3:1: page is a prop, so it can't be named after this loop's `as`")
}

test "a key hides no guard, nor a prop if there's no `as`" with scenarios {
  site = """
    <component name="Pager">
    <prop name="page"/>
    \{#each pages, i (page.id)}\{#if page}<a/>\{/if}\{/each}
    </component>
    <page name="P">
    <a><Pager/></a>
    \{#if tags.length}\{#each groups as group (tags.id)}<ul>\{#each tags}<li/>\{/each}</ul>\{/each}\{/if}
    </page>
    """
  expect_no_problems(site)
}

test "an index hides the guard on a list of its name" with scenarios {
  site = """
    <page name="P">
    \{#if tags.length}
    \{#each groups, tags}
    <ul>\{#each tags as tag}<li/>\{/each}</ul>
    \{/each}\{/if}
    </page>
    """
  stdout = """
    site.html:4:1: <ul> can end without a required <li>
      site.html:2:1  P  \{#if tags.length} is true
      site.html:3:1  P    \{#each groups, tags}
      site.html:4:1  P      <ul>  <-- its rule is broken
      site.html:4:5  P        \{#each tags as tag} is empty
      the rule at rules:4:1 is `ul: li+`

    1 problem

    """
  expect_problems(site, stdout)
}
