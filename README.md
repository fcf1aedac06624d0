# nestcheck

Checks that page components nest correctly, for every choice of conditions and loop counts, through
slots and recursion. It summarizes what each component can emit and what it demands of its slots.
Then it reports illegal nesting, missing required children and skipped heading levels.

    stet build -o tmp/nestcheck
    tmp/nestcheck examples/html.rules examples/news.html

Give it a rules file, and then any number of component files. `--quiet` leaves out the summaries. It
exits with 0 if there are no problems, 1 if there are, 2 if the input can't be checked, and 3 if
output was lost.

## Components

```html
<component name="Stories">
  <slot name="title"><h2>Latest</h2></slot>  <!-- a named slot, with a fallback -->
  <ul><slot/></ul>                           <!-- the default slot -->
</component>

<page name="Home">
  <h1>{site.name}</h1>
  <Stories>
    <fill slot="title"><h2>Top stories</h2></fill>
    {#if breaking}<li>Breaking</li>{:else if live}<li>Live</li>{/if}
    {#each stories as story}<li>{story.title}</li>{:else}<li>No news</li>{/each}
  </Stories>
  <Stories>{#each+ picks as pick}<li>{pick.title}</li>{/each}</Stories>
</page>
```

A loop may be empty, unless it's written `{#each+ …}`. A tag that begins with a capital letter uses a
component. `{…}` is text, and attributes are ignored. Every tag has to be closed, apart from HTML's
void elements, such as `<img>`.

## Rules

```
@inline = #text a b;                 // a group, defined before it's used
h1 h2 li: @inline*;                  // one rule for several elements
ul: li+;                             // patterns have sequence, |, ?, *, + and ( )
img: empty;
svg: anything;
a: transparent, never a;             // no such descendant, at any depth
b: @inline*, only #text a;           // no other descendant, at any depth
```

Every element that's used needs a rule. A `transparent` element takes any children that its parent
permits, in any order. examples/html.rules covers everyday HTML.

## Output

```
component StoryCard (examples/news.html:3:1)
  emits: li
  can contain: #text a h3 li
  first heading: h3
  slot default:
    in <li>, must match: @flow*
    inside <a>, must never contain: @interactive
    after <h3>, its first heading can't be deeper than <h4>
```

In `emits`, `[name]` is the content of a slot. A use of a component that's recursive, or too large to
write out, appears by its name.

A problem is reported in the component that brings its parts together. Each line of its trace gives a
place, and the component that the place is in:

```
examples/news.html:25:3: <ul> can end without a required <li>
  examples/news.html:25:3  Front      <StoryList>
  examples/news.html:17:3  StoryList    <section>
  examples/news.html:19:5  StoryList      <ul>  <-- its rule is broken
  examples/news.html:19:9  StoryList        <slot>
  examples/news.html:26:5  Front              {#each stories as story} is empty
  the rule at examples/html.rules:23:1 is `ul: li+`
```

## How it works

Each check is a small state machine that reads rendered elements (src/children.stet, descendants.stet
and headings.stet). src/explore.stet finds every state that such a machine can reach, without
unrolling any loop or recursion. A generated site of 5,000 components takes about 7 seconds to check,
and as long again to summarize. Contrived rules or recursions can take exponential time.

## What's proved, and what's tested

Proved, for every input:
- The two steps that a content rule's automaton is built from are right: whether a pattern allows no
  children, and what may follow a first child. Building the automaton from them is only tested.
- Given the level before it, a heading is refused exactly when a level lies between the two. Finding
  that earlier level is only tested.
- Opening an element never ends the watch on an ancestor, and if none is being watched yet, an element
  that forbids a descendant starts one. Carrying the watch on, and reporting from it, is only tested.

The rest is only tested:
- On 3,000 random sites, the problems are just those that a separate validator finds in sampled
  renderings, and each trace follows a path that a rendering took.
- Adding wrappers to random sites changes no fault, and no slot's demands.
- A page's summary covers its sampled renderings, and in small cases a slot's `must match` agrees with
  the check.
- Loops that may be empty have example tests, and a nested link is caught through 10,000 slots.

Indexes and arithmetic are checked at run time, where the compiler doesn't prove them.
