# nestcheck

nestcheck is a command that checks that the components of a web site nest correctly. Components that are
each fine can add up to an illegal page, as when a linked story card wraps a byline that has a link of
its own. nestcheck finds illegal nesting, missing required children and skipped heading levels without
running the site. It covers every way that conditions and loops can go, through slots and recursion.

## An example

You give it rules that say what each element may hold. These are in examples/card.rules:

```
ul: li+;                  // A list holds one or more items.
li: (a | p)*;             // An item holds links and paragraphs.
p: (#text | a)*;          // A paragraph holds text and links.
a: transparent, never a;  // A link holds what its parent may, but no link at any depth.
```

You also give it your components and pages. These are in examples/card.html:

```html
<component name="Card">
  <li><a href={url}><slot/></a></li>
</component>

<component name="Byline">
  <p>By <a href={author.url}>{author.name}</a></p>
</component>

<page name="Front">
  <ul>
    {#each stories as story}<Card><Byline/></Card>{/each}
  </ul>
</page>
```

From the top of this project, build the program and run it on the two files:

```sh
stet build -o tmp/nestcheck
tmp/nestcheck examples/card.rules examples/card.html
```

It summarizes what each component can emit and what it demands of its slots. Then it reports each
problem, with a trace through the components involved:

```text
component Card (examples/card.html:1:1)
  emits: li
  can contain: a li
  slot default:
    in <li>, must match: (a | p)*
    inside <a>, must never contain: a

component Byline (examples/card.html:5:1)
  emits: p
  can contain: #text a p

page Front (examples/card.html:9:1)
  emits: ul
  can contain: #text a li p ul

examples/card.html:10:3: <ul> can end without a required <li>
  examples/card.html:10:3  Front  <ul>  <-- its rule is broken
  examples/card.html:11:5  Front    {#each stories as story} is empty
  the rule at examples/card.rules:1:1 is `ul: li+`

examples/card.html:11:35: <a> can't be anywhere inside <a>
  examples/card.html:10:3   Front   <ul>
  examples/card.html:11:5   Front     {#each stories as story}
  examples/card.html:11:29  Front       <Card>
  examples/card.html:2:3    Card          <li>
  examples/card.html:2:7    Card            <a>  <-- its rule is broken
  examples/card.html:2:21   Card              <slot>
  examples/card.html:11:35  Front               <Byline>
  examples/card.html:6:3    Byline                <p>
  examples/card.html:6:9    Byline                  <a>  <-- here
  the rule at examples/card.rules:4:1 is `a: transparent, never a`

2 problems
```

The list has no item if there are no stories, and the byline's link ends up inside the card's. A
[guard](#guards) mends the first problem, and a [prop](#props) mends the second.

## Running it

    tmp/nestcheck [--quiet] RULES FILE...

Give it a rules file, and then one or more files of components and pages. `--quiet` leaves out the
summaries. For your own site, start from examples/html.rules, which covers everyday HTML. You can try
those rules on examples/news.html, which has one problem of each kind.

It exits with 0 if there are no problems, 1 if there are, 2 if it refuses input that it can't check, and
3 if output was lost. Files that together define no component and no page are refused.

It's proved that a site with no problems renders only legal pages, provided that its files were read
correctly and what you declare in them is true. Reading the files, the summaries and the traces are only
tested. [What's proved, and what's tested](#whats-proved-and-whats-tested) has the details, and
[Limits](#limits) has the known gaps.

## Rules

A rule names one or more elements, and gives a pattern that their children have to match. `#text` stands
for text. After a comma, the rule may also limit their descendants.

```
@inline = #text a b;                 // a group, defined before it's used
h1 h2 li: @inline*;                  // one rule for several elements
ul: li+;                             // patterns have sequence, |, ?, *, + and ( )
img: empty;
svg: anything;
ins: transparent;
a: transparent @inline, never a;     // no such descendant, at any depth
b: @inline*, only #text a;           // no other descendant, at any depth
```

Every element that's used needs a rule. A `transparent` element takes any children that its parent
permits, in any order, and they don't count towards the parent's order. If a list follows
`transparent`, each of the element's own children has to be on that too, even where the parent is
unknown or takes anything.

A page's top level has no parent's rule, so any element may stand there, even an `<li>`. Its headings
start at `<h1>`.

## Components

A file defines any number of components and pages. A component's `<slot>` renders the content that a use
of the component gives it, which is called a fill. If there's no fill, the slot renders its own content,
which is called its fallback.

```html
<component name="Stories">
  <slot name="title"><h2>Latest</h2></slot>  <!-- a named slot, with a fallback -->
  <ul><slot/></ul>                           <!-- the default slot -->
</component>

<page name="Home">
  <h1>{site.name}</h1>
  <Stories>
    <fill slot="title"><h2>Top stories</h2></fill>
    {#if breaking}<li>Breaking</li>{:else if live}<li>Live</li>{/if}
    {#each stories as story}<li>{story.title}</li>{:else}<li>No news</li>{/each}
  </Stories>
  <Stories>{#each+ picks as pick}<li>{pick.title}</li>{/each}</Stories>
</page>
```

A loop may be empty, unless it's guarded or written `{#each+ …}`. A tag that begins with a capital
letter uses a component. `{…}` is a JavaScript expression, which counts as text and can't hold markup.
Attributes are ignored, unless they give a declared prop. Every tag has to be closed, apart from HTML's
void elements, such as `<img>`. Write a literal brace as `{"{"}` or `&#123;`.

Each condition may go either way, whatever its text, unless a prop decides it. So
`<dl><dt/><dd/>{#if x}<dt/>{/if}{#if x}<dd/>{/if}</dl>` is reported unless `x` is a prop. Every component
is also checked on its own, whether or not it's used.

## Guards

A length check declares that a loop isn't empty, so this `<ul>` always has an `<li>`:

```html
{#if tags.length}<ul>{#each tags as tag}<li>{tag}</li>{/each}</ul>{/if}
```

Such a check is called a guard. [Which checks are guards](#which-checks-are-guards) lists the forms.

## Props

A component can declare the props that shape it. This byline can be told to leave out its link:

```html
<component name="Byline">
  <prop name="linked" default="true"/>
  <p>By {#if author.url && linked}<a href={author.url}>{author.name}</a>{:else}{author.name}{/if}</p>
</component>

<page name="Front">
  <a href={story.url}><Byline linked={false}/></a>
</page>
```

`<prop>` tags come first in a component, and render nothing.
- `<prop name="href"/>` is a flag: only whether it's truthy matters. It defaults to false, unless it has
  `default="true"`.
- `<prop name="level" values="2 3 4" default="2"/>` lists its values, each a whole number or else a
  string. The default is optional.

A prop has one value throughout a use, so conditions on it agree, and a branch that its value rules out
isn't checked for that use. [How props are worked out](#how-props-are-worked-out) has the details.

## Reading the output

A summary has these lines, where they apply:
- `emits` is a pattern for the elements at the definition's top level. There, `[name]` is the content of
  a slot. A use of a component that's recursive, or too large to write out, appears by its name.
- `can contain` lists the elements that it can render at any depth.
- `first heading` and `last heading` give the levels that it can begin and end with.
- Under each `slot` are the demands that the slot's content has to meet.

A component has one summary, which covers every combination of its props. So a slot's demands are those
of all the combinations together, and a use may be held to fewer. Before `emits`, each prop gets a line,
such as `prop level: 2 | 3 | 4, default 2`.

A problem is reported in the component that brings its parts together. Its trace follows one rendering
that has the problem. Each line gives a place, the component that the place is in, and what happens there.

A skipped heading's trace shows why the missing heading isn't there. From the heading before, or the
page's start, it has each condition, loop or filled slot that passed over a heading. That heading may
come through a use or a slot, and a prop may have ruled it out. A long run is cut short with `…`.

```
site.html:7:1: <h2> can be the page's first heading, which skips <h1>
  site.html:5:1  Front     <Masthead>
  site.html:2:1  Masthead    {#if title} is false
  site.html:7:1  Front     <h2>  <-- here
```

## What's proved, and what's tested

The main proofs are about the verdict: whether a site has any problems. They cover runs that finish.
src/rendering.stet says what a site can render, and src/proofs/ has the lemmas.

They share two gaps:
- **They take the files as they were read,** and most of the reading is only tested. Markup that's
  skipped, or a condition or a name that's misread, escapes every proof.
- **They trust what you declare:** that a prop's value is on its list, and that `{#each+}` and a guarded
  loop run at least once.

These are proved, for every site and all rules:
- **If there are no problems, every page that the site can render is legal.** Each element's children
  match its pattern. A transparent element's children are ones that its parent permits, and are on its
  list if it has one. No heading level is skipped. No element has a forbidden descendant, however many
  slots lie between them.
- **If there are problems, the site can render something that fails a check,** with one value for each
  prop in each use. That may be a page, or a component on its own with any combination of props. This
  proves one failure, and not each problem that's listed. That every listed problem is real, and that
  the checks accept every legal page, are only tested.
- **A branch is left out just when the props' values rule it out.** The exception is a guarded loop's
  `{:else}`, which is dropped in reading.
- **Wrapping content never changes the verdict,** if the wrapper's body is just a slot with no
  fallback. There can be any number of wrappers, with any props. A wrapper around nothing isn't
  covered, since it can displace a fallback. Wrappers that pass their content on to others, or to
  themselves, are only tested.
- **A loop may be empty, unless it's guarded or written `{#each+}`.** Those two have to run. Any other loop
  is checked both running and empty. If there's no `{:else}` anywhere in it, it renders nothing when
  it's empty. That a loop's `{:else}` renders then is only tested.
- **No guard outlasts its `{#if}`,** and none reaches into a loop that's known to bind its name again.
  Recognizing guards and bound names is only tested.
- The command doesn't exit with 0 once a problem has been found.
- Files that define no component and no page are never accepted.

Every run checks that some component is blamed if a fault was seen, and panics if not. The proofs of the
verdict rest on that check. Indexes and arithmetic are checked too, where they aren't proved.

The rest is only tested:
- **Reading the files** is tested, as are handing them to the check and refusing input that can't be
  checked. Random expressions, scripts and comments are tested to hide no tag around them, as are
  misread regular expressions, stray braces in prose and whatever begins inside a textarea.
- **Reading props** is tested. That covers which parts of a condition or an attribute are known, which
  prop a name means, and which attribute gives a prop its value. Random conditions are compared with a
  separate model. Other tests show that a loop's own name, or a slip in a `<prop>`, rules no branch out,
  and that a value off its list is refused. The proofs treat such a value as unknown.
- **Recognizing guards** is tested. That covers which conditions are guards, which branches they cover,
  which list a loop is over, which names it binds, and that binding `story` hides `story.tags`. On 1,000
  random sites, the guarded loops are just those that a separate model says can't be empty.
- **The problems that are listed** are tested, with whom they blame and their traces. On 12,000 random
  sites, 3,500 of them with props, 1,000 with guards and most under random rules, the faults are just
  those that a separate validator finds in sampled renderings, and each trace follows a path that a
  rendering took. Adding wrappers changes no fault, and no slot's demands.
- **A skipped heading's trace** is tested to show its causes. On 3,000 random sites, it has just the
  places that passed over a heading in some rendering by a separate model.
- **The levels of `h1` to `h6`** are only tested, since the claims use the code's table of them.
- **Summaries** are tested. On random sites, each definition's `emits`, `can contain` and outer headings
  cover its sampled renderings. A slot's demands on descendants and headings agree with what the check
  refuses there. Content that its `must match` rules out is refused, and in small cases the rest is
  accepted.
- **The search** is tested to end, even at large sizes, such as 10,000 slots deep.

## Limits

These are refused, though you might expect them to work:
- `{:else if(x)}` needs a space after its `if`.
- Text can't hold a bare `<` or a `{/* comment */}`. Write `&lt;` and `<!-- comment -->`.
- A `<fill>` can't be inside an `{#if}`. It has to be directly inside the use of a component.
- A rule can't be written for `esi:include` or `x-menü`, so a site that has either can't be checked.
- A component can't be named `Übersicht`, since its name has to begin with a letter from A to Z.

These can let an illegal page pass:
- A prop is trusted not to be assigned, as `onclick={() => open = !open}` would do.
- `:linked.sync` gives no prop, so the default of `linked` applies.
- `values="a|b"` is one value, and the quotes in `values="'a' 'b'"` stay in its values.
- A prop's list is trusted even against `level={big ? 2 : 6}`, since that value counts as unknown.
- `let:tags` doesn't end a guard on `tags`.
- A loop that binds a prop's name can go unnoticed if an invisible U+FEFF is beside its `as` or that name.
- `<slot {name}/>` is the default slot.
- `{…}` always counts as text, so `<title>{maybe}</title>` passes though it may be empty.
- examples/html.rules lets `<main>` nest. It also has no rule for SVG, so `<svg>` is refused until you add
  rules for it and its children.

HTML's odd corners can hide tags too. By HTML's rules, each of these lines has a link in a link, and
nestcheck sees none of them. In the fourth, ␌ is a form feed. In the fifth, N is a component whose body is
`<noscript><slot/></noscript>`.

```html
<!--!><img alt="--><a><a>x</a></a>">
<script><!--<script></script><!--</script><a><a>x</a></a>-->
<svg><style><p><a><a>x</a></a></p></style></svg>
<script></script␌><a><a>x</a></a><script></script>
<N><img alt="</noscript><a><a>x</a></a>"></N>
```

Legal markup can fail in the same corners. A script always ends at its first `</script>`, even inside
`<!--<script>`, and SVG's `<![CDATA[…]]>` doesn't count as text.

Summaries and reports can mislead:
- A summary can say "nothing can fit" of a slot whose parent a prop chooses, though each use passes. It
  does for `{#if as === "ul"}<ul><slot/></ul>{:else}<p><slot/></p>{/if}`.
- A summary can be too strict about a slot that's in another slot's fallback. It lists the fallback's
  demands, which don't apply once that other slot is filled.
- Two uses of one faulty component can count as one problem. If Card is `<Link/><Link/>`, then
  `<a><Card/></a>` shows only the first Link, and the second appears once that's mended.
- Where a component that passes its slots on is nested in itself, a trace can mark an earlier heading of
  the same level as "the heading before it". The problem itself is real.

A recursion that swaps its slots can exhaust memory in the summaries, and no problem is printed until
they're done. `--quiet` avoids that.

## Fine points

### Which checks are guards

A list is known by its name, which may have dots, as in `story.tags`. In `{#if}` and `{:else if}`:
- `tags.length` or `tags.length > 0` guards `tags` in its own branch. It can be the whole condition, or
  a part of a chain of `&&`.
- `!tags.length` or `tags.length === 0`, as the whole condition, guards `tags` in every later branch.

White space makes no difference, nor do parentheses around a condition or a part of its chain. A `?.`
counts as a `.`, except that a comparison with `=== 0` is then no guard. Nothing else is a guard.

An `{#each}` over that list runs at least once, if it's written at any depth inside the guarded branch.
That includes a fill, but not the body of a component that's used there. The loop's `{:else}` is left
out of the check and the summary. A loop over anything else, such as `tags.filter(f)`, may be empty. So
may `tags` inside `{#each groups as tags}`, where the name means another list.

**The list is trusted not to change** between its guard and its loop. The guard's own condition is
unknown and chosen afresh, so two guards needn't agree.

### How props are worked out

A name means the prop of the definition where it's written, in fills and fallbacks too. In `{#if}` and
`{:else if}`, these are worked out as JavaScript would, and any other part is unknown, and chosen afresh
each time:
- a prop alone
- a listed prop compared with a literal by `===` or `!==`, or, between whole numbers, by `<`, `<=`, `>`
  or `>=`
- `!`, `&&`, `||` and parentheses.

A use can give:
- a literal: `level={3}`, `as="li"`, `as={"li"}`, `linked={false}`, or a bare `linked`, which is true
- its own component's prop: `level={level}`, `{level}`, or that plus or minus a whole number
- to a flag, any condition: `linked={!href}`.

Anything else, including quoted text that holds `{`, is unknown: any of the prop's values, chosen once
each time the use renders. **The list is then taken on trust,** so a value that's really off it goes
unchecked. A default applies only where no attribute can give the prop:
- An attribute whose name ends in a colon and the prop's name, such as `bind:linked` or `:linked`, gives
  it an unknown value, whatever is written after it.
- A spread makes unknown each prop that isn't given after it. That's `{...x}`, or any other `{…}` among
  the attributes, unless it's a comment or one name with no dot.

If several attributes can give a prop, the last one counts.

On its own, a component is checked with every combination of its values. These are refused:
- a `<prop>` that's anywhere else, repeats a name, has an empty list, or has a default that isn't one of
  its values
- a `<prop>` with any attribute but `name`, `values` and `default`
- a listed value that holds a comma, or is `true` or `false`. Use spaces between values, or a flag.
- a use that omits a listed prop with no default, or can give one a value that's off its list.
  `level="3"` gives a string. `level={level + 1}` is fine where conditions on props keep it on the list.
- a loop that has one of its component's props named after its `as`, or as its index
- a recursion with no way out for some combination
- a component with more than 256 combinations.

### How markup is read

A loop names its item after `as`, or has none, as in `{#each tags}` and `{#each tags, i}`. One with no
`as` is refused if it has the word `of` or `in`, outside its strings and not after a dot. So write
`{#each page of pages}` as `{#each pages as page}`.

A mistyped or foreign directive, such as `{else}`, `{{#if x}}` or `{% if x %}`, is refused. That's any
`{…}` outside attributes that isn't one of ours, and that begins, after any more `{` and white space,
with one of `% # / : @ > ^`, or with the word `if`, `else`, `elif`, `elseif` or `for`. Other foreign
syntax, such as `v-if`, goes unnoticed.

A `{` always opens an expression, even in a quoted attribute. To catch a stray one, an expression is
refused if its round or square brackets don't pair up, or if it has `<` straight before a void element's
name and then white space, `/` or `>`. So write `{i<col && x}` as `{i < col && x}`. Strings, regular
expressions and comments don't count for either.

**A stray brace can't always be told from an expression,** and it then hides the tags up to the next `}`.
In `Type { and "a <hr> line" and }`, the `<hr>` is taken to be in a string, and isn't checked.

In an expression, a `/` after `)`, `}` or most words is taken for a division, though it may begin a
regular expression. So after a division, no string in that expression may hold a `}`, other than one
that closes a template's `${`. `{n / 2 + "}"}` is refused, and can be written `{n / 2}{"}"}`. Where the
guess is probably wrong, as after `typeof`, a block or a statement's `if (…)`, the expression is also
refused if the other guess would end it somewhere else. Put such a regular expression in parentheses.
A `/` that begins a line after a word is always taken for a division. That's wrong after `let x` or
`break label` with no semicolon, where only the rule about strings keeps it from hiding markup.

Between the tags of a `<textarea>` or a `<title>`, a comment or a declaration is refused, since a
browser reads `<!` there as text. Slots, conditions and expressions work as usual.

## How it works

Each check is a small state machine that reads rendered elements (src/children.stet, descendants.stet
and headings.stet). src/explore.stet finds every state that such a machine can reach, without
unrolling any loop or recursion. Generated sites of 5,000 components have taken 2 to 18 seconds to
check, and from 6 seconds to a minute with summaries. Recursion that passes slots down costs the most.
A renderer of 40 kinds of block with six such slots took 10 seconds and 1.6 GB, or 2 seconds with
`--quiet`. Each combination of props is explored separately: giving 5,000 components six each took the
check to 7 seconds, or 35 with summaries, from 2. Contrived rules or recursions can take exponential
time.
