# Reviews

## 2027-01-08, at 6ef2106

Tried on the built program: about 50 spellings of guards and of loops that bind names, odd attributes,
scripts and comments, props, fallbacks and wrappers, summaries read against their markup, bad and
repeated files, and a full disk. For size: nesting just under 2,000, 100,000 siblings, 20,000 branches,
20 slots passed through five layouts, and 256 combinations. 46,000 random sites, about half of them with
damaged markup or rules, gave no panic. I found no wrong verdict on a site that was read correctly.

### Bugs, worst first
All are in reading the files. Each input is run with `--quiet examples/html.rules`, unless it gives rules.

1. **A loop's index is taken for the prop of the same name, if the loop has no `as`.**

   ```html
   <component name="Pager">
   <prop name="page" values="0 1 2" default="0"/>
   {#each pages, page}{#if page > 0}<a>{page}</a>{/if}{/each}
   </component>
   <page name="P"><a><Pager/></a></page>
   ```

   With two pages, this renders a link in a link, so it has to be reported or refused (NOTES.md, rules 1
   and 10). NOTES.md allows this form of loop, and its index does end a guard. The program prints
   `no problems` and exits with 0. It refuses `{#each pages as p, page}`, and reports the link if the
   index is renamed.

2. **A stray `{` and a later `}` hide the tags between them, though what they hold isn't JavaScript.**

   ```html
   <page name="P"><p>Type { to open a block
   <hr>
   and } to close it</p></page>
   ```

   ```html
   <page name="P"><input pattern="[^{]*"><a><a>x</a></a><input pattern="[^}]*"></page>
   ```

   If the braces are text, the first has an `<hr>` in a `<p>`, and the second a link in a link. If they
   aren't, the input can't be checked. So each has to exit with 1 or 2 (rules 7 and 9), and NOTES.md says
   that an expression with a tag outside its strings is refused. Both print `no problems` and exit with 0,
   and the second's summary is `emits: input`. The first kind hid only void elements. The second hid any
   markup, but only when both attributes were on one line.

3. **`{:else if(…)}` is refused, for want of a space.**

   ```html
   <page name="P">{#if busy}<p/>{:else if(tags.length)}<ul>{#each tags as t}<li/>{/each}</ul>{/if}</page>
   ```

   This should pass, since README.md says of guards that white space and parentheses make no difference.
   `{#if(tags.length)}` and `{:else if (tags.length)}` do pass. The program exits with 2, and says
   `expected {/if}, for the one on line 1`. So does `{:else if!tags.length}`.

4. **Two unlikely ways to hide a link in a link from the check** break rule 9. A browser renders both
   links, and the program prints `no problems`.
   - `<script></script␌><a><a>x</a></a><script></script>` in a page, where ␌ is a form feed. NOTES.md says
     that a script ends as in HTML, which is at the first closing tag, so the links should be reported.
   - `<N><img alt="</noscript><a><a>x</a></a>"></N>` in a page, where N is `<noscript><slot/></noscript>`,
     with the rules `noscript: anything; img: empty; a: transparent, never a;`. It should be refused, as
     it is when the `<noscript>` is written in the page. NOTES.md excuses only a comment in a fill.

### Gaps for the owner to decide
README.md or NOTES.md names all but the last. Each was tried.

These pass a page that can be illegal:
- **A prop's list is trusted even against values that are written out.** With `values="2 3"`,
  `level={big ? 2 : 6}`, `level="{6}"` and `level={1 + level}` all pass, and a branch that only an
  off-list value reaches is never checked.
- **Foreign syntax is ignored.** `<Byline bind:linked={x}/>` and `:linked="x"` are checked with the prop's
  default. `<ul><li v-if="x">a</li></ul>` is never empty. `let:tags` doesn't end a guard on `tags`.
- **A guarded list is trusted not to change,** even with `{tags.splice(0)}` before its loop.
- **A transparent element's children escape their parent's order.** Under
  `figure: figcaption? ins*; ins: transparent;`, a second `<figcaption>` passes inside an `<ins>`.
- **`{…}` always counts as text,** so `<title>{maybe}</title>` passes though it may be empty.
- **A regular expression that begins a line after `let x`** can hide markup. `/[/*]/` there hid a link in
  a link, up to the `*/` in a later expression.

These mislead, or cost time:
- **A summary can say "nothing can fit" of a slot that works.** It does for
  `{#if as === "ul"}<ul><slot/></ul>{:else}<p><slot/></p>{/if}`, with `as` a prop, though both uses pass.
  That's at odds with rule 6, by which what a summary demands is really demanded.
- **Wrapping nothing can change the verdict.** If L is `<ul><slot><li/></slot></ul>`, then `<L></L>` passes
  and `<L><Wrapper/></L>` doesn't. Nor does passing L a slot that's unfilled.
- **A guarded loop's `{:else}` isn't wholly left out.** A slot that's only there is in the summary, and an
  element with no rule is refused there. `!(tags.length)` is no guard, and gives a false alarm.
- **Summaries can exhaust memory, and no problem is printed until they're done.** One random site of 1.5 KB,
  whose recursion swaps two slots, was stopped at 30 s and 7 GB. With `--quiet` it took 0.1 s. Ordinary
  recursive threads and trees took under 0.1 s. Ten nested components, with eight flags and a spread
  each, took 15 s.
- **`<slot {name}/>` is read as the default slot,** though `<slot name={name}/>` is refused.

## 2027-01-08, at 458b0d1

The code is the same as above, so those findings stand, and aren't repeated. This time I tried traces and
blame, the rules file's syntax, prop declarations, names, encodings, and files given by a pipe or a link.
For size: 10,000 files, 100,000 problems, a 10 MB page, patterns of 100 elements, and 30 slots in one
ordered parent. None took over 4 s.

I also wrote a separate model that lists a page's renderings, with loops of up to three turns. On 66,000
random sites with props, slots and random rules, but no recursion or guards, the program missed no kind of
fault, and blamed none on a page that lacks it. Each page's `can contain` and outer headings were exact.
So was its `emits`, up to three children, wherever that was written out.

### Bugs, worst first
Each input is run with `--quiet examples/html.rules`, unless it gives rules. What a browser does is taken
from HTML's parsing rules, and wasn't tried in one.

1. **A skipped heading's trace leaves out the component and the condition that cause it.**

   ```html
   <component name="Masthead">{#if title}<h1>{title}</h1>{/if}</component>
   <page name="P"><Masthead/><h2>News</h2></page>
   ```

   The level is skipped only when Masthead's `{#if title}` is false, so the trace should show that. SPEC.md
   and rule 2 have each problem traced "through the components involved", and a missing `<li>` of the same
   shape is. The verdict is right, but the whole trace is `P  <h2>  <-- here`, with no `…`, on a page that
   seems to have its `<h1>`. Likewise for an optional `<h2>` between an `<h1>` and an `<h3>`.

2. **Some `{…}` among a use's attributes are ignored, so the prop's default is trusted.**

   ```html
   <component name="Byline"><prop name="linked"/>{#if linked}<a>x</a>{/if}</component>
   <page name="P"><a><Byline {`${on ? "linked" : ""}`}/></a></page>
   ```

   By NOTES.md, one that's "more than a name or a comment" counts as a spread, so the link in a link should
   be reported. The program prints `no problems`, as it does for `{"linked"}` and `{story.attrs}`. It does
   report `{on ? "linked" : ""}`, `{story?.attrs}` and `{story["attrs"]}`.

3. **Comments, scripts and SVG aren't always read as in HTML,** against NOTES.md and rule 9. In a page,
   each of these unlikely lines has a link in a link that should be reported or refused, and gets
   `no problems`. The last has the rules `svg p: anything; style: empty; a: transparent, never a;`.

   ```html
   <!--!><img alt="--><a><a>x</a></a>">
   <script><!--<script></script><!--</script><a><a>x</a></a>-->
   <svg><style><p><a><a>x</a></a></p></style></svg>
   ```

   In HTML, `<!--!>` only opens a comment, the first `</script>` after `<!--<script>` doesn't end the
   script, and SVG's `<style>` holds markup. Two legal inputs fail too:
   - `<script><!-- document.write("<script src=ad.js></script>") //--></script>` is refused, with
     `expected </page>`.
   - `<svg><text><![CDATA[hi]]></text></svg>`, under `svg: anything; text: #text;`, is said to lack its text.

4. **Some fair names can't be used.** Each should be accepted, and exits with 2.
   - `<esi:include src="/nav"/>` "has no rule", and can't be given one: `esi:include: empty;` gets
     ``expected `;` ``. So a site that has it can't be checked. Nor can one with `<x-menü/>`, though by
     NOTES.md a tag's name runs up to a space, `/` or `>`.
   - `<component name="Übersicht">` gets `Übersicht has to begin with a capital letter`, which it does.

### Gaps for the owner to decide
Each was tried. These pass a page that can be illegal:
- **examples/html.rules lets `<main>` stand in a `<main>` or an `<li>`,** which HTML forbids. So a layout
  and its page may each have one. The file says only that it's stricter than the standard.
- **A mistaken `<prop>` turns a branch off in silence.** `defualt="true"` is ignored, so the default is
  false. `values="a,span"` is one string, so `as === "a"` is never true. `values="true false"` is two
  truthy strings, so `!plain` is never true. Each hid a link in a link.
- **A prop is trusted not to be assigned.** With `onclick={() => open = !open}` in its component, a use
  that leaves `open` false isn't checked with `{#if open}` true.

These mislead:
- **A slot's demands can be stricter than the check, where they come from another slot's fallback.** In
  `<slot name="teaser"><p><slot/></p></slot><div><slot/></div>`, the default slot "must match: @phrasing*",
  yet a `<ul>` passes once `teaser` is filled. A fallback's `<h3>` likewise makes a demand of the slot
  before it. NOTES.md says only that a fallback may make `must match` looser.
- **Two mistakes can count as one problem.** If Card is `<Link/><Link/>`, then `<a><Card/></a>` shows only
  the first Link, and the second appears once that's mended.
