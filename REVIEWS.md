# Reviews

## 2027-01-08, at 6ef2106

Tried on the built program: about 50 spellings of guards and of loops that bind names, odd attributes,
scripts and comments, props, fallbacks and wrappers, summaries read against their markup, bad and
repeated files, and a full disk. For size: nesting just under 2,000, 100,000 siblings, 20,000 branches,
20 slots passed through five layouts, and 256 combinations. 46,000 random sites, about half of them with
damaged markup or rules, gave no panic. I found no wrong verdict on a site that was read correctly.

### Bugs, worst first
All are in reading the files. Each input is run with `--quiet examples/html.rules`, unless it gives rules.

1. **A loop's index is taken for the prop of the same name, if the loop has no `as`.**

   ```html
   <component name="Pager">
   <prop name="page" values="0 1 2" default="0"/>
   {#each pages, page}{#if page > 0}<a>{page}</a>{/if}{/each}
   </component>
   <page name="P"><a><Pager/></a></page>
   ```

   With two pages, this renders a link in a link, so it has to be reported or refused (NOTES.md, rules 1
   and 10). NOTES.md allows this form of loop, and its index does end a guard. The program prints
   `no problems` and exits with 0. It refuses `{#each pages as p, page}`, and reports the link if the
   index is renamed.

2. **A stray `{` and a later `}` hide the tags between them, though what they hold isn't JavaScript.**

   ```html
   <page name="P"><p>Type { to open a block
   <hr>
   and } to close it</p></page>
   ```

   ```html
   <page name="P"><input pattern="[^{]*"><a><a>x</a></a><input pattern="[^}]*"></page>
   ```

   If the braces are text, the first has an `<hr>` in a `<p>`, and the second a link in a link. If they
   aren't, the input can't be checked. So each has to exit with 1 or 2 (rules 7 and 9), and NOTES.md says
   that an expression with a tag outside its strings is refused. Both print `no problems` and exit with 0,
   and the second's summary is `emits: input`. The first kind hid only void elements. The second hid any
   markup, but only when both attributes were on one line.

3. **`{:else if(…)}` is refused, for want of a space.**

   ```html
   <page name="P">{#if busy}<p/>{:else if(tags.length)}<ul>{#each tags as t}<li/>{/each}</ul>{/if}</page>
   ```

   This should pass, since README.md says of guards that white space and parentheses make no difference.
   `{#if(tags.length)}` and `{:else if (tags.length)}` do pass. The program exits with 2, and says
   `expected {/if}, for the one on line 1`. So does `{:else if!tags.length}`.

4. **Two unlikely ways to hide a link in a link from the check** break rule 9. A browser renders both
   links, and the program prints `no problems`.
   - `<script></script␌><a><a>x</a></a><script></script>` in a page, where ␌ is a form feed. NOTES.md says
     that a script ends as in HTML, which is at the first closing tag, so the links should be reported.
   - `<N><img alt="</noscript><a><a>x</a></a>"></N>` in a page, where N is `<noscript><slot/></noscript>`,
     with the rules `noscript: anything; img: empty; a: transparent, never a;`. It should be refused, as
     it is when the `<noscript>` is written in the page. NOTES.md excuses only a comment in a fill.

### Gaps for the owner to decide
README.md or NOTES.md names all but the last. Each was tried.

These pass a page that can be illegal:
- **A prop's list is trusted even against values that are written out.** With `values="2 3"`,
  `level={big ? 2 : 6}`, `level="{6}"` and `level={1 + level}` all pass, and a branch that only an
  off-list value reaches is never checked.
- **Foreign syntax is ignored.** `<Byline bind:linked={x}/>` and `:linked="x"` are checked with the prop's
  default. `<ul><li v-if="x">a</li></ul>` is never empty. `let:tags` doesn't end a guard on `tags`.
- **A guarded list is trusted not to change,** even with `{tags.splice(0)}` before its loop.
- **A transparent element's children escape their parent's order.** Under
  `figure: figcaption? ins*; ins: transparent;`, a second `<figcaption>` passes inside an `<ins>`.
- **`{…}` always counts as text,** so `<title>{maybe}</title>` passes though it may be empty.
- **A regular expression that begins a line after `let x`** can hide markup. `/[/*]/` there hid a link in
  a link, up to the `*/` in a later expression.

These mislead, or cost time:
- **A summary can say "nothing can fit" of a slot that works.** It does for
  `{#if as === "ul"}<ul><slot/></ul>{:else}<p><slot/></p>{/if}`, with `as` a prop, though both uses pass.
  That's at odds with rule 6, by which what a summary demands is really demanded.
- **Wrapping nothing can change the verdict.** If L is `<ul><slot><li/></slot></ul>`, then `<L></L>` passes
  and `<L><Wrapper/></L>` doesn't. Nor does passing L a slot that's unfilled.
- **A guarded loop's `{:else}` isn't wholly left out.** A slot that's only there is in the summary, and an
  element with no rule is refused there. `!(tags.length)` is no guard, and gives a false alarm.
- **Summaries can exhaust memory, and no problem is printed until they're done.** One random site of 1.5 KB,
  whose recursion swaps two slots, was stopped at 30 s and 7 GB. With `--quiet` it took 0.1 s. Ordinary
  recursive threads and trees took under 0.1 s. Ten nested components, with eight flags and a spread
  each, took 15 s.
- **`<slot {name}/>` is read as the default slot,** though `<slot name={name}/>` is refused.
