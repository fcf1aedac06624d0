# Notes

## Open questions
- **Does a trace show a loop that runs, if the heading is in its `{:else}`?** It does, as `{#each xs}`. The
  ticket names only empty loops, but rule 14 needs this one too.
- **Does it show a condition that passed over a slot, in a component that's on its own?** It does, as in
  `<h1/>{#if x}<slot/>{/if}<h3/>`, since the unknown content may be the missing heading.

## Rules that must always hold
1. If my components pass, no page that they can render has illegal nesting, lacks a required child or
   skips a heading level.
2. Every problem that I'm shown happens for some choice of props, conditions and loop counts, and its
   trace leads through the components involved. None needs a prop to have two values in one use.
3. Wrapping content in a component that adds no elements never changes the verdict, even if the wrapper
   has a prop of the same name. That's for a wrapper that renders its content exactly once, around
   content that's there. `{#if x}<slot/>{/if}` isn't one, and a wrapper around nothing is still a fill.
4. A loop may be empty, unless I declare that it isn't, by `{#each+}` or by a guard on its list.
5. A forbidden descendant is caught however many slots lie between it and its ancestor.
6. A summary agrees with the check: it leaves out nothing that a component can emit, and what it
   demands of a slot is really demanded.
7. What can't be checked is refused, and never passed in silence.
8. If my site passes, no transparent element in any page that it renders has a child that's off its
   list, and wrapping that child makes no difference.
9. Markup that a browser would render is checked or refused, and never skipped in silence.
10. A branch is left out only when the props' values rule it out, or it's a guarded loop's `{:else}`.
11. Inside its guard, a list that I've guarded is never reported as empty.
12. Guards change neither the output nor the speed of a site that has none.
13. A prop rules a branch out only where the name means that prop, and the use can't have given it
    another value.
14. A skipped heading's trace shows why the missing heading isn't there.

## Other rules
- Conditions on a prop agree throughout a use. All else is independent, whatever its text, so
  `{#if x}<dt/>{/if}{#if x}<dd/>{/if}` is reported unless `x` is a prop. Content that a slot renders
  twice chooses its unknown parts afresh each time.
- A literal alone in a condition, as in `{#if false}`, is unknown. So is a flag that's compared.
- A whole number in a list may be negative or have leading zeros. One that JavaScript can't hold
  exactly, from 2^53 on, is refused. A value that's listed twice counts once.
- A `{…}` among a `<prop>`'s attributes is refused, unless it's a comment.
- `null` and fractions such as `2.5` are literals that are on no list. `undefined`, a string with an
  escape in it, and numbers such as `0x10` or `1e3` are unknown. `linked=""` is false.
- A condition or an attribute is unknown as a whole if it nests 2,000 deep, has a `/` that could be read
  either way, or has white space that isn't ASCII outside its strings.
- Adding to a prop whose value isn't a whole number, or subtracting from it, gives a value that's off
  every list, and that's unknown to a flag.
- A flag that's passed on to a listed prop is refused, since `true` and `false` are on no list.
- An unquoted value is a string, as in HTML. So `as=li` is a literal, `level=3` is off a list of
  numbers, and `linked=false` is truthy.
- If any attribute is given twice, the last one counts. Among a use's attributes, `{}`, `{true}`,
  `{(linked)}` and `{#if x}` are spreads, since none is a name or a comment.
- A value that's off its list is refused only if some rendering reaches that use, so the conditions
  that keep it on may be in a component that it's a fill of. A missing prop is refused anywhere.
- After a loop's `as`, a prop's name is refused in a pattern or a key too, but not after a dot.
- A loop's `as` is one that's outside brackets, and follows a value. In a loop without one, `of` and `in`
  are refused inside brackets too, but not in a comment or a regular expression.
- A guard on `tags` or `tags.all` stops at the body of a loop that binds `tags`, as its item, in a pattern
  or as its index. A key, a default value or a property that's renamed binds nothing.
- `{#each tags}`, `{#each tags, i}` and `{#each (tags) as tag}` are loops over `tags` too.
- `!(tags.length)` and `(tags.length) > 0` aren't guards.
- The names in a guarded loop's `{:else}` still count, so an element with no rule is refused there. A slot
  that's only there may still be filled, and its summary says "no demands".
- A condition or a loop that nests 2,000 deep, or has a `/` that could be read either way, is no guard
  and isn't guarded. Such a loop is taken to bind every name in it.
- A problem is reported once, with the trace of one of the combinations that lead to it.
- A slot's demands are those of all the combinations together. Where `emits` has a use by its name, it
  leaves out the values that the use gives.
- A slot that nothing can fit is a problem only where it's used. So an unused
  `<dl><slot/><dd/><dt/></dl>` passes, and only its summary says "nothing can fit".
- A page starts at `<h1>`. A component may start at any level, which is checked wherever it's used.
- Adjacent pieces of text count as one `#text`, even across components. Blank text and comments count
  as nothing, and `{…}` always counts as text.
- A fallback renders only if the use gives the slot no fill. A fill that renders nothing, such as an
  empty wrapper or a forwarded slot that's unfilled, still replaces it.
- Every component is also checked on its own, used or not, with its fallbacks. Its parent and its
  slots' content are then unknown, so the order of children after a slot is checked only at each use.
  Inside its own fallback, a slot counts as unfilled.
- A summary's `first heading` is one that no slot comes before, and its `last heading` is one that no
  slot follows and that isn't in a fallback.
- A slot's `must match` may be looser than the check if the slot follows or precedes another slot in
  the same parent, is in a loop, or is in a fallback. If it's very long, it isn't written out.
  Directly inside a transparent element that has a list, it names both that element and its parent.
- A heading may be any number of levels above the one before it. Only `h1` to `h6` are headings.
- A child that's off a transparent element's list is reported under that element's rule, and not also
  as a child of the parent. The list doesn't reach into a transparent child.
- After an illegal or misplaced child, the order of that element's later children isn't checked.
- A fault that a component has on its own, with any combination, isn't reported again for the
  components that use it.
- A missing child is named by the first one that's needed, so an empty `<html>` lacks a `<head>`.
- A trace shows the way to the fault in full, apart from a way into a slot that it has already shown and
  that passes over no heading. What comes before the fault may be cut short with `…`.
- Of what passed over a heading, at any level, a trace shows the 20 that are nearest the fault. A `…` stands
  for the rest, for a heading before that's over 5,000 nodes back, and for a way in that's over 5,000 deep
  because it repeats itself. A guarded loop's `{:else}` has no heading to pass over.
- These are refused with exit code 2: an element with no rule, an unknown component or slot, a page
  that has a slot or is used as a component, a recursion with no way out for some combination when
  its slots are unfilled, and a `slot` attribute on anything but `<fill>`.
- So is nesting 2,000 deep inside one definition, or a rule's pattern of about that size, which keeps
  the stack from overflowing. There's no limit on depth across components.
- So is an expression, even in an attribute, that has a tag outside its strings, as `{x && <a/>}`
  does, a quote straight after a word, or a `'`, `"` or regular expression that's open at the end of
  its line. A `/` after `)`, `}` or a word is a division, except after `if`, `else`, `case` or `return`.
- Brackets have to pair up in a directive too, and inside each `{…}` or `${…}` of an expression. A void
  element's name there is in lower case, so `{i<Link && x}` is accepted. Where a `/` could be read either
  way, it's enough that one reading has paired brackets and no void tag.
- A tag's name runs up to a space, `/` or `>`, so `<Menü/>` and `<Card:Link/>` can be components.
- The contents of `<script>` and `<style>` are skipped, so they count as empty. They and comments end
  as in HTML, so `</SCRIPT >` and `--!>` count.
- Inside a `<textarea>`, `<title>`, `<iframe>`, `<noembed>`, `<noframes>`, `<noscript>` or `<xmp>`, a
  comment, script, style or attribute that holds that element's closing tag is refused.
- A comment in a fill doesn't reach the browser, so it isn't refused on its way into a `<textarea>`.
