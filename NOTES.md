# Notes

## Rules that must always hold
README.md's "Limits" says where the program is known to fall short of these.

1. If my components pass, no page that they can render has illegal nesting, lacks a required child or
   skips a heading level. A child that's off its transparent parent's list is illegal nesting too.
2. Every problem that I'm shown happens for some choice of props, conditions and loop counts, with one
   value for each prop in each use.
3. A problem's trace leads through the components involved. A skipped heading's trace also shows why the
   missing heading isn't there.
4. Wrapping content in a component that adds no elements never changes the verdict, even if the wrapper
   has a prop of the same name. That's for a wrapper that renders its content exactly once, around
   content that's there. `{#if x}<slot/>{/if}` isn't one, and a wrapper around nothing is still a fill.
5. A loop may be empty, unless I declare that it isn't, by `{#each+}` or by a guard on its list. Then
   it's never reported as empty.
6. A forbidden descendant is caught however many slots lie between it and its ancestor.
7. A summary agrees with the check: it leaves out nothing that a component can emit, and what it
   demands of a slot is really demanded.
8. What can't be checked is refused. No markup that a browser would render is skipped in silence.
9. A branch is left out only when it's a guarded loop's `{:else}`, or the props' values rule it out. A
   prop does that only where the name means that prop, and the use can't have given it another value.

## Other rules
These are the ones that neither SPEC.md nor README.md gives.

### Reading markup
- These are refused: an unknown component or slot, a page that has a slot or is used as a component, and
  a `slot` attribute on anything but `<fill>`.
- So is nesting 2,000 deep inside one definition, or a rule's pattern of about that size, which keeps
  the stack from overflowing. There's no limit on depth across components.
- Whether a recursion has a way out is judged with its slots unfilled.
- Adjacent pieces of text count as one `#text`, even across components. Blank text and comments count
  as nothing.
- A tag's name runs up to a space, `/` or `>`, so `<Menü/>` and `<Card:Link/>` can be components.
- If any attribute is given twice, the last one counts.
- The contents of `<script>` and `<style>` are skipped, so they count as empty. `</SCRIPT >` ends a
  script and `--!>` ends a comment, as in HTML.
- Inside a `<textarea>`, `<title>`, `<iframe>`, `<noembed>`, `<noframes>`, `<noscript>` or `<xmp>`, a
  comment, script, style or attribute that holds that element's closing tag is refused.
- A comment in a fill doesn't reach the browser, so it isn't refused on its way into a `<textarea>`.

### Expressions
- An expression is refused, even in an attribute, if it has a tag outside its strings, as `{x && <a/>}`
  does, a quote straight after a word, or a `'`, `"` or regular expression that's open at the end of
  its line.
- A `/` after `if`, `else`, `case` or `return` begins a regular expression.
- Brackets have to pair up in a directive too, and inside each `{…}` or `${…}` of an expression. A void
  element's name there is in lower case, so `{i<Link && x}` is accepted. Where a `/` could be read either
  way, it's enough that one reading has paired brackets and no void tag.
- Code is in doubt if it nests 2,000 deep, or has a `/` that could be read either way. Where props are
  concerned, so is code with white space that isn't ASCII outside its strings.
- A condition or an attribute that's in doubt is unknown as a whole, and is no guard.
- A loop that's in doubt isn't guarded, and is taken to bind every name in it. It's refused if a prop's
  name is anywhere in it, even inside a longer word.

### Props
- A literal alone in a condition, as in `{#if false}`, is unknown. So is a flag that's compared.
- A whole number in a list may be negative or have leading zeros. One that JavaScript can't hold
  exactly, from 2^53 on, is refused. A value that's listed twice counts once.
- A `{…}` among a `<prop>`'s attributes is refused, unless it's a comment.
- `null` and fractions such as `2.5` are literals that are on no list. `undefined`, a string with an
  escape in it, and numbers such as `0x10` or `1e3` are unknown. `linked=""` is false.
- Adding to a prop whose value isn't a whole number, or subtracting from it, gives a value that's off
  every list, and that's unknown to a flag.
- A flag that's passed on to a listed prop is refused, since `true` and `false` are on no list.
- An unquoted value is a string, as in HTML. So `as=li` is a literal, `level=3` is off a list of
  numbers, and `linked=false` is truthy.
- Among a use's attributes, `{}`, `{true}`, `{(linked)}` and `{#if x}` are spreads.
- A value that's off its list is refused only if some rendering reaches that use, so the conditions
  that keep it on may be in a component that it's a fill of. A missing prop is refused anywhere.

### Loops and guards
- A loop's `as` is one that's outside brackets, and follows a value. In a loop without one, `of` and `in`
  are refused inside brackets too, but not in a comment or a regular expression.
- After a loop's `as`, a prop's name is refused in a pattern or a key too, but not after a dot. For this
  rule, any `as` outside brackets counts, unless it comes first. With no `as`, a key may name a prop.
- A guard on `tags` or `tags.all` stops at the body of a loop that binds `tags`, as its item, in a pattern
  or as its index. A key, a default value or a property that's renamed binds nothing.
- `{#each tags}`, `{#each tags, i}` and `{#each (tags) as tag}` are loops over `tags` too.
- `!(tags.length)` and `(tags.length) > 0` aren't guards.
- The names in a guarded loop's `{:else}` still count, so an element with no rule is refused there. A slot
  that's only there may still be filled, and its summary says "no demands".

### Slots
- A fallback renders only if the use gives the slot no fill. A fill that renders nothing, such as an
  empty wrapper or a forwarded slot that's unfilled, still replaces it.
- Content that a slot renders twice chooses its unknown parts afresh each time.
- When a component is checked on its own, so are its fallbacks. Its parent and its slots' content are
  then unknown, so the order of children after a slot is checked only at each use. Inside its own
  fallback, a slot counts as unfilled.
- A slot that nothing can fit is a problem only where it's used. So an unused
  `<dl><slot/><dd/><dt/></dl>` passes, and only its summary says "nothing can fit".

### Summaries
- Where `emits` has a use by its name, it leaves out the values that the use gives.
- A summary's `first heading` is one that no slot comes before, and its `last heading` is one that no
  slot follows and that isn't in a fallback.
- A slot's `must match` may be looser than the check if the slot follows or precedes another slot in
  the same parent, is in a loop, or is in a fallback. If it's very long, it isn't written out.
  Directly inside a transparent element that has a list, it names both that element and its parent.

### Problems
- Only `h1` to `h6` are headings. A heading may be any number of levels above the one before it. A
  component may start at any level, which is checked wherever it's used.
- A child that's off a transparent element's list is reported under that element's rule, and not also
  as a child of the parent. The list doesn't reach into a transparent child.
- After an illegal or misplaced child, the order of that element's later children isn't checked.
- A missing child is named by the first one that's needed, so an empty `<html>` lacks a `<head>`.
- A problem is reported once, with the trace of one of the combinations that lead to it. If a component
  has it on its own, with any combination, it isn't reported again for the components that use it.

### Traces
- A trace shows the way to the fault in full, apart from a way into a slot that it has already shown and
  that passes over no heading. What comes before the fault may be cut short with `…`.
- A loop that runs passes over a heading in its `{:else}`, and is shown as `{#each xs}`. A guarded loop's
  `{:else}` has no heading to pass over.
- A condition that passes over an unknown slot is shown, as in `<h1/>{#if x}<slot/>{/if}<h3/>`, since the
  slot's content may be the missing heading.
- Of what passed over a heading, at any level, a trace shows the 20 that are nearest the fault. A `…` stands
  for the rest, for a heading before that's over 5,000 nodes back, and for a way in that's over 5,000 deep
  because it repeats itself.
