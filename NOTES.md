# Notes

## Open questions
- **Is `{#if x}<slot/>{/if}` "a component that adds no elements"?** It's taken not to be. It can drop
  a required child, so it can change the verdict. The promise is kept for wrappers that render their
  content exactly once.
- **Should two conditions with the same text agree?** They're taken to be independent, since
  expressions aren't evaluated. So `{#if x}<dt/>{/if}{#if x}<dd/>{/if}` is reported, and has to be
  written as one condition. Content that a slot renders twice also chooses afresh each time.
- **Does a page have to start at `<h1>`?** It's taken that it does. A component may start at any
  level, which is then checked wherever it's used.

## Rules that must always hold
1. If my components pass, no page that they can render has illegal nesting, lacks a required child or
   skips a heading level.
2. Every problem that I'm shown happens for some choice of conditions and loop counts, and its trace
   leads through the components involved.
3. Wrapping content in a component that adds no elements never changes the verdict.
4. A loop may be empty, unless I declare that it isn't.
5. A forbidden descendant is caught however many slots lie between it and its ancestor.
6. A summary agrees with the check: it leaves out nothing that a component can emit, and what it
   demands of a slot is really demanded.
7. What can't be checked is refused, and never passed in silence.
