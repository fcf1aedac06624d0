// The promise that wrapping content never changes the verdict.
part proofs/wrapping

import ./arguments { may_give }
import ./checker { find_problems, is_faultless }
import ./children { Children }
import ./descendants { Descendants }
import ./explore { Watcher }
import ./headings { Headings }
import ./markup { BlockId, Component, Kind, Markup, Node, may_take }
import ./problems { Inspector, always_passes, passes }
import ./project { Project }
import ./props { Combination, is_combination }
import ./rendering { Piece, Rendering, Use, can_render, goes_on, renders, renders_one }

// Wrappers may go around any run of nodes, at any depth, in any number of definitions.
pub proof fn wrapping_keeps_the_verdict(plain: Project, wrapped: Project, steps: Int) {
  require identical(plain.rules, wrapped.rules),
    differ_by_wrappers(plain.markup, wrapped.markup, steps)
  claim if find_problems(plain) returns before and find_problems(wrapped) returns after {
    before.is_empty() == after.is_empty()
  }

  faultless_carries_over(plain, wrapped, steps)

  // Wrappers may be on either side, so the same lemma gives the other direction.
  faultless_carries_over(wrapped, plain, steps)
}

// `steps` only makes the comparison end, so any number that's large enough will do.
pub spec fn differ_by_wrappers(a: Markup, b: Markup, steps: Int) -> Bool {
  has_counterparts(a, b, steps) and has_counterparts(b, a, steps)
}

// Each of a's definitions is like one of b's, unless it's a wrapper that b doesn't have.
spec fn has_counterparts(a: Markup, b: Markup, steps: Int) -> Bool {
  every name, mine in a.components {
    if b.components.get(name) is some(theirs) {
      mine.is_page == theirs.is_page
        and identical(mine.props, theirs.props)
        and alike(a, a.nodes(mine.body), b, b.nodes(theirs.body), steps)
    } else {
      only_slot(a, mine) is not none
    }
  }
}

// A wrapper's body is one slot, with no fallback. It may have any props, and be given anything.
spec fn only_slot(markup: Markup, component: Component) -> Text? {
  [node] = markup.nodes(component.body) else return none
  if node.kind is :slot(name, fallback) and markup.nodes(fallback).size == 0 { name } else { none }
}

// If the first node is a wrapper, returns its content.
spec fn wrapped_content(markup: Markup, nodes: [Node]) -> BlockId? {
  :call(name, fills, _) = (try nodes.first()).kind else return none
  fills.get(try only_slot(markup, try markup.components.get(name)))
}

// Whether two runs of nodes are the same, apart from wrappers, labels and places in the source.
spec fn alike(a: Markup, mine: [Node], b: Markup, theirs: [Node], steps: Int) -> Bool {
  decreases (max(steps, 0), 0)

  if mine.size == 0 and theirs.size == 0 { return true }
  if steps <= 0 { return false }
  (wrapped_content(a, mine) is some(content)
      and alike(a, a.nodes(content) + mine[1..], b, theirs, steps - 1))
    or (wrapped_content(b, theirs) is some(content)
      and alike(a, mine, b, b.nodes(content) + theirs[1..], steps - 1))
    or (mine.size > 0
      and theirs.size > 0
      and kinds_alike(a, mine[0].kind, b, theirs[0].kind, steps - 1)
      and alike(a, mine[1..], b, theirs[1..], steps - 1))
}

spec fn blocks_alike(a: Markup, mine: BlockId, b: Markup, theirs: BlockId, steps: Int) -> Bool {
  decreases (max(steps, 0), 1)

  alike(a, a.nodes(mine), b, b.nodes(theirs), steps)
}

spec fn fills_alike(
  a: Markup,
  mine: Map<Text, BlockId>,
  b: Markup,
  theirs: Map<Text, BlockId>,
  steps: Int,
) -> Bool {
  decreases (max(steps, 0), 2)

  (every slot, _ in theirs { mine.has(slot) }) and every slot, fill in mine {
    theirs.get(slot) is some(other) and blocks_alike(a, fill, b, other, steps)
  }
}

spec fn kinds_alike(a: Markup, mine: Kind, b: Markup, theirs: Kind, steps: Int) -> Bool {
  decreases (max(steps, 0), 3)

  match (mine, theirs) {
    (:element(name, x), :element(other, y)) | (:slot(name, x), :slot(other, y)) =>
      name == other and blocks_alike(a, x, b, y, steps)
    (:choice(xs), :choice(ys)) => xs.size == ys.size and every at in 0..xs.size {
      identical(xs[at].condition, ys[at].condition)
        and blocks_alike(a, xs[at].body, b, ys[at].body, steps)
    }
    (:repeat(_, x), :repeat(_, y)) => blocks_alike(a, x, b, y, steps)
    (:call(name, xs, my_arguments), :call(other, ys, their_arguments)) => name == other
      and identical(my_arguments, their_arguments)
      and b.components.has(name)
      and fills_alike(a, xs, b, ys, steps)
    else => false
  }
}
