// What markup can render. Only claims use this, so it's written to be plain and not to run.
part proofs/rendering

import ./arguments { may_give }
import ./markup { BlockId, Branch, Component, Kind, Markup, Node, may_take }
import ./props { Combination, is_combination }

// A spec type's own text could be too long to pass to a watcher.
pub data Name { text: Text }

pub spec type Piece =
  | element(tag: Name, children: List<Piece>)
  | unknown(slot: Name, fallback: List<Piece>)  // a slot of a component that's on its own
  | unfinished  // The rendering hasn't got past here, so whatever follows means nothing.

// The use of the component that's being rendered. Its props have one value each for as long as it
// lasts, and its fills belong to `caller`.
pub spec type Use =
  | on_its_own(props: Combination)
  | called(props: Combination, fills: Map<Text, BlockId>, caller: Use)

pub spec fn Use.own(self) -> Combination {
  match self {
    :on_its_own(own) | :called(own, _, _) => own
  }
}

// Whether the nodes can render as `output`, by going no more than `depth` blocks or turns deep.
pub spec fn renders(markup: Markup, use: Use, nodes: [Node], output: [Piece], depth: Int) -> Bool {
  decreases (max(depth, 0), 2 * nodes.size + 1)

  if output.first() is some(:unfinished) { return true }
  first = nodes.first() else return output.size == 0
  any split in 0..=output.size {
    renders_one(markup, use, first.kind, output[..split], depth)
      and goes_on(markup, use, nodes[1..], output, split, depth)
  }
}

// Whether the nodes can render what follows `split`, if the rendering gets that far.
pub spec fn goes_on(
  markup: Markup,
  use: Use,
  nodes: [Node],
  output: [Piece],
  split: Int,
  depth: Int,
) -> Bool {
  decreases (max(depth, 0), 2 * nodes.size + 2)

  0 <= split <= output.size
    and (is_cut_short(output[..split]) or renders(markup, use, nodes, output[split..], depth))
}

pub spec fn is_cut_short(output: [Piece]) -> Bool {
  any piece in output { piece is :unfinished }
}

pub spec fn renders_one(markup: Markup, use: Use, kind: Kind, output: [Piece], depth: Int) -> Bool {
  decreases (max(depth, 0), 0)

  if depth <= 0 { return false }
  match kind {
    :element(tag, block) => output is [:element(shown, children)]
      and shown.text == tag
      and renders(markup, use, markup.nodes(block), children, depth - 1)
    :choice(branches) => any at in 0..branches.size {
      may_take(branches, at, use.own())
        and renders(markup, use, markup.nodes(branches[at].body), output, depth - 1)
    }
    :repeat(_, body) => any split in 0..=output.size {
      renders(markup, use, markup.nodes(body), output[..split], depth - 1)
        and (split == output.size or renders_one(markup, use, kind, output[split..], depth - 1))
    }
    :slot(name, fallback) => match use {
      :on_its_own(_) => output is [:unknown(slot, inner)]
        and slot.text == name
        and renders(markup, use, markup.nodes(fallback), inner, depth - 1)
      :called(_, fills, caller) => if fills.get(name) is some(fill) {
        renders(markup, caller, markup.nodes(fill), output, depth - 1)
      } else {
        renders(markup, use, markup.nodes(fallback), output, depth - 1)
      }
    }
    :call(name, fills, arguments) => markup.components.get(name) is some(component)
      and any given: Combination {
        may_give(arguments, use.own(), component.props, given)
          and renders(
            markup,
            :called(given, fills, use),
            markup.nodes(component.body),
            output,
            depth - 1,
          )
      }
  }
}

// Neither its size nor its depth has a limit.
pub spec data Rendering { pieces: List<Piece>, depth: Int }

pub spec fn Rendering.then(self, rest: Rendering, extra_depth: Int) -> Rendering {
  Rendering { pieces: @pieces + rest.pieces, depth: max(@depth, rest.depth) + extra_depth }
}

pub spec fn can_render(markup: Markup, definition: Component, output: Rendering) -> Bool {
  any own: Combination {
    is_combination(definition.props, own)
      and renders(
        markup,
        :on_its_own(own),
        markup.nodes(definition.body),
        output.pieces,
        output.depth,
      )
  }
}

// Whether this is a whole document: nothing but elements, and few enough to fit in memory.
pub spec fn is_complete(output: [Piece]) -> Bool {
  output.size <= Size.max_items()
    and every piece in output { piece is :element(_, children) and is_complete(children) }
}

// An unknown choice with an empty branch, as a loop that may be empty has, can render nothing.
pub proof fn an_empty_branch_renders_nothing(markup: Markup, use: Use, branches: List<Branch>) {
  require every branch in branches { branch.condition is :unknown }
  require any branch in branches { markup.nodes(branch.body).size == 0 }
  claim renders_one(markup, use, :choice(branches), [], 1)
}
