// How renderings are put together and taken apart.
part of rendering

pub proof fn depth_is_only_a_limit(
  markup: Markup,
  use: Use,
  nodes: [Node],
  output: [Piece],
  depth: Int,
  more: Int,
) {
  require depth <= more
  decreases (max(depth, 0), nodes.size + 1)
  claim if renders(markup, use, nodes, output, depth) { renders(markup, use, nodes, output, more) }

  if nodes.size > 0 {
    prove every split in 0..=output.size {
      if renders_one(markup, use, nodes[0].kind, output[..split], depth)
          and goes_on(markup, use, nodes[1..], output, split, depth) {
        renders(markup, use, nodes, output, more)
      }
    } by {
      depth_only_limits_one(markup, use, nodes[0].kind, output[..split], depth, more)
      depth_is_only_a_limit(markup, use, nodes[1..], output[split..], depth, more)
    }
  }
}

pub proof fn depth_only_limits_one(
  markup: Markup,
  use: Use,
  kind: Kind,
  output: [Piece],
  depth: Int,
  more: Int,
) {
  require depth <= more
  decreases (max(depth, 0), 0)
  claim if renders_one(markup, use, kind, output, depth) {
    renders_one(markup, use, kind, output, more)
  }

  if depth <= 0 { return }
  if kind is :element(_, block) and output is [:element(_, children)] {
    depth_is_only_a_limit(markup, use, markup.nodes(block), children, depth - 1, more - 1)
  }

  if kind is :choice(branches) {
    prove every at in 0..branches.size {
      if may_take(branches, at, use.own())
          and renders(markup, use, markup.nodes(branches[at].body), output, depth - 1) {
        renders_one(markup, use, kind, output, more)
      }
    } by {
      depth_is_only_a_limit(
        markup,
        use,
        markup.nodes(branches[at].body),
        output,
        depth - 1,
        more - 1,
      )
    }
  }

  if kind is :repeat(_, body) {
    prove every split in 0..=output.size {
      if renders(markup, use, markup.nodes(body), output[..split], depth - 1)
          and (split == output.size or renders_one(markup, use, kind, output[split..], depth - 1)) {
        renders_one(markup, use, kind, output, more)
      }
    } by {
      depth_is_only_a_limit(markup, use, markup.nodes(body), output[..split], depth - 1, more - 1)
      depth_only_limits_one(markup, use, kind, output[split..], depth - 1, more - 1)
    }
  }

  if kind is :slot(name, fallback) {
    depth_is_only_a_limit(markup, use, markup.nodes(fallback), output, depth - 1, more - 1)
    if output is [:unknown(_, inner)] {
      depth_is_only_a_limit(markup, use, markup.nodes(fallback), inner, depth - 1, more - 1)
    }

    if use is :called(_, fills, caller) and fills.get(name) is some(fill) {
      depth_is_only_a_limit(markup, caller, markup.nodes(fill), output, depth - 1, more - 1)
    }
  }

  if kind is :call(name, fills, arguments) and markup.components.get(name) is some(component) {
    body = markup.nodes(component.body)
    prove every given: Combination {
      if may_give(arguments, use.own(), component.props, given)
          and renders(markup, :called(given, fills, use), body, output, depth - 1) {
        renders_one(markup, use, kind, output, more)
      }
    } by {
      depth_is_only_a_limit(markup, :called(given, fills, use), body, output, depth - 1, more - 1)
    }
  }
}

pub proof fn a_node_then_the_rest(
  markup: Markup,
  use: Use,
  nodes: [Node],
  first: Rendering,
  rest: Rendering,
) {
  require nodes.size > 0, renders_one(markup, use, nodes[0].kind, first.pieces, first.depth)
  require renders(markup, use, nodes[1..], rest.pieces, rest.depth)
  claim renders(markup, use, nodes, first.pieces + rest.pieces, max(first.depth, rest.depth))

  depth = max(first.depth, rest.depth)
  depth_only_limits_one(markup, use, nodes[0].kind, first.pieces, first.depth, depth)
  depth_is_only_a_limit(markup, use, nodes[1..], rest.pieces, rest.depth, depth)
  whole = first.pieces + rest.pieces
  prove goes_on(markup, use, nodes[1..], whole, first.pieces.size, depth)
}

pub proof fn a_turn_then_the_rest(
  markup: Markup,
  use: Use,
  kind: Kind,
  first: Rendering,
  rest: Rendering,
) {
  require kind is :repeat(_, body)
    and renders(markup, use, markup.nodes(body), first.pieces, first.depth)
  require renders_one(markup, use, kind, rest.pieces, rest.depth)
  claim renders_one(markup, use, kind, first.pieces + rest.pieces, max(first.depth, rest.depth) + 1)

  depth = max(first.depth, rest.depth)
  if kind is :repeat(_, body) {
    depth_is_only_a_limit(markup, use, markup.nodes(body), first.pieces, first.depth, depth)
  }

  depth_only_limits_one(markup, use, kind, rest.pieces, rest.depth, depth)
  whole = first.pieces + rest.pieces
  prove whole[..first.pieces.size] == first.pieces and whole[first.pieces.size..] == rest.pieces
}
