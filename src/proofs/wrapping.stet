// Why sites that differ by wrappers have the same renderings, and so the same verdict.
part of wrapping

proof fn faultless_carries_over(a: Project, b: Project, steps: Int) {
  require identical(a.rules, b.rules), has_counterparts(a.markup, b.markup, steps)
  claim if is_faultless(b) { is_faultless(a) }

  prove every name, mine in a.markup.components {
    if is_faultless(b) { checker.passes_every_watcher(a, mine) }
  } by {
    passing_carries_over(a, b, name, Children.unconstrained, steps)
    passing_carries_over(a, b, name, Descendants {}, steps)
    passing_carries_over(
      a,
      b,
      name,
      Headings { previous: if mine.is_page { 0 } else { none } },
      steps,
    )
  }
}

proof fn passing_carries_over<W: Watcher + Inspector>(
  a: Project,
  b: Project,
  name: Text,
  start: W,
  steps: Int,
) {
  require identical(a.rules, b.rules),
    has_counterparts(a.markup, b.markup, steps),
    a.markup.components.has(name)
  require if b.markup.components.get(name) is some(theirs) { always_passes(b, theirs, start) }
  claim always_passes(a, a.markup.components[name], start)

  mine = a.markup.components[name]
  prove every output: Rendering {
    if can_render(a.markup, mine, output) { passes(start, a.rules, output.pieces) }
  } by {
    if b.markup.components.get(name) is some(theirs) {
      prove every own: Combination {
        if is_combination(mine.props, own)
            and renders(
              a.markup,
              :on_its_own(own),
              a.markup.nodes(mine.body),
              output.pieces,
              output.depth,
            ) {
          passes(start, a.rules, output.pieces)
        }
      } by {
        use = Use.on_its_own(own)
        sides = Sides { a: a.markup, my_use: use, b: b.markup, their_use: use, steps }
        a_block_carries_over(sides, mine.body, theirs.body, steps, output.pieces, output.depth)
      }
    }
  }
}

// Two sites, and a use in each that corresponds to the other.
spec data Sides { a: Markup, my_use: Use, b: Markup, their_use: Use, steps: Int }

spec fn Sides.correspond(self) -> Bool {
  has_counterparts(@a, @b, @steps) and uses_alike(@a, @my_use, @b, @their_use)
}

// Unlike an Int in an `any`, this has no upper limit.
spec data Depth { levels: Int }

spec fn uses_alike(a: Markup, mine: Use, b: Markup, theirs: Use) -> Bool {
  if not identical(mine.own(), theirs.own()) { return false }
  :called(_, my_fills, my_caller) = mine else return theirs is :on_its_own(_)
  :called(_, their_fills, their_caller) = theirs else return false
  uses_alike(a, my_caller, b, their_caller)
    and any steps: Depth { fills_alike(a, my_fills, b, their_fills, steps.levels) }
}

spec fn Sides.they_render(self, nodes: [Node], output: [Piece]) -> Bool {
  any depth: Depth {
    depth.levels >= 0 and renders(@b, @their_use, nodes, output, depth.levels)
  }
}

spec fn Sides.they_render_one(self, kind: Kind, output: [Piece]) -> Bool {
  any depth: Depth { renders_one(@b, @their_use, kind, output, depth.levels + 1) }
}

proof fn rendered_at(sides: Sides, nodes: [Node], output: [Piece], depth: Depth) {
  require depth.levels >= 0, renders(sides.b, sides.their_use, nodes, output, depth.levels)
  claim sides.they_render(nodes, output)
}

proof fn one_rendered_at(sides: Sides, kind: Kind, output: [Piece], depth: Depth) {
  require renders_one(sides.b, sides.their_use, kind, output, depth.levels + 1)
  claim sides.they_render_one(kind, output)
}

proof fn a_block_carries_over(
  sides: Sides,
  mine: BlockId,
  theirs: BlockId,
  steps: Int,
  output: [Piece],
  depth: Int,
) {
  require sides.correspond(), blocks_alike(sides.a, mine, sides.b, theirs, steps)
  require renders(sides.a, sides.my_use, sides.a.nodes(mine), output, depth)
  decreases (max(depth, 0), 2, 0)
  claim sides.they_render(sides.b.nodes(theirs), output)

  nodes_carry_over(sides, sides.a.nodes(mine), sides.b.nodes(theirs), steps, output, depth)
}

proof fn nodes_carry_over(
  sides: Sides,
  mine: [Node],
  theirs: [Node],
  steps: Int,
  output: [Piece],
  depth: Int,
) {
  spec is_rendered = sides.they_render(theirs, output)

  require sides.correspond(), alike(sides.a, mine, sides.b, theirs, steps)
  require renders(sides.a, sides.my_use, mine, output, depth)
  decreases (max(depth, 0), 1, max(steps, 0))

  claim is_rendered

  Sides { a, my_use, b, their_use, .. } = sides
  if output.first() is some(:unfinished) or (mine.size == 0 and theirs.size == 0) { return }

  if wrapped_content(a, mine) is some(content)
      and alike(a, a.nodes(content) + mine[1..], b, theirs, steps - 1) {
    removing_a_wrapper(a, my_use, mine, content, output, depth)
    nodes_carry_over(sides, a.nodes(content) + mine[1..], theirs, steps - 1, output, depth)
    return
  }

  if wrapped_content(b, theirs) is some(content)
      and alike(a, mine, b, b.nodes(content) + theirs[1..], steps - 1) {
    nodes_carry_over(sides, mine, b.nodes(content) + theirs[1..], steps - 1, output, depth)
    prove every bare: Depth {
      if bare.levels >= 0
          and renders(b, their_use, b.nodes(content) + theirs[1..], output, bare.levels) {
        is_rendered
      }
    } by {
      adding_a_wrapper(b, their_use, theirs, content, output, bare.levels)
    }

    return
  }

  prove every split in 0..=output.size {
    if renders_one(a, my_use, mine[0].kind, output[..split], depth)
        and goes_on(a, my_use, mine[1..], output, split, depth) {
      is_rendered
    }
  } by {
    a_node_carries_over(sides, mine[0].kind, theirs[0].kind, steps - 1, output[..split], depth)
    prove every first: Depth {
      if renders_one(b, their_use, theirs[0].kind, output[..split], first.levels + 1) {
        is_rendered
      }
    } by {
      if rendering.is_cut_short(output[..split]) {
        rendered_at(sides, theirs, output, Depth { levels: first.levels + 1 })
      } else {
        nodes_carry_over(sides, mine[1..], theirs[1..], steps - 1, output[split..], depth)
        prove every rest: Depth {
          if renders(b, their_use, theirs[1..], output[split..], rest.levels) { is_rendered }
        } by {
          levels = max(first.levels + 1, rest.levels)
          rendering.depth_only_limits_one(
            b,
            their_use,
            theirs[0].kind,
            output[..split],
            first.levels + 1,
            levels,
          )
          rendering.depth_is_only_a_limit(
            b,
            their_use,
            theirs[1..],
            output[split..],
            rest.levels,
            levels,
          )
        }
      }
    }
  }
}

proof fn a_node_carries_over(
  sides: Sides,
  mine: Kind,
  theirs: Kind,
  steps: Int,
  output: [Piece],
  depth: Int,
) {
  spec is_rendered = sides.they_render_one(theirs, output)

  require sides.correspond(), kinds_alike(sides.a, mine, sides.b, theirs, steps)
  require renders_one(sides.a, sides.my_use, mine, output, depth)
  decreases (max(depth, 0), 0, 0)

  claim is_rendered

  Sides { a, my_use, b, their_use, .. } = sides
  if mine is :element(_, x) and theirs is :element(_, y) and output is [:element(_, children)] {
    a_block_carries_over(sides, x, y, steps, children, depth - 1)
    return
  }

  if mine is :choice(xs) and theirs is :choice(ys) {
    prove every at in 0..xs.size {
      if may_take(xs, at, my_use.own())
          and renders(a, my_use, a.nodes(xs[at].body), output, depth - 1) {
        is_rendered
      }
    } by {
      a_block_carries_over(sides, xs[at].body, ys[at].body, steps, output, depth - 1)
    }

    return
  }

  if mine is :repeat(_, x) and theirs is :repeat(_, y) {
    prove every split in 0..=output.size {
      if renders(a, my_use, a.nodes(x), output[..split], depth - 1)
          and (split == output.size or renders_one(a, my_use, mine, output[split..], depth - 1)) {
        is_rendered
      }
    } by {
      a_block_carries_over(sides, x, y, steps, output[..split], depth - 1)
      if split < output.size {
        a_node_carries_over(sides, mine, theirs, steps, output[split..], depth - 1)
        turning_again(sides, theirs, y, output, split)
      }
    }

    return
  }

  if mine is :slot(name, x) and theirs is :slot(_, y) {
    if my_use is :called(_, xs, my_caller)
        and their_use is :called(_, ys, their_caller)
        and xs.has(name) {
      prove every limit: Depth {
        if fills_alike(a, xs, b, ys, limit.levels) { is_rendered }
      } by {
        callers = Sides { ..sides, my_use: my_caller, their_use: their_caller }
        a_block_carries_over(callers, xs[name], ys[name], limit.levels, output, depth - 1)
      }
    } else {
      shown = if my_use is :on_its_own(_) and output is [:unknown(_, inner)] {
        inner
      } else {
        output
      }

      a_block_carries_over(sides, x, y, steps, shown, depth - 1)
    }

    return
  }

  if mine is :call(name, xs, written) and theirs is :call(_, ys, _) {
    callee = a.components[name]
    prove every given: Combination {
      if may_give(written, my_use.own(), callee.props, given)
          and renders(a, :called(given, xs, my_use), a.nodes(callee.body), output, depth - 1) {
        is_rendered
      }
    } by {
      callees = Sides {
        ..sides,
        my_use: :called(given, xs, my_use),
        their_use: :called(given, ys, their_use),
      }

      a_block_carries_over(
        callees,
        callee.body,
        b.components[name].body,
        sides.steps,
        output,
        depth - 1,
      )
    }
  }
}

proof fn turning_again(sides: Sides, kind: Kind, body: BlockId, output: [Piece], split: Int) {
  require kind is :repeat(_, block) and block == body, 0 <= split <= output.size
  require sides.they_render(sides.b.nodes(body), output[..split]),
    sides.they_render_one(kind, output[split..])
  claim sides.they_render_one(kind, output)

  Sides { b, their_use, .. } = sides
  prove every first: Depth {
    every rest: Depth {
      if renders(b, their_use, b.nodes(body), output[..split], first.levels)
          and renders_one(b, their_use, kind, output[split..], rest.levels + 1) {
        sides.they_render_one(kind, output)
      }
    }
  } by {
    levels = max(first.levels, rest.levels + 1)
    rendering.depth_is_only_a_limit(
      b,
      their_use,
      b.nodes(body),
      output[..split],
      first.levels,
      levels,
    )
    rendering.depth_only_limits_one(b, their_use, kind, output[split..], rest.levels + 1, levels)
    one_rendered_at(sides, kind, output, Depth { levels })
  }
}

proof fn removing_a_wrapper(
  markup: Markup,
  use: Use,
  nodes: [Node],
  content: BlockId,
  output: [Piece],
  depth: Int,
) {
  spec is_rendered = renders(markup, use, markup.nodes(content) + nodes[1..], output, depth)

  require wrapped_content(markup, nodes) == content, renders(markup, use, nodes, output, depth)

  claim is_rendered

  inner = markup.nodes(content)
  prove every split in 0..=output.size {
    if renders_one(markup, use, nodes[0].kind, output[..split], depth)
        and goes_on(markup, use, nodes[1..], output, split, depth) {
      is_rendered
    }
  } by {
    shown = output[..split]
    two_runs(markup, use, inner, [], shown, depth - 2)
    rendering.depth_is_only_a_limit(markup, use, inner, shown, depth - 2, depth)
    two_runs(markup, use, inner, nodes[1..], output, depth)
  }
}

proof fn adding_a_wrapper(
  markup: Markup,
  use: Use,
  nodes: [Node],
  content: BlockId,
  output: [Piece],
  depth: Int,
) {
  require wrapped_content(markup, nodes) == content, depth >= 0
  require renders(markup, use, markup.nodes(content) + nodes[1..], output, depth)
  claim renders(markup, use, nodes, output, depth + 2)

  if nodes[0].kind is :call(name, _, given) and markup.components.get(name) is some(wrapper) {
    arguments.some_values_are_given(given, use.own(), wrapper.props)
  }

  two_runs(markup, use, markup.nodes(content), nodes[1..], output, depth)
  prove every split in 0..=output.size {
    if renders(markup, use, markup.nodes(content), output[..split], depth)
        and goes_on(markup, use, nodes[1..], output, split, depth) {
      renders(markup, use, nodes, output, depth + 2)
    }
  } by {
    rendering.depth_is_only_a_limit(markup, use, nodes[1..], output[split..], depth, depth + 2)
  }
}

// Two runs of nodes render as one does, and then the other.
proof fn two_runs(
  markup: Markup,
  use: Use,
  first: [Node],
  rest: [Node],
  output: [Piece],
  depth: Int,
) {
  spec together = renders(markup, use, first + rest, output, depth)
  spec apart = any end in 0..=output.size {
    renders(markup, use, first, output[..end], depth)
      and goes_on(markup, use, rest, output, end, depth)
  }

  decreases first.size

  claim together == apart

  if output.first() is some(:unfinished) or first.size == 0 { return }

  prove every split in 0..=output.size {
    if renders_one(markup, use, first[0].kind, output[..split], depth)
        and goes_on(markup, use, first[1..] + rest, output, split, depth) {
      apart
    }
  } by {
    if not rendering.is_cut_short(output[..split]) {
      two_runs(markup, use, first[1..], rest, output[split..], depth)
      prove every more in 0..=output.size - split {
        if renders(markup, use, first[1..], output[split..][..more], depth)
            and goes_on(markup, use, rest, output[split..], more, depth) {
          apart
        }
      } by {
        prove renders(markup, use, first, output[..split + more], depth)
          and goes_on(markup, use, rest, output, split + more, depth)
      }
    }
  }

  prove every end in 0..=output.size {
    every split in 0..=end {
      if renders_one(markup, use, first[0].kind, output[..end][..split], depth)
          and goes_on(markup, use, first[1..], output[..end], split, depth)
          and goes_on(markup, use, rest, output, end, depth) {
        together
      }
    }
  } by {
    two_runs(markup, use, first[1..], rest, output[split..], depth)
    prove rendering.is_cut_short(output[..split])
      or (renders(markup, use, first[1..], output[split..][..end - split], depth)
        and goes_on(markup, use, rest, output[split..], end - split, depth))
  }
}
