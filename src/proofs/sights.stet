// How to build a rendering in which a watcher sees something.
part of sights

// Reading an output is reading its first part, and then the rest.
pub proof fn sees_in_two_parts<W: Watcher>(
  state: W,
  rules: Rules,
  first: [Piece],
  rest: [Piece],
  sight: Sight<W>,
) {
  decreases first.size
  claim sees(state, rules, first + rest, sight)
    == ((sight is not :end(_) and sees(state, rules, first, sight)) or any middle: W {
      sees(state, rules, first, :end(middle)) and sees(middle, rules, rest, sight)
    })

  if first.size > 0 {
    prove every next: W {
      sees(next, rules, first[1..] + rest, sight)
        == ((sight is not :end(_) and sees(next, rules, first[1..], sight)) or any middle: W {
          sees(next, rules, first[1..], :end(middle)) and sees(middle, rules, rest, sight)
        })
    } by {
      sees_in_two_parts(next, rules, first[1..], rest, sight)
    }
  }
}

// All that decides what some nodes can lead a watcher to see.
pub spec data Scene { markup: Markup, rules: Rules, use: Use }

pub spec fn can_see<W: Watcher>(at: Scene, nodes: [Node], state: W, sight: Sight<W>) -> Bool {
  any output: Rendering { is_shown(at, nodes, state, sight, output) }
}

pub spec fn is_shown<W: Watcher>(
  at: Scene,
  nodes: [Node],
  state: W,
  sight: Sight<W>,
  output: Rendering,
) -> Bool {
  output.depth >= 0
    and renders(at.markup, at.use, nodes, output.pieces, output.depth)
    and sees(state, at.rules, output.pieces, sight)
}

pub spec fn can_see_in<W: Watcher>(at: Scene, kind: Kind, state: W, sight: Sight<W>) -> Bool {
  any output: Rendering { is_shown_in(at, kind, state, sight, output) }
}

pub spec fn is_shown_in<W: Watcher>(
  at: Scene,
  kind: Kind,
  state: W,
  sight: Sight<W>,
  output: Rendering,
) -> Bool {
  renders_one(at.markup, at.use, kind, output.pieces, output.depth)
    and sees(state, at.rules, output.pieces, sight)
}

pub proof fn seen_in_no_nodes<W: Watcher>(at: Scene, nodes: [Node], state: W) {
  require nodes.size == 0
  claim can_see(at, nodes, state, :end(state))

  prove is_shown(at, nodes, state, :end(state), Rendering { pieces: [], depth: 0 })
}

pub proof fn seen_in_the_first<W: Watcher>(at: Scene, nodes: [Node], state: W, sight: Sight<W>) {
  require nodes.size > 0, sight is not :end(_), can_see_in(at, nodes[0].kind, state, sight)
  claim can_see(at, nodes, state, sight)

  rest = Rendering { pieces: [:unfinished], depth: 0 }
  prove every first: Rendering {
    if is_shown_in(at, nodes[0].kind, state, sight, first) { can_see(at, nodes, state, sight) }
  } by {
    rendering.a_node_then_the_rest(at.markup, at.use, nodes, first, rest)
    sees_in_two_parts(state, at.rules, first.pieces, rest.pieces, sight)
  }
}

pub proof fn seen_after_the_first<W: Watcher>(
  at: Scene,
  nodes: [Node],
  state: W,
  next: W,
  sight: Sight<W>,
) {
  require nodes.size > 0,
    can_see_in(at, nodes[0].kind, state, :end(next)),
    can_see(at, nodes[1..], next, sight)
  claim can_see(at, nodes, state, sight)

  prove every first: Rendering {
    every rest: Rendering {
      if is_shown_in(at, nodes[0].kind, state, :end(next), first)
          and is_shown(at, nodes[1..], next, sight, rest) {
        can_see(at, nodes, state, sight)
      }
    }
  } by {
    rendering.a_node_then_the_rest(at.markup, at.use, nodes, first, rest)
    sees_in_two_parts(state, at.rules, first.pieces, rest.pieces, sight)
  }
}

proof fn seen_in_or_after_the_first<W: Watcher>(
  at: Scene,
  nodes: [Node],
  state: W,
  sight: Sight<W>,
) {
  spec is_in_either = (sight is not :end(_) and can_see_in(at, nodes[0].kind, state, sight))
    or any next: W {
      can_see_in(at, nodes[0].kind, state, :end(next)) and can_see(at, nodes[1..], next, sight)
    }

  require nodes.size > 0, can_see(at, nodes, state, sight)

  claim is_in_either

  prove every output: Rendering {
    if is_shown(at, nodes, state, sight, output) { is_in_either }
  } by {
    prove every split in 0..=output.pieces.size {
      if renders_one(at.markup, at.use, nodes[0].kind, output.pieces[..split], output.depth)
          and goes_on(at.markup, at.use, nodes[1..], output.pieces, split, output.depth) {
        is_in_either
      }
    } by {
      first = Rendering { ..output, pieces: output.pieces[..split] }
      rest = Rendering { ..output, pieces: output.pieces[split..] }
      sees_in_two_parts(state, at.rules, first.pieces, rest.pieces, sight)
    }
  }
}

proof fn seen_in_a_later_turn<W: Watcher>(
  at: Scene,
  kind: Kind,
  body: [Node],
  state: W,
  next: W,
  sight: Sight<W>,
) {
  require kind is :repeat(_, block) and identical(body, at.markup.nodes(block))
  require can_see(at, body, state, :end(next))
  claim if can_see_in(at, kind, next, sight) { can_see_in(at, kind, state, sight) }

  prove every first: Rendering {
    every rest: Rendering {
      if is_shown(at, body, state, :end(next), first) and is_shown_in(at, kind, next, sight, rest) {
        can_see_in(at, kind, state, sight)
      }
    }
  } by {
    rendering.a_turn_then_the_rest(at.markup, at.use, kind, first, rest)
    sees_in_two_parts(state, at.rules, first.pieces, rest.pieces, sight)
  }
}

pub proof fn seen_after_a_turn<W: Watcher>(
  at: Scene,
  nodes: [Node],
  body: [Node],
  state: W,
  next: W,
  sight: Sight<W>,
) {
  require nodes.first()?.kind is some(:repeat(_, block)) and identical(body, at.markup.nodes(block))
  require can_see(at, body, state, :end(next)), can_see(at, nodes, next, sight)
  claim can_see(at, nodes, state, sight)

  seen_in_or_after_the_first(at, nodes, next, sight)
  if sight is not :end(_) and can_see_in(at, nodes[0].kind, next, sight) {
    seen_in_a_later_turn(at, nodes[0].kind, body, state, next, sight)
    seen_in_the_first(at, nodes, state, sight)
  }

  prove every last: W {
    if can_see_in(at, nodes[0].kind, next, :end(last)) and can_see(at, nodes[1..], last, sight) {
      can_see(at, nodes, state, sight)
    }
  } by {
    seen_in_a_later_turn(at, nodes[0].kind, body, state, next, :end(last))
    seen_after_the_first(at, nodes, state, last, sight)
  }
}

// Whether a node can render as just these nodes do, which belong to `inner`.
pub spec fn stands_for(at: Scene, kind: Kind, inner: Use, block: BlockId) -> Bool {
  match kind {
    :element(_, _) => false
    :choice(branches) => identical(inner, at.use) and any taken in 0..branches.size {
      may_take(branches, taken, at.use.own()) and branches[taken].body == block
    }
    :repeat(_, body) => identical(inner, at.use) and block == body
    :slot(name, fallback) => at.use is :called(_, fills, caller)
      and if fills.get(name) is some(fill) {
        identical(inner, caller) and block == fill
      } else {
        identical(inner, at.use) and block == fallback
      }
    :call(name, fills, arguments) => identical(inner, :called(inner.own(), fills, at.use))
      and at.markup.components.get(name) is some(component)
      and component.body == block
      and may_give(arguments, at.use.own(), component.props, inner.own())
  }
}

pub proof fn seen_through<W: Watcher>(
  at: Scene,
  kind: Kind,
  use: Use,
  block: BlockId,
  state: W,
  sight: Sight<W>,
) {
  require stands_for(at, kind, use, block),
    can_see(Scene { ..at, use }, at.markup.nodes(block), state, sight)
  claim can_see_in(at, kind, state, sight)

  prove every inner: Rendering {
    if is_shown(Scene { ..at, use }, at.markup.nodes(block), state, sight, inner) {
      can_see_in(at, kind, state, sight)
    }
  } by {
    prove is_shown_in(at, kind, state, sight, Rendering { ..inner, depth: inner.depth + 1 })
  }
}

pub proof fn an_opening_is_seen<W: Watcher>(at: Scene, tag: Tag, block: BlockId, state: W) {
  claim can_see_in(at, :element(tag, block), state, :opening(state, tag))

  output = Rendering { pieces: [:element(Name { text: tag }, [:unfinished])], depth: 1 }
  prove is_shown_in(at, :element(tag, block), state, :opening(state, tag), output)
}

// Whether an element shows `sight` if its children show `below`.
pub spec fn follows_from<W: Watcher>(
  sight: Sight<W>,
  below: Sight<W>,
  state: W,
  rules: Rules,
  tag: Tag,
) -> Bool {
  :end(last) = below else return sight == below
  sight == :closing(last) or (sight is :end(next) and state_after(state, rules, tag, last) == next)
}

pub proof fn seen_in_an_element<W: Watcher>(
  at: Scene,
  tag: Tag,
  block: BlockId,
  state: W,
  inner: W,
  below: Sight<W>,
  sight: Sight<W>,
) {
  require states_inside(state, at.rules, tag).has(inner),
    can_see(at, at.markup.nodes(block), inner, below)
  require follows_from(sight, below, state, at.rules, tag)
  claim can_see_in(at, :element(tag, block), state, sight)

  prove every children: Rendering {
    if is_shown(at, at.markup.nodes(block), inner, below, children) {
      can_see_in(at, :element(tag, block), state, sight)
    }
  } by {
    piece = Piece.element(Name { text: tag }, children.pieces)
    prove is_shown_in(at, :element(tag, block), state, sight, Rendering {
      pieces: [piece],
      depth: children.depth + 1,
    })
  }
}

pub proof fn seen_in_a_fallback<W: Watcher>(
  at: Scene,
  slot: Text,
  block: BlockId,
  state: W,
  inner: W,
  sight: Sight<W>,
) {
  require at.use is :on_its_own(_), state_before_fallback(state, slot) == inner
  require sight is not :end(_), can_see(at, at.markup.nodes(block), inner, sight)
  claim can_see_in(at, :slot(slot, block), state, sight)

  prove every fallback: Rendering {
    if is_shown(at, at.markup.nodes(block), inner, sight, fallback) {
      can_see_in(at, :slot(slot, block), state, sight)
    }
  } by {
    piece = Piece.unknown(Name { text: slot }, fallback.pieces)
    prove is_shown_in(at, :slot(slot, block), state, sight, Rendering {
      pieces: [piece],
      depth: fallback.depth + 1,
    })
  }
}

pub proof fn an_unknown_slot_is_passed<W: Watcher>(
  at: Scene,
  slot: Text,
  block: BlockId,
  state: W,
  next: W,
) {
  require at.use is :on_its_own(_), states_after_unknown(state, at.rules, slot).has(next)
  claim can_see_in(at, :slot(slot, block), state, :end(next))

  piece = Piece.unknown(Name { text: slot }, [:unfinished])
  prove is_shown_in(at, :slot(slot, block), state, :end(next), Rendering {
    pieces: [piece],
    depth: 1,
  })
}
