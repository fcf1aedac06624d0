// Why a finished exploration has seen all that its watcher can see in any rendering. The lemmas
// follow one rendering through the chart, by induction on its depth.
part of explore

// Whether the chart has a point with this opening or closing.
pub spec fn Exploration.has_seen(self, sight: Sight<W>) -> Bool {
  any id: PointId { @shows(id, sight) }
}

pub spec fn Exploration.shows(self, id: PointId, sight: Sight<W>) -> Bool {
  match sight {
    :opening(state, tag) => @state_of(id) == state and @chart.opens(id, tag)
    :closing(state) => @state_of(id) == state and @chart.closes(id)
    :end(_) => false
  }
}

pub spec fn Exploration.state_of(self, id: PointId) -> W? {
  @find_state((try @chart.find_point(id)).state)
}

pub proof fn misses_nothing<W: Watcher>(
  found: Exploration<W>,
  definition: Component,
  start: W,
  output: rendering.Rendering,
  sight: Sight<W>,
) {
  require found.is_finished(), found.has_started_all(definition, start)
  require can_render(found.chart.markup, definition, output)
  require sees(start, found.rules, output.pieces, sight), sight is not :end(_)
  claim found.has_seen(sight)

  nodes = found.chart.markup.nodes(definition.body)
  prove every own: Combination {
    every point: Point {
      if found.is_start(point, definition.body, own, start)
          and renders(found.chart.markup, :on_its_own(own), nodes, output.pieces, output.depth) {
        found.has_seen(sight)
      }
    }
  } by {
    follow_nodes(found, point, :on_its_own(own), nodes, output.pieces, output.depth, sight)
  }
}

// Whether the context has this use's props, and every passage that its fills offer.
spec fn Exploration.covers(self, id: ContextId, use: Use) -> Bool {
  @chart.has_props(id, use.own()) and match use {
    :on_its_own(_) => @chart.is_on_its_own(id)
    :called(_, fills, caller) => any call: PointId {
      @is_latest_use(call, id, fills)
        and @chart.place(call) is some(at)
        and @covers(at.context, caller)
    }
  }
}

spec fn Exploration.is_latest_use(
  self,
  call: PointId,
  id: ContextId,
  fills: Map<Text, BlockId>,
) -> Bool {
  @chart.has_called(call, id)
    and @chart.knows_passages(id, call)
    and @chart.place(call)?.next is some(:call(_, given, _))
    and identical(given, fills)
}

spec fn Exploration.sees_from(self, entry: StateId, output: [Piece], sight: Sight<W>) -> Bool {
  @find_state(entry) is some(state) and sees(state, @rules, output, sight)
}

// Whether the chart records a sight in the `count` nodes that follow a point.
spec fn Exploration.records(self, from: Point, count: Int, sight: Sight<W>) -> Bool {
  :end(state) = sight else return @has_seen(sight)
  any to: Point { @is_ahead(to, from, count, state) }
}

spec fn Exploration.is_ahead(self, to: Point, from: Point, count: Int, state: W) -> Bool {
  @chart.points.has(to)
    and to.visit == from.visit
    and to.position == from.position + count
    and @find_state(to.state) == state
}

// The same, for the whole of a block.
spec fn Exploration.records_within(self, entrance: Entrance, sight: Sight<W>) -> Bool {
  :end(state) = sight else return @has_seen(sight)
  any end: PointId {
    @state_of(end) == state and @chart.ends_after(entrance, end) and @has_left(entrance, end)
  }
}

proof fn follow_block<W: Watcher>(
  found: Exploration<W>,
  visit: Visit,
  entrance: Entrance,
  use: Use,
  output: [Piece],
  depth: Int,
  sight: Sight<W>,
) {
  require found.is_finished(),
    found.chart.has_entered(visit, entrance),
    found.covers(visit.context, use)
  require renders(found.chart.markup, use, found.chart.markup.nodes(visit.block), output, depth)
  decreases (max(depth, 0), 3, 0)
  claim if found.sees_from(visit.entry, output, sight) { found.records_within(entrance, sight) }

  nodes = found.chart.markup.nodes(visit.block)
  prove every id: VisitId {
    if found.chart.is_entered(id, visit, entrance) and found.sees_from(visit.entry, output, sight) {
      found.records_within(entrance, sight)
    }
  } by {
    start = Point { visit: id, position: 0, state: visit.entry }
    follow_nodes(found, start, use, nodes, output, depth, sight)
    if sight is :end(state) {
      prove every to: Point {
        if found.is_ahead(to, start, nodes.size, state) { found.records_within(entrance, sight) }
      } by {
        end = found.chart.id_of(to)
        prove found.has_handled(end) and not found.owes(:leave(id, entrance, end))
      }
    }
  }
}

proof fn follow_nodes<W: Watcher>(
  found: Exploration<W>,
  from: Point,
  use: Use,
  nodes: [Node],
  output: [Piece],
  depth: Int,
  sight: Sight<W>,
) {
  require found.is_finished(), found.chart.points.has(from), found.chart.is_before(from, nodes)
  require found.chart.find_visit(from.visit) is some(visit) and found.covers(visit.context, use)
  require renders(found.chart.markup, use, nodes, output, depth),
    found.sees_from(from.state, output, sight)
  decreases (max(depth, 0), 2, nodes.size)
  claim found.records(from, nodes.size, sight)

  if found.find_state(from.state) is some(state) {
    if nodes.size == 0 { return }

    id = found.chart.id_of(from)
    prove every split in 0..=output.size {
      if renders_one(found.chart.markup, use, nodes[0].kind, output[..split], depth)
          and goes_on(found.chart.markup, use, nodes[1..], output, split, depth) {
        found.records(from, nodes.size, sight)
      }
    } by {
      sights.sees_in_two_parts(state, found.rules, output[..split], output[split..], sight)
      follow_node(found, id, use, output[..split], depth, sight)
      prove every middle: W {
        if sees(state, found.rules, output[..split], :end(middle))
            and sees(middle, found.rules, output[split..], sight) {
          found.records(from, nodes.size, sight)
        }
      } by {
        follow_node(found, id, use, output[..split], depth, :end(middle))
        prove every next: Point {
          if found.is_ahead(next, from, 1, middle) { found.records(from, nodes.size, sight) }
        } by {
          follow_nodes(found, next, use, nodes[1..], output[split..], depth, sight)
        }
      }
    }
  }
}

// What each of the lemmas about one node supposes.
spec fn Exploration.renders_at(self, id: PointId, use: Use, output: [Piece], depth: Int) -> Bool {
  @is_finished()
    and @chart.place(id) is some(at)
    and at.next is some(kind)
    and @covers(at.context, use)
    and renders_one(@chart.markup, use, kind, output, depth)
}

// And what it shows.
spec fn Exploration.follows_at(self, id: PointId, output: [Piece], sight: Sight<W>) -> Bool {
  @chart.find_point(id) is some(from)
    and (@records(from, 1, sight) or not @sees_from(from.state, output, sight))
}

proof fn follow_node<W: Watcher>(
  found: Exploration<W>,
  id: PointId,
  use: Use,
  output: [Piece],
  depth: Int,
  sight: Sight<W>,
) {
  require found.renders_at(id, use, output, depth)
  decreases (max(depth, 0), 1, 0)
  claim found.follows_at(id, output, sight)

  follow_element(found, id, use, output, depth, sight)
  follow_choice(found, id, use, output, depth, sight)
  follow_repeat(found, id, use, output, depth, sight)
  follow_slot(found, id, use, output, depth, sight)
  follow_call(found, id, use, output, depth, sight)
}

proof fn follow_element<W: Watcher>(
  found: Exploration<W>,
  id: PointId,
  use: Use,
  output: [Piece],
  depth: Int,
  sight: Sight<W>,
) {
  require found.renders_at(id, use, output, depth), found.has_handled(id)
  decreases (max(depth, 0), 0, 0)
  claim if found.chart.place(id)?.next is some(:element(_, _)) {
    found.follows_at(id, output, sight)
  }

  if found.chart.place(id) is some(at)
      and at.next is some(:element(tag, block))
      and output is [:element(_, children)]
      and found.state_of(id) is some(state) {
    prove sees(state, found.rules, output, sight) == sees_in(state, found.rules, output[0], sight)
    prove every inner: W {
      if found.has_entered_in(id, block, inner) { found.follows_within(id, inner, children) }
    } by {
      follow_inner_block(found, id, block, inner, use, children, depth - 1)
    }

    prove every last: W {
      if found.records_within(:within(id), :end(last)) {
        found.has_seen(:closing(last))
          and state_after(state, found.rules, tag, last) is some(next)
          and found.records(at.point, 1, :end(next))
      }
    }
  }
}

proof fn follow_choice<W: Watcher>(
  found: Exploration<W>,
  id: PointId,
  use: Use,
  output: [Piece],
  depth: Int,
  sight: Sight<W>,
) {
  require found.renders_at(id, use, output, depth), found.has_handled(id)
  decreases (max(depth, 0), 0, 0)
  claim if found.chart.place(id)?.next is some(:choice(_)) { found.follows_at(id, output, sight) }

  if found.chart.place(id) is some(at) and at.next is some(:choice(branches)) {
    prove every taken in 0..branches.size {
      if may_take(branches, taken, use.own())
          and renders(
            found.chart.markup,
            use,
            found.chart.markup.nodes(branches[taken].body),
            output,
            depth - 1,
          ) {
        found.follows_at(id, output, sight)
      }
    } by {
      follow_block(
        found,
        at.visit_to(branches[taken].body),
        :within(id),
        use,
        output,
        depth - 1,
        sight,
      )
    }
  }
}

proof fn follow_repeat<W: Watcher>(
  found: Exploration<W>,
  id: PointId,
  use: Use,
  output: [Piece],
  depth: Int,
  sight: Sight<W>,
) {
  require found.renders_at(id, use, output, depth), found.has_handled(id)
  decreases (max(depth, 0), 0, 0)
  claim if found.chart.place(id)?.next is some(:repeat(_, _)) {
    found.follows_at(id, output, sight)
  }

  if found.chart.place(id) is some(at)
      and at.next is some(kind)
      and kind is :repeat(_, body)
      and found.state_of(id) is some(state) {
    prove every split in 0..=output.size {
      if renders(
        found.chart.markup,
        use,
        found.chart.markup.nodes(body),
        output[..split],
        depth - 1,
      )
          and (split == output.size
            or renders_one(found.chart.markup, use, kind, output[split..], depth - 1)) {
        found.follows_at(id, output, sight)
      }
    } by {
      follow_block(found, at.visit_to(body), :within(id), use, output[..split], depth - 1, sight)
      if split < output.size {
        sights.sees_in_two_parts(state, found.rules, output[..split], output[split..], sight)
        prove every middle: W {
          if sees(state, found.rules, output[..split], :end(middle))
              and sees(middle, found.rules, output[split..], sight) {
            found.records(at.point, 1, sight)
          }
        } by {
          follow_block(
            found,
            at.visit_to(body),
            :within(id),
            use,
            output[..split],
            depth - 1,
            :end(middle),
          )
          prove found.records(at.point, 0, :end(middle))
          prove every again: Point {
            if found.is_ahead(again, at.point, 0, middle) { found.records(at.point, 1, sight) }
          } by {
            follow_node(found, found.chart.id_of(again), use, output[split..], depth - 1, sight)
          }
        }
      }
    }
  }
}

proof fn follow_call<W: Watcher>(
  found: Exploration<W>,
  id: PointId,
  use: Use,
  output: [Piece],
  depth: Int,
  sight: Sight<W>,
) {
  require found.renders_at(id, use, output, depth), found.has_handled(id)
  decreases (max(depth, 0), 0, 0)
  claim if found.chart.place(id)?.next is some(:call(_, _, _)) {
    found.follows_at(id, output, sight)
  }

  if found.chart.place(id) is some(at)
      and at.next is some(:call(name, fills, _))
      and found.chart.markup.components.get(name) is some(component) {
    body = found.chart.markup.nodes(component.body)
    prove every given: Combination {
      every context: ContextId {
        if found.chart.has_called(id, context)
            and found.chart.has_props(context, given)
            and found.chart.knows_passages(context, id)
            and renders(found.chart.markup, :called(given, fills, use), body, output, depth - 1) {
          found.follows_at(id, output, sight)
        }
      }
    } by {
      visit = Visit { context, block: component.body, entry: at.point.state }
      follow_block(found, visit, :within(id), :called(given, fills, use), output, depth - 1, sight)
    }
  }
}

proof fn follow_slot<W: Watcher>(
  found: Exploration<W>,
  id: PointId,
  use: Use,
  output: [Piece],
  depth: Int,
  sight: Sight<W>,
) {
  require found.renders_at(id, use, output, depth), found.has_handled(id)
  decreases (max(depth, 0), 0, 0)
  claim if found.chart.place(id)?.next is some(:slot(_, _)) { found.follows_at(id, output, sight) }

  if found.chart.place(id) is some(at) and at.next is some(:slot(name, fallback)) {
    if use is :called(_, fills, caller) {
      prove every call: PointId {
        if found.is_latest_use(call, at.context, fills)
            and found.chart.place(call) is some(outer)
            and found.covers(outer.context, caller) {
          found.follows_at(id, output, sight)
        }
      } by {
        if fills.get(name) is some(fill) and found.chart.place(call) is some(outer) {
          reached = (name, at.point.state)
          prove not found.owes(:tell_caller(at.context, call, reached))
            and not found.owes(:enter_fill(call, reached))
          prove found.chart.has_entered_fill(call, reached)
          visit = Visit { context: outer.context, block: fill, entry: at.point.state }
          prove every slot: PointId {
            if found.chart.is_at_slot(slot, reached)
                and found.chart.has_entered(visit, :fill(call, slot)) {
              found.follows_at(id, output, sight)
            }
          } by {
            follow_block(found, visit, :fill(call, slot), caller, output, depth - 1, sight)
          }
        } else {
          follow_block(found, at.visit_to(fallback), :within(id), use, output, depth - 1, sight)
        }
      }
    }

    if use is :on_its_own(_)
        and output is [:unknown(_, shown)]
        and found.state_of(id) is some(state) {
      prove found.has_passed_unknown(id, name, fallback)
      if state_before_fallback(state, name) is some(inner) {
        follow_inner_block(found, id, fallback, inner, use, shown, depth - 1)
      }
    }
  }
}

spec fn Exploration.follows_within(self, id: PointId, inner: W, output: [Piece]) -> Bool {
  every sight: Sight<W> {
    if sees(inner, @rules, output, sight) { @records_within(:within(id), sight) }
  }
}

proof fn follow_inner_block<W: Watcher>(
  found: Exploration<W>,
  id: PointId,
  block: BlockId,
  inner: W,
  use: Use,
  output: [Piece],
  depth: Int,
) {
  require found.is_finished(), found.has_entered_in(id, block, inner)
  require found.chart.place(id) is some(at) and found.covers(at.context, use)
  require renders(found.chart.markup, use, found.chart.markup.nodes(block), output, depth)
  decreases (max(depth, 0), 4, 0)
  claim found.follows_within(id, inner, output)

  prove every sight: Sight<W> {
    if sees(inner, found.rules, output, sight) { found.records_within(:within(id), sight) }
  } by {
    prove every entry: StateId {
      if found.find_state(entry) == inner and found.chart.has_entered_block(id, block, entry) {
        found.records_within(:within(id), sight)
      }
    } by {
      if found.chart.place(id) is some(at) {
        follow_block(
          found,
          Visit { context: at.context, block, entry },
          :within(id),
          use,
          output,
          depth,
          sight,
        )
      }
    }
  }
}
