// Why all that a chart shows can be seen in some rendering. The lemmas follow its reasons back to
// where the exploration began, by induction on the points' numbers.
part of explore

pub proof fn invents_nothing<W: Watcher>(found: Exploration<W>, id: PointId, sight: Sight<W>) {
  require found.has_reasons(), found.starts_on_their_own(), found.shows(id, sight)
  claim found.can_see_from_a_start(sight)

  some_use_reaches(found, id)
  prove every use: Use {
    if found.is_reached_by(id, use) { found.can_see_from_a_start(sight) }
  } by {
    if sight is :opening(state, tag) and found.chart.place(id)?.next is some(:element(_, block)) {
      sights.an_opening_is_seen(found.scene(use), tag, block, state)

      // What's seen at a node is seen in its component's body, and so from the start.
      back_to_body(found, id, use, sight)
    }

    if sight is :closing(last)
        and found.chart.place(id) is some(at)
        and found.chart.visit_ended_by(id) is some(visit) {
      prove every outer: PointId {
        if found.chart.place(outer)?.next is some(:element(_, _))
            and found.chart.ends_after(:within(outer), id) {
          found.can_see_from_a_start(sight)
        }
      } by {
        prove found.explains(:entrance(at.point.visit, :within(outer)))
        an_end_is_seen(found, id, use, last)
        if found.chart.place(outer)?.next is some(:element(tag, block))
            and found.state_of(outer) is some(state)
            and found.find_state(visit.entry) is some(inner) {
          sights.seen_in_an_element(found.scene(use), tag, block, state, inner, :end(last), sight)
          back_to_body(found, outer, use, sight)
        }
      }
    }
  }
}

pub spec fn Exploration.starts_on_their_own(self) -> Bool {
  every visit in @starts {
    @chart.is_on_its_own(visit.context) and @chart.body_of(visit.context) == visit
  }
}

pub spec fn Exploration.can_see_from_a_start(self, sight: Sight<W>) -> Bool {
  any visit in @starts {
    @can_see_during(visit, :on_its_own(@props_of(visit.context)), sight)
  }
}

spec fn Exploration.scene(self, use: Use) -> Scene {
  Scene { markup: @chart.markup, rules: @rules, use }
}

spec fn Exploration.can_see_during(self, visit: Visit, use: Use, sight: Sight<W>) -> Bool {
  @find_state(visit.entry) is some(state)
    and can_see(@scene(use), @chart.markup.nodes(visit.block), state, sight)
}

spec fn Exploration.can_see_in_body(self, id: ContextId, use: Use, sight: Sight<W>) -> Bool {
  @chart.body_of(id) is some(body) and @can_see_during(body, use, sight)
}

// In the rest of the point's block.
spec fn Exploration.can_see_from(self, id: PointId, use: Use, sight: Sight<W>) -> Bool {
  @state_of(id) is some(state) and can_see(@scene(use), @chart.rest_of_block(id), state, sight)
}

// In the node that comes next.
spec fn Exploration.can_see_at(self, id: PointId, use: Use, sight: Sight<W>) -> Bool {
  @state_of(id) is some(state)
    and @chart.place(id)?.next is some(kind)
    and can_see_in(@scene(use), kind, state, sight)
}

// Whether this use has the context's props, and its fills really offer every passage that's there.
spec fn Exploration.is_true_of(self, id: ContextId, use: Use) -> Bool {
  if not @chart.has_props(id, use.own()) { return false }
  :called(_, fills, caller) = use else return @chart.is_on_its_own(id)
  context = @chart.find_context(id) else return false
  filled_slots = context.filled_slots else return false
  (every slot: Text { filled_slots.has(slot) == fills.has(slot) })
    and every passage in context.passages { @is_offered(passage, fills, caller) }
}

spec fn Exploration.is_offered(
  self,
  passage: Passage,
  fills: Map<Text, BlockId>,
  caller: Use,
) -> Bool {
  exit = @find_state(passage.exit) else return true
  @find_state(passage.entry) is some(entry)
    and fills.get(passage.slot) is some(fill)
    and can_see(@scene(caller), @chart.markup.nodes(fill), entry, :end(exit))
}

spec fn Exploration.is_true_at(self, id: PointId, use: Use) -> Bool {
  @chart.place(id) is some(at) and @is_true_of(at.context, use)
}

// The use that the inside of a node belongs to, when that's rendered in the context `inner`.
spec fn Exploration.use_within(self, id: PointId, inner: ContextId, use: Use) -> Use {
  if @chart.place(id)?.next is some(:call(_, fills, _)) {
    :called(@props_of(inner), fills, use)
  } else {
    use
  }
}

spec fn Exploration.props_of(self, id: ContextId) -> Combination {
  @chart.find_context(id)?.props else Combination {}
}

proof fn a_call_is_true<W: Watcher>(
  found: Exploration<W>,
  call: PointId,
  id: ContextId,
  use: Use,
  bound: Int,
) {
  require found.has_reasons(), found.is_true_at(call, use), found.chart.is_use(call, id, bound)
  decreases (bound, 0)
  claim found.is_true_of(id, found.use_within(call, id, use))

  if found.chart.find_context(id) is some(context)
      and found.chart.place(call)?.next is some(:call(_, fills, _)) {
    prove every passage in context.passages { found.is_offered(passage, fills, use) } by {
      prove every end: PointId {
        if Int(end) < bound and found.chart.ends_passage(end, call, passage) {
          found.is_offered(passage, fills, use)
        }
      } by {
        if found.find_state(passage.exit) is some(exit) { an_end_is_seen(found, end, use, exit) }
      }
    }
  }
}

proof fn an_end_is_seen<W: Watcher>(found: Exploration<W>, end: PointId, use: Use, last: W) {
  require found.has_reasons(), found.is_true_at(end, use), found.state_of(end) == last
  require found.chart.visit_ended_by(end) is not none
  decreases (Int(end), 3)
  claim found.chart.visit_ended_by(end) is some(visit)
    and found.can_see_during(visit, use, :end(last))

  sights.seen_in_no_nodes(found.scene(use), found.chart.rest_of_block(end), last)
  back_to_visit(found, end, use, :end(last))
}

proof fn a_pass_is_seen<W: Watcher>(
  found: Exploration<W>,
  id: PointId,
  exit: StateId,
  use: Use,
  next: W,
  bound: Int,
) {
  require found.has_reasons(), found.is_true_at(id, use), Int(id) < bound
  require found.may_pass(id, exit, bound), found.find_state(exit) == next
  decreases (bound, 1)
  claim found.can_end_at(id, use, next)

  if found.chart.place(id) is some(at) and at.next is some(kind) {
    if found.may_skip_slot(id, exit) and kind is :slot(slot, fallback) {
      if use is :called(_, fills, caller) {
        if found.state_of(id) is some(state) {
          sights.seen_through(found.scene(use), kind, caller, fills[slot], state, :end(next))
        }
      } else {
        if found.state_of(id) is some(state) {
          sights.an_unknown_slot_is_passed(found.scene(use), slot, fallback, state, next)
        }
      }
    }

    prove every end: PointId {
      if found.passes_through(id, end, exit, bound) { found.can_end_at(id, use, next) }
    } by {
      if found.chart.visit_ended_by(end) is some(visit) and found.state_of(end) is some(last) {
        if kind is :call(_, _, _) { a_call_is_true(found, id, visit.context, use, bound) }
        an_end_is_seen(found, end, found.use_within(id, visit.context, use), last)
        out_of_a_node(found, id, visit, use, :end(last), :end(next), bound)
      }
    }
  }
}

// A loop does so in one turn.
spec fn Exploration.can_end_at(self, id: PointId, use: Use, next: W) -> Bool {
  @can_see_at(id, use, :end(next))
    and if @chart.place(id) is some(at) and at.next is some(:repeat(_, body)) {
      @can_see_during(at.visit_to(body), use, :end(next))
    }
}

proof fn out_of_a_node<W: Watcher>(
  found: Exploration<W>,
  id: PointId,
  visit: Visit,
  use: Use,
  below: Sight<W>,
  sight: Sight<W>,
  bound: Int,
) {
  require found.is_true_at(id, use), found.is_within(id, visit, bound)
  require found.can_see_during(visit, found.use_within(id, visit.context, use), below)
  require match found.chart.place(id)?.next {
    some(:element(tag, _)) => found.state_of(id) is some(state)
      and sights.follows_from(sight, below, state, found.rules, tag)
    some(:slot(_, _)) if use is :on_its_own(_) => sight == below and sight is not :end(_)
    else => sight == below
  }

  claim found.can_see_at(id, use, sight)

  at = found.scene(use)
  if found.chart.place(id)?.next is some(kind)
      and found.state_of(id) is some(state)
      and found.find_state(visit.entry) is some(inner) {
    if kind is :element(tag, block) {
      sights.seen_in_an_element(at, tag, block, state, inner, below, sight)
      return
    }

    if kind is :slot(slot, block) and use is :on_its_own(_) {
      sights.seen_in_a_fallback(at, slot, block, state, inner, sight)
      return
    }

    sights.seen_through(
      at,
      kind,
      found.use_within(id, visit.context, use),
      visit.block,
      state,
      sight,
    )
  }
}

proof fn back_to_visit<W: Watcher>(found: Exploration<W>, id: PointId, use: Use, sight: Sight<W>) {
  spec is_seen = found.chart.visit_of(id) is some(visit) and found.can_see_during(visit, use, sight)

  require found.has_reasons(), found.is_true_at(id, use), found.can_see_from(id, use, sight)
  decreases (Int(id), 2)

  claim is_seen

  prove found.explains(:point(id))
  if found.chart.find_point(id) is some(point) and found.state_of(id) is some(next) {
    unfold found.has_reason(point, Int(id))
    prove every previous: PointId {
      if found.steps_to(previous, point, Int(id)) { is_seen }
    } by {
      a_pass_is_seen(found, previous, point.state, use, next, Int(id))
      nodes = found.chart.rest_of_block(previous)
      if found.chart.place(previous) is some(at) and found.state_of(previous) is some(state) {
        if point.position == at.point.position and at.next is some(:repeat(_, body)) {
          sights.seen_after_a_turn(
            found.scene(use),
            nodes,
            found.chart.markup.nodes(body),
            state,
            next,
            sight,
          )
        } else {
          sights.seen_after_the_first(found.scene(use), nodes, state, next, sight)
        }

        back_to_visit(found, previous, use, sight)
      }
    }
  }
}

// Every visit was begun for a reason.
proof fn a_visit_has_a_reason<W: Watcher>(found: Exploration<W>, id: PointId, bound: Int) {
  spec may_be_made = found.chart.visit_of(id) is some(visit) and found.may_visit(visit, bound)

  require found.has_reasons(), found.chart.find_point(id) is not none, Int(id) <= bound
  decreases Int(id)

  claim may_be_made

  prove found.explains(:point(id)) and found.includes(found)
  if found.chart.find_point(id) is some(point) {
    unfold found.has_reason(point, Int(id))
    prove every previous: PointId {
      if found.steps_to(previous, point, Int(id)) { may_be_made }
    } by {
      a_visit_has_a_reason(found, previous, bound)
    }
  }
}

proof fn back_to_body<W: Watcher>(found: Exploration<W>, id: PointId, use: Use, sight: Sight<W>) {
  spec is_seen =
    found.chart.place(id) is some(place) and found.can_see_in_body(place.context, use, sight)

  require found.has_reasons(), found.starts_on_their_own(), found.is_true_at(id, use)
  require found.can_see_at(id, use, sight), sight is not :end(_)
  decreases Int(id)

  claim is_seen

  a_visit_has_a_reason(found, id, Int(id))
  if found.chart.visit_of(id) is some(visit) and found.state_of(id) is some(state) {
    sights.seen_in_the_first(found.scene(use), found.chart.rest_of_block(id), state, sight)
    back_to_visit(found, id, use, sight)
    prove every outer: PointId {
      if found.leads_into(:within(outer), visit, Int(id)) { is_seen }
    } by {
      if found.chart.place(outer)?.next is not some(:call(_, _, _)) {
        out_of_a_node(found, outer, visit, use, sight, sight, Int(id))
        back_to_body(found, outer, use, sight)
      }
    }

    // What's seen in a fill is seen at its slot, so in that slot's body, and so at the call.
    prove every call: PointId {
      every slot: PointId {
        if found.leads_into(:fill(call, slot), visit, Int(id)) { is_seen }
      }
    } by {
      if found.chart.place(slot) is some(at)
          and at.next is some(kind)
          and found.find_state(visit.entry) is some(entry)
          and found.chart.body_of(at.context) is some(body) {
        inner = found.use_within(call, at.context, use)
        a_call_is_true(found, call, at.context, use, Int(id))
        sights.seen_through(found.scene(inner), kind, use, visit.block, entry, sight)
        back_to_body(found, slot, inner, sight)
        out_of_a_node(found, call, body, use, sight, sight, Int(id))
        back_to_body(found, call, use, sight)
      }
    }
  }
}

// Whether a rendering really makes this use of the point's component.
spec fn Exploration.is_reached_by(self, id: PointId, use: Use) -> Bool {
  @chart.place(id) is some(at) and @is_true_of(at.context, use) and every sight: Sight<W> {
    if sight is not :end(_) and @can_see_in_body(at.context, use, sight) {
      @can_see_from_a_start(sight)
    }
  }
}

proof fn some_use_reaches<W: Watcher>(found: Exploration<W>, id: PointId) {
  spec is_reached = any each: Use { found.is_reached_by(id, each) }

  require found.has_reasons(), found.starts_on_their_own(), found.chart.find_point(id) is not none
  decreases Int(id)

  claim is_reached

  a_visit_has_a_reason(found, id, Int(id))
  if found.chart.visit_of(id) is some(visit) {
    prove if found.starts.has(visit) {
      found.is_reached_by(id, :on_its_own(found.props_of(visit.context)))
    }

    prove every entrance: Entrance {
      if found.leads_into(entrance, visit, Int(id)) { is_reached }
    } by {
      outer = match entrance {
        :within(node) | :fill(node, _) => node
      }

      some_use_reaches(found, outer)
      prove every use: Use {
        if found.is_reached_by(outer, use) { is_reached }
      } by {
        if entrance is :within(_) and found.chart.place(outer)?.next is some(:call(_, _, _)) {
          inner = found.use_within(outer, visit.context, use)
          a_call_is_true(found, outer, visit.context, use, Int(id))
          prove every sight: Sight<W> {
            if sight is not :end(_) and found.can_see_in_body(visit.context, inner, sight) {
              found.can_see_from_a_start(sight)
            }
          } by {
            out_of_a_node(found, outer, visit, use, sight, sight, Int(id))
            back_to_body(found, outer, use, sight)
          }
        }
      }
    }
  }
}
