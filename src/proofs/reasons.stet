// Everything in a chart is there for a reason. A point's reason only involves earlier points, which
// are those below `bound`, so no reason is circular.
part of explore

type Entry =
  | point(PointId)
  | entrance(VisitId, Entrance)
  | end(VisitId, PointId)
  | caller(ContextId, PointId)
  | slot_point(ContextId, (Text, StateId), PointId)
  | passage(PointId, Passage)

pub spec fn Exploration.has_reasons(self) -> Bool {
  every entry: Entry {
    if lists(@chart, entry) { @explains(entry) }
  }
}

spec fn lists(chart: Chart, entry: Entry) -> Bool {
  match entry {
    :point(id) => chart.find_point(id) is not none
    :entrance(id, entrance) => chart.has_entrance(id, entrance)
    :end(id, end) => chart.has_end(id, end)
    :caller(id, call) => chart.has_caller(id, call)
    :slot_point(id, reached, slot) => chart.slot_point(id, reached) == slot
    :passage(call, passage) => chart.has_passage(call, passage)
  }
}

spec fn Exploration.explains(self, entry: Entry) -> Bool {
  bound = @chart.points.size
  match entry {
    :point(id) => @chart.find_point(id) is some(point) and @has_reason(point, Int(id))
    :entrance(id, entrance) =>
      @chart.find_visit(id) is some(visit) and @leads_into(entrance, visit, bound)
    :end(id, end) => @chart.place(end) is some(at) and at.next is none and at.point.visit == id
    :caller(id, call) => @chart.is_use(call, id, bound)
    :slot_point(id, reached, slot) =>
      @chart.is_at_slot(slot, reached) and @chart.place(slot)?.context == id
    :passage(call, passage) => @chart.offers(call, passage, bound)
  }
}

spec fn Exploration.has_reason(self, point: Point, bound: Int) -> Bool {
  opaque
  visit = @chart.find_visit(point.visit) else return false
  (point.position == 0 and point.state == visit.entry and @may_visit(visit, bound))
    or any previous: PointId { @steps_to(previous, point, bound) }
}

spec fn Exploration.may_visit(self, visit: Visit, bound: Int) -> Bool {
  @starts.has(visit) or any entrance: Entrance { @leads_into(entrance, visit, bound) }
}

spec fn Exploration.leads_into(self, entrance: Entrance, visit: Visit, bound: Int) -> Bool {
  match entrance {
    :within(id) => Int(id) < bound and @is_within(id, visit, bound)
    :fill(call, slot) => Int(slot) < bound and @chart.is_fill(call, slot, visit, bound)
  }
}

// Whether the visit is a way to render the inside of the node at `id`.
spec fn Exploration.is_within(self, id: PointId, visit: Visit, bound: Int) -> Bool {
  at = @chart.place(id) else return false
  next = at.next else return false
  match next {
    :element(tag, children) => visit.context == at.context
      and visit.block == children
      and @state_of(id) is some(state)
      and @find_state(visit.entry) is some(inner)
      and states_inside(state, @rules, tag).has(inner)
    :choice(branches) => @chart.find_context(at.context) is some(context)
      and any taken in 0..branches.size {
        may_take(branches, taken, context.props) and visit == at.visit_to(branches[taken].body)
      }
    :repeat(_, body) => visit == at.visit_to(body)
    :slot(name, fallback) if @chart.is_on_its_own(at.context) => visit.context == at.context
      and visit.block == fallback
      and @state_of(id) is some(state)
      and @find_state(visit.entry) is some(inner)
      and state_before_fallback(state, name) == inner
    :slot(name, fallback) => visit == at.visit_to(fallback)
      and @chart.find_context(at.context)?.filled_slots is some(filled)
      and not filled.has(name)
    :call(_, _, _) =>
      @chart.is_use(id, visit.context, bound) and @chart.body_of(visit.context) == visit
  }
}

spec fn Exploration.returns_to(self, entrance: Entrance, end: PointId, bound: Int) -> Bool {
  Int(end) < bound
    and @chart.visit_ended_by(end) is some(visit)
    and @leads_into(entrance, visit, bound)
}

// Whether the node at `id` can end in `exit`.
spec fn Exploration.may_pass(self, id: PointId, exit: StateId, bound: Int) -> Bool {
  @may_skip_slot(id, exit) or any end: PointId { @passes_through(id, end, exit, bound) }
}

spec fn Exploration.may_skip_slot(self, id: PointId, exit: StateId) -> Bool {
  at = @chart.place(id) else return false
  some(:slot(slot, _)) = at.next else return false
  context = @chart.find_context(at.context) else return false
  if context.filled_slots is not none {
    return context.passages.has(Passage { slot, entry: at.point.state, exit })
  }

  @state_of(id) is some(state)
    and @find_state(exit) is some(next)
    and states_after_unknown(state, @rules, slot).has(next)
}

spec fn Exploration.passes_through(
  self,
  id: PointId,
  end: PointId,
  exit: StateId,
  bound: Int,
) -> Bool {
  at = @chart.place(id) else return false
  @returns_to(:within(id), end, bound) and match at.next {
    some(:element(tag, _)) => @state_of(id) is some(state)
      and @state_of(end) is some(last)
      and @find_state(exit) is some(next)
      and state_after(state, @rules, tag, last) == next
    some(:slot(_, _)) if @chart.is_on_its_own(at.context) => false
    else => @chart.find_point(end)?.state == exit
  }
}

spec fn Exploration.steps_to(self, id: PointId, to: Point, bound: Int) -> Bool {
  at = @chart.place(id) else return false
  turns_again = to.position == at.point.position and at.next is some(:repeat(_, _))
  Int(id) < bound
    and to.visit == at.point.visit
    and @may_pass(id, to.state, bound)
    and (to.position == at.point.position + 1 or turns_again)
}

// A reason stays good as the chart grows.

proof fn an_entrance_lasts<W: Watcher>(
  later: Exploration<W>,
  earlier: Exploration<W>,
  entrance: Entrance,
  visit: Visit,
  low: Int,
  high: Int,
) {
  about later.includes(earlier),
    earlier.leads_into(entrance, visit, low),
    later.leads_into(entrance, visit, high)
  claim if later.includes(earlier) and low <= high and earlier.leads_into(entrance, visit, low) {
    later.leads_into(entrance, visit, high)
  }
}

proof fn a_pass_lasts<W: Watcher>(
  later: Exploration<W>,
  earlier: Exploration<W>,
  id: PointId,
  exit: StateId,
  low: Int,
  high: Int,
) {
  about later.includes(earlier), earlier.may_pass(id, exit, low), later.may_pass(id, exit, high)
  claim if later.includes(earlier) and low <= high and earlier.may_pass(id, exit, low) {
    later.may_pass(id, exit, high)
  }
}

proof fn a_reason_lasts<W: Watcher>(
  later: Exploration<W>,
  earlier: Exploration<W>,
  point: Point,
  low: Int,
  high: Int,
) {
  about later.includes(earlier), earlier.has_reason(point, low), later.has_reason(point, high)
  claim if later.includes(earlier) and low <= high and earlier.has_reason(point, low) {
    later.has_reason(point, high)
  }
}

proof fn an_explanation_lasts<W: Watcher>(
  later: Exploration<W>,
  earlier: Exploration<W>,
  entry: Entry,
) {
  about later.includes(earlier), later.explains(entry)
  claim if later.includes(earlier) and earlier.has_reasons() and lists(earlier.chart, entry) {
    later.explains(entry)
  }
}
