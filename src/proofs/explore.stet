// Why an exploration ends with nothing left undone.
//
// The chart only grows. Adding to it can make a debt, such as a visit's end that one of its
// entrances hasn't yet been told of. No function returns with a debt that it didn't find there.
part of explore

spec fn Exploration.find_state(self, id: StateId) -> W? {
  if 0 <= Int(id) < @states.size { @states.key_at(Int(id)) } else { none }
}

spec fn Exploration.keeps_up_with(self, call: PointId) -> Bool {
  @calls_with_new_passages.has(call)
    or (@chart.place(call) is some(at)
      and @chart.find_context(at.context) is not none
      and every given: Combination {
        if @chart.may_call_with(call, given) { @keeps_up_for(call, given) }
      })
}

spec fn Exploration.keeps_up_for(self, call: PointId, given: Combination) -> Bool {
  @calls_with_new_passages.has(call) or any id: ContextId {
    @chart.has_called(call, id) and @chart.has_props(id, given) and @chart.knows_passages(id, call)
  }
}

spec fn Exploration.has_entered_in(self, id: PointId, children: BlockId, inner: W) -> Bool {
  any entry: StateId {
    @find_state(entry) == inner and @chart.has_entered_block(id, children, entry)
  }
}

spec fn Exploration.has_opened(self, id: PointId, tag: Tag, children: BlockId) -> Bool {
  at = @chart.place(id) else return false
  state = @find_state(at.point.state) else return false
  inners = states_inside(state, @rules, tag)
  inners.size > 0 and every inner in inners { @has_entered_in(id, children, inner) }
}

spec fn Exploration.has_advanced_to(self, from: Point, next: W) -> Bool {
  any id: StateId { @find_state(id) == next and @chart.has_advanced(from, id) }
}

spec fn Exploration.has_passed_unknown(self, id: PointId, slot: Text, fallback: BlockId) -> Bool {
  from = @chart.find_point(id) else return false
  state = @find_state(from.state) else return false
  inner = state_before_fallback(state, slot) else return false
  @has_entered_in(id, fallback, inner)
    and every next in states_after_unknown(state, @rules, slot) { @has_advanced_to(from, next) }
}

// A call is the exception, since it needs more work whenever it gets a new passage.
spec fn Exploration.has_continued(self, id: PointId) -> Bool {
  at = @chart.place(id) else return false
  next = at.next else return @chart.has_end(at.point.visit, id)
  match next {
    :element(tag, children) => @has_opened(id, tag, children)
    :choice(branches) => @chart.find_context(at.context) is some(context)
      and every taken in 0..branches.size {
        if may_take(branches, taken, context.props) {
          @chart.has_entered_block(id, branches[taken].body, at.point.state)
        }
      }
    :repeat(_, body) => @chart.has_entered_block(id, body, at.point.state)
    :slot(name, fallback) => if @chart.is_on_its_own(at.context) {
      @has_passed_unknown(id, name, fallback)
    } else {
      @chart.has_entered_slot(id, name, fallback)
    }
    :call(_, _, _) => false
  }
}

spec fn Exploration.has_closed(self, from: Point, tag: Tag, exit: StateId) -> Bool {
  state = @find_state(from.state) else return false
  inner = @find_state(exit) else return false
  next = state_after(state, @rules, tag, inner) else return false
  @has_advanced_to(from, next)
}

spec fn Exploration.has_left_node(self, id: PointId, exit: StateId) -> Bool {
  at = @chart.place(id) else return false
  next = at.next else return false
  match next {
    :element(tag, _) => @has_closed(at.point, tag, exit)
    :repeat(_, _) =>
      @chart.has_advanced(at.point, exit) and @chart.points.has(Point { ..at.point, state: exit })
    :slot(_, _) => @chart.has_advanced(at.point, exit) or @chart.is_on_its_own(at.context)
    :choice(_) | :call(_, _, _) => @chart.has_advanced(at.point, exit)
  }
}

spec fn Exploration.has_left(self, entrance: Entrance, end: PointId) -> Bool {
  exit = @chart.find_point(end)?.state else return false
  match entrance {
    :within(id) => @has_left_node(id, exit)
    :fill(call, id) => @chart.place(id) is some(at)
      and at.next is some(:slot(slot, _))
      and @chart.has_passage(call, Passage { slot, entry: at.point.state, exit })
  }
}

type Debt =
  | leave(VisitId, Entrance, end: PointId)
  | tell_caller(ContextId, call: PointId, reached: (Text, StateId))
  | enter_fill(call: PointId, reached: (Text, StateId))

spec fn Exploration.owes(self, debt: Debt) -> Bool {
  match debt {
    :leave(visit, entrance, end) => @chart.has_entrance(visit, entrance)
      and @chart.has_end(visit, end)
      and not @has_left(entrance, end)
    :tell_caller(context, call, reached) => @chart.has_caller(context, call)
      and @chart.slot_point(context, reached) is not none
      and not @chart.has_rendered(call, reached)
    :enter_fill(call, reached) =>
      @chart.has_rendered(call, reached) and not @chart.has_entered_fill(call, reached)
  }
}

spec fn Exploration.includes(self, earlier: Exploration<W>) -> Bool {
  @chart.includes(earlier.chart)
    and identical(@rules, earlier.rules)
    and (every visit in earlier.starts { @starts.has(visit) })
    and every id: StateId {
      if earlier.find_state(id) is some(state) { @find_state(id) == state }
    }
}

spec fn Exploration.owes_nothing(self) -> Bool {
  every debt: Debt { not @owes(debt) }
}

pub spec fn Exploration.has_handled(self, id: PointId) -> Bool {
  if @chart.place(id)?.next is some(:call(_, _, _)) {
    @keeps_up_with(id)
  } else {
    @has_continued(id)
  }
}

pub spec fn Exploration.is_finished(self) -> Bool {
  @owes_nothing() and @calls_with_new_passages.is_empty() and every id: PointId {
    if 0 <= Int(id) < @chart.points.size { @has_handled(id) }
  }
}

// Whether it began at this definition, on its own, in this state, with every combination.
pub spec fn Exploration.has_started_all(self, definition: Component, state: W) -> Bool {
  every own: Combination {
    if is_combination(definition.props, own) { @has_started(definition.body, own, state) }
  }
}

spec fn Exploration.has_started(self, body: BlockId, own: Combination, state: W) -> Bool {
  any point: Point { @is_start(point, body, own, state) }
}

pub spec fn Exploration.starts_with(self, visit: Visit, definition: Component, state: W) -> Bool {
  visit.block == definition.body
    and @find_state(visit.entry) == state
    and @chart.find_context(visit.context) is some(context)
    and is_combination(definition.props, context.props)
}

spec fn Exploration.is_start(
  self,
  point: Point,
  body: BlockId,
  own: Combination,
  state: W,
) -> Bool {
  visit = @chart.find_visit(point.visit) else return false
  context = @chart.find_context(visit.context) else return false
  @chart.points.has(point)
    and context.filled_slots is none
    and identical(context.props, own)
    and point.position == 0
    and visit.block == body
    and @find_state(point.state) == state
}

// Each call that has a new passage is waiting to be entered again.
spec fn Exploration.queues_calls_since(self, earlier: Exploration<W>) -> Bool {
  (every call: PointId {
    if earlier.calls_with_new_passages.has(call) { @calls_with_new_passages.has(call) }
  })
    and every call: PointId {
      every passage: Passage {
        if @chart.has_passage(call, passage) {
          earlier.chart.has_passage(call, passage) or @calls_with_new_passages.has(call)
        }
      }
    }
}

// What each step of the search claims.
spec fn Exploration.builds_on(self, earlier: Exploration<W>) -> Bool {
  @includes(earlier) and @has_reasons() and @queues_calls_since(earlier) and every debt: Debt {
    if @owes(debt) { earlier.owes(debt) }
  }
}

// Work that's done stays done.

proof fn leaving_lasts<W: Watcher>(
  later: Exploration<W>,
  earlier: Exploration<W>,
  entrance: Entrance,
  end: PointId,
) {
  about later.includes(earlier), earlier.has_left(entrance, end)
  claim if later.includes(earlier) and earlier.has_left(entrance, end) {
    later.has_left(entrance, end)
  }
}

proof fn continuing_lasts<W: Watcher>(later: Exploration<W>, earlier: Exploration<W>, id: PointId) {
  about later.includes(earlier), earlier.has_continued(id)
  claim if later.includes(earlier) and earlier.has_continued(id) { later.has_continued(id) }
}

proof fn keeping_up_lasts<W: Watcher>(
  later: Exploration<W>,
  earlier: Exploration<W>,
  call: PointId,
) {
  about later.builds_on(earlier), earlier.keeps_up_with(call)
  claim if later.builds_on(earlier) and earlier.keeps_up_with(call) { later.keeps_up_with(call) }
}

proof fn keeping_up_for_one_lasts<W: Watcher>(
  later: Exploration<W>,
  earlier: Exploration<W>,
  call: PointId,
  given: Combination,
) {
  about later.builds_on(earlier), earlier.keeps_up_for(call, given)
  claim if later.builds_on(earlier) and earlier.keeps_up_for(call, given) {
    later.keeps_up_for(call, given)
  }
}

proof fn building_is_transitive<W: Watcher>(
  last: Exploration<W>,
  middle: Exploration<W>,
  first: Exploration<W>,
) {
  about last.builds_on(middle), middle.builds_on(first)
  claim if last.builds_on(middle) and middle.builds_on(first) { last.builds_on(first) }
}

proof fn handling_lasts<W: Watcher>(later: Exploration<W>, earlier: Exploration<W>, id: PointId) {
  about later.builds_on(earlier), earlier.has_handled(id)
  claim if later.builds_on(earlier) and earlier.has_handled(id) { later.has_handled(id) }
}

proof fn starting_lasts<W: Watcher>(
  later: Exploration<W>,
  earlier: Exploration<W>,
  body: BlockId,
  own: Combination,
  state: W,
) {
  about later.includes(earlier), earlier.has_started(body, own, state)
  claim if later.includes(earlier) and earlier.has_started(body, own, state) {
    later.has_started(body, own, state)
  }
}
