// What proofs say of a chart: the work that it records, and that this stays done as it grows.
part of chart

// These read the chart as its own methods do, but have an answer for every id.

pub spec fn Chart.find_point(self, id: PointId) -> Point? {
  if 0 <= Int(id) < @points.size { @points.key_at(Int(id)) } else { none }
}

pub spec fn Chart.find_visit(self, id: VisitId) -> Visit? {
  if 0 <= Int(id) < @visits.size { @visits.key_at(Int(id)) } else { none }
}

pub spec fn Chart.find_context(self, id: ContextId) -> Context? {
  if 0 <= Int(id) < @contexts.size { @contexts.key_at(Int(id)) } else { none }
}

pub spec fn Chart.has_entrance(self, id: VisitId, entrance: Entrance) -> Bool {
  0 <= Int(id) < @visits.size and @visits.value_at(Int(id)).entrances.has(entrance)
}

pub spec fn Chart.has_end(self, id: VisitId, end: PointId) -> Bool {
  0 <= Int(id) < @visits.size and @visits.value_at(Int(id)).ends.has(end)
}

pub spec fn Chart.has_caller(self, id: ContextId, call: PointId) -> Bool {
  0 <= Int(id) < @contexts.size and @contexts.value_at(Int(id)).callers.has(call)
}

pub spec fn Chart.slot_point(self, id: ContextId, reached: (Text, StateId)) -> PointId? {
  if 0 <= Int(id) < @contexts.size {
    @contexts.value_at(Int(id)).slot_points.get(reached)
  } else {
    none
  }
}

pub spec fn Chart.has_rendered(self, call: PointId, reached: (Text, StateId)) -> Bool {
  @calls.get(call) is some(known) and known.rendered_slots.has(reached)
}

pub spec fn Chart.has_passage(self, call: PointId, passage: Passage) -> Bool {
  @calls.get(call) is some(known) and known.passages.has(passage)
}

// A point, with what it's in and what comes next.
pub spec data Place { point: Point, context: ContextId, next: Kind? }

pub spec fn Chart.place(self, id: PointId) -> Place? {
  point = try @find_point(id)
  visit = try @find_visit(point.visit)
  Place {
    point,
    context: visit.context,
    next: @markup.nodes(visit.block).get(point.position)?.kind,
  }
}

pub spec fn Place.visit_to(self, block: BlockId) -> Visit {
  Visit { context: @context, block, entry: @point.state }
}

pub spec fn Chart.id_of(self, point: Point) -> PointId {
  claim if @points.has(point) { @find_point(result) == point }

  PointId(@points.position(point) else 0)
}

// Whether `nodes` are the rest of the point's block.
pub spec fn Chart.is_before(self, point: Point, nodes: [Node]) -> Bool {
  visit = @find_visit(point.visit) else return false
  all = @markup.nodes(visit.block)
  0 <= point.position <= all.size and identical(nodes, all[point.position..])
}

pub spec fn Chart.is_on_its_own(self, id: ContextId) -> Bool {
  @find_context(id) is some(context) and context.filled_slots is none
}

pub spec fn Chart.has_props(self, id: ContextId, own: Combination) -> Bool {
  @find_context(id) is some(context) and identical(context.props, own)
}

pub spec fn Chart.may_call_with(self, call: PointId, given: Combination) -> Bool {
  at = @place(call) else return false
  some(:call(name, _, arguments)) = at.next else return false
  component = @markup.components.get(name) else return false
  context = @find_context(at.context) else return false
  may_give(arguments, context.props, component.props, given)
}

pub spec fn Chart.ends_after(self, entrance: Entrance, end: PointId) -> Bool {
  @place(end) is some(at) and at.next is none and @has_entrance(at.point.visit, entrance)
}

pub spec fn Chart.opens(self, id: PointId, tag: Tag) -> Bool {
  @place(id)?.next is some(:element(opened, _)) and opened == tag
}

pub spec fn Chart.closes(self, id: PointId) -> Bool {
  any outer: PointId {
    @place(outer)?.next is some(:element(_, _)) and @ends_after(:within(outer), id)
  }
}

// Each of these says that some work has been done.

pub spec fn Chart.has_entered(self, visit: Visit, entrance: Entrance) -> Bool {
  any id: VisitId { @is_entered(id, visit, entrance) }
}

pub spec fn Chart.is_entered(self, id: VisitId, visit: Visit, entrance: Entrance) -> Bool {
  @find_visit(id) == visit
    and @has_entrance(id, entrance)
    and @points.has(Point { visit: id, position: 0, state: visit.entry })
}

pub spec fn Chart.has_entered_block(self, id: PointId, block: BlockId, entry: StateId) -> Bool {
  @place(id) is some(at) and @has_entered(Visit { context: at.context, block, entry }, :within(id))
}

pub spec fn Chart.has_advanced(self, from: Point, state: StateId) -> Bool {
  from.position < Int.max_value()
    and @points.has(Point { visit: from.visit, position: from.position + 1, state })
}

pub spec fn Chart.is_at_slot(self, id: PointId, reached: (Text, StateId)) -> Bool {
  @place(id) is some(at) and at.next is some(:slot(name, _)) and reached == (name, at.point.state)
}

pub spec fn Chart.has_entered_fill(self, call: PointId, reached: (Text, StateId)) -> Bool {
  at = @place(call) else return false
  some(:call(_, fills, _)) = at.next else return false
  block = fills.get(reached.0) else return false
  any slot: PointId {
    @is_at_slot(slot, reached)
      and @has_entered(Visit { context: at.context, block, entry: reached.1 }, :fill(call, slot))
  }
}

pub spec fn Chart.has_called(self, call: PointId, id: ContextId) -> Bool {
  at = @place(call) else return false
  some(:call(name, fills, _)) = at.next else return false
  component = @markup.components.get(name) else return false
  filled_slots = @find_context(id)?.filled_slots else return false
  @has_caller(id, call)
    and @has_entered(
      Visit { context: id, block: component.body, entry: at.point.state },
      :within(call),
    )
    and every slot: Text { filled_slots.has(slot) == fills.has(slot) }
}

pub spec fn Chart.knows_passages(self, id: ContextId, call: PointId) -> Bool {
  @find_context(id) is some(context) and every passage: Passage {
    if @has_passage(call, passage) { context.passages.has(passage) }
  }
}

pub spec fn Chart.has_entered_slot(self, id: PointId, slot: Text, fallback: BlockId) -> Bool {
  at = @place(id) else return false
  context = @find_context(at.context) else return false
  filled_slots = context.filled_slots else return false
  if not filled_slots.has(slot) { return @has_entered_block(id, fallback, at.point.state) }
  @slot_point(at.context, (slot, at.point.state)) is not none
    and every passage in context.passages {
      if passage.slot == slot and passage.entry == at.point.state {
        @has_advanced(at.point, passage.exit)
      }
    }
}

// Nothing has been changed or removed.
pub spec fn Chart.includes(self, earlier: Chart) -> Bool {
  identical(@markup, earlier.markup)
    and @points.size >= earlier.points.size
    and (every point: Point {
      if earlier.points.has(point) { @points.has(point) }
    })
    and (every id: PointId {
      if earlier.find_point(id) is some(point) { @find_point(id) == point }
    })
    and (every id: VisitId {
      if earlier.find_visit(id) is some(visit) { @find_visit(id) == visit }
    })
    and (every id: ContextId {
      if earlier.find_context(id) is some(context) { @find_context(id) == context }
    })
    and (every id: VisitId {
      every entrance: Entrance {
        if earlier.has_entrance(id, entrance) { @has_entrance(id, entrance) }
      }
    })
    and (every id: VisitId {
      every end: PointId {
        if earlier.has_end(id, end) { @has_end(id, end) }
      }
    })
    and (every id: ContextId {
      every call: PointId {
        if earlier.has_caller(id, call) { @has_caller(id, call) }
      }
    })
    and (every id: ContextId {
      every reached: (Text, StateId) {
        if earlier.slot_point(id, reached) is not none { @slot_point(id, reached) is not none }
      }
    })
    and (every call: PointId {
      every reached: (Text, StateId) {
        if earlier.has_rendered(call, reached) { @has_rendered(call, reached) }
      }
    })
    and (every call: PointId {
      every passage: Passage {
        if earlier.has_passage(call, passage) { @has_passage(call, passage) }
      }
    })
}

pub proof fn place_lasts(later: Chart, earlier: Chart, id: PointId) {
  about later.includes(earlier), earlier.place(id)
  claim if later.includes(earlier) and earlier.place(id) is not none {
    identical(later.place(id), earlier.place(id))
  }
}

pub proof fn entering_lasts(later: Chart, earlier: Chart, visit: Visit, entrance: Entrance) {
  about later.includes(earlier), earlier.has_entered(visit, entrance)
  claim if later.includes(earlier) and earlier.has_entered(visit, entrance) {
    later.has_entered(visit, entrance)
  }
}

pub proof fn entering_a_block_lasts(
  later: Chart,
  earlier: Chart,
  id: PointId,
  block: BlockId,
  entry: StateId,
) {
  about later.includes(earlier), earlier.has_entered_block(id, block, entry)
  claim if later.includes(earlier) and earlier.has_entered_block(id, block, entry) {
    later.has_entered_block(id, block, entry)
  }
}

pub proof fn entering_a_fill_lasts(
  later: Chart,
  earlier: Chart,
  call: PointId,
  reached: (Text, StateId),
) {
  about later.includes(earlier), earlier.has_entered_fill(call, reached)
  claim if later.includes(earlier) and earlier.has_entered_fill(call, reached) {
    later.has_entered_fill(call, reached)
  }
}

pub proof fn calling_lasts(later: Chart, earlier: Chart, call: PointId, id: ContextId) {
  about later.includes(earlier), earlier.has_called(call, id)
  claim if later.includes(earlier) and earlier.has_called(call, id) { later.has_called(call, id) }
}

// These are for the reasons that a chart has. They only involve the points below `bound`.

pub spec fn Chart.body_of(self, id: ContextId) -> Visit? {
  context = try @find_context(id)
  Visit { context: id, block: context.body, entry: context.entry }
}

pub spec fn Chart.visit_of(self, id: PointId) -> Visit? { @find_visit((try @find_point(id)).visit) }

pub spec fn Chart.rest_of_block(self, id: PointId) -> [Node] {
  position = @find_point(id)?.position else return []
  block = @visit_of(id)?.block else return []
  nodes = @markup.nodes(block)
  if 0 <= position <= nodes.size { nodes[position..] } else { [] }
}

pub spec fn Chart.visit_ended_by(self, end: PointId) -> Visit? {
  at = try @place(end)
  if at.next is none { @find_visit(at.point.visit) } else { none }
}

pub spec fn Chart.fill_of(self, call: PointId, slot: Text, entry: StateId) -> Visit? {
  at = try @place(call)
  some(:call(_, fills, _)) = at.next else return none
  Visit { context: at.context, block: try fills.get(slot), entry }
}

pub spec fn Chart.offers(self, call: PointId, passage: Passage, bound: Int) -> Bool {
  any end: PointId { Int(end) < bound and @ends_passage(end, call, passage) }
}

pub spec fn Chart.ends_passage(self, end: PointId, call: PointId, passage: Passage) -> Bool {
  @fill_of(call, passage.slot, passage.entry) is some(visit)
    and @visit_ended_by(end) == visit
    and @find_point(end)?.state == passage.exit
}

pub spec fn Chart.is_use(self, call: PointId, id: ContextId, bound: Int) -> Bool {
  at = @place(call) else return false
  some(:call(name, fills, _)) = at.next else return false
  context = @find_context(id) else return false
  filled_slots = context.filled_slots else return false
  Int(call) < bound
    and @markup.components.get(name)?.body == context.body
    and @may_call_with(call, context.props)
    and context.entry == at.point.state
    and (every slot: Text { filled_slots.has(slot) == fills.has(slot) })
    and every passage in context.passages { @offers(call, passage, bound) }
}

pub spec fn Chart.is_fill(self, call: PointId, slot: PointId, visit: Visit, bound: Int) -> Bool {
  at = @place(slot) else return false
  some(:slot(name, _)) = at.next else return false
  @is_use(call, at.context, bound) and @fill_of(call, name, at.point.state) == visit
}

pub proof fn an_offer_lasts(
  later: Chart,
  earlier: Chart,
  call: PointId,
  passage: Passage,
  low: Int,
  high: Int,
) {
  about later.includes(earlier),
    earlier.offers(call, passage, low),
    later.offers(call, passage, high)
  claim if later.includes(earlier) and low <= high and earlier.offers(call, passage, low) {
    later.offers(call, passage, high)
  }
}

pub proof fn a_use_lasts(
  later: Chart,
  earlier: Chart,
  call: PointId,
  id: ContextId,
  low: Int,
  high: Int,
) {
  about later.includes(earlier), earlier.is_use(call, id, low), later.is_use(call, id, high)
  claim if later.includes(earlier) and low <= high and earlier.is_use(call, id, low) {
    later.is_use(call, id, high)
  }
}
