// A record of every way to render some components, as a chart parser keeps one of every parse.
// explore.stet fills it in. A state is a watcher's state, by its number.
part proofs/chart

import ./arguments { may_give }
import ./markup { BlockId, Kind, Markup, Node }
import ./pattern { Tag }
import ./props { Combination }

// Each id is a position in one of the Chart's maps.
pub type ContextId = distinct Int
pub type VisitId = distinct Int
pub type PointId = distinct Int
pub type StateId = distinct Int

// Says that the content in a slot can take the watcher from one state to another.
pub data Passage { slot: Text, entry: StateId, exit: StateId }

Passage is Ordered

// All that a component's body can tell about a use of it. Uses that look alike share a context, and
// there are only finitely many, so recursion needs no special treatment.
pub data Context {
  component: Text,
  body: BlockId,
  props: Combination,
  entry: StateId,
  filled_slots: List<Text>?,  // none if the component is on its own, so that they're unknown
  passages: List<Passage> = [],
}

// A block that's rendered from a given state. A fill belongs to the context that it's written in.
pub data Visit { context: ContextId, block: BlockId, entry: StateId }

// A state that's possible before the node at `position`, or at the end of the block.
pub data Point { visit: VisitId, position: Int, state: StateId }

// The first way that a point was reached: over the node at `previous`, and through the visit that
// ended at `inner_end`. A slot's content isn't recorded here, since it depends on the caller.
pub data Step { previous: PointId, inner_end: PointId? = none }

pub type Entrance =
  | within(PointId)  // The visit is part of this point's node, or is the body that it calls.
  | fill(call: PointId, slot: PointId)

pub data ContextLinks {
  callers: List<PointId> = [],
  // The first point that renders each filled slot in each state.
  slot_points: Map<(Text, StateId), PointId> = Map(),
}

pub data VisitLinks { entrances: List<Entrance> = [], ends: List<PointId> = [] }

pub data Call {
  rendered_slots: Set<(Text, StateId)> = Set(),
  // For each passage that the call's fills offer, the point at the end of that fill.
  passages: Map<Passage, PointId> = Map(),
}

pub data Chart {
  markup: read Markup,
  contexts: Map<Context, ContextLinks> = Map(),
  visits: Map<Visit, VisitLinks> = Map(),
  points: Map<Point, Step?> = Map(),
  calls: Map<PointId, Call> = Map(),
  // The visits with which the exploration began: one to each component's body for each combination.
  roots: List<VisitId> = [],
}

pub fn Chart.point(self, id: PointId) -> Point { @points.key_at(Int(id)) }
pub fn Chart.step_to(self, id: PointId) -> Step? { @points.value_at(Int(id)) }
pub fn Chart.visit(self, id: VisitId) -> Visit { @visits.key_at(Int(id)) }
pub fn Chart.visit_links(self, id: VisitId) -> edit VisitLinks { @visits.value_at(Int(id)) }
pub fn Chart.context(self, id: ContextId) -> read Context { @contexts.key_at(Int(id)) }
pub fn Chart.context_links(self, id: ContextId) -> edit ContextLinks { @contexts.value_at(Int(id)) }
pub fn Chart.context_at(self, id: PointId) -> ContextId { @visit(@point(id).visit).context }
pub fn Chart.props_at(self, id: PointId) -> read Combination { @context(@context_at(id)).props }
pub fn Chart.context_of(self, id: VisitId) -> read Context { @context(@visit(id).context) }
pub fn Chart.block_at(self, id: PointId) -> BlockId { @visit(@point(id).visit).block }

// Returns the passage that leads from the point before a slot to this one after it.
pub fn Chart.passage(self, before: PointId, after: PointId) -> Passage {
  :slot(slot, _) = @node_at(before).kind else panic("the point is at a slot")
  Passage { slot, entry: @point(before).state, exit: @point(after).state }
}

// Returns the points where each component ends on its own, with any combination.
pub fn Chart.root_ends(self) -> Map<Text, List<PointId>> {
  var ends = Map<Text, List<PointId>>()
  for root in @roots {
    ends.get_or_insert(@context_of(root).component, []).extend(@visit_links(root).ends)
  }

  ends
}

// Returns none at the end of a block.
pub fn Chart.next_node(self, id: PointId) -> read Node? {
  point = @point(id)
  @markup.blocks[@visit(point.visit).block].get(point.position)
}

pub fn Chart.node_at(self, id: PointId) -> read Node {
  @next_node(id) else panic("a step or an entrance starts before a node")
}

// If the point is before an element, returns that element's tag.
pub fn Chart.opening_tag(self, id: PointId) -> Tag? {
  claim every tag: Tag { (result == tag) == @opens(id, tag) }

  node = try @next_node(id)
  if node.kind is :element(tag, _) { tag } else { none }
}

// If the point ends an element's children, returns the point before that element.
pub fn Chart.closing_element(self, id: PointId) -> PointId? {
  claim (result is not none) == @closes(id)

  if @next_node(id) is not none { return none }
  for entrance in @visit_links(@point(id).visit).entrances {
    if entrance is :within(outer) and @node_at(outer).kind is :element(_, _) { return outer }
  }

  none
}

// If the point is before a slot of a component that's on its own, returns the slot's name.
pub fn Chart.unknown_slot(self, id: PointId) -> Text? {
  node = try @next_node(id)
  :slot(name, _) = node.kind else return none
  if @context(@context_at(id)).filled_slots is none { name } else { none }
}

// For each component, collects the facts at all the points that its renderings pass through.
pub fn Chart.gather<F: Key + Copy + Owned>(self, fact_at: fn(PointId) -> F?) -> Map<Text, Set<F>> {
  var facts = List.filled(@contexts.size, Set<F>())
  for number in 0..@points.size {
    fact = fact_at(PointId(number)) else continue
    var pending: List<PointId> = [PointId(number)]
    while pending.pop() is some(id) {
      context = @context_at(id)
      if facts[Int(context)].add(fact) { pending.extend(@context_links(context).callers) }
    }
  }

  var gathered = Map<Text, Set<F>>()
  for root in @roots {
    gathered.get_or_insert(@context_of(root).component, Set())
      .add_all(facts[Int(@visit(root).context)])
  }

  gathered
}
