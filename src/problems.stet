// Finds the faults that a watcher sees, and decides which component is responsible for each.
part proofs/problems

import ./chart { Chart, ContextId, PointId, Visit }
import ./clues { Clues }
import ./explore { Exploration, Watcher }
import ./markup { BlockId, Component }
import ./pattern { Tag }
import ./project { Project }
import ./props { Combination, is_combination }
import ./rendering { Piece, Rendering, can_render }
import ./rules { Rules }
import ./sights { Sight, sees, states_inside }
import ./source { Location }
import ./tracing

pub type Fault =
  | not_permitted(child: Tag, parent: Tag)
  | out_of_order(child: Tag, parent: Tag)
  | missing(needed: List<Tag>, parent: Tag)
  | forbidden(descendant: Tag, ancestor: Tag)
  | skipped_level(level: Int, previous: Int)

// Returns the element whose rule is broken.
pub fn Fault.ruling_element(self) -> Tag? {
  match self {
    :not_permitted(_, tag) | :out_of_order(_, tag) | :missing(_, tag) | :forbidden(_, tag) => tag
    :skipped_level(_, _) => none
  }
}

// `at` is in the component that's responsible, where the trace begins.
pub data Problem { at: Location, component: Text, fault: Fault, trace: List<tracing.Line> }

// A watcher that can tell when a rule is broken.
pub trait Inspector {
  // What's wrong if this element opens now.
  fault_at(self, rules: Rules, tag: Tag) -> Fault?

  // What's wrong if the enclosing element closes now.
  fault_at_close(self, rules: Rules) -> Fault?
}

// Whether the inspector reads all of the output without finding a fault, or panicking.
pub spec fn passes<W: Watcher + Inspector>(start: W, rules: Rules, output: [Piece]) -> Bool {
  every sight: Sight<W> {
    if sees(start, rules, output, sight) { is_fine(sight, rules) }
  }
}

pub spec fn is_fine<W: Watcher + Inspector>(sight: Sight<W>, rules: Rules) -> Bool {
  if sight is :opening(state, tag) and state.fault_at(rules, tag) returns fault {
    return fault is none and states_inside(state, rules, tag).size > 0
  }

  if sight is :closing(state) and state.fault_at_close(rules) returns fault { return fault is none }
  sight is :end(_)
}

pub spec fn always_passes<W: Watcher + Inspector>(
  project: Project,
  definition: Component,
  start: W,
) -> Bool {
  every output: Rendering {
    if can_render(project.markup, definition, output) {
      passes(start, project.rules, output.pieces)
    }
  }
}

// One node can have the same fault in many contexts.
type Sightings = Map<(BlockId, Int, Fault), List<PointId>>

pub fn find<W: Watcher + Inspector>(project: Project, start: fn(Component) -> W) -> List<Problem> {
  claim result.is_empty() == every _, definition in project.markup.components {
    always_passes(project, definition, start(definition))
  }

  found = explore.explore(project.rules, project.markup, :unknown, start)
  sightings = sightings_in(found)
  prove every _, definition in project.markup.components {
    if sightings.is_empty() { always_passes(project, definition, start(definition)) }
  } by {
    no_fault_is_missed(found, project, definition, start(definition))
  }

  if sightings.is_empty() { return [] }
  proof no_fault_is_invented(found, project)
  problems = problems_of(found.chart, sightings)
  if problems.is_empty() { panic("some component is responsible for each fault") }
  problems
}

fn sightings_in<W: Watcher + Inspector>(found: Exploration<W>) -> Sightings {
  proved require found.is_finished()
  claim result.is_empty() == every id: PointId { is_fine_at(found, id) }

  chart = found.chart
  var sightings: Sightings = Map()
  for number in 0..chart.points.size {
    invariant sightings.is_empty()
      == every earlier: PointId { Int(earlier) >= number or is_fine_at(found, earlier) }

    id = PointId(number)
    fault = fault_in(found, id) else continue
    point = chart.point(id)
    sightings.get_or_insert((chart.visit(point.visit).block, point.position, fault), []).push(id)
  }

  sightings
}

fn fault_in<W: Watcher + Inspector>(found: Exploration<W>, id: PointId) -> Fault? {
  proved require found.is_finished()
  claim (result is none) == is_fine_at(found, id)

  state = found.state_at(id)
  prove found.shows(id, :closing(state)) == found.chart.closes(id)
  prove if found.chart.place(id)?.next is some(:element(tag, _)) {
    found.shows(id, :opening(state, tag)) and states_inside(state, found.rules, tag).size > 0
  }

  fault_at(found.chart, id, state, found.rules)
}

fn problems_of(chart: Chart, sightings: Sightings) -> List<Problem> {
  // One watcher saw all of these, so if any is a skipped level then they all are.
  has_skips = sightings.any(((_, _, fault), _) => fault is :skipped_level(_, _))
  clues: Clues? = if has_skips { Clues(chart) } else { none }
  var problems = List<Problem>()
  for (_, _, fault), points in sightings {
    var reported = Set<Location>()
    for route in blame(chart, points) {
      at = chart.node_at(chart.closing_element(route[0]) else route[0]).at
      if not reported.add(at) { continue }
      component = chart.context(chart.context_at(route[0])).component
      trace = tracing.lines(chart, clues, route, fault)
      problems.push(Problem { at, component, fault, trace })
    }
  }

  problems
}

pub fn fault_at(chart: Chart, id: PointId, state: any Inspector, rules: Rules) -> Fault? {
  if chart.opening_tag(id) is some(tag) { return state.fault_at(rules, tag) }
  if chart.closing_element(id) is not none { state.fault_at_close(rules) } else { none }
}

// Climbs from the points where one fault is seen, through their callers, to the nearest components
// that have the fault on their own. It goes no further through those, or a mistake would be
// reported again for every page that uses the component.
//
// Each route is the calls that lead down from such a component, and then one of `points`.
fn blame(chart: Chart, points: [PointId]) -> List<List<PointId>> {
  // For each context that has been climbed through, the point in it, and the context below that.
  var climbed = Map<ContextId, (PointId, ContextId?)>()
  var blamed_bodies = Set<BlockId>(), routes = List<List<PointId>>()
  var level: List<(PointId, ContextId?)> = points.map(point => (point, none))
  while not level.is_empty() {
    for (point, callee) in level {
      context = chart.context(chart.context_at(point))
      if context.filled_slots is not none { continue }
      blamed_bodies.add(context.body)
      var route: List<PointId> = [point], below = callee
      while below is some(id) {
        route.push(climbed[id].0)
        below = climbed[id].1
      }

      routes.push(route)
    }

    for (point, callee) in replace(edit level, []) {
      id = chart.context_at(point)
      if blamed_bodies.has(chart.context(id).body) or climbed.has(id) { continue }
      climbed[id] = (point, callee)
      for call in chart.context_links(id).callers { level.push((call, id)) }
    }
  }

  routes
}
