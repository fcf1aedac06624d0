// Marks the steps in a chart that render a heading or pass over one. A trace can then go straight
// to those, though what lies between them may be exponentially long.
//
// Three terms are used here, in possible_headings.stet and in tracing.stet. As an example, take a
// component Card whose body is `{#if open}<slot/>{/if}`, and the step in which `open` is false.
// - A *cause* is a step that passed over a heading, between a skipped level and the heading before
//   it. Causes are what a trace shows. The step is one in `<h1/><Card><h2/></Card><h3/>`.
// - A *clue* says when a step or a block has to do with a heading. It can't just be yes or no,
//   since many uses share one context in the chart. The step's clue is `:fill("default")`.
// - A use's *leads* are the clues that its own fills make true. `<Card><h2/></Card>` has that
//   lead, and `<Card><p/></Card>` has none.
import ./chart { Chart, Passage, PointId, Step }
import ./headings { level_of }
import ./possible_headings { PossibleHeadings }

// When a step or a block has to do with a heading.
pub type Clue =
  | heading           // It does in every use.
  | fill(slot: Text)  // It does if the use's fill could have a heading.
  | passage(Passage)  // It does if this rendering of the use's fill does.

pub type Leads = List<Clue>

fn has_lead(found: read Set<Clue>?, leads: [Clue]) -> Bool {
  found is some(all) and (all.has(:heading) or leads.any(clue => all.has(clue)))
}

// A step is known by the point after it. The maps leave out whatever has no clues.
pub type Clues {
  chart: read Chart,
  possible: PossibleHeadings,
  passed_over: Map<PointId, Set<Clue>> = Map(),  // by the step's own node
  in_step: Map<PointId, Set<Clue>> = Map(),      // those, and the ones in what it rendered
  in_block: Map<PointId, Set<Clue>> = Map(),     // those of all the steps up to a block's end
  latest: List<PointId?> = [],                   // for each point, the last step that has any
}

// A step only leads through points that were found before it, so one pass is enough.
pub fn Clues.new(chart: Chart) -> Clues {
  var found = Clues { chart, possible: PossibleHeadings(chart) }
  for number in 0..chart.points.size {
    id = PointId(number)
    if chart.step_to(id) is some(step) { found.add_step(step, id) } else { found.latest.push(none) }
    if chart.next_node(id) is none { found.add_block(id) }
  }

  found
}

// `outer` is the leads where the call is written.
pub fn Clues.leads_in(self, call: PointId, outer: [Clue]) -> Leads {
  :call(_, fills, _) = @chart.node_at(call).kind else panic("the point is at a call")
  var offered = fills.map((slot, _) => Clue.fill(slot))
  if @chart.calls.get(call) is some(known) {
    offered += known.passages.map((passage, _) => Clue.passage(passage))
  }

  offered.filter(clue => has_lead(@in_fill(call, clue), outer))
}

// Returns the last step in its block, up to this point, that renders a heading or passes over one.
pub fn Clues.last_up_to(self, end: PointId, leads: [Clue]) -> PointId? {
  var step = try @latest[Int(end)]
  while not @involves_heading(step, leads) { step = try @before(step) }
  step
}

pub fn Clues.involves_heading(self, step: PointId, leads: [Clue]) -> Bool {
  has_lead(@in_step.get(step), leads)
}

pub fn Clues.passes_over_heading(self, step: PointId, leads: [Clue]) -> Bool {
  has_lead(@passed_over.get(step), leads)
}

fn Clues.before(self, step: PointId) -> PointId? {
  @latest[Int((try @chart.step_to(step)).previous)]
}

// What a clue about a use's fill comes to, where that use is written.
fn Clues.in_fill(self, call: PointId, clue: Clue) -> read Set<Clue>? {
  :call(_, fills, _) = @chart.node_at(call).kind else panic("the point is at a call")
  match clue {
    :heading => none
    :fill(slot) => @possible.of(fills[slot], @chart.context(@chart.context_at(call)))
    :passage(passage) => @in_block.get(@chart.calls[call].passages[passage])
  }
}

fn Clues.add_step(edit self, step: Step, after: PointId) {
  var found = @rendered_by(step, after)
  skipped = @passed_over_by(step)
  found.add_all(skipped)
  @latest.push(if found.is_empty() { @latest[Int(step.previous)] } else { after })
  if not skipped.is_empty() { @passed_over[after] = skipped }
  if not found.is_empty() { @in_step[after] = found }
}

fn Clues.add_block(edit self, end: PointId) {
  var next = @latest[Int(end)]
  while next is some(step) {
    @in_block.get_or_insert(end, Set()).add_all(@in_step[step])
    next = @before(step)
  }
}

fn Clues.rendered_by(self, step: Step, after: PointId) -> Set<Clue> {
  kind = @chart.node_at(step.previous).kind
  if kind is :element(tag, _) and level_of(tag) is not none { return Set.of([Clue.heading]) }
  end = step.inner_end else return Set.of([Clue.passage(@chart.passage(step.previous, after))])
  inner = @in_block.get(end) else return Set()
  if inner.has(:heading) { return Set.of([Clue.heading]) }
  if kind is not :call(_, _, _) { return inner }
  var found = Set<Clue>()
  for clue in inner {
    if @in_fill(step.previous, clue) is some(outer) { found.add_all(outer) }
  }

  found
}

fn Clues.passed_over_by(self, step: Step) -> Set<Clue> {
  context = @chart.context(@chart.context_at(step.previous))
  rendered = step.inner_end.map(end => @chart.block_at(end))
  var found = Set<Clue>()
  match @chart.node_at(step.previous).kind {
    :choice(branches) => for branch in branches {
      if branch.body != rendered { found.add_all(@possible.of(branch.body, context)) }
    }
    :slot(name, fallback) if context.filled_slots?.has(name) == true =>
      found.add_all(@possible.of(fallback, context))
    else => {}
  }

  found
}
