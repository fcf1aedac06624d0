// Why the problems that are found agree with what an inspector sees in renderings.
part of problems

spec fn is_fine_at<W: Watcher + Inspector>(found: Exploration<W>, id: PointId) -> Bool {
  every sight: Sight<W> {
    if found.shows(id, sight) { is_fine(sight, found.rules) }
  }
}

proof fn no_fault_is_missed<W: Watcher + Inspector>(
  found: Exploration<W>,
  project: Project,
  definition: Component,
  start: W,
) {
  require identical(found.chart.markup, project.markup), identical(found.rules, project.rules)
  require found.is_finished(), found.has_started(definition.body, start)
  require every id: PointId { is_fine_at(found, id) }
  claim always_passes(project, definition, start)

  prove every output: Output {
    if can_render(project.markup, definition, output.pieces) {
      passes(start, project.rules, output.pieces)
    }
  } by {
    prove every sight: Sight<W> {
      if sees(start, project.rules, output.pieces, sight) { is_fine(sight, project.rules) }
    } by {
      explore.misses_nothing(found, definition, start, output.pieces, sight)
    }
  }
}

pub proof fn passing_an_element<W: Watcher + Inspector>(
  state: W,
  rules: Rules,
  output: [Piece],
  tag: Tag,
  children: [Piece],
  inner: W,
) {
  require output.first() is some(:element(name, below))
    and name.text == tag
    and identical(below, children)
  require passes(state, rules, output), states_inside(state, rules, tag).has(inner)
  claim is_fine(:opening(state, tag), rules) and passes(inner, rules, children)

  prove sees(state, rules, output, :opening(state, tag))
  prove every sight: Sight<W> {
    if sight is not :end(_) and sees(inner, rules, children, sight) {
      sees(state, rules, output, sight)
    }
  }
}

// The first element's children take the watcher from `inner` to `last`, and it goes on from `next`.
pub proof fn passing_the_rest<W: Watcher + Inspector>(
  state: W,
  rules: Rules,
  output: [Piece],
  tag: Tag,
  children: [Piece],
  inner: W,
  last: W,
  next: W,
) {
  require output.first() is some(:element(name, below))
    and name.text == tag
    and identical(below, children)
  require passes(state, rules, output), states_inside(state, rules, tag).has(inner)
  require sees(inner, rules, children, :end(last)),
    sights.state_after(state, rules, tag, last) == next
  claim is_fine(:closing(last), rules) and passes(next, rules, output[1..])
  claim every sight: Sight<W> {
    if sees(next, rules, output[1..], sight) { sees(state, rules, output, sight) }
  }

  prove sees(state, rules, output, :closing(last))
  prove sights.sees_in(state, rules, output[0], :end(next))
  prove every sight: Sight<W> {
    if sees(next, rules, output[1..], sight) { sees(state, rules, output, sight) }
  }
}
