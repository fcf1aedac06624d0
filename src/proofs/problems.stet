// Why the problems that are found agree with what an inspector sees in renderings.
part of problems

spec fn is_fine_at<W: Watcher + Inspector>(found: Exploration<W>, id: PointId) -> Bool {
  every sight: Sight<W> {
    if found.shows(id, sight) { is_fine(sight, found.rules) }
  }
}

proof fn no_fault_is_missed<W: Watcher + Inspector>(
  found: Exploration<W>,
  project: Project,
  definition: Component,
  start: W,
) {
  require identical(found.chart.markup, project.markup), identical(found.rules, project.rules)
  require found.is_finished(), found.has_started_all(definition, start)
  require every id: PointId { is_fine_at(found, id) }
  claim always_passes(project, definition, start)

  prove every output: Rendering {
    if can_render(project.markup, definition, output) {
      passes(start, project.rules, output.pieces)
    }
  } by {
    prove every sight: Sight<W> {
      if sees(start, project.rules, output.pieces, sight) { is_fine(sight, project.rules) }
    } by {
      explore.misses_nothing(found, definition, start, output, sight)
    }
  }
}

// Whether a watcher can see a fault in the definition at which this visit starts it.
spec fn fails_from<W: Watcher + Inspector>(
  found: Exploration<W>,
  project: Project,
  visit: Visit,
) -> Bool {
  every definition: Component {
    every start: W {
      if found.starts_with(visit, definition, start) {
        not always_passes(project, definition, start)
      }
    }
  }
}

proof fn no_fault_is_invented<W: Watcher + Inspector>(found: Exploration<W>, project: Project) {
  spec one_fails = any each in found.starts { fails_from(found, project, each) }

  require identical(found.chart.markup, project.markup), identical(found.rules, project.rules)
  require found.has_reasons(),
    found.starts_on_their_own(),
    any id: PointId { not is_fine_at(found, id) }

  claim one_fails

  prove every id: PointId {
    every sight: Sight<W> {
      if found.shows(id, sight) and not is_fine(sight, found.rules) { one_fails }
    }
  } by {
    explore.invents_nothing(found, id, sight)
    prove every definition: Component {
      every own: Combination {
        every start: W {
          if can_see_in_definition(project, definition, own, start, sight) {
            not always_passes(project, definition, start)
          }
        }
      }
    }
  }
}

spec fn alone_in(project: Project, own: Combination) -> sights.Scene {
  sights.Scene { markup: project.markup, rules: project.rules, use: :on_its_own(own) }
}

spec fn can_see_in_definition<W: Watcher>(
  project: Project,
  definition: Component,
  own: Combination,
  start: W,
  sight: Sight<W>,
) -> Bool {
  is_combination(definition.props, own)
    and sights.can_see(alone_in(project, own), project.markup.nodes(definition.body), start, sight)
}

pub proof fn passing_an_element<W: Watcher + Inspector>(
  state: W,
  rules: Rules,
  output: [Piece],
  tag: Tag,
  children: [Piece],
  inner: W,
) {
  require output.first() is some(:element(name, below))
    and name.text == tag
    and identical(below, children)
  require passes(state, rules, output), states_inside(state, rules, tag).has(inner)
  claim is_fine(:opening(state, tag), rules) and passes(inner, rules, children)
}

// The first element's children take the watcher from `inner` to `last`, and it goes on from `next`.
pub proof fn passing_the_rest<W: Watcher + Inspector>(
  state: W,
  rules: Rules,
  output: [Piece],
  tag: Tag,
  children: [Piece],
  inner: W,
  last: W,
  next: W,
) {
  require output.first() is some(:element(name, below))
    and name.text == tag
    and identical(below, children)
  require passes(state, rules, output), states_inside(state, rules, tag).has(inner)
  require sees(inner, rules, children, :end(last)),
    sights.state_after(state, rules, tag, last) == next
  claim is_fine(:closing(last), rules) and passes(next, rules, output[1..])
  claim every sight: Sight<W> {
    if sees(next, rules, output[1..], sight) { sees(state, rules, output, sight) }
  }
}
