// Checks every page, and every component on its own.
import ./children { Children }
import ./descendants { Descendants }
import ./headings { Headings }
import ./markup { Component }
import ./problems { Problem, always_passes }
import ./project { Project }
import ./rendering { Piece, Rendering, can_render, is_complete }
import ./rules { Rules }

// Whether a document keeps every rule. Only a page is known to have no heading before it.
pub spec fn is_legal(rules: Rules, document: [Piece], is_page: Bool) -> Bool {
  children.fit(rules, none, document)
    and descendants.has_none_forbidden(rules, document)
    and if is_page { headings.skips_no_level([0] + headings.levels_in(document)) }
}

pub spec fn renders_only_legally(project: Project) -> Bool {
  every _, definition in project.markup.components {
    every output: Rendering {
      if can_render(project.markup, definition, output) and is_complete(output.pieces) {
        is_legal(project.rules, output.pieces, definition.is_page)
      }
    }
  }
}

// Whether no watcher finds a fault in any rendering, even one that has unknown slots.
pub spec fn is_faultless(project: Project) -> Bool {
  opaque
  every _, definition in project.markup.components { passes_every_watcher(project, definition) }
}

pub spec fn passes_every_watcher(project: Project, definition: Component) -> Bool {
  always_passes(project, definition, Children.unconstrained)
    and always_passes(project, definition, Descendants {})
    and always_passes(project, definition, Headings {
      previous: if definition.is_page { 0 } else { none },
    })
}

// Returns the problems in the order of their places in the source.
pub fn find_problems(project: Project) -> List<Problem> {
  // If there are no problems, no page has illegal nesting, lacks a required child or skips a
  // heading level, whatever its conditions and loops do, and however many slots its content passes
  // through.
  claim if result.is_empty() { renders_only_legally(project) } by { faultless_is_legal(project) }

  // There are problems just when a watcher finds a fault in some rendering.
  claim result.is_empty() == is_faultless(project)

  found = problems.find(project, _ => Children.unconstrained)
    + problems.find(project, _ => Descendants {})
    + problems.find(project, Headings.at_start_of)
  found.sorted_by(problem => copy problem.at)
}

proof fn faultless_is_legal(project: Project) {
  claim if is_faultless(project) { renders_only_legally(project) }

  prove every _, definition in project.markup.components {
    every output: Rendering {
      if passes_every_watcher(project, definition)
          and can_render(project.markup, definition, output)
          and is_complete(output.pieces) {
        is_legal(project.rules, output.pieces, definition.is_page)
      }
    }
  } by {
    children.passing_is_enough(:unconstrained, project.rules, output.pieces)
    descendants.passing_is_enough(Descendants {}, project.rules, output.pieces)
    if definition.is_page { headings.passing_is_enough(0, project.rules, output.pieces) }
  }
}
