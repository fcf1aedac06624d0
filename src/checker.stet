// Checks every page, and every component on its own.
import ./children { Children }
import ./descendants { Descendants }
import ./headings { Headings }
import ./problems { Problem }
import ./project { Project }

// Returns the problems in the order of their places in the source.
pub fn find_problems(project: Project) -> List<Problem> {
  found = problems.find(project, _ => Children.unconstrained)
    + problems.find(project, _ => Descendants {})
    + problems.find(project, Headings.at_start_of)
  found.sorted_by(problem => copy problem.at)
}
