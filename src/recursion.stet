// Finds recursion that has no way out. Whatever followed it would never render, and so would pass
// every check.
import ./chart { Chart }
import ./explore { Exploration, Watcher }
import ./markup { Markup }
import ./pattern { Tag }
import ./props { Combination }
import ./rules { Rules }

pub data Stateless {}

pub Stateless is Watcher {
  fn inside(self, _rules: Rules, _tag: Tag) -> List<Stateless> { [self] }
  fn after(self, _rules: Rules, _tag: Tag, _inner: Stateless) -> Stateless { self }
  fn after_unknown(self, _rules: Rules, _slot: Text) -> List<Stateless> { [self] }
}

// Charts what each component reaches when its slots are left unfilled.
pub fn explore_unfilled(rules: Rules, markup: Markup) -> Exploration<Stateless> {
  explore.explore(rules, markup, :unfilled, _ => Stateless {})
}

// Returns the components that can't finish rendering, each with the first combination that can't.
pub fn endless_components(unfilled: Chart) -> Map<Text, Combination> {
  var endless = Map<Text, Combination>()
  for root in unfilled.roots {
    context = unfilled.context_of(root)
    if unfilled.visit_links(root).ends.is_empty() and not endless.has(context.component) {
      endless[context.component] = context.props
    }
  }

  endless
}
