// Finds recursion that has no way out. Whatever followed it would never render, and so would pass
// every check.
import ./explore { Watcher }
import ./markup { Markup }
import ./pattern { Tag }
import ./props { Combination }
import ./rules { Rules }

data Stateless {}

Stateless is Watcher {
  fn inside(self, _rules: Rules, _tag: Tag) -> List<Stateless> { [self] }
  fn after(self, _rules: Rules, _tag: Tag, _inner: Stateless) -> Stateless { self }
  fn after_unknown(self, _rules: Rules, _slot: Text) -> List<Stateless> { [self] }
}

// Returns the components that can't finish rendering when their slots are left unfilled, each
// with the first combination for which it can't.
pub fn endless_components(rules: Rules, markup: Markup) -> Map<Text, Combination> {
  found = explore.explore(rules, markup, :unfilled, _ => Stateless {})
  var endless = Map<Text, Combination>()
  for root in found.chart.roots {
    context = found.chart.context_of(root)
    if found.chart.visit_links(root).ends.is_empty() and not endless.has(context.component) {
      endless[context.component] = context.props
    }
  }

  endless
}
