// Finds recursion that has no way out. Whatever followed it would never render, and so would pass
// every check.
import ./explore { Watcher }
import ./markup { Markup }
import ./pattern { Tag }
import ./rules { Rules }

data Stateless {}

Stateless is Watcher {
  fn inside(self, _rules: Rules, _tag: Tag) -> List<Stateless> { [self] }
  fn after(self, _rules: Rules, _tag: Tag, _inner: Stateless) -> Stateless { self }
  fn after_unknown(self, _rules: Rules, _slot: Text) -> List<Stateless> { [self] }
}

// Returns the components that can't finish rendering when their slots are left unfilled.
pub fn endless_components(rules: Rules, markup: Markup) -> List<Text> {
  found = explore.explore(rules, markup, :unfilled, _ => Stateless {})
  found.chart.roots.filter((_, root) => found.chart.visit_links(root).ends.is_empty()).keys()
}
