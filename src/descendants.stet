// Watches for descendants that an ancestor forbids.
import ./explore { Watcher }
import ./pattern { Tag }
import ./problems { Fault, Inspector }
import ./rules { Rules }

// Each state watches one ancestor, or has yet to choose one. Tracking the set of all ancestors
// would take exponentially many states.
pub data Descendants { ancestor: Tag? = none }

pub Descendants is Watcher {
  fn inside(self, rules: Rules, tag: Tag) -> List<Descendants> {
    has_limits = rules.elements.get(tag) is some(rule) and rule.limits_descendants()
    if @ancestor is none and has_limits { [self, Descendants { ancestor: tag }] } else { [self] }
  }

  fn after(self, _rules: Rules, _tag: Tag, _inner: Descendants) -> Descendants { self }
  fn after_unknown(self, _rules: Rules, _slot: Text) -> List<Descendants> { [self] }
}

pub Descendants is Inspector {
  fn fault_at(self, rules: Rules, tag: Tag) -> Fault? {
    ancestor = try @ancestor
    if rules.elements[ancestor].forbids(tag) { :forbidden(tag, ancestor) } else { none }
  }

  fn fault_at_close(self, _rules: Rules) -> Fault? { none }
}
