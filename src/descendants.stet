// Watches for descendants that an ancestor forbids.
import ./chart { PointId }
import ./explore { Exploration, Watcher }
import ./pattern { Tag }
import ./problems { Fault, Inspector }
import ./project { Project }
import ./rules { Rules }

// Each state watches one ancestor, or has yet to choose one. Tracking the set of all ancestors
// would take exponentially many states.
pub data Descendants { ancestor: Tag? = none }

pub Descendants is Watcher {
  fn inside(self, rules: Rules, tag: Tag) -> List<Descendants> {
    // No element ends the watch on an ancestor, and every element that forbids something starts
    // one.
    claim result.has(self)
    claim every descendant: Tag {
      if @ancestor is none and rules.elements.get(tag) is some(rule) and rule.forbids(descendant) {
        any state in result { state.ancestor == tag }
      }
    }

    has_limits = rules.elements.get(tag) is some(rule) and rule.limits_descendants()
    if @ancestor is none and has_limits { [self, Descendants { ancestor: tag }] } else { [self] }
  }

  fn after(self, _rules: Rules, _tag: Tag, _inner: Descendants) -> Descendants { self }
  fn after_unknown(self, _rules: Rules, _slot: Text) -> List<Descendants> { [self] }
}

pub Descendants is Inspector {
  fn fault_at(self, rules: Rules, tag: Tag) -> Fault? {
    ancestor = try @ancestor
    if rules.elements[ancestor].forbids(tag) { :forbidden(tag, ancestor) } else { none }
  }

  fn fault_at_close(self, _rules: Rules) -> Fault? { none }
}

pub data Nesting {
  // What a component can render at any depth, apart from the content of its slots.
  contains: Set<Tag> = Set(),
  // The elements around each slot that limit their descendants.
  slot_ancestors: Map<Text, List<Tag>> = Map(),
}

type Fact = contains(Tag) | encloses(ancestor: Tag, slot: Text)

// Returns each component's nesting, for its summary.
pub fn infer(project: Project) -> Map<Text, Nesting> {
  found = explore.explore(project.rules, project.markup, :unknown, _ => Descendants {})
  var nestings = Map<Text, Nesting>()
  for name, facts in found.chart.gather(point => fact_at(found, point)) {
    edit nesting = nestings.get_or_insert(name, Nesting {})
    for fact in facts {
      match fact {
        :contains(tag) => nesting.contains.add(tag)
        :encloses(ancestor, slot) => nesting.slot_ancestors.get_or_insert(slot, []).push(ancestor)
      }
    }
  }

  nestings
}

fn fact_at(found: Exploration<Descendants>, point: PointId) -> Fact? {
  if found.chart.opening_tag(point) is some(tag) { return :contains(tag) }
  :encloses(try found.state_at(point).ancestor, try found.chart.unknown_slot(point))
}
