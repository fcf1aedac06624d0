// Watches for descendants that an ancestor forbids.
part proofs/descendants

import ./chart { PointId }
import ./explore { Exploration, Watcher }
import ./pattern { Tag }
import ./problems { Fault, Inspector, passes }
import ./project { Project }
import ./rendering { Piece, is_complete }
import ./rules { Rule, Rules }
import ./sights { sees }

// What this watcher guarantees: no element has a descendant that its rule forbids.
pub spec fn has_none_forbidden(rules: Rules, output: [Piece]) -> Bool {
  every piece in output {
    if piece is :element(name, children) {
      has_none_forbidden(rules, children)
        and if rules.elements.get(name.text) is some(rule) { suits(rule, children) }
    }
  }
}

pub spec fn suits(rule: Rule, descendants: [Piece]) -> Bool {
  every piece in descendants {
    if piece is :element(name, children) {
      not rule.forbidden_descendants.has(name.text)
        and suits(rule, children)
        and if rule.only_descendants is some(permitted) { permitted.has(name.text) }
    }
  }
}

// Each state watches one ancestor, or has yet to choose one. Tracking the set of all ancestors
// would take exponentially many states.
pub data Descendants { ancestor: Tag? = none }

pub Descendants is Watcher {
  fn inside(self, rules: Rules, tag: Tag) -> List<Descendants> {
    // No element ends the watch on an ancestor, and every element that forbids something starts
    // one.
    claim result.has(self)
    claim every descendant: Tag {
      if @ancestor is none and rules.elements.get(tag) is some(rule) and rule.forbids(descendant) {
        any state in result { state.ancestor == tag }
      }
    }

    has_limits = rules.elements.get(tag) is some(rule) and rule.limits_descendants()
    if @ancestor is none and has_limits { [self, Descendants { ancestor: tag }] } else { [self] }
  }

  fn after(self, _rules: Rules, _tag: Tag, _inner: Descendants) -> Descendants {
    // An ancestor is still watched after a sibling, and one that has closed no longer is.
    claim result.ancestor == @ancestor

    self
  }

  fn after_unknown(self, _rules: Rules, _slot: Text) -> List<Descendants> {
    // Nor does an unknown slot change the watch.
    claim result.size == 1 and result[0].ancestor == @ancestor

    [self]
  }
}

pub Descendants is Inspector {
  fn fault_at(self, rules: Rules, tag: Tag) -> Fault? {
    // A tag is a fault just when the watched ancestor forbids it, and the fault names them both.
    claim if @ancestor is some(above)
        and rules.elements.get(above) is some(rule)
        and rule.forbids(tag) {
      result == :forbidden(tag, above)
    } else {
      result is none
    }

    ancestor = try @ancestor
    if rules.elements[ancestor].forbids(tag) { :forbidden(tag, ancestor) } else { none }
  }

  fn fault_at_close(self, _rules: Rules) -> Fault? { none }
}

pub data Nesting {
  // What a component can render at any depth, apart from the content of its slots.
  contains: Set<Tag> = Set(),
  // The elements around each slot that limit their descendants.
  slot_ancestors: Map<Text, List<Tag>> = Map(),
}

type Fact = contains(Tag) | encloses(ancestor: Tag, slot: Text)

// Returns each component's nesting, for its summary.
pub fn infer(project: Project) -> Map<Text, Nesting> {
  found = explore.explore(project.rules, project.markup, :unknown, _ => Descendants {})
  var nestings = Map<Text, Nesting>()
  for name, facts in found.chart.gather(point => fact_at(found, point)) {
    edit nesting = nestings.get_or_insert(name, Nesting {})
    for fact in facts {
      match fact {
        :contains(tag) => nesting.contains.add(tag)
        :encloses(ancestor, slot) => nesting.slot_ancestors.get_or_insert(slot, []).push(ancestor)
      }
    }
  }

  nestings
}

fn fact_at(found: Exploration<Descendants>, point: PointId) -> Fact? {
  if found.chart.opening_tag(point) is some(tag) { return :contains(tag) }
  :encloses(try found.state_at(point).ancestor, try found.chart.unknown_slot(point))
}
