// What a component's props say about its conditions.
import ./props { Combination, Value }

// A prop is named by its position among those of the definition where the condition is written.
pub type Condition =
  | unknown
  | truthy(prop: Int)
  | compared(prop: Int, Comparison, literal: Value)
  | negation(Condition)
  | conjunction(List<Condition>)
  | disjunction(List<Condition>)

pub type Comparison = equal | unequal | less | at_most | greater | at_least

// What a condition means: whether it has this outcome for some choice of its unknown parts.
pub spec fn may_be(condition: Condition, own: Combination, outcome: Bool) -> Bool {
  match condition {
    :unknown => true
    :truthy(prop) => if own.values.get(prop) is some(value) { props.may_seem(value, outcome) }
    :compared(prop, comparison, literal) => if own.values.get(prop) is some(value) {
      may_compare(value, comparison, literal, outcome)
    }
    :negation(inner) => may_be(inner, own, not outcome)
    :conjunction(parts) if outcome => every part in parts { may_be(part, own, true) }
    :conjunction(parts) => any part in parts { may_be(part, own, false) }
    :disjunction(parts) if outcome => any part in parts { may_be(part, own, true) }
    :disjunction(parts) => every part in parts { may_be(part, own, false) }
  }
}

spec fn may_compare(left: Value, comparison: Comparison, right: Value, outcome: Bool) -> Bool {
  match (left, comparison, right) {
    (_, :equal, _) => outcome == (left == right)
    (_, :unequal, _) => outcome == (left != right)
    (:whole(a), :less, :whole(b)) => outcome == (a < b)
    (:whole(a), :at_most, :whole(b)) => outcome == (a <= b)
    (:whole(a), :greater, :whole(b)) => outcome == (a > b)
    (:whole(a), :at_least, :whole(b)) => outcome == (a >= b)
    else => true
  }
}

// Returns none if it may be either.
pub fn Condition.decide(self, own: Combination) -> Bool? {
  claim may_be(self, own, true) == (result != false)
  claim may_be(self, own, false) == (result != true)

  match self {
    :unknown => none
    :truthy(prop) => own.values[prop].truth()
    :compared(prop, comparison, literal) => compare(own.values[prop], comparison, literal)
    :negation(inner) => not (try inner.decide(own))
    :conjunction(parts) => decide_by_any(parts, own, false)
    :disjunction(parts) => decide_by_any(parts, own, true)
  }
}

// One part that's `decisive` settles the whole, whatever is unknown.
fn decide_by_any(parts: [Condition], own: Combination, decisive: Bool) -> Bool? {
  claim (any part in parts { may_be(part, own, decisive) }) == (result != (not decisive))
  claim (every part in parts { may_be(part, own, not decisive) }) == (result != decisive)

  var whole: Bool? = not decisive
  for part in parts {
    outcome = part.decide(own)
    if outcome == decisive { return decisive }
    if outcome is none { whole = none }
  }

  whole
}

fn compare(left: Value, comparison: Comparison, right: Value) -> Bool? {
  match comparison {
    :equal => left == right
    :unequal => left != right
    :less => is_less(left, right)
    :greater => is_less(right, left)
    :at_most => not (try is_less(right, left))
    :at_least => not (try is_less(left, right))
  }
}

fn is_less(left: Value, right: Value) -> Bool? {
  if left is :whole(a) and right is :whole(b) { a < b } else { none }
}
