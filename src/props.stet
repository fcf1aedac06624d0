// The props that shape a component.

pub const max_combinations = 256

// From 2^53 on, JavaScript rounds whole numbers.
pub const max_whole = (1 << 53) - 1

pub type Value =
  | whole(Int)
  | string(Text)
  | flag(Bool)
  | other(truth: Bool?)  // such as null or 2.5, which are on no list

pub type Values = List<Value> where it.size > 0

// A flag's values are true and false, since only whether it's truthy matters.
pub data Prop { name: Text, values: Values, default: Value? }

// A value for each of a definition's props, in the order declared.
pub data Combination { values: List<Value> = [] }

pub fn Prop.is_flag(self) -> Bool { @values[0] is :flag(_) }

// Whether JavaScript may take the value for this one.
pub spec fn may_seem(value: Value, outcome: Bool) -> Bool {
  is_falsy = value is :whole(0) | :string("") | :flag(false) | :other(some(false))
  outcome != is_falsy or value is :other(none)
}

// Returns none if it isn't known whether the value is truthy.
pub fn Value.truth(self) -> Bool? {
  match self {
    :whole(number) => number != 0
    :string(text) => not text.is_empty()
    :flag(is_true) => is_true
    :other(truth) => truth
  }
}

// Writes the value as a declaration does.
pub fn Value.show(self) -> Text {
  match self {
    :whole(number) => "{number}"
    :string(text) => text
    :flag(is_true) => "{is_true}"
    :other(_) => "something else"
  }
}

pub fn Prop.show_values(self) -> Text { @values.map(value => value.show()).join(" | ") }
