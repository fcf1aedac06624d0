// The props that shape a component.

pub const max_combinations = 256

// From 2^53 on, JavaScript rounds whole numbers.
pub const max_whole = (1 << 53) - 1

pub type Value = whole(Int) | string(Text) | flag(Bool)

pub type Values = List<Value> where it.size > 0

// A flag's values are true and false, since only whether it's truthy matters.
pub data Prop { name: Text, values: Values, default: Value? }

// Writes the value as a declaration does.
pub fn Value.show(self) -> Text {
  match self {
    :whole(number) => "{number}"
    :string(text) => text
    :flag(is_true) => "{is_true}"
  }
}

pub fn Prop.show_values(self) -> Text { @values.map(value => value.show()).join(" | ") }
