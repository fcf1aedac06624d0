// The props that shape a component.

pub const max_combinations = 256

// From 2^53 on, JavaScript rounds whole numbers.
pub const max_whole = (1 << 53) - 1

pub type Value =
  | whole(Int)
  | string(Text)
  | flag(Bool)
  | other(truth: Bool?)  // such as null or 2.5, which are on no list

// A list has no flags on it.
pub type Values = List<Value>
  where it.size > 0 and every value in it { (value is :flag(_)) == (it[0] is :flag(_)) }

// A flag's values are true and false, since only whether it's truthy matters.
pub data Prop { name: Text, values: Values, default: Value? }

// A value for each of a definition's props, in the order declared.
pub data Combination { values: List<Value> = [] }

pub spec fn is_combination(declared: [Prop], combination: Combination) -> Bool {
  combination.values.size == declared.size
    and every at, prop in declared { prop.values.has(combination.values[at]) }
}

pub fn combinations(declared: [Prop]) -> List<Combination> {
  claim every each: Combination { result.has(each) == is_combination(declared, each) }

  product(declared.map(prop => copy prop.values[..]))
}

// Returns each way to choose one value from every list. The last list changes fastest.
pub fn product(lists: [List<Value>]) -> List<Combination> {
  claim every choice: Combination { result.has(choice) == is_chosen(lists, choice.values) }

  var chosen: List<Combination> = [Combination {}]
  for done, list in lists {
    // It has every way to choose from the lists so far.
    invariant every choice: Combination {
      chosen.has(choice) == is_chosen(lists[..done], choice.values)
    }

    chosen = extended(chosen, list)
  }

  chosen
}

fn extended(starts: [Combination], list: [Value]) -> List<Combination> {
  claim every choice: Combination {
    result.has(choice)
      == (choice.values.last() is some(last)
        and list.has(last)
        and starts.has(choice.without_last()))
  }

  starts.flat_map(start => list.map(value => Combination { values: start.values + [value] }))
}

spec fn Combination.without_last(self) -> Combination {
  Combination { values: @values[..max(@values.size - 1, 0)] }
}

pub spec fn is_chosen(lists: [List<Value>], values: [Value]) -> Bool {
  values.size == lists.size and every at, list in lists { list.has(values[at]) }
}

pub fn Prop.is_flag(self) -> Bool { @values[0] is :flag(_) }

// Whether JavaScript may take the value for this one.
pub spec fn may_seem(value: Value, outcome: Bool) -> Bool {
  is_falsy = value is :whole(0) | :string("") | :flag(false) | :other(some(false))
  outcome != is_falsy or value is :other(none)
}

// Returns none if it isn't known whether the value is truthy.
pub fn Value.truth(self) -> Bool? {
  match self {
    :whole(number) => number != 0
    :string(text) => not text.is_empty()
    :flag(is_true) => is_true
    :other(truth) => truth
  }
}

// Writes the value as a declaration does.
pub fn Value.show(self) -> Text {
  match self {
    :whole(number) => "{number}"
    :string(text) => text
    :flag(is_true) => "{is_true}"
    :other(_) => "something else"
  }
}

// Tells the string "3" from the number.
pub fn Value.describe(self) -> Text {
  if self is :string(text) { "the string \"{text}\"" } else { @show() }
}

pub fn Prop.show_values(self) -> Text { @values.map(value => value.show()).join(" | ") }

// Returns a clause such as " when open is true", which is empty if there are no props.
pub fn show_when(declared: [Prop], combination: Combination) -> Text {
  if declared.is_empty() { return "" }
  each =
    List.filled_by(declared.size, at => "{declared[at].name} is {combination.values[at].show()}")
  " when {each.join(" and ")}"
}
