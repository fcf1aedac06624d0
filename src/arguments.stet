// The values that a use gives to a component's props.
import ./conditions { Condition, may_be }
import ./props { Combination, Prop, Value }

// `own` is the position of a prop of the definition where the use is written.
pub type Argument =
  | literal(Value)
  | prop(own: Int)
  | sum(own: Int, Int)
  | condition(Condition)  // or anything else, as an unknown one

pub const unknown: Argument = :condition(:unknown)

pub data Given { attribute: Text, argument: Argument }

// `given` is in the order written, and leaves out the attributes that come before a spread.
pub data Arguments { given: List<Given> = [], has_spread: Bool = false }

// The last attribute that names the prop counts. One such as `bind:linked` may give it anything.
fn Arguments.argument_for(self, prop: Prop) -> read Argument? {
  for each in reverse @given {
    prefix = each.attribute.strip_suffix(prop.name) else continue
    if prefix.is_empty() { return each.argument }
    if prefix.ends_with(":") { return unknown }
  }

  none
}

// Whether a use can give these values, when its own definition's props have the values `own`.
pub spec fn may_give(
  arguments: Arguments,
  own: Combination,
  declared: [Prop],
  given: Combination,
) -> Bool {
  props.is_combination(declared, given)
    and every at, prop in declared { may_have(arguments, own, prop, given.values[at]) }
}

// No use is left with nothing to give, which would let its component and its fills pass.
pub proof fn some_values_are_given(arguments: Arguments, own: Combination, declared: List<Prop>) {
  claim any given: Combination { may_give(arguments, own, declared, given) }

  values = declared.map(prop => a_value_for(arguments, own, prop))
  prove may_give(arguments, own, declared, Combination { values })
}

spec fn a_value_for(arguments: Arguments, own: Combination, prop: Prop) -> Value {
  claim prop.values.has(result) and may_have(arguments, own, prop, result)

  prop.values.first_where(value => fits(arguments, own, prop, value)) else prop.values[0]
}

// If no value fits, the site is refused. Until then any will do, so the rest of it is still
// reached.
spec fn may_have(arguments: Arguments, own: Combination, prop: Prop, value: Value) -> Bool {
  fits(arguments, own, prop, value)
    or not any other in prop.values { fits(arguments, own, prop, other) }
}

spec fn fits(arguments: Arguments, own: Combination, prop: Prop, value: Value) -> Bool {
  argument = arguments.argument_for(prop) else return arguments.has_spread or prop.default == value

  :flag(outcome) = value else return may_equal(argument, own, value)
  if argument is :condition(condition) { return may_be(condition, own, outcome) }
  any real: Value {
    may_equal(argument, own, real) and props.may_seem(real, outcome)
  }
}

spec fn may_equal(argument: Argument, own: Combination, value: Value) -> Bool {
  match argument {
    :literal(literal) => value == literal
    :prop(at) => own.values.get(at) == value
    :sum(at, step) if own.values.get(at) is some(:whole(start)) =>
      value is :whole(sum) and sum == start + step
    :sum(_, _) => value is :other(none)
    :condition(_) => true
  }
}

// Returns the combinations that the use can give, in the order of the props' lists.
pub fn Arguments.combinations(self, own: Combination, declared: [Prop]) -> List<Combination> {
  claim every given: Combination { result.has(given) == may_give(self, own, declared, given) }

  props.product(declared.map(prop => @values_for(own, prop)))
}

fn Arguments.values_for(self, own: Combination, prop: Prop) -> List<Value> {
  claim every value: Value {
    result.has(value) == (prop.values.has(value) and may_have(self, own, prop, value))
  }

  if @value_for(own, prop) is some(value) and prop.values.has(value) {
    [value]
  } else {
    prop.values
  }
}

pub fn Arguments.omits(self, prop: Prop) -> Bool { not @has_spread and @argument_for(prop) is none }

// Returns none if the value is unknown. It may be off the prop's list.
pub fn Arguments.value_for(self, own: Combination, prop: Prop) -> Value? {
  argument = @argument_for(prop) else return if @has_spread { none } else { prop.default }
  value: Value = match argument {
    :literal(literal) => literal
    :prop(at) => own.values[at]
    :sum(at, step) => if own.values[at] is :whole(start) {
      :whole(start + step)
    } else {
      :other(none)
    }
    :condition(condition) if prop.is_flag() => :flag(try condition.decide(own))
    :condition(_) => return none
  }

  if prop.is_flag() { :flag(try value.truth()) } else { value }
}
