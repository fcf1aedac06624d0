// Reads the tag that declares a prop.
import ./props { Prop, Value, Values, max_whole }
import ./source { InputError, Location }
import ./tokens { Attribute, OpenTag }

pub fn parse(tag: OpenTag, name: Text, at: Location) -> Prop {
  for attribute in tag.attributes { refuse_unknown(attribute, at) }
  default = tag.attribute("default")
  list = tag.attribute("values") else return flag(name, default else "false", at)
  if list.has('{') {
    fail InputError { at, message: "`values` has to be a fixed list" }
  }

  var distinct = Set<Value>()
  for word in list.words() {
    if word.has(',') or word is "true" | "false" {
      advice = "use spaces between values, or a flag for true and false"
      fail InputError { at, message: "`{word}` can't be listed: {advice}" }
    }

    distinct.add(listed_value(word, at))
  }

  if distinct.is_empty() {
    fail InputError { at, message: "the prop {name} has an empty list" }
  }

  values: Values = distinct.keys()
  word = default else return Prop { name, values, default: none }
  value = listed_value(word, at)
  if not values.has(value) { fail stray_default(name, at) }
  Prop { name, values, default: value }
}

// It may be a misspelled list or default, and without that the wrong branches would be checked.
fn refuse_unknown(attribute: Attribute, at: Location) {
  written: Text = match attribute {
    :bare(name) | :quoted(name, _) | :unquoted(name, _) => name
    :braced(_) => `{…}`
  }

  if written is "name" | "values" | "default" or attribute.is_comment() { return }
  message = "<prop> takes only `name`, `values` and `default`, and not `{written}`"
  fail InputError { at, message }
}

fn flag(name: Text, default: Str, at: Location) -> Prop {
  if default is not ("true" | "false") { fail stray_default(name, at) }
  Prop { name, values: [:flag(true), :flag(false)], default: :flag(default == "true") }
}

fn stray_default(name: Str, at: Location) -> InputError {
  InputError { at, message: "the default of {name} isn't one of its values" }
}

fn listed_value(word: Str, at: Location) -> Value {
  digits = word.trim_prefix("-")
  if digits.is_empty() or not digits.bytes.all(byte => byte.is_digit()) { return :string(word) }
  if word.to_int() is some(number) and -max_whole <= number <= max_whole { return :whole(number) }
  fail InputError { at, message: "JavaScript can't hold {word} exactly, so it can't be checked" }
}
