// Reads the length checks that guard a list.
import ./condition_parser { is_loose, is_token }
import ./expressions { Term, dotted_name }

// The lists that can't be empty, for each outcome of a condition.
pub data Guards { if_true: List<Text> = [], if_false: List<Text> = [] }

pub fn parse_condition(code: Str) -> Guards {
  // Most conditions needn't be split into terms at all.
  if not code.contains("length") { return Guards {} }
  terms = expressions.respaced_terms(code) else return Guards {}
  if tested_for_none(terms) is some(list) { return Guards { if_false: [list] } }
  Guards { if_true: tested_for_some(terms) }
}

// Finds each `tags.length` and `tags.length > 0` in a chain of `&&`.
fn tested_for_some(terms: [Term]) -> List<Text> {
  var lists = List<Text>()
  if terms.any(term => is_loose(term) or is_token(term, "||")) { return lists }
  for part in terms.split_where(term => is_token(term, "&&")) {
    if part is [:group("(", inside)] {
      lists += tested_for_some(inside)
    } else if measured_list(compared_with_zero(part, ">") else part) is some(list) {
      lists.push(list)
    }
  }

  lists
}

// Reads `!tags.length` or `tags.length === 0`.
fn tested_for_none(terms: [Term]) -> Text? {
  match terms {
    [:group("(", inside)] => tested_for_none(inside)
    [:token("!"), ..] => measured_list(terms[1..])
    // If there's no list, `tags?.length` is undefined, which isn't 0.
    _ if terms.any(term => is_token(term, "?")) => none
    else => measured_list(try compared_with_zero(terms, "==="))
  }
}

// Returns the left side.
fn compared_with_zero(terms: [Term], sign: Str) -> [Term]? {
  [:token(found), :token("0")] = terms.last_items(2) else return none
  if found == sign { terms[..terms.size - 2] } else { none }
}

fn measured_list(terms: [Term]) -> Text? { (try dotted_name(terms)).strip_suffix(".length") }
