// Reads a loop's directive, such as the `tags as tag, i (tag.id)` of an {#each}.
//
// A name that the loop binds hides a guarded list or a prop of that name. The two are treated
// differently on purpose:
// - A hidden guard ends in silence, and ending one needlessly gives a false alarm. So
//   `bound_names` is as exact as it can be, and a key such as `(tags.id)` binds nothing.
// - A hidden prop is refused, and the author can rename it. So `refusal` errs on the safe side, and
//   any mention of a prop after an `as` is enough, even in a key.
import ./condition_parser { is_token }
import ./expressions { Term, dotted_name, is_in_name }
import ./props { Prop }

pub type Loop {
  pub readonly code: Text,
  // Whether it's unsure how JavaScript would split the code. Then `terms` is just its words.
  is_in_doubt: Bool,
  terms: List<Term>,
  has_as: Bool,
  list_end: Size,  // at the `as`, or else at the comma before an index, or else at the end
} where list_end <= terms.size

const joining_signs = ascii_set(".,|&?:")

pub fn parse(code: Str) -> Loop {
  exact = expressions.respaced_terms(code)
  is_in_doubt = exact is none

  // In doubt, a dotted name is kept as one word, so that `story.in` has no `in`.
  terms = exact else words_in(code.replace(".", "_")).map(word => Term.token(word))
  keyword = find_as(terms)
  list_end = keyword else terms.find(:token(",")) else terms.size
  Loop { code, is_in_doubt, terms, has_as: keyword is not none, list_end }
}

// Returns none if the loop is over anything but a name.
pub fn Loop.list(self) -> Text? {
  if @is_in_doubt { none } else { looped_list(@terms[..@list_end]) }
}

// The names that may have a new meaning in the loop's body.
pub fn Loop.bound_names(self) -> List<Text> {
  if @is_in_doubt { words_in(@code) } else { @declared_names() }
}

// Says why the loop can't be checked, in a component with these props.
pub fn Loop.refusal(self, own: [Prop]) -> Text? {
  if @prop_after_as(own) is some(name) {
    return "{name} is a prop, so it can't be named after this loop's `as`"
  }

  if @has_as { return none }
  if foreign_word_in(@terms) is some(word) {
    return "a loop with `{word}` and no `as` can't be checked: write `list as item`"
  }

  indexes = @declared_names()
  prop = try own.first_where(each => indexes.has(each.name))
  "{prop.name} is a prop, so it can't be this loop's index"
}

// This is stricter than `parse` in three ways. It splits the code as it's written, as a condition
// on a prop is, so unusual white space leaves it in doubt. If it's in doubt, even a part of a word
// counts. And any `as` counts, unless it comes first, as the name of the list.
// It misses a name or an `as` that has U+FEFF beside it, which README.md lists as a limit.
fn Loop.prop_after_as(self, own: [Prop]) -> Text? {
  suspect = try own.first_where(prop => @code.contains(prop.name))
  written = expressions.terms(@code) else return suspect.name
  rest = written.last_items(max(written.size - 1, 0))
  after_as = rest[(try rest.find(:token("as"))) + 1..]
  own.first_where(prop => after_as.any(term => term.has_name(prop.name)))?.name
}

fn Loop.declared_names(self) -> List<Text> {
  if @list_end == @terms.size { [] } else { bound_by(@terms[@list_end + 1..]) }
}

// Only an `as` that follows a value is the keyword. A list or an index may itself be named `as`.
fn find_as(terms: [Term]) -> Int? {
  for at in 1..terms.size {
    if is_token(terms[at], "as") and follows_value(terms, at) { return at }
  }

  none
}

fn follows_value(terms: [Term], at: Int) -> Bool {
  match terms[at - 1] {
    :token("const" | "let" | "var") => follows(terms, at - 1, ".")
    :token("of" | "in") => at == 1 or follows(terms, at - 1, joining_signs)
    else => not follows(terms, at, joining_signs)
  }
}

// Other languages bind a name by `of` or `in`. It would be taken for a prop or a guarded list.
fn foreign_word_in(terms: [Term]) -> Text? {
  for at, term in terms {
    match term {
      :group(_, inside) => if foreign_word_in(inside) is some(word) { return word }
      :token(token) => {
        word = token.cut('.').0
        if word is "of" | "in" and not follows(terms, at, ".") { return word }
      }
    }
  }

  none
}

fn follows(terms: [Term], at: Int, signs: AsciiSet) -> Bool {
  terms.get(at - 1) is some(:token(before)) and signs.has(before[before.size - 1])
}

fn looped_list(terms: [Term]) -> Text? {
  if terms is [:group("(", inside)] { looped_list(inside) } else { dotted_name(terms) }
}

// Reads patterns that have commas between them.
fn bound_by(terms: [Term], is_object: Bool = false) -> List<Text> {
  var names = List<Text>()
  for entry in terms.split_where(term => is_token(term, ",")) {
    end = entry.find(:token("=")) else entry.size
    start = if is_object and entry[..end].find(:token(":")) is some(colon) { colon + 1 } else { 0 }
    for at, term in entry[start..end] {
      match term {
        :token(token) => names += words_in(token)
        :group("(", _) if at > 0 => {}  // the loop's key
        :group(bracket, inside) => names += bound_by(inside, is_object: bracket == "\{")
      }
    }
  }

  names
}

fn words_in(code: Str) -> List<Text> {
  var spaced = ""
  for character in code.chars {
    spaced.push_char(if is_in_name(character) { character } else { ' ' })
  }

  spaced.words().map(word => "{word}")
}
