// Reads a printed `emits` back as markup, so that a test can compare it with what it describes.
import scan
import ./explore { Watcher }
import ./markup_parser
import ./pattern { Tag, text_tag }
import ./rules { Rules }

const name_chars = ascii_set_where(c => c is 'a'..='z' | 'A'..='Z' | '0'..='9' | '#')

// The content of a slot becomes an element with that slot's name if it's in `filled`, or else
// nothing.
pub fn as_markup(emits: Str, filled: [Text]) -> Text {
  var input = scan.new(emits)
  text = choice(edit input, filled)
  expect input.is_at_end()
  text
}

fn choice(edit input: scan.Scanner, filled: [Text]) -> Text {
  var first = counted(edit input, filled)
  while input.eat(" ") {
    if input.eat("| ") {
      return "\{#if x}{first}\{:else}{choice(edit input, filled)}\{/if}"
    }

    first += counted(edit input, filled)
  }

  first
}

fn counted(edit input: scan.Scanner, filled: [Text]) -> Text {
  once = item(edit input, filled)
  if input.eat("?") { return "\{#if x}{once}\{/if}" }
  if input.eat("*") { return "\{#each xs}{once}\{/each}" }
  if input.eat("+") { "\{#each+ xs}{once}\{/each}" } else { once }
}

fn item(edit input: scan.Scanner, filled: [Text]) -> Text {
  if input.eat("(") {
    inner = choice(edit input, filled)
    input.expect_token(")")
    return inner
  }

  if input.eat("[") {
    slot: Text = input.eat_while(name_chars)
    input.expect_token("]")
    return if filled.has(slot) { "<{slot}/>" } else { "" }
  }

  name: Text = input.eat_while(name_chars)
  match name {
    "empty" => ""
    "#text" => "\{words}"
    else => "<{name} \{...x}>{fills(edit input, filled)}</{name}>"
  }
}

fn fills(edit input: scan.Scanner, filled: [Text]) -> Text {
  var text = ""
  if not input.eat("(") { return text }
  while not input.eat(")") {
    _ = input.eat(", ")
    slot: Text = input.eat_while(name_chars)
    expect input.eat(": ")
    text.add("<fill slot={slot}>{choice(edit input, filled)}</fill>")
  }

  text
}

// The sequences that begin with the `size` top-level elements that have been read.
data Candidates { sequences: List<List<Tag>> = [], size: Int = 0 }

Candidates is Watcher {
  fn inside(self, _rules: Rules, _tag: Tag) -> List<Candidates> { [Candidates {}] }
  fn after_unknown(self, _rules: Rules, _slot: Text) -> List<Candidates> { [] }

  fn after(self, _rules: Rules, tag: Tag, _inner: Candidates) -> Candidates {
    if tag == text_tag and @sequences.any(each => each.get(@size - 1) == tag) { return self }
    sequences = @sequences.filter(each => each.get(@size) == tag)
    if sequences.is_empty() { Candidates {} } else { Candidates { sequences, size: @size + 1 } }
  }
}

// Returns those of the sequences that `body` can emit, once adjacent text is joined.
pub fn possible(definitions: Str, body: Str, sequences: Set<List<Tag>>) -> Set<List<Tag>> {
  parsed = markup_parser.parse("f", "{definitions}<page name=Probe>{body}</page>")
  no_rules = Rules(Map(), Map())
  found = explore.explore(no_rules, parsed, :unknown, component => {
    if component.name == "Probe" {
      Candidates { sequences: sequences.keys() }
    } else {
      Candidates {}
    }
  })

  Set.of(found.chart.root_ends()["Probe"].flat_map(end => {
    left = found.state_at(end)
    left.sequences.filter(each => each.size == left.size)
  }))
}
