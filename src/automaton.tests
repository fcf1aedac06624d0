import random
import ./pattern { optional }

const alphabet: List<Tag> = ["a", "b", "#text"]

fn Automaton.accepts(self, children: [Tag]) -> Bool {
  var state = 0
  for child in children { state = @states[state].next.get(child) else return false }
  @states[state].is_final
}

// A slow matcher, which tries every way to split the children.
fn fits(content: Pattern, children: [Tag]) -> Bool {
  match content {
    :empty => children.is_empty()
    :one_of(tags) => children is [only] and tags.has(only)
    :either(left, right) => fits(left, children) or fits(right, children)
    :then(first, second) => fits_split(first, second, children, 0)
    :repeated(item) => fits(item, children) or fits_split(item, content, children, 1)
  }
}

fn fits_split(first: Pattern, second: Pattern, children: [Tag], earliest: Int) -> Bool {
  for at in earliest..=children.size {
    if fits(first, children[..at]) and fits(second, children[at..]) { return true }
  }

  false
}

fn random_pattern(edit rng: random.Rng, depth: Int) -> Pattern {
  match if depth == 0 { 0 } else { rng.below(6) } {
    0 => :one_of(rng.sample(alphabet, rng.between(1, 2)))
    1 => optional(random_pattern(edit rng, depth - 1))
    2 => :repeated(random_pattern(edit rng, depth - 1))
    3 => :either(random_pattern(edit rng, depth - 1), random_pattern(edit rng, depth - 1))
    else => :then(random_pattern(edit rng, depth - 1), random_pattern(edit rng, depth - 1))
  }
}

test "an automaton accepts what a slow matcher does" (seed: u32) {
  var rng = random.new(seed)
  content = random_pattern(edit rng, 4)
  automaton = Automaton.of(content)
  for _ in 0..40 {
    children = List.filled_by(rng.below(6), _ => copy alphabet[rng.below(3)])
    var joined = List<Tag>()
    for child in children {
      if child != "#text" or joined.last() != "#text" { joined.push(child) }
    }

    expect automaton.accepts(children) == fits(content, joined)
  }
}

test "states that accept the same sequences are merged" {
  expect Automaton.of(optional(:repeated(:one_of(alphabet)))).states.size == 1
}

test "only the children on a shortest way to the end are needed" {
  figure = Automaton.of(:then(optional(:one_of(["p"])), :one_of(["img", "video"])))
  expect figure.needed(0) == ["img", "video"]
  expect figure.needed(figure.states[0].next["img"]).is_empty()
}
