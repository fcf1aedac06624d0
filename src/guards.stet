// Which lists are known not to be empty, at one place in a definition.

// What a condition or a loop around that place says about a name.
pub type Fact = nonempty(list: Text) | rebound(name: Text)

// Whether the list has a guard, with no loop inside it that gives its name a new meaning. `facts`
// has the outermost first.
pub spec fn has_guard(facts: [Fact], list: Str) -> Bool {
  any at in 0..facts.size {
    facts[at] is :nonempty(guarded) and guarded == list and every later in at + 1..facts.size {
      if facts[later] is :rebound(name) { name != root_of(list) }
    }
  }
}

pub fn is_guarded(facts: [Fact], list: Str) -> Bool {
  claim result == has_guard(facts, list)

  root = root_of(list)
  for fact in reverse facts {
    match fact {
      :nonempty(guarded) => if guarded == list { return true }
      :rebound(name) => if name == root { return false }
    }
  }

  false
}

fn root_of(list: Str) -> Str { list.cut('.').0 }
