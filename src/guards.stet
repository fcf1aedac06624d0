// Which lists are known not to be empty, at one place in a definition.

// What a condition or a loop around that place says about a name.
pub type Fact = nonempty(list: Text) | rebound(name: Text)

// `facts` has the outermost first.
pub fn is_guarded(facts: [Fact], list: Str) -> Bool {
  root = root_of(list)
  for fact in reverse facts {
    match fact {
      :nonempty(guarded) => if guarded == list { return true }
      :rebound(name) => if name == root { return false }
    }
  }

  false
}

fn root_of(list: Str) -> Str { list.cut('.').0 }
