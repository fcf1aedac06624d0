// Says what a Shape means, for tests.
import ./shape { Shape }

pub fn is_described(described: Shape, tags: [Text]) -> Bool {
  ends(described, tags, Set.of([0])).has(tags.size)
}

// Returns the positions at which a match can end, if it begins at one of `starts`.
fn ends(described: Shape, tags: [Text], starts: Set<Int>) -> Set<Int> {
  var found = Set<Int>()
  match described {
    :names(names) => for start in starts {
      if tags.get(start) is some(tag) and names.has(tag) { found.add(start + 1) }

      // Text runs on through the text next to it.
      var end = start
      while tags.get(end) == "#text" { end += 1 }
      if names.has("#text") and tags.get(end - 1) == "#text" { found.add(end) }
    }
    :sequence(parts) => {
      found = starts
      for part in parts { found = ends(part, tags, found) }
    }
    :choice(options) => for option in options { found.add_all(ends(option, tags, starts)) }
    :optional(item) => found = ends(item, tags, starts).union(starts)
    :repeated(item) => loop {
      more = ends(item, tags, found.union(starts))
      if more == found { break }
      found = more
    }
  }

  found
}
