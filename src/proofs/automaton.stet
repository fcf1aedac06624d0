// Why an automaton accepts what its pattern matches.
part of automaton

// Whether the remaining children are acceptable. `numbered` gives the patterns their numbers.
spec fn Progress.allows(self, numbered: [Pattern], children: [Tag]) -> Bool {
  any number in @rests {
    numbered.get(number) is some(rest) and matches(rest, joined(children, @follows_text))
  }
}

spec fn names(numbers: [Int], patterns: [Pattern], numbered: [Pattern]) -> Bool {
  (every number in numbers {
    0 <= number < numbered.size and patterns.has(numbered[number])
  })
    and every each in patterns {
      any number in numbers { numbered.get(number) == each }
    }
}

spec fn knows_if_final(progress: Progress, numbered: [Pattern]) -> Bool {
  progress.is_final == progress.allows(numbered, [])
}

spec fn is_move(from: Progress, tag: Tag, to: Progress, numbered: [Pattern]) -> Bool {
  opaque
  (knows_if_final(to, numbered) or not knows_if_final(from, numbered)) and every others: [Tag] {
    to.allows(numbered, others) == from.allows(numbered, [tag] + others)
  }
}

proof fn derivatives_make_a_move(
  from: Progress,
  patterns: [Pattern],
  tag: Tag,
  to: Progress,
  rests: [Pattern],
  numbered: [Pattern],
) {
  require names(from.rests, patterns, numbered), names(to.rests, rests, numbered)
  require every others: [Tag] {
    matches_any(rests, others) == matches_any(patterns, [tag] + others)
  }

  require to.is_final == matches_any(rests, []), to.follows_text == (tag == text_tag)
  require not (from.follows_text and to.follows_text)
  claim is_move(from, tag, to, numbered)
}

spec fn has_moves(
  next: Map<Tag, Int>,
  from: Progress,
  found: [Progress],
  numbered: [Pattern],
) -> Bool {
  every tag, target in next {
    0 <= target < found.size and is_move(from, tag, found[target], numbered)
  }
}

// Each state stands for the progress that has its number.
spec fn stand_for(states: [State], found: [Progress], tags: Set<Tag>, numbered: [Pattern]) -> Bool {
  states.size <= found.size and every number, state in states {
    state.is_final == found[number].is_final
      and has_moves(state.next, found[number], found, numbered)
      and every tag in tags { state.next.has(tag) }
  }
}

proof fn states_follow_progress(
  states: [State],
  found: [Progress],
  tags: Set<Tag>,
  numbered: [Pattern],
  from: Int,
  children: [Tag],
) {
  require stand_for(states, found, tags, numbered), states.size == found.size
  require 0 <= from < found.size, knows_if_final(found[from], numbered)
  decreases children.size
  claim if accepts(states, from, children) { found[from].allows(numbered, children) }
  claim if found[from].allows(numbered, children) and every tag in children { tags.has(tag) } {
    accepts(states, from, children)
  }

  if children.size > 0 and states[from].next.get(children[0]) is some(target) {
    states_follow_progress(states, found, tags, numbered, target, children[1..])
  }
}

// No state that has no distance is final, or leads to one that has a distance.
spec fn marks_dead_ends(distances: [Int?], states: [State]) -> Bool {
  distances.size == states.size and every number, state in states {
    if distances[number] is none {
      not state.is_final and every _, target in state.next { not has_distance(distances, target) }
    }
  }
}

spec fn has_distance(distances: [Int?], number: Int) -> Bool {
  0 <= number < distances.size and distances[number] is not none
}

spec fn is_queued(queue: [(Int, Int)], number: Int) -> Bool {
  any entry in queue { entry.0 == number }
}

spec fn is_pruned(pruned: State, state: State, distances: [Int?]) -> Bool {
  pruned.is_final == state.is_final and every tag: Tag {
    if state.next.get(tag) is some(target) and has_distance(distances, target) {
      pruned.next.get(tag) == target
    } else {
      not pruned.next.has(tag)
    }
  }
}

proof fn pruning_changes_nothing(
  pruned: [State],
  states: [State],
  distances: [Int?],
  from: Int,
  children: [Tag],
) {
  require marks_dead_ends(distances, states), pruned.size == states.size
  require every number, state in states { is_pruned(pruned[number], state, distances) }
  decreases children.size
  claim if accepts(states, from, children) { has_distance(distances, from) }
  claim accepts(pruned, from, children) == accepts(states, from, children)

  if children.size > 0
      and 0 <= from < states.size
      and states[from].next.get(children[0]) is some(target) {
    pruning_changes_nothing(pruned, states, distances, target, children[1..])
  }
}

// `merged` is `state`, with each target replaced by its class.
spec fn is_renumbered(merged: State, state: State, classes: [Int]) -> Bool {
  merged.is_final == state.is_final
    and every tag: Tag { merged.next.get(tag) == class_after(state, tag, classes) }
}

spec fn class_after(state: State, tag: Tag, classes: [Int]) -> Int? {
  if state.next.get(tag) is some(target) { classes.get(target) } else { none }
}

spec fn look_alike(one: State, other: State, classes: [Int]) -> Bool {
  one.is_final == other.is_final and every tag: Tag {
    class_after(one, tag, classes) == class_after(other, tag, classes)
  }
}

spec fn is_signature(signature: Signature, state: State, classes: [Int]) -> Bool {
  signature.is_final == state.is_final
    and (every move in signature.moves { class_after(state, move.0, classes) == move.1 })
    and every tag, _ in state.next {
      any move in signature.moves { move.0 == tag }
    }
}

spec fn class_count(classes: [Int]) -> Int {
  last = classes.last() else return 0
  max(class_count(classes[..classes.size - 1]), last + 1)
}

spec fn counts_up(classes: [Int]) -> Bool {
  every number, class in classes { 0 <= class <= class_count(classes[..number]) }
}

// States only share a refined class if they look alike by the earlier classes.
spec fn refines(refined: [Int], classes: [Int], states: [State]) -> Bool {
  refined.size == states.size and counts_up(refined) and every one in 0..states.size {
    every other in 0..states.size {
      if refined[one] == refined[other] { look_alike(states[one], states[other], classes) }
    }
  }
}

proof fn merging_changes_nothing(
  merged: [State],
  states: [State],
  classes: [Int],
  from: Int,
  children: [Tag],
) {
  require classes.size == states.size, 0 <= from < states.size
  require every number, state in states {
    0 <= classes[number] < merged.size and is_renumbered(merged[classes[number]], state, classes)
  }

  decreases children.size
  claim accepts(merged, classes[from], children) == accepts(states, from, children)

  if children.size > 0
      and states[from].next.get(children[0]) is some(target)
      and 0 <= target < states.size {
    merging_changes_nothing(merged, states, classes, target, children[1..])
  }
}
