// Deterministic automata that read an element's children one at a time.
part proofs/automaton

import ./interning { intern }
import ./pattern { Pattern, Tag, after_any, joined, matches, matches_any, text_tag }

pub data State { is_final: Bool, next: Map<Tag, Int> }

// Reading starts at state 0. No two states accept the same sequences, and every move leads to a
// state from which a final one can be reached.
pub type Automaton { pub readonly states: List<State> }

// What an automaton means.
pub spec fn accepts(states: [State], from: Int, children: [Tag]) -> Bool {
  decreases children.size

  state = states.get(from) else return false
  first = children.first() else return state.is_final
  state.next.get(first) is some(next) and accepts(states, next, children[1..])
}

// Builds the automaton for a content rule. Adjacent pieces of text count as one, as they do in a
// browser. Otherwise, wrapping half of a sentence in a component would add a child.
pub fn Automaton.of(content: Pattern) -> Automaton {
  claim every children: [Tag] {
    accepts(result.states, 0, children) == matches(content, joined(children, false))
  }

  tags = content.tags()
  var numbered = Set.of([content])
  start = Progress { rests: [0], is_final: content.allows_empty(), follows_text: false }
  var found = Set.of([copy start]), states = List<State>()
  while states.size < found.size {
    invariant numbered.keys().first() == content and found.keys().first() == start

    // This is stated for every later numbering, so that it stays true as patterns are added.
    invariant every later: [Pattern] {
      if numbered.keys().is_prefix_of(later) { stand_for(states, found.keys(), tags, later) }
    }

    progress = copy found.key_at(states.size)
    next = progress.moves(tags, edit found, edit numbered)
    states.push(State { is_final: progress.is_final, next })
  }

  prove every children: [Tag] {
    accepts(states, 0, children) == matches(content, joined(children, false))
  } by {
    states_follow_progress(states, found.keys(), tags, numbered.keys(), 0, children)
    if matches(content, joined(children, false)) {
      prove every index, tag in joined(children, false) { tags.has(tag) } by {
        pattern.matched_is_mentioned(content, joined(children, false), index)
      }

      prove every tag in children { tags.has(tag) } by {
        pattern.joining_loses_no_tag(children, false, tag)
      }
    }
  }

  Automaton.minimal(states)
}

// `rests` are the numbers of the patterns that the remaining children may match.
data Progress { rests: List<Int>, is_final: Bool, follows_text: Bool }

fn Progress.moves(
  self,
  tags: Set<Tag>,
  edit found: Set<Progress>,
  edit numbered: Set<Pattern>,
) -> Map<Tag, Int> {
  claim (old found).keys().is_prefix_of(found.keys())
  claim (old numbered).keys().is_prefix_of(numbered.keys())
  claim every tag in tags { result.has(tag) }
  claim every later: [Pattern] {
    if numbered.keys().is_prefix_of(later) { has_moves(result, self, found.keys(), later) }
  }

  var next = Map<Tag, Int>()
  for tag in tags { next[tag] = intern(edit found, @after(tag, edit numbered)) }
  next
}

fn Progress.after(self, tag: Tag, edit numbered: Set<Pattern>) -> Progress {
  claim (old numbered).keys().is_prefix_of(numbered.keys())
  claim every later: [Pattern] {
    if numbered.keys().is_prefix_of(later) { is_move(self, tag, result, later) }
  }

  if @follows_text and tag == text_tag { return self }
  patterns = @rests.map(number => copy numbered.key_at(number))
  rests = after_any(patterns, tag)
  next = Progress {
    rests: numbers_of(rests, edit numbered),
    is_final: rests.any(rest => rest.allows_empty()),
    follows_text: tag == text_tag,
  }

  prove every later: [Pattern] {
    if numbered.keys().is_prefix_of(later) { is_move(self, tag, next, later) }
  } by {
    derivatives_make_a_move(self, patterns, tag, next, rests, later)
  }

  next
}

fn numbers_of(patterns: [Pattern], edit numbered: Set<Pattern>) -> List<Int> {
  claim (old numbered).keys().is_prefix_of(numbered.keys())
  claim names(result, patterns, numbered.keys())

  var numbers = List<Int>()
  for done, each in patterns {
    invariant (old numbered).keys().is_prefix_of(numbered.keys()) and numbers.size == done
    invariant every at, number in numbers { numbered.keys().get(number) == patterns[at] }

    numbers.push(intern(edit numbered, each))
  }

  Set.of(numbers).keys().sorted()
}

// Builds the smallest automaton that accepts what `states` do, starting from the first.
fn Automaton.minimal(states: [State]) -> Automaton {
  claim every children: [Tag] {
    accepts(result.states, 0, children) == accepts(states, 0, children)
  }

  Automaton { states: merge_equivalent(without_dead_ends(states)) }
}

fn without_dead_ends(states: [State]) -> List<State> {
  claim every children: [Tag] { accepts(result, 0, children) == accepts(states, 0, children) }

  distances = distances_to_end(states)
  pruned = states.map(state => state.without_dead_ends(distances))
  prove every children: [Tag] { accepts(pruned, 0, children) == accepts(states, 0, children) } by {
    pruning_changes_nothing(pruned, states, distances, 0, children)
  }

  pruned
}

fn State.without_dead_ends(self, distances: [Int?]) -> State {
  claim is_pruned(result, self, distances)

  State { ..self, next: @next.filter((_, target) => distances[target] is not none) }
}

fn merge_equivalent(states: [State]) -> List<State> {
  claim every children: [Tag] { accepts(result, 0, children) == accepts(states, 0, children) }

  classes = equivalence_classes(states)
  var merged = List<State>()
  for number, state in states {
    invariant every other in 0..states.size {
      if classes[other] < merged.size {
        is_renumbered(merged[classes[other]], states[other], classes)
      }
    }

    invariant merged.size == class_count(classes[..number])

    if classes[number] >= merged.size { merged.push(state.renumbered(classes)) }
  }

  prove every children: [Tag] { accepts(merged, 0, children) == accepts(states, 0, children) } by {
    if states.size > 0 {
      merging_changes_nothing(merged, states, classes, 0, children)
    }
  }

  merged
}

fn State.renumbered(self, classes: [Int]) -> State {
  claim is_renumbered(result, self, classes)

  var next = Map<Tag, Int>()
  for tag, target in @next { next[tag] = classes[target] }
  State { is_final: @is_final, next }
}

pub fn Automaton.any_order(tags: Set<Tag>) -> Automaton {
  Automaton {
    states: [State { is_final: true, next: Map.of_pairs(tags.map(tag => (copy tag, 0))) }],
  }
}

// Accepts the sequences that lead from `start` to a state that passes `is_end`.
pub fn Automaton.between(self, start: Int, is_end: fn(Int) -> Bool) -> Automaton {
  reachable_from(
    start,
    is_end,
    state => @states[state].next.map((tag, target) => (copy tag, target)),
  )
}

pub fn Automaton.intersection(self, other: Automaton) -> Automaton {
  reachable_from<(Int, Int)>(
    (0, 0),
    ((mine, theirs)) => @states[mine].is_final and other.states[theirs].is_final,
    ((mine, theirs)) => @states[mine].next.filter_map((tag, target) => {
      other.states[theirs].next.get(tag).map(their_target => (copy tag, (target, their_target)))
    }),
  )
}

// Builds an automaton whose states are any values that `moves` leads to.
fn reachable_from<S: Key + Copy + Owned>(
  start: S,
  is_final: fn(S) -> Bool,
  moves: fn(S) -> List<(Tag, S)>,
) -> Automaton {
  var found = Set.of([start]), states = List<State>()
  while states.size < found.size {
    state = copy found.key_at(states.size)
    next = Map.of(moves(state), ((tag, target)) => (copy tag, intern(edit found, target)))
    states.push(State { is_final: is_final(state), next })
  }

  Automaton.minimal(states)
}

// Returns the children that begin a shortest way from `state` to a final one.
pub fn Automaton.needed(self, state: Int) -> List<Tag> {
  distances = distances_to_end(@states)
  distance = distances[state] else return []
  @states[state].next.filter((_, target) => distances[target] == distance - 1).keys()
}

// Returns the fewest children that lead from each state to a final one.
fn distances_to_end(states: [State]) -> List<Int?> {
  claim marks_dead_ends(result, states)

  sources = sources_of(states)
  var distances: List<Int?> = states.map(_ => none)
  var queue = Deque<(Int, Int)>()
  for number, state in states {
    invariant every earlier in 0..number {
      if states[earlier].is_final { is_queued(queue.items(), earlier) }
    }

    if state.is_final { queue.push_back((number, 0)) }
  }

  while queue.pop_front() is some((number, distance)) {
    invariant every each, state in states {
      if state.is_final {
        has_distance(distances, each) or is_queued(queue.items(), each)
      }
    }

    invariant every each in 0..states.size {
      if has_distance(distances, each) {
        every source in sources[each] {
          has_distance(distances, source) or is_queued(queue.items(), source)
        }
      }
    }

    if distances[number] is not none { continue }
    distances[number] = distance
    spec waiting = queue.items()
    for done, source in sources[number] {
      invariant waiting.is_prefix_of(queue.items())
      invariant every earlier in 0..done { is_queued(queue.items(), sources[number][earlier]) }

      queue.push_back((source, distance + 1))
    }
  }

  distances
}

// Returns the states that have a move to each state.
fn sources_of(states: [State]) -> List<List<Int>> {
  claim result.size == states.size
  claim every number, state in states {
    every _, target in state.next { 0 <= target < result.size and result[target].has(number) }
  }

  var sources = List.filled(states.size, List<Int>())
  for number, state in states {
    for _, target in state.next { sources[target].push(number) }
  }

  sources
}

// Gives states the same number if they accept the same sequences, counting up from 0 in order of
// first appearance. This is Moore's algorithm.
fn equivalence_classes(states: [State]) -> List<Int> {
  claim refines(result, result, states)

  var classes = List.filled(states.size, 0)
  loop {
    refined = refine(classes, states)
    if refined == classes { return refined }
    classes = refined
  }
}

fn refine(classes: [Int], states: [State]) -> List<Int> {
  claim refines(result, classes, states)

  var signatures = Set<Signature>(), refined = List<Int>()
  for number, state in states {
    invariant refined.size == number and counts_up(refined)
    invariant signatures.size == class_count(refined)
    invariant every earlier, class in refined {
      0 <= class < signatures.size
        and is_signature(signatures.keys()[class], states[earlier], classes)
    }

    refined.push(intern(edit signatures, state.signature(classes)))
  }

  refined
}

data Signature { is_final: Bool, moves: List<(Tag, Int)> }

fn State.signature(self, classes: [Int]) -> Signature {
  claim is_signature(result, self, classes)

  moves = @next.map((tag, target) => (copy tag, classes[target]))
  Signature { is_final: @is_final, moves: moves.sorted() }
}
