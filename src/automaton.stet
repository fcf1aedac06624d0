// Deterministic automata that read an element's children one at a time.
import graph
import ./interning { intern }
import ./pattern { Pattern, Tag, text_tag }

pub data State { is_final: Bool, next: Map<Tag, Int> }

// Reading starts at state 0. No two states accept the same sequences, and every move leads to a
// state from which a final one can be reached.
pub type Automaton { pub readonly states: List<State> }

// Builds the automaton for a content rule. Adjacent pieces of text count as one, as they do in a
// browser. Otherwise, wrapping half of a sentence in a component would add a child.
pub fn Automaton.of(content: Pattern) -> Automaton {
  tags = content.tags()
  var numbered = Set.of([content])
  start = Progress { rests: [0], is_final: content.allows_empty(), follows_text: false }
  reachable_from(
    start,
    progress => progress.is_final,
    progress => tags.map(tag => (copy tag, progress.after(tag, edit numbered))),
  )
}

// `rests` are the numbers of the patterns that the remaining children may match.
data Progress { rests: List<Int>, is_final: Bool, follows_text: Bool }

fn Progress.after(self, tag: Tag, edit numbered: Set<Pattern>) -> Progress {
  if @follows_text and tag == text_tag { return self }
  rests = @rests.flat_map(number => numbered.key_at(number).after(tag))
  Progress {
    rests: Set.of(rests.map(rest => intern(edit numbered, rest))).keys().sorted(),
    is_final: rests.any(rest => rest.allows_empty()),
    follows_text: tag == text_tag,
  }
}

// Builds the smallest automaton that accepts what `states` do, starting from the first.
fn Automaton.minimal(take states: List<State>) -> Automaton {
  distances = distances_to_end(states)
  for edit state in states {
    state.next.retain((_, target) => distances[target] is not none)
  }

  classes = equivalence_classes(states)
  var merged = List<State>()
  for number, state in states {
    if classes[number] < merged.size { continue }
    next = Map.of_pairs(state.next.map((tag, target) => (copy tag, classes[target])))
    merged.push(State { is_final: state.is_final, next })
  }

  Automaton { states: merged }
}

pub fn Automaton.any_order(tags: Set<Tag>) -> Automaton {
  Automaton {
    states: [State { is_final: true, next: Map.of_pairs(tags.map(tag => (copy tag, 0))) }],
  }
}

// Accepts the sequences that lead from `start` to a state that passes `is_end`.
pub fn Automaton.between(self, start: Int, is_end: fn(Int) -> Bool) -> Automaton {
  reachable_from(
    start,
    is_end,
    state => @states[state].next.map((tag, target) => (copy tag, target)),
  )
}

pub fn Automaton.intersection(self, other: Automaton) -> Automaton {
  reachable_from<(Int, Int)>(
    (0, 0),
    ((mine, theirs)) => @states[mine].is_final and other.states[theirs].is_final,
    ((mine, theirs)) => @states[mine].next.filter_map((tag, target) => {
      other.states[theirs].next.get(tag).map(their_target => (copy tag, (target, their_target)))
    }),
  )
}

// Builds an automaton whose states are any values that `moves` leads to.
fn reachable_from<S: Key + Copy + Owned>(
  start: S,
  is_final: fn(S) -> Bool,
  moves: fn(S) -> List<(Tag, S)>,
) -> Automaton {
  var found = Set.of([start]), states = List<State>()
  while states.size < found.size {
    state = copy found.key_at(states.size)
    next = Map.of(moves(state), ((tag, target)) => (copy tag, intern(edit found, target)))
    states.push(State { is_final: is_final(state), next })
  }

  Automaton.minimal(states)
}

// Returns the children that begin a shortest way from `state` to a final one.
pub fn Automaton.needed(self, state: Int) -> List<Tag> {
  distances = distances_to_end(@states)
  distance = distances[state] else return []
  @states[state].next.filter((_, target) => distances[target] == distance - 1).keys()
}

// Returns the fewest children that lead from each state to a final one.
fn distances_to_end(states: [State]) -> List<Int?> {
  sources = graph.Graph.of(states, (edges, state) => edges.add_all(state.next.values())).reversed()
  var distances: List<Int?> = states.map(_ => none)
  var queue = Deque<(Int, Int)>()
  for number, state in states {
    if state.is_final { queue.push_back((number, 0)) }
  }

  while queue.pop_front() is some((number, distance)) {
    if distances[number] is not none { continue }
    distances[number] = distance
    for source in sources.successors(number) { queue.push_back((source, distance + 1)) }
  }

  distances
}

// Gives states the same number if they accept the same sequences, counting up from 0 in order of
// first appearance. This is Moore's algorithm.
fn equivalence_classes(states: [State]) -> List<Int> {
  var classes = List.filled(states.size, 0)
  loop {
    var signatures = Set<(Bool, List<(Tag, Int)>)>()
    refined = states.map(state => {
      moves = state.next.map((tag, target) => (copy tag, classes[target]))
      intern(edit signatures, (state.is_final, moves.sorted()))
    })

    if refined == classes { return classes }
    classes = refined
  }
}
