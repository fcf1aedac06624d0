// Deterministic automata that read an element's children one at a time.
import graph
import ./interning { intern }
import ./pattern { Pattern, Tag, text_tag }

pub data State { is_final: Bool, next: Map<Tag, Int> }

// Reading starts at state 0. No two states accept the same sequences, and every move leads to a
// state from which a final one can be reached.
pub type Automaton { pub readonly states: List<State> }

// Builds the automaton for a content rule. Adjacent pieces of text count as one, as they do in a
// browser. Otherwise, wrapping half of a sentence in a component would add a child.
pub fn Automaton.of(content: Pattern) -> Automaton {
  // A state is the patterns that the rest may match, by their numbers, and whether it follows text.
  var numbered = Set.of([content])
  var found = Set<(List<Int>, Bool)>()
  found.put(([0], false))
  tags = content.tags()

  var states = List<State>()
  while states.size < found.size {
    (numbers, follows_text) = copy found.key_at(states.size)
    patterns = numbers.map(number => copy numbered.key_at(number))
    var next = Map<Tag, Int>()
    for tag in tags {
      if follows_text and tag == text_tag {
        next[tag] = states.size
        continue
      }

      rests = patterns.flat_map(each => each.after(tag)).map(rest => intern(edit numbered, rest))
      next[tag] = intern(edit found, (Set.of(rests).keys().sorted(), tag == text_tag))
    }

    states.push(State { is_final: patterns.any(each => each.allows_empty()), next })
  }

  Automaton.minimal(states)
}

// Builds the smallest automaton that accepts what `states` do, starting from the first.
pub fn Automaton.minimal(take states: List<State>) -> Automaton {
  distances = distances_to_end(states)
  for edit state in states {
    state.next.retain((_, target) => distances[target] is not none)
  }

  classes = equivalence_classes(states)
  var merged = List<State>()
  for number, state in states {
    if classes[number] < merged.size { continue }
    next = Map.of_pairs(state.next.map((tag, target) => (copy tag, classes[target])))
    merged.push(State { is_final: state.is_final, next })
  }

  Automaton { states: merged }
}

// Returns the children that begin a shortest way from `state` to a final one.
pub fn Automaton.needed(self, state: Int) -> List<Tag> {
  distances = distances_to_end(@states)
  distance = distances[state] else return []
  @states[state].next.filter((_, target) => distances[target] == distance - 1).keys()
}

// Returns the fewest children that lead from each state to a final one.
fn distances_to_end(states: [State]) -> List<Int?> {
  sources = graph.Graph.of(states, (edges, state) => edges.add_all(state.next.values())).reversed()
  var distances: List<Int?> = states.map(_ => none)
  var queue = Deque<(Int, Int)>()
  for number, state in states {
    if state.is_final { queue.push_back((number, 0)) }
  }

  while queue.pop_front() is some((number, distance)) {
    if distances[number] is not none { continue }
    distances[number] = distance
    for source in sources.successors(number) { queue.push_back((source, distance + 1)) }
  }

  distances
}

// Gives states the same number if they accept the same sequences, counting up from 0 in order of
// first appearance. This is Moore's algorithm.
fn equivalence_classes(states: [State]) -> List<Int> {
  var classes = List.filled(states.size, 0)
  loop {
    var signatures = Set<(Bool, List<(Tag, Int)>)>()
    refined = states.map(state => {
      moves = state.next.map((tag, target) => (copy tag, classes[target]))
      intern(edit signatures, (state.is_final, moves.sorted()))
    })

    if refined == classes { return classes }
    classes = refined
  }
}
