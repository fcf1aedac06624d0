// Why output that passes this watcher has the children that its rules ask for.
part of children

pub proof fn passing_is_enough(state: Children, rules: Rules, output: [Piece]) {
  require is_complete(output), passes(state, rules, output)
  claim sees(state, rules, output, :end(state.after_all(rules, output)))
  claim fit(rules, state.ruler(), output)
  claim if state is :listed(parent, _)
      and rules.elements.get(parent)?.content is some(:transparent(some(list))) {
    are_listed(list, output)
  }

  claim if state is :unordered(parent)
      and rules.elements.get(parent)?.content is some(:ordered(order))
      and order.is_free {
    accepts(order.automaton.states, 0, tags_of(output))
  }

  claim if state is :ordered(parent, from)
      and rules.elements.get(parent)?.content is some(:ordered(order))
      and is_fine(:closing(state.after_all(rules, output)), rules) {
    accepts(order.automaton.states, from, tags_of(output))
  }

  if output.first() is some(:element(name, children)) {
    prove sees(state, rules, output, :opening(state, name.text))
    inner = states_inside(state, rules, name.text)[0]
    last = inner.after_all(rules, children)
    next = state.after_one(rules, name.text)
    problems.passing_an_element(state, rules, output, name.text, children, inner)
    passing_is_enough(inner, rules, children)
    problems.passing_the_rest(state, rules, output, name.text, children, inner, last, next)
    passing_is_enough(next, rules, output[1..])
    prove has_its_children(rules, state.ruler(), output[0])
  }
}

pub spec fn Children.after_one(self, rules: Rules, tag: Tag) -> Children {
  :ordered(parent, from) = self else return self
  some(:ordered(order)) = rules.elements.get(parent)?.content else return self
  :ordered(parent, order.automaton.states.get(from)?.next.get(tag) else from)
}

pub spec fn Children.after_all(self, rules: Rules, output: [Piece]) -> Children {
  some(:element(name, _)) = output.first() else return self
  @after_one(rules, name.text).after_all(rules, output[1..])
}
