// Why output that passes this watcher has no forbidden descendant.
part of descendants

pub proof fn passing_is_enough(state: Descendants, rules: Rules, output: [Piece]) {
  require is_complete(output), passes(state, rules, output)
  claim sees(state, rules, output, :end(state))
  claim if state.ancestor is some(tag) and rules.elements.get(tag) is some(rule) {
    suits(rule, output)
  }

  claim if state.ancestor is none { has_none_forbidden(rules, output) }

  if output.first() is some(:element(name, children)) {
    problems.passing_an_element(state, rules, output, name.text, children, state)
    passing_is_enough(state, rules, children)

    // The same ancestor is still watched after this element.
    problems.passing_the_rest(state, rules, output, name.text, children, state, state, state)
    passing_is_enough(state, rules, output[1..])
    if state.ancestor is none and rules.elements.get(name.text) is some(rule) {
      if rule.limits_descendants() {
        watching = Descendants { ancestor: name.text }

        // Its children are also read with this element as the one that's watched.
        problems.passing_an_element(state, rules, output, name.text, children, watching)
        passing_is_enough(watching, rules, children)
      } else {
        anything_suits(rule, children)
      }
    }
  }
}

proof fn anything_suits(rule: Rule, output: [Piece]) {
  require not rule.limits_descendants()
  claim suits(rule, output)

  if output.first() is some(:element(_, children)) { anything_suits(rule, children) }
  if output.size > 0 { anything_suits(rule, output[1..]) }
}
