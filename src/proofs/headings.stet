// Why output that passes this watcher skips no level.
part of headings

pub proof fn passing_is_enough(previous: Level, rules: Rules, output: [Piece]) {
  require is_complete(output), passes(Headings { previous }, rules, output)
  claim sees(Headings { previous }, rules, output, :end(Headings {
    previous: last_level(previous, output),
  }))

  claim skips_no_level([previous] + levels_in(output))

  if output.first() is some(:element(name, children)) {
    state = Headings { previous }
    inner = level_of(name.text) else previous
    last = last_level(inner, children)
    next = Headings { previous: last }
    problems.passing_an_element(state, rules, output, name.text, children, Headings {
      previous: inner,
    })

    passing_is_enough(inner, rules, children)
    problems.passing_the_rest(
      state,
      rules,
      output,
      name.text,
      children,
      Headings { previous: inner },
      next,
      next,
    )
    passing_is_enough(last, rules, output[1..])
  }
}

pub spec fn last_level(previous: Level, output: [Piece]) -> Level {
  levels_in(output).last() else previous
}
