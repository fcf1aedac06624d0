// Makes up length checks and loops, and says which lists may be empty. It uses none of the
// checker's code.
import random { Rng }
import ./random_props { Test }

// The lists are `xs` and `a.xs`. Each case is one that the data may be in.
data Case { has_xs: Bool, has_a_xs: Bool }

const every_case: List<Case> = [
  Case { has_xs: false, has_a_xs: false },
  Case { has_xs: false, has_a_xs: true },
  Case { has_xs: true, has_a_xs: false },
  Case { has_xs: true, has_a_xs: true },
]

// The cases that can reach one place in a definition. Guards needn't agree, so a check rules out
// only cases in which its list is empty.
pub data Lists { cases: List<Case> = every_case }

fn Case.has_items(self, list: Str) -> Bool {
  if list == "xs" { @has_xs } else { @has_a_xs }
}

fn draw_list(edit rng: Rng) -> Text { ["xs", "xs", "a.xs", "a?.xs"][rng.below(4)] }

// `test` is what props can tell of the condition.
pub data Check { text: Text, test: Test, if_true: Lists?, if_false: Lists? }

// With no lists, it draws nothing and returns the test as it is.
pub fn draw_check(edit rng: Rng, lists: Lists?, test: Test) -> Check {
  plain = Check { text: test.written(), test, if_true: lists, if_false: lists }
  before = lists else return plain
  list = draw_list(edit rng)
  with_items = Lists { cases: before.cases.filter(case => case.has_items(list)) }
  has_some = "{list}.length{["", " > 0"][rng.below(2)]}"
  alone = Check { ..plain, test: :unknown }
  match rng.below(7) {
    0 | 1 => Check { ..alone, text: has_some, if_true: with_items }
    2 => Check {
      ..plain,
      text: "{test.written(2)} && {has_some}",
      test: :both(test, :unknown),
      if_true: with_items,
    }
    3 => Check { ..plain, text: "{has_some} || {test.written(1)}", test: :either(:unknown, test) }
    4 => Check { ..alone, text: "!{list}.length", if_false: with_items }
    5 => Check {
      ..alone,
      text: "{list}.length === 0",
      if_false: if list.has('?') { before } else { with_items },
    }
    else => plain
  }
}

pub data Loop { text: Text, may_be_empty: Bool, inside: Lists }

pub fn Lists.draw_loop(self, edit rng: Rng) -> Loop {
  (list, item) = (draw_list(edit rng), ["", "x (a.id + xs.id)", "xs", "a"][rng.below(4)])

  // A name that's bound again may hold anything.
  cases = every_case.filter(inner => @cases.any(outer => {
    (item == "xs" or inner.has_xs == outer.has_xs)
      and (item == "a" or inner.has_a_xs == outer.has_a_xs)
  }))

  Loop {
    text: if item.is_empty() { copy list } else { "{list} as {item}" },
    may_be_empty: @cases.any(case => not case.has_items(list)),
    inside: Lists { cases },
  }
}
