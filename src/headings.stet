// Watches for skipped heading levels.
part proofs/headings

import ./explore { Watcher }
import ./markup { Component }
import ./pattern { Tag }
import ./problems { Fault, Inspector, passes }
import ./rendering { Piece, is_complete }
import ./rules { Rules }
import ./sights { sees }

// Level 0 is the start of a page.
pub type Level = Int where 0 <= it <= 6

pub table level_of(tag: Str) -> Level? {
  "h1" => 1
  "h2" => 2
  "h3" => 3
  "h4" => 4
  "h5" => 5
  "h6" => 6
  else => none
}

// The levels of a document's headings, in order.
pub spec fn levels_in(output: [Piece]) -> [Level] {
  some(:element(name, children)) = output.first() else return []
  later = levels_in(children) + levels_in(output[1..])
  if level_of(name.text) is some(level) { [level] + later } else { later }
}

pub spec fn skips_no_level(levels: [Level]) -> Bool {
  every at in 1..levels.size { levels[at] - levels[at - 1] <= 1 }
}

// The level of the last heading, or none if that isn't known.
pub data Headings { previous: Level? }

pub fn Headings.at_start_of(component: Component) -> Headings {
  Headings { previous: if component.is_page { 0 } else { none } }
}

pub Headings is Watcher {
  fn inside(self, _rules: Rules, tag: Tag) -> List<Headings> {
    [Headings { previous: level_of(tag) else @previous }]
  }

  fn after(self, _rules: Rules, _tag: Tag, inner: Headings) -> Headings { inner }

  fn after_unknown(self, _rules: Rules, _slot: Text) -> List<Headings> {
    [Headings { previous: none }]
  }
}

pub Headings is Inspector {
  fn fault_at(self, _rules: Rules, tag: Tag) -> Fault? {
    // A heading is refused exactly when some level lies between it and the one before.
    claim (result is not none)
      == (level_of(tag) is some(next)
        and @previous is some(last)
        and any between in 1..=6 { last < between < next })

    level = try level_of(tag)
    previous = try @previous
    if level > previous + 1 { :skipped_level(level, previous) } else { none }
  }

  fn fault_at_close(self, _rules: Rules) -> Fault? { none }
}
