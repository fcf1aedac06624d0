// What a watcher sees as it reads one rendering. Only claims use this.
part proofs/sights

import ./arguments { may_give }
import ./explore { Watcher }
import ./markup { BlockId, Kind, Markup, Node, may_take }
import ./pattern { Tag }
import ./rendering { Name, Piece, Rendering, Use, goes_on, renders, renders_one }
import ./rules { Rules }

pub type Sight<W> =
  | opening(W, Tag)  // An element opens in this state.
  | closing(W)       // An element's children end in this state.
  | end(W)           // The whole output ends in this state.

pub spec fn sees<W: Watcher>(state: W, rules: Rules, output: [Piece], sight: Sight<W>) -> Bool {
  claim if result and sight is :end(_) { not rendering.is_cut_short(output) }

  first = output.first() else return sight == :end(state)
  (sight is not :end(_) and sees_in(state, rules, first, sight)) or any next: W {
    sees_in(state, rules, first, :end(next)) and sees(next, rules, output[1..], sight)
  }
}

pub spec fn sees_in<W: Watcher>(state: W, rules: Rules, piece: Piece, sight: Sight<W>) -> Bool {
  match piece {
    :element(Name { text: tag }, children) => sight == :opening(state, tag)
      or any inner in states_inside(state, rules, tag) {
        match sight {
          :opening(_, _) => sees(inner, rules, children, sight)
          :closing(last) =>
            sees(inner, rules, children, sight) or sees(inner, rules, children, :end(last))
          :end(next) => any last: W {
            sees(inner, rules, children, :end(last))
              and state_after(state, rules, tag, last) == next
          }
        }
      }
    :unknown(Name { text: slot }, fallback) => if sight is :end(next) {
      states_after_unknown(state, rules, slot).has(next)
    } else {
      state_before_fallback(state, slot) is some(inner) and sees(inner, rules, fallback, sight)
    }
    :unfinished => false
  }
}

// These are the watcher's own moves. One that would panic leads nowhere.

pub spec fn states_inside<W: Watcher>(state: W, rules: Rules, tag: Tag) -> [W] {
  if state.inside(rules, tag) returns next { return next }
  []
}

pub spec fn state_after<W: Watcher>(state: W, rules: Rules, tag: Tag, inner: W) -> W? {
  if state.after(rules, tag, inner) returns next { return next }
  none
}

pub spec fn states_after_unknown<W: Watcher>(state: W, rules: Rules, slot: Text) -> [W] {
  if state.after_unknown(rules, slot) returns next { return next }
  []
}

pub spec fn state_before_fallback<W: Watcher>(state: W, slot: Text) -> W? {
  if state.before_unknown_fallback(slot) returns next { return next }
  none
}
