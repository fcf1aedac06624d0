// Finds the clues to any heading that a branch, a fallback or a fill could have, if every condition
// could go either way. The chart can't say, since it has nothing that a prop rules out. clues.stet
// says what a clue is.
import ./chart { Chart, Context }
import ./clues { Clue }
import ./headings { level_of }
import ./markup { BlockId, Markup }

type ScopeId = distinct Int

// A block, in the uses of its component that fill these slots. They're none if they're unknown.
data Scope { block: BlockId, filled_slots: List<Text>? }

data Caller { scope: ScopeId, fills: Map<Text, ScopeId> }

data Links {
  clues: Set<Clue> = Set(),
  outer: ScopeId? = none,      // the scope around this one, if that can render it
  callers: List<Caller> = [],  // if this is a component's body
}

pub type PossibleHeadings {
  markup: read Markup,
  scopes: Map<Scope, Links> = Map(),
  pending: List<(ScopeId, Clue)> = [],
}

// It runs from queues, so recursion ends and depth costs no stack.
pub fn PossibleHeadings.new(chart: Chart) -> PossibleHeadings {
  var found = PossibleHeadings { markup: chart.markup }
  for context, _ in chart.contexts { _ = found.add(context.body, context.filled_slots) }
  var done = 0
  while done < found.scopes.size {
    found.scan(ScopeId(done))
    done += 1
  }

  while found.pending.pop() is some((id, clue)) { found.spread(id, clue) }
  found
}

// The block is a branch, a fill or a filled slot's fallback, in this context's component.
pub fn PossibleHeadings.of(self, block: BlockId, context: Context) -> read Set<Clue> {
  @scopes[Scope { block, filled_slots: context.filled_slots }].clues
}

fn PossibleHeadings.links(self, id: ScopeId) -> edit Links { @scopes.value_at(Int(id)) }

fn PossibleHeadings.add(edit self, block: BlockId, filled_slots: List<Text>?) -> ScopeId {
  ScopeId(@scopes.position_or_insert(Scope { block, filled_slots }, Links {}))
}

fn PossibleHeadings.scan(edit self, id: ScopeId) {
  Scope { block, filled_slots } = copy @scopes.key_at(Int(id))
  markup = @markup
  var blocks: List<BlockId> = [block]
  while blocks.pop() is some(next) {
    for node in markup.blocks[next] {
      match node.kind {
        :element(tag, children) => {
          if level_of(tag) is not none { @pending.push((id, :heading)) }
          blocks.push(children)
        }
        :repeat(_, body) => blocks.push(body)
        :choice(branches) => for branch in branches { @nest(@add(branch.body, filled_slots), id) }
        :slot(name, fallback) if filled_slots?.has(name) == true => {
          @pending.push((id, :fill(name)))
          _ = @add(fallback, filled_slots)
        }
        :slot(_, fallback) => {
          // Content that's unknown may be a heading.
          if filled_slots is none { @pending.push((id, :heading)) }
          blocks.push(fallback)
        }
        :call(name, fills, _) => {
          var caller = Caller { scope: id, fills: Map() }
          for slot, fill in fills { caller.fills[slot] = @add(fill, filled_slots) }
          callee = @add(markup.components[name].body, fills.keys().sorted())
          @links(callee).callers.push(caller)
        }
      }
    }
  }
}

fn PossibleHeadings.nest(edit self, inner: ScopeId, outer: ScopeId) {
  @links(inner).outer = outer
  @pending += @links(inner).clues.map(clue => (outer, copy clue))
}

fn PossibleHeadings.spread(edit self, id: ScopeId, clue: Clue) {
  if not @links(id).clues.add(clue) { return }
  if @links(id).outer is some(outer) { @pending.push((outer, clue)) }
  for caller in copy @links(id).callers {
    if clue is :fill(slot) {
      @nest(caller.fills[slot], caller.scope)
    } else {
      @pending.push((caller.scope, clue))
    }
  }
}
