// Components, as the parser leaves them.
import ./arguments { Arguments }
import ./conditions { Condition, may_be }
import ./pattern { Tag }
import ./props { Combination, Prop }
import ./source { Location }

pub type BlockId = index of Markup.blocks

pub const default_slot = "default"

// HTML's elements that have no closing tag.
pub const void_elements: List<Text> = [
  "area", "base", "br", "col", "embed", "hr", "img", "input", "link", "meta", "source", "track",
  "wbr",
]

pub data Markup { components: Map<Text, Component> = Map(), blocks: List<List<Node>> = [] }

pub data Component {
  name: Text,
  is_page: Bool,
  at: Location,
  props: List<Prop>,
  body: BlockId,
  slots: Set<Text>,
}

pub data Node { at: Location, kind: Kind }

pub type Kind =
  | element(tag: Tag, children: BlockId)  // Text is an element with no children.
  | choice(List<Branch>)                  // a condition, or whether a loop runs
  | repeat(label: Text, body: BlockId)    // once or more
  | slot(name: Text, fallback: BlockId)
  | call(component: Text, fills: Map<Text, BlockId>, arguments: Frozen<Arguments>)

// `label` says when the branch is taken, as in "{#if wide} is false". A loop that runs has
// its label on the :repeat inside.
pub data Branch { label: Text?, condition: Condition = :unknown, body: BlockId }

// The branch that's taken is the first whose condition is true.
pub spec fn may_take(branches: [Branch], at: Int, own: Combination) -> Bool {
  0 <= at < branches.size
    and may_be(branches[at].condition, own, true)
    and every earlier in 0..at { may_be(branches[earlier].condition, own, false) }
}

// Returns the positions of the branches that may be taken.
pub fn open_branches(branches: [Branch], own: Combination) -> List<Int> {
  // A branch is left out only when the props' values rule it out.
  claim every at: Int { result.has(at) == may_take(branches, at, own) }

  // No values can leave a choice with no way on, which would let all that follows it pass.
  claim if branches.last()?.condition is some(:unknown) { result.size > 0 }

  var open = List<Int>()
  for at, branch in branches {
    outcome = branch.condition.decide(own)
    if outcome != false { open.push(at) }
    if outcome == true { break }
  }

  open
}

pub fn Markup.add_block(edit self, take nodes: List<Node>) -> BlockId {
  @blocks.push(nodes)
  BlockId.at(@blocks, @blocks.size - 1)
}

pub spec fn Markup.nodes(self, block: BlockId) -> [Node] { @blocks.get(Int(block)) else [] }

pub fn Component.title(self) -> Text {
  if @is_page { "page {@name}" } else { "component {@name}" }
}

pub fn show_slot(name: Str) -> Text {
  if name == default_slot { "<slot>" } else { "<slot name=\"{name}\">" }
}

pub fn show_unfilled_slot(name: Str) -> Text { "{show_slot(name)} isn't filled" }
