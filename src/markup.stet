// Components, as the parser leaves them.
import ./pattern { Tag }
import ./props { Prop }
import ./source { Location }

pub type BlockId = index of Markup.blocks

pub const default_slot = "default"

pub data Markup { components: Map<Text, Component> = Map(), blocks: List<List<Node>> = [] }

pub data Component {
  name: Text,
  is_page: Bool,
  at: Location,
  props: List<Prop>,
  body: BlockId,
  slots: Set<Text>,
}

pub data Node { at: Location, kind: Kind }

pub type Kind =
  | element(tag: Tag, children: BlockId)  // Text is an element with no children.
  | choice(List<Branch>)                  // a condition, or whether a loop runs
  | repeat(label: Text, body: BlockId)    // once or more
  | slot(name: Text, fallback: BlockId)
  | call(component: Text, fills: Map<Text, BlockId>)

// `label` says when the branch is taken, as in "{#if wide} is false". A loop that runs has
// its label on the :repeat inside.
pub data Branch { label: Text?, body: BlockId }

pub fn Markup.add_block(edit self, take nodes: List<Node>) -> BlockId {
  @blocks.push(nodes)
  BlockId.at(@blocks, @blocks.size - 1)
}

pub spec fn Markup.nodes(self, block: BlockId) -> [Node] { @blocks.get(Int(block)) else [] }

pub fn Component.title(self) -> Text {
  if @is_page { "page {@name}" } else { "component {@name}" }
}

pub fn show_slot(name: Str) -> Text {
  if name == default_slot { "<slot>" } else { "<slot name=\"{name}\">" }
}

pub fn show_unfilled_slot(name: Str) -> Text { "{show_slot(name)} isn't filled" }
