// The rules for which children and descendants each element permits.
import ./automaton { Automaton, accepts }
import ./pattern { Pattern, Tag, joined, matches, mentions }
import ./source { Location }

// A content pattern, in the forms that the check uses.
pub type Order {
  pub readonly pattern: ProofOnly<Pattern>,
  pub readonly automaton: Automaton,
  pub readonly children: Set<Tag>,
  // Whether those may come in any number and order, as they may in most elements.
  pub readonly is_free: Bool,
}
  claim every tags: [Tag] {
    accepts(@automaton.states, 0, tags) == matches(@pattern, joined(tags, false))
  }
  claim every tag: Tag { @children.has(tag) == mentions(@pattern, tag) }
  claim if @is_free {
    @automaton.states is [only]
      and only.is_final
      and every tag in @children { only.next.get(tag) == 0 }
  }

pub fn Order.of(content: Pattern) -> Order {
  claim result.pattern == content

  (reader, children) = (Automaton.of(content), content.tags())
  is_free =
    reader.states is [only] and only.is_final and children.all(tag => only.next.get(tag) == 0)
  Order { pattern: proof_only(content), automaton: reader, children, is_free }
}

pub type Content =
  | ordered(Order)
  // Whatever its parent permits, in any order. If there's a list, each child has to be on that too.
  | transparent(list: Set<Tag>?)
  | anything

pub data Rule {
  content: Content,
  forbidden_descendants: Set<Tag> = Set(),
  // If this is given, every other descendant is forbidden too.
  only_descendants: Set<Tag>? = none,
  at: Location,
  // The rule as its author wrote it, from after the colon.
  text: Text,
}

pub data Rules {
  elements: Map<Tag, Rule> = Map(),
  groups: Map<Text, Set<Tag>> = Map(),
  has_lists: Bool = false,  // whether any transparent element has one
}

pub fn Rule.limits_descendants(self) -> Bool {
  not @forbidden_descendants.is_empty() or @only_descendants is not none
}

pub fn Rule.forbids(self, descendant: Tag) -> Bool {
  @forbidden_descendants.has(descendant)
    or (@only_descendants is some(permitted) and not permitted.has(descendant))
}
