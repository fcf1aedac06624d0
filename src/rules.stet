// The rules for which children and descendants each element permits.
import ./automaton { Automaton, accepts }
import ./pattern { Pattern, Tag, joined, matches, mentions }
import ./source { Location }

// A content pattern, in the forms that the check uses.
pub type Order {
  pub readonly pattern: ProofOnly<Pattern>,
  pub readonly automaton: Automaton,
  pub readonly children: Set<Tag>,
  // Whether those may come in any number and order, as they may in most elements.
  pub readonly is_free: Bool,
}
  claim every tags: [Tag] {
    accepts(@automaton.states, 0, tags) == matches(@pattern, joined(tags, false))
  }
  claim every tag: Tag { @children.has(tag) == mentions(@pattern, tag) }
  claim if @is_free {
    @automaton.states is [only]
      and only.is_final
      and every tag in @children { only.next.get(tag) == 0 }
  }

pub fn Order.of(content: Pattern) -> Order {
  claim result.pattern == content

  (reader, children) = (Automaton.of(content), content.tags())
  is_free =
    reader.states is [only] and only.is_final and children.all(tag => only.next.get(tag) == 0)
  Order { pattern: proof_only(content), automaton: reader, children, is_free }
}

pub type Content =
  | ordered(Order)
  // Whatever its parent permits, in any order. If there's a list, each child has to be on that too.
  | transparent(list: Set<Tag>?)
  | anything

pub data Rule {
  content: Content,
  forbidden_descendants: Set<Tag> = Set(),
  // If this is given, every other descendant is forbidden too.
  only_descendants: Set<Tag>? = none,
  at: Location,
  // The rule as its author wrote it, from after the colon.
  text: Text,
}

// Whether a watcher follows the order of a parent's children even where that order is free.
// Ignoring it saves a state for each such parent, and states multiply the work in a recursion.
// Either way gives the same verdict, but they find renderings in a different order. That decides
// which trace a problem gets, and the order of the problems at one place.
pub type FreeOrders = followed | ignored

pub type Rules {
  pub readonly elements: Map<Tag, Rule>,
  pub readonly groups: Map<Text, Set<Tag>>,
  pub readonly free_orders_in_check: FreeOrders,
}

pub fn Rules.new(take elements: Map<Tag, Rule>, take groups: Map<Text, Set<Tag>>) -> Rules {
  // Ignoring them under all rules would change the reports that people get today. So the check does
  // it only where it has to make up for the states that a transparent element's list adds.
  has_list = elements.any((_, rule) => rule.content is :transparent(some(_)))
  Rules { elements, groups, free_orders_in_check: if has_list { :ignored } else { :followed } }
}

pub fn Rule.limits_descendants(self) -> Bool {
  not @forbidden_descendants.is_empty() or @only_descendants is not none
}

pub fn Rule.forbids(self, descendant: Tag) -> Bool {
  @forbidden_descendants.has(descendant)
    or (@only_descendants is some(permitted) and not permitted.has(descendant))
}
