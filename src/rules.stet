// The rules for which children and descendants each element permits.
import ./automaton { Automaton }
import ./pattern { Tag }
import ./source { Location }

pub type Content =
  | ordered(Automaton)
  | transparent  // whatever its parent permits, in any order
  | anything

pub data Rule {
  content: Content,
  // The children that an ordered content mentions.
  children: Set<Tag> = Set(),
  forbidden_descendants: Set<Tag> = Set(),
  // If this is given, every other descendant is forbidden too.
  only_descendants: Set<Tag>? = none,
  at: Location,
  // The rule as its author wrote it, from after the colon.
  text: Text,
}

pub data Rules { elements: Map<Tag, Rule> = Map(), groups: Map<Text, Set<Tag>> = Map() }

pub fn Rule.limits_descendants(self) -> Bool {
  not @forbidden_descendants.is_empty() or @only_descendants is not none
}

pub fn Rule.forbids(self, descendant: Tag) -> Bool {
  @forbidden_descendants.has(descendant)
    or (@only_descendants is some(permitted) and not permitted.has(descendant))
}
