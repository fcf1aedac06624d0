// Watches each element's children against its content rule.
import ./automaton { Automaton }
import ./explore { Watcher }
import ./pattern { Tag, text_tag }
import ./problems { Fault, Inspector }
import ./rules { Rules }

pub type Children =
  | unconstrained  // The parent is unknown, or permits anything.
  | ordered(parent: Tag, state: Int)
  // Any child that the parent permits may come next. This holds inside a transparent element, and
  // wherever the order is lost: after an unknown slot, or after a child that's already a fault.
  | unordered(parent: Tag)

pub fn order_of(rules: Rules, parent: Tag) -> read Automaton {
  :ordered(order) = rules.elements[parent].content else panic("only a pattern gives an order")
  order
}

pub Children is Watcher {
  fn inside(self, rules: Rules, tag: Tag) -> List<Children> {
    if tag == text_tag { return [:unconstrained] }
    match rules.elements[tag].content {
      :ordered(_) => [:ordered(tag, 0)]
      :transparent => [@without_order()]
      :anything => [:unconstrained]
    }
  }

  fn after(self, rules: Rules, tag: Tag, _inner: Children) -> Children {
    :ordered(parent, state) = self else return self
    next = order_of(rules, parent).states[state].next.get(tag) else return :unordered(parent)
    :ordered(parent, next)
  }

  fn after_unknown(self, _rules: Rules, _slot: Text) -> List<Children> { [@without_order()] }
}

pub fn Children.without_order(self) -> Children {
  if self is :ordered(parent, _) { :unordered(parent) } else { self }
}

pub Children is Inspector {
  fn fault_at(self, rules: Rules, tag: Tag) -> Fault? {
    match self {
      :ordered(parent, _) | :unordered(parent) if not rules.elements[parent].children.has(tag) =>
        :not_permitted(tag, parent)
      :ordered(parent, state) if not order_of(rules, parent).states[state].next.has(tag) =>
        :out_of_order(tag, parent)
      else => none
    }
  }

  fn fault_at_close(self, rules: Rules) -> Fault? {
    :ordered(parent, state) = self else return none
    order = order_of(rules, parent)
    if order.states[state].is_final { none } else { :missing(order.needed(state), parent) }
  }
}
