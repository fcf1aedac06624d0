// Watches each element's children against its content rule.
part proofs/children

import ./automaton { accepts }
import ./explore { Watcher }
import ./pattern { Tag, joined, matches, mentions, text_tag }
import ./problems { Fault, Inspector, is_fine, passes }
import ./rendering { Piece, is_complete }
import ./rules { FreeOrders, Order, Rules }
import ./sights { sees, states_inside }

// What this watcher guarantees. `ruler` is the nearest ancestor that isn't transparent, if it has a
// pattern.
pub spec fn fit(rules: Rules, ruler: Tag?, output: [Piece]) -> Bool {
  every piece in output {
    piece is :element(name, _)
      and permits(rules, ruler, name.text)
      and has_its_children(rules, ruler, piece)
  }
}

pub spec fn permits(rules: Rules, ruler: Tag?, child: Tag) -> Bool {
  parent = ruler else return true
  rules.elements.get(parent)?.content is some(:ordered(order)) and mentions(order.pattern, child)
}

pub spec fn has_its_children(rules: Rules, ruler: Tag?, piece: Piece) -> Bool {
  :element(name, children) = piece else return false
  if name.text == text_tag { return true }
  rule = rules.elements.get(name.text) else return false
  match rule.content {
    :ordered(order) =>
      matches(order.pattern, joined(tags_of(children), false)) and fit(rules, name.text, children)
    :transparent(list) => fit(rules, ruler, children)
      and if list is some(tags) { are_listed(tags, children) }
    :anything => fit(rules, none, children)
  }
}

pub spec fn are_listed(list: Set<Tag>, output: [Piece]) -> Bool {
  every piece in output { piece is :element(name, _) and list.has(name.text) }
}

pub spec fn tags_of(output: [Piece]) -> [Tag] {
  claim result.size <= output.size
  claim every at, tag in result { output[at] is :element(name, _) and tag == name.text }

  some(:element(name, _)) = output.first() else return []
  [name.text] + tags_of(output[1..])
}

pub type Children =
  | unconstrained  // The parent is unknown, or permits anything.
  | ordered(parent: Tag, state: Int)
  // Any child that the parent permits may come next. This holds if its order is free and ignored,
  // inside a transparent element with no list, and wherever the order is lost: after an unknown
  // slot, or after a child that's already a fault.
  | unordered(parent: Tag)
  // The parent is transparent, and has a list. A child has to suit both that and the ruler.
  | listed(parent: Tag, ruler: Tag?)

pub fn Children.ruler(self) -> Tag? {
  match self {
    :unconstrained => none
    :ordered(parent, _) | :unordered(parent) => parent
    :listed(_, ruler) => ruler
  }
}

pub fn order_of(rules: Rules, parent: Tag) -> read Order {
  :ordered(order) = rules.elements[parent].content else panic("only a pattern gives an order")
  order
}

pub fn list_of(rules: Rules, parent: Tag) -> read Set<Tag> {
  :transparent(some(list)) = rules.elements[parent].content else panic("the parent has a list")
  list
}

// The state before the first child of an element that opens in this state.
pub fn Children.at_start_of(self, rules: Rules, tag: Tag, free_orders: FreeOrders) -> Children {
  if tag == text_tag { return :unconstrained }
  match rules.elements[tag].content {
    :ordered(order) if order.is_free and free_orders is :ignored => :unordered(tag)
    :ordered(_) => :ordered(tag, 0)
    :transparent(some(_)) => :listed(tag, @ruler())
    :transparent(none) => if @ruler() is some(ruler) { :unordered(ruler) } else { :unconstrained }
    :anything => :unconstrained
  }
}

pub Children is Watcher {
  fn inside(self, rules: Rules, tag: Tag) -> List<Children> {
    [@at_start_of(rules, tag, rules.free_orders_in_check)]
  }

  fn after(self, rules: Rules, tag: Tag, _inner: Children) -> Children {
    // No child, not even an illegal one, lets its later siblings off their parent's rule.
    claim result.ruler() == @ruler()

    :ordered(parent, state) = self else return self
    next =
      order_of(rules, parent).automaton.states[state].next.get(tag) else return :unordered(parent)
    :ordered(parent, next)
  }

  fn after_unknown(self, _rules: Rules, _slot: Text) -> List<Children> {
    // Nor does an unknown slot, though it leaves their order open.
    claim result is [next] and next.ruler() == @ruler() and next is not :ordered(_, _)

    [@without_order()]
  }
}

pub fn Children.without_order(self) -> Children {
  if self is :ordered(parent, _) { :unordered(parent) } else { self }
}

pub Children is Inspector {
  fn fault_at(self, rules: Rules, tag: Tag) -> Fault? {
    match self {
      :ordered(parent, _) | :unordered(parent) if not order_of(rules, parent).children.has(tag) =>
        :not_permitted(tag, parent)
      :ordered(parent, state)
        if not order_of(rules, parent).automaton.states[state].next.has(tag) =>
          :out_of_order(tag, parent)
      :listed(parent, _) if not list_of(rules, parent).has(tag) => :not_permitted(tag, parent)
      :listed(_, some(ruler)) if not order_of(rules, ruler).children.has(tag) =>
        :not_permitted(tag, ruler)
      else => none
    }
  }

  fn fault_at_close(self, rules: Rules) -> Fault? {
    :ordered(parent, state) = self else return none
    order = order_of(rules, parent).automaton
    if order.states[state].is_final { none } else { :missing(order.needed(state), parent) }
  }
}
