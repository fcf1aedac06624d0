// Infers which sequences of elements each slot accepts, from where it is among its parent's
// children.
import ./automaton { Automaton }
import ./chart { PointId }
import ./children { Children, list_of, order_of }
import ./explore { Exploration, Watcher }
import ./pattern { Tag }
import ./project { Project }
import ./rules { Rules }
import ./problems

// Supposes that a slot's content takes its parent's automaton from `entry` to `exit`.
data Guess { slot: Text, parent: Tag, entry: Int, exit: Int }

// Watches children as the check does, but tries every guess at the first unknown slot among them. A
// guess is ruled out if the children after it can break the order.
data Probe { children: Children, guess: Guess? = none }

Probe is Watcher {
  fn inside(self, rules: Rules, tag: Tag) -> List<Probe> {
    // Guesses multiply the states of every component that a slot is passed through, so none is made
    // in a parent that takes its children in any order, as most do.
    [Probe { children: @children.at_start_of(rules, tag, free_orders: :ignored) }]
  }

  fn after(self, rules: Rules, tag: Tag, inner: Probe) -> Probe {
    Probe { ..self, children: @children.after(rules, tag, inner.children) }
  }

  fn after_unknown(self, rules: Rules, slot: Text) -> List<Probe> {
    :ordered(parent, entry) = @certain() else return [Probe { children: @certain() }]
    List.filled_by(order_of(rules, parent).automaton.states.size, exit => Probe {
      children: :ordered(parent, exit),
      guess: Guess { slot, parent, entry, exit },
    })
  }

  // A fallback may never render, so it can't rule out a guess.
  fn before_unknown_fallback(take self, _slot: Text) -> Probe { Probe { children: @certain() } }
}

fn Probe.certain(self) -> Children {
  if @guess is none { @children } else { @children.without_order() }
}

type Fact = placed(slot: Text, Children) | ruled_out(Guess)

// Content that `accepted` rejects breaks the rule of one of the parents. The converse holds too,
// unless the slot is in a fallback, or has another unknown slot, or itself, as a sibling.
pub data Demand { parents: Set<Tag>, accepted: Automaton }

// Returns the demands by component and slot. It leaves out slots that no parent constrains.
pub fn infer(project: Project) -> Map<Text, Map<Text, Demand>> {
  rules = project.rules
  found = explore.explore(rules, project.markup, :unknown, _ => Probe { children: :unconstrained })
  facts = found.chart.gather(point => fact_at(found, rules, point))
  Map.of_pairs(facts.map((component, each) => (copy component, demands(rules, each))))
}

fn fact_at(found: Exploration<Probe>, rules: Rules, point: PointId) -> Fact? {
  probe = found.state_at(point)
  if found.chart.unknown_slot(point) is some(slot) { return :placed(slot, probe.certain()) }
  guess = try probe.guess
  fault = try problems.fault_at(found.chart, point, probe.children, rules)
  if fault is :not_permitted(_, _) { none } else { :ruled_out(guess) }
}

fn demands(rules: Rules, facts: Set<Fact>) -> Map<Text, Demand> {
  var by_slot = Map<Text, Demand>()
  for fact in facts {
    :placed(slot, place) = fact else continue
    if place is :listed(element, _) {
      add_demand(edit by_slot, slot, element, Automaton.any_order(list_of(rules, element)))
    }

    parent = place.ruler() else continue
    var accepted = Automaton.any_order(order_of(rules, parent).children)
    if place is :ordered(_, entry) {
      accepted = order_of(rules, parent).automaton
        .between(entry, exit => not facts.has(:ruled_out(Guess { slot, parent, entry, exit })))
    }

    add_demand(edit by_slot, slot, parent, accepted)
  }

  by_slot
}

fn add_demand(edit by_slot: Map<Text, Demand>, slot: Str, parent: Tag, accepted: Automaton) {
  edit demand = by_slot.get_or_insert(slot, Demand { parents: Set(), accepted })
  demand.parents.add(parent)
  demand.accepted = demand.accepted.intersection(accepted)
}
