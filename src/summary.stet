// Says what every component can emit, and what it demands of its slots.
import ./descendants { Nesting }
import ./emitted
import ./headings { Level }
import ./outline { Outline }
import ./pattern { Tag, show_tag }
import ./project { Project }
import ./props { Prop }
import ./rules { Rules }
import ./shape
import ./slot_content { Demand }

// Each component's lines end with a blank one.
pub fn lines(project: Project) -> List<Text> {
  rules = project.rules
  demands = slot_content.infer(project)
  nestings = descendants.infer(project)
  outlines = outline.infer(project)

  var output = List<Text>()
  for name, component in project.markup.components {
    var facts = component.props.map(prop => declaration(prop))
    facts.push("emits: {emitted.sequences(project.markup, component).show(rules.groups)}")
    facts += contents(rules, nestings[name], outlines[name])
    for slot in component.slots {
      slot_facts = (demands[name].get(slot).map(demand => sequence_demands(rules, demand)) else [])
        + descendant_demands(rules, nestings[name], slot)
        + heading_demands(outlines[name], slot)
      facts.push(if slot_facts.is_empty() { "slot {slot}: no demands" } else { "slot {slot}:" })
      facts += indented(slot_facts)
    }

    output.push("{component.title()} ({component.at})")
    output += indented(facts) + [""]
  }

  output
}

fn declaration(prop: Prop) -> Text {
  default = prop.default.map(value => ", default {value.show()}") else ""
  "prop {prop.name}: {prop.show_values()}{default}"
}

fn contents(rules: Rules, nesting: Nesting, order: Outline) -> List<Text> {
  var facts = List<Text>()
  if not nesting.contains.is_empty() {
    facts.push("can contain: {show_set(rules, nesting.contains)}")
  }

  (first, last) = (order.levels_after(:start), order.levels_before(:end))
  if not first.is_empty() { facts.push("first heading: {show_levels(first)}") }
  if not last.is_empty() { facts.push("last heading: {show_levels(last)}") }
  facts
}

fn sequence_demands(rules: Rules, demand: Demand) -> List<Text> {
  parents = demand.parents.map(tag => show_tag(tag)).sorted().join(" and ")
  described = shape.of_automaton(demand.accepted) catch shape.TooLong(_) {
    return ["in {parents}, must match a pattern that's too long to write out"]
  }

  accepted = described else return ["in {parents}, nothing can fit"]
  ["in {parents}, must match: {accepted.show(rules.groups)}"]
}

fn descendant_demands(rules: Rules, nesting: Nesting, slot: Str) -> List<Text> {
  var facts = List<Text>()
  ancestors = nesting.slot_ancestors.get(slot) else return facts
  for ancestor in ancestors.sorted() {
    rule = rules.elements[ancestor]
    if not rule.forbidden_descendants.is_empty() {
      facts.push(
        "inside <{ancestor}>, must never contain: {show_set(rules, rule.forbidden_descendants)}"
      )
    }

    if rule.only_descendants is some(permitted) {
      facts.push("inside <{ancestor}>, may only contain: {show_set(rules, permitted)}")
    }
  }

  facts
}

fn heading_demands(order: Outline, slot: Str) -> List<Text> {
  var facts = List<Text>()
  if order.levels_before(:slot(slot)).first() is some(level) and level < 5 {
    facts.push("after <h{level}>, its first heading can't be deeper than <h{level + 1}>")
  }

  if order.levels_after(:slot(slot)).last() is some(level) and level > 1 {
    facts.push("before <h{level}>, the last heading by its end must be <h{level - 1}> or deeper")
  }

  facts
}

fn indented(facts: [Text]) -> List<Text> { facts.map(fact => "  {fact}") }
fn show_levels(levels: [Level]) -> Text { levels.map(level => "h{level}").join(" | ") }

fn show_set(rules: Rules, tags: Set<Tag>) -> Text {
  shape.abbreviated(tags.keys(), rules.groups).join(" ")
}
