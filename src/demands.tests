// Compares what summaries print about the slots of random sites with what the check refuses there.
import ./checker
import ./emits_reader { as_markup, possible }
import ./fixtures { component }
import ./problems { Problem }
import ./random_rules { ModelRules, all_tags }
import ./random_sites { Features, Site }
import ./summary

data Slot {
  component: Text,
  name: Text,
  // The other slots of its component.
  others: List<Text>,
  demands: List<Text> = [],
}

data Subject { markup: Text, rules: Text, slots: List<Slot>, component_problems: List<Problem> }

// Says which site to draw, and which rules to check it under.
data Draw { seed: Int, has_props: Bool = false, has_lists: Bool = false }

const plain_draws: List<Draw> = List.filled_by(3000, seed => Draw { seed })

const draws_with_props: List<Draw> =
  List.filled_by(500, n => Draw { seed: -500 + n, has_props: true })

const draws_with_lists: List<Draw> =
  List.filled_by(1000, n => Draw { seed: 3000 + n, has_lists: true })

fn Draw.rules(self) -> ModelRules {
  if @has_lists { return random_rules.drawn_with_lists(@seed) }
  if @seed % 2 == 0 { random_rules.fixed() } else { random_rules.drawn(@seed) }
}

fn Subject.new(draw: Draw) -> Subject {
  rules = random_rules.written(draw.rules())
  site = Site(draw.seed, Features { has_props: draw.has_props })
  markup = site.text.cut_text("<page").0
  loaded = fixtures.load(markup, rules)
  var slots = List<Slot>(), owner = ""
  for line in summary.lines(loaded) {
    if line.strip_prefix("component ") is some(rest) { owner = rest.cut(' ').0 }
    if line.strip_prefix("    ") is some(demand) { slots[slots.size - 1].demands.push(demand) }
    if line.strip_prefix("  slot ") is some(rest) {
      name = rest.cut(':').0
      others = loaded.markup.components[owner].slots.keys().filter(other => other != name)
      slots.push(Slot { component: owner, name, others })
    }
  }

  Subject { markup, rules, slots, component_problems: checker.find_problems(loaded) }
}

// Returns what follows these words, in the demand that has them.
fn Slot.demand_after(self, words: Str) -> Text? {
  demand = try @demands.first_where(each => each.contains(words))
  demand.cut_text(words).1
}

fn Slot.level_after(self, words: Str) -> Int? { @demand_after(words)?.first_bytes(1).to_int() }

type OtherSlots = unfilled | unknown

// Returns the problems that each content has, when it's put in the slot.
fn Subject.try_each(self, slot: Slot, contents: [Text], others: OtherSlots) -> List<List<Problem>> {
  forwarded = slot.others.map(name => "<fill slot={name}><slot name={name}/></fill>").join("")
  var markup = copy @markup
  for number, content in contents {
    var fills = "<fill slot={slot.name}>{content}</fill>"
    if others is :unknown { fills += forwarded }
    markup += component("Try{number}", "<{slot.component} \{...x}>{fills}</{slot.component}>")
  }

  found = checker.find_problems(fixtures.load(markup, @rules))
  List.filled_by(contents.size, number => found.filter(each => each.component == "Try{number}"))
}

fn Subject.compare(self, slot: Slot, content: Str, is_ruled_out: Bool, is_refused: Bool) {
  if is_ruled_out != is_refused {
    Log.line("{content} in {slot.component}.{slot.name} of {@markup}")
  }

  expect is_ruled_out == is_refused
}

fn written(tag: Str) -> Text {
  if tag == "#text" { "\{words}" } else { "<{tag}/>" }
}

test "a slot's demands on descendants are just what the check refuses" {
  set_time_limit(120s)
  for draw in plain_draws[..1000] + draws_with_props {
    subject = Subject(draw)
    for slot in subject.slots {
      for number, found in subject.try_each(slot, all_tags.map(tag => written(tag)), :unfilled) {
        tag = all_tags[number]
        in_content = found.filter(each => each.trace.last()?.component == each.component)
        for ancestor in all_tags {
          is_ruled_out = slot.demand_after("inside <{ancestor}>, must never contain: ")
                ?.words()
                .has(tag)
              == true
            or slot.demand_after("inside <{ancestor}>, may only contain: ")?.words().has(tag)
              == false
          is_refused = in_content.any(each => each.fault == :forbidden(tag, ancestor))
          subject.compare(slot, tag, is_ruled_out, is_refused)
        }
      }
    }
  }
}

// What's ruled out has to be refused if the other slots are unfilled, and what isn't has to pass if
// they're unknown. `contents` has a heading of each level, from h1.
fn Subject.compare_headings(self, slot: Slot, contents: [Text], is_ruled_out: fn(Int) -> Bool) {
  unfilled = @try_each(slot, contents, :unfilled)
  unknown = @try_each(slot, contents, :unknown)
  for level in 1..=6 {
    found = if is_ruled_out(level) { unfilled[level - 1] } else { unknown[level - 1] }
    @compare(slot, contents[level - 1], is_ruled_out(level), skips_a_level(found))
  }
}

fn skips_a_level(found: [Problem]) -> Bool { found.any(each => each.fault is :skipped_level(_, _)) }

test "a slot's demands on headings are just what the check refuses" {
  set_time_limit(120s)
  for draw in plain_draws[..1000] + draws_with_props {
    var subject = Subject(draw)
    subject.rules += "h4 h5 h6: anything;"

    // A component's own fault would hide the same one at its uses.
    if skips_a_level(subject.component_problems) { continue }
    for slot in subject.slots {
      deepest = slot.level_after("its first heading can't be deeper than <h") else 6
      beginnings = List.filled_by(6, n => "<h{n + 1}/><slot/>")
      subject.compare_headings(slot, beginnings, level => level > deepest)

      shallowest = slot.level_after("the last heading by its end must be <h") else 1
      endings = List.filled_by(6, n => "<slot/><h{n + 1}/>")
      subject.compare_headings(slot, endings, level => level < shallowest)
    }
  }
}

// Whether an element of the site has the wrong children.
fn breaks_a_content_rule(problem: Problem) -> Bool {
  problem.fault is :not_permitted(_, _) | :out_of_order(_, _) | :missing(_, _)
    and problem.trace.any(line => line.note == "its rule is broken" and line.component.has('C'))
}

test "content that a slot's pattern rules out is refused" {
  set_time_limit(120s)
  var sequences: List<List<Text>> = [[]]
  for first in all_tags { sequences += [[first], [first, "a"], ["li", first]] }
  for draw in plain_draws + draws_with_props + draws_with_lists {
    subject = Subject(draw)
    if subject.component_problems.any(breaks_a_content_rule) { continue }
    for slot in subject.slots {
      var fitting = Set<List<Text>>()
      if slot.demand_after("nothing can fit") is none {
        demanded = slot.demand_after("must match: ") else continue
        fitting = possible("", as_markup(demanded, []), Set.of(sequences))
      }

      misfits = sequences.filter(tags => not fitting.has(tags))
      contents = misfits.map(tags => tags.map(tag => written(tag)).join(""))
      for number, found in subject.try_each(slot, contents, :unfilled) {
        subject.compare(slot, contents[number], true, found.any(breaks_a_content_rule))
      }
    }
  }
}
