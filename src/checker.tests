// Compares the checker with a plain validator of rendered pages.
import ./fixtures
import ./random_renderings { Element, render, unknown_tag }
import ./random_rules { ModelRules, Order }
import ./random_sites { Features, Site, page_number }

// `path` is the lines that lead to the fault, sorted.
data Sighting { line: Int, what: Text, path: List<Int> }

type Validator { rules: read ModelRules, last_level: Int?, seen: Set<Sighting> = Set() }

fn Validator.note(edit self, element: Element, what: Str) {
  line = element.path[element.path.size - 1]
  @seen.put(Sighting { line, what, path: Set.of(element.path).keys().sorted() })
}

fn order_in(rules: ModelRules, tag: Str) -> read Order? {
  rule = try rules.get(tag)
  if rule.content is :ordered(order) { order } else { none }
}

fn Validator.validate(edit self, parent: Element, ancestors: [Text]) {
  ruler = ancestors.last_where(tag => @rules[tag].content is not :transparent(_)) else ""
  var so_far = List<Text>(), is_in_order = true
  for child in parent.children {
    if child.tag == unknown_tag {
      is_in_order = false
      @last_level = none
      continue
    }

    if child.tag != "#text" or so_far.last() != "#text" { so_far.push(child.tag) }
    if @rules.get(parent.tag)?.content is some(:transparent(some(list)))
        and not list.has(child.tag) {
      @note(child, "not permitted in {parent.tag}")
    } else if order_in(@rules, ruler)?.mentions(child.tag) == false {
      @note(child, "not permitted in {ruler}")
      is_in_order = false
    } else if is_in_order and order_in(@rules, parent.tag)?.can_begin_with(so_far) == false {
      @note(child, "out of order")
      is_in_order = false
    }

    for tag in ancestors {
      if @rules[tag].forbids(child.tag) { @note(child, "forbidden by {tag}") }
    }

    if child.tag.strip_prefix("h")?.to_int() is some(level) {
      if @last_level is some(last) and level - last >= 2 { @note(child, "follows {last}") }
      @last_level = level
    }

    if child.tag != "#text" { @validate(child, ancestors + [child.tag]) }
  }

  is_short = order_in(@rules, parent.tag)?.matches(so_far) == false
  if is_in_order and is_short { @note(parent, "missing") }
}

fn sample(site: Site, rules: ModelRules, seed: Int, route: [Int]) -> Set<Sighting> {
  var seen = Set<Sighting>()
  for number in 0..=page_number {
    var validator = Validator { rules, last_level: if number == page_number { 0 } else { none } }
    children = render(site, number, seed, route)
    validator.validate(Element { tag: "", path: [], children }, [])
    seen.add_all(validator.seen)
  }

  seen
}

fn sighting_of(problem: Problem) -> Sighting {
  what: Text = match problem.fault {
    :not_permitted(_, parent) => "not permitted in {parent}"
    :out_of_order(_, _) => "out of order"
    :missing(_, _) => "missing"
    :forbidden(_, ancestor) => "forbidden by {ancestor}"
    :skipped_level(_, previous) => "follows {previous}"
  }

  route = route_of(problem)
  Sighting { line: route[route.size - 1], what, path: Set.of(route).keys().sorted() }
}

// Returns the lines of the trace that lead down to the fault.
fn route_of(problem: Problem) -> List<Int> {
  last = problem.trace.find_last_where(line => line.note is not none) else panic("it has a note")
  fixtures.way_to(problem.trace, last)
}

fn problems_in(site: Site, rules: ModelRules) -> List<Problem> {
  find_problems(fixtures.load(site.text, random_rules.written(rules)))
}

fn sightings_of(found: [Problem]) -> Set<Sighting> { Set.of(found.map(each => sighting_of(each))) }

fn faults(sightings: Set<Sighting>) -> List<Text> {
  Set.of(sightings.map(each => "line {each.line}: {each.what}")).keys().sorted()
}

// Expects the faults that renderings have, and no others, by paths that they take.
fn compare_with_renderings(seed: Int, rules: ModelRules, features: Features = Features {}) {
  site = Site(seed, features)
  found = problems_in(site, rules)
  var seen = Set<Sighting>()
  for attempt in 0..50 { seen.add_all(sample(site, rules, attempt, [])) }
  for problem in found {
    for attempt in 50..50_000 {
      if seen.has(sighting_of(problem)) { break }
      seen.add_all(sample(site, rules, attempt, route_of(problem)))
    }
  }

  expected = sightings_of(found)
  expect (seed, faults(expected)) == (seed, faults(seen))
  expect (seed, expected.difference(seen).keys()) == (seed, [])
}

// The seeds are fixed, since sampling could miss a rare rendering of some other site.
test "it reports just the faults that renderings have, under rules like HTML's" {
  set_time_limit(120s)
  for seed in 0..3000 { compare_with_renderings(seed, random_rules.fixed()) }
}

test "it reports just the faults that renderings have, under random rules" {
  set_time_limit(120s)
  for seed in 3000..6000 { compare_with_renderings(seed, random_rules.drawn(seed)) }
}

test "it reports just the faults that renderings have, where transparent elements have lists" {
  set_time_limit(120s)
  for seed in 6000..8000 {
    compare_with_renderings(seed, random_rules.drawn_with_lists(seed))
  }
}

test "it reports just the faults that renderings have, where props decide conditions" {
  set_time_limit(120s)
  for seed in 8000..11_000 {
    rules = if seed % 2 == 0 { random_rules.fixed() } else { random_rules.drawn_with_lists(seed) }
    compare_with_renderings(seed, rules, Features { has_props: true })
  }
}

test "it reports just the faults that renderings have, where length checks guard loops" {
  set_time_limit(120s)
  for seed in 11_000..12_000 {
    features = Features { has_props: seed % 2 == 0, has_guards: true }
    compare_with_renderings(seed, random_rules.fixed(), features)
  }
}

test "wrapping content changes no fault, even between a guard and its loop" (seed: u32) {
  for features in [Features {}, Features { has_props: true }, Features { has_guards: true }] {
    plain = Site(seed, features)
    wrapped = Site(seed, Features { ..features, is_wrapped: true })
    for rules in [
      random_rules.fixed(),
      random_rules.drawn(seed),
      random_rules.drawn_with_lists(seed),
    ] {
      expect faults(sightings_of(problems_in(wrapped, rules)))
        == faults(sightings_of(problems_in(plain, rules)))
    }
  }
}

test "damaged markup is checked or refused, without a panic" (seed: u8, at: u16, byte: u8?) {
  var bytes = copy Site(seed, Features { has_props: each(false, true) }).text.bytes
  index = Int(at) % bytes.size
  if byte is some(other) { bytes[index] = other } else { bytes.truncate(index) }
  loaded = fixtures.load(
    bytes.utf8_lossy(),
    random_rules.written(random_rules.fixed()),
  ) catch unusable {
    expect not unusable.errors.is_empty()
    return
  }

  expect find_problems(loaded).all(problem => not problem.trace.is_empty())
}
