// Compares the checker with a plain validator of rendered pages.
import ./fixtures
import ./random_sites { Element, Site, page_number, site_rules, unknown_tag }

// `path` is the lines that lead to the fault, sorted.
data Sighting { line: Int, what: Text, path: List<Int> }

// `site_rules` again, by hand.
table permits(parent: Str, child: Str) -> Bool {
  "p"                | "#text" or "a" or "h1" or "h2" or "h3" => true
  "ul" or "q"        | "li"                                   => true
  "q"                | "#text"                                => true
  "p" or "ul" or "q" | _                                      => false
  _                  | _                                      => true
}

table forbids(ancestor: Str, descendant: Str) -> Bool {
  "a"  | "a"                    => true
  "h3" | "#text" or "a" or "li" => false
  "h3" | _                      => true
  _    | _                      => false
}

const q_contents: List<Text> = ["#text ", "li li ", "li #text li "]

type Validator { last_level: Int?, seen: Set<Sighting> = Set() }

fn Validator.note(edit self, element: Element, what: Str) {
  line = element.path[element.path.size - 1]
  @seen.put(Sighting { line, what, path: Set.of(element.path).keys().sorted() })
}

fn Validator.validate(edit self, parent: Element, ancestors: [Text]) {
  ruler = ancestors.last_where(tag => tag != "a") else ""
  var so_far = "", is_in_order = true
  for child in parent.children {
    if child.tag == unknown_tag {
      is_in_order = false
      @last_level = none
      continue
    }

    if child.tag != "#text" or not so_far.ends_with("#text ") { so_far.add("{child.tag} ") }
    if not permits(ruler, child.tag) {
      @note(child, "not permitted in {ruler}")
      is_in_order = false
    } else if is_in_order and parent.tag == "q" and not q_contents.any(q => q.starts_with(so_far)) {
      @note(child, "out of order")
      is_in_order = false
    }

    for tag in ancestors {
      if forbids(tag, child.tag) { @note(child, "forbidden by {tag}") }
    }

    if child.tag.strip_prefix("h")?.to_int() is some(level) {
      if @last_level is some(last) and level - last >= 2 { @note(child, "follows {last}") }
      @last_level = level
    }

    @validate(child, ancestors + [child.tag])
  }

  is_short =
    (parent.tag == "ul" and so_far == "") or (parent.tag == "q" and not q_contents.has(so_far))
  if is_in_order and is_short { @note(parent, "missing") }
}

fn sample(site: Site, seed: Int, route: [Int]) -> Set<Sighting> {
  var seen = Set<Sighting>()
  for number in 0..=page_number {
    var validator = Validator { last_level: if number == page_number { 0 } else { none } }
    children = site.render(number, seed, route)
    validator.validate(Element { tag: "", path: [], children }, [])
    seen.add_all(validator.seen)
  }

  seen
}

fn sighting_of(problem: Problem) -> Sighting {
  what: Text = match problem.fault {
    :not_permitted(_, parent) => "not permitted in {parent}"
    :out_of_order(_, _) => "out of order"
    :missing(_, _) => "missing"
    :forbidden(_, ancestor) => "forbidden by {ancestor}"
    :skipped_level(_, previous) => "follows {previous}"
  }

  route = route_of(problem)
  Sighting { line: route[route.size - 1], what, path: Set.of(route).keys().sorted() }
}

// Returns the lines of the trace that lead down to the fault.
fn route_of(problem: Problem) -> List<Int> {
  last = problem.trace.find_last_where(line => line.note is not none) else panic("it has a note")
  var route = List<Int>(), depth = problem.trace[last].depth
  for line in reverse problem.trace[..last + 1] {
    if line.depth != depth { continue }
    route.push(line.at.line)
    depth -= 1
  }

  route.reversed()
}

fn problems_in(site: Site) -> List<Problem> { find_problems(fixtures.load(site.text, site_rules)) }
fn sightings_of(found: [Problem]) -> Set<Sighting> { Set.of(found.map(each => sighting_of(each))) }
fn reported(site: Site) -> Set<Sighting> { sightings_of(problems_in(site)) }

fn faults(sightings: Set<Sighting>) -> List<Text> {
  Set.of(sightings.map(each => "line {each.line}: {each.what}")).keys().sorted()
}

// The seeds are fixed, since sampling could miss a rare rendering of some other site.
test "it reports the faults that renderings have, and no others, by paths that they take" {
  set_time_limit(120s)
  for seed in 0..3000 {
    site = Site(seed)
    found = problems_in(site)
    expected = sightings_of(found)
    var seen = Set<Sighting>(), samples = 0
    while samples < 50 or (samples < 50_000 and not seen.has_all(expected)) {
      var route = List<Int>()
      if samples >= 50
          and found.first_where(each => not seen.has(sighting_of(each))) is some(unseen) {
        route = route_of(unseen)
      }

      seen.add_all(sample(site, samples, route))
      samples += 1
    }

    expect (seed, faults(expected)) == (seed, faults(seen))
    expect (seed, expected.difference(seen).keys()) == (seed, [])
  }
}

test "wrapping content changes no fault" (seed: u32) {
  expect faults(reported(Site(seed, is_wrapped: true))) == faults(reported(Site(seed)))
}

test "damaged markup is checked or refused, without a panic" (seed: u8, at: u16, byte: u8?) {
  var bytes = copy Site(seed).text.bytes
  index = Int(at) % bytes.size
  if byte is some(other) { bytes[index] = other } else { bytes.truncate(index) }
  loaded = fixtures.load(bytes.utf8_lossy(), site_rules) catch unusable {
    expect not unusable.errors.is_empty()
    return
  }

  expect find_problems(loaded).all(problem => not problem.trace.is_empty())
}
