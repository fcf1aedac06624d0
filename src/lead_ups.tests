// Says what a skipped heading's trace should show, by following one rendering of a random site. It
// uses none of the checker's code.
import ./random_renderings { Choices }
import ./random_sites { Form, Site, Template }

// `lines` has the way to the heading at `own_line`, the way to the heading before it, and the ways
// to all that passed over a heading between them.
pub data LeadUp { own_line: Int, lines: Set<Int> }

// Says of each filled slot whether its content can have a heading. It's none if they're unknown.
type Headed = Map<Text, Bool>?

data Frame { fills: Map<Text, List<Template>>, headed: Headed, caller: Int? }

type Follower {
  site: read Site,
  choices_left: List<Int>,  // with the next one last
  frames: List<Frame> = [],
  since_heading: List<Int> = [],  // the lines that the next heading's lead-up has so far
  found: List<LeadUp> = [],
}

// Returns one for each heading that the definition renders, if it makes these choices.
pub fn of(site: Site, number: Int, choices: Choices) -> List<LeadUp> {
  var follower = Follower { site, choices_left: choices.reversed() }
  follower.block(site.bodies[number], none, [])
  follower.found
}

fn Follower.block(edit self, block: [Template], frame: Int?, path: [Int]) {
  for template in block { @form(template.form, frame, path + [template.line]) }
}

fn Follower.form(edit self, form: Form, frame: Int?, path: [Int]) {
  match form {
    :element(tag, children) => {
      if tag.starts_with("h") {
        earlier = replace(edit @since_heading, path)
        @found.push(LeadUp { own_line: path[path.size - 1], lines: Set.of(earlier + path) })
      }

      @block(children, frame, path)
    }
    :condition(_, branches) => {
      taken = @next_choice()
      for at, branch in branches {
        if at != taken { @pass_over(branch, @headed_in(frame), path) }
      }

      @block(branches[taken], frame, path)
    }
    :turns(body, if_empty) => {
      turns = @next_choice()
      if if_empty is some(other) {
        @pass_over(if turns == 0 { body } else { other }, @headed_in(frame), path)
        if turns == 0 { @block(other, frame, path) }
      }

      for _ in 0..turns { @block(body, frame, path) }
    }
    :slot(name, fallback) => {
      index = frame else return @block(fallback, none, path)
      fill = copy @frames[index].fills.get(name) else return @block(fallback, frame, path)
      var others = @headed_in(frame)
      if edit others is some(filled) { _ = filled.swap_remove(name) }
      @pass_over(fallback, others, path)
      @block(fill, @frames[index].caller, path)
    }
    :call(callee, fills, _) => {
      headed = headed_by(@site, fills, @headed_in(frame), [])
      @frames.push(Frame { fills, headed, caller: frame })
      @block(@site.bodies[callee], @frames.size - 1, path)
    }
  }
}

fn Follower.next_choice(edit self) -> Int {
  @choices_left.pop() else panic("the renderer made a choice here too")
}

fn Follower.headed_in(self, frame: Int?) -> Headed { @frames[try frame].headed }

fn Follower.pass_over(edit self, block: [Template], slots: Headed, path: [Int]) {
  if can_have_heading(@site, block, slots, []) { @since_heading.extend(path) }
}

// Whether any branches at all give the block a heading. `open` is the uses that lead to it.
fn can_have_heading(site: Site, block: [Template], slots: Headed, open: [(Int, Headed)]) -> Bool {
  block.any(template => match template.form {
    :element(tag, children) => tag.starts_with("h") or can_have_heading(site, children, slots, open)
    :condition(_, branches) => branches.any(branch => can_have_heading(site, branch, slots, open))
    :turns(body, if_empty) => can_have_heading(site, body, slots, open)
      or (if_empty is some(other) and can_have_heading(site, other, slots, open))
    :slot(name, fallback) => match slots {
      some(filled) => filled.get(name) else can_have_heading(site, fallback, slots, open)
      none => true
    }
    :call(callee, fills, _) => {
      use = (callee, headed_by(site, fills, slots, open))
      not open.has(use) and can_have_heading(site, site.bodies[callee], use.1, open + [use])
    }
  })
}

fn headed_by(
  site: Site,
  fills: Map<Text, List<Template>>,
  slots: Headed,
  open: [(Int, Headed)],
) -> Headed {
  Map.of_pairs(fills.map((name, fill) => (copy name, can_have_heading(site, fill, slots, open))))
}
