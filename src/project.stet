// Rules and components that belong together: every name in the markup refers to something, every
// prop gets one of its values, and every recursion can end.
import ./chart { Chart }
import ./markup { Markup, Node }
import ./markup_parser
import ./off_list
import ./pattern { text_tag }
import ./props
import ./recursion
import ./rules { Rules }
import ./rules_parser
import ./source { InputError }

pub data File { name: Text, text: Text }

pub type Project { pub readonly rules: Rules, pub readonly markup: Markup }

// Why the input can't be checked, with a line for each reason.
pub data Unusable { errors: List<Text> }

const nothing_to_check =
  "nestcheck: nothing to check, since the files define no component and no page"

pub fn load(rules_file: File, markup_files: [File]) -> Project {
  // Otherwise every check would pass, for want of anything to check.
  claim if succeeds { not result.markup.components.is_empty() }

  project = parse(rules_file, markup_files) catch error { fail Unusable { errors: ["{error}"] } }
  if project.markup.components.is_empty() { fail Unusable { errors: [nothing_to_check] } }
  refuse(project.unresolved_names())
  unfilled = recursion.explore_unfilled(project.rules, project.markup)
  refuse(off_list.errors(unfilled.chart))
  refuse(project.endless_recursions(unfilled.chart))
  project
}

fn refuse(errors: [InputError]) {
  if not errors.is_empty() {
    fail Unusable { errors: errors.sorted_by(error => copy error.at).map(error => "{error}") }
  }
}

fn parse(rules_file: File, markup_files: [File]) -> Project {
  parsed_rules = rules_parser.parse(rules_file.name, rules_file.text)
  var parsed = Markup {}
  for file in markup_files { parsed = markup_parser.parse(file.name, file.text, parsed) }
  Project { rules: parsed_rules, markup: parsed }
}

fn Project.unresolved_names(self) -> List<InputError> {
  var errors = List<InputError>()
  for block in @markup.blocks {
    for node in block {
      message = @unresolved_name(node) else continue
      errors.push(InputError { at: node.at, message })
    }
  }

  errors
}

fn Project.unresolved_name(self, node: Node) -> Text? {
  match node.kind {
    :element(tag, _) if tag != text_tag and not @rules.elements.has(tag) => "<{tag}> has no rule"
    :call(name, fills, arguments) => {
      component = @markup.components.get(name) else return "there's no component {name}"
      if component.is_page { return "{name} is a page, and not a component" }
      missing = component.props.first_where(prop => prop.default is none and arguments.omits(prop))
      if missing is some(prop) {
        return "{name} needs the prop {prop.name}, which has no default"
      }

      unknown = try fills.keys().first_where(slot => not component.slots.has(slot))
      "{name} has no slot named {unknown}"
    }
    else => none
  }
}

fn Project.endless_recursions(self, unfilled: Chart) -> List<InputError> {
  recursion.endless_components(unfilled).map((name, combination) => {
    component = @markup.components[name]
    reason = "since it reaches a recursion with no way out"
    when = props.show_when(component.props, combination)
    InputError { at: component.at, message: "{name} can't finish rendering{when}, {reason}" }
  })
}
