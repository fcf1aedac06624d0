// nestcheck [--quiet] RULES FILE...
import cli
import io
import printf
import ./checker
import ./problems { Problem }
import ./project { Project, Unusable }
import ./report
import ./summary

const exit_problems: u8 = 1
const exit_bad_input: u8 = 2
const exit_lost_output: u8 = 3

type Files = List<cli.File> where it.size > 0

// Checks that components nest correctly.
data Options {
  rules: cli.File,  // the children and descendants that each element permits
  files: Files,     // the components and pages
  quiet: Bool,      // print the problems without the summaries
}

Options is cli.Cli { rules as "RULES", files as "FILE", quiet as "-q --quiet" }

fn read(file: cli.File) -> project.File {
  project.File { name: file.text(), text: io.read_text(file.path()).trim_prefix("\u{feff}") }
}

fn load(options: Options) -> Project {
  project.load(read(options.rules), options.files.map(file => read(file)))
}

fn output_lines(loaded: Project, found: [Problem], is_quiet: Bool) -> List<Text> {
  var lines: List<Text> = if is_quiet { [] } else { summary.lines(loaded) }
  for problem in found { lines += report.problem_lines(loaded.rules, problem) + [""] }
  lines.push(
    if found.is_empty() { "no problems" } else { found.size.with_noun("problem", "problems") }
  )
  lines
}

// The lines quote the input, which mustn't be able to control the terminal.
fn printable(lines: [Text]) -> Text {
  lines.map(line => printf.replace_control_chars(line)).join("\n")
}

// It's pub so that the tests in end_to_end/ can run it.
pub fn main() -> u8 {
  // It never exits with 0 once the check has found a problem.
  claim every checker.find_problems(_) returned found { found.is_empty() or result != 0 }

  options = cli.read<Options>("nestcheck") catch error { return cli.report(error) }
  loaded = load(options) catch failure {
    messages: List<Text> = match failure {
      io.Error(error) => ["nestcheck: {error}"]
      Unusable(unusable) => unusable.errors
    }

    io.print_error(printable(messages))
    return exit_bad_input
  }

  found = checker.find_problems(loaded)
  output = printable(output_lines(loaded, found, options.quiet)) + "\n"
  io.with_stdout(write => write(output)) catch error {
    return io.report(exit_lost_output, "nestcheck: the output is incomplete: {error}")
  }

  if found.is_empty() { 0 } else { exit_problems }
}
