// nestcheck RULES
import cli
import io
import system
import ./rules_parser

// Checks that components nest correctly.
data Options {
  rules: cli.File,  // the children and descendants that each element permits
}

Options is cli.Cli { rules as "RULES" }

fn read(file: cli.File) -> Text { io.read_text(file.path()).trim_prefix("\u{feff}") }

fn main() -> u8 {
  options = cli.read<Options>("nestcheck") catch error { return cli.report(error) }
  _ = rules_parser.parse(options.rules.text(), read(options.rules)) catch error {
    return io.report(2, "nestcheck: {system.unquoted_line("{error}")}")
  }

  0
}
