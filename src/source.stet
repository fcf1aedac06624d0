// Places in the input files, and mistakes that stop those files from being checked.
import scan

// The parsers recurse, so they refuse input that would overflow the stack.
pub const max_nesting = 2000

pub data Location { file: Text, line: Int, column: Int }

Location is Ordered

Location is Shown {
  fn text(self) -> Text { "{@file}:{@line}:{@column}" }
}

pub data InputError { at: Location, message: Text }

pub fn InputError.of(file: Str, error: scan.ParseError) -> InputError {
  at = Location { file, line: error.line, column: error.column }
  InputError { at, message: error.message }
}

InputError is Shown {
  fn text(self) -> Text { "{@at}: {@message}" }
}
