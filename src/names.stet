// What a sample may be called. A slip in typing mustn't pass for a name, or a tube would be lost or
// made up.

pub type Name = Text where slip_in(it) is none

// What else a name could have been meant as.
pub type Slip = several_samples | count | option(long_name: Text)

// The long names of the options that take a value. options.tests checks them against `Options`.
const option_names: List<Text> = ["blocked", "empty-tube", "full-tube", "top-up", "effort", "first"]

const digits = ascii_set("0123456789")

pub fn slip_in(name: Str) -> Slip? {
  if name.char_list().any(c => c is '=' | ',' or is_line_break(c)) { return :several_samples }

  after_digits = name.trim_start_chars(digits)
  if after_digits.size < name.size and after_digits.starts_with("x") { return :count }

  after_dashes = name.trim_start_chars("-")
  if option_names.has(after_dashes) { :option(after_dashes) } else { none }
}

// These are all that Unicode says must end a line.
fn is_line_break(c: Char) -> Bool { c is '\n'..='\r' | '\u{85}' | '\u{2028}' | '\u{2029}' }
