// Why a VCD dump is unreadable. A signal is given by its full name.

pub type Problem =
  | line_too_long
  | not_a_declaration
  | bad_declaration(Text)  // its keyword
  | second_timescale
  | missing_signal(Text)
  | not_bits(Text)
  | two_codes(Text)
  | two_widths(Text)
  | wide_clock(Text)

pub data Unreadable { line: Size, problem: Problem }

pub fn Unreadable.message(self) -> Text {
  match @problem {
    :line_too_long => "line {@line} is longer than 1 MiB"
    :not_a_declaration => "line {@line} should have a VCD declaration, such as $var"
    :bad_declaration(keyword) => "line {@line} has a malformed {keyword}"
    :second_timescale => "line {@line} has a second $timescale"
    :missing_signal(name) => "the dump has no signal named {name}"
    :not_bits(name) => "on line {@line}, {name} isn't made of bits"
    :two_codes(name) => "on line {@line}, {name} is declared again with a different code"
    :two_widths(name) => "the code of {name} is declared with two different widths"
    :wide_clock(name) => "the clock {name} is wider than a bit"
  }
}
