// Why a VCD dump is unreadable. A signal is given by its full name.

pub type Problem =
  | line_too_long
  | not_a_declaration
  | bad_declaration(Text)  // its keyword
  | second_timescale
  | missing_signal(Text)
  | not_bits(Text)
  | two_codes(Text)
  | two_widths(Text)
  | wide_clock(Text)
  | not_a_change
  | bad_time
  | time_goes_back
  | undeclared_code
  | wrong_width(Text)
  | cut_short(Text)  // what the dump ends within
  | clock_never_rises(Text)
  | clock_unknown(name: Text, time: Text)

pub data Unreadable { line: Size, problem: Problem }

pub fn Unreadable.message(self) -> Text {
  match @problem {
    :line_too_long => "line {@line} is longer than 1 MiB"
    :not_a_declaration => "line {@line} should have a VCD declaration, such as $var"
    :bad_declaration(keyword) => "line {@line} has a malformed {keyword}"
    :second_timescale => "line {@line} has a second $timescale"
    :missing_signal(name) => "the dump has no signal named {name}"
    :not_bits(name) => "on line {@line}, {name} isn't made of bits"
    :two_codes(name) => "on line {@line}, {name} is declared again with a different code"
    :two_widths(name) => "the code of {name} is declared with two different widths"
    :wide_clock(name) => "the clock {name} is wider than a bit"
    :not_a_change =>
      "line {@line} has something that isn't a time or a value change, or is out of place"
    :bad_time => "line {@line} has a time that isn't a whole number from 0 to 2^63 - 1"
    :time_goes_back => "on line {@line}, the time goes backwards"
    :undeclared_code => "line {@line} has a value for a code that wasn't declared"
    :wrong_width(name) => "on line {@line}, the value of {name} has no bits, or too many"
    :cut_short(within) => "the dump ends on line {@line}, within {within}"
    :clock_never_rises(name) => "the clock {name} never rises from 0 to 1"
    :clock_unknown(name, time) =>
      "the clock {name} is unknown at {time}, between two cycles, so cycles could be missing"
  }
}
