// Reads the times and value changes that follow a VCD dump's header, a word at a time, and feeds
// them to a sampler.
import ./checker { Findings }
import ./dump_header { Definitions, Watched, time_text }
import ./dump_problem { Problem }
import ./rule { Level, Rule }
import ./sampler { ClockFault, Sampler, clock }

// A value as it's written. One that has fewer bits than its signal is padded on the left, and never
// with ones.
type Value = zeros(Size) | ones(Size) | mixed(Size) | not_bits

const bit_digits = ascii_set("01xXzZuUwWlLhH-")

fn value_of(digits: [u8]) -> Value {
  if digits.all(digit => digit == '0') { return :zeros(digits.size) }
  if digits.all(digit => digit == '1') { return :ones(digits.size) }
  if digits.all(digit => bit_digits.has(digit)) {
    :mixed(digits.size)
  } else {
    fail Problem.not_a_change
  }
}

fn level_of(value: Value, signal: Watched) -> Level {
  match value {
    :not_bits => fail Problem.not_bits(signal.name)
    :zeros(bits) | :ones(bits) | :mixed(bits) if bits == 0 or bits > signal.width =>
      fail Problem.wrong_width(signal.name)
    :zeros(_) => :low
    :ones(bits) if bits == signal.width => :high
    :ones(_) | :mixed(_) => :other
  }
}

// A list of values, from its keyword to its $end.
type Section = values | dump_off

pub type Changes {
  definitions: Definitions,
  clock_name: Text,
  sampler: Sampler,
  section: Section? = none,
  is_in_comment: Bool = false,
  value: Value? = none,  // one whose code is the next word
}

// `signals` has the rules' names for what the header found as `full_names`.
pub fn Changes.new(
  rules: [Rule],
  signals: [Text],
  full_names: [Text],
  take definitions: Definitions,
) -> Changes {
  sampler = Sampler(rules, signals, definitions.wires)
  Changes { definitions, clock_name: full_names[clock], sampler }
}

pub fn Changes.add(edit self, word: [u8]) {
  require not word.is_empty()

  if @value.take() is some(value) { return @change(word, value) }
  if @is_in_comment {
    @is_in_comment = word != "$end"
    return
  }

  match word[0] {
    '#' => @advance(word[1..])
    '$' => @add_keyword(word)
    'b' | 'B' => @value = value_of(word[1..])
    'r' | 'R' | 's' | 'S' => @value = Value.not_bits
    else => {
      if word.size == 1 { fail Problem.not_a_change }
      @change(word[1..], value_of(word[..1]))
    }
  }
}

fn Changes.change(edit self, code: [u8], value: Value) {
  if @definitions.watched.get(code) is some(signal) {
    // A value that a $dumpoff lists has to be well formed, but the signal stays unknown.
    level = level_of(value, signal)
    if @section is not some(:dump_off) { @sampler.set(signal.wire, level) }
  } else if not @definitions.codes.may_have(code) {
    fail Problem.undeclared_code
  }
}

fn Changes.advance(edit self, digits: [u8]) {
  if @section is not none { fail Problem.not_a_change }
  time = digits.parse_digits(10) else fail Problem.bad_time
  if time < @sampler.now { fail Problem.time_goes_back }
  @sampler.advance(time) catch fault { fail @problem_with_clock(fault) }
}

fn Changes.add_keyword(edit self, keyword: [u8]) {
  match keyword {
    "$comment" => @is_in_comment = true
    "$dumpvars" | "$dumpall" | "$dumpon" if @section is none => @section = Section.values
    "$dumpoff" if @section is none => {
      @section = Section.dump_off
      @sampler.forget_all()
    }
    "$end" if @section is not none => @section = none
    else => fail Problem.not_a_change
  }
}

pub fn Changes.finish(self) -> Findings {
  if @value is not none { fail Problem.cut_short("a value change") }
  if @section is not none or @is_in_comment { fail Problem.cut_short("a section") }
  found = (copy @sampler).finish() catch fault { fail @problem_with_clock(fault) }
  times = found.times.map(time => time.map(it => time_text(it, @definitions.timescale)))
  Findings { ..found.findings, times }
}

fn Changes.problem_with_clock(self, fault: ClockFault) -> Problem {
  match fault {
    :never_rises => :clock_never_rises(@clock_name)
    :unknown_between_cycles(time) =>
      :clock_unknown(@clock_name, time_text(time, @definitions.timescale))
  }
}
