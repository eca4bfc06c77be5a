import ./rule { rules_of }
import ./rule_set { Bit, HoldCycles, Output, Reset, RuleSet }

pub const sample_dump = """
  $timescale 1 ns $end
  $scope module tb $end
  $var wire 1 ! clk $end
  $var reg 1 " rst $end
  $var wire 4 # tx [3:0] $end
  $upscope $end
  $enddefinitions $end
  #0 $dumpvars 0! 1" b0 # $end
  #5 1!
  #10 0!
  #15 1! 0" b101 #
  #20 0!
  #25 1!
  """

data Setup {
  clock: Text = "clk",
  scope: Text? = "tb",
  prefix: Text = "",  // of the rule set's names
  min_hold: HoldCycles = 2,
  has_output: Bool = true,
  level: Bit = :low,
}

fn Setup.read(self, dump: [u8], piece_size: Size) -> Findings {
  output = Output { signal: "{@prefix}tx", level: @level }
  quiet: List<Output> = if @has_output { [output] } else { [] }
  reset = Reset { signal: "{@prefix}rst", active: :high, min_hold: @min_hold, quiet }
  var reader = Reader(rules_of(RuleSet.of([reset])), @clock, @scope)
  for piece in dump.chunks(piece_size) { reader = reader.after(piece) }
  reader.finish()
}

fn Setup.outcome(self, dump: [u8], piece_size: Size) -> Text {
  findings = @read(dump, piece_size) catch Unreadable(why) { return why.message() }
  times = findings.times else panic("a dump has times")
  var failures = List<Text>()
  for at, kind in ["hold", "deassert", "quiet"].first_items(times.size) {
    expect (times[at] is none) == (findings.first_violations[at] is none)
    if findings.first_violations[at] is some(cycle) {
      failures.push("{kind} at {cycle}, {times[at] else ""}")
    }
  }

  if failures.is_empty() {
    return "clean from {findings.first_cycle} to {findings.last_cycle}"
  }

  failures.join("; ")
}

// Reads the dump in several ways, so that words are cut at every place.
fn outcome(dump: [u8], setup: Setup = Setup {}) -> Text {
  whole = setup.outcome(dump, 1 << 22)
  for size in [1, 2, 7] { expect setup.outcome(dump, size) == whole }
  whole
}

fn changed(before: Str, after: Str) -> Text {
  expect sample_dump.count(before) == 1
  sample_dump.replace(before, after)
}

const clean = "clean from 0 to 2"

test "a dump is sampled on its clock, however its words are laid out" {
  expect outcome(sample_dump) == clean
  expect outcome(sample_dump.replace(" ", each("\n", "\r\n", "\t "))) == clean
  expect outcome(changed(`#15 1! 0" b101 #`, `#15 0" b101 # 1!`)) == clean
  expect outcome(changed(`#15 1! 0" b101 #`, `#15 0" b101 # #015 1!`)) == clean
  expect outcome(sample_dump, Setup { min_hold: 3 }) == "hold at 2, 25 ns"
}

test "a violation's time is its edge's, in the dump's timescale" {
  noisy = changed("#15", "#12 b101 #\n#15")
  expect outcome(noisy) == "quiet at 1, 15 ns"
  expect outcome(noisy.replace("1 ns", "10ps")) == "quiet at 1, 150 ps"
  expect outcome(noisy.replace("$timescale 1 ns $end", "")) == "quiet at 1, 15"

  latest = changed("#25", "#9223372036854775807").replace("1 ns", "100 fs")
  expect outcome(latest, Setup { min_hold: 3 }) == "hold at 2, 922337203685477580700 fs"
}

test "a pulse between two edges isn't seen" {
  expect outcome(changed("#15", "#11 b1 #\n#12 b0 #\n#15")) == clean
}

test "a bus is high only if all of its declared bits are 1" {
  high = Setup { level: :high }
  expect outcome(changed("b0 #", each("b1111 #", "B1111 #")), high) == clean
  expect outcome(changed("b0 #", each("b1 #", "b111 #", "1#", "bUUUU #", "bHHHH #", "")), high)
    == "quiet at 0, 5 ns"
}

test "a value is low only if all of its bits are 0" {
  expect outcome(changed("b0 #", each("b0000 #", "0#"))) == clean
  for digit in "1xXzZuUwWlLhH-".chars {
    expect outcome(changed("b0 #", "b0{digit} #")) == "quiet at 0, 5 ns"
    expect outcome(changed("b0 #", "{digit}#")) == "quiet at 0, 5 ns"
  }
}

test "values before the first time belong to time 0" {
  expect outcome(changed("#0 ", "")) == clean
  expect outcome(changed(`#0 $dumpvars 0! 1" b0 # $end`, `0! 1" b0 # #0 1!`)) == "hold at 1, 25 ns"
}

test "names are looked up in full, after any scope" {
  expect outcome(sample_dump, Setup { clock: "tb.clk", scope: none, prefix: "tb." }) == clean
  expect outcome(sample_dump, Setup { scope: "top" }) == "the dump has no signal named top.clk"
  expect outcome(changed(" rst ", " rst_n ")) == "the dump has no signal named tb.rst"

  inner = "$scope module dut $end $var reg 1 % rst $end $var real 64 $ gain $end $upscope $end"
  expect outcome(changed("$upscope", "{inner} $upscope").replace("#10", "#7 0% r1.5 $ #10"))
    == clean
  expect outcome(changed("$upscope", "$var reg 1 % rst $end $upscope"))
    == "on line 6, tb.rst is declared again with a different code"
}

test "the clock has to go from 0 to 1, and be known between its cycles" {
  expect outcome(changed("$dumpvars 0!", "$dumpvars 1!")) == "hold at 1, 25 ns"
  expect outcome(changed("#20 0!", "#20 x!\n#22 0!"))
    == "the clock tb.clk is unknown at 20 ns, between two cycles, so cycles could be missing"
  expect outcome(sample_dump.cut_text("#5").0) == "the clock tb.clk never rises from 0 to 1"
  expect outcome(sample_dump, Setup { clock: "tx" }) == "the clock tb.tx is wider than a bit"
}

test "$dumpoff makes every signal unknown, whatever it lists" {
  off = sample_dump + "\n#30 $dumpoff " + each(`x! x" bx #`, "", "0!") + " $end"
  expect outcome(off) == clean
  expect outcome(off + "\n#40 $dumpon 0! 0\" b0 # $end\n#45 1!")
    .starts_with("the clock tb.clk is unknown at 30 ns")
  expect outcome(changed("#10 0!", `#10 $dumpoff $end $dumpon 0! 1" $end`)) == "quiet at 1, 15 ns"
}

// This has a proper reset, and ends on its third edge.
const three_cycles = """
  $timescale 1 ns $end
  $var wire 1 ! clk $end
  $var wire 1 # rst $end
  $enddefinitions $end
  #0 0! 1#
  #5 1!
  #10 0!
  #15 1!
  #20 0! 0#
  #25 1!
  """

fn ending_with(end: Str) -> Text {
  dump = "{three_cycles} {end.replace("OFF", "$dumpoff x! x# $end")}"
  outcome(dump, Setup { scope: none, has_output: false })
}

test ending_with {
  "#30 0! 1# #35 1! OFF"                    => "deassert at 3, 35 ns"
  "OFF"                                     => "clean from 0 to 2"
  "#30 0! 1# #35 OFF"                       => "clean from 0 to 2"
  "#30 0! 1# #35 1! 0! OFF"                 => "clean from 0 to 2"
  "#30 0! 1# #35 $dumpoff 1! x# $end"       => "clean from 0 to 2"
  "OFF $dumpon 1! 0# $end #30 0! 1# #35 1!" => "deassert at 3, 35 ns"
}

test "a $dumpoff on an edge leaves the clock unknown from that time" {
  expect ending_with("OFF #30 $dumpon 0! 0# $end #35 1!")
    == "the clock clk is unknown at 25 ns, between two cycles, so cycles could be missing"
}

table Digit | written: Str {
  zero      | "0"
  one       | "1"
  unknown   | "x"
}

data Values { clk: Digit, rst: Digit }

fn Values.words(self) -> Text { "{@clk.written}! {@rst.written}#" }

// A pause is a $dumpoff that lists these values, and a $dumpon that gives the true ones back.
data Instant { values: Values, pauses: List<Values> }

test "a $dumpoff changes no finding, whatever it lists, if no time passes while it lasts" (
  instants: List<Instant>,
  listed_last: Values,
) {
  var plain = "", paused = ""
  for at, instant in instants {
    line = "#{30 + at} {instant.values.words()}\n"
    plain.add(line)
    paused.add(line)
    for listed in instant.pauses {
      paused.add("$dumpoff {listed.words()} $end $dumpon {instant.values.words()} $end\n")
    }
  }

  expect ending_with("{paused} $dumpoff {listed_last.words()} $end") == ending_with(plain)
}

test "comments, checkpoints and other signals' values are passed over" {
  others = changed("$upscope", "$var string 0 #1 state $end $var wire 0 $end none $end $upscope")
  extra = `$comment #1 b1 # $end sIDLE #1 b $end $dumpall 0! 1" $comment $end b0 # $end`
  expect outcome(others.replace("#10", "#10 {extra}")) == clean
}

// What's said of the dump when this is its line 12.
fn with_line_12(line: Str) -> Text { outcome(changed("#20 0!", line)) }

test with_line_12 {
  "#12 0!"               => "on line 12, the time goes backwards"
  "#9223372036854775808" => "line 12 has a time that isn't a whole number from 0 to 2^63 - 1"
  "#20.5"                => "line 12 has a time that isn't a whole number from 0 to 2^63 - 1"
  "#20 0%"               => "line 12 has a value for a code that wasn't declared"
  "#20 b00000 #"         => "on line 12, the value of tb.tx has no bits, or too many"
  "#20 b #"              => "on line 12, the value of tb.tx has no bits, or too many"
  "$dumpoff r0 # $end"   => "on line 12, tb.tx isn't made of bits"
  "#20 r0 #"             => "on line 12, tb.tx isn't made of bits"
}

test "a word that isn't a time or a value change is refused, and so is one that's out of place" {
  line = each("2!", "0 !", "b12 #", "$end", "$upscope $end", "$dumpall #20", "$dumpon $dumpoff")
  expect with_line_12(line)
    == "line 12 has something that isn't a time or a value change, or is out of place"
}

fn cut_after(text: Str) -> Text { outcome("{sample_dump.cut_text(text).0}{text}\n\n") }

test cut_after {
  ""                => "the dump ends on line 1, within its header"
  "$enddefinitions" => "the dump ends on line 7, within its header"
  "b0 #"            => "the dump ends on line 8, within a section"
  "b101"            => "the dump ends on line 11, within a value change"
}

test "a dump can't end within a comment" {
  expect outcome(sample_dump + " $comment") == "the dump ends on line 13, within a section"
}

test "a line may have 1 MiB" {
  size = each(4_096, 1 << 22)
  dump = sample_dump + "\n" + " ".repeat(1 << 20)
  expect Setup {}.outcome(dump + "\n", size) == clean
  expect Setup {}.outcome(dump + " \n", size) == "line 14 is longer than 1 MiB"
}

test "no damage to a dump makes the reader panic" (at: u8, removed: u8, added: List<u8>) {
  dump = sample_dump.bytes
  start = at % dump.size
  _ = outcome(concat([dump[..start], added, dump[min(start + removed % 16, dump.size)..]]))
}
