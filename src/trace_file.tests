import ./rule { rules_of }
import ./rule_set { Output, Reset, RuleSet, SignalName }

// Its rules are the hold, the deassertion and the quiet output, in that order.
fn reader() -> Reader {
  reset = Reset { signal: "rst_n", active: :low, min_hold: 2, quiet: [Output { signal: "tx" }] }
  Reader(rules_of(RuleSet.of([reset])))
}

fn read_in_pieces(file: [u8], size: Size) -> Findings {
  var trace = reader()
  for piece in file.chunks(size) { trace = trace.after(piece) }
  trace.finish()
}

// Reads the file in each of these ways, so that lines are cut at every place.
fn findings_of(file: [u8]) -> Findings { read_in_pieces(file, each(1, 2, 7, 1 << 22)) }

fn problem_in(file: [u8]) -> Text {
  _ = findings_of(file) catch Unreadable(e) { return e.message() }
  "none"
}

test "columns are found by name, and the others are ignored" {
  findings = findings_of("cycle,note,tx,note,rst_n\n5,?,0,,0\n6,?,1,,0\n7,?,1,,1\n")
  expect findings == Findings { first_cycle: 5, last_cycle: 7, first_violations: [none, none, 6] }
}

test "padding, blank lines, CR LF, a byte-order mark and quoted names are accepted" {
  file = "\u{feff}\"cycle\", rst_n ,\"tx\"\r\n\r\n   0, 0 , 000\r\n   1,0,0\r\n\n   2,1,0"
  expect findings_of(file).is_clean() and findings_of(file).last_cycle == 2
}

test "spaces around a quoted name are ignored too" {
  expect problem_in(`"cycle", "rst_n", "tx"` + "\n0, 0, 0") == "none"
}

type Padding = bare | space | tab | both
type Letter = plain | space | comma | quote | accent
data HeaderCell { before: Padding, is_quoted: Bool, after: Padding }

table padding_for(padding: Padding) -> Str {
  :bare  => ""
  :space => " "
  :tab   => "\t"
  :both  => "  \t "
}

table text_for(letter: Letter) -> Str {
  :plain  => "a"
  :space  => " "
  :comma  => ","
  :quote  => "\""
  :accent => "é"
}

// Writes a name as README.md allows, with no help from the CSV library.
fn HeaderCell.with_name(self, name: Str) -> Text {
  needs_quotes = name.contains(",") or name.contains("\"")
  quoted = "\"" + name.replace("\"", "\"\"") + "\""
  written: Text = if @is_quoted or needs_quotes { quoted } else { name }
  "{padding_for(@before)}{written}{padding_for(@after)}"
}

test "a header gives the names that were written, however each is quoted and padded" (
  has_mark: Bool,
  first: HeaderCell,
  rest: List<(HeaderCell, List<Letter>)>,
) {
  mark = if has_mark { "\u{feff}" } else { "" }
  var header = "{mark}{first.with_name("cycle")}", names = List<Text>()
  for (cell, letters) in rest {
    name = letters.map(letter => text_for(letter)).join("")
    header.add(",{cell.with_name(name)}")
    names.push(name.trim())
  }

  expect signals_in(header) == names
}

test "any rule set that's accepted has a trace that can be read" (
  line: SignalName,
  output: SignalName,
) {
  reset = Reset { signal: line, active: :high, min_hold: 1, quiet: [Output { signal: output }] }
  rule_set = RuleSet.of([reset]) catch _ { return }
  cell = HeaderCell { before: :bare, is_quoted: true, after: :bare }
  names = Set.of([line, output]).keys()
  header = names.map(name => cell.with_name(name)).join(",")
  file = "cycle,{header}\n0{",0".repeat(names.size)}"
  expect Reader(rules_of(rule_set)).after(file).finish().last_cycle == 0
}

test "a last line with no ending is checked too" {
  expect findings_of("cycle,rst_n,tx\n0,0,0\n1,1,0").first_violations == [1, none, none]
}

test "a bus is quiet only if all of its digits are zero" {
  value = each("1", "01", "10", "00f0", "x", "0x00", "Z")
  expect findings_of("cycle,rst_n,tx\n0,0,0000\n1,0,{value}\n2,1,0").first_violations[2] == 1
}

test "a header has to name each of the rules' signals once" {
  expect problem_in("cycle,rst_n\n0,0") == "the header has no column for tx"
  expect problem_in("cycle,tx,rst_n,tx\n0,0,0,1") == "the header has more than one column for tx"
  expect problem_in(each("time,rst_n,tx\n0,0,0", "0,0,0", "cycle,\"rst_n,tx"))
    == "line 1 should be a CSV header whose first column is named cycle"
}

test "a file that begins with $ is told that a dump needs a clock" {
  expect problem_in(each("$date today $end", "\n  $date\n$end", "$"))
    == "this looks like a VCD dump, which needs a clock, so upload it with ?clock=NAME"
  expect read_in_pieces("$date".repeat(1 << 18), 4_096) fails Unreadable {
    problem: :needs_clock,
    ..,
  }

  expect problem_in("cycle,rst_n,tx\n$end").starts_with("line 2 should begin with a cycle")
}

test "a trace with no cycles isn't clean" {
  expect problem_in(each("", "\n\n", "cycle,rst_n,tx\n")) == "the trace has no cycles"
}

test "a cycle that's skipped, repeated or out of order is refused" {
  expect problem_in("cycle,rst_n,tx\n4,0,0\n\n{each(6, 4, 3)},0,0")
    == "line 4 should be cycle 5, since each cycle has one row"
}

test "a cycle is a whole number that JSON can carry" {
  cycle = each("", "-1", "1.0", "9007199254740992", "99999999999999999999")
  expect problem_in("cycle,rst_n,tx\n{cycle},0,0")
    == "line 2 should begin with a cycle number from 0 to 2^53 - 1"
  expect problem_in("cycle,rst_n,tx\n9007199254740991,0,0") == "none"
}

test "a row that's cut short or too wide is refused" {
  expect problem_in("cycle,rst_n,tx\n0,0,0\n{each("1", "1,0", "1,0,0,", "1,0,0,0")}")
    == "line 3 should have 3 cells, as the header does"
}

test "a value that can't be read is refused" {
  expect problem_in("cycle,rst_n,tx\n0,0,{each("", "low", "0 0", "-0")}")
    == "on line 2, the value of tx isn't made of hex digits, x and z"
}

test "a line may have 1 MiB" {
  size = each(4_096, 1 << 22)
  file = "cycle,rst_n,tx\n0,0," + "0".repeat((1 << 20) - 4)
  expect read_in_pieces(file + "\n", size).last_cycle == 0
  expect read_in_pieces(file + "0\n", size) fails Unreadable { line: 2, problem: :line_too_long }
}

type PieceSize = Int where 1 <= it <= 40

table cell_for(level: Level) -> Str {
  :low   => "0"
  :high  => "1"
  :other => "x"
}

test "a file gives the same findings as its rows do" (
  first_cycle: u32,
  rows: List<(Level, Level)>,
  size: PieceSize,
) {
  var file = "cycle,rst_n,tx\n", checker = Checker(reader().rules, ["rst_n", "tx"], first_cycle)
  for at, (reset, output) in rows {
    file.add("{Int(first_cycle) + at},{cell_for(reset)},{cell_for(output)}\n")
    checker.add([reset, output])
  }

  if rows.is_empty() {
    expect read_in_pieces(file, size) fails Unreadable { problem: :no_cycles, .. }
  } else {
    expect read_in_pieces(file, size) == checker.findings()
  }
}

test "no damage to a file makes the reader panic" (at: u8, removed: PieceSize, added: List<u8>) {
  file = "cycle,rst_n,tx\n0,0,0\n1,0,0\n2,1,ff\n".bytes
  start = at % file.size
  damaged = concat([file[..start], added, file[min(start + removed - 1, file.size)..]])
  _ = read_in_pieces(damaged, 5) catch Unreadable(_) { return }
}
