// Reads a trace file in pieces of any size, and feeds its rows to a checker. The file is CSV:
//
//     cycle,por_n,tx
//     0,0,00
//     1,1,3f
import csv
import ./checker { Checker, Cycle, Findings, MissingSignal }
import ./rule { Level, Rule }
import ./trace_format { cycle_of, has_columns, is_named, is_row, level_at, level_in }

const max_line_bytes = 1 << 20

pub type Problem =
  | line_too_long
  | bad_header
  | repeated_signal(Text)
  | missing_signal(Text)
  | wrong_width(Size)  // the number of cells that a row should have
  | bad_cycle
  | wrong_cycle(Int)  // the cycle that should have come next
  | bad_value(Text)   // the signal whose cell it is
  | no_cycles

pub data Unreadable { line: Size, problem: Problem }

pub fn Unreadable.message(self) -> Text {
  match @problem {
    :line_too_long => "line {@line} is longer than 1 MiB"
    :bad_header => "line {@line} should be a CSV header whose first column is named cycle"
    :repeated_signal(name) => "the header has more than one column for {name}"
    :missing_signal(name) => "the header has no column for {name}"
    :wrong_width(cells) => "line {@line} should have {cells} cells, as the header does"
    :bad_cycle => "line {@line} should begin with a cycle number from 0 to 2^53 - 1"
    :wrong_cycle(cycle) => "line {@line} should be cycle {cycle}, since each cycle has one row"
    :bad_value(name) => "on line {@line}, the value of {name} isn't made of hex digits, x and z"
    :no_cycles => "the trace has no cycles"
  }
}

// The part of a file that comes after its header.
type Body {
  checker: Checker,
  is_watched: List<Bool>,  // for each signal, whether any rule names it
  row: List<Level>,        // kept between lines only to save allocating it
  lines: ProofOnly<List<List<u8>>> = proof_only([]),
}
  claim @is_watched.size == @checker.signals.size and @row.size == @checker.signals.size
  claim every at, signal in @checker.signals {
    @is_watched[at] == is_named(@checker.rules(), signal)
  }

  // The checker has been given each line once, in order, with the levels that its cells stand for.
  claim @checker.rows.size == @lines.size
  claim every at, line in @lines { has_levels(@checker.rows[at], line, @is_watched) }

spec fn has_levels(row: [Level], line: [u8], is_watched: [Bool]) -> Bool {
  row.size == is_watched.size and every at, level in row {
    if is_watched[at] { level_at(line, at) == level }
  }
}

type Stage = before_header | before_rows(List<Text>) | rows(Body)

pub type Reader {
  rules: List<Rule>,
  stage: Stage = :before_header,
  line_number: Size = 1,
  unfinished_line: List<u8> = [],
}

pub fn Reader.new(take rules: List<Rule>) -> Reader { Reader { rules } }

pub fn Reader.add(edit self, piece: [u8]) {
  var rest = piece
  loop {
    end = rest.find_or_end('\n')
    if @unfinished_line.size + end > max_line_bytes { fail @unreadable(:line_too_long) }
    if end == rest.size { return @unfinished_line.extend(rest) }
    if @unfinished_line.is_empty() {
      @add_line(rest[..end])
    } else {
      @unfinished_line.extend(rest[..end])
      @add_unfinished_line()
    }

    rest = rest[end + 1..]
  }
}

// The last line doesn't need a line ending.
pub fn Reader.finish(edit self) -> Findings {
  @add_unfinished_line()
  :rows(body) = @stage else fail @unreadable(:no_cycles)
  body.checker.findings()
}

fn Reader.unreadable(self, take problem: Problem) -> Unreadable {
  Unreadable { line: @line_number, problem }
}

fn Reader.add_unfinished_line(edit self) {
  line = replace(edit @unfinished_line, [])
  @add_line(line)
}

fn Reader.add_line(edit self, line: [u8]) {
  cells = line.trim()
  if not cells.is_empty() {
    @stage.add_line(cells, @rules) catch problem { fail @unreadable(problem) }
  }

  @line_number += 1
}

fn Stage.add_line(edit self, line: [u8], rules: [Rule]) {
  match edit self {
    :before_header => self = :before_rows(signals_in(line))
    :before_rows(signals) => {
      var body = Body(rules, signals, cycle_in(line.cut(',').0))
      body.add_row(line)
      self = :rows(body)
    }
    :rows(body) => body.add_row(line)
  }
}

fn signals_in(header: [u8]) -> List<Text> {
  text = header.utf8() else fail Problem.bad_header
  rows = csv.rows(text.trim_prefix("\u{feff}"), ',') catch _ { fail Problem.bad_header }
  [names] = rows else fail Problem.bad_header
  if names.first()?.trim() != "cycle" { fail Problem.bad_header }
  names[1..].map(name => copy name.trim())
}

fn cycle_in(cell: [u8]) -> Cycle {
  number = cell.trim().parse_digits(10) else fail Problem.bad_cycle
  Cycle.of(number) else fail Problem.bad_cycle
}

fn Body.new(rules: [Rule], signals: [Text], first_cycle: Cycle) -> Body {
  claim succeeds == has_columns(rules, signals)
  claim if succeeds {
    result.checker.rules() == rules and result.checker.signals == signals
  }

  claim if succeeds {
    result.checker.first_cycle == first_cycle and result.lines.size == 0
  }

  watched = signals_named_by(rules)
  var found = Set<Text>()
  for at, signal in signals {
    invariant every name: Text {
      found.has(name) == (watched.has(name) and signals[..at].has(name))
    }

    if found.has(signal) { fail Problem.repeated_signal(signal) }
    if watched.has(signal) { found.add(signal) }
  }

  Body {
    checker: Checker(rules, signals, first_cycle) catch MissingSignal { name } {
      fail Problem.missing_signal(name)
    },
    is_watched: signals.map(signal => watched.has(signal)),
    row: List.filled(signals.size, Level.other),
  }
}

fn signals_named_by(rules: [Rule]) -> Set<Text> {
  claim every signal: Text { result.has(signal) == is_named(rules, signal) }

  var named = Set<Text>()
  for rule in rules {
    named.add(rule.line.signal)
    if rule.other_signal() is some(signal) { named.add(signal) }
  }

  named
}

fn Body.add_row(edit self, line: [u8]) {
  spec before = old @checker
  claim succeeds == is_row(before.rules(), before.signals, line, before.first_cycle + before.cycles)
  claim if succeeds { @lines == old @lines + [copy line] }
  claim @checker.rules() == before.rules() and @checker.signals == before.signals
  claim @checker.first_cycle == before.first_cycle

  // A cycle that's left out could be one at which a rule fails, so a gap is refused.
  expected = @checker.first_cycle + @checker.cycles
  end = line.find_or_end(',')
  if cycle_in(line[..end]) != expected { fail Problem.wrong_cycle(expected) }
  read_levels(line, end, @checker.signals, @is_watched, edit @row)
  @checker.add(@row)
  @lines = proof_only(@lines + [copy line])
}

// Reads the watched signals' cells into `row`. The cycle's cell ends at `cycle_end`.
fn read_levels(
  line: [u8],
  cycle_end: Size,
  signals: [Text],
  is_watched: [Bool],
  edit row: [Level],
) {
  proved require cycle_end == line.find_or_end(',')
  proved require row.size == is_watched.size and signals.size == is_watched.size
  spec cells = line.parts(',')
  claim if succeeds { has_levels(row, line, is_watched) }
  claim succeeds
    == (cells.size == row.size + 1 and every at in 0..row.size {
      if is_watched[at] { level_at(line, at) is not none }
    })

  var end = cycle_end
  for at, is_read in is_watched {
    invariant end <= line.size and at < cells.size and (end == line.size) == (cells.size == at + 1)
    invariant if end < line.size { line[end + 1..].parts(',') == cells[at + 1..] }
    invariant every done in 0..at {
      if is_watched[done] { level_at(line, done) == row[done] }
    }

    if end == line.size { fail Problem.wrong_width(row.size + 1) }
    start = end + 1
    end = cell_end(line, start)
    prove line[start..end] == cells[at + 1]
    if is_read {
      row[at] = level_of(line[start..end]) else fail Problem.bad_value(signals[at])
    }
  }

  if end != line.size { fail Problem.wrong_width(row.size + 1) }
}

// Most cells have a byte or two, for which this loop is quicker than `find_or_end`.
fn cell_end(line: [u8], start: Size) -> Size {
  require start <= line.size
  claim result == start + line[start..].find_or_end(',')

  var end = start
  while end < line.size and line[end] != ',' { end += 1 }
  end
}

const value_digits = ascii_set("0123456789abcdefABCDEFxzXZ")

fn level_of(cell: [u8]) -> Level? {
  claim result == level_in(cell)

  digits = cell.trim()
  if digits is ['1'] { return :high }
  if digits.is_empty() { return none }
  if digits.all(digit => digit == '0') { return :low }
  if digits.all(digit => value_digits.has(digit)) { :other } else { none }
}
