// Reads a trace file in pieces of any size, and feeds its rows to a checker. The file is CSV:
//
//     cycle,por_n,tx
//     0,0,00
//     1,1,3f
import csv
import ./checker { Checker, Cycle, Findings, MissingSignal }
import ./rule { Level, Rule }
import ./trace_format {
  are_findings_on, samples_in, cycle_of, has_columns, is_named, is_row, level_at, level_in,
  is_hopeless, filled, is_good_start, is_header, is_readable, lines_of, signals_of,
}

part proofs/trace_file

pub const max_line_bytes = 1 << 20

pub type Problem =
  | line_too_long
  | bad_header
  | needs_clock
  | repeated_signal(Text)
  | missing_signal(Text)
  | wrong_width(Size)  // the number of cells that a row should have
  | bad_cycle
  | wrong_cycle(Int)  // the cycle that should have come next
  | bad_value(Text)   // the signal whose cell it is
  | no_cycles

pub data Unreadable { line: Size, problem: Problem }

pub fn Unreadable.message(self) -> Text {
  match @problem {
    :line_too_long => "line {@line} is longer than 1 MiB"
    :bad_header => "line {@line} should be a CSV header whose first column is named cycle"
    :needs_clock => "this looks like a VCD dump, which needs a clock, so upload it with ?clock=NAME"
    :repeated_signal(name) => "the header has more than one column for {name}"
    :missing_signal(name) => "the header has no column for {name}"
    :wrong_width(cells) => "line {@line} should have {cells} cells, as the header does"
    :bad_cycle => "line {@line} should begin with a cycle number from 0 to 2^53 - 1"
    :wrong_cycle(cycle) => "line {@line} should be cycle {cycle}, since each cycle has one row"
    :bad_value(name) => "on line {@line}, the value of {name} isn't made of hex digits, x and z"
    :no_cycles => "the trace has no cycles"
  }
}

// The part of a file that comes after its header.
type Body {
  checker: Checker,
  is_watched: List<Bool>,  // for each signal, whether any rule names it
  row: List<Level>,        // kept between lines only to save allocating it
  lines: ProofOnly<List<List<u8>>> = proof_only([]),
}
  claim @is_watched.size == @checker.signals.size and @row.size == @checker.signals.size
  claim every at, signal in @checker.signals {
    @is_watched[at] == is_named(@checker.rules(), signal)
  }

  // The checker has been given each line once, in order, with the levels that its cells stand for.
  claim @checker.rows.size == @lines.size
  claim every at, line in @lines { has_levels(@checker.rows[at], line, @is_watched) }

spec fn has_levels(row: [Level], line: [u8], is_watched: [Bool]) -> Bool {
  row.size == is_watched.size and every at, level in row {
    if is_watched[at] { level_at(line, at) == level }
  }
}

type Stage = before_header | before_rows(List<Text>) | rows(Body)

// Whether the stage is the one that these lines lead to. None of them is blank.
spec fn Stage.has_read(self, rules: [Rule], lines: [List<u8>]) -> Bool {
  is_good_start(rules, lines) and match self {
    :before_header => lines.size == 0
    :before_rows(signals) => lines.size == 1 and signals == signals_of(lines[0])
    :rows(body) => lines.size >= 2
      and body.lines == lines[1..]
      and body.checker.rules() == rules
      and body.checker.signals == signals_of(lines[0])
      and cycle_of(lines[1]) == body.checker.first_cycle
  }
}

// What has been made of a file's whole lines.
type Progress {
  stage: Stage = :before_header,
  line_number: Size = 1,
  lines: ProofOnly<List<List<u8>>> = proof_only([]),
}

spec fn Progress.is_sound(self, rules: [Rule]) -> Bool {
  @stage.has_read(rules, filled(@lines)) and every line in @lines { line.size <= max_line_bytes }
}

// `file` is all of the pieces so far. Its methods take the reader, so one that has failed is gone,
// and can't go on to call the rest of the file clean.
pub type Reader {
  pub readonly rules: List<Rule>,
  pub readonly file: ProofOnly<List<u8>> = proof_only([]),
  progress: Progress = Progress {},
  unfinished_line: List<u8> = [],
}
  claim @file.parts('\n') == @progress.lines + [@unfinished_line]
  claim @progress.is_sound(@rules) and @unfinished_line.size <= max_line_bytes

pub fn Reader.new(take rules: List<Rule>) -> Reader {
  claim result.rules == old rules and result.file.size == 0

  Reader { rules }
}

pub fn Reader.after(take self, piece: [u8]) -> Reader {
  claim if succeeds {
    result.rules == old @rules and result.file == old @file + piece
  }

  claim if fails { is_hopeless(old @rules, old @file + piece) }

  spec file = @file + piece
  proof lines_go_on(@file, piece)
  rules = take @rules
  var progress = take @progress, unfinished_line = take @unfinished_line, rest = piece
  loop {
    invariant file.parts('\n') == progress.lines + (unfinished_line + rest).parts('\n')

    end = rest.find_or_end('\n')
    proof first_line_ends(unfinished_line, rest)
    proof a_bad_line_is_final(rules, file, progress.lines.size)
    if unfinished_line.size + end > max_line_bytes {
      fail progress.refusal(unfinished_line + rest[..end], :line_too_long)
    }

    if end == rest.size { break }
    if unfinished_line.is_empty() {
      progress.add_line(rest[..end], rules)
    } else {
      unfinished_line.extend(rest[..end])
      progress.add_line(unfinished_line, rules)
      unfinished_line.clear()
    }

    rest = rest[end + 1..]
  }

  unfinished_line.extend(rest)
  Reader { rules, file: proof_only(file), progress, unfinished_line }
}

// The last line doesn't need a line ending.
pub fn Reader.finish(take self) -> Findings {
  claim succeeds == is_readable(old @rules, old @file)
  claim if succeeds { are_findings_on(old @file, old @rules, result) }

  spec rules = @rules
  spec file = @file
  var progress = take @progress
  progress.add_line(@unfinished_line, @rules)
  :rows(body) = progress.stage else fail progress.unreadable(:no_cycles)
  prove every rule in rules { body.checker.samples_for(rule) == samples_in(file, rule) } by {
    samples_agree(body, file, rule)
  }

  body.checker.findings()
}

fn Progress.unreadable(self, take problem: Problem) -> Unreadable {
  Unreadable { line: @line_number, problem }
}

// Whatever is wrong with a dump's first line, it's more use to be told that it isn't CSV.
fn Progress.refusal(self, line: [u8], take problem: Problem) -> Unreadable {
  is_dump = @stage is :before_header and line.trim().starts_with("$")
  @unreadable(if is_dump { :needs_clock } else { problem })
}

fn Progress.add_line(edit self, line: [u8], rules: [Rule]) {
  proved require @is_sound(rules) and line.size <= max_line_bytes
  claim succeeds == is_good_start(rules, filled(old @lines + [copy line]))
  claim if succeeds { @lines == old @lines + [copy line] and @is_sound(rules) }

  proof one_more_line(@lines, line)
  cells = line.trim()
  if not cells.is_empty() {
    @stage.add_line(cells, rules, proof_only(filled(@lines))) catch problem {
      fail @refusal(line, problem)
    }
  }

  @line_number += 1
  @lines = proof_only(@lines + [copy line])
}

fn Stage.add_line(edit self, line: [u8], rules: [Rule], earlier: ProofOnly<List<List<u8>>>) {
  proved require @has_read(rules, earlier)
  claim succeeds == is_good_start(rules, earlier + [copy line])
  claim if succeeds { @has_read(rules, earlier + [copy line]) }

  match edit self {
    :before_header => self = :before_rows(signals_in(line))
    :before_rows(signals) => {
      var body = Body(rules, signals, cycle_in(line.cut(',').0))
      body.add_row(line)
      self = :rows(body)
    }
    :rows(body) => body.add_row(line)
  }
}

fn signals_in(header: [u8]) -> List<Text> {
  claim succeeds == is_header(header)
  claim if succeeds { result == signals_of(header) }

  text = header.utf8() else fail Problem.bad_header
  unpadded = csv.repair(text, ',', csv.Leniency { trim_around_quotes: true })
  rows = csv.rows(unpadded, ',') catch _ { fail Problem.bad_header }
  [names] = rows else fail Problem.bad_header
  if names.first()?.trim() != "cycle" { fail Problem.bad_header }
  names[1..].map(name => copy name.trim())
}

fn cycle_in(cell: [u8]) -> Cycle {
  number = cell.trim().parse_digits(10) else fail Problem.bad_cycle
  Cycle.of(number) else fail Problem.bad_cycle
}

fn Body.new(rules: [Rule], signals: [Text], first_cycle: Cycle) -> Body {
  claim succeeds == has_columns(rules, signals)
  claim if succeeds {
    result.checker.rules() == rules and result.checker.signals == signals
  }

  claim if succeeds {
    result.checker.first_cycle == first_cycle and result.lines.size == 0
  }

  watched = signals_named_by(rules)
  var found = Set<Text>()
  for at, signal in signals {
    invariant every name: Text {
      found.has(name) == (watched.has(name) and signals[..at].has(name))
    }

    if found.has(signal) { fail Problem.repeated_signal(signal) }
    if watched.has(signal) { found.add(signal) }
  }

  Body {
    checker: Checker(rules, signals, first_cycle) catch MissingSignal { name } {
      fail Problem.missing_signal(name)
    },
    is_watched: signals.map(signal => watched.has(signal)),
    row: List.filled(signals.size, Level.other),
  }
}

pub fn signals_named_by(rules: [Rule]) -> Set<Text> {
  claim every signal: Text { result.has(signal) == is_named(rules, signal) }

  var named = Set<Text>()
  for rule in rules {
    named.add(rule.line.signal)
    if rule.other_signal() is some(signal) { named.add(signal) }
  }

  named
}

fn Body.add_row(edit self, line: [u8]) {
  spec before = old @checker
  claim succeeds == is_row(before.rules(), before.signals, line, before.first_cycle + before.cycles)
  claim if succeeds { @lines == old @lines + [copy line] }
  claim @checker.rules() == before.rules() and @checker.signals == before.signals
  claim @checker.first_cycle == before.first_cycle

  // A cycle that's left out could be one at which a rule fails, so a gap is refused.
  expected = @checker.first_cycle + @checker.cycles
  end = line.find_or_end(',')
  if cycle_in(line[..end]) != expected { fail Problem.wrong_cycle(expected) }
  read_levels(line, end, @checker.signals, @is_watched, edit @row)
  @checker.add(@row)
  @lines = proof_only(@lines + [copy line])
}

// Reads the watched signals' cells into `row`. The cycle's cell ends at `cycle_end`.
fn read_levels(
  line: [u8],
  cycle_end: Size,
  signals: [Text],
  is_watched: [Bool],
  edit row: [Level],
) {
  proved require cycle_end == line.find_or_end(',')
  proved require row.size == is_watched.size and signals.size == is_watched.size
  spec cells = line.parts(',')
  claim if succeeds { has_levels(row, line, is_watched) }
  claim succeeds
    == (cells.size == row.size + 1 and every at in 0..row.size {
      if is_watched[at] { level_at(line, at) is not none }
    })

  var end = cycle_end
  for at, is_read in is_watched {
    invariant if end < line.size { line[end + 1..].parts(',') == cells[at + 1..] }

    if end == line.size { fail Problem.wrong_width(row.size + 1) }
    start = end + 1
    end = cell_end(line, start)
    if is_read {
      row[at] = level_of(line[start..end]) else fail Problem.bad_value(signals[at])
    }
  }

  if end != line.size { fail Problem.wrong_width(row.size + 1) }
}

// Most cells have a byte or two, for which this loop is quicker than `find_or_end`.
fn cell_end(line: [u8], start: Size) -> Size {
  proved require start <= line.size
  claim result == start + line[start..].find_or_end(',')

  var end = start
  while end < line.size and line[end] != ',' { end += 1 }
  end
}

const value_digits = ascii_set("0123456789abcdefABCDEFxzXZ")

fn level_of(cell: [u8]) -> Level? {
  claim result == level_in(cell)

  if cell is ['0'] { return :low }  // This is only a shortcut, for the commonest cell.
  digits = cell.trim()
  if digits is ['1'] { return :high }
  if digits.is_empty() { return none }
  if digits.all(digit => digit == '0') { return :low }
  if digits.all(digit => value_digits.has(digit)) { :other } else { none }
}
