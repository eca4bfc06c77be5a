// What a trace file means, as README.md gives it. Nothing here is run. It's what trace_file.stet is
// proved against, so it shares no code with that.
import csv
import system
import ./checker { Findings, column_of }
import ./rule { Level, Rule, Sample, is_first_violation, second_of }

spec fn is_value_digit(byte: u8) -> Bool {
  byte is '0'..='9' | 'a'..='f' | 'A'..='F' | 'x' | 'z' | 'X' | 'Z'
}

// Returns none if the cell isn't a value.
pub spec fn level_in(cell: [u8]) -> Level? {
  digits = cell.trim()
  if digits.size == 0 or not (every digit in digits { is_value_digit(digit) }) { return none }
  if every digit in digits { digit == '0' } { return :low }
  if digits == "1" { :high } else { :other }
}

// A row's first cell is its cycle, and the rest are the signals' values.
pub spec fn cycle_of(row: [u8]) -> Int? { row.parts(',')[0].trim().parse_digits(10) }

pub spec fn level_at(row: [u8], column: Int) -> Level? {
  cells = row.parts(',')
  if 0 <= column < cells.size - 1 { level_in(cells[column + 1]) } else { none }
}

pub spec fn is_named(rules: [Rule], signal: [u8]) -> Bool {
  any rule in rules { rule.line.signal == signal or second_of(rule) == signal }
}

// Each signal that a rule names has just one column.
pub spec fn has_columns(rules: [Rule], signals: [Text]) -> Bool {
  (every rule in rules {
    signals.has(rule.line.signal) and signals.has(second_of(rule))
  })
    and every i in 0..signals.size {
      every j in 0..i { signals[i] != signals[j] or not is_named(rules, signals[i]) }
    }
}

// Whether this is a row for that cycle, with a value for each signal that a rule names.
pub spec fn is_row(rules: [Rule], signals: [Text], row: [u8], cycle: Int) -> Bool {
  cycle_of(row) == cycle
    and cycle < 1 << 53
    and row.parts(',').size == signals.size + 1
    and every column, signal in signals {
      if is_named(rules, signal) { level_at(row, column) is not none }
    }
}

// A header is one record of CSV, whose first cell is "cycle". The rest name the signals.
pub spec fn is_header(line: [u8]) -> Bool {
  is_utf8(line)
    and csv.is_table(as_strict_csv(line), ',', system.no_limit)
    and records_in(line).size == 1
    and records_in(line)[0].size > 0
    and records_in(line)[0][0].trim() == "cycle"
}

pub spec fn records_in(line: [u8]) -> [List<List<u8>>] { csv.table_of(as_strict_csv(line), ',') }

// Drops a byte-order mark, and the spaces around quoted cells. The reader calls `csv.repair` too,
// so what that does is only tested.
pub spec fn as_strict_csv(line: [u8]) -> [u8] {
  opaque
  if line.size > Size.max_items() { return [] }  // Code can't be given more.
  leniency = csv.Leniency { trim_around_quotes: true }
  csv.without_bom(csv.repair(line.utf8() else "", ',', leniency), true)
}

pub spec fn signals_of(header: [u8]) -> [Text] {
  if not is_header(header) { return [] }
  records_in(header)[0][1..].map(name => name.trim().utf8() else "")
}

// The lines that aren't blank, without their padding.
pub spec fn filled(lines: [List<u8>]) -> [List<u8>] {
  lines.map(line => line.trim()).filter(line => line.size > 0)
}

// Whether nothing is wrong with these lines, as far as they go: a header, and then a row for each
// cycle.
pub spec fn is_good_start(rules: [Rule], lines: [List<u8>]) -> Bool {
  if lines.size == 0 { return true }
  if not is_header(lines[0]) { return false }
  if lines.size == 1 { return true }
  signals = signals_of(lines[0])
  first_cycle = cycle_of(lines[1]) else return false
  has_columns(rules, signals)
    and every at in 1..lines.size { is_row(rules, signals, lines[at], first_cycle + at - 1) }
}

pub spec fn lines_of(file: [u8]) -> [List<u8>] { filled(file.parts('\n')) }

pub spec fn is_readable(rules: [Rule], file: [u8]) -> Bool {
  (every line in file.parts('\n') { line.size <= 1 << 20 })
    and lines_of(file).size >= 2
    and is_good_start(rules, lines_of(file))
}

// Whether a file that starts like this is unreadable, however it goes on.
pub spec fn is_hopeless(rules: [Rule], start: [u8]) -> Bool {
  every rest: List<u8> { not is_readable(rules, start + rest) }
}

// What a rule sees in each row of a readable file.
pub spec fn samples_in(file: [u8], rule: Rule) -> [Sample] {
  lines = lines_of(file)
  header = lines.first() else return []
  signals = signals_of(header)
  line_at = column_of(rule.line.signal, signals) else return []
  second_at = column_of(second_of(rule), signals) else return []
  lines[1..].map(row => Sample {
    line: level_at(row, line_at) else :other,
    second: level_at(row, second_at) else :other,
  })
}

// Whether these are the right findings for the file.
pub spec fn are_findings_on(file: [u8], rules: [Rule], findings: Findings) -> Bool {
  lines = lines_of(file)
  is_readable(rules, file)
    and cycle_of(lines[1]) == findings.first_cycle
    and cycle_of(lines[lines.size - 1]) == findings.last_cycle
    and findings.times is none
    and findings.first_violations.size == rules.size
    and every index, rule in rules {
      is_first_violation(
        findings.first_violations[index],
        rule,
        samples_in(file, rule),
        findings.first_cycle,
      )
    }
}
