// What a trace file means, as README.md gives it. Nothing here is run. It's what trace_file.stet is
// proved against, so it shares no code with that.
import ./rule { Level, Rule, second_of }

spec fn is_value_digit(byte: u8) -> Bool {
  byte is '0'..='9' | 'a'..='f' | 'A'..='F' | 'x' | 'z' | 'X' | 'Z'
}

// Returns none if the cell isn't a value.
pub spec fn level_in(cell: [u8]) -> Level? {
  digits = cell.trim()
  if digits.size == 0 or not (every digit in digits { is_value_digit(digit) }) { return none }
  if every digit in digits { digit == '0' } { return :low }
  if digits == "1" { :high } else { :other }
}

// A row's first cell is its cycle, and the rest are the signals' values.
pub spec fn cycle_of(row: [u8]) -> Int? { row.parts(',')[0].trim().parse_digits(10) }

pub spec fn level_at(row: [u8], column: Int) -> Level? {
  cells = row.parts(',')
  if 0 <= column < cells.size - 1 { level_in(cells[column + 1]) } else { none }
}

pub spec fn is_named(rules: [Rule], signal: [u8]) -> Bool {
  any rule in rules { rule.line.signal == signal or second_of(rule) == signal }
}

// Each signal that a rule names has just one column.
pub spec fn has_columns(rules: [Rule], signals: [Text]) -> Bool {
  (every rule in rules {
    signals.has(rule.line.signal) and signals.has(second_of(rule))
  })
    and every i in 0..signals.size {
      every j in 0..i { signals[i] != signals[j] or not is_named(rules, signals[i]) }
    }
}

// Whether this is a row for that cycle, with a value for each signal that a rule names.
pub spec fn is_row(rules: [Rule], signals: [Text], row: [u8], cycle: Int) -> Bool {
  cycle_of(row) == cycle
    and cycle < 1 << 53
    and row.parts(',').size == signals.size + 1
    and every column, signal in signals {
      if is_named(rules, signal) { level_at(row, column) is not none }
    }
}
