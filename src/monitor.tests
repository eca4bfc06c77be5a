import ./rule { Demand }
import ./rule_set { GraceCycles, HoldCycles, Output }

table level_of(wave: u8) -> Level {
  '0'  => :low
  '1'  => :high
  else => :other
}

// Runs a rule over waveforms that have a character for each cycle.
fn first_in(demand: Demand, line: Str, second: Str? = none, active: Bit = :low) -> Size? {
  var monitor = Monitor(Rule { line: Line { signal: "rst", active }, demand })
  for at, wave in line.bytes {
    monitor.observe(Sample { line: level_of(wave), second: level_of((second else line)[at]) })
  }

  monitor.first_violation()
}

test "a line held for exactly its minimum passes, and one held for a cycle less fails" {
  minimum: HoldCycles = each(1, 2, 3, 1_000)
  expect first_in(:hold(minimum), "0".repeat(minimum) + "1") is none
  expect first_in(:hold(minimum), "0".repeat(minimum - 1) + "1") == minimum - 1
  expect first_in(:hold(minimum), "1".repeat(minimum) + "0", active: :high) is none
  expect first_in(:hold(minimum), "1".repeat(minimum - 1) + "0", active: :high) == minimum - 1
}

test "every reset pulse has to be long enough, and the first short one is reported" {
  expect first_in(:hold(3), "1100011") is none
  expect first_in(:hold(3), "00011001101") == 7
}

test "a line that's never asserted fails its hold at the last cycle" {
  expect first_in(:hold(1), "1111") == 3
}

test "an unknown level doesn't count as held" {
  expect first_in(:hold(2), "xx001") is none
  expect first_in(:hold(2), "xx01") == 3
  expect first_in(:hold(2), "0x01") == 1
  expect first_in(:hold(2), "00x1") == 3
  expect first_in(:hold(2), "0011x1") == 5
}

test "a line has to be released when the trace ends" {
  expect first_in(:deassert, "0011") is none
  expect first_in(:deassert, each("0000", "0110", "001x")) == 3
}

const after_power: Demand = :after(Line { signal: "power", active: :high })

test "a line deasserts at least a cycle after the earlier one" {
  expect first_in(after_power, "0001", "1100") is none
  expect first_in(after_power, "0011", "1100") == 2
  expect first_in(after_power, "0111", "1100") == 1
}

test "the earlier line has to have been reset, and still be released" {
  expect first_in(after_power, "001111", "000110") == 2
  expect first_in(after_power, "0001", "1001") == 3
  expect first_in(after_power, "0001", "10x0") == 3
  expect first_in(after_power, "0x001", "11100") == 1
}

test "the order holds in each reset, and not just the first" {
  expect first_in(after_power, "0010001", "1001100") is none
  expect first_in(after_power, "0010011", "1001110") == 5
  expect first_in(after_power, "0011001", "1000000") is none  // Only the later line is reset again.
}

test "an output is quiet from the first cycle of reset to the last" {
  quiet: Demand = :quiet(Output { signal: "tx" })
  expect first_in(quiet, "1001", "1001") is none
  expect first_in(quiet, "1001", "1101") == 1
  expect first_in(quiet, "1001", "0010") == 2
  expect first_in(quiet, "1001", "00x0") == 2
  expect first_in(quiet, "1x001", "11000") == 1
}

test "an output may be quiet when it's high" {
  quiet: Demand = :quiet(Output { signal: "cs_n", level: :high })
  expect first_in(quiet, "0011", "1100") is none
  expect first_in(quiet, "0011", "1000") == 1
}

test "an output isn't checked during its line's start-up, but is from the cycle after" {
  quiet: Demand = :quiet(Output { signal: "tx" })
  expect first_in(quiet, "x001", "1000") is none
  expect first_in(quiet, "xx01", "1x10") == 2
  expect first_in(quiet, "xxx", "1x1") is none
}

test "coming out of start-up isn't leaving reset, but coming out of a later unknown is" {
  expect first_in(:hold(2), "xx1001") is none
  expect first_in(:hold(2), "x1x1001") == 3
  expect first_in(:hold(2), "xx111") == 4  // It's never reset.
  expect first_in(after_power, "x1001", "11100") is none
  expect first_in(after_power, "x1x1001", "1111000") == 3
}

test "an output that goes quiet in exactly its grace passes, and one a cycle later fails there" {
  grace: GraceCycles = each(0, 1, 2, 1_000)
  before: Text = each("", "xx", "11", "x1")
  quiet: Demand = :quiet(Output { signal: "tx", grace })
  (line, start) = (before + "0".repeat(grace + 2) + "1", before.size)
  expect first_in(quiet, line, "1".repeat(start + grace) + "001") is none
  expect first_in(quiet, line, "1".repeat(start + grace) + "101") == start + grace
}

test "each reset has its own grace, but an unknown value doesn't start another" {
  quiet: Demand = :quiet(Output { signal: "tx", grace: 1 })
  expect first_in(quiet, "001001", "101101") is none
  expect first_in(quiet, "00x001", "101000") == 2
  expect first_in(quiet, "00x001", "100100") == 3
  expect first_in(quiet, "1x0001", "111000") == 2  // The stretch began at the x.
}
