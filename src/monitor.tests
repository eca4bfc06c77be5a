import ./rule { Demand }
import ./rule_set { GraceCycles, HoldCycles }

table level_of(wave: u8) -> Level {
  '0'  => :low
  '1'  => :high
  else => :other
}

// Runs a rule over waveforms that have a character for each cycle.
fn first_in(demand: Demand, line: Str, second: Str? = none, active: Bit = :low) -> Size? {
  var monitor = Monitor(Rule { line: Line { signal: "rst", active }, demand })
  for at, wave in line.bytes {
    monitor.observe(Sample { line: level_of(wave), second: level_of((second else line)[at]) })
  }

  monitor.first_violation()
}

test "a line held for exactly its minimum passes, and one held for a cycle less fails" {
  minimum: HoldCycles = each(1, 2, 3, 1_000)
  expect first_in(:hold(minimum), "0".repeat(minimum) + "1") is none
  expect first_in(:hold(minimum), "0".repeat(minimum - 1) + "1") == minimum - 1
  expect first_in(:hold(minimum), "1".repeat(minimum) + "0", active: :high) is none
  expect first_in(:hold(minimum), "1".repeat(minimum - 1) + "0", active: :high) == minimum - 1
}

test "every reset pulse has to be long enough, and the first short one is reported" {
  expect first_in(:hold(3), "1100011") is none
  expect first_in(:hold(3), "00011001101") == 7
}

test "a line that's never asserted fails its hold at the last cycle" {
  expect first_in(:hold(1), "1111") == 3
}

test "an unknown level doesn't count as held" {
  expect first_in(:hold(2), "xx001") is none
  expect first_in(:hold(2), "xx01") == 3
  expect first_in(:hold(2), "0x01") == 1
  expect first_in(:hold(2), "00x1") == 3
  expect first_in(:hold(2), "0011x1") == 5
}

test "a line has to be released when the trace ends" {
  expect first_in(:deassert, "0011") is none
  expect first_in(:deassert, each("0000", "0110", "001x")) == 3
}

const after_power: Demand = :after(Line { signal: "power", active: :high })

test "a line deasserts at least a cycle after the earlier one" {
  expect first_in(after_power, "0001", "1100") is none
  expect first_in(after_power, "0011", "1100") == 2
  expect first_in(after_power, "0111", "1100") == 1
}

test "the earlier line has to have been reset, and still be released" {
  expect first_in(after_power, "001111", "000110") == 2
  expect first_in(after_power, "0001", "1001") == 3
  expect first_in(after_power, "0001", "10x0") == 3
  expect first_in(after_power, "0x001", "11100") == 1
}

test "the order holds in each reset, and not just the first" {
  expect first_in(after_power, "0010001", "1001100") is none
  expect first_in(after_power, "0010011", "1001110") == 5
  expect first_in(after_power, "0011001", "1000000") is none  // Only the later line is reset again.
}

test "an output is quiet from the first cycle of reset to the last" {
  quiet: Demand = :quiet(Output { signal: "tx" })
  expect first_in(quiet, "1001", "1001") is none
  expect first_in(quiet, "1001", "1101") == 1
  expect first_in(quiet, "1001", "0010") == 2
  expect first_in(quiet, "1001", "00x0") == 2
  expect first_in(quiet, "1x001", "11000") == 1
}

test "an output may be quiet when it's high" {
  quiet: Demand = :quiet(Output { signal: "cs_n", level: :high })
  expect first_in(quiet, "0011", "1100") is none
  expect first_in(quiet, "0011", "1000") == 1
}

test "an output isn't checked during its line's start-up, but is from the cycle after" {
  quiet: Demand = :quiet(Output { signal: "tx" })
  expect first_in(quiet, "x001", "1000") is none
  expect first_in(quiet, "xx01", "1x10") == 2
  expect first_in(quiet, "xxx", "1x1") is none
}

test "coming out of start-up isn't leaving reset, but coming out of a later unknown is" {
  expect first_in(:hold(2), "xx1001") is none
  expect first_in(:hold(2), "x1x1001") == 3
  expect first_in(:hold(2), "xx111") == 4  // It's never reset.
  expect first_in(after_power, "x1001", "11100") is none
  expect first_in(after_power, "x1x1001", "1111000") == 3
}

test "an output that goes quiet in exactly its grace passes, and one a cycle later fails there" {
  grace: GraceCycles = each(0, 1, 2, 1_000)
  before: Text = each("", "xx", "11", "x1")
  quiet: Demand = :quiet(Output { signal: "tx", grace })
  (line, start) = (before + "0".repeat(grace + 2) + "1", before.size)
  expect first_in(quiet, line, "1".repeat(start + grace) + "001") is none
  expect first_in(quiet, line, "1".repeat(start + grace) + "101") == start + grace
}

test "each reset has its own grace, but an unknown value doesn't start another" {
  quiet: Demand = :quiet(Output { signal: "tx", grace: 1 })
  expect first_in(quiet, "001001", "101101") is none
  expect first_in(quiet, "00x001", "101000") == 2
  expect first_in(quiet, "00x001", "100100") == 3
  expect first_in(quiet, "1x0001", "111000") == 2  // The stretch began at the x.
}

fn wave_of(levels: [Level]) -> Wave {
  var packed = Wave.steady(:other)
  for at, level in levels { packed = packed.changed(at, level) }
  packed
}

fn Monitor.state(self) -> (Size, Sample?, Size, Size, Bool, Bool, Size?) {
  (@cycles, @last, @held, @unreleased, @was_asserted, @was_earlier_asserted, @first_break)
}

// Expects a monitor that's given waves to keep in step with one that's given each cycle.
fn expect_waves_to_agree(rule: Rule, samples: [Sample]) {
  var by_cycles = Monitor(rule), by_waves = Monitor(rule)
  for chunk in samples.chunks(wave_cycles) {
    for sample in chunk { by_cycles.observe(sample) }
    (line, second) = (chunk.map(sample => sample.line), chunk.map(sample => sample.second))
    by_waves.observe_waves(wave_of(line), wave_of(second), chunk.size)
    expect by_waves.state() == by_cycles.state()
  }
}

// Runs of these lengths end on, and to either side of, the ends of waves.
table Length | cycles: Int {
  one        | 1
  two        | 2
  nearly     | 63
  whole      | 64
  over       | 65
  long       | 130
}

test "waves leave a monitor just as their cycles would" (
  runs: List<(Sample, Length)>,
  active: Bit,
  level: Bit,
  length: Length,
) {
  demand: Demand = each(
    :hold(length.cycles),
    :deassert,
    :after(Line { signal: "power", active: level }),
    :quiet(Output { signal: "tx", level, grace: length.cycles - 1 }),
  )

  samples = runs.flat_map(((sample, run)) => List.filled(run.cycles, sample))
  expect_waves_to_agree(Rule { line: Line { signal: "rst", active }, demand }, samples)
}

test "a grace is exact wherever in a wave it begins and ends" {
  set_time_limit(120s)
  grace: GraceCycles = each(0, 1, 62, 63, 64, 65, 130)
  quiet: Demand = :quiet(Output { signal: "tx", grace })
  for start in wave_cycles..=2 * wave_cycles {
    for noisy in [grace, grace + 1] {
      samples = List.filled(start, Sample { line: :high, second: :high })
        + List.filled(noisy, Sample { line: :low, second: :high })
        + List.filled(wave_cycles, Sample { line: :low, second: :low })
      expect_waves_to_agree(
        Rule { line: Line { signal: "rst", active: :low }, demand: quiet },
        samples,
      )
    }
  }
}
