import ./rule { rules_of }
import ./rule_set { Bit, Output, Reset, RuleSet }

fn checked(resets: [Reset], signals: [Text], first_cycle: Cycle, rows: [List<Level>]) -> Findings {
  var checker = Checker(rules_of(RuleSet.of(resets)), signals, first_cycle)
  for row in rows { checker.add(row) }
  checker.findings()
}

test "a trace that lacks one of the rules' signals can't be checked" {
  reset = Reset { signal: "rst", active: :high, min_hold: 1, quiet: [Output { signal: "tx" }] }
  expect checked([reset], ["tx"], 0, [[:low]]) fails MissingSignal { name: "rst" }
  expect checked([reset], ["rst"], 0, [[:low]]) fails MissingSignal { name: "tx" }
}

test "violations are given in the trace's own cycle numbers, up to the largest" {
  reset = Reset { signal: "rst", active: :high, min_hold: 2 }
  findings = checked([reset], ["rst"], max_cycle - 1, [[:high], [:low]])
  expect findings.first_violations == [max_cycle, none] and findings.last_cycle == max_cycle
  expect not findings.is_clean()
  expect checked([reset], ["rst"], 7, [[:high], [:high], [:low]]).is_clean()
}

// A model that reads README.md's rules off whole waveforms, written with A for asserted, R for
// released and X for unknown. A reset line has S in place of each X of its start-up.
fn waveform(levels: [Level], active: Bit) -> Text {
  levels
    .map(level => {
      if level is :other { "X" } else if level.name == active.name { "A" } else { "R" }
    })
    .join("")
}

fn with_start_up(wave: Str) -> Text {
  start_up = wave.bytes.skip(0, "X")
  "S".repeat(start_up) + wave[start_up..]
}

fn exits(wave: Str) -> List<Int> {
  List
    .filled_by(wave.size, at => at)
    .filter(at => at > 0 and ["AR", "AX", "XR"].has(wave[at - 1..at + 1]))
}

fn model_hold(wave: Str, minimum: Size) -> Int? {
  if not wave.contains("A") and exits(wave).is_empty() { return wave.size - 1 }
  exits(wave).first_where(at => not wave[..at].ends_with("A".repeat(minimum)))
}

fn model_deassert(wave: Str) -> Int? {
  if wave.ends_with("R") { none } else { wave.size - 1 }
}

fn model_order(wave: Str, earlier: Str) -> Int? {
  exits(wave).first_where(at => {
    not (earlier[..at + 1].ends_with("RR") and earlier[..at].contains("A"))
  })
}

fn model_quiet(wave: Str, output: Str, grace: Size) -> Int? {
  var start = 0
  for stretch in wave.replace("S", "R").split('R') {
    for at in start + grace..start + stretch.size {
      if output[at] != 'A' { return at }
    }

    start += stretch.size + 1
  }

  none
}

type Minimum = Int where 1 <= it <= 3
data Levels { core: Level, tx: Level, power: Level }

test "the findings match a plain model" (
  first: Levels,
  rest: List<Levels>,
  power_active: Bit,
  core_active: Bit,
  quiet_level: Bit,
  min_hold: Minimum,
) {
  grace = each(0..min_hold)
  cycles = [first] + rest
  power = with_start_up(waveform(cycles.map(cycle => cycle.power), power_active))
  core = with_start_up(waveform(cycles.map(cycle => cycle.core), core_active))
  tx = waveform(cycles.map(cycle => cycle.tx), quiet_level)
  expected: List<Int?> = [
    model_hold(core, min_hold),
    model_deassert(core),
    model_order(core, power),
    model_quiet(core, tx, grace),
    model_hold(power, 1),
    model_deassert(power),
  ]

  quiet = [Output { signal: "tx", level: quiet_level, grace }]
  resets = [
    Reset { signal: "core", active: core_active, min_hold, after: ["power"], quiet },
    Reset { signal: "power", active: power_active, min_hold: 1 },
  ]

  rows: List<List<Level>> = cycles.map(cycle => [cycle.tx, :other, cycle.power, cycle.core])
  findings = checked(resets, ["tx", "unused", "power", "core"], 100, rows)
  expect findings.first_violations.map(cycle => cycle.map(it => it - 100)) == expected
  expect findings.is_clean() == expected.all(cycle => cycle is none)
}
