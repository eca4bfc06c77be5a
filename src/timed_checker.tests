import ./rule { rules_of }
import ./rule_set { Output, Reset, RuleSet }

const signals: List<Text> = ["power", "core", "tx"]

// These are power's hold and deassertion, and then core's hold, deassertion, order and output.
fn soc_rules() -> List<Rule> {
  quiet = [Output { signal: "tx", grace: 1 }]
  rules_of(RuleSet.of([
    Reset { signal: "power", active: :low, min_hold: 2 },
    Reset { signal: "core", active: :high, min_hold: 3, after: ["power"], quiet },
  ]))
}

fn time_of(cycle: Int) -> Time { cycle * cycle + 5 }

fn checked(rows: [[Level; 3]], wires: [Size] = [0, 1, 2]) -> TimedFindings? {
  var checker = TimedChecker(soc_rules(), signals, wires)
  for cycle, row in rows {
    for wire, level in row {
      if level != checker.levels[wire] { checker.set(wire, level) }
    }

    checker.add_cycle(time_of(cycle))
  }

  checker.finish()
}

test "there are no findings without a cycle" { expect checked([]) is none }

test "a violation has its own cycle's time, wherever in a wave that is" {
  cycle = each(2, 62, 63, 64, 65, 127, 128)
  last = cycle + each(0, 1, 64, 200)
  held: List<[Level; 3]> = List.filled(cycle, [:low, :high, :low])
  noisy: List<[Level; 3]> = List.filled(last + 1 - cycle, [:high, :high, :high])
  expect checked(held + noisy)?.times == [none, none, none, time_of(last), none, time_of(cycle)]
}

test "signals that share a wire have its level" {
  found = checked(List.filled(3, [:low, :high, :low]), wires: [0, 1, 1])
  expect found?.findings.first_violations[5] == 1
}

type RunLength = Int where 1 <= it <= 70

test "the findings are those of a plain checker, at their cycles' times" (
  first: [Level; 3],
  runs: List<([Level; 3], RunLength)>,
) {
  rows = [first] + runs.flat_map(((row, length)) => List.filled(length, row))
  var plain = Checker(soc_rules(), signals, 0)
  for row in rows { plain.add(row) }
  findings = plain.findings()
  times = findings.first_violations.map(found => found.map(cycle => time_of(cycle)))
  expect checked(rows) == TimedFindings { findings, times }
}
