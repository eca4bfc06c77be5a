import ./rule { rules_of }
import ./rule_set { Output, Reset, RuleSet }
import ./trace_file { Reader }

type Wire = clk | rst | tx
type Step = wait | set(Wire, Level) | dump_off

// These are the hold, the deassertion and the quiet output, in that order.
fn tx_rules() -> List<Rule> {
  quiet = [Output { signal: "tx" }]
  rules_of(RuleSet.of([Reset { signal: "rst", active: :high, min_hold: 2, quiet }]))
}

// Each wait takes 10. The time is given again before every step.
fn sampled(steps: [Step]) -> TimedFindings {
  var sampler = Sampler(tx_rules(), ["clk", "rst", "tx"], [0, 1, 2])
  for step in steps {
    sampler.advance(sampler.now)
    match step {
      :wait => sampler.advance(sampler.now + 10)
      :set(wire, level) => sampler.set(Int(wire), level)
      :dump_off => sampler.forget_all()
    }
  }

  sampler.finish()
}

const rise: Step = :set(:clk, :high)
const fall: Step = :set(:clk, :low)
const in_reset: List<Step> = [fall, :set(:rst, :high), :set(:tx, :low), :wait]

test "a change at an edge's own time is seen by the next cycle, whichever is written first" {
  noise: Step = :set(:tx, :high)
  edge: List<Step> = each([rise, noise], [noise, rise])
  expect sampled(in_reset + edge + [:wait, fall, :wait, rise]).times[2] == 30
}

test "a time is one cycle if a $dumpoff finds that the clock has risen, whatever follows" {
  rest: List<Step> = each([], [:dump_off], [fall], [rise], [fall, rise, :dump_off])
  found = sampled(in_reset + [rise, :wait, fall, :wait, rise, :dump_off] + rest)
  expect found.findings.last_cycle == 1 and found.times == [none, 30, none]
}

test "otherwise, only the clock's last value at a time counts" {
  glitch: List<Step> = each([rise, fall], [:set(:clk, :other), fall], [:dump_off, fall])
  found = sampled(in_reset + [rise, :wait, fall, :wait] + glitch + [:wait, rise, fall, rise])
  expect found.findings.last_cycle == 1 and found.times[1] == 40
}

test "the clock may be unknown before the first cycle and after the last, but not between two" {
  lose: Step = each(:set(:clk, :other), :dump_off)
  expect sampled([rise, :wait, lose, :wait, fall, :wait, rise, :wait, lose]).times[1] == 30
  expect sampled([fall, :wait, lose, :wait, rise]) fails :never_rises

  lost: List<Step> = [fall, :wait, rise, :wait, lose, :wait]
  expect sampled(lost + [rise, :wait, fall, :wait, rise]) fails :unknown_between_cycles(20)
}

// A model that reads the ticket's rules off a table, which has every wire's last level at each
// time.
fn levels_by_time(steps: [Step]) -> List<[Level; 3]> {
  var rows = List<[Level; 3]>(), row = [Level.other; 3]
  for step in steps {
    match step {
      :wait => rows.push(row)
      :set(wire, level) => row[Int(wire)] = level
      :dump_off => row = [Level.other; 3]
    }
  }

  rows + [row]
}

// The rows in whose time a $dumpoff finds the clock high.
fn stopped_high(steps: [Step]) -> Set<Int> {
  var found = Set<Int>(), at = 0, clk = Level.other
  for step in steps {
    match step {
      :wait => at += 1
      :set(wire, level) => if wire is :clk { clk = level }
      :dump_off => {
        if clk is :high { found.add(at) }
        clk = :other
      }
    }
  }

  found
}

table cell_for(level: Level) -> Str {
  :low   => "0"
  :high  => "1"
  :other => "x"
}

type Ticks = Int where 0 <= it <= 40

test "changes get the findings of a CSV trace of their sampled levels, at their edges' times" (
  bursts: List<(List<Step>, Ticks)>,
  is_clock_sound: Bool,
) {
  var steps = List<Step>()
  for (burst, ticks) in bursts {
    steps.append(
      burst.filter(step => not (is_clock_sound and step is :dump_off | :set(:clk, :other)))
    )
    for _ in 0..ticks { steps.extend([:wait, fall, :wait, rise]) }
  }

  (rows, stopped) = (levels_by_time(steps), stopped_high(steps))
  edges = List
    .filled_by(rows.size, at => at)
    .filter(at => at > 0 and rows[at - 1][0] is :low and (rows[at][0] is :high or stopped.has(at)))
  if edges.is_empty() {
    expect sampled(steps) fails :never_rises
  } else if rows[edges[0]..edges[edges.size - 1]].any(row => row[0] is :other) {
    expect sampled(steps) fails :unknown_between_cycles(_)
  } else {
    var file = "cycle,rst,tx\n"
    for cycle, at in edges {
      file.add("{cycle},{cell_for(rows[at - 1][1])},{cell_for(rows[at - 1][2])}\n")
    }

    findings = Reader(tx_rules()).after(file).finish()
    times = findings.first_violations.map(found => found.map(cycle => Time(10 * edges[cycle])))
    expect sampled(steps) == TimedFindings { findings, times }
  }
}
