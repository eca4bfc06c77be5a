// Checks cycles that each have a time, and whose levels are given only as they change. It keeps
// just the times of the violations, so its memory doesn't grow with the trace.
import ./checker { Checker, Findings, column_of }
import ./rule { Level, Rule, Sample, is_first_violation, second_of }
import ./wave { Wave, wave_cycles }

// In a dump's own units.
pub type Time = Int where it >= 0

// `times` has an entry for each rule: the time of its first violation, or none if it held.
pub data TimedFindings { findings: Findings, times: List<Time?> }

// Signals that always have the same level share a wire. `rows` has each wire's level in each cycle
// so far, and `times` has those cycles' times.
pub type TimedChecker {
  pub readonly wires: List<Size>,    // for each signal
  pub readonly levels: List<Level>,  // for each wire, what the next cycle will see
  pub readonly rows: ProofOnly<List<List<Level>>> = proof_only([]),
  pub readonly times: ProofOnly<List<Time>> = proof_only([]),
  checker: Checker,
  recent: List<Time> = [],  // the cycles that the checker hasn't been given yet
  last_time: Time? = none,
  waves: List<Wave>,         // for each wire, its levels in those
  break_times: List<Time?>,  // for each rule
}
  claim @checker.signals.size == @wires.size and @checker.first_cycle == 0
  claim @levels.size == @wires.size and @waves.size == @wires.size
  claim every wire in @wires { wire < @wires.size }
  claim @rows.size == @times.size and every row in @rows { row.size == @wires.size }
  claim @checker.cycles + @recent.size == @times.size and @recent.size <= 64
  claim @recent == @times[@checker.cycles..] and @last_time == @times.last()
  claim every cycle, row in @checker.rows {
    every signal, wire in @wires { row.get(signal) == @rows[cycle][wire] }
  }
  claim every wire, wave in @waves {
    every i in 0..64 {
      wave.at(i) == if i < @recent.size { @rows[@checker.cycles + i][wire] } else { @levels[wire] }
    }
  }
  claim @break_times.size == @checker.rules().size
  claim every index, time in @break_times {
    if @checker.break_of(index) is some(at) {
      at < @checker.cycles and time == @times[at]
    } else {
      time is none
    }
  }

pub spec fn TimedChecker.rules(self) -> [Rule] { @checker.rules() }
pub spec fn TimedChecker.signals(self) -> [Text] { @checker.signals }

// Every wire starts unknown.
pub fn TimedChecker.new(rules: [Rule], signals: [Text], wires: [Size]) -> TimedChecker {
  require wires.size == signals.size and every wire in wires { wire < wires.size }
  claim if succeeds {
    result.rules() == rules and result.signals() == signals and result.wires == wires
  }

  claim if succeeds {
    result.times.size == 0 and every level in result.levels { level is :other }
  }

  TimedChecker {
    wires,
    levels: List.filled(wires.size, Level.other),
    checker: Checker(rules, signals, 0),
    waves: List.filled(wires.size, Wave.steady(:other)),
    break_times: List.filled_by(rules.size, _ => none),
  }
}

pub spec fn TimedChecker.has_setup_of(self, other: TimedChecker) -> Bool {
  @rules() == other.rules() and @signals() == other.signals() and @wires == other.wires
}

pub fn TimedChecker.has_cycles(self) -> Bool {
  claim result == (@times.size > 0)

  @last_time is not none
}

pub fn TimedChecker.set(edit self, wire: Size, level: Level) {
  claim @levels == (old @levels).with_item_at(wire, level)
  claim @rows == old @rows and @times == old @times and @has_setup_of(old self)

  @levels[wire] = level
  @waves[wire] = @waves[wire].changed(@recent.size, level)
}

pub fn TimedChecker.add_cycle(edit self, time: Time) {
  claim @rows == old @rows + [@levels] and @times == old @times + [time]
  claim @levels == old @levels and @has_setup_of(old self)

  if @recent.size == wave_cycles { @check_recent() }
  @recent.push(time)
  @last_time = time
  @rows = proof_only(@rows + [@levels])
  @times = proof_only(@times + [time])
}

fn TimedChecker.check_recent(edit self) {
  claim @recent.is_empty() and @rows == old @rows and @times == old @times
  claim @levels == old @levels and @has_setup_of(old self)

  start = @checker.cycles
  @checker.add_waves(@wires.map(wire => @waves[wire]), @recent.size)
  for index, edit time in @break_times {
    if @checker.first_break(index) is some(at) and at >= start { time = @recent[at - start] }
  }

  @waves = @levels.map(level => Wave.steady(level))
  @recent.clear()
}

// Returns none if there's no such signal.
pub spec fn wire_of(name: Text, signals: [Text], wires: [Size]) -> Size? {
  wires.get(try column_of(name, signals))
}

// What a rule sees in each cycle.
pub spec fn TimedChecker.samples_for(self, rule: Rule) -> [Sample] {
  line = wire_of(rule.line.signal, @signals(), @wires) else return []
  second = wire_of(second_of(rule), @signals(), @wires) else return []
  @rows.map(row => Sample { line: row.get(line) else :other, second: row.get(second) else :other })
}

// Whether each violation is given its own cycle's time, and a rule that held is given none.
pub spec fn TimedFindings.has_times_from(self, cycle_times: [Int]) -> Bool {
  @findings.first_cycle == 0
    and @findings.last_cycle == cycle_times.size - 1
    and @times.size == @findings.first_violations.size
    and every index, first in @findings.first_violations {
      if first is some(cycle) {
        cycle < cycle_times.size and @times[index] == cycle_times[cycle]
      } else {
        @times[index] is none
      }
    }
}

// Returns none if there were no cycles.
pub fn TimedChecker.finish(take self) -> TimedFindings? {
  claim (result is none) == (old @times.size == 0)
  claim if result is some(found) {
    found.has_times_from(old @times)
      and found.findings.first_violations.size == (old self).rules().size
      and every index, rule in (old self).rules() {
        is_first_violation(
          found.findings.first_violations[index],
          rule,
          (old self).samples_for(rule),
          0,
        )
      }
  }

  spec before = self
  last_time = try @last_time
  @check_recent()
  findings = @checker.findings()
  prove every rule in @rules() { @checker.samples_for(rule) == before.samples_for(rule) }

  // A rule that fails without having broken was left undone, at the last cycle.
  times = List.filled_by(@break_times.size, index => {
    findings.first_violations[index].map(_ => @break_times[index] else last_time)
  })

  TimedFindings { findings, times }
}
