// Checks cycles that each have a time, and whose levels are given only as they change. It keeps
// just the times of the violations, so its memory doesn't grow with the trace.
import ./checker { Checker, Findings }
import ./rule { Level, Rule }
import ./wave { Wave, wave_cycles }

// In a dump's own units.
pub type Time = Int where it >= 0

// `times` has an entry for each rule: the time of its first violation, or none if it held.
pub data TimedFindings { findings: Findings, times: List<Time?> }

// Signals that always have the same level share a wire.
pub type TimedChecker {
  checker: Checker,
  pub readonly wires: List<Size>,  // for each signal
  waves: List<Wave>,               // for each wire, its recent cycles and then its present level
  recent: List<Time> = [],         // the cycles that the checker hasn't been given yet
  pub readonly last_time: Time? = none,
  break_times: List<Time?>,  // for each rule
}

// Every wire starts unknown.
pub fn TimedChecker.new(rules: [Rule], signals: [Text], wires: [Size]) -> TimedChecker {
  require wires.size == signals.size and every wire in wires { wire < wires.size }

  TimedChecker {
    checker: Checker(rules, signals, 0),
    wires,
    waves: List.filled(wires.size, Wave.steady(:other)),
    break_times: List.filled_by(rules.size, _ => none),
  }
}

pub fn TimedChecker.level(self, wire: Size) -> Level { @waves[wire].level(wave_cycles - 1) }

// Gives a wire this level in the cycles that are added from now on.
pub fn TimedChecker.set(edit self, wire: Size, level: Level) {
  @waves[wire] = @waves[wire].changed(@recent.size, level)
}

pub fn TimedChecker.add_cycle(edit self, time: Time) {
  @recent.push(time)
  @last_time = time
  if @recent.size == wave_cycles { @check_recent() }
}

fn TimedChecker.check_recent(edit self) {
  start = @checker.cycles
  @checker.add_waves(@wires.map(wire => @waves[wire]), @recent.size)
  for index, edit time in @break_times {
    if @checker.first_break(index) is some(at) and at >= start { time = @recent[at - start] }
  }

  for edit wave in @waves { wave = Wave.steady(wave.level(wave_cycles - 1)) }
  @recent.clear()
}

// Returns none if there were no cycles.
pub fn TimedChecker.finish(take self) -> TimedFindings? {
  last_time = try @last_time
  @check_recent()
  findings = @checker.findings()

  // A rule that fails without having broken was left undone, at the last cycle.
  times = List.filled_by(@break_times.size, index => {
    findings.first_violations[index].map(_ => @break_times[index] else last_time)
  })

  TimedFindings { findings, times }
}
