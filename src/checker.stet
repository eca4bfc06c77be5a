// Checks all of a rule set's rules against a trace's rows, and gives the verdict.
import ./monitor { Monitor }
import ./rule { Level, Rule, Sample, fails_at, is_first_violation, second_of }
import ./rule_set { max_cycle }
import ./wave { Wave, WaveSize, rows_of }

pub type Cycle = Int where 0 <= it <= max_cycle

// `first_violations` has an entry for each rule, which is none if the rule held.
// Only a dump has `times`, which has the time of each of those cycles.
pub data Findings {
  first_cycle: Cycle,
  last_cycle: Cycle,
  first_violations: List<Cycle?>,
  times: List<Text?>? = none,
}

pub fn Findings.is_clean(self) -> Bool { @first_violations.all(cycle => cycle is none) }

pub data MissingSignal { name: Text }

fn second_signal(rule: Rule) -> Str {
  claim result == second_of(rule)

  rule.other_signal() else rule.line.signal
}

pub spec fn column_of(name: Text, signals: [Text]) -> Int? {
  signals.find_where(signal => signal == name)
}

// A monitor, and where in a row its two signals are.
type Probe { monitor: Monitor, line_at: Size, second_at: Size }

spec fn is_wired(probe: Probe, signals: [Text]) -> Bool {
  column_of(probe.monitor.rule.line.signal, signals) == probe.line_at
    and column_of(second_of(probe.monitor.rule), signals) == probe.second_at
}

spec fn has_seen(probe: Probe, rows: [List<Level>]) -> Bool {
  probe.monitor.seen.size == rows.size and every at, row in rows {
    row.get(probe.line_at) == probe.monitor.seen[at].line
      and row.get(probe.second_at) == probe.monitor.seen[at].second
  }
}

// `rows` is the trace so far, with a level for each of `signals` in each row.
pub type Checker {
  pub readonly signals: List<Text>,
  pub readonly first_cycle: Cycle,
  pub readonly cycles: Size = 0,
  pub readonly rows: ProofOnly<List<List<Level>>> = proof_only([]),
  probes: List<Probe>,
}
  claim @cycles == @rows.size
  claim every probe in @probes { is_wired(probe, @signals) and has_seen(probe, @rows) }

pub spec fn Checker.rules(self) -> [Rule] { @probes.map(probe => probe.monitor.rule) }

pub fn Checker.new(rules: [Rule], signals: [Text], first_cycle: Cycle) -> Checker {
  claim succeeds == every rule in rules {
    signals.has(rule.line.signal) and signals.has(second_of(rule))
  }

  claim if succeeds { result.rules() == rules and result.signals == signals }
  claim if succeeds { result.first_cycle == first_cycle and result.cycles == 0 }
  claim if succeeds {
    every index in 0..rules.size { result.break_of(index) is none }
  }

  places = places_of(signals)
  var probes = List<Probe>()
  for rule in rules {
    line_at = place_of(rule.line.signal, places)
    second_at = place_of(second_signal(rule), places)
    probes.push(Probe { monitor: Monitor(rule), line_at, second_at })
  }

  Checker { signals, first_cycle, probes }
}

// A header can have a million columns, which is too many to search for each rule.
fn places_of(signals: [Text]) -> Map<Text, Size> {
  claim every name: Text { result.get(name) == column_of(name, signals) }

  var places = Map<Text, Size>()
  for at, signal in signals {
    invariant every name: Text { places.get(name) == column_of(name, signals[..at]) }

    if not places.has(signal) { places[signal] = at }
  }

  places
}

fn place_of(name: Str, places: Map<Text, Size>) -> Size {
  places.get(name) else fail MissingSignal { name }
}

// Adds the next cycle.
pub fn Checker.add(edit self, row: [Level]) {
  require row.size == @signals.size
  claim @rows == old @rows + [copy row] and @rules() == (old self).rules()
  claim @signals == old @signals and @first_cycle == old @first_cycle

  for edit probe in @probes {
    probe.monitor.observe(Sample { line: row[probe.line_at], second: row[probe.second_at] })
  }

  @cycles += 1
  @rows = proof_only(@rows + [copy row])
}

// The cycle, counting from 0, at which the rule in place `index` has first broken so far.
pub spec fn Checker.break_of(self, index: Int) -> Size? { @probes.get(index)?.monitor.first_break }

// Adds the next `count` cycles, from a wave for each signal.
pub fn Checker.add_waves(edit self, waves: [Wave], count: WaveSize) {
  require waves.size == @signals.size
  claim @rows == old @rows + rows_of(waves, count) and @rules() == (old self).rules()
  claim @signals == old @signals and @first_cycle == old @first_cycle
  claim every index in 0..@rules().size {
    @break_of(index) == (old self).break_of(index)
      or ((old self).break_of(index) is none
        and @break_of(index) is some(at)
        and old @cycles <= at < @cycles)
  }

  for edit probe in @probes {
    probe.monitor.observe_waves(waves[probe.line_at], waves[probe.second_at], count)
  }

  @cycles += count
  @rows = proof_only(@rows + rows_of(waves, count))
}

pub fn Checker.first_break(self, index: Size) -> Size? {
  claim result == @break_of(index)

  @probes[index].monitor.first_break
}

// Whether the rule in place `index` fails at this cycle, by the trace's own numbers.
spec fn Checker.fails_in(self, index: Int, cycle: Int) -> Bool {
  0 <= index < @probes.size
    and fails_at(@probes[index].monitor.rule, @probes[index].monitor.seen, cycle - @first_cycle)
}

// What a rule sees in the rows, from the columns that have its signals' names.
pub spec fn Checker.samples_for(self, rule: Rule) -> [Sample] {
  line_at = column_of(rule.line.signal, @signals) else return []
  second_at = column_of(second_of(rule), @signals) else return []
  @rows.map(row => Sample {
    line: row.get(line_at) else :other,
    second: row.get(second_at) else :other,
  })
}

pub fn Checker.findings(self) -> Findings {
  require @cycles > 0 and @first_cycle + @cycles - 1 <= max_cycle
  claim result.first_cycle == @first_cycle and result.last_cycle == @first_cycle + @cycles - 1
  claim result.first_violations.size == @rules().size and result.times is none

  // Each entry belongs to the rule in the same place, and comes from that rule's own columns.
  claim every index, rule in @rules() {
    is_first_violation(result.first_violations[index], rule, @samples_for(rule), @first_cycle)
  }

  // A violation is real, and there's none before it.
  claim every index, first in result.first_violations {
    if first is some(reported) {
      @fails_in(index, reported)
        and every cycle in @first_cycle..reported { not @fails_in(index, cycle) }
    }
  }

  // A rule is shown as held, and a trace as clean, only if there's no violation at all.
  claim every index, first in result.first_violations {
    if first is none {
      every cycle in @first_cycle..=result.last_cycle { not @fails_in(index, cycle) }
    }
  }

  claim result.is_clean() == every index in 0..@rules().size {
    every cycle in @first_cycle..=result.last_cycle { not @fails_in(index, cycle) }
  }

  claim every index, first in result.first_violations {
    if first is some(cycle) { cycle == @first_cycle + (@break_of(index) else @cycles - 1) }
  }

  prove every probe in @probes { probe.monitor.seen == @samples_for(probe.monitor.rule) }
  Findings {
    first_cycle: @first_cycle,
    last_cycle: @first_cycle + @cycles - 1,
    first_violations: @probes.map(probe => {
      Cycle(@first_cycle + try probe.monitor.first_violation())
    }),
  }
}
