// What a dump's value changes mean, as README.md gives it. Nothing here is run. It's what
// sampler.stet is proved against, so it shares no code with that.
import ./checker { Findings }
import ./rule { Level, Rule, Sample, is_first_violation, second_of }
import ./timed_checker { Time, TimedFindings, wire_of }
import ./trace_format { are_findings_on, samples_in }

part proofs/dump_meaning

// A change with no wire is to all of them, as by $dumpoff. Wire 0 is the clock.
pub data Change { time: Time, wire: Size?, level: Level }

// The level that a wire was last given, up to and including this time.
pub spec fn level_at(changes: [Change], wire: Int, time: Int) -> Level {
  last = changes.last() else return :other
  if last.time <= time and (last.wire is none or last.wire == wire) { return last.level }
  level_at(changes[..changes.size - 1], wire, time)
}

// Whether the clock is high as some $dumpoff at this time begins.
pub spec fn is_high_at_dump_off(changes: [Change], time: Int) -> Bool {
  last = changes.last() else return false
  earlier = changes[..changes.size - 1]
  (last.wire is none and last.time == time and level_at(earlier, 0, time) is :high)
    or is_high_at_dump_off(earlier, time)
}

pub spec fn rises_at(changes: [Change], time: Int) -> Bool {
  level_at(changes, 0, time - 1) is :low
    and (level_at(changes, 0, time) is :high or is_high_at_dump_off(changes, time))
}

pub spec fn edges_before(changes: [Change], end: Int) -> [Int] {
  decreases end
  claim every time in result { 0 <= time < end }

  if end <= 0 { return [] }
  edges_before(changes, end - 1) + if rises_at(changes, end - 1) { [end - 1] } else { [] }
}

// The time of each cycle.
pub spec fn edges_of(changes: [Change]) -> [Int] { edges_before(changes, 1 << 63) }

// Whether the clock is known from the first of these edges until `end`.
pub spec fn is_clock_known(changes: [Change], edges: [Int], end: Int) -> Bool {
  edges.size == 0 or every time in edges[0]..end { level_at(changes, 0, time) is not :other }
}

// Whether the clock rises, and is never unknown between two cycles.
pub spec fn is_well_clocked(changes: [Change]) -> Bool {
  edges = edges_of(changes)
  edges.last() is some(last) and is_clock_known(changes, edges, last)
}

// What a rule sees in each cycle: its signals as they were just before the edge.
pub spec fn samples_from(
  changes: [Change],
  signals: [Text],
  wires: [Size],
  rule: Rule,
) -> [Sample] {
  line = wire_of(rule.line.signal, signals, wires) else return []
  second = wire_of(second_of(rule), signals, wires) else return []
  edges_of(changes).map(time => Sample {
    line: level_at(changes, line, time - 1),
    second: level_at(changes, second, time - 1),
  })
}

// Whether these are the right findings for the changes, and the right times.
pub spec fn are_findings_from(
  changes: [Change],
  signals: [Text],
  wires: [Size],
  rules: [Rule],
  found: TimedFindings,
) -> Bool {
  found.has_times_from(edges_of(changes))
    and found.findings.first_violations.size == rules.size
    and every index, rule in rules {
      is_first_violation(
        found.findings.first_violations[index],
        rule,
        samples_from(changes, signals, wires, rule),
        0,
      )
    }
}

// A dump has the violations of any CSV trace that has its sampled levels, from cycle 0.
pub proof fn a_dump_is_judged_as_its_csv_is(
  changes: [Change],
  signals: [Text],
  wires: [Size],
  rules: [Rule],
  from_dump: TimedFindings,
  file: [u8],
  from_csv: Findings,
) {
  require are_findings_from(changes, signals, wires, rules, from_dump)
  require are_findings_on(file, rules, from_csv) and from_csv.first_cycle == 0
  require every rule in rules {
    samples_in(file, rule) == samples_from(changes, signals, wires, rule)
  }

  claim from_dump.findings.first_violations == from_csv.first_violations
}

// A $dumpoff loses no edge that's written before it, whatever follows, and makes none of its own.
pub proof fn a_dump_off_keeps_every_cycle(
  before: [Change],
  time: Time,
  after: [Change],
  signals: [Text],
  wires: [Size],
) {
  spec stopped = before + [Change { time, wire: none, level: :other }]

  require every change in before { change.time <= time }
  require every change in after { change.time >= time }

  claim edges_of(before).is_prefix_of(edges_of(stopped + after))
  claim edges_of(stopped) == edges_of(before)
  claim is_well_clocked(stopped) == is_well_clocked(before)
  claim every rule: Rule {
    samples_from(stopped, signals, wires, rule) == samples_from(before, signals, wires, rule)
  }

  later_changes_leave_the_past(before, [Change { time, wire: none, level: :other }], time)
  later_changes_leave_the_past(stopped, after, time)
  no_edge_comes_later(before, time, 1 << 63)
  same_rises_give_same_edges(before, stopped, 1 << 63)
  edges_are_kept(before, stopped + after, time, 1 << 63)
}

// Two wires' changes can swap places, and the dump has the same cycles and samples.
pub proof fn the_order_of_changes_does_not_matter(
  before: [Change],
  one: Change,
  other: Change,
  after: [Change],
  signals: [Text],
  wires: [Size],
) {
  spec written = before + [one, other] + after
  spec swapped = before + [other, one] + after

  require one.wire is not none and other.wire is not none and one.wire != other.wire

  claim edges_of(written) == edges_of(swapped)
  claim is_well_clocked(written) == is_well_clocked(swapped)
  claim every rule: Rule {
    samples_from(written, signals, wires, rule) == samples_from(swapped, signals, wires, rule)
  }

  a_swap_keeps_levels(before, one, other, after)
}
