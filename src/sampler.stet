// Turns a dump's value changes into cycles, as flip-flops on its clock would, and checks them.
import ./dump_meaning {
  Change, are_findings_from, edges_before, edges_of, is_clock_known, is_high_at_dump_off,
  is_well_clocked, level_at, samples_from,
}
import ./rule { Level, Rule }
import ./timed_checker { Time, TimedChecker, TimedFindings }

part proofs/sampler

// The clock is always on the first wire.
pub const clock = 0

pub type ClockFault = never_rises | unknown_between_cycles(Time)

// What has been made of the times that are over.
type Past {
  checker: TimedChecker,
  clock_lost_at: Time? = none,  // when the clock was first unknown after a cycle
}

// Whether it has the cycles, and the levels, that the changes give before the time `end`.
spec fn Past.has_sampled(self, changes: [Change], end: Int) -> Bool {
  edges = edges_before(changes, end)
  @checker.wires.size > 0
    and @checker.times == edges
    and (every cycle, row in @checker.rows {
      every wire, level in row { level == level_at(changes, wire, edges[cycle] - 1) }
    })
    and (every wire, level in @checker.levels { level == level_at(changes, wire, end - 1) })
    and is_clock_known(changes, edges, edges.last() else 0)
    and (@clock_lost_at is none) == is_clock_known(changes, edges, end)
}

// Whether `pending` has all that's different at the time `now`.
spec fn is_pending(
  pending: Map<Size, Level>,
  levels: [Level],
  changes: [Change],
  now: Int,
) -> Bool {
  every wire, level in levels {
    (pending.get(wire) else level) == level_at(changes, wire, now)
  }
}

// `changes` is all that it has been given, in order.
pub type Sampler {
  pub readonly changes: ProofOnly<List<Change>> = proof_only([]),
  pub readonly now: Time = 0,
  past: Past,
  pending: Map<Size, Level> = Map(),   // the last value of each wire that has been given one now
  driven: Set<Size> = Set(),           // the wires that may be known, to keep `forget_all` quick
  was_high_at_dump_off: Bool = false,  // the clock, as one began now
}
  claim every change in @changes { change.time <= @now }
  claim @past.has_sampled(@changes, @now)
  claim is_pending(@pending, @past.checker.levels, @changes, @now)
  claim @was_high_at_dump_off == is_high_at_dump_off(@changes, @now)
  claim every wire: Size {
    @driven.has(wire) or level_at(@changes, wire, @now) is :other
  }

// Its rules, its signals and their wires.
pub spec fn Sampler.setup(self) -> ([Rule], [Text], [Size]) {
  (@past.checker.rules(), @past.checker.signals(), @past.checker.wires)
}

// `wires` has each signal's wire.
pub fn Sampler.new(rules: [Rule], signals: [Text], wires: [Size]) -> Sampler {
  require not wires.is_empty()
  claim if succeeds { result.setup() == (rules, signals, wires) }
  claim if succeeds { result.changes.size == 0 and result.now == 0 }

  Sampler { past: Past { checker: TimedChecker(rules, signals, wires) } }
}

pub fn Sampler.set(edit self, wire: Size, level: Level) {
  claim @changes == old @changes + [Change { time: @now, wire, level }]
  claim @now == old @now and @setup() == (old self).setup()

  @pending[wire] = level
  @driven.add(wire)
  @changes = proof_only(@changes + [Change { time: @now, wire, level }])
}

// Makes every wire unknown, but keeps an edge that the clock has just made.
pub fn Sampler.forget_all(edit self) {
  claim @changes == old @changes + [Change { time: @now, wire: none, level: :other }]
  claim @now == old @now and @setup() == (old self).setup()

  spec change = Change { time: @now, wire: none, level: :other }
  proof a_change_leaves_the_past(@past, @changes, change)
  if (@pending.get(clock) else @past.checker.levels[clock]) is :high {
    @was_high_at_dump_off = true
  }

  for wire in @driven {
    invariant every each: Size {
      @pending.get(each)
        == if @driven.has(each) and not _rest.has(each) { :other } else { (old @pending).get(each) }
    }

    @pending[wire] = :other
  }

  @driven.clear()
  @changes = proof_only(@changes + [change])
}

pub fn Sampler.advance(edit self, time: Time) {
  require time >= @now
  claim @changes == old @changes and @setup() == (old self).setup()
  claim if succeeds { @now == time } else { not is_well_clocked(@changes) }

  if time == @now { return }
  @past.add(@now, @pending, @was_high_at_dump_off, @changes)
  proof nothing_happens_later(@past, @changes, @now, time)
  @pending.clear()
  @was_high_at_dump_off = false
  @now = time
}

pub fn Sampler.finish(take self) -> TimedFindings {
  spec changes = old @changes
  spec setup = (old self).setup()
  claim succeeds == is_well_clocked(changes)
  claim if succeeds {
    are_findings_from(changes, setup.1, setup.2, setup.0, result)
  }

  @past.add(@now, @pending, @was_high_at_dump_off, @changes)
  proof nothing_happens_later(@past, changes, @now, 1 << 63)
  prove every rule in setup.0 {
    @past.checker.samples_for(rule) == samples_from(changes, setup.1, setup.2, rule)
  }

  @past.checker.finish() else fail ClockFault.never_rises
}

// Adds the time `now`. Its cycle comes before any of its changes, so their order can't matter.
fn Past.add(
  edit self,
  now: Time,
  pending: Map<Size, Level>,
  was_high_at_dump_off: Bool,
  changes: ProofOnly<List<Change>>,
) {
  proved require @has_sampled(changes, now) and is_pending(pending, @checker.levels, changes, now)
  proved require was_high_at_dump_off == is_high_at_dump_off(changes, now)
  claim @checker.has_setup_of(old @checker)
  claim if succeeds { @has_sampled(changes, now + 1) }
  claim if fails { identical(self, old self) and not is_well_clocked(changes) }

  proof edges_only_grow(changes, now + 1, 1 << 63)
  last_level = pending.get(clock)
  if @checker.levels[clock] is :low and (last_level is some(:high) or was_high_at_dump_off) {
    if @clock_lost_at is some(time) { fail ClockFault.unknown_between_cycles(time) }
    @checker.add_cycle(now)
  }

  if last_level is some(:other) and @checker.has_cycles() and @clock_lost_at is none {
    @clock_lost_at = now
  }

  spec before = @checker
  for wire, level in pending {
    invariant @checker.rows == before.rows
      and @checker.times == before.times
      and @checker.has_setup_of(before)
    invariant every at, now_level in @checker.levels {
      now_level
        == if _rest.has(at) { before.levels[at] } else { pending.get(at) else before.levels[at] }
    }

    @checker.set(wire, level)
  }
}
