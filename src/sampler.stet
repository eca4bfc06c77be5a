// Turns a dump's value changes into cycles, as flip-flops on its clock would, and checks them.
import ./rule { Level, Rule }
import ./timed_checker { Time, TimedChecker, TimedFindings }

// The clock is always on the first wire.
pub const clock = 0

pub type ClockFault = never_rises | unknown_between_cycles(Time)

// The checker's levels are those from just before `now`.
pub type Sampler {
  checker: TimedChecker,
  pub readonly now: Time = 0,
  pending: Map<Size, Level> = Map(),  // the last value of each wire that has been given one now
  driven: Set<Size> = Set(),          // the wires that may be known, to keep `forget_all` quick
  clock_lost_at: Time? = none,        // when the clock was first unknown after a cycle
}

// `wires` has each signal's wire.
pub fn Sampler.new(rules: [Rule], signals: [Text], wires: [Size]) -> Sampler {
  Sampler { checker: TimedChecker(rules, signals, wires) }
}

pub fn Sampler.set(edit self, wire: Size, level: Level) {
  @pending[wire] = level
  @driven.add(wire)
}

// Makes every wire unknown.
pub fn Sampler.forget_all(edit self) {
  for wire in @driven { @pending[wire] = :other }
  @driven.clear()
}

pub fn Sampler.advance(edit self, time: Time) {
  require time >= @now

  if time == @now { return }
  @settle()
  @now = time
}

pub fn Sampler.finish(take self) -> TimedFindings {
  @settle()
  @checker.finish() else fail ClockFault.never_rises
}

// Ends the present time. Its cycle comes before any of its changes, so their order can't matter.
fn Sampler.settle(edit self) {
  match @pending.get(clock) {
    some(:high) if @checker.level(clock) is :low => {
      if @clock_lost_at is some(time) { fail ClockFault.unknown_between_cycles(time) }
      @checker.add_cycle(@now)
    }
    some(:other) if @checker.last_time is not none and @clock_lost_at is none =>
      @clock_lost_at = @now
    else => {}
  }

  for wire, level in @pending { @checker.set(wire, level) }
  @pending.clear()
}
