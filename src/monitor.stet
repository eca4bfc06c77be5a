// Follows one rule through a trace, a cycle or a wave at a time, in constant memory.
import ./rule {
  Level, Line, Rule, Sample, breaks_at, fails_at, is_asserted, is_past_grace, is_past_start_up,
  is_quiet, is_released, leaves_reset,
}
import ./rule_set { Bit, Output }
import ./wave {
  Cycles, Wave, WaveSize, first_cycles, following, run_at_end, samples_of, wave_cycles,
}

part proofs/monitor

type Phase = asserted | released | unknown

table phase_of(active: Bit, level: Level) -> Phase {
  _     | :other => :unknown
  :low  | :low   => :asserted
  :high | :high  => :asserted
  _     | _      => :released
}

table has_left_reset(before: Phase, now: Phase) -> Bool {
  :asserted | :released or :unknown => true
  :unknown  | :released             => true
  _         | _                     => false
}

pub type Monitor {
  pub readonly rule: Rule,
  pub readonly seen: ProofOnly<List<Sample>> = proof_only([]),
  cycles: Size = 0,
  last: Sample? = none,  // none until the line's start-up is over
  held: Size = 0,        // how many of the latest cycles had the line asserted
  unreleased: Size = 0,  // how many of the latest cycles after start-up didn't have it released
  was_asserted: Bool = false,
  was_earlier_asserted: Bool = false,
  pub readonly first_break: Size? = none,
}
  claim @cycles == @seen.size
  claim @last == if is_past_start_up(@seen, @cycles - 1) { @seen.last() } else { none }
  claim if @rule.demand is :hold(_) {
    is_last_hold(@rule.line, @seen, @held)
      and @was_asserted == any sample in @seen { is_asserted(@rule.line, sample.line) }
  }
  claim if @rule.demand is :quiet(_) { is_last_stretch(@rule.line, @seen, @unreleased) }
  claim if @rule.demand is :after(earlier) {
    @was_earlier_asserted == any sample in @seen { is_asserted(earlier, sample.second) }
  }
  claim if @first_break is some(at) { breaks_at(@rule, @seen, at) }
  claim every at in 0..(@first_break else @cycles) { not breaks_at(@rule, @seen, at) }

spec fn is_last_hold(line: Line, samples: [Sample], held: Int) -> Bool {
  0 <= held <= samples.size
    and (every i in samples.size - held..samples.size { is_asserted(line, samples[i].line) })
    and (held == samples.size or not is_asserted(line, samples[samples.size - held - 1].line))
}

spec fn is_last_stretch(line: Line, samples: [Sample], length: Int) -> Bool {
  start = samples.size - length
  0 <= start <= samples.size
    and (length == 0 or is_past_start_up(samples, start))
    and (every i in start..samples.size { not is_released(line, samples[i].line) })
    and (not is_past_start_up(samples, start - 1) or is_released(line, samples[start - 1].line))
}

pub fn Monitor.new(take rule: Rule) -> Monitor {
  claim result.rule == old rule and result.seen.size == 0 and result.first_break is none

  Monitor { rule }
}

// This and `is_broken_by` are `inline` because a CSV trace's check is a tenth slower otherwise.
pub inline fn Monitor.observe(edit self, sample: Sample) {
  claim @rule == old @rule and @seen == old @seen + [sample]
  claim @first_break == old @first_break
    or (old @first_break is none and @first_break == old @seen.size)

  is_first_break = @first_break is none and @is_broken_by(sample)
  is_starting_up = @is_starting_up_at(sample)

  // This runs for every rule at every cycle, so it tracks just what its own rule needs.
  match @rule.demand {
    :hold(_) => {
      is_held = phase_of(@rule.line.active, sample.line) is :asserted
      @held = if is_held { @held + 1 } else { 0 }
      if is_held { @was_asserted = true }
    }
    :deassert => {}
    :after(earlier) => if phase_of(earlier.active, sample.second) is :asserted {
      @was_earlier_asserted = true
    }
    :quiet(_) => @unreleased = @unreleased_with(sample)
  }

  if is_first_break { @first_break = @cycles }
  if not is_starting_up { @last = sample }
  @cycles += 1
  @seen = proof_only(@seen + [sample])
}

fn Monitor.is_starting_up_at(self, next: Sample) -> Bool { @last is none and next.line is :other }

fn Monitor.unreleased_with(self, next: Sample) -> Size {
  is_free = phase_of(@rule.line.active, next.line) is :released or @is_starting_up_at(next)
  if is_free { 0 } else { @unreleased + 1 }
}

inline fn Monitor.is_broken_by(self, next: Sample) -> Bool {
  claim result == breaks_at(@rule, @seen + [next], @cycles)

  active = @rule.line.active
  now = phase_of(active, next.line)
  match @rule.demand {
    :hold(minimum) =>
      @last is some(last) and has_left_reset(phase_of(active, last.line), now) and @held < minimum
    :deassert => false
    :after(earlier) => {
      last = @last else return false
      has_gone_first = @was_earlier_asserted
        and phase_of(earlier.active, last.second) is :released
        and phase_of(earlier.active, next.second) is :released
      has_left_reset(phase_of(active, last.line), now) and not has_gone_first
    }
    :quiet(output) => {
      quiet: Level = if output.level is :low { :low } else { :high }
      @unreleased_with(next) > output.grace and next.second != quiet
    }
  }
}

// Observes the first `count` cycles of two waves. A dump can have tens of millions of cycles, which
// is too many for each rule to take one at a time.
pub fn Monitor.observe_waves(edit self, line: Wave, second: Wave, count: WaveSize) {
  claim @rule == old @rule and @seen == old @seen + samples_of(line, second, count)
  claim @first_break == old @first_break
    or (old @first_break is none and @first_break is some(at) and old @seen.size <= at < @seen.size)

  if count == wave_cycles and @is_uneventful(line, second) {
    @pass_over(line, second)
  } else {
    for at in 0..count {
      @observe(Sample { line: line.level(at), second: second.level(at) })
    }
  }
}

// Whether the line's start-up doesn't end in these waves, and the rule doesn't first break in them.
spec fn Monitor.can_pass_over(self, line: Wave, second: Wave) -> Bool {
  (@last is not none or every i in 0..64 { line.at(i) is :other })
    and (@first_break is not none or every at in @cycles..@cycles + 64 {
      not breaks_at(@rule, @seen + samples_of(line, second, 64), at)
    })
}

// Only a hold rule can get false again and again, and a rule set has few of those.
fn Monitor.is_uneventful(self, line: Wave, second: Wave) -> Bool {
  claim if result { @can_pass_over(line, second) }

  last = @last else return line.known == 0
  if @first_break is not none { return true }
  active = @rule.line.active
  match @rule.demand {
    :hold(_) => exits(active, last.line, line) == 0
    :deassert => true
    :after(earlier) => {
      leaving = exits(active, last.line, line)
      released = second.cycles_opposite(earlier.active)
      was_released = following(released, phase_of(earlier.active, last.second) is :released)
      has_gone_first = if @was_earlier_asserted { released & was_released } else { 0 }
      proof exits_are_where_it_leaves_reset(self, line, second, leaving)
      spec all = @seen + samples_of(line, second, 64)
      prove every i in 0..64 {
        if has_bit(has_gone_first, i) {
          @was_earlier_asserted
            and is_released(earlier, all[@cycles + i - 1].second)
            and is_released(earlier, all[@cycles + i].second)
        }
      }

      prove if (leaving & ~has_gone_first) == 0 {
        every i in 0..64 { has_bit(has_gone_first, i) or not has_bit(leaving, i) }
      }

      (leaving & ~has_gone_first) == 0
    }
    :quiet(output) => {
      released = line.cycles_opposite(active)
      proof excused_cycles_do_not_break(self, output, line, second, released)
      stays_quiet(output, @unreleased, released, second)
    }
  }
}

spec fn are_exits(cycles: Cycles, active: Bit, before: Level, line: Wave) -> Bool {
  every i in 0..64 {
    has_bit(cycles, i) == has_left_reset(
      phase_of(active, if i == 0 { before } else { line.at(i - 1) }),
      phase_of(active, line.at(i)),
    )
  }
}

// The cycles at which a line leaves reset. `before` is its level in the cycle before the wave.
fn exits(active: Bit, before: Level, line: Wave) -> Cycles {
  claim are_exits(result, active, before, line)

  (asserted, released) = (line.cycles_at(active), line.cycles_opposite(active))
  was_asserted = following(asserted, phase_of(active, before) is :asserted)
  was_released = following(released, phase_of(active, before) is :released)
  (was_asserted & ~asserted) | (released & ~was_released)
}

spec fn is_excused(
  output: Output,
  unreleased: Int,
  released: Cycles,
  levels: Wave,
  at: Int,
) -> Bool {
  is_quiet(output, levels.at(at))
    or unreleased + at < output.grace
    or any i in at - output.grace..=at { has_bit(released, i) }
}

// Whether the output is noisy only while its line is released, or within its grace. The line had
// been `unreleased` for that many cycles before the wave.
fn stays_quiet(output: Output, unreleased: Size, released: Cycles, levels: Wave) -> Bool {
  claim if result {
    every i in 0..64 { is_excused(output, unreleased, released, levels, i) }
  }

  grace_left = (output.grace - unreleased).clamp(0, wave_cycles)
  var unexcused = ~levels.cycles_at(output.level) & ~first_cycles(grace_left)
  for delay in 0..min(output.grace + 1, wave_cycles) {
    invariant every i in 0..64 {
      has_bit(unexcused, i) or is_excused(output, unreleased, released, levels, i)
    }

    unexcused &= ~(released <<% delay)
    if unexcused == 0 { return true }
  }

  false
}

fn Monitor.pass_over(edit self, line: Wave, second: Wave) {
  proved require @can_pass_over(line, second)
  claim @rule == old @rule and @seen == old @seen + samples_of(line, second, 64)
  claim @first_break == old @first_break

  active = @rule.line.active
  match @rule.demand {
    :hold(_) => {
      @held = run_at_end(line.cycles_at(active), @held)
      if line.cycles_at(active) != 0 { @was_asserted = true }
    }
    :deassert => {}
    :after(earlier) => if second.cycles_at(earlier.active) != 0 { @was_earlier_asserted = true }
    :quiet(_) => if @last is not none {
      @unreleased = run_at_end(~line.cycles_opposite(active), @unreleased)
    }
  }

  if @last is not none {
    @last = Sample { line: line.level(wave_cycles - 1), second: second.level(wave_cycles - 1) }
  }

  @cycles += wave_cycles
  @seen = proof_only(@seen + samples_of(line, second, 64))
}

// The first cycle at which the rule fails if the trace ends here, counting from 0.
pub fn Monitor.first_violation(self) -> Size? {
  claim if result is some(at) { at < @seen.size and fails_at(@rule, @seen, at) }
  claim every at in 0..(result else @seen.size) { not fails_at(@rule, @seen, at) }
  claim if result is some(at) { at == (@first_break else @seen.size - 1) }

  if @first_break is some(at) { return at }
  if @cycles == 0 { return none }
  is_undone = match @rule.demand {
    :hold(_) => not @was_asserted
    :deassert => phase_of(@rule.line.active, @last?.line else :other) is not :released
    :after(_) | :quiet(_) => false
  }

  if is_undone { @cycles - 1 } else { none }
}
