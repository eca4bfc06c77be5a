// One rule, and what it means for it to fail at a cycle. The spec functions here are never run.
// They're what monitor.stet and checker.stet are proved against, so they share no code with those.
import ./rule_set { Bit, HoldCycles, Output, Reset, RuleSet, SignalName }

// A signal's value in one cycle. `other` has an x or a z in it, or is a bus that isn't zero.
pub type Level = low | high | other

pub data Line { signal: SignalName, active: Bit }

pub type Demand =
  | hold(HoldCycles)  // It's asserted for this long before each time that it leaves reset.
  | deassert          // It ends up released.
  | after(Line)       // It leaves reset only once this other line has.
  | quiet(Output)     // This output is quiet while the line is in reset, after its grace.

pub data Rule { line: Line, demand: Demand }

// The earlier line or the output that the rule names, if it's about two signals.
pub fn Rule.other_signal(self) -> Str? {
  match @demand {
    :after(earlier) => earlier.signal
    :quiet(output) => output.signal
    :hold(_) | :deassert => none
  }
}

pub spec fn is_line_of(line: Line, reset: Reset) -> Bool {
  line.signal == reset.signal and line.active == reset.active
}

// Whether the team wrote this rule, with these very levels, and this minimum or grace.
pub spec fn asks_for(resets: [Reset], rule: Rule) -> Bool {
  any reset in resets { is_rule_of(rule, reset, resets) }
}

pub spec fn is_rule_of(rule: Rule, reset: Reset, resets: [Reset]) -> Bool {
  is_line_of(rule.line, reset) and match rule.demand {
    :hold(cycles) => cycles == reset.min_hold
    :deassert => true
    :after(earlier) => reset.after.has(earlier.signal)
      and any other in resets { is_line_of(earlier, other) }
    :quiet(output) => reset.quiet.has(output)
  }
}

// A saved report refers to its rules by their place in this list, so the order can't change.
pub fn rules_of(rule_set: RuleSet) -> List<Rule> {
  claim every rule: Rule { result.has(rule) == asks_for(rule_set.resets, rule) }
  claim result.size == rule_set.resets.sum(reset => 2 + reset.after.size + reset.quiet.size)

  var rules = List<Rule>()
  for at, reset in rule_set.resets {
    invariant every rule: Rule {
      rules.has(rule)
        == any done in rule_set.resets[..at] { is_rule_of(rule, done, rule_set.resets) }
    }

    rules.append(rules_about(reset, rule_set))
  }

  rules
}

fn rules_about(reset: Reset, rule_set: RuleSet) -> List<Rule> {
  claim every rule: Rule { result.has(rule) == is_rule_of(rule, reset, rule_set.resets) }
  claim result.size == 2 + reset.after.size + reset.quiet.size

  line = Line { signal: reset.signal, active: reset.active }
  own: List<Rule> = [Rule { line, demand: :hold(reset.min_hold) }, Rule { line, demand: :deassert }]
  orders = reset.after.map(name => Rule { line, demand: :after(line_named(name, rule_set)) })
  quiets = reset.quiet.map(output => Rule { line, demand: :quiet(output) })
  own + orders + quiets
}

fn line_named(name: SignalName, rule_set: RuleSet) -> Line {
  claim result.signal == name and any reset in rule_set.resets { is_line_of(result, reset) }
  claim every reset in rule_set.resets {
    if reset.signal == name { is_line_of(result, reset) }
  }

  reset = rule_set.resets.first_where(each => each.signal == name)
    else panic("a rule set's order names only its own lines")
  Line { signal: name, active: reset.active }
}

// What a rule sees in one cycle: its own line, and the earlier line or the output that it names.
pub data Sample { line: Level, second: Level }

// The signal whose level is a sample's `second`. A rule about one line doesn't look at that.
pub spec fn second_of(rule: Rule) -> SignalName {
  match rule.demand {
    :after(earlier) => earlier.signal
    :quiet(output) => output.signal
    :hold(_) | :deassert => rule.line.signal
  }
}

pub spec fn is_asserted(line: Line, level: Level) -> Bool {
  (line.active is :low and level is :low) or (line.active is :high and level is :high)
}

// A line whose level is unknown is neither asserted nor released.
pub spec fn is_released(line: Line, level: Level) -> Bool {
  (line.active is :low and level is :high) or (line.active is :high and level is :low)
}

pub spec fn is_quiet(output: Output, level: Level) -> Bool {
  (output.level is :low and level is :low) or (output.level is :high and level is :high)
}

// A line's start-up is the cycles before it's first asserted or released.
pub spec fn is_past_start_up(samples: [Sample], at: Int) -> Bool {
  at < samples.size and any i in 0..=at { samples[i].line is not :other }
}

// A line that passes through an unknown level may have left reset at either end of it. But coming
// out of start-up isn't leaving reset.
pub spec fn leaves_reset(line: Line, samples: [Sample], at: Int) -> Bool {
  0 < at < samples.size
    and is_past_start_up(samples, at - 1)
    and ((is_asserted(line, samples[at - 1].line) and not is_asserted(line, samples[at].line))
      or (not is_released(line, samples[at - 1].line) and is_released(line, samples[at].line)))
}

// Whether cycle `at` and the `grace` cycles before it are all in one unbroken stretch, after
// start-up, in which the line isn't released.
pub spec fn is_past_grace(line: Line, grace: Int, samples: [Sample], at: Int) -> Bool {
  0 <= at - grace <= at < samples.size
    and is_past_start_up(samples, at - grace)
    and every i in at - grace..=at { not is_released(line, samples[i].line) }
}

// Whether what has happened up to and including cycle `at` breaks the rule there.
pub spec fn breaks_at(rule: Rule, samples: [Sample], at: Int) -> Bool {
  0 <= at < samples.size and match rule.demand {
    :hold(cycles) => leaves_reset(rule.line, samples, at)
      and not (cycles <= at
        and every i in at - cycles..at { is_asserted(rule.line, samples[i].line) })
    :deassert => false
    :after(earlier) => leaves_reset(rule.line, samples, at)
      and not (is_released(earlier, samples[at - 1].second)
        and is_released(earlier, samples[at].second)
        and any i in 0..at { is_asserted(earlier, samples[i].second) })
    :quiet(output) => is_past_grace(rule.line, output.grace, samples, at)
      and not is_quiet(output, samples[at].second)
  }
}

// Whether the trace ends without something that the rule needs: a reset, or its release.
pub spec fn is_left_undone(rule: Rule, samples: [Sample]) -> Bool {
  samples.size > 0 and match rule.demand {
    :hold(_) => every sample in samples { not is_asserted(rule.line, sample.line) }
    :deassert => not is_released(rule.line, samples[samples.size - 1].line)
    :after(_) | :quiet(_) => false
  }
}

// `at` counts from the trace's first cycle. What was left undone fails at its last.
pub spec fn fails_at(rule: Rule, samples: [Sample], at: Int) -> Bool {
  breaks_at(rule, samples, at) or (at == samples.size - 1 and is_left_undone(rule, samples))
}

// Whether `first` is the earliest cycle at which the rule fails, by the trace's own numbers, or is
// none and the rule never fails.
pub spec fn is_first_violation(
  first: Int?,
  rule: Rule,
  samples: [Sample],
  first_cycle: Int,
) -> Bool {
  match first {
    some(cycle) => fails_at(rule, samples, cycle - first_cycle)
      and every at in 0..cycle - first_cycle { not fails_at(rule, samples, at) }
    none => every at in 0..samples.size { not fails_at(rule, samples, at) }
  }
}

// A line is asserted for exactly `held` cycles from `start`, and released before and after that. It
// fails its hold rule only if that's less than the minimum, and then just where it deasserts.
pub proof fn minimum_is_exact(
  line: Line,
  minimum: HoldCycles,
  samples: [Sample],
  start: Size,
  held: Size,
) {
  require held >= 1 and start + held < samples.size
  require every i, sample in samples {
    if start <= i < start + held {
      is_asserted(line, sample.line)
    } else {
      is_released(line, sample.line)
    }
  }

  claim every at in 0..samples.size {
    fails_at(Rule { line, demand: :hold(minimum) }, samples, at)
      == (held < minimum and at == start + held)
  }
}

// The same goes for each pulse of a line that's reset many times, whatever comes before and after.
pub proof fn each_pulse_is_measured_exactly(
  line: Line,
  minimum: HoldCycles,
  samples: [Sample],
  start: Size,
  held: Size,
) {
  spec end = start + held

  require held >= 1 and end < samples.size
  require start == 0 or not is_asserted(line, samples[start - 1].line)
  require every i in start..end { is_asserted(line, samples[i].line) }
  require not is_asserted(line, samples[end].line)

  claim every at in start..=end {
    fails_at(Rule { line, demand: :hold(minimum) }, samples, at) == (held < minimum and at == end)
  }
}

// A line is asserted from `start` until `end`, having been released or starting up just before. Its
// output is noisy for exactly `noisy` cycles of that. It passes if those fit in its grace, and
// otherwise fails from the first cycle past the grace.
pub proof fn grace_is_exact(
  line: Line,
  output: Output,
  samples: [Sample],
  start: Size,
  noisy: Size,
  end: Size,
) {
  require start + noisy <= end <= samples.size
  require (every i in 0..start { samples[i].line is :other })
    or is_released(line, samples[start - 1].line)
  require every i in start..end {
    is_asserted(line, samples[i].line)
      and is_quiet(output, samples[i].second) == (i >= start + noisy)
  }

  claim every at in start..end {
    fails_at(Rule { line, demand: :quiet(output) }, samples, at)
      == (start + output.grace <= at < start + noisy)
  }
}

// No start-up or grace lets an output stay noisy to the end of a reset that's long enough, whatever
// came before it. `RuleSet.of` sees to it that the grace is less than the minimum.
pub proof fn a_proper_reset_checks_its_outputs(
  line: Line,
  minimum: HoldCycles,
  output: Output,
  samples: [Sample],
  last: Size,
) {
  require output.grace < minimum <= last + 1 <= samples.size
  require every i in last + 1 - minimum..=last { is_asserted(line, samples[i].line) }
  require not is_quiet(output, samples[last].second)
  claim fails_at(Rule { line, demand: :quiet(output) }, samples, last)
}

// Nothing fails while a line is starting up, or as it comes out of that released. The last cycle is
// left out, since a trace that ends there has had no reset.
pub proof fn start_up_raises_no_alarm(rule: Rule, samples: [Sample], at: Size) {
  require at < samples.size - 1 and every i in 0..at { samples[i].line is :other }
  require not is_asserted(rule.line, samples[at].line)
  claim not fails_at(rule, samples, at)
}

// Nor does a line get away with never being driven.
pub proof fn a_line_that_is_never_known_fails(line: Line, minimum: HoldCycles, samples: [Sample]) {
  require samples.size > 0 and every sample in samples { sample.line is :other }
  claim fails_at(Rule { line, demand: :hold(minimum) }, samples, samples.size - 1)
  claim fails_at(Rule { line, demand: :deassert }, samples, samples.size - 1)
}
