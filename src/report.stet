// What a team is shown about a trace's check.
import csv
import format
import json { Json }
import ./checker { Findings }
import ./rule { Rule, asks_for, fails_at, is_first_violation, rules_of }
import ./rule_set { RuleSet }
import ./state { Outcome }
import ./trace_format { are_findings_on, lines_of, samples_in }

pub type Verdict = waiting | clean | violated | unreadable

// `outcome` is none until the trace has been checked.
pub fn verdict(outcome: Outcome?) -> Verdict {
  claim (result is :clean) == (outcome is some(:checked(findings)) and findings.is_clean())
  claim (result is :violated) == (outcome is some(:checked(findings)) and not findings.is_clean())

  match outcome {
    none => :waiting
    some(:checked(findings)) => if findings.is_clean() { :clean } else { :violated }
    some(:unreadable(_)) => :unreadable
  }
}

pub type Kind = hold | deassert | order | quiet

// A CSV trace's result leaves `time` out, and a dump's has null if the rule held.
pub data Timing is Json { time: Text?? }

pub data RuleResult {
  kind: Kind,
  reset: Text,
  other_signal: Text?,
  rule: Text,
  first_violation: Int?,
  timing: format.Flat<Timing>,
}

pub RuleResult is Json { writes_null = true }

// Whether a reader of this result is told that it's about this rule.
pub spec fn is_about(shown: RuleResult, rule: Rule) -> Bool {
  shown.reset == rule.line.signal and shown.rule == wording(rule) and match rule.demand {
    :hold(_) => shown.kind is :hold and shown.other_signal is none
    :deassert => shown.kind is :deassert and shown.other_signal is none
    :after(earlier) => shown.kind is :order and shown.other_signal == earlier.signal
    :quiet(output) => shown.kind is :quiet and shown.other_signal == output.signal
  }
}

// Returns a result for every rule, whether it held or not.
pub fn results(rule_set: RuleSet, findings: Findings) -> List<RuleResult> {
  claim result.map(each => each.first_violation) == findings.first_violations
  claim result.size == rules_of(rule_set).size
  claim every at, rule in rules_of(rule_set) { is_about(result[at], rule) }
  claim every at, each in result {
    if findings.times is some(times) {
      each.timing.value.time == some(times[at])
    } else {
      each.timing.value.time is none
    }
  }

  rules = rules_of(rule_set)
  if rules.size != findings.first_violations.size { panic("the findings are for other rules") }
  List.filled_by(rules.size, at => {
    timing = Timing { time: if findings.times is some(times) { some(times[at]) } else { none } }
    result_of(rules[at], findings.first_violations[at], timing)
  })
}

fn result_of(rule: Rule, first_violation: Int?, take timing: Timing) -> RuleResult {
  kind: Kind = match rule.demand {
    :hold(_) => :hold
    :deassert => :deassert
    :after(_) => :order
    :quiet(_) => :quiet
  }

  RuleResult {
    kind,
    reset: rule.line.signal,
    other_signal: rule.other_signal(),
    rule: wording(rule),
    first_violation,
    timing: format.Flat(timing),
  }
}

fn wording(rule: Rule) -> Text {
  reset = rule.line.signal
  match rule.demand {
    :hold(cycles) => "{reset} is held for at least {cycles.with_noun("cycle", "cycles")}"
    :deassert => "{reset} is deasserted when the trace ends"
    :after(earlier) => "{reset} deasserts after {earlier.signal}"
    :quiet(output) => {
      demand = "{output.signal} is {output.level.name} while {reset} is asserted"
      if output.grace == 0 { return demand }
      "{demand}, after a grace of {output.grace.with_noun("cycle", "cycles")}"
    }
  }
}

// The rules that were violated, earliest first, each after its cycle.
fn violations(results: [RuleResult]) -> List<(Int, RuleResult)> {
  claim result.size == results.count(each => each.first_violation is not none)
  claim every row in result { results.has(row.1) and row.1.first_violation == row.0 }
  claim every each in results {
    if each.first_violation is some(cycle) { result.has((cycle, each)) }
  }

  claim every at in 1..result.size { result[at - 1].0 <= result[at].0 }

  violated: List<(Int, RuleResult)> = results.filter_map(each => (try each.first_violation, each))
  violated.sorted_by(violation => violation.0)
}

pub fn violations_sheet(results: [RuleResult], has_times: Bool) -> csv.Writer {
  var headings: List<Text> = ["first_violation", "kind", "reset", "other_signal", "rule"]
  if has_times { headings.push("time") }

  // In a :general column, a spreadsheet would round a number of over 11 digits.
  var sheet = csv.Writer.for_people(',', List.filled(headings.size, csv.ColumnFormat.words))
  sheet.write_row(headings)
  for (cycle, each) in violations(results) {
    var cells: List<Text> = [
      "{cycle}",
      each.kind.name,
      each.reset,
      each.other_signal else "",
      each.rule,
    ]
    if each.timing.value.time is some(some(time)) { cells.push(time) }
    sheet.write_row(cells)
  }

  sheet
}

// The two proofs below go from the rule set that a team saved, and the bytes of its file, to what
// it's shown. They start from what `Reader.finish` claims.
pub proof fn clean_means_every_saved_rule_held(rule_set: RuleSet, file: [u8], findings: Findings) {
  require are_findings_on(file, rules_of(rule_set), findings)

  spec rows = lines_of(file).size - 1

  // No row is left out for any rule.
  claim every rule: Rule {
    if asks_for(rule_set.resets, rule) { samples_in(file, rule).size == rows }
  }

  claim (verdict(:checked(findings)) is :clean) == every rule: Rule {
    if asks_for(rule_set.resets, rule) {
      every at in 0..rows { not fails_at(rule, samples_in(file, rule), at) }
    }
  }
}

spec fn is_right(shown: RuleResult, rule: Rule, file: [u8], first_cycle: Int) -> Bool {
  is_about(shown, rule)
    and is_first_violation(shown.first_violation, rule, samples_in(file, rule), first_cycle)
}

pub proof fn each_saved_rule_is_shown_its_first_violation(
  rule_set: RuleSet,
  file: [u8],
  findings: Findings,
  report: [RuleResult],
) {
  require are_findings_on(file, rules_of(rule_set), findings)
  require report == results(rule_set, findings)
  claim every rule: Rule {
    if asks_for(rule_set.resets, rule) {
      any shown in report { is_right(shown, rule, file, findings.first_cycle) }
    }
  }

  claim every shown in report {
    any rule: Rule {
      asks_for(rule_set.resets, rule) and is_right(shown, rule, file, findings.first_cycle)
    }
  }
}
