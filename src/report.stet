// What a team is shown about a trace's check.
import csv
import json { Json }
import ./checker { Findings }
import ./rule { Rule, rules_of }
import ./rule_set { RuleSet }
import ./state { Outcome }

pub type Verdict = waiting | clean | violated | unreadable

// `outcome` is none until the trace has been checked.
pub fn verdict(outcome: Outcome?) -> Verdict {
  claim (result is :clean) == (outcome is some(:checked(findings)) and findings.is_clean())

  match outcome {
    none => :waiting
    some(:checked(findings)) => if findings.is_clean() { :clean } else { :violated }
    some(:unreadable(_)) => :unreadable
  }
}

pub type Kind = hold | deassert | order | quiet

pub data RuleResult {
  kind: Kind,
  reset: Text,
  other_signal: Text?,
  rule: Text,
  first_violation: Int?,
}

pub RuleResult is Json { writes_null = true }

// Returns a result for every rule, whether it held or not.
pub fn results(rule_set: RuleSet, findings: Findings) -> List<RuleResult> {
  claim result.map(each => each.first_violation) == findings.first_violations

  rules = rules_of(rule_set)
  if rules.size != findings.first_violations.size { panic("the findings are for other rules") }
  List.filled_by(rules.size, at => result_of(rules[at], findings.first_violations[at]))
}

fn result_of(rule: Rule, first_violation: Int?) -> RuleResult {
  reset = rule.line.signal
  (kind, words): (Kind, Text) = match rule.demand {
    :hold(cycles) => (:hold, "{reset} is held for at least {cycles.with_noun("cycle", "cycles")}")
    :deassert => (:deassert, "{reset} is deasserted when the trace ends")
    :after(earlier) => (:order, "{reset} deasserts after {earlier.signal}")
    :quiet(output) => (:quiet, "{output.signal} is {output.level.name} while {reset} is asserted")
  }

  RuleResult { kind, reset, other_signal: rule.other_signal(), rule: words, first_violation }
}

// A row for each rule that was violated, earliest first.
pub fn violations_sheet(results: [RuleResult]) -> csv.Writer {
  var sheet = csv.Writer.for_people(',', [:general, :words, :words, :words, :words])
  sheet.write_row(["first_violation", "kind", "reset", "other_signal", "rule"])
  violations = results.filter_map(each => (try each.first_violation, each))
  for (cycle, each) in violations.sorted_by(violation => violation.0) {
    sheet.write_row(["{cycle}", each.kind.name, each.reset, each.other_signal else "", each.rule])
  }

  sheet
}
