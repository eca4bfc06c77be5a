fn outline(rule: Rule) -> Text { "{rule.line.signal} {rule.other_signal() else "-"}" }

// The proofs would pass in any order, but the reports that are already saved have this one.
test "rules keep the places that saved reports refer to" {
  quiet = [Output { signal: "y" }, Output { signal: "z" }, Output { signal: "x" }]
  rules = rules_of(RuleSet.of([
    Reset { signal: "c", active: :low, min_hold: 5 },
    Reset { signal: "d", active: :low, min_hold: 1, after: ["b", "c", "a"], quiet },
    Reset { signal: "a", active: :low, min_hold: 1 },
    Reset { signal: "b", active: :low, min_hold: 1 },
  ]))

  expect rules.map(outline).join(", ")
    == "c -, c -, d -, d -, d b, d c, d a, d y, d z, d x, a -, a -, b -, b -"
  expect rules[0].demand is :hold(5) and rules[1].demand is :deassert
}
