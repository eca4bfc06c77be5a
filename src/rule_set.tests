fn line(signal: SignalName, after: List<SignalName> = []) -> Reset {
  Reset { signal, active: :low, min_hold: 1, after }
}

test "an order with a loop is refused, with the lines that it blocks" {
  expect RuleSet.of([line("a", ["a"])]) fails :order_loop(["a"])
  expect RuleSet.of([line("a", ["b"]), line("b", ["a"])]) fails :order_loop(["a", "b"])

  resets = [line("a"), line("b", ["a", "d"]), line("c", ["b"]), line("d", ["c"]), line("e", ["d"])]
  expect RuleSet.of(resets) fails :order_loop(["b", "c", "d", "e"])
}

test "a diamond isn't a loop, in whatever order its lines are listed" {
  resets = [line("d", ["b", "c"]), line("b", ["a"]), line("a"), line("c", ["a"])]
  expect RuleSet.of(resets).resets == resets
}

test "a name can have any text that a header's cell can" {
  good: SignalName = each("a b", "bus[3,0]", `\u0."q"`, "cycle", "é")
  expect RuleSet.of([line(good)]).resets == [line(good)]
  bad: SignalName = each(" a", "a\r", "a\nb")
  expect RuleSet.of([line(bad)]) fails :bad_name(_)
}

type Node = Int where 0 <= it < 5

test "an order is refused just if some line can be reached from itself" (
  edges: List<(Node, Node)>,
) {
  var reaches = Set.of(edges)
  for via in 0..5 {
    for from in 0..5 {
      for to in 0..5 {
        if reaches.has((from, via)) and reaches.has((via, to)) { reaches.add((from, to)) }
      }
    }
  }

  resets = List.filled_by(5, from => {
    line("r{from}", Set.of(edges).filter(edge => edge.0 == from).keys().map(edge => "r{edge.1}"))
  })

  if reaches.any(edge => edge.0 == edge.1) {
    expect RuleSet.of(resets) fails :order_loop(_)
  } else {
    expect RuleSet.of(resets).resets == resets
  }
}

test "names have to be known, and listed once" {
  expect RuleSet.of([line("a", ["b"])]) fails :unknown_reset("b")
  expect RuleSet.of([line("a"), line("a")]) fails :listed_twice("a")
  expect RuleSet.of([line("a"), line("b", ["a", "a"])]) fails :listed_twice("a")

  quiet = [Output { signal: "tx" }, Output { signal: "tx", level: :high }]
  expect RuleSet.of([Reset { ..line("a"), quiet }]) fails :listed_twice("tx")
}

test "each grace has to be less than its own line's minimum" {
  quiet = [Output { signal: "tx" }, Output { signal: "rx", grace: 2 }]
  slow = Reset { ..line("a"), min_hold: 3, quiet }
  expect RuleSet.of([line("b"), slow]).resets == [line("b"), slow]
  expect RuleSet.of([slow, Reset { ..line("b"), min_hold: each(1, 2), quiet }]) fails :long_grace(
    "rx",
    "b",
  )
}

fn chain(size: Size) -> List<Reset> {
  List.filled_by(size, i => line("r{i}", if i == 0 { [] } else { ["r{i - 1}"] }))
}

fn with_outputs(count: Size) -> Reset {
  Reset { ..line("a"), quiet: List.filled_by(count, i => Output { signal: "o{i}" }) }
}

test "a rule set has 1 to 256 lines, and at most 5,000 rules" {
  expect RuleSet.of([]) fails :no_resets
  expect RuleSet.of(chain(256)).resets.size == 256
  expect RuleSet.of(chain(257)) fails :too_many_resets
  expect RuleSet.of([with_outputs(4_998)]).resets.size == 1
  expect RuleSet.of([with_outputs(4_999)]) fails :too_many_rules
}
