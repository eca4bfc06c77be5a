// A team's description of how its blocks have to leave reset, and the rules that follow from it.
import json { Json }
import server/store

pub const max_resets = 256
pub const max_rules = 5_000

// The most that any reader of JSON keeps exactly.
pub const max_cycle = (1 << 53) - 1

pub type SignalName = Text where 1 <= it.size <= 200
pub type HoldCycles = Int where 1 <= it <= max_cycle
pub type GraceCycles = Int where 0 <= it <= max_cycle
pub type Bit = low | high

// An output, the level at which it's quiet, and how many cycles of a reset it may take to get
// there.
pub data Output is Json { signal: SignalName, level: Bit = :low, grace: GraceCycles = 0 }

// One reset line, as a team describes it. `after` names the lines that have to deassert first.
pub data Reset is Json {
  signal: SignalName,
  active: Bit,
  min_hold: HoldCycles,
  after: List<SignalName> = [],
  quiet: List<Output> = [],
}

pub type Refusal =
  | no_resets
  | too_many_resets
  | too_many_rules
  | bad_name(Text)
  | listed_twice(Text)
  | unknown_reset(Text)
  | long_grace(output: Text, reset: Text)
  | order_loop(List<SignalName>)  // the lines that are in a loop, or that wait for one

pub fn Refusal.message(self) -> Text {
  match self {
    :no_resets => "a rule set needs at least one reset line"
    :too_many_resets => "a rule set may have at most {max_resets} reset lines"
    :too_many_rules => "a rule set may have at most {max_rules} rules"
    :bad_name(name) =>
      "{json.quote(name)} can't be a column's name, which is one line with no spaces around it"
    :listed_twice(name) => "{name} is listed twice"
    :unknown_reset(name) => "{name} is named in an order, but isn't one of the reset lines"
    :long_grace(output, reset) =>
      "the grace of {output} has to be less than the min_hold of {reset}"
    :order_loop(names) =>
      "the deassertion order has a loop, so these lines could never deassert: {names.join(", ")}"
  }
}

// Only `RuleSet.of` makes one, so a rule set that was refused can't be saved.
pub type RuleSet { pub readonly resets: List<Reset> }
  // allow(slow-guard): only the store reads one, and it has at most 256 lines
  claim has_distinct_lines(@resets)

pub RuleSet is store.Row

spec fn has_distinct_lines(resets: [Reset]) -> Bool {
  every i in 0..resets.size {
    every j in 0..i { resets[i].signal != resets[j].signal }
  }
}

spec fn is_distinct(names: [SignalName]) -> Bool {
  every i in 0..names.size {
    every j in 0..i { names[i] != names[j] }
  }
}

spec fn fits(resets: [Reset]) -> Bool {
  1 <= resets.size <= 256 and resets.sum(reset => 2 + reset.after.size + reset.quiet.size) <= 5_000
}

// A header is one line, and the spaces around its names are dropped.
spec fn can_be_column(name: SignalName) -> Bool { name.trim() == name and not name.has('\n') }

spec fn can_be_columns(resets: [Reset]) -> Bool {
  every reset in resets {
    can_be_column(reset.signal) and every output in reset.quiet { can_be_column(output.signal) }
  }
}

// Nothing is listed twice, and an order names only the rule set's own lines.
spec fn is_well_named(resets: [Reset]) -> Bool {
  has_distinct_lines(resets) and every reset in resets { has_good_names(reset, resets) }
}

spec fn has_good_names(reset: Reset, resets: [Reset]) -> Bool {
  is_distinct(reset.after)
    and is_distinct(reset.quiet.map(output => output.signal))
    and every name in reset.after {
      any earlier in resets { earlier.signal == name }
    }
}

spec fn has_short_graces(resets: [Reset]) -> Bool {
  every reset in resets {
    every output in reset.quiet { output.grace < reset.min_hold }
  }
}

// Whether each of these lines waits for one of these lines. That's true of the lines of a loop, and
// any group that it's true of has a loop in it.
spec fn is_deadlock(group: [Reset]) -> Bool {
  group.size > 0 and every reset in group {
    any earlier in group { reset.after.has(earlier.signal) }
  }
}

spec fn has_loop(resets: [Reset]) -> Bool {
  any group: List<Reset> {
    is_deadlock(group) and every reset in group { resets.has(reset) }
  }
}

// This checks `has_loop` against a loop as a person would draw it: each line is after the one
// before, and the first is after the last.
pub proof fn a_ring_is_a_loop(resets: [Reset], ring: List<Reset>) {
  require ring.size > 0 and every reset in ring { resets.has(reset) }
  require ring[0].after.has(ring[ring.size - 1].signal)
  require every at in 1..ring.size { ring[at].after.has(ring[at - 1].signal) }
  claim has_loop(resets)
}

pub fn RuleSet.of(resets: [Reset]) -> RuleSet {
  claim succeeds
    == (fits(resets)
      and can_be_columns(resets)
      and is_well_named(resets)
      and has_short_graces(resets)
      and not has_loop(resets))
  claim if succeeds { result.resets == resets }
  claim if fails Refusal.order_loop(_) { has_loop(resets) }

  check_size(resets)
  check_spellings(resets)
  check_names(resets)
  check_graces(resets)
  stuck = never_released(resets)
  if not stuck.is_empty() { fail Refusal.order_loop(stuck.map(reset => reset.signal)) }
  RuleSet { resets }
}

fn check_size(resets: [Reset]) {
  if resets.is_empty() { fail Refusal.no_resets }
  if resets.size > max_resets { fail Refusal.too_many_resets }
  rule_count = resets.sum(reset => 2 + reset.after.size + reset.quiet.size)
  if rule_count > max_rules { fail Refusal.too_many_rules }
}

fn check_spellings(resets: [Reset]) {
  claim succeeds == can_be_columns(resets)

  for reset in resets {
    check_spelling(reset.signal)
    for output in reset.quiet { check_spelling(output.signal) }
  }
}

fn check_spelling(name: SignalName) {
  claim succeeds == can_be_column(name)

  if name.trim() != name or name.has('\n') { fail Refusal.bad_name(name) }
}

fn check_names(resets: [Reset]) {
  claim succeeds == is_well_named(resets)

  lines = distinct_names(resets.map(reset => reset.signal))
  for reset in resets {
    _ = distinct_names(reset.quiet.map(output => output.signal))
    for earlier in distinct_names(reset.after) {
      if not lines.has(earlier) { fail Refusal.unknown_reset(earlier) }
    }
  }
}

fn distinct_names(names: [SignalName]) -> Set<SignalName> {
  claim succeeds == is_distinct(names)
  claim if succeeds {
    every name: SignalName { result.has(name) == names.has(name) }
  }

  var seen = Set<SignalName>()
  for name in names {
    if seen.has(name) { fail Refusal.listed_twice(name) }
    seen.add(name)
  }

  seen
}

// With a longer grace, a proper reset could end before the output was ever checked.
fn check_graces(resets: [Reset]) {
  claim succeeds == has_short_graces(resets)

  for reset in resets {
    for output in reset.quiet {
      if output.grace >= reset.min_hold { fail Refusal.long_grace(output.signal, reset.signal) }
    }
  }
}

// Releases each line that waits for no other, again and again, and returns those that are left.
fn never_released(resets: [Reset]) -> List<Reset> {
  claim result.is_empty() == not has_loop(resets)

  var waiting = copy resets
  loop {
    invariant every reset in waiting { resets.has(reset) }
    invariant every group: List<Reset> {
      if is_deadlock(group) and (every reset in group { resets.has(reset) }) {
        every reset in group { waiting.has(reset) }
      }
    }

    names = Set.of(waiting.map(reset => reset.signal))
    blocked = waiting.filter(reset => reset.after.any(earlier => names.has(earlier)))
    if blocked.size == waiting.size {
      prove every reset in waiting { reset.after.any(earlier => names.has(earlier)) }
      prove waiting.is_empty() or is_deadlock(waiting)
      return waiting
    }

    waiting = blocked
  }
}
