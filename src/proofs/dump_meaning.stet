part of dump_meaning

// Whether the two have the same levels before `end`, and the same clock at their $dumpoffs.
spec fn have_same_levels(a: [Change], b: [Change], end: Int) -> Bool {
  (every wire: Size {
    every time in -1..end { level_at(a, wire, time) == level_at(b, wire, time) }
  }) and every time in 0..end { is_high_at_dump_off(a, time) == is_high_at_dump_off(b, time) }
}

proof fn a_swap_keeps_levels(before: [Change], one: Change, other: Change, after: [Change]) {
  require one.wire is not none and other.wire is not none and one.wire != other.wire
  claim have_same_levels(before + [one, other] + after, before + [other, one] + after, 1 << 63)

  if after.size > 0 {
    a_swap_keeps_levels(before, one, other, after[..after.size - 1])
  }
}

proof fn same_rises_give_same_edges(a: [Change], b: [Change], end: Int) {
  decreases end
  require every time in 0..end { rises_at(a, time) == rises_at(b, time) }
  claim edges_before(a, end) == edges_before(b, end)

  if end > 0 { same_rises_give_same_edges(a, b, end - 1) }
}

proof fn later_changes_leave_the_past(before: [Change], after: [Change], now: Time) {
  require every change in after { change.time >= now }
  claim have_same_levels(before, before + after, now)
  claim if is_high_at_dump_off(before, now) { is_high_at_dump_off(before + after, now) }

  if after.size > 0 {
    later_changes_leave_the_past(before, after[..after.size - 1], now)
  }
}

proof fn no_edge_comes_later(changes: [Change], now: Time, end: Int) {
  require every change in changes { change.time <= now }
  claim every time in now..end { level_at(changes, 0, time) == level_at(changes, 0, now) }
  claim every time in now + 1..end { not is_high_at_dump_off(changes, time) }

  if changes.size > 0 { no_edge_comes_later(changes[..changes.size - 1], now, end) }
}

proof fn edges_are_kept(a: [Change], b: [Change], now: Time, end: Int) {
  decreases end
  require end > now and every time in 0..now { rises_at(a, time) == rises_at(b, time) }
  require if rises_at(a, now) { rises_at(b, now) }
  require every time in now + 1..end { not rises_at(a, time) }
  claim edges_before(a, end).is_prefix_of(edges_before(b, end))
  claim edges_before(a, end) == edges_before(a, now + 1)

  if end > now + 1 { edges_are_kept(a, b, now, end - 1) }
}
