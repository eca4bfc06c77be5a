part of sampler

proof fn a_change_leaves_the_past(past: Past, changes: [Change], change: Change) {
  require past.has_sampled(changes, change.time)
  claim past.has_sampled(changes + [change], change.time)
}

proof fn levels_stay(changes: [Change], now: Int, end: Int) {
  require every change in changes { change.time <= now }
  claim every wire: Size {
    every time in now..end {
      level_at(changes, wire, time) == level_at(changes, wire, now)
    }
  }

  if changes.size > 0 { levels_stay(changes[..changes.size - 1], now, end) }
}

// After the last change, the clock stays as it is.
proof fn nothing_happens_later(past: Past, changes: [Change], now: Int, end: Int) {
  require 0 <= now < end and every change in changes { change.time <= now }
  require past.has_sampled(changes, now + 1)
  claim past.has_sampled(changes, end)
  claim every wire: Size {
    level_at(changes, wire, end) == level_at(changes, wire, now)
      and level_at(changes, wire, end - 1) == level_at(changes, wire, now)
  }

  levels_stay(changes, now, end + 1)
}

proof fn edges_only_grow(changes: [Change], start: Int, end: Int) {
  decreases end - start
  require 0 <= start <= end
  claim edges_before(changes, start).is_prefix_of(edges_before(changes, end))
  claim (edges_before(changes, start).last() else -1) <= (edges_before(changes, end).last() else -1)

  if start < end { edges_only_grow(changes, start, end - 1) }
}
