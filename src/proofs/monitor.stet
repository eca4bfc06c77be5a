part of monitor

proof fn exits_are_where_it_leaves_reset(
  monitor: Monitor,
  line: Wave,
  second: Wave,
  leaving: Cycles,
) {
  spec all = monitor.seen + samples_of(line, second, 64)

  require monitor.last is some(last)
    and are_exits(leaving, monitor.rule.line.active, last.line, line)

  claim every at in monitor.cycles..monitor.cycles + 64 {
    leaves_reset(monitor.rule.line, all, at) == has_bit(leaving, at - monitor.cycles)
  }
}

proof fn excused_cycles_do_not_break(
  monitor: Monitor,
  output: Output,
  line: Wave,
  second: Wave,
  released: Cycles,
) {
  spec all = monitor.seen + samples_of(line, second, 64)

  require monitor.rule.demand == :quiet(output) and monitor.last is not none
  require every i in 0..64 {
    has_bit(released, i) == is_released(monitor.rule.line, line.at(i))
  }

  claim every at in monitor.cycles..monitor.cycles + 64 {
    if is_excused(output, monitor.unreleased, released, second, at - monitor.cycles) {
      not breaks_at(monitor.rule, all, at)
    }
  }

  prove every i in 0..64 {
    has_bit(released, i) == is_released(monitor.rule.line, all[monitor.cycles + i].line)
  }
}
