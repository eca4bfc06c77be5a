// One signal's levels in 64 cycles running, packed so that a rule can look at them all at once.
import ./rule { Level, Sample }
import ./rule_set { Bit }

pub const wave_cycles = 64

// A number of cycles at the start of a wave.
pub type WaveSize = Int where 0 <= it <= wave_cycles

// Some of a wave's cycles, with a bit for each. The lowest bit is the first cycle.
pub type Cycles = u64

pub data Wave { known: Cycles, high: Cycles }

pub spec fn Wave.at(self, cycle: Int) -> Level {
  if not has_bit(@known, cycle) { return :other }
  if has_bit(@high, cycle) { :high } else { :low }
}

// What a rule sees in the first `count` cycles of its two signals' waves.
pub spec fn samples_of(line: Wave, second: Wave, count: Int) -> [Sample] {
  range_list(0, count).map(cycle => Sample { line: line.at(cycle), second: second.at(cycle) })
}

// The first `count` cycles, with a level from each wave in each.
pub spec fn rows_of(waves: [Wave], count: Int) -> [List<Level>] {
  range_list(0, count).map(cycle => waves.map(wave => wave.at(cycle)))
}

pub fn Wave.steady(level: Level) -> Wave {
  claim every i in 0..64 { result.at(i) == level }

  all = first_cycles(wave_cycles)
  Wave { known: if level is :other { 0 } else { all }, high: if level is :high { all } else { 0 } }
}

pub fn Wave.level(self, at: Int) -> Level {
  require 0 <= at < wave_cycles
  claim result == @at(at)

  if ((@known >> at) & 1) == 0 { return :other }
  if ((@high >> at) & 1) == 0 { :low } else { :high }
}

// The same wave, but at this level from cycle `start` on.
pub fn Wave.changed(self, start: WaveSize, level: Level) -> Wave {
  claim every i in 0..64 {
    result.at(i) == if i < start { @at(i) } else { level }
  }

  (kept, rest) = (first_cycles(start), Wave.steady(level))
  Wave { known: (@known & kept) | (rest.known & ~kept), high: (@high & kept) | (rest.high & ~kept) }
}

pub fn Wave.cycles_at(self, bit: Bit) -> Cycles {
  claim every i in 0..64 {
    has_bit(result, i) == (@at(i) == if bit is :high { :high } else { :low })
  }

  @known & if bit is :high { @high } else { ~@high }
}

pub fn Wave.cycles_opposite(self, bit: Bit) -> Cycles {
  claim every i in 0..64 {
    has_bit(result, i) == (@at(i) == if bit is :high { :low } else { :high })
  }

  @known & ~@cycles_at(bit)
}

pub fn first_cycles(count: WaveSize) -> Cycles {
  claim every i in 0..64 { has_bit(result, i) == (i < count) }

  if count == wave_cycles { u64.max_value() } else { (u64(1) << count) - 1 }
}

// The cycles that come just after these. `has_previous` stands for the cycle before the wave.
pub fn following(cycles: Cycles, has_previous: Bool) -> Cycles {
  claim has_bit(result, 0) == has_previous
  claim every i in 1..64 { has_bit(result, i) == has_bit(cycles, i - 1) }

  (cycles <<% 1) | if has_previous { 1 } else { 0 }
}

// How long the run of these cycles is at the wave's end, if it was `before` long at its start.
pub fn run_at_end(cycles: Cycles, before: Size) -> Size {
  claim every i in 0..64 {
    if i >= 64 - result { has_bit(cycles, i) }
  }

  claim result == before + 64 or (result < 64 and not has_bit(cycles, 63 - result))

  length = (~cycles).leading_zeros()
  if length == wave_cycles { before + length } else { length }
}
