// Readings as they're stored: a row for each run of slots.
import ./calendar { Span }
import ./units { Amps, Load, Phase }

// Stored keys depend on this, so changing it takes a migration.
pub const block_size = 600

pub const unlogged: Load = [none, none, none]

pub data Block { loads: List<Load> where it.size == block_size }

pub fn Block.empty() -> Block { Block { loads: List.filled(block_size, unlogged) } }

// Adds a reading. Where a phase already has one, the higher is kept, so that a logger can send
// readings again, or in any order, and can never make the house look quieter than it was.
pub fn Block.record(edit self, at: Int, load: Load) {
  require 0 <= at < block_size
  claim every i in 0..block_size {
    if i != at { @loads[i] == (old @loads)[i] }
  }

  claim every phase in 0..3 {
    covers(@loads[at][phase], load[phase]) and covers(@loads[at][phase], (old @loads)[at][phase])
  }

  // Nothing is made up, so a gap stays a gap until it's logged.
  claim every phase in 0..3 {
    @loads[at][phase] == load[phase] or @loads[at][phase] == (old @loads)[at][phase]
  }

  for phase in 0..3 {
    amps = load[phase] else continue
    if not (@loads[at][phase] is some(known) and known >= amps) { @loads[at][phase] = amps }
  }
}

// Whether `kept` is at least `reading`, if there was one.
pub fn covers(kept: Amps?, reading: Amps?) -> Bool {
  amps = reading else return true
  kept is some(known) and known >= amps
}

// Whether this block has every reading that `earlier` has, at least as high.
pub fn Block.keeps_all_of(self, earlier: Block) -> Bool {
  every at in 0..block_size {
    every phase in 0..3 { covers(@loads[at][phase], earlier.loads[at][phase]) }
  }
}

// Whether each reading is in `period` and on one of the first `phases`, if this is block `number`.
pub fn Block.lies_within(self, number: Int, period: Span, phases: Phase) -> Bool {
  every at, load in @loads {
    every phase in 0..3 {
      load[phase] is none or (phase < phases and period.has(number * block_size + at))
    }
  }
}
