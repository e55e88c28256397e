// Saves a study's loads in blocks, and reads them back.
import server/private_rows { Private }
import ./access { Permit }
import ./block { Block, block_size, covers, unlogged }
import ./calendar { Span }
import ./state { State }
import ./units { Amps, Load, Phase }

pub data Logged { slot: Size, load: Load }

// What the store holds for one slot of the study. The claims about saving and reading meet here.
pub spec fn saved_load(state: State, permit: Permit, slot: Int) -> Load {
  if not (0 <= slot <= Int.max_value()) { return unlogged }
  row = state.blocks.row((permit.installer(), permit.id, slot / block_size)) else return unlogged
  saved = permit.block_in(row) else return unlogged
  saved.loads[slot % block_size]
}

// Whether `kept` is the highest of `earlier` and all that `readings` have for this slot and phase.
// Nothing is lost or lowered, and nothing is made up, so it's missing only if they all are.
pub spec fn is_highest(kept: Load, earlier: Load, readings: [Logged], slot: Int) -> Bool {
  every phase in 0..3 {
    covers(kept[phase], earlier[phase])
      and (every reading in readings {
        reading.slot != slot or covers(kept[phase], reading.load[phase])
      })
      and (kept[phase] == earlier[phase]
        or any reading in readings { reading.slot == slot and reading.load[phase] == kept[phase] })
  }
}

// Whether only this study's blocks differ, and each of them still has all that it had.
pub spec fn only_adds_readings(before: State, after: State, permit: Permit) -> Bool {
  every at: (Text, Text, Int) {
    identical(after.blocks.row(at), before.blocks.row(at))
      or (at.0 == permit.installer()
        and at.1 == permit.id
        and adds_to(before.blocks.row(at), after.blocks.row(at), permit))
  }
}

spec fn adds_to(old_row: Private<Block>?, new_row: Private<Block>?, permit: Permit) -> Bool {
  written = new_row else return false
  later = permit.block_in(written) else return false
  replaced = old_row else return true
  earlier = permit.block_in(replaced) else return false
  later.keeps_all_of(earlier)
}

pub fn save(edit state: State, permit: Permit, readings: [Logged]) {
  claim every slot: Size {
    is_highest(saved_load(state, permit, slot), saved_load(old state, permit, slot), readings, slot)
  }

  claim only_adds_readings(old state, state, permit)

  // A reading with no phases would make a block with nothing in it.
  measured = readings.filter(reading => reading.load != unlogged)
  groups = measured.group_by(reading => reading.slot / block_size)
  prove every reading in readings {
    reading.load == unlogged or groups.has(reading.slot / block_size)
  }

  for number, group in groups {
    invariant only_adds_readings(old state, state, permit)
    invariant every slot: Size {
      if _rest.has(slot / block_size) {
        saved_load(state, permit, slot) == saved_load(old state, permit, slot)
      }
    }

    invariant every slot: Size {
      _rest.has(slot / block_size)
        or is_highest(
          saved_load(state, permit, slot),
          saved_load(old state, permit, slot),
          readings,
          slot,
        )
    }

    prove every reading in group {
      reading.slot / block_size == number and readings.has(reading)
    }

    prove every reading in readings {
      if reading.slot / block_size == number and reading.load != unlogged { group.has(reading) }
    }

    save_block(edit state, permit, number, group)
  }
}

fn save_block(edit state: State, permit: Permit, number: Int, readings: [Logged]) {
  proved require every reading in readings { reading.slot / block_size == number }
  claim only_adds_readings(old state, state, permit)
  claim every slot: Size {
    if slot / block_size != number {
      saved_load(state, permit, slot) == saved_load(old state, permit, slot)
    }
  }

  claim every slot: Size {
    if slot / block_size == number {
      is_highest(
        saved_load(state, permit, slot),
        saved_load(old state, permit, slot),
        readings,
        slot,
      )
    }
  }

  var saved = block_at(state, permit, number) else Block.empty()
  spec earlier = saved
  for done, reading in readings {
    invariant saved.keeps_all_of(earlier)
    invariant every slot: Size {
      if slot / block_size == number {
        is_highest(
          saved.loads[slot % block_size],
          saved_load(state, permit, slot),
          readings[..done],
          slot,
        )
      }
    }

    saved.record(reading.slot % block_size, reading.load)
  }

  state.blocks.put(key(permit, number), Private(permit.installer(), saved))
}

// The load in each slot of the span, which is `unlogged` where nothing was posted.
pub fn loads(state: State, permit: Permit, span: Span) -> List<Load> {
  claim result.size == span.end - span.start
  claim every at, load in result { load == saved_load(state, permit, span.start + at) }

  var found = List<Load>(), slot = span.start
  while slot < span.end {
    offset = slot % block_size
    count = min(block_size - offset, span.end - slot)
    match block_at(state, permit, slot / block_size) {
      some(saved) => found.extend(saved.loads[offset..offset + count])
      none => found.grow_by(count, unlogged)
    }

    slot += count
  }

  found
}

// The same for one phase. It's read a piece at a time, since the span may be a whole study.
pub fn phase_loads(state: State, permit: Permit, span: Span, phase: Phase) -> List<Amps?> {
  claim result.size == span.end - span.start
  claim every at, amps in result {
    amps == saved_load(state, permit, span.start + at)[phase - 1]
  }

  piece_size = 100 * block_size
  var found = List<Amps?>()
  found.reserve(span.end - span.start)
  for start in span.start..span.end by piece_size {
    invariant found.size == start - span.start
    invariant every at, amps in found {
      amps == saved_load(state, permit, span.start + at)[phase - 1]
    }

    piece = Span { start, end: min(start + piece_size, span.end) }
    for load in loads(state, permit, piece) { found.push(load[phase - 1]) }
  }

  found
}

// The slots from the first reading to the last, or none if nothing has been logged.
pub fn extent(state: State, permit: Permit) -> Span? {
  claim every slot: Size {
    saved_load(state, permit, slot) == unlogged
      or (result is some(span) and span.start <= slot < span.end)
  }

  claim if result is some(span) {
    saved_load(state, permit, span.start) != unlogged
      and saved_load(state, permit, span.end - 1) != unlogged
  }

  prefix = (permit.installer(), permit.id)
  [((_, _, first), first_row)] =
    state.blocks.all().under(prefix).limit(1).to_list() else return none
  [((_, _, last), last_row)] =
    state.blocks.all().under(prefix).reversed().limit(1).to_list() else return none
  prove identical(state.blocks.row(key(permit, first)), some(first_row))
  prove identical(state.blocks.row(key(permit, last)), some(last_row))
  prove every number: Int {
    state.blocks.row(key(permit, number)) is none or first <= number
  }

  prove every number: Int {
    state.blocks.row(key(permit, number)) is none or number <= last
  }

  start = permit.read_block(first_row).loads.find_where(load => load != unlogged)
    else panic("a stored block has a reading")
  end = permit.read_block(last_row).loads.find_last_where(load => load != unlogged)
    else panic("a stored block has a reading")
  Span { start: first * block_size + start, end: last * block_size + end + 1 }
}

fn block_at(state: State, permit: Permit, number: Int) -> Block? {
  permit.read_block(try state.blocks.get(key(permit, number)))
}

fn key(permit: Permit, number: Int) -> (Text, Text, Int) { (permit.installer(), permit.id, number) }
