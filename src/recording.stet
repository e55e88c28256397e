// Saves a study's loads in blocks, and reads them back.
import server/private_rows { Private }
import ./access { Permit }
import ./block { Block, block_size, unlogged }
import ./calendar { Span }
import ./state { State }
import ./units { Amps, Load, Phase }

pub data Logged { slot: Int, load: Load }

// What the store holds for one slot of the study. The claims about saving and reading meet here.
pub spec fn saved_load(state: State, permit: Permit, slot: Int) -> Load {
  if slot < 0 { return unlogged }
  row = state.blocks.row((permit.installer(), permit.id, slot / block_size)) else return unlogged
  saved = permit.block_in(row) else return unlogged
  saved.loads[slot % block_size]
}

pub fn save(edit state: State, permit: Permit, readings: [Logged]) {
  // A reading with no phases would make a block with nothing in it.
  measured = readings.filter(reading => reading.load != unlogged)
  for number, group in measured.group_by(reading => reading.slot / block_size) {
    var saved = block_at(state, permit, number) else Block.empty()
    for reading in group { saved.record(reading.slot % block_size, reading.load) }
    state.blocks.put(key(permit, number), Private(permit.installer(), saved))
  }
}

// The load in each slot of the span, which is `unlogged` where nothing was posted.
pub fn loads(state: State, permit: Permit, span: Span) -> List<Load> {
  require span.start >= 0
  claim result.size == span.end - span.start
  claim every at, load in result { load == saved_load(state, permit, span.start + at) }

  var found = List<Load>(), slot = span.start
  while slot < span.end {
    invariant span.start <= slot <= span.end and found.size == slot - span.start
    invariant every at, load in found { load == saved_load(state, permit, span.start + at) }

    offset = slot % block_size
    count = min(block_size - offset, span.end - slot)
    match block_at(state, permit, slot / block_size) {
      some(saved) => found.extend(saved.loads[offset..offset + count])
      none => found.grow_by(count, unlogged)
    }

    slot += count
  }

  found
}

// The same for one phase. It's read a piece at a time, since the span may be a whole study.
pub fn phase_loads(state: State, permit: Permit, span: Span, phase: Phase) -> List<Amps?> {
  require span.start >= 0
  claim result.size == span.end - span.start
  claim every at, amps in result {
    amps == saved_load(state, permit, span.start + at)[phase - 1]
  }

  piece_size = 100 * block_size
  var found = List<Amps?>()
  found.reserve(span.end - span.start)
  for start in span.start..span.end by piece_size {
    invariant found.size == start - span.start
    invariant every at, amps in found {
      amps == saved_load(state, permit, span.start + at)[phase - 1]
    }

    piece = Span { start, end: min(start + piece_size, span.end) }
    for load in loads(state, permit, piece) { found.push(load[phase - 1]) }
  }

  found
}

// The slots from the first reading to the last, or none if nothing has been logged.
pub fn extent(state: State, permit: Permit) -> Span? {
  prefix = (permit.installer(), permit.id)
  [((_, _, first), first_row)] =
    state.blocks.all().under(prefix).limit(1).to_list() else return none
  [((_, _, last), last_row)] =
    state.blocks.all().under(prefix).reversed().limit(1).to_list() else return none
  start = permit.read_block(first_row).loads.find_where(load => load != unlogged)
    else panic("a stored block has a reading")
  end = permit.read_block(last_row).loads.find_last_where(load => load != unlogged)
    else panic("a stored block has a reading")
  Span { start: first * block_size + start, end: last * block_size + end + 1 }
}

fn block_at(state: State, permit: Permit, number: Int) -> Block? {
  permit.read_block(try state.blocks.get(key(permit, number)))
}

fn key(permit: Permit, number: Int) -> (Text, Text, Int) { (permit.installer(), permit.id, number) }
