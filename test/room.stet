// Fills an installer's room for readings in the built server. Readings that are a block's length
// apart each take a block, so 100,000 of them reach the limit.
import exec
import json { Json }
import tasks
import web
import ./built_server { sign_up, start }
import ./posting { Batch, block_length }

const room = 100_000
const blocks_per_study = 5_000
const batch_size = 500

data Shown is Json { last_reading: Text? }

// Posts a reading at each of these times after the study's start, and returns the status.
fn post(api: web.Client, id: Str, offsets: [Duration]) -> Int {
  posting.post(api, id, Batch.at(offsets))
}

// Creates a study that takes this many blocks, and returns its id.
fn new_study(api: web.Client, blocks: Int) -> Text {
  id = posting.new_study(api)
  for offsets in List.filled_by(blocks, number => block_length * number).chunks(batch_size) {
    if post(api, id, offsets) != 204 { panic("readings were refused below the limit") }
  }

  id
}

fn main() {
  server = start()
  (ann, bo) = (sign_up("ann"), sign_up("bo"))

  // This leaves room for one more block.
  for _ in 1..room / blocks_per_study { _ = new_study(ann, blocks_per_study) }
  _ = new_study(ann, blocks_per_study - 2)
  (small, empty) = (new_study(ann, 1), new_study(ann, 0))

  if post(ann, empty, [0s, block_length]) != 409 { panic("a batch went over the limit") }
  if ann.get_json<Shown>("/studies/{empty}").last_reading is not none {
    panic("part of a refused batch was saved")
  }

  if post(ann, empty, [0s]) != 204 { panic("the last block was refused") }
  if post(ann, empty, [block_length]) != 409 { panic("a reading went over the limit") }
  if post(ann, empty, [1s]) != 204 { panic("a reading that needs no new block was refused") }
  _ = new_study(bo, 1)

  // Deleting a study makes room, once its readings have been removed in the background.
  _ = ann.request("/studies/{small}", web.Request { method: "DELETE" })
  deadline = Clock.monotonic() + 30s
  while post(ann, empty, [block_length]) != 204 {
    if Clock.monotonic() > deadline { panic("deleting a study made no room") }
    _ = tasks.sleep(50ms)
  }

  _ = exec.stop(server, :kill, 0s)
}
