// Fills an installer's room for readings in the built server. Readings that are 10 minutes apart,
// in a study of one a second, each take a block, so 100,000 of them reach the limit.
import exec
import json { Json }
import tasks
import web
import ./built_server { Made, sign_up, start }

const home: Str = `
  {"name": "12 Elm Road", "time_zone": "UTC", "phases": 1, "volts": 230,
  "limit_amps": 25, "interval_seconds": 1, "first_day": "2025-01-01", "last_day": "2025-02-15",
  "plug_in": "23:00", "leave": "07:00", "need_kwh": 20}
  `

const first_moment = Moment.from_seconds(1_735_689_600)
const room = 100_000
const blocks_per_study = 5_000
const batch_size = 500

data Reading is Json { at: Moment, amps: [Int; 1] }
data Batch is Json { readings: List<Reading> }
data Shown is Json { last_reading: Text? }

// Posts a reading at each of these times after the study's start, and returns the status.
fn post(api: web.Client, id: Str, offsets: [Duration]) -> Int {
  batch = Batch {
    readings: offsets.map(offset => Reading { at: first_moment + offset, amps: [5] }),
  }

  request = web.Request { method: "POST", body: :json(json.encode(batch)) }
  api.send("/studies/{id}/readings", request).status() else panic("the server didn't answer")
}

// Creates a study that takes this many blocks, and returns its id.
fn new_study(api: web.Client, blocks: Int) -> Text {
  id = api.post_json<Made>("/studies", home).id
  for offsets in List.filled_by(blocks, number => 10m * number).chunks(batch_size) {
    if post(api, id, offsets) != 204 { panic("readings were refused below the limit") }
  }

  id
}

fn main() {
  server = start()
  (ann, bo) = (sign_up("ann"), sign_up("bo"))

  // This leaves room for one more block.
  for _ in 1..room / blocks_per_study { _ = new_study(ann, blocks_per_study) }
  _ = new_study(ann, blocks_per_study - 2)
  (small, empty) = (new_study(ann, 1), new_study(ann, 0))

  if post(ann, empty, [0s, 10m]) != 409 { panic("a batch went over the limit") }
  if ann.get_json<Shown>("/studies/{empty}").last_reading is not none {
    panic("part of a refused batch was saved")
  }

  if post(ann, empty, [0s]) != 204 { panic("the last block was refused") }
  if post(ann, empty, [10m]) != 409 { panic("a reading went over the limit") }
  if post(ann, empty, [1s]) != 204 { panic("a reading that needs no new block was refused") }
  _ = new_study(bo, 1)

  // Deleting a study makes room, once its readings have been removed in the background.
  _ = ann.request("/studies/{small}", web.Request { method: "DELETE" })
  deadline = Clock.monotonic() + 30s
  while post(ann, empty, [10m]) != 204 {
    if Clock.monotonic() > deadline { panic("deleting a study made no room") }
    _ = tasks.sleep(50ms)
  }

  _ = exec.stop(server, :kill, 0s)
}
