// A study of one phase at a reading a second, and how the scripts post readings to it.
import json { Json }
import web
import ./built_server { Made }

const home: Str = `
  {"name": "12 Elm Road", "time_zone": "UTC", "phases": 1, "volts": 230,
  "limit_amps": 25, "interval_seconds": 1, "first_day": "2025-01-01", "last_day": "2025-02-15",
  "plug_in": "23:00", "leave": "07:00", "need_kwh": 20}
  `

const first_moment = Moment.from_seconds(1_735_689_600)

// The server stores readings in blocks of 600 intervals, which are seconds in this study.
pub const block_length = 600s

pub data Reading is Json { at: Moment, amps: [Int; 1] }
pub data Batch is Json { readings: List<Reading> }

// Returns the new study's id.
pub fn new_study(installer: web.Client) -> Text { installer.post_json<Made>("/studies", home).id }

// Has a reading at each of these times after the study's start.
pub fn Batch.at(offsets: [Duration]) -> Batch {
  Batch { readings: offsets.map(offset => Reading { at: first_moment + offset, amps: [5] }) }
}

// How many blocks its readings fall in.
pub fn Batch.blocks(self) -> Int {
  Set.of(@readings.map(reading => reading.at.seconds() / block_length.seconds())).size
}

// Returns the status of the reply.
pub fn post(api: web.Client, id: Str, batch: Batch, headers: [(Str, Str)] = []) -> Int {
  request = web.Request { method: "POST", headers, body: :json(json.encode(batch)) }
  api.send("/studies/{id}/readings", request).status() else panic("the server didn't answer")
}
