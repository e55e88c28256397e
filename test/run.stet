// Runs the largest study through the built server: 46 days of three phases at a reading a second,
// with 20 chargers and nights of almost 24 hours. It has a car and many dropouts at first, and then
// the whole log, without a car and with one. It logs how long each step takes.
import exec
import json { Json }
import unix
import web
import ./built_server { Made, sign_up, start }

const home: Str = `
  {"name": "12 Elm Road", "time_zone": "Europe/London", "phases": 3, "volts": 230,
  "limit_amps": 25, "interval_seconds": 1, "first_day": "2025-01-01", "last_day": "2025-02-15",
  "plug_in": "12:00", "leave": "11:59:59", "need_kwh": 20}
  `

const wallbox: Str = `
  {"name": "11 kW", "phases": [1, 2, 3], "min_amps": 6, "max_amps": 16,
  "restart_delay_seconds": 300}
  `

// It gains 1.098 kWh a day and never fills, so every night is replayed to its end.
const van: Str = `
  {"battery_kwh": 1000, "start_kwh": 0, "efficiency_percent": 50, "phases": 3, "max_amps": 16,
  "driving_kwh": [130, 130, 130, 130, 130, 130, 130]}
  `

const first_second = 1_735_689_600
const seconds = 46 * 86_400
const batch_size = 2_000

data Reading is Json { at: Moment, amps: [Int; 3] }
data Batch is Json { readings: List<Reading> }

// A heater runs on phase 2 from 02:55 to 03:10 every night.
fn reading(second: Int) -> Reading {
  is_heating = 10_500 <= second % 86_400 < 11_400
  amps = [second % 7, if is_heating { 22 } else { 3 }, 5]
  Reading { at: Moment.from_seconds(first_second + second), amps }
}

// At first, the logger loses the last ten seconds of every half hour.
fn is_lost(second: Int) -> Bool { second % 1_800 >= 1_790 }

fn timed<E>(step: Str, run: fn() fails E) {
  began = Clock.monotonic()
  run()
  Console.print("{step}: {Clock.monotonic() - began}")
}

fn post_readings(api: web.Client, id: Str, offsets: [Int]) {
  batch = Batch { readings: offsets.map(reading) }
  _ = api.post("/studies/{id}/readings", :json(json.encode(batch)))
}

fn check_report(api: web.Client, path: Url, expected: Str) {
  timed(expected, () => {
    body = api.request(path, web.Request { max_body: 64 << 20 }).body
    if not body.contains(expected) { panic("a report doesn't have {expected}") }
  })
}

fn main() {
  var server = start()
  api = sign_up("ann")
  id = api.post_json<Made>("/studies", home).id
  for _ in 0..20 { _ = api.post_json<Made>("/studies/{id}/chargers", wallbox) }

  timed("the readings, with dropouts", () => {
    for first in 0..seconds by batch_size {
      offsets = List.filled_by(min(batch_size, seconds - first), i => first + i)
      post_readings(api, id, offsets.filter(second => not is_lost(second)))
    }
  })

  // A night has 86,399 seconds. It loses 309 to each of 46 dropouts, 9 to the one at its end, and
  // 900 to the heater.
  _ = api.request("/studies/{id}/car", web.Request { method: "PUT", body: :json(van) })
  check_report(api, "/studies/{id}/nights/2025-02-14", `"energy_kwh":218.579,"interruptions":1`)
  _ = api.request("/studies/{id}/car", web.Request { method: "DELETE" })

  timed("the readings that were lost", () => {
    lost = List.filled_by(seconds, second => second).filter(is_lost)
    for offsets in lost.chunks(batch_size) { post_readings(api, id, offsets) }
  })

  timed("a batch that is spread over the whole study", () => {
    post_readings(api, id, List.filled_by(batch_size, i => i * (seconds / batch_size)))
  })

  // The readings are really on the disk.
  _ = exec.stop(server, :kill, 0s)
  server = start()

  check_report(api, "/studies/{id}", `"last_reading":"2025-02-15T23:59:59+00:00"`)
  check_report(api, "/studies/{id}/peaks?count=10", `"start":"2025-01-10T02:55:00+00:00"`)
  check_report(api, "/studies/{id}/peaks?count=10&minutes=1440", `"average_amps":3.198`)
  check_report(api, "/studies/{id}/comparison", `"interruptions":45`)
  check_report(api, "/studies/{id}/nights", `"date":"2025-02-14"`)

  // That's 16 A on three phases for all but 901 seconds of a day.
  check_report(api, "/studies/{id}/nights/2025-02-14", `"energy_kwh":262.196`)
  check_report(api, "/studies/{id}/summary", "on 45 of 45 nights")

  _ = api.request("/studies/{id}/car", web.Request { method: "PUT", body: :json(van) })
  check_report(api, "/studies/{id}/comparison", `"nights_full":0`)
  check_report(api, "/studies/{id}/nights", `"arrive_kwh":48.312,"leave_kwh":179.410`)
  check_report(api, "/studies/{id}/nights/2025-02-14", `"arrive_kwh":48.312,"leave_kwh":179.410`)
  check_report(api, "/studies/{id}/summary", "driving on 45 of 45 nights")
  timed("deleting", () => {
    _ = api.request("/studies/{id}", web.Request { method: "DELETE" })
  })

  // On Windows, :term is a kill.
  stopped = exec.stop(server, :term, 10s)
  if stopped is not :exited(0) and Process.system() is not :windows {
    panic("the server didn't stop cleanly")
  }
}
