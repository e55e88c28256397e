// What the scenes share. A scene runs the real server on a simulated network, disk and clock, and
// begins on 2027-03-01, just after 09:00 UTC.
import json
import server/scenarios { TestClient, anonymous, as_user }
import /src/car { Car, CarFields }
import /src/charger { Charger, ChargerFields, Delay }
import /src/samples { hatchback, home, moment, wallbox }
import /src/study

pub fn sign_up(name: Str) -> TestClient {
  as_user(name).with_login(anonymous().post("/join", "name={name}&password={name}+password", :form))
}

// Creates a study, and returns its path.
pub fn new_study(installer: TestClient, settings: study.Settings = home()) -> Text {
  "/studies/{installer.post("/studies", json.encode(settings)).text_at("id")}"
}

// Adds a charger to the study at `path`, and returns the charger's path.
pub fn new_charger(installer: TestClient, path: Str, model: Charger = wallbox()) -> Text {
  "{path}/chargers/{installer.post("{path}/chargers", json.encode(model)).text_at("id")}"
}

pub fn set_car(installer: TestClient, path: Str, car: Car = hatchback()) {
  reply = installer.put("{path}/car", json.encode(car))
  expect reply.status() == 200 and reply.body == json.encode(car)
}

// A client with a new key to the study at `path`.
pub fn key_for(installer: TestClient, path: Str, holder: Str) -> TestClient {
  key = installer.post("{path}/keys/{holder}", "").text_at("key")
  as_user("{installer.name}-{holder}").with_header("authorization", "Bearer {key}")
}

// A body with evenly spaced readings from `first`. Each of `loads` is like "5,0,null".
pub fn batch(first: Str, loads: [Str], apart: Duration = 15m) -> Text {
  var readings = List<Text>()
  for index, load in loads {
    readings.push("\{\"at\":\"{moment(first) + apart * index}\",\"amps\":[{load}]}")
  }

  "\{\"readings\":[{readings.join(",")}]}"
}

pub fn verdict(client: TestClient, path: Str, query: Str = "") -> Text {
  client.get("{path}/summary{query}").text_at("chargers.0.verdict")
}

// A scene can't list a table on disk, but the store's rules only let a purge end with no readings.
pub fn finished_purges(since: scenarios.Checkpoint) -> Int {
  since.log_lines().count(line => line.contains("purge: removed all readings"))
}

// A study of home() whose first night is quiet, whose second has a heater on phase 2 for a quarter
// of an hour, and whose third has a gap on phase 3.
pub fn logged_study(installer: TestClient) -> Text {
  path = new_study(installer)
  quiet = List.filled(8, "5,5,5"[..])
  var heater = copy quiet, gap = copy quiet
  heater[3] = "5,20,5"
  gap[7] = "5,5,null"
  for (evening, loads) in [("01", quiet), ("02", heater), ("03", gap)] {
    expect installer.post("{path}/readings", batch("2027-02-{evening}T23:00:00Z", loads)).status()
      == 204
  }

  path
}

pub fn slow_three_phase() -> Charger {
  ChargerFields {
    ..wallbox(),
    name: "11 kW",
    phases: [1, 2, 3],
    max_amps: 16,
    restart_delay_seconds: 3600,
  }
}

pub const quiet_hour: [Str] = ["2,2,2", "2,2,2", "2,2,2", "2,2,2"]
pub const one_dropout: [Str] = ["2,2,2", "2,null,2", "2,2,2", "2,2,2"]
pub const no_reading: Str = "null,null,null"

pub fn half_full() -> Car { CarFields { ..hatchback(), start_kwh: 20 } }

// Three nights of an hour from a Thursday, with an 11 kW charger and this car. The house draws 2 A
// on each phase on Friday.
pub fn car_study(
  installer: TestClient,
  car: Car,
  thursday: [Str],
  delay: Delay = 0,
  saturday: [Str] = quiet_hour,
) -> Text {
  path = new_study(installer, study.Settings {
    ..home(),
    first_day: samples.date("2026-12-03"),
    last_day: samples.date("2026-12-06"),
    leave: samples.clock("00:00"),
    need_kwh: 5,
  })

  candidate = ChargerFields {
    ..wallbox(),
    phases: [3, 1, 2],
    max_amps: 16,
    restart_delay_seconds: delay,
  }

  _ = new_charger(installer, path, candidate)
  for (evening, loads) in [("03", thursday), ("04", quiet_hour), ("05", saturday)] {
    expect installer.post("{path}/readings", batch("2026-12-{evening}T23:00:00Z", loads)).status()
      == 204
  }

  set_car(installer, path, car)
  path
}

// How each night went for the first charger's battery.
pub fn battery_log(installer: TestClient, path: Str) -> List<Text> {
  listed = installer.get("{path}/nights")
  List.filled_by(listed.int_at("nights.size"), at => {
    [arrive, leave, need, outcome, full_at] = [
      "arrive_kwh", "leave_kwh", "need_kwh", "outcome", "full_at",
    ].map(field => listed.json_at("nights.{at}.chargers.0.{field}").replace("\"", ""))
      else panic("there are five")
    "{arrive} to {leave} for {need}: {outcome}, full at {full_at}"
  })
}
