// What a car takes when readings are missing, and what that does to its later nights.
import json
import server/scenarios { TestClient }
import /src/car { CarFields }
import /src/charger { ChargerFields }
import /src/main { with_server }
import /src/model
import /src/samples { hatchback, home, moment, wallbox }
import /src/study
import ./helpers {
  batch, battery_log, car_study, half_full, new_charger, new_study, no_reading, one_dropout,
  set_car, sign_up,
}

// How Thursday's charging went. Both night reports have to agree on it.
fn thursday_log(installer: TestClient, path: Str) -> Text {
  night = json.decode<model.Night>(installer.get("{path}/nights/2026-12-03").json_at("chargers.0"))
  listed = json.decode<model.Night>(installer.get("{path}/nights").json_at("nights.0.chargers.0"))
  expect listed == model.Night { ..night, amps: [] }
  amps = night.amps.map(drawn => drawn.text().without_trailing_zeros()).join(" ")
  "{night.outcome}: {amps} A, {night.energy_kwh} kWh, {night.interruptions} interrupted"
}

test "charging carries on after a dropout, and counts toward the next night" with scenarios {
  with_server(() => {
    ann = sign_up("ann")
    path = car_study(ann, half_full(), one_dropout)
    expect thursday_log(ann, path) == "gap: 16 0 16 16 A, 8.280 kWh, 0 interrupted"
    expect battery_log(ann, path) == [
      "20.000 to 28.280 for 8.000: gap, full at null",
      "20.280 to 31.320 for 30.000: met, full at null",
      "1.320 to 12.360 for 4.000: met, full at null",
    ]

    compared = ann.get("{path}/comparison")
    expect compared.int_at("chargers.0.nights_met") == 2
    expect compared.int_at("chargers.0.nights_with_gaps") == 1
    expect compared.json_at("chargers.0.energy_kwh") == "22.080"
    expect compared.json_at("chargers.0.worst_night_kwh") == "11.040"
    expect compared.json_at("chargers.0.shortfall_kwh") == "0.000"
  })
}

test "a missing reading that's posted later adds what fits beside it" with scenarios {
  with_server(() => {
    ann = sign_up("ann")
    busy = car_study(ann, half_full(), one_dropout)
    _ = ann.post("{busy}/readings", batch("2026-12-03T23:15:00Z", ["null,15,null"]))
    expect thursday_log(ann, busy) == "met: 16 10 16 16 A, 10.005 kWh, 0 interrupted"
    expect battery_log(ann, busy)[0] == "20.000 to 30.005 for 8.000: met, full at null"
    expect ann.get("{busy}/comparison").int_at("chargers.0.nights_met") == 3

    quiet = car_study(ann, half_full(), one_dropout)
    _ = ann.post("{quiet}/readings", batch("2026-12-03T23:15:00Z", ["null,2,null"]))
    expect battery_log(ann, quiet) == [
      "20.000 to 31.040 for 8.000: met, full at null",
      "23.040 to 34.080 for 30.000: met, full at null",
      "4.080 to 15.120 for 4.000: met, full at null",
    ]
  })
}

test "charging picks up after every dropout, even one at the night's start" with scenarios {
  with_server(() => {
    ann = sign_up("ann")
    path = car_study(ann, half_full(), [no_reading, "2,2,2", no_reading, "2,2,2"])
    expect thursday_log(ann, path) == "gap: 0 16 0 16 A, 5.520 kWh, 0 interrupted"
    expect battery_log(ann, path) == [
      "20.000 to 25.520 for 8.000: gap, full at null",
      "17.520 to 28.560 for 30.000: short, full at null",
      "0.000 to 11.040 for 4.000: met, full at null",
    ]

    expect ann.get("{path}/comparison").json_at("chargers.0.shortfall_kwh") == "1.440"
  })
}

test "a car waits out the restart delay after a dropout" with scenarios {
  with_server(() => {
    ann = sign_up("ann")
    path = car_study(ann, half_full(), one_dropout, delay: 1_800)
    expect thursday_log(ann, path) == "gap: 16 0 0 16 A, 5.520 kWh, 0 interrupted"
    expect battery_log(ann, path)[0] == "20.000 to 25.520 for 8.000: gap, full at null"

    late = car_study(ann, half_full(), [no_reading, "2,2,2", "2,2,2", "2,2,2"], delay: 1_800)
    expect thursday_log(ann, late) == "gap: 0 16 16 16 A, 8.280 kWh, 0 interrupted"
  })
}

test "one lost reading doesn't end the night's charging beside a heater" with scenarios {
  with_server(() => {
    ann = sign_up("ann")
    path = new_study(ann, study.Settings {
      ..home(),
      phases: 1,
      interval_seconds: 10,
      first_day: samples.date("2026-12-03"),
      last_day: samples.date("2026-12-05"),
      plug_in: samples.clock("18:00"),
      leave: samples.clock("07:00"),
    })

    _ = new_charger(ann, path, ChargerFields {
      ..wallbox(),
      max_amps: 16,
      restart_delay_seconds: 300,
    })

    set_car(ann, path, CarFields {
      ..hatchback(),
      battery_kwh: 80,
      start_kwh: 5,
      phases: 1,
      driving_kwh: [5, 5, 5, 5, 8, 60, 4],
    })

    // From 18:12, the heater runs for the first 30 seconds of every 4 minutes. 18:10:00 is lost.
    friday = List.filled(13 * 360, "2"[..])
    var thursday = copy friday
    for at in 72..thursday.size {
      if at % 24 < 3 { thursday[at] = "22" }
    }

    thursday[60] = "null"
    for (evening, loads) in [("03", thursday), ("04", friday)] {
      for hour in 0..13 {
        first = moment("2026-12-{evening}T18:00:00Z") + 1h * hour
        body = batch("{first}", loads[hour * 360..(hour + 1) * 360], apart: 10s)
        expect ann.post("{path}/readings", body).status() == 204
      }
    }

    night = ann.get("{path}/nights/2026-12-03")
    expect night.text_at("chargers.0.outcome") == "gap"
    expect night.json_at("chargers.0.energy_kwh") == "18.154"
    expect night.int_at("chargers.0.interruptions") == 96
    expect battery_log(ann, path)[1] == "15.154 to 62.994 for 60.000: met, full at null"
    expect ann.get("{path}/comparison").json_at("chargers.0.shortfall_kwh") == "0.000"
  })
}

test "with one lost reading, a car follows the charger's worst course" with scenarios {
  (posted, energy) = each((2, "8.280"[..]), (19, "6.555"[..]), (24, "8.280"[..]))
  with_server(() => {
    ann = sign_up("ann")
    path = car_study(ann, half_full(), [], delay: 1_800)
    _ = ann.patch(path, `{"plug_in":"22:00"}`)
    loads = ["2,2,2", "null,2,2", "24,2,2", "2,2,2", "24,2,2", "2,2,2", "24,2,2", "2,2,2"]
    _ = ann.post("{path}/readings", batch("2026-12-03T22:00:00Z", loads))
    expect thursday_log(ann, path) == "gap: 16 0 0 0 0 16 0 0 A, 5.520 kWh, 1 interrupted"

    _ = ann.post("{path}/readings", batch("2026-12-03T22:15:00Z", ["{posted},2,2"]))
    expect ann.get("{path}/nights/2026-12-03").json_at("chargers.0.energy_kwh") == energy
  })
}

// If the delay ran from the first missing reading, as it does without a car, Friday would be met
// until the readings came.
test "a stop that a dropout hides doesn't flatter the next night" with scenarios {
  with_server(() => {
    ann = sign_up("ann")
    driven = CarFields { ..hatchback(), start_kwh: 22 }
    path = car_study(ann, driven, ["2,2,2", no_reading, no_reading, "2,2,2"], delay: 1_800)
    expect thursday_log(ann, path) == "gap: 16 0 0 0 A, 2.760 kWh, 0 interrupted"
    expect battery_log(ann, path)[1] == "16.760 to 27.800 for 30.000: short, full at null"

    _ = ann.post("{path}/readings", batch("2026-12-03T23:15:00Z", ["19,2,2", "24,2,2"]))
    expect thursday_log(ann, path) == "met: 16 6 0 0 A, 3.795 kWh, 1 interrupted"
    expect battery_log(ann, path)[1] == "17.795 to 28.835 for 30.000: short, full at null"
  })
}

test "a dropout on a phase that the car doesn't use doesn't stop it" with scenarios {
  with_server(() => {
    ann = sign_up("ann")
    path = car_study(ann, CarFields { ..half_full(), phases: 1 }, one_dropout)
    expect thursday_log(ann, path) == "gap: 16 16 16 16 A, 3.680 kWh, 0 interrupted"
  })
}

test "a battery can fill after a dropout, but that isn't a full night" with scenarios {
  with_server(() => {
    ann = sign_up("ann")
    path = car_study(ann, CarFields { ..hatchback(), start_kwh: 36 }, one_dropout)
    expect thursday_log(ann, path) == "gap: 16 0 16 0 A, 4.000 kWh, 0 interrupted"
    expect battery_log(ann, path) == [
      "36.000 to 40.000 for 8.000: gap, full at 2026-12-03T23:45:00+00:00",
      "32.000 to 40.000 for 30.000: met, full at 2026-12-04T23:45:00+00:00",
      "10.000 to 21.040 for 4.000: met, full at null",
    ]

    expect ann.get("{path}/comparison").int_at("chargers.0.nights_full") == 1
  })
}

test "a stop after a dropout is an interruption, but not in the comparison" with scenarios {
  with_server(() => {
    ann = sign_up("ann")
    path = car_study(ann, half_full(), [no_reading, "2,2,2", "24,2,2", "2,2,2"])
    expect thursday_log(ann, path) == "gap: 0 16 0 16 A, 5.520 kWh, 1 interrupted"
    expect ann.get("{path}/comparison").int_at("chargers.0.interruptions") == 0
  })
}

test "without a car, a charger restarts after a dropout as after any stop" with scenarios {
  with_server(() => {
    ann = sign_up("ann")
    path = car_study(ann, half_full(), one_dropout)
    expect ann.delete("{path}/car").status() == 204
    expect thursday_log(ann, path) == "gap: 16 0 16 16 A, 8.280 kWh, 0 interrupted"
    expect ann.get("{path}/comparison").int_at("chargers.0.nights_met") == 2

    slow = car_study(ann, half_full(), ["2,2,2", no_reading, no_reading, "2,2,2"], delay: 1_800)
    expect ann.delete("{slow}/car").status() == 204
    expect thursday_log(ann, slow) == "gap: 16 0 0 16 A, 5.520 kWh, 0 interrupted"
  })
}

test "a night with no readings is a gap, even if the car arrives full" with scenarios {
  with_server(() => {
    ann = sign_up("ann")
    path = car_study(ann, CarFields { ..hatchback(), start_kwh: 40 }, [])
    expect battery_log(ann, path) == [
      "40.000 to 40.000 for 8.000: gap, full at 2026-12-03T23:00:00+00:00",
      "32.000 to 40.000 for 30.000: met, full at 2026-12-04T23:45:00+00:00",
      "10.000 to 21.040 for 4.000: met, full at null",
    ]

    expect ann.get("{path}/nights/2026-12-03").json_at("chargers.0.energy_kwh") == "0.000"
    compared = ann.get("{path}/comparison")
    expect compared.int_at("chargers.0.nights_met") == 2
    expect compared.int_at("chargers.0.nights_full") == 1
  })
}
