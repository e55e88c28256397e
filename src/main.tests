// These tests run the real server on a simulated network, disk and clock.
import json
import server/access_test { Customer }
import server/request_search
import server/scenarios {
  TestClient, anonymous, as_user, checkpoint, day, kill, power_loss, start, wait,
}
import server/two_worlds
import ./car { CarFields }
import ./charger { Charger }
import ./homes { Home }
import ./model
import ./samples { hatchback, home, moment, wallbox }
import ./study
import ./units
import ./scenes/helpers {
  batch, battery_log, car_study, finished_purges, half_full, key_for, logged_study, new_charger,
  new_study, no_reading, one_dropout, quiet_hour, set_car, sign_up, slow_three_phase, verdict,
}

pub fn with_server(scenario: fn()) { scenarios.run(main, scenario) }

fn log_in(name: Str) -> TestClient {
  as_user(name)
    .with_login(anonymous().post("/login", "name={name}&password={name}+password", :form))
}

test "only a study's installer can use its car's routes" with scenarios {
  with_server(() => {
    ann = sign_up("ann")
    path = new_study(ann)
    set_car(ann, path)
    for (client, status) in [
      (sign_up("bo"), 404),
      (key_for(ann, path, "logger"), 401),
      (key_for(ann, path, "homeowner"), 401),
    ] {
      expect client.get("{path}/chargers").status() == status
      expect client.get("{path}/car").status() == status
      expect client.put("{path}/car", json.encode(CarFields { ..hatchback(), phases: 1 })).status()
        == status
      expect client.delete("{path}/car").status() == status
    }

    expect ann.get("{path}/car").body == json.encode(hatchback())
  })
}

test "an installer compares chargers, night by night" with scenarios {
  with_server(() => {
    ann = sign_up("ann")
    path = logged_study(ann)
    _ = new_charger(ann, path)
    _ = new_charger(ann, path, slow_three_phase())

    // 20 A on one phase for 2 hours is 9.2 kWh. 16 A on three is 22.08, or half with an hour off.
    compared = ann.get("{path}/comparison")
    for (field, first, second) in [
      ("nights", "3", "3"),
      ("nights_met", "2", "2"),
      ("nights_with_gaps", "1", "1"),
      ("energy_kwh", "18.400", "33.120"),
      ("worst_night_kwh", "9.200", "11.040"),
      ("interruptions", "0", "1"),
    ] {
      expect compared.json_at("chargers.0.{field}") == first
      expect compared.json_at("chargers.1.{field}") == second
    }

    _ = ann.patch(path, `{"need_kwh":12}`)
    nights = ann.get("{path}/nights")
    expect [0, 1, 2].map(index => nights.text_at("nights.{index}.chargers.1.outcome"))
      == ["met", "short", "gap"]

    night = ann.get("{path}/nights/2027-02-02")
    expect night.text_at("start") == "2027-02-02T23:00:00+00:00"
    expect night.json_at("house_amps.3") == "[5.000,20.000,5.000]"
    expect night.json_at("chargers.1.amps")
      == "[16.000,16.000,16.000,0.000,0.000,0.000,0.000,16.000]"
    expect ann.get("{path}/nights/2027-02-04").status() == 404
  })
}

test "a night after the logger died is a gap, and one that isn't over isn't counted"
    with scenarios {
  with_server(() => {
    ann = sign_up("ann")
    path = logged_study(ann)
    _ = new_charger(ann, path)
    _ = ann.patch(path, `{"last_day":"2027-03-31"}`)
    compared = ann.get("{path}/comparison")
    expect compared.int_at("chargers.0.nights") == 28
    expect compared.int_at("chargers.0.nights_with_gaps") == 26

    // A reading that arrives late closes its gap.
    _ = ann.post("{path}/readings", batch("2027-02-04T00:45:00Z", ["null,null,5"]))
    expect ann.get("{path}/comparison").int_at("chargers.0.nights_met") == 3
  })
}

test "a supply of one or two phases is reported on just those" with scenarios {
  // With a limit of 25 A, that leaves 20 A on one phase, or 10 A on each of two, for two hours.
  (phases, load, with_gap) =
    each((1, "5.000"[..], "null"[..]), (2, "5.000,15.000"[..], "5,null"[..]))
  with_server(() => {
    ann = sign_up("ann")
    path = new_study(ann, study.Settings { ..home(), phases })
    _ = new_charger(ann, path, Charger {
      ..wallbox(),
      phases: List.filled_by(phases, at => units.Phase(at + 1)),
    })

    var loads = List.filled(8, load)
    _ = ann.post("{path}/readings", batch("2027-02-01T23:00:00Z", loads))
    loads[7] = with_gap
    _ = ann.post("{path}/readings", batch("2027-02-02T23:00:00Z", loads))

    night = ann.get("{path}/nights/2027-02-01")
    expect night.json_at("house_amps.0") == "[{load}]"
    expect night.json_at("chargers.0.energy_kwh") == "9.200"
    expect verdict(ann, path)
      == "You would have had your 7 kWh on 1 of 3 nights. We can't tell about 2 nights with gaps in the log."
    expect ann.get("{path}/peaks").int_at("phases.size") == phases
    expect ann.post("{path}/readings", batch("2027-02-03T23:00:00Z", ["{load},1"])).status() == 400
  })
}

test "a night when the clocks change needs a reading for each of its real hours" with scenarios {
  with_server(() => {
    ann = sign_up("ann")

    // From 22:00 to 06:00 in Berlin, at 4.6 kW.
    for (evening, morning, plug_in, hours, energy) in [
      ("2026-03-28", "2026-03-29", "2026-03-28T22:00:00+01:00", 7, "32.200"),
      ("2026-10-24", "2026-10-25", "2026-10-24T22:00:00+02:00", 9, "41.400"),
    ] {
      path = new_study(ann, study.Settings {
        ..home(),
        time_zone: "Europe/Berlin",
        first_day: samples.date(evening),
        last_day: samples.date(morning),
        plug_in: samples.clock("22:00"),
        leave: samples.clock("06:00"),
      })

      _ = new_charger(ann, path)

      // In autumn, this is the second 02:00.
      var loads = List.filled(hours * 4, "5,5,5"[..])
      loads[20] = "null,null,null"
      _ = ann.post("{path}/readings", batch(plug_in, loads))
      expect ann.get("{path}/comparison").int_at("chargers.0.nights_with_gaps") == 1

      loads[20] = "5,5,5"
      _ = ann.post("{path}/readings", batch(plug_in, loads))
      night = ann.get("{path}/nights/{evening}")
      expect night.text_at("start") == plug_in and night.int_at("house_amps.size") == hours * 4
      expect night.text_at("chargers.0.outcome") == "met"
      expect ann.get("{path}/comparison").json_at("chargers.0.energy_kwh") == energy
    }
  })
}

test "a gap beside a change of the clocks still makes its night a gap" with scenarios {
  // London's clocks skip from 01:00 to 02:00 in spring, and show that hour twice in autumn. Each
  // log has an hour of readings, which leaves out the end of the night, its start, or all of it.
  (evening, plug_in, leave, logged_from) = each(
    ("2026-03-28"[..], "23:00"[..], "01:00"[..], "2026-03-28T23:00:00+00:00"[..]),
    ("2026-03-28"[..], "01:30"[..], "03:30"[..], "2026-03-29T02:30:00+01:00"[..]),
    ("2026-10-24"[..], "01:00"[..], "01:45"[..], "2026-10-24T12:00:00+01:00"[..]),
  )

  with_server(() => {
    ann = sign_up("ann")
    path = new_study(ann, study.Settings {
      ..home(),
      time_zone: "Europe/London",
      first_day: samples.date("2026-03-28"),
      last_day: samples.date("2026-10-25"),
      plug_in: samples.clock(plug_in),
      leave: samples.clock(leave),
      need_kwh: 4,
    })

    _ = new_charger(ann, path)
    body = batch(logged_from, List.filled(4, "5,5,5"[..]))
    expect ann.post("{path}/readings", body).status() == 204
    expect ann.get("{path}/nights/{evening}").text_at("chargers.0.outcome") == "gap"
  })
}

test "a car's battery is followed from night to night, also after a restart" with scenarios {
  with_server(() => {
    ann = sign_up("ann")
    path = car_study(ann, hatchback(), quiet_hour)
    for _ in 0..2 {
      expect battery_log(ann, path) == [
        "10.000 to 21.040 for 8.000: met, full at null",
        "13.040 to 24.080 for 30.000: short, full at null",
        "0.000 to 11.040 for 4.000: met, full at null",
      ]

      compared = ann.get("{path}/comparison")
      expect compared.json_at("chargers.0.energy_kwh") == "33.120"
      expect compared.int_at("chargers.0.nights_full") == 0
      expect compared.json_at("chargers.0.shortfall_kwh") == "5.920"
      expect verdict(ann, path)
        == "You would have had enough for the next day's driving on 2 of 3 nights."

      kill()
      start([])
    }
  })
}

test "a car stops charging when it's full" with scenarios {
  with_server(() => {
    ann = sign_up("ann")
    nearly_full = CarFields { ..hatchback(), start_kwh: 36, efficiency_percent: 90 }
    path = car_study(ann, nearly_full, ["2,2,2", "2,2,2", "2,24,2", "2,2,2"])
    expect battery_log(ann, path) == [
      "36.000 to 40.000 for 8.000: met, full at 2026-12-03T23:30:00+00:00",
      "32.000 to 40.000 for 30.000: met, full at 2026-12-05T00:00:00+00:00",
      "10.000 to 19.936 for 4.000: met, full at null",
    ]

    thursday = ann.get("{path}/nights/2026-12-03")
    expect thursday.json_at("chargers.0.amps") == "[16.000,16.000,0.000,0.000]"
    expect thursday.json_at("chargers.0.energy_kwh") == "4.445"
    expect thursday.text_at("chargers.0.full_at") == "2026-12-03T23:30:00+00:00"
    expect thursday.int_at("chargers.0.interruptions") == 0
    expect ann.get("{path}/nights/2026-12-04").json_at("chargers.0.energy_kwh") == "8.889"
    expect ann.get("{path}/comparison").int_at("chargers.0.nights_full") == 2
  })
}

// How Thursday's charging went. Both night reports have to agree on it.
fn thursday_log(installer: TestClient, path: Str) -> Text {
  night = json.decode<model.Night>(installer.get("{path}/nights/2026-12-03").json_at("chargers.0"))
  listed = json.decode<model.Night>(installer.get("{path}/nights").json_at("nights.0.chargers.0"))
  expect listed == model.Night { ..night, amps: [] }
  amps = night.amps.map(drawn => drawn.text().without_trailing_zeros()).join(" ")
  "{night.outcome}: {amps} A, {night.energy_kwh} kWh, {night.interruptions} interrupted"
}

test "charging carries on after a dropout, and counts toward the next night" with scenarios {
  with_server(() => {
    ann = sign_up("ann")
    path = car_study(ann, half_full(), one_dropout)
    expect thursday_log(ann, path) == "gap: 16 0 16 16 A, 8.280 kWh, 0 interrupted"
    expect battery_log(ann, path) == [
      "20.000 to 28.280 for 8.000: gap, full at null",
      "20.280 to 31.320 for 30.000: met, full at null",
      "1.320 to 12.360 for 4.000: met, full at null",
    ]

    compared = ann.get("{path}/comparison")
    expect compared.int_at("chargers.0.nights_met") == 2
    expect compared.int_at("chargers.0.nights_with_gaps") == 1
    expect compared.json_at("chargers.0.energy_kwh") == "22.080"
    expect compared.json_at("chargers.0.worst_night_kwh") == "11.040"
    expect compared.json_at("chargers.0.shortfall_kwh") == "0.000"
  })
}

test "a missing reading that's posted later adds what fits beside it" with scenarios {
  with_server(() => {
    ann = sign_up("ann")
    busy = car_study(ann, half_full(), one_dropout)
    _ = ann.post("{busy}/readings", batch("2026-12-03T23:15:00Z", ["null,15,null"]))
    expect thursday_log(ann, busy) == "met: 16 10 16 16 A, 10.005 kWh, 0 interrupted"
    expect battery_log(ann, busy)[0] == "20.000 to 30.005 for 8.000: met, full at null"
    expect ann.get("{busy}/comparison").int_at("chargers.0.nights_met") == 3

    quiet = car_study(ann, half_full(), one_dropout)
    _ = ann.post("{quiet}/readings", batch("2026-12-03T23:15:00Z", ["null,2,null"]))
    expect battery_log(ann, quiet) == [
      "20.000 to 31.040 for 8.000: met, full at null",
      "23.040 to 34.080 for 30.000: met, full at null",
      "4.080 to 15.120 for 4.000: met, full at null",
    ]
  })
}

test "charging picks up after every dropout, even one at the night's start" with scenarios {
  with_server(() => {
    ann = sign_up("ann")
    path = car_study(ann, half_full(), [no_reading, "2,2,2", no_reading, "2,2,2"])
    expect thursday_log(ann, path) == "gap: 0 16 0 16 A, 5.520 kWh, 0 interrupted"
    expect battery_log(ann, path) == [
      "20.000 to 25.520 for 8.000: gap, full at null",
      "17.520 to 28.560 for 30.000: short, full at null",
      "0.000 to 11.040 for 4.000: met, full at null",
    ]

    expect ann.get("{path}/comparison").json_at("chargers.0.shortfall_kwh") == "1.440"
  })
}

test "a car waits out the restart delay after a dropout" with scenarios {
  with_server(() => {
    ann = sign_up("ann")
    path = car_study(ann, half_full(), one_dropout, delay: 1_800)
    expect thursday_log(ann, path) == "gap: 16 0 0 16 A, 5.520 kWh, 0 interrupted"
    expect battery_log(ann, path)[0] == "20.000 to 25.520 for 8.000: gap, full at null"

    late = car_study(ann, half_full(), [no_reading, "2,2,2", "2,2,2", "2,2,2"], delay: 1_800)
    expect thursday_log(ann, late) == "gap: 0 16 16 16 A, 8.280 kWh, 0 interrupted"
  })
}

test "one lost reading doesn't end the night's charging beside a heater" with scenarios {
  with_server(() => {
    ann = sign_up("ann")
    path = new_study(ann, study.Settings {
      ..home(),
      phases: 1,
      interval_seconds: 10,
      first_day: samples.date("2026-12-03"),
      last_day: samples.date("2026-12-05"),
      plug_in: samples.clock("18:00"),
      leave: samples.clock("07:00"),
    })

    _ = new_charger(ann, path, Charger { ..wallbox(), max_amps: 16, restart_delay_seconds: 300 })
    set_car(ann, path, CarFields {
      ..hatchback(),
      battery_kwh: 80,
      start_kwh: 5,
      phases: 1,
      driving_kwh: [5, 5, 5, 5, 8, 60, 4],
    })

    // From 18:12, the heater runs for the first 30 seconds of every 4 minutes. 18:10:00 is lost.
    friday = List.filled(13 * 360, "2"[..])
    var thursday = copy friday
    for at in 72..thursday.size {
      if at % 24 < 3 { thursday[at] = "22" }
    }

    thursday[60] = "null"
    for (evening, loads) in [("03", thursday), ("04", friday)] {
      for hour in 0..13 {
        first = moment("2026-12-{evening}T18:00:00Z") + 1h * hour
        body = batch("{first}", loads[hour * 360..(hour + 1) * 360], apart: 10s)
        expect ann.post("{path}/readings", body).status() == 204
      }
    }

    night = ann.get("{path}/nights/2026-12-03")
    expect night.text_at("chargers.0.outcome") == "gap"
    expect night.json_at("chargers.0.energy_kwh") == "18.154"
    expect night.int_at("chargers.0.interruptions") == 96
    expect battery_log(ann, path)[1] == "15.154 to 62.994 for 60.000: met, full at null"
    expect ann.get("{path}/comparison").json_at("chargers.0.shortfall_kwh") == "0.000"
  })
}

test "with one lost reading, a car follows the charger's worst course" with scenarios {
  (posted, energy) = each((2, "8.280"[..]), (19, "6.555"[..]), (24, "8.280"[..]))
  with_server(() => {
    ann = sign_up("ann")
    path = car_study(ann, half_full(), [], delay: 1_800)
    _ = ann.patch(path, `{"plug_in":"22:00"}`)
    loads = ["2,2,2", "null,2,2", "24,2,2", "2,2,2", "24,2,2", "2,2,2", "24,2,2", "2,2,2"]
    _ = ann.post("{path}/readings", batch("2026-12-03T22:00:00Z", loads))
    expect thursday_log(ann, path) == "gap: 16 0 0 0 0 16 0 0 A, 5.520 kWh, 1 interrupted"

    _ = ann.post("{path}/readings", batch("2026-12-03T22:15:00Z", ["{posted},2,2"]))
    expect ann.get("{path}/nights/2026-12-03").json_at("chargers.0.energy_kwh") == energy
  })
}

// If the delay ran from the first missing reading, as it does without a car, Friday would be met
// until the readings came.
test "a stop that a dropout hides doesn't flatter the next night" with scenarios {
  with_server(() => {
    ann = sign_up("ann")
    driven = CarFields { ..hatchback(), start_kwh: 22 }
    path = car_study(ann, driven, ["2,2,2", no_reading, no_reading, "2,2,2"], delay: 1_800)
    expect thursday_log(ann, path) == "gap: 16 0 0 0 A, 2.760 kWh, 0 interrupted"
    expect battery_log(ann, path)[1] == "16.760 to 27.800 for 30.000: short, full at null"

    _ = ann.post("{path}/readings", batch("2026-12-03T23:15:00Z", ["19,2,2", "24,2,2"]))
    expect thursday_log(ann, path) == "met: 16 6 0 0 A, 3.795 kWh, 1 interrupted"
    expect battery_log(ann, path)[1] == "17.795 to 28.835 for 30.000: short, full at null"
  })
}

test "a dropout on a phase that the car doesn't use doesn't stop it" with scenarios {
  with_server(() => {
    ann = sign_up("ann")
    path = car_study(ann, CarFields { ..half_full(), phases: 1 }, one_dropout)
    expect thursday_log(ann, path) == "gap: 16 16 16 16 A, 3.680 kWh, 0 interrupted"
  })
}

test "a battery can fill after a dropout, but that isn't a full night" with scenarios {
  with_server(() => {
    ann = sign_up("ann")
    path = car_study(ann, CarFields { ..hatchback(), start_kwh: 36 }, one_dropout)
    expect thursday_log(ann, path) == "gap: 16 0 16 0 A, 4.000 kWh, 0 interrupted"
    expect battery_log(ann, path) == [
      "36.000 to 40.000 for 8.000: gap, full at 2026-12-03T23:45:00+00:00",
      "32.000 to 40.000 for 30.000: met, full at 2026-12-04T23:45:00+00:00",
      "10.000 to 21.040 for 4.000: met, full at null",
    ]

    expect ann.get("{path}/comparison").int_at("chargers.0.nights_full") == 1
  })
}

test "a stop after a dropout is an interruption, but not in the comparison" with scenarios {
  with_server(() => {
    ann = sign_up("ann")
    path = car_study(ann, half_full(), [no_reading, "2,2,2", "24,2,2", "2,2,2"])
    expect thursday_log(ann, path) == "gap: 0 16 0 16 A, 5.520 kWh, 1 interrupted"
    expect ann.get("{path}/comparison").int_at("chargers.0.interruptions") == 0
  })
}

test "without a car, a charger restarts after a dropout as after any stop" with scenarios {
  with_server(() => {
    ann = sign_up("ann")
    path = car_study(ann, half_full(), one_dropout)
    expect ann.delete("{path}/car").status() == 204
    expect thursday_log(ann, path) == "gap: 16 0 16 16 A, 8.280 kWh, 0 interrupted"
    expect ann.get("{path}/comparison").int_at("chargers.0.nights_met") == 2

    slow = car_study(ann, half_full(), ["2,2,2", no_reading, no_reading, "2,2,2"], delay: 1_800)
    expect ann.delete("{slow}/car").status() == 204
    expect thursday_log(ann, slow) == "gap: 16 0 0 16 A, 5.520 kWh, 0 interrupted"
  })
}

test "a night with no readings is a gap, even if the car arrives full" with scenarios {
  with_server(() => {
    ann = sign_up("ann")
    path = car_study(ann, CarFields { ..hatchback(), start_kwh: 40 }, [])
    expect battery_log(ann, path) == [
      "40.000 to 40.000 for 8.000: gap, full at 2026-12-03T23:00:00+00:00",
      "32.000 to 40.000 for 30.000: met, full at 2026-12-04T23:45:00+00:00",
      "10.000 to 21.040 for 4.000: met, full at null",
    ]

    expect ann.get("{path}/nights/2026-12-03").json_at("chargers.0.energy_kwh") == "0.000"
    compared = ann.get("{path}/comparison")
    expect compared.int_at("chargers.0.nights_met") == 2
    expect compared.int_at("chargers.0.nights_full") == 1
  })
}

test "a car's own phases and maximum limit its charger" with scenarios {
  with_server(() => {
    ann = sign_up("ann")
    small = CarFields { ..hatchback(), phases: 1, max_amps: 10 }
    path = car_study(ann, small, List.filled(4, "24,2,2"[..]))
    thursday = ann.get("{path}/nights/2026-12-03")
    expect thursday.json_at("chargers.0.amps") == "[10.000,10.000,10.000,10.000]"
    expect thursday.json_at("chargers.0.energy_kwh") == "2.300"

    set_car(ann, path, CarFields { ..small, max_amps: 5 })
    expect battery_log(ann, path) == [
      "10.000 to 10.000 for 8.000: met, full at null",
      "2.000 to 2.000 for 30.000: short, full at null",
      "0.000 to 0.000 for 4.000: short, full at null",
    ]

    compared = ann.get("{path}/comparison")
    expect compared.json_at("chargers.0.energy_kwh") == "0.000"
    expect compared.json_at("chargers.0.shortfall_kwh") == "32.000"
  })
}

fn worst_nights(installer: TestClient, path: Str) -> List<Text> {
  compared = installer.get("{path}/comparison")
  [0, 1].map(index => compared.json_at("chargers.{index}.worst_night_kwh"))
}

test "a night on which the car left full isn't a charger's worst" with scenarios {
  with_server(() => {
    ann = sign_up("ann")
    commuter = CarFields { ..hatchback(), start_kwh: 29, driving_kwh: [1, 1, 1, 1, 1, 1, 1] }
    path = car_study(ann, commuter, quiet_hour)
    _ = new_charger(ann, path, Charger { ..wallbox(), phases: [3, 1, 2], max_amps: 6 })
    expect worst_nights(ann, path) == ["null", "4.140"]
    compared = ann.get("{path}/comparison")
    expect [0, 1].map(index => compared.int_at("chargers.{index}.nights_full")) == [3, 0]

    set_car(ann, path, CarFields { ..commuter, driving_kwh: [0, 0, 0, 0, 0, 0, 0] })
    expect worst_nights(ann, path) == ["null", "4.140"]

    expect ann.delete("{path}/car").status() == 204
    expect worst_nights(ann, path) == ["11.040", "4.140"]
  })
}

test "a homeowner can try another day's driving, and sees none of the car's figures"
    with scenarios {
  with_server(() => {
    ann = sign_up("ann")
    path = car_study(ann, hatchback(), quiet_hour)
    homeowner = key_for(ann, path, "homeowner")
    asked = homeowner.get("{path}/summary?need_kwh=20")
    expect asked.json_at("need_kwh") == "20.000"
    expect asked.text_at("chargers.0.verdict") == "You would have had your 20 kWh on 1 of 3 nights."
    expect ann.get("{path}/car").body == json.encode(hatchback())

    expect homeowner.get("{path}/summary").body
      == `{"name":"12 Elm Road","need_kwh":null,"chargers":[{"name":"Wallbox","nights_met":2,"nights":3,`
        + `"verdict":"You would have had enough for the next day's driving on 2 of 3 nights."}]}`
  })
}

const one_gap: Str = "We can't tell about 1 night with gaps in the log."
const doubt: Str = "A gap can also make a later night look short."

test "a summary says that a gap may be why a later night is short" with scenarios {
  with_server(() => {
    ann = sign_up("ann")
    path = car_study(ann, half_full(), [no_reading, "2,2,2", no_reading, "2,2,2"])
    expect verdict(ann, path)
      == "You would have had enough for the next day's driving on 1 of 3 nights. {one_gap} {doubt}"

    expect ann.delete("{path}/car").status() == 204
    expect verdict(ann, path, "?need_kwh=12")
      == "You would have had your 12 kWh on 0 of 3 nights. {one_gap}"

    set_car(ann, path, half_full())
    _ = ann.post("{path}/readings", batch("2026-12-03T23:00:00Z", quiet_hour))
    expect verdict(ann, path)
      == "You would have had enough for the next day's driving on 3 of 3 nights."
  })
}

test "a summary casts no doubt unless a short night follows a gap" with scenarios {
  with_server(() => {
    ann = sign_up("ann")
    path = car_study(ann, half_full(), one_dropout)
    expect verdict(ann, path).ends_with("on 2 of 3 nights. {one_gap}")
    expect verdict(ann, path, "?need_kwh=20")
      == "You would have had your 20 kWh on 0 of 3 nights. {one_gap} {doubt}"

    empty = CarFields { ..hatchback(), start_kwh: 0 }
    late_gap = car_study(ann, empty, quiet_hour, saturday: one_dropout)
    expect verdict(ann, late_gap).ends_with("on 1 of 3 nights. {one_gap}")
  })
}

test "once the car is removed, no report has its fields" with scenarios {
  with_server(() => {
    ann = sign_up("ann")
    path = car_study(ann, hatchback(), quiet_hour)
    expect ann.delete("{path}/car").status() == 204 and ann.get("{path}/car").status() == 404
    listed = ann.get("{path}/nights")
    for at in 0..3 {
      expect listed.text_at("nights.{at}.chargers.0.outcome") == "met"
      expect listed.json_at("nights.{at}.chargers.0.energy_kwh") == "11.040"
    }

    expect ann.get("{path}/summary").json_at("need_kwh") == "5.000"
    for report in ["nights", "nights/2026-12-04", "comparison"] {
      reply = ann.get("{path}/{report}")
      for field in [
        "battery", "arrive_kwh", "leave_kwh", "need_kwh", "full_at", "nights_full", "shortfall_kwh",
      ] {
        expect reply.status() == 200 and not reply.body.contains(field)
      }
    }
  })
}

test "a car's totals are sent before any night is over" with scenarios {
  with_server(() => {
    ann = sign_up("ann")
    path = new_study(ann)
    _ = ann.patch(path, `{"first_day":"2027-03-01","last_day":"2027-03-09"}`)
    _ = new_charger(ann, path)
    set_car(ann, path)
    compared = ann.get("{path}/comparison")
    expect compared.int_at("chargers.0.nights") == 0
      and compared.int_at("chargers.0.nights_full") == 0
    expect compared.json_at("chargers.0.shortfall_kwh") == "0.000"
  })
}

test "a peak is found across midnight, on its own phase" with scenarios {
  with_server(() => {
    ann = sign_up("ann")
    path = new_study(ann)
    expect ann.get("{path}/peaks").int_at("phases.0.peaks.size") == 0

    loads = ["1,9,0", "1,9,0", "20,9,0", "30,9,0", "30,1,0", "20.001,null,0", "1,40,0", "1,1,0"]
    _ = ann.post("{path}/readings", batch("2027-02-01T23:00:00Z", loads))
    found = ann.get("{path}/peaks?minutes=60&count=1")
    expect found.text_at("phases.0.peaks.0.start") == "2027-02-01T23:30:00+00:00"
    expect found.text_at("phases.0.peaks.0.end") == "2027-02-02T00:30:00+00:00"
    expect found.json_at("phases.0.peaks.0.average_amps") == "25.001"
    expect found.json_at("phases.0.peaks.0.highest_amps") == "30.000"
    expect found.json_at("phases.1.peaks.0.average_amps") == "12.500"
    expect found.int_at("phases.1.peaks.0.missing_readings") == 1
    expect found.int_at("phases.2.peaks.size") == 0

    expect ann.get("{path}/peaks").int_at("phases.0.peaks.size") == 3
    expect ann.get("{path}/peaks?minutes=20").status() == 400
  })
}

test "a logger's key only adds readings, and only to its own study" with scenarios {
  with_server(() => {
    ann = sign_up("ann")
    (path, other) = (new_study(ann), new_study(ann))
    logger = key_for(ann, path, "logger")
    body = batch("2027-02-01T23:00:00Z", ["1,2,3"])
    expect logger.post("{path}/readings", body).status() == 204
    expect ann.get(path).text_at("last_reading") == "2027-02-01T23:00:00+00:00"

    expect logger.post("{other}/readings", body).status() == 404
    expect key_for(ann, path, "homeowner").post("{path}/readings", body).status() == 404
    expect logger.get("{path}/peaks").status() == 401 and logger.delete(path).status() == 401
    expect logger.post("{path}/keys/logger", "").status() == 401
  })
}

test "a homeowner sees how many nights would have met their needs, and nothing else"
    with scenarios {
  with_server(() => {
    ann = sign_up("ann")
    (path, other) = (logged_study(ann), new_study(ann))
    _ = new_charger(ann, path, slow_three_phase())
    homeowner = key_for(ann, path, "homeowner")

    summary = homeowner.get("{path}/summary")
    expect summary.body == ann.get("{path}/summary").body
    expect summary.text_at("chargers.0.verdict")
      == "You would have had your 7 kWh on 2 of 3 nights. We can't tell about 1 night with gaps in the log."
    for (need, met) in [("11.04", 2), ("11.041", 1), ("30", 0)] {
      expect homeowner.get("{path}/summary?need_kwh={need}").int_at("chargers.0.nights_met") == met
    }

    expect homeowner.get("{path}/summary?need_kwh=0").status() == 400
    expect homeowner.get("{other}/summary").status() == 404
    expect homeowner.get("{path}/nights").status() == 401
    expect key_for(ann, path, "logger").get("{path}/summary").status() == 404
  })
}

// Calls the one route that `holder`'s key is for, and returns the status.
fn use_key(client: TestClient, path: Str, holder: study.Holder) -> Int {
  match holder {
    :logger => client.post("{path}/readings", batch("2027-02-01T23:00:00Z", ["1,2,3"])).status()
    :homeowner => client.get("{path}/summary").status()
  }
}

table status_with_good_key(holder: study.Holder) -> Int {
  :logger    => 204
  :homeowner => 200
}

type Ending = replaced | revoked | study_deleted | account_deleted

test "a key ends when it's replaced or revoked, or with its study or its installer" with scenarios {
  (ending, ended_holder) = (each(Ending.all), each(study.Holder.all))
  with_server(() => {
    ann = sign_up("ann")
    ended_path = new_study(ann)
    var keys = List<(TestClient, Text, study.Holder)>()
    for path in [copy ended_path, new_study(ann)] {
      for holder in study.Holder.all { keys.push((key_for(ann, path, holder.name), path, holder)) }
    }

    for (client, path, holder) in keys {
      expect use_key(client, path, holder) == status_with_good_key(holder)
    }

    match ending {
      :replaced => {
        successor = key_for(ann, ended_path, ended_holder.name)
        expect use_key(successor, ended_path, ended_holder) == status_with_good_key(ended_holder)
      }
      :revoked => {
        expect ann.delete("{ended_path}/keys/{ended_holder.name}").status() == 204
      }
      :study_deleted => { expect ann.delete(ended_path).status() == 204 }
      :account_deleted => {
        expect ann.delete("/me").status() == 204
        wait(1m)  // The account's studies are deleted in the background.
      }
    }

    // No other key ends, and a power failure doesn't bring one back.
    for _ in 0..2 {
      for (client, path, holder) in keys {
        has_ended = match ending {
          :replaced | :revoked => path == ended_path and holder == ended_holder
          :study_deleted => path == ended_path
          :account_deleted => true
        }

        expect use_key(client, path, holder)
          == if has_ended { 401 } else { status_with_good_key(holder) }
      }

      power_loss()
      start([])
    }
  })
}

test "no key works while a deleted account's studies are waiting to be removed" with scenarios {
  holder = each(study.Holder.all)
  with_server(() => {
    ann = sign_up("ann")
    for _ in 0..20 { _ = new_study(ann) }
    removed_last = new_study(ann)
    client = key_for(ann, removed_last, holder.name)
    expect ann.delete("/me").status() == 204
    expect use_key(client, removed_last, holder) == 404
  })
}

data PlainBatch is json.Json { readings: List<homes.Reading> }

fn expect_model_nights(
  installer: TestClient,
  path: Str,
  house: Home,
  car: homes.Vehicle?,
  posted: model.Posted,
) {
  listed = installer.get("{path}/nights")
  expect listed.int_at("nights.size") == homes.night_count
  var totals = house.boxes.map(box => match car {
    some(_) => model.Totals { name: box.name, nights_full: 0, shortfall_kwh: 0 }
    none => model.Totals { name: box.name }
  })

  var batteries = house.boxes.filter_map(_ => car?.start_kwh)
  for number in 0..homes.night_count {
    (plug_in, leave) = house.night(number)
    loads = posted.between(plug_in, leave)
    expected = List.filled_by(house.boxes.size, index => {
      box = house.boxes[index]
      driven = car else return model.charge(house, box, loads)
      model.charge_and_drive(house, box, driven, number, loads, edit batteries[index])
    })

    for index, night in expected { totals[index].add(night) }

    shown = installer.get("{path}/nights/{house.place.date(number)}")
    expect shown.text_at("start") == house.place.show(plug_in)
    expect shown.text_at("end") == house.place.show(leave)
    expect shown.json_at("house_amps") == json.encode(loads)
    expect json.decode<List<model.Night>>(shown.json_at("chargers")) == expected

    expect listed.text_at("nights.{number}.date") == house.place.date(number)
    expect json.decode<List<model.Night>>(listed.json_at("nights.{number}.chargers"))
      == expected.map(night => model.Night { ..night, amps: [] })
  }

  expect json.decode<List<model.Totals>>(installer.get("{path}/comparison").json_at("chargers"))
    == totals
  summary = key_for(installer, path, "homeowner").get("{path}/summary")
  for index, expected in totals {
    expect summary.text_at("chargers.{index}.name") == expected.name
    expect summary.int_at("chargers.{index}.nights") == expected.nights
    expect summary.int_at("chargers.{index}.nights_met") == expected.nights_met
    expect summary.text_at("chargers.{index}.verdict").contains(" on {expected.nights_met} of ")
  }
}

fn expect_model_peaks(installer: TestClient, path: Str, house: Home, posted: model.Posted) {
  (first, last) = posted.first_and_last()
  details = installer.get(path)
  expect details.text_at("first_reading") == house.place.show(first)
  expect details.text_at("last_reading") == house.place.show(last)

  found = installer.get("{path}/peaks?minutes={house.peak_minutes}&count={house.peak_count}")
  expect found.int_at("phases.size") == house.phases
  for phase in 1..=house.phases {
    expect found.int_at("phases.{phase - 1}.phase") == phase
    expect json.decode<List<model.Peak>>(found.json_at("phases.{phase - 1}.peaks"))
      == model.peaks(house, posted, phase)
  }
}

// Follows a home's readings from the logger's requests, through the store, to every report, first
// without a car and then with this one.
fn compare_with_model(house: Home, car: homes.Vehicle) {
  with_server(() => {
    ann = sign_up("ann")
    path = "/studies/{ann.post("/studies", house.settings()).text_at("id")}"
    for box in house.boxes {
      expect ann.post("{path}/chargers", json.encode(box)).status() == 201
    }

    logger = key_for(ann, path, "logger")
    for readings in house.readings.chunks(house.readings.size / 3 + 1) {
      expect logger.post("{path}/readings", json.encode(PlainBatch { readings })).status() == 204
    }

    posted = model.Posted(house)
    expect_model_nights(ann, path, house, none, posted)
    expect_model_peaks(ann, path, house, posted)

    expect ann.put("{path}/car", json.encode(car)).status() == 200
    expect_model_nights(ann, path, house, car, posted)
  })
}

// A slow test gets few generated inputs, so this makes sure that each combination is tried.
test "the reports agree with a plain model, for each kind of home" with scenarios {
  (place, hours, phases) = (each(homes.Place.all), each(homes.Hours.all), each(1..=3))
  seed = u64(Int(place) * 100 + Int(hours) * 10 + phases)
  house = Home.random(place, hours, phases, seed)
  compare_with_model(house, house.random_vehicle(seed))
}

test "the reports agree with a plain model when the logger keeps dropping out" with scenarios {
  seed = u64(each(0..24))
  house = Home.random(:utc, :evening_only, Int(seed) % 3 + 1, seed).with_dropouts(seed)
  compare_with_model(house, house.random_vehicle(seed))
}

test "the reports agree with a plain model" (
  place: homes.Place,
  hours: homes.Hours,
  phases: units.Phase,
  seed: u64,
) with scenarios {
  house = Home.random(place, hours, phases, seed)
  compare_with_model(house, house.random_vehicle(seed))
}

test "an old session needs the password to delete the account, and other installers stay"
    with scenarios {
  with_server(() => {
    (ann, bo) = (sign_up("ann"), sign_up("bo"))
    for installer in [ann, bo] {
      _ = installer.post("{new_study(installer)}/readings", batch("2027-02-01T23:00:00Z", [
        "1,2,3",
      ]))
    }

    wait(day)
    since = checkpoint()
    expect ann.delete("/me").status() == 403
    expect ann.call("DELETE", "/me", `{"password":"ann password"}`).status() == 204
    wait(1m)
    expect ann.get("/studies").status() == 401 and bo.get("/studies").int_at("studies.size") == 1
    expect finished_purges(since) == 1
  })
}

// The next three tests find each route by themselves, starting from this installer.
fn set_up_customer(name: Str) -> Customer {
  (owner, spare) = (sign_up(name), log_in(name))
  path = new_study(owner, study.Settings { ..home(), name: "{name}'s client" })
  _ = owner.post("{path}/readings", batch("2027-02-01T23:00:00Z", ["1,2,3", "4,5,6"]))
  _ = new_charger(owner, path, Charger { ..wallbox(), name: "{name}'s charger" })
  set_car(owner, path)
  _ = owner.get("{path}/nights/2027-02-01")
  (logger, homeowner) = (key_for(owner, path, "logger"), key_for(owner, path, "homeowner"))
  _ = logger.post("{path}/readings", batch("2027-02-01T23:30:00Z", ["7,8,9"]))
  Customer {
    people: [owner, logger, homeowner],
    refused: [
      (logger, "/* except /studies/:id/readings /healthz /join /login"),
      (homeowner, "/* except /studies/:id/summary /healthz /join /login"),
    ],
    leavers: [(spare, spare.new_request("POST", "/logout", ""))],
  }
}

test "each route keeps installers apart" with scenarios {
  set_time_limit(5m)
  access_test.run(with_server, set_up_customer)
}

test "no sequence of requests breaks a rule" (seed: request_search.Seed) with scenarios {
  request_search.run(with_server, seed, set_up_customer)
}

test "nobody else can tell that Ann has another study" with scenarios {
  two_worlds.run(with_server, worlds => {
    (ann, bo) = (set_up_customer("ann").people[0], set_up_customer("bo").people[0])
    _ = worlds.secretly(
      owner: ann,
      outsiders: [bo, anonymous()],
      () => ann.post("/studies", json.encode(home())),
    )
  })
}

// When a house draws power says when someone is in. The summary only covers the nights.
test "only its installer can tell what a house drew by day" with scenarios {
  set_time_limit(5m)
  two_worlds.run(with_server, worlds => {
    (ann, bo) = (sign_up("ann"), set_up_customer("bo").people[0])
    path = logged_study(ann)
    _ = new_charger(ann, path)
    (logger, homeowner) = (key_for(ann, path, "logger"), key_for(ann, path, "homeowner"))
    _ = worlds.secretly_either(
      owner: ann,
      outsiders: [bo, logger, homeowner, anonymous()],
      () => ann.post("{path}/readings", batch("2027-02-04T12:00:00Z", ["40,40,40", "1,1,1"])),
      () => ann.post("{path}/readings", batch("2027-02-04T12:00:00Z", ["0,0,null"])),
    )

    // Nor is a logger told whether its own reading was the higher one.
    _ = logger.post("{path}/readings", batch("2027-02-04T12:00:00Z", ["20,20,20"]))
  })
}
