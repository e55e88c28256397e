// Replaying nights with a car, whose battery fills and carries over.
import server/scenarios { TestClient, kill, start }
import /src/car { CarFields }
import /src/charger { ChargerFields }
import /src/main { with_server }
import /src/samples { hatchback, wallbox }
import ./helpers {
  battery_log, car_study, half_full, new_charger, new_study, quiet_hour, set_car, sign_up, verdict,
}

// One field of each night's result for the first charger.
fn each_night(installer: TestClient, path: Str, field: Str) -> List<Text> {
  listed = installer.get("{path}/nights")
  List.filled_by(listed.int_at("nights.size"), at => {
    listed.json_at("nights.{at}.chargers.0.{field}").replace("\"", "")
  })
}

fn worst_nights(installer: TestClient, path: Str) -> List<Text> {
  compared = installer.get("{path}/comparison")
  [0, 1].map(index => compared.json_at("chargers.{index}.worst_night_kwh"))
}

test "a car's battery is followed from night to night, also after a restart" with scenarios {
  with_server(() => {
    ann = sign_up("ann")
    path = car_study(ann, hatchback(), quiet_hour)
    for _ in 0..2 {
      expect battery_log(ann, path) == [
        "10.000 to 21.040 for 8.000: met, full at null",
        "13.040 to 24.080 for 30.000: short, full at null",
        "0.000 to 11.040 for 4.000: met, full at null",
      ]

      compared = ann.get("{path}/comparison")
      expect compared.json_at("chargers.0.energy_kwh") == "33.120"
      expect compared.int_at("chargers.0.nights_full") == 0
      expect compared.json_at("chargers.0.shortfall_kwh") == "5.920"
      expect verdict(ann, path)
        == "You would have had enough for the next day's driving on 2 of 3 nights."

      kill()
      start([])
    }
  })
}

test "a battery starts from the first day, even if that's changed" with scenarios {
  with_server(() => {
    ann = sign_up("ann")
    path = car_study(ann, half_full(), quiet_hour)
    _ = ann.patch(path, `{"first_day":"2026-12-02"}`)
    expect battery_log(ann, path) == [
      "20.000 to 20.000 for 5.000: gap, full at null",
      "15.000 to 26.040 for 8.000: met, full at null",
      "18.040 to 29.080 for 30.000: short, full at null",
      "0.000 to 11.040 for 4.000: met, full at null",
    ]

    _ = ann.patch(path, `{"first_day":"2026-12-03"}`)
    expect each_night(ann, path, "arrive_kwh") == ["20.000", "23.040", "4.080"]
  })
}

test "a car stops charging when it's full" with scenarios {
  with_server(() => {
    ann = sign_up("ann")
    nearly_full = CarFields { ..hatchback(), start_kwh: 36, efficiency_percent: 90 }
    path = car_study(ann, nearly_full, ["2,2,2", "2,2,2", "2,24,2", "2,2,2"])
    expect battery_log(ann, path) == [
      "36.000 to 40.000 for 8.000: met, full at 2026-12-03T23:30:00+00:00",
      "32.000 to 40.000 for 30.000: met, full at 2026-12-05T00:00:00+00:00",
      "10.000 to 19.936 for 4.000: met, full at null",
    ]

    thursday = ann.get("{path}/nights/2026-12-03")
    expect thursday.json_at("chargers.0.amps") == "[16.000,16.000,0.000,0.000]"
    expect thursday.json_at("chargers.0.energy_kwh") == "4.445"
    expect thursday.text_at("chargers.0.full_at") == "2026-12-03T23:30:00+00:00"
    expect thursday.int_at("chargers.0.interruptions") == 0
    expect ann.get("{path}/nights/2026-12-04").json_at("chargers.0.energy_kwh") == "8.889"
    expect ann.get("{path}/comparison").int_at("chargers.0.nights_full") == 2
  })
}

test "a night can be short though the car leaves full" with scenarios {
  with_server(() => {
    ann = sign_up("ann")
    path = car_study(ann, CarFields { ..hatchback(), battery_kwh: 10, start_kwh: 10 }, quiet_hour)
    expect each_night(ann, path, "outcome") == ["met", "short", "met"]
    expect each_night(ann, path, "energy_kwh") == ["0.000", "8.000", "10.000"]
    compared = ann.get("{path}/comparison")
    expect compared.int_at("chargers.0.nights_full") == 3
    expect compared.json_at("chargers.0.shortfall_kwh") == "20.000"
    expect compared.json_at("chargers.0.worst_night_kwh") == "null"
  })
}

test "a car's own phases and maximum limit its charger" with scenarios {
  with_server(() => {
    ann = sign_up("ann")
    small = CarFields { ..hatchback(), phases: 1, max_amps: 10 }
    path = car_study(ann, small, List.filled(4, "24,2,2"[..]))
    thursday = ann.get("{path}/nights/2026-12-03")
    expect thursday.json_at("chargers.0.amps") == "[10.000,10.000,10.000,10.000]"
    expect thursday.json_at("chargers.0.energy_kwh") == "2.300"

    set_car(ann, path, CarFields { ..small, max_amps: 5 })
    expect battery_log(ann, path) == [
      "10.000 to 10.000 for 8.000: met, full at null",
      "2.000 to 2.000 for 30.000: short, full at null",
      "0.000 to 0.000 for 4.000: short, full at null",
    ]

    compared = ann.get("{path}/comparison")
    expect compared.json_at("chargers.0.energy_kwh") == "0.000"
    expect compared.json_at("chargers.0.shortfall_kwh") == "32.000"
  })
}

test "a car that can't charge takes nothing, and is only full if it arrives so" with scenarios {
  with_server(() => {
    ann = sign_up("ann")
    weak = CarFields { ..hatchback(), start_kwh: 40, max_amps: 5 }
    path = car_study(ann, weak, ["2,2,2", "null,2,2", "2,2,2", "2,2,2"])
    for (evening, outcome, full_at) in [
      ("2026-12-03", "gap", `"2026-12-03T23:00:00+00:00"`),
      ("2026-12-04", "met", "null"),
    ] {
      night = ann.get("{path}/nights/{evening}")
      expect night.json_at("chargers.0.amps") == "[0.000,0.000,0.000,0.000]"
      expect night.json_at("chargers.0.energy_kwh") == "0.000"
      expect night.int_at("chargers.0.interruptions") == 0
      expect night.text_at("chargers.0.outcome") == outcome
      expect night.json_at("chargers.0.full_at") == full_at
    }

    compared = ann.get("{path}/comparison")
    expect compared.int_at("chargers.0.nights_full") == 0
    expect compared.json_at("chargers.0.shortfall_kwh") == "2.000"
    expect compared.json_at("chargers.0.worst_night_kwh") == "0.000"
  })
}

test "a night on which the car left full isn't a charger's worst" with scenarios {
  with_server(() => {
    ann = sign_up("ann")
    commuter = CarFields { ..hatchback(), start_kwh: 29, driving_kwh: [1, 1, 1, 1, 1, 1, 1] }
    path = car_study(ann, commuter, quiet_hour)
    _ = new_charger(ann, path, ChargerFields { ..wallbox(), phases: [3, 1, 2], max_amps: 6 })
    expect worst_nights(ann, path) == ["null", "4.140"]
    compared = ann.get("{path}/comparison")
    expect [0, 1].map(index => compared.int_at("chargers.{index}.nights_full")) == [3, 0]

    set_car(ann, path, CarFields { ..commuter, driving_kwh: [0, 0, 0, 0, 0, 0, 0] })
    expect worst_nights(ann, path) == ["null", "4.140"]

    expect ann.delete("{path}/car").status() == 204
    expect worst_nights(ann, path) == ["11.040", "4.140"]
  })
}

test "once the car is removed, no report has its fields" with scenarios {
  with_server(() => {
    ann = sign_up("ann")
    path = car_study(ann, hatchback(), quiet_hour)
    expect ann.delete("{path}/car").status() == 204 and ann.get("{path}/car").status() == 404
    listed = ann.get("{path}/nights")
    for at in 0..3 {
      expect listed.text_at("nights.{at}.chargers.0.outcome") == "met"
      expect listed.json_at("nights.{at}.chargers.0.energy_kwh") == "11.040"
    }

    expect ann.get("{path}/summary").json_at("need_kwh") == "5.000"
    for report in ["nights", "nights/2026-12-04", "comparison"] {
      reply = ann.get("{path}/{report}")
      for field in [
        "battery", "arrive_kwh", "leave_kwh", "need_kwh", "full_at", "nights_full", "shortfall_kwh",
      ] {
        expect reply.status() == 200 and not reply.body.contains(field)
      }
    }
  })
}

test "a car's totals are sent before any night is over" with scenarios {
  with_server(() => {
    ann = sign_up("ann")
    path = new_study(ann)
    _ = ann.patch(path, `{"first_day":"2027-03-01","last_day":"2027-03-09"}`)
    _ = new_charger(ann, path)
    set_car(ann, path)
    compared = ann.get("{path}/comparison")
    expect compared.int_at("chargers.0.nights") == 0
      and compared.int_at("chargers.0.nights_full") == 0
    expect compared.json_at("chargers.0.shortfall_kwh") == "0.000"
  })
}
