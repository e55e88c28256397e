// Replaying nights without a car, and which readings belong to a night.
import server/scenarios
import /src/charger { ChargerFields }
import /src/main { with_server }
import /src/samples { home, wallbox }
import /src/study
import /src/units
import ./helpers {
  batch, car_study, half_full, logged_study, new_charger, new_study, quiet_hour, sign_up,
  slow_three_phase, verdict,
}

test "an installer compares chargers, night by night" with scenarios {
  with_server(() => {
    ann = sign_up("ann")
    path = logged_study(ann)
    _ = new_charger(ann, path)
    _ = new_charger(ann, path, slow_three_phase())

    // 20 A on one phase for 2 hours is 9.2 kWh. 16 A on three is 22.08, or half with an hour off.
    compared = ann.get("{path}/comparison")
    for (field, first, second) in [
      ("nights", "3", "3"),
      ("nights_met", "2", "2"),
      ("nights_with_gaps", "1", "1"),
      ("energy_kwh", "18.400", "33.120"),
      ("worst_night_kwh", "9.200", "11.040"),
      ("interruptions", "0", "1"),
    ] {
      expect compared.json_at("chargers.0.{field}") == first
      expect compared.json_at("chargers.1.{field}") == second
    }

    _ = ann.patch(path, `{"need_kwh":12}`)
    nights = ann.get("{path}/nights")
    expect [0, 1, 2].map(index => nights.text_at("nights.{index}.chargers.1.outcome"))
      == ["met", "short", "gap"]

    night = ann.get("{path}/nights/2027-02-02")
    expect night.text_at("start") == "2027-02-02T23:00:00+00:00"
    expect night.json_at("house_amps.3") == "[5.000,20.000,5.000]"
    expect night.json_at("chargers.1.amps")
      == "[16.000,16.000,16.000,0.000,0.000,0.000,0.000,16.000]"
    expect ann.get("{path}/nights/2027-02-04").status() == 404
  })
}

test "a night after the logger died is a gap, and one that isn't over isn't counted"
    with scenarios {
  with_server(() => {
    ann = sign_up("ann")
    path = logged_study(ann)
    _ = new_charger(ann, path)
    _ = ann.patch(path, `{"last_day":"2027-03-31"}`)
    compared = ann.get("{path}/comparison")
    expect compared.int_at("chargers.0.nights") == 28
    expect compared.int_at("chargers.0.nights_with_gaps") == 26

    // A reading that arrives late closes its gap.
    _ = ann.post("{path}/readings", batch("2027-02-04T00:45:00Z", ["null,null,5"]))
    expect ann.get("{path}/comparison").int_at("chargers.0.nights_met") == 3
  })
}

test "a supply of one or two phases is reported on just those" with scenarios {
  // With a limit of 25 A, that leaves 20 A on one phase, or 10 A on each of two, for two hours.
  (phases, load, with_gap) =
    each((1, "5.000"[..], "null"[..]), (2, "5.000,15.000"[..], "5,null"[..]))
  with_server(() => {
    ann = sign_up("ann")
    path = new_study(ann, study.Settings { ..home(), phases })
    _ = new_charger(ann, path, ChargerFields {
      ..wallbox(),
      phases: List.filled_by(phases, at => units.Phase(at + 1)),
    })

    var loads = List.filled(8, load)
    _ = ann.post("{path}/readings", batch("2027-02-01T23:00:00Z", loads))
    loads[7] = with_gap
    _ = ann.post("{path}/readings", batch("2027-02-02T23:00:00Z", loads))

    night = ann.get("{path}/nights/2027-02-01")
    expect night.json_at("house_amps.0") == "[{load}]"
    expect night.json_at("chargers.0.energy_kwh") == "9.200"
    expect verdict(ann, path)
      == "You would have had your 7 kWh on 1 of 3 nights. We can't tell about 2 nights with gaps in the log."
    expect ann.get("{path}/peaks").int_at("phases.size") == phases
    expect ann.post("{path}/readings", batch("2027-02-03T23:00:00Z", ["{load},1"])).status() == 400
  })
}

test "hours that begin before noon belong to the day before" with scenarios {
  with_server(() => {
    ann = sign_up("ann")
    path = car_study(ann, half_full(), quiet_hour)
    _ = ann.patch(path, `{"plug_in":"11:45","leave":"17:00"}`)
    expect ann.get("{path}/nights/2026-12-03").text_at("start") == "2026-12-04T11:45:00+00:00"
    _ = ann.patch(path, `{"plug_in":"12:00"}`)
    expect ann.get("{path}/nights/2026-12-03").text_at("start") == "2026-12-03T12:00:00+00:00"
  })
}

test "a night when the clocks change needs a reading for each of its real hours" with scenarios {
  with_server(() => {
    ann = sign_up("ann")

    // From 22:00 to 06:00 in Berlin, at 4.6 kW.
    for (evening, morning, plug_in, hours, energy) in [
      ("2026-03-28", "2026-03-29", "2026-03-28T22:00:00+01:00", 7, "32.200"),
      ("2026-10-24", "2026-10-25", "2026-10-24T22:00:00+02:00", 9, "41.400"),
    ] {
      path = new_study(ann, study.Settings {
        ..home(),
        time_zone: "Europe/Berlin",
        first_day: samples.date(evening),
        last_day: samples.date(morning),
        plug_in: samples.clock("22:00"),
        leave: samples.clock("06:00"),
      })

      _ = new_charger(ann, path)

      // In autumn, this is the second 02:00.
      var loads = List.filled(hours * 4, "5,5,5"[..])
      loads[20] = "null,null,null"
      _ = ann.post("{path}/readings", batch(plug_in, loads))
      expect ann.get("{path}/comparison").int_at("chargers.0.nights_with_gaps") == 1

      loads[20] = "5,5,5"
      _ = ann.post("{path}/readings", batch(plug_in, loads))
      night = ann.get("{path}/nights/{evening}")
      expect night.text_at("start") == plug_in and night.int_at("house_amps.size") == hours * 4
      expect night.text_at("chargers.0.outcome") == "met"
      expect ann.get("{path}/comparison").json_at("chargers.0.energy_kwh") == energy
    }
  })
}

test "a gap beside a change of the clocks still makes its night a gap" with scenarios {
  // London's clocks skip from 01:00 to 02:00 in spring, and show that hour twice in autumn. Each
  // log has an hour of readings, which leaves out the end of the night, its start, or all of it.
  (evening, plug_in, leave, logged_from) = each(
    ("2026-03-28"[..], "23:00"[..], "01:00"[..], "2026-03-28T23:00:00+00:00"[..]),
    ("2026-03-28"[..], "01:30"[..], "03:30"[..], "2026-03-29T02:30:00+01:00"[..]),
    ("2026-10-24"[..], "01:00"[..], "01:45"[..], "2026-10-24T12:00:00+01:00"[..]),
  )

  with_server(() => {
    ann = sign_up("ann")
    path = new_study(ann, study.Settings {
      ..home(),
      time_zone: "Europe/London",
      first_day: samples.date("2026-03-28"),
      last_day: samples.date("2026-10-25"),
      plug_in: samples.clock(plug_in),
      leave: samples.clock(leave),
      need_kwh: 4,
    })

    _ = new_charger(ann, path)
    body = batch(logged_from, List.filled(4, "5,5,5"[..]))
    expect ann.post("{path}/readings", body).status() == 204
    expect ann.get("{path}/nights/{evening}").text_at("chargers.0.outcome") == "gap"
  })
}
