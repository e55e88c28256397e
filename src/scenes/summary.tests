// What a homeowner is told.
import json
import server/scenarios
import /src/car { CarFields }
import /src/main { with_server }
import /src/samples { hatchback }
import ./helpers {
  batch, car_study, half_full, key_for, logged_study, new_charger, new_study, no_reading,
  one_dropout, quiet_hour, set_car, sign_up, slow_three_phase, verdict,
}

const one_gap: Str = "We can't tell about 1 night with gaps in the log."
const doubt: Str = "A gap can also make a later night look short."

test "a homeowner sees how many nights would have met their needs, and nothing else"
    with scenarios {
  with_server(() => {
    ann = sign_up("ann")
    (path, other) = (logged_study(ann), new_study(ann))
    _ = new_charger(ann, path, slow_three_phase())
    homeowner = key_for(ann, path, "homeowner")

    summary = homeowner.get("{path}/summary")
    expect summary.body == ann.get("{path}/summary").body
    expect summary.text_at("chargers.0.verdict")
      == "You would have had your 7 kWh on 2 of 3 nights. We can't tell about 1 night with gaps in the log."
    for (need, met) in [("11.04", 2), ("11.041", 1), ("30", 0)] {
      expect homeowner.get("{path}/summary?need_kwh={need}").int_at("chargers.0.nights_met") == met
    }

    expect homeowner.get("{path}/summary?need_kwh=0").status() == 400
    expect homeowner.get("{other}/summary").status() == 404
    expect homeowner.get("{path}/nights").status() == 401
    expect key_for(ann, path, "logger").get("{path}/summary").status() == 404
  })
}

test "a homeowner can try another day's driving, and sees none of the car's figures"
    with scenarios {
  with_server(() => {
    ann = sign_up("ann")
    path = car_study(ann, hatchback(), quiet_hour)
    homeowner = key_for(ann, path, "homeowner")
    asked = homeowner.get("{path}/summary?need_kwh=20")
    expect asked.json_at("need_kwh") == "20.000"
    expect asked.text_at("chargers.0.verdict") == "You would have had your 20 kWh on 1 of 3 nights."
    expect ann.get("{path}/car").body == json.encode(hatchback())

    expect homeowner.get("{path}/summary").body
      == `{"name":"12 Elm Road","need_kwh":null,"chargers":[{"name":"Wallbox","nights_met":2,"nights":3,`
        + `"verdict":"You would have had enough for the next day's driving on 2 of 3 nights."}]}`
  })
}

test "a summary says that a gap may be why a later night is short" with scenarios {
  with_server(() => {
    ann = sign_up("ann")
    path = car_study(ann, half_full(), [no_reading, "2,2,2", no_reading, "2,2,2"])
    expect verdict(ann, path)
      == "You would have had enough for the next day's driving on 1 of 3 nights. {one_gap} {doubt}"

    expect ann.delete("{path}/car").status() == 204
    expect verdict(ann, path, "?need_kwh=12")
      == "You would have had your 12 kWh on 0 of 3 nights. {one_gap}"

    set_car(ann, path, half_full())
    _ = ann.post("{path}/readings", batch("2026-12-03T23:00:00Z", quiet_hour))
    expect verdict(ann, path)
      == "You would have had enough for the next day's driving on 3 of 3 nights."
  })
}

test "a summary casts no doubt unless a short night follows a gap" with scenarios {
  with_server(() => {
    ann = sign_up("ann")
    path = car_study(ann, half_full(), one_dropout)
    expect verdict(ann, path).ends_with("on 2 of 3 nights. {one_gap}")
    expect verdict(ann, path, "?need_kwh=20")
      == "You would have had your 20 kWh on 0 of 3 nights. {one_gap} {doubt}"

    empty = CarFields { ..hatchback(), start_kwh: 0 }
    late_gap = car_study(ann, empty, quiet_hour, saturday: one_dropout)
    expect verdict(ann, late_gap).ends_with("on 1 of 3 nights. {one_gap}")
  })
}
