// These tests run the real server on a simulated network, disk and clock.
import json
import server/access_test { Customer }
import server/request_search
import server/scenarios { TestClient, anonymous, as_user, checkpoint, day, power_loss, start, wait }
import server/two_worlds
import ./car { CarFields }
import ./charger { Charger }
import ./homes { Home }
import ./model
import ./samples { hatchback, home, wallbox }
import ./study
import ./units
import ./scenes/helpers {
  batch, car_study, finished_purges, half_full, key_for, logged_study, new_charger, new_study,
  no_reading, one_dropout, quiet_hour, set_car, sign_up, slow_three_phase, verdict,
}

pub fn with_server(scenario: fn()) { scenarios.run(main, scenario) }

fn log_in(name: Str) -> TestClient {
  as_user(name)
    .with_login(anonymous().post("/login", "name={name}&password={name}+password", :form))
}

test "only a study's installer can use its car's routes" with scenarios {
  with_server(() => {
    ann = sign_up("ann")
    path = new_study(ann)
    set_car(ann, path)
    for (client, status) in [
      (sign_up("bo"), 404),
      (key_for(ann, path, "logger"), 401),
      (key_for(ann, path, "homeowner"), 401),
    ] {
      expect client.get("{path}/chargers").status() == status
      expect client.get("{path}/car").status() == status
      expect client.put("{path}/car", json.encode(CarFields { ..hatchback(), phases: 1 })).status()
        == status
      expect client.delete("{path}/car").status() == status
    }

    expect ann.get("{path}/car").body == json.encode(hatchback())
  })
}

test "a homeowner can try another day's driving, and sees none of the car's figures"
    with scenarios {
  with_server(() => {
    ann = sign_up("ann")
    path = car_study(ann, hatchback(), quiet_hour)
    homeowner = key_for(ann, path, "homeowner")
    asked = homeowner.get("{path}/summary?need_kwh=20")
    expect asked.json_at("need_kwh") == "20.000"
    expect asked.text_at("chargers.0.verdict") == "You would have had your 20 kWh on 1 of 3 nights."
    expect ann.get("{path}/car").body == json.encode(hatchback())

    expect homeowner.get("{path}/summary").body
      == `{"name":"12 Elm Road","need_kwh":null,"chargers":[{"name":"Wallbox","nights_met":2,"nights":3,`
        + `"verdict":"You would have had enough for the next day's driving on 2 of 3 nights."}]}`
  })
}

const one_gap: Str = "We can't tell about 1 night with gaps in the log."
const doubt: Str = "A gap can also make a later night look short."

test "a summary says that a gap may be why a later night is short" with scenarios {
  with_server(() => {
    ann = sign_up("ann")
    path = car_study(ann, half_full(), [no_reading, "2,2,2", no_reading, "2,2,2"])
    expect verdict(ann, path)
      == "You would have had enough for the next day's driving on 1 of 3 nights. {one_gap} {doubt}"

    expect ann.delete("{path}/car").status() == 204
    expect verdict(ann, path, "?need_kwh=12")
      == "You would have had your 12 kWh on 0 of 3 nights. {one_gap}"

    set_car(ann, path, half_full())
    _ = ann.post("{path}/readings", batch("2026-12-03T23:00:00Z", quiet_hour))
    expect verdict(ann, path)
      == "You would have had enough for the next day's driving on 3 of 3 nights."
  })
}

test "a summary casts no doubt unless a short night follows a gap" with scenarios {
  with_server(() => {
    ann = sign_up("ann")
    path = car_study(ann, half_full(), one_dropout)
    expect verdict(ann, path).ends_with("on 2 of 3 nights. {one_gap}")
    expect verdict(ann, path, "?need_kwh=20")
      == "You would have had your 20 kWh on 0 of 3 nights. {one_gap} {doubt}"

    empty = CarFields { ..hatchback(), start_kwh: 0 }
    late_gap = car_study(ann, empty, quiet_hour, saturday: one_dropout)
    expect verdict(ann, late_gap).ends_with("on 1 of 3 nights. {one_gap}")
  })
}

test "a peak is found across midnight, on its own phase" with scenarios {
  with_server(() => {
    ann = sign_up("ann")
    path = new_study(ann)
    expect ann.get("{path}/peaks").int_at("phases.0.peaks.size") == 0

    loads = ["1,9,0", "1,9,0", "20,9,0", "30,9,0", "30,1,0", "20.001,null,0", "1,40,0", "1,1,0"]
    _ = ann.post("{path}/readings", batch("2027-02-01T23:00:00Z", loads))
    found = ann.get("{path}/peaks?minutes=60&count=1")
    expect found.text_at("phases.0.peaks.0.start") == "2027-02-01T23:30:00+00:00"
    expect found.text_at("phases.0.peaks.0.end") == "2027-02-02T00:30:00+00:00"
    expect found.json_at("phases.0.peaks.0.average_amps") == "25.001"
    expect found.json_at("phases.0.peaks.0.highest_amps") == "30.000"
    expect found.json_at("phases.1.peaks.0.average_amps") == "12.500"
    expect found.int_at("phases.1.peaks.0.missing_readings") == 1
    expect found.int_at("phases.2.peaks.size") == 0

    expect ann.get("{path}/peaks").int_at("phases.0.peaks.size") == 3
    expect ann.get("{path}/peaks?minutes=20").status() == 400
  })
}

test "a logger's key only adds readings, and only to its own study" with scenarios {
  with_server(() => {
    ann = sign_up("ann")
    (path, other) = (new_study(ann), new_study(ann))
    logger = key_for(ann, path, "logger")
    body = batch("2027-02-01T23:00:00Z", ["1,2,3"])
    expect logger.post("{path}/readings", body).status() == 204
    expect ann.get(path).text_at("last_reading") == "2027-02-01T23:00:00+00:00"

    expect logger.post("{other}/readings", body).status() == 404
    expect key_for(ann, path, "homeowner").post("{path}/readings", body).status() == 404
    expect logger.get("{path}/peaks").status() == 401 and logger.delete(path).status() == 401
    expect logger.post("{path}/keys/logger", "").status() == 401
  })
}

test "a homeowner sees how many nights would have met their needs, and nothing else"
    with scenarios {
  with_server(() => {
    ann = sign_up("ann")
    (path, other) = (logged_study(ann), new_study(ann))
    _ = new_charger(ann, path, slow_three_phase())
    homeowner = key_for(ann, path, "homeowner")

    summary = homeowner.get("{path}/summary")
    expect summary.body == ann.get("{path}/summary").body
    expect summary.text_at("chargers.0.verdict")
      == "You would have had your 7 kWh on 2 of 3 nights. We can't tell about 1 night with gaps in the log."
    for (need, met) in [("11.04", 2), ("11.041", 1), ("30", 0)] {
      expect homeowner.get("{path}/summary?need_kwh={need}").int_at("chargers.0.nights_met") == met
    }

    expect homeowner.get("{path}/summary?need_kwh=0").status() == 400
    expect homeowner.get("{other}/summary").status() == 404
    expect homeowner.get("{path}/nights").status() == 401
    expect key_for(ann, path, "logger").get("{path}/summary").status() == 404
  })
}

// Calls the one route that `holder`'s key is for, and returns the status.
fn use_key(client: TestClient, path: Str, holder: study.Holder) -> Int {
  match holder {
    :logger => client.post("{path}/readings", batch("2027-02-01T23:00:00Z", ["1,2,3"])).status()
    :homeowner => client.get("{path}/summary").status()
  }
}

table status_with_good_key(holder: study.Holder) -> Int {
  :logger    => 204
  :homeowner => 200
}

type Ending = replaced | revoked | study_deleted | account_deleted

test "a key ends when it's replaced or revoked, or with its study or its installer" with scenarios {
  (ending, ended_holder) = (each(Ending.all), each(study.Holder.all))
  with_server(() => {
    ann = sign_up("ann")
    ended_path = new_study(ann)
    var keys = List<(TestClient, Text, study.Holder)>()
    for path in [copy ended_path, new_study(ann)] {
      for holder in study.Holder.all { keys.push((key_for(ann, path, holder.name), path, holder)) }
    }

    for (client, path, holder) in keys {
      expect use_key(client, path, holder) == status_with_good_key(holder)
    }

    match ending {
      :replaced => {
        successor = key_for(ann, ended_path, ended_holder.name)
        expect use_key(successor, ended_path, ended_holder) == status_with_good_key(ended_holder)
      }
      :revoked => {
        expect ann.delete("{ended_path}/keys/{ended_holder.name}").status() == 204
      }
      :study_deleted => { expect ann.delete(ended_path).status() == 204 }
      :account_deleted => {
        expect ann.delete("/me").status() == 204
        wait(1m)  // The account's studies are deleted in the background.
      }
    }

    // No other key ends, and a power failure doesn't bring one back.
    for _ in 0..2 {
      for (client, path, holder) in keys {
        has_ended = match ending {
          :replaced | :revoked => path == ended_path and holder == ended_holder
          :study_deleted => path == ended_path
          :account_deleted => true
        }

        expect use_key(client, path, holder)
          == if has_ended { 401 } else { status_with_good_key(holder) }
      }

      power_loss()
      start([])
    }
  })
}

test "no key works while a deleted account's studies are waiting to be removed" with scenarios {
  holder = each(study.Holder.all)
  with_server(() => {
    ann = sign_up("ann")
    for _ in 0..20 { _ = new_study(ann) }
    removed_last = new_study(ann)
    client = key_for(ann, removed_last, holder.name)
    expect ann.delete("/me").status() == 204
    expect use_key(client, removed_last, holder) == 404
  })
}

data PlainBatch is json.Json { readings: List<homes.Reading> }

fn expect_model_nights(
  installer: TestClient,
  path: Str,
  house: Home,
  car: homes.Vehicle?,
  posted: model.Posted,
) {
  listed = installer.get("{path}/nights")
  expect listed.int_at("nights.size") == homes.night_count
  var totals = house.boxes.map(box => match car {
    some(_) => model.Totals { name: box.name, nights_full: 0, shortfall_kwh: 0 }
    none => model.Totals { name: box.name }
  })

  var batteries = house.boxes.filter_map(_ => car?.start_kwh)
  for number in 0..homes.night_count {
    (plug_in, leave) = house.night(number)
    loads = posted.between(plug_in, leave)
    expected = List.filled_by(house.boxes.size, index => {
      box = house.boxes[index]
      driven = car else return model.charge(house, box, loads)
      model.charge_and_drive(house, box, driven, number, loads, edit batteries[index])
    })

    for index, night in expected { totals[index].add(night) }

    shown = installer.get("{path}/nights/{house.place.date(number)}")
    expect shown.text_at("start") == house.place.show(plug_in)
    expect shown.text_at("end") == house.place.show(leave)
    expect shown.json_at("house_amps") == json.encode(loads)
    expect json.decode<List<model.Night>>(shown.json_at("chargers")) == expected

    expect listed.text_at("nights.{number}.date") == house.place.date(number)
    expect json.decode<List<model.Night>>(listed.json_at("nights.{number}.chargers"))
      == expected.map(night => model.Night { ..night, amps: [] })
  }

  expect json.decode<List<model.Totals>>(installer.get("{path}/comparison").json_at("chargers"))
    == totals
  summary = key_for(installer, path, "homeowner").get("{path}/summary")
  for index, expected in totals {
    expect summary.text_at("chargers.{index}.name") == expected.name
    expect summary.int_at("chargers.{index}.nights") == expected.nights
    expect summary.int_at("chargers.{index}.nights_met") == expected.nights_met
    expect summary.text_at("chargers.{index}.verdict").contains(" on {expected.nights_met} of ")
  }
}

fn expect_model_peaks(installer: TestClient, path: Str, house: Home, posted: model.Posted) {
  (first, last) = posted.first_and_last()
  details = installer.get(path)
  expect details.text_at("first_reading") == house.place.show(first)
  expect details.text_at("last_reading") == house.place.show(last)

  found = installer.get("{path}/peaks?minutes={house.peak_minutes}&count={house.peak_count}")
  expect found.int_at("phases.size") == house.phases
  for phase in 1..=house.phases {
    expect found.int_at("phases.{phase - 1}.phase") == phase
    expect json.decode<List<model.Peak>>(found.json_at("phases.{phase - 1}.peaks"))
      == model.peaks(house, posted, phase)
  }
}

// Follows a home's readings from the logger's requests, through the store, to every report, first
// without a car and then with this one.
fn compare_with_model(house: Home, car: homes.Vehicle) {
  with_server(() => {
    ann = sign_up("ann")
    path = "/studies/{ann.post("/studies", house.settings()).text_at("id")}"
    for box in house.boxes {
      expect ann.post("{path}/chargers", json.encode(box)).status() == 201
    }

    logger = key_for(ann, path, "logger")
    for readings in house.readings.chunks(house.readings.size / 3 + 1) {
      expect logger.post("{path}/readings", json.encode(PlainBatch { readings })).status() == 204
    }

    posted = model.Posted(house)
    expect_model_nights(ann, path, house, none, posted)
    expect_model_peaks(ann, path, house, posted)

    expect ann.put("{path}/car", json.encode(car)).status() == 200
    expect_model_nights(ann, path, house, car, posted)
  })
}

// A slow test gets few generated inputs, so this makes sure that each combination is tried.
test "the reports agree with a plain model, for each kind of home" with scenarios {
  (place, hours, phases) = (each(homes.Place.all), each(homes.Hours.all), each(1..=3))
  seed = u64(Int(place) * 100 + Int(hours) * 10 + phases)
  house = Home.random(place, hours, phases, seed)
  compare_with_model(house, house.random_vehicle(seed))
}

test "the reports agree with a plain model when the logger keeps dropping out" with scenarios {
  seed = u64(each(0..24))
  house = Home.random(:utc, :evening_only, Int(seed) % 3 + 1, seed).with_dropouts(seed)
  compare_with_model(house, house.random_vehicle(seed))
}

test "the reports agree with a plain model" (
  place: homes.Place,
  hours: homes.Hours,
  phases: units.Phase,
  seed: u64,
) with scenarios {
  house = Home.random(place, hours, phases, seed)
  compare_with_model(house, house.random_vehicle(seed))
}

test "an old session needs the password to delete the account, and other installers stay"
    with scenarios {
  with_server(() => {
    (ann, bo) = (sign_up("ann"), sign_up("bo"))
    for installer in [ann, bo] {
      _ = installer.post("{new_study(installer)}/readings", batch("2027-02-01T23:00:00Z", [
        "1,2,3",
      ]))
    }

    wait(day)
    since = checkpoint()
    expect ann.delete("/me").status() == 403
    expect ann.call("DELETE", "/me", `{"password":"ann password"}`).status() == 204
    wait(1m)
    expect ann.get("/studies").status() == 401 and bo.get("/studies").int_at("studies.size") == 1
    expect finished_purges(since) == 1
  })
}

// The next three tests find each route by themselves, starting from this installer.
fn set_up_customer(name: Str) -> Customer {
  (owner, spare) = (sign_up(name), log_in(name))
  path = new_study(owner, study.Settings { ..home(), name: "{name}'s client" })
  _ = owner.post("{path}/readings", batch("2027-02-01T23:00:00Z", ["1,2,3", "4,5,6"]))
  _ = new_charger(owner, path, Charger { ..wallbox(), name: "{name}'s charger" })
  set_car(owner, path)
  _ = owner.get("{path}/nights/2027-02-01")
  (logger, homeowner) = (key_for(owner, path, "logger"), key_for(owner, path, "homeowner"))
  _ = logger.post("{path}/readings", batch("2027-02-01T23:30:00Z", ["7,8,9"]))
  Customer {
    people: [owner, logger, homeowner],
    refused: [
      (logger, "/* except /studies/:id/readings /healthz /join /login"),
      (homeowner, "/* except /studies/:id/summary /healthz /join /login"),
    ],
    leavers: [(spare, spare.new_request("POST", "/logout", ""))],
  }
}

test "each route keeps installers apart" with scenarios {
  set_time_limit(5m)
  access_test.run(with_server, set_up_customer)
}

test "no sequence of requests breaks a rule" (seed: request_search.Seed) with scenarios {
  request_search.run(with_server, seed, set_up_customer)
}

test "nobody else can tell that Ann has another study" with scenarios {
  two_worlds.run(with_server, worlds => {
    (ann, bo) = (set_up_customer("ann").people[0], set_up_customer("bo").people[0])
    _ = worlds.secretly(
      owner: ann,
      outsiders: [bo, anonymous()],
      () => ann.post("/studies", json.encode(home())),
    )
  })
}

// When a house draws power says when someone is in. The summary only covers the nights.
test "only its installer can tell what a house drew by day" with scenarios {
  set_time_limit(5m)
  two_worlds.run(with_server, worlds => {
    (ann, bo) = (sign_up("ann"), set_up_customer("bo").people[0])
    path = logged_study(ann)
    _ = new_charger(ann, path)
    (logger, homeowner) = (key_for(ann, path, "logger"), key_for(ann, path, "homeowner"))
    _ = worlds.secretly_either(
      owner: ann,
      outsiders: [bo, logger, homeowner, anonymous()],
      () => ann.post("{path}/readings", batch("2027-02-04T12:00:00Z", ["40,40,40", "1,1,1"])),
      () => ann.post("{path}/readings", batch("2027-02-04T12:00:00Z", ["0,0,null"])),
    )

    // Nor is a logger told whether its own reading was the higher one.
    _ = logger.post("{path}/readings", batch("2027-02-04T12:00:00Z", ["20,20,20"]))
  })
}
