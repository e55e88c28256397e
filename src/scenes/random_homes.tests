// Every report is compared with model.tests, on the random homes of homes.tests.
import json
import server/scenarios { TestClient }
import /src/homes { Home }
import /src/main { with_server }
import /src/model
import /src/units
import ./helpers { key_for, sign_up }

data PlainBatch is json.Json { readings: List<homes.Reading> }

fn expect_model_nights(
  installer: TestClient,
  path: Str,
  house: Home,
  car: homes.Vehicle?,
  posted: model.Posted,
) {
  listed = installer.get("{path}/nights")
  expect listed.int_at("nights.size") == homes.night_count
  var totals = house.boxes.map(box => match car {
    some(_) => model.Totals { name: box.name, nights_full: 0, shortfall_kwh: 0 }
    none => model.Totals { name: box.name }
  })

  var batteries = house.boxes.filter_map(_ => car?.start_kwh)
  for number in 0..homes.night_count {
    (plug_in, leave) = house.night(number)
    loads = posted.between(plug_in, leave)
    expected = List.filled_by(house.boxes.size, index => {
      box = house.boxes[index]
      driven = car else return model.charge(house, box, loads)
      model.charge_and_drive(house, box, driven, number, loads, edit batteries[index])
    })

    for index, night in expected { totals[index].add(night) }

    shown = installer.get("{path}/nights/{house.place.date(number)}")
    expect shown.text_at("start") == house.place.show(plug_in)
    expect shown.text_at("end") == house.place.show(leave)
    expect shown.json_at("house_amps") == json.encode(loads)
    expect json.decode<List<model.Night>>(shown.json_at("chargers")) == expected

    expect listed.text_at("nights.{number}.date") == house.place.date(number)
    expect json.decode<List<model.Night>>(listed.json_at("nights.{number}.chargers"))
      == expected.map(night => model.Night { ..night, amps: [] })
  }

  expect json.decode<List<model.Totals>>(installer.get("{path}/comparison").json_at("chargers"))
    == totals
  summary = key_for(installer, path, "homeowner").get("{path}/summary")
  for index, expected in totals {
    expect summary.text_at("chargers.{index}.name") == expected.name
    expect summary.int_at("chargers.{index}.nights") == expected.nights
    expect summary.int_at("chargers.{index}.nights_met") == expected.nights_met
    expect summary.text_at("chargers.{index}.verdict").contains(" on {expected.nights_met} of ")
  }
}

fn expect_model_peaks(installer: TestClient, path: Str, house: Home, posted: model.Posted) {
  (first, last) = posted.first_and_last()
  details = installer.get(path)
  expect details.text_at("first_reading") == house.place.show(first)
  expect details.text_at("last_reading") == house.place.show(last)

  found = installer.get("{path}/peaks?minutes={house.peak_minutes}&count={house.peak_count}")
  expect found.int_at("phases.size") == house.phases
  for phase in 1..=house.phases {
    expect found.int_at("phases.{phase - 1}.phase") == phase
    expect json.decode<List<model.Peak>>(found.json_at("phases.{phase - 1}.peaks"))
      == model.peaks(house, posted, phase)
  }
}

// Follows a home's readings from the logger's requests, through the store, to every report, first
// without a car and then with this one.
fn compare_with_model(house: Home, car: homes.Vehicle) {
  with_server(() => {
    ann = sign_up("ann")
    path = "/studies/{ann.post("/studies", house.settings()).text_at("id")}"
    for box in house.boxes {
      expect ann.post("{path}/chargers", json.encode(box)).status() == 201
    }

    logger = key_for(ann, path, "logger")
    for readings in house.readings.chunks(house.readings.size / 3 + 1) {
      expect logger.post("{path}/readings", json.encode(PlainBatch { readings })).status() == 204
    }

    posted = model.Posted(house)
    expect_model_nights(ann, path, house, none, posted)
    expect_model_peaks(ann, path, house, posted)

    expect ann.put("{path}/car", json.encode(car)).status() == 200
    expect_model_nights(ann, path, house, car, posted)
  })
}

// A slow test gets few generated inputs, so this makes sure that each combination is tried.
test "the reports agree with a plain model, for each kind of home" with scenarios {
  (place, hours, phases) = (each(homes.Place.all), each(homes.Hours.all), each(1..=3))
  seed = u64(Int(place) * 100 + Int(hours) * 10 + phases)
  house = Home.random(place, hours, phases, seed)
  compare_with_model(house, house.random_vehicle(seed))
}

test "the reports agree with a plain model when the logger keeps dropping out" with scenarios {
  seed = u64(each(0..24))
  house = Home.random(:utc, :evening_only, Int(seed) % 3 + 1, seed).with_dropouts(seed)
  compare_with_model(house, house.random_vehicle(seed))
}

test "the reports agree with a plain model" (
  place: homes.Place,
  hours: homes.Hours,
  phases: units.Phase,
  seed: u64,
) with scenarios {
  house = Home.random(place, hours, phases, seed)
  compare_with_model(house, house.random_vehicle(seed))
}
