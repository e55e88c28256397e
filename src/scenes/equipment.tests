// Describing a study's chargers and its car.
import json
import tasks
import server/scenarios { power_loss, start }
import /src/car { CarFields }
import /src/charger { ChargerFields }
import /src/main { with_server }
import /src/samples { hatchback, home, wallbox }
import /src/study
import ./helpers { new_charger, new_study, set_car, sign_up }

test "a charger has to suit the supply, and can be taken off the list" with scenarios {
  with_server(() => {
    ann = sign_up("ann")
    path = new_study(ann, study.Settings { ..home(), phases: 1 })
    refused =
      ann.post("{path}/chargers", json.encode(ChargerFields { ..wallbox(), phases: [1, 2] }))
    expect refused.status() == 400 and refused.text_at("field") == "phases"

    first = new_charger(ann, path)
    _ = new_charger(ann, path, ChargerFields { ..wallbox(), name: "Socket" })
    expect ann.delete(first).status() == 204 and ann.delete(first).status() == 404
    listed = ann.get("{path}/chargers")
    expect listed.int_at("chargers.size") == 1 and listed.text_at("chargers.0.name") == "Socket"
  })
}

test "a charger whose minimum is above its maximum is refused by that name" with scenarios {
  with_server(() => {
    ann = sign_up("ann")
    path = "{new_study(ann)}/chargers"
    fixed = json.encode(ChargerFields { ..wallbox(), min_amps: 16, max_amps: 16 })
    refused = ann.post(path, fixed.replace(`"min_amps":16`, `"min_amps":17`))
    expect refused.status() == 400 and refused.text_at("field") == "min_amps"
    expect ann.get(path).int_at("chargers.size") == 0
    expect ann.post(path, fixed).status() == 201
  })
}

test "chargers that are added at once are all kept, up to 20" with scenarios {
  with_server(() => {
    ann = sign_up("ann")
    path = new_study(ann)
    for _ in 0..18 { _ = new_charger(ann, path) }
    statuses = simulate(only: [], () => {
      tasks.map_index(3, _ => ann.post("{path}/chargers", json.encode(wallbox())).status())
    })

    expect statuses.sorted() == [201, 201, 409]
    expect ann.get("{path}/chargers").int_at("chargers.size") == 20
    refused = ann.post("{path}/chargers", json.encode(wallbox()))
    expect refused.status() == 409 and refused.text_at("error") == "too_many_chargers"
  })
}

test "a study's one car is saved, replaced and removed, and goes with its study" with scenarios {
  with_server(() => {
    ann = sign_up("ann")
    (path, other) = (new_study(ann), new_study(ann))
    expect ann.get("{path}/car").status() == 404 and ann.delete("{path}/car").status() == 404

    full = CarFields { ..hatchback(), start_kwh: 40 }
    set_car(ann, path)
    set_car(ann, path, full)
    power_loss()
    start([])
    expect ann.get("{path}/car").body == json.encode(full)
    expect ann.get("{other}/car").status() == 404

    expect ann.delete("{path}/car").status() == 204 and ann.get("{path}/car").status() == 404
    set_car(ann, path)
    expect ann.delete(path).status() == 204 and ann.get("{path}/car").status() == 404
  })
}

test "a car with a wrong or missing field is refused by its name, and the saved one stays"
    with scenarios {
  with_server(() => {
    ann = sign_up("ann")
    path = new_study(ann)
    set_car(ann, path)
    saved = json.encode(hatchback())
    cases: List<(Str, List<Str>)> = [
      ("battery_kwh", ["0", "1000.001", "40.0001"]),
      ("start_kwh", ["-0.001", "40.001"]),
      ("efficiency_percent", ["49", "101", "90.5"]),
      ("phases", ["0", "4"]),
      ("max_amps", ["0", "1000.001"]),
      ("driving_kwh", ["[5,5,5,5,8,30]", "[5,5,5,5,8,30,4,4]", "null"]),
    ]

    for (field, wrong_values) in cases {
      good = "\"{field}\":{ann.get("{path}/car").json_at(field)}"
      var bodies = wrong_values.map(wrong => saved.replace(good, "\"{field}\":{wrong}"))
      bodies.push(saved.replace("{good},", "").replace(",{good}", ""))
      for body in bodies {
        reply = ann.put("{path}/car", body)
        expect reply.status() == 400 and reply.text_at("field") == field
      }
    }

    for wrong in ["-1", "1000.001", "0.0001"] {
      reply = ann.put("{path}/car", saved.replace("30.000", wrong))
      expect reply.status() == 400 and reply.text_at("field") == "driving_kwh[5]"
    }

    expect ann.get("{path}/car").body == saved
  })
}
