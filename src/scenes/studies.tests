// Creating a study, changing its settings and deleting it.
import json
import tasks
import server/scenarios { checkpoint, kill, power_loss, start, wait }
import /src/main { with_server }
import /src/samples { hatchback, home, wallbox }
import /src/study
import ./helpers {
  batch, car_study, finished_purges, half_full, key_for, new_study, quiet_hour, sign_up,
}

test "a study is saved once for each idempotency key, and survives a crash" with scenarios {
  with_server(() => {
    ann = sign_up("ann").with_header("idempotency-key", "k")
    for _ in 0..2 {
      expect ann.post("/studies", json.encode(home())).status() == 201
    }

    kill()
    start([])
    expect ann.get("/studies").int_at("studies.size") == 1
  })
}

test "a study with a bad setting is refused, and the reply names it" with scenarios {
  with_server(() => {
    ann = sign_up("ann")
    for (field, good, bad) in [
      ("phases", "3", "4"),
      ("limit_amps", "25.000", "0"),
      ("interval_seconds", "900", "7"),
      ("interval_seconds", "900", "0"),
      ("need_kwh", "7.000", "0"),
      ("time_zone", `"UTC"`, `"Nowhere"`),
      ("last_day", `"2027-02-04"`, `"9999-12-31"`),
    ] {
      body = json.encode(home()).replace("\"{field}\":{good}", "\"{field}\":{bad}")
      reply = ann.post("/studies", body)
      expect reply.status() == 400 and reply.text_at("field") == field
    }
  })
}

test "studies are listed a page at a time" with scenarios {
  with_server(() => {
    ann = sign_up("ann")
    paths = List.filled_by(3, _ => car_study(ann, half_full(), quiet_hour))
    first = ann.get("/studies?limit=2")
    second = ann.get("/studies?limit=2&from={first.text_at("next")}")
    expect first.int_at("studies.size") == 2
    expect second.int_at("studies.size") == 1 and second.json_at("next") == "null"
    ids = [
      first.text_at("studies.0.id"),
      first.text_at("studies.1.id"),
      second.text_at("studies.0.id"),
    ]
    expect ids.map(id => "/studies/{id}").sorted() == paths.sorted()

    for limit in [0, 201] {
      reply = ann.get("/studies?limit={limit}")
      expect reply.status() == 400 and reply.text_at("field") == "limit"
    }
  })
}

test "settings can change, unless that would misread or hide readings" with scenarios {
  with_server(() => {
    ann = sign_up("ann")
    path = new_study(ann)
    _ = ann.post("{path}/readings", batch("2027-02-01T00:00:00Z", ["1,1,1"]))
    _ = ann.post("{path}/readings", batch("2027-02-03T23:45:00Z", ["1,1,1"]))
    for (change, status) in [
      (`{"limit_amps":35,"last_day":"2027-02-03"}`, 200),
      (`{"last_day":"2027-02-02"}`, 409),
      (`{"first_day":"2027-02-02"}`, 409),
      (`{"time_zone":"Europe/Berlin"}`, 409),
      (`{"phases":1}`, 409),
      (`{"interval_seconds":60}`, 409),
      (`{"leave":"23:00"}`, 400),
      (`{"limit_amps":0}`, 400),
    ] {
      expect ann.patch(path, change).status() == status
    }

    expect ann.get(path).json_at("limit_amps") == "35.000"
    expect ann.get(path).text_at("last_day") == "2027-02-03"
  })
}

test "a setting that can't be changed says why" with scenarios {
  with_server(() => {
    ann = sign_up("ann")
    path = car_study(ann, half_full(), quiet_hour)
    for (change, code) in [
      (`{"phases":1}`, "fixed_setting"),
      (`{"first_day":"2026-12-04"}`, "readings_left_out"),
    ] {
      reply = ann.patch(path, change)
      expect reply.status() == 409 and reply.text_at("error") == code
    }
  })
}

test "of a reading and a change of days that would leave it out, only the first is saved"
    with scenarios {
  with_server(() => {
    ann = sign_up("ann")
    path = new_study(ann)
    calls = [
      ann.new_request("POST", "{path}/readings", batch("2027-02-04T12:00:00Z", ["1,1,1"])),
      ann.new_request("PATCH", path, `{"last_day":"2027-02-03"}`),
    ]

    statuses = simulate(only: [], () => tasks.map_index(2, index => calls[index].send().status()))
    expect statuses is [204, 409] | [400, 200]
  })
}

test "a car, a charger and a setting that are saved at once are all kept" with scenarios {
  with_server(() => {
    ann = sign_up("ann")
    path = new_study(ann)
    calls = [
      ann.new_request("PUT", "{path}/car", json.encode(hatchback())),
      ann.new_request("POST", "{path}/chargers", json.encode(wallbox())),
      ann.new_request("PATCH", path, `{"volts":240}`),
    ]

    statuses = simulate(only: [], () => tasks.map_index(3, index => calls[index].send().status()))
    expect statuses == [200, 201, 200]
    expect ann.get("{path}/car").body == json.encode(hatchback())
    expect ann.get("{path}/chargers").int_at("chargers.size") == 1
    expect ann.get(path).int_at("volts") == 240
  })
}

test "a study can be deleted once, and others keep their readings" with scenarios {
  with_server(() => {
    ann = sign_up("ann")
    (doomed, kept) = (new_study(ann), new_study(ann))
    for path in [doomed[..], kept[..]] {
      _ = ann.post("{path}/readings", batch("2027-02-01T00:00:00Z", ["1,1,1"]))
    }

    statuses = simulate(only: [], () => tasks.map_index(2, _ => ann.delete(doomed).status()))
    expect statuses.sorted() == [204, 404] and ann.get(doomed).status() == 404
    expect ann.get(kept).text_at("last_reading") == "2027-02-01T00:00:00+00:00"
  })
}

test "a deleted study's readings are purged, even if the power fails meanwhile" with scenarios {
  with_server(() => {
    ann = sign_up("ann")
    path = new_study(ann, study.Settings { ..home(), interval_seconds: 1 })
    one_per_block = batch("2027-02-01T00:00:00Z", List.filled(250, "1,1,1"[..]))
    expect ann.post("{path}/readings", one_per_block).status() == 204

    since = checkpoint()
    expect ann.delete(path).status() == 204
    power_loss()
    expect finished_purges(since) == 0
    start([])
    expect ann.get(path).status() == 404
    wait(1m)
    expect finished_purges(since) == 1
  })
}

test "readings that race a deletion aren't left behind" with scenarios {
  with_server(() => {
    ann = sign_up("ann")
    path = new_study(ann)
    logger = key_for(ann, path, "logger")
    calls = [
      logger.new_request("POST", "{path}/readings", batch("2027-02-01T00:00:00Z", ["1,1,1"])),
      ann.new_request("DELETE", path, ""),
    ]

    since = checkpoint()
    statuses = simulate(only: [], () => tasks.map_index(2, index => calls[index].send().status()))

    // The logger is in time, or its key has ended, or the study goes just after the key is checked.
    expect statuses is [204 | 401 | 404, 204]
    wait(1m)
    expect finished_purges(since) == 1
  })
}
