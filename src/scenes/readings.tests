// Posting readings, and keeping them whatever fails.
import tasks
import server/scenarios { Reply, TestClient, set_disk_fault, wait }
import /src/main { with_server }
import /src/samples { home }
import /src/study
import ./helpers { batch, key_for, new_study, sign_up }

test "readings can come in any order, and a study shows its first and last" with scenarios {
  with_server(() => {
    ann = sign_up("ann")
    path = new_study(ann, study.Settings { ..home(), time_zone: "Europe/Berlin" })
    expect ann.get(path).json_at("last_reading") == "null"
    for at in ["2027-02-02T12:00:00Z", "2027-02-04T23:45:00+01:00", "2027-01-31T23:00:00Z"] {
      expect ann.post("{path}/readings", batch(at, ["1.5,0,null"])).status() == 204
    }

    expect ann.get(path).text_at("first_reading") == "2027-02-01T00:00:00+01:00"
    expect ann.get(path).text_at("last_reading") == "2027-02-04T23:45:00+01:00"
  })
}

test "one bad reading refuses its whole batch" with scenarios {
  with_server(() => {
    ann = sign_up("ann")
    path = new_study(ann, study.Settings { ..home(), last_day: samples.date("2027-03-09") })
    for (first, load, field) in [
      ("2027-02-02T00:00:01Z", "1,1,1", "readings[0].at"),
      ("2027-01-31T23:45:00Z", "1,1,1", "readings[0].at"),
      ("9999-01-01T00:00:00Z", "1,1,1", "readings[0].at"),
      ("2027-03-01T09:00:00Z", "1,1,1", "readings[1].at"),
      ("2027-02-02T00:00:00Z", "1,1", "readings[1].amps"),
      ("2027-02-02T00:00:00Z", "1,1,1,1", "readings[1].amps"),
      ("2027-02-02T00:00:00Z", "1,-1,1", "readings[1].amps[1]"),
      ("2027-02-02T00:00:00Z", "1,1,1.0001", "readings[1].amps[2]"),
    ] {
      reply = ann.post("{path}/readings", batch(first, ["1,1,1", load]))
      expect reply.status() == 400 and reply.text_at("field") == field
    }

    nothing = batch("2027-02-02T00:00:00Z", ["null,null,null"])
    expect ann.post("{path}/readings", nothing).status() == 204
    expect ann.get(path).json_at("last_reading") == "null"
  })
}

test "a logger is told when the disk is full, and can send its readings again" with scenarios {
  with_server(() => {
    ann = sign_up("ann")
    path = new_study(ann)
    (logger, body) = (key_for(ann, path, "logger"), batch("2027-02-01T00:00:00Z", ["1,1,1"]))
    set_disk_fault(:full)
    expect logger.post("{path}/readings", body).status() == 507
    expect ann.get(path).json_at("last_reading") == "null"

    set_disk_fault(:ok)
    wait(1m)
    expect logger.post("{path}/readings", body).status() == 204
    expect ann.get(path).text_at("last_reading") == "2027-02-01T00:00:00+00:00"
  })
}

// Three posts to one block, which each log one phase of a slot, and disagree about the next slot.
fn post_share(logger: TestClient, path: Str, phase: Int) -> Reply {
  own = ["7,null,null", "null,7,null", "null,null,7"][phase]
  logger.post("{path}/readings", batch("2027-02-01T23:00:00Z", [own, "{phase},1,1"]))
}

test "whatever fails, acknowledged readings are kept, and sending them again does no harm"
    with scenarios {
  with_server(() => {
    ann = sign_up("ann")
    path = new_study(ann)
    logger = key_for(ann, path, "logger")
    replies = simulate(() => tasks.map_index(3, phase => post_share(logger, path, phase)))

    saved = ann.get("{path}/nights/2027-02-01")
    for phase, reply in replies {
      if reply.end is :status(204) { expect saved.json_at("house_amps.0.{phase}") == "7.000" }
    }

    retries = tasks.map_index(3, phase => post_share(logger, path, phase))
    expect retries.all(reply => reply.status() == 204)
    merged = ann.get("{path}/nights/2027-02-01")
    expect merged.json_at("house_amps.0") == "[7.000,7.000,7.000]"
    expect merged.json_at("house_amps.1") == "[2.000,1.000,1.000]"
  })
}
