// What a logger's key and a homeowner's may do, and when keys and accounts end.
import json
import server/scenarios { TestClient, checkpoint, day, power_loss, start, wait }
import /src/car { CarFields }
import /src/main { with_server }
import /src/samples { hatchback }
import /src/study
import ./helpers { batch, finished_purges, key_for, new_study, set_car, sign_up }

test "a logger's key only adds readings, and only to its own study" with scenarios {
  with_server(() => {
    ann = sign_up("ann")
    (path, other) = (new_study(ann), new_study(ann))
    logger = key_for(ann, path, "logger")
    body = batch("2027-02-01T23:00:00Z", ["1,2,3"])
    expect logger.post("{path}/readings", body).status() == 204
    expect ann.get(path).text_at("last_reading") == "2027-02-01T23:00:00+00:00"

    expect logger.post("{other}/readings", body).status() == 404
    expect key_for(ann, path, "homeowner").post("{path}/readings", body).status() == 404
    expect logger.get("{path}/peaks").status() == 401 and logger.delete(path).status() == 401
    expect logger.post("{path}/keys/logger", "").status() == 401
  })
}

test "only a study's installer can use its car's routes" with scenarios {
  with_server(() => {
    ann = sign_up("ann")
    path = new_study(ann)
    set_car(ann, path)
    for (client, status) in [
      (sign_up("bo"), 404),
      (key_for(ann, path, "logger"), 401),
      (key_for(ann, path, "homeowner"), 401),
    ] {
      expect client.get("{path}/chargers").status() == status
      expect client.get("{path}/car").status() == status
      expect client.put("{path}/car", json.encode(CarFields { ..hatchback(), phases: 1 })).status()
        == status
      expect client.delete("{path}/car").status() == status
    }

    expect ann.get("{path}/car").body == json.encode(hatchback())
  })
}

// Calls the one route that `holder`'s key is for, and returns the status.
fn use_key(client: TestClient, path: Str, holder: study.Holder) -> Int {
  match holder {
    :logger => client.post("{path}/readings", batch("2027-02-01T23:00:00Z", ["1,2,3"])).status()
    :homeowner => client.get("{path}/summary").status()
  }
}

table status_with_good_key(holder: study.Holder) -> Int {
  :logger    => 204
  :homeowner => 200
}

type Ending = replaced | revoked | study_deleted | account_deleted

test "a key ends when it's replaced or revoked, or with its study or its installer" with scenarios {
  (ending, ended_holder) = (each(Ending.all), each(study.Holder.all))
  with_server(() => {
    ann = sign_up("ann")
    ended_path = new_study(ann)
    var keys = List<(TestClient, Text, study.Holder)>()
    for path in [copy ended_path, new_study(ann)] {
      for holder in study.Holder.all { keys.push((key_for(ann, path, holder.name), path, holder)) }
    }

    for (client, path, holder) in keys {
      expect use_key(client, path, holder) == status_with_good_key(holder)
    }

    match ending {
      :replaced => {
        successor = key_for(ann, ended_path, ended_holder.name)
        expect use_key(successor, ended_path, ended_holder) == status_with_good_key(ended_holder)
      }
      :revoked => {
        expect ann.delete("{ended_path}/keys/{ended_holder.name}").status() == 204
      }
      :study_deleted => { expect ann.delete(ended_path).status() == 204 }
      :account_deleted => {
        expect ann.delete("/me").status() == 204
        wait(1m)  // The account's studies are deleted in the background.
      }
    }

    // No other key ends, and a power failure doesn't bring one back.
    for _ in 0..2 {
      for (client, path, holder) in keys {
        has_ended = match ending {
          :replaced | :revoked => path == ended_path and holder == ended_holder
          :study_deleted => path == ended_path
          :account_deleted => true
        }

        expect use_key(client, path, holder)
          == if has_ended { 401 } else { status_with_good_key(holder) }
      }

      power_loss()
      start([])
    }
  })
}

test "no key works while a deleted account's studies are waiting to be removed" with scenarios {
  holder = each(study.Holder.all)
  with_server(() => {
    ann = sign_up("ann")
    for _ in 0..20 { _ = new_study(ann) }
    removed_last = new_study(ann)
    client = key_for(ann, removed_last, holder.name)
    expect ann.delete("/me").status() == 204
    expect use_key(client, removed_last, holder) == 404
  })
}

test "an old session needs the password to delete the account, and other installers stay"
    with scenarios {
  with_server(() => {
    (ann, bo) = (sign_up("ann"), sign_up("bo"))
    for installer in [ann, bo] {
      _ = installer.post("{new_study(installer)}/readings", batch("2027-02-01T23:00:00Z", [
        "1,2,3",
      ]))
    }

    wait(day)
    since = checkpoint()
    expect ann.delete("/me").status() == 403
    expect ann.call("DELETE", "/me", `{"password":"ann password"}`).status() == 204
    wait(1m)
    expect ann.get("/studies").status() == 401 and bo.get("/studies").int_at("studies.size") == 1
    expect finished_purges(since) == 1
  })
}
