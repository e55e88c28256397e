// The tests that try every route, for who may use it and what it gives away. The scenes about each
// subject are in scenes/.
import json
import server/access_test { Customer }
import server/request_search
import server/scenarios { TestClient, anonymous, as_user }
import server/two_worlds
import ./charger { ChargerFields }
import ./samples { home, wallbox }
import ./study
import ./scenes/helpers { batch, key_for, logged_study, new_charger, new_study, set_car, sign_up }

pub fn with_server(scenario: fn()) { scenarios.run(main, scenario) }

fn log_in(name: Str) -> TestClient {
  as_user(name)
    .with_login(anonymous().post("/login", "name={name}&password={name}+password", :form))
}

// The next three tests find each route by themselves, starting from this installer.
fn set_up_customer(name: Str) -> Customer {
  (owner, spare) = (sign_up(name), log_in(name))
  path = new_study(owner, study.Settings { ..home(), name: "{name}'s client" })
  _ = owner.post("{path}/readings", batch("2027-02-01T23:00:00Z", ["1,2,3", "4,5,6"]))
  _ = new_charger(owner, path, ChargerFields { ..wallbox(), name: "{name}'s charger" })
  set_car(owner, path)
  _ = owner.get("{path}/nights/2027-02-01")
  (logger, homeowner) = (key_for(owner, path, "logger"), key_for(owner, path, "homeowner"))
  _ = logger.post("{path}/readings", batch("2027-02-01T23:30:00Z", ["7,8,9"]))
  Customer {
    people: [owner, logger, homeowner],
    refused: [
      (logger, "/* except /studies/:id/readings /healthz /join /login"),
      (homeowner, "/* except /studies/:id/summary /healthz /join /login"),
    ],
    leavers: [(spare, spare.new_request("POST", "/logout", ""))],
  }
}

test "each route keeps installers apart" with scenarios {
  set_time_limit(5m)
  access_test.run(with_server, set_up_customer)
}

test "no sequence of requests breaks a rule" (seed: request_search.Seed) with scenarios {
  request_search.run(with_server, seed, set_up_customer)
}

test "nobody else can tell that Ann has another study" with scenarios {
  two_worlds.run(with_server, worlds => {
    (ann, bo) = (set_up_customer("ann").people[0], set_up_customer("bo").people[0])
    _ = worlds.secretly(
      owner: ann,
      outsiders: [bo, anonymous()],
      () => ann.post("/studies", json.encode(home())),
    )
  })
}

// When a house draws power says when someone is in. The summary only covers the nights.
test "only its installer can tell what a house drew by day" with scenarios {
  set_time_limit(5m)
  two_worlds.run(with_server, worlds => {
    (ann, bo) = (sign_up("ann"), set_up_customer("bo").people[0])
    path = logged_study(ann)
    _ = new_charger(ann, path)
    (logger, homeowner) = (key_for(ann, path, "logger"), key_for(ann, path, "homeowner"))
    _ = worlds.secretly_either(
      owner: ann,
      outsiders: [bo, logger, homeowner, anonymous()],
      () => ann.post("{path}/readings", batch("2027-02-04T12:00:00Z", ["40,40,40", "1,1,1"])),
      () => ann.post("{path}/readings", batch("2027-02-04T12:00:00Z", ["0,0,null"])),
    )

    // Nor is a logger told whether its own reading was the higher one.
    _ = logger.post("{path}/readings", batch("2027-02-04T12:00:00Z", ["20,20,20"]))
  })
}
