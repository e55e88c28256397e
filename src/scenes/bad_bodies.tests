// A 400 names the field that's wrong, on every route that takes a study's data.
import json
import server/scenarios
import /src/main { with_server }
import /src/samples { hatchback, home, wallbox }
import ./helpers { batch, car_study, half_full, new_study, quiet_hour, sign_up }

// Many of these suit some field by itself, but not beside the others.
const odd_values: [Str] = [
  "null",
  "-1",
  "0",
  "0.001",
  "1",
  "3",
  "7",
  "1000",
  "1001",
  "[]",
  "[1,1]",
  "[3]",
  `""`,
  `"01:00"`,
  `"23:00:01"`,
  `"2000-01-01"`,
  `"2999-12-31"`,
]

test "whichever field of a body is wrong, the 400 names one of its fields" with scenarios {
  (method, route, good) = each(
    ("POST"[..], "/studies"[..], json.encode(home())),
    ("PATCH"[..], "/studies/:id"[..], json.encode(home())),
    ("POST"[..], "/studies/:id/chargers"[..], json.encode(wallbox())),
    ("PUT"[..], "/studies/:id/car"[..], json.encode(hatchback())),
    ("POST"[..], "/studies/:id/readings"[..], batch("2027-02-01T00:00:00Z", ["1,1,1"])),
  )

  fields = json.decode<Map<Text, json.Tree>>(good)
  with_server(() => {
    ann = sign_up("ann")
    for name, _ in fields {
      path = route.replace("/studies/:id", new_study(ann))
      for value in odd_values {
        var changed = copy fields
        changed[name] = json.decode<json.Tree>(value)
        reply = ann.call(method, path, json.encode(changed))
        expect reply.status() < 500
        if reply.status() == 400 { expect fields.has(reply.text_at("field").cut('[').0) }
      }
    }
  })
}

test "a charger's range is checked before its study is looked up, and a car's charge after"
    with scenarios {
  with_server(() => {
    (ann, bo) = (sign_up("ann"), sign_up("bo"))
    charger = json.encode(wallbox()).replace("6.000", "17").replace("32.000", "16")
    car = json.encode(half_full()).replace("20.000", "41")
    for path in [car_study(ann, half_full(), quiet_hour), "/studies/nothing"] {
      refused = bo.post("{path}/chargers", charger)
      expect refused.status() == 400 and refused.text_at("field") == "min_amps"
      expect bo.put("{path}/car", car).status() == 404
    }
  })
}
