import ./samples { on_phase_one, wallbox }

// Replays minutes under a limit of 40 A.
fn draws(charger: Charger, loads: [Load]) -> List<Int> {
  charger.replay(40, 60, loads).map(amps => amps.to_int(:down))
}

test "the charger takes what is spare, between its minimum and its maximum" {
  loads = on_phase_one([0, 8, 9, 34, 35, 40, 55, 10])
  expect draws(wallbox(), loads) == [32, 32, 31, 6, 0, 0, 0, 30]
  expect draws(ChargerFields { ..wallbox(), min_amps: 32 }, loads) == [32, 32, 0, 0, 0, 0, 0, 0]
  expect draws(wallbox(), []) == []
}

test "a milliamp too much stops the charger" {
  expect draws(wallbox(), [[34.000, 0, 0], [34.001, 0, 0]]) == [6, 0]
}

test "spare current on one phase never offsets another" {
  three_phase = ChargerFields { ..wallbox(), phases: [3, 1, 2] }
  expect draws(three_phase, [[0, 0, 38], [0, 30, 0], [20, 10, 15]]) == [0, 10, 20]
}

test "only the phases that the charger is wired to hold it back" {
  expect draws(ChargerFields { ..wallbox(), phases: [2] }, [[50, 10, none], [0, 39, 0]]) == [30, 0]
}

test "the charger is off while its phase isn't logged, and then waits out its delay" {
  slow = ChargerFields { ..wallbox(), restart_delay_seconds: 120 }
  expect draws(slow, on_phase_one([0, -1, 0, 0])) == [32, 0, 0, 32]
}

test "the restart delay runs from the stop, and is rounded up to whole readings" {
  loads = on_phase_one([0, 39, 0, 39, 0, 0])
  expect delay_of(0, loads) == [32, 0, 32, 0, 32, 32]
  expect delay_of(60, loads) == [32, 0, 32, 0, 32, 32]
  expect delay_of(61, loads) == [32, 0, 0, 0, 32, 32]
  expect delay_of(180, loads) == [32, 0, 0, 0, 32, 32]
  expect delay_of(181, loads) == [32, 0, 0, 0, 0, 32]
}

fn delay_of(seconds: Delay, loads: [Load]) -> List<Int> {
  draws(ChargerFields { ..wallbox(), restart_delay_seconds: seconds }, loads)
}

test "the first start of a night has no delay" {
  expect delay_of(600, on_phase_one([39, 0])) == [0, 32]
}

// Reads a charger in the two steps that its route takes.
fn read_charger(body: Str) -> Charger? { Charger.of(try json.try_decode<ChargerFields>(body)) }

test "a charger with no phase, a repeated phase or an empty range can't be read" {
  good = json.encode(wallbox())
  expect read_charger(good) == wallbox()
  for bad in [
    good.replace("[1]", "[]"),
    good.replace("[1]", "[2,2]"),
    good.replace("6.000", "33"),
  ] {
    expect read_charger(bad) is none
  }
}
