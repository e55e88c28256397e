import ./charger { ChargerFields, Delay }
import ./samples { on_phase_one, wallbox }

// Replays minutes under a limit of 40 A, where 39 A leaves no room, and -1 is a missing reading.
fn with_delay(seconds: Delay, house: [Int]) -> List<Int> {
  charger = ChargerFields { ..wallbox(), restart_delay_seconds: seconds }
  cautious_draws(charger, 40, 60, on_phase_one(house)).map(amps => amps.to_int(:down))
}

test "with a delay of up to one reading, charging picks up as soon as the readings are back" {
  expect with_delay(each(0, 60), [-1, -1, 0, -1, 10, -1, 39, 0]) == [0, 0, 32, 0, 30, 0, 0, 32]
}

test "the delay runs from a dropout's last missing reading" {
  expect with_delay(each(61, 120), [0, -1, 0, 0]) == [32, 0, 0, 32]
  expect with_delay(120, [0, -1, -1, -1, 0, 0]) == [32, 0, 0, 0, 0, 32]
  expect with_delay(120, [-1, -1, 0, 0]) == [0, 0, 0, 32]
}

test "a missing reading adds no delay where the charger can't have been running" {
  expect with_delay(180, [-1, 0]) == [0, 32]
  expect with_delay(180, [39, -1, 0]) == [0, 0, 32]
  expect with_delay(180, [0, 39, -1, -1, 0]) == [32, 0, 0, 0, 32]
}

test "a charger that may have run through a dropout may stop at the next lack of room" {
  expect with_delay(180, [0, -1, 0, 39, 0, 0, 0]) == [32, 0, 0, 0, 0, 0, 32]
  expect with_delay(120, [-1, 39, 0, 0]) == [0, 0, 0, 32]
  expect with_delay(120, [0, -1, 39, 39, 0]) == [32, 0, 0, 0, 32]
}

test "a phase with no room shows that the charger was off, even while another isn't logged" {
  charger = ChargerFields { ..wallbox(), phases: [1, 2], restart_delay_seconds: 120 }
  expect cautious_draws(charger, 40, 60, [[0, 0, 0], [39, none, 0], [39, none, 0], [0, 0, none]])
    == [32, 0, 0, 32]
}

test "the worst course is the one with the least energy, and not the fewest intervals" {
  expect with_delay(120, [0, -1, 39, 34, 39, 0, 39, 34]) == [32, 0, 0, 6, 0, 0, 0, 6]
  expect with_delay(120, [0, -1, 39, 34, 39, 29, 39, 34]) == [32, 0, 0, 0, 0, 11, 0, 0]
}

test "a tie goes to the course that the missing reading stopped" {
  expect with_delay(120, [0, -1, 39, 34, 39, 28, 39, 34]) == [32, 0, 0, 6, 0, 0, 0, 6]
}

// Every way to pick one item from each of these lists.
fn combinations(choices: [List<Int>]) -> List<List<Int>> {
  last = choices.last() else return [[]]
  combinations(choices[..choices.size - 1]).flat_map(earlier => last.map(item => earlier + [item]))
}

test "on every short night, a car gets the least that a real charger offers outside the pauses" {
  set_time_limit(120s)
  charger: Charger = ChargerFields {
    ..wallbox(),
    restart_delay_seconds: each(0, 60, 61, 180, 240, 86_400),
  }

  for house in combinations(List.filled(8, [-1, 10, 39])) {
    // A tie goes to the first of these, so to the one that's off where they first differ.
    courses = combinations(house.map(amps => if amps == -1 { [39, 34] } else { [amps] }))
      .map(real => charger.replay(40, 60, on_phase_one(real)))
    hidden_stops = List.filled_by(7, at => at + 1).filter(at => {
      house[at] == -1 and courses.any(draws => draws[at - 1] > 0 and draws[at] == 0)
    })

    is_paused = List.filled_by(8, at => {
      house[at] == -1
        or hidden_stops.any(stop => 0 <= (at - stop) * 60 < charger.restart_delay_seconds)
    })

    offers = courses.map(draws => {
      List.filled_by(8, at => if is_paused[at] { Amps(0) } else { draws[at] })
    })

    expect cautious_draws(charger, 40, 60, on_phase_one(house))
      == offers.min_by(draws => draws.sum(amps => amps.units))
  }
}
