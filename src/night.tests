import ./samples { home, on_phase_one, wallbox }
import ./units { Need }

// At home(), a reading is 15 minutes, and the limit is 25 A at 230 V.
fn night_with(need_kwh: Need, loads: [Load]) -> Night {
  replay_night(Settings { ..home(), need_kwh }, wallbox(), loads)
}

test "a night is met when it delivers the need, to the watt-hour" {
  hour = on_phase_one([5, 5, 5, 5])
  expect night_with(4.6, hour)
    == Night { outcome: :met, energy_kwh: 4.6, interruptions: 0, missing_readings: 0 }
  expect night_with(4.601, hour).outcome == :short
}

test "energy is never rounded up to the need" {
  // 19.999 A for 15 minutes is 1.1499425 kWh.
  night = night_with(1.15, [[5.001, 0, 0]])
  expect night.outcome == :short and night.energy_kwh == 1.149
}

test "a three-phase charger delivers on each phase" {
  three_phase = Charger { ..wallbox(), phases: [1, 2, 3], max_amps: 16 }
  expect replay_night(home(), three_phase, on_phase_one([0, 0, 0, 0])).energy_kwh == 11.04
}

test "a gap is never a success, wherever it is and whichever phase it's on" {
  var loads = on_phase_one([0, 0, 0, 0])
  loads[each(0..4)][each(0..3)] = none
  night = night_with(0.001, loads)
  expect night.outcome == :gap and night.missing_readings == 1 and night.interruptions == 0
}

test "phases that the supply doesn't have aren't gaps" {
  single_phase = Settings { ..home(), phases: 1, need_kwh: 1 }
  expect replay_night(single_phase, wallbox(), [[0, none, none]]).outcome == :met
}

test "a night with no time in it is short" { expect night_with(0.001, []).outcome == :short }

test "each stop is one interruption, but a late start and leaving are not" {
  expect night_with(1, on_phase_one([20, 0, 20, 20, 19, 0, 25, 0])).interruptions == 2
}

test "nights with gaps add nothing to the totals" {
  nights = [[0, 20, 0], [20, 19, 20], [0, 20, -1]].map(amps => night_with(2, on_phase_one(amps)))
  expect add_up(nights) == Totals {
    nights: 3,
    nights_met: 1,
    nights_short: 1,
    nights_with_gaps: 1,
    energy_kwh: 3.22,
    worst_night_kwh: 0.345,
    interruptions: 2,
  }

  expect add_up(nights[2..]).worst_night_kwh is none
}

test "totals are put in a homeowner's words" {
  expect add_up([]).in_words(20) == "No night of the study is over yet."
  expect add_up([night_with(20, [])]).in_words(20)
    == "You would have had your 20 kWh on 0 of 1 night."
}

test "in any order of nights, the doubt is voiced just when a car's short night follows a gap" {
  outcomes = List.filled_by(each(1..=5), _ => each(Outcome.all))
  battery = each(none, some(Battery { arrive_kwh: 0, leave_kwh: 0, need_kwh: 0, full_after: none }))
  nights = outcomes.map(outcome => {
    Night { outcome, energy_kwh: 0, interruptions: 0, missing_readings: 0, battery }
  })

  first_gap = outcomes.find(:gap) else outcomes.size
  is_in_doubt = battery is not none and outcomes[first_gap..].has(:short)
  verdict = add_up(nights).in_words(each(none, some(Need(20))))
  expect verdict.ends_with(". A gap can also make a later night look short.") == is_in_doubt
  expect verdict.count("look short") == if is_in_doubt { 1 } else { 0 }
}
