import ./charger { ChargerFields }
import ./samples { home, on_phase_one, wallbox }
import ./units { Need }

// At home(), a reading is 15 minutes, and the limit is 25 A at 230 V.
pub fn night_with(need_kwh: Need, loads: [Load]) -> Night {
  replay_night(Settings { ..home(), need_kwh }, wallbox(), loads)
}

test "a night is met when it delivers the need, to the watt-hour" {
  hour = on_phase_one([5, 5, 5, 5])
  expect night_with(4.6, hour)
    == Night { outcome: :met, energy_kwh: 4.6, interruptions: 0, missing_readings: 0 }
  expect night_with(4.601, hour).outcome == :short
}

test "energy is never rounded up to the need" {
  // 19.999 A for 15 minutes is 1.1499425 kWh.
  night = night_with(1.15, [[5.001, 0, 0]])
  expect night.outcome == :short and night.energy_kwh == 1.149
}

test "a three-phase charger delivers on each phase" {
  three_phase = ChargerFields { ..wallbox(), phases: [1, 2, 3], max_amps: 16 }
  expect replay_night(home(), three_phase, on_phase_one([0, 0, 0, 0])).energy_kwh == 11.04
}

test "a gap is never a success, wherever it is and whichever phase it's on" {
  var loads = on_phase_one([0, 0, 0, 0])
  loads[each(0..4)][each(0..3)] = none
  night = night_with(0.001, loads)
  expect night.outcome == :gap and night.missing_readings == 1 and night.interruptions == 0
}

test "phases that the supply doesn't have aren't gaps" {
  single_phase = Settings { ..home(), phases: 1, need_kwh: 1 }
  expect replay_night(single_phase, wallbox(), [[0, none, none]]).outcome == :met
}

test "a night with no time in it is short" { expect night_with(0.001, []).outcome == :short }

test "each stop is one interruption, but a late start and leaving are not" {
  expect night_with(1, on_phase_one([20, 0, 20, 20, 19, 0, 25, 0])).interruptions == 2
}
