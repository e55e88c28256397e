import ./car { CarFields, Charge }
import ./charger { ChargerFields }
import ./samples { hatchback, home, on_phase_one, wallbox }

fn arriving_with(arrive_kwh: Charge, car: Car = hatchback()) -> Stay {
  Stay { car, arrive_kwh, need_kwh: 20 }
}

// At home(), the hatchback takes 16 A from the wallbox, which is 0.92 kWh in each interval.
fn night_of(stay: Stay, loads: [Load]) -> Night { replay_stay(home(), wallbox(), stay, loads) }

test "charging ends in the interval that fills the battery, to the watt-hour" {
  quiet = on_phase_one([0, 0, 0])
  cases: List<(Charge, List<Amps>, Size?)> = [
    (40, [0, 0, 0], 0),
    (39.999, [16, 0, 0], 1),
    (39.08, [16, 0, 0], 1),
    (39.079, [16, 16, 0], 2),
    (37.24, [16, 16, 16], 3),
    (37.239, [16, 16, 16], none),
  ]

  for (arrive_kwh, amps, full_after) in cases {
    stay = arriving_with(arrive_kwh)
    expect draws_all_night(home(), wallbox(), stay, quiet) == amps
    expect night_of(stay, quiet).battery?.full_after == full_after
    expect night_of(stay, quiet).energy_kwh == min(40 - arrive_kwh, 2.76)
  }
}

test "the battery's gain is rounded down once, and filling takes the fewest watt-hours" {
  lossy = CarFields { ..hatchback(), efficiency_percent: 89 }
  quiet = on_phase_one([0, 0, 0])

  // Each interval adds 818.8 Wh.
  expect night_of(arriving_with(0, lossy), quiet).battery?.leave_kwh == 2.456
  expect night_of(arriving_with(39, lossy), quiet).energy_kwh == 1.124
  expect night_of(arriving_with(39.11, lossy), quiet).energy_kwh == 1
}

test "only a stop before the battery is full is an interruption" {
  loads = on_phase_one([0, 24, 0, 24, 0, 24])
  expect night_of(arriving_with(0), loads).interruptions == 3
  expect night_of(arriving_with(39), loads).interruptions == 1
  expect night_of(arriving_with(40), loads).interruptions == 0
}

test "a missing reading pauses the charging, and only a later stop is an interruption" {
  loads = on_phase_one([0, -1, 0, 24])
  expect draws_all_night(home(), wallbox(), arriving_with(30), loads) == [16, 0, 16, 0]
  night = night_of(arriving_with(30), loads)
  expect night.outcome == :gap and night.interruptions == 1 and night.battery?.leave_kwh == 31.84
  expect night_of(arriving_with(40), loads).outcome == :gap
  expect night_of(arriving_with(30), on_phase_one([0, -1, 24, 0])).interruptions == 0
}

test "a missing reading on another phase makes a gap, but hides neither room nor a stop" {
  var loads = on_phase_one([0, 24, 0, 24])
  loads[each(0..4)][each(1, 2)] = none
  expect draws_all_night(home(), wallbox(), arriving_with(30), loads) == [16, 0, 16, 0]
  night = night_of(arriving_with(30), loads)
  expect night.outcome == :gap and night.interruptions == 2
  expect night_of(arriving_with(40), loads).outcome == :gap
}

test "a car uses the phases that its charger lists first, and needs room only on them" {
  charger = ChargerFields { ..wallbox(), phases: [3, 1, 2] }
  stay = arriving_with(0, CarFields { ..hatchback(), phases: 2 })
  loads: List<Load> = [[0, 30, 0], [15, 0, 0], [0, 0, 20]]
  expect draws_all_night(home(), charger, stay, loads) == [16, 10, 0]
  expect replay_stay(home(), charger, stay, loads).energy_kwh == 2.99
}

test "the lower maximum applies, and nothing runs below the charger's minimum" {
  cases: List<(Amps, Amps)> = [(5.999, 0), (6, 6), (11, 10)]
  for (max_amps, drawn) in cases {
    stay = arriving_with(0, CarFields { ..hatchback(), max_amps })
    expect draws_all_night(home(), ChargerFields { ..wallbox(), max_amps: 10 }, stay, [[0, 0, 0]])
      == [drawn]
  }
}

test "a night is met by what the car leaves with, even if there's no time in it" {
  expect night_of(arriving_with(20), []).outcome == :met
  expect night_of(arriving_with(19.999), []).outcome == :short
}
