import ./night { night_with }
import ./samples { on_phase_one }

test "nights with gaps add nothing to the totals" {
  nights = [[0, 20, 0], [20, 19, 20], [0, 20, -1]].map(amps => night_with(2, on_phase_one(amps)))
  expect add_up(nights, has_car: false) == Totals {
    nights: 3,
    nights_met: 1,
    nights_short: 1,
    nights_with_gaps: 1,
    energy_kwh: 3.22,
    worst_night_kwh: 0.345,
    interruptions: 2,
  }

  expect add_up(nights[2..], has_car: false).worst_night_kwh is none
}
