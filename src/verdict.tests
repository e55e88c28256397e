import ./night { Battery, Night, Outcome, night_with }
import ./totals { add_up }

test "totals are put in a homeowner's words" {
  expect in_words(add_up([], has_car: false), 20) == "No night of the study is over yet."
  expect in_words(add_up([night_with(20, [])], has_car: false), 20)
    == "You would have had your 20 kWh on 0 of 1 night."
}

test "in any order of nights, the doubt is voiced just when a car's short night follows a gap" {
  outcomes = List.filled_by(each(1..=5), _ => each(Outcome.all))
  battery = each(none, some(Battery { arrive_kwh: 0, leave_kwh: 0, need_kwh: 0, full_after: none }))
  nights = outcomes.map(outcome => {
    Night { outcome, energy_kwh: 0, interruptions: 0, missing_readings: 0, battery }
  })

  first_gap = outcomes.find(:gap) else outcomes.size
  is_in_doubt = battery is not none and outcomes[first_gap..].has(:short)
  verdict = in_words(add_up(nights, has_car: battery is not none), each(none, some(Need(20))))
  expect verdict.ends_with(". A gap can also make a later night look short.") == is_in_doubt
  expect verdict.count("look short") == if is_in_doubt { 1 } else { 0 }
}
