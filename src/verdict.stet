// A charger's totals, put in words for a homeowner.
import ./totals { Totals }
import ./units { Need }

// A homeowner shouldn't mistake a faulty logger for a weak supply. `need` is none if each night had
// its own, from the car's driving.
pub fn in_words(totals: Totals, need: Need?) -> Text {
  Totals { nights, nights_met, nights_with_gaps, car, .. } = totals
  if nights == 0 { return "No night of the study is over yet." }
  wanted = match need {
    some(kwh) => "your {kwh.text().without_trailing_zeros()} kWh"
    none => "enough for the next day's driving"
  }

  met = "You would have had {wanted} on {nights_met} of {nights.with_noun("night", "nights")}."
  if nights_with_gaps == 0 { return met }
  gaps = "We can't tell about {nights_with_gaps.with_noun("night", "nights")} with gaps in the log."
  if not (car?.is_short_after_gap else false) { return "{met} {gaps}" }
  "{met} {gaps} A gap can also make a later night look short."
}
