// What a study's nights add up to, for one charger.
import ./night { Night }
import ./units { Energy }

// The energy and the interruptions are those of the nights without gaps. Those are the same nights
// for every charger, so the totals can be compared.
pub data Totals {
  nights: Int,
  nights_met: Int,
  nights_short: Int,
  nights_with_gaps: Int,
  energy_kwh: Energy,
  worst_night_kwh: Energy?,
  interruptions: Int,
  car: CarTotals? = none,  // if the study has a car
}

pub data CarTotals { nights_full: Int, shortfall_kwh: Energy, is_short_after_gap: Bool }

fn shortfall(night: Night) -> Energy {
  if night.outcome is :short and night.battery is some(battery) {
    battery.need_kwh - battery.leave_kwh
  } else {
    0
  }
}

// Whether the night's energy is all that the charger could give, with neither a gap nor a full
// battery to cut it short.
spec fn tests_the_charger(night: Night) -> Bool {
  night.outcome is not :gap
    and not (night.battery is some(battery) and battery.full_after is not none)
}

// A battery carries whatever a gap hid into every later night.
fn is_short_after_gap(nights: [Night]) -> Bool {
  first_gap = nights.find_where(night => night.outcome is :gap) else return false
  nights[first_gap..].any(night => night.outcome is :short and night.battery is not none)
}

fn add_up_car(nights: [Night]) -> CarTotals {
  claim result.nights_full == nights.count(night => {
    night.outcome is not :gap and night.battery is some(battery) and battery.full_after is not none
  })

  claim result.shortfall_kwh.units == nights.sum(night => match (night.outcome, night.battery) {
    (:short, some(battery)) => battery.need_kwh.units - battery.leave_kwh.units
    else => 0
  })

  claim result.is_short_after_gap == any at, night in nights {
    night.outcome is :short
      and night.battery is not none
      and any earlier in 0..at { nights[earlier].outcome is :gap }
  }

  logged = nights.filter(night => night.outcome is not :gap)
  CarTotals {
    nights_full: logged.count(night => night.battery?.full_after is not none),
    shortfall_kwh: nights.sum(night => shortfall(night)),
    is_short_after_gap: is_short_after_gap(nights),
  }
}

// The nights can't say whether there's a car, since none may be over yet.
pub fn add_up(nights: [Night], has_car: Bool) -> Totals {
  claim result.nights == nights.size
  claim result.nights_met == nights.count(night => night.outcome is :met)
  claim result.nights_short == nights.count(night => night.outcome is :short)
  claim result.nights_with_gaps == nights.count(night => night.outcome is :gap)
  claim result.nights_met + result.nights_short + result.nights_with_gaps == nights.size

  // A night with a gap adds nothing, and every other night adds all that it has.
  claim result.energy_kwh.units
    == nights.sum(night => if night.outcome is :gap { 0 } else { night.energy_kwh.units })
  claim result.interruptions
    == nights.sum(night => if night.outcome is :gap { 0 } else { night.interruptions })

  // The worst night is one that tested the charger, and no such night was worse.
  claim if result.worst_night_kwh is some(worst) {
    any night in nights { tests_the_charger(night) and night.energy_kwh == worst }
  }

  claim every night in nights {
    if tests_the_charger(night) {
      result.worst_night_kwh is some(worst) and worst <= night.energy_kwh
    }
  }

  claim result.car == if has_car { some(add_up_car(nights)) } else { none }

  logged = nights.filter(night => night.outcome is not :gap)
  not_full = logged.filter(night => night.battery?.full_after is none)
  Totals {
    nights: nights.size,
    nights_met: nights.count(night => night.outcome is :met),
    nights_short: nights.count(night => night.outcome is :short),
    nights_with_gaps: nights.count(night => night.outcome is :gap),
    energy_kwh: logged.sum(night => night.energy_kwh),
    worst_night_kwh: not_full.map(night => night.energy_kwh).min(),
    interruptions: logged.sum(night => night.interruptions),
    car: if has_car { add_up_car(nights) } else { none },
  }
}
