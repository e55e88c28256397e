// How one night would have gone for the household's car, whose battery can fill.
import time { Date }
import ./car { Car, Stay, gain }
import ./charger { Charger, fits, is_waiting }
import ./dropout { cautious_draws, fills_in, follows_worst_course }
import ./missing { has_dropout_before, has_gap, is_gap, lacks_supply_reading }
import ./night {
  Battery, Night, Outcome, count_interruptions, delivered, logged_stops, millijoules,
  millijoules_per_watt_hour,
}
import ./study { Settings }
import ./units { Amps, Current, Energy, Load }

part car_night_proofs

// The car's stay on the night of `evening`. `last_night` is none on a study's first.
pub fn next_stay(car: Car, evening: Date, last_night: Battery?) -> Stay {
  claim result.car == car and result.need_kwh == car.need_for(evening)
  claim if last_night is none { result.arrive_kwh == car.start_kwh }

  // Between nights, the battery loses just what was driven, or all that it had.
  claim if last_night is some(before) {
    before.leave_kwh - result.arrive_kwh == min(before.need_kwh, before.leave_kwh)
  }

  arrive_kwh: Energy = match last_night {
    some(battery) => max(battery.leave_kwh - battery.need_kwh, 0)
    none => car.start_kwh
  }

  Stay { car, arrive_kwh, need_kwh: car.need_for(evening) }
}

// What the car would draw if it never filled. One that can't charge has no draws, and not a night
// of zeros, which would take time to add up.
fn draws_if_never_full(
  settings: Settings,
  charger: Charger,
  car: Car,
  loads: [Load],
) -> List<Amps> {
  claim takes_what_fits(settings, charger, car, loads, result)
  claim match car.limited(charger) {
    some(used) => result.size == loads.size
      and follows_worst_course(used, settings.limit_amps, settings.interval_seconds, loads, result)
    none => result.is_empty()
  }

  limited = car.limited(charger) else return []
  prove every load in loads {
    every amps: Current {
      fits_car(charger, car, settings.limit_amps, load, amps)
        == fits(limited, settings.limit_amps, load, amps)
    }
  }

  cautious_draws(limited, settings.limit_amps, settings.interval_seconds, loads)
}

// How many of the draws it takes to deliver `wanted`, or all of them if they never do.
fn intervals_to_deliver(
  settings: Settings,
  charger: Charger,
  draws: [Amps],
  wanted: Energy,
) -> Size {
  claim result <= draws.size
  claim every at in 0..result {
    millijoules(settings, charger, draws[..at]) < wanted.units * 3_600_000
  }

  claim result == draws.size
    or millijoules(settings, charger, draws[..result]) >= wanted.units * 3_600_000

  per_milliamp = settings.volts * settings.interval_seconds * charger.phases.size
  var milliamps = 0
  for at, amps in draws {
    invariant milliamps == draws[..at].sum(each => each.units)

    if milliamps * per_milliamp >= wanted.units * millijoules_per_watt_hour { return at }
    milliamps += amps.units
  }

  draws.size
}

// What the car draws in each interval, up to the one in which its charging ends for the night.
fn draws_until_full(settings: Settings, charger: Charger, stay: Stay, loads: [Load]) -> List<Amps> {
  spec on_offer = draws_if_never_full(settings, charger, stay.car, loads)
  claim takes_what_fits(settings, charger, stay.car, loads, result)
  claim result.is_prefix_of(on_offer)

  // It goes on until the battery is full, and no longer.
  claim every at in 0..result.size { not fills(settings, charger, stay, result[..at]) }
  claim result.size == on_offer.size or fills(settings, charger, stay, result)

  var draws = draws_if_never_full(settings, charger, stay.car, loads)
  connected = stay.car.connected_to(charger)
  draws.truncate(intervals_to_deliver(settings, connected, draws, stay.energy_to_fill()))
  draws
}

// What the car draws in each interval of the night.
pub fn draws_all_night(
  settings: Settings,
  charger: Charger,
  stay: Stay,
  loads: [Load],
) -> List<Amps> {
  spec charged = draws_until_full(settings, charger, stay, loads)
  claim result.size == loads.size
  claim every at, amps in result {
    amps == if at < charged.size { charged[at] } else { 0 }
  }

  // Whatever the car, no phase is pushed over the limit, and the minimum and the delay are kept.
  claim every at, amps in result {
    amps == 0 or fits_car(charger, stay.car, settings.limit_amps, loads[at], amps)
  }

  claim every at, amps in result {
    if is_waiting(charger, settings.interval_seconds, result, at) { amps == 0 }
  }

  // With no delay, it takes all that fits until it's full, whatever other readings are missing.
  claim if charger.restart_delay_seconds == 0 {
    every at, drawn in result {
      (at >= charged.size and fills(settings, charger, stay, charged)) or every amps: Current {
        if fits_car(charger, stay.car, settings.limit_amps, loads[at], amps) { amps <= drawn }
      }
    }
  }

  var draws = draws_until_full(settings, charger, stay, loads)
  draws.grow_to(loads.size, 0)
  draws
}

pub fn replay_stay(settings: Settings, charger: Charger, stay: Stay, loads: [Load]) -> Night {
  spec charged = draws_until_full(settings, charger, stay, loads)
  claim (result.outcome is :gap) == has_gap(settings.phases, loads)
  claim (result.outcome is :met)
    == (not has_gap(settings.phases, loads)
      and result.battery is some(battery)
      and battery.leave_kwh >= stay.need_kwh)

  // The battery stays within its size, and gains just its share of the energy that's shown.
  claim result.battery is some(battery)
    and battery.arrive_kwh == stay.arrive_kwh
    and battery.need_kwh == stay.need_kwh
    and 0 <= battery.arrive_kwh <= battery.leave_kwh <= stay.car.battery_kwh
    and battery.leave_kwh.units
      == battery.arrive_kwh.units + gain(stay.car, result.energy_kwh.units)

  // The figures that installers compare are those of the replay.
  claim if fills(settings, charger, stay, charged) {
    result.energy_kwh == stay.energy_to_fill() and result.battery?.full_after == charged.size
  } else {
    result.energy_kwh.units == watt_hours(settings, charger, stay.car, charged)
      and result.battery?.full_after is none
  }

  claim result.interruptions
    == logged_stops(stay.car.connected_to(charger), loads, charged, charged.size)
  claim result.missing_readings == loads.count(load => is_gap(settings.phases, load))

  Stay { car, arrive_kwh, need_kwh } = stay
  connected = car.connected_to(charger)
  draws = draws_until_full(settings, charger, stay, loads)
  energy_kwh = min(delivered(settings, connected, draws), stay.energy_to_fill())
  leave_kwh = stay.charge_after(energy_kwh)
  full_after: Size? = if leave_kwh == car.battery_kwh { draws.size } else { none }
  missing_readings = loads.count(load => lacks_supply_reading(settings.phases, load))
  Night {
    outcome: Outcome.judge(missing_readings, leave_kwh, need_kwh),
    energy_kwh,
    interruptions: count_interruptions(connected, loads[..draws.size], draws),
    missing_readings,
    battery: Battery { arrive_kwh, leave_kwh, need_kwh, full_after },
  }
}
