// How one night would have gone for the household's car, whose battery can fill.
import time { Date }
import ./car { Car, Stay, gain }
import ./charger { Charger, fits, is_waiting }
import ./night {
  Battery, Night, Outcome, count_interruptions, delivered, is_logged, logged_stops, millijoules,
  millijoules_per_watt_hour,
}
import ./study { Settings }
import ./units { Amps, Energy, Load }

// The car's stay on the night of `evening`. `last_night` is none on a study's first.
pub fn next_stay(car: Car, evening: Date, last_night: Battery?) -> Stay {
  arrive_kwh: Energy = match last_night {
    some(battery) => max(battery.leave_kwh - battery.need_kwh, 0)
    none => car.start_kwh
  }

  Stay { car, arrive_kwh, need_kwh: car.need_for(evening) }
}

// What the car would draw if it never filled. It ends at the first missing reading, since the
// delays after that can't be known, and a guess could leave the battery fuller than it would have
// been.
fn offered(settings: Settings, charger: Charger, car: Car, loads: [Load]) -> List<Amps> {
  if car.max_amps < charger.min_amps { return [] }
  limited = Charger { ..car.connected_to(charger), max_amps: min(charger.max_amps, car.max_amps) }
  end = loads.find_where(load => not is_logged(load, settings.phases)) else loads.size
  limited.replay(settings.limit_amps, settings.interval_seconds, loads[..end])
}

// How many of the draws it takes to deliver `wanted`, or all of them if they never do.
fn intervals_to_deliver(
  settings: Settings,
  charger: Charger,
  draws: [Amps],
  wanted: Energy,
) -> Size {
  per_milliamp = settings.volts * settings.interval_seconds * charger.phases.size
  var milliamps = 0
  for at, amps in draws {
    if milliamps * per_milliamp >= wanted.units * millijoules_per_watt_hour { return at }
    milliamps += amps.units
  }

  draws.size
}

// What the car draws in each interval, up to the one in which its charging ends for the night.
fn charging(settings: Settings, charger: Charger, stay: Stay, loads: [Load]) -> List<Amps> {
  var draws = offered(settings, charger, stay.car, loads)
  connected = stay.car.connected_to(charger)
  draws.truncate(intervals_to_deliver(settings, connected, draws, stay.energy_to_fill()))
  draws
}

// What the car draws in each interval of the night.
pub fn car_draws(settings: Settings, charger: Charger, stay: Stay, loads: [Load]) -> List<Amps> {
  var draws = charging(settings, charger, stay, loads)
  draws.grow_to(loads.size, 0)
  draws
}

pub fn replay_stay(settings: Settings, charger: Charger, stay: Stay, loads: [Load]) -> Night {
  Stay { car, arrive_kwh, need_kwh } = stay
  connected = car.connected_to(charger)
  draws = charging(settings, charger, stay, loads)
  energy_kwh = min(delivered(settings, connected, draws), stay.energy_to_fill())
  leave_kwh = stay.charge_after(energy_kwh)
  full_after: Size? = if leave_kwh == car.battery_kwh { draws.size } else { none }
  missing_readings = loads.count(load => not is_logged(load, settings.phases))
  Night {
    outcome: Outcome.judge(missing_readings, leave_kwh, need_kwh),
    energy_kwh,
    interruptions: count_interruptions(connected, loads[..draws.size], draws),
    missing_readings,
    battery: Battery { arrive_kwh, leave_kwh, need_kwh, full_after },
  }
}
