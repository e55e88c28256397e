// The terms that car_night.stet's claims use, and why posting a reading never lowers the charge.
part of car_night

// Whether the car may charge at `amps`. Each phase that it uses has to have the room by itself.
pub spec fn fits_car(charger: Charger, car: Car, limit: Amps, load: Load, amps: Current) -> Bool {
  charger.min_amps <= amps <= charger.max_amps
    and amps <= car.max_amps
    and every place, phase in charger.phases {
      place >= car.phases or (load[phase - 1] is some(house) and house + amps <= limit)
    }
}

// Whether a dropout is allowed to hold the car back in interval `at`. There has been one that
// night, and the car has lacked a reading or room less than a restart delay ago.
//
// `follows_worst_course` says exactly what's drawn, but through `Possible`, and would stay true if
// that kept the car off all night. This bounds the harm without it: a dropout costs nothing before
// it, nor after a whole delay with readings and room, nor beyond itself if there's no delay.
spec fn may_be_held_back(
  settings: Settings,
  charger: Charger,
  car: Car,
  loads: [Load],
  at: Int,
) -> Bool {
  has_dropout_before(car.connected_to(charger), loads, at) and any earlier, load in loads {
    earlier < at
      and (at - earlier) * settings.interval_seconds < charger.restart_delay_seconds
      and not fits_car(charger, car, settings.limit_amps, load, charger.min_amps)
  }
}

// Whether the charger is off until each restart delay is over, and otherwise draws all that fits,
// unless a dropout keeps it off.
spec fn takes_what_fits(
  settings: Settings,
  charger: Charger,
  car: Car,
  loads: [Load],
  draws: [Amps],
) -> Bool {
  draws.size <= loads.size and every at, drawn in draws {
    (drawn == 0 or fits_car(charger, car, settings.limit_amps, loads[at], drawn))
      and if is_waiting(charger, settings.interval_seconds, draws, at) {
        drawn == 0
      } else {
        (drawn == 0 and may_be_held_back(settings, charger, car, loads, at))
          or every amps: Current {
            if fits_car(charger, car, settings.limit_amps, loads[at], amps) { amps <= drawn }
          }
      }
  }
}

// The whole watt-hours that these draws deliver, on the phases that the car uses.
spec fn watt_hours(settings: Settings, charger: Charger, car: Car, draws: [Amps]) -> Int {
  phases = min(charger.phases.size, car.phases)
  draws.sum(amps => amps.units) * settings.volts * settings.interval_seconds * phases / 3_600_000
}

spec fn fills(settings: Settings, charger: Charger, stay: Stay, draws: [Amps]) -> Bool {
  stay.arrive_kwh.units + gain(stay.car, watt_hours(settings, charger, stay.car, draws))
    >= stay.car.battery_kwh.units
}

proof fn is_offered_no_less(
  settings: Settings,
  charger: Charger,
  car: Car,
  known: [Load],
  later: [Load],
) {
  require fills_in(known, later) and known.size <= Size.max_items()
  require draws_if_never_full(settings, charger, car, known) returns _
  require draws_if_never_full(settings, charger, car, later) returns _
  claim draws_if_never_full(settings, charger, car, known).sum(amps => amps.units)
    <= draws_if_never_full(settings, charger, car, later).sum(amps => amps.units)

  if car.limited(charger) is some(limited) {
    dropout.draws_no_less(limited, settings.limit_amps, settings.interval_seconds, known, later)
  }
}

proof fn more_draws_gain_more(
  settings: Settings,
  charger: Charger,
  car: Car,
  some_draws: [Amps],
  more_draws: [Amps],
) {
  require some_draws.sum(amps => amps.units) <= more_draws.sum(amps => amps.units)
  claim gain(car, watt_hours(settings, charger, car, some_draws))
    <= gain(car, watt_hours(settings, charger, car, more_draws))
}

// A car that arrives with no less leaves with no less, whatever the missing readings turn out to
// be.
pub proof fn leaves_with_no_less(
  settings: Settings,
  charger: Charger,
  stay: Stay,
  fuller: Stay,
  known: [Load],
  later: [Load],
) {
  require fuller.car == stay.car and fuller.arrive_kwh >= stay.arrive_kwh
  require fills_in(known, later) and known.size <= Size.max_items()
  require replay_stay(settings, charger, stay, known) returns _
  require replay_stay(settings, charger, fuller, later) returns _
  claim replay_stay(settings, charger, stay, known).battery is some(shown)
    and replay_stay(settings, charger, fuller, later).battery is some(real)
    and shown.leave_kwh <= real.leave_kwh

  some_draws = draws_until_full(settings, charger, stay, known)
  more_draws = draws_until_full(settings, charger, fuller, later)
  if not fills(settings, charger, fuller, more_draws) {
    is_offered_no_less(settings, charger, stay.car, known, later)
    more_draws_gain_more(settings, charger, stay.car, some_draws, more_draws)
  }
}
