// A candidate charger, and what it would have drawn beside a recorded load.
import json { Json }
import ./units { Amps, Current, Interval, Load, Name, Phase, PositiveAmps }

pub type Wiring = List<Phase>
  where 1 <= it.size <= 3 and it.all(phase => it.count(other => other == phase) == 1),
    "must list one to three different phases"

pub type Delay = Int where 0 <= it <= 86_400

// A charger as it's sent. Its route narrows it to a `Charger`, so that a 400 can name `min_amps`.
pub data ChargerFields is Json {
  name: Name,
  phases: Wiring,
  min_amps: PositiveAmps,
  max_amps: PositiveAmps,
  restart_delay_seconds: Delay,
}

// A charger draws the same current on each phase that it's wired to. It's either off, or between
// its minimum and its maximum, which are equal if it can't turn itself down.
pub type Charger = ChargerFields where it.min_amps <= it.max_amps

// Whether the charger may run at `amps`. Each phase has to have the room by itself.
pub spec fn fits(charger: Charger, limit: Amps, load: Load, amps: Current) -> Bool {
  charger.min_amps <= amps <= charger.max_amps
    and every phase in charger.phases { load[phase - 1] is some(house) and house + amps <= limit }
}

// The most that the charger can draw beside this load, or 0 if even its minimum doesn't fit.
pub fn Charger.room(self, limit: Amps, load: Load) -> Amps {
  claim result == 0 or fits(self, limit, load, result)
  claim every amps: Current {
    if fits(self, limit, load, amps) { amps <= result }
  }

  var room: Current = @max_amps
  for phase in @phases {
    house = load[phase - 1] else return 0
    room = min(room, limit - house)
  }

  if room >= @min_amps { room } else { 0 }
}

// Whether the charger was running just before interval `at`, and is off during it.
pub spec fn stops_at(draws: [Amps], at: Int) -> Bool {
  0 < at < draws.size and draws[at - 1] > 0 and draws[at] == 0
}

// Whether interval `at` begins less than the restart delay after an earlier stop.
pub spec fn is_waiting(charger: Charger, interval: Int, draws: [Amps], at: Int) -> Bool {
  any stop in 0..at {
    stops_at(draws, stop) and (at - stop) * interval < charger.restart_delay_seconds
  }
}

// What the charger draws in each interval, if the car is plugged in for all of `loads`.
pub fn Charger.replay(self, limit: Amps, interval: Interval, loads: [Load]) -> List<Amps> {
  claim result.size == loads.size

  // It's off unless its current fits on every one of its phases.
  claim every at, amps in result { amps == 0 or fits(self, limit, loads[at], amps) }

  // It's off until its restart delay is over.
  claim every at, amps in result {
    if is_waiting(self, interval, result, at) { amps == 0 }
  }

  // At any other time, it takes all that fits.
  claim every at, drawn in result {
    is_waiting(self, interval, result, at) or every amps: Current {
      if fits(self, limit, loads[at], amps) { amps <= drawn }
    }
  }

  var draws = List<Amps>(), last_stop: Int? = none
  for at, load in loads {
    invariant if last_stop is some(stop) { stops_at(draws, stop) }
    invariant every i in 0..at {
      if stops_at(draws, i) { last_stop is some(stop) and i <= stop }
    }

    // Each draw so far is all the room that there was, unless the charger was waiting.
    invariant every i in 0..at {
      draws[i] == if is_waiting(self, interval, draws, i) { 0 } else { @room(limit, loads[i]) }
    }

    must_wait = last_stop is some(stop) and (at - stop) * interval < @restart_delay_seconds
    amps: Amps = if must_wait { 0 } else { @room(limit, load) }
    if amps == 0 and draws.last() is some(before) and before > 0 { last_stop = at }
    draws.push(amps)
  }

  draws
}
