// What a charger is sure to have drawn when some readings are missing.
//
// The real charger may have stopped at any time in a dropout, or run right through it, so it may
// still be waiting when `Charger.replay` would have restarted it. A battery mustn't be credited
// with that time, or a gap could flatter a later night.
import arrays
import ./charger { Charger }
import ./units { Amps, Interval, Load }

// The load, if each missing reading turned out to be 0 A.
fn at_its_lightest(load: Load) -> Load { arrays.map(load, amps => some(amps else 0)) }

// The least that the charger draws in each interval, whatever the missing readings turn out to be.
pub fn sure_draws(charger: Charger, limit: Amps, interval: Interval, loads: [Load]) -> List<Amps> {
  var draws = List<Amps>()

  // Each state that the charger could be in: running, free to start, or waiting since one of the
  // `stops`. Until a reading is missing, it's in just one.
  var may_be_running = false, may_be_free = true, stops = Deque<Int>()
  for at, load in loads {
    if stops.first() is some(stop) and (at - stop) * interval >= charger.restart_delay_seconds {
      _ = stops.pop_front()
      may_be_free = true
    }

    room = charger.room(limit, load)
    draws.push(if stops.is_empty() { room } else { 0 })

    if may_be_running and room == 0 { stops.push_back(at) }
    may_have_room = room > 0 or charger.room(limit, at_its_lightest(load)) > 0
    may_be_running = (may_be_running or may_be_free) and may_have_room
    may_be_free = may_be_free and room == 0
  }

  draws
}
