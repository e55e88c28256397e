// The states that a charger could be in, and why `cautious_draws` keeps its claims.
part of dropout

// `runs`, `stops`, `is_free` and `waits` each say what the charger may do in an interval, given
// that the missing readings could have been anything.
spec data Possible { charger: Charger, limit: Amps, interval: Interval, loads: List<Load> }

// The intervals from a stop until the charger may start again.
spec fn Possible.delay(self) -> Int {
  claim result >= 1
  claim every passed: Int {
    if passed >= 1 {
      (passed < result) == (passed * @interval < @charger.restart_delay_seconds)
    }
  }

  max(@charger.restart_delay_seconds.ceil_div(@interval), 1)
}

spec fn Possible.has_room(self, at: Int) -> Bool {
  0 <= at < @loads.size and @charger.room(@limit, @loads[at]) > 0
}

spec fn Possible.may_have_room(self, at: Int) -> Bool {
  @has_room(at)
    or (0 <= at < @loads.size and @charger.room(@limit, at_its_lightest(@loads[at])) > 0)
}

spec fn Possible.runs(self, at: Int) -> Bool {
  decreases (max(at + 1, 0), 1)

  at >= 0 and @may_have_room(at) and (@runs(at - 1) or @is_free(at))
}

spec fn Possible.stops(self, at: Int) -> Bool {
  decreases (max(at + 1, 0), 0)

  at > 0 and @runs(at - 1) and not @has_room(at)
}

// It's off as the interval begins, with no delay left.
spec fn Possible.is_free(self, at: Int) -> Bool {
  decreases (max(at + 1, 0), 0)

  if at <= 0 { return at == 0 }
  (@is_free(at - 1) and not @has_room(at - 1)) or @stops(at - @delay())
}

spec fn Possible.waits(self, at: Int) -> Bool {
  any stop in 0..at { @stops(stop) and at - stop < @delay() }
}

// Whether these are all of the possible stops before `end`, in order.
spec fn Possible.lists_stops(self, listed: [Int], end: Int) -> Bool {
  (every stop in listed { 0 < stop < end and @stops(stop) })
    and (every stop in 0..end { not @stops(stop) or listed.has(stop) })
    and every j, later in listed {
      every i in 0..j { listed[i] < later }
    }
}

// Whether each draw is all the room that there is, unless the charger may be waiting.
spec fn Possible.agrees_with(self, draws: [Amps]) -> Bool {
  draws.size <= @loads.size and every at, amps in draws {
    amps == if @waits(at) { 0 } else { @charger.room(@limit, @loads[at]) }
  }
}

proof fn has_no_less_room(charger: Charger, limit: Amps, load: Load, lighter: Load) {
  require every phase in charger.phases {
    if load[phase - 1] is some(house) { lighter[phase - 1] is some(less) and less <= house }
  }

  claim charger.room(limit, load) <= charger.room(limit, lighter)

  room = charger.room(limit, load)
  prove room == 0 or fits(charger, limit, lighter, room)
}

proof fn has_a_state(maybe: Possible, at: Int) {
  require at >= 0
  claim maybe.runs(at - 1) or maybe.is_free(at) or maybe.waits(at)
  decreases at

  if at > 0 { has_a_state(maybe, at - 1) }
}

// A stop that's shown is one of the possible stops.
proof fn keeps_its_delay(maybe: Possible, draws: [Amps], at: Int) {
  require maybe.agrees_with(draws)
  claim if is_waiting(maybe.charger, maybe.interval, draws, at) { maybe.waits(at) }

  prove every stop in 1..draws.size {
    if stops_at(draws, stop) { maybe.stops(stop) }
  } by {
    has_a_state(maybe, stop - 1)
  }
}

// Until a reading is missing, the charger can be in just one state.
proof fn has_one_state(maybe: Possible, at: Int) {
  require at >= 0 and every i in 0..at { maybe.may_have_room(i) == maybe.has_room(i) }
  claim not (maybe.runs(at - 1) and maybe.is_free(at))
  claim if maybe.waits(at) { not maybe.runs(at - 1) and not maybe.is_free(at) }
  decreases at

  if at > 0 { has_one_state(maybe, at - 1) }
  prove every stop in 1..at {
    if maybe.stops(stop) { not maybe.waits(stop) }
  } by {
    has_one_state(maybe, stop)
  }
}

// So until then, each possible stop is one that's shown.
proof fn waits_no_longer(maybe: Possible, draws: [Amps], at: Int) {
  require maybe.agrees_with(draws) and 0 <= at < draws.size
  require is_logged_until(maybe.charger, maybe.loads, at)
  claim if maybe.waits(at) { is_waiting(maybe.charger, maybe.interval, draws, at) }

  prove every i in 0..at { maybe.may_have_room(i) == maybe.has_room(i) } by {
    has_no_less_room(maybe.charger, maybe.limit, at_its_lightest(maybe.loads[i]), maybe.loads[i])
  }

  prove every stop in 1..at {
    if maybe.stops(stop) { stops_at(draws, stop) }
  } by {
    has_one_state(maybe, stop - 1)
  }
}

// More readings can rule a state out, but can't add one.
proof fn readings_only_narrow(known: Possible, later: Possible, end: Int) {
  require later == Possible { ..known, loads: later.loads } and fills_in(known.loads, later.loads)
  require 0 <= end <= known.loads.size
  claim every at in 0..end {
    (not known.has_room(at) or later.has_room(at))
      and (not later.runs(at) or known.runs(at))
      and (not later.stops(at) or known.stops(at))
      and (not later.is_free(at) or known.is_free(at))
  }

  decreases end

  if end > 0 {
    readings_only_narrow(known, later, end - 1)
    (load, filled) = (known.loads[end - 1], later.loads[end - 1])
    has_no_less_room(known.charger, known.limit, load, filled)
    has_no_less_room(known.charger, known.limit, filled, at_its_lightest(load))
    has_no_less_room(known.charger, known.limit, at_its_lightest(filled), at_its_lightest(load))
  }
}
