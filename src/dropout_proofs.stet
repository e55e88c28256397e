// The states that a charger could be in, and why `cautious_draws` keeps its claims.
part of dropout

// `runs`, `stops` and `is_free` each say what the charger may do in an interval, given
// that the missing readings could have been anything.
spec data Possible { charger: Charger, limit: Amps, interval: Interval, loads: List<Load> }

// The `Wait` after a stop. It's apart from `wait_after_stop`, which it checks.
spec fn Possible.wait(self) -> Int {
  claim result >= 1
  claim every passed: Int {
    if passed >= 1 {
      (passed < result) == (passed * @interval < @charger.restart_delay_seconds)
    }
  }

  max(@charger.restart_delay_seconds.ceil_div(@interval), 1)
}

spec fn Possible.has_room(self, at: Int) -> Bool {
  0 <= at < @loads.size and @charger.room(@limit, @loads[at]) > 0
}

spec fn Possible.may_have_room(self, at: Int) -> Bool {
  @has_room(at)
    or (0 <= at < @loads.size and @charger.room(@limit, at_its_lightest(@loads[at])) > 0)
}

spec fn Possible.runs(self, at: Int) -> Bool {
  decreases (max(at + 1, 0), 1)

  at >= 0 and @may_have_room(at) and (@runs(at - 1) or @is_free(at))
}

spec fn Possible.stops(self, at: Int) -> Bool {
  decreases (max(at + 1, 0), 0)

  at > 0 and @runs(at - 1) and not @has_room(at)
}

// It's off as the interval begins, with no delay left.
spec fn Possible.is_free(self, at: Int) -> Bool {
  decreases (max(at + 1, 0), 0)

  if at <= 0 { return at == 0 }
  (@is_free(at - 1) and not @has_room(at - 1)) or @stops(at - @wait())
}

spec fn Possible.is_dropout_at(self, at: Int) -> Bool {
  0 <= at < @loads.size and is_dropout(@charger, @loads[at])
}

spec fn Possible.hides_stop(self, at: Int) -> Bool { @is_dropout_at(at) and @runs(at - 1) }

spec fn Possible.is_paused(self, at: Int) -> Bool {
  any stop in 0..=at { @hides_stop(stop) and at - stop < @wait() }
}

spec fn Possible.step(self, at: Int) -> Step {
  Step {
    has_room: if @may_have_room(at) == @has_room(at) { some(@has_room(at)) } else { none },
    offer: if @has_room(at) and not @is_paused(at) { @charger.room(@limit, @loads[at]) } else { 0 },
  }
}

spec fn Possible.steps(self) -> [Step] {
  claim result.size == @loads.size and every at, step in result { step == @step(at) }

  range_list(0, @loads.size).map(at => @step(at))
}

// Whether these are all of the possible stops before `end`, in order.
spec fn Possible.lists_stops(self, listed: [Int], end: Int) -> Bool {
  (every stop in listed { 0 < stop < end and @stops(stop) })
    and (every stop in 0..end { not @stops(stop) or listed.has(stop) })
    and every j, later in listed {
      every i in 0..j { listed[i] < later }
    }
}

// Whether this course is possible, and each draw is what it offers.
spec fn Possible.shows(self, course: [Bool], draws: [Amps]) -> Bool {
  is_course(@steps(), @wait(), course) and draws.size == course.size and every at, amps in draws {
    amps == if course[at] { @step(at).offer } else { 0 }
  }
}

spec fn Possible.shows_worst_course(self, draws: [Amps]) -> Bool {
  any course: List<Bool> {
    is_worst_course(@steps(), @wait(), course) and @shows(course, draws)
  }
}

proof fn has_no_less_room(charger: Charger, limit: Amps, load: Load, lighter: Load) {
  require every phase in charger.phases {
    if load[phase - 1] is some(house) { lighter[phase - 1] is some(less) and less <= house }
  }

  claim charger.room(limit, load) <= charger.room(limit, lighter)

  room = charger.room(limit, load)
  prove room == 0 or fits(charger, limit, lighter, room)
}

proof fn is_settled_by_readings(maybe: Possible, at: Int) {
  require 0 <= at < maybe.loads.size
  claim if maybe.is_dropout_at(at) {
    not maybe.has_room(at)
  } else {
    maybe.may_have_room(at) == maybe.has_room(at)
  }

  if not maybe.is_dropout_at(at) {
    has_no_less_room(maybe.charger, maybe.limit, at_its_lightest(maybe.loads[at]), maybe.loads[at])
  }
}

// `runs` and `is_free` leave out no course.
proof fn is_in_a_possible_state(maybe: Possible, course: [Bool], end: Int) {
  require is_course(maybe.steps(), maybe.wait(), course) and 0 <= end <= course.size
  claim every at in 0..end {
    (not course[at] or maybe.runs(at))
      and (is_on_at(course, at - 1) or is_delayed(course, maybe.wait(), at) or maybe.is_free(at))
  }

  decreases end

  if end > 0 {
    at = end - 1
    is_in_a_possible_state(maybe, course, at)
    prove every stop in 0..at {
      if turns_off(course, stop) { maybe.stops(stop) }
    }
  }
}

// A stop that's shown is the course's own, or else it begins a pause.
proof fn keeps_its_delay(maybe: Possible, course: [Bool], draws: [Amps]) {
  require maybe.shows(course, draws)
  claim every at, amps in draws {
    if is_waiting(maybe.charger, maybe.interval, draws, at) { amps == 0 }
  }

  is_in_a_possible_state(maybe, course, course.size)
  prove every stop in 1..draws.size {
    if stops_at(draws, stop) { turns_off(course, stop) or maybe.hides_stop(stop) }
  } by {
    is_settled_by_readings(maybe, stop)
  }
}

// Until the first dropout, each of the course's stops is one that's shown.
proof fn waits_no_longer(maybe: Possible, course: [Bool], draws: [Amps]) {
  require maybe.shows(course, draws)
  claim every at, amps in draws {
    if not has_dropout_before(maybe.charger, maybe.loads, at)
        and not is_waiting(maybe.charger, maybe.interval, draws, at) {
      amps == maybe.charger.room(maybe.limit, maybe.loads[at])
    }
  } by {
    prove every i in 0..at { course[i] == (draws[i] > 0) } by { is_settled_by_readings(maybe, i) }
  }
}

proof fn is_back_after_a_delay(maybe: Possible, course: [Bool], draws: [Amps]) {
  require maybe.shows(course, draws)
  claim every at, amps in draws {
    amps == maybe.charger.room(maybe.limit, maybe.loads[at])
      or any earlier in 0..at { at - earlier < maybe.wait() and not maybe.has_room(earlier) }
  }
}

proof fn replay_is_worst(maybe: Possible, draws: [Amps]) {
  require draws.size == maybe.loads.size <= Size.max_items()
  require every at, amps in draws {
    not maybe.is_dropout_at(at)
      and amps
        == if is_waiting(maybe.charger, maybe.interval, draws, at) {
          0
        } else {
          maybe.charger.room(maybe.limit, maybe.loads[at])
        }
  }

  claim maybe.shows_worst_course(draws)

  course = draws.map(amps => amps > 0)
  prove every at in 0..draws.size {
    maybe.step(at).has_room == some(maybe.has_room(at)) and not maybe.is_paused(at)
  } by {
    is_settled_by_readings(maybe, at)
  }

  only_course_is_worst(maybe.steps(), maybe.wait(), course)
}

// More readings can rule a state out, but can't add one.
proof fn readings_only_narrow(known: Possible, later: Possible, end: Int) {
  require later == Possible { ..known, loads: later.loads } and fills_in(known.loads, later.loads)
  require 0 <= end <= known.loads.size
  claim every at in 0..end {
    (not known.has_room(at) or later.has_room(at))
      and (not later.may_have_room(at) or known.may_have_room(at))
      and (not later.runs(at) or known.runs(at))
      and (not later.stops(at) or known.stops(at))
      and (not later.is_free(at) or known.is_free(at))
  }

  decreases end

  if end > 0 {
    readings_only_narrow(known, later, end - 1)
    (load, filled) = (known.loads[end - 1], later.loads[end - 1])
    has_no_less_room(known.charger, known.limit, load, filled)
    has_no_less_room(known.charger, known.limit, filled, at_its_lightest(load))
    has_no_less_room(known.charger, known.limit, at_its_lightest(filled), at_its_lightest(load))
  }
}

// Nor can they add a course.
proof fn was_already_possible(known: Possible, later: Possible, course: [Bool]) {
  require later == Possible { ..known, loads: later.loads } and fills_in(known.loads, later.loads)
  require is_course(later.steps(), later.wait(), course)
  claim is_course(known.steps(), known.wait(), course)

  readings_only_narrow(known, later, known.loads.size)
}

// Nor can they lengthen a pause.
proof fn offers_no_less(known: Possible, later: Possible, course: [Bool], end: Int) {
  require later == Possible { ..known, loads: later.loads } and fills_in(known.loads, later.loads)
  require 0 <= end <= known.loads.size
  claim offer_until(known.steps(), course, end) <= offer_until(later.steps(), course, end)
  decreases end

  if end > 0 {
    offers_no_less(known, later, course, end - 1)
    readings_only_narrow(known, later, end)
    has_no_less_room(known.charger, known.limit, known.loads[end - 1], later.loads[end - 1])
    prove every stop in 0..end {
      if later.hides_stop(stop) { known.hides_stop(stop) }
    }

    prove known.step(end - 1).offer <= later.step(end - 1).offer
  }
}

proof fn adds_up_to_offer(maybe: Possible, course: [Bool], draws: [Amps], end: Int) {
  require maybe.shows(course, draws) and 0 <= end <= draws.size
  claim draws[..end].sum(amps => amps.units) == offer_until(maybe.steps(), course, end)
  decreases end

  if end > 0 { adds_up_to_offer(maybe, course, draws, end - 1) }
}
