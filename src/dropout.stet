// What a car is credited with when some readings are missing.
//
// The real charger may have stopped at any time in a dropout, or run right through it, and that
// can shift each of its later stops. So the car pauses for the dropout, and otherwise follows the
// worst course that the charger could have taken, or a gap could flatter a later night.
import ./charger { Charger, fits, is_waiting, stops_at }
import ./course {
  Step, Wait, is_course, is_delayed, is_on_at, is_worst_course, offer_until, only_course_is_worst,
  turns_off, worst_course,
}
import ./missing { has_dropout_before, is_dropout, lacks_charger_reading }
import ./units { Amps, Interval, Load }

part dropout_proofs

// The load, if each missing reading turned out to be 0 A.
fn at_its_lightest(load: Load) -> Load {
  claim every phase in 0..3 { result[phase] == some(load[phase] else 0) }

  [some(load[0] else 0), some(load[1] else 0), some(load[2] else 0)]
}

fn wait_after_stop(charger: Charger, interval: Interval) -> Wait {
  max(charger.restart_delay_seconds.ceil_div(interval), 1)
}

// Whether `later` has each reading that `known` has. It may have anything in place of the others.
pub spec fn fills_in(known: [Load], later: [Load]) -> Bool {
  later.size == known.size and every at, load in known {
    every phase in 0..3 { load[phase] is none or later[at][phase] == load[phase] }
  }
}

// Whether each interval has room, and how much of it counts. None does during a pause.
fn survey(charger: Charger, limit: Amps, interval: Interval, loads: [Load]) -> List<Step> {
  spec maybe = Possible { charger, limit, interval, loads }
  claim result == maybe.steps()

  wait = wait_after_stop(charger, interval)
  var steps = List<Step>(), paused_until = 0
  steps.reserve(loads.size)

  // Each state that the charger could be in: running, free to start, or waiting since one of
  // `stops[waited_out..]`. Until a reading is missing, it's in just one.
  var may_be_running = false, may_be_free = true, stops = List<Int>(), waited_out = 0
  for at, load in loads {
    invariant may_be_running == maybe.runs(at - 1)
    invariant may_be_free == (at == 0 or (maybe.is_free(at - 1) and not maybe.has_room(at - 1)))
    invariant 0 <= waited_out <= stops.size and maybe.lists_stops(stops, at)
    invariant every i, stop in stops { (i < waited_out) == (stop < at - maybe.wait()) }
    invariant steps.size == at and every i, step in steps { step == maybe.step(i) }
    invariant paused_until == 0
      or (paused_until < at + wait and maybe.hides_stop(paused_until - wait))
    invariant every i in 0..at {
      if maybe.hides_stop(i) { i + wait <= paused_until }
    }

    if stops.get(waited_out) is some(stop) and at - stop >= wait {
      waited_out += 1
      may_be_free = true
    }

    prove every i, stop in stops { (i < waited_out) == (stop <= at - maybe.wait()) }
    room = charger.room(limit, load)
    is_in_dropout = room == 0 and lacks_charger_reading(charger, load)
    is_unknown = is_in_dropout and charger.room(limit, at_its_lightest(load)) > 0
    if may_be_running and is_in_dropout { paused_until = at + wait }
    proof is_settled_by_readings(maybe, at)
    prove is_in_dropout == maybe.is_dropout_at(at)
    steps.push(Step {
      has_room: if is_unknown { none } else { room > 0 },
      offer: if at < paused_until { 0 } else { room },
    })

    if may_be_running and room == 0 { stops.push(at) }
    may_be_running = (may_be_running or may_be_free) and (room > 0 or is_unknown)
    may_be_free = may_be_free and room == 0
  }

  steps
}

// Whether the draws are 0 in each pause, and otherwise those of a possible course, and no possible
// course offers less outside the pauses.
pub spec fn follows_worst_course(
  charger: Charger,
  limit: Amps,
  interval: Interval,
  loads: [Load],
  draws: [Amps],
) -> Bool {
  Possible { charger, limit, interval, loads }.shows_worst_course(draws)
}

// What the charger draws in each interval of its worst course, apart from the pauses.
pub fn cautious_draws(
  charger: Charger,
  limit: Amps,
  interval: Interval,
  loads: [Load],
) -> List<Amps> {
  spec maybe = Possible { charger, limit, interval, loads }
  claim result.size == loads.size
  claim follows_worst_course(charger, limit, interval, loads, result)

  // It's off unless its current fits on every one of its phases, and until its delay is over.
  claim every at, amps in result { amps == 0 or fits(charger, limit, loads[at], amps) }
  claim every at, amps in result {
    if is_waiting(charger, interval, result, at) { amps == 0 }
  }

  // Until its first dropout, nothing else holds it back.
  claim every at, amps in result {
    if not has_dropout_before(charger, loads, at)
        and not is_waiting(charger, interval, result, at) {
      amps == charger.room(limit, loads[at])
    }
  }

  // After that, it's back by the time that it has had readings and room for a whole delay.
  claim every at, amps in result {
    amps == charger.room(limit, loads[at]) or any earlier in 0..at {
      (at - earlier) * interval < charger.restart_delay_seconds
        and charger.room(limit, loads[earlier]) == 0
    }
  }

  // Most nights have just one course, and this finds it sooner.
  if not loads.any(load => lacks_charger_reading(charger, load)) {
    replayed = charger.replay(limit, interval, loads)
    proof replay_is_worst(maybe, replayed)
    return replayed
  }

  steps = survey(charger, limit, interval, loads)
  worst = worst_course(steps, wait_after_stop(charger, interval))
  draws: List<Amps> = List.filled_by(steps.size, at => if worst[at] { steps[at].offer } else { 0 })
  proof keeps_its_delay(maybe, worst, draws)
  proof waits_no_longer(maybe, worst, draws)
  proof is_back_after_a_delay(maybe, worst, draws)
  draws
}

// Posting a missing reading never lowers a night's total, whatever the reading is.
pub proof fn draws_no_less(
  charger: Charger,
  limit: Amps,
  interval: Interval,
  known: [Load],
  later: [Load],
) {
  require fills_in(known, later) and known.size <= Size.max_items()
  require cautious_draws(charger, limit, interval, known) returns _
  require cautious_draws(charger, limit, interval, later) returns _
  claim cautious_draws(charger, limit, interval, known).sum(amps => amps.units)
    <= cautious_draws(charger, limit, interval, later).sum(amps => amps.units)

  maybe = Possible { charger, limit, interval, loads: known }
  narrowed = Possible { ..maybe, loads: later }
  some_draws = cautious_draws(charger, limit, interval, known)
  more_draws = cautious_draws(charger, limit, interval, later)
  prove every worst: List<Bool>, course: List<Bool> {
    if is_worst_course(maybe.steps(), maybe.wait(), worst)
        and maybe.shows(worst, some_draws)
        and narrowed.shows(course, more_draws) {
      some_draws.sum(amps => amps.units) <= more_draws.sum(amps => amps.units)
    }
  } by {
    // The later course was already possible, so it offered at least as much as the worst one.
    adds_up_to_offer(maybe, worst, some_draws, known.size)
    adds_up_to_offer(narrowed, course, more_draws, known.size)
    was_already_possible(maybe, narrowed, course)
    offers_no_less(maybe, narrowed, course, known.size)
  }
}
