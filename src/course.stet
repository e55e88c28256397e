// A course says whether a charger is on in each interval of a night. Missing readings allow many,
// and this finds the one that offers the least.
import ./units { Amps }

part course_proofs

// What's known of one interval.
pub data Step {
  has_room: Bool?,  // none if that depends on a missing reading
  offer: Amps,      // what counts if the charger is on
}

// The intervals from a stop until the charger may start again. A *delay* is the same in seconds.
pub type Wait = Int where 1 <= it <= 86_400

pub spec fn is_on_at(course: [Bool], at: Int) -> Bool { 0 <= at < course.size and course[at] }

pub spec fn turns_off(course: [Bool], at: Int) -> Bool {
  0 < at < course.size and course[at - 1] and not course[at]
}

pub spec fn is_delayed(course: [Bool], wait: Int, at: Int) -> Bool {
  any stop in 0..at { turns_off(course, stop) and at - stop < wait }
}

// Whether it's off during each restart delay, and otherwise on just when there's room.
pub spec fn keeps_to(steps: [Step], wait: Int, course: [Bool]) -> Bool {
  course.size <= steps.size and every at, is_on in course {
    if is_delayed(course, wait, at) { not is_on } else { steps[at].has_room != some(not is_on) }
  }
}

pub spec fn is_course(steps: [Step], wait: Int, course: [Bool]) -> Bool {
  course.size == steps.size and keeps_to(steps, wait, course)
}

// The milliamps that a course offers before interval `end`.
pub spec fn offer_until(steps: [Step], course: [Bool], end: Int) -> Int {
  decreases max(end, 0)

  if not (0 < end <= steps.size) { return 0 }
  last = if is_on_at(course, end - 1) { steps[end - 1].offer.units } else { 0 }
  offer_until(steps, course, end - 1) + last
}

pub spec fn is_worst_course(steps: [Step], wait: Int, course: [Bool]) -> Bool {
  is_course(steps, wait, course) and every other: List<Bool> {
    if is_course(steps, wait, other) {
      offer_until(steps, course, steps.size) <= offer_until(steps, other, steps.size)
    }
  }
}

// The fewest milliamps that the rest of the night can offer, if the charger is running as an
// interval begins, and if it's off but free to start.
data Least { if_running: Int, if_free: Int }

// Has an entry for each interval, and a last one for the night's end.
fn least_to_come(steps: [Step], wait: Wait) -> List<Least> {
  claim result.size == steps.size + 1
  claim every at, least in result { least.is_from(steps, wait, at) }

  var least = List.filled(steps.size + 1, Least { if_running: 0, if_free: 0 })
  for at, step in reverse steps {
    on = step.offer.units + least[at + 1].if_running
    stopping = least[min(at + wait, steps.size)].if_free
    staying_off = least[at + 1].if_free
    least[at] = match step.has_room {
      some(true) => Least { if_running: on, if_free: on }
      some(false) => Least { if_running: stopping, if_free: staying_off }
      none => Least { if_running: min(on, stopping), if_free: min(on, staying_off) }
    }
  }

  least
}

// Of two courses that offer the same, this is the one that's off where they first differ.
pub fn worst_course(steps: [Step], wait: Wait) -> List<Bool> {
  claim is_worst_course(steps, wait, result)

  least = least_to_come(steps, wait)
  var course = List<Bool>(), was_on = false, free_at = 0
  course.reserve(steps.size)
  for at, step in steps {
    invariant course.size == at and keeps_to(steps, wait, course)
    invariant was_on == is_on_at(course, at - 1)
    invariant every i in at..steps.size { is_delayed(course, wait, i) == (i < free_at) }

    // No choice so far has given up the night's least total.
    invariant offer_until(steps, course, at) + least_from(steps, wait, max(at, free_at), was_on)
      == least_from(steps, wait, 0, false)

    if at < free_at {
      course.push(false)
      continue
    }

    next_chance = min(at + if was_on { wait } else { 1 }, steps.size)
    was_on =
      step.has_room else (step.offer.units + least[at + 1].if_running < least[next_chance].if_free)
    if not was_on { free_at = next_chance }
    course.push(was_on)
  }

  prove every other: List<Bool> {
    if is_course(steps, wait, other) {
      least_from(steps, wait, 0, false) <= offer_until(steps, other, steps.size)
    }
  } by {
    offers_the_least_or_more(steps, wait, other, 0)
  }

  course
}
