// Why no course offers less than `worst_course`.
part of course

// The fewest milliamps from interval `at` on, if the charger isn't waiting then.
spec fn least_from(steps: [Step], wait: Wait, at: Int, was_on: Bool) -> Int {
  decreases max(steps.size - at, 0)

  if not (0 <= at < steps.size) { return 0 }
  on = steps[at].offer.units + least_from(steps, wait, at + 1, true)
  off = least_from(steps, wait, min(at + if was_on { wait } else { 1 }, steps.size), false)
  match steps[at].has_room {
    some(true) => on
    some(false) => off
    none => min(on, off)
  }
}

spec fn Least.is_from(self, steps: [Step], wait: Wait, at: Int) -> Bool {
  @if_running == least_from(steps, wait, at, true)
    and @if_free == least_from(steps, wait, at, false)
}

proof fn offers_the_least_or_more(steps: [Step], wait: Wait, course: [Bool], at: Int) {
  require is_course(steps, wait, course) and 0 <= at <= steps.size
  require at == steps.size or not is_delayed(course, wait, at)
  claim offer_until(steps, course, at) + least_from(steps, wait, at, is_on_at(course, at - 1))
    <= offer_until(steps, course, steps.size)
  decreases steps.size - at

  if turns_off(course, at) {
    free_at = min(at + wait, steps.size)
    offers_the_least_or_more(steps, wait, course, free_at)
  } else if at < steps.size {
    offers_the_least_or_more(steps, wait, course, at + 1)
  }
}

// Two courses can only part at a missing reading.
proof fn courses_agree(steps: [Step], wait: Int, course: [Bool], other: [Bool], end: Int) {
  require is_course(steps, wait, course) and is_course(steps, wait, other)
  require 0 <= end <= steps.size and every step in steps { step.has_room is not none }
  claim every at in 0..end { course[at] == other[at] }
  decreases end

  if end > 0 { courses_agree(steps, wait, course, other, end - 1) }
}

pub proof fn only_course_is_worst(steps: [Step], wait: Int, course: [Bool]) {
  require is_course(steps, wait, course) and every step in steps { step.has_room is not none }
  claim is_worst_course(steps, wait, course)

  prove every other: List<Bool> {
    if is_course(steps, wait, other) {
      offer_until(steps, course, steps.size) == offer_until(steps, other, steps.size)
    }
  } by {
    courses_agree(steps, wait, course, other, steps.size)
  }
}
