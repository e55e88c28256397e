// Why no course offers less than `worst_course`.
part of course

// The fewest milliamps from interval `at` on, if the charger isn't waiting then.
spec fn least_from(steps: [Step], wait: Wait, at: Int, was_on: Bool) -> Int {
  decreases max(steps.size - at, 0)

  if not (0 <= at < steps.size) { return 0 }
  on = steps[at].offer.units + least_from(steps, wait, at + 1, true)
  off = least_from(steps, wait, min(at + if was_on { wait } else { 1 }, steps.size), false)
  match steps[at].has_room {
    some(true) => on
    some(false) => off
    none => min(on, off)
  }
}

spec fn Least.is_from(self, steps: [Step], wait: Wait, at: Int) -> Bool {
  @if_running == least_from(steps, wait, at, true)
    and @if_free == least_from(steps, wait, at, false)
}
