// A slow, plain version of every report, written from the words of SPEC.md, README.md and NOTES.md.
// It calls nothing of the program's, and knows nothing of slots, blocks or the time zone database.
// Times are seconds since 1970.
import json { Json }
import ./homes { Box, Home, Thousandths, Vehicle }

// The highest that was posted for each phase, by the time that its interval begins.
pub data Posted { by_time: Map<Int, List<Thousandths?>>, phases: Int, interval: Int }

pub fn Posted.new(home: Home) -> Posted {
  var by_time = Map<Int, List<Thousandths?>>()
  for at, repeats in home.readings.group_by(reading => reading.at.seconds()) {
    by_time[at] =
      List.filled_by(home.phases, phase => repeats.filter_map(reading => reading.amps[phase]).max())
  }

  Posted { by_time, phases: home.phases, interval: home.interval }
}

pub fn Posted.between(self, start: Int, end: Int) -> List<List<Thousandths?>> {
  var loads = List<List<Thousandths?>>()
  for at in start..end by @interval { loads.push(@by_time.get(at) else List.filled(@phases, none)) }

  loads
}

// When the first and the last interval with any load begin.
pub fn Posted.first_and_last(self) -> (Int, Int) {
  times = @by_time.keys().filter(at => @by_time[at].any(amps => amps is not none)).sorted()
  (times[0], times[times.size - 1])
}

pub data Night is Json {
  name: Text,
  outcome: Text,
  energy_kwh: Thousandths,
  interruptions: Int,
  missing_readings: Int,
  amps: List<Thousandths> = [],
  arrive_kwh: Thousandths? = none,
  leave_kwh: Thousandths? = none,
  need_kwh: Thousandths? = none,
  full_at: Text?? = none,
}

// Tries every current at which the charger or a phase would be at its limit.
fn highest_current(box: Box, limit: Thousandths, load: [Thousandths?]) -> Thousandths {
  var currents = load.filter_map(house => limit - try house)
  currents.push(box.max_amps)
  allowed = currents.filter(amps => {
    box.min_amps <= amps <= box.max_amps
      and box.phases.all(phase => load[phase - 1] is some(house) and house + amps <= limit)
  })

  allowed.max() else 0
}

// Counts the restart delay down to nothing.
pub fn charge(home: Home, box: Box, loads: [List<Thousandths?>]) -> Night {
  var draws = List<Thousandths>(), millijoules = 0, interruptions = 0
  var was_on = false, seconds_to_wait = 0
  for load in loads {
    amps: Thousandths = if seconds_to_wait > 0 { 0 } else { highest_current(box, home.limit, load) }
    if was_on and amps == 0 {
      seconds_to_wait = box.restart_delay_seconds
      if box.phases.all(phase => load[phase - 1] is not none) { interruptions += 1 }
    }

    seconds_to_wait -= home.interval
    was_on = amps > 0
    draws.push(amps)
    for _ in box.phases { millijoules += amps.units * home.volts * home.interval }
  }

  missing_readings = loads.count(load => load.has(none))
  is_enough = millijoules >= home.need.units * 3_600_000
  Night {
    name: box.name,
    outcome: if missing_readings > 0 { "gap" } else if is_enough { "met" } else { "short" },
    energy_kwh: Thousandths.units(millijoules / 3_600_000),
    interruptions,
    missing_readings,
    amps: draws,
  }
}

data BoxState { is_on: Bool, seconds_to_wait: Int }

// One way that the night could have gone so far, and what the car would have taken.
data Course { is_on: List<Bool> = [], draws: List<Thousandths> = [] }

// A tie goes to the one that's off where they first differ.
fn Course.is_worse_than(self, other: Course) -> Bool {
  if @draws.sum() == other.draws.sum() { return @is_on < other.is_on }
  @draws.sum() < other.draws.sum()
}

// Keeps the worst way into each state that the charger could be in, with the missing readings at
// their lowest and at their highest.
fn worst_draws(home: Home, box: Box, loads: [List<Thousandths?>]) -> List<Thousandths> {
  var courses = Map.of_pairs([(BoxState { is_on: false, seconds_to_wait: 0 }, Course {})])
  var seconds_paused = 0
  for load in loads {
    is_missing = box.phases.any(phase => load[phase - 1] is none)
    if is_missing and courses.any((state, _) => state.is_on) {
      seconds_paused = box.restart_delay_seconds
    }

    for state, course in replace(edit courses, Map()) {
      for guess in [0, 1_000] {
        guessed = load.map(house => some(house else Thousandths(guess)))
        amps: Thousandths = if state.seconds_to_wait > 0 {
          0
        } else {
          highest_current(box, home.limit, guessed)
        }

        wait = if state.is_on and amps == 0 {
          box.restart_delay_seconds
        } else {
          state.seconds_to_wait
        }

        var longer = copy course
        longer.is_on.push(amps > 0)
        longer.draws.push(if is_missing or seconds_paused > 0 { 0 } else { amps })
        next = BoxState { is_on: amps > 0, seconds_to_wait: max(wait - home.interval, 0) }
        if courses.get(next) is some(other) and other.is_worse_than(longer) { continue }
        courses[next] = longer
      }
    }

    seconds_paused -= home.interval
  }

  var ranked = courses.values()
  ranked.sort_with((one, other) => one.is_worse_than(other))
  ranked[0].draws
}

// Night `number` for a car. It meters one watt-hour at a time, and then takes the next day's
// driving off the battery.
pub fn charge_and_drive(
  home: Home,
  box: Box,
  car: Vehicle,
  number: Int,
  loads: [List<Thousandths?>],
  edit battery: Thousandths,
) -> Night {
  var used = Box { ..box, max_amps: min(box.max_amps, car.max_amps) }
  while used.phases.size > car.phases { _ = used.phases.pop() }

  arrive_kwh = battery
  var now = home.night(number).0
  var full_at: Int? = if battery == car.battery_kwh { now } else { none }
  var draws = List<Thousandths>(), millijoules = 0, watt_hours = 0
  var interruptions = 0, missing_readings = 0, was_on = false
  offered = worst_draws(home, used, loads)
  for at, load in loads {
    if load.has(none) { missing_readings += 1 }
    amps: Thousandths = if full_at is none { offered[at] } else { 0 }
    is_paused = used.phases.any(phase => load[phase - 1] is none)
    if was_on and amps == 0 and full_at is none and not is_paused { interruptions += 1 }

    now += home.interval
    was_on = amps > 0
    draws.push(amps)
    for _ in used.phases { millijoules += amps.units * home.volts * home.interval }
    while millijoules >= 3_600_000 and full_at is none {
      millijoules -= 3_600_000
      watt_hours += 1
      battery = arrive_kwh + Thousandths.units(watt_hours * car.efficiency_percent / 100)
      if battery == car.battery_kwh { full_at = now }
    }
  }

  (leave_kwh, need_kwh) = (battery, car.driving_kwh[home.place.days_since_monday(number + 1)])
  is_enough = leave_kwh >= need_kwh
  battery = if is_enough { leave_kwh - need_kwh } else { 0 }
  Night {
    name: box.name,
    outcome: if missing_readings > 0 { "gap" } else if is_enough { "met" } else { "short" },
    energy_kwh: Thousandths.units(watt_hours),
    interruptions,
    missing_readings,
    amps: draws,
    arrive_kwh,
    leave_kwh,
    need_kwh,
    full_at: some(full_at.map(at => home.place.show(at))),
  }
}

pub data Totals is Json {
  name: Text,
  nights: Int = 0,
  nights_met: Int = 0,
  nights_short: Int = 0,
  nights_with_gaps: Int = 0,
  energy_kwh: Thousandths = 0,
  worst_night_kwh: Thousandths? = none,
  interruptions: Int = 0,
  nights_full: Int? = none,
  shortfall_kwh: Thousandths? = none,
}

pub fn Totals.add(edit self, night: Night) {
  @nights += 1
  if night.outcome == "gap" {
    @nights_with_gaps += 1
    return
  }

  if night.outcome == "met" { @nights_met += 1 } else { @nights_short += 1 }
  @energy_kwh += night.energy_kwh
  @interruptions += night.interruptions
  if night.full_at is some(some(_)) {
    @nights_full = @nights_full.map(count => count + 1)
  } else {
    @worst_night_kwh = min(@worst_night_kwh else night.energy_kwh, night.energy_kwh)
  }

  if night.need_kwh is some(need) and night.leave_kwh is some(leave) and leave < need {
    @shortfall_kwh = @shortfall_kwh.map(total => total + need - leave)
  }
}

pub data Peak is Json {
  start: Text,
  end: Text,
  average_amps: Thousandths,
  highest_amps: Thousandths?,
  missing_readings: Int,
}

// Adds up every window afresh, and goes through them from the highest down.
pub fn peaks(home: Home, posted: Posted, phase: Int) -> List<Peak> {
  (first, last) = posted.first_and_last()
  loads = posted.between(first, last + home.interval).map(load => load[phase - 1])
  width = home.peak_minutes * 60 / home.interval
  var windows = List<(Int, Int)>()
  for start in 0..=loads.size - width {
    windows.push((start, loads[start..start + width].sum(amps => amps?.units else 0)))
  }

  var found = List<Peak>(), starts = List<Int>()
  for (start, total) in windows.sorted_by(((start, total)) => (-total, start)) {
    if total == 0 or found.size == home.peak_count { break }
    if starts.any(other => other < start + width and start < other + width) { continue }
    starts.push(start)
    window = loads[start..start + width]
    found.push(Peak {
      start: home.place.show(first + start * home.interval),
      end: home.place.show(first + start * home.interval + home.peak_minutes * 60),
      average_amps: Thousandths.units((total + width - 1) / width),
      highest_amps: window.filter_map(amps => amps).max(),
      missing_readings: window.count(amps => amps is none),
    })
  }

  found
}
