// How one night would have gone with a charger, and what a study's nights add up to.
import json { Json }
import ./car { Charge }
import ./charger { Charger, stops_at }
import ./missing { has_gap, is_dropout, is_gap, lacks_charger_reading, lacks_supply_reading }
import ./study { Settings }
import ./units { Amps, Energy, Load, Need }

// A night has a `gap` if any reading of any phase is missing, however much the car would have got.
pub type Outcome = met | short | gap

pub fn Outcome.judge(missing_readings: Int, energy: Energy, need: Energy) -> Outcome {
  if missing_readings > 0 { :gap } else if energy >= need { :met } else { :short }
}

pub data Battery {
  arrive_kwh: Charge,
  leave_kwh: Charge,
  need_kwh: Charge,
  full_after: Size?,  // how many of the night's intervals it took to fill
}

pub data Night {
  outcome: Outcome,
  energy_kwh: Energy,
  interruptions: Int,  // stops for lack of room, and not for lack of a reading
  missing_readings: Int,
  battery: Battery? = none,  // if the study has a car
}

pub Night is Json { skip battery }

// Claims write this number out, so that a slip here can't change them along with the code.
pub const millijoules_per_watt_hour = 3_600_000

// Exactly what these draws deliver: milliamps times volts times seconds, on each phase.
pub spec fn millijoules(settings: Settings, charger: Charger, draws: [Amps]) -> Int {
  draws.sum(amps => amps.units) * settings.volts * settings.interval_seconds * charger.phases.size
}

// The same in kWh, rounded down to a watt-hour.
pub fn delivered(settings: Settings, charger: Charger, draws: [Amps]) -> Energy {
  claim 0 <= millijoules(settings, charger, draws) - result.units * 3_600_000 < 3_600_000

  milliamps = draws.sum(amps => amps.units)
  exact = milliamps * settings.volts * settings.interval_seconds * charger.phases.size
  Energy.units(exact / millijoules_per_watt_hour)
}

// The stops before interval `end`, apart from those in a dropout.
pub spec fn logged_stops(charger: Charger, loads: [Load], draws: [Amps], end: Int) -> Int {
  range_list(0, end).count(at => {
    stops_at(draws, at) and loads.get(at) is some(load) and not is_dropout(charger, load)
  })
}

pub fn count_interruptions(charger: Charger, loads: [Load], draws: [Amps]) -> Int {
  require draws.size == loads.size
  claim result == logged_stops(charger, loads, draws, draws.size)

  var count = 0
  for at, amps in draws {
    has_stopped = at > 0 and draws[at - 1] > 0 and amps == 0
    if has_stopped and not lacks_charger_reading(charger, loads[at]) { count += 1 }
  }

  count
}

// Replays the night whose loads these are, from plugging in to leaving.
pub fn replay_night(settings: Settings, charger: Charger, loads: [Load]) -> Night {
  spec replayed = charger.replay(settings.limit_amps, settings.interval_seconds, loads)
  spec has_enough = millijoules(settings, charger, replayed) >= settings.need_kwh.units * 3_600_000
  claim (result.outcome is :gap) == has_gap(settings.phases, loads)
  claim (result.outcome is :met) == (has_enough and not has_gap(settings.phases, loads))

  // The figures that installers compare are those of the replay.
  claim result.energy_kwh.units == millijoules(settings, charger, replayed) / 3_600_000
  claim result.interruptions == logged_stops(charger, loads, replayed, loads.size)
  claim result.missing_readings == loads.count(load => is_gap(settings.phases, load))

  // The figure that's shown beside a success is never below the need.
  claim if result.outcome is :met { result.energy_kwh >= settings.need_kwh }

  draws = charger.replay(settings.limit_amps, settings.interval_seconds, loads)
  energy_kwh = delivered(settings, charger, draws)
  missing_readings = loads.count(load => lacks_supply_reading(settings.phases, load))
  interruptions = count_interruptions(charger, loads, draws)
  outcome = Outcome.judge(missing_readings, energy_kwh, settings.need_kwh)
  Night { outcome, energy_kwh, interruptions, missing_readings }
}

// The energy and the interruptions are those of the nights without gaps. Those are the same nights
// for every charger, so the totals can be compared.
pub data Totals {
  nights: Int,
  nights_met: Int,
  nights_short: Int,
  nights_with_gaps: Int,
  energy_kwh: Energy,
  worst_night_kwh: Energy?,
  interruptions: Int,
  nights_full: Int = 0,
  shortfall_kwh: Energy = 0,
  is_short_after_gap: Bool = false,
}

// A comparison only sends `nights_full` and `shortfall_kwh` if its study has a car.
pub Totals is Json {
  writes_null = true
  skip nights_full
  skip shortfall_kwh
  skip is_short_after_gap
}

fn Night.shortfall(self) -> Energy {
  if @outcome is :short and @battery is some(battery) {
    battery.need_kwh - battery.leave_kwh
  } else {
    0
  }
}

// Whether its energy is all that the charger could give, with neither a gap nor a full battery to
// cut it short.
spec fn Night.tests_the_charger(self) -> Bool {
  @outcome is not :gap and not (@battery is some(battery) and battery.full_after is not none)
}

// A battery carries whatever a gap hid into every later night.
fn is_short_after_gap(nights: [Night]) -> Bool {
  first_gap = nights.find_where(night => night.outcome is :gap) else return false
  nights[first_gap..].any(night => night.outcome is :short and night.battery is not none)
}

pub fn add_up(nights: [Night]) -> Totals {
  claim result.nights == nights.size
  claim result.nights_met == nights.count(night => night.outcome is :met)
  claim result.nights_short == nights.count(night => night.outcome is :short)
  claim result.nights_with_gaps == nights.count(night => night.outcome is :gap)
  claim result.nights_met + result.nights_short + result.nights_with_gaps == nights.size

  // A night with a gap adds nothing, and every other night adds all that it has.
  claim result.energy_kwh.units
    == nights.sum(night => if night.outcome is :gap { 0 } else { night.energy_kwh.units })
  claim result.interruptions
    == nights.sum(night => if night.outcome is :gap { 0 } else { night.interruptions })

  claim result.nights_full == nights.count(night => {
    night.outcome is not :gap and night.battery is some(battery) and battery.full_after is not none
  })

  claim result.shortfall_kwh.units == nights.sum(night => match (night.outcome, night.battery) {
    (:short, some(battery)) => battery.need_kwh.units - battery.leave_kwh.units
    else => 0
  })

  // The worst night is one that tested the charger, and no such night was worse.
  claim if result.worst_night_kwh is some(worst) {
    any night in nights { night.tests_the_charger() and night.energy_kwh == worst }
  }

  claim every night in nights {
    if night.tests_the_charger() {
      result.worst_night_kwh is some(worst) and worst <= night.energy_kwh
    }
  }

  claim result.is_short_after_gap == any at, night in nights {
    night.outcome is :short
      and night.battery is not none
      and any earlier in 0..at { nights[earlier].outcome is :gap }
  }

  logged = nights.filter(night => night.outcome is not :gap)
  not_full = logged.filter(night => night.battery?.full_after is none)
  Totals {
    nights: nights.size,
    nights_met: nights.count(night => night.outcome is :met),
    nights_short: nights.count(night => night.outcome is :short),
    nights_with_gaps: nights.count(night => night.outcome is :gap),
    energy_kwh: logged.sum(night => night.energy_kwh),
    worst_night_kwh: not_full.map(night => night.energy_kwh).min(),
    interruptions: logged.sum(night => night.interruptions),
    nights_full: logged.count(night => night.battery?.full_after is not none),
    shortfall_kwh: nights.sum(night => night.shortfall()),
    is_short_after_gap: is_short_after_gap(nights),
  }
}

// For a homeowner, who shouldn't mistake a faulty logger for a weak supply. `need` is none if each
// night had its own, from the car's driving.
pub fn Totals.in_words(self, need: Need?) -> Text {
  if @nights == 0 { return "No night of the study is over yet." }
  wanted = match need {
    some(kwh) => "your {kwh.text().without_trailing_zeros()} kWh"
    none => "enough for the next day's driving"
  }

  met = "You would have had {wanted} on {@nights_met} of {@nights.with_noun("night", "nights")}."
  if @nights_with_gaps == 0 { return met }
  gaps =
    "We can't tell about {@nights_with_gaps.with_noun("night", "nights")} with gaps in the log."
  if not @is_short_after_gap { return "{met} {gaps}" }
  "{met} {gaps} A gap can also make a later night look short."
}
