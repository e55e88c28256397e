// How one night would have gone with a charger.
import ./car { Charge }
import ./charger { Charger, stops_at }
import ./missing { has_gap, is_dropout, is_gap, lacks_charger_reading, lacks_supply_reading }
import ./study { Settings }
import ./units { Amps, Energy, Load }

// A night has a `gap` if any reading of any phase is missing, however much the car would have got.
pub type Outcome = met | short | gap

pub fn Outcome.judge(missing_readings: Int, energy: Energy, need: Energy) -> Outcome {
  if missing_readings > 0 { :gap } else if energy >= need { :met } else { :short }
}

pub data Battery {
  arrive_kwh: Charge,
  leave_kwh: Charge,
  need_kwh: Charge,
  full_after: Size?,  // how many of the night's intervals it took to fill
}

pub data Night {
  outcome: Outcome,
  energy_kwh: Energy,
  interruptions: Int,  // stops for lack of room, and not for lack of a reading
  missing_readings: Int,
  battery: Battery? = none,  // if the study has a car
}

// Claims write this number out, so that a slip here can't change them along with the code.
pub const millijoules_per_watt_hour = 3_600_000

// Exactly what these draws deliver: milliamps times volts times seconds, on each phase.
pub spec fn millijoules(settings: Settings, charger: Charger, draws: [Amps]) -> Int {
  draws.sum(amps => amps.units) * settings.volts * settings.interval_seconds * charger.phases.size
}

// The same in kWh, rounded down to a watt-hour.
pub fn delivered(settings: Settings, charger: Charger, draws: [Amps]) -> Energy {
  claim 0 <= millijoules(settings, charger, draws) - result.units * 3_600_000 < 3_600_000

  milliamps = draws.sum(amps => amps.units)
  exact = milliamps * settings.volts * settings.interval_seconds * charger.phases.size
  Energy.units(exact / millijoules_per_watt_hour)
}

// The stops before interval `end`, apart from those in a dropout.
pub spec fn logged_stops(charger: Charger, loads: [Load], draws: [Amps], end: Int) -> Int {
  range_list(0, end).count(at => {
    stops_at(draws, at) and loads.get(at) is some(load) and not is_dropout(charger, load)
  })
}

pub fn count_interruptions(charger: Charger, loads: [Load], draws: [Amps]) -> Int {
  require draws.size == loads.size
  claim result == logged_stops(charger, loads, draws, draws.size)

  var count = 0
  for at, amps in draws {
    has_stopped = at > 0 and draws[at - 1] > 0 and amps == 0
    if has_stopped and not lacks_charger_reading(charger, loads[at]) { count += 1 }
  }

  count
}

// Replays the night whose loads these are, from plugging in to leaving.
pub fn replay_night(settings: Settings, charger: Charger, loads: [Load]) -> Night {
  spec replayed = charger.replay(settings.limit_amps, settings.interval_seconds, loads)
  spec has_enough = millijoules(settings, charger, replayed) >= settings.need_kwh.units * 3_600_000
  claim (result.outcome is :gap) == has_gap(settings.phases, loads)
  claim (result.outcome is :met) == (has_enough and not has_gap(settings.phases, loads))

  // The figures that installers compare are those of the replay.
  claim result.energy_kwh.units == millijoules(settings, charger, replayed) / 3_600_000
  claim result.interruptions == logged_stops(charger, loads, replayed, loads.size)
  claim result.missing_readings == loads.count(load => is_gap(settings.phases, load))

  // The figure that's shown beside a success is never below the need.
  claim if result.outcome is :met { result.energy_kwh >= settings.need_kwh }

  draws = charger.replay(settings.limit_amps, settings.interval_seconds, loads)
  energy_kwh = delivered(settings, charger, draws)
  missing_readings = loads.count(load => lacks_supply_reading(settings.phases, load))
  interruptions = count_interruptions(charger, loads, draws)
  outcome = Outcome.judge(missing_readings, energy_kwh, settings.need_kwh)
  Night { outcome, energy_kwh, interruptions, missing_readings }
}
