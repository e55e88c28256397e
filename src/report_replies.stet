// What each route of reports.stet replies, field by field. A none is left out, unless the type says
// `writes_null`. In a `T??`, `some(none)` is null.
import format { Flat }
import json { Json }
import time { Date }
import ./calendar { Calendar, Span }
import ./car { Charge }
import ./charger { ChargerFields }
import ./night { Night, Outcome }
import ./study { Candidate }
import ./totals { Totals }
import ./units { Amps, Energy, Need }
import ./verdict { in_words }

// GET /studies/:id/comparison
pub data Comparison is Json { chargers: List<Compared> }

pub data Compared is Json {
  id: Text,
  charger: Flat<ChargerFields>,  // as it was sent
  nights: Int,
  nights_met: Int,
  nights_short: Int,
  nights_with_gaps: Int,
  energy_kwh: Energy,
  worst_night_kwh: Energy??,  // null if no night tested the charger
  interruptions: Int,

  // These are only sent if the study has a car.
  nights_full: Int?,
  shortfall_kwh: Energy?,
}

pub fn Compared.new(candidate: Candidate, totals: Totals) -> Compared {
  Compared {
    id: candidate.id,
    charger: Flat(candidate.charger),
    nights: totals.nights,
    nights_met: totals.nights_met,
    nights_short: totals.nights_short,
    nights_with_gaps: totals.nights_with_gaps,
    energy_kwh: totals.energy_kwh,
    worst_night_kwh: some(totals.worst_night_kwh),
    interruptions: totals.interruptions,
    nights_full: totals.car?.nights_full,
    shortfall_kwh: totals.car?.shortfall_kwh,
  }
}

// GET /studies/:id/summary. It has none of the car's figures, which only the installer may see.
pub data Summary { name: Text, need_kwh: Need?, chargers: List<Verdict> }
pub Summary is Json { writes_null = true }

pub data Verdict is Json { name: Text, nights_met: Int, nights: Int, verdict: Text }

pub fn Verdict.new(candidate: Candidate, totals: Totals, need: Need?) -> Verdict {
  Verdict {
    name: candidate.charger.name,
    nights_met: totals.nights_met,
    nights: totals.nights,
    verdict: in_words(totals, need),
  }
}

// GET /studies/:id/nights
pub data Nights is Json { nights: List<NightRow> }
pub data NightRow is Json { date: Date, chargers: List<ChargerNight> }

// GET /studies/:id/nights/:date. `house_amps` and each charger's `amps` have an entry for each
// interval from `start` to `end`.
pub data NightInFull is Json {
  date: Date,
  start: Text,
  end: Text,
  house_amps: List<List<Amps?>>,
  chargers: List<ChargerNight>,
}

pub data ChargerNight is Json {
  id: Text,
  name: Text,
  outcome: Outcome,
  energy_kwh: Energy,
  interruptions: Int,
  missing_readings: Int,

  // These are only sent if the study has a car.
  arrive_kwh: Charge?,
  leave_kwh: Charge?,
  need_kwh: Charge?,
  full_at: Text??,  // null if the battery didn't fill

  // This is only sent for a night that's asked for alone.
  amps: List<Amps>? = none,
}

pub fn ChargerNight.new(
  candidate: Candidate,
  night: Night,
  days: Calendar,
  span: Span,
) -> ChargerNight {
  ChargerNight {
    id: candidate.id,
    name: candidate.charger.name,
    outcome: night.outcome,
    energy_kwh: night.energy_kwh,
    interruptions: night.interruptions,
    missing_readings: night.missing_readings,
    arrive_kwh: night.battery?.arrive_kwh,
    leave_kwh: night.battery?.leave_kwh,
    need_kwh: night.battery?.need_kwh,
    full_at: night.battery.map(battery => {
      battery.full_after.map(intervals => days.show(span.start + intervals))
    }),
  }
}
