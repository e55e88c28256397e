// The route that shows a study's sustained peaks, by day or night.
import json { Json }
import server/http { Request, SignedIn }
import server/verbs { Verbs }
import ./access { Permit }
import ./calendar { Calendar, Span }
import ./peaks { Peak, Positive }
import ./recording { saved_load }
import ./state { database, State }
import ./study { invalid }
import ./units { Amps, Current, Phase }

pub fn add_routes(edit router: http.Router<Text>) {
  router.with(http.Options { slow: :finish }, group => group.read("GET /studies/:id/peaks", show))
}

type Minutes = Int where 1 <= it <= 1_440
type Count = Int where 1 <= it <= 10
data Wanted is http.Query { minutes: Minutes = 15, count: Count = 3 }

data PeakResponse is Json {
  start: Text,
  end: Text,
  average_amps: Current,  // The true average may be higher if any readings are missing.
  highest_amps: Amps,
  missing_readings: Int,
}

data PhasePeaks is Json { phase: Phase, peaks: List<PeakResponse> }

data PeaksResponse is Json {
  name: Text,
  minutes: Minutes,
  limit_amps: Amps,
  phases: List<PhasePeaks>,
}

fn show(caller: SignedIn<Text>, request: Request, id: Str, wanted: Wanted) -> PeaksResponse {
  database.read(request, state => {
    permit = access.permit(state, caller, id)
    settings = permit.study.settings
    if wanted.minutes * 60 % settings.interval_seconds != 0 {
      fail invalid("minutes", "must be a whole number of the study's intervals")
    }

    width = wanted.minutes * 60 / settings.interval_seconds
    logged = recording.extent(state, permit) else Span { start: 0, end: 0 }
    var phases = List<PhasePeaks>()
    for phase in 1..=settings.phases {
      phases.push(PhasePeaks {
        phase,
        peaks: saved_peaks(state, permit, logged, phase, width, wanted.count),
      })
    }

    PeaksResponse {
      name: settings.name,
      minutes: wanted.minutes,
      limit_amps: settings.limit_amps,
      phases,
    }
  })
}

fn saved_peaks(
  state: State,
  permit: Permit,
  logged: Span,
  phase: Phase,
  width: Positive,
  count: Count,
) -> List<PeakResponse> {
  // No window of what the store holds has a higher average than the first that's shown.
  claim every start in logged.start..=logged.end - width {
    range_list(start, start + width)
        .sum(slot => saved_load(state, permit, slot)[phase - 1]?.units else 0)
      <= (result.first()?.average_amps.units else 0) * width
  }

  // Nor is any overstated: each average is that of some window.
  claim every shown in result {
    any start in logged.start..=logged.end - width {
      total = range_list(start, start + width)
        .sum(slot => saved_load(state, permit, slot)[phase - 1]?.units else 0)
      0 <= shown.average_amps.units * width - total < width
    }
  }

  days = Calendar(permit.study.settings)
  loads = recording.phase_loads(state, permit, logged, phase)
  prove every start in logged.start..=logged.end - width {
    range_list(start, start + width)
        .sum(slot => saved_load(state, permit, slot)[phase - 1]?.units else 0)
      == peaks.total_at(loads, width, start - logged.start)
  }

  peaks.find(loads, width, count).map(peak => describe(peak, width, loads, days, logged))
}

fn describe(
  peak: Peak,
  width: Positive,
  loads: [Amps?],
  days: Calendar,
  logged: Span,
) -> PeakResponse {
  require 0 <= peak.start <= loads.size - width
  spec window = loads[peak.start..peak.start + width]

  // The average is rounded up, by less than a milliamp.
  claim 0 <= result.average_amps.units * width - peak.total < width
  claim window.has(result.highest_amps)
  claim every load in window { (load else 0) <= result.highest_amps }
  claim result.missing_readings == window.count(load => load is none)

  readings = loads[peak.start..peak.start + width].filter_map(load => load)
  PeakResponse {
    start: days.show(logged.start + peak.start),
    end: days.show(logged.start + peak.start + width),
    average_amps: Current.units(peak.total.ceil_div(width)),
    highest_amps: readings.max() else panic("a peak has some load"),
    missing_readings: width - readings.size,
  }
}
