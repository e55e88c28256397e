// The routes that replay a study's nights. Nothing is cached, so a late reading or a new setting
// shows at once.
import error
import format { Flat }
import json { Json }
import time { Date }
import server/http { Request, Response, SignedIn }
import server/verbs { Verbs }
import ./access
import ./calendar { Calendar, Span }
import ./car { Charge, driven_daily }
import ./charger { Charger }
import ./night { Night }
import ./replay { Detailed, replay_in_detail, replay_study, study_totals }
import ./state { database }
import ./study { Candidate, Study }
import ./totals { Totals }
import ./units { Amps, Energy, Need }
import ./verdict { in_words }

pub fn add_routes(edit router: http.Router<Text>) {
  router.with(http.Options { slow: :finish }, group => {
    group.read("GET /studies/:id/comparison", compare)
    group.read("GET /studies/:id/nights", list_nights)
    group.read("GET /studies/:id/nights/:date", show_night)
    group.with(http.Options { caller_kinds: ["_", "team_key"] }, shared => {
      shared.read("GET /studies/:id/summary", summarize)
    })
  })
}

data Compared is Json {
  id: Text,
  charger: Flat<Charger>,
  totals: Flat<Totals>,
  nights_full: Int?,
  shortfall_kwh: Energy?,
}

data Comparison is Json { chargers: List<Compared> }

fn compare(caller: SignedIn<Text>, request: Request, id: Str) -> Comparison {
  now = Clock.now()
  database.read(request, state => {
    permit = access.permit(state, caller, id)
    Study { settings, car, .. } = permit.study
    past = Calendar(settings).past_nights(now)
    totals = study_totals(state, permit, settings, car, past)
    var chargers = List<Compared>()
    for index, candidate in permit.study.candidates {
      chargers.push(Compared {
        id: candidate.id,
        charger: Flat(candidate.charger),
        totals: Flat(totals[index]),
        nights_full: car.map(_ => totals[index].nights_full),
        shortfall_kwh: car.map(_ => totals[index].shortfall_kwh),
      })
    }

    Comparison { chargers }
  })
}

// A homeowner can ask about another need than the study's, without changing it.
data WhatIf is http.Query { need_kwh: Need? }

data Verdict is Json { name: Text, nights_met: Int, nights: Int, verdict: Text }

// It has none of the car's figures, which only the installer may see.
data Summary { name: Text, need_kwh: Need?, chargers: List<Verdict> }
Summary is Json { writes_null = true }

fn summarize(caller: SignedIn<Text>, request: Request, id: Str, what_if: WhatIf) -> Summary {
  (now, members) = (Clock.now(), database.members())
  database.read(request, state => {
    permit = access.permit_with_key(state, members, caller, id, :homeowner)
    var settings = copy permit.study.settings, car = permit.study.car
    if what_if.need_kwh is some(asked) {
      settings.need_kwh = asked
      car = car.map(saved => driven_daily(saved, asked))
    }

    need_kwh: Need? = if car is none { settings.need_kwh } else { what_if.need_kwh }
    past = Calendar(settings).past_nights(now)
    totals = study_totals(state, permit, settings, car, past)
    var chargers = List<Verdict>()
    for index, candidate in permit.study.candidates {
      chargers.push(Verdict {
        name: candidate.charger.name,
        nights_met: totals[index].nights_met,
        nights: totals[index].nights,
        verdict: in_words(totals[index], need_kwh),
      })
    }

    Summary { name: permit.study.settings.name, need_kwh, chargers }
  })
}

// `amps` is only sent for a single night, and the battery's fields only if the study has a car.
data ChargerNight is Json {
  id: Text,
  name: Text,
  night: Flat<Night>,
  arrive_kwh: Charge?,
  leave_kwh: Charge?,
  need_kwh: Charge?,
  full_at: Text??,  // null if the battery didn't fill
  amps: List<Amps>? = none,
}

fn charger_night(candidate: Candidate, result: Night, days: Calendar, span: Span) -> ChargerNight {
  ChargerNight {
    id: candidate.id,
    name: candidate.charger.name,
    night: Flat(result),
    arrive_kwh: result.battery?.arrive_kwh,
    leave_kwh: result.battery?.leave_kwh,
    need_kwh: result.battery?.need_kwh,
    full_at: result.battery.map(battery => {
      battery.full_after.map(intervals => days.show(span.start + intervals))
    }),
  }
}

data NightRow is Json { date: Date, chargers: List<ChargerNight> }
data Nights is Json { nights: List<NightRow> }

fn list_nights(caller: SignedIn<Text>, request: Request, id: Str) -> Nights {
  now = Clock.now()
  database.read(request, state => {
    permit = access.permit(state, caller, id)
    Study { settings, candidates, car } = permit.study
    days = Calendar(settings)
    past = days.past_nights(now)
    var nights = List<NightRow>()
    for at, replayed in replay_study(state, permit, settings, car, past) {
      var chargers = List<ChargerNight>()
      for index, candidate in candidates {
        chargers.push(charger_night(candidate, replayed.results[index], days, past[at].span))
      }

      nights.push(NightRow { date: replayed.date, chargers })
    }

    Nights { nights }
  })
}

// `house_amps` and each charger's `amps` have an entry for each interval from `start` to `end`.
data NightInFull is Json {
  date: Date,
  start: Text,
  end: Text,
  house_amps: List<List<Amps?>>,
  chargers: List<ChargerNight>,
}

fn show_night(caller: SignedIn<Text>, request: Request, id: Str, date: Date) -> Response {
  now = Clock.now()
  database.read(request, state => {
    permit = access.permit(state, caller, id)
    Study { settings, candidates, car } = permit.study
    days = Calendar(settings)
    past = days.past_nights(now)
    at = error.found(past.find_where(night => night.date == date))
    span = past[at].span
    Detailed { loads, results, draws } = replay_in_detail(state, permit, settings, car, past, at)
    var chargers = List<ChargerNight>()
    for index, amps in take draws {
      shown = charger_night(candidates[index], results[index], days, span)
      chargers.push(ChargerNight { ..shown, amps })
    }

    // This can be megabytes, so it's encoded here, where other requests get their turns.
    http.json_of(200, NightInFull {
      date,
      start: days.show(span.start),
      end: days.show(span.end),
      house_amps: loads.map(load => copy load[..settings.phases]),
      chargers,
    })
  })
}
