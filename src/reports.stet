// The routes that replay a study's nights. Nothing is cached, so a late reading or a new setting
// shows at once.
import error
import time { Date }
import server/http { Request, Response, SignedIn }
import server/verbs { Verbs }
import ./access
import ./calendar { Calendar }
import ./car { Car }
import ./replay { Detailed, replay_in_detail, replay_study, study_totals }
import ./report_replies {
  ChargerNight, Compared, Comparison, NightInFull, NightRow, Nights, Summary, Verdict,
}
import ./state { database }
import ./study { Study }
import ./units { Need }

pub fn add_routes(edit router: http.Router<Text>) {
  router.with(http.Options { slow: :finish }, group => {
    group.read("GET /studies/:id/comparison", compare)
    group.read("GET /studies/:id/nights", list_nights)
    group.read("GET /studies/:id/nights/:date", show_night)
    group.with(http.Options { caller_kinds: ["_", "team_key"] }, shared => {
      shared.read("GET /studies/:id/summary", summarize)
    })
  })
}

fn compare(caller: SignedIn<Text>, request: Request, id: Str) -> Comparison {
  now = Clock.now()
  database.read(request, state => {
    permit = access.permit(state, caller, id)
    Study { settings, car, .. } = permit.study
    past = Calendar(settings).past_nights(now)
    totals = study_totals(state, permit, settings, car, past)
    var chargers = List<Compared>()
    for index, candidate in permit.study.candidates {
      chargers.push(Compared(candidate, totals[index]))
    }

    Comparison { chargers }
  })
}

// A homeowner can ask about another need than the study's, without changing it.
data WhatIf is http.Query { need_kwh: Need? }

fn summarize(caller: SignedIn<Text>, request: Request, id: Str, what_if: WhatIf) -> Summary {
  (now, members) = (Clock.now(), database.members())
  database.read(request, state => {
    permit = access.permit_with_key(state, members, caller, id, :homeowner)
    var settings = copy permit.study.settings, car: Car? = permit.study.car
    if what_if.need_kwh is some(asked) {
      settings.need_kwh = asked
      car = car.map(saved => saved.driven_daily(asked))
    }

    need_kwh: Need? = if car is none { settings.need_kwh } else { what_if.need_kwh }
    past = Calendar(settings).past_nights(now)
    totals = study_totals(state, permit, settings, car, past)
    var chargers = List<Verdict>()
    for index, candidate in permit.study.candidates {
      chargers.push(Verdict(candidate, totals[index], need_kwh))
    }

    Summary { name: permit.study.settings.name, need_kwh, chargers }
  })
}

fn list_nights(caller: SignedIn<Text>, request: Request, id: Str) -> Nights {
  now = Clock.now()
  database.read(request, state => {
    permit = access.permit(state, caller, id)
    Study { settings, candidates, car } = permit.study
    days = Calendar(settings)
    past = days.past_nights(now)
    var nights = List<NightRow>()
    for at, replayed in replay_study(state, permit, settings, car, past) {
      var chargers = List<ChargerNight>()
      for index, candidate in candidates {
        chargers.push(ChargerNight(candidate, replayed.results[index], days, past[at].span))
      }

      nights.push(NightRow { date: replayed.date, chargers })
    }

    Nights { nights }
  })
}

fn show_night(caller: SignedIn<Text>, request: Request, id: Str, date: Date) -> Response {
  now = Clock.now()
  database.read(request, state => {
    permit = access.permit(state, caller, id)
    Study { settings, candidates, car } = permit.study
    days = Calendar(settings)
    past = days.past_nights(now)
    at = error.found(past.find_where(night => night.date == date))
    span = past[at].span
    Detailed { loads, results, draws } = replay_in_detail(state, permit, settings, car, past, at)
    var chargers = List<ChargerNight>()
    for index, amps in take draws {
      shown = ChargerNight(candidates[index], results[index], days, span)
      chargers.push(ChargerNight { ..shown, amps })
    }

    // This can be megabytes, so it's encoded here, where other requests get their turns.
    http.json_of(200, NightInFull {
      date,
      start: days.show(span.start),
      end: days.show(span.end),
      house_amps: loads.map(load => copy load[..settings.phases]),
      chargers,
    })
  })
}
