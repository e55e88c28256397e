// The routes that replay a study's nights. Nothing is cached, so a late reading or a new setting
// shows at once.
import error
import format { Flat }
import json { Json }
import time { Date }
import server/http { Request, Response, SignedIn }
import server/verbs { Verbs }
import ./access { Permit }
import ./calendar { Calendar }
import ./charger { Charger }
import ./night { Night, Totals, add_up, replay_night }
import ./recording
import ./state { database, State }
import ./study { Candidate, Settings, Study }
import ./units { Amps, Need }

pub fn add_routes(edit router: http.Router<Text>) {
  router.with(http.Options { slow: :finish }, group => {
    group.read("GET /studies/:id/comparison", compare)
    group.read("GET /studies/:id/nights", list_nights)
    group.read("GET /studies/:id/nights/:date", show_night)
    group.with(http.Options { caller_kinds: ["_", "team_key"] }, shared => {
      shared.read("GET /studies/:id/summary", summarize)
    })
  })
}

// One night's result for each candidate, in the order that they were added.
data Replayed { date: Date, results: List<Night> }

fn replay_study(state: State, permit: Permit, settings: Settings, now: Moment) -> List<Replayed> {
  candidates = permit.study.candidates
  Calendar(settings).past_nights(now).map(past => {
    loads = recording.loads(state, permit, past.span)
    results = candidates.map(candidate => replay_night(settings, candidate.charger, loads))
    Replayed { date: past.date, results }
  })
}

data Compared is Json { id: Text, charger: Flat<Charger>, totals: Flat<Totals> }
data Comparison is Json { chargers: List<Compared> }

fn compare(caller: SignedIn<Text>, request: Request, id: Str) -> Comparison {
  now = Clock.now()
  database.read(request, state => {
    permit = access.permit(state, caller, id)
    nights = replay_study(state, permit, permit.study.settings, now)
    var chargers = List<Compared>()
    for index, candidate in permit.study.candidates {
      totals = add_up(nights.map(replayed => replayed.results[index]))
      chargers.push(Compared {
        id: candidate.id,
        charger: Flat(candidate.charger),
        totals: Flat(totals),
      })
    }

    Comparison { chargers }
  })
}

// A homeowner can ask about another need than the study's, without changing it.
data WhatIf is http.Query { need_kwh: Need? }

data Verdict is Json { name: Text, nights_met: Int, nights: Int, verdict: Text }
data Summary is Json { name: Text, need_kwh: Need, chargers: List<Verdict> }

fn summarize(caller: SignedIn<Text>, request: Request, id: Str, what_if: WhatIf) -> Summary {
  (now, members) = (Clock.now(), database.members())
  database.read(request, state => {
    permit = access.permit_with_key(state, members, caller, id, :homeowner)
    need_kwh = what_if.need_kwh else permit.study.settings.need_kwh
    nights = replay_study(state, permit, Settings { ..permit.study.settings, need_kwh }, now)
    var chargers = List<Verdict>()
    for index, candidate in permit.study.candidates {
      totals = add_up(nights.map(replayed => replayed.results[index]))
      chargers.push(Verdict {
        name: candidate.charger.name,
        nights_met: totals.nights_met,
        nights: totals.nights,
        verdict: totals.in_words(need_kwh),
      })
    }

    Summary { name: permit.study.settings.name, need_kwh, chargers }
  })
}

// `amps` is only sent for a single night.
data ChargerNight is Json { id: Text, name: Text, night: Flat<Night>, amps: List<Amps>? = none }

fn charger_night(candidate: Candidate, result: Night) -> ChargerNight {
  ChargerNight { id: candidate.id, name: candidate.charger.name, night: Flat(result) }
}

data NightRow is Json { date: Date, chargers: List<ChargerNight> }
data Nights is Json { nights: List<NightRow> }

fn list_nights(caller: SignedIn<Text>, request: Request, id: Str) -> Nights {
  now = Clock.now()
  database.read(request, state => {
    permit = access.permit(state, caller, id)
    nights = replay_study(state, permit, permit.study.settings, now).map(replayed => {
      var chargers = List<ChargerNight>()
      for index, candidate in permit.study.candidates {
        chargers.push(charger_night(candidate, replayed.results[index]))
      }

      NightRow { date: replayed.date, chargers }
    })

    Nights { nights }
  })
}

// `house_amps` and each charger's `amps` have an entry for each interval from `start` to `end`.
data NightInFull is Json {
  date: Date,
  start: Text,
  end: Text,
  house_amps: List<List<Amps?>>,
  chargers: List<ChargerNight>,
}

fn show_night(caller: SignedIn<Text>, request: Request, id: Str, date: Date) -> Response {
  now = Clock.now()
  database.read(request, state => {
    permit = access.permit(state, caller, id)
    Study { settings, candidates } = permit.study
    days = Calendar(settings)
    nights = days.past_nights(now)
    span = error.found(nights.first_where(past => past.date == date)).span
    loads = recording.loads(state, permit, span)
    chargers = candidates.map(candidate => ChargerNight {
      ..charger_night(candidate, replay_night(settings, candidate.charger, loads)),
      amps: candidate.charger.replay(settings.limit_amps, settings.interval_seconds, loads),
    })

    // This can be megabytes, so it's encoded here, where other requests get their turns.
    http.json_of(200, NightInFull {
      date,
      start: days.show(span.start),
      end: days.show(span.end),
      house_amps: loads.map(load => copy load[..settings.phases]),
      chargers,
    })
  })
}
