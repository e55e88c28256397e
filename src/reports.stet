// The routes that replay a study's nights. Nothing is cached, so a late reading or a new setting
// shows at once.
import error
import format { Flat }
import json { Json }
import time { Date }
import server/http { Request, Response, SignedIn }
import server/verbs { Verbs }
import ./access { Permit }
import ./calendar { Calendar, NightSpan, Span }
import ./car { Car, Charge, driven_daily }
import ./car_night { car_draws, next_stay, replay_stay }
import ./charger { Charger }
import ./night { Battery, Night, Totals, add_up, replay_night }
import ./recording { saved_load }
import ./state { database, State }
import ./study { Candidate, Settings, Study }
import ./units { Amps, Energy, Load, Need, Phase }

pub fn add_routes(edit router: http.Router<Text>) {
  router.with(http.Options { slow: :finish }, group => {
    group.read("GET /studies/:id/comparison", compare)
    group.read("GET /studies/:id/nights", list_nights)
    group.read("GET /studies/:id/nights/:date", show_night)
    group.with(http.Options { caller_kinds: ["_", "team_key"] }, shared => {
      shared.read("GET /studies/:id/summary", summarize)
    })
  })
}

// One night's result for each candidate, in the order that they were added.
data Replayed { date: Date, results: List<Night> }

// A candidate's battery on the last of these nights.
fn last_battery(nights: [Replayed], index: Int) -> Battery? {
  (try nights.last()).results[index].battery
}

// Whether the store lacks a reading for any of the supply's phases, at any time in the span.
spec fn has_gap(state: State, permit: Permit, phases: Phase, span: Span) -> Bool {
  any slot in span.start..span.end {
    any phase in 0..phases { saved_load(state, permit, slot)[phase] is none }
  }
}

spec fn saved_loads(state: State, permit: Permit, span: Span) -> [Load] {
  range_list(span.start, span.end).map(slot => saved_load(state, permit, slot))
}

// Whether each charger was replayed beside just what the store holds for each night, and any car
// came to it from that same charger's night before.
spec fn are_replays(
  state: State,
  permit: Permit,
  settings: Settings,
  car: Car?,
  past: [NightSpan],
  nights: [Replayed],
) -> Bool {
  nights.size <= past.size
    and (every at, replayed in nights {
      replayed.date == past[at].date and replayed.results.size == permit.study.candidates.size
    })
    and every at, replayed in nights {
      every index, candidate in permit.study.candidates {
        last_night = battery_before(nights, at, index)
        loads = saved_loads(state, permit, past[at].span)
        is_replay(
          settings,
          candidate.charger,
          car,
          past[at].date,
          last_night,
          loads,
          replayed.results[index],
        )
      }
    }
}

spec fn battery_before(nights: [Replayed], at: Int, index: Int) -> Battery? {
  (try (try nights.get(at - 1)).results.get(index)).battery
}

spec fn is_replay(
  settings: Settings,
  charger: Charger,
  car: Car?,
  date: Date,
  last_night: Battery?,
  loads: [Load],
  night: Night,
) -> Bool {
  if loads.size > Size.max_items() { return false }
  match car {
    some(driven) => next_stay(driven, date, last_night) returns _
      and replay_stay(settings, charger, next_stay(driven, date, last_night), loads) returns _
      and night == replay_stay(settings, charger, next_stay(driven, date, last_night), loads)
    none => night == replay_night(settings, charger, loads)
  }
}

fn replay_study(
  state: State,
  permit: Permit,
  settings: Settings,
  car: Car?,
  past: [NightSpan],
) -> List<Replayed> {
  claim result.size == past.size
  claim are_replays(state, permit, settings, car, past, result)
  claim every at, replayed in result {
    every night in replayed.results {
      (night.outcome is :gap) == has_gap(state, permit, settings.phases, past[at].span)
    }
  }

  var nights = List<Replayed>()
  for done, NightSpan { date, span } in past {
    invariant nights.size == done
    invariant are_replays(state, permit, settings, car, past, nights)
    invariant every at, replayed in nights {
      every night in replayed.results {
        (night.outcome is :gap) == has_gap(state, permit, settings.phases, past[at].span)
      }
    }

    loads = recording.loads(state, permit, span)
    prove loads == saved_loads(state, permit, span)

    var results = List<Night>()
    for index, candidate in permit.study.candidates {
      invariant results.size == index
      invariant every other, night in results {
        charger = permit.study.candidates[other].charger
        last_night = battery_before(nights, done, other)
        is_replay(settings, charger, car, date, last_night, loads, night)
      }

      invariant every night in results {
        (night.outcome is :gap) == has_gap(state, permit, settings.phases, span)
      }

      results.push(match car {
        some(driven) => {
          stay = next_stay(driven, date, last_battery(nights, index))
          replay_stay(settings, candidate.charger, stay, loads)
        }
        none => replay_night(settings, candidate.charger, loads)
      })
    }

    nights.push(Replayed { date, results })
  }

  nights
}

// A gap never flatters a later night. Take any `later` store that differs only in readings that are
// missing now: each night that's met now is met there too.
pub proof fn gaps_never_flatter(
  state: State,
  later: State,
  permit: Permit,
  settings: Settings,
  car: Car,
  past: [NightSpan],
  shown: [Replayed],
  real: [Replayed],
  index: Int,
  at: Int,
) {
  require every slot: Size {
    every phase in 0..3 {
      saved_load(state, permit, slot)[phase] is none
        or saved_load(later, permit, slot)[phase] == saved_load(state, permit, slot)[phase]
    }
  }

  require are_replays(state, permit, settings, car, past, shown)
  require are_replays(later, permit, settings, car, past, real)
  require 0 <= at < shown.size == real.size and 0 <= index < permit.study.candidates.size
  claim if shown[at].results[index].outcome is :met { real[at].results[index].outcome is :met }
  claim shown[at].results[index].battery is some(cautious)
    and real[at].results[index].battery is some(actual)
    and cautious.leave_kwh <= actual.leave_kwh
    and cautious.need_kwh == actual.need_kwh
  decreases at

  if at > 0 {
    gaps_never_flatter(state, later, permit, settings, car, past, shown, real, index, at - 1)
  }

  charger = permit.study.candidates[index].charger
  NightSpan { date, span } = past[at]
  (known, filled) = (saved_loads(state, permit, span), saved_loads(later, permit, span))
  prove is_replay(
    settings,
    charger,
    car,
    date,
    battery_before(shown, at, index),
    known,
    shown[at].results[index],
  )
  prove is_replay(
    settings,
    charger,
    car,
    date,
    battery_before(real, at, index),
    filled,
    real[at].results[index],
  )
  stay = next_stay(car, date, battery_before(shown, at, index))
  fuller = next_stay(car, date, battery_before(real, at, index))
  car_night.leaves_with_no_less(settings, charger, stay, fuller, known, filled)
}

// Each candidate's totals, in the order that they were added.
fn study_totals(
  state: State,
  permit: Permit,
  settings: Settings,
  car: Car?,
  past: [NightSpan],
) -> List<Totals> {
  spec gaps = past.count(night => has_gap(state, permit, settings.phases, night.span))
  claim result.size == permit.study.candidates.size

  // Each candidate's totals are those of its own replays.
  claim any replays: List<Replayed> {
    replays.size == past.size
      and are_replays(state, permit, settings, car, past, replays)
      and every index, totals in result {
        totals == add_up(replays.map(night => night.results[index]))
      }
  }

  // No night is left out, and none with a gap in the store is counted as met, or as short.
  claim every totals in result {
    totals.nights == past.size
      and totals.nights_with_gaps == gaps
      and totals.nights_met + totals.nights_short == past.size - gaps
  }

  nights = replay_study(state, permit, settings, car, past)
  List.filled_by(permit.study.candidates.size, index => {
    results = nights.map(replayed => replayed.results[index])
    prove every at, night in results {
      (night.outcome is :gap) == has_gap(state, permit, settings.phases, past[at].span)
    }

    add_up(results)
  })
}

fn past_nights(permit: Permit, now: Moment) -> List<NightSpan> {
  Calendar(permit.study.settings).past_nights(now)
}

data Compared is Json {
  id: Text,
  charger: Flat<Charger>,
  totals: Flat<Totals>,
  nights_full: Int?,
  shortfall_kwh: Energy?,
}

data Comparison is Json { chargers: List<Compared> }

fn compare(caller: SignedIn<Text>, request: Request, id: Str) -> Comparison {
  now = Clock.now()
  database.read(request, state => {
    permit = access.permit(state, caller, id)
    Study { settings, car, .. } = permit.study
    totals = study_totals(state, permit, settings, car, past_nights(permit, now))
    var chargers = List<Compared>()
    for index, candidate in permit.study.candidates {
      chargers.push(Compared {
        id: candidate.id,
        charger: Flat(candidate.charger),
        totals: Flat(totals[index]),
        nights_full: car.map(_ => totals[index].nights_full),
        shortfall_kwh: car.map(_ => totals[index].shortfall_kwh),
      })
    }

    Comparison { chargers }
  })
}

// A homeowner can ask about another need than the study's, without changing it.
data WhatIf is http.Query { need_kwh: Need? }

data Verdict is Json { name: Text, nights_met: Int, nights: Int, verdict: Text }

// It has none of the car's figures, which only the installer may see.
data Summary { name: Text, need_kwh: Need?, chargers: List<Verdict> }
Summary is Json { writes_null = true }

fn summarize(caller: SignedIn<Text>, request: Request, id: Str, what_if: WhatIf) -> Summary {
  (now, members) = (Clock.now(), database.members())
  database.read(request, state => {
    permit = access.permit_with_key(state, members, caller, id, :homeowner)
    var settings = copy permit.study.settings, car = permit.study.car
    if what_if.need_kwh is some(asked) {
      settings.need_kwh = asked
      car = car.map(saved => driven_daily(saved, asked))
    }

    need_kwh: Need? = if car is none { settings.need_kwh } else { what_if.need_kwh }
    totals = study_totals(state, permit, settings, car, past_nights(permit, now))
    var chargers = List<Verdict>()
    for index, candidate in permit.study.candidates {
      chargers.push(Verdict {
        name: candidate.charger.name,
        nights_met: totals[index].nights_met,
        nights: totals[index].nights,
        verdict: totals[index].in_words(need_kwh),
      })
    }

    Summary { name: permit.study.settings.name, need_kwh, chargers }
  })
}

// `amps` is only sent for a single night, and the battery's fields only if the study has a car.
data ChargerNight is Json {
  id: Text,
  name: Text,
  night: Flat<Night>,
  arrive_kwh: Charge?,
  leave_kwh: Charge?,
  need_kwh: Charge?,
  full_at: Text??,  // null if the battery didn't fill
  amps: List<Amps>? = none,
}

fn charger_night(candidate: Candidate, result: Night, days: Calendar, span: Span) -> ChargerNight {
  ChargerNight {
    id: candidate.id,
    name: candidate.charger.name,
    night: Flat(result),
    arrive_kwh: result.battery?.arrive_kwh,
    leave_kwh: result.battery?.leave_kwh,
    need_kwh: result.battery?.need_kwh,
    full_at: result.battery.map(battery => {
      battery.full_after.map(intervals => days.show(span.start + intervals))
    }),
  }
}

data NightRow is Json { date: Date, chargers: List<ChargerNight> }
data Nights is Json { nights: List<NightRow> }

fn list_nights(caller: SignedIn<Text>, request: Request, id: Str) -> Nights {
  now = Clock.now()
  database.read(request, state => {
    permit = access.permit(state, caller, id)
    Study { settings, candidates, car } = permit.study
    days = Calendar(settings)
    past = days.past_nights(now)
    var nights = List<NightRow>()
    for at, replayed in replay_study(state, permit, settings, car, past) {
      var chargers = List<ChargerNight>()
      for index, candidate in candidates {
        chargers.push(charger_night(candidate, replayed.results[index], days, past[at].span))
      }

      nights.push(NightRow { date: replayed.date, chargers })
    }

    Nights { nights }
  })
}

// `house_amps` and each charger's `amps` have an entry for each interval from `start` to `end`.
data NightInFull is Json {
  date: Date,
  start: Text,
  end: Text,
  house_amps: List<List<Amps?>>,
  chargers: List<ChargerNight>,
}

fn show_night(caller: SignedIn<Text>, request: Request, id: Str, date: Date) -> Response {
  now = Clock.now()
  database.read(request, state => {
    permit = access.permit(state, caller, id)
    Study { settings, candidates, car } = permit.study
    days = Calendar(settings)
    nights = days.past_nights(now)
    at = error.found(nights.find_where(past => past.date == date))
    span = nights[at].span

    // Only a battery depends on the earlier nights, which can take seconds to replay.
    earlier = replay_study(state, permit, settings, car, nights[..if car is none { 0 } else { at }])
    loads = recording.loads(state, permit, span)
    var chargers = List<ChargerNight>()
    for index, candidate in candidates {
      charger = candidate.charger
      (result, amps) = match car {
        some(driven) => {
          stay = next_stay(driven, date, last_battery(earlier, index))
          (replay_stay(settings, charger, stay, loads), car_draws(settings, charger, stay, loads))
        }
        none => (
          replay_night(settings, charger, loads),
          charger.replay(settings.limit_amps, settings.interval_seconds, loads),
        )
      }

      chargers.push(ChargerNight { ..charger_night(candidate, result, days, span), amps })
    }

    // This can be megabytes, so it's encoded here, where other requests get their turns.
    http.json_of(200, NightInFull {
      date,
      start: days.show(span.start),
      end: days.show(span.end),
      house_amps: loads.map(load => copy load[..settings.phases]),
      chargers,
    })
  })
}
