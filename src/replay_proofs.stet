// What it means to replay a study, and why a gap never flatters a later night.
part of replay

// Whether what the store holds has a gap at any time in the span.
spec fn has_saved_gap(state: State, permit: Permit, phases: Phase, span: Span) -> Bool {
  any slot in span.start..span.end { is_gap(phases, saved_load(state, permit, slot)) }
}

spec fn saved_loads(state: State, permit: Permit, span: Span) -> [Load] {
  range_list(span.start, span.end).map(slot => saved_load(state, permit, slot))
}

// Whether each charger was replayed beside just what the store holds for each night, and any car
// came to it from that same charger's night before.
spec fn are_replays(
  state: State,
  permit: Permit,
  settings: Settings,
  car: Car?,
  past: [NightSpan],
  nights: [Replayed],
) -> Bool {
  nights.size <= past.size
    and (every at, replayed in nights {
      replayed.date == past[at].date and replayed.results.size == permit.study.candidates.size
    })
    and every at, replayed in nights {
      every index, candidate in permit.study.candidates {
        last_night = battery_before(nights, at, index)
        loads = saved_loads(state, permit, past[at].span)
        is_replay(
          settings,
          candidate.charger,
          car,
          past[at].date,
          last_night,
          loads,
          replayed.results[index],
        )
      }
    }
}

spec fn battery_before(nights: [Replayed], at: Int, index: Int) -> Battery? {
  (try (try nights.get(at - 1)).results.get(index)).battery
}

spec fn is_replay(
  settings: Settings,
  charger: Charger,
  car: Car?,
  date: Date,
  last_night: Battery?,
  loads: [Load],
  night: Night,
) -> Bool {
  if loads.size > Size.max_items() { return false }
  match car {
    some(driven) => next_stay(driven, date, last_night) returns _
      and replay_stay(settings, charger, next_stay(driven, date, last_night), loads) returns _
      and night == replay_stay(settings, charger, next_stay(driven, date, last_night), loads)
    none => night == replay_night(settings, charger, loads)
  }
}

// Whether these are the draws of that same replay.
spec fn are_draws(
  settings: Settings,
  charger: Charger,
  car: Car?,
  date: Date,
  last_night: Battery?,
  loads: [Load],
  draws: [Amps],
) -> Bool {
  if loads.size > Size.max_items() { return false }
  match car {
    some(driven) => next_stay(driven, date, last_night) returns _
      and draws_all_night(settings, charger, next_stay(driven, date, last_night), loads) returns _
      and draws == draws_all_night(settings, charger, next_stay(driven, date, last_night), loads)
    none => draws == charger.replay(settings.limit_amps, settings.interval_seconds, loads)
  }
}

// Any two replays of a study bring the same battery to night `at`.
proof fn batteries_agree(
  state: State,
  permit: Permit,
  settings: Settings,
  car: Car?,
  past: [NightSpan],
  one: [Replayed],
  other: [Replayed],
  index: Int,
  at: Int,
) {
  require are_replays(state, permit, settings, car, past, one)
  require are_replays(state, permit, settings, car, past, other)
  require 0 <= at <= min(one.size, other.size) and 0 <= index < permit.study.candidates.size
  claim battery_before(one, at, index) == battery_before(other, at, index)
  decreases at

  if at > 0 {
    batteries_agree(state, permit, settings, car, past, one, other, index, at - 1)
  }
}

// A gap never flatters a later night. Take any `later` store that differs only in readings that are
// missing now: each night that's met now is met there too.
pub proof fn gaps_never_flatter(
  state: State,
  later: State,
  permit: Permit,
  settings: Settings,
  car: Car,
  past: [NightSpan],
  shown: [Replayed],
  real: [Replayed],
  index: Int,
  at: Int,
) {
  require every slot: Size {
    every phase in 0..3 {
      saved_load(state, permit, slot)[phase] is none
        or saved_load(later, permit, slot)[phase] == saved_load(state, permit, slot)[phase]
    }
  }

  require are_replays(state, permit, settings, car, past, shown)
  require are_replays(later, permit, settings, car, past, real)
  require 0 <= at < shown.size == real.size and 0 <= index < permit.study.candidates.size
  claim if shown[at].results[index].outcome is :met { real[at].results[index].outcome is :met }
  claim shown[at].results[index].battery is some(cautious)
    and real[at].results[index].battery is some(actual)
    and cautious.leave_kwh <= actual.leave_kwh
    and cautious.need_kwh == actual.need_kwh
  decreases at

  if at > 0 {
    gaps_never_flatter(state, later, permit, settings, car, past, shown, real, index, at - 1)
  }

  charger = permit.study.candidates[index].charger
  NightSpan { date, span } = past[at]
  (known, filled) = (saved_loads(state, permit, span), saved_loads(later, permit, span))
  prove is_replay(
    settings,
    charger,
    car,
    date,
    battery_before(shown, at, index),
    known,
    shown[at].results[index],
  )
  prove is_replay(
    settings,
    charger,
    car,
    date,
    battery_before(real, at, index),
    filled,
    real[at].results[index],
  )
  stay = next_stay(car, date, battery_before(shown, at, index))
  fuller = next_stay(car, date, battery_before(real, at, index))
  car_night.leaves_with_no_less(settings, charger, stay, fuller, known, filled)
}
