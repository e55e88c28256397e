// Replays a study's nights with each of its chargers, beside the loads that the store holds.
import time { Date }
import ./access { Permit }
import ./calendar { NightSpan, Span }
import ./car { Car }
import ./car_night { draws_all_night, next_stay, replay_stay }
import ./charger { Charger }
import ./missing { has_gap, is_gap }
import ./night { Battery, Night, replay_night }
import ./recording { saved_load }
import ./state { State }
import ./study { Candidate, Settings }
import ./totals { Totals, add_up }
import ./units { Amps, Load, Phase }

part replay_proofs

// One night's result for each candidate, in the order that they were added.
pub data Replayed { date: Date, results: List<Night> }

// A candidate's battery on the last of these nights.
fn last_battery(nights: [Replayed], index: Int) -> Battery? {
  (try nights.last()).results[index].battery
}

// Each candidate's result for the night of `date`, which follows the `earlier` ones.
fn replay_candidates(
  candidates: [Candidate],
  settings: Settings,
  car: Car?,
  date: Date,
  earlier: [Replayed],
  loads: [Load],
) -> List<Night> {
  claim result.size == candidates.size
  claim every index, night in result {
    last_night = battery_before(earlier, earlier.size, index)
    is_replay(settings, candidates[index].charger, car, date, last_night, loads, night)
  }

  claim every night in result { (night.outcome is :gap) == has_gap(settings.phases, loads) }

  List.filled_by(candidates.size, index => {
    charger = candidates[index].charger
    driven = car else return replay_night(settings, charger, loads)
    replay_stay(settings, charger, next_stay(driven, date, last_battery(earlier, index)), loads)
  })
}

// Replays each of the `past` nights in order.
pub fn replay_study(
  state: State,
  permit: Permit,
  settings: Settings,
  car: Car?,
  past: [NightSpan],
) -> List<Replayed> {
  claim result.size == past.size
  claim are_replays(state, permit, settings, car, past, result)
  claim every at, replayed in result {
    every night in replayed.results {
      (night.outcome is :gap) == has_saved_gap(state, permit, settings.phases, past[at].span)
    }
  }

  var nights = List<Replayed>()
  for done, NightSpan { date, span } in past {
    invariant nights.size == done

    // The nights so far are replays, so this one gets the right battery from the last of them.
    invariant are_replays(state, permit, settings, car, past, nights)

    loads = recording.loads(state, permit, span)
    prove loads == saved_loads(state, permit, span)
    results = replay_candidates(permit.study.candidates, settings, car, date, nights, loads)
    nights.push(Replayed { date, results })
  }

  nights
}

// One night, with the house's load and each candidate's draw in every interval.
pub data Detailed { loads: List<Load>, results: List<Night>, draws: List<List<Amps>> }

// Replays night `at` of the `past` ones, when it's asked for alone.
pub fn replay_in_detail(
  state: State,
  permit: Permit,
  settings: Settings,
  car: Car?,
  past: [NightSpan],
  at: Int,
) -> Detailed {
  require 0 <= at < past.size
  claim result.loads == saved_loads(state, permit, past[at].span)
  claim result.results.size == result.draws.size == permit.study.candidates.size

  // It's the same night as in a replay of the whole study, and the draws are those behind it.
  claim every whole: List<Replayed> {
    if whole.size == past.size and are_replays(state, permit, settings, car, past, whole) {
      every index, candidate in permit.study.candidates {
        last_night = battery_before(whole, at, index)
        draws = result.draws[index]
        result.results[index] == whole[at].results[index]
          and are_draws(
            settings,
            candidate.charger,
            car,
            past[at].date,
            last_night,
            result.loads,
            draws,
          )
      }
    }
  }

  // Only a battery depends on the earlier nights, which can take seconds to replay.
  var earlier = List<Replayed>()
  if car is not none {
    earlier = replay_study(state, permit, settings, car, past[..at])
  }

  prove every whole: List<Replayed> {
    every index in 0..permit.study.candidates.size {
      if car is not none
          and at <= whole.size
          and are_replays(state, permit, settings, car, past, whole) {
        battery_before(whole, at, index) == battery_before(earlier, at, index)
      }
    }
  } by {
    batteries_agree(state, permit, settings, car, past, whole, earlier, index, at)
  }

  NightSpan { date, span } = past[at]
  candidates = permit.study.candidates
  loads = recording.loads(state, permit, span)
  results = replay_candidates(candidates, settings, car, date, earlier, loads)
  draws = List.filled_by(candidates.size, index => {
    charger = candidates[index].charger
    driven = car else return charger.replay(settings.limit_amps, settings.interval_seconds, loads)
    draws_all_night(settings, charger, next_stay(driven, date, last_battery(earlier, index)), loads)
  })

  Detailed { loads, results, draws }
}

// Each candidate's totals, in the order that they were added.
pub fn study_totals(
  state: State,
  permit: Permit,
  settings: Settings,
  car: Car?,
  past: [NightSpan],
) -> List<Totals> {
  spec gaps = past.count(night => has_saved_gap(state, permit, settings.phases, night.span))
  claim result.size == permit.study.candidates.size

  // Each candidate's totals are those of its own replays.
  claim any replays: List<Replayed> {
    replays.size == past.size
      and are_replays(state, permit, settings, car, past, replays)
      and every index, totals in result {
        totals == add_up(replays.map(night => night.results[index]), car is not none)
      }
  }

  // No night is left out, and none with a gap in the store is counted as met, or as short.
  claim every totals in result {
    totals.nights == past.size
      and totals.nights_with_gaps == gaps
      and totals.nights_met + totals.nights_short == past.size - gaps
  }

  nights = replay_study(state, permit, settings, car, past)
  List.filled_by(permit.study.candidates.size, index => {
    results = nights.map(replayed => replayed.results[index])
    prove every at, night in results {
      (night.outcome is :gap) == has_saved_gap(state, permit, settings.phases, past[at].span)
    }

    add_up(results, has_car: car is not none)
  })
}
