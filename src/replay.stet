// Replays a study's nights with each of its chargers, beside the loads that the store holds.
import time { Date }
import ./access { Permit }
import ./calendar { NightSpan, Span }
import ./car { Car }
import ./car_night { next_stay, replay_stay }
import ./charger { Charger }
import ./night { Battery, Night, Totals, add_up, replay_night }
import ./recording { saved_load }
import ./state { State }
import ./study { Settings }
import ./units { Load, Phase }

part replay_proofs

// One night's result for each candidate, in the order that they were added.
pub data Replayed { date: Date, results: List<Night> }

// A candidate's battery on the last of these nights.
pub fn last_battery(nights: [Replayed], index: Int) -> Battery? {
  (try nights.last()).results[index].battery
}

pub fn replay_study(
  state: State,
  permit: Permit,
  settings: Settings,
  car: Car?,
  past: [NightSpan],
) -> List<Replayed> {
  claim result.size == past.size
  claim are_replays(state, permit, settings, car, past, result)
  claim every at, replayed in result {
    every night in replayed.results {
      (night.outcome is :gap) == has_gap(state, permit, settings.phases, past[at].span)
    }
  }

  var nights = List<Replayed>()
  for done, NightSpan { date, span } in past {
    invariant nights.size == done
    invariant are_replays(state, permit, settings, car, past, nights)
    invariant every at, replayed in nights {
      every night in replayed.results {
        (night.outcome is :gap) == has_gap(state, permit, settings.phases, past[at].span)
      }
    }

    loads = recording.loads(state, permit, span)
    prove loads == saved_loads(state, permit, span)

    var results = List<Night>()
    for index, candidate in permit.study.candidates {
      invariant results.size == index
      invariant every other, night in results {
        charger = permit.study.candidates[other].charger
        last_night = battery_before(nights, done, other)
        is_replay(settings, charger, car, date, last_night, loads, night)
      }

      invariant every night in results {
        (night.outcome is :gap) == has_gap(state, permit, settings.phases, span)
      }

      results.push(match car {
        some(driven) => {
          stay = next_stay(driven, date, last_battery(nights, index))
          replay_stay(settings, candidate.charger, stay, loads)
        }
        none => replay_night(settings, candidate.charger, loads)
      })
    }

    nights.push(Replayed { date, results })
  }

  nights
}

// Each candidate's totals, in the order that they were added.
pub fn study_totals(
  state: State,
  permit: Permit,
  settings: Settings,
  car: Car?,
  past: [NightSpan],
) -> List<Totals> {
  spec gaps = past.count(night => has_gap(state, permit, settings.phases, night.span))
  claim result.size == permit.study.candidates.size

  // Each candidate's totals are those of its own replays.
  claim any replays: List<Replayed> {
    replays.size == past.size
      and are_replays(state, permit, settings, car, past, replays)
      and every index, totals in result {
        totals == add_up(replays.map(night => night.results[index]))
      }
  }

  // No night is left out, and none with a gap in the store is counted as met, or as short.
  claim every totals in result {
    totals.nights == past.size
      and totals.nights_with_gaps == gaps
      and totals.nights_met + totals.nights_short == past.size - gaps
  }

  nights = replay_study(state, permit, settings, car, past)
  List.filled_by(permit.study.candidates.size, index => {
    results = nights.map(replayed => replayed.results[index])
    prove every at, night in results {
      (night.outcome is :gap) == has_gap(state, permit, settings.phases, past[at].span)
    }

    add_up(results)
  })
}
