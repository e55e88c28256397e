// The route to which a logger, or its installer, posts readings.
import json { Json }
import server/http { Request, Response, SignedIn }
import server/verbs { Verbs }
import ./access
import ./block { unlogged }
import ./calendar { Calendar }
import ./recording { Logged }
import ./state { database }
import ./study { Settings, invalid }
import ./units { Amps }

pub fn add_routes(edit router: http.Router<Text>) {
  // A batch with each reading in a different block takes about 0.4 s.
  options = http.Options { max_body: 1 << 20, cpu: 2s, caller_kinds: ["_", "team_key"] }
  router.with(options, group => group.write("POST /studies/:id/readings", add))
}

// The load during the interval that begins `at`, for each phase in order. A null is a phase that
// wasn't measured.
data Reading is Json { at: Moment, amps: List<Amps?> }

data Batch is Json {
  readings: List<Reading> where it.size <= 2_000, "must have at most 2,000 readings",
}

// How far ahead of the server's clock a logger's may be.
const clock_tolerance = 5m

// Saves all of the readings, or none.
fn add(caller: SignedIn<Text>, request: Request, id: Str, batch: Batch) -> Response {
  database.write(request, caller, (state, tx) => {
    permit = access.permit_with_key(state, tx.members, caller, id, :logger)
    recording.save(edit state, permit, place(batch.readings, permit.study.settings, tx.now))
    http.empty(204)
  })
}

// Finds each reading's slot, or fails with 400 at the first one that doesn't belong in the study.
fn place(readings: [Reading], settings: Settings, now: Moment) -> List<Logged> {
  days = Calendar(settings)
  period = days.period()
  var placed = List<Logged>()
  for index, reading in readings {
    slot = days.slot_at(reading.at)
      else fail invalid("readings[{index}].at", "must be a multiple of interval_seconds")
    if not period.has(slot) {
      fail invalid("readings[{index}].at", "is outside the study's days")
    }

    if reading.at > now + clock_tolerance {
      fail invalid("readings[{index}].at", "is in the future")
    }

    if reading.amps.size != settings.phases {
      fail invalid("readings[{index}].amps", "must have one entry for each phase")
    }

    var load = unlogged
    for phase, amps in reading.amps { load[phase] = amps }
    placed.push(Logged { slot, load })
  }

  placed
}
