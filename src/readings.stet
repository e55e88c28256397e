// The route to which a logger, or its installer, posts readings.
import error
import json { Json }
import server/http { Request, Response, SignedIn }
import server/slots
import server/verbs { Verbs }
import ./access { Permit }
import ./block { block_size, covers, unlogged }
import ./calendar { Calendar, Span }
import ./recording { Logged, saved_load }
import ./state { database, State }
import ./study { Settings, invalid }
import ./units { Amps }

pub fn add_routes(edit router: http.Router<Text>) {
  // A batch with each reading in a different block takes about 0.4 s.
  options = http.Options { max_body: 1 << 20, cpu: 2s, caller_kinds: ["_", "team_key"] }
  router.with(options, group => group.write("POST /studies/:id/readings", add))
}

// The load during the interval that begins `at`, for each phase in order. A null is a phase that
// wasn't measured.
data Reading is Json { at: Moment, amps: List<Amps?> }

data Batch is Json {
  readings: List<Reading> where it.size <= 2_000, "must have at most 2,000 readings",
}

// How far ahead of the server's clock a logger's may be.
const clock_tolerance = 5m

// A full batch with no gaps touches at most five blocks.
const max_ordinary_blocks = 16

fn Batch.is_scattered(self, settings: Settings) -> Bool {
  block_seconds = block_size * settings.interval_seconds
  Set.of(@readings.map(reading => reading.at.seconds() / block_seconds)).size > max_ordinary_blocks
}

// Each block that a batch touches is rewritten while every other writer waits. So scattered batches
// join the store's queue one at a time, whoever sent them, since anyone can get more keys or
// accounts. The rest are refused at once: if they waited, they'd use up the requests that the
// server runs at a time, and keep everyone else out.
const scattered_batches = slots.Limit { name: "scattered batches", max_per_key: 1 }

fn add(caller: SignedIn<Text>, request: Request, id: Str, batch: Batch) -> Response {
  permit = access.permit_with_key(database.state(), database.members(), caller, id, :logger)
  if not batch.is_scattered(permit.study.settings) { return save(caller, request, id, batch) }
  slots.try_run(scattered_batches, "everyone", () => save(caller, request, id, batch)) else {
    busy = error.new(429, "The server is busy. Send these readings again.", code: "busy")
    fail error.with_retry_after(busy, 1s)
  }
}

// Saves all of the readings, or none.
fn save(caller: SignedIn<Text>, request: Request, id: Str, batch: Batch) -> Response {
  database.write(request, caller, (state, tx) => {
    permit = access.permit_with_key(state, tx.members, caller, id, :logger)
    record(edit state, permit, batch.readings, tx.now)
    http.empty(204)
  })
}

// This doesn't ask the calendar, so that a slip there can't change the claims along with the code.
spec fn Reading.begins(self, slot: Int, settings: Settings) -> Bool {
  @at.micros() == slot * settings.interval_seconds * 1_000_000
}

spec fn Reading.on_phase(self, phase: Size) -> Amps? {
  if phase < @amps.size { @amps[phase] } else { none }
}

spec fn Reading.is_acceptable(self, settings: Settings, period: Span, now: Moment) -> Bool {
  length = settings.interval_seconds * 1_000_000
  @at.micros() % length == 0
    and period.start <= @at.micros() / length < period.end
    and @at <= now + 5m
    and @amps.size == settings.phases
}

fn record(edit state: State, permit: Permit, readings: [Reading], now: Moment) {
  spec settings = permit.study.settings
  claim if fails { identical(state, old state) }
  claim recording.only_adds_readings(old state, state, permit)

  // Every load that was posted is in the store, at its own time and phase, unless a higher one is.
  claim if succeeds {
    every reading in readings {
      every slot: Size {
        if reading.begins(slot, settings) {
          every phase in 0..3 {
            covers(saved_load(state, permit, slot)[phase], reading.on_phase(phase))
          }
        }
      }
    }
  }

  // Nothing else changes, so a load that was never posted stays missing.
  claim every slot: Size {
    every phase in 0..3 {
      kept = saved_load(state, permit, slot)[phase]
      kept == saved_load(old state, permit, slot)[phase] or any reading in readings {
        reading.begins(slot, settings) and reading.on_phase(phase) == kept
      }
    }
  }

  recording.save(edit state, permit, place(readings, permit.study.settings, now))
}

// Finds each reading's slot, or fails with 400 at the first one that doesn't belong in the study.
fn place(readings: [Reading], settings: Settings, now: Moment) -> List<Logged> {
  claim succeeds == every reading in readings {
    reading.is_acceptable(settings, Calendar(settings).period(), now)
  }

  claim if succeeds { result.size == readings.size }
  claim if succeeds {
    every index, logged in result {
      readings[index].begins(logged.slot, settings)
        and every phase in 0..3 { logged.load[phase] == readings[index].on_phase(phase) }
    }
  }

  days = Calendar(settings)
  period = days.period()
  var placed = List<Logged>()
  for index, reading in readings {
    slot = days.slot_at(reading.at)
      else fail invalid("readings[{index}].at", "must be a multiple of interval_seconds")
    if not period.has(slot) {
      fail invalid("readings[{index}].at", "is outside the study's days")
    }

    if reading.at > now + clock_tolerance {
      fail invalid("readings[{index}].at", "is in the future")
    }

    if reading.amps.size != settings.phases {
      fail invalid("readings[{index}].amps", "must have one entry for each phase")
    }

    var load = unlogged
    for phase, amps in reading.amps { load[phase] = amps }
    placed.push(Logged { slot, load })
  }

  placed
}
