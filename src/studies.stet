// The routes with which an installer manages studies.
import error
import format { Flat }
import json { Json }
import server/http { Created, Reply, Request, Response, SignedIn }
import server/jobs
import server/private_rows { Private }
import server/verbs { Verbs }
import ./access
import ./calendar { Calendar }
import ./recording
import ./state { database }
import ./study { Settings, Study }

pub fn add_routes(edit router: http.Router<Text>) {
  router.write("POST /studies", create)
  router.read("GET /studies", list)
  router.read("GET /studies/:id", show)
  router.write("PATCH /studies/:id", amend)
  router.write("DELETE /studies/:id", delete)
  router.background(() => {
    jobs.when_due(
      database,
      state => state.purges.times(it => it.due),
      (state, tx, key) => state.purge_some(edit tx, key),
    )
  })
}

data StudyResponse is Json { id: Text, settings: Flat<Settings> }

fn create(caller: SignedIn<Text>, request: Request, settings: Settings) -> Response {
  settings.validate()
  database.write(request, caller, (state, tx) => {
    id = tx.new_id()
    state.studies.insert(id, Private(tx.user_id, Study { settings }))
    Created(StudyResponse { id, settings: Flat(settings) }).respond()
  })
}

type PageSize = Int where 1 <= it <= 200
data Wanted is http.Query { from: Text = "", limit: PageSize = 50 }

data StudiesResponse { studies: List<StudyResponse>, next: Text? }
StudiesResponse is Json { writes_null = true }

fn list(caller: SignedIn<Text>, request: Request, wanted: Wanted) -> StudiesResponse {
  database.read(request, state => {
    rows = state.studies.all_with_key(it => it.installer, caller.id)
    page = rows.page(wanted.from, wanted.limit, (id, stored) => {
      found = try access.own_study(caller, stored)
      StudyResponse { id, settings: Flat(found.settings) }
    })

    StudiesResponse { studies: page.items, next: page.next }
  })
}

// The two times let an installer see that the logger is working.
data StudyDetails { id: Text, settings: Flat<Settings>, first_reading: Text?, last_reading: Text? }
StudyDetails is Json { writes_null = true }

fn show(caller: SignedIn<Text>, request: Request, id: Str) -> StudyDetails {
  database.read(request, state => {
    permit = access.permit(state, caller, id)
    days = Calendar(permit.study.settings)
    logged = recording.extent(state, permit)
    StudyDetails {
      id,
      settings: Flat(permit.study.settings),
      first_reading: logged.map(span => days.show(span.start)),
      last_reading: logged.map(span => days.show(span.end - 1)),
    }
  })
}

// Replays are worked out when they're asked for, so a new limit or night applies to all of them.
fn amend(
  caller: SignedIn<Text>,
  request: Request,
  id: Str,
  patch: http.Patch<Settings>,
) -> Response {
  database.write(request, caller, (state, _) => {
    permit = access.permit(state, caller, id)
    current = permit.study.settings
    settings = patch.applied_to(current)
    settings.validate()

    // Stored readings would be misread.
    if settings.phases != current.phases or settings.interval_seconds != current.interval_seconds {
      fail error.conflict("A study's phases and interval can't be changed.", code: "fixed_setting")
    }

    if recording.extent(state, permit) is some(logged)
        and not Calendar(settings).period().covers(logged) {
      fail error.conflict("Those days would leave out some readings.", code: "readings_left_out")
    }

    permit.save(edit state, Study { ..permit.study, settings })
    http.json_of(200, StudyResponse { id, settings: Flat(settings) })
  })
}

fn delete(caller: SignedIn<Text>, request: Request, id: Str) -> Response {
  database.write(request, caller, (state, tx) => {
    permit = access.permit(state, caller, id)
    state.remove_study(edit tx, permit.installer(), id)
    http.empty(204)
  })
}
