// The routes with which an installer lists the chargers to try in a study.
import error
import format { Flat }
import json { Json }
import server/http { Created, Reply, Request, Response, SignedIn }
import server/verbs { Verbs }
import ./access
import ./charger { Charger, ChargerFields }
import ./state { database }
import ./study { Candidate, invalid }

pub fn add_routes(edit router: http.Router<Text>) {
  router.write("POST /studies/:id/chargers", add)
  router.read("GET /studies/:id/chargers", list)
  router.write("DELETE /studies/:id/chargers/:charger_id", delete)
}

const max_candidates = 20

data ChargerResponse is Json { id: Text, charger: Flat<ChargerFields> }
data ChargersResponse is Json { chargers: List<ChargerResponse> }

fn response_for(candidate: Candidate) -> ChargerResponse {
  ChargerResponse { id: candidate.id, charger: Flat(candidate.charger) }
}

fn add(caller: SignedIn<Text>, request: Request, id: Str, fields: ChargerFields) -> Response {
  charger = Charger.of(copy fields) else fail invalid("min_amps", "must not be above max_amps")
  database.write(request, caller, (state, tx) => {
    permit = access.permit(state, caller, id)
    var changed = permit.study
    if charger.phases.any(phase => phase > changed.settings.phases) {
      fail invalid("phases", "has a phase that the supply doesn't")
    }

    if changed.candidates.size >= max_candidates {
      fail error.conflict(
        "A study has at most {max_candidates} chargers.",
        code: "too_many_chargers",
      )
    }

    candidate = Candidate { id: tx.new_id(), charger }
    changed.candidates.push(candidate)
    permit.save(edit state, changed)
    Created(response_for(candidate)).respond()
  })
}

fn list(caller: SignedIn<Text>, request: Request, id: Str) -> ChargersResponse {
  database.read(request, state => {
    permit = access.permit(state, caller, id)
    ChargersResponse { chargers: permit.study.candidates.map(response_for) }
  })
}

fn delete(caller: SignedIn<Text>, request: Request, id: Str, charger_id: Str) -> Response {
  database.write(request, caller, (state, _) => {
    permit = access.permit(state, caller, id)
    var changed = permit.study
    at = error.found(changed.candidates.find_where(candidate => candidate.id == charger_id))
    _ = changed.candidates.remove(at)
    permit.save(edit state, changed)
    http.empty(204)
  })
}
