// The routes with which an installer lets a logger or a homeowner into one study. Each has one key,
// which is sent as a bearer token.
import json
import server/api_keys
import server/auth
import server/http { Request, Response, SignedIn }
import server/verbs { Verbs }
import ./access
import ./state { database }
import ./study { Holder }

pub fn add_routes(edit router: http.Router<Text>) {
  router.write("POST /studies/:id/keys/:holder", issue)
  router.write("DELETE /studies/:id/keys/:holder", revoke)
}

// The new key replaces any earlier one, and this is the only time that it's shown.
fn issue(caller: SignedIn<Text>, request: Request, id: Str, holder: Holder) -> Response {
  token = auth.new_prefixed_token("key_")
  database
    .write(request, caller, (state, tx) => {
      _ = access.permit(state, caller, id)
      team = holder.team(id)
      api_keys.revoke_team_keys(edit tx, team)
      _ = api_keys.add(edit tx, caller, holder.name, token, rights: :team(team))
      http.json(201, json.object().put("holder", holder.name).finish())
    })
    .with_token("key", token)
}

fn revoke(caller: SignedIn<Text>, request: Request, id: Str, holder: Holder) -> Response {
  database.write(request, caller, (state, tx) => {
    _ = access.permit(state, caller, id)
    api_keys.revoke_team_keys(edit tx, holder.team(id))
    http.empty(204)
  })
}
