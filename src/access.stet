// Who may do what. Handlers look inside rows only through these functions, and don't test the
// caller themselves.
import error
import server/api_keys
import server/http { SignedIn }
import server/members { Members }
import server/private_rows { Private, Reader }
import ./block { Block }
import ./state { State }
import ./study { Holder, Study }

// Returns none unless the caller is the study's installer. A list calls this for each row.
pub fn own_study(caller: SignedIn<Text>, stored: Private<Study>) -> Study? {
  claim if result is not none { stored.owner == caller.id }

  stored.read(private_rows.read_as(caller.id))
}

// A study that the caller has been let into.
pub check Permit { reader: Reader, pub readonly id: Text, pub readonly study: Study }

// Whether it holds this study, as it's stored now.
spec fn Permit.is_for(self, state: State, id: Str) -> Bool {
  @id == id and state.studies.row(id)?.read(@reader) == @study
}

// Someone else's study gets 404, as if it didn't exist.
pub fn permit(state: State, caller: SignedIn<Text>, id: Str) -> Permit {
  claim succeeds == (state.studies.row(id)?.owner == caller.id)
  claim if succeeds {
    result.reader.owner == caller.id and result.is_for(state, id)
  }

  stored = error.found(state.studies.get(id))
  reader = private_rows.read_as(caller.id)
  found = error.found(stored.read(reader))
  Permit { reader, id, study: found }
}

// The same for a route that `holder`'s key to this study may use too. Any other key gets 404.
pub fn permit_with_key(
  state: State,
  all: Members,
  caller: SignedIn<Text>,
  id: Str,
  holder: Holder,
) -> Permit {
  claim if succeeds {
    result.reader.owner == caller.id
      or (api_keys.team_of(all, caller) == holder.team(id)
        and all.get(result.reader.owner) is not none)
  }

  claim if succeeds {
    state.studies.row(id)?.owner == result.reader.owner and result.is_for(state, id)
  }

  // Nobody with the right to come in is refused.
  claim succeeds
    == if api_keys.team_of(all, caller) == holder.team(id) {
      state.studies.row(id) is some(row) and all.get(row.owner) is not none
    } else {
      state.studies.row(id)?.owner == caller.id
    }

  if api_keys.team_of(all, caller) != holder.team(id) { return permit(state, caller, id) }
  stored = error.found(state.studies.get(id))

  // A deleted account's studies, and their keys, are only removed later, in the background.
  _ = error.found(all.get(stored.owner))
  reader = private_rows.read_as(stored.owner)
  found = stored.read(reader) else panic("it's read as its owner")
  Permit { reader, id, study: found }
}

// Nothing calls this. It proves that whoever isn't a study's installer, and doesn't have the
// right key, gets the very same refusal as if there were no such study.
pub fn refusal_hides_study(
  edit state: State,
  all: Members,
  caller: SignedIn<Text>,
  id: Str,
  holder: Holder?,
) -> ProofOnly<Bool> fails nothing {
  claim result

  has_key = holder is some(wanted) and api_keys.team_of(all, caller) == wanted.team(id)
  if has_key or state.studies.get(id)?.owner == caller.id { return proof_only(true) }
  before = refusal(state, all, caller, id, holder)
  state.studies.remove(id)
  after = refusal(state, all, caller, id, holder)
  proof_only(before is not none and identical(before, after))
}

fn refusal(
  state: State,
  all: Members,
  caller: SignedIn<Text>,
  id: Str,
  holder: Holder?,
) -> error.Error? {
  _ = match holder {
    some(wanted) => permit_with_key(state, all, caller, id, wanted)
    none => permit(state, caller, id)
  } catch failure {
    return failure
  }

  none
}

pub fn Permit.installer(self) -> Str { @reader.owner }

pub fn Permit.save(self, edit state: State, take changed: Study) {
  state.studies.put(@id, Private(@installer(), changed))
}

pub spec fn Permit.block_in(self, stored: Private<Block>) -> Block? { stored.read(@reader) }

pub fn Permit.read_block(self, stored: Private<Block>) -> Block {
  stored.read(@reader) else panic("a block belongs to its study's installer")
}
