// Who may do what. Handlers look inside rows only through these functions, and don't test the
// caller themselves.
import error
import server/http { SignedIn }
import server/private_rows { Private, Reader }
import ./block { Block }
import ./state { State }
import ./study { Study }

// Returns none unless the caller is the study's installer. A list calls this for each row.
pub fn own_study(caller: SignedIn<Text>, stored: Private<Study>) -> Study? {
  claim if result is not none { stored.owner == caller.id }

  stored.read(private_rows.read_as(caller.id))
}

// A study that the caller has been let into.
pub check Permit { reader: Reader, pub readonly id: Text, pub readonly study: Study }

// Someone else's study gets 404, as if it didn't exist.
pub fn permit(state: State, caller: SignedIn<Text>, id: Str) -> Permit {
  claim if succeeds { result.reader.owner == caller.id }

  stored = error.found(state.studies.get(id))
  reader = private_rows.read_as(caller.id)
  found = error.found(stored.read(reader))
  Permit { reader, id, study: found }
}

pub fn Permit.installer(self) -> Str { @reader.owner }

pub fn Permit.save(self, edit state: State, take changed: Study) {
  state.studies.put(@id, Private(@installer(), changed))
}

pub fn Permit.read_block(self, stored: Private<Block>) -> Block {
  stored.read(@reader) else panic("a block belongs to its study's installer")
}
