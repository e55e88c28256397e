// Who may do what. Handlers look inside rows only through these functions, and don't test the
// caller themselves.
import server/http { SignedIn }
import server/private_rows { Private }
import ./study { Study }

// Returns none unless the caller is the study's installer. A list calls this for each row.
pub fn own_study(caller: SignedIn<Text>, stored: Private<Study>) -> Study? {
  claim if result is not none { stored.owner == caller.id }

  stored.read(private_rows.read_as(caller.id))
}
