// The stored data, and the rules that it follows. Each change is synced to disk before its response
// is sent.
import server/private_rows { Private }
import server/saved_state { Tx }
import server/store
import ./study { Study }

pub data StudyIndexes { installer: store.Index<Text> }

pub StudyIndexes is store.Indexes<Text, Private<Study>> {
  fn add_keys(edit self, _id: Text, stored: Private<Study>) { @installer.add(stored.owner) }
}

// A `Private` row belongs to an installer, and can only be looked into through access.stet.
pub type State {
  pub studies: store.Table<Text, Private<Study>, store.InMemory, StudyIndexes> = store.Table(),
}

pub State is store.Tables

pub const database = saved_state.Database<State>.new()

// Deletes a removed installer's studies. The library calls it as that installer.
pub fn State.remove_member(edit self, edit tx: Tx, _member_id: Str) {
  State { studies: _ } = self  // A new table won't compile until it's listed here.
  _ = @studies.remove_range_by(it => it.installer, :exactly(tx.user_id))
}

pub State is saved_state.Stored {
  keeps_members = true

  // This runs after every change, whichever route or job made it. If a rule is broken, nothing is
  // saved.
  fn rules(before: State, after: State, edit tx: Tx) {
    State { studies } = after  // A new table won't compile until it's listed here.

    only_own = studies.all_old_rows(before.studies, row => row.owner == tx.user_id)
      and studies.all_new_values(before.studies, row => row.owner, id => id == tx.user_id)
    tx.guard_rule("only its installer can add, change or delete a study", only_own)

    tx.guard_rule(
      "an installer has at most 1,000 studies",
      studies.count_by(it => it.installer, tx.user_id) <= 1_000,
      message: "You have 1,000 studies. Delete one first.",
    )
  }
}
