// The stored data, and the rules that it follows. Each change is synced to disk before its response
// is sent.
import server/api_keys
import server/private_rows { Private }
import server/saved_state { Tx }
import server/store
import ./block { Block, block_size }
import ./calendar { Calendar }
import ./study { Holder, Settings, Study }

pub data StudyIndexes { installer: store.Index<Text> }

pub StudyIndexes is store.Indexes<Text, Private<Study>> {
  fn add_keys(edit self, _id: Text, stored: Private<Study>) { @installer.add(stored.owner) }
}

// A deleted study whose readings haven't all been removed yet.
pub data Purge { due: Moment }
pub data PurgeIndexes { due: store.Due }

pub PurgeIndexes is store.Indexes<(Text, Text), Purge> {
  fn add_keys(edit self, _key: (Text, Text), purge: Purge) { @due.add(purge.due) }
}

// A `Private` row belongs to an installer, and can only be looked into through access.stet.
pub type State {
  pub studies: store.Table<Text, Private<Study>, store.InMemory, StudyIndexes> = store.Table(),

  // By installer, study, and first slot divided by the size of a block.
  pub blocks: store.Table<(Text, Text, Int), Private<Block>, store.OnDisk> = store.Table(),

  // By installer and study.
  pub purges: store.Table<(Text, Text), Purge, store.InMemory, PurgeIndexes> = store.Table(),
}

pub State is store.Tables

const max_blocks = 100_000  // Full, these hold 60 million readings.

pub const database = saved_state.Database<State>.new()

// The study is gone at once, and its readings are left for `purge_some`.
pub fn State.remove_study(edit self, edit tx: Tx, installer: Str, id: Str) {
  // A new table won't compile until it's listed here.
  State { studies: _, blocks: _, purges: _ } = self
  for holder in Holder.all { api_keys.revoke_team_keys(edit tx, holder.team(id)) }
  @studies.remove(id)
  @purges.insert((installer, id), Purge { due: tx.now })
  tx.allow_when_full()  // This adds a row, but it's how an installer makes room.
}

// Every logger waits for a change, and a large study's blocks could take longer than one may run.
const blocks_per_purge = 200

// Removes a batch of a deleted study's readings, and stays due until there are none.
pub fn State.purge_some(edit self, edit tx: Tx, key: (Text, Text)) {
  require not @studies.has(key.1)

  _ = @blocks.remove_range(:under(key), limit: blocks_per_purge)
  if @blocks.count_under(key) == 0 {
    @purges.remove(key)
    tx.log_after_commit("purge: removed all readings of study {key.1}")
  } else {
    _ = @purges.update(key, purge => { purge.due += 1ms })
  }
}

// Deletes one of a removed installer's studies. Returns false if there were none left.
pub fn State.remove_a_study(edit self, edit tx: Tx) -> Bool {
  installer = copy tx.user_id
  [id] = @studies.all_with_key(it => it.installer, installer).limit(1).keys() else return false
  @remove_study(edit tx, installer, id)
  true
}

fn is_logger_of(tx: Tx, study_id: Str) -> Bool {
  team = Holder.logger.team(study_id)
  api_keys.list(tx.members, :team(team)).any(key => "key:{key.id}" == tx.user_id)
}

// Only the rules may call this, as main.stet claims.
fn contents<T>(row: Private<T>) -> read T {
  row.read(private_rows.read_as(row.owner)) else panic("it's read as its owner")
}

// Whether the study's days include all of its saved readings. A large study has thousands of
// blocks, so this skips those that lie between the first day's and the last's.
fn State.days_cover_readings(self, installer: Str, id: Str, settings: Settings) -> Bool {
  period = Calendar(settings).period()
  early = @blocks.all().under((installer, id)).through((installer, id, period.start / block_size))
  late = @blocks.all().under((installer, id)).from((installer, id, period.end / block_size))
  early.all(row => contents(row.value()).lies_within(row.key().2, period, settings.phases))
    and late.all(row => contents(row.value()).lies_within(row.key().2, period, settings.phases))
}

// Whether the installer of each block that was added since `before` now has at most `limit`.
fn State.has_room(self, before: State, limit: Int) -> Bool {
  @blocks.all_new_values(
    before.blocks,
    row => row.owner,
    installer => { @blocks.count_under(installer) <= limit },
  )
}

pub State is saved_state.Stored {
  keeps_members = true

  // This runs after every change, whichever route or job made it. If a rule is broken, nothing is
  // saved.
  fn rules(before: State, after: State, edit tx: Tx) {
    State { studies, blocks, purges } = after  // A new table won't compile until it's listed here.

    only_own = studies.all_old_rows(before.studies, row => row.owner == tx.user_id)
      and studies.all_new_values(before.studies, row => row.owner, id => id == tx.user_id)
    tx.guard_rule("only its installer can add, change or delete a study", only_own)

    // A purge has no caller, so anyone may remove a deleted study's blocks.
    own_blocks = blocks.all_changes(before.blocks, ((installer, id, _), _, row) => {
      if row is none and not studies.has(id) { return true }
      (installer == tx.user_id or is_logger_of(tx, id))
        and (row is none or (row?.owner == installer and studies.get(id)?.owner == installer))
    })

    tx.guard_rule("only its installer or logger can change a study's readings", own_blocks)

    starts_purge = studies.all_changes(before.studies, (id, _, row) => {
      row is not none or purges.has((tx.user_id, id))
    })

    tx.guard_rule("deleting a study starts a purge of its readings", starts_purge)

    leaves_nothing = purges.all_changes(before.purges, (key, _, row) => {
      row is not none or blocks.count_under(key) == 0
    })

    kept_leaves_nothing = tx.keeps_rule("a purge leaves no readings behind", leaves_nothing)
    proved require kept_leaves_nothing

    nothing_lost = blocks.all_changes(before.blocks, ((installer, id, _), old_row, new_row) => {
      if not studies.has(id) { return true }
      reader = private_rows.read_as(installer)
      earlier = old_row?.read(reader) else return true
      new_row?.read(reader) is some(later) and later.keeps_all_of(earlier)
    })

    kept_nothing_lost =
      tx.keeps_rule("a reading is never lost or lowered while its study exists", nothing_lost)
    proved require kept_nothing_lost

    // A slot is a count of intervals, and a phase that the supply lacks is stored just as a gap is.
    same_layout = studies.all_changes(before.studies, (_, old_row, new_row) => {
      (some(earlier), some(later)) = (old_row, new_row) else return true
      (was, now) = (contents(earlier).settings, contents(later).settings)
      now.phases == was.phases and now.interval_seconds == was.interval_seconds
    })

    kept_same_layout = tx.keeps_rule("a study's phases and interval never change", same_layout)
    proved require kept_same_layout

    // Otherwise a study could be deleted and put back with other settings, before its purge ends.
    starts_empty = studies.all_changes(before.studies, (id, old_row, new_row) => {
      (none, some(added)) = (old_row, new_row) else return true
      before.blocks.count_under((added.owner, id)) == 0
    })

    tx.guard_rule("a new study inherits no readings", starts_empty)

    none_left_out = studies.all_changes(before.studies, (id, _, new_row) => {
      row = new_row else return true
      after.days_cover_readings(row.owner, id, contents(row).settings)
    })

    tx.guard_rule("a study's days and time zone leave out no reading", none_left_out)

    within_study = blocks.all_changes(before.blocks, ((_, id, number), _, new_row) => {
      row = new_row else return true
      stored = studies.get(id) else return false
      settings = contents(stored).settings
      contents(row).lies_within(number, Calendar(settings).period(), settings.phases)
    })

    tx.guard_rule("a reading lies within its study's days and phases", within_study)

    tx.guard_rule(
      "an installer has at most 1,000 studies",
      studies.count_by(it => it.installer, tx.user_id) <= 1_000,
      message: "You have 1,000 studies. Delete one first.",
    )

    tx.guard_rule(
      "an installer has at most 100,000 blocks",
      after.has_room(before, max_blocks),
      message: "There is no room for more readings. Delete an old study first.",
    )
  }
}
