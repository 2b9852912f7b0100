// The rules that `State.rules` holds each write to, by what they're about. One that's given to
// `keeps_rule` is also proved of every route, by the `proved require` that follows it.
part of state

fn guard_owners(before: State, after: State, edit tx: Tx) {
  by_owner = after.definitions.all_changes(before.definitions, (_, was, now) => {
    is_own(was, tx.user_id) and is_own(now, tx.user_id)
  })

  kept_by_owner = tx.keeps_rule("only its owner changes a definition", by_owner)
  proved require kept_by_owner

  by_dataset_owner = after.contracts.all_changes(before.contracts, (_, was, now) => {
    is_own(was, tx.user_id) and is_own(now, tx.user_id)
  })

  kept_by_dataset_owner = tx.keeps_rule("only its owner changes a contract", by_dataset_owner)
  proved require kept_by_dataset_owner

  by_publisher = after.versions.all_changes(before.versions, ((dataset, _), _, now) => {
    after.contracts.get(dataset)?.owner == tx.user_id
      or (now is not none and is_by_key_of(dataset, tx))
  })

  tx.guard_rule("only a dataset's owner or pipelines change its versions", by_publisher)
}

fn is_own(row: Saved?, user_id: Str) -> Bool { row is none or row?.owner == user_id }

fn is_by_key_of(dataset: Str, tx: Tx) -> Bool {
  api_keys.list(tx.members, :team(dataset)).any(key => tx.caller_id == "key:{key.id}")
}

fn guard_revisions(before: State, after: State, edit tx: Tx) {
  // Live pages and checks in progress take the same last revision to mean that no text has changed.
  (last, new_last) = (before.last_revision(), after.last_revision())
  revised = last <= new_last
    and after.definitions.all_changes(
      before.definitions,
      (_, _, now) => is_revised(now, last, new_last),
    )
    and after.contracts.all_changes(
      before.contracts,
      (_, _, now) => is_revised(now, last, new_last),
    )
  kept_revised = tx.keeps_rule("each edit has a higher revision than all before it", revised)
  proved require kept_revised

  // Cached verdicts are found by each layer's `text_revision`. So this keeps them from going stale,
  // and keeps a save of the same text from costing a new check.
  marked = after.definitions.all_changes(before.definitions, (_, was, now) => is_marked(was, now))
    and after.contracts.all_changes(before.contracts, (_, was, now) => is_marked(was, now))
  kept_marked = tx.keeps_rule("a text's revision rises just when it changes", marked)
  proved require kept_marked
}

fn is_revised(row: Saved?, last: Int, new_last: Int) -> Bool {
  if row is some(saved) { last < saved.revision <= new_last } else { last < new_last }
}

fn is_marked(was: Saved?, now: Saved?) -> Bool {
  saved = now else return true
  if was is some(replaced) and saved.definition.has_the_text_of(replaced.definition) {
    saved.text_revision == replaced.text_revision
  } else {
    saved.text_revision == saved.revision
  }
}

fn guard_parents(before: State, after: State, edit tx: Tx) {
  no_orphans = after.definitions.all_changes(before.definitions, (name, _, now) => {
    now is not none or not after.is_extended(name)
  })

  kept_no_orphans = tx.keeps_rule("a definition stays while anything extends it", no_orphans)
  proved require kept_no_orphans

  sound =
    after.definitions.all_changes(before.definitions, (name, _, _) => after.fault_of(name) is none)
  kept_sound = tx.keeps_rule("a definition's parents exist, and don't include it", sound)
  proved require kept_sound

  has_parents = after.contracts.all_changes(before.contracts, (_, _, now) => {
    saved = now else return true
    after.unknown_parent(saved.definition) is none
  })

  kept_has_parents = tx.keeps_rule("a contract's parents exist", has_parents)
  proved require kept_has_parents
}

fn guard_earlier_texts(before: State, after: State, edit tx: Tx) {
  in_step = are_in_step(
    before.definitions, after.definitions, before.earlier_definitions, after.earlier_definitions,
  )
    and are_in_step(
      before.contracts, after.contracts, before.earlier_contracts, after.earlier_contracts,
    )
  tx.guard_rule("an earlier text is the one from before the last change", in_step)
  proved require if before.is_valid() and not tx.skips_proof { in_step }
}

// Whether each row's earlier text is replaced by a change, used up by an undo, forgotten with a
// deletion, and otherwise left alone.
fn are_in_step(
  old_rows: SavedTable,
  rows: SavedTable,
  old_earlier: EarlierTable,
  earlier: EarlierTable,
) -> Bool {
  rows.all_changes(old_rows, (name, was, now) => {
    replaced = was?.definition else return true
    text = now?.definition else return not earlier.has(name)
    text.has_the_text_of(replaced) or match earlier.get(name) {
      some(kept) => kept.definition.has_the_text_of(replaced)
      none => old_earlier.get(name) is some(undone) and text.has_the_text_of(undone.definition)
    }
  })
    and earlier.all_changes(old_earlier, (name, _, _) => {
      replaced = old_rows.get(name)?.definition else return false
      text = rows.get(name)?.definition else return true
      not text.has_the_text_of(replaced)
    })
}

fn guard_versions(before: State, after: State, edit tx: Tx) {
  never_edited =
    after.versions.all_changes(before.versions, (_, was, now) => was is none or now is none)
  kept_never_edited = tx.keeps_rule("a version is never edited", never_edited)
  proved require kept_never_edited

  // This keeps a version that's deleted and posted again from getting the old one's verdict.
  (last_posting, new_last_posting) = (before.last_posting(), after.last_posting())
  numbered = last_posting <= new_last_posting
    and after.versions.all_changes(before.versions, (_, _, now) => {
      posted = now else return true
      last_posting < posted.posting <= new_last_posting
    })

  kept_numbered = tx.keeps_rule("each posting has a higher number than all before it", numbered)
  proved require kept_numbered

  // Otherwise they would pass to whoever took the name next.
  no_versions_left = after.contracts.all_changes(before.contracts, (dataset, _, now) => {
    now is not none or after.versions.count_under(dataset) == 0
  })

  kept_no_versions_left = tx.keeps_rule("a dataset stays while it has versions", no_versions_left)
  proved require kept_no_versions_left
}

fn guard_profiles(before: State, after: State, edit tx: Tx) {
  with_profile = after.versions.all_changes(before.versions, (_, was, now) => {
    if now is some(posted) { return after.profiles.has(posted.profile_id) }
    was is some(deleted) and not after.profiles.has(deleted.profile_id)
  })

  kept_with_profile = tx.keeps_rule("a version comes and goes with its profile", with_profile)
  proved require kept_with_profile

  profile_stays = after.profiles.all_changes(before.profiles, (id, was, now) => {
    was is none or (now is none and not after.has_version_with(id))
  })

  tx.guard_rule("a profile stays as it is until its version goes", profile_stays)
  proved require if before.is_valid() and not tx.skips_proof { profile_stays }
}
