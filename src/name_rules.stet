// How a saved name or title may change. `State.rules` tests every change with these.
import server/saved_state { Tx }
import ../share/naming
import ./offer_rules { each_change }
import ./state { State }

pub fn enforce(before: State, after: State, edit tx: Tx, is_committee: Bool) {
  // This is `proved_rule` written out, since its caller would need a `proved require` anyway.
  kept_own_name = tx.keeps_rule(
    "only the committee can set someone else's name",
    is_committee or sets_only_own_name(before, after, tx.user_id),
  )
  proved require kept_own_name

  // This isn't proved, since an invitation's name is checked before its transaction begins.
  tx.guard_rule("a new name or title can be seen", has_allowed_names(before, after))
}

fn sets_only_own_name(before: State, after: State, user_id: Str) -> Bool {
  after.names.all_changes(before.names, (member_id, _, _) => member_id == user_id)
}

fn has_allowed_names(before: State, after: State) -> Bool {
  naming.is_allowed(after.hall.details.name, was: before.hall.details.name)
    and after.names.all_new_values(before.names, name => name, name => naming.is_allowed(name))
    and has_allowed_titles(before, after)
    and each_change(before, after, it => naming.is_allowed(it.offer.group, was: it.was?.group))
}

// Undoing a miss puts a chore back with its booking's title, which isn't a new one.
fn has_allowed_titles(before: State, after: State) -> Bool {
  after.chores.all_changes(before.chores, (id, was, chore) => {
    chore is not some(row)
      or naming.is_allowed(row.job.title, was: was?.job.title)
      or after.is_held(id)
  })
}
