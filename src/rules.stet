// The rules that every change follows, whichever route or job makes it. One that breaks a rule
// saves nothing.
part of state

pub State is saved_state.Stored {
  keeps_members = true

  fn rules(before: State, after: State, edit tx: Tx) {
    // A new table won't compile until it's listed here.
    State { sites, scopes, shapes, entries, last_position: _ } = after

    none_lost = entries.all_changes(before.entries, (_, old_entry, new_entry) => {
      was = old_entry else return true
      new_entry is some(now) and now.site == was.site and now.shape == was.shape
    })

    tx.guard_rule("an address is never removed or moved", none_lost)

    waiting_adds_up = entries.totals_match(
      before.entries,
      key: entry => entry.shape,
      amount: entry => entry.waiting_count(),
      totals: shapes,
      totals_before: before.shapes,
      total: each_shape => each_shape.waiting,
    )
    tx.guard_rule("a shape counts its waiting addresses", waiting_adds_up)

    is_unsteered = sites.all_changes(before.sites, (_, _, _) => false)
      and scopes.all_changes(before.scopes, (_, _, _) => false)
    tx.guard_rule(
      "only a coordinator steers a site",
      tx.role >= Role.coordinator.rank or is_unsteered,
    )
  }
}
