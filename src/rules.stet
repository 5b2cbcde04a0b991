// The rules that every change follows, whichever route or job makes it. One that breaks a rule
// saves nothing.
part of state

pub State is saved_state.Stored {
  keeps_members = true

  fn rules(before: State, after: State, edit tx: Tx) {
    // A new table won't compile until it's listed here.
    State { sites, scopes, shapes, entries, last_position: _ } = after
    is_coordinator = tx.role >= Role.coordinator.rank

    none_lost = entries.all_changes(before.entries, (_, old_entry, new_entry) => {
      was = old_entry else return true
      new_entry is some(now) and now.site == was.site and now.shape == was.shape
    })

    kept_none_lost = tx.keeps_rule("an address is never removed or moved", none_lost)
    proved require kept_none_lost

    waiting_adds_up = entries.totals_match(
      before.entries,
      key: entry => entry.shape,
      amount: entry => entry.waiting_count(),
      totals: shapes,
      totals_before: before.shapes,
      total: each_shape => each_shape.waiting,
    )
    kept_waiting_adds_up = tx.keeps_rule("a shape counts its waiting addresses", waiting_adds_up)
    proved require kept_waiting_adds_up

    ready_adds_up = shapes.totals_match(
      before.shapes,
      key: each_shape => each_shape.site,
      amount: each_shape => each_shape.ready_count(),
      totals: sites,
      totals_before: before.sites,
      total: site => site.ready_shapes,
    )
    kept_ready_adds_up = tx.keeps_rule("a site counts its ready shapes", ready_adds_up)
    proved require kept_ready_adds_up

    // The gap takes two rules. A site records just one handout, so no change can make two.
    handouts_recorded = entries.all_changes(before.entries, (url, old_entry, new_entry) => {
      entry = new_entry else return true
      if entry.stage is not :claimed(_) or old_entry?.stage == entry.stage { return true }
      last = sites.get(entry.site)?.pace.last_handout
      last?.url == url and last != before.sites.get(entry.site)?.pace.last_handout
    })

    kept_handouts_recorded = tx.keeps_rule("a site records each of its handouts", handouts_recorded)
    proved require kept_handouts_recorded

    gap_apart = sites.all_changes(before.sites, (_, old_site, new_site) => {
      was = old_site else return true
      site = new_site else return false
      if site.pace.last_handout == was.pace.last_handout { return true }
      handout = site.pace.last_handout else return false
      previous = was.pace.last_handout else return handout.at == tx.now
      handout.at == tx.now and handout.at >= previous.at + 1ms * was.settings.gap_ms
    })

    kept_gap_apart = tx.keeps_rule("a site's handouts are at least its gap apart", gap_apart)
    proved require kept_gap_apart

    only_wanted = entries.all_changes(before.entries, (_, old_entry, new_entry) => {
      entry = new_entry else return true
      if entry.stage is not :claimed(_) or old_entry?.stage == entry.stage { return true }
      old_entry?.stage is some(:waiting(_))
        and before.shapes.get(entry.shape)?.watch.status != :parked
    })

    kept_only_wanted =
      tx.keeps_rule("only a waiting address that isn't parked is handed out", only_wanted)
    proved require kept_only_wanted

    // This one is only checked, since a proof would have to follow a whole review of the scope.
    in_scope = entries.all_changes(before.entries, (url, old_entry, new_entry) => {
      entry = new_entry else return true
      if entry.stage is not :claimed(_) or old_entry?.stage == entry.stage { return true }
      Scope(after.scope_rules(entry.site)).allows(url)
    })

    tx.guard_rule("only an address that's in scope is handed out", in_scope)

    saved_by_holder = entries.all_changes(before.entries, (_, old_entry, new_entry) => {
      if new_entry?.stage is not some(:saved) { return true }
      old_entry?.stage is some(:claimed(held))
        and held.volunteer == tx.user_id
        and tx.now < held.expires_at
    })

    kept_saved_by_holder =
      tx.keeps_rule("only the holder of its claim can call an address saved", saved_by_holder)
    proved require kept_saved_by_holder

    stays_finished = entries.all_old_rows(
      before.entries,
      entry => entry.stage is not (:saved | :redirected | :missed),
    )
    kept_stays_finished = tx.keeps_rule(
      "only a coordinator has a finished address fetched again",
      is_coordinator or stays_finished,
    )
    proved require kept_stays_finished

    is_unsteered = scopes.all_changes(before.scopes, (_, _, _) => false)
      and sites.all_changes(
        before.sites,
        (_, old_site, site) => old_site?.settings == site?.settings,
      )
      and shapes.all_changes(before.shapes, (_, old_shape, new_shape) => {
        old_shape?.watch.status != :parked or new_shape?.watch.status == :parked
      })

    kept_is_unsteered =
      tx.keeps_rule("only a coordinator steers a site", is_coordinator or is_unsteered)
    proved require kept_is_unsteered
  }
}
