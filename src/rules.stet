// The rules that every change follows, whichever route or job makes it. One that breaks a rule
// saves nothing.
//
// `State.rules` and the sections below it have the numbers and titles of NOTES.md's rules. A
// `keeps_rule` is both checked and proved. A `guard_rule` is only checked, of the rows that
// changed. Its proof would rest on other rows too, so the lines after it prove a fact about the
// whole store instead, from valid.stet or changes.stet.
part of state

pub State is saved_state.Stored {
  keeps_members = true

  fn rules(before: State, after: State, edit tx: Tx) {
    // A new table won't compile until it's listed here.
    State { sites: _, scopes: _, shapes: _, entries: _, answered_hosts: _, last_position: _ } =
      after
    is_coordinator = tx.role >= Role.coordinator.rank

    // 1. Queued once
    tx.guard_rule("an address is stored under its normalized text", adds_normal_keys(before, after))
    if not tx.skips_proof {
      proved require if before.has_normal_keys() { after.has_normal_keys() }
    }

    tx.guard_rule("an address is stored under its host's site", files_by_host(before, after))
    tx.guard_rule("a new site takes no host from another", takes_no_host(before, after))
    if not tx.skips_proof {
      proved require if before.has_right_sites() { after.has_right_sites() }
    }

    // 2. Nothing lost
    none_lost = tx.keeps_rule("an address is never removed or moved", loses_none(before, after))
    proved require none_lost

    lines_kept =
      tx.keeps_rule("a shape or a scope is never removed or moved", keeps_lines(before, after))
    proved require lines_kept

    // Handouts go by these counts, so an address that they missed would wait for ever.
    waiting_adds_up =
      tx.keeps_rule("a shape counts its waiting addresses", counts_waiting(before, after))
    proved require waiting_adds_up

    ready_adds_up = tx.keeps_rule("a site counts its ready shapes", counts_ready(before, after))
    proved require ready_adds_up

    // This one can't be proved, since two patterns could have the same hash.
    tx.guard_rule("an address's shape belongs to its site", joins_own_site(before, after))

    tx.guard_rule(
      "only an address that's out of scope is excluded",
      excludes_by_scope(before, after),
    )
    tx.guard_rule("only an address that's too deep is deferred", defers_by_depth(before, after))
    if not tx.skips_proof {
      proved require if before.follows_scope_and_depth() { after.follows_scope_and_depth() }
    }

    // 3. Pace
    handouts_recorded =
      tx.keeps_rule("a site records each of its handouts", records_handouts(before, after))
    proved require handouts_recorded

    gap_apart = tx.keeps_rule(
      "a site's handouts are at least its gap apart",
      keeps_gap(before, after, tx.now),
    )
    proved require gap_apart

    site_is_open = tx.keeps_rule(
      "nothing is handed out during a slowdown, a hold or a pause",
      spares_sites(before, after, tx.now),
    )
    proved require site_is_open

    strain_stands = tx.keeps_rule(
      "a hold is never lifted, and only a report eases a slowdown, by a quarter",
      remembers_strain(before, after),
    )
    proved require strain_stands

    // 4. Handouts
    only_wanted = tx.keeps_rule(
      "only a waiting address that isn't parked is handed out",
      hands_out_waiting(before, after),
    )
    proved require only_wanted

    tx.guard_rule(
      "only an address that's in scope is handed out",
      hands_out_in_scope(before, after),
    )
    tx.guard_rule(
      "nothing deeper than its site's limit is handed out",
      hands_out_within_depth(before, after),
    )
    if not tx.skips_proof {
      proved require if before.follows_scope_and_depth() {
        after.has_obeyed_scope_and_depth(before)
      }
    }

    // 5. Claims
    claims_as_set = tx.keeps_rule(
      "a claim goes to whoever asked, for as long as its site says",
      grants_claims(before, after, tx),
    )
    proved require claims_as_set

    claims_stand = tx.keeps_rule(
      "only a report ends a live claim, and nothing cuts a rest short",
      waits_until_due(before, after, tx.now),
    )
    proved require claims_stand

    reported = tx.keeps_rule(
      "an address's result is what the holder of its claim reported",
      follows_reports(before, after, tx),
    )
    proved require reported

    // 6. Dead hosts
    answers_recorded = tx.keeps_rule(
      "a host is on record as having answered just if a report said so",
      records_answers(before, after),
    )
    proved require answers_recorded

    silence_heeded = tx.keeps_rule(
      "once a host has answered, its silence is strain",
      heeds_live_hosts(before, after),
    )
    proved require silence_heeded

    tx.guard_rule(
      "a dead host doesn't change its site's slowdown",
      ignores_dead_hosts(before, after, tx.now),
    )
    if not tx.skips_proof {
      proved require after.has_ignored_dead_hosts(before, tx.now)
    }

    // 7. 403s
    bans_doubted = tx.keeps_rule(
      "one volunteer's 403s don't make an address missed before its fifth failure",
      outlasts_one_ban(before, after),
    )
    proved require bans_doubted

    // 8. Redirects
    leads_on = tx.keeps_rule(
      "a redirected address leads to another that's kept",
      keeps_targets(before, after),
    )
    proved require leads_on

    // 9. Saved copies
    copy_stands = tx.keeps_rule(
      "only a later 2xx replaces the record of a saved copy",
      remembers_copies(before, after),
    )
    proved require copy_stands

    // 10. Trails
    trails_shortened = tx.keeps_rule(
      "an address's depth never grows, and it's found on a known page that's no deeper",
      shortens_trails(before, after),
    )
    proved require trails_shortened
    if not tx.skips_proof {
      proved require after.has_shortened_trails(before)
    }

    // 11. Urgent addresses
    marks_given = tx.keeps_rule(
      "only a coordinator makes an address urgent",
      is_coordinator or marks_none(before, after),
    )
    proved require marks_given

    marks_last = tx.keeps_rule(
      "an urgent address keeps its mark and its place until it's finished",
      keeps_marks(before, after),
    )
    proved require marks_last

    tx.guard_rule(
      "a site hands out its first urgent address, or else the one whose turn it is",
      hands_out_next(before, after),
    )
    if not tx.skips_proof {
      proved require if before.knows_first_urgent() { after.knows_first_urgent() }
      proved require if before.knows_first_urgent() { after.has_kept_order(before) }
    }

    // 12. Coordinators
    stays_finished = tx.keeps_rule(
      "only a coordinator has a finished address fetched again",
      is_coordinator or leaves_finished(before, after),
    )
    proved require stays_finished

    unsteered = tx.keeps_rule(
      "only a coordinator steers a site",
      is_coordinator or is_unsteered(before, after),
    )
    proved require unsteered

    seeds_entered = tx.keeps_rule(
      "a starting address has to come from a coordinator",
      is_coordinator or adds_no_seed(before, after),
    )
    proved require seeds_entered
  }
}

// ## 1. Queued once

// So no two keys normalize to the same text.
fn adds_normal_keys(before: State, after: State) -> Bool {
  after.entries.all_changes(before.entries, (url, old_entry, _) => {
    old_entry is not none or address.normalize(url)?.text == url
  })
}

fn files_by_host(before: State, after: State) -> Bool {
  after.entries.all_changes(before.entries, (url, old_entry, new_entry) => {
    old_entry is not none or new_entry?.site == after.site_of(address.split(url).host)
  })
}

fn takes_no_host(before: State, after: State) -> Bool {
  after.sites.all_changes(before.sites, (domain, old_site, _) => {
    old_site is not none or before.site_of(domain) is none
  })
}

// ## 2. Nothing lost

fn loses_none(before: State, after: State) -> Bool {
  after.entries.all_changes(before.entries, (_, old_entry, new_entry) => {
    was = old_entry else return true
    new_entry is some(now) and now.site == was.site and now.shape == was.shape
  })
}

// An address that's claimed or resting needs both of them to rejoin its line.
fn keeps_lines(before: State, after: State) -> Bool {
  after.scopes.all_changes(before.scopes, (_, _, new_scope) => new_scope is not none)
    and after.shapes.all_changes(before.shapes, (_, old_shape, new_shape) => {
      old_shape is none or new_shape?.site == old_shape?.site
    })
}

fn counts_waiting(before: State, after: State) -> Bool {
  after.entries.totals_match(
    before.entries,
    key: entry => entry.shape,
    amount: entry => entry.waiting_count(),
    totals: after.shapes,
    totals_before: before.shapes,
    total: each_shape => each_shape.waiting,
  )
}

fn counts_ready(before: State, after: State) -> Bool {
  after.shapes.totals_match(
    before.shapes,
    key: each_shape => each_shape.site,
    amount: each_shape => each_shape.ready_count(),
    totals: after.sites,
    totals_before: before.sites,
    total: site => site.ready_shapes,
  )
}

// An address in another site's line would never be handed out.
fn joins_own_site(before: State, after: State) -> Bool {
  after.entries.all_new_values(
    before.entries,
    entry => (entry.shape, entry.site),
    ((id, domain)) => after.shapes.get(id)?.site == domain,
  )
}

// This goes a site at a time, since a scope takes longer to prepare than to match. New addresses
// are left to the proof, as matching them again would double the time of the slowest reports.
fn excludes_by_scope(before: State, after: State) -> Bool {
  after.entries.all_new_values(
    before.entries,
    entry => entry.excluded_from(),
    excluded_from => {
      domain = excluded_from else return true
      site_scope = Scope(after.scope_rules(domain))
      after.entries.all_changes(before.entries, (url, old_entry, new_entry) => {
        was = old_entry else return true
        is_leaving = new_entry?.excluded_from() == domain and was.stage is not :excluded
        not (is_leaving and site_scope.allows(url))
      })
    },
  )
}

fn Entry.excluded_from(self) -> Text? {
  if @stage is :excluded { @site } else { none }
}

fn defers_by_depth(before: State, after: State) -> Bool {
  after.entries.all_changes(before.entries, (_, _, new_entry) => {
    entry = new_entry else return true
    if entry.stage is not :deferred { return true }
    after.sites.get(entry.site)?.settings.max_depth is some(limit) and entry.trail.depth > limit
  })
}

// ## 3. Pace

// The gap takes two rules. A site records just one handout, so no change can make two.
fn records_handouts(before: State, after: State) -> Bool {
  all_handouts(before, after, (url, entry) => {
    last = after.sites.get(entry.site)?.pace.last_handout
    last?.url == url and last != before.sites.get(entry.site)?.pace.last_handout
  })
}

fn keeps_gap(before: State, after: State, now: Moment) -> Bool {
  after.sites.all_changes(before.sites, (_, old_site, new_site) => {
    was = old_site else return true
    site = new_site else return false
    if site.pace.last_handout == was.pace.last_handout { return true }
    handout = site.pace.last_handout else return false
    previous = was.pace.last_handout else return handout.at == now
    handout.at == now and handout.at >= previous.at + 1ms * was.settings.gap_ms
  })
}

fn spares_sites(before: State, after: State, now: Moment) -> Bool {
  all_handouts(before, after, (_, entry) => {
    site = before.sites.get(entry.site) else return false
    if site.settings.paused or now < site.pace.held_until { return false }
    previous = site.pace.last_handout else return true
    now >= previous.at + 1ms * (site.settings.gap_ms + site.pace.slowdown_ms)
  })
}

// Without this, one change could clear a hold or a slowdown, and the next hand an address out.
fn remembers_strain(before: State, after: State) -> Bool {
  has_report = results_added(before, after) > 0
  after.sites.all_changes(before.sites, (_, old_site, new_site) => {
    was = old_site else return true
    site = new_site else return false
    least_ms = if has_report { was.pace.slowdown_ms * 3 / 4 } else { was.pace.slowdown_ms }
    site.pace.held_until >= was.pace.held_until and site.pace.slowdown_ms >= least_ms
  })
}

fn results_added(before: State, after: State) -> i128 {
  after.entries.total_change(before.entries, entry => if entry.stage.is_result() { 1 } else { 0 })
}

// ## 4. Handouts

fn hands_out_waiting(before: State, after: State) -> Bool {
  all_handouts(before, after, (url, entry) => {
    before.entries.get(url)?.stage is some(:waiting(_))
      and before.shapes.get(entry.shape)?.watch.status != :parked
  })
}

fn hands_out_in_scope(before: State, after: State) -> Bool {
  all_handouts(before, after, (url, entry) => Scope(after.scope_rules(entry.site)).allows(url))
}

fn hands_out_within_depth(before: State, after: State) -> Bool {
  all_handouts(before, after, (_, entry) => {
    limit = after.sites.get(entry.site)?.settings.max_depth else return true
    entry.trail.depth <= limit
  })
}

// ## 5. Claims

fn grants_claims(before: State, after: State, tx: Tx) -> Bool {
  all_handouts(before, after, (_, entry) => {
    entry.stage is :claimed(held)
      and held.volunteer == tx.user_id
      and before.sites.get(entry.site) is some(site)
      and held.expires_at == tx.now + 1s * site.settings.claim_seconds
  })
}

fn waits_until_due(before: State, after: State, now: Moment) -> Bool {
  after.entries.all_changes(before.entries, (_, old_entry, new_entry) => {
    was = old_entry else return true
    entry = new_entry else return false
    match was.stage {
      :claimed(held) =>
        now >= held.expires_at or entry.stage == was.stage or entry.stage.is_result()
      :resting(until) => now >= until or entry.stage == was.stage
      else => true
    }
  })
}

// Nothing else finishes an address, rests it, counts a failure against it or rewrites its last
// fetch.
fn follows_reports(before: State, after: State, tx: Tx) -> Bool {
  after.entries.all_changes(before.entries, (_, old_entry, new_entry) => {
    entry = new_entry else return true
    if is_same_but_for_trail_or_mark(old_entry, entry) { return true }
    has_result = entry.stage.is_result()
      or entry.last_fetch != old_entry?.last_fetch
      or (entry.failures != 0 and entry.failures != old_entry?.failures)
    if not has_result { return true }

    was = old_entry else return false
    report = entry.last_fetch else return false
    was.stage is :claimed(held)
      and held.volunteer == tx.user_id
      and tx.now < held.expires_at
      and report.volunteer == tx.user_id
      and report.at == tx.now
      and fits_report(was, entry, report)
  })
}

// This is written from NOTES.md. It doesn't call fetch.stet, so that it can catch a slip there.
fn fits_report(was: Entry, entry: Entry, report: Fetch) -> Bool {
  status = report.status
  is_failure = status is 0 | 403 | 408 | 429 | 500..=599
  if entry.failures != was.failures + (if is_failure { 1 } else { 0 }) { return false }

  is_seconded = status == 403
    and was.failures > 0
    and was.last_fetch is some(previous)
    and previous.status == 403
    and previous.volunteer != report.volunteer

  if status is 200..=299 {
    entry.stage is :saved
  } else if status is 300..=399 and report.kept_target is not none {
    entry.stage is :redirected
  } else if is_failure and entry.failures is 1..=4 and not is_seconded {
    entry.stage is :resting(_)
  } else {
    entry.stage is :missed
  }
}

// ## 6. Dead hosts

// Returns whether `rule` is true of each report that a change records. It's given the address's
// site and host, and the status.
inline fn all_reports(before: State, after: State, rule: fn(Str, Str, Status) -> Bool) -> Bool {
  after.entries.all_changes(before.entries, (url, old_entry, new_entry) => {
    entry = new_entry else return true
    if old_entry?.stage is not some(:claimed(_)) or not entry.stage.is_result() { return true }
    report = entry.last_fetch else return true
    rule(entry.site, address.split(url).host, report.status)
  })
}

fn records_answers(before: State, after: State) -> Bool {
  all_reports(before, after, (domain, host_name, status) => {
    status == 0 or after.answered_hosts.has((domain, host_name))
  })
    and after.answered_hosts.all_changes(before.answered_hosts, (key, old_row, _) => {
      old_row is none and not all_reports(before, after, (domain, host_name, status) => {
        status == 0 or domain != key.0 or host_name != key.1
      })
    })
}

fn heeds_live_hosts(before: State, after: State) -> Bool {
  all_reports(before, after, (domain, host_name, status) => {
    if status != 0 or not before.answered_hosts.has((domain, host_name)) { return true }
    was = before.sites.get(domain) else return false
    site = after.sites.get(domain) else return false
    site.pace.slowdown_ms > was.pace.slowdown_ms or site.pace.slowdown_ms == 120_000
  })
}

// A report's Retry-After isn't stored, so all that shows of one is that the site is held.
fn ignores_dead_hosts(before: State, after: State, now: Moment) -> Bool {
  all_reports(before, after, (domain, host_name, status) => {
    if status != 0 or before.answered_hosts.has((domain, host_name)) { return true }
    if before.answered_hosts.count_under(domain) == 0 { return true }
    was = before.sites.get(domain) else return false
    site = after.sites.get(domain) else return false
    site.pace.slowdown_ms == was.pace.slowdown_ms or site.pace.held_until > now
  })
}

// ## 7. 403s

// A site may have banned just one machine, so it takes a second volunteer to give a page up.
fn outlasts_one_ban(before: State, after: State) -> Bool {
  after.entries.all_changes(before.entries, (_, old_entry, new_entry) => {
    entry = new_entry else return true
    if is_same_but_for_trail_or_mark(old_entry, entry) { return true }
    report = entry.last_fetch else return true
    if entry.stage is not :missed or report.status != 403 or entry.failures >= 5 { return true }
    old_entry?.last_fetch is some(previous)
      and previous.status == 403
      and previous.volunteer != report.volunteer
  })
}

// ## 8. Redirects

// Otherwise a page would leave the site's report with nothing in its place.
fn keeps_targets(before: State, after: State) -> Bool {
  after.entries.all_changes(before.entries, (url, old_entry, new_entry) => {
    entry = new_entry else return true
    if entry.stage is not :redirected or is_same_but_for_trail_or_mark(old_entry, entry) {
      return true
    }

    entry.last_fetch?.kept_target is some(target) and target != url and after.entries.has(target)
  })
}

// ## 9. Saved copies

// `follows_reports` lets only a new report change the last fetch.
fn remembers_copies(before: State, after: State) -> Bool {
  after.entries.all_changes(before.entries, (_, old_entry, new_entry) => {
    entry = new_entry else return true
    is_copy = entry.last_fetch is some(report) and report.status is 200..=299
    entry.last_saved() == if is_copy { entry.last_fetch } else { old_entry?.last_saved() }
  })
}

// ## 10. Trails

fn shortens_trails(before: State, after: State) -> Bool {
  after.entries.all_changes(before.entries, (_, old_entry, new_entry) => {
    entry = new_entry else return false
    if old_entry?.trail == entry.trail { return true }
    page = entry.trail.found_on else return entry.trail.depth == 0
    if old_entry is some(was) and was.trail.depth <= entry.trail.depth { return false }
    before.entries.get(page) is some(referrer) and referrer.trail.depth <= entry.trail.depth
  })
}

// ## 11. Urgent addresses

fn marks_none(before: State, after: State) -> Bool {
  after.entries.all_changes(before.entries, (_, old_entry, new_entry) => {
    place = new_entry?.urgent_place else return true
    old_entry?.urgent_place == place
  })
}

// Entry's own `where` says that a finished address isn't urgent.
fn keeps_marks(before: State, after: State) -> Bool {
  after.entries.all_changes(before.entries, (_, old_entry, new_entry) => {
    place = old_entry?.urgent_place else return true
    entry = new_entry else return false
    entry.urgent_place == place or entry.stage is :saved | :redirected | :missed
  })
}

fn hands_out_next(before: State, after: State) -> Bool {
  all_handouts(before, after, (url, entry) => {
    urgent_shapes = before.shapes.all_by(it => it.urgent).under(entry.site)
    if urgent_shapes.limit(1).values().first() is some(first) {
      return entry.urgent_place == first.first_urgent
    }

    turns = before.shapes.all_by(it => it.turn).under(entry.site)
    line = before.entries.all_by(it => it.place).under((entry.site, "waiting", entry.shape))
    turns.limit(1).keys().first() == entry.shape and line.limit(1).keys().first() == url
  })
}

// ## 12. Coordinators

fn leaves_finished(before: State, after: State) -> Bool {
  after.entries.all_changes(before.entries, (_, old_entry, new_entry) => {
    was = old_entry else return true
    was.stage is not (:saved | :redirected | :missed)
      or (new_entry is some(entry) and is_same_but_for_trail_or_mark(old_entry, entry))
  })
}

fn is_unsteered(before: State, after: State) -> Bool {
  after.scopes.all_changes(before.scopes, (_, _, _) => false)
    and after.sites.all_changes(
      before.sites,
      (_, old_site, site) => old_site?.settings == site?.settings,
    )
    and after.shapes.all_changes(before.shapes, (_, old_shape, new_shape) => {
      edited = new_shape else return false
      was = old_shape?.watch else Watch {}
      is_automatic(was, edited.watch, before.sites.get(edited.site)?.settings)
    })
}

// All that happens to a shape's status without a coordinator is that a watched one is parked, once
// its repeats or its fetches have reached their limit a report at a time. It says which of them
// did.
fn is_automatic(was: Watch, watch: Watch, settings: Settings?) -> Bool {
  if watch.repeats != 0 and watch.repeats != was.repeats and watch.repeats != was.repeats + 1 {
    return false
  }

  if watch.fetched != was.fetched and watch.fetched != was.fetched + 1 { return false }
  if watch.status == was.status { return watch.parked_for == was.parked_for }
  if was.status is not :watched or watch.status is not :parked { return false }

  limits = settings else return false
  match watch.parked_for {
    some(:repeats) => watch.repeats >= limits.trap_repeats
    some(:budget) => limits.shape_budget is some(budget) and watch.fetched >= budget
    else => false
  }
}

fn adds_no_seed(before: State, after: State) -> Bool {
  after.entries.all_changes(before.entries, (_, old_entry, new_entry) => {
    entry = new_entry else return true
    entry.trail.found_on is not none or old_entry?.trail == entry.trail
  })
}

// ## What several rules share

// Returns whether `rule` is true of each address that a change hands out.
inline fn all_handouts(before: State, after: State, rule: fn(Text, Entry) -> Bool) -> Bool {
  after.entries.all_changes(before.entries, (url, old_entry, new_entry) => {
    entry = new_entry else return true
    entry.stage is not :claimed(_) or old_entry?.stage == entry.stage or rule(url, entry)
  })
}

// `follows_reports` lets only a report give an address such a stage.
fn Stage.is_result(self) -> Bool {
  self is not (:waiting(_) | :claimed(_) | :excluded | :deferred)
}

// Whether an edit left all but the trail and the mark as they were, so that it gave the address no
// new result. Rules 10 and 11 cover those two. The stages are compared first, since a finished
// Entry can't be built with a mark.
fn is_same_but_for_trail_or_mark(old_entry: Entry?, entry: Entry) -> Bool {
  old_entry is some(was)
    and entry.stage == was.stage
    and entry == Entry { ..was, trail: entry.trail, urgent_place: entry.urgent_place }
}
