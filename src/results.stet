// Ending claims.
part of state

// Returns the address that a volunteer holds by this claim, or none if the claim isn't theirs or
// has ended.
pub fn State.claimed_url(self, claim_id: Str, volunteer: Str, now: Moment) -> Text? {
  (url, entry) = try @entries.find(it => it.claim_id, claim_id)
  if entry.stage.is_held_by(volunteer, now) { url } else { none }
}

fn Stage.is_held_by(self, volunteer: Str, now: Moment) -> Bool {
  self is :claimed(held) and held.volunteer == volunteer and now < held.expires_at
}

// Records a fetch and adds its links. Returns the address's new stage, and what became of the
// links.
pub fn State.record_report(
  edit self,
  tx: Tx,
  url: Str,
  status: Status,
  fingerprint: Fingerprint?,
  health: Health,
  edit links: List<Found>,
) -> (Stage, Tally) {
  // The rules' own proofs can't follow the counts through so many edits.
  claim counts_waiting(old self, self)
  claim counts_ready(old self, self)
  claim if (old self).has_normal_keys() { @has_normal_keys() }
  claim @has_shortened_trails(old self)

  // Nor can they follow which address was reported, and what that did to its site's pace.
  claim every other: Text {
    if other != url and (old @entries).row(other)?.stage is some(:claimed(_)) {
      @entries.row(other)?.stage == (old @entries).row(other)?.stage
    }
  }

  claim @entries.row(url)?.last_fetch?.status == status
  claim @entries.row(url) is some(entry)
    and @has_paced(old self, entry.site, url, status, health, tx.now)

  stage = @record_fetch(tx, url, status, fingerprint, health, links)
  @group_loop(url, edit links)
  tally = @add_addresses(links, found_on: url)
  proof waiting_adds_up(old self, self)
  proof ready_adds_up(old self, self)
  (stage, tally)
}

proof fn waiting_adds_up(before: State, after: State) {
  require after.has_counted_waiting(before)
  claim counts_waiting(before, after)
}

proof fn ready_adds_up(before: State, after: State) {
  require after.has_counted_ready(before)
  claim counts_ready(before, after)
}

// Ends the claim on `url` with what its volunteer reported, and returns the address's new stage.
// The caller has to add the report's `links` in the same change.
pub fn State.record_fetch(
  edit self,
  tx: Tx,
  url: Str,
  status: Status,
  fingerprint: Fingerprint?,
  health: Health,
  links: [Found] = [],
) -> Stage {
  claim @entries.row(url)?.stage == result and result.is_result()
  claim @entries.row(url)?.last_fetch is some(last)
    and last.status == status
    and last.fingerprint == fingerprint
    and last.redirect_to == if status is 300..=399 { links.first()?.url } else { none }

  // A redirect counts just if one of its links is another address that's stored, or has a site.
  claim (result is :redirected)
    == (status is 300..=399 and any link in links {
      link.url != url
        and ((old @entries).row(link.url) is not none or not (old self).has_no_site_for(link.host))
    })

  claim if result is :redirected {
    @entries.row(url)?.last_fetch?.kept_target is some(target)
      and target != url
      and any link in links {
        link.url == target and (@entries.row(target) is not none or not @has_no_site_for(link.host))
      }
  }

  claim @entries.differs_only_at(old @entries, url)
  claim @entries.row(url)?.trail == (old @entries).row(url)?.trail

  claim @entries.row(url) is some(reported)
    and @has_paced(old self, reported.site, url, status, health, tx.now)

  // Just a 2xx or a 3xx counts as fetched, and leaves no shape watched that's at its budget.
  claim (old @entries).row(url) is some(reported)
    and (if (old @shapes).row(reported.shape) is some(was) {
      @shapes.row(reported.shape) is some(now)
        and (if status is 200..=399 {
          now.watch.fetched == was.watch.fetched + 1
            and (if (old @sites).row(was.site)?.settings.shape_budget is some(budget) {
              now.watch.fetched < budget or now.watch.status is not :watched
            })
        } else {
          now.watch == was.watch
        })
    })

  claim if (old self).has_right_sites() { @has_right_sites() }
  claim if (old self).follows_scope_and_depth() { @follows_scope_and_depth() }
  claim @has_obeyed_scope_and_depth(old self)
  claim identical(@scopes, old @scopes)
  claim @has_counted_waiting(old self)
  claim @has_counted_ready(old self)
  claim @has_kept_shapes(old self)
  claim @has_watched_automatically(old self)
  claim results_added(old self, self) == 1
  claim if (old self).knows_first_urgent() { @knows_first_urgent() }
  claim @has_same_settings(old self)

  entry = @stored_entry(url)
  if not entry.stage.is_held_by(tx.user_id, tx.now) { panic("the caller has checked the claim") }

  @update_pace(entry.site, address.split(url).host, status, health, tx.now)

  outcome = fetch.outcome_of(status)
  if outcome is :saved { @watch_fetch(entry.shape, fingerprint) }
  if outcome is :redirected { @watch_fetch(entry.shape, none) }

  targets = if outcome is :redirected { links } else { [] }
  kept_target = targets.first_where(target => target.url != url and @keeps(target))?.url
  failures = entry.failures + (if outcome.is_failure() { 1 } else { 0 })
  stage: Stage = match outcome {
    :saved => :saved
    :redirected => if kept_target is none { :missed } else { :redirected }
    :refused => :missed
    :forbidden if entry.was_forbidden_to_another(tx.user_id) => :missed
    :forbidden | :failed => if fetch.rest_after(failures) is some(rest) {
      :resting(tx.now + rest)
    } else {
      :missed
    }
  }

  last_fetch = Fetch {
    volunteer: tx.user_id,
    at: tx.now,
    status,
    fingerprint,
    redirect_to: targets.first()?.url,
    kept_target,
  }

  earlier_copy = if outcome is :saved { none } else { entry.last_saved() }
  urgent_place = if stage.is_finished() { none } else { entry.urgent_place }
  @put_entry(url, Entry { ..entry, stage, failures, last_fetch, earlier_copy, urgent_place })
  stage
}

// A report bears on the pace of the address's own site, and of no other. A dead host's silence
// bears on none.
spec fn State.has_paced(
  self,
  before: State,
  own_site: Text,
  url: Text,
  status: Status,
  health: Health,
  now: Moment,
) -> Bool {
  is_excused = status == 0
    and health.retry_after == 0s
    and before.answered_hosts.row((own_site, address.host_of(url))) is none
    and before.answered_hosts.count_in(:under(own_site)) > 0
  every domain: Text {
    if before.sites.row(domain) is some(was) and domain == own_site and not is_excused {
      @sites.row(domain)?.pace == was.pace.after_fetch(health, now)
    } else {
      @sites.row(domain)?.pace == before.sites.row(domain)?.pace
    }
  }
}

fn State.update_pace(
  edit self,
  domain: Str,
  host_name: Str,
  status: Status,
  health: Health,
  now: Moment,
) {
  if status == 0 and health.retry_after == 0s and @is_dead_host(domain, host_name) { return }
  if status != 0 and not @answered_hosts.has((domain, host_name)) {
    @answered_hosts.insert((domain, host_name), now)
  }

  site = @stored_site(domain)
  @sites.put(domain, Site { ..site, pace: site.pace.after_fetch(health, now) })
}

// Whether a host has never answered, though another of its site has. Until one has, silence may
// mean that the whole site is overloaded.
fn State.is_dead_host(self, domain: Str, host_name: Str) -> Bool {
  not @answered_hosts.has((domain, host_name)) and @answered_hosts.count_under(domain) > 0
}

// Whether its previous report, since any retry, was a 403 from someone other than `volunteer`. A
// retry keeps the last fetch but clears the failures, so a 403 from before one isn't among them.
fn Entry.was_forbidden_to_another(self, volunteer: Str) -> Bool {
  @failures > 0
    and @last_fetch is some(last)
    and fetch.outcome_of(last.status) is :forbidden
    and last.volunteer != volunteer
}

// Repeats are counted first, so they're the reason if a page reaches both limits.
fn State.watch_fetch(edit self, shape_id: Str, saved_content: Fingerprint?) {
  var watched = @stored_shape(shape_id)
  settings = @stored_site(watched.site).settings
  if saved_content is some(fingerprint) {
    is_repeat = @entries.count_by(it => it.content, (shape_id, fingerprint)) > 0
    watched.watch = watched.watch.after_page(is_repeat, settings.trap_repeats)
  }

  watched.watch = watched.watch.after_fetch(settings.shape_budget)
  @put_shape(shape_id, watched)
}

// Puts an address at the back of its shape's line, when its claim has expired or its rest is over.
// An expiry isn't a failure, or one broken machine could get a whole site given up.
pub fn State.rejoin(edit self, url: Str, now: Moment) {
  entry = @stored_entry(url)
  due_at = entry.stage.rejoins_at() else panic("no other stage falls due")
  if now < due_at { panic("the job waits until it's due") }

  is_in_scope = Scope(@scope_rules(entry.site)).allows(url)
  stage = @stage_on_joining(entry.site, entry.trail.depth, is_in_scope)
  @put_entry(url, Entry { ..entry, stage })
}
