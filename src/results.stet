// Ending claims, by a report or by running out of time.
part of state

// Returns the address that a volunteer holds by this claim, or none if the claim isn't theirs or
// has ended.
pub fn State.claimed_url(self, claim_id: Str, volunteer: Str, now: Moment) -> Text? {
  (url, entry) = try @entries.find(it => it.claim_id, claim_id)
  if entry.stage.is_held_by(volunteer, now) { url } else { none }
}

fn Stage.is_held_by(self, volunteer: Str, now: Moment) -> Bool {
  self is :claimed(held) and held.volunteer == volunteer and now < held.expires_at
}

// Puts an address at the back of its shape's line, when its claim has expired or its rest is over.
// An expiry isn't a failure, or one broken machine could get a whole site given up.
pub fn State.rejoin(edit self, url: Str, now: Moment) {
  entry = @stored_entry(url)
  due_at = entry.stage.rejoins_at() else panic("no other stage falls due")
  if now < due_at { panic("the job waits until it's due") }

  is_in_scope = Scope(@scope_rules(entry.site)).allows(url)
  stage = @stage_on_joining(entry.site, entry.trail.depth, is_in_scope)
  @put_entry(url, Entry { ..entry, stage })
}

// ## Recording a report

// What a volunteer says of one fetch.
pub data Report {
  status: Status,
  fingerprint: Fingerprint? = none,
  links: List<Found> = [],       // empty unless its outcome `follows_links`
  response_time: Duration = 0s,  // how long the site took to begin its response
  retry_after: Duration = 0s,
}

// Ends the claim on `url` with its holder's report, and adds the report's links. Returns the
// address's new stage, and what became of the links.
pub fn State.record_report(edit self, tx: Tx, url: Str, take report: Report) -> (Stage, Tally) {
  // The rules' own proofs can't follow the counts through so many edits.
  claim counts_waiting(old self, self)
  claim counts_ready(old self, self)
  claim if (old self).has_normal_keys() { @has_normal_keys() }
  claim @has_shortened_trails(old self)

  // Nor can they follow which address was reported, and what that did to its site's pace.
  claim every other: Text {
    if other != url and (old @entries).row(other)?.stage is some(:claimed(_)) {
      @entries.row(other)?.stage == (old @entries).row(other)?.stage
    }
  }

  claim @entries.row(url)?.last_fetch?.status == (old report).status
  claim @entries.row(url) is some(entry)
    and @has_paced(old self, entry.site, url, old report, tx.now)

  stage = @end_claim(tx, url, report)
  @group_loop(url, edit report.links)
  tally = @add_addresses(report.links, found_on: url)
  proof waiting_adds_up(old self, self)
  proof ready_adds_up(old self, self)
  (stage, tally)
}

proof fn waiting_adds_up(before: State, after: State) {
  require after.has_counted_waiting(before)
  claim counts_waiting(before, after)
}

proof fn ready_adds_up(before: State, after: State) {
  require after.has_counted_ready(before)
  claim counts_ready(before, after)
}

// Does all that a report calls for but add its links, and returns the address's new stage.
fn State.end_claim(edit self, tx: Tx, url: Str, report: Report) -> Stage {
  claim @entries.row(url)?.stage == result and result.is_result()
  claim @has_stored_report(url, report)
  claim (result is :redirected) == (old self).should_redirect(url, report)
  claim if result is :redirected { @has_kept_target(url, report) }
  claim @entries.differs_only_at(old @entries, url)
  claim @entries.row(url)?.trail == (old @entries).row(url)?.trail
  claim @entries.row(url) is some(reported)
    and @has_paced(old self, reported.site, url, report, tx.now)
  claim @has_counted_fetch(old self, url, report)

  // These let the store's rules be proved across the steps of a report.
  claim if (old self).has_right_sites() { @has_right_sites() }
  claim if (old self).follows_scope_and_depth() { @follows_scope_and_depth() }
  claim @has_obeyed_scope_and_depth(old self)
  claim identical(@scopes, old @scopes)
  claim @has_counted_waiting(old self)
  claim @has_counted_ready(old self)
  claim @has_kept_shapes(old self)
  claim @has_watched_automatically(old self)
  claim results_added(old self, self) == 1
  claim if (old self).knows_first_urgent() { @knows_first_urgent() }
  claim @has_same_settings(old self)

  entry = @stored_entry(url)
  if not entry.stage.is_held_by(tx.user_id, tx.now) { panic("the caller has checked the claim") }

  @update_pace(entry.site, address.split(url).host, report, tx.now)
  @watch_fetch(entry.shape, report)
  fetched = entry.after_fetch(@record_of(tx, url, report))
  @put_entry(url, fetched)
  fetched.stage
}

// ## The site's pace

const slow_response = 10s

// All that counts as strain is decided here. Returns none if the report shows nothing of its site.
fn Report.health(self, is_from_dead_host: Bool) -> Health? {
  if @retry_after > 0s {
    return Health { is_strained: true, retry_after: @retry_after }
  }

  if @status == 0 and is_from_dead_host { return none }
  Health { is_strained: fetch.outcome_of(@status) is :failed or @response_time >= slow_response }
}

fn State.update_pace(edit self, domain: Str, host_name: Str, report: Report, now: Moment) {
  // Until some host has answered, silence may mean that the whole site is overloaded.
  has_answered = @answered_hosts.has((domain, host_name))
  is_dead_host = not has_answered and @answered_hosts.count_under(domain) > 0
  if report.status != 0 and not has_answered { @answered_hosts.insert((domain, host_name), now) }

  if report.health(is_dead_host) is some(health) {
    site = @stored_site(domain)
    @sites.put(domain, Site { ..site, pace: site.pace.after_fetch(health, now) })
  }
}

// ## The shape's watch

// Repeats are counted first, so they're the reason if a page reaches both limits.
fn State.watch_fetch(edit self, shape_id: Str, report: Report) {
  outcome = fetch.outcome_of(report.status)
  if outcome is not (:saved | :redirected) { return }

  var watched = @stored_shape(shape_id)
  settings = @stored_site(watched.site).settings
  if outcome is :saved and report.fingerprint is some(fingerprint) {
    is_repeat = @entries.count_by(it => it.content, (shape_id, fingerprint)) > 0
    watched.watch = watched.watch.after_page(is_repeat, settings.trap_repeats)
  }

  watched.watch = watched.watch.after_fetch(settings.shape_budget)
  @put_shape(shape_id, watched)
}

// ## The address's entry

// What's stored of a report.
fn State.record_of(self, tx: Tx, url: Str, report: Report) -> Fetch {
  targets = if fetch.outcome_of(report.status) is :redirected { report.links[..] } else { [] }
  Fetch {
    volunteer: tx.user_id,
    at: tx.now,
    status: report.status,
    fingerprint: report.fingerprint,
    redirect_to: targets.first()?.url,
    kept_target: targets.first_where(target => target.url != url and @keeps(target))?.url,
  }
}

// Whether an address is stored already, or would be if it were added.
fn State.keeps(self, found: Found) -> Bool {
  @entries.has(found.url) or @site_of(found.host) is not none
}

fn Entry.after_fetch(take self, take latest: Fetch) -> Entry {
  outcome = fetch.outcome_of(latest.status)
  failures = @failures + (if outcome.is_failure() { 1 } else { 0 })
  stage = @stage_after(latest, failures)
  earlier_copy = if outcome is :saved { none } else { @last_saved() }
  urgent_place = if stage.is_finished() { none } else { @urgent_place }
  Entry { ..self, stage, failures, last_fetch: latest, earlier_copy, urgent_place }
}

// `failures` includes this fetch, if it's one.
fn Entry.stage_after(self, latest: Fetch, failures: Int) -> Stage {
  match fetch.outcome_of(latest.status) {
    :saved => :saved
    :redirected => if latest.kept_target is none { :missed } else { :redirected }
    :refused => :missed
    :forbidden if @was_forbidden_to_another(latest.volunteer) => :missed
    :forbidden | :failed => if fetch.rest_after(failures) is some(rest) {
      :resting(latest.at + rest)
    } else {
      :missed
    }
  }
}

// Whether its previous report, since any retry, was a 403 from someone other than `volunteer`. A
// retry keeps the last fetch but clears the failures, so a 403 from before one isn't among them.
fn Entry.was_forbidden_to_another(self, volunteer: Str) -> Bool {
  @failures > 0
    and @last_fetch is some(last)
    and fetch.outcome_of(last.status) is :forbidden
    and last.volunteer != volunteer
}

// ## What's claimed of a report

// These spell out statuses and times, and don't call the code above, so that they can catch a slip
// there.

spec fn State.has_stored_report(self, url: Text, report: Report) -> Bool {
  @entries.row(url)?.last_fetch is some(last)
    and last.status == report.status
    and last.fingerprint == report.fingerprint
    and last.redirect_to
      == if report.status is 300..=399 { report.links.first()?.url } else { none }
}

// A redirect counts just if one of its links is another address that's stored, or has a site.
spec fn State.should_redirect(self, url: Text, report: Report) -> Bool {
  report.status is 300..=399 and any link in report.links {
    link.url != url and (@entries.row(link.url) is not none or not @has_no_site_for(link.host))
  }
}

spec fn State.has_kept_target(self, url: Text, report: Report) -> Bool {
  @entries.row(url)?.last_fetch?.kept_target is some(target)
    and target != url
    and any link in report.links {
      link.url == target and (@entries.row(target) is not none or not @has_no_site_for(link.host))
    }
}

// A report bears on the pace of the address's own site, and of no other. A dead host's silence
// bears on none.
spec fn State.has_paced(
  self,
  before: State,
  own_site: Text,
  url: Text,
  report: Report,
  now: Moment,
) -> Bool {
  asks_to_wait = report.retry_after > 0s
  is_excused = report.status == 0
    and not asks_to_wait
    and before.answered_hosts.row((own_site, address.host_of(url))) is none
    and before.answered_hosts.count_in(:under(own_site)) > 0
  is_strained =
    report.status is (0 | 408 | 429 | 500..=599) or report.response_time >= 10s or asks_to_wait
  health = Health { is_strained, retry_after: max(report.retry_after, 0s) }
  every domain: Text {
    if before.sites.row(domain) is some(was) and domain == own_site and not is_excused {
      @sites.row(domain)?.pace == was.pace.after_fetch(health, now)
    } else {
      @sites.row(domain)?.pace == before.sites.row(domain)?.pace
    }
  }
}

// Just a 2xx or a 3xx counts as fetched, and leaves no shape watched that's at its budget.
spec fn State.has_counted_fetch(self, before: State, url: Text, report: Report) -> Bool {
  reported = before.entries.row(url) else return false
  was = before.shapes.row(reported.shape) else return true
  now = @shapes.row(reported.shape) else return false
  if report.status is not 200..=399 { return now.watch == was.watch }

  now.watch.fetched == was.watch.fetched + 1
    and (if before.sites.row(was.site)?.settings.shape_budget is some(budget) {
      now.watch.fetched < budget or now.watch.status is not :watched
    })
}
