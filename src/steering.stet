// What coordinators do: adding a site, and steering its rescue.
part of state

// Returns false if the domain already belongs to a site. So a host never moves from one site to
// another, where it would have a second gap.
pub fn State.add_site(
  edit self,
  domain: Str,
  settings: Settings,
  take rules: scope.Rules,
  now: Moment,
) -> Bool {
  claim if (old self).has_right_sites() { @has_right_sites() }

  if @site_of(domain) is not none { return false }

  // An address under the new domain has a site that's nearer, since it can't have one that's wider.
  prove every url: Text {
    if @entries.row(url) is some(entry)
        and host.is_under(address.host_of(url), entry.site)
        and host.is_under(address.host_of(url), domain) {
      host.is_under(entry.site, domain) or host.is_under(domain, entry.site)
    }
  } by {
    if @entries.row(url) is some(entry) {
      host.domains_nest(address.host_of(url), entry.site, domain)
    }
  }

  @sites.insert(domain, Site { added_at: now, settings })
  @scopes.insert(domain, SiteScope { rules })
  true
}

pub fn State.set_shape_status(edit self, id: Str, status: trap.Status) {
  claim @shapes.row(id)?.watch.status == status
  claim @shapes.row(id)?.watch.parked_for
    == if status is :parked { some(:coordinator) } else { none }
  claim identical(@entries, old @entries)

  var judged = @stored_shape(id)
  judged.watch.status = status
  judged.watch.parked_for = if status is :parked { :coordinator } else { none }
  @put_shape(id, judged)
}

pub fn State.set_settings(edit self, domain: Str, settings: Settings, now: Moment) {
  var site = @stored_site(domain)
  if settings.max_depth != site.settings.max_depth { site.review = Review { due_at: now } }
  site.settings = settings
  @sites.put(domain, site)
}

pub fn State.set_scope(edit self, domain: Str, take rules: scope.Rules, now: Moment) {
  @scopes.put(domain, SiteScope { rules })
  @sites.put(domain, Site { ..@stored_site(domain), review: Review { due_at: now } })
}

// Applies a site's scope and limit on depth to its next batch of entries. One that's claimed or
// resting is judged when it rejoins its line.
pub fn State.continue_review(edit self, domain: Str, batch_size: Int = 500) {
  require batch_size > 0
  claim if (old self).follows_scope_and_depth() { @follows_scope_and_depth() }
  claim @has_obeyed_scope_and_depth(old self)
  claim if (old self).knows_first_urgent() { @knows_first_urgent() }
  claim @has_same_paces(old self)

  review = @stored_site(domain).review else panic("only a site under review falls due")
  site_scope = Scope(@scope_rules(domain))
  urls = @batch_after(domain, review.after, batch_size)
  for done, url in urls {
    invariant every key: Text {
      if @entries.row(key) is some(now) {
        (old @entries).row(key) == now or @is_judged_rightly(key, now)
      }
    }

    invariant @has_same_paces(old self)
    invariant @has_obeyed_scope_and_depth(old self)
    invariant if (old self).knows_first_urgent() { @knows_first_urgent() }
    invariant every key: Text { @entries.row(key)?.site == (old @entries).row(key)?.site }
    invariant every key: Text { @sites.row(key)?.review == (old @sites).row(key)?.review }
    invariant every i in 0..done {
      @entries.row(urls[i]) is some(seen) and @is_judged_rightly(urls[i], seen)
    }

    entry = @stored_entry(url)
    if entry.stage is not (:waiting(_) | :excluded | :deferred) { continue }
    stage = @stage_on_joining(domain, entry.trail.depth, site_scope.allows(url))

    // One that's still waiting keeps its place.
    if stage.kind() != entry.stage.kind() { @put_entry(url, Entry { ..entry, stage }) }
  }

  var site = @stored_site(domain)
  site.review = if urls.size == batch_size and urls.last() is some(after) {
    Review { due_at: review.due_at + 1ms, after }
  } else {
    none
  }

  @sites.put(domain, site)
}

fn State.batch_after(self, domain: Str, after: Str, size: Int) -> List<Text> {
  require size > 0
  claim every url in result { @entries.row(url)?.site == domain }

  // It skips no address.
  claim every key: Text {
    if @entries.row(key)?.site == domain and key > after {
      result.has(key) or (result.size == size and key > result[result.size - 1])
    }
  }

  @entries.all_with_key(it => it.site, domain).after(after).limit(size).keys()
}

// Has those of `urls` that are finished, in scope and not too deep fetched afresh, and returns how
// many they are.
pub fn State.retry(edit self, urls: [Text]) -> Int {
  claim @has_same_paces(old self)

  // An address gives up its result only to be fetched again, with no failures against it.
  claim every key: Text {
    @entries.row(key) == (old @entries).row(key)
      or (@entries.row(key) is some(retried)
        and retried.stage is :waiting(_)
        and retried.failures == 0)
  }

  spec original = @entries
  var count = 0, scopes = ScopeCache {}
  for url in urls {
    invariant @has_same_paces(old self)
    invariant if (old self).knows_first_urgent() { @knows_first_urgent() }
    invariant @agrees_with(scopes)

    invariant every key: Text {
      @entries.row(key) == original.row(key)
        or (original.row(key) is some(was)
          and @entries.row(key) is some(now)
          and now.stage is :waiting(_)
          and was.stage.is_finished()
          and @is_judged_rightly(key, now)
          and now == Entry { ..was, stage: now.stage, failures: 0 })
    }

    entry = @entries.get(url) else continue
    if not entry.stage.is_finished() or @is_too_deep(entry.site, entry.trail.depth) { continue }
    if not @is_in_scope(edit scopes, entry.site, url) { continue }
    stage = Stage.waiting(@next_position())
    @put_entry(url, Entry { ..entry, stage, failures: 0 })
    count += 1
  }

  count
}

// Makes those of `urls` that are stored and unfinished urgent, in that order, and returns how many
// they are. One that's urgent already keeps its place.
pub fn State.mark_urgent(edit self, urls: [Text]) -> Int {
  // None is skipped unless it's unknown or finished.
  claim every given in urls {
    if @entries.row(given) is some(now) {
      now.urgent_place is not none or now.stage is :saved | :redirected | :missed
    }
  }

  // It only gives marks, and only to addresses that were listed and had none.
  claim @has_only_marked(old self, urls)
  claim @has_same_turns(old self)
  claim @has_same_paces(old self)

  var count = 0
  for done, url in urls {
    invariant every i in 0..done {
      if @entries.row(urls[i]) is some(now) {
        now.urgent_place is not none or now.stage.is_finished()
      }
    }

    invariant @has_only_marked(old self, urls)
    invariant @has_same_turns(old self)
    invariant @has_same_watches(old self)
    invariant @has_same_paces(old self)
    invariant @has_same_settings(old self)
    invariant if (old self).follows_scope_and_depth() { @follows_scope_and_depth() }
    invariant if (old self).knows_first_urgent() { @knows_first_urgent() }

    entry = @entries.get(url) else continue
    if entry.stage.is_finished() { continue }
    count += 1
    if entry.urgent_place is none {
      @put_entry(url, Entry { ..entry, urgent_place: @next_position() })
    }
  }

  count
}

spec fn State.has_only_marked(self, before: State, urls: [Text]) -> Bool {
  every key: Text {
    @entries.row(key) == before.entries.row(key)
      or (urls.has(key)
        and before.entries.row(key) is some(was)
        and @entries.row(key) is some(now)
        and was.urgent_place is none
        and not was.stage.is_finished()
        and now == Entry { ..was, urgent_place: now.urgent_place })
  }
}
