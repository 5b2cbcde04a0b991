// Adding addresses, whether they're starting ones or a page's links.
part of state

// An address with its shape, which can be worked out before a change so that it holds up no others.
pub type Found { pub readonly url: Text, pub readonly host: Text, pattern: Text, shape_id: Text }
  claim address.is_normalized(@url) and @url > ""
  claim @host == address.host_of(@url)

pub fn Found.new(found: Address) -> Found {
  pattern = shape.pattern_of(found.text)
  Found {
    url: found.text,
    host: address.split(found.text).host,
    shape_id: shape.id_of(pattern),
    pattern,
  }
}

// Where a site gives the same page for any path, a menu of relative links leads to copies in ever
// more folders, and each order of its names would be a new shape. So such a copy's links into
// subfolders share one shape, which is parked like any other if it only yields more copies.
fn State.group_loop(self, page: Str, edit links: List<Found>) {
  claim links.size == (old links).size
  claim every i in 0..links.size {
    links[i].url == (old links)[i].url and links[i].host == (old links)[i].host
  }

  folders = @folder_count_of_original(page) else return

  // One folder isn't enough, since /docs/ is often a copy of /docs.
  if shape.folder_count(page) < folders + 2 { return }

  for edit link in links {
    if shape.is_below(link.url, page) {
      link.pattern = shape.pattern_under(link.url, folders)
      link.shape_id = shape.id_of(link.pattern)
    }
  }
}

// The fewest folders that any of the site's pages with the same content is in, or none if `page`
// isn't saved.
fn State.folder_count_of_original(self, page: Str) -> Int? {
  entry = @stored_entry(page)
  if entry.stage is not :saved { return none }
  fingerprint = try entry.last_fetch?.fingerprint
  copies = @entries.all_by(it => it.copies).under((entry.site, fingerprint))
  shape.folder_count(try copies.limit(1).keys().first())
}

// What became of an address. An `offsite` one belongs to no site, and isn't stored.
type Addition = queued | known | excluded | deferred | offsite

pub data Tally {
  queued: Int = 0,
  known: Int = 0,
  excluded: Int = 0,
  deferred: Int = 0,
  offsite: Int = 0,
}

fn Tally.count(edit self, addition: Addition) {
  match addition {
    :queued => @queued += 1
    :known => @known += 1
    :excluded => @excluded += 1
    :deferred => @deferred += 1
    :offsite => @offsite += 1
  }
}

// Adds the links of the page `found_on`, or if that's none, starting addresses.
pub fn State.add_addresses(edit self, addresses: [Found], found_on: Str?) -> Tally {
  // Finding an address again changes only its trail, unless it was deferred.
  claim every url: Text {
    if (old @entries).row(url) is some(was) {
      @entries.row(url) is some(now)
        and now.urgent_place == was.urgent_place
        and now.stage.is_finished() == was.stage.is_finished()
        and now == Entry { ..was, stage: now.stage, trail: now.trail }
        and (now.stage == was.stage
          or (was.stage is :deferred and now.stage is (:waiting(_) | :excluded)))
    }
  }

  // None is dropped, unless its host is under no site.
  claim every given in addresses {
    @entries.row(given.url) is not none or (old self).has_no_site_for(given.host)
  }

  // A new address has no history, and is judged by its site's scope and limit on depth.
  claim every url: Text {
    if (old @entries).row(url) is none and @entries.row(url) is some(added) {
      added.stage is (:waiting(_) | :excluded | :deferred)
        and added.failures == 0
        and added.last_fetch is none
        and added.earlier_copy is none
        and added.urgent_place is none
        and url > ""
        and @is_judged_rightly(url, added)
    }
  }

  // Each address ends up no deeper than this makes it, and a starting address is found on nothing.
  claim every given in addresses {
    if @entries.row(given.url) is some(now) {
      now.trail.depth <= (old self).depth_from(found_on, now.shape)
        and (if found_on is none { now.trail.found_on is none })
    }
  }

  // Any new trail is this one, and a link gives it to a known address only if it's less deep.
  claim every url: Text {
    if @entries.row(url) is some(now) and (old @entries).row(url)?.trail != now.trail {
      now.trail.found_on == found_on
        and now.trail.depth == (old self).depth_from(found_on, now.shape)
        and (if found_on is not none and (old @entries).row(url) is some(was) {
          now.trail.depth < was.trail.depth
        })
    }
  }

  // No shape is parked or released, or has anything counted against it.
  claim @has_same_watches(old self)

  claim if (old self).has_normal_keys() { @has_normal_keys() }
  claim if (old self).has_right_sites() { @has_right_sites() }
  claim if (old self).follows_scope_and_depth() { @follows_scope_and_depth() }
  claim @has_obeyed_scope_and_depth(old self)
  claim identical(@scopes, old @scopes)
  claim results_added(old self, self) == 0
  claim @has_counted_waiting(old self)
  claim @has_counted_ready(old self)
  claim @has_kept_shapes(old self)
  claim if (old self).knows_first_urgent() { @knows_first_urgent() }
  claim @has_same_settings(old self)
  claim @has_same_paces(old self)

  referrer = found_on.map(page => @referrer_at(page))
  var tally = Tally {}, scopes = ScopeCache {}
  for done, found in addresses {
    invariant every i in 0..done {
      @entries.row(addresses[i].url) is not none or (old self).has_no_site_for(addresses[i].host)
    }

    invariant if (old self).follows_scope_and_depth() { @follows_scope_and_depth() }
    invariant if (old self).knows_first_urgent() { @knows_first_urgent() }
    invariant if (old self).has_right_sites() { @has_right_sites() }
    invariant @has_obeyed_scope_and_depth(old self)
    invariant @has_counted_waiting(old self)
    invariant @has_counted_ready(old self)
    invariant @has_kept_shapes(old self)
    invariant @has_same_watches(old self)
    invariant @has_same_settings(old self)
    invariant @has_same_paces(old self)
    invariant @agrees_with(scopes)

    tally.count(@add_address(found, referrer, edit scopes))
  }

  tally
}

fn State.add_address(
  edit self,
  found: Found,
  referrer: Referrer?,
  edit scopes: ScopeCache,
) -> Addition {
  if @entries.get(found.url) is some(known) {
    offered = Trail(referrer, known.shape)
    if offered.replaces(known.trail) {
      @put_nearer(found.url, Entry { ..known, trail: offered }, edit scopes)
    }

    return :known
  }

  domain = @site_of(found.host) else return :offsite
  @add_new(domain, found, Trail(referrer, found.shape_id), edit scopes)
}

// Stores a known address with its shorter trail. If it was deferred, it may now be near enough.
fn State.put_nearer(edit self, url: Str, take entry: Entry, edit scopes: ScopeCache) {
  if entry.stage is :deferred {
    is_in_scope = @is_in_scope(edit scopes, entry.site, url)
    entry.stage = @stage_on_joining(entry.site, entry.trail.depth, is_in_scope)
  }

  @put_entry(url, entry)
}

fn State.add_new(
  edit self,
  domain: Str,
  found: Found,
  take its_trail: Trail,
  edit scopes: ScopeCache,
) -> Addition {
  if not @shapes.has(found.shape_id) {
    turn = @next_position()
    @shapes.insert(found.shape_id, Shape { site: domain, pattern: found.pattern, turn })
  }

  is_in_scope = @is_in_scope(edit scopes, domain, found.url)
  stage = @stage_on_joining(domain, its_trail.depth, is_in_scope)
  @put_entry(found.url, Entry { site: domain, shape: found.shape_id, stage, trail: its_trail })
  match stage {
    :excluded => :excluded
    :deferred => :deferred
    else => :queued
  }
}

// The depth of an address with this shape, by way of the page `found_on`.
spec fn State.depth_from(self, found_on: Str?, shape_id: Text) -> Int {
  url = found_on else return 0
  page = @entries.row(url) else return 0
  is_paging = page.shape == shape_id
    and @shapes.row(shape_id) is some(own)
    and not own.pattern.cut('?').0.ends_with("/**")
  page.trail.depth + (if is_paging { 0 } else { 1 })
}

fn State.referrer_at(self, url: Str) -> Referrer {
  page = @stored_entry(url)
  is_cut_short = shape.is_cut_short(@stored_shape(page.shape).pattern)
  Referrer {
    url,
    depth: page.trail.depth,
    paging_shape: if is_cut_short { none } else { page.shape },
  }
}

spec fn State.has_no_site_for(self, host_name: Text) -> Bool {
  every domain: Text {
    @sites.row(domain) is none or not host.is_under(host_name, domain)
  }
}
