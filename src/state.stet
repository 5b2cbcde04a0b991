// The stored data. Only this module's parts change it, and rules.stet has the rules that they
// follow.
part lines, queue, handouts, results, steering, rules, valid, changes, trail_proof

import json { Json }
import server/saved_state { Tx }
import server/store
import ./access { Role }
import ./address { Address }
import ./fetch { Fingerprint, Status }
import ./host
import ./pace { GapMs, Handout, Health, Pace }
import ./scope { Scope }
import ./shape
import ./trail { Referrer, Trail }
import ./trap { Budget, RepeatLimit, Watch }

pub type State {
  // by domain
  pub readonly sites: store.Table<Text, Site, store.InMemory, SiteIndexes> = store.Table(),
  // By domain. These are apart from the sites, whose rows are rewritten all the time.
  pub readonly scopes: store.Table<Text, SiteScope> = store.Table(),
  // by `shape.id_of`
  pub readonly shapes: store.Table<Text, Shape, store.InMemory, ShapeIndexes> = store.Table(),
  // By normalized address, so no address can have two.
  pub readonly entries: store.Table<Text, Entry, store.InMemory, EntryIndexes> = store.Table(),
  // By site and host, when that host was first reported with a status other than 0.
  answered_hosts: store.Table<(Text, Text), Moment> = store.Table(),
  last_position: Int = 0,
}

pub State is store.Tables

pub const database = saved_state.Database<State>.new()

// ## Sites

// A domain and its subdomains, which are rescued together.
pub data Site {
  added_at: Moment,
  settings: Settings,
  pace: Pace = Pace {},
  ready_shapes: Int = 0,  // how many of its shapes have an address to hand out
  review: Review? = none,
}

// A new scope or limit on depth is applied to a site's entries a batch at a time, and nothing is
// handed out until that's done. `after` is the last address that it has reached.
pub data Review { due_at: Moment, after: Text = "" }

pub type ClaimSeconds = Int where 1 <= it <= 86_400
pub type DepthLimit = Int where 0 <= it <= 1_000

pub data Settings {
  gap_ms: GapMs = 1_000,
  claim_seconds: ClaimSeconds = 600,
  trap_repeats: RepeatLimit = 10,
  paused: Bool = false,
  max_depth: DepthLimit? = none,
  shape_budget: Budget? = none,
}

pub Settings is Json { writes_null = true }

pub fn Site.next_handout_at(self) -> Moment { @pace.next_handout_at(@settings.gap_ms) }

pub data SiteIndexes { ready_at: store.Index<Moment>, reviews: store.Due }

pub SiteIndexes is store.Indexes<Text, Site> {
  fn add_keys(edit self, _domain: Text, site: Site) {
    @reviews.add(site.review?.due_at)
    if site.ready_shapes > 0 and not site.settings.paused and site.review is none {
      @ready_at.add(site.next_handout_at())
    }
  }
}

fn State.stored_site(self, domain: Str) -> Site {
  @sites.get(domain) else panic("a site is never removed")
}

pub data SiteScope { rules: scope.Rules }

// Returns the domain of the site that a host belongs to.
pub fn State.site_of(self, host_name: Str) -> Text? {
  claim if result is some(domain) {
    @sites.row(domain) is not none and host.is_under(host_name, domain)
  }

  // Of all the sites that the host is under, it's the nearest.
  claim every other: Text {
    if @sites.row(other) is not none and host.is_under(host_name, other) {
      result is some(domain) and host.is_under(domain, other)
    }
  }

  var rest = host_name
  while rest.cut('.').1 is some(parent) {
    invariant every other: Text {
      if @sites.row(other) is not none {
        host.is_under(host_name, other) == host.is_under(rest, other)
      }
    }

    if @sites.has(rest) { return rest }
    rest = parent
  }

  none
}

pub fn State.scope_rules(self, domain: Str) -> scope.Rules {
  @scopes.get(domain)?.rules else panic("every site has a scope")
}

// ## Shapes

// Parking a shape leaves its entries as they are, waiting in a line that nobody is served from.
pub data Shape {
  site: Text,
  pattern: Text,
  turn: Int,         // The site's ready shape with the lowest goes next.
  waiting: Int = 0,  // how many of its entries are in that stage
  watch: Watch = Watch {},
  // The lowest `urgent_place` among those. With this, a handout needn't step over the urgent
  // addresses of parked shapes.
  first_urgent: Int? = none,
}

fn Shape.ready_count(self) -> Int {
  if @waiting > 0 and @watch.status is not :parked { 1 } else { 0 }
}

pub data ShapeIndexes {
  turn: store.Index<(Text, Int)>,
  urgent: store.Index<(Text, Int)>,      // site and `first_urgent`, unless it's parked
  size: store.Index<(Text, Text, Int)>,  // site and status, and then the most waiting first
  parked: store.Index<Text>,             // by site, with a total of the addresses that are parked
}

pub ShapeIndexes is store.Indexes<Text, Shape> {
  fn add_keys(edit self, _id: Text, row: Shape) {
    if row.ready_count() > 0 { @turn.add((row.site, row.turn)) }
    if row.first_urgent is some(place) and row.watch.status is not :parked {
      @urgent.add((row.site, place))
    }

    @size.add((row.site, row.watch.status.name, -row.waiting))
    if row.watch.status is :parked { @parked.add_amount(row.site, row.waiting) }
  }
}

pub fn State.stored_shape(self, id: Str) -> Shape {
  @shapes.get(id) else panic("a shape is never removed")
}

// ## Entries

// What's known about one address. `failures` counts the fetches of it that failed since any retry.
pub data Entry {
  site: Text,
  shape: Text,
  stage: Stage,
  failures: Int = 0,
  last_fetch: Fetch? = none,
  earlier_copy: Fetch? = none,  // its latest 2xx report, if that's no longer the last fetch
  trail: Trail = Trail {},
  urgent_place: Int? = none,  // among the urgent addresses, where the lowest goes first
} where urgent_place is none or not stage.is_finished()

fn Entry.urgent_place_if_waiting(self) -> Int? {
  if @stage is :waiting(_) { @urgent_place } else { none }
}

// Returns its latest 2xx report.
pub fn Entry.last_saved(self) -> Fetch? {
  if @last_fetch is some(last) and fetch.outcome_of(last.status) is :saved {
    last
  } else {
    @earlier_copy
  }
}

pub data Fetch {
  volunteer: Text,
  at: Moment,
  status: Status,
  fingerprint: Fingerprint?,
  // These two are only for a 3xx. Older builds recorded neither.
  redirect_to: Text? = none,  // its first link that wasn't ignored
  kept_target: Text? = none,  // its first link to another address that we keep
}

// Some older builds stored a Bool, `leads_back`, for a redirect to the page itself. `kept_target`
// has replaced it, and it's named here so that their data still opens.
pub Fetch is store.Row { removed = ["leads_back"] }

pub data Claim { id: Text, volunteer: Text, expires_at: Moment }

pub type Stage =
  | waiting(position: Int)  // in its shape's line, where the lowest position goes first
  | claimed(Claim)
  | resting(until: Moment)  // after a failed fetch
  | saved
  | redirected
  | missed
  | excluded  // by the site's scope
  | deferred  // in scope, but deeper than the site's limit

fn Stage.is_finished(self) -> Bool { self is :saved | :redirected | :missed }

fn Stage.rejoins_at(self) -> Moment? {
  match self {
    :claimed(held) => held.expires_at
    :resting(until) => until
    else => none
  }
}

// An address's state as clients see it. These names are part of an index's keys.
pub type Standing =
  | waiting
  | parked
  | claimed
  | resting
  | saved
  | redirected
  | missed
  | excluded
  | deferred

pub fn State.standing_of(self, entry: Entry) -> Standing {
  is_parked = entry.stage is :waiting(_) and @stored_shape(entry.shape).watch.status is :parked
  if is_parked { :parked } else { entry.stage.kind() }
}

// Counts a site's addresses without visiting them.
pub fn State.count_of(self, domain: Str, standing: Standing) -> Int {
  parked = Int(@shapes.sum_by(it => it.parked, domain))
  if standing is :parked { return parked }
  count = @entries.all_by(it => it.place).under((domain, standing.name)).count()
  if standing is :waiting { count - parked } else { count }
}

pub fn State.count_ever_saved(self, domain: Str) -> Int { @entries.sum_by(it => it.site, domain) }

// This is never `parked`, which depends on the shape.
pub fn Stage.kind(self) -> Standing {
  match self {
    :waiting(_) => :waiting
    :claimed(_) => :claimed
    :resting(_) => :resting
    :saved => :saved
    :redirected => :redirected
    :missed => :missed
    :excluded => :excluded
    :deferred => :deferred
  }
}

pub data EntryIndexes {
  site: store.Index<Text>,                      // with a total of those that have ever been saved
  place: store.Index<(Text, Text, Text, Int)>,  // site, kind of stage, shape and position
  urgent: store.Index<(Text, Text, Int)>,       // site, shape and urgent place, if it's waiting
  claim_id: store.Index<Text>,
  rejoins: store.Due,
  content: store.Index<(Text, Text)>,  // the shape and fingerprint of a saved page
  // the site, fingerprint and count of folders of a saved page
  copies: store.Index<(Text, Text, Int)>,
}

pub EntryIndexes is store.Indexes<Text, Entry> {
  fn add_keys(edit self, url: Text, entry: Entry) {
    @site.add_amount(entry.site, if entry.last_saved() is none { 0 } else { 1 })
    position = if entry.stage is :waiting(at) { at } else { 0 }
    @place.add((entry.site, entry.stage.kind().name, entry.shape, position))
    if entry.urgent_place_if_waiting() is some(place) {
      @urgent.add((entry.site, entry.shape, place))
    }

    if entry.stage is :saved and entry.last_fetch?.fingerprint is some(fingerprint) {
      @content.add((entry.shape, fingerprint))
      @copies.add((entry.site, fingerprint, shape.folder_count(url)))
    }

    if entry.stage is :claimed(held) { @claim_id.add_unique(held.id) }
    @rejoins.add(entry.stage.rejoins_at())
  }
}

fn State.stored_entry(self, url: Str) -> Entry {
  @entries.get(url) else panic("an entry is never removed")
}
