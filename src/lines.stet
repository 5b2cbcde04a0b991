// Keeping each shape's line. The other parts edit entries and shapes through this one, so that the
// counts stay right.
part of state

// ## Editing rows

// Every edit of an entry goes through this, which keeps its shape's count and first urgent place.
fn State.put_entry(edit self, url: Str, entry: Entry) {
  was_waiting = if @entries.get(url) is some(old_entry) { old_entry.waiting_count() } else { 0 }
  change = entry.waiting_count() - was_waiting
  @entries.put(url, entry)

  // A mark is only lost by a report, when its address isn't waiting, so no other edit moves one.
  is_urgent = entry.urgent_place is not none
  if change != 0 or is_urgent {
    var its_shape = @stored_shape(entry.shape)
    its_shape.waiting += change
    if is_urgent {
      its_shape.first_urgent = @first_urgent_in(its_shape.site, entry.shape)
    }

    @put_shape(entry.shape, its_shape)
  }
}

fn State.first_urgent_in(self, domain: Str, shape_id: Str) -> Int? {
  claim every url: Text {
    if @entries.row(url) is some(entry)
        and entry.site == domain
        and entry.shape == shape_id
        and entry.urgent_place_if_waiting() is some(place) {
      result is some(first) and first <= place
    }
  }

  line = @entries.all_by(it => it.urgent).under((domain, shape_id))
  line.limit(1).values().first()?.urgent_place
}

fn Entry.waiting_count(self) -> Int {
  if @stage is :waiting(_) { 1 } else { 0 }
}

// Every edit of a shape goes through this, which keeps its site's count.
fn State.put_shape(edit self, id: Str, take edited: Shape) {
  change = edited.ready_count() - @stored_shape(id).ready_count()
  if change != 0 {
    var site = @stored_site(edited.site)
    site.ready_shapes += change
    @sites.put(edited.site, site)
  }

  @shapes.put(id, edited)
}

// ## Joining a line

// The stage of an address that would join the back of its line, if its site wants it.
fn State.stage_on_joining(edit self, domain: Str, depth: Int, is_in_scope: Bool) -> Stage {
  if not is_in_scope { return :excluded }
  if @is_too_deep(domain, depth) { :deferred } else { :waiting(@next_position()) }
}

fn State.is_too_deep(self, domain: Str, depth: Int) -> Bool {
  @stored_site(domain).settings.max_depth is some(limit) and depth > limit
}

fn State.next_position(edit self) -> Int {
  @last_position += 1
  @last_position
}

// The scopes that a batch of addresses has needed so far, since one takes longer to prepare than to
// match. It mustn't be kept past a change of scope.
data ScopeCache { by_domain: Map<Text, Scope> = Map() }

fn State.is_in_scope(self, edit cache: ScopeCache, domain: Str, url: Str) -> Bool {
  if not cache.by_domain.has(domain) { cache.by_domain[domain] = Scope(@scope_rules(domain)) }
  cache.by_domain[domain].allows(url)
}

spec fn State.agrees_with(self, cache: ScopeCache) -> Bool {
  every domain, cached in cache.by_domain {
    @scopes.row(domain) is some(stored) and cached.source == stored.rules
  }
}
