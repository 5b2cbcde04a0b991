// Handing addresses to volunteers.
part of state

// Returns when the next address can be handed out, or none if no site has one.
pub fn State.next_handout_at(self) -> Moment? { @next_site()?.1.next_handout_at() }

fn State.next_site(self) -> (Text, Site)? {
  @sites.all_by(it => it.ready_at).limit(1).to_list().first()
}

spec fn Site.is_ready(self, now: Moment) -> Bool {
  @ready_shapes > 0
    and not @settings.paused
    and @review is none
    and now >= @pace.held_until
    and (if @pace.last_handout is some(last) {
      now >= last.at + 1ms * (@settings.gap_ms + @pace.slowdown_ms)
    })
}

// Gives the change's user an address from the site that has been ready longest, and returns it with
// their claim.
pub fn State.hand_out(edit self, edit tx: Tx) -> (Text, Claim)? {
  // Nobody is turned away while a site is ready.
  claim every domain: Text {
    if (old @sites).row(domain) is some(each_site) and each_site.is_ready(tx.now) {
      result is not none
    }
  }

  // What it returns is the new claim that it stored, so the store's rules are true of that.
  claim if result is some((given, its_claim)) {
    (old @entries).row(given)?.stage is some(:waiting(_))
      and @entries.row(given)?.stage == :claimed(its_claim)
  } else {
    identical(self, old self)
  }

  claim if (old self).knows_first_urgent() { @knows_first_urgent() and @has_kept_order(old self) }

  (domain, site) = try @next_site()
  if tx.now < site.next_handout_at() { return none }

  url = @next_urgent(domain) else @next_in_turn(domain)
  entry = @stored_entry(url)
  held = Claim {
    id: tx.new_id(),
    volunteer: tx.user_id,
    expires_at: tx.now + 1s * site.settings.claim_seconds,
  }

  @sites.put(domain, Site {
    ..site,
    pace: Pace { ..site.pace, last_handout: Handout { url, at: tx.now } },
  })

  if entry.urgent_place is none {
    @put_shape(entry.shape, Shape { ..@stored_shape(entry.shape), turn: @next_position() })
  }

  @put_entry(url, Entry { ..entry, stage: :claimed(held) })
  (url, held)
}

// Of a site's urgent addresses that are waiting and not parked, returns the one marked first.
fn State.next_urgent(self, domain: Str) -> Text? {
  claim if result is some(url) {
    @entries.row(url) is some(entry)
      and entry.site == domain
      and entry.stage is :waiting(_)
      and entry.urgent_place is not none
      and @shapes.row(entry.shape) is some(own)
      and own.watch.status is not :parked
      and (if @knows_first_urgent() { @passes_no_urgent(entry) })
  }

  claim if result is none {
    every id: Text {
      if @shapes.row(id) is some(other) and other.site == domain {
        other.first_urgent is none or other.watch.status is :parked
      }
    }
  }

  shape_id = try @shapes.all_by(it => it.urgent).under(domain).limit(1).keys().first()
  place = @stored_shape(shape_id).first_urgent else panic("the index has no other shapes")
  @entries.all_with_key(it => it.urgent, (domain, shape_id, place)).limit(1).keys().first()
    else panic("a shape's first urgent address is waiting")
}

// Returns the oldest address of the shape whose turn it is.
fn State.next_in_turn(self, domain: Str) -> Text {
  claim @entries.row(result) is some(entry)
    and entry.site == domain
    and entry.stage is :waiting(_)
    and @shapes.row(entry.shape) is some(own)
    and own.site == domain
    and own.watch.status is not :parked
    and @has_next_turn(entry)

  @oldest_in(domain, @shape_in_turn(domain))
}

// A site's shapes take turns, so that an endless one can't starve the others.
fn State.shape_in_turn(self, domain: Str) -> Text {
  claim @shapes.row(result) is some(own) and own.site == domain and own.ready_count() > 0
  claim every id: Text {
    if @shapes.row(id) is some(other) and other.site == domain and other.ready_count() > 0 {
      @shapes.row(result) is some(own) and own.turn <= other.turn
    }
  }

  @shapes.all_by(it => it.turn).under(domain).limit(1).keys().first()
    else panic("a site that's ready has a shape that is")
}

fn State.oldest_in(self, domain: Str, shape_id: Str) -> Text {
  claim @entries.row(result) is some(entry)
    and entry.site == domain
    and entry.shape == shape_id
    and entry.stage is :waiting(_)
  claim every url: Text {
    if @entries.row(url) is some(other)
        and other.site == domain
        and other.shape == shape_id
        and other.stage is :waiting(at) {
      @entries.row(result)?.stage is some(:waiting(position)) and position <= at
    }
  }

  line = @entries.all_by(it => it.place).under((domain, Standing.waiting.name, shape_id))
  line.limit(1).keys().first() else panic("a shape that's ready has an address waiting")
}
