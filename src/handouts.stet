// Handing addresses to volunteers.
part of state

// Returns when the next address can be handed out, or none if no site has one.
pub fn State.next_handout_at(self) -> Moment? { @next_site()?.1.next_handout_at() }

fn State.next_site(self) -> (Text, Site)? {
  @sites.all_by(it => it.ready_at).limit(1).to_list().first()
}

spec fn Site.is_ready(self, now: Moment) -> Bool {
  @ready_shapes > 0
    and not @settings.paused
    and @review is none
    and now >= @pace.held_until
    and (if @pace.last_handout is some(last) {
      now >= last.at + 1ms * (@settings.gap_ms + @pace.slowdown_ms)
    })
}

// Gives the change's user an address from the site that has been ready longest, and returns it with
// their claim.
pub fn State.hand_out(edit self, edit tx: Tx) -> (Text, Claim)? {
  // Nobody is turned away while a site is ready.
  claim every domain: Text {
    if (old @sites).row(domain) is some(each_site) and each_site.is_ready(tx.now) {
      result is not none
    }
  }

  // What it returns is the new claim that it stored, so the store's rules are true of that.
  claim if result is some((given, its_claim)) {
    (old @entries).row(given)?.stage is some(:waiting(_))
      and @entries.row(given)?.stage == :claimed(its_claim)
  } else {
    identical(self, old self)
  }

  (domain, site) = try @next_site()
  if tx.now < site.next_handout_at() { return none }

  url = @next_urgent(domain) else @take_turn(domain)
  held = Claim {
    id: tx.new_id(),
    volunteer: tx.user_id,
    expires_at: tx.now + 1s * site.settings.claim_seconds,
  }

  @sites.put(domain, Site {
    ..site,
    pace: Pace { ..site.pace, last_handout: Handout { url, at: tx.now } },
  })

  @put_entry(url, Entry { ..@stored_entry(url), stage: :claimed(held) })
  (url, held)
}

// Of a site's urgent addresses that are waiting and not parked, returns the one marked first.
fn State.next_urgent(self, domain: Str) -> Text? {
  shape_id = try @shapes.all_by(it => it.urgent).under(domain).limit(1).keys().first()
  @first_urgent_in(domain, shape_id)?.0 else panic("a shape's first urgent address is waiting")
}

// Uses up the next shape's turn, and returns its oldest address. A site's shapes take turns so that
// an endless one can't starve the others.
fn State.take_turn(edit self, domain: Str) -> Text {
  shape_id = @shapes.all_by(it => it.turn).under(domain).limit(1).keys().first()
    else panic("a site that's ready has a shape that is")
  url = @entries
      .all_by(it => it.place)
      .under((domain, Standing.waiting.name, shape_id))
      .limit(1)
      .keys()
      .first()
    else panic("a shape that's ready has an address waiting")

  @put_shape(shape_id, Shape { ..@stored_shape(shape_id), turn: @next_position() })
  url
}
