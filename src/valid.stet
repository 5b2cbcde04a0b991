// What's true of every row in the store. `State.rules` proves that each change keeps it true, and
// none of this runs. changes.stet has the facts that compare two states.
part of state

spec fn State.has_normal_keys(self) -> Bool {
  every url: Text {
    if @entries.row(url) is not none { address.is_normalized(url) }
  }
}

// Each address is kept under the nearest site that its host is under, so a host has just one gap.
spec fn State.has_right_sites(self) -> Bool {
  every url: Text {
    if @entries.row(url) is some(entry) {
      @sites.row(entry.site) is not none
        and host.is_under(address.host_of(url), entry.site)
        and every other: Text {
          if @sites.row(other) is not none and host.is_under(address.host_of(url), other) {
            host.is_under(entry.site, other)
          }
        }
    }
  }
}

// Whether an address is in its site's scope, or none if the site has no row in `scopes`.
spec fn State.verdict_on(self, url: Text, entry: Entry) -> Bool? {
  scope.includes((try @scopes.row(entry.site)).rules, url)
}

spec fn State.is_past_limit(self, entry: Entry) -> Bool {
  @sites.row(entry.site)?.settings.max_depth is some(limit) and entry.trail.depth > limit
}

// An address that's excluded is out of scope. One that's in line or deferred is in scope, and it's
// deferred just if it's too deep.
spec fn State.is_judged_rightly(self, url: Text, entry: Entry) -> Bool {
  match entry.stage {
    :waiting(_) => @verdict_on(url, entry) == true and not @is_past_limit(entry)
    :deferred => @verdict_on(url, entry) == true and @is_past_limit(entry)
    :excluded => @verdict_on(url, entry) == false
    else => true
  }
}

// Each address is judged rightly, unless a review has yet to reach it.
spec fn State.follows_scope_and_depth(self) -> Bool {
  every url: Text {
    if @entries.row(url) is some(entry) {
      // A review starts after "", so it would miss that key.
      url > ""
        and (@is_judged_rightly(url, entry)
          or (@sites.row(entry.site)?.review is some(review) and url > review.after))
    }
  }
}

// No shape overlooks an urgent address that's waiting in it.
spec fn State.knows_first_urgent(self) -> Bool {
  opaque

  every url: Text {
    if @entries.row(url) is some(entry)
        and entry.stage is :waiting(_)
        and entry.urgent_place is some(place) {
      @shapes.row(entry.shape) is some(own)
        and (if own.site == entry.site { own.first_urgent is some(first) and first <= place })
    }
  }
}

// Whether following `found_on` from an address comes to a starting address within `steps`.
spec fn State.reaches_start(self, url: Text, steps: Int) -> Bool {
  decreases steps

  entry = @entries.row(url) else return false
  page = entry.trail.found_on else return entry.trail.depth == 0
  steps > 0 and @reaches_start(page, steps - 1)
}

spec data Steps { count: Int }

spec fn State.leads_to_start(self, url: Text) -> Bool {
  any steps: Steps { @reaches_start(url, steps.count) }
}

// Following `found_on` always ends at a starting address, and never goes deeper on the way.
spec fn State.has_whole_trails(self) -> Bool {
  every url: Text {
    if @entries.row(url) is some(entry) {
      @leads_to_start(url)
        and (if entry.trail.found_on is some(page) {
          @entries.row(page) is some(referrer) and referrer.trail.depth <= entry.trail.depth
        })
    }
  }
}

// `State.rules` proves `has_shortened_trails` of each change, and the rest follows from that.
pub proof fn trails_stay_whole(before: State, after: State) {
  require before.has_whole_trails(), after.has_shortened_trails(before)
  claim after.has_whole_trails()

  prove every url: Text {
    if after.entries.row(url) is not none { after.leads_to_start(url) }
  } by {
    any_trail_ends(before, after, url)
  }
}

pub proof fn new_state_is_valid() {
  claim State {}.has_whole_trails()
  claim State {}.has_normal_keys()
  claim State {}.has_right_sites()
  claim State {}.follows_scope_and_depth()
  claim State {}.knows_first_urgent()
}
