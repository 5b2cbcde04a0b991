// What's true of a change, said of every row in the states before and after it. These are for
// claims and proofs, and none of them runs.
part of state

// ## What `State.rules` proves of each change

// Even during a review, what a change hands out is in scope and not too deep, and what it queues,
// excludes or defers is judged rightly.
spec fn State.has_obeyed_scope_and_depth(self, before: State) -> Bool {
  every url: Text {
    if @entries.row(url) is some(entry) and before.entries.row(url)?.stage != entry.stage {
      @is_judged_rightly(url, entry)
        and (if entry.stage is :claimed(_) {
          @verdict_on(url, entry) == true and not @is_past_limit(entry)
        })
    }
  }
}

// A status of 0 from a host that has never answered, on a site where another has, leaves the
// slowdown as it was, unless a Retry-After holds the site.
spec fn State.has_ignored_dead_hosts(self, before: State, now: Moment) -> Bool {
  every url: Text {
    if before.entries.row(url)?.stage is some(:claimed(_))
        and @entries.row(url) is some(entry)
        and entry.stage.is_result()
        and entry.last_fetch?.status == 0
        and before.answered_hosts.row((entry.site, address.host_of(url))) is none
        and before.answered_hosts.count_in(:under(entry.site)) > 0
        and @sites.row(entry.site) is some(site) {
      before.sites.row(entry.site)?.pace.slowdown_ms == site.pace.slowdown_ms
        or site.pace.held_until > now
    }
  }
}

// What `shortens_trails` tests of the rows that changed, said of every row.
spec fn State.has_shortened_trails(self, before: State) -> Bool {
  every url: Text {
    if @entries.row(url) is some(entry) {
      before.entries.row(url)?.trail == entry.trail
        or (if entry.trail.found_on is some(page) {
          before.entries.row(page) is some(referrer)
            and referrer.trail.depth <= entry.trail.depth
            and (if before.entries.row(url) is some(was) { entry.trail.depth < was.trail.depth })
        } else {
          entry.trail.depth == 0
        })
    } else {
      before.entries.row(url) is none
    }
  }
}

// What a change hands out was next. It uses up its shape's turn just if it isn't urgent.
spec fn State.has_kept_order(self, before: State) -> Bool {
  every url: Text {
    if before.entries.row(url) is some(was)
        and was.stage is :waiting(_)
        and @entries.row(url)?.stage is some(:claimed(_)) {
      before.passes_no_urgent(was)
        and (if was.urgent_place is none {
          before.has_next_turn(was) and @shapes.row(was.shape)?.turn == before.last_position + 1
        } else {
          @has_same_turns(before)
        })
    }
  }
}

// Whether an address goes ahead of every urgent one of its site that's waiting and isn't parked.
spec fn State.passes_no_urgent(self, entry: Entry) -> Bool {
  every url: Text {
    if @entries.row(url) is some(other)
        and other.site == entry.site
        and other.stage is :waiting(_)
        and other.urgent_place is some(place)
        and @shapes.row(other.shape) is some(its_shape)
        and its_shape.site == other.site
        and its_shape.watch.status is not :parked {
      entry.urgent_place is some(own) and own <= place
    }
  }
}

// Whether an address is the oldest in the shape whose turn it is.
spec fn State.has_next_turn(self, entry: Entry) -> Bool {
  own = @shapes.row(entry.shape) else return false
  :waiting(position) = entry.stage else return false
  is_first_shape = every id: Text {
    if @shapes.row(id) is some(other) and other.site == entry.site {
      other.waiting <= 0 or other.watch.status is :parked or own.turn <= other.turn
    }
  }

  is_first_shape and every url: Text {
    if @entries.row(url) is some(other)
        and other.site == entry.site
        and other.shape == entry.shape {
      if other.stage is :waiting(at) { position <= at }
    }
  }
}

// ## What one step of a change leaves alone

spec fn State.has_same_paces(self, other: State) -> Bool {
  every domain: Text { @sites.row(domain)?.pace == other.sites.row(domain)?.pace }
}

spec fn State.has_same_settings(self, other: State) -> Bool {
  every domain: Text {
    @sites.row(domain)?.settings == other.sites.row(domain)?.settings
  }
}

// A shape that isn't stored yet counts as one that has just been added.
spec fn State.has_same_watches(self, other: State) -> Bool {
  every id: Text {
    (@shapes.row(id)?.watch else Watch {}) == (other.shapes.row(id)?.watch else Watch {})
  }
}

spec fn State.has_same_turns(self, other: State) -> Bool {
  every id: Text { @shapes.row(id)?.turn == other.shapes.row(id)?.turn }
}

// ## Shapes and counts

// These say what the rules about shapes and counts do, in a form that carries over from one step of
// a report to the next.

spec fn State.has_kept_shapes(self, before: State) -> Bool {
  every id: Text {
    if before.shapes.row(id) is some(was) { @shapes.row(id)?.site == was.site }
  }
}

spec fn State.has_counted_waiting(self, before: State) -> Bool {
  every id: Text {
    @entries.sum_change(before.entries, row => if row.shape == id {
      row.waiting_count()
    } else {
      0
    }) == (@shapes.row(id)?.waiting else 0) - (before.shapes.row(id)?.waiting else 0)
  }
}

spec fn State.has_counted_ready(self, before: State) -> Bool {
  every domain: Text {
    @shapes.sum_change(before.shapes, row => if row.site == domain { row.ready_count() } else { 0 })
      == (@sites.row(domain)?.ready_shapes else 0) - (before.sites.row(domain)?.ready_shapes else 0)
  }
}

spec fn State.has_watched_automatically(self, before: State) -> Bool {
  every id: Text {
    if @shapes.row(id) is some(now) {
      before.shapes.row(id) is some(was)
        and is_automatic(was.watch, now.watch, before.sites.row(now.site)?.settings)
    }
  }
}
