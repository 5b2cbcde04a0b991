// The lemmas for `trails_stay_whole`.
part of state

proof fn ends_within(state: State, url: Text, steps: Steps) {
  require state.reaches_start(url, steps.count)
  claim state.leads_to_start(url)
}

proof fn ends_if_its_page_does(state: State, url: Text) {
  require state.entries.row(url) is some(entry)
    and (if entry.trail.found_on is some(page) { state.leads_to_start(page) })
  claim state.leads_to_start(url)

  if state.entries.row(url)?.trail.found_on is some(page) {
    prove every steps: Steps {
      if state.reaches_start(page, steps.count) { state.leads_to_start(url) }
    } by {
      ends_within(state, url, Steps { count: max(steps.count, 0) + 1 })
    }
  } else {
    ends_within(state, url, Steps { count: 0 })
  }
}

// An address either keeps its page, which was a step nearer the start, or takes one that was less
// deep than itself. Neither can go on forever.
proof fn known_trail_ends(before: State, after: State, url: Text, depth: Int, steps: Int) {
  require before.has_whole_trails(), after.has_shortened_trails(before)
  require before.reaches_start(url, steps)
  require before.entries.row(url) is some(was) and was.trail.depth == depth
  decreases (depth, steps)
  claim after.leads_to_start(url)

  if after.entries.row(url)?.trail.found_on is some(page)
      and before.entries.row(page) is some(referrer) {
    if before.entries.row(url)?.trail == after.entries.row(url)?.trail {
      known_trail_ends(before, after, page, referrer.trail.depth, steps - 1)
    } else {
      prove every others: Steps {
        if before.reaches_start(page, others.count) { after.leads_to_start(page) }
      } by {
        known_trail_ends(before, after, page, referrer.trail.depth, others.count)
      }
    }
  }

  // Either way its page's trail ends, so its own does.
  ends_if_its_page_does(after, url)
}

proof fn any_trail_ends(before: State, after: State, url: Text) {
  require before.has_whole_trails(), after.has_shortened_trails(before)
  require after.entries.row(url) is not none
  claim after.leads_to_start(url)

  if after.entries.row(url)?.trail.found_on is some(page)
      and before.entries.row(page) is some(referrer) {
    prove every steps: Steps {
      if before.reaches_start(page, steps.count) { after.leads_to_start(page) }
    } by {
      known_trail_ends(before, after, page, referrer.trail.depth, steps.count)
    }
  }

  ends_if_its_page_does(after, url)
}
