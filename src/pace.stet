// When a site may next be visited.

pub type GapMs = Int where 1 <= it <= 3_600_000

pub data Handout { url: Text, at: Moment }

const least_slowdown_ms = 1_000
const most_slowdown_ms = 120_000

pub type SlowdownMs = Int where 0 <= it <= most_slowdown_ms

// A longer Retry-After is cut to this, so that one bad report can't stall a rescue for days.
const longest_hold = 1h

pub data Pace {
  last_handout: Handout? = none,
  slowdown_ms: SlowdownMs = 0,          // added to the gap while the site shows strain
  held_until: Moment = Moment.epoch(),  // as the site asked, by Retry-After
}

pub fn Pace.next_handout_at(self, gap_ms: GapMs) -> Moment {
  claim result >= @held_until
  claim if @last_handout is some(last) { result >= last.at + 1ms * (gap_ms + @slowdown_ms) }

  last = @last_handout else return @held_until
  max(last.at + 1ms * (gap_ms + @slowdown_ms), @held_until)
}

// What one fetch showed of its site's health.
pub data Health { is_strained: Bool, retry_after: Duration = 0s }

// Strain doubles the slowdown, and each healthy fetch takes a quarter off it.
pub fn Pace.after_fetch(self, health: Health, now: Moment) -> Pace {
  claim result.last_handout == @last_handout
  claim if health.is_strained {
    result.slowdown_ms > @slowdown_ms or result.slowdown_ms == 120_000
  } else {
    result.slowdown_ms < @slowdown_ms or result.slowdown_ms == 0
  }

  claim result.slowdown_ms >= @slowdown_ms * 3 / 4

  // No report lifts a hold, and none holds a site for over an hour.
  claim @held_until <= result.held_until <= max(@held_until, now + 1h)

  // The site gets the time that it asked for.
  claim if health.is_strained { result.held_until >= now + min(health.retry_after, 1h) }

  if not health.is_strained { return Pace { ..self, slowdown_ms: @slowdown_ms * 3 / 4 } }

  Pace {
    ..self,
    slowdown_ms: (@slowdown_ms * 2).clamp(least_slowdown_ms, most_slowdown_ms),
    held_until: max(@held_until, now + min(health.retry_after, longest_hold)),
  }
}

test "the slowdown doubles up to its limit, and wears off" {
  var pace = Pace {}
  for expected in [1, 2, 4, 8, 16, 32, 64, 120, 120] {
    pace = pace.after_fetch(Health { is_strained: true }, Moment.epoch())
    expect pace.slowdown_ms == expected * 1_000
  }

  for _ in 0..40 {
    pace = pace.after_fetch(Health { is_strained: false }, Moment.epoch())
  }

  expect pace.slowdown_ms == 0
}
