// What a volunteer's fetch of an address means.

// An HTTP status, or 0 if the site gave no complete response.
pub type Status = Int where it == 0 or 100 <= it <= 999, "must be an HTTP status, or 0 for none"

// Any hash of a page's content. It's only ever compared with others.
pub type Fingerprint = Text where 1 <= it.size <= 200

pub type Outcome = saved | redirected | refused | forbidden | failed

// A fetch that `failed` may work another time, and one that was `forbidden` on another machine.
pub table outcome_of(status: Status) -> Outcome {
  200..=299                    => :saved
  300..=399                    => :redirected
  403                          => :forbidden
  0 or 408 or 429 or 500..=599 => :failed
  else                         => :refused
}

// An error page's relative links would lead to more error pages, without end.
pub fn Outcome.follows_links(self) -> Bool { self is :saved | :redirected }

pub fn Outcome.is_failure(self) -> Bool { self is :forbidden | :failed }

type FailureCount = Int where it >= 1

// How long an address rests after this many failed fetches. With none, it's given up as missed.
pub table rest_after(failures: FailureCount) -> Duration? {
  1    => 1m
  2    => 5m
  3    => 30m
  4    => 3h
  else => none
}

expect outcome_of(each(401, 404, 410, 101, 999)) == :refused
expect outcome_of(403) == :forbidden
expect outcome_of(each(0, 408, 429, 500, 503, 599)) == :failed
