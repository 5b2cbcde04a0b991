// When a site may next be visited.

pub type GapMs = Int where 1 <= it <= 3_600_000

pub data Handout { url: Text, at: Moment }

pub data Pace { last_handout: Handout? = none }

pub fn Pace.next_handout_at(self, gap_ms: GapMs) -> Moment {
  last = @last_handout else return Moment.epoch()
  last.at + 1ms * gap_ms
}
