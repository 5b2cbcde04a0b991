// Deciding when a shape is a link trap.

// A `released` shape has been judged by a coordinator, so only a coordinator parks it again.
pub type Status = watched | parked | released

pub type RepeatLimit = Int where 1 <= it <= 1_000_000
pub type Budget = Int where 1 <= it <= 1_000_000

pub type Reason = repeats | budget | coordinator

pub data Watch {
  status: Status = :watched,
  repeats: Int = 0,  // the shape's latest pages in a row whose content it had already yielded
  fetched: Int = 0,  // its 2xx and 3xx reports
  parked_for: Reason? = none,  // none unless it's parked, or if an older build parked it
}

pub fn Watch.after_page(self, is_repeat: Bool, limit: RepeatLimit) -> Watch {
  claim result.repeats == if is_repeat { @repeats + 1 } else { 0 }
  claim if @status is :watched { (result.status is :parked) == (result.repeats >= limit) }

  // A page with new content never parks a shape, and no page undoes a coordinator's decision.
  claim if not is_repeat or @status is not :watched { result.status == @status }
  claim result.parked_for == if result.status == @status { @parked_for } else { some(:repeats) }
  claim result.fetched == @fetched

  repeats = if is_repeat { @repeats + 1 } else { 0 }
  Watch { ..self, repeats }.parked_if(repeats >= limit, :repeats)
}

// Counts a 2xx or a 3xx report against the budget.
pub fn Watch.after_fetch(self, budget: Budget?) -> Watch {
  claim result.fetched == @fetched + 1 and result.repeats == @repeats
  claim if @status is :watched and budget is some(limit) and result.fetched >= limit {
    result.status is :parked and result.parked_for == :budget
  } else {
    result.status == @status and result.parked_for == @parked_for
  }

  fetched = @fetched + 1
  Watch { ..self, fetched }.parked_if(budget is some(limit) and fetched >= limit, :budget)
}

fn Watch.parked_if(self, is_at_limit: Bool, reason: Reason) -> Watch {
  if is_at_limit and @status is :watched {
    Watch { ..self, status: :parked, parked_for: reason }
  } else {
    self
  }
}
