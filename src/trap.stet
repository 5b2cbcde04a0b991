// Deciding when a shape is a link trap.

// A `released` shape has been judged by a coordinator, so only a coordinator parks it again.
pub type Status = watched | parked | released

pub type RepeatLimit = Int where 1 <= it <= 1_000_000

// `repeats` counts the shape's latest pages in a row whose content it had already yielded.
pub data Watch { status: Status = :watched, repeats: Int = 0 }

pub fn Watch.after_page(self, is_repeat: Bool, limit: RepeatLimit) -> Watch {
  claim result.repeats == if is_repeat { @repeats + 1 } else { 0 }
  claim if @status is :watched { (result.status is :parked) == (result.repeats >= limit) }

  // A page with new content never parks a shape, and no page undoes a coordinator's decision.
  claim if not is_repeat or @status is not :watched { result.status == @status }

  repeats = if is_repeat { @repeats + 1 } else { 0 }
  Watch {
    status: if @status is :watched and repeats >= limit { :parked } else { @status },
    repeats,
  }
}
