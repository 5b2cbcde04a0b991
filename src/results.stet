// Ending claims.
part of state

// Returns the address that a volunteer holds by this claim, or none if the claim isn't theirs or
// has ended.
pub fn State.claimed_url(self, claim_id: Str, volunteer: Str, now: Moment) -> Text? {
  (url, entry) = try @entries.find(it => it.claim_id, claim_id)
  if entry.stage.is_held_by(volunteer, now) { url } else { none }
}

fn Stage.is_held_by(self, volunteer: Str, now: Moment) -> Bool {
  self is :claimed(held) and held.volunteer == volunteer and now < held.expires_at
}

// Ends the claim on `url` with what its volunteer reported, and returns the address's new stage.
pub fn State.record_fetch(
  edit self,
  tx: Tx,
  url: Str,
  status: Status,
  fingerprint: Fingerprint?,
) -> Stage {
  entry = @stored_entry(url)
  if not entry.stage.is_held_by(tx.user_id, tx.now) { panic("the caller has checked the claim") }

  stage: Stage = match fetch.outcome_of(status) {
    :saved => :saved
    :redirected => :redirected
    :refused | :failed => :missed
  }

  last_fetch = Fetch { volunteer: tx.user_id, at: tx.now, status, fingerprint }
  @put_entry(url, Entry { ..entry, stage, last_fetch })
  stage
}
