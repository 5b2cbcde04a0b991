// What coordinators change while a rescue is under way.
part of state

pub fn State.set_shape_status(edit self, id: Str, status: trap.Status) {
  var judged = @stored_shape(id)
  judged.watch.status = status
  @put_shape(id, judged)
}

pub fn State.set_settings(edit self, domain: Str, settings: Settings) {
  @sites.put(domain, Site { ..@stored_site(domain), settings })
}
