// What's true of every row in the store. `State.rules` proves that each change keeps it true, and
// none of this runs.
part of state

spec fn State.has_normal_keys(self) -> Bool {
  every url: Text {
    if @entries.row(url) is not none { address.is_normalized(url) }
  }
}

// Each address is kept under the nearest site that its host is under, so a host has just one gap.
spec fn State.has_right_sites(self) -> Bool {
  every url: Text {
    if @entries.row(url) is some(entry) {
      @sites.row(entry.site) is not none
        and host.is_under(address.host_of(url), entry.site)
        and every other: Text {
          if @sites.row(other) is not none and host.is_under(address.host_of(url), other) {
            host.is_under(entry.site, other)
          }
        }
    }
  }
}

pub proof fn new_state_is_valid() {
  claim State {}.has_normal_keys()
  claim State {}.has_right_sites()
}
