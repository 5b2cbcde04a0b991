// What's true of every row in the store. `State.rules` proves that each change keeps it true, and
// none of this runs.
part of state

spec fn State.has_normal_keys(self) -> Bool {
  every url: Text {
    if @entries.row(url) is not none { address.is_normalized(url) }
  }
}

pub proof fn new_state_is_valid() { claim State {}.has_normal_keys() }
