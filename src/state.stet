// The stored data, and the rules that every change to it follows.
import server/saved_state { Tx }
import server/store
import ./access { Role }
import ./host

// A domain and its subdomains, which are rescued together.
pub data Site { added_at: Moment }

pub type State { sites: store.Table<Text, Site> = store.Table() }  // by domain
pub State is store.Tables

pub const database = saved_state.Database<State>.new()

// Returns the domain of the site that a host belongs to.
pub fn State.site_of(self, host_name: Str) -> Text? {
  host.with_parents(host_name).first_where(domain => @sites.has(domain))
}

// Returns false if the domain already belongs to a site. So a host never moves from one site to
// another, where it would have a second gap.
pub fn State.add_site(edit self, domain: Str, now: Moment) -> Bool {
  if @site_of(domain) is not none { return false }
  @sites.insert(domain, Site { added_at: now })
  true
}

pub State is saved_state.Stored {
  keeps_members = true

  fn rules(before: State, after: State, edit tx: Tx) {
    State { sites } = after
    is_coordinator = tx.role >= Role.coordinator.rank
    tx.guard_rule(
      "only a coordinator steers a site",
      is_coordinator or sites.all_changes(before.sites, (_, _, _) => false),
    )
  }
}
