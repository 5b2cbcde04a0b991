// The stored data. queue.stet changes it, and rules.stet has the rules that every change follows.
part queue, rules

import server/saved_state { Tx }
import server/store
import ./access { Role }
import ./address { Address }
import ./host
import ./scope { Scope }
import ./shape

pub type State {
  pub readonly sites: store.Table<Text, Site> = store.Table(),  // by domain
  // By domain. These are apart from the sites, whose rows are rewritten all the time.
  pub readonly scopes: store.Table<Text, SiteScope> = store.Table(),
  pub readonly shapes: store.Table<Text, Shape> = store.Table(),  // by `shape.id_of`
  // By normalized address, so no address can have two.
  pub readonly entries: store.Table<Text, Entry, store.InMemory, EntryIndexes> = store.Table(),
  last_position: Int = 0,
}

pub State is store.Tables

pub const database = saved_state.Database<State>.new()

// ## Sites

// A domain and its subdomains, which are rescued together.
pub data Site { added_at: Moment }

pub data SiteScope { rules: scope.Rules }

// Returns the domain of the site that a host belongs to.
pub fn State.site_of(self, host_name: Str) -> Text? {
  host.with_parents(host_name).first_where(domain => @sites.has(domain))
}

pub fn State.scope_rules(self, domain: Str) -> scope.Rules {
  @scopes.get(domain)?.rules else panic("every site has a scope")
}

// ## Shapes

// `waiting` counts the shape's entries that are in that stage.
pub data Shape { site: Text, pattern: Text, waiting: Int = 0 }

pub fn State.stored_shape(self, id: Str) -> Shape {
  @shapes.get(id) else panic("a shape is never removed")
}

// ## Entries

// What's known about one address.
pub data Entry { site: Text, shape: Text, stage: Stage }

pub type Stage =
  | waiting(position: Int)  // in its shape's line, where the lowest position goes first
  | excluded                // by the site's scope

// A stage without its details. Its name is part of an index's keys.
pub type StageKind = waiting | excluded

pub fn Stage.kind(self) -> StageKind {
  match self {
    :waiting(_) => :waiting
    :excluded => :excluded
  }
}

pub data EntryIndexes {
  place: store.Index<(Text, Text, Text, Int)>,  // site, kind of stage, shape and position
}

pub EntryIndexes is store.Indexes<Text, Entry> {
  fn add_keys(edit self, _url: Text, entry: Entry) {
    position = if entry.stage is :waiting(at) { at } else { 0 }
    @place.add((entry.site, entry.stage.kind().name, entry.shape, position))
  }
}
