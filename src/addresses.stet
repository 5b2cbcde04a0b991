// The routes for entering starting addresses, looking addresses up, and having them fetched first
// or again.
import error
import json { Json }
import server/http { Request, Response }
import server/members
import server/store
import server/verbs { Verbs }
import ./access { Coordinator, Volunteer }
import ./address { Address }
import ./host { Domain }
import ./paging { Listing, PageSize }
import ./state { Entry, Found, Standing, State, database }

// For the routes that take many addresses. Matching the longest against the largest scope can take
// more than the second that a change would otherwise get.
pub const bulk: http.Options = http.Options { max_body: 4 << 20, cpu: 10s }

pub fn add_routes(edit router: http.Router<Text>) {
  router.read("GET /address", show)
  router.read("GET /sites/:domain/addresses", list)
  router.with(bulk, group => {
    group.write("POST /seeds", add_seeds)
    group.write("POST /retries", retry)
    group.write("POST /urgent", mark_urgent)
  })
}

type Urls = List<Text> where 1 <= it.size <= 1_000, "must have 1 to 1,000 addresses"
data Batch is Json { urls: Urls }

fn read_address(field: Str, written: Str) -> Address {
  error.check_field(field, address.normalize(written), "must be an http or https address")
}

fn Batch.normalized(self) -> List<Text> {
  List.filled_by(@urls.size, i => read_address("urls[{i}]", @urls[i]).text)
}

data SeedsAdded is Json { queued: Int, known: Int, excluded: Int }

// A coordinator's typing mistake refuses the whole batch, where a bad link is only counted.
fn add_seeds(by: Coordinator, request: Request, batch: Batch) -> Response {
  seeds = request.compute(() => {
    List.filled_by(batch.urls.size, i => Found(read_address("urls[{i}]", batch.urls[i])))
  })

  database.write(request, by, (state, tx) => {
    access.check_coordinator(tx)
    for i, seed in seeds {
      _ = error.check_field("urls[{i}]", state.site_of(seed.host), "doesn't belong to any site")
    }

    tally = state.add_addresses(seeds, found_on: none)
    http.json_of(200, SeedsAdded {
      queued: tally.queued,
      known: tally.known,
      excluded: tally.excluded,
    })
  })
}

data Retried is Json { retried: Int, skipped: Int }

fn retry(by: Coordinator, request: Request, batch: Batch) -> Response {
  urls = request.compute(() => batch.normalized())
  database.write(request, by, (state, tx) => {
    access.check_coordinator(tx)
    retried = state.retry(urls)
    http.json_of(200, Retried { retried, skipped: urls.size - retried })
  })
}

data Marked is Json { marked: Int, skipped: Int }

fn mark_urgent(by: Coordinator, request: Request, batch: Batch) -> Response {
  urls = request.compute(() => batch.normalized())
  database.write(request, by, (state, tx) => {
    access.check_coordinator(tx)
    marked = state.mark_urgent(urls)
    http.json_of(200, Marked { marked, skipped: urls.size - marked })
  })
}

data AddressView {
  url: Text,
  site: Text,
  shape: Text,
  state: Standing,
  urgent: Bool,
  depth: Int,
  found_on: Text?,
  failures: Int,
  last_fetch: FetchView?,
  last_saved: CopyView?,
}

AddressView is Json { writes_null = true }

data FetchView { volunteer: Text, at: Moment, status: Int, fingerprint: Text?, redirect_to: Text? }
FetchView is Json { writes_null = true }

data CopyView is Json { volunteer: Text, at: Moment, status: Int, fingerprint: Text? }

fn name_of(member_id: Str, everyone: members.Members) -> Text {
  everyone.get(member_id)?.name else panic("a member is never removed")
}

fn view_of(state: State, url: Str, entry: Entry, everyone: members.Members) -> AddressView {
  last_fetch = entry.last_fetch.map(last => FetchView {
    volunteer: name_of(last.volunteer, everyone),
    at: last.at,
    status: last.status,
    fingerprint: last.fingerprint,
    redirect_to: last.redirect_to,
  })

  last_saved = entry.last_saved().map(last => CopyView {
    volunteer: name_of(last.volunteer, everyone),
    at: last.at,
    status: last.status,
    fingerprint: last.fingerprint,
  })

  AddressView {
    url,
    site: entry.site,
    shape: entry.shape,
    state: state.standing_of(entry),
    urgent: entry.urgent_place is not none,
    depth: entry.trail.depth,
    found_on: entry.trail.found_on,
    failures: entry.failures,
    last_fetch,
    last_saved,
  }
}

data Lookup is http.Query { url: Text }

fn show(_: Volunteer, lookup: Lookup) -> AddressView {
  url = read_address("url", lookup.url).text
  state = database.state()
  view_of(state, url, error.found(state.entries.get(url)), database.members())
}

data AddressQuery is http.Query {
  state: Standing? = none,
  shape: Text? = none,
  from: Text = "",
  limit: PageSize = 100,
}

fn list(
  _: Volunteer,
  request: Request,
  domain: Domain,
  query: AddressQuery,
) -> Listing<AddressView> {
  // The state is taken first, so that everyone who made one of its fetches is among the members.
  snapshot = database.state()
  everyone = database.members()
  request.compute(() => {
    _ = error.found(snapshot.sites.get(domain.name))
    page = find_page(snapshot, domain.name, query)
    Listing {
      items: page.items.map(((url, entry)) => view_of(snapshot, url, entry, everyone)),
      next: page.next,
    }
  })
}

fn find_page(state: State, domain: Str, query: AddressQuery) -> store.Page<(Text, Entry)> {
  standing = query.state
    else return state.entries
      .all_with_key(it => it.site, domain)
      .page(query.from, query.limit, (url, entry) => {
        if query.shape is none or query.shape == entry.shape { (url, entry) } else { none }
      })

  // The index has parked addresses among the waiting ones.
  kind = if standing is :parked { Standing.waiting } else { standing }
  by_place = state.entries.all_by(it => it.place)
  rows = if query.shape is some(id) {
    by_place.under((domain, kind.name, id))
  } else {
    by_place.under((domain, kind.name))
  }

  rows.page(query.from, query.limit, (url, entry) => {
    if state.standing_of(entry) == standing { (url, entry) } else { none }
  })
}
