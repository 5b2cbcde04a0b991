// The routes for setting up a site, and reporting how far its rescue has got.
import error
import json { Json }
import server/http { Created, Reply, Request, Response }
import server/jobs
import server/verbs { Verbs }
import ./access { Coordinator, Volunteer }
import ./host { Domain }
import ./paging { Listing, PageSize }
import ./scope
import ./state { Settings, Standing, State, database }

pub fn add_routes(edit router: http.Router<Text>) {
  router.read("GET /sites", list)
  router.read("GET /sites/:domain", show)
  router.write("POST /sites", create)
  router.write("PATCH /sites/:domain/settings", change_settings)
  router.write("PUT /sites/:domain/scope", change_scope)
  router.background(() => {
    jobs.when_due(
      database,
      state => state.sites.times(it => it.reviews),
      (state, _, domain) => state.continue_review(domain),
    )
  })
}

data SiteView {
  domain: Text,
  added_at: Moment,
  settings: Settings,
  scope: scope.Rules,
  applying_scope: Bool,
  slowdown_ms: Int,
  held_until: Moment?,
  addresses: Map<Text, Int>,  // how many have each standing
  ever_saved: Int,            // how many have a saved copy, whatever their standing
}

SiteView is Json { writes_null = true }

fn view_of(state: State, domain: Str, now: Moment) -> SiteView {
  site = error.found(state.sites.get(domain))
  SiteView {
    domain,
    added_at: site.added_at,
    settings: site.settings,
    scope: state.scope_rules(domain),
    applying_scope: site.review is not none,
    slowdown_ms: site.pace.slowdown_ms,
    held_until: if site.pace.held_until > now { site.pace.held_until } else { none },
    addresses: Map.of(
      Standing.all,
      standing => ("{standing.name}", state.count_of(domain, standing)),
    ),
    ever_saved: state.count_ever_saved(domain),
  }
}

data SiteQuery is http.Query { from: Text = "", limit: PageSize = 100 }

fn list(_: Volunteer, request: Request, query: SiteQuery) -> Listing<SiteView> {
  now = Clock.now()
  database.read(request, state => {
    page =
      state.sites.all().page(query.from, query.limit, (domain, _) => view_of(state, domain, now))
    Listing { items: page.items, next: page.next }
  })
}

fn show(_: Volunteer, domain: Domain) -> SiteView {
  view_of(database.state(), domain.name, Clock.now())
}

data NewSite is Json { domain: Text, settings: Settings = Settings {}, scope: scope.Rules = [] }

fn create(by: Coordinator, request: Request, new: NewSite) -> Response {
  domain = error.check_field("domain", host.normalize(new.domain), "must be a domain name")
  database.write(request, by, (state, tx) => {
    access.check_coordinator(tx)
    if not state.add_site(domain, new.settings, new.scope, tx.now) {
      fail error.conflict("that domain already belongs to a site", code: "already_covered")
    }

    Created(view_of(state, domain, tx.now)).respond()
  })
}

fn change_settings(
  by: Coordinator,
  request: Request,
  domain: Domain,
  patch: http.Patch<Settings>,
) -> Response {
  database.write(request, by, (state, tx) => {
    access.check_coordinator(tx)
    site = error.found(state.sites.get(domain.name))
    state.set_settings(domain.name, patch.applied_to(site.settings), tx.now)
    http.json_of(200, view_of(state, domain.name, tx.now))
  })
}

data NewScope is Json { scope: scope.Rules }

fn change_scope(by: Coordinator, request: Request, domain: Domain, new: NewScope) -> Response {
  database.write(request, by, (state, tx) => {
    access.check_coordinator(tx)
    _ = error.found(state.sites.get(domain.name))
    state.set_scope(domain.name, new.scope, tx.now)
    http.json_of(202, view_of(state, domain.name, tx.now))
  })
}
