// Checks the built server for what a simulation can't show: real sockets, files and cores, and the
// largest requests. It's run in an empty folder, with the program in PROGRAM and its address in
// URL. The checks share one server, but each sets up a site of its own, so any can run alone.
import exec
import json { Json }
import settings
import tasks
import web

fn main() {
  url = settings.url("URL") else panic("URL isn't set")
  var api = web.Client { site: web.site(url) }, server = start()
  session = api.post_json<Session>("/login", `{"name":"root","password":"a long password"}`)
  api.auth = web.bearer_from_secret(copy session.token, url)

  check_gap(api)
  check_crash(api, edit server)
  check_largest_spellings(api)
  check_largest_scope(api)
  check_largest_deferral(api)
  if exec.stop(server, :term, 10s) is not :exited(0) { panic("the server didn't stop cleanly") }
}

// ## The checks

const most_urls = 1_000   // in a coordinator's batch
const most_links = 2_000  // in a volunteer's
const machines = 16

// Machines that ask at once get different addresses, a gap apart.
fn check_gap(api: web.Client) {
  (domain, gap_ms) = ("gap.example", 20)
  with_site(api, domain, gap_ms, [], () => {
    add_seeds(api, longest_addresses(domain, "seed", most_urls))
    claims = tasks.map_index(machines, _ => next_claim(api))

    // Every claim lasts equally long, so their expiry times are as far apart as the handouts were.
    times = claims.map(given => given.expires_at).sorted()
    for i in 1..times.size {
      if times[i] - times[i - 1] < 1ms * gap_ms { panic("two handouts were too close") }
    }

    if Set.of(claims.map(given => given.url)).size != claims.size {
      panic("an address went out twice")
    }
  })
}

// After a day's keyed writes, the largest seeds, report and marks outlast a kill, and so do claims.
fn check_crash(api: web.Client, edit server: exec.Child) {
  send_keyed_writes(api)
  domain = "crash.example"
  with_site(api, domain, 1, [], () => {
    add_seeds(api, longest_addresses(domain, "seed", most_urls))
    claims = tasks.map_index(machines, _ => next_claim(api))
    links = longest_addresses(domain, "link", most_links)
    save(api, claims[0], links)

    // They're marked from last to first, which isn't their order in line.
    urgent = links.reversed().first_items(most_urls)
    if api.post_json<Marked>("/urgent", urls_body(urgent)).marked != urgent.size {
      panic("some weren't marked")
    }

    _ = exec.stop(server, :kill, 0s)
    server = start()
    counts = counts_of(api, domain)
    never_claimed = most_urls + most_links - machines
    if (counts["saved"], counts["claimed"], counts["waiting"]) != (1, machines - 1, never_claimed) {
      panic("the restart changed the counts")
    }

    for expected in urgent.first_items(20) {
      if next_claim(api).url != expected { panic("an urgent address lost its place") }
    }

    if send_links(api, claims[1], ["/late"]).queued != 1 { panic("a claim was lost") }
  })
}

// The largest batches of links are queued, though their hosts are mostly escapes, or their paths
// are one long run that isn't an id.
fn check_largest_spellings(api: web.Client) {
  domain = "odd.example"
  with_site(api, domain, 1, [], () => {
    add_seeds(api, longest_addresses(domain, "seed", 1))
    page = next_claim(api)
    escaped = List.filled_by(most_links, i => "//h{i}{"%C2%AD".repeat(330)}.{domain}/")
    runs = List.filled_by(most_links, i => "/run/{i}/{"a-".repeat(1_000)}")
    for links in [escaped, runs] {
      if send_links(api, page, links).queued != links.size { panic("some weren't queued") }
    }
  })
}

// A site with the largest scope takes the largest seeds, retry and report.
fn check_largest_scope(api: web.Client) {
  domain = "big.example"
  with_site(api, domain, 1, largest_scope(), () => {
    seeds = slowest_to_match(domain, "seed", most_urls)
    add_seeds(api, seeds)
    for _ in seeds {
      _ = api.post("/claims/{next_claim(api).id}/report", :json(`{"status":404}`))
    }

    if api.post_json<Retried>("/retries", urls_body(seeds)).retried != seeds.size {
      panic("some were skipped")
    }

    save(api, next_claim(api), slowest_to_match(domain, "link", most_links))
  })
}

// Under the largest scope, a new limit defers one largest batch of links. Another is deferred as
// it arrives, and joins its line when it's found again near enough.
fn check_largest_deferral(api: web.Client) {
  domain = "deep.example"
  with_site(api, domain, 1, largest_scope(), () => {
    add_seeds(api, slowest_to_match(domain, "seed", most_urls))
    earlier = slowest_to_match(domain, "earlier", most_links)
    save(api, next_claim(api), earlier)
    change_settings(api, domain, `{"max_depth":0}`)
    later = slowest_to_match(domain, "later", most_links)
    if send_links(api, next_claim(api), later).deferred != later.size {
      panic("some weren't deferred")
    }

    // The rest have the first one's shape, so as its links they take its depth.
    add_seeds(api, later[..1])
    var page = next_claim(api)
    while not page.url.contains("/later/") { page = next_claim(api) }
    _ = send_links(api, page, later)
    if counts_of(api, domain)["deferred"] != earlier.size { panic("some didn't join their line") }
  })
}

// ## The largest inputs

fn longest_addresses(domain: Str, folder: Str, count: Size) -> List<Text> {
  List.filled_by(count, i => "http://{domain}/{folder}/{i}/".pad_end(2_048, 'z'))
}

fn largest_scope() -> List<Rule> {
  List.filled_by(100, i => Rule { action: "exclude", path: "*{"ж".repeat(98)}{i}*" })
}

// Each rule of `largest_scope` nearly matches these at every letter, but none does.
fn slowest_to_match(domain: Str, folder: Str, count: Size) -> List<Text> {
  List.filled_by(count, i => "http://{domain}/{folder}/{i}/{"ж".repeat(330)}")
}

// A volunteer who works on one site at the default gap makes this many writes in a day.
const daily_writes = 2 * 86_400

fn send_keyed_writes(api: web.Client) {
  _ = tasks.map_index(daily_writes, max_tasks: 128, i => {
    key = "write-{i}"
    api.request("/claims", web.Request {
      method: "POST",
      headers: [("idempotency-key", key[..])],
    }).status
  })
}

// ## Calling the server

// A call fails, and so ends the script, unless it gets a 2xx.

data Session is Json { token: Text }
data Claim is Json { id: Text, url: Text, expires_at: Moment }
data Offer { given: Claim? }
Offer is Json { given as "claim" }
data Site is Json { addresses: Map<Text, Int> }
data LinksAdded is Json { queued: Int, deferred: Int }
data Rule is Json { action: Text, path: Text }
data Retried is Json { retried: Int }
data Marked is Json { marked: Int }

// Starts the server, and waits until it says that it's ready.
fn start() -> exec.Child {
  program = settings.program("PROGRAM") else panic("PROGRAM isn't set")
  admin: List<exec.Variable> = [
    exec.Variable { name: "ADMIN_NAME", value: "root" },
    exec.Variable { name: "ADMIN_PASSWORD", value: "a long password" },
  ]
  options = exec.Start {
    output: :pipe,
    error: :inherit,
    env: admin,
    overrides: exec.any_environment(),
  }

  :started(server) = exec.start(program, options) else panic("the server didn't start")
  if Exec.stream(server, :output)?.next() is none { panic("the server didn't start") }
  server
}

// Adds a site for one check. It's paused afterward, since a claim could otherwise give its
// addresses to the next check.
fn with_site<E>(api: web.Client, domain: Str, gap_ms: Int, scope: [Rule], check: fn() fails E) {
  site = json.object()
    .put("domain", domain)
    .put("scope", scope)
    .object("settings", json.object().put("gap_ms", gap_ms))
  _ = api.post("/sites", :json(site.finish()))
  check()
  change_settings(api, domain, `{"paused":true}`)
}

fn change_settings(api: web.Client, domain: Str, body: Str) {
  _ = api.request("/sites/{domain}/settings", web.Request { method: "PATCH", body: :json(body) })
}

fn counts_of(api: web.Client, domain: Str) -> Map<Text, Int> {
  api.get_json<Site>("/sites/{domain}").addresses
}

fn urls_body(urls: [Text]) -> Text { json.object().put("urls", urls).finish() }

fn add_seeds(api: web.Client, urls: [Text]) { _ = api.post("/seeds", :json(urls_body(urls))) }

fn next_claim(api: web.Client) -> Claim {
  for _ in 0..10_000 {
    if api.post_json<Offer>("/claims", "\{}").given is some(given) { return given }
    _ = tasks.sleep(5ms)
  }

  panic("nothing was handed out")
}

fn send_links(api: web.Client, page: Claim, links: [Text]) -> LinksAdded {
  api.post_json<LinksAdded>("/claims/{page.id}/links", json.object().put("links", links).finish())
}

fn save(api: web.Client, page: Claim, links: [Text]) {
  report = json.object().put("status", 200).put("fingerprint", "f").put("links", links)
  _ = api.post("/claims/{page.id}/report", :json(report.finish()))
}
