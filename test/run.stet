// Checks the built server for what a simulation can't show: real sockets, files and cores, and the
// largest requests. It's run in an empty folder, with the program in PROGRAM and its address in
// URL.
import exec
import json { Json }
import settings
import tasks
import web

data Session is Json { token: Text }
data Claim is Json { id: Text, url: Text, expires_at: Moment }
data Offer { given: Claim? }
Offer is Json { given as "claim" }
data Site is Json { addresses: Map<Text, Int> }
data LinksAdded is Json { queued: Int, deferred: Int }
data Rule is Json { action: Text, path: Text }
data Retried is Json { retried: Int }
data Marked is Json { marked: Int }

const gap_ms = 20

// Starts the server, and waits until it says that it's ready.
fn start() -> exec.Child {
  program = settings.program("PROGRAM") else panic("PROGRAM isn't set")
  admin: List<exec.Variable> = [
    exec.Variable { name: "ADMIN_NAME", value: "root" },
    exec.Variable { name: "ADMIN_PASSWORD", value: "a long password" },
  ]
  options = exec.Start {
    output: :pipe,
    error: :inherit,
    env: admin,
    overrides: exec.any_environment(),
  }

  :started(server) = exec.start(program, options) else panic("the server didn't start")
  if Exec.stream(server, :output)?.next() is none { panic("the server didn't start") }
  server
}

fn longest_addresses(folder: Str, count: Size) -> List<Text> {
  List.filled_by(count, i => "http://old.example/{folder}/{i}/".pad_end(2_048, 'z'))
}

fn next_claim(api: web.Client) -> Claim {
  for _ in 0..10_000 {
    if api.post_json<Offer>("/claims", "\{}").given is some(given) { return given }
    _ = tasks.sleep(5ms)
  }

  panic("nothing was handed out")
}

// Every claim lasts equally long, so their expiry times are as far apart as their handouts were.
fn check_gap(claims: [Claim]) {
  times = claims.map(given => given.expires_at).sorted()
  for i in 1..times.size {
    if times[i] - times[i - 1] < 1ms * gap_ms { panic("two handouts were too close") }
  }

  if Set.of(claims.map(given => given.url)).size != claims.size {
    panic("an address went out twice")
  }
}

// A volunteer who works on one site at the default gap makes this many writes in a day.
const daily_writes = 2 * 86_400

fn send_keyed_writes(api: web.Client) {
  _ = tasks.map_index(daily_writes, max_tasks: 128, i => {
    key = "write-{i}"
    api.request("/claims", web.Request {
      method: "POST",
      headers: [("idempotency-key", key[..])],
    }).status
  })
}

// Pauses old.example, and sends the largest seeds, retry and report to a site with the largest
// scope.
fn check_largest_scope(api: web.Client) {
  pause = web.Request { method: "PATCH", body: :json(`{"paused":true}`) }
  _ = api.request("/sites/old.example/settings", pause)

  rules = List.filled_by(100, i => Rule { action: "exclude", path: "*{"ж".repeat(98)}{i}*" })
  site = json.object().put("domain", "big.example").put("scope", rules)
  _ = api.post("/sites", :json(site.object("settings", json.object().put("gap_ms", 1)).finish()))
  urls = List.filled_by(1_000, i => "http://big.example/{i}/{"ж".repeat(330)}")
  batch = json.object().put("urls", urls).finish()
  _ = api.post("/seeds", :json(batch))
  for _ in urls {
    _ = api.post("/claims/{next_claim(api).id}/report", :json(`{"status":404}`))
  }

  if api.post_json<Retried>("/retries", batch).retried != urls.size { panic("some were skipped") }

  links = List.filled_by(2_000, i => "/more/{i}/{"ж".repeat(330)}")
  report = json.object().put("status", 200).put("fingerprint", "f").put("links", links)
  _ = api.post("/claims/{next_claim(api).id}/report", :json(report.finish()))
}

// Sends the largest batches of links whose hosts are mostly escapes, or whose paths are one long
// run that isn't an id.
fn check_largest_spellings(api: web.Client, held: Claim) {
  escaped = List.filled_by(2_000, i => "//h{i}{"%C2%AD".repeat(330)}.old.example/")
  runs = List.filled_by(2_000, i => "/run/{i}/{"a-".repeat(1_000)}")
  for links in [escaped, runs] {
    body = json.object().put("links", links).finish()
    if api.post_json<LinksAdded>("/claims/{held.id}/links", body).queued != links.size {
      panic("some weren't queued")
    }
  }
}

// Has the largest batch of links deferred under that scope, and then found again near enough.
fn check_largest_deferral(api: web.Client) {
  limit = web.Request { method: "PATCH", body: :json(`{"max_depth":0}`) }
  _ = api.request("/sites/big.example/settings", limit)
  urls = List.filled_by(2_000, i => "http://big.example/deep/{i}/{"ж".repeat(330)}")
  links = json.object().put("links", urls).finish()
  added = api.post_json<LinksAdded>("/claims/{next_claim(api).id}/links", links)
  if added.deferred != urls.size { panic("some weren't deferred") }

  // The rest have this page's shape, so they take its depth.
  _ = api.post("/seeds", :json(json.object().put("urls", urls[..1]).finish()))
  var page = next_claim(api)
  while not page.url.contains("/deep/") { page = next_claim(api) }
  _ = api.post("/claims/{page.id}/links", :json(links))

  // Only the links under /more are left.
  if api.get_json<Site>("/sites/big.example").addresses["deferred"] != 2_000 {
    panic("some didn't join their line")
  }
}

// Marks the largest batch, from its last address to its first.
fn mark_largest_batch(api: web.Client) -> List<Text> {
  urls = longest_addresses("link", 2_000).reversed().first_items(1_000)
  reply = api.post_json<Marked>("/urgent", json.object().put("urls", urls).finish())
  if reply.marked != urls.size { panic("some weren't marked") }
  urls
}

fn main() {
  url = settings.url("URL") else panic("URL isn't set")
  var api = web.Client { site: web.site(url) }, server = start()
  session = api.post_json<Session>("/login", `{"name":"root","password":"a long password"}`)
  api.auth = web.bearer_from_secret(copy session.token, url)

  send_keyed_writes(api)

  pace = json.object().put("gap_ms", gap_ms)
  _ = api.post(
    "/sites",
    :json(json.object().put("domain", "old.example").object("settings", pace).finish()),
  )
  _ = api.post(
    "/seeds",
    :json(json.object().put("urls", longest_addresses("seed", 1_000)).finish()),
  )

  claims = tasks.map_index(16, _ => next_claim(api))
  check_gap(claims)

  report = json.object()
    .put("status", 200)
    .put("fingerprint", "f")
    .put("links", longest_addresses("link", 2_000))
  _ = api.post("/claims/{claims[0].id}/report", :json(report.finish()))
  urgent = mark_largest_batch(api)

  _ = exec.stop(server, :kill, 0s)
  server = start()
  counts = api.get_json<Site>("/sites/old.example").addresses
  if (counts["saved"], counts["claimed"], counts["waiting"]) != (1, 15, 2_984) {
    panic("the restart changed the counts")
  }

  for expected in urgent.first_items(20) {
    if next_claim(api).url != expected { panic("an urgent address lost its place") }
  }

  check_largest_spellings(api, claims[1])
  check_largest_scope(api)
  check_largest_deferral(api)
  if exec.stop(server, :term, 10s) is not :exited(0) { panic("the server didn't stop cleanly") }
}
