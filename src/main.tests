// These tests run the real server on a simulated network, disk and clock.
import codec
import json
import sha256
import tasks
import server/access_test { Customer }
import server/request_search
import server/scenarios { TestClient, kill, power_loss, start, wait }
import ./scenes/helpers {
  Report, Task, ask, at, change_settings, exclude, give_role, let_jobs_run, limit_depth, listed,
  log_in, look_up, next_task, save, send_links, send_report, sign_up, skip, state_of, trail_of,
  urls_body, visit, with_role, with_site,
}

with scenarios

pub fn with_server(scene: fn()) {
  scenarios.run(main, settings: ["ADMIN_NAME=root", "ADMIN_PASSWORD=root password"], scene)
}

test "an endless calendar is parked after ten repeats, and the rest of the site goes on" {
  layouts = each(1, 2)  // An empty day may come in more than one form.
  with_site(["/day/0"], (root, ann) => {
    for day in 0..10 + layouts {
      _ = visit(ann, "/day/{day}", ["{day + 1}"], "empty {day % layouts}")
    }

    expect state_of(ann, "/day/{10 + layouts}") == "parked"

    _ = root.post("/seeds", urls_body(["/day/500", "/about"]))
    expect state_of(ann, "/day/500") == "parked"
    expect next_task(ann).path == "/about"
    expect ask(ann).int_at("wait_ms") == 5_000
  })
}

test "a calendar with a new URL-safe id on each page is parked, and the topics are all saved" {
  paths: List<Text> = ["/cal/start"] + List.filled_by(200, i => "/t/{i}")
  with_site(paths.map(path => path[..]), (root, ann) => {
    _ = change_settings(root, `{"gap_ms":1}`)
    for number in 1..=250 {
      if ann.get("/sites/old.example").int_at("addresses.waiting") == 0 { break }
      task = next_task(ann)
      id = codec.base64_url(sha256.sha256("{number}")[..16])
      _ = if task.path.starts_with("/cal/") {
        save(ann, task, "empty", ["/cal/{id}/1", "/cal/{id}/2", "/cal/{id}/3"])
      } else {
        save(ann, task, task.path)
      }
    }

    expect listed(ann, "state=saved").count(path => path.starts_with("/t/")) == 200
    expect ask(ann).body == `{"claim":null,"wait_ms":5000}`
    parked = ann.get("/sites/old.example/shapes?status=parked")
    expect parked.text_at("items.0.pattern") == at(`/cal/{id}/{n}`)
    expect parked.text_at("items.0.parked_for") == "repeats"
  })
}

test "a page with new content starts the count again" {
  with_site(["/day/0"], (_, ann) => {
    for day in 0..20 {
      _ = visit(ann, "/day/{day}", ["{day + 1}"], if day == 10 { "a party" } else { "empty" })
    }

    expect state_of(ann, "/day/20") == "waiting"
  })
}

// Crawls a site that gives the same page for every path, and expects to run out of addresses after
// at most `limit` of them.
fn crawl_copies(volunteer: TestClient, links: [Text], limit: Int) {
  for _ in 0..=limit {
    wait(1s)
    reply = ask(volunteer)
    if reply.status() == 200 { return }
    task = Task { id: reply.text_at("claim.id"), path: "" }
    expect save(volunteer, task, "same", links).status() == 200
  }

  panic("the crawl goes on")
}

test "a page whose menu leads to copies of it, ever deeper, is parked" {
  with_site(["/index.php/"], (_, ann) => {
    crawl_copies(ann, ["about/", "news/", "shop/", "help/"], limit: 50)
    expect ann.get("/sites/old.example").int_at("addresses.parked") > 0
  })
}

// The page, two levels of copies, and a run of repeats are all that it may cost.
test "any menu of links to copies soon stops, wherever it starts" {
  first = each("/", "/post/7/index.html")
  (size, ending) = each((1, "/"), (3, "/"), (3, "/index.html"), (2, "/?lang=en"))
  menu = ["about", "news", "shop"].first_items(size).map(name => "{name}{ending}")
  with_site([first], (_, ann) => crawl_copies(ann, menu, limit: 1 + size + size * size + 11))
}

test "a link keeps its own shape unless it goes deeper from a copy two folders down" {
  (page, fingerprint, link, pattern) = each(
    ("/a/b/", "same", "c/", "/**"),
    ("/a/b/", "new", "c/", "/a/b/c/"),
    ("/a/b", "same", "c/", "/a/c/"),
    ("/a/b/", "same", "c", "/a/b/c"),
    ("/a/b/", "same", "/a/bb/c/", "/a/bb/c/"),
  )
  with_site(["/", page], (_, ann) => {
    _ = save(ann, next_task(ann), "same")
    expect save(ann, next_task(ann), fingerprint, [link]).int_at("links.queued") == 1
    expect ann.get("/sites/old.example/shapes").text_at("items.0.pattern") == at(pattern)
    expect ask(ann).int_at("wait_ms") <= 1_000
  })
}

test "a page isn't a repeat of one in another shape" {
  with_site(["/a", "/b"], (root, ann) => {
    _ = change_settings(root, `{"trap_repeats":1}`)
    for _ in 0..2 { expect save(ann, next_task(ann), "same").status() == 200 }
    expect ann.get("/sites/old.example/shapes?status=watched").int_at("items.size") == 2
  })
}

test "identical redirects and error pages aren't a trap" {
  status = each(302, 404)
  with_site(List.filled_by(13, day => "/day/{day}").map(path => path[..]), (_, ann) => {
    for _ in 0..12 {
      _ = send_report(ann, next_task(ann), Report { status, fingerprint: "f", links: ["/day/12"] })
    }

    expect state_of(ann, "/day/12") == "waiting"
  })
}

test "a coordinator releases a trap, which then stays released" {
  with_site(["/day/0"], (root, ann) => {
    for day in 0..11 { _ = visit(ann, "/day/{day}", ["{day + 1}"], "empty") }
    kill()
    start([])

    parked = ann.get("/sites/old.example/shapes?status=parked")
    expect parked.text_at("items.0.pattern") == at(`/day/{n}`)
    expect parked.int_at("items.0.waiting") == 1 and parked.int_at("items.0.repeats") == 10

    release = "/shapes/{parked.text_at("items.0.id")}/release"
    expect ann.post(release, "").status() == 403
    expect root.post(release, "").text_at("status") == "released"
    for day in 11..25 { _ = visit(ann, "/day/{day}", ["{day + 1}"], "empty") }
    expect ann.get("/sites/old.example/shapes?status=parked").int_at("items.size") == 0
  })
}

test "a coordinator parks a shape by hand, and a claim in it that expires is parked too" {
  with_site(["/day/1", "/about", "/day/2", "/day/3"], (root, ann) => {
    _ = next_task(ann)
    largest = ann.get("/sites/old.example/shapes?limit=1").text_at("items.0.id")
    expect root.post("/shapes/{largest}/park", "").int_at("waiting") == 2
    expect root.post("/shapes/unknown/park", "").status() == 404
    skip(10m)
    expect state_of(ann, "/day/1") == "parked"
    expect next_task(ann).path == "/about"

    _ = root.post("/shapes/{largest}/release", "")
    expect List.filled_by(3, _ => next_task(ann).path) == ["/day/2", "/day/3", "/day/1"]
  })
}

test "a link is one deeper than its page, unless it has the page's own shape" {
  with_site(["/"], (_, ann) => {
    _ = visit(ann, "/", ["/list?page=1"])
    task = next_task(ann)
    expect send_links(ann, task, ["/t?id=7"]).int_at("queued") == 1
    _ = save(ann, task, "f", ["?page=2"])
    expect trail_of(ann, "/list?page=1") == (1, "/")
    expect trail_of(ann, "/list?page=2") == (1, "/list?page=1")
    expect trail_of(ann, "/t?id=7") == (2, "/list?page=1")

    expect visit(ann, "/list?page=2", ["/t?id=7", "/", "?page=1"]).int_at("links.known") == 3
    expect trail_of(ann, "/") == (0, "") and trail_of(ann, "/list?page=1") == (1, "/")
    waiting = ann.get("/sites/old.example/addresses?state=waiting")
    expect waiting.text_at("items.0.url") == at("/t?id=7") and waiting.int_at("items.0.depth") == 2
    expect waiting.text_at("items.0.found_on") == at("/list?page=1")
  })
}

test "a link in its page's own shape is still deeper if that shape is cut short" {
  (page, link, depth) = each(
    ("/x/x/", "/x/x/x/", 1),
    ("/x/x/?lang=en", "/x/x/y/?lang=en", 1),
    ("/a/b/c/d/e/f/g", "/a/b/c/d/e/f/h", 1),
    ("/**/1", "/**/2", 0),
    ("/1?/**", "/2?/**", 0),
  )
  with_site([page], (_, ann) => {
    _ = visit(ann, page, [link])
    expect look_up(ann, link).text_at("shape") == look_up(ann, page).text_at("shape")
    expect trail_of(ann, link) == (depth, page)
  })
}

test "a known link's depth goes by the shape that it's stored under" {
  with_site(["/", "/a/b/", "/a/b/1/"], (_, ann) => {
    _ = save(ann, next_task(ann), "same")
    _ = save(ann, next_task(ann), "same", ["2/"])  // which is grouped under /**
    _ = visit(ann, "/a/b/1/", ["/a/b/2/"])
    expect trail_of(ann, "/a/b/2/") == (1, "/a/b/")
  })
}

test "a known address takes a smaller depth in any state, and those found on it stay as they are" {
  (status, state) = each(
    (some(200), "saved"),
    (some(301), "redirected"),
    (some(404), "missed"),
    (some(403), "resting"),
    (none, "claimed"),
  )
  with_site(["/"], (root, ann) => {
    _ = visit(ann, "/", ["/a"])
    _ = visit(ann, "/a", ["/b"])
    task = next_task(ann)
    _ = send_links(ann, task, ["/c"])
    if status is some(given) {
      _ = send_report(ann, task, Report { status: given, fingerprint: "f", links: ["/c"] })
    }

    _ = visit(ann, "/c")
    _ = root.post("/seeds", urls_body(["/map"]))
    moved = send_report(ann, next_task(ann), Report { status: 301, links: ["/b"] })
    expect moved.int_at("links.known") == 1
    expect trail_of(ann, "/b") == (1, "/map") and trail_of(ann, "/c") == (3, "/b")
    expect state_of(ann, "/b") == state and listed(ann, "state=waiting").is_empty()

    // A report goes by the depth that its page has now, and not when it was claimed.
    if status is none {
      _ = save(ann, task, "f", ["/c"])
      expect trail_of(ann, "/c") == (2, "/b")
    }
  })
}

test "a known address becomes a starting one, even if its depth is already 0" {
  with_site(["/list/1"], (root, ann) => {
    _ = visit(ann, "/list/1", ["2", "/a"])
    expect trail_of(ann, "/list/2") == (0, "/list/1")
    expect root.post("/seeds", urls_body(["/list/2", "/a"])).int_at("known") == 2
    expect trail_of(ann, "/list/2") == (0, "") and trail_of(ann, "/a") == (0, "")
  })
}

test "an address that's too deep is deferred, for as long as the limit says" {
  with_site(["/"], (root, ann) => {
    _ = exclude(root, "/cart*")
    limit_depth(root, 1)
    _ = visit(ann, "/", ["/a"])
    expect visit(ann, "/a", ["/b", "/cart", "/"]).json_at("links")
      == `{"queued":0,"known":1,"excluded":1,"deferred":1,"offsite":0,"ignored":0}`
    if each(false, true) {
      power_loss()
      start([])
    }

    let_jobs_run()
    expect ask(ann).status() == 200 and listed(ann, "state=deferred") == ["/b"]
    expect ann.get("/sites/old.example").int_at("addresses.deferred") == 1

    for (limit, expected) in [(2, "waiting"), (0, "deferred")] {
      limit_depth(root, limit)
      expect state_of(ann, "/b") == expected and state_of(ann, "/cart") == "excluded"
    }

    expect root.post("/retries", urls_body(["/a"])).body == `{"retried":0,"skipped":1}`
    expect state_of(ann, "/a") == "saved"
    limit_depth(root, none)
    expect next_task(ann).path == "/b" and state_of(ann, "/cart") == "excluded"
  })
}

test "a deferred address joins its line once it's found near enough" {
  with_site(["/"], (root, ann) => {
    limit_depth(root, 1)
    _ = visit(ann, "/", ["/a"])
    _ = visit(ann, "/a", ["/b", "/c", "/d"])
    _ = root.post("/seeds", urls_body(["/map"]))
    expect visit(ann, "/map", ["/b"]).json_at("links")
      == `{"queued":0,"known":1,"excluded":0,"deferred":0,"offsite":0,"ignored":0}`
    expect state_of(ann, "/b") == "waiting" and trail_of(ann, "/b") == (1, "/map")
    _ = visit(ann, "/b")

    expect root.post("/seeds", urls_body(["/a"])).body == `{"queued":0,"known":1,"excluded":0}`
    expect state_of(ann, "/a") == "saved" and trail_of(ann, "/a") == (0, "")
    expect state_of(ann, "/c") == "deferred" and trail_of(ann, "/c") == (2, "/a")
    _ = root.post("/retries", urls_body(["/a"]))
    _ = visit(ann, "/a", ["/c"])
    expect state_of(ann, "/c") == "waiting" and trail_of(ann, "/c") == (1, "/a")

    expect root.post("/seeds", urls_body(["/d"])).int_at("known") == 1
    expect state_of(ann, "/d") == "waiting"
  })
}

test "a redirect may lead to a deferred address, and a link goes by its own site's limit" {
  with_site(["/", "/p"], (root, ann) => {
    _ = root.post("/sites", `{"domain":"b.example"}`)
    limit_depth(root, 0)
    moved = send_report(ann, next_task(ann), Report { status: 301, links: ["/home"] })
    expect moved.text_at("state") == "redirected"
    _ = visit(ann, "/p", ["http://b.example/i"])
    other = ann.get("/address?url=http://b.example/i")
    expect other.text_at("state") == "waiting" and other.int_at("depth") == 1
    expect other.text_at("found_on") == at("/p")

    shape = look_up(ann, "/home").text_at("shape")
    parked = root.post("/shapes/{shape}/park", "")
    expect parked.int_at("waiting") == 0 and state_of(ann, "/home") == "deferred"
    expect parked.text_at("parked_for") == "coordinator"
    limit_depth(root, 1)
    expect state_of(ann, "/home") == "parked"
    _ = root.post("/shapes/{shape}/release", "")
    expect state_of(ann, "/home") == "waiting"
  })
}

test "a new limit lets claims and rests stand, and judges their addresses when they rejoin" {
  with_site(["/"], (root, ann) => {
    _ = visit(ann, "/", ["/a", "/b", "/c"])
    (first, _) = (next_task(ann), next_task(ann))
    _ = send_report(ann, next_task(ann), Report { status: 503 })
    limit_depth(root, 0)
    expect listed(ann, "state=claimed") == ["/a", "/b"] and state_of(ann, "/c") == "resting"
    expect send_links(ann, first, ["/d"]).int_at("deferred") == 1
    expect save(ann, first, "f").text_at("state") == "saved"
    skip(10m)
    expect listed(ann, "state=deferred") == ["/b", "/c", "/d"]

    for (path, expected) in [("/b", "excluded"), ("/cart", "deferred")] {
      _ = exclude(root, path)
      let_jobs_run()
      expect state_of(ann, "/b") == expected and ask(ann).status() == 200
    }
  })
}

test "a deferred address joins the back of its line, and those that are waiting keep their places" {
  with_site(["/"], (root, ann) => {
    limit_depth(root, 0)
    _ = visit(ann, "/", ["/t/1", "/t/2"])
    _ = root.post("/seeds", urls_body(["/t/4", "/t/3", "/t/2"]))
    limit_depth(root, 1)
    expect List.filled_by(4, _ => next_task(ann).path) == ["/t/4", "/t/3", "/t/2", "/t/1"]
  })
}

test "max_depth is null or from 0 to 1,000, and only a change to it has to be applied" {
  with_site(["/"], (root, _) => {
    expect root.get("/sites/old.example").json_at("settings.max_depth") == "null"
    for bad in ["-1", "1001", "1.5", `"1"`, "true"] {
      settings = `{"max_depth":` + bad + "}"
      expect change_settings(root, settings).status() == 400
      expect root.post("/sites", `{"domain":"b.example","settings":` + settings + "}").status()
        == 400
    }

    expect change_settings(root, `{"max_depth":1000}`).json_at("applying_scope") == "true"
    let_jobs_run()
    for same in [`{"max_depth":1000}`, `{"gap_ms":5}`] {
      site = change_settings(root, same)
      expect site.json_at("applying_scope") == "false"
        and site.int_at("settings.max_depth") == 1_000
    }
  })
}

// The status, `fetched` and `parked_for` of the site's only shape.
fn watch_of(client: TestClient) -> (Text, Int, Text) {
  listing = client.get("/sites/old.example/shapes")
  expect listing.int_at("items.size") == 1
  reason = listing.json_at("items.0.parked_for").replace("\"", "")
  (listing.text_at("items.0.status"), listing.int_at("items.0.fetched"), reason)
}

test "a calendar whose months all differ is parked for its budget, until it's released" {
  with_site(["/cal?m=1"], (root, ann) => {
    _ = change_settings(root, `{"shape_budget":3}`)
    _ = visit(ann, "/cal?m=1", ["?m=2", "?m=3"])
    _ = send_report(ann, next_task(ann), Report { status: 404 })
    _ = send_report(ann, next_task(ann), Report { status: 302, links: ["?m=4"] })
    expect watch_of(ann) == ("watched", 2, "null")
    _ = visit(ann, "/cal?m=4", ["?m=5"])
    expect watch_of(ann) == ("parked", 3, "budget") and state_of(ann, "/cal?m=5") == "parked"

    _ = change_settings(root, `{"shape_budget":4}`)
    power_loss()
    start([])
    expect watch_of(ann) == ("parked", 3, "budget") and state_of(ann, "/cal?m=5") == "parked"

    _ = root.post("/shapes/{look_up(ann, "/cal?m=5").text_at("shape")}/release", "")
    _ = visit(ann, "/cal?m=5")
    expect watch_of(ann) == ("released", 4, "null")
  })
}

test "a new budget waits for a report, and one that reaches both limits parks for repeats" {
  (fingerprint, reason) = each(("x", "repeats"), ("z", "budget"))
  with_site(["/t/1", "/t/2", "/t/3", "/t/4"], (root, ann) => {
    _ = change_settings(root, `{"trap_repeats":1}`)
    for content in ["x", "y"] { _ = save(ann, next_task(ann), content) }
    _ = change_settings(root, `{"shape_budget":1}`)
    expect watch_of(ann) == ("watched", 2, "null")
    _ = save(ann, next_task(ann), fingerprint)
    expect watch_of(ann) == ("parked", 3, reason)
  })
}

test "retries and missed redirects count as fetched, and no report changes a coordinator's reason" {
  with_site(["/t/1"], (root, ann) => {
    _ = change_settings(root, `{"trap_repeats":1,"shape_budget":2}`)
    to_nowhere = send_report(ann, next_task(ann), Report { status: 301, links: [] })
    expect to_nowhere.text_at("state") == "missed"
    _ = root.post("/retries", urls_body(["/t/1"]))
    _ = root.post("/seeds", urls_body(["/t/2"]))
    (first, second) = (next_task(ann), next_task(ann))
    _ = save(ann, first, "same")
    expect watch_of(ann) == ("parked", 2, "budget")

    _ = root.post("/shapes/{look_up(ann, "/t/1").text_at("shape")}/park", "")
    _ = save(ann, second, "same")
    expect watch_of(ann) == ("parked", 3, "coordinator")
  })
}

test "two reports at once both count, and a link in both gets the smaller depth" {
  with_site(["/"], (root, ann) => {
    _ = change_settings(root, `{"shape_budget":2}`)
    limit_depth(root, 1)
    _ = visit(ann, "/", ["/t/1"])
    _ = root.post("/seeds", urls_body(["/t/2"]))
    work = [(ann, next_task(ann)), (root, next_task(root))]
    _ = simulate(only: [], () => {
      tasks.map_index(2, i => save(work[i].0, work[i].1, "f{i}", ["/a", "/t/3"]))
    })

    expect trail_of(ann, "/a") == (1, "/t/2") and state_of(ann, "/a") == "waiting"
    expect trail_of(ann, "/t/3") == (0, "/t/2") and state_of(ann, "/t/3") == "parked"
  })
}

test "shape_budget is null or from 1 to 1,000,000" {
  with_site(["/"], (root, _) => {
    expect root.get("/sites/old.example").json_at("settings.shape_budget") == "null"
    for bad in ["0", "1000001", "1.5", `"1"`] {
      expect change_settings(root, `{"shape_budget":` + bad + "}").status() == 400
    }

    for good in ["1", "1000000", "null"] {
      site = change_settings(root, `{"shape_budget":` + good + "}")
      expect site.json_at("settings.shape_budget") == good
      expect site.json_at("applying_scope") == "false"
    }
  })
}

// A forum of 1,000 topics, beside a broken relative menu and an endless calendar.
fn forum_links(path: Str) -> List<Text> {
  if path == "/" { return ["/list?page=1", "/x/", "/cal?m=1"] }
  if path.starts_with("/x/") { return ["news/", "help/", "shop/", "about/", "faq/"] }
  (kind, value) = path.cut('=')
  number = value?.to_int() else panic("every other page has a number")
  if kind == "/cal?m" { return ["?m={number + 1}"] }
  if kind == "/t?id" { return [] }

  var links = List.filled_by(20, i => "/t?id={number * 20 + i}")
  if number < 50 { links.push("?page={number + 1}") }
  links
}

test "with both limits, a rescue ends by itself and saves the whole forum" {
  set_time_limit(5m)
  with_site(["/"], (root, ann) => {
    _ = change_settings(root, `{"gap_ms":1,"shape_budget":2000}`)
    limit_depth(root, 4)
    for _ in 0..3_207 {
      task = next_task(ann)
      links = forum_links(task.path)
      expect save(ann, task, task.path, links).status() == 200
    }

    expect ask(ann).body == `{"claim":null,"wait_ms":5000}`
    expect ann.get("/sites/old.example").json_at("addresses")
      == `{"waiting":0,"parked":1,"claimed":0,"resting":0,"saved":3207,"redirected":0,"missed":0,"excluded":0,"deferred":625}`
    expect listed(ann, "state=parked") == ["/cal?m=2001"]
    expect listed(ann, "state=deferred").all(path => path.starts_with("/x/"))
  })
}

// A site in mid-rescue, with a member in each role. The next two tests find the routes by
// themselves.
fn set_up_team(name: Str) -> Customer {
  root = log_in("root")
  lead = with_role(root, "{name}-lead", "coordinator")
  (volunteer, newcomer) = (with_role(lead, name, "volunteer"), sign_up("{name}-new"))
  domain = "{name.lower_ascii()}.example"
  settings = json.object().put("gap_ms", 1).put("trap_repeats", 1)
  _ = lead.post("/sites", json.object().put("domain", domain).object("settings", settings).finish())
  seeds = json.object().put("urls", List.filled_by(4, i => "http://{domain}/day/{i}")).finish()
  _ = lead.post("/seeds", seeds)

  _ = save(volunteer, next_task(volunteer), "f", ["/about"])
  _ = lead.post("/retries", seeds)
  _ = lead.post("/urgent", seeds)
  _ = send_links(volunteer, next_task(volunteer), ["/news"])
  _ = volunteer.get("/address?url=http://{domain}/about")

  _ = with_role(root, "{name}-deputy", "admin")
  dismissed = with_role(lead, "{name}-gone", "volunteer")
  _ = give_role(lead, "{name}-gone", "newcomer")
  Customer {
    people: [lead, volunteer, newcomer],
    refused: [
      (newcomer, "/* except /join /login /logout /healthz"),
      (dismissed, "/* except /join /login /logout /healthz"),
      (volunteer, "POST PUT PATCH /* except /join /login /logout /claims/*"),
      (volunteer, "GET /members"),
    ],
  }
}

test "each route refuses the roles that may not use it" {
  set_time_limit(5m)
  access_test.run(with_server, set_up_team, [:shared("/*")])
}

test "no sequence of requests breaks a rule" (seed: request_search.Seed) {
  set_time_limit(5m)
  request_search.run(with_server, seed, set_up_team)
}
