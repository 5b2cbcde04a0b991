// Parking and releasing shapes.
import codec
import sha256
import tasks
import server/scenarios { TestClient, kill, power_loss, start, wait }
import ./helpers {
  Report, Task, ask, at, change_settings, limit_depth, listed, look_up, next_task, save, send_links,
  send_report, skip, state_of, task_for, trail_of, urls_body, visit, with_site,
}

with scenarios

// ## Repeats

test "an endless calendar is parked after ten repeats, and the rest of the site goes on" {
  layouts = each(1, 2)  // An empty day may come in more than one form.
  with_site(["/day/0"], (root, ann) => {
    for day in 0..10 + layouts {
      _ = visit(ann, "/day/{day}", ["{day + 1}"], "empty {day % layouts}")
    }

    expect state_of(ann, "/day/{10 + layouts}") == "parked"

    _ = root.post("/seeds", urls_body(["/day/500", "/about"]))
    expect state_of(ann, "/day/500") == "parked"
    expect next_task(ann).path == "/about"
    expect ask(ann).int_at("wait_ms") == 5_000
  })
}

test "a calendar with a new URL-safe id on each page is parked, and the topics are all saved" {
  paths: List<Text> = ["/cal/start"] + List.filled_by(200, i => "/t/{i}")
  with_site(paths.map(path => path[..]), (root, ann) => {
    _ = change_settings(root, `{"gap_ms":1}`)
    for number in 1..=250 {
      if ann.get("/sites/old.example").int_at("addresses.waiting") == 0 { break }
      task = next_task(ann)
      id = codec.base64_url(sha256.sha256("{number}")[..16])
      _ = if task.path.starts_with("/cal/") {
        save(ann, task, "empty", ["/cal/{id}/1", "/cal/{id}/2", "/cal/{id}/3"])
      } else {
        save(ann, task, task.path)
      }
    }

    expect listed(ann, "state=saved").count(path => path.starts_with("/t/")) == 200
    expect ask(ann).body == `{"claim":null,"wait_ms":5000}`
    parked = ann.get("/sites/old.example/shapes?status=parked")
    expect parked.text_at("items.0.pattern") == at(`/cal/{id}/{n}`)
    expect parked.text_at("items.0.parked_for") == "repeats"
  })
}

test "a page with new content starts the count again" {
  with_site(["/day/0"], (_, ann) => {
    for day in 0..20 {
      _ = visit(ann, "/day/{day}", ["{day + 1}"], if day == 10 { "a party" } else { "empty" })
    }

    expect state_of(ann, "/day/20") == "waiting"
  })
}

test "a page isn't a repeat of one in another shape" {
  with_site(["/a", "/b"], (root, ann) => {
    _ = change_settings(root, `{"trap_repeats":1}`)
    for _ in 0..2 { expect save(ann, next_task(ann), "same").status() == 200 }
    expect ann.get("/sites/old.example/shapes?status=watched").int_at("items.size") == 2
  })
}

test "identical redirects and error pages aren't a trap" {
  status = each(302, 404)
  with_site(List.filled_by(13, day => "/day/{day}").map(path => path[..]), (_, ann) => {
    for _ in 0..12 {
      _ = send_report(ann, next_task(ann), Report { status, fingerprint: "f", links: ["/day/12"] })
    }

    expect state_of(ann, "/day/12") == "waiting"
  })
}

// ## Copies in ever more folders

// Crawls a site that gives the same page for every path, and expects to run out of addresses after
// at most `limit` of them.
fn crawl_copies(volunteer: TestClient, links: [Text], limit: Int) {
  for _ in 0..=limit {
    wait(1s)
    reply = ask(volunteer)
    if reply.status() == 200 { return }
    task = Task { id: reply.text_at("claim.id"), path: "" }
    expect save(volunteer, task, "same", links).status() == 200
  }

  panic("the crawl goes on")
}

// The pattern of an address's shape, without the origin.
fn pattern_of(client: TestClient, path: Str) -> Text {
  id = look_up(client, path).text_at("shape")
  shapes = client.get("/sites/old.example/shapes")
  for i in 0..shapes.int_at("items.size") {
    if shapes.text_at("items.{i}.id") == id {
      return shapes.text_at("items.{i}.pattern").trim_prefix(at(""))
    }
  }

  panic("its shape isn't listed")
}

test "a page whose menu leads to copies of it, ever deeper, is parked" {
  with_site(["/index.php/"], (_, ann) => {
    crawl_copies(ann, ["about/", "news/", "shop/", "help/"], limit: 50)
    expect ann.get("/sites/old.example").int_at("addresses.parked") > 0
  })
}

// The page, two levels of copies, and a run of repeats are all that it may cost.
test "any menu of links to copies soon stops, wherever it starts" {
  first = each("/", "/post/7/index.html")
  (size, ending) = each((1, "/"), (3, "/"), (3, "/index.html"), (2, "/?lang=en"))
  menu = ["about", "news", "shop"].first_items(size).map(name => "{name}{ending}")
  with_site([first], (_, ann) => crawl_copies(ann, menu, limit: 1 + size + size * size + 11))
}

test "a link keeps its own shape unless it goes deeper from a copy two folders down" {
  (page, fingerprint, link, pattern) = each(
    ("/a/b/", "same", "c/", "/**"),
    ("/a/b/", "new", "c/", "/a/b/c/"),
    ("/a/b", "same", "c/", "/a/c/"),
    ("/a/b/", "same", "c", "/a/b/c"),
    ("/a/b/", "same", "/a/bb/c/", "/a/bb/c/"),
  )
  with_site(["/", page], (_, ann) => {
    _ = save(ann, next_task(ann), "same")
    expect save(ann, next_task(ann), fingerprint, [link]).int_at("links.queued") == 1
    expect ann.get("/sites/old.example/shapes").text_at("items.0.pattern") == at(pattern)
    expect ask(ann).int_at("wait_ms") <= 1_000
  })
}

test "links that are sent ahead of a copy's report aren't grouped as its own are" {
  with_site(["/", "/a/b/"], (_, ann) => {
    _ = visit(ann, "/", fingerprint: "same")
    task = task_for(ann, "/a/b/")
    _ = send_links(ann, task, ["c/"])
    _ = save(ann, task, "same", ["d/"])
    expect pattern_of(ann, "/a/b/c/") == "/a/b/c/" and pattern_of(ann, "/a/b/d/") == "/**"
  })
}

// ## Budgets

// The status, `fetched` and `parked_for` of the site's only shape.
fn watch_of(client: TestClient) -> (Text, Int, Text) {
  listing = client.get("/sites/old.example/shapes")
  expect listing.int_at("items.size") == 1
  reason = listing.json_at("items.0.parked_for").replace("\"", "")
  (listing.text_at("items.0.status"), listing.int_at("items.0.fetched"), reason)
}

test "a calendar whose months all differ is parked for its budget, until it's released" {
  with_site(["/cal?m=1"], (root, ann) => {
    _ = change_settings(root, `{"shape_budget":3}`)
    _ = visit(ann, "/cal?m=1", ["?m=2", "?m=3"])
    _ = send_report(ann, next_task(ann), Report { status: 404 })
    _ = send_report(ann, next_task(ann), Report { status: 302, links: ["?m=4"] })
    expect watch_of(ann) == ("watched", 2, "null")
    _ = visit(ann, "/cal?m=4", ["?m=5"])
    expect watch_of(ann) == ("parked", 3, "budget") and state_of(ann, "/cal?m=5") == "parked"

    _ = change_settings(root, `{"shape_budget":4}`)
    power_loss()
    start([])
    expect watch_of(ann) == ("parked", 3, "budget") and state_of(ann, "/cal?m=5") == "parked"

    _ = root.post("/shapes/{look_up(ann, "/cal?m=5").text_at("shape")}/release", "")
    _ = visit(ann, "/cal?m=5")
    expect watch_of(ann) == ("released", 4, "null")
  })
}

test "a new budget waits for a report, and one that reaches both limits parks for repeats" {
  (fingerprint, reason) = each(("x", "repeats"), ("z", "budget"))
  with_site(["/t/1", "/t/2", "/t/3", "/t/4"], (root, ann) => {
    _ = change_settings(root, `{"trap_repeats":1}`)
    for content in ["x", "y"] { _ = save(ann, next_task(ann), content) }
    _ = change_settings(root, `{"shape_budget":1}`)
    expect watch_of(ann) == ("watched", 2, "null")
    _ = save(ann, next_task(ann), fingerprint)
    expect watch_of(ann) == ("parked", 3, reason)
  })
}

test "retries and missed redirects count as fetched, and no report changes a coordinator's reason" {
  with_site(["/t/1"], (root, ann) => {
    _ = change_settings(root, `{"trap_repeats":1,"shape_budget":2}`)
    to_nowhere = send_report(ann, next_task(ann), Report { status: 301, links: [] })
    expect to_nowhere.text_at("state") == "missed"
    _ = root.post("/retries", urls_body(["/t/1"]))
    _ = root.post("/seeds", urls_body(["/t/2"]))
    (first, second) = (next_task(ann), next_task(ann))
    _ = save(ann, first, "same")
    expect watch_of(ann) == ("parked", 2, "budget")

    _ = root.post("/shapes/{look_up(ann, "/t/1").text_at("shape")}/park", "")
    _ = save(ann, second, "same")
    expect watch_of(ann) == ("parked", 3, "coordinator")
  })
}

test "two reports at once both count, and a link in both gets the smaller depth" {
  with_site(["/"], (root, ann) => {
    _ = change_settings(root, `{"shape_budget":2}`)
    limit_depth(root, 1)
    _ = visit(ann, "/", ["/t/1"])
    _ = root.post("/seeds", urls_body(["/t/2"]))
    work = [(ann, next_task(ann)), (root, next_task(root))]
    _ = simulate(only: [], () => {
      tasks.map_index(2, i => save(work[i].0, work[i].1, "f{i}", ["/a", "/t/3"]))
    })

    expect trail_of(ann, "/a") == (1, "/t/2") and state_of(ann, "/a") == "waiting"
    expect trail_of(ann, "/t/3") == (0, "/t/2") and state_of(ann, "/t/3") == "parked"
  })
}

test "shape_budget is null or from 1 to 1,000,000" {
  with_site(["/"], (root, _) => {
    expect root.get("/sites/old.example").json_at("settings.shape_budget") == "null"
    for bad in ["0", "1000001", "1.5", `"1"`] {
      expect change_settings(root, `{"shape_budget":` + bad + "}").status() == 400
    }

    for good in ["1", "1000000", "null"] {
      site = change_settings(root, `{"shape_budget":` + good + "}")
      expect site.json_at("settings.shape_budget") == good
      expect site.json_at("applying_scope") == "false"
    }
  })
}

// ## By hand

test "a coordinator releases a trap, which then stays released" {
  with_site(["/day/0"], (root, ann) => {
    for day in 0..11 { _ = visit(ann, "/day/{day}", ["{day + 1}"], "empty") }
    kill()
    start([])

    parked = ann.get("/sites/old.example/shapes?status=parked")
    expect parked.text_at("items.0.pattern") == at(`/day/{n}`)
    expect parked.int_at("items.0.waiting") == 1 and parked.int_at("items.0.repeats") == 10

    release = "/shapes/{parked.text_at("items.0.id")}/release"
    expect ann.post(release, "").status() == 403
    expect root.post(release, "").text_at("status") == "released"
    for day in 11..25 { _ = visit(ann, "/day/{day}", ["{day + 1}"], "empty") }
    expect ann.get("/sites/old.example/shapes?status=parked").int_at("items.size") == 0
  })
}

test "a coordinator parks a shape by hand, and a claim in it that expires is parked too" {
  with_site(["/day/1", "/about", "/day/2", "/day/3"], (root, ann) => {
    _ = next_task(ann)
    largest = ann.get("/sites/old.example/shapes?limit=1").text_at("items.0.id")
    expect root.post("/shapes/{largest}/park", "").int_at("waiting") == 2
    expect root.post("/shapes/unknown/park", "").status() == 404
    skip(10m)
    expect state_of(ann, "/day/1") == "parked"
    expect next_task(ann).path == "/about"

    _ = root.post("/shapes/{largest}/release", "")
    expect List.filled_by(3, _ => next_task(ann).path) == ["/day/2", "/day/3", "/day/1"]
  })
}

// ## A whole rescue

// A forum of 1,000 topics, beside a broken relative menu and an endless calendar.
fn forum_links(path: Str) -> List<Text> {
  if path == "/" { return ["/list?page=1", "/x/", "/cal?m=1"] }
  if path.starts_with("/x/") { return ["news/", "help/", "shop/", "about/", "faq/"] }
  (kind, value) = path.cut('=')
  number = value?.to_int() else panic("every other page has a number")
  if kind == "/cal?m" { return ["?m={number + 1}"] }
  if kind == "/t?id" { return [] }

  var links = List.filled_by(20, i => "/t?id={number * 20 + i}")
  if number < 50 { links.push("?page={number + 1}") }
  links
}

test "with both limits, a rescue ends by itself and saves the whole forum" {
  set_time_limit(5m)
  with_site(["/"], (root, ann) => {
    _ = change_settings(root, `{"gap_ms":1,"shape_budget":2000}`)
    limit_depth(root, 4)
    for _ in 0..3_207 {
      task = next_task(ann)
      links = forum_links(task.path)
      expect save(ann, task, task.path, links).status() == 200
    }

    expect ask(ann).body == `{"claim":null,"wait_ms":5000}`
    expect ann.get("/sites/old.example").json_at("addresses")
      == `{"waiting":0,"parked":1,"claimed":0,"resting":0,"saved":3207,"redirected":0,"missed":0,"excluded":0,"deferred":625}`
    expect listed(ann, "state=parked") == ["/cal?m=2001"]
    expect listed(ann, "state=deferred").all(path => path.starts_with("/x/"))
  })
}
