// How many links from a starting address each address is, and the limit on that.
import server/scenarios { power_loss, start }
import ./helpers {
  Report, ask, at, change_settings, exclude, let_jobs_run, limit_depth, listed, look_up, next_task,
  save, send_links, send_report, skip, state_of, trail_of, urls_body, visit, with_site,
}

with scenarios

// ## Trails

test "a link is one deeper than its page, unless it has the page's own shape" {
  with_site(["/"], (_, ann) => {
    _ = visit(ann, "/", ["/list?page=1"])
    task = next_task(ann)
    expect send_links(ann, task, ["/t?id=7"]).int_at("queued") == 1
    _ = save(ann, task, "f", ["?page=2"])
    expect trail_of(ann, "/list?page=1") == (1, "/")
    expect trail_of(ann, "/list?page=2") == (1, "/list?page=1")
    expect trail_of(ann, "/t?id=7") == (2, "/list?page=1")

    expect visit(ann, "/list?page=2", ["/t?id=7", "/", "?page=1"]).int_at("links.known") == 3
    expect trail_of(ann, "/") == (0, "") and trail_of(ann, "/list?page=1") == (1, "/")
    waiting = ann.get("/sites/old.example/addresses?state=waiting")
    expect waiting.text_at("items.0.url") == at("/t?id=7") and waiting.int_at("items.0.depth") == 2
    expect waiting.text_at("items.0.found_on") == at("/list?page=1")
  })
}

test "a link in its page's own shape is still deeper if that shape is cut short" {
  (page, link, depth) = each(
    ("/x/x/", "/x/x/x/", 1),
    ("/x/x/?lang=en", "/x/x/y/?lang=en", 1),
    ("/a/b/c/d/e/f/g", "/a/b/c/d/e/f/h", 1),
    ("/**/1", "/**/2", 0),
    ("/1?/**", "/2?/**", 0),
  )
  with_site([page], (_, ann) => {
    _ = visit(ann, page, [link])
    expect look_up(ann, link).text_at("shape") == look_up(ann, page).text_at("shape")
    expect trail_of(ann, link) == (depth, page)
  })
}

test "a known link's depth goes by the shape that it's stored under" {
  with_site(["/", "/a/b/", "/a/b/1/"], (_, ann) => {
    _ = save(ann, next_task(ann), "same")
    _ = save(ann, next_task(ann), "same", ["2/"])  // which is grouped under /**
    _ = visit(ann, "/a/b/1/", ["/a/b/2/"])
    expect trail_of(ann, "/a/b/2/") == (1, "/a/b/")
  })
}

test "a known address takes a smaller depth in any state, and those found on it stay as they are" {
  (status, state) = each(
    (some(200), "saved"),
    (some(301), "redirected"),
    (some(404), "missed"),
    (some(403), "resting"),
    (none, "claimed"),
  )
  with_site(["/"], (root, ann) => {
    _ = visit(ann, "/", ["/a"])
    _ = visit(ann, "/a", ["/b"])
    task = next_task(ann)
    _ = send_links(ann, task, ["/c"])
    if status is some(given) {
      _ = send_report(ann, task, Report { status: given, fingerprint: "f", links: ["/c"] })
    }

    _ = visit(ann, "/c")
    _ = root.post("/seeds", urls_body(["/map"]))
    moved = send_report(ann, next_task(ann), Report { status: 301, links: ["/b"] })
    expect moved.int_at("links.known") == 1
    expect trail_of(ann, "/b") == (1, "/map") and trail_of(ann, "/c") == (3, "/b")
    expect state_of(ann, "/b") == state and listed(ann, "state=waiting").is_empty()

    // A report goes by the depth that its page has now, and not when it was claimed.
    if status is none {
      _ = save(ann, task, "f", ["/c"])
      expect trail_of(ann, "/c") == (2, "/b")
    }
  })
}

test "a known address becomes a starting one, even if its depth is already 0" {
  with_site(["/list/1"], (root, ann) => {
    _ = visit(ann, "/list/1", ["2", "/a"])
    expect trail_of(ann, "/list/2") == (0, "/list/1")
    expect root.post("/seeds", urls_body(["/list/2", "/a"])).int_at("known") == 2
    expect trail_of(ann, "/list/2") == (0, "") and trail_of(ann, "/a") == (0, "")
  })
}

// ## max_depth

test "an address that's too deep is deferred, for as long as the limit says" {
  with_site(["/"], (root, ann) => {
    _ = exclude(root, "/cart*")
    limit_depth(root, 1)
    _ = visit(ann, "/", ["/a"])
    expect visit(ann, "/a", ["/b", "/cart", "/"]).json_at("links")
      == `{"queued":0,"known":1,"excluded":1,"deferred":1,"offsite":0,"ignored":0}`
    if each(false, true) {
      power_loss()
      start([])
    }

    let_jobs_run()
    expect ask(ann).status() == 200 and listed(ann, "state=deferred") == ["/b"]
    expect ann.get("/sites/old.example").int_at("addresses.deferred") == 1

    for (limit, expected) in [(2, "waiting"), (0, "deferred")] {
      limit_depth(root, limit)
      expect state_of(ann, "/b") == expected and state_of(ann, "/cart") == "excluded"
    }

    expect root.post("/retries", urls_body(["/a"])).body == `{"retried":0,"skipped":1}`
    expect state_of(ann, "/a") == "saved"
    limit_depth(root, none)
    expect next_task(ann).path == "/b" and state_of(ann, "/cart") == "excluded"
  })
}

test "a deferred address joins its line once it's found near enough" {
  with_site(["/"], (root, ann) => {
    limit_depth(root, 1)
    _ = visit(ann, "/", ["/a"])
    _ = visit(ann, "/a", ["/b", "/c", "/d"])
    _ = root.post("/seeds", urls_body(["/map"]))
    expect visit(ann, "/map", ["/b"]).json_at("links")
      == `{"queued":0,"known":1,"excluded":0,"deferred":0,"offsite":0,"ignored":0}`
    expect state_of(ann, "/b") == "waiting" and trail_of(ann, "/b") == (1, "/map")
    _ = visit(ann, "/b")

    expect root.post("/seeds", urls_body(["/a"])).body == `{"queued":0,"known":1,"excluded":0}`
    expect state_of(ann, "/a") == "saved" and trail_of(ann, "/a") == (0, "")
    expect state_of(ann, "/c") == "deferred" and trail_of(ann, "/c") == (2, "/a")
    _ = root.post("/retries", urls_body(["/a"]))
    _ = visit(ann, "/a", ["/c"])
    expect state_of(ann, "/c") == "waiting" and trail_of(ann, "/c") == (1, "/a")

    expect root.post("/seeds", urls_body(["/d"])).int_at("known") == 1
    expect state_of(ann, "/d") == "waiting"
  })
}

test "a redirect may lead to a deferred address, and a link goes by its own site's limit" {
  with_site(["/", "/p"], (root, ann) => {
    _ = root.post("/sites", `{"domain":"b.example"}`)
    limit_depth(root, 0)
    moved = send_report(ann, next_task(ann), Report { status: 301, links: ["/home"] })
    expect moved.text_at("state") == "redirected"
    _ = visit(ann, "/p", ["http://b.example/i"])
    other = ann.get("/address?url=http://b.example/i")
    expect other.text_at("state") == "waiting" and other.int_at("depth") == 1
    expect other.text_at("found_on") == at("/p")

    shape = look_up(ann, "/home").text_at("shape")
    parked = root.post("/shapes/{shape}/park", "")
    expect parked.int_at("waiting") == 0 and state_of(ann, "/home") == "deferred"
    expect parked.text_at("parked_for") == "coordinator"
    limit_depth(root, 1)
    expect state_of(ann, "/home") == "parked"
    _ = root.post("/shapes/{shape}/release", "")
    expect state_of(ann, "/home") == "waiting"
  })
}

test "a new limit lets claims and rests stand, and judges their addresses when they rejoin" {
  with_site(["/"], (root, ann) => {
    _ = visit(ann, "/", ["/a", "/b", "/c"])
    (first, _) = (next_task(ann), next_task(ann))
    _ = send_report(ann, next_task(ann), Report { status: 503 })
    limit_depth(root, 0)
    expect listed(ann, "state=claimed") == ["/a", "/b"] and state_of(ann, "/c") == "resting"
    expect send_links(ann, first, ["/d"]).int_at("deferred") == 1
    expect save(ann, first, "f").text_at("state") == "saved"
    skip(10m)
    expect listed(ann, "state=deferred") == ["/b", "/c", "/d"]

    for (path, expected) in [("/b", "excluded"), ("/cart", "deferred")] {
      _ = exclude(root, path)
      let_jobs_run()
      expect state_of(ann, "/b") == expected and ask(ann).status() == 200
    }
  })
}

test "a deferred address joins the back of its line, and those that are waiting keep their places" {
  with_site(["/"], (root, ann) => {
    limit_depth(root, 0)
    _ = visit(ann, "/", ["/t/1", "/t/2"])
    _ = root.post("/seeds", urls_body(["/t/4", "/t/3", "/t/2"]))
    limit_depth(root, 1)
    expect List.filled_by(4, _ => next_task(ann).path) == ["/t/4", "/t/3", "/t/2", "/t/1"]
  })
}

test "max_depth is null or from 0 to 1,000, and only a change to it has to be applied" {
  with_site(["/"], (root, _) => {
    expect root.get("/sites/old.example").json_at("settings.max_depth") == "null"
    for bad in ["-1", "1001", "1.5", `"1"`, "true"] {
      settings = `{"max_depth":` + bad + "}"
      expect change_settings(root, settings).status() == 400
      expect root.post("/sites", `{"domain":"b.example","settings":` + settings + "}").status()
        == 400
    }

    expect change_settings(root, `{"max_depth":1000}`).json_at("applying_scope") == "true"
    let_jobs_run()
    for same in [`{"max_depth":1000}`, `{"gap_ms":5}`] {
      site = change_settings(root, same)
      expect site.json_at("applying_scope") == "false"
        and site.int_at("settings.max_depth") == 1_000
    }
  })
}
