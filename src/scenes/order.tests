// The order of a site's handouts, in which urgent addresses go first.
import json
import tasks
import server/scenarios { TestClient, kill, power_loss, start, wait }
import ./helpers {
  Report, ask, at, change_settings, exclude, expect_handouts, expect_rest, limit_depth, listed,
  look_up, next_task, report_error, save, send_links, send_report, skip, state_of, trail_of,
  urls_body, visit, with_role, with_site,
}

with scenarios

// Marks addresses as urgent, and returns how many were marked and how many skipped.
fn mark(by: TestClient, paths: [Str]) -> (Int, Int) {
  reply = by.post("/urgent", urls_body(paths))
  expect reply.status() == 200
  (reply.int_at("marked"), reply.int_at("skipped"))
}

fn is_urgent(client: TestClient, path: Str) -> Bool {
  json.decode<Bool>(look_up(client, path).json_at("urgent"))
}

test "shapes take turns, and each hands out its oldest address first" {
  with_site(["/day/3", "/day/1", "/day/2", "/about", "/post/1", "/post/2"], (_, ann) => {
    paths = List.filled_by(6, _ => next_task(ann).path)
    expect paths == ["/day/3", "/about", "/post/1", "/day/1", "/post/2", "/day/2"]
  })
}

test "urgent addresses go first, in the order in which they were first marked" {
  with_site(["/t/1", "/t/2", "/t/3", "/t/4", "/t/5"], (root, ann) => {
    expect mark(root, ["/t/4", "/t/2"]) == (2, 0)
    expect mark(root, ["/t/5", "/t/4"]) == (2, 0)
    expect_handouts(ann, ["/t/4", "/t/2", "/t/5", "/t/1", "/t/3"])
  })
}

test "an urgent handout doesn't use up its shape's turn" {
  with_site(["/t/1", "/t/2", "/t/3", "/u/1", "/u/2"], (root, ann) => {
    expect mark(root, ["/t/3"]) == (1, 0) and listed(ann, only_urgent: true) == ["/t/3"]
    expect_handouts(ann, ["/t/3", "/t/1", "/u/1", "/t/2", "/u/2"])
  })
}

test "an urgent address keeps its place through an expired claim and a restart" {
  with_site(["/t/1", "/t/2", "/t/3"], (root, ann) => {
    _ = change_settings(root, `{"claim_seconds":2}`)
    _ = mark(root, ["/t/3", "/t/2"])
    expect next_task(ann).path == "/t/3"
    skip(2s)
    expect state_of(ann, "/t/3") == "waiting"
    kill()
    start([])
    _ = visit(ann, "/t/3", ["/t/9"])
    expect not is_urgent(ann, "/t/3") and not is_urgent(ann, "/t/9")
    expect_handouts(ann, ["/t/2", "/t/1", "/t/9"])
  })
}

test "marking leaves an address's trail alone, and a retry sends it to the back of its line" {
  with_site(["/"], (root, ann) => {
    _ = visit(ann, "/", ["/p/1", "/p/2"])
    expect mark(root, ["/p/2"]) == (1, 0) and trail_of(ann, "/p/2") == (1, "/")
    expect report_error(ann, "/p/2", 404) == ("missed", 0)
    expect not is_urgent(ann, "/p/2")
    expect root.post("/retries", urls_body(["/p/2"])).int_at("retried") == 1
    expect not is_urgent(ann, "/p/2")
    expect_handouts(ann, ["/p/1", "/p/2"])
  })
}

test "an urgent address that may not be handed out holds up no others, and keeps its place" {
  with_site(["/", "/held", "/tired", "/day/1", "/cart", "/t/1", "/t/2", "/t/3"], (root, ann) => {
    _ = exclude(root, "/cart")
    limit_depth(root, 0)
    _ = visit(ann, "/", ["/deep"])
    _ = next_task(ann)
    _ = send_report(ann, next_task(ann), Report { status: 403 })
    calendar = look_up(ann, "/day/1").text_at("shape")
    _ = root.post("/shapes/{calendar}/park", "")

    paths: [Str] = ["/deep", "/cart", "/day/1", "/tired", "/held"]
    expect mark(root, paths) == (5, 0) and mark(root, ["/t/2"]) == (1, 0)
    expect paths.map(path => state_of(ann, path))
      == ["deferred", "excluded", "parked", "resting", "claimed"]
    expect_handouts(ann, ["/t/2", "/t/1", "/t/3"])

    _ = root.post("/seeds", urls_body(["/t/4", "/t/5"]))
    _ = mark(root, ["/t/5"])
    _ = root.post("/shapes/{calendar}/release", "")
    _ = exclude(root, "/none")
    limit_depth(root, none)
    skip(10m)
    expect_handouts(ann, ["/deep", "/cart", "/day/1", "/tired", "/held", "/t/5", "/t/4"])
  })
}

test "an urgent page counts toward its shape's budget, which parks the other urgent ones too" {
  with_site(["/t/1", "/t/2", "/t/3", "/a"], (root, ann) => {
    _ = change_settings(root, `{"shape_budget":1}`)
    _ = mark(root, ["/t/3", "/t/2"])
    expect_handouts(ann, ["/t/3", "/a"])
    expect state_of(ann, "/t/2") == "parked" and is_urgent(ann, "/t/2")
  })
}

test "a site with urgent addresses waits for its gap, and for sites that were ready before it" {
  with_site(["/a", "/b", "/c"], (root, ann) => {
    _ = visit(ann, "/a")
    _ = root.post("/sites", `{"domain":"other.example"}`)
    _ = root.post("/seeds", `{"urls":["http://other.example/"]}`)
    _ = mark(root, ["/c"])
    wait(1s)
    expect ask(ann).text_at("claim.url") == "http://other.example/"
    expect ask(ann).text_at("claim.url") == at("/c")
    _ = mark(root, ["/b"])
    expect 900 < ask(ann).int_at("wait_ms") <= 1_000
  })
}

test "two batches and a report at once leave the batches whole, and no saved page urgent" {
  with_site(["/t/1", "/t/2", "/t/3", "/t/4", "/t/5", "/t/6"], (root, ann) => {
    task = next_task(ann)
    bodies = [urls_body(["/t/6", "/t/1", "/t/3"]), urls_body(["/t/5", "/t/4"])]
    replies = simulate(only: [], () => {
      tasks.map_index(3, i => if i < 2 {
        root.post("/urgent", bodies[i])
      } else {
        save(ann, task, "f")
      })
    })

    expect replies.all(reply => reply.status() == 200) and not is_urgent(ann, "/t/1")
    order = List.filled_by(5, _ => next_task(ann).path).join(" ")
    expect order == "/t/6 /t/3 /t/5 /t/4 /t/2" or order == "/t/5 /t/4 /t/6 /t/3 /t/2"
  })
}

test "marking finds an address however it's spelled, and skips one that's unknown or saved" {
  with_site(["/a", "/b", "/c"], (root, ann) => {
    _ = visit(ann, "/a")
    urls: List<Text> = ["HTTP://Old.Example:80/c#top", at("/c"), at("/a"), at("/nowhere")]
    reply = root.post("/urgent", json.object().put("urls", urls).finish())
    expect reply.status() == 200 and reply.body == `{"marked":2,"skipped":2}`
    expect state_of(ann, "/a") == "saved" and listed(ann, only_urgent: true) == ["/c"]
    expect look_up(ann, "/nowhere").status() == 404
    expect mark(root, [".org/c"]) == (0, 1)  // which has no site
    expect_handouts(ann, ["/c", "/b"])
  })
}

test "only a coordinator marks addresses, and a bad batch marks none" {
  with_site(["/t/1", "/t/2"], (root, ann) => {
    cy = with_role(root, "cy", "coordinator")
    expect ann.post("/urgent", urls_body(["/t/2"])).status() == 403
    for size in [0, 1_001] {
      urls = List.filled(size, at("/t/2"))
      expect cy.post("/urgent", json.object().put("urls", urls).finish()).status() == 400
    }

    refused = cy.post("/urgent", `{"urls":["http://old.example/t/2","nonsense"]}`)
    expect refused.status() == 400 and refused.text_at("field") == "urls[1]"
    expect listed(ann, only_urgent: true).is_empty() and next_task(ann).path == "/t/1"
    expect mark(cy, ["/t/2"]) == (1, 0)
  })
}

test "a mark lasts until its address is finished, and passes to neither its links nor a retry" {
  (status, state) = each((200, "saved"), (301, "redirected"), (404, "missed"))
  with_site(["/p"], (root, ann) => {
    expect report_error(ann, "/p", 503) == ("resting", 1)
    expect mark(root, ["/p"]) == (1, 0)
    expect_rest(ann, "/p", 1m)
    expect report_error(ann, "/p", 503) == ("resting", 2)
    power_loss()
    start([])
    expect_rest(ann, "/p", 5m)

    task = next_task(ann)
    expect send_links(ann, task, ["/q"]).int_at("queued") == 1
    expect listed(ann, only_urgent: true) == ["/p"]
    report = Report { status, fingerprint: "f", links: ["/r"] }
    expect send_report(ann, task, report).text_at("state") == state
    expect mark(root, ["/p"]) == (0, 1) and listed(ann, only_urgent: true).is_empty()
    expect root.post("/retries", urls_body(["/p"])).int_at("retried") == 1
    expect not is_urgent(ann, "/p")
  })
}
