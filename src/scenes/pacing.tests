// A site's gap, its slowdown and its holds.
import tasks
import server/scenarios { move_clock, power_loss, start, wait }
import ../main { with_server }
import ./helpers {
  Report, ask, at, change_settings, log_in, next_task, save, send_report, skip, urls_body,
  with_role, with_site,
}

with scenarios

test "of several volunteers who ask at once, one gets an address in each gap" {
  with_site(["/a", "/b", "/c"], (root, ann) => {
    volunteers = [ann, with_role(root, "bo", "volunteer"), root]
    for path in ["/a", "/b"] {
      replies = simulate(only: [], () => tasks.map_index(3, i => ask(volunteers[i])))
      given = replies.filter(reply => reply.status() == 201)
      expect given.map(reply => reply.text_at("claim.url")) == [at(path)]
      wait(1s)
    }
  })
}

test "the gap covers a site's subdomains and schemes, but not other sites" {
  with_site(["/a"], (root, ann) => {
    _ = root.post("/sites", `{"domain":"other.example"}`)
    _ = root.post("/seeds", `{"urls":["https://www.old.example/","http://other.example/"]}`)
    expect ask(ann).text_at("claim.url") == at("/a")
    expect ask(ann).text_at("claim.url") == "http://other.example/"
    wait(900ms)
    expect 0 < ask(ann).int_at("wait_ms") <= 100
    wait(100ms)
    expect ask(ann).text_at("claim.url") == "https://www.old.example/"
    wait(1s)
    expect ask(ann).body == `{"claim":null,"wait_ms":5000}`
  })
}

test "the gap outlasts a power failure and a clock that's set back" {
  with_server(() => {
    root = log_in("root")
    _ = root.post("/sites", `{"domain":"old.example","settings":{"gap_ms":60000}}`)
    _ = root.post("/seeds", urls_body(["/a", "/b"]))
    expect ask(root).status() == 201
    power_loss()
    start([])
    expect ask(root).status() == 200
    move_clock(-1h)
    expect ask(root).status() == 200
  })
}

test "a new gap applies from the last handout, and a paused site still takes reports" {
  with_site(["/a", "/b"], (root, ann) => {
    task = next_task(ann)
    expect change_settings(ann, `{"gap_ms":1}`).status() == 403
    expect change_settings(root, `{"gap_ms":0}`).status() == 400
    expect change_settings(root, `{"gap_ms":4000}`).status() == 200
    expect 3_900 < ask(ann).int_at("wait_ms") <= 4_000

    expect change_settings(root, `{"paused":true}`).int_at("settings.gap_ms") == 4_000
    wait(5s)
    expect ask(ann).status() == 200 and save(ann, task, "f").status() == 200
    _ = change_settings(root, `{"paused":false}`)
    expect ask(ann).status() == 201
  })
}

test "a site that shows strain is slowed down, and recovers" {
  strain = each(
    Report { status: 429 },
    Report { status: 500 },
    Report { status: 0 },
    Report { status: 200, fingerprint: "f", response_ms: 10_000 },
  )
  with_site(["/a", "/b", "/c", "/d"], (root, ann) => {
    _ = send_report(ann, next_task(ann), strain)
    expect 1_900 < ask(root).int_at("wait_ms") <= 2_000
    _ = send_report(ann, next_task(ann), strain)
    expect 2_900 < ask(root).int_at("wait_ms") <= 3_000
    _ = send_report(ann, next_task(ann), Report { status: 404, response_ms: 9_999 })
    expect 2_400 < ask(root).int_at("wait_ms") <= 2_500
  })
}

test "a Retry-After holds the whole site, for up to an hour" {
  (asked, held) = each((90, 90s), (Int.max_value(), 1h))
  with_site(["/a", "/b", "/c"], (root, ann) => {
    (first, second) = (next_task(ann), next_task(root))
    _ = send_report(ann, first, Report { status: 429, retry_after_seconds: asked })
    _ = save(root, second, "f")
    skip(held - 5s)
    expect ask(root).status() == 200
    wait(3s)
    expect ask(root).status() == 201
  })
}

test "a Retry-After is strain even with a healthy status" {
  with_site(["/a", "/b"], (root, ann) => {
    _ = send_report(ann, next_task(ann), Report { status: 301, retry_after_seconds: 4 })
    expect 3_900 < ask(root).int_at("wait_ms") <= 4_000
    expect root.get("/sites/old.example").int_at("slowdown_ms") == 1_000
  })
}
