// Trying an address again, after a failure or because a coordinator asks.
import json
import server/scenarios { power_loss, start }
import ./helpers {
  Report, change_settings, exclude, expect_rest, listed, look_up, next_task, report_error, save,
  send_report, skip, state_of, urls_body, with_role, with_site,
}

with scenarios

test "a failed fetch is tried again after longer and longer rests, and then is missed" {
  with_site(["/a"], (_, ann) => {
    for rest in [1m, 5m, 30m, 3h] {
      expect send_report(ann, next_task(ann), Report { status: 503 }).text_at("state") == "resting"
      skip(rest - 10s)
      expect state_of(ann, "/a") == "resting"
      skip(10s)
    }

    expect send_report(ann, next_task(ann), Report { status: 0 }).text_at("state") == "missed"
    expect look_up(ann, "/a").int_at("failures") == 5
  })
}

test "a page that's forbidden to one volunteer rests, and another saves it" {
  with_site(["/p"], (root, ann) => {
    bob = with_role(root, "bob", "volunteer")
    forbidden = send_report(ann, next_task(ann), Report { status: 403, links: ["/q"] })
    expect forbidden.text_at("state") == "resting" and forbidden.int_at("links.ignored") == 1
    expect look_up(ann, "/p").int_at("failures") == 1 and look_up(ann, "/q").status() == 404
    expect ann.get("/sites/old.example").int_at("slowdown_ms") == 0
    expect_rest(ann, "/p", 1m)
    expect save(bob, next_task(bob), "f").text_at("state") == "saved"
  })
}

test "a second volunteer's 403 makes a page missed, unless a retry came between" {
  with_site(["/p"], (root, ann) => {
    (bob, cat) = (with_role(root, "bob", "volunteer"), with_role(root, "cat", "volunteer"))
    expect report_error(ann, "/p", 403) == ("resting", 1)
    expect_rest(ann, "/p", 1m)
    expect report_error(ann, "/p", 403) == ("resting", 2)
    expect_rest(ann, "/p", 5m)
    expect report_error(bob, "/p", 403) == ("missed", 3)

    expect root.post("/retries", urls_body(["/p"])).int_at("retried") == 1
    expect report_error(cat, "/p", 403) == ("resting", 1)
    expect_rest(cat, "/p", 1m)
  })
}

test "two volunteers' 403s don't make a page missed if another failure came between" {
  with_site(["/p"], (root, ann) => {
    (bob, cat) = (with_role(root, "bob", "volunteer"), with_role(root, "cat", "volunteer"))
    expect report_error(ann, "/p", 403) == ("resting", 1)
    expect_rest(ann, "/p", 1m)
    expect report_error(bob, "/p", 503) == ("resting", 2)
    expect_rest(ann, "/p", 5m)
    expect report_error(cat, "/p", 403) == ("resting", 3)
    expect_rest(ann, "/p", 30m)
    expect report_error(ann, "/p", 404) == ("missed", 3)
  })
}

test "only a coordinator's retry has a finished address fetched again" {
  with_site(["/a", "/b", "/c"], (root, ann) => {
    _ = save(ann, next_task(ann), "f")
    _ = send_report(ann, next_task(ann), Report { status: 404 })
    _ = next_task(ann)
    expect root.post("/seeds", urls_body(["/a", "/b", "/c"])).int_at("known") == 3

    batch = urls_body(["/a", "/b", "/b", "/c", "/unknown"])
    expect ann.post("/retries", batch).status() == 403
    expect root.post("/retries", batch).body == `{"retried":2,"skipped":3}`
    expect listed(ann, "state=waiting") == ["/a", "/b"]

    // A page isn't a repeat of its own earlier copy.
    _ = change_settings(root, `{"trap_repeats":1}`)
    _ = save(ann, next_task(ann), "f")
    expect ann.get("/sites/old.example/shapes?status=parked").int_at("items.size") == 0
  })
}

test "a saved copy stays on record through retries and a crash, until the page is saved again" {
  with_site(["/p", "/q"], (root, ann) => {
    (bob, cat) = (with_role(root, "bob", "volunteer"), with_role(root, "cat", "volunteer"))
    _ = save(ann, next_task(ann), "f1")
    _ = send_report(ann, next_task(ann), Report { status: 404, fingerprint: "f0" })
    anns_copy = json.object()
      .put("volunteer", "ann")
      .put("at", look_up(ann, "/p").text_at("last_fetch.at"))
      .put("status", 200)
      .put("fingerprint", "f1")
      .finish()

    _ = root.post("/retries", urls_body(["/p"]))
    expect report_error(bob, "/p", 410) == ("missed", 0)
    if each(false, true) {
      power_loss()
      start([])
    }

    page = look_up(ann, "/p")
    expect page.text_at("last_fetch.volunteer") == "bob" and page.json_at("last_saved") == anns_copy
    missed = ann.get("/sites/old.example/addresses?state=missed")
    expect missed.json_at("items.0.last_saved") == anns_copy
    expect missed.json_at("items.1.last_saved") == "null"
    site = ann.get("/sites/old.example")
    expect site.int_at("addresses.saved") == 0 and site.int_at("addresses.missed") == 2
    expect site.int_at("ever_saved") == 1

    _ = root.post("/retries", urls_body(["/p"]))
    _ = save(cat, next_task(cat), "f2")
    expect look_up(ann, "/p").text_at("last_saved.volunteer") == "cat"
    expect look_up(ann, "/p").text_at("last_saved.fingerprint") == "f2"
    _ = root.post("/sites", `{"domain":"other.example"}`)
    sites = ann.get("/sites")
    expect sites.int_at("items.0.ever_saved") == 1 and sites.int_at("items.1.ever_saved") == 0
  })
}

test "a retry skips a saved page that's now out of scope" {
  with_site(["/a"], (root, ann) => {
    _ = save(ann, next_task(ann), "f")
    _ = exclude(root, "/a")
    expect root.post("/retries", urls_body(["/a"])).body == `{"retried":0,"skipped":1}`
    expect state_of(ann, "/a") == "saved"
  })
}

test "a retry finds an address however it's spelled" {
  with_site(["/a"], (root, ann) => {
    _ = send_report(ann, next_task(ann), Report { status: 404 })
    expect root.post("/retries", urls_body([":80/%61#top"])).int_at("retried") == 1
    expect next_task(ann).path == "/a"
  })
}
