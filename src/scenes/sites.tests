// Adding sites, and what they report of a rescue.
import json
import server/scenarios { Reply, TestClient, kill, start }
import ../main { with_server }
import ./helpers {
  Report, ask, listed, log_in, look_up, next_task, save, send_report, sign_up, with_site,
}

with scenarios

// Calls every route that takes a domain.
fn call_site_routes(root: TestClient, domain: Str) -> List<Reply> {
  site = "/sites/{domain.percent_encode()}"
  [
    root.get(site),
    root.patch("{site}/settings", `{"paused":true}`),
    root.put("{site}/scope", `{"scope":[]}`),
    root.get("{site}/addresses"),
    root.get("{site}/shapes"),
  ]
}

fn domains_in(page: Reply) -> List<Text> {
  List.filled_by(page.int_at("items.size"), i => page.text_at("items.{i}.domain"))
}

test "a host belongs to just one site, even after a crash" {
  with_server(() => {
    root = log_in("root")
    expect root.post("/sites", `{"domain":"WWW.Old.Example."}`).text_at("domain")
      == "www.old.example"
    kill()
    start([])
    expect root.post("/sites", `{"domain":"www.old.example"}`).status() == 409
    expect root.post("/sites", `{"domain":"a.www.old.example"}`).status() == 409
    expect root.post("/sites", `{"domain":"old.example"}`).status() == 201
    expect root.post("/sites", `{"domain":"192.168.0.1"}`).status() == 400
    expect sign_up("ann").post("/sites", `{"domain":"other.example"}`).status() == 403
  })
}

test "a parent domain gets only the hosts that had no site, and has a gap of its own" {
  urls: List<Text> = ["http://www.a.example/1", "http://img.a.example/1", "http://a.example/1"]
  with_server(() => {
    root = log_in("root")
    _ = root.post("/sites", `{"domain":"www.a.example","settings":{"gap_ms":60000}}`)
    _ = root.post("/sites", `{"domain":"a.example","settings":{"gap_ms":60000}}`)
    _ = root.post("/seeds", json.object().put("urls", urls).finish())
    expect urls.map(url => root.get("/address?url={url}").text_at("site"))
      == ["www.a.example", "a.example", "a.example"]

    given = List.filled_by(2, _ => ask(root).text_at("claim.url"))
    expect given.sorted() == urls[..2].sorted()
    expect ask(root).body == `{"claim":null,"wait_ms":5000}`
  })
}

test "a site can be reached by the name that it was given" {
  (given, domain) =
    each(("Big.Example", "big.example"), ("Bücher.Example", "xn--bcher-kva.example"))
  with_server(() => {
    root = log_in("root")
    _ = root.post("/sites", json.object().put("domain", given).finish())
    _ = root.post("/seeds", json.object().put("urls", ["http://{domain}/"]).finish())
    replies = call_site_routes(root, given)
    expect replies.map(reply => reply.status()) == [200, 200, 202, 200, 200]
    expect replies[..3].all(reply => reply.text_at("domain") == domain)
    expect replies[3..].all(reply => reply.int_at("items.size") == 1)
    expect root.get("/sites/{domain}").json_at("settings.paused") == "true"

    for other in ["www.{domain}", "not a domain"] {
      expect call_site_routes(root, other).all(reply => reply.status() == 404)
    }
  })
}

test "every route takes just the spellings of a domain that adding a site takes" {
  label = each("A", "Ａ", "Ü", "u\u{308}", "XN--TDA", "a\u{85}\u{200b}\u{202e}", "a ", "%61", "")
  given = label + each(".", "。") + each("example", "EXAMPLE.", "example..")
  with_server(() => {
    root = log_in("root")
    added = root.post("/sites", json.object().put("domain", given).finish())

    // which a spelling that's refused may be close to
    _ = root.post("/sites", `{"domain":"a.example"}`)
    replies = call_site_routes(root, given)
    if added.status() == 201 {
      expect replies.map(reply => reply.status()) == [200, 200, 202, 200, 200]
      expect replies[..3].all(reply => reply.text_at("domain") == added.text_at("domain"))
    } else {
      expect added.status() == 400 and replies.all(reply => reply.status() == 404)
    }
  })
}

test "sites are listed by domain, in pages of 1 to 1,000" {
  with_server(() => {
    root = log_in("root")
    for domain in ["c.example", "a.example", "b.example"] {
      _ = root.post("/sites", json.object().put("domain", domain).finish())
    }

    first = root.get("/sites?limit=2")
    expect domains_in(first) == ["a.example", "b.example"]
    second = root.get("/sites?limit=2&from={first.text_at("next")}")
    expect domains_in(second) == ["c.example"] and second.json_at("next") == "null"
    expect [1_000, 0, 1_001].map(limit => root.get("/sites?limit={limit}").status())
      == [200, 400, 400]
  })
}

test "a site's report counts and lists what's been saved and missed" {
  with_site(["/a", "/b", "/c", "/d", "/e", "/f", "/day/1", "/day/2", "/day/3"], (root, ann) => {
    _ = root.post("/sites", `{"domain":"other.example"}`)
    _ = save(ann, next_task(ann), "f")
    _ = send_report(ann, next_task(ann), Report { status: 301, links: ["/a"] })
    for status in [404, 503] { _ = send_report(ann, next_task(ann), Report { status }) }

    _ = next_task(ann)
    calendar = look_up(ann, "/day/1").text_at("shape")
    _ = root.post("/shapes/{calendar}/park", "")
    _ = root.post("/seeds", `{"urls":["http://other.example/"]}`)

    report = ann.get("/sites/old.example")
    expect report.json_at("addresses")
      == `{"waiting":1,"parked":3,"claimed":1,"resting":1,"saved":1,"redirected":1,"missed":1,"excluded":0,"deferred":0}`
    expect report.int_at("slowdown_ms") == 1_000
    expect ann.get("/sites").int_at("items.1.addresses.waiting") == 1

    days: List<Text> = ["/day/1", "/day/2", "/day/3"]
    expect listed(ann, "state=saved") == ["/a"] and listed(ann, "state=missed") == ["/c"]
    expect listed(ann, "state=waiting") == ["/f"] and listed(ann, "state=parked") == days
    expect listed(ann, "shape={calendar}") == days
    expect listed(ann, "state=parked&shape={calendar}") == days
    expect listed(ann, "state=waiting&shape={calendar}").is_empty()
    expect listed(ann).size == 9
    expect ann.get("/sites/new.example/addresses").status() == 404
  })
}
