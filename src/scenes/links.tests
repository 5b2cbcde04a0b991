// Adding starting addresses and links, however they're spelled.
import json
import tasks
import server/scenarios
import ../main { with_server }
import ./helpers {
  Report, at, expect_handouts, listed, log_in, look_up, next_task, save, send_report, state_of,
  task_for, urls_body, visit, with_role, with_site,
}

with scenarios

test "starting addresses are queued once, if they're in scope" {
  with_server(() => {
    root = log_in("root")
    _ = root.post(
      "/sites",
      `{"domain":"old.example","scope":[{"action":"exclude","path":"/cart"}]}`,
    )
    added = root.post("/seeds", urls_body(["/a", "/b/../a#top", "/cart"]))
    expect added.body == `{"queued":1,"known":1,"excluded":1}`
    expect root.post("/seeds", urls_body([":80/%61"])).int_at("known") == 1

    ann = with_role(root, "ann", "volunteer")
    expect state_of(ann, "/./a") == "waiting" and state_of(ann, "/cart") == "excluded"
    expect ann.post("/seeds", urls_body(["/c"])).status() == 403
  })
}

test "one bad starting address refuses the batch" {
  with_server(() => {
    root = log_in("root")
    _ = root.post("/sites", `{"domain":"old.example"}`)
    for bad in [".org/", ":x/"] {
      refused = root.post("/seeds", urls_body(["/a", bad]))
      expect refused.status() == 400 and refused.text_at("field") == "urls[1]"
    }

    expect look_up(root, "/a").status() == 404
  })
}

test "a report records the page, and queues its new links" {
  with_site(["/dir/a"], (_, ann) => {
    links: List<Text> = [
      "b", "/dir/./b#x", "a", "http://elsewhere.example/", "mailto:x@old.example",
    ]
    expect save(ann, next_task(ann), "f1", links).json_at("links")
      == `{"queued":1,"known":2,"excluded":0,"deferred":0,"offsite":1,"ignored":1}`

    page = look_up(ann, "/dir/a")
    expect page.text_at("state") == "saved" and page.text_at("last_fetch.volunteer") == "ann"
    expect page.text_at("last_fetch.fingerprint") == "f1"
    expect next_task(ann).path == "/dir/b"
  })
}

test "a forum's route stays at the start of its query" {
  with_site(["/"], (_, ann) => {
    routed = "/index.php?threads/tea.12/&order=new&page=2"
    links: List<Text> = ["/index.php?utm_source=x&threads/tea.12/&page=2&order=new", routed]
    reply = visit(ann, "/", links)
    expect reply.int_at("links.queued") == 1 and reply.int_at("links.known") == 1
    _ = visit(ann, routed, ["/s?print&a=1", "/s?to=/x&a=1"])
    expect_handouts(ann, ["/s?a=1&print", "/s?a=1&to=/x"])
  })
}

test "a host may be written with escapes or invisible characters" {
  (escaped, plain) = ("http://m%C3%BCnchen.example/x", "http://xn--mnchen-3ya.example/x")
  with_site(["/a", "/b"], (root, ann) => {
    _ = root.post("/sites", `{"domain":"münchen.example"}`)
    (first, second) = (next_task(ann), next_task(ann))
    links: List<Text> = [escaped, "http://old.exam\u{ad}ple/x", "http://old.example\u{200b}/y"]
    expect save(ann, first, "f", links).int_at("links.queued") == 3
    expect listed(ann, "state=waiting") == ["/x", "/y"] and next_task(ann).path == plain

    moved = Report { status: 301, links: [escaped] }
    expect send_report(ann, second, moved).text_at("state") == "redirected"
    batch = json.object().put("urls", [escaped]).finish()
    expect root.post("/seeds", batch).int_at("known") == 1
    expect root.post("/urgent", batch).int_at("marked") == 1
    expect ann.get("/address?url={escaped.percent_encode()}").text_at("url") == plain

    added = root.post("/sites", json.object().put("domain", "z.example\u{200b}").finish())
    expect added.text_at("domain") == "z.example"
    expect root.post("/sites", `{"domain":"%7A.example"}`).status() == 409
  })
}

test "a link is ignored if its host isn't a name once its escapes are decoded" {
  hosts = ["a%2Fb.example", "%FF.example", "%2561.example", "%31%32%37.0.0.1"]
  links = hosts.map(written => "http://{written}/")
  with_site(["/"], (root, ann) => {
    _ = root.post("/sites", `{"domain":"a.example"}`)
    expect visit(ann, "/", links).int_at("links.ignored") == 4
    for written in hosts {
      expect root.post("/sites", json.object().put("domain", written).finish()).status() == 400
    }
  })
}

test "control characters are stripped from the ends of a link, and of a coordinator's address" {
  with_site(["/start"], (root, ann) => {
    links: List<Text> = ["\u{8}http://old.example/x", "/y\u{8}", "\u{0}/z\u{1f}", "/a\u{8}b"]
    _ = visit(ann, "/start", links)
    expect listed(ann, "state=waiting") == ["/a%08b", "/x", "/y", "/z"]

    batch = json.object().put("urls", ["\u{1}{at("/y")}\u{8}"]).finish()
    expect root.post("/seeds", batch).int_at("known") == 1
  })
}

test "half a surrogate pair or too many links refuse a whole report, and &amp; isn't decoded" {
  // This is written out, since no Text can hold half a pair.
  broken = `{"status":200,"fingerprint":"f","links":["/x","/caf\udce9"]}`
  crowded = Report { status: 200, fingerprint: "f", links: List.filled_by(2_001, i => "/x/{i}") }
  with_site(["/p"], (_, ann) => {
    task = task_for(ann, "/p")
    for body in [copy broken, json.encode(crowded)] {
      expect ann.post("/claims/{task.id}/report", body).status() == 400
      expect state_of(ann, "/p") == "claimed" and listed(ann) == ["/p"]
    }

    expect save(ann, task, "f", ["/v?f=2&amp;t=5"]).status() == 200
    expect listed(ann, "state=waiting") == ["/v?amp;t=5&f=2"]
  })
}

test "a link that two volunteers report at once is queued once" {
  with_site(["/a", "/b"], (root, ann) => {
    work = [(ann, next_task(ann), "/c#1"), (root, next_task(root), "./%63")]
    replies = simulate(only: [], () => {
      tasks.map_index(2, i => save(work[i].0, work[i].1, "f{i}", [work[i].2]))
    })

    expect replies.sum(reply => reply.int_at("links.queued")) == 1
  })
}
