// When a 3xx counts as redirected, and when as missed.
import json
import server/scenarios
import ./helpers {
  Report, ask, at, exclude, let_jobs_run, listed, look_up, next_task, save, send_links, send_report,
  state_of, task_for, urls_body, with_site,
}

with scenarios

// Each kind of link that /p may redirect to, with its normalized text unless it's ignored, and
// whether it's another address that we keep.
data Target { link: Str, text: Str?, is_kept: Bool }

const targets: [Target] = [
  Target { link: "ftp://old.example/p", text: none, is_kept: false },
  Target { link: "/%70#top", text: "http://old.example/p", is_kept: false },
  Target { link: "//Bold.example", text: "http://bold.example/", is_kept: false },
  Target { link: "new", text: "http://old.example/new", is_kept: true },
  Target { link: "/gone", text: "http://old.example/gone", is_kept: true },
  Target { link: "//www.other.example/", text: "http://www.other.example/", is_kept: true },
  Target { link: "//other.example/cart", text: "http://other.example/cart", is_kept: true },
]

test "a redirect is followed, but an error page's links aren't" {
  with_site(["/a"], (_, ann) => {
    moved = send_report(ann, next_task(ann), Report { status: 301, links: ["/b"] })
    expect moved.text_at("state") == "redirected"
    gone = send_report(ann, next_task(ann), Report { status: 404, links: ["/c"] })
    expect gone.text_at("state") == "missed" and gone.int_at("links.ignored") == 1
    expect state_of(ann, "/b") == "missed" and look_up(ann, "/c").status() == 404
  })
}

test "a page that redirects to itself with a session is missed" {
  with_site(["/a"], (_, ann) => {
    _ = send_report(ann, next_task(ann), Report { status: 302, links: ["/a;jsessionid=1A"] })
    expect listed(ann, "state=missed") == ["/a"]
  })
}

test "a redirect leaves either its target waiting or its page missed" {
  status = each(301, 307)
  target = each("/a?y=2&x=1", "?x=1&y=2&PHPSESSID=9", "/%61?x=1&y=2", "#top", "/a?x=1", "/a/")
  with_site(["/a?x=1&y=2"], (_, ann) => {
    links: List<Text> = [target, "mailto:ann@old.example"]
    _ = send_report(ann, next_task(ann), Report { status, links })
    site = ann.get("/sites/old.example")
    expect site.int_at("addresses.waiting") + site.int_at("addresses.missed") == 1
  })
}

test "a redirect to a host with no site is missed, until that's added and the page is retried" {
  with_site(["/"], (root, ann) => {
    moved = Report { status: 301, links: ["mailto:x@old.example", "HTTP://B.example"] }
    expect send_report(ann, next_task(ann), moved).body
      == `{"state":"missed","links":{"queued":0,"known":0,"excluded":0,"deferred":0,"offsite":1,"ignored":1}}`
    expect look_up(ann, "/").text_at("last_fetch.redirect_to") == "http://b.example/"

    expect root.post("/sites", `{"domain":"b.example"}`).status() == 201
    expect root.post("/retries", urls_body(["/"])).int_at("retried") == 1
    expect send_report(ann, next_task(ann), moved).text_at("state") == "redirected"
    expect ask(ann).text_at("claim.url") == "http://b.example/"
  })
}

test "a redirect's target may be excluded, but it has to have one" {
  with_site(["/p", "/q", "/r"], (root, ann) => {
    _ = exclude(root, "/cart*")
    let_jobs_run()
    to_cart = send_report(ann, next_task(ann), Report { status: 302, links: ["/cart"] })
    to_nowhere = send_report(ann, next_task(ann), Report { status: 301, links: [] })
    expect to_cart.text_at("state") == "redirected" and to_nowhere.text_at("state") == "missed"
    expect save(ann, next_task(ann), "f", ["/s"]).text_at("state") == "saved"

    expect look_up(ann, "/p").text_at("last_fetch.redirect_to") == at("/cart")
    for path in ["/q", "/r"] {
      expect look_up(ann, path).json_at("last_fetch.redirect_to") == "null"
    }
  })
}

test "a page is redirected just if some link is another address that we keep, and says where to" {
  given = [each(targets), each(targets)]
  with_site(["/gone", "/p"], (root, ann) => {
    _ = root.post(
      "/sites",
      `{"domain":"other.example","scope":[{"action":"exclude","path":"/cart"}]}`,
    )
    _ = send_report(ann, next_task(ann), Report { status: 404 })
    links: List<Text> = given.map(target => copy target.link)
    _ = send_report(ann, next_task(ann), Report { status: 308, links })

    page = look_up(ann, "/p")
    expect page.text_at("state")
      == if given.any(target => target.is_kept) { "redirected" } else { "missed" }
    expect page.json_at("last_fetch.redirect_to") == json.encode(given[0].text else given[1].text)
  })
}

test "only a redirect's own report can give it a target" {
  status = each(301, 404)
  with_site(["/p"], (_, ann) => {
    task = next_task(ann)
    expect send_links(ann, task, ["/early"]).int_at("queued") == 1
    links: List<Text> = if status == 404 { ["/early"] } else { [] }
    expect send_report(ann, task, Report { status, links }).text_at("state") == "missed"
    expect look_up(ann, "/p").json_at("last_fetch.redirect_to") == "null"
  })
}

test "two pages that redirect to each other are both redirected, though neither is saved" {
  with_site(["/a"], (_, ann) => {
    for (page, target) in [("/a", "/b"), ("/b", "/a")] {
      _ = send_report(ann, task_for(ann, page), Report { status: 302, links: [target] })
    }

    expect listed(ann, "state=redirected") == ["/a", "/b"]
    site = ann.get("/sites/old.example")
    expect site.int_at("addresses.missed") == 0 and site.int_at("ever_saved") == 0
  })
}
