// Changing a site's scope, and following another site's.
import server/scenarios { kill, set_disk_fault, start }
import ../main { with_server }
import ./helpers {
  ask, exclude, let_jobs_run, listed, log_in, look_up, next_task, save, skip, state_of, urls_body,
  with_site,
}

with scenarios

test "a new scope applies to what's queued, and to a claim that expires" {
  with_site(["/shop/a", "/shop/b", "/news"], (root, ann) => {
    _ = next_task(ann)
    expect exclude(ann, "/shop/*").status() == 403
    expect exclude(root, "/shop/*").status() == 202
    skip(10m)
    expect listed(ann, "state=excluded") == ["/shop/a", "/shop/b"]

    _ = exclude(root, "/news")
    let_jobs_run()
    expect listed(ann, "state=waiting") == ["/shop/a", "/shop/b"]
    expect listed(ann, "state=excluded") == ["/news"]
  })
}

test "a parked address that leaves the scope and returns is still parked, until it's released" {
  with_site(["/day/1"], (root, ann) => {
    shape = look_up(ann, "/day/1").text_at("shape")
    _ = root.post("/shapes/{shape}/park", "")
    for (path, expected) in [("/day/*", "excluded"), ("/cart", "parked")] {
      _ = exclude(root, path)
      let_jobs_run()
      expect state_of(ann, "/day/1") == expected and ask(ann).status() == 200
    }

    _ = root.post("/shapes/{shape}/release", "")
    expect next_task(ann).path == "/day/1"
  })
}

test "a link to another site follows that site's scope and pace" {
  with_site(["/a"], (root, ann) => {
    _ = root.post("/sites", `{"domain":"other.example","scope":[{"action":"exclude","path":"/b"}]}`)
    links: List<Text> = ["/b", "//other.example/b", "//www.other.example/c"]
    expect save(ann, next_task(ann), "f", links).json_at("links")
      == `{"queued":2,"known":0,"excluded":1,"deferred":0,"offsite":0,"ignored":0}`
    expect ask(ann).text_at("claim.url") == "http://www.other.example/c"
    expect ask(ann).status() == 200
    expect next_task(ann).path == "/b"
  })
}

test "a new scope reaches every address through a crash, before any is handed out" {
  paths = List.filled_by(1_000, i => "/shop/{i}")
  with_site(paths.map(path => path[..]), (root, ann) => {
    _ = root.post("/seeds", urls_body(["/shop/9999", "/news"]))
    set_disk_fault(:slow(1s))
    _ = exclude(root, "/shop/*")
    expect ask(ann).status() == 200
    expect ann.get("/sites/old.example").json_at("applying_scope") == "true"
    kill()
    set_disk_fault(:ok)
    start([])
    let_jobs_run()
    expect ann.get("/sites/old.example").int_at("addresses.excluded") == 1_001
    expect next_task(ann).path == "/news"
  })
}

test "a scope's pattern sees the sorted query" {
  sorted = "/w?action=edit&title=Tea"
  with_server(() => {
    root = log_in("root")
    _ = root.post(
      "/sites",
      `{"domain":"old.example","scope":[{"action":"exclude","path":"/w?title=*&action=edit"}]}`,
    )
    _ = root.post("/seeds", urls_body(["/w?title=Tea&action=edit"]))
    expect listed(root, "state=waiting") == [sorted]

    _ = exclude(root, "/w?action=edit&title=*")
    let_jobs_run()
    expect listed(root, "state=excluded") == [sorted]
  })
}
