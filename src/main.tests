// These tests run the real server on a simulated network, disk and clock.
import json
import server/scenarios { Reply, TestClient, anonymous, as_user, kill, start }

with scenarios

fn with_server(scene: fn()) {
  scenarios.run(main, settings: ["ADMIN_NAME=root", "ADMIN_PASSWORD=root password"], scene)
}

fn sign_up(name: Str) -> TestClient {
  as_user(name).with_login(anonymous().post("/join", "name={name}&password={name}+password", :form))
}

fn log_in(name: Str) -> TestClient {
  as_user(name)
    .with_login(anonymous().post("/login", "name={name}&password={name}+password", :form))
}

fn give_role(by: TestClient, name: Str, role: Str) -> Reply {
  by.put("/members/{name}/role", json.object().put("role", role).finish())
}

test "a coordinator approves newcomers, but can't outrank anyone" {
  with_server(() => {
    (root, cy, ann) = (log_in("root"), sign_up("cy"), sign_up("ann"))
    expect give_role(ann, "ann", "volunteer").status() == 403
    expect give_role(root, "cy", "coordinator").status() == 200
    expect give_role(cy, "ann", "volunteer").status() == 200
    expect cy.get("/members").contains(`{"name":"ann","role":"volunteer"}`)
    expect give_role(cy, "ann", "admin").status() == 403
    expect give_role(cy, "root", "newcomer").status() == 403
    expect give_role(cy, "nobody", "volunteer").status() == 404
    expect ann.get("/members").status() == 403
  })
}

test "a host belongs to just one site, even after a crash" {
  with_server(() => {
    root = log_in("root")
    expect root.post("/sites", `{"domain":"WWW.Old.Example."}`).text_at("domain")
      == "www.old.example"
    kill()
    start([])
    expect root.post("/sites", `{"domain":"www.old.example"}`).status() == 409
    expect root.post("/sites", `{"domain":"a.www.old.example"}`).status() == 409
    expect root.post("/sites", `{"domain":"old.example"}`).status() == 201
    expect root.post("/sites", `{"domain":"192.168.0.1"}`).status() == 400
    expect sign_up("ann").post("/sites", `{"domain":"other.example"}`).status() == 403
  })
}

fn with_role(root: TestClient, name: Str, role: Str) -> TestClient {
  member = sign_up(name)
  expect give_role(root, name, role).status() == 200
  member
}

// Most tests use the site old.example, and name its addresses by their paths.
fn at(path: Str) -> Text { "http://old.example{path}" }

fn urls_body(paths: [Str]) -> Text {
  json.object().put("urls", paths.map(path => at(path))).finish()
}

fn look_up(client: TestClient, path: Str) -> Reply {
  client.get("/address?url={at(path).percent_encode()}")
}

fn state_of(client: TestClient, path: Str) -> Text { look_up(client, path).text_at("state") }

test "starting addresses are queued once, if they're in scope" {
  with_server(() => {
    root = log_in("root")
    _ = root.post(
      "/sites",
      `{"domain":"old.example","scope":[{"action":"exclude","path":"/cart"}]}`,
    )
    added = root.post("/seeds", urls_body(["/a", "/b/../a#top", "/cart"]))
    expect added.body == `{"queued":1,"known":1,"excluded":1}`
    expect root.post("/seeds", urls_body([":80/%61"])).int_at("known") == 1

    ann = with_role(root, "ann", "volunteer")
    expect state_of(ann, "/./a") == "waiting" and state_of(ann, "/cart") == "excluded"
    expect ann.post("/seeds", urls_body(["/c"])).status() == 403
  })
}

test "one bad starting address refuses the batch" {
  with_server(() => {
    root = log_in("root")
    _ = root.post("/sites", `{"domain":"old.example"}`)
    for bad in [".org/", ":x/"] {
      refused = root.post("/seeds", urls_body(["/a", bad]))
      expect refused.status() == 400 and refused.text_at("field") == "urls[1]"
    }

    expect look_up(root, "/a").status() == 404
  })
}
