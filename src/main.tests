// These tests run the real server on a simulated network, disk and clock.
import json
import server/scenarios { Reply, TestClient, anonymous, as_user, kill, start }

with scenarios

fn with_server(scene: fn()) {
  scenarios.run(main, settings: ["ADMIN_NAME=root", "ADMIN_PASSWORD=root password"], scene)
}

fn sign_up(name: Str) -> TestClient {
  as_user(name).with_login(anonymous().post("/join", "name={name}&password={name}+password", :form))
}

fn log_in(name: Str) -> TestClient {
  as_user(name)
    .with_login(anonymous().post("/login", "name={name}&password={name}+password", :form))
}

fn give_role(by: TestClient, name: Str, role: Str) -> Reply {
  by.put("/members/{name}/role", json.object().put("role", role).finish())
}

test "a coordinator approves newcomers, but can't outrank anyone" {
  with_server(() => {
    (root, cy, ann) = (log_in("root"), sign_up("cy"), sign_up("ann"))
    expect give_role(ann, "ann", "volunteer").status() == 403
    expect give_role(root, "cy", "coordinator").status() == 200
    expect give_role(cy, "ann", "volunteer").status() == 200
    expect cy.get("/members").contains(`{"name":"ann","role":"volunteer"}`)
    expect give_role(cy, "ann", "admin").status() == 403
    expect give_role(cy, "root", "newcomer").status() == 403
    expect give_role(cy, "nobody", "volunteer").status() == 404
    expect ann.get("/members").status() == 403
  })
}

test "a host belongs to just one site, even after a crash" {
  with_server(() => {
    root = log_in("root")
    expect root.post("/sites", `{"domain":"WWW.Old.Example."}`).text_at("domain")
      == "www.old.example"
    kill()
    start([])
    expect root.post("/sites", `{"domain":"www.old.example"}`).status() == 409
    expect root.post("/sites", `{"domain":"a.www.old.example"}`).status() == 409
    expect root.post("/sites", `{"domain":"old.example"}`).status() == 201
    expect root.post("/sites", `{"domain":"192.168.0.1"}`).status() == 400
    expect sign_up("ann").post("/sites", `{"domain":"other.example"}`).status() == 403
  })
}
