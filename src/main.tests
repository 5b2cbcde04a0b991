// These tests run the real server on a simulated network, disk and clock.
import server/scenarios { Reply, TestClient, anonymous, as_user, kill, start }

with scenarios

fn with_server(scene: fn()) {
  scenarios.run(main, settings: ["ADMIN_NAME=root", "ADMIN_PASSWORD=root password"], scene)
}

fn sign_up(name: Str) -> TestClient {
  as_user(name).with_login(anonymous().post("/join", "name={name}&password={name}+password", :form))
}

fn log_in(name: Str) -> TestClient {
  as_user(name)
    .with_login(anonymous().post("/login", "name={name}&password={name}+password", :form))
}

test "a host belongs to just one site, even after a crash" {
  with_server(() => {
    root = log_in("root")
    expect root.post("/sites", `{"domain":"WWW.Old.Example."}`).text_at("domain")
      == "www.old.example"
    kill()
    start([])
    expect root.post("/sites", `{"domain":"www.old.example"}`).status() == 409
    expect root.post("/sites", `{"domain":"a.www.old.example"}`).status() == 409
    expect root.post("/sites", `{"domain":"old.example"}`).status() == 201
    expect root.post("/sites", `{"domain":"192.168.0.1"}`).status() == 400
    expect sign_up("ann").post("/sites", `{"domain":"other.example"}`).status() == 403
  })
}
