// Scenes run the real server on a simulated network, disk and clock. Those here try every route,
// and scenes/ has a file for each subject.
import json
import server/access_test { Customer }
import server/request_search
import server/scenarios
import ./scenes/helpers { give_role, log_in, next_task, save, send_links, sign_up, with_role }

with scenarios

pub fn with_server(scene: fn()) {
  scenarios.run(main, settings: ["ADMIN_NAME=root", "ADMIN_PASSWORD=root password"], scene)
}

// A site in mid-rescue, with a member in each role. The next two tests find the routes by
// themselves.
fn set_up_team(name: Str) -> Customer {
  root = log_in("root")
  lead = with_role(root, "{name}-lead", "coordinator")
  (volunteer, newcomer) = (with_role(lead, name, "volunteer"), sign_up("{name}-new"))
  domain = "{name.lower_ascii()}.example"
  settings = json.object().put("gap_ms", 1).put("trap_repeats", 1)
  _ = lead.post("/sites", json.object().put("domain", domain).object("settings", settings).finish())
  seeds = json.object().put("urls", List.filled_by(4, i => "http://{domain}/day/{i}")).finish()
  _ = lead.post("/seeds", seeds)

  _ = save(volunteer, next_task(volunteer), "f", ["/about"])
  _ = lead.post("/retries", seeds)
  _ = lead.post("/urgent", seeds)
  _ = send_links(volunteer, next_task(volunteer), ["/news"])
  _ = volunteer.get("/address?url=http://{domain}/about")

  _ = with_role(root, "{name}-deputy", "admin")
  dismissed = with_role(lead, "{name}-gone", "volunteer")
  _ = give_role(lead, "{name}-gone", "newcomer")
  Customer {
    people: [lead, volunteer, newcomer],
    refused: [
      (newcomer, "/* except /join /login /logout /healthz"),
      (dismissed, "/* except /join /login /logout /healthz"),
      (volunteer, "POST PUT PATCH /* except /join /login /logout /claims/*"),
      (volunteer, "GET /members"),
    ],
  }
}

test "each route refuses the roles that may not use it" {
  set_time_limit(5m)
  access_test.run(with_server, set_up_team, [:shared("/*")])
}

test "no sequence of requests breaks a rule" (seed: request_search.Seed) {
  set_time_limit(5m)
  request_search.run(with_server, seed, set_up_team)
}
