// What the scenes in this folder and in main.tests share. A helper that only one file needs is in
// that file.
import json { Json }
import server/scenarios { Reply, TestClient, anonymous, as_user, move_clock, wait }
import ../main { with_server }

// ## Members

pub fn sign_up(name: Str) -> TestClient {
  as_user(name).with_login(anonymous().post("/join", "name={name}&password={name}+password", :form))
}

pub fn log_in(name: Str) -> TestClient {
  as_user(name)
    .with_login(anonymous().post("/login", "name={name}&password={name}+password", :form))
}

pub fn give_role(by: TestClient, name: Str, role: Str) -> Reply {
  by.put("/members/{name}/role", json.object().put("role", role).finish())
}

pub fn with_role(root: TestClient, name: Str, role: Str) -> TestClient {
  member = sign_up(name)
  expect give_role(root, name, role).status() == 200
  member
}

// ## The site old.example

// Most tests use the site old.example, and name its addresses by their paths.
pub fn at(path: Str) -> Text { "http://old.example{path}" }

pub fn urls_body(paths: [Str]) -> Text {
  json.object().put("urls", paths.map(path => at(path))).finish()
}

// Starts the server with old.example, which has these starting addresses and the default settings.
// The scene is given an admin and a volunteer.
pub fn with_site(paths: [Str], scene: fn(TestClient, TestClient)) {
  with_server(() => {
    root = log_in("root")
    expect root.post("/sites", `{"domain":"old.example"}`).status() == 201
    expect root.post("/seeds", urls_body(paths)).status() == 200
    scene(root, with_role(root, "ann", "volunteer"))
  })
}

pub fn change_settings(by: TestClient, body: Str) -> Reply {
  by.patch("/sites/old.example/settings", body)
}

pub fn exclude(by: TestClient, path: Str) -> Reply {
  rule = json.object().put("action", "exclude").put("path", path).finish()
  by.put("/sites/old.example/scope", `{"scope":[` + rule + "]}")
}

// Sets `max_depth`, and waits for it to be applied.
pub fn limit_depth(root: TestClient, limit: Int?) {
  expect change_settings(root, `{"max_depth":` + json.encode(limit) + "}").status() == 200
  let_jobs_run()
  site = root.get("/sites/old.example")
  expect site.json_at("applying_scope") == "false"
  expect site.json_at("settings.max_depth") == json.encode(limit)
}

// ## Claiming and reporting

pub fn ask(volunteer: TestClient) -> Reply { volunteer.post("/claims", "") }

pub data Task { id: Text, path: Text }

// Waits for as long as the server says, and then has to get an address.
pub fn next_task(volunteer: TestClient) -> Task {
  var reply = ask(volunteer)
  if reply.status() == 200 {
    wait(1ms * reply.int_at("wait_ms"))
    reply = ask(volunteer)
  }

  Task { id: reply.text_at("claim.id"), path: reply.text_at("claim.url").trim_prefix(at("")) }
}

// The next task, which has to be for `path`.
pub fn task_for(volunteer: TestClient, path: Str) -> Task {
  task = next_task(volunteer)
  expect task.path == path
  task
}

// The body of a report, which leaves out each field that's none.
pub data Report is Json {
  status: Int,
  fingerprint: Text? = none,
  links: List<Text>? = none,
  response_ms: Int? = none,
  retry_after_seconds: Int? = none,
}

pub fn send_report(volunteer: TestClient, task: Task, report: Report) -> Reply {
  volunteer.post("/claims/{task.id}/report", json.encode(report))
}

// Sends links ahead of the report.
pub fn send_links(volunteer: TestClient, task: Task, links: [Text]) -> Reply {
  volunteer.post("/claims/{task.id}/links", json.object().put("links", links).finish())
}

// Reports a 200.
pub fn save(volunteer: TestClient, task: Task, fingerprint: Str, links: [Text] = []) -> Reply {
  send_report(volunteer, task, Report { status: 200, fingerprint, links: copy links })
}

// Claims `path`, which has to be next, and saves it. Unless a fingerprint is given, the page has
// one of its own.
pub fn visit(
  volunteer: TestClient,
  path: Str,
  links: [Text] = [],
  fingerprint: Str? = none,
) -> Reply {
  reply = save(volunteer, task_for(volunteer, path), fingerprint else path, links)
  expect reply.status() == 200
  reply
}

// Claims `path`, which has to be next, and reports an error. Returns the address's state and its
// failures.
pub fn report_error(volunteer: TestClient, path: Str, status: Int) -> (Text, Int) {
  reply = send_report(volunteer, task_for(volunteer, path), Report { status })
  (reply.text_at("state"), look_up(volunteer, path).int_at("failures"))
}

// Saves these addresses as they're handed out, and expects no others.
pub fn expect_handouts(volunteer: TestClient, paths: [Str]) {
  for path in paths { _ = visit(volunteer, path) }
  expect ask(volunteer).body == `{"claim":null,"wait_ms":5000}`
}

// ## Looking things up

pub fn look_up(client: TestClient, path: Str) -> Reply {
  client.get("/address?url={at(path).percent_encode()}")
}

pub fn state_of(client: TestClient, path: Str) -> Text { look_up(client, path).text_at("state") }

// An address's depth, and the path of the page that it was found on, which is "" for a null.
pub fn trail_of(client: TestClient, path: Str) -> (Int, Text) {
  page = look_up(client, path)
  is_seed = page.json_at("found_on") == "null"
  (page.int_at("depth"), if is_seed { "" } else { page.text_at("found_on").trim_prefix(at("")) })
}

data Listed is Json { url: Text, urgent: Bool }

// Reads every page of the site's list of addresses, two at a time, and returns their paths, sorted.
// `query` filters them on the server, and `only_urgent` by what the list shows.
pub fn listed(client: TestClient, query: Str = "", only_urgent: Bool = false) -> List<Text> {
  var paths = List<Text>(), from = ""
  loop {
    page = client.get("/sites/old.example/addresses?limit=2&from={from}&{query}")
    for item in json.decode<List<Listed>>(page.json_at("items")) {
      if item.urgent or not only_urgent { paths.push(item.url.trim_prefix(at(""))) }
    }

    if page.json_at("next") == "null" { return paths.sorted() }
    from = page.text_at("next")
  }
}

// ## Time

// Waits long enough for the jobs to end the claims and rests that are due, and to apply a new scope
// or limit on depth.
pub fn let_jobs_run() { wait(3s) }

// Lets time pass cheaply, and then lets the jobs run.
pub fn skip(time: Duration) {
  move_clock(time)
  let_jobs_run()
}

// Sits out the rest that `path` has just begun, which has to be this long.
pub fn expect_rest(client: TestClient, path: Str, rest: Duration) {
  skip(rest - 10s)
  expect state_of(client, path) == "resting"
  skip(10s)
  expect state_of(client, path) == "waiting"
}
