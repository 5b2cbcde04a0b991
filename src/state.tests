// The routes never break `State.rules`, so these tests break each rule on purpose.

const domain = "old.example"
const start = Moment.from_seconds(1_800_000_000)

fn at(path: Str) -> Text { "http://old.example{path}" }

fn found_at(path: Str) -> Found { Found(address.normalize(at(path)) else panic("it's valid")) }

// At `start`, Ann was handed /held. /done was missed, /tired rests for a minute, /a and /b wait,
// /day/1 is parked, and /cart is out of scope.
fn sample() -> State {
  var state = State {}, tx = saved_state.fake_tx("ann", start)
  expect state.add_site(
    domain,
    Settings {},
    [scope.Rule { action: :exclude, path: "/cart" }],
    start,
  )
  paths: [Str] = ["/held", "/done", "/tired", "/a", "/b", "/day/1", "/cart"]
  _ = state.add_addresses(paths.map(path => found_at(path)), found_on: none)
  expect state.hand_out(edit tx) is not none
  set_stage(edit state, "/done", :missed)
  set_stage(edit state, "/tired", :resting(start + 1m))
  set_watch(edit state, "/a", Watch { status: :watched, repeats: 9 })
  set_watch(edit state, "/b", Watch { status: :released, repeats: 9 })
  set_watch(edit state, "/day/1", Watch { status: :parked, repeats: 9, parked_for: :repeats })
  state
}

fn set_stage(edit state: State, path: Str, take stage: Stage) {
  state.put_entry(at(path), Entry { ..state.stored_entry(at(path)), stage })
}

// Hands an address out with no checks.
fn force_handout(edit state: State, path: Str, now: Moment) {
  set_stage(edit state, path, :claimed(Claim { id: path, volunteer: "ann", expires_at: now + 10m }))
  _ = state.sites.update(domain, site => site.pace.last_handout = Handout {
    url: at(path),
    at: now,
  })
}

// Returns the name of the rule that an edit of the sample breaks, or "" if it breaks none.
fn broken_by(
  make_edit: fn(edit State),
  user: Str = "ann",
  role: Role = :volunteer,
  now: Moment = start + 1s,
) -> Text {
  broken_from(sample(), make_edit, user, role, now)
}

fn broken_from(
  before: State,
  make_edit: fn(edit State),
  user: Str = "ann",
  role: Role = :volunteer,
  now: Moment = start + 1s,
) -> Text {
  var after = copy before, tx = saved_state.fake_tx(user, now, role.rank)
  make_edit(edit after)
  saved_state.run_rules(before, after, edit tx)
  if tx.broken_rule is some(broken) { "{broken}" } else { "" }
}

test "an address is never removed, and the counts follow the rows" {
  expect broken_by(state => state.entries.remove(at("/cart"))).contains("never removed")
  expect broken_by(state => {
    _ = state.entries.update(at("/a"), entry => entry.stage = :excluded)
  }).contains("counts its waiting")

  expect broken_by(state => {
    _ = state.sites.update(domain, site => site.ready_shapes = 0)
  }).contains("counts its ready")
}

test "an address always has a line of its own site to join" {
  id = found_at("/held").shape_id
  expect broken_by(state => state.shapes.remove(id), role: each(Role.all))
    .contains("a shape or a scope")
  expect broken_by(state => state.scopes.remove(domain), role: :admin)
    .contains("a shape or a scope")
  expect broken_by(state => {
    _ = state.shapes.update(id, moved => moved.site = "other.example")
  }, role: :admin).contains("a shape or a scope")

  expect broken_by(state => {
    state.put_entry("https://old.example/cart", Entry {
      site: domain,
      shape: "unknown",
      stage: :excluded,
    })
  }, role: :admin).contains("belongs to its site")
}

test "an address can't be stored again under another spelling" {
  url = each(
    "http://OLD.example/a",
    "http://old.example:80/a",
    "http://old.example/%61",
    "http://old.example/a#top",
  )
  expect broken_by(state => state.put_entry(url, state.stored_entry(at("/a"))), role: :admin)
    .contains("normalized")
}

test "a host belongs to the nearest site that it's under, by whole labels" {
  var state = State {}
  for each_domain in ["www.old.example", "old.example"] {
    expect state.add_site(each_domain, Settings {}, [], start)
  }

  expect state.site_of(each("www.old.example", "a.b.www.old.example")) == "www.old.example"
  expect state.site_of(each("old.example", "awww.old.example")) == "old.example"
  expect state.site_of(each("", "example", "bold.example", "old.example.org")) is none
}

test "an address can't be stored under another site, where it would have a second gap" {
  var before = sample()
  expect before.add_site("other.example", Settings {}, [], start)
  url = each("http://other.example/a", "http://bold.example/a")
  expect broken_from(
    before,
    state => state.put_entry(url, state.stored_entry(at("/a"))),
    role: :admin,
  ).contains("its host's site")
}

test "a subdomain of a site can't become a site" {
  expect broken_by(state => {
    state.sites.insert("www.old.example", Site { added_at: start, settings: Settings {} })
  }, role: :admin).contains("takes no host")
}

test "a site's handouts are a gap apart" {
  (early, due) = (start + 999ms, start + 1s)
  expect broken_by(state => force_handout(edit state, "/a", due)) == ""
  expect broken_by(state => force_handout(edit state, "/a", early), now: early).contains("gap")
  expect broken_by(state => force_handout(edit state, "/a", due), now: early).contains("gap")
  expect broken_by(state => { _ = state.sites.update(domain, site => site.pace = Pace {}) })
    .contains("gap")
  expect broken_by(state => {
    force_handout(edit state, "/a", due)
    force_handout(edit state, "/b", due)
  }).contains("records each")
}

fn set_pace(edit state: State, slowdown_ms: pace.SlowdownMs = 0, held_until: Moment = start) {
  _ = state.sites.update(domain, site => site.pace = Pace { ..site.pace, slowdown_ms, held_until })
}

test "a handout waits for a slowdown or a hold to pass" {
  (early, due) = (start + 4_999ms, start + 5s)
  var before = sample()
  if each(true, false) {
    set_pace(edit before, slowdown_ms: 4_000)
  } else {
    set_pace(edit before, held_until: due)
  }

  expect broken_from(before, state => force_handout(edit state, "/a", due), now: due) == ""
  expect broken_from(before, state => force_handout(edit state, "/a", early), now: early)
    .contains("during a slowdown, a hold")
}

test "a paused site hands nothing out" {
  var before = sample()
  before.set_settings(domain, Settings { paused: true }, start)
  expect broken_from(before, state => force_handout(edit state, "/a", start + 1s)).contains("pause")
}

test "not even an admin lifts a hold or clears a slowdown" {
  end = start + 1m
  var before = sample()
  set_pace(edit before, 4_000, end)
  expect broken_from(before, state => set_pace(edit state, 3_000, end), role: :admin)
    .contains("only a report eases")

  (slowdown_ms, held_until, is_allowed) =
    each((3_000, end, true), (2_999, end, false), (3_000, end - 1ms, false))
  broken = broken_from(before, state => {
    force_result(edit state, "/held", 200, :saved)
    set_pace(edit state, slowdown_ms, held_until)
  }, role: :admin)

  expect if is_allowed { broken == "" } else { broken.contains("never lifted") }
}

test "only a waiting address that's wanted is handed out" {
  path = each("/day/1", "/cart", "/held", "/done", "/tired")
  expect broken_by(state => force_handout(edit state, path, start + 1s)).contains("only a waiting")
  expect broken_by(state => {
    state.set_scope(domain, [scope.Rule { action: :exclude }], start)
    force_handout(edit state, "/a", start + 1s)
  }, role: :coordinator).contains("in scope")
}

test "an address is excluded only if it's out of scope" {
  path = each("/a", "/day/1", "/done")
  expect broken_by(state => set_stage(edit state, path, :excluded), role: :admin)
    .contains("out of scope")
  expect broken_by(state => {
    state.set_scope(domain, [scope.Rule { action: :exclude, path }], start)
    set_stage(edit state, path, :excluded)
  }, role: :coordinator) == ""
}

test "a claim is for whoever asked, and lasts as long as its site says" {
  now = start + 1s
  (volunteer, time) = each(("bo", 10m), ("ann", 599s), ("ann", 601s))
  expect broken_by(state => {
    force_handout(edit state, "/a", now)
    set_stage(edit state, "/a", :claimed(Claim { id: "c", volunteer, expires_at: now + time }))
  }).contains("whoever asked")
}

test "a claimed address rejoins its line only once the claim has expired" {
  (user, role) = (each("ann", "bo", ""), each(Role.all))
  expiry = start + 10m
  expect broken_by(state => set_stage(edit state, "/held", :waiting(99)), user, role, expiry - 1ms)
    .contains("live claim")
  expect broken_by(state => state.rejoin(at("/held"), expiry), user, role, expiry) == ""
}

test "a resting address rejoins its line only once the rest is over" {
  end = start + 1m
  expect broken_by(state => set_stage(edit state, "/tired", :waiting(99)), now: end - 1ms)
    .contains("rest short")
  expect broken_by(state => state.rejoin(at("/tired"), end), now: end) == ""
}

// Records a fetch by Ann with no checks.
fn force_result(
  edit state: State,
  path: Str,
  status: Status,
  take stage: Stage,
  failures: Int = 0,
  now: Moment = start + 1s,
) {
  kept_target: Text? = if status == 301 { at("/a") } else { none }
  last_fetch = Fetch { volunteer: "ann", at: now, status, fingerprint: "f", kept_target }
  state.put_entry(at(path), Entry { ..state.stored_entry(at(path)), stage, failures, last_fetch })
  if status != 0 { state.answered_hosts.put((domain, domain), start) }
}

// A status, with the stage and the count of failures that it leads to.
const results: [(Status, Stage, Int)] = [
  (200, :saved, 0),
  (301, :redirected, 0),
  (404, :missed, 0),
  (403, :resting(start + 61s), 1),
  (503, :resting(start + 61s), 1),
]

test "only the holder of a live claim gives its address a result" {
  (status, stage, failures) = each(results)
  expect broken_by(state => force_result(edit state, "/held", status, stage, failures)) == ""
  expect broken_by(state => force_result(edit state, "/held", status, stage, failures), user: "bo")
    .contains("holder")

  late = start + 10m
  expect broken_by(
    state => force_result(edit state, "/held", status, stage, failures, late),
    now: late,
  ).contains("holder")
}

test "not even an admin gives a result to an address that's waiting, parked or excluded" {
  (status, stage, failures) = each(results)
  path = each("/a", "/day/1", "/cart")
  expect broken_by(state => force_result(edit state, path, status, stage, failures), role: :admin)
    .contains("holder")
  expect broken_by(state => set_stage(edit state, path, stage), role: :admin).contains("holder")
}

test "a result has to be the one that was reported" {
  (status, stage, failures) = each(results)
  expect broken_by(state => set_stage(edit state, "/held", stage)).contains("reported")
  expect broken_by(state => force_result(edit state, "/held", status, stage, failures + 1))
    .contains("reported")
  for (_, other, _) in results.filter(given => given.1 != stage) {
    expect broken_by(state => force_result(edit state, "/held", status, other, failures))
      .contains("reported")
  }
}

test "an address is redirected only to another that's kept" {
  (target, stage, rule): (Str?, Stage, Str) = each(
    (some("/cart"), Stage.redirected, ""),
    (none, Stage.missed, ""),
    (none, Stage.redirected, "reported"),
    (some("/held"), Stage.redirected, "another that's kept"),
    (some("/unknown"), Stage.redirected, "another that's kept"),
  )
  broken = broken_by(state => {
    force_result(edit state, "/held", 301, stage)
    _ = state.entries.update(at("/held"), entry => {
      if edit entry.last_fetch is some(last) { last.kept_target = target.map(path => at(path)) }
    })
  })

  expect if rule == "" { broken == "" } else { broken.contains(rule) }
}

test "a 403 has to be missed after another volunteer's, or as a fifth failure, and not otherwise" {
  (volunteer, status, failures, is_missed) = each(
    ("bo", 403, 1, true),
    ("ann", 403, 4, true),
    ("ann", 403, 3, false),
    ("bo", 503, 1, false),
    ("bo", 403, 0, false),  // before a retry
  )
  last_fetch = Fetch { volunteer, at: start, status, fingerprint: none }
  var before = sample()
  before.put_entry(at("/held"), Entry { ..before.stored_entry(at("/held")), failures, last_fetch })

  stage = each(Stage.missed, Stage.resting(start + 1h))
  broken = broken_from(before, state => force_result(edit state, "/held", 403, stage, failures + 1))
  expect if (stage is :missed) == is_missed { broken == "" } else { broken.contains("reported") }
}

test "a host is recorded as having answered only by its own answer, and then for good" {
  expect broken_by(state => {
    force_result(edit state, "/held", 200, :saved)
    state.answered_hosts.remove((domain, domain))
  }).contains("having answered")

  (status, stage, failures, host_name) =
    each((0, Stage.resting(start + 61s), 1, "old.example"), (200, Stage.saved, 0, "a.old.example"))
  expect broken_by(state => {
    force_result(edit state, "/held", status, stage, failures)
    state.answered_hosts.put((domain, host_name), start)
  }).contains("having answered")

  var before = sample()
  before.answered_hosts.put((domain, domain), start)
  expect broken_from(before, state => state.answered_hosts.remove((domain, domain)), role: :admin)
    .contains("having answered")
}

test "silence has to lengthen the slowdown if its host has answered, and leave it if that's dead" {
  (answered, right_ms, rule) =
    each(("old.example", 8_000, "silence is strain"), ("a.old.example", 4_000, "a dead host"))
  var before = sample()
  before.answered_hosts.put((domain, answered), start)
  set_pace(edit before, 4_000)

  slowdown_ms = each(3_000, 4_000, 8_000)
  broken = broken_from(before, state => {
    force_result(edit state, "/held", 0, :resting(start + 61s), failures: 1)
    set_pace(edit state, slowdown_ms)
  })

  expect if slowdown_ms == right_ms { broken == "" } else { broken.contains(rule) }
}

test "a first 403 can't make an address missed, whatever the other rules allow" {
  before = sample()
  var after = copy before
  force_result(edit after, "/held", 403, :missed, failures: 1)
  expect not outlasts_one_ban(before, after)
}

test "only a report counts a failure" {
  expect broken_by(state => {
    _ = state.entries.update(at("/a"), entry => entry.failures = 4)
  }).contains("reported")
}

type Steer = add_site | settings | scope | release | retry | mark

test "only a coordinator steers" {
  (steer, role) = (each(Steer.all), each(Role.all))
  broken = broken_by(
    state => match steer {
      :add_site => expect state.add_site("new.example", Settings {}, [], start)
      :settings => state.set_settings(domain, Settings { gap_ms: 1 }, start)
      :scope => state.set_scope(domain, [], start)
      :release => state.set_shape_status(found_at("/day/1").shape_id, :released)
      :retry => expect state.retry([at("/done")]) == 1
      :mark => expect state.mark_urgent([at("/a")]) == 1
    },
    role: role,
  )

  expect if role is :coordinator | :admin {
    broken == ""
  } else {
    broken.contains("only a coordinator")
  }
}

fn set_watch(edit state: State, path: Str, watch: Watch) {
  id = found_at(path).shape_id
  state.put_shape(id, Shape { ..state.stored_shape(id), watch })
}

test "a volunteer's change can park a watched shape, and can't give a shape any other status" {
  (path, was) =
    each(("/a", trap.Status.watched), ("/day/1", trap.Status.parked), ("/b", trap.Status.released))
  status = each(trap.Status.all)
  watch = Watch { status, repeats: 10, parked_for: if status is :parked { :repeats } else { none } }
  expect broken_by(state => set_watch(edit state, path, watch), role: :coordinator) == ""

  broken = broken_by(state => set_watch(edit state, path, watch))
  if watch.status == was or (was is :watched and watch.status is :parked) {
    expect broken == ""
  } else {
    expect broken.contains("only a coordinator")
  }
}

test "a volunteer's change can't park a shape early" {
  watch = each(
    Watch { status: :parked, repeats: 9 },
    Watch { status: :parked, repeats: 9, parked_for: :repeats },
    Watch { repeats: 11 },
    Watch { fetched: 2 },
  )
  expect broken_by(state => set_watch(edit state, "/a", watch)).contains("only a coordinator")
}

test "a volunteer's change parks a shape for its budget only if it's watched and has reached that" {
  (path, shape_budget) = (each("/a", "/b"), each<Budget?>(none, 1, 2))
  parked_for = each(trap.Reason.all)
  var before = sample()
  before.set_settings(domain, Settings { shape_budget }, start)
  broken = broken_from(before, state => {
    set_watch(edit state, path, Watch { status: :parked, fetched: 1, parked_for })
  })

  is_due = path == "/a" and shape_budget == 1 and parked_for is :budget
  expect if is_due { broken == "" } else { broken.contains("only a coordinator") }
}

test "a volunteer's change can't alter why a shape was parked" {
  watch = Watch { status: :parked, parked_for: each<trap.Reason?>(none, :budget, :coordinator) }
  expect broken_by(state => set_watch(edit state, "/day/1", watch)).contains("only a coordinator")
}

test "a volunteer's change can't add a shape that's already judged" {
  status = each(trap.Status.parked, trap.Status.released)
  expect broken_by(state => {
    _ = state.add_addresses([found_at("/new")], found_on: at("/held"))
    set_watch(edit state, "/new", Watch { status })
  }).contains("only a coordinator")
}

// ## Trails

// The sample, in which /held leads to /list/1 and then /list/2 at depth 1, and that to /topic at 2.
fn sample_with_links() -> State {
  var state = sample()
  for (page, link) in [("/held", "/list/1"), ("/list/1", "/list/2"), ("/list/2", "/topic")] {
    _ = state.add_addresses([found_at(link)], found_on: at(page))
  }

  state
}

fn set_trail(edit state: State, path: Str, depth: trail.Depth, page: Str) {
  _ = state.entries.update(at(path), entry => entry.trail = Trail { depth, found_on: at(page) })
}

test "not even an admin makes an address deeper, or gives it a trail that loops or breaks off" {
  before = sample_with_links()
  expect broken_from(before, state => set_trail(edit state, "/topic", 1, "/held")) == ""

  (path, depth, page) = each(
    ("/topic", 3, "/list/2"),
    ("/a", 1, "/held"),
    ("/topic", 1, "/topic"),
    ("/list/1", 1, "/list/2"),
    ("/list/1", 0, "/list/2"),
    ("/topic", 1, "/unknown"),
  )
  expect broken_from(before, state => set_trail(edit state, path, depth, page), role: :admin)
    .contains("depth never grows")
}

test "only a coordinator makes a starting address, whether it's new or known" {
  (seed, role) = (found_at(each("/new", "/topic")), each(Role.all))
  broken = broken_from(sample_with_links(), state => {
    _ = state.add_addresses([seed], found_on: none)
  }, role: role)

  expect if role is :coordinator | :admin { broken == "" } else { broken.contains("starting") }
}

test "an address with a result may get a shorter trail, but nothing else with it" {
  (status, stage) = each(
    (200, Stage.saved),
    (302, Stage.redirected),  // with no target, as an older build stored it
    (403, Stage.missed),
    (503, Stage.resting(start + 1m)),
  )
  var before = sample_with_links()
  force_result(edit before, "/topic", status, stage)
  expect broken_from(before, state => set_trail(edit state, "/topic", 1, "/held")) == ""
  expect broken_from(before, state => {
    set_trail(edit state, "/topic", 1, "/held")
    set_stage(edit state, "/topic", :waiting(99))
  }).contains(if stage.is_finished() { "fetched again" } else { "rest short" })

  expect broken_from(before, state => {
    set_trail(edit state, "/topic", 1, "/held")
    force_result(edit state, "/topic", status + 1, stage)
  }).contains("reported")
}

test "an address is handed out only within the limit on depth, and deferred only past it" {
  max_depth = each<DepthLimit?>(none, 1, 2)
  var before = sample_with_links()
  before.set_settings(domain, Settings { max_depth }, start)
  expect before.mark_urgent([at("/topic")]) == 1  // so that it's next
  by_handout = broken_from(before, state => force_handout(edit state, "/topic", start + 1s))
  by_deferral = broken_from(before, state => set_stage(edit state, "/topic", :deferred))
  if max_depth == 1 {
    expect by_handout.contains("deeper than its site's limit") and by_deferral == ""
  } else {
    expect by_handout == "" and by_deferral.contains("too deep")
  }
}

test "an address that's found nearer while a new scope is being applied is judged by that scope" {
  var before = sample_with_links()
  before.set_settings(domain, Settings { max_depth: 1 }, start)
  before.continue_review(domain)
  expect before.stored_entry(at("/topic")).stage is :deferred
  before.set_scope(domain, [scope.Rule { action: :exclude, path: "/topic" }], start)
  expect broken_from(before, state => {
    _ = state.add_addresses([found_at("/topic")], found_on: at("/held"))
    expect state.stored_entry(at("/topic")).stage is :excluded
  }) == ""
}

// ## Urgent addresses

fn set_mark(edit state: State, path: Str, urgent_place: Int?) {
  state.put_entry(at(path), Entry { ..state.stored_entry(at(path)), urgent_place })
}

test "not even an admin takes a mark away or moves it, while its address is unfinished" {
  (path, place) = (each("/a", "/held", "/tired", "/day/1", "/cart"), each<Int?>(none, 0, 99))
  var before = sample()
  expect before.mark_urgent([at(path)]) == 1
  expect broken_from(before, state => set_mark(edit state, path, place), role: :admin)
    .contains("keeps its mark")
}

test "a report ends a mark only if it finishes the address" {
  (status, stage, failures) = each(results)
  var before = sample()
  expect before.mark_urgent([at("/held")]) == 1
  broken = broken_from(before, state => {
    set_mark(edit state, "/held", none)
    force_result(edit state, "/held", status, stage, failures)
  })

  expect if stage is :resting(_) { broken.contains("keeps its mark") } else { broken == "" }
}

test "a volunteer's change can't add a link that's already urgent" {
  expect broken_by(state => {
    _ = state.add_addresses([found_at("/new")], found_on: at("/held"))
    set_mark(edit state, "/new", 99)
  }).contains("makes an address urgent")
}

test "a resting address may be marked, but get no other result with that" {
  expect broken_by(state => set_mark(edit state, "/tired", 99), role: :coordinator) == ""
  expect broken_by(state => {
    set_mark(edit state, "/tired", 99)
    _ = state.entries.update(at("/tired"), entry => entry.failures = 4)
  }, role: :coordinator).contains("reported")
}

test "not even an admin hands an address out ahead of its place" {
  (marks, next) = each<([Str], Str)>(
    ([], "/a"),
    (["/day/1", "/cart", "/tired"], "/a"),
    (["/b"], "/b"),
    (["/day/1", "/t/2", "/b", "/t/1"], "/t/2"),
  )
  var before = sample()
  _ = before.add_addresses([found_at("/t/1"), found_at("/t/2")], found_on: none)
  expect before.mark_urgent(marks.map(path => at(path))) == marks.size

  path = each("/a", "/b", "/t/1", "/t/2")
  broken = broken_from(before, state => force_handout(edit state, path, start + 1s), role: :admin)
  expect if path == next { broken == "" } else { broken.contains("whose turn it is") }
}

test "a shape's turn goes to its oldest address" {
  var before = State {}
  expect before.add_site(domain, Settings {}, [], start)
  _ = before.add_addresses([found_at("/t/2"), found_at("/t/1")], found_on: none)
  expect broken_from(before, state => force_handout(edit state, "/t/2", start + 1s)) == ""
  expect broken_from(before, state => force_handout(edit state, "/t/1", start + 1s))
    .contains("whose turn it is")
}

// ## One address's reports

type Reporter = ann | bob | cat

// An event is a coordinator's retry, or a report with a status of each kind.
type Event = retry | report(Reporter, Answer)

table Answer | status: Status {
  page       | 200
  no_content | 204
  forbidden  | 403
  gone       | 410
  busy       | 503
  silent     | 0
}

// The address /p, the reports that it has had since any retry, and every copy that was ever saved.
type History {
  state: State,
  now: Moment = start,
  reports: List<(Reporter, Status)> = [],
  copies: List<Fetch> = [],
}

fn History.new() -> History {
  var state = State {}
  expect state.add_site(domain, Settings {}, [], start)
  _ = state.add_addresses([found_at("/p")], found_on: none)
  History { state }
}

fn History.entry(self) -> Entry { @state.stored_entry(at("/p")) }

// Returns false if the address is in no state for the event.
fn History.apply(edit self, event: Event) -> Bool {
  if (event is :retry) != @entry().stage.is_finished() { return false }
  :report(reporter, answer) = event else {
    @reports.clear()
    return @state.retry([at("/p")]) == 1
  }

  @now += 4h
  if @entry().stage is :resting(_) { @state.rejoin(at("/p"), @now) }
  var tx = saved_state.fake_tx(reporter.name, @now, Role.volunteer.rank)
  expect @state.hand_out(edit tx) is not none

  before = copy @state
  report = Fetch {
    volunteer: reporter.name,
    at: @now,
    status: answer.status,
    fingerprint: "f{@now}",
  }

  _ = @state.record_report(tx, at("/p"), Report {
    status: report.status,
    fingerprint: report.fingerprint,
  })

  saved_state.run_rules(before, @state, edit tx)
  expect tx.broken_rule is none
  @reports.push((reporter, answer.status))
  if answer is :page | :no_content { @copies.push(report) }
  true
}

// Works out the address's state and failures from all of its reports, as NOTES.md words it.
fn History.expected(self) -> (Standing, Int) {
  failures = @reports.count(((_, status)) => status is 0 | 403 | 503)
  (reporter, status) = @reports.last() else return (:waiting, 0)
  is_seconded = @reports.get(@reports.size - 2) is some((other, 403)) and other != reporter
  standing: Standing = match status {
    200 | 204 => :saved
    410 => :missed
    403 if is_seconded => :missed
    else => if failures == 5 { :missed } else { :resting }
  }

  (standing, failures)
}

fn check_history(events: [Event]) {
  var history = History()
  for event in events {
    if history.apply(event) {
      expect (history.entry().stage.kind(), history.entry().failures) == history.expected()
      expect history.entry().last_saved() == history.copies.last()
      expect history.state.count_ever_saved(domain) == min(history.copies.size, 1)
    }
  }
}

test "an address's state and latest copy follow from its reports" (events: List<Event>) {
  check_history(events)
}

test "an address's state follows from any run of 403s and 503s" {
  check_history(List.filled_by(5, _ => {
    Event.report(each(Reporter.ann, Reporter.bob), each(Answer.forbidden, Answer.busy))
  }))
}

test "the latest copy outlasts any two later answers" {
  (second, third) = (each(Answer.all), each(Answer.all))
  check_history([:report(:ann, :page), :retry, :report(:bob, second), :retry, :report(:cat, third)])
}

test "not even an admin drops, rewrites or makes up the record of a copy" {
  var history = History()
  events: [Event] = [:report(:ann, :page), :retry, :report(:bob, :gone), :retry]
  for event in events { expect history.apply(event) }

  other = Fetch { volunteer: "bob", at: start, status: 200, fingerprint: "f" }
  (before, path, earlier_copy) = each<(State, Str, Fetch?)>(
    (history.state, "/p", none),
    (history.state, "/p", some(other)),
    (sample(), "/a", some(other)),
  )
  expect broken_from(before, state => {
    _ = state.entries.update(at(path), entry => entry.earlier_copy = earlier_copy)
  }, role: :admin).contains("saved copy")
}

// ## Whole rescues

type Page = Int where 0 <= it < 9

// Three shapes of three pages each.
fn path_of(page: Page) -> Text { "/{"abc"[page % 3..page % 3 + 1]}/{page / 3}" }

type ShallowLimit = Int where 0 <= it <= 2
type SmallBudget = Int where 1 <= it <= 3

type Step =
  | seed(Page)
  | ask
  | report(fetch.Outcome, links: (Page, Page))
  | pass_time(ms: u16)
  | park(Page)
  | release(Page)
  | exclude(Page)
  | review
  | retry(Page)
  | mark(Page, Page)
  | pause(Bool)
  | limit_depth(ShallowLimit?)
  | set_budget(SmallBudget?)

// The lowest role that may take the step. A job has no user, and a newcomer's rank.
fn Step.role(self) -> Role {
  match self {
    :pass_time(_) | :review => :newcomer
    :ask | :report(_, _) => :volunteer
    else => :coordinator
  }
}

fn url_of(page: Page) -> Text { at(path_of(page)) }

fn found_pages(pages: [Page]) -> List<Found> { pages.map(page => found_at(path_of(page))) }

// The route passes on a report's links only with these outcomes.
fn followed(outcome: fetch.Outcome, links: (Page, Page)) -> List<Page> {
  if outcome.follows_links() { [links.0, links.1] } else { [] }
}

// ### Taking a step

// What the State did, where the step alone doesn't say.
type Effect =
  | as_asked
  | handed_out(Text?)
  | reported(url: Text, is_finished: Bool)
  | put_back(List<Text>)  // after a claim, a rest or a retry
  | marked(count: Int)

table status_for(outcome: fetch.Outcome) -> Status {
  :saved      => 200
  :redirected => 301
  :refused    => 404
  :forbidden  => 403
  :failed     => 503
}

// Does what the step's route or job would.
fn State.take_step(edit self, edit tx: Tx, step: Step) -> Effect {
  now = tx.now
  match step {
    :seed(page) => { _ = @add_addresses(found_pages([page]), found_on: none) }
    :ask => return :handed_out(@hand_out(edit tx)?.0)
    :report(outcome, links) => if @first_held(now) is some(url) {
      found = found_pages(followed(outcome, links))
      report = Report { status: status_for(outcome), fingerprint: "same", links: found }
      (stage, _) = @record_report(tx, url, report)
      return :reported(url, stage is :saved | :redirected | :missed)
    }
    :pass_time(_) => return :put_back(@rejoin_due(now))
    :park(page) => @judge(page, :parked)
    :release(page) => @judge(page, :released)
    :exclude(page) =>
      @set_scope(domain, [scope.Rule { action: :exclude, path: path_of(page) }], now)
    :review => if @is_under_review() { @continue_review(domain, batch_size: 4) }
    :retry(page) => if @retry([url_of(page)]) == 1 { return :put_back([url_of(page)]) }
    :mark(first, second) => return :marked(@mark_urgent([url_of(first), url_of(second)]))
    :pause(paused) => @change_settings(now, settings => settings.paused = paused)
    :limit_depth(limit) => @change_settings(now, settings => settings.max_depth = limit)
    :set_budget(budget) => @change_settings(now, settings => settings.shape_budget = budget)
  }

  :as_asked
}

fn State.change_settings(edit self, now: Moment, change: fn(edit Settings)) {
  var settings = @stored_site(domain).settings
  change(edit settings)
  @set_settings(domain, settings, now)
}

fn State.judge(edit self, page: Page, status: trap.Status) {
  id = found_at(path_of(page)).shape_id
  if @shapes.has(id) { @set_shape_status(id, status) }
}

fn State.rejoin_due(edit self, now: Moment) -> List<Text> {
  urls = @entries.all_by(it => it.rejoins.index).through(now).keys()
  for url in urls { @rejoin(url, now) }
  urls
}

fn State.first_held(self, now: Moment) -> Text? {
  @entries.all().keys().first_where(url => @stored_entry(url).stage.is_held_by("ann", now))
}

fn State.is_under_review(self) -> Bool { @stored_site(domain).review is not none }

// ### The model

// What someone watching from outside would know of a rescue.
type Model {
  trails: Map<Text, (Int, Text?)> = Map(),  // each known address's depth and `found_on`
  taken: Set<Text> = Set(),                 // handed out, with no reason since to hand it out again
  finished: Set<Text> = Set(),
  last_handout: Moment = Moment.epoch(),
  slowdown_ms: Int = 0,
  is_paused: Bool = false,
  unwanted: Text = "",  // the one address that's out of scope
  max_depth: Int? = none,
  fetched: Map<Text, Int> = Map(),  // by `folder_of`
  urgent: List<Text> = [],          // in the order in which they were marked
  turns: List<Text> = [],           // the folders, of which the first has the next turn
}

// Each of the three shapes has a folder of its own.
fn folder_of(url: Str) -> Str { url.cut_last('/').0 }

fn Model.follow(edit self, step: Step, effect: Effect, now: Moment) {
  match step {
    :seed(page) => @discover([page])
    :ask => if effect is :handed_out(some(url)) { @follow_handout(url, now) }
    :report(outcome, links) => if effect is :reported(url, is_finished) {
      @follow_report(url, outcome, is_finished)
      @discover(followed(outcome, links), found_on: url)
    }
    :pass_time(_) | :retry(_) => if effect is :put_back(urls) {
      @taken.retain(url => not urls.has(url))
      @finished.retain(url => not urls.has(url))
    }
    :exclude(page) => @unwanted = url_of(page)
    :mark(first, second) => for url in @markable([first, second]) { @urgent.push_unique(url) }
    :pause(paused) => @is_paused = paused
    :limit_depth(limit) => @max_depth = limit
    :park(_) | :release(_) | :review | :set_budget(_) => {}
  }
}

fn Model.discover(edit self, pages: [Page], found_on: Str? = none) {
  for page in pages {
    url = url_of(page)
    @turns.push_unique(folder_of(url))
    if found_on is some(source) {
      depth = @trails[source].0 + (if folder_of(source) == folder_of(url) { 0 } else { 1 })
      if not @trails.has(url) or depth < @trails[url].0 { @trails[url] = (depth, source) }
    } else {
      @trails[url] = (0, none)
    }
  }
}

fn Model.follow_handout(edit self, url: Str, now: Moment) {
  @taken.add(url)
  @last_handout = now
  if not @urgent.has(url) {
    @turns.retain(folder => folder != folder_of(url))
    @turns.push(folder_of(url))
  }
}

fn Model.follow_report(edit self, url: Str, outcome: fetch.Outcome, is_finished: Bool) {
  @slowdown_ms = if outcome is :failed {
    (@slowdown_ms * 2).clamp(1_000, 120_000)
  } else {
    @slowdown_ms * 3 / 4
  }

  if outcome is :saved | :redirected { @fetched.increment(folder_of(url)) }
  if is_finished {
    @finished.add(url)
    @urgent.retain(marked => marked != url)
  }
}

fn Model.markable(self, pages: [Page]) -> List<Text> {
  pages.map(page => url_of(page)).filter(url => @trails.has(url) and not @finished.has(url))
}

fn Model.is_too_deep(self, url: Str) -> Bool {
  @max_depth is some(limit) and @trails[url].0 > limit
}

// ### Checking the State against the model

// The model and `before` are as they were before the step.
fn Model.check_effect(self, before: State, step: Step, effect: Effect, now: Moment) {
  if step is :mark(first, second) { expect effect == :marked(@markable([first, second]).size) }
  if step is :ask {
    available = @available_in(before, now)
    expected = @next_of(available, before)
    expect effect == :handed_out(expected) and (expected is none) == available.is_empty()
    if expected is some(url) { expect not @taken.has(url) and not @is_too_deep(url) }
  }
}

// Works out what may be handed out by reading every address, with no count or index.
fn Model.available_in(self, state: State, now: Moment) -> List<Text> {
  is_open = not @is_paused
    and not state.is_under_review()
    and now >= @last_handout + 1s + 1ms * @slowdown_ms
  @trails.keys().filter(url => {
    is_open and url != @unwanted and state.standing_of(state.stored_entry(url)) is :waiting
  })
}

fn Model.next_of(self, available: [Text], state: State) -> Text? {
  if @urgent.first_where(url => available.has(url)) is some(url) { return url }
  next_folder = try @turns.first_where(folder => available.any(url => folder_of(url) == folder))
  available.filter(url => folder_of(url) == next_folder).min_by(url => state.position_of(url))
}

fn State.position_of(self, url: Str) -> Int {
  :waiting(position) = @stored_entry(url).stage else panic("it's waiting")
  position
}

fn Model.check_rows(self, state: State) {
  expect Standing.all.sum(standing => state.count_of(domain, standing)) == @trails.size
  for url, expected in @trails {
    entry = state.stored_entry(url)
    expect (entry.trail.depth, entry.trail.found_on) == expected
    expect entry.stage.is_finished() == @finished.has(url)
    expect (entry.urgent_place is not none) == @urgent.has(url)
    expect state.stored_shape(entry.shape).watch.fetched == (@fetched.get(folder_of(url)) else 0)
    if entry.stage is (:waiting(_) | :deferred) and not state.is_under_review() {
      expect url != @unwanted and (entry.stage is :deferred) == @is_too_deep(url)
    }
  }
}

// ### Running a rescue

type Rescue { state: State = State {}, model: Model = Model {}, now: Moment = start }

fn Rescue.new(seeds: [Page]) -> Rescue {
  var rescue = Rescue {}
  expect rescue.state.add_site(domain, Settings { claim_seconds: 30, trap_repeats: 1 }, [], start)
  _ = rescue.state.add_addresses(found_pages(seeds), found_on: none)
  rescue.model.discover(seeds)
  rescue
}

fn Rescue.apply(edit self, step: Step) {
  if step is :pass_time(ms) { @now += 1ms * Int(ms) }
  user = if step.role() is :newcomer { "" } else { "ann" }
  var tx = saved_state.fake_tx(user, @now, step.role().rank)
  before = copy @state
  effect = @state.take_step(edit tx, step)

  saved_state.run_rules(before, @state, edit tx)
  expect tx.broken_rule is none
  @model.check_effect(before, step, effect, @now)
  @model.follow(step, effect, @now)
  @model.check_rows(@state)
}

test "after any steps, releasing everything lets every address be finished" (steps: List<Step>) {
  var rescue = Rescue([0, 1, 3, 6])
  for step in steps {
    rescue.apply(step)
    rescue.apply(:ask)
  }

  rescue.state.set_scope(domain, [], rescue.now)
  rescue.model.unwanted = ""
  rescue.apply(:pause(false))
  rescue.apply(:limit_depth(none))
  while rescue.state.is_under_review() { rescue.apply(:review) }
  for page in 0..3 { rescue.apply(:release(page)) }
  for _ in 0..rescue.model.trails.size {
    rescue.now += 4h  // which is longer than any rest, and than one step can pass
    rescue.apply(:pass_time(0))
    rescue.apply(:ask)
    rescue.apply(:report(:saved, (0, 0)))
  }

  expect rescue.model.trails.all((url, _) => rescue.state.stored_entry(url).stage.is_finished())
  expect rescue.state.next_handout_at() is none
}
