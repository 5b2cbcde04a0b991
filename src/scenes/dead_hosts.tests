// When a host's silence slows its site down.
import json
import random
import tasks
import server/scenarios { TestClient, kill, power_loss, start }
import ../main { with_server }
import ./helpers {
  Report, Task, at, change_settings, log_in, next_task, report_error, save, send_report, skip,
  urls_body, with_site,
}

with scenarios

fn slowdown_of(client: TestClient) -> Int { client.get("/sites/old.example").int_at("slowdown_ms") }

fn picture(number: Int) -> Text { "http://img.old.example/{number}" }

// Starts at /t/1, /t/2 and four pictures, and gives the scene Ann's claims on them, by their paths.
fn with_pictures(scene: fn(TestClient, Map<Text, Task>)) {
  with_site(["/t/1", "/t/2"], (root, ann) => {
    _ = change_settings(root, `{"gap_ms":1}`)
    pictures = List.filled_by(4, i => picture(i + 1))
    _ = root.post("/seeds", json.object().put("urls", pictures).finish())
    scene(ann, Map.of(List.filled_by(6, _ => next_task(ann)), task => (task.path, task)))
  })
}

test "a dead picture host doesn't slow a healthy site" {
  with_site(List.filled_by(100, i => "/t/{i}").map(path => path[..]), (root, ann) => {
    _ = change_settings(root, `{"gap_ms":1}`)
    for _ in 0..200 {
      task = next_task(ann)
      _ = if task.path.strip_prefix("/t/") is some(number) {
        save(ann, task, task.path, ["http://img.old.example/p/{number}"])
      } else {
        send_report(ann, task, Report { status: 0 })
      }

      expect slowdown_of(ann) == 0
    }

    site = ann.get("/sites/old.example")
    expect site.int_at("addresses.saved") == 100 and site.int_at("addresses.resting") == 100
  })
}

test "a host's silence is strain until another host answers, and again once it has answered" {
  with_pictures((ann, held) => {
    reports: [(Text, Report, Int)] = [
      (picture(1), Report { status: 0 }, 1_000),
      ("/t/1", Report { status: 200, fingerprint: "f" }, 750),
      (picture(2), Report { status: 0, response_ms: 30_000 }, 750),
      (picture(3), Report { status: 404 }, 562),
      (picture(4), Report { status: 0 }, 1_124),
      ("/t/2", Report { status: 0 }, 2_248),
    ]
    for (path, report, slowdown_ms) in reports {
      expect send_report(ann, held[path], report).status() == 200
      if path == picture(3) {
        kill()
        start([])
      }

      expect slowdown_of(ann) == slowdown_ms
    }
  })
}

test "a dead host's address still rests and is missed, and its Retry-After still holds the site" {
  with_pictures((ann, held) => {
    for path in ["/t/1", "/t/2"] { _ = save(ann, held[path], path) }
    _ = send_report(ann, held[picture(1)], Report { status: 0, retry_after_seconds: 30 })
    expect slowdown_of(ann) == 1_000
      and ann.get("/sites/old.example").json_at("held_until") != "null"

    for rest in [1m, 5m, 30m, 3h] {
      skip(rest)
      var task = next_task(ann)
      while task.path != picture(1) { task = next_task(ann) }
      expect send_report(ann, task, Report { status: 0 }).text_at("state")
        == if rest == 3h { "missed" } else { "resting" }
      expect slowdown_of(ann) == 1_000
    }
  })
}

test "a host has still answered after its only answer is replaced by a retry's silence" {
  with_site(["/p"], (root, ann) => {
    expect report_error(ann, "/p", 404) == ("missed", 0)
    _ = root.post("/seeds", json.object().put("urls", [picture(1)]).finish())
    _ = save(ann, next_task(ann), "f")
    _ = root.post("/retries", urls_body(["/p"]))
    for failures in 1..=2 {
      expect report_error(ann, "/p", 0) == ("resting", failures)
        and slowdown_of(ann) == 1_000 * failures
      skip(1m)
    }
  })
}

test "a host's first answer and its silence, reported at once, count in one order or the other" {
  with_pictures((ann, held) => {
    _ = save(ann, held["/t/1"], "f")
    reports = [Report { status: 0 }, Report { status: 503 }]
    _ = simulate(only: [], () => {
      tasks.map_index(2, i => send_report(ann, held[picture(i + 1)], reports[i]))
    })

    slowdown_ms = slowdown_of(ann)
    expect slowdown_ms is 1_000 | 2_000
    _ = send_report(ann, held[picture(3)], Report { status: 0 })
    expect slowdown_of(ann) == 2 * slowdown_ms
  })
}

// ## Against a model

// One report, on a host of old.example or other.example.
data Attempt { host: Text, url: Text, report: Report }

fn pick<T: Copy>(edit rng: random.Rng, choices: [T]) -> T { choices[rng.below(choices.size)] }

// Half of them get no response, so that many hosts are silent before they first answer.
fn draw_attempt(edit rng: random.Rng, number: Int) -> Attempt {
  host = pick<Str>(edit rng, ["old.example", "a.old.example", "b.a.old.example", "other.example"])
  (scheme, port) = pick<(Str, Str)>(edit rng, [("http", ""), ("https", ""), ("http", ":8080")])
  report = Report {
    status: pick(edit rng, [0, 0, 0, 0, 0, 200, 301, 403, 404, 503]),
    fingerprint: "f",
    response_ms: pick<Int>(edit rng, [0, 0, 30_000]),
    retry_after_seconds: pick<Int>(edit rng, [0, 0, 0, 0, 1]),
  }

  Attempt { host, url: "{scheme}://{host}{port}/{number}", report }
}

// Works out a site's slowdown from every report so far, as NOTES.md words it.
fn expected_slowdown(site: Str, attempts: [Attempt]) -> Int {
  var slowdown_ms = 0, answered = List<Text>()
  for attempt in attempts.filter(attempt => attempt.host.ends_with(site)) {
    status = attempt.report.status
    asks_to_wait = attempt.report.retry_after_seconds is some(seconds) and seconds > 0
    is_slow = attempt.report.response_ms is some(ms) and ms >= 10_000
    if status != 0 { answered.push(attempt.host) }
    is_dead = not answered.has(attempt.host) and answered.any(other => other != attempt.host)
    if is_dead and not asks_to_wait { continue }

    is_strain = status is 0 | 503 or is_slow or asks_to_wait
    slowdown_ms = if is_strain {
      (slowdown_ms * 2).clamp(1_000, 120_000)
    } else {
      slowdown_ms * 3 / 4
    }
  }

  slowdown_ms
}

test "a site's slowdown follows from what its own hosts have answered" {
  var rng = random.new(each(0..40))
  attempts = List.filled_by(10, i => draw_attempt(edit rng, i))
  restart_at = rng.below(attempts.size)
  sites: [Str] = ["old.example", "other.example"]
  with_server(() => {
    root = log_in("root")
    for site in sites {
      _ = root.post("/sites", json.object().put("domain", site).finish())
    }

    _ = root.post("/seeds", json.object().put("urls", attempts.map(given => given.url)).finish())
    held = Map.of(attempts.map(_ => next_task(root)), task => (task.path, task))

    for i, attempt in attempts {
      task = held[attempt.url.trim_prefix(at(""))]
      expect send_report(root, task, attempt.report).status() == 200
      if i == restart_at {
        power_loss()
        start([])
      }

      for site in sites {
        expect root.get("/sites/{site}").int_at("slowdown_ms")
          == expected_slowdown(site, attempts[..i + 1])
      }
    }
  })
}
