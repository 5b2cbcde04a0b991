// Who may use a claim, and how it ends.
import tasks
import server/scenarios { move_clock, power_loss, start, wait }
import ./helpers {
  Report, ask, change_settings, exclude, let_jobs_run, look_up, next_task, save, send_links,
  send_report, skip, state_of, with_site,
}

with scenarios

test "only its holder can use a claim, and only until they report" {
  with_site(["/a"], (root, ann) => {
    task = next_task(ann)
    expect save(root, task, "f").status() == 404
    expect send_links(root, task, ["b"]).status() == 404
    expect send_report(ann, task, Report { status: 200 }).text_at("field") == "fingerprint"
    expect send_links(ann, task, ["b"]).int_at("queued") == 1

    statuses = simulate(only: [], () => tasks.map_index(2, i => save(ann, task, "f{i}").status()))
    expect statuses.sorted() == [200, 404]
    expect send_links(ann, task, ["c"]).status() == 404
  })
}

test "whatever fails, a page is saved together with its links, and a retry gets its answer" {
  with_site(["/a"], (_, ann) => {
    (task, retrying) = (next_task(ann), ann.with_header("idempotency-key", "k"))
    first = simulate(() => save(retrying, task, "f", ["/b"]))
    is_saved = state_of(ann, "/a") == "saved"
    expect is_saved == (look_up(ann, "/b").status() == 200)
    expect is_saved or first.end is not :status(200)
    expect save(retrying, task, "f", ["/b"]).int_at("links.queued") == 1
  })
}

test "an idempotency key lasts an hour, and a later repeat does no harm" {
  with_site(["/a"], (_, ann) => {
    (task, retrying) = (next_task(ann), ann.with_header("idempotency-key", "k"))
    first = save(retrying, task, "f")
    skip(59m)
    expect save(retrying, task, "f").body == first.body
    skip(1h)
    expect save(retrying, task, "f").status() == 404 and state_of(ann, "/a") == "saved"
  })
}

test "an expired claim's address goes to someone else, however often that happens" {
  with_site(["/a"], (root, ann) => {
    for _ in 0..6 {
      task = next_task(ann)
      skip(9m)
      expect ask(root).status() == 200
      skip(1m)
      expect save(ann, task, "late").status() == 404
    }

    expect save(root, next_task(root), "f").text_at("state") == "saved"
  })
}

test "as a claim expires, either its report is taken or its address goes to someone else" {
  time = each(1_990ms, 1_999ms, 2s, 2_010ms)
  with_site(["/a"], (root, ann) => {
    _ = change_settings(root, `{"claim_seconds":2}`)
    task = next_task(ann)
    _ = change_settings(root, `{"claim_seconds":600}`)  // so that the next claim stays live
    replies = simulate(only: [], () => {
      wait(time)
      tasks.map_index(2, i => if i == 0 { save(ann, task, "f") } else { ask(root) })
    })

    let_jobs_run()
    handouts = [replies[1].status(), ask(root).status()].count(status => status == 201)
    ending = (replies[0].status(), handouts, state_of(ann, "/a"))
    expect ending == (200, 0, "saved") or ending == (404, 1, "claimed")
  })
}

test "a claim outlasts a power failure, a new scope and its shape's parking" {
  with_site(["/a"], (root, ann) => {
    task = next_task(ann)
    shape = look_up(ann, "/a").text_at("shape")
    expect root.post("/shapes/{shape}/park", "").status() == 200
    expect exclude(root, "/a").status() == 202
    power_loss()
    start([])
    skip(9m)
    expect state_of(ann, "/a") == "claimed"
    expect save(ann, task, "f").text_at("state") == "saved"
  })
}

test "a clock that's set back doesn't revive a claim that has ended" {
  with_site(["/a"], (root, ann) => {
    first = next_task(ann)
    skip(10m)
    second = next_task(root)
    move_clock(-9m)
    expect save(ann, first, "f").status() == 404
    expect save(root, second, "f").status() == 200
  })
}
