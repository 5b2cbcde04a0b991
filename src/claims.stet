// The routes that volunteers' machines call.
import error
import json { Json }
import server/http { Request, Response }
import server/jobs
import server/saved_state
import server/verbs { Verbs }
import ./access { Volunteer }
import ./address
import ./addresses
import ./fetch { Fingerprint, Status }
import ./state { Found, Report, Standing, State, Tally, database }

pub fn add_routes(edit router: http.Router<Text>) {
  router.write("POST /claims", take_address)
  router.with(addresses.bulk, group => {
    group.write("POST /claims/:id/report", report)
    group.write("POST /claims/:id/links", add_links)
  })

  router.background(() => {
    jobs.when_due(
      database,
      state => state.entries.times(it => it.rejoins),
      (state, tx, url) => state.rejoin(url, tx.now),
    )
  })
}

data ClaimView is Json { id: Text, url: Text, expires_at: Moment }

// With no address to give, it says when to ask again.
data ClaimReply { given: ClaimView?, wait_ms: Int }

ClaimReply is Json {
  writes_null = true
  given as "claim"
}

// Another site may get work at any time, so nobody is told to wait longer than this.
const longest_wait = 5s

fn take_address(by: Volunteer, request: Request) -> Response {
  database.write(request, by.caller, (state, tx) => {
    if state.hand_out(edit tx) is some((url, held)) {
      given = ClaimView { id: held.id, url, expires_at: held.expires_at }
      return http.json_of(201, ClaimReply { given, wait_ms: 0 })
    }

    wait = if state.next_handout_at() is some(at) {
      min(at - tx.now, longest_wait)
    } else {
      longest_wait
    }

    http.json_of(200, ClaimReply { given: none, wait_ms: wait.ms() })
  })
}

// A page that has more, such as a sitemap, sends the rest to `add_links` before its report.
type Links = List<Text> where it.size <= 2_000, "must have at most 2,000 links"

type Count = Int where it >= 0

data SentReport is Json {
  status: Status,
  fingerprint: Fingerprint? = none,
  links: Links = [],
  response_ms: Count = 0,
  retry_after_seconds: Count = 0,
}

// `links` are those of its links that are followed.
fn SentReport.with_links(self, take links: List<Found>) -> Report {
  Report {
    status: @status,
    fingerprint: @fingerprint,
    links,
    response_time: Duration.from_ms(@response_ms),
    retry_after: Duration.from_seconds(@retry_after_seconds),
  }
}

data MoreLinks is Json { links: Links }

data LinksAdded is Json {
  queued: Int,
  known: Int,
  excluded: Int,
  deferred: Int,
  offsite: Int,
  ignored: Int,
}

data Reported is Json { state: Standing, links: LinksAdded }

fn LinksAdded.new(tally: Tally, sent: Int) -> LinksAdded {
  Tally { queued, known, excluded, deferred, offsite } = tally
  LinksAdded {
    queued,
    known,
    excluded,
    deferred,
    offsite,
    ignored: sent - queued - known - excluded - deferred - offsite,
  }
}

fn report(by: Volunteer, request: Request, id: Str, given: SentReport) -> Response {
  outcome = fetch.outcome_of(given.status)
  if outcome is :saved {
    _ = error.check_field("fingerprint", given.fingerprint, "is needed with a 2xx status")
  }

  found = read_links(by, request, id, if outcome.follows_links() { given.links[..] } else { [] })
  database.write(request, by.caller, (state, tx) => {
    url = held_url(state, tx, id)
    (stage, tally) = state.record_report(tx, url, given.with_links(found else fail no_claim()))
    links = LinksAdded(tally, given.links.size)
    http.json_of(200, Reported { state: stage.kind(), links })
  })
}

fn add_links(by: Volunteer, request: Request, id: Str, given: MoreLinks) -> Response {
  found = read_links(by, request, id, given.links)
  database.write(request, by.caller, (state, tx) => {
    url = held_url(state, tx, id)
    tally = state.add_addresses(found else fail no_claim(), found_on: url)
    http.json_of(200, LinksAdded(tally, given.links.size))
  })
}

// Normalizes links before their change begins, so that other writers don't wait for it. If the
// claim has ended, this returns none and doesn't fail, since a repeated request still gets its
// first reply.
fn read_links(by: Volunteer, request: Request, id: Str, links: [Text]) -> List<Found>? {
  page = try database.state().claimed_url(id, by.caller.id, Clock.now())
  request.compute(() => links.filter_map(link => Found(try address.resolve(page, link))))
}

fn held_url(state: State, tx: saved_state.Tx, id: Str) -> Text {
  state.claimed_url(id, tx.user_id, tx.now) else fail no_claim()
}

fn no_claim() -> error.Error {
  error.new(404, "you have no such claim, or it has ended", code: "no_claim")
}
