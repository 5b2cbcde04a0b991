# Volunteer Crawl Frontier

When a website announces that it's closing, volunteers rush to save it. This HTTP service tells their machines which page to fetch next, so that they don't repeat each other's work, overload the site or get lost in an endless calendar. It keeps track of what's been saved and missed, but never fetches or stores a page itself.

A *coordinator* adds a site and its starting addresses. A *volunteer's* machine then *claims* an address, fetches it, and *reports* the status, a fingerprint of the content and the links that it found. The service queues the new links. It groups addresses that look alike into a *shape*, such as `/cal/{n}/{n}`, and *parks* a shape that keeps giving the same content, until a coordinator releases it.

## Running a rescue

Build the server and start it. The first start creates the admin, who may do all that a coordinator may.

    stet build
    ADMIN_NAME=root ADMIN_PASSWORD='choose a long one' tmp/main

Run the rest in a second terminal, with bash, Python 3 and curl 7.82 or later. Each line that begins with `#` shows what comes back, with `…` for what varies or is left out.

**1. Log in, and approve a volunteer.** Anyone may join, but they can't claim anything until they're approved.

    api=http://127.0.0.1:8080
    call() { curl -s -w '\n' --oauth2-bearer "$1" "$api$2" "${@:3}"; }
    field() { python3 -c "import json, sys; print(json.load(sys.stdin)$1)"; }
    root=$(curl -s $api/login --json '{"name": "root", "password": "choose a long one"}' | field "['token']")
    ann=$(curl -s $api/join --json '{"name": "ann", "password": "another long one"}' | field "['token']")
    call $root /members/ann/role -X PUT --json '{"role": "volunteer"}'
    # {"name":"ann","role":"volunteer"}

**2. Add the site and a starting address.** This site's *scope* leaves out its shopping cart.

    call $root /sites --json '{"domain": "old.example", "scope": [{"action": "exclude", "path": "/cart*"}]}'
    # {"domain":"old.example",…"settings":{"gap_ms":1000,…}
    call $root /seeds --json '{"urls": ["https://old.example/"]}'
    # {"queued":1,"known":0,"excluded":0}

**3. Claim, fetch and report.** A volunteer's machine does this over and over. Here the report is made up.

    claim=$(call $ann /claims -X POST); echo "$claim"
    # {"claim":{"id":"…","url":"https://old.example/","expires_at":"…"},"wait_ms":0}
    id=$(echo "$claim" | field "['claim']['id']")
    call $ann /claims/$id/report --json '{"status": 200, "fingerprint": "9f2c", "links": ["/cal/2027/1", "about", "/cart"]}'
    # {"state":"saved","links":{"queued":2,"known":0,"excluded":1,"deferred":0,"offsite":0,"ignored":0}}

**4. Put the important pages first,** since the site may close at any hour. This one hands out one address a second, among all of its volunteers. A machine that asks sooner gets a null `claim`, and a `wait_ms` that says when to ask again.

    call $root /urgent --json '{"urls": ["https://old.example/about"]}'
    # {"marked":1,"skipped":0}
    sleep 1; call $ann /claims -X POST
    # {"claim":{"id":"…","url":"https://old.example/about","expires_at":"…"},"wait_ms":0}

**5. Watch the counts.** The rescue is over when nothing is `waiting`, `claimed` or `resting`. Then look for real pages among those that are `parked`, `deferred` or `missed`.

    call $ann /sites/old.example
    # {…"addresses":{"waiting":1,"parked":0,"claimed":1,"resting":0,"saved":1,"redirected":0,"missed":0,"excluded":1,"deferred":0},"ever_saved":1}

Before a real rescue, read [Traps whose pages all differ](#traps-whose-pages-all-differ) and [Limits](#limits).

## What's proved, and what's only tested

`stet prove` checks the proofs, and `stet test --scripts` runs the tests. The proofs trust the library that stores the data, and go by the server's clock. Nothing checks that a volunteer tells the truth, or stops fetching when a claim expires.

**These are proved for every route and background job.** The rules are in src/rules.stet.
- No address is ever removed. Each is kept under a text that the normalizer produced, and under the nearest site that its host belongs to.
- A site's handouts are at least its gap plus its slowdown apart, whoever asks, and there are none while it's paused or held. No hold is shortened, and only a report eases a slowdown, by at most a quarter, rounded up.
- An address is handed out only if it's waiting, in scope, within `max_depth` and not parked. It becomes excluded only if it's out of scope, and deferred only if it's too deep. Once `applying_scope` is false, a new scope or limit has reached every waiting, parked, excluded and deferred address.
- A claim goes to whoever asked, and lasts `claim_seconds`. Only its holder's report ends it sooner, and no rest is cut short.
- An address becomes saved, redirected, missed or resting only as that report calls for. A redirected one leads to another stored address. Short of five failures, it takes two volunteers for a 403 to make one missed.
- Each 2xx report becomes its address's `last_saved`, and nothing else changes that.
- Once a host has answered, its status of 0 lengthens its site's slowdown, up to two minutes. A dead host's leaves the slowdown alone, unless the site is then held by a Retry-After.
- An address's depth never grows, and following `found_on` always ends at a starting address.
- An urgent address keeps its place until it's saved, redirected or missed, and waiting ones go first, in the order of their places. Otherwise the shape whose turn it is gives the address at the front of its line.
- Only a coordinator or an admin adds a site or a starting address, changes settings or a scope, releases a shape, retries a finished address or marks one urgent. Without them, a shape is parked only if it's watched and has reached `trap_repeats` or `shape_budget`.

**These are proved of one step of a request,** if that doesn't panic. It's only tested that each request takes the right steps, passes on what it was sent, and sends back their answers.
- Adding addresses stores each one whose host has a site, with the `depth` and `found_on` that are described below. A known one isn't queued twice.
- Whoever asks gets an address, if some site has one waiting, is due for a handout, and isn't paused or applying a scope. Storing the claim can still fail.
- A report's status and fingerprint are stored as they're given. A 3xx is redirected just if one of its links is another address that's stored or has a site.
- A report changes only its own site's pace, and a dead host's silence changes none. Otherwise strain, as NOTES.md defines it, lengthens the slowdown up to two minutes, a healthy fetch shortens it, and a Retry-After holds the site for up to an hour.
- Each 2xx or 3xx counts toward its shape's budget. A watched shape is parked when it reaches that or its limit of repeats, and a page with new content never parks one for repeats.
- A retry puts an address in line with no failures, or leaves it as it was. Marking makes each listed address urgent unless it's unknown or finished, and changes no other.
- The first scope rule that matches decides, and an address that matches none is in scope.

**These are checked on every call,** and a change that fails one saves nothing. A new address's text stays the same if it's normalized again, and its shape belongs to its site. A shape that's next for an urgent handout has that address waiting. A claim or a rest is over before a job puts its address back in line.

**The rest is only tested:**
- Tests show where a link leads, which spellings are one address, which shape it has, and whether a scope's pattern matches it.
- They show what counts as a repeat, how long a rest is, and which addresses a retry takes.
- They show which site goes first, that shapes take turns, that a line's front is its oldest address, and that urgent places follow the order of marking.
- They show that claims do expire, that a new scope does finish applying, that each waiting address is handed out in the end, and that the limits end a rescue.
- They cover the counts and lists in replies, who may claim, read or give a role, and surviving a crash.

## Reference

NOTES.md has the rules that must always hold, and the details of normalizing, pacing and parking.

### The server

It listens on `HOST`:`PORT` (127.0.0.1:8080) and keeps its data in `DATA` (data/). For a public server, set `HOSTS` to its names and put it behind TLS. Rows are held in memory, where a million short addresses took under 300 MB. Set the memory limit as in `STET_MEMORY=2G`.

### Routes

The roles are newcomer, volunteer, coordinator and admin, and each may do what the earlier ones may. A `:domain` may have any spelling that `POST /sites` accepts, percent-encoded. Lists take a `limit` of 1 to 1,000 (100) and return `{items, next}`, where `next` is the following page's `from`, or null. A write that repeats an `idempotency-key` header within an hour gets its first reply.

| Route | Who | What it does |
|-|-|-|
| `GET /healthz` | anyone | Answers 200 while the server is ready |
| `POST /join`, `/login` | anyone | Takes `{name, password}`, and returns a `token` that lasts 30 days or until `POST /logout` |
| `POST /claims` | volunteer | Answers 201 with a `claim`, or 200 with a null one and a `wait_ms` |
| `POST /claims/:id/report` | its holder | Ends the claim with a report |
| `POST /claims/:id/links` | its holder | Takes `{links}` ahead of the report, for a page with over 2,000 |
| `GET /sites`, `/sites/:domain` | volunteer | Shows the settings, scope, slowdown and counts. `ever_saved` counts the addresses with a `last_saved` |
| `GET /sites/:domain/addresses` | volunteer | Lists addresses, by `state` and `shape` if they're given |
| `GET /address?url=` | volunteer | Shows one address |
| `GET /sites/:domain/shapes` | volunteer | Lists shapes, by `status` if it's given: `watched`, `parked` or `released` |
| `POST /sites` | coordinator | Takes `{domain, settings, scope}`, of which the last two are optional |
| `PATCH /sites/:domain/settings` | coordinator | Changes `gap_ms` (1000), `claim_seconds` (600), `trap_repeats` (10), `max_depth` (null), `shape_budget` (null) or `paused` |
| `PUT /sites/:domain/scope` | coordinator | Replaces the `{scope}`, for queued, deferred and excluded addresses too |
| `POST /seeds` | coordinator | Queues up to 1,000 starting `{urls}`. A known one becomes a starting address, but isn't fetched again for that |
| `POST /retries` | coordinator | Has up to 1,000 saved, redirected or missed `{urls}` fetched again, and skips any that are out of scope or too deep |
| `POST /urgent` | coordinator | Puts up to 1,000 `{urls}` at the front of their sites' lines |
| `POST /shapes/:id/release`, `/park` | coordinator | Releases or parks a shape with all of its addresses |
| `GET /members`, `PUT /members/:name/role` | coordinator | Lists members, or sets the `{role}` of someone lower |

### Reports

A report has the HTTP `status`, which is 0 if no complete response came, and with a 2xx a `fingerprint`. It may add up to 2,000 `links`, which may be relative to the page's address, `response_ms` to the first byte, and `retry_after_seconds`. Don't follow a redirect, but send its target as a link. All volunteers should fingerprint in the same way, ideally leaving out dates and adverts. The reply counts links as `queued`, `excluded` or `deferred` if they're new, and otherwise as `known`, `offsite` or `ignored`.

Once memory or the disk is full, a write that adds data gets 507, and saves nothing. A large one may get 500 with the `error` `unsure` instead, and then all of it or none was saved. Either way, the machine should keep its page and links.
1. Wait, and send the same request with the same `idempotency-key`. Without a key a repeat is still harmless: links count as `known`, and a report that was saved gets 404 `no_claim`. So does one that's too late, and `GET /address` shows which it was.
2. If it keeps failing, send all the links to `/claims/:id/links` in batches of about 100, and only then the report. A 3xx's report still needs its target.
3. If those fail too, stop claiming and tell a coordinator that the server needs more memory or disk. The claim expires, and its address is handed out again.

### Addresses, shapes and scopes

**An address** is `waiting`, `parked`, `claimed`, `resting` before another try, `saved`, `redirected`, `missed`, `excluded` by the scope, or `deferred` because it's in scope but deeper than `max_depth`.

Its `depth` and `found_on` say where it came from. A starting address has 0 and null. A link has its page as `found_on`, and is one deeper. If it has its page's own shape it has the same depth, so paging costs nothing, unless that shape is cut short with `/**`. A known address that's found at a smaller depth takes that depth and page, but those already found on it stay as they are.

Its `last_fetch` has the `volunteer`, `at`, `status` and `fingerprint` of its latest report. For a 3xx, `redirect_to` there is the first link that wasn't ignored, normalized, even if it's offsite. `last_saved` is its latest 2xx report, or null, so a page can be missed after a retry and still have a copy.

**A shape** has an `id`, a `pattern`, a `status`, its run of `repeats`, and `waiting`, which counts its waiting or parked addresses. `fetched` counts its 2xx and 3xx reports, retries included. `parked_for` is `repeats`, `budget` or `coordinator`, or null if it isn't parked.

**A scope** is up to 100 rules of the form `{action, host, path}`. The action is `include` or `exclude`. In the two patterns `*` stands for any text, and is the default. `path` has to match the whole normalized path and query. The first rule that matches decides, and an address that matches none is included.

### Urgent addresses

Send `/urgent` the most important page first, in any spelling. A site hands them out in the order in which they were first marked, at its usual pace, and their reports count like any other. An address shows `urgent` until it's saved, redirected or missed. The mark doesn't pass to its links or a redirect's target, and a retry doesn't bring it back.

The reply's `marked` and `skipped` add up to the number sent, and an invalid address refuses the whole batch with 400.
- **If one is skipped,** it's unknown or finished. Send it to `/seeds` or `/retries`, and mark it again.
- **If one isn't handed out,** look at its `state`. It holds up no others, and takes its place once it's `waiting`. So change the scope if it's `excluded`, send it to `/seeds` if it's `deferred`, and release its shape if it's `parked`.

### Traps whose pages all differ

Such a trap never reaches `trap_repeats`. Set both of these, since each stops what the other can't. Neither loses an address, so start low.

- **`max_depth`,** from 0 to 1,000, defers the addresses of a trap that makes ever more shapes, such as a broken relative menu. Count the clicks to the deepest real page, leaving out paging, and add one or two. Each level multiplies the cost: a menu of five links at depth 1 takes 156 handouts with a limit of 4, and 3,906 with 6.
- **`shape_budget`,** from 1 to 1,000,000, parks a shape once its `fetched` reaches that, which stops a dated calendar or an endless chain of redirects. Put it well above the largest real shape, such as twice the number of topics.

With 4 and 2,000, a forum of 1,000 topics beside that menu and a calendar is saved whole in 3,207 handouts.

    call $root /sites/old.example/settings -X PATCH --json '{"max_depth": 4, "shape_budget": 2000}'
    # {…"max_depth":4,"shape_budget":2000},…"applying_scope":true,…}

**To trace a trap,** list the site's `parked` or `deferred` addresses, and follow one's `found_on` back to the start. The first real page is the one that let the trap in. A scope rule, such as one that excludes `/cal/*`, then shuts it out.

    url=https://old.example/cal/2027/1
    while [ -n "$url" ]; do
      echo "$url"
      url=$(call $root /address -G --data-urlencode "url=$url" | field "['found_on'] or ''")
    done
    # https://old.example/cal/2027/1
    # https://old.example/

**To get back real pages that are `deferred`,** exclude the traps and then raise `max_depth`. Or send the pages to `/seeds`, or send the page that they were found on to `/seeds` and then `/retries`. **If they're parked for `budget`,** release their shape, since raising the budget releases nothing. Only a coordinator can park it again.

### Limits

**People**
- **Volunteers need approval.** Anyone may join, but can't claim until a coordinator makes them a volunteer.
- **No route changes a password,** and a new `ADMIN_PASSWORD` doesn't either.
- **Volunteers have no quota,** and no address is ever removed. So one faulty machine can fill the memory with links, and then only more memory lets new ones in.
- **An address isn't kept from a volunteer who got 403 for it.** So a banned machine can be handed it five times, and then it's missed. The sign is many `resting` or `missed` addresses whose `last_fetch` is one volunteer's 403. Have them stop that machine, or make them a `newcomer`, which stops all of theirs, and then retry those that were missed.

**Machines**
- **A machine must decode `&amp;`, and resolve links against `<base href>`, itself.** The link `/v?f=2&amp;t=5` is queued as `/v?amp;t=5&f=2`.
- **One bad link can refuse a whole report.** Half a surrogate pair gets 400, and a body of over 4 MiB gets 413. The claim stands, so send the report again without that link.
- **Links that are sent ahead of a report aren't grouped as a copy's are.** So a broken relative menu whose links are sent that way makes ever more shapes, until `max_depth` stops it.
- **A fetch that always outlasts `claim_seconds` is handed out for ever,** since an expired claim isn't a failure. Raise that setting, or exclude the address.

**Sites and redirects**
- **A site is a domain with its subdomains,** on any scheme and port. They share one gap and one scope.
- **A scope's pattern sees the sorted query,** so one in another order never matches. Write `/w?action=edit&title=*`, and not `/w?title=*&action=edit`.
- **A dead host spares its site only if it has never answered,** and another host of the site has. One that answers even once and then dies slows the whole site, so exclude it by scope.
- **Offsite links aren't queued,** so add a site's other domains before crawling it. A page that redirects only to a host with no site is missed. Add the site that its `redirect_to` names, and retry it.
- **A page that insists on its own spelling is missed.** If it redirects the normalized text to a session or another order of parameters, nothing can get it saved.
- **A redirect loop through a second address counts as redirected,** as with a cookie check, though neither page is saved.

**Traps**
- **Traps whose pages all differ are only stopped by `max_depth` and `shape_budget`,** which are off until a coordinator sets them. Until then they can crowd out the real pages.
- **An id with `-` or `_` is recognized by its look.** Unless it's a UUID, it needs 16 or more characters, a digit, and a small letter straight before a capital. That misses about one in 50 random ids of 22 characters, and any that's shorter than 16 or all in one case. Each of those makes a shape of its own, so set `max_depth` if a trap has many. It also takes a few titles for ids, so `/t/iPhone-12-review-and-photos` has the shape `/t/{id}`.

### Data from older builds

An upgrade leaves stored rows as they are. The proofs about keys, sites, scope, `max_depth`, the order of handouts and where `found_on` ends start from an empty store, so nothing checks them of an older build's rows.
- **Addresses keep their spellings and shapes.** A wrong one, such as `/index.php?page=2&threads/tea.12/`, is still handed out. Retry the pages that linked to it, to queue the right one beside it.
- **Addresses from a build without depths count as starting addresses,** so `max_depth` doesn't defer them. Exclude a trap's by scope. That build's shapes start with `fetched` 0, and have a null `parked_for` until they're parked again.
- **A redirect from a build without `redirect_to` keeps its state,** and has none. That build's addresses have a `last_saved` only if their last fetch was a 2xx.
- **A build without the rule on dead hosts recorded no answers,** so each host has to answer again.
