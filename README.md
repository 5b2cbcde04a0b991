# Volunteer Crawl Frontier

An HTTP service for rescuing a website before it closes. It hands the site's addresses to volunteer archivists' machines at a polite pace, queues the links that they find, parks link traps and reports what's been saved and missed. It never fetches a page itself.

## Running it

    stet build
    ADMIN_NAME=root ADMIN_PASSWORD='choose a long one' tmp/main

It listens on `HOST`:`PORT` (127.0.0.1:8080) and keeps its data in `DATA` (data/). For a public server, set `HOSTS` to its names and put it behind TLS. Rows are held in memory, where a million short addresses took under 300 MB. `STET_MEMORY` sets the memory limit, as in `STET_MEMORY=2G`. Once memory or the disk is full, writes that add data get 507. As memory runs out, a large one may get 500 with the `error` `unsure` instead.

A coordinator sets up a site, and approves a volunteer:

    api=127.0.0.1:8080
    field() { python3 -c "import json, sys; print(json.load(sys.stdin)$1)"; }
    root=$(curl -s $api/login --json '{"name": "root", "password": "choose a long one"}' | field "['token']")
    ann=$(curl -s $api/join --json '{"name": "ann", "password": "another long one"}' | field "['token']")
    curl $api/members/ann/role -X PUT --oauth2-bearer $root --json '{"role": "volunteer"}'
    curl $api/sites --oauth2-bearer $root --json '{"domain": "old.example", "scope": [{"action": "exclude", "path": "/cart*"}]}'
    curl $api/seeds --oauth2-bearer $root --json '{"urls": ["https://old.example/"]}'

The volunteer's machine claims an address, fetches it and reports, over and over:

    id=$(curl -s $api/claims -X POST --oauth2-bearer $ann | field "['claim']['id']")
    curl $api/claims/$id/report --oauth2-bearer $ann --json '{"status": 200, "fingerprint": "9f2c", "links": ["about", "/cart", "/cal/2027/1"]}'
    curl $api/sites/old.example --oauth2-bearer $ann

## Routes

The roles are newcomer, volunteer, coordinator and admin, and each may do what the earlier ones may. A `:domain` may have any spelling that `POST /sites` accepts, percent-encoded. Lists take `limit` and `from`, and return `{items, next}`. A write that repeats an `idempotency-key` header within an hour gets its first reply.

| Route | Who | What it does |
|-|-|-|
| `POST /join`, `/login` | anyone | Takes `{name, password}`, and returns a `token` that lasts 30 days or until `POST /logout` |
| `POST /claims` | volunteer | 201 with `claim: {id, url, expires_at}`, or 200 with a null `claim` and a `wait_ms` |
| `POST /claims/:id/report` | its holder | Ends the claim. See below |
| `POST /claims/:id/links` | its holder | Takes more `{links}` before the report, for a page with over 2,000 |
| `GET /sites`, `/sites/:domain` | volunteer | Settings, scope, slowdown, how many `addresses` are in each state, and `ever_saved`, which counts those with a `last_saved` |
| `GET /sites/:domain/addresses` | volunteer | Lists addresses, by `state` and `shape` if they're given |
| `GET /address?url=` | volunteer | One address, and who last fetched and saved it |
| `GET /sites/:domain/shapes` | volunteer | Lists shapes, by `status` if it's given: `watched`, `parked` or `released` |
| `POST /sites` | coordinator | Takes `{domain, settings, scope}`, of which the last two are optional |
| `PATCH /sites/:domain/settings` | coordinator | Changes `gap_ms` (1000), `claim_seconds` (600), `trap_repeats` (10) or `paused` |
| `PUT /sites/:domain/scope` | coordinator | Replaces the `{scope}`, for queued and excluded addresses too |
| `POST /seeds` | coordinator | Queues up to 1,000 starting `{urls}` |
| `POST /retries` | coordinator | Has up to 1,000 saved, redirected or missed `{urls}` fetched again, and skips any that are out of scope |
| `POST /shapes/:id/release`, `/park` | coordinator | Releases or parks a shape with all of its addresses |
| `GET /members`, `PUT /members/:name/role` | coordinator | Lists members, or sets the `{role}` of someone lower |

**A report** has the HTTP `status`, which is 0 if no complete response came, and with a 2xx a `fingerprint`. It may add `links` as they're written in the page, `response_ms` to the first byte, and `retry_after_seconds`. Don't follow a redirect, but send its target as a link. All volunteers should fingerprint in the same way, ideally leaving out dates and adverts, since a trap is only noticed when fingerprints match.

**After a 507 or a 500 `unsure`,** a machine should keep its page and links, and try again. A 507 saved nothing. After `unsure`, either all of the request was saved or none of it was.
1. Wait, and send the same request again with the same `idempotency-key`. If it was saved, that gets its reply. Without a key a repeat is still harmless: links count as `known`, and a report that was saved gets 404 `no_claim`.
2. If it keeps failing, send the links to `/claims/:id/links` in smaller batches, such as 100, and then the report. Don't report before they've all been taken, or the page is saved without them. A 3xx's report still needs its target.
3. If those fail too, stop claiming and tell a coordinator, since the server needs more memory or disk. The claim expires, and its address is handed out again.

A report that gets `no_claim` may also have come too late. `GET /address` shows whether it's the `last_fetch`.

**An address** is `waiting`, `parked`, `claimed`, `resting` before another try, `saved`, `redirected`, `missed`, or `excluded` by the scope.

Its `last_fetch` has the `volunteer`, `at`, `status` and `fingerprint` of its latest report. For a 3xx, `redirect_to` there is the normalized text of the first link that wasn't ignored, even an offsite one, and otherwise it's null. Its `last_saved` has the `volunteer`, `at`, `status` and `fingerprint` of its latest 2xx report, or is null if it has had none. So a page can be missed after a retry, and still have a copy.

**A scope** is up to 100 rules of the form `{action, host, path}`. The action is `include` or `exclude`. In the two patterns `*` stands for any text, and is the default. `path` has to match the whole path and query. The first rule that matches decides, and an address that matches none is included.

NOTES.md has the details of normalizing, pacing and parking.

## Limits

- **Volunteers need approval.** Anyone may join, but can't claim until a coordinator makes them a volunteer.
- **Volunteers have no quota,** and no address is ever removed. So one faulty machine can fill the memory with links, and then only more memory lets new ones in.
- **An address isn't kept from a volunteer who got 403 for it.** So a banned machine can be handed the same address five times, and then it's missed. The sign is many `resting` or `missed` addresses whose `last_fetch` is a 403 from one volunteer. Have them stop that machine, or make them a `newcomer` by `PUT /members/:name/role`, which stops all of their machines on every site. Then send those that were missed to `POST /retries`. Resting and claimed ones come back by themselves.
- **A site is a domain with its subdomains,** on any scheme and port. They share one gap and one scope.
- **Offsite links aren't queued.** A link to a host with no site is only counted, as `offsite`, so add a site's other domains before crawling it. A page that redirects only to such a host is missed. Add the site that its `redirect_to` names, and retry it.
- **A page that insists on its own spelling is missed.** If it redirects the normalized text to a session or another order of parameters, nothing can get it saved.
- **A redirect loop through a second address counts as redirected,** as with a cookie check, though neither page is saved.
- **Traps whose pages all differ need a coordinator.** Such a calendar, or an endless chain of redirects, has one shape, which takes turns with the rest and can be parked by hand. Endless subdomains, and a broken relative menu whose pages all differ, make ever more shapes, so they can crowd out the real pages until a scope rule excludes them.

## What's proved

**Proved for every route and job,** taking the store library's word for what it does. Times are by the server's clock. The rules are in src/rules.stet and src/valid.stet.
- A stored address is never removed. It's kept under a text that the normalizer produced, and under the nearest site that its host belongs to. No new site takes it over.
- An address becomes saved, redirected, missed or resting only in a change by the volunteer who holds its unexpired claim, and only as the report that's recorded with it calls for. So a waiting or parked address leaves its line only by being handed out, or by being out of scope.
- Short of five failures, a 403 makes an address missed only if its previous report was another volunteer's 403.
- An address becomes redirected only if its report is recorded with a target that's another stored address.
- Each 2xx report becomes its address's `last_saved`, and nothing else changes that.
- Until a claim expires, only that report ends it, so nobody else is given its address. A claim is for whoever asked, and lasts its site's `claim_seconds`. No rest is cut short.
- A site's handouts are at least its `gap_ms` plus its slowdown apart, whoever asks, and there are none while it's paused or held. A hold is never shortened. A slowdown eases only in a change that records a report, and by at most a quarter, rounded up.
- Only an address that's waiting, in scope and in a shape that isn't parked is handed out, and only one that's out of scope becomes excluded. Once `applying_scope` is false, every waiting or parked address of that site is in scope, and no excluded one is.
- Only a coordinator or an admin adds a site, changes its settings or scope, releases a shape, parks a released one, or has a finished address fetched again. Anyone else's change can only park a watched shape whose repeats have reached `trap_repeats`.
- The counts that the queue runs on change in step with the rows that they count.

The proofs about keys, sites and scope start from an empty store, and show that each change keeps them true. Nothing checks them of rows that an older build saved.

**Proved of the functions that decide them,** for calls that don't panic. That the routes give those the right facts, and send their answers, is only tested.
- Adding addresses stores each one whose host has a site, and leaves each known one as it was, so the same text isn't queued twice.
- Whoever asks gets an address if some site is due, isn't paused or applying a scope, and counts a shape as ready. It's the address whose claim was stored.
- A report stores the status and fingerprint that it was given, and changes the pace of that address's site alone.
- A 3xx is redirected just if one of its links is another address that's stored or has a site. Its `redirect_to` is its first link that isn't ignored, and no other report has one.
- A retry either puts an address in line with no failures, or leaves it as it was.
- Strain lengthens a site's slowdown until that's two minutes, and a healthy fetch shortens it. A Retry-After holds the site for as long as it asks, and never sets a hold more than an hour ahead.
- A watched shape is parked when its run of repeats reaches the limit, and never by a page with new content.
- The first scope rule that matches decides, and an address that matches none is in scope.

**Checked on every call.** A change that fails one of these saves nothing.
- A new address's text stays the same if it's normalized again.
- A new address's shape belongs to its site.
- The job that requeues an address tests that its claim or rest is over. The proof above rests on that test, and not on the library's timer.

**Only tested:** which spellings normalize to the same text, which shape an address has, whether a scope's pattern matches an address, which links are ignored, what counts as strain or as a repeat, how long a rest is, that claims do expire and a new scope does finish applying, that each waiting or released address is handed out in the end, the order of handouts, the counts and lists that are reported, including `ever_saved`, who may claim or read, and surviving a crash. Nothing checks that a volunteer tells the truth, or stops fetching when a claim expires.
