# Volunteer Crawl Frontier

An HTTP service for rescuing a website before it closes. It hands the site's addresses to volunteer archivists' machines at a polite pace, queues the links that they find, parks link traps and reports what's been saved and missed. It never fetches a page itself.

## Running it

    stet build
    ADMIN_NAME=root ADMIN_PASSWORD='choose a long one' tmp/main

It listens on `HOST`:`PORT` (127.0.0.1:8080) and keeps its data in `DATA` (data/). For a public server, set `HOSTS` to its names and put it behind TLS. Rows are held in memory, where a million short addresses took under 300 MB. `STET_MEMORY` sets the memory limit, as in `STET_MEMORY=2G`. Once memory or the disk is full, writes that add data get 507. As memory runs out, a large one may get 500 with the `error` `unsure` instead.

A coordinator sets up a site, and approves a volunteer:

    api=127.0.0.1:8080
    field() { python3 -c "import json, sys; print(json.load(sys.stdin)$1)"; }
    root=$(curl -s $api/login --json '{"name": "root", "password": "choose a long one"}' | field "['token']")
    ann=$(curl -s $api/join --json '{"name": "ann", "password": "another long one"}' | field "['token']")
    curl $api/members/ann/role -X PUT --oauth2-bearer $root --json '{"role": "volunteer"}'
    curl $api/sites --oauth2-bearer $root --json '{"domain": "old.example", "scope": [{"action": "exclude", "path": "/cart*"}]}'
    curl $api/seeds --oauth2-bearer $root --json '{"urls": ["https://old.example/"]}'

The volunteer's machine claims an address, fetches it and reports, over and over:

    id=$(curl -s $api/claims -X POST --oauth2-bearer $ann | field "['claim']['id']")
    curl $api/claims/$id/report --oauth2-bearer $ann --json '{"status": 200, "fingerprint": "9f2c", "links": ["about", "/cart", "/cal/2027/1"]}'
    curl $api/sites/old.example --oauth2-bearer $ann

## Routes

The roles are newcomer, volunteer, coordinator and admin, and each may do what the earlier ones may. A `:domain` may have any spelling that `POST /sites` accepts, percent-encoded. Lists take `limit` and `from`, and return `{items, next}`. A write that repeats an `idempotency-key` header within an hour gets its first reply.

| Route | Who | What it does |
|-|-|-|
| `POST /join`, `/login` | anyone | Takes `{name, password}`, and returns a `token` that lasts 30 days or until `POST /logout` |
| `POST /claims` | volunteer | 201 with `claim: {id, url, expires_at}`, or 200 with a null `claim` and a `wait_ms` |
| `POST /claims/:id/report` | its holder | Ends the claim. See below |
| `POST /claims/:id/links` | its holder | Takes more `{links}` before the report, for a page with over 2,000 |
| `GET /sites`, `/sites/:domain` | volunteer | Settings, scope, slowdown, how many `addresses` are in each state, and `ever_saved`, which counts those with a `last_saved` |
| `GET /sites/:domain/addresses` | volunteer | Lists addresses, by `state` and `shape` if they're given |
| `GET /address?url=` | volunteer | One address, and who last fetched and saved it |
| `GET /sites/:domain/shapes` | volunteer | Lists shapes, by `status` if it's given: `watched`, `parked` or `released` |
| `POST /sites` | coordinator | Takes `{domain, settings, scope}`, of which the last two are optional |
| `PATCH /sites/:domain/settings` | coordinator | Changes `gap_ms` (1000), `claim_seconds` (600), `trap_repeats` (10), `max_depth` (null), `shape_budget` (null) or `paused` |
| `PUT /sites/:domain/scope` | coordinator | Replaces the `{scope}`, for queued, deferred and excluded addresses too |
| `POST /seeds` | coordinator | Queues up to 1,000 starting `{urls}`. A known one becomes a starting address, but isn't fetched again for that |
| `POST /retries` | coordinator | Has up to 1,000 saved, redirected or missed `{urls}` fetched again, and skips any that are out of scope or too deep |
| `POST /urgent` | coordinator | Puts up to 1,000 `{urls}` at the front of their sites' lines. See below |
| `POST /shapes/:id/release`, `/park` | coordinator | Releases or parks a shape with all of its addresses |
| `GET /members`, `PUT /members/:name/role` | coordinator | Lists members, or sets the `{role}` of someone lower |

**A report** has the HTTP `status`, which is 0 if no complete response came, and with a 2xx a `fingerprint`. It may add `links` as they're written in the page, `response_ms` to the first byte, and `retry_after_seconds`. Don't follow a redirect, but send its target as a link. All volunteers should fingerprint in the same way, ideally leaving out dates and adverts, since a repeat is only noticed when fingerprints match.

**After a 507 or a 500 `unsure`,** a machine should keep its page and links, and try again. A 507 saved nothing. After `unsure`, either all of the request was saved or none of it was.
1. Wait, and send the same request again with the same `idempotency-key`. If it was saved, that gets its reply. Without a key a repeat is still harmless: links count as `known`, and a report that was saved gets 404 `no_claim`.
2. If it keeps failing, send the links to `/claims/:id/links` in smaller batches, such as 100, and then the report. Don't report before they've all been taken, or the page is saved without them. A 3xx's report still needs its target.
3. If those fail too, stop claiming and tell a coordinator, since the server needs more memory or disk. The claim expires, and its address is handed out again.

A report that gets `no_claim` may also have come too late. `GET /address` shows whether it's the `last_fetch`.

**An address** is `waiting`, `parked`, `claimed`, `resting` before another try, `saved`, `redirected`, `missed`, `excluded` by the scope, or `deferred` because it's in scope but deeper than its site's `max_depth`. A page's links are counted as `queued`, `excluded` or `deferred` if they're new, and otherwise as `known`, `offsite` or `ignored`. `urgent` says whether it's marked to go first.

Its `depth` and `found_on` say where it came from. A starting address has 0 and null. A link has its page as `found_on`, and is one deeper. If it has its page's own shape it has the same depth, so paging costs nothing, unless that shape is cut short with `/**`. A known address that's found at a smaller depth takes that depth and page, but those already found on it stay as they are.

Its `last_fetch` has the `volunteer`, `at`, `status` and `fingerprint` of its latest report. For a 3xx, `redirect_to` there is the normalized text of the first link that wasn't ignored, even an offsite one, and otherwise it's null. Its `last_saved` has the `volunteer`, `at`, `status` and `fingerprint` of its latest 2xx report, or is null if it has had none. So a page can be missed after a retry, and still have a copy.

**A shape** has an `id`, a `pattern`, a `status`, its run of `repeats`, and `waiting`, which counts its waiting or parked addresses. `fetched` counts its 2xx and 3xx reports, retries included. `parked_for` is `repeats`, `budget` or `coordinator`, or null if it isn't parked.

**A scope** is up to 100 rules of the form `{action, host, path}`. The action is `include` or `exclude`. In the two patterns `*` stands for any text, and is the default. `path` has to match the whole path and query. The first rule that matches decides, and an address that matches none is included.

NOTES.md has the details of normalizing, pacing and parking.

## Saving the important pages first

A site may close at any hour. A coordinator marks the pages that matter most, in any spelling, with the most important first:

    curl $api/urgent --oauth2-bearer $root --json '{"urls": ["https://old.example/about", "https://old.example/rules"]}'

A site hands out its urgent addresses before its others, in the order in which they were marked, and at its usual pace. One that's marked again keeps its place. The mark lasts until the address is saved, redirected or missed, through expired claims, rests and restarts. It doesn't pass to the page's links or a redirect's target, and a retry doesn't bring it back.

The reply has `marked` and `skipped`, which add up to the number sent. An invalid address refuses the whole batch with 400.
- **If one is skipped,** it's unknown, saved, redirected or missed. Send it to `/seeds` if it's unknown, or to `/retries` to have it fetched again, and then mark it.
- **If one is marked but isn't handed out,** see its `state` in `GET /address`. A mark doesn't override the scope, `max_depth`, parking, a rest or a claim. The address goes first once it's `waiting`, so change the scope if it's `excluded`, send it to `/seeds` if it's `deferred`, and release its shape if it's `parked`.

## Traps whose pages all differ

Such a trap never reaches `trap_repeats`. Two more settings let the rescue end by itself. Both are null at first, for no limit. Set both, since each stops what the other can't:

| Setting | Stops | What's left is |
|-|-|-|
| `max_depth`, 0 to 1,000 | Traps that make ever more shapes, such as a broken relative menu or endless subdomains | `deferred` |
| `shape_budget`, 1 to 1,000,000 | Traps that stay in one shape, such as a dated calendar or an endless chain of redirects | `parked`, once the shape's `fetched` reaches the budget |

    curl $api/sites/old.example/settings -X PATCH --oauth2-bearer $root --json '{"max_depth": 4, "shape_budget": 2000}'

**Choosing them.** Neither loses an address, so start low.
- For `max_depth`, count the clicks from a starting address to the deepest real page, leaving out paging, and add one or two for redirects and attachments. Each level multiplies a trap's cost. A broken menu of five links that starts at depth 1 takes 156 handouts with a limit of 4, and 3,906 with 6.
- Put `shape_budget` well above the largest real shape, such as twice the number of topics. Each endless shape takes that many handouts, and any claims that were already out.

With 4 and 2,000, a forum of 1,000 topics beside that menu and a calendar is saved whole, and the rescue ends after 3,207 handouts.

**Tracing a trap to its door.** See what the limits stopped. Add `&shape=ID` to list one shape's addresses.

    curl "$api/sites/old.example/shapes?status=parked" --oauth2-bearer $root
    curl "$api/sites/old.example/addresses?state=parked" --oauth2-bearer $root
    curl "$api/sites/old.example/addresses?state=deferred" --oauth2-bearer $root

Take one of the trap's addresses, and follow `found_on` back to the start:

    url=https://old.example/cal/2027/1
    while [ -n "$url" ]; do
      echo "$url"
      url=$(curl -sG $api/address --oauth2-bearer $root --data-urlencode "url=$url" | field "['found_on'] or ''")
    done

The first real page in that list is the door, and the line above it is the link that let the trap in. A scope rule, such as one that excludes `/cal/*`, then shuts the trap out.

**Getting back real pages that a limit stopped.**
- If they're `deferred`, raise `max_depth` or set it to null, after excluding the traps. They're in line once `applying_scope` is false.
- To leave the limit as it is, send them to `POST /seeds`, which gives them depth 0. Or send the page that they were found on to `/seeds` and then to `/retries`, so that its links are found again at a smaller depth.
- If their shape is parked for `budget`, call `POST /shapes/:id/release`. Raising the budget releases nothing. No limit parks a released shape again, so if it turns out to be endless, park it by hand.

## Limits

- **Volunteers need approval.** Anyone may join, but can't claim until a coordinator makes them a volunteer.
- **Volunteers have no quota,** and no address is ever removed. So one faulty machine can fill the memory with links, and then only more memory lets new ones in.
- **An address isn't kept from a volunteer who got 403 for it.** So a banned machine can be handed the same address five times, and then it's missed. The sign is many `resting` or `missed` addresses whose `last_fetch` is a 403 from one volunteer. Have them stop that machine, or make them a `newcomer` by `PUT /members/:name/role`, which stops all of their machines on every site. Then send those that were missed to `POST /retries`. Resting and claimed ones come back by themselves.
- **A site is a domain with its subdomains,** on any scheme and port. They share one gap and one scope.
- **A dead host spares its site only if it has never answered,** and another host of the site has. One that answers even once and then dies slows the whole site, so exclude it by scope. Answers that an older build stored don't count, so after an upgrade each host has to answer again.
- **Offsite links aren't queued.** A link to a host with no site is only counted, as `offsite`, so add a site's other domains before crawling it. A page that redirects only to such a host is missed. Add the site that its `redirect_to` names, and retry it.
- **A page that insists on its own spelling is missed.** If it redirects the normalized text to a session or another order of parameters, nothing can get it saved.
- **A redirect loop through a second address counts as redirected,** as with a cookie check, though neither page is saved.
- **Traps whose pages all differ are only stopped by `max_depth` and `shape_budget`,** which are off until a coordinator sets them. Until then they can crowd out the real pages.
- **An id with `-` or `_` is recognized by its look.** Unless it's a UUID, it needs 16 or more characters, a digit, and a small letter straight before a capital. That misses about one in 50 random ids of 22 characters, and any that's shorter than 16 or all in one case. Each of those makes a shape of its own, so set `max_depth` if a trap has many. It also takes a few titles for ids, so `/t/iPhone-12-review-and-photos` has the shape `/t/{id}`, and is parked or released with the others there.
- **An upgrade leaves stored addresses as they are,** with their shapes. One that an older build spelled wrongly, such as `/index.php?page=2&threads/tea.12/`, is still handed out, and the right one is queued beside it when a link is next found. To find such links again, retry the pages that had them.
- **Addresses from a build without depths count as starting addresses,** and its shapes start with `fetched` 0 and a null `parked_for`. So `max_depth` doesn't defer a trap's addresses that were queued then. Exclude those by scope.

## What's proved

**Proved for every route and job,** taking the store library's word for what it does. Times are by the server's clock. The rules are in src/rules.stet and src/valid.stet.
- A stored address is never removed. It's kept under a text that the normalizer produced, and under the nearest site that its host belongs to. No new site takes it over.
- An address becomes saved, redirected, missed or resting only in a change by the volunteer who holds its unexpired claim, and only as the report that's recorded with it calls for. So a waiting or parked address leaves its line only by being handed out, or by being out of scope or too deep.
- An address's depth never grows, and following `found_on` always ends at a starting address.
- Short of five failures, a 403 makes an address missed only if its previous report was another volunteer's 403.
- An address becomes redirected only if its report is recorded with a target that's another stored address.
- Each 2xx report becomes its address's `last_saved`, and nothing else changes that.
- Until a claim expires, only that report ends it, so nobody else is given its address. A claim is for whoever asked, and lasts its site's `claim_seconds`. No rest is cut short.
- A site's handouts are at least its `gap_ms` plus its slowdown apart, whoever asks, and there are none while it's paused or held. A hold is never shortened. A slowdown eases only in a change that records a report, and by at most a quarter, rounded up.
- A host is on record as having answered just if a report on it had a status other than 0, and stays so. A status of 0 from it then always lengthens its site's slowdown, until that's two minutes. A status of 0 from a host that isn't on record, on a site where another is, leaves the slowdown as it was, unless the site is then held by a Retry-After.
- Only an address that's waiting, in scope, within its site's `max_depth` and in a shape that isn't parked is handed out. Only one that's out of scope becomes excluded, and only one that's in scope and too deep becomes deferred. Once `applying_scope` is false, every waiting or parked address of that site is in scope and within the limit, every deferred one is in scope and past it, and no excluded one is in scope.
- Only a coordinator or an admin adds a site or a starting address, changes a site's settings or scope, releases a shape, parks a released one, or has a finished address fetched again. Anyone else's change can only park a watched shape whose repeats have reached `trap_repeats`, or whose `fetched` has reached `shape_budget`, and `parked_for` then names a limit that it reached.
- Only a coordinator or an admin makes an address urgent. It keeps its mark and its place until it's saved, redirected or missed, and no address in one of those states is urgent.
- A site hands out its waiting urgent addresses first, in the order of their places, and that changes no shape's turn. With none, it hands out the address at the front of the shape whose turn it is. That places follow the order of marking, and that the front of a line is its oldest address, are only tested.
- Each change keeps two counts right: a shape's `waiting`, and how many of a site's shapes have an address to hand out.

The proofs about keys, sites, scope, `max_depth`, the order of handouts and where `found_on` ends start from an empty store, and show that each change keeps them true. Nothing checks them of rows that an older build saved.

**Proved of one step of a request,** if it doesn't panic. It's only tested that each request takes the right steps with the right facts, and sends their answers. For example, it's only tested that a report's links are all added, and that each saved page is checked for a repeat.
- Adding addresses stores each one whose host has a site, and changes only the `depth` and `found_on` of a known one, or the state of one that was deferred. So the same text isn't queued twice. A new one isn't urgent.
- A new address gets the `depth` and `found_on` that are described above, and a known one takes them just if it's entered as a starting address or found at a smaller depth.
- Whoever asks is given an address and its claim, if some site has one waiting, is due for a handout, and isn't paused or applying a scope. Storing that claim can still fail with 507.
- A report stores the status and fingerprint that it was given, and changes the pace of that address's site alone. A dead host's status of 0 with no Retry-After changes no pace, even while the site is held, and every other report counts as strain or as healthy.
- A 2xx or 3xx report adds one to its shape's `fetched`, and doesn't leave it watched at or over its budget. No other report changes that shape's count or status.
- A 3xx is redirected just if one of its links is another address that's stored or has a site. Its `redirect_to` is its first link that isn't ignored, and no other report has one.
- A retry either puts an address in line with no failures, or leaves it as it was. That it retries just the addresses that it should is only tested.
- Marking makes each listed address urgent unless it's unknown, saved, redirected or missed. It changes nothing else about an address, no unlisted address, and no shape's turn.
- Strain lengthens a site's slowdown until that's two minutes, and a healthy fetch shortens it. A Retry-After holds the site for as long as it asks, up to an hour.
- A watched shape is parked when its run of repeats reaches the limit, and never for repeats by a page with new content. Parking by hand makes `parked_for` `coordinator`, and a release clears it.
- The first scope rule that matches decides, and an address that matches none is in scope.

**Checked on every call.** A change that fails one of these saves nothing.
- A new address's text stays the same if it's normalized again.
- A new address's shape belongs to its site.
- When a shape is next for an urgent handout, it does have that urgent address waiting.
- The job that requeues an address tests that its claim or rest is over. The proof above rests on that test, and not on the library's timer.

**Only tested:**
- **Addresses:** where a link leads, which links are ignored, which spellings normalize to the same text, which shape an address has, and whether a scope's pattern matches it.
- **Reports:** what else counts as strain or as a repeat, how long a rest is, and that `repeats` is the reason when a report reaches both limits.
- **Order:** which site goes first, and that a shape's next turn comes after those of the others.
- **Finishing:** that claims do expire, that a new scope or limit does finish applying, that each waiting or released address is handed out in the end, and that the limits end a rescue.
- **Replies:** the counts and lists that are reported, including `ever_saved`, `marked` and `skipped`.
- **Access:** who may claim, read, or give someone a role.
- **Surviving a crash.**

Nothing checks that a volunteer tells the truth, or stops fetching when a claim expires.
