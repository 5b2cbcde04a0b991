# Reviews

## 2027-01-07, at ffd4b1f

I found one bug, which is small. Paths below are on `http://a.example`.

**Tried on the built server, with nothing wrong:**
- 175 random rescues of 300 steps, against a separate model written from NOTES.md. They mixed marks, claims, reports, retries, scopes, both limits, parking and kills, and compared each handout, and the lists and counts.
- 300,000 generated links, of which none broke its batch, and the longest addresses.
- A million addresses: lists, marking, a kill while a new `max_depth` was being applied, and 16 callers claiming and reporting at once.
- Strangers and each role, misspelled fields, an `idempotency-key` across a kill, and the largest Retry-After.
- Full memory, a journal cut short, a second server on the same folder, and data from the build at cb63739.

### Bugs

**1. A link is dropped if its host is spelled in some ways that a browser accepts.** Add the sites `münchen.example` and `a.example`, claim a page, and report a 200 with these links:

| Link | Right answer | What it did |
|-|-|-|
| `http://m%C3%BCnchen.example/x` | Queue `http://xn--mnchen-3ya.example/x` | Counted it as `ignored` |
| `http://a.exam\u00adple/x`, with a soft hyphen | Queue `http://a.example/x` | Counted it as `offsite`, reading the host as `a.xn--example-oka` |
| `http://a.example\u200b/y`, with a zero-width space | Queue `http://a.example/y` | Counted it as `offsite` |

NOTES.md says that a link leads where it would in a browser, and the URL Standard has a browser decode a host's escapes and drop those two characters. Any tool that percent-encodes a whole link writes the first form. Unless another link leads to it, the page is never fetched, and isn't listed as missed.

With the first form, a 301 made its page `missed` with a null `redirect_to`, and `/seeds` gave 400. `POST /sites` with `z.example\u200b` gave 201 for `z.xn--example-6z6c`.

### For the owner to decide

Each of these was seen, and could cost pages. They're deliberate, or the rules leave them open.

1. **Should a mark pass to a redirect's target?** With 2,000 topics waiting, I marked another, which gave a 301 to a new topic. Its target was handed out after all 2,000. That's the wait that the ticket was meant to end, and redirects to https or a final slash are common.
2. **Should a report be able to give the page's `<base href>`?** README.md says to send links as they're written, and a `base` field gets 400. So `threads/1/` on `/forums/x/` is queued as `/forums/x/threads/1/`, where a base of `/` means `/threads/1/`. A machine could resolve such links itself, but nothing tells it to.
3. **Should claims go on when memory is full?** With `STET_MEMORY=200M`, one claim's links filled it at 1.1 million addresses. `/urgent` still answered `marked` 1, but `POST /claims` got 507. So one faulty machine can stop the whole rescue, while README.md's Limits only says that new addresses are kept out. A restart with more memory mended it.
4. **Should a smaller depth pass on to the pages already found?** With `max_depth` 3, `/topic` was saved at depth 3, so its link `/photo` was deferred. A later page brought `/topic` to depth 2, but `/photo` stayed deferred at 4, though it's three clicks from the start.
5. **Should urgent addresses be exempt from a budget?** With `shape_budget` 3, ten of one shape were `marked`. Three were saved, and seven were parked.
6. **Should a `%` that begins no escape be left as it is?** The link `/s?q=%u0416`, as JavaScript's `escape` writes it, is handed out as `/s?q=%25u0416`. A browser sends it unchanged, so a site that reads `%u` would give another page. The links `/#!/a` and `/#!/b` both become `/`.
7. **Should these show as missed?** Two pages that redirect to each other end as 2 `redirected`, 0 `saved` and 0 `missed`. Thirty pages behind one login page that answers 200 end as 11 `saved` and 19 `parked`.
8. **Should one or two volunteers' reports count for so much?** Two machines' 403s, a minute apart, made an urgent page `missed`, and ended its mark. One report's Retry-After held a site for an hour, which not even an admin can lift.
9. **Should an upgrade normalize the stored addresses again?** The build at cb63739 stored `/w?a=1;PHPSESSID=9`. It's still listed and handed out, but `/urgent` skips it, and `/seeds` queues `/w?a=1` beside it.

## 2027-01-07, at c80324b

A second review of the same code, which looked where the first didn't. I found two bugs, of which the first can stall a rescue. Paths are on `http://a.example`, and settings are the defaults unless they're given, apart from a shorter gap.

**Tried on the built server, with nothing wrong:**
- Endless calendars with identical pages, in ten styles of date. Each was parked.
- Single links of nearly 4 MB, paging past the longest addresses, and the largest scope applied to them.
- Four million addresses, with filtered lists and a kill. 20,000 claims on 20 sites, by 16 callers, that all expired while the server was down.
- A data folder reached through a link or replaced while in use, and a write that failed for lack of room. No write that had succeeded was lost.
- A stranger who takes the admin's name first, odd names, a newcomer's flood of idempotency keys, and one key used by two people or for two requests.
- Domains and fingerprints that begin alike, nulls in settings, and README.md's `curl` commands.

I couldn't change the built server's clock, so a clock that jumps is untried.

### Bugs

**1. A calendar of identical pages isn't stopped if its ids can have `-` or `_`, and it crowds out the real pages.** Start at `/cal/start` and 200 topics, `/t/0` to `/t/199`, each with its own fingerprint and no links. Report each `/cal` page as a 200 with the fingerprint `empty`, and the links `/cal/ID/1`, `/cal/ID/2` and `/cal/ID/3`. ID is a session that's new on each page: the first 16 bytes of the SHA-256 of the handout's number in decimal, counting from 1.

| ID is written in | Handouts | Topics saved | Shapes |
|-|-|-|-|
| hex | 212, and the rescue ended | 200 | 3 |
| URL-safe base64, with no padding | 10,000, when I stopped with 4,338 waiting | 35 | 4,553 |

The second row should be like the first. SPEC.md says that endless calendars are set aside, NOTES.md says that a shape has its ids taken out, and README.md says that the limits are needed for traps whose pages all differ. But `/cal/Zk3xQp9LmWv7RtYbN4sD2A/1` has the shape `/cal/{id}/{n}`, while `/cal/Zk3xQp9LmW-7RtYbN4sD2A/1` has `/cal/Zk{n}xQp{n}LmW-{n}RtYbN{n}sD{n}A/{n}`. About half of such ids have one of those two characters.

At the default gap, that's nearly three hours for 35 topics. A `shape_budget` of 2,000 changed nothing. Adding a `max_depth` of 4 did end it, with every topic saved.

**2. A link with a control character at either end leads to the wrong address.** This one is small. Claim `/start`, and send these links, where `\b` is U+0008:

| Link | Right answer | What it queued |
|-|-|-|
| `\bhttp://a.example/x` | `/x` | `/%08http://a.example/x` |
| `/y\b` | `/y` | `/y%08` |

NOTES.md says that a link leads where it would in a browser, and the URL Standard strips U+0000 to U+0020 from both ends. Python's `urljoin` agrees on the first row, but I didn't run a browser. U+0000, U+0001 and U+001F were kept too. Unless another link leads to the real page, it's never fetched.

### For the owner to decide

Each of these was seen, and could cost pages. They're deliberate, or the rules leave them open.

1. **Should a dead subdomain slow the whole site?** At the default gap, 1,000 healthy topics each linked to one picture on `img.a.example`, which gave no response. After eight minutes the slowdown was at its limit of two minutes, and 14 topics had been saved. Excluding that host left the slowdown as it was, and a coordinator can't reset it.
2. **Should a page that outlasts its claim be handed out for ever?** With `claim_seconds` 1, I reported `/big.zip` late seven times. It was then `waiting`, with no failures and no `last_fetch`, so nothing shows a coordinator that it's stuck. A claim can't be extended, and the same goes for any download that takes over ten minutes by default.
3. **Should names after a `;` count toward a shape?** `/index.php?action=profile;u=1` and `/index.php?action=dlattach;attach=1` both have the shape `/index.php?action`. On a forum of 100 topics, profiles that all gave one login page parked that shape, with its attachments and its endless calendar. They can only be released together.
4. **Should a query's first part stay first if it has no `=`?** `/index.php?threads/tea.12/&page=2` is handed out as `/index.php?page=2&threads/tea.12/`. A forum that reads its route from the start of the query would give another page, and that would count as saved.
5. **Should a scope pattern's query be sorted too?** A rule to exclude `/w?title=*&action=edit` was accepted, but `/w?title=Tea&action=edit` was queued and handed out, since its normalized text has `action` first.
6. **Who decodes `&amp;`?** README.md says to send links as they're written, and `/v?f=2&amp;t=5` is queued as `/v?amp;t=5&f=2`. A page that linked to itself with one more `amp;` each time took 506 handouts of identical content, each in a new shape.
7. **Should links sent to `/claims/:id/links` be grouped like a report's?** A broken menu of eight relative links, with identical pages, was parked after 84 handouts when the links came in the reports. Sent ahead, as README.md advises after a 507, they were still going after 3,000, with 21,001 waiting.
8. **Should one bad link refuse its whole report?** A link with half of a surrogate pair, which is how Python can keep a byte that isn't UTF-8, gets 400 and isn't counted as `ignored`. One `data:` link of 4.3 MB gets 413. README.md mentions neither, and a machine that gives up leaves the page to be handed out again, as in question 2.
9. **How is an admin shut out, if their password leaks?** No route changes a password. After a restart with a new `ADMIN_PASSWORD`, only the old one worked. A second admin, added by a new `ADMIN_NAME`, got 403 `outranked` on trying to demote the first.
