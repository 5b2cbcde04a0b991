# Reviews

## 2027-01-07, at ffd4b1f

I found one bug, which is small. Paths below are on `http://a.example`.

**Tried on the built server, with nothing wrong:**
- 175 random rescues of 300 steps, against a separate model written from NOTES.md. They mixed marks, claims, reports, retries, scopes, both limits, parking and kills, and compared each handout, and the lists and counts.
- 300,000 generated links, of which none broke its batch, and the longest addresses.
- A million addresses: lists, marking, a kill while a new `max_depth` was being applied, and 16 callers claiming and reporting at once.
- Strangers and each role, misspelled fields, an `idempotency-key` across a kill, and the largest Retry-After.
- Full memory, a journal cut short, a second server on the same folder, and data from the build at cb63739.

### Bugs

**1. A link is dropped if its host is spelled in some ways that a browser accepts.** Add the sites `münchen.example` and `a.example`, claim a page, and report a 200 with these links:

| Link | Right answer | What it did |
|-|-|-|
| `http://m%C3%BCnchen.example/x` | Queue `http://xn--mnchen-3ya.example/x` | Counted it as `ignored` |
| `http://a.exam\u00adple/x`, with a soft hyphen | Queue `http://a.example/x` | Counted it as `offsite`, reading the host as `a.xn--example-oka` |
| `http://a.example\u200b/y`, with a zero-width space | Queue `http://a.example/y` | Counted it as `offsite` |

NOTES.md says that a link leads where it would in a browser, and the URL Standard has a browser decode a host's escapes and drop those two characters. Any tool that percent-encodes a whole link writes the first form. Unless another link leads to it, the page is never fetched, and isn't listed as missed.

With the first form, a 301 made its page `missed` with a null `redirect_to`, and `/seeds` gave 400. `POST /sites` with `z.example\u200b` gave 201 for `z.xn--example-6z6c`.

### For the owner to decide

Each of these was seen, and could cost pages. They're deliberate, or the rules leave them open.

1. **Should a mark pass to a redirect's target?** With 2,000 topics waiting, I marked another, which gave a 301 to a new topic. Its target was handed out after all 2,000. That's the wait that the ticket was meant to end, and redirects to https or a final slash are common.
2. **Should a report be able to give the page's `<base href>`?** README.md says to send links as they're written, and a `base` field gets 400. So `threads/1/` on `/forums/x/` is queued as `/forums/x/threads/1/`, where a base of `/` means `/threads/1/`. A machine could resolve such links itself, but nothing tells it to.
3. **Should claims go on when memory is full?** With `STET_MEMORY=200M`, one claim's links filled it at 1.1 million addresses. `/urgent` still answered `marked` 1, but `POST /claims` got 507. So one faulty machine can stop the whole rescue, while README.md's Limits only says that new addresses are kept out. A restart with more memory mended it.
4. **Should a smaller depth pass on to the pages already found?** With `max_depth` 3, `/topic` was saved at depth 3, so its link `/photo` was deferred. A later page brought `/topic` to depth 2, but `/photo` stayed deferred at 4, though it's three clicks from the start.
5. **Should urgent addresses be exempt from a budget?** With `shape_budget` 3, ten of one shape were `marked`. Three were saved, and seven were parked.
6. **Should a `%` that begins no escape be left as it is?** The link `/s?q=%u0416`, as JavaScript's `escape` writes it, is handed out as `/s?q=%25u0416`. A browser sends it unchanged, so a site that reads `%u` would give another page. The links `/#!/a` and `/#!/b` both become `/`.
7. **Should these show as missed?** Two pages that redirect to each other end as 2 `redirected`, 0 `saved` and 0 `missed`. Thirty pages behind one login page that answers 200 end as 11 `saved` and 19 `parked`.
8. **Should one or two volunteers' reports count for so much?** Two machines' 403s, a minute apart, made an urgent page `missed`, and ended its mark. One report's Retry-After held a site for an hour, which not even an admin can lift.
9. **Should an upgrade normalize the stored addresses again?** The build at cb63739 stored `/w?a=1;PHPSESSID=9`. It's still listed and handed out, but `/urgent` skips it, and `/seeds` queues `/w?a=1` beside it.
