# Notes

## Open questions
None.

## Rules that must always hold
1. **Queued once.** An address is queued only once, however it was spelled and whoever found it. It's kept under its normalized text, and under the site that its host belongs to.
2. **Nothing lost.** No address is lost, even to a limit on depth or a budget. A parked one is kept, and is handed out once it's released. One is excluded only if it's out of scope, and deferred only while it's too deep.
3. **Pace.** Two handouts for a site are never closer than its gap plus its slowdown, across all volunteers together. A site that's paused or held hands out nothing. Nobody can lift a hold, and only a report eases a slowdown.
4. **Handouts.** Nobody is sent to an address that is parked, resting, out of scope or deeper than its site's limit, or that has a live claim, even if it's urgent.
5. **Claims.** An address counts as saved, redirected or missed only by the report of the volunteer who held its claim. Nothing else ends a claim before it expires.
6. **Dead hosts.** A host has answered, for good, once any of its addresses, on any scheme or port, has been reported with a status other than 0. From then on its status of 0 always counts as strain. A host is dead if it has never answered, though another of its site has. Without a Retry-After, a dead host's status of 0 neither adds to the slowdown nor eases it, however long it took, but is still a failure of its address.
7. **403s.** Short of five failures, 403s from just one volunteer never make an address missed.
8. **Redirects.** An address becomes redirected only if its report leads to another address that we keep.
9. **Saved copies.** Once a page has been saved, the record of its latest copy is never lost. Only a later 2xx replaces it.
10. **Trails.** An address's depth never grows, and following `found_on` always ends at a starting address.
11. **Urgent addresses.** Only a coordinator makes an address urgent. It stays so, and keeps its place, until it's saved, redirected or missed. A site hands out its waiting urgent addresses first, in the order in which they were marked, and that uses up no shape's turn. With none waiting, its shapes take turns, and each gives its oldest address.
12. **Coordinators.** Only a coordinator adds a site or a starting address, changes a site's settings or scope, releases a shape, or has a finished address fetched again. Without one, a shape is parked only if it's watched and has reached its limit of repeats or its budget.

## Other rules
**Sites**
- A domain that already belongs to a site can't be added. A parent domain can, and gets only the hosts that had no site.
- A link to another site's host is queued under that site.
- After a site's scope is replaced, or its `max_depth` gets a new value, it hands out nothing until `applying_scope` is false, which takes about 20 seconds for a million addresses. Addresses that this lets in join their lines in the order of their text.
- A scope's `host` has to be in lower-case ASCII.
- One starting address that's invalid or has no site refuses its whole batch. Starting addresses obey the scope.
- An address that's listed twice for `/urgent` counts twice in the reply.

**Normalizing**
- Only http and https addresses on a named host are taken, of up to 2,048 bytes once normalized. Other links are counted as `ignored`. Volunteers are handed the normalized text.
- A link leads where it would in a browser, so on an http page `http:/a` is `/a`, and `///old.example/a` names a host.
- U+0000 to U+0020 are stripped from both ends of a link, or of an address that a coordinator gives. White space straight before a fragment is dropped too, though a browser would send it.
- The scheme and host are put in lower-case ASCII, `.` and `..` are resolved, and escapes get one spelling.
- Wherever an address or a domain is given, the host's escapes are decoded once, and the invisible characters that UTS 46 ignores are dropped. The joiners U+200C and U+200D aren't among those.
- The fragment, a user and password, a default port, `utm_*`, `fbclid`, `gclid`, `msclkid`, `phpsessid` and `jsessionid` are dropped. Such a parameter ends at the next `&` or `;`.
- The rest of the query is split at `&` and sorted by name, with no empty parts. But its first part stays first if it has a `/` and no `=`, as in `?threads/tea.12/&page=2`. Neither `%2F` nor `%3D` counts for that.
- http and https, `www.`, a path's case and a final slash all make different addresses.

**Depth**
- Whether a known link has its page's own shape goes by the shapes that the two are stored under.
- A shape counts as cut short if its path ends in `/**`, with or without a query, even where an address really ends that way.
- A known address that's found again at the same depth keeps its `found_on`, unless it's entered as a starting address.

**Pacing and reports**
- The site that has been ready longest goes first.
- Strain is no response, a 408, 429 or 5xx, a response that took 10 seconds, or a Retry-After. It adds a slowdown to the gap, which starts at a second and doubles up to two minutes, and each healthy report takes a quarter off. A Retry-After also holds the whole site for as long as it asks, up to an hour.
- A failure is no response, a 403, a 408, a 429 or a 5xx. After one, an address rests for 1, 5, 30 and then 180 minutes, and the fifth of any kind makes it missed. So does a 403 if the previous report was another volunteer's 403. A retry starts all of that again.
- A status that isn't a failure, a 2xx or a 3xx makes an address missed at once. So does a 3xx whose own report has no link to another address that we keep, in any state and under any site.
- A report's links are followed only with a 2xx or a 3xx.

**Traps**
- A shape is an address with the numbers, ids and English month names taken out of its path and query, and with no query values. An id with `-` or `_` is a whole run of those, letters and digits, which an escape ends. The path is cut short after six segments, or where a segment repeats.
- If a saved page is a copy of one that's two or more folders higher, its report's new links into subfolders share one shape. That's cut short after as many folders as the original is in, as in `/index.php/**`.
- A shape is parked after `trap_repeats` saved pages in a row whose fingerprints it had already yielded. Redirects and errors don't count either way.
- A shape's `fetched` counts even a 3xx that's missed, and goes on while the shape is parked or released.
- Addresses that are found later in a parked shape are parked too.
