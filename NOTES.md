# Notes

## Open questions
- **Should an address be kept from a volunteer who got 403 for it?** It isn't, so a banned machine can be handed the same address five times, and then it's missed. With three volunteers taking turns on 300 pages, and one of them banned, that lost 1 page. A machine that asks more often would lose more. A retry brings them back.

## Rules that must always hold
1. An address is queued only once, however it was spelled and whoever found it. It's kept under its normalized text, and under the site that its host belongs to.
2. Two handouts for a site are never closer than its gap plus its slowdown, across all volunteers together. A site that's paused or held hands out nothing. Nobody can lift a hold, and only a report eases a slowdown.
3. No address is lost. A parked one is kept, and is handed out once it's released. One is excluded only if it's out of scope.
4. Nobody is sent to an address that is parked, resting or out of scope, or that has a live claim.
5. An address counts as saved, redirected or missed only by the report of the volunteer who held its claim. Nothing else ends a claim before it expires.
6. Only a coordinator adds a site, changes its settings or scope, releases a shape, parks one that's released or under its limit, or has a finished address fetched again.
7. Short of five failures, 403s from just one volunteer never make an address missed.
8. An address becomes redirected only if its report leads to another address that we keep.
9. Once a page has been saved, the record of its latest copy is never lost. Only a later 2xx replaces it.

## Other rules
**Sites**
- A domain that already belongs to a site can't be added. A parent domain can, and gets only the hosts that had no site.
- A link to another site's host is queued under that site.
- After a scope changes, its site hands out nothing until `applying_scope` is false, which takes about 20 seconds for a million addresses. Claims that are already out stand.
- One starting address that's invalid or has no site refuses its whole batch. Starting addresses obey the scope.

**Normalizing**
- Only http and https addresses on a named host are taken, of up to 2,048 bytes once normalized. Other links are counted as `ignored`.
- A link leads where it would in a browser, so on an http page `http:/a` is `/a`, and `///old.example/a` names a host.
- The scheme and host are put in lower-case ASCII, `.` and `..` are resolved, escapes get one spelling, and the query is sorted by name.
- The fragment, a user and password, a default port, `utm_*`, `fbclid`, `gclid`, `msclkid`, `phpsessid` and `jsessionid` are dropped. Such a parameter ends at the next `&` or `;`.
- http and https, `www.`, a path's case and a final slash all make different addresses.
- Volunteers fetch the normalized text, and scope patterns are matched against it.

**Pacing and claims**
- The site that has been ready longest goes first. Its shapes take turns, and each gives its oldest address.
- Strain is no response, a 408, 429 or 5xx, a response that took 10 seconds, or a Retry-After. A 403 alone isn't. Strain adds a slowdown to the gap, which starts at a second and doubles up to two minutes. Each other report takes a quarter off.
- A Retry-After also holds the whole site for that long, up to an hour.
- A failure is no response, a 403, a 408, a 429 or a 5xx. After one, an address rests for 1, 5, 30 and then 180 minutes, and the fifth of any kind makes it missed. A retry starts the count again.
- A 403 makes an address missed at once only if its previous report, since any retry, was another volunteer's 403. Any other status that isn't a failure, a 2xx or a 3xx always does.
- A report's links are followed only with a 2xx or a 3xx.
- A 3xx is redirected if a link in that report is another address that we keep, new or known, in any state and under any site. Otherwise it's missed. Links that were sent before the report don't count.
- A redirect that an older build stored keeps its state, and has no `redirect_to`. An address from such a build has a `last_saved` only if its last fetch was a 2xx.
- An expired claim can't be reported. Its address rejoins the line, however often that happens.

**Traps**
- A shape is an address with the numbers, ids and English month names taken out of its path and query, and with no query values. Its path is cut short after six segments, or where a segment repeats.
- If a saved page is a copy of one that's two or more folders higher, the new links in its report that go deeper still share one shape. That's cut short at the original's depth, as in `/index.php/**`.
- A shape is parked after `trap_repeats` saved pages in a row whose fingerprints it had already yielded. Redirects and errors don't count either way.
- Addresses that are found later in a parked shape are parked too.
- A released shape is never parked again automatically.
