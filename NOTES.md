# Notes

## Open questions
- **Who may volunteer?** The spec doesn't say. A stranger could report a whole site as saved, so anyone may join, but a coordinator has to approve them before they can claim.
- **What is a site?** Here it's a domain with all of its subdomains, on any scheme and port, since those usually share servers.
- **What about a calendar whose pages all differ?** The spec parks only identical content, so such a calendar isn't parked automatically. Shapes take turns, so it can't starve the rest, and a coordinator can park it by hand.

## Rules that must always hold
1. An address is queued only once, however it was spelled and whoever found it.
2. Two handouts for a site are never closer than its gap, across all volunteers together.
3. No address is lost. A parked one is kept, and is handed out once it's released.
4. Nobody is sent to an address that is parked or out of scope.
5. An address counts as saved only if the volunteer who held its claim said so.
6. Only a coordinator changes a site's settings or scope, or releases a shape.
