# Notes

## Open questions
- Is an event still garbage if the host keeps its handle and stores it again? SPEC.md doesn't say.
  Here it isn't: storing an event in a root or a link counts as using it, and all that it leads to,
  so their two cycles start again. That holds even if the event that it's stored in is unreachable,
  since the barrier can't know that. So a host that links an event from a new one in every cycle
  keeps it for good, though no root ever leads to either. The alternative is to forbid storing an
  unreachable event, but the pool couldn't check that, and a host's slip would leave a dangling
  link.
- Should a pool refuse another pool's handles? SPEC.md has only one pool. Here it doesn't, so if a
  host starts afresh with a new pool, its old handles can read, change and link unrelated new
  events. The alternative is for `new` to take an id that each handle carries and each call
  compares.

## Rules that must always hold
1. An event that I can reach from a root is never reclaimed, however I change references mid-cycle.
2. The collector never moves an event, or changes what it holds or what it refers to.
3. Every object sits on the ring exactly once, in one of the four stretches.
4. An event that I've let go of is free within two completed cycles, even if it's part of a loop.
5. If the pool is dry, allocation tells me so and changes nothing.
6. The collector never does more work than the dose that I grant, and nothing uses the heap or
   takes memory from the system once the pool is made, so I never hear a click.
7. A handle to a reclaimed event finds nothing, and never the event that took its place.

## Other rules
- A new event always outlives the cycle in which it was made, and so the next `collect`, even if
  nothing refers to it.
- Garbage can be read, edited and stored again until it's collected, and its links still lead to
  whole events.
- A dry pool doesn't start a collection, since that would be work that the host hadn't granted.
- A dose of 0 does nothing.
- A pool holds at most 4,294,967,294 events, since they're linked by 32-bit indexes. Its ring has
  one spare object beyond that capacity, which the census leaves out.
