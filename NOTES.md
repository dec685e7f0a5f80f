# Notes

## Open questions
- Is an event still garbage if the host keeps its handle and stores it again? SPEC.md doesn't say.
  Here it isn't: storing an event in a root or a link counts as using it, and all that it leads to,
  so their two cycles start again. That holds even if the event that it's stored in is unreachable,
  since the barrier can't know that.

## Rules that must always hold
1. An event that I can reach from a root is never reclaimed, however I change references mid-cycle.
2. The collector never moves an event, or changes what it holds or what it refers to.
3. Every object sits on the ring exactly once, in one of the four stretches.
4. An event that I've let go of is free within two completed cycles, even if it's part of a loop.
5. If the pool is dry, allocation tells me so and changes nothing.
6. The collector never does more work than the dose that I grant, and nothing uses the heap once
   the pool is made, so I never hear a click.
7. A handle to a reclaimed event finds nothing, and never the event that took its place.
