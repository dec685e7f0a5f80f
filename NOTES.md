# Notes

## Open questions
None.

## Rules that must always hold
1. An event that I can reach from a root is never reclaimed, however I change references mid-cycle,
   and whatever I watch.
2. The collector never moves an event, or changes what it holds or what it refers to.
3. Every object sits on the ring exactly once, in one of the four stretches.
4. An event that I've let go of is free within two completed cycles, even if it's part of a loop,
   it's watched, or I leave notices untaken.
5. A call that's refused, as an allocation or a copy is in a dry pool, tells me so and changes
   nothing.
6. The collector never does more work than the dose that I grant, watches included, and nothing uses
   the heap or takes memory from the system once the pool is made, so I never hear a click.
7. A handle to a reclaimed event finds nothing, and never the event that took its place.
8. Each event that's reclaimed while watched gives me exactly one notice, with its own handle and
   last value, and I never get any other. So my program can't duplicate a pool, on purpose or by
   accident.
9. A copy starts with exactly its original's value and links, and making it changes no other value,
   link, root or watch.
10. If I follow README.md's example, each sample is released exactly once, and never while a note in
    the pool holds it. Its counting takes no memory from the heap once its blocks begin.

## Other rules
- Garbage can be read, edited and stored again until it's collected, and its links still lead to
  whole events.
- An event's two cycles don't start again when it's watched or its watch is cancelled. Nor do they
  when it's copied, unless its links lead back to it.
- A cycle takes at most one step for each watch that it began with, not counting those whose
  notices were ready.
- A dry pool doesn't start a collection, since that would be work that the host hadn't granted.
- A dose of 0 does nothing.
- A pool holds at most 4,294,967,294 events, since they're linked by 32-bit indexes. Its ring has
  one spare object beyond that capacity, which the census leaves out.
