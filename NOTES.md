# Notes

## Open questions
None.

## Rules that must always hold
1. An event that I can reach from a root is never reclaimed, however I change references mid-cycle,
   and whatever I watch.
2. The collector never moves an event, or changes what it holds or what it refers to.
3. Every object sits on the ring exactly once, in one of the four stretches.
4. An event that I've let go of is free within two completed cycles, even if it's part of a loop,
   it's watched, or I leave notices untaken.
5. If the pool is dry, allocation tells me so and changes nothing.
6. The collector never does more work than the dose that I grant, watches included, and nothing uses
   the heap or takes memory from the system once the pool is made, so I never hear a click.
7. A handle to a reclaimed event finds nothing, and never the event that took its place.
8. Each event that's reclaimed while watched gives me exactly one notice, with its own handle and
   last value. I never get any other notice.
9. A copy starts with exactly its original's value and links, and making it changes no other value,
   link, root or watch.
10. A copy that fails changes nothing.
11. My program can't duplicate a pool, on purpose or by accident, so no notice ever reaches me twice.
12. If I follow README.md's example, each sample is released exactly once, and never while a note in
    the pool holds it. Its counting takes no memory from the heap once its blocks begin.

## Other rules
- A new event, whether allocated or copied, always outlives the cycle in which it was made, and so
  the next `collect`, even if nothing refers to it.
- Garbage can be read, edited and stored again until it's collected, and its links still lead to
  whole events.
- Storing an event in a root or a link counts as using it and all that it leads to, so their two
  cycles start again, even if it's stored in garbage. Watching it or cancelling its watch doesn't.
- Copying an event, even garbage, stores each event that it links to, so their two cycles start
  again. The original's don't, unless its links lead back to it.
- A copy isn't watched, and takes up no room for watches.
- Copying with a stale handle fails as reclaimed, even if the pool is dry too.
- A notice is ready by the end of the cycle after the one that reclaimed its event, and comes before
  those of any later cycle. It waits until it's taken, and takes up its watch's room until then.
- A cycle takes at most one step for each watch that it began with, not counting those whose
  notices were ready. Room that isn't used costs no steps.
- A dry pool doesn't start a collection, since that would be work that the host hadn't granted.
- A dose of 0 does nothing.
- A pool holds at most 4,294,967,294 events, since they're linked by 32-bit indexes. Its ring has
  one spare object beyond that capacity, which the census leaves out.
