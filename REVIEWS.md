# Reviews

## 2027-01-07, after copying was added
No bug found. Everything was tried from a separate project that imports the package.

- **Random calls against an independent model,** about 9 million, with stale handles, dry pools and full room among them. Pools had 0 to 130 events, and 0, 1, 2, 3, 9, 256, 257, 2,048 or 2,049 links. Values, links, failures, the two-cycle limit and each notice's order and timing all agreed.
- **Odd values,** copied, watched and reclaimed: optionals (`none` too), an empty record, NaN, ranged numbers, variants, tuples and an array of 48,000 floats. All came back intact, and `stet prove` passed for the five types that it was run on.
- **Memory,** by counting page faults, with values of up to 16 KB whose blank is zero, `none` or an empty case. Filling a new pool and posting its notices took no more memory, with huge pages or without.
- **A long session:** 20 million watched copies in a pool of two, over 60 million cycles, which fills the stamps. No stale handle found anything, and every notice was right.
- **The sizing rules,** for 30,000 random loads of watched copies. Nothing was refused.
- **Large pools:** chains of 3, 30 and 300 million copies were kept and then freed, at about 10 ns an event in each. The largest capacity needs more memory than the machine had, so it wasn't tried.

### For the owner to decide
README.md warns of each of these, so none counts as a bug, but each could hurt a user without an error.

1. **A handle from a replaced pool finds an unrelated event.** Allocate 60 in a pool of 1,000, replace the pool with a new one of that size, and allocate 72. The old handle equals the new one, `get` returns 72 for it, and `copy` copies that event. A host that rebuilds its pool on reload, and keeps a handle, plays or edits the wrong note. Should a pool refuse another's handles?
2. **A sample's notice comes while a copy still holds the sample.** Allocate 7, watch it, copy it, root only the copy and run three cycles. The notice for 7 is ready, and the rooted copy holds 7. The ticket asks for that, but a host that adds `copy` to README.md's example releases a sample that's still playing. Should the example count each sample's users?
3. **Copying an unreachable loop keeps it.** Watch a note that links to itself, root nothing, and copy it once in each cycle. After 1,000 cycles it's still there, so its sample hasn't come back. That follows from each copy linking to it, and needs no change unless you expected the two-cycle rule to cover it.
