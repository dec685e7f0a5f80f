# Reviews

## 2027-01-07, after copying was added
No bug found. Everything was tried from a separate project that imports the package.

- **Random calls against an independent model,** about 9 million, with stale handles, dry pools and full room among them. Pools had 0 to 130 events, and 0, 1, 2, 3, 9, 256, 257, 2,048 or 2,049 links. Values, links, failures, the two-cycle limit and each notice's order and timing all agreed.
- **Odd values,** copied, watched and reclaimed: optionals (`none` too), an empty record, NaN, ranged numbers, variants, tuples and an array of 48,000 floats. All came back intact, and `stet prove` passed for the five types that it was run on.
- **Memory,** by counting page faults, with values of up to 16 KB whose blank is zero, `none` or an empty case. Filling a new pool and posting its notices took no more memory, with huge pages or without.
- **A long session:** 20 million watched copies in a pool of two, over 60 million cycles, which fills the stamps. No stale handle found anything, and every notice was right.
- **The sizing rules,** for 30,000 random loads of watched copies. Nothing was refused.
- **Large pools:** chains of 3, 30 and 300 million copies were kept and then freed, at about 10 ns an event in each. The largest capacity needs more memory than the machine had, so it wasn't tried.

### For the owner to decide
README.md warns of each of these, so none counts as a bug, but each could hurt a user without an error.

1. **A handle from a replaced pool finds an unrelated event.** Allocate 60 in a pool of 1,000, replace the pool with a new one of that size, and allocate 72. The old handle equals the new one, `get` returns 72 for it, and `copy` copies that event. A host that rebuilds its pool on reload, and keeps a handle, plays or edits the wrong note. Should a pool refuse another's handles?
2. **A sample's notice comes while a copy still holds the sample.** Allocate 7, watch it, copy it, root only the copy and run three cycles. The notice for 7 is ready, and the rooted copy holds 7. The ticket asks for that, but a host that adds `copy` to README.md's example releases a sample that's still playing. Should the example count each sample's users?
3. **Copying an unreachable loop keeps it.** Watch a note that links to itself, root nothing, and copy it once in each cycle. After 1,000 cycles it's still there, so its sample hasn't come back. That follows from each copy linking to it, and needs no change unless you expected the two-cycle rule to cover it.

## 2027-01-07, a second look
No bug found. This looked where the review above didn't, mostly from projects that import the package.

- **An importer's proofs and releases.** `stet prove` passed with 3, 4, 5, 16, 64, 257 and 2,049 links, in 9 to 25 seconds. Three programs were released and ran correctly, and one claimed `never allocates` of its own audio code.
- **JavaScript and Wasm.** Four random sessions of 200,000 blocks gave the same answers as a native build. In all three, 18 million watched events in a pool of one filled the stamps, and no stale handle found anything.
- **Holding a value from `get`** while its event is reclaimed and its memory reused. A read keeps the old value without copying the pool, and the compiler refuses an edit.
- **Tasks.** Four shared one pool, and their million watched notes gave a million notices. Four more each copied a value of 192 KB in a pool of their own.
- **Very large values.** Those of up to 8 MB were copied, and gave their notices. With values of up to 4 MB, `strace` showed no request for memory after `new`.
- **Most of the pool waiting at once,** in shuffled trees of up to 4 million watched events with eight links. There was one root, or one for each event, and doses ran from 1 to 2^56. Every value and notice was right. A step averaged 7 to 19 ns in a pool of 1,000, and 61 to 132 ns in the largest.
- **README.md's figures.** An event took the memory that it says, in a release too. Three benchmarks give the same answers as before copying was added, and take the same time, within this machine's noise.

### For the owner to decide
These follow from the rules, so none counts as a bug, but each could hurt a user. The three above are still open.

4. **Undoing by restoring a saved pool repeats notices and handles.** Watch a note, keep `saved = copy pool`, run three cycles and take the notice. Restore `saved` and run three more, and the same notice comes again, so README.md's example would release its sample twice. Likewise, save a pool, allocate 60, restore it and allocate 72: the handle of 60 finds 72. README.md warns about a replaced pool's handles, but not about its notices. Should it, or should a pool be impossible to copy?
5. **An unrooted phrase that keeps growing is never freed.** In a pool of 1,000 with empty roots, allocate a note in each block, link it to the one before and complete a cycle. After 999 cycles nothing has been freed and the pool is dry, though no note was ever reachable. Two more cycles free all 1,000. This is gap 3 without copying, and a host could meet it by clearing a voice's root while that voice goes on recording. README.md says to root each new event, but should it name this result?
6. **A handle inside a value doesn't keep its event.** Root a note whose `echo` field holds another's handle, and run two cycles. The echo has gone, and nothing says so until `get` returns none. README.md warns of it, and it needs no change unless you want such values refused.

## 2027-01-07, the owner's answers
None of those six is still open.

- **1, 3 and 6** stay as they are. A pool needn't refuse another's handles, copying an unreachable loop keeps it, and a handle inside a value doesn't keep its event. README.md now says how to start over without replacing the pool.
- **2:** README.md's example counts each sample's users.
- **4:** A pool can't be duplicated.
- **5:** README.md names this result.
