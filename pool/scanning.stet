// The steps of `collect` that scan roots and events, singly or in batches, and that end a cycle.

part of treadmill

// Fewer roots or events than this are scanned one at a time.
const min_batch = 8

// A batch's scratch space should stay in the processor's nearest cache.
const max_targets = 2048

// Scans from one to `most` roots, and returns how many.
inline fn Treadmill.scan_roots(edit self, most: Size) -> Size {
  proved require 1 <= most <= @roots.size - @roots_scanned
  claim 1 <= result <= most, @as_plain() == (old self).as_plain().after(result)
  claim @scanned_so_far() == (old self).scanned_so_far() + result

  if most < min_batch or @targets.size < min_batch {
    proof @as_plain().stays_sound(1)
    @ring.shade(@roots[@roots_scanned])
    @roots_scanned += 1
    return 1
  }

  count = min(most, @targets.size)
  @scan_root_batch(count)
  count
}

fn Treadmill.scan_root_batch(edit self, count: Size) {
  proved require count <= @targets.size, count <= @roots.size - @roots_scanned
  claim @as_plain() == (old self).as_plain().after(count)
  claim @scanned_so_far() == (old self).scanned_so_far() + count

  proof {
    @as_plain().root_batch(count)
    @as_plain().stays_sound(count)
  }

  @targets[..count].copy_from(@roots[@roots_scanned..@roots_scanned + count])
  @ring.shade_all(edit @targets[..count])
  @roots_scanned += count
}

// Scans from one to `most` waiting events, and returns how many.
inline fn Treadmill.scan_events(edit self, most: Size) -> Size {
  proved require 1 <= most <= @ring.waiting, @roots_scanned == @roots.size
  claim 1 <= result <= most, @as_plain() == (old self).as_plain().after(result)
  claim @scanned_so_far() == (old self).scanned_so_far() + result

  if most < min_batch or @batch.size < min_batch {
    proof @as_plain().stays_sound(1)
    index = @ring.next_to_scan() else panic("no event is waiting")
    spec (marks, census) = (@ring.marks(), @ring.census())
    for slot in 0..link_count {
      invariant @ring.marks() == marks.shade_all(@link_lists[index][..slot])
      invariant @ring.census().scanned == census.scanned

      proof shading_frees_nothing(marks, @link_lists[index][..slot])
      @ring.shade(@links[place_of<link_count>(index, slot)])
    }

    return 1
  }

  count = min(most, @batch.size)
  @scan_event_batch(count)
  count
}

// Does the same as scanning that many events one at a time. But nothing here branches on a color or
// waits for the read before it, so many cache misses overlap.
fn Treadmill.scan_event_batch(edit self, count: Size) {
  proved require 1 <= count <= min(@batch.size, @ring.waiting), @roots_scanned == @roots.size
  claim @as_plain() == (old self).as_plain().after(count)
  claim @scanned_so_far() == (old self).scanned_so_far() + count

  proof {
    @as_plain().object_batch(count)
    @as_plain().targets_are_in_use(count)
  }

  @ring.next_batch(edit @batch[..count])
  prove @batch[..count] == (old self).ring.marks().waiting[..count]
  gather_links<link_count>(
    @batch[..count],
    @links,
    edit @targets[..count * link_count],
    @link_lists,
  )
  @ring.shade_all(edit @targets[..count * link_count])

  // An importer proves this again for its own pool, and without these steps that can run too long.
  proof {
    prove @as_plain() == (old self).as_plain().after(count)
    prove @as_plain().is_sound() by { (old self).as_plain().stays_sound(count) }
  }
}

fn gather_links<n>(
  batch: [u32],
  links: [u32],
  edit targets: [u32],
  lists: ProofOnly<List<List<u32>>>,
) {
  require targets.size == batch.size * n
  proved require are_link_lists<n>(lists, links), every index in batch { index < lists.size }
  claim targets == targets_of(lists, batch)

  for at, index in batch {
    // An importer proves this for its own n, so it isn't left for the prover to find.
    invariant targets[..at * n] == targets_of(lists, batch[..at])

    // An object's links are side by side.
    prove links[Int(index) * n..Int(index) * n + n] == lists[index]
    targets[at * n..at * n + n].copy_from(links[Int(index) * n..Int(index) * n + n])
  }
}

// Frees every event that's still unvisited, and returns how many those are.
inline fn Treadmill.complete_cycle(edit self) -> Size {
  proved require @roots_scanned == @roots.size, @ring.waiting == 0, @watches.unchecked == 0
  claim @as_plain() == (old self).as_plain().step()
  claim @completed_cycles() == (old self).completed_cycles() + 1

  proof @as_plain().stays_sound(1)
  @roots_scanned = 0
  @watches.uncheck_all()
  @ring.flip()
}
