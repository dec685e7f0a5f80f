// This file is only here for its proofs, and the package's users can't import it. The pool is
// generic, so its claims are proved for the type that's named here.
import ./treadmill { Handle, Treadmill }

// Makes every call that a host might make on its audio thread.
pub fn audio_block(edit pool: Treadmill<Int, 2>, handle: Handle, slot: Size, dose: Size) {
  claim never allocates
  claim never frees
  claim terminates

  event = pool.allocate(pool.get(handle) else 0)
  pool.set_link(event, slot, pool.link(handle, slot))
  pool.set_root(slot, pool.root(slot))
  _ = pool.collect(dose)
  _ = (pool.has(event), pool.census(), pool.completed_cycles(), pool.root_count())
}
