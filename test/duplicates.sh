#!/bin/sh
# A duplicate of a pool would repeat its notices and handles, so a host that makes one mustn't
# build. This uses a project of its own, since test code may copy what a program can't.
set -e
. ./host/setup.sh

# A host can't ask for a duplicate of a pool, or of anything that holds one.
expect_refused unmet-trait 'var saved = copy pool
  _ = (pool.collect(1000), saved.collect(1000))'
expect_refused unmet-trait 'var sampler = Sampler { pool }
  var saved = copy sampler
  _ = (sampler.pool.collect(1000), saved.pool.collect(1000))'
expect_refused unmet-trait 'var pools: List<Pool> = [pool]
  var saved = copy pools
  _ = (pools[0].collect(1000), saved[0].collect(1000))'

# Nor can it get one by using a pool's old name.
expect_refused use-after-move 'var undo = List<Pool>()
  undo.push(pool)
  _ = (pool.collect(1000), undo[0].collect(1000))'
expect_refused use-after-move 'var sampler = Sampler { pool }
  pool.set_root(0, note)
  _ = sampler.pool.collect(1000)'

# Generic code can only duplicate a type that says `Copy`, so this covers every library's calls, for
# pools of any shape and for whatever holds one.
for type in 'Pool' 'Treadmill<F32?, 0>' 'Treadmill<[u8; 3], 9>' 'Sampler' 'Pool?' '(Int, Pool)' \
  '[Pool; 2]' 'List<Pool>' 'Deque<Pool>' 'Map<Int, Pool>' 'Box<Pool>' 'Undo'; do
  expect_refused unmet-trait "needs_copy(List<$type>())" 'type Undo = nothing | saved(Pool)
fn needs_copy<T: Copy>(_items: [T]) {}'
done

# These are the other ways in which Stet would copy a value without being asked.
expect_refused use-after-move 'var saved = pool
  _ = (pool.collect(1000), saved.collect(1000))
  _ = Sampler { pool: saved }'
expect_refused use-after-move 'finish(pool)
  _ = pool.collect(1000)' 'fn finish(take pool: Pool) { _ = pool.collect(1000) }'
expect_refused use-after-move 'var quiet = Sampler { pool }
  var loud = Sampler { ..quiet, volume: 9 }
  _ = (quiet.pool.collect(1000), loud.pool.collect(1000))'
expect_refused borrow-conflict 'saved = pool
  _ = pool.collect(1000)
  _ = saved.census()'
expect_refused take-needed 'var pool_again = pool_of(Sampler { pool })
  _ = pool_again.collect(1000)' 'fn pool_of(sampler: Sampler) -> Pool { sampler.pool }'
expect_refused move-borrowed 'var pools = List.filled_by(2, _ => pool)
  _ = pools[0].collect(1000)'
expect_refused move-borrowed 'frozen = Frozen.of(pool)
  var sampler = Sampler { pool: frozen.value }
  _ = (sampler.pool.collect(1000), frozen.census())'
expect_refused const-owns '_ = empty.census()' 'const empty = Pool.new(4, 1, 0)'
