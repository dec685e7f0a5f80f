// Moves a pool into a list and out again, replaces it, and shares another among tasks.
import tasks
import synth/treadmill { Treadmill }

type Pool = Treadmill<Int, 2>
type Sampler { pool: Pool }

shared port Studio = Sampler { add_watched, notices_after_three_cycles }

fn new_pool() -> Pool { Pool.new(4, 1, 0, watch_room: 2) }

fn watch_new(edit pool: Pool, value: Int) {
  pool.watch(pool.allocate(value)) catch _ { panic("the pool is full") }
}

fn Sampler.add_watched(edit self, value: Int) { watch_new(edit @pool, value) }

fn Sampler.notices_after_three_cycles(edit self) -> List<Int> {
  for _ in 0..3 { _ = @pool.collect(1000) }
  var values = List<Int>()
  while @pool.take_notice() is some(notice) { values.push(notice.value) }
  values.sorted()
}

fn move_around() {
  var pool = new_pool(), samplers = List<Sampler>()
  note = pool.allocate(7)
  pool.watch(note)
  pool.set_root(0, note)
  samplers.push(Sampler { pool })
  var sampler = samplers.remove(0)
  Console.print("rooted: {sampler.notices_after_three_cycles()} {sampler.pool.get(note) == 7}")

  sampler.pool.set_root(0, none)
  Console.print("cleared: {sampler.notices_after_three_cycles()}")

  sampler.pool = new_pool()
  Sampler { pool: replacement } = take sampler
  Console.print("replaced: {replacement.completed_cycles()}")
}

fn share() {
  pool = new_pool()
  with Studio = Sampler { pool } {
    tasks.each_index(2, index => Studio.add_watched(index + 1))
    for _ in 0..2 {
      Console.print("shared: {Studio.notices_after_three_cycles()}")
    }
  }
}

fn main() {
  move_around()
  share()
}
