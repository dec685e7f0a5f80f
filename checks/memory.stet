// Checks that a pool takes its memory from the system when it's made. Memory that's only reserved
// is paid for by a page fault at its first use, which would be on the audio thread.
//
// The system only reports a process's peak, so each run makes the one check that it's asked for.
import runtime
import tasks
import unix { Process }
import ../stamps { Stamps }
import ../treadmill { Treadmill }

const megabyte = 1 << 20

// The most memory that the system has had to give this process so far.
fn memory_taken() -> Int {
  :ok(_, _, bytes) = Process.resource_usage() else panic("the system doesn't report memory")
  bytes
}

// This falls by each byte that's asked of the heap, whether or not it's been written.
fn heap_left() -> Int {
  runtime.read(:memory_left) else panic("this task has no memory limit")
}

// If making a pool took less memory from the system than it asked of the heap, then some part of it
// was only reserved, however late that part is first used.
fn check_new_pool(has_watches: Bool) {
  // The system may give memory in pages of 2 MB. At this size, the buffer of recent indexes has 8.
  size = 1 << 23
  rounding = 6 * megabyte

  (taken_before, left_before) = (memory_taken(), heap_left())
  var pool = Treadmill<Int, 2>.new(size, size, 0, if has_watches { size } else { 0 })
  made = memory_taken() - taken_before
  owned = left_before - heap_left()

  Console.print("a new pool took {made / megabyte} MB, and owns {owned / megabyte} MB")

  // The pool has to be used after it's measured, or the compiler could drop it early.
  event = pool.allocate(60)
  if pool.collect(8).steps != 8 or pool.get(event) != 60 { panic("the new pool doesn't work") }

  if owned < 16 * size { panic("the pool's values and links weren't measured") }
  if made < owned - rounding { panic("a new pool left some of its memory for later") }
}

// Reuses objects from all over a large pool until their counts have outgrown their stamps. Through
// `allocate`, that would take minutes.
fn check_full_stamps() {
  count = 1 << 22
  var stamps = Stamps.new(count)
  made = memory_taken()
  for index in 0..u32(count) by 1024 {
    stamps.reuse(index)
    while stamps.generation(index) <= 0 { stamps.reuse(index) }
  }

  late = memory_taken() - made
  Console.print("full stamps took {late / megabyte} MB more")
  if late >= megabyte { panic("full stamps took memory from the system") }
}

fn main() {
  // The limit is far above what a pool needs. It's there so that the heap's use is counted.
  limits = tasks.Limits { memory: 4096 * megabyte }
  match Env.args() {
    ["new-pool"] => tasks.isolated(limits, () => check_new_pool(has_watches: false))
    ["watches"] => tasks.isolated(limits, () => check_new_pool(has_watches: true))
    ["full-stamps"] => check_full_stamps()
    else => panic("name one check: new-pool, watches or full-stamps")
  }
}
