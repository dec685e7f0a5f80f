// Checks that a pool takes its memory from the system when it's made. Memory that's only reserved
// is paid for by a page fault at its first use, which would be on the audio thread.
import unix { Process }
import ../stamps { Stamps }

const megabyte = 1 << 20

// The most memory that the system has had to give this process so far.
fn memory_taken() -> Int {
  :ok(_, _, bytes) = Process.resource_usage() else panic("the system doesn't report memory")
  bytes
}

// Reuses objects from all over a large pool until their counts have outgrown their stamps. Through
// `allocate`, that would take minutes.
fn check_full_stamps() {
  count = 1 << 22
  var stamps = Stamps.new(count)
  made = memory_taken()
  for index in 0..u32(count) by 1024 {
    stamps.reuse(index)
    while stamps.generation(index) <= 0 { stamps.reuse(index) }
  }

  late = memory_taken() - made
  Console.print("full stamps took {late / megabyte} MB more")
  if late >= megabyte { panic("full stamps took memory from the system") }
}

fn main() { check_full_stamps() }
