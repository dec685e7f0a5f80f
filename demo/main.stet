// A short live-coding session. One voice plays a looping riff, which the performer keeps retyping.
// Each line shows the ring after an audio block and its dose of collection.
import treadmill { Handle, PoolDry, Treadmill }

data Note { pitch: u8 }

// A note has one link, to the note that follows it.
type Pool = Treadmill<Note, 1>

const next = 0
const voice = 0
const dose = 2

// Points the voice at a new loop of notes. If the pool runs dry partway, the old riff plays on, and
// the notes made so far are garbage like any other.
fn retype_riff(edit pool: Pool, pitches: [u8]) {
  first = pool.allocate(Note { pitch: pitches[0] })
  var last = first
  for pitch in pitches[1..] {
    note = pool.allocate(Note { pitch })
    pool.set_link(last, next, note)
    last = note
  }

  pool.set_link(last, next, first)
  pool.set_root(voice, first)
}

// Returns the voice's pitch, and moves it on to its next note.
fn play(edit pool: Pool) -> u8 {
  playing = pool.root(voice) else panic("the voice has no riff")
  pool.set_root(voice, pool.link(playing, next))
  (pool.get(playing) else panic("a root's event is never reclaimed")).pitch
}

fn picture(pool: Pool) -> Text {
  census = pool.census()
  ".".repeat(census.free)
    + "o".repeat(census.unvisited)
    + "+".repeat(census.waiting)
    + "#".repeat(census.scanned)
}

table typed_before(block: Int) -> List<u8> {
  0       => [60, 64, 67, 72]
  2       => [57, 60, 64, 69]
  3 or 10 => [55, 59, 62, 67, 71]
  else    => []
}

fn main() {
  var pool = Pool.new(capacity: 12, root_count: 1, blank: Note { pitch: 0 })
  Console.print(". free   o unvisited   + waiting   # scanned")
  for block in 0..14 {
    var remarks = ""
    riff = typed_before(block)
    if not riff.is_empty() {
      remarks.add("  new riff")
      retype_riff(edit pool, riff) catch PoolDry(dry) { remarks.add(" refused: {dry}") }
    }

    pitch = play(edit pool)
    progress = pool.collect(dose)
    if progress.completed_cycle { remarks.add("  cycle freed {progress.freed}") }
    Console.print("{picture(pool)}  plays {pitch}{remarks}")
  }
}
