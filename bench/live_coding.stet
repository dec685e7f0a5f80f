// A live-coding host passes fifty million notes through a pool of a hundred thousand. About 60,000
// stay reachable, in 2,000 voices that are loops or queues of 4 to 200 notes.
//
// It prints a checksum of every answer that the pool gave, and logs its times.
import random
import treadmill { Handle, Treadmill }
import ./dose_times { DoseTimes }

const capacity = 100_000
const total_events = 50_000_000
const voice_count = 2000
const events_per_block = 256
const swaps_per_block = 32
const blocks_per_dropped_loop = 4
const dose = 1024

// A loop is linked both ways, and its root holds its newest note. A queue's root holds its oldest
// note. Only that one has a backward link, which leads to the newest.
const forward = 0
const backward = 1

type Note { pitch: u8, velocity: u8, voice: u16, start: u32 }
type Pool = Treadmill<Note, 2>

type Host { pool: Pool, rng: random.Rng, lengths: List<Int>, now: u32 = 0, checksum: u64 = 0 }

fn is_loop(voice: Size) -> Bool { voice % 2 == 0 }

// Most voices are short, and their mean length is 30.
fn random_length(edit rng: random.Rng) -> Int {
  4 + (197.0 * rng.float().pow(6.5)).to_int_clamped(0, 196)
}

fn Host.record(edit self, answer: Int) { @checksum = @checksum *% 31 +% u64.wrap(answer) }

fn Host.new_note(edit self, voice: Size) -> Handle {
  @now += 1
  @pool.allocate(Note { pitch: u8(@now % 128), velocity: 100, voice: u16(voice), start: @now })
}

fn Host.play(edit self, voice: Size, handle: Handle) {
  note = @pool.get(handle) else panic("a reachable note was reclaimed")
  if note.voice != voice { panic("a note was altered") }
  @record(Int(note.start) + note.pitch + note.velocity)
}

fn Host.first(self, voice: Size) -> Handle { @pool.root(voice) else panic("a voice is empty") }

fn Host.follow(self, note: Handle, slot: Size) -> Handle {
  @pool.link(note, slot) else panic("a voice is broken")
}

fn Host.join(edit self, voice: Size, first: Handle, second: Handle) {
  @pool.set_link(first, forward, second)
  if is_loop(voice) { @pool.set_link(second, backward, first) }
}

// Gives a voice new notes, which leaves all of its old ones as garbage.
fn Host.retype(edit self, voice: Size) {
  oldest = @new_note(voice)
  var newest = oldest
  for _ in 1..@lengths[voice] {
    note = @new_note(voice)
    @join(voice, newest, note)
    newest = note
  }

  if is_loop(voice) {
    @join(voice, newest, oldest)
    @pool.set_root(voice, newest)
  } else {
    @pool.set_link(oldest, backward, newest)
    @pool.set_root(voice, oldest)
  }
}

// Plays a voice's oldest note, and replaces it with a new one at the other end.
fn Host.advance(edit self, voice: Size) {
  note = @new_note(voice)
  if is_loop(voice) {
    newest = @first(voice)
    oldest = @follow(newest, forward)
    @play(voice, oldest)
    @join(voice, note, @follow(oldest, forward))
    @join(voice, newest, note)
    @pool.set_root(voice, note)
  } else {
    oldest = @first(voice)
    second = @follow(oldest, forward)
    @play(voice, oldest)
    @pool.set_link(@follow(oldest, backward), forward, note)
    @pool.set_link(second, backward, note)
    @pool.set_root(voice, second)
  }
}

// Swaps the two notes that follow a voice's root, and accents one of them.
fn Host.swap_notes(edit self, voice: Size) {
  before = @first(voice)
  early = @follow(before, forward)
  late = @follow(early, forward)
  after = @follow(late, forward)
  @join(voice, before, late)
  @join(voice, late, early)
  @join(voice, early, after)
  if edit @pool.get(late) is some(note) { note.velocity = 127 }
}

fn Host.audio_block(edit self) {
  var made = 0
  if @rng.below(blocks_per_dropped_loop) == 0 {
    voice = 2 * @rng.below(voice_count / 2)
    @retype(voice)
    made = @lengths[voice]
  }

  for _ in made..events_per_block { @advance(@rng.below(voice_count)) }
  for _ in 0..swaps_per_block { @swap_notes(@rng.below(voice_count)) }
}

fn main() {
  var rng = random.new(1), lengths = List<Int>()
  for _ in 0..voice_count { lengths.push(random_length(edit rng)) }
  blank = Note { pitch: 0, velocity: 0, voice: 0, start: 0 }
  var host = Host { pool: Pool.new(capacity, voice_count, blank), rng, lengths }
  for voice in 0..voice_count { host.retype(voice) }

  var doses = DoseTimes.new(), collecting = 0s, freed = 0
  start = Clock.monotonic()
  for _ in 0..total_events.ceil_div(events_per_block) {
    host.audio_block()

    dose_start = Clock.monotonic()
    progress = host.pool.collect(dose)
    took = Clock.monotonic() - dose_start
    collecting += took
    doses.add(took)

    freed += progress.freed
    census = host.pool.census()
    for answer in [progress.steps, census.free, census.unvisited, census.waiting] {
      host.record(answer)
    }
  }

  Log.line("{Clock.monotonic() - start} in all, and {collecting} of that collecting")
  Log.line(doses.summary())

  cycles = host.pool.completed_cycles()
  while host.pool.completed_cycles() < cycles + 2 { _ = host.pool.collect(dose) }
  reachable = host.lengths.sum()
  if host.pool.census().free != capacity - reachable { panic("garbage was left behind") }
  Console.print("{reachable} reachable, {freed} freed in {cycles} cycles, checksum {host.checksum}")
}
