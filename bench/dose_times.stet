// How many doses took each number of microseconds. A list of every dose's time would take about as
// much memory as the pool that's being measured.
pub type DoseTimes { counts: Map<Int, Int> = Map() }

pub fn DoseTimes.new() -> DoseTimes { DoseTimes {} }

pub fn DoseTimes.add(edit self, took: Duration) { @counts.increment(took.micros()) }

pub fn DoseTimes.summary(self) -> LogLine {
  "median dose {@percentile(500)} us, 99.9th percentile {@percentile(999)} us"
}

fn DoseTimes.percentile(self, per_thousand: Int) -> Int {
  var left = @counts.values().sum() * per_thousand / 1000
  for entry in @counts.entry_list().sorted_by(entry => entry.key) {
    left -= entry.value
    if left < 0 { return entry.key }
  }

  panic("no dose was timed")
}
