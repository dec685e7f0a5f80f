import system { FakeLog, FakeStdout }

test "the old riff plays on while the pool is dry, and the new one fits later" {
  var stdout = FakeStdout.new()
  code = with Console = edit stdout, Log = FakeLog.new() { main() }
  expect code == 0

  printed = stdout.out.utf8_lossy()
  blocks = printed.lines()[1..]
  pitches = blocks.filter_map(line => (try line.words().get(2)).to_int())
  expect pitches == [60, 64, 57, 60, 64, 69, 57, 60, 64, 69, 55, 59, 62, 67]
  expect blocks[3].contains("new riff refused: the pool has no free events")
  expect blocks[13] == ".......#####  plays 67"
}
