test "the summary has the times that a sorted list would give" {
  var times = DoseTimes.new()
  for micros in reverse 0..2000 {
    for _ in 0..2 { times.add(micros * 1us) }
  }

  expect "{times.summary()}" == "median dose 1000 us, 99.9th percentile 1998 us"
}
