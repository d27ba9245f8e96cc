// Each sample is one call of this many mebibytes, after a gap.
fn sustained_mebibytes(gap: Duration, samples: [Count]) -> Int {
  var pace = Pace.new()
  for mebibytes in samples {
    pace.add(gap, Transfers { calls: 1, bytes: mebibytes << 20 })
  }

  pace.sustained().bytes >> 20
}

test "a pace that wavers counts in full, and a burst on top of it doesn't" {
  expect sustained_mebibytes(0s, [4, 8, 4, 8, 8, 4, 7, 5]) == 48
  expect sustained_mebibytes(0s, [4, 4, 4, 900, 900, 4, 4, 4]) == 32
}

test "a gap is a pause, unless it's the middle of a long call" {
  expect sustained_mebibytes(10ms, List.filled(8, 4)) == 0
  expect sustained_mebibytes(10ms, List.filled(8, 100)) == 800
  expect sustained_mebibytes(1s, List.filled(8, 100)) == 0
}

test "the levels are those that looking at every 8 in a row would give" (samples: List<u8>) {
  var pace = Pace.new(), levels = List.filled(samples.size, 0)
  for at, bytes in samples {
    pace.add(0s, Transfers { calls: 1, bytes })
    if at + 8 > samples.size { continue }
    least = Int(samples[at..at + 8].min() else never)
    for edit level in levels[at..at + 8] { level = max(level, least) }
  }

  sustained = pace.sustained()
  expect sustained.levels == levels.sum() and sustained.peak == (levels.max() else 0)
}
