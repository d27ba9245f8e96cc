// Each sample is (calls, bytes), and takes one second.
fn track_of(samples: [(Size, Size)]) -> Track {
  var track = Track.new(:reading)
  for at, (calls, bytes) in samples {
    track.add(Span { from: 1s * at, to: 1s * (at + 1) }, Transfers { calls, bytes })
  }

  track
}

expect is_tiny(Transfers { calls: 10, bytes: 10_239 })
expect not is_tiny(Transfers { calls: 10, bytes: 10_240 })
expect not is_tiny(Transfers {})

test "large transfers end a tiny stretch, and a pause doesn't" {
  track = track_of([(100, 100), (0, 0), (50, 200), (2, 9000), (7, 7)])
  expect track.stretches.map(stretch => (stretch.span, stretch.transfers)) == [
    (Span { from: 0s, to: 3s }, Transfers { calls: 150, bytes: 300 }),
    (Span { from: 3s, to: 4s }, Transfers { calls: 2, bytes: 9000 }),
    (Span { from: 4s, to: 5s }, Transfers { calls: 7, bytes: 7 }),
  ]
}

test "a short sample doesn't weigh as much as a long one" {
  // The mean of the two samples' own averages would be 500.5.
  expect track_of([(9999, 9999), (1, 1000)]).stretches[0].transfers.average_tenths() == 11
}

test "the average is the same wherever the samples fall" (calls: List<(u8, Bool)>) {
  if calls.is_empty() { return }
  var samples: List<(Size, Size)> = [(0, 0)]
  for (bytes, ends_sample) in calls {
    last = samples[samples.size - 1]
    samples[samples.size - 1] = (last.0 + 1, last.1 + bytes)
    if ends_sample { samples.push((0, 0)) }
  }

  [stretch] = track_of(samples).stretches else panic("there should be one stretch")
  exact = F64(calls.sum(call => Int(call.0))) / F64(calls.size)
  expect (F64(stretch.transfers.average_tenths()) / 10.0 - exact).abs() < 0.0501
}
