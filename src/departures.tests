import ./kernel { Status }
import ./sample { ProcessId }
import ./scenes { reads, writes }

// Each of these is a sample, with the counts so far of a second thread, if there is one.
fn Departures.see(edit self, samples: [Counts?], is_whole: Bool = true) {
  for second in samples {
    var reading = Reading {
      id: ProcessId { pid: 2, start_time: 0 },
      status: Status { name: "convert", parent: 1, start_time: 0 },
      threads: Map.of_pairs([(2, Counts {})]),
      whole: if is_whole { Counts {} } else { none },
    }

    if second is some(counts) { reading.threads[3] = counts }
    @note_threads(reading)
  }
}

const both = reads(900, 1, kernel_ms: 30).plus(writes(700, 1))

test "reads and writes each go their own way, and kernel time stays the children's" {
  var departures = Departures.new()
  departures.see([reads(1, 1).plus(writes(50, 1)), none])
  departures.note_children(reads(50, 1).plus(writes(1, 1)))
  expect departures.threads_part(both) == writes(700, 1)
}

test "all is the children's until a thread that was making calls is seen to have finished" {
  var departures = Departures.new()
  expect departures.threads_part(both) == Counts {}
  departures.see([both])
  departures.see([none], is_whole: false)
  expect departures.threads_part(both) == Counts {}
  departures.see([both, none])  // It was idle by then.
  expect departures.threads_part(both) == Counts {}
}

test "busy threads that have long finished don't keep taking the children's calls" {
  var departures = Departures.new()
  departures.see([writes(100_000, 1), none])
  for _ in 0..80 { _ = departures.threads_part(both) }
  expect departures.threads_part(both) == Counts {}
}
