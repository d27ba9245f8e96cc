// Tells what a process inherits from its finished threads from what it inherits from its children.
//
// Linux adds both to the same counts. But samples catch some of each before they end, and the rest
// are taken to have done likewise.
import ./counts { Count, Counts, Measure }
import ./sample { Reading }

// The calls in one direction that finished threads and children made in their last samples.
data Caught { by_threads: Count = 0, by_children: Count = 0 }

// Returns whether these calls are the threads'. Each answer makes what was caught count for less,
// since a job can change its ways.
fn Caught.settle(edit self, calls: Count) -> Bool {
  are_threads = @by_threads > @by_children
  if calls > 0 {
    (@by_threads, @by_children) = (@by_threads * 7 / 8, @by_children * 7 / 8)
  }

  are_threads
}

data Thread { counts: Counts, latest: Counts }

pub type Departures {
  threads: Map<Int, Thread> = Map(),
  reads: Caught = Caught {},
  writes: Caught = Caught {},
}

pub fn Departures.new() -> Departures { Departures {} }

// Takes each of the process's readings. A thread that's missing from a partial one may still be
// there.
pub fn Departures.note_threads(edit self, reading: Reading) {
  if reading.whole is none { return }
  var gone = replace(edit @threads, Map())
  for id, counts in reading.threads {
    before = gone.swap_remove(id)?.counts else Counts {}
    @threads[id] = Thread { counts, latest: counts.beyond(before) }
  }

  for _, thread in gone {
    @reads.by_threads += thread.latest.read_calls
    @writes.by_threads += thread.latest.write_calls
  }
}

// Takes what some finished descendants did in their last samples.
pub fn Departures.note_children(edit self, latest: Counts) {
  @reads.by_children += latest.read_calls
  @writes.by_children += latest.write_calls
}

// Returns the threads' part of what the process inherited in a sample in which it reaped a child.
pub fn Departures.threads_part(edit self, inherited: Counts) -> Counts {
  claim every m: Measure { result.of(m) <= inherited.of(m) }

  var theirs = Counts { ..inherited, kernel_ms: 0 }  // Linux does keep the children's time apart.
  if not @reads.settle(inherited.read_calls) { (theirs.read_calls, theirs.read_bytes) = (0, 0) }
  if not @writes.settle(inherited.write_calls) { (theirs.write_calls, theirs.write_bytes) = (0, 0) }
  theirs
}
