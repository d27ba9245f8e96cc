// Tells what a process inherits from its finished threads from what it inherits from its children.
//
// Linux adds both to the same counts. But samples catch some of each before they end, and the rest
// are taken to have done likewise.
import ./counts { Count, Counts, Measure }
import ./ledger { Charge }
import ./sample { Reading }

// The calls in one direction that finished threads and children made in their last samples.
data Caught { by_threads: Count = 0, by_children: Count = 0 }

// Returns whether these calls are the threads'. Each answer makes what was caught count for less,
// since a job can change its ways.
fn Caught.settle(edit self, calls: Count) -> Bool {
  are_threads = @by_threads > @by_children
  if calls > 0 {
    (@by_threads, @by_children) = (@by_threads * 7 / 8, @by_children * 7 / 8)
  }

  are_threads
}

data Thread { counts: Counts, latest: Counts }

pub type Departures {
  threads: Map<Int, Thread> = Map(),
  reads: Caught = Caught {},
  writes: Caught = Caught {},
  children_faults: Count = 0,
  had_reaped: Bool = false,
  parent: Int = 0,
  latest: Counts = Counts {},  // what it was charged in the last sample, and since it began to exit
}

pub fn Departures.new() -> Departures { Departures {} }

// What the processes that have just finished last did, by the pid of the nearest ancestor that's
// left.
pub type Finished { by_heir: Map<Int, Counts> }

// Takes each of those processes with its pid.
pub fn Finished.of(processes: [(Int, Departures)]) -> Finished {
  parents = Map.of(processes, ((pid, process)) => (pid, process.parent))
  var by_heir = Map<Int, Counts>()
  for (_, process) in processes {
    // A pid that's used again could lead round in a circle.
    var heir = process.parent
    for _ in 0..parents.size { heir = parents.get(heir) else break }
    by_heir[heir] = process.latest.plus(by_heir.get(heir) else Counts {})
  }

  Finished { by_heir }
}

// A process's charge for one sample, by who is taken to have done it.
pub data Split {
  own: Counts,                             // This includes its finished threads' work.
  children: Counts? = none,                // This is none unless it has just reaped one.
  may_have_childrens_reads: Bool = false,  // Some of the reads in `own` may really be theirs.
}

pub spec fn Split.total(self, m: Measure) -> Int { @own.of(m) + (@children?.of(m) else 0) }

// Takes each of the process's samples. What it inherits without reaping a child is from its own
// threads, and otherwise it may be from either.
pub fn Departures.split(edit self, reading: Reading, charge: Charge, finished: Finished) -> Split {
  claim every m: Measure { result.total(m) == charge.own.of(m) + charge.inherited.of(m) }

  if finished.by_heir.get(reading.id.pid) is some(latest) { @note_children(latest) }
  @note_threads(reading)
  @note_latest(reading, charge)
  if not @note_reaping(reading) { return Split { own: charge.own.plus(charge.inherited) } }
  by_threads = @threads_part(charge.inherited)
  Split {
    own: charge.own.plus(by_threads),
    children: charge.inherited.beyond(by_threads),
    may_have_childrens_reads: by_threads.read_bytes > 0,
  }
}

// Returns whether a child's counts may be arriving. They can show one sample after its reaping
// does.
fn Departures.note_reaping(edit self, reading: Reading) -> Bool {
  has_reaped = reading.status.children_faults != @children_faults
  @children_faults = reading.status.children_faults
  replace(edit @had_reaped, has_reaped) or has_reaped
}

// Keeps what its heir will need to know, in case this is its last sample.
fn Departures.note_latest(edit self, reading: Reading, charge: Charge) {
  @parent = reading.status.parent
  if not reading.status.is_exiting { @latest = Counts {} }
  @latest = @latest.plus(charge.own).plus(charge.inherited)
}

// A thread that's missing from a partial reading may still be there.
fn Departures.note_threads(edit self, reading: Reading) {
  if reading.whole is none { return }
  var gone = replace(edit @threads, Map())
  for id, counts in reading.threads {
    before = gone.swap_remove(id)?.counts else Counts {}
    @threads[id] = Thread { counts, latest: counts.beyond(before) }
  }

  for _, thread in gone {
    @reads.by_threads += thread.latest.read_calls
    @writes.by_threads += thread.latest.write_calls
  }
}

// Takes what some finished descendants did in their last samples.
fn Departures.note_children(edit self, latest: Counts) {
  @reads.by_children += latest.read_calls
  @writes.by_children += latest.write_calls
}

// Returns the threads' part of what the process inherited in a sample in which it reaped a child.
fn Departures.threads_part(edit self, inherited: Counts) -> Counts {
  claim every m: Measure { result.of(m) <= inherited.of(m) }

  var theirs = Counts { ..inherited, kernel_ms: 0 }  // Linux does keep the children's time apart.
  if not @reads.settle(inherited.read_calls) { (theirs.read_calls, theirs.read_bytes) = (0, 0) }
  if not @writes.settle(inherited.write_calls) { (theirs.write_calls, theirs.write_bytes) = (0, 0) }
  theirs
}
