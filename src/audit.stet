// Takes each sample through the ledger and into the job's profile.
import ./ledger { Charge, Ledger }
import ./profile { Profile, Sample }
import ./sample { ProcessId, Reading }

pub type Audit {
  ledger: Ledger,
  bystanders: Set<ProcessId>,  // the processes that aren't the job's, apart from the watcher
  pub readonly profile: Profile = Profile.new(),
}

// A shell that becomes this program by exec leaves it counts, and perhaps children, that aren't the
// job's. This takes a sample from before the job starts, and sets those aside.
pub fn Audit.new(watcher: ProcessId, readings: [Reading]) -> Audit {
  var ledger = Ledger.new(watcher)
  _ = ledger.record(readings)
  Audit { bystanders: Set.of(ledger.processes()[1..]), ledger }
}

// The watcher comes first.
pub fn Audit.processes(self) -> List<ProcessId> { @ledger.processes() }

pub fn Audit.bystander_pids(self) -> List<Int> { @bystanders.map(id => id.pid) }

// Takes a sample of `processes()`.
pub fn Audit.add(edit self, time: Duration, take readings: List<Reading>) {
  charges = @ledger.record(readings)
  @bystanders = with_descendants(@bystanders, readings)
  var processes = List<(Reading, Charge)>()
  for at, reading in take readings {
    if at > 0 and not @bystanders.has(reading.id) { processes.push((reading, charges[at])) }
  }

  @profile.add(Sample { time, processes, unsampled: charges[0].inherited })
}

// Leaves out those that have gone. In a sample, each process comes after its parent.
fn with_descendants(known: Set<ProcessId>, readings: [Reading]) -> Set<ProcessId> {
  var found = Set<ProcessId>(), pids = Set<Int>()
  for reading in readings {
    if known.has(reading.id) or pids.has(reading.status.parent) {
      found.add(reading.id)
      pids.add(reading.id.pid)
    }
  }

  found
}
