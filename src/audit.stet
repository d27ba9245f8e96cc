// Takes each sample through the ledger and into the job's profile.
import ./counts { Counts, Measure }
import ./ledger { Charge, Ledger, outside }
import ./profile { Profile, Sample }
import ./sample { ProcessId, Reading }

pub type Audit {
  ledger: Ledger,
  bystanders: Set<ProcessId>,  // the processes that aren't the job's, apart from the watcher
  pub readonly profile: Profile = Profile.new(),
}
  claim every m: Measure { @profile.charged(m) <= @ledger.charged(m) }

// A shell that becomes this program by exec leaves it counts, and perhaps children, that aren't the
// job's. This takes a sample from before the job starts, and sets those aside.
pub fn Audit.new(watcher: ProcessId, readings: [Reading]) -> Audit {
  claim every m: Measure { result.profile.charged(m) == 0 }
  claim result.profile.history.is_empty()

  var ledger = Ledger.new(watcher)
  _ = ledger.record(readings)
  Audit { bystanders: Set.of(ledger.processes()[1..]), ledger }
}

// For a job that was already running. Its samples go to `add_since`.
pub fn Audit.of_running_job() -> Audit { Audit { ledger: Ledger.new(outside), bystanders: Set() } }

// The watcher comes first.
pub fn Audit.processes(self) -> List<ProcessId> { @ledger.processes() }

pub fn Audit.bystander_pids(self) -> List<Int> { @bystanders.map(id => id.pid) }

// The job's part of a sample's first `count` charges. That's what the watcher inherits, and all
// that the others are charged, unless they're bystanders.
spec fn jobs_part(
  count: Int,
  readings: [Reading],
  charges: [Charge],
  bystanders: Set<ProcessId>,
  m: Measure,
) -> Int {
  at = count - 1
  if at < 0 or at >= readings.size or at >= charges.size { return 0 }
  if at == 0 { return charges[at].inherited.of(m) }
  jobs_part(at, readings, charges, bystanders, m)
    + if bystanders.has(readings[at].id) {
      0
    } else {
      charges[at].own.of(m) + charges[at].inherited.of(m)
    }
}

spec fn is_drawn_from(sample: Sample, readings: [Reading]) -> Bool {
  every it in sample.processes {
    any reading in readings { identical(it.0, reading) }
  }
}

// Takes a sample of `processes()`.
pub fn Audit.add(edit self, time: Duration, take readings: List<Reading>) {
  // The steps gain exactly the charges that are the job's.
  claim any Ledger.record(_, _) returned charges {
    every m: Measure {
      @profile.charged(m) - (old self).profile.charged(m)
        == jobs_part(charges.size, old readings, charges, @bystanders, m)
    }
  }

  // Nothing is charged twice: beyond what threads were just seen to do themselves, the steps gain
  // only what the counters show over all that had been charged before.
  claim any Ledger.record(_, _) returned charges {
    every m: Measure {
      @profile.charged(m) - (old self).profile.charged(m)
        <= max(charges.sum(it => it.own.of(m)), @ledger.shown(m) - (old self).ledger.charged(m))
    }
  }

  // The history that a named file is held against has nothing in it but what was read.
  claim @profile.history.last() is some(sample)
    and identical(@profile.history, (old self).profile.history + [sample])
    and is_drawn_from(sample, old readings)

  charges = @ledger.record(readings)
  @bystanders = with_descendants(@bystanders, readings)
  @profile.add(jobs_sample(time, readings, charges, @bystanders))
}

// Takes a sample of a job that was already running, and counts only what it has done since the
// watch began. `start_time` is the least that a process has if it started after that.
pub fn Audit.add_since(edit self, start_time: Int, time: Duration, take readings: List<Reading>) {
  aside = @ledger.set_aside(start_time, readings)
  readings.insert(0, aside.outside)
  @add(time, readings)
  @profile.note_left_out(aside.left_out)
}

// Whether the next sample should be taken at once, since new work is being left out until then.
pub fn Audit.is_settling(self) -> Bool { @ledger.is_settling() }

fn jobs_sample(
  time: Duration,
  take readings: List<Reading>,
  charges: [Charge],
  bystanders: Set<ProcessId>,
) -> Sample {
  require readings.size == charges.size
  claim is_drawn_from(result, old readings)
  claim every m: Measure {
    result.charged(m) == jobs_part(charges.size, old readings, charges, bystanders, m)
  }

  claim every m: Measure {
    result.charged(m) <= charges.sum(it => it.own.of(m) + it.inherited.of(m))
  }

  var sample = Sample { time, processes: [] }
  for at, reading in take readings {
    invariant at > 0 or sample.unsampled == Counts {}

    if at == 0 {
      sample.unsampled = charges[at].inherited
    } else if not bystanders.has(reading.id) {
      sample.processes.push((reading, charges[at]))
    }
  }

  sample
}

// Leaves out those that have gone. In a sample, each process comes after its parent.
fn with_descendants(known: Set<ProcessId>, readings: [Reading]) -> Set<ProcessId> {
  var found = Set<ProcessId>(), pids = Set<Int>()
  for reading in readings {
    if known.has(reading.id) or pids.has(reading.status.parent) {
      found.add(reading.id)
      pids.add(reading.id.pid)
    }
  }

  found
}
