// Runs the job, and samples it until its first process ends.
import exec
import io
import sockets
import tasks
import unix
import ./audit { Audit }
import ./procfs { Procfs }
import ./profile { Profile }
import ./sample { ProcessId, Reading, Scope, take_sample }
import ./watcher { Snapshot }

pub type Ending = exited(Int) | killed(Int)

pub type Failure = not_found | not_started(Text) | cannot_watch(Text)

// If a signal ended this program, the job would be killed too. So each that could is caught.
const caught: List<unix.SignalKind> = unix.SignalKind.all.filter(kind => {
  kind.can_be_received and kind is not :chld | :cont | :tstp | :urg | :winch
})

// Takes a first sample, before the job starts.
fn begin_audit(scope: Scope) -> Audit {
  pid = Process.pid()
  procfs.check_support(pid)
  var system = Procfs { own_pid: pid }
  status = system.status(pid) else fail io.error("/proc/{pid}", :missing)
  id = ProcessId { pid, start_time: status.start_time }
  Audit.new(id, read_processes([id], scope))
}

// The first reading is this program's, whose counters are changed by being read.
fn read_processes(known: [ProcessId], scope: Scope) -> List<Reading> {
  claim if scope == :counts_only { Procfs.open_files never called }

  pid = known[0].pid
  var system = Procfs { own_pid: pid }, own = procfs.Own { pid }
  Snapshot { whole, threads } = watcher.snapshot(edit own)
  var readings = take_sample(edit system, known, scope)
  if readings.first()?.id != known[0] { fail io.error("/proc/{pid}", :missing) }
  readings[0].whole = whole
  readings[0].threads = threads
  readings
}

pub fn watch(command: exec.Command, interval: Duration, scope: Scope) -> (Ending, Profile) {
  // Nothing is started but the job.
  claim before exec.start(started, _) { started == command }
  claim exec.start.calls.size <= 1

  claim if scope == :counts_only { Procfs.open_files never called }

  // Whatever fails, a job that was started is waited for.
  claim after start(_) returned _ { Exec.has_ended returned true }

  // The job gets no signal but those that `pause` passes on.
  claim never uses Exec.signal except [pause]

  // Orphans would otherwise leave the tree, and take their counts with them.
  if Exec.adopt_orphans() is :failed(reason) { fail Failure.cannot_watch("{reason}") }
  audit = begin_audit(scope) catch e { fail Failure.cannot_watch("{e}") }
  began = Clock.monotonic()

  sockets.receive_signals(caught, signals => {
    child = start(command)

    // The job would be killed if this program ended. So if sampling fails, or even panics, it's
    // still waited for.
    tasks.isolated(() => sample_to_end(child, signals, interval, scope, audit, began)) catch e {
      while not Exec.has_ended(child) {
        pause(child, signals, interval)
        reap_orphans([])
      }

      fail Failure.cannot_watch("{e}")
    }
  })
}

fn sample_to_end(
  child: exec.Child,
  signals: sockets.SignalQueue,
  interval: Duration,
  scope: Scope,
  take audit: Audit,
  began: MonotonicTime,
) -> (Ending, Profile) {
  claim if scope == :counts_only { Procfs.open_files never called }

  // The ending is the job's own.
  claim if succeeds {
    match result.0 {
      :exited(code) => exec.wait_for_end returned :exited(code)
      :killed(signal) => exec.wait_for_end returned :killed(signal)
    }
  }

  loop {
    pause(child, signals, interval)
    ending = if Exec.has_ended(child) { reap(child) } else { none }
    reap_orphans(audit.bystander_pids())
    readings = read_processes(audit.processes(), scope)
    audit.add(Clock.monotonic() - began, readings)
    if ending is some(ended) { return (ended, audit.profile) }
  }
}

fn start(command: exec.Command) -> exec.Child {
  options = exec.Start {
    input: :inherit,
    output: :inherit,
    error: :inherit,
    group: :inherit,
    passes_inherited_fds: true,
  }

  match take exec.start(command, options) {
    :started(child) => child
    :not_runnable => fail Failure.not_started(
      "it isn't a program that can be run. A script needs a #! line, or its shell in front of it"
    )
    :failed(:missing) => fail Failure.not_found
    :failed(reason) => fail Failure.not_started("{reason}")
  }
}

// Waits for the next sample's time, or for the job to end. The terminal sends Ctrl-C and Ctrl-\ to
// the job itself, and SIGXCPU is about this program's own time, so those only have to be survived.
fn pause(child: exec.Child, signals: sockets.SignalQueue, interval: Duration) {
  // Only a signal that has just come is passed on, and to the job alone. Ctrl-C never comes twice.
  claim before Exec.signal(_, kind, to_group) {
    kind is not :int | :quit and not to_group and last sockets.SignalQueue.next returned some(kind)
  }

  (signal, _) =
    tasks.race(() => signals.next(wait: interval), () => Exec.wait_without_reaping(child))
  if signal is some(kind)
      and kind is not :int | :quit | :xcpu
      and Exec.signal(child, kind, false) is :failed(reason) {
    Log.line("fewbytes: couldn't pass a signal on to the job: {reason}")
  }
}

fn reap(child: exec.Child) -> Ending {
  match exec.wait_for_end(child) {
    :exited(code) => :exited(code)
    :killed(signal) => :killed(signal)
    :gone | :timed_out => panic("the job has ended, and nothing else waits for it")
  }
}

// Reaping a bystander would add its last moments to the job's. An orphan that can't be had now is
// still there to be sampled, and is tried again the next time.
fn reap_orphans(bystanders: [Int]) {
  :ok(pids) = Exec.unreaped() else return
  for pid in pids {
    if not bystanders.has(pid) and Exec.take_adopted(pid) is :ok(orphan) { _ = reap(orphan) }
  }
}
