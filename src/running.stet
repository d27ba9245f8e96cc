// Samples a job that's already running, and leaves it alone.
import sockets
import tasks
import unix
import ./audit { Audit }
import ./kernel { ms_per_tick }
import ./lineage { in_descent }
import ./procfs { Procfs }
import ./profile { Profile }
import ./sample { ProcessId, Scope, take_sample }
import ./visit { Named, Visit }

pub type Failure = no_such_process(Text) | cannot_watch(Text)

// Each of these ends the watch.
pub const caught: List<unix.SignalKind> = [:int, :term, :hup]

// Only a parent is told when a process ends, so this has to keep looking.
const look_interval = 10ms

// Takes the numbers as they were typed, and returns each process once, in that order. It fails for
// the first number that's no process's, or else for the first that can't be watched.
pub fn find_all(numbers: [Text]) -> List<ProcessId> {
  claim if succeeds {
    every number in numbers {
      any id in result { number.to_int() == id.pid }
    }
  }

  var named = Set<ProcessId>(), refusal: Text? = none
  for at, number in numbers {
    invariant refusal is not none or every done in numbers[..at] {
      any id in named { done.to_int() == id.pid }
    }

    id = find(number) catch :cannot_watch(reason) {
      if refusal is none { refusal = reason }
      continue
    }

    named.add(id)
  }

  if refusal is some(reason) { fail Failure.cannot_watch(reason) }
  named.keys()
}

// Fails unless the number is that of another process, which hasn't ended and can be watched.
fn find(number: Str) -> ProcessId {
  claim if succeeds { number.to_int() == result.pid }

  pid = number.to_int() else fail Failure.no_such_process(number)
  found = identify(pid) catch e { fail Failure.cannot_watch("{e}") }
  (id, is_denied) = found else fail Failure.no_such_process(number)
  if is_denied {
    fail Failure.cannot_watch("Linux won't show you the counts of process {pid}")
  }

  id
}

// Also returns whether its counters are denied.
fn identify(pid: Int) -> (ProcessId, Bool)? {
  own_pid = Process.pid()
  if pid == own_pid or not procfs.is_process(pid) { return none }

  // The counters come first, since they're also denied once it has ended.
  var system = Procfs { own_pid }
  counters = system.whole_counters(pid)
  status = try system.status(pid)
  if status.has_ended() { return none }
  procfs.check_support(own_pid)
  (ProcessId { pid, start_time: status.start_time }, counters is :denied)
}

// A watch only ends once a signal has come, it has waited out all the time that it had left, or
// each named process has been seen to end.
spec fn may_end(named: [ProcessId], limit: Duration) -> Bool {
  sockets.SignalQueue.next returned some(_)
    or (any await_tick returned start {
      any Clock.monotonic returned now {
        any pause(_, _, wait) returned :time { wait >= limit - (now - start.time) }
      }
    })
    or every id in named { has_ended(id) returned true }
}

// `signals` has to be catching `caught`.
pub fn watch(
  named: [ProcessId],
  signals: sockets.SignalQueue,
  interval: Duration,
  limit: Duration,
  scope: Scope,
) -> (Visit, Profile) {
  claim if succeeds { may_end(named, limit) }
  claim if scope == :counts_only { Procfs.open_files never called }

  tasks.isolated(() => sample_to_end(named, signals, interval, limit, scope)) catch e {
    fail Failure.cannot_watch("{e}")
  }
}

fn sample_to_end(
  named: [ProcessId],
  signals: sockets.SignalQueue,
  interval: Duration,
  limit: Duration,
  scope: Scope,
) -> (Visit, Profile) {
  claim if succeeds { may_end(named, limit) }
  claim if scope == :counts_only { Procfs.open_files never called }

  var system = Procfs { own_pid: Process.pid() }
  first_known = in_descent(edit system, named)
  start = await_tick()
  var audit = Audit.of_running_job(), samples = 0
  sample(edit audit, first_known, start, scope)
  loop {
    is_early = audit.is_settling()
    left = limit - (Clock.monotonic() - start.time)
    wait = if is_early { 0s } else { interval }
    woken = pause(named, signals, min(wait, left))
    sample(edit audit, copy audit.processes()[1..], start, scope)

    // A process can seem to have gone for an instant, as one of its threads calls exec.
    is_stopping = woken == :signal or (woken == :time and left <= wait)
    if is_stopping or woken == :ended {
      visit = Visit { named: look_at(named), samples: samples + 1 }
      if is_stopping or visit.is_over() { return (visit, audit.profile) }
    }

    if not is_early { samples += 1 }
  }
}

// When the watch began, and the same in the ticks that a process's start time is given in.
data Start { time: MonotonicTime, tick: Int }

// A start time can only show which side of a tick a process was born on, so a watch begins on one.
fn await_tick() -> Start {
  now = Clock.monotonic()
  us = Process.read_clock(:since_boot) / 1000
  tick = us / (1000 * ms_per_tick) + 1
  wait = 1us * (tick * 1000 * ms_per_tick - us)
  _ = tasks.sleep(wait)
  Start { time: now + wait, tick }
}

// This program is among the descendants if it's watching the shell that runs it.
fn sample(edit audit: Audit, known: [ProcessId], start: Start, scope: Scope) {
  claim before Audit.add_since(_, _, _, sampled) {
    any Process.pid returned own {
      every reading in sampled { reading.id.pid != own }
    }
  }

  var system = Procfs { own_pid: Process.pid() }
  var readings = take_sample(edit system, known, scope)
  readings.retain(reading => reading.id.pid != system.own_pid)
  audit.add_since(start.tick, Clock.monotonic() - start.time, readings)
}

type Woken = time | signal | ended

fn pause(named: [ProcessId], signals: sockets.SignalQueue, wait: Duration) -> Woken {
  claim if succeeds and result == :signal { sockets.SignalQueue.next returned some(_) }
  claim if succeeds and result == :time {
    any Clock.monotonic returned first {
      any Clock.monotonic returned now { now >= first + wait }
    }
  }

  until = Clock.monotonic() + wait
  loop {
    left = max(until - Clock.monotonic(), 0s)
    if signals.next(wait: min(left, look_interval)) is not none { return :signal }
    if have_ended(named) { return :ended }
    if Clock.monotonic() >= until { return :time }
  }
}

fn have_ended(named: [ProcessId]) -> Bool { named.all(id => has_ended(id)) }

fn look_at(named: [ProcessId]) -> List<Named> {
  claim if succeeds {
    result.size == named.size and every at in 0..named.size {
      not result[at].has_ended or has_ended(named[at]) returned true
    }
  }

  named.map(id => Named { pid: id.pid, has_ended: has_ended(id) })
}

fn has_ended(id: ProcessId) -> Bool {
  // It's gone, another process has its pid, or its last thread is exiting.
  claim if succeeds and result {
    any Procfs.status(_, pid) returned seen {
      pid == id.pid
        and if seen is some(it) {
          it.start_time != id.start_time or (it.is_exiting and it.threads <= 1)
        } else {
          true
        }
    }
  }

  var system = Procfs { own_pid: Process.pid() }
  status = system.status(id.pid) else return true
  status.start_time != id.start_time or status.has_ended()
}
