// Jobs on the model kernel, followed all the way to the steps and totals that a report shows.
import random
import ./counts { Counts }
import ./model { Event, Model, watcher, work_of }
import ./profile { StepName }
import ./report { report }
import ./sample { ProcessId, take_sample }
import ./scenes { usual_prices }

data Watched { system: Model, audit: Audit }

// The model's first child is the job.
fn watched(script: [Event] = []) -> Watched {
  var before = Model.new()
  alone = take_sample(edit before, [watcher], :counts_and_files)[..1]
  Watched { system: Model.new(script), audit: Audit.new(watcher, alone) }
}

fn Watched.sample(edit self) {
  readings = take_sample(edit @system, @audit.processes(), :counts_and_files)
  @audit.add(1s * (@audit.profile.samples + 1), readings)
}

// Takes a sample after each list of events, and returns the steps that were charged anything.
fn Watched.play(edit self, scenes: [List<Event>]) -> List<(StepName, Counts)> {
  for events in scenes {
    @system.apply(events)
    @sample()
  }

  @audit.profile.steps().map(step => (step.name, step.total())).filter(it => it.1 != Counts {})
}

test "what three generations inherit is in one step each" {
  var job = watched()
  steps = job.play([
    [:fork(0), :exec(1, 0), :fork(1), :work(2, 0), :work(2, 0), :work(2, 0), :work(2, 0)],
    [:work(2, 0), :work(2, 0), :exit(2), :reap(0)],
    [:exit(1), :reap(0)],
    [:work(0, 0), :exit(0), :reap(0)],
  ])

  expect steps
    == [(:last_moments, work_of(1)), (:program("0"), work_of(4)), (:children_of("1"), work_of(2))]
}

test "a child that the watcher had before the job isn't the job's, and nor are its descendants" {
  var system = Model.new()
  system.apply([:work(0, 0)])
  readings = take_sample(edit system, [watcher], :counts_and_files)
  var job = Watched { audit: Audit.new(watcher, readings), system }
  job.system.start_child()
  steps = job.play([
    [:work(0, 0), :work(1, 0), :fork(0), :fork(2), :work(2, 0), :work(3, 0)],
    [:exit(2), :reap(0), :work(2, 0), :fork(2), :work(3, 0), :work(1, 0)],
  ])

  expect steps == [(:program("0"), work_of(2))]
  expect job.audit.profile.still_running == 1
}

fn check_steps(script: [Event]) {
  var job = watched(script)
  while not job.system.is_done() {
    job.sample()
    expect job.audit.profile.total().beyond(work_of(job.system.works)) == Counts {}
  }

  job.system.finish()
  var in_steps = Counts {}
  for (_, counts) in job.play([[]]) { in_steps = in_steps.plus(counts) }
  expect in_steps == job.audit.profile.total()
  expect in_steps.beyond(work_of(job.system.works)) == Counts {}
  if not job.system.has_dropped_counts { expect in_steps == work_of(job.system.works) }
}

test "the steps add up to what the job did, whenever things happen" (script: List<Event>) {
  check_steps(script)
}

test "the steps of a long, busy job add up to what it did" (seed: u32) {
  check_steps(model.busy_script(seed))
}

fn Watched.warned(self) -> List<Text> {
  text = report(@audit.profile, usual_prices)
  text.lines().filter(line => line.contains("SIGCHLD")).map(line => copy line.cut(' ').0)
}

test "each step that a sample finds ignoring SIGCHLD has one warning, and no other step has any" (
  scenes: List<List<Event>>,
) {
  // A process goes by its latest command, or by its short name if it has never shown one.
  var job = watched(), commands = Map<ProcessId, Text>()
  var by_command = Set<Text>(), their_short_names = Set<Text>(), by_short_name = Set<Text>()
  for at, events in scenes {
    job.system.apply(events)
    readings = take_sample(edit job.system, job.audit.processes(), :counts_and_files)
    job.audit.add(1s * (at + 1), readings)
    for reading in readings {
      if reading.command is [command] { commands[reading.id] = command }
      if not reading.status.ignores_sigchld { continue }
      if commands.get(reading.id) is some(command) {
        by_command.add(command)
        their_short_names.add(reading.status.name)
      } else {
        by_short_name.add(reading.status.name)
      }
    }
  }

  warned = Set.of(job.warned())
  expect warned.size == job.warned().size
  expect warned.difference(by_short_name) == by_command
  expect warned.has_all(by_short_name.difference(their_short_names))
}

test "a process that a list of children skips has its warning once a sample finds it" {
  var job = watched()
  _ = job.play([[:skip_a_child, :ignore_children(0)]])
  expect job.warned().is_empty()
  _ = job.play([[]])
  expect job.warned() == ["0"]
}

test "a process that's first seen with no command is warned of by its short name" {
  var job = watched()
  _ = job.play([[:start_thread(0), :ignore_children(0), :end_main_thread(0), :exit(0)]])
  expect job.warned() == ["p2"]
}

type Worker = thread | child | grandchild

// The job starts one of these, which makes its calls and ends.
fn Worker.life(self, works: Size) -> List<Event> {
  match self {
    :thread => [Event.start_thread(0)] + List.filled(works, :work(0, 1)) + [:end_thread(0, 1)]
    :child => [Event.fork(0), :exec(1, 0)] + List.filled(works, :work(1, 0)) + [:exit(1), :reap(0)]
    :grandchild => [Event.fork(0), :exec(1, 0), :fork(1), :exec(2, 0)]
      + List.filled(works, :work(2, 0))
      + [:exit(2), :reap(0), :exit(1), :reap(0)]
  }
}

type Few = Int where 0 <= it <= 1

// In each round, the job has a brief thread and a brief child. One of them does nearly all the
// work, and the main thread may do some too. A sample comes anywhere in every third round.
test "brief threads' calls are mostly the program's, and brief children's are mostly not" (
  are_threads_busy: Bool,
  is_grandchild: Bool,
  by_other: Few,
  is_main_busy: Bool,
  seed: u32,
) {
  (rounds, by_busy, by_main) = (90, 30, if is_main_busy { 10 } else { 0 })
  (by_thread, by_child) = if are_threads_busy { (by_busy, by_other) } else { (by_other, by_busy) }
  child: Worker = if is_grandchild { :grandchild } else { :child }
  round = Worker.thread.life(by_thread) + child.life(by_child) + List.filled(by_main, :work(0, 0))
  var rng = random.new(u64(seed)), job = watched()
  for _ in 0..rounds / 3 {
    at = rng.below(round.size)
    job.system.apply(round + round + round[..at])
    job.sample()
    job.system.apply(round[at..])
  }

  steps = job.play([[]])
  expect job.audit.profile.total() == work_of(job.system.works)
  own = steps.sum(((name, counts)) => if name == :program("0") { counts.write_calls } else { 0 })
  error = own - work_of(rounds * (by_thread + by_main)).write_calls
  expect error.abs() < work_of(rounds * by_busy).write_calls / 2
}
