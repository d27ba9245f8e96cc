// Jobs on the model kernel that have been running for some time when the watch begins. The model's
// first process stands for init, and its first child is the one that's named, unless a test names
// others.
import random
import ./audit { Audit }
import ./counts { Counts }
import ./lineage { in_descent }
import ./model { Event, Exits, Model, busy_script, work_of }
import ./report { report }
import ./sample { ProcessId, take_sample }
import ./scenes { usual_prices }

const first_child = ProcessId { pid: 2, start_time: 1 }

const ms_per_work = 3  // This is less than Linux can show.

data Watch {
  system: Model,
  audit: Audit,
  start_time: Int,
  earlier_works: Int,
  named: List<ProcessId> = [first_child],
}

fn watch_after(history: [Event], is_root: Bool = true, exits: Exits = :descendants) -> Watch {
  var system = Model.new()
  (system.shows_zombies, system.exits) = (is_root, exits)
  system.ms_per_work = ms_per_work
  system.apply(history)
  watch_of(system)
}

fn watch_of(take system: Model) -> Watch {
  Watch {
    audit: Audit.of_running_job(),
    start_time: system.next_start_time(),
    earlier_works: system.works,
    system,
  }
}

// The tests of one process count the questions from its first sample's.
fn Watch.first_known(edit self) -> List<ProcessId> {
  if @named.size == 1 { @named } else { in_descent(edit @system, @named) }
}

// Takes a sample, and any more that have to follow it at once.
fn Watch.sample(edit self) {
  loop {
    samples = @audit.profile.samples
    known: List<ProcessId> = if samples == 0 {
      @first_known()
    } else {
      copy @audit.processes()[1..]
    }

    readings = take_sample(edit @system, known, :counts_and_files)
    @audit.add_since(@start_time, 1s * (samples + 1), readings)
    if not @audit.is_settling() { return }
  }
}

// Takes a sample at the start and after each list of events, and returns the calls and bytes.
fn Watch.play(edit self, scenes: [List<Event>]) -> Counts {
  @sample()
  for events in scenes {
    @system.apply(events)
    @sample()
  }

  Counts { ..@audit.profile.total(), kernel_ms: 0 }
}

// The steps that the report says have work left out. A model's program is its number of execs.
fn Watch.left_out(self) -> List<Text> {
  text = report(@audit.profile, usual_prices)
  text.lines().filter_map(line => line.strip_prefix("Some work by ")).map(it => copy it.cut(' ').0)
}

fn calls_of(works: Int) -> Counts { Counts { ..work_of(works), kernel_ms: 0 } }

fn work(process: model.Pick, times: Size) -> List<Event> { List.filled(times, :work(process, 0)) }

// The named process has a child that no sample sees.
fn brief_child(pick: model.Pick, works: Size) -> List<Event> {
  [Event.fork(0)] + work(pick, works) + [:exit(pick), :reap(0)]
}

test "a process is charged only for what it does during the watch" {
  var watch = watch_after(work(0, 50) + [:start_thread(0), :work(0, 1), :end_thread(0, 1)])
  expect watch.play([work(0, 2)]) == calls_of(2)
}

test "a child's earlier work isn't charged when it's reaped, even if it had already ended" {
  var watch = watch_after([Event.fork(0), :fork(0)] + work(1, 20) + work(2, 30) + [:exit(2)])
  expect watch.play([work(1, 2) + [:exit(1), :reap(0), :reap(0)], brief_child(1, 3)]) == calls_of(5)
  expect watch.left_out().is_empty()
}

test "a child that's reaped as the watch begins leaves nothing, whenever that falls" {
  var watch = watch_after([Event.fork(0), :fork(1)] + work(2, 9) + [:exit(2)], each(true, false))
  watch.system.apply(List.filled(each(0, 1), :skip_a_child))
  watch.system.queue(List.filled(each(0..70), Event.pause(1)) + [:reap(0)])
  watch.system.queue(List.filled(each(0, 9, 18, 27), Event.pause(1)) + [:exit(1), :reap(0)])
  while not watch.system.is_done() { watch.sample() }
  expect watch.play([[]]) == calls_of(0) and watch.audit.profile.total().kernel_ms == 0
}

test "earlier kernel time that was too little to show doesn't add up in the parent" {
  children = List.filled(40, [Event.fork(0)] + work(1, 3) + [:exit(1)]).flat_map(it => it)
  var watch = watch_after(children)
  _ = watch.play([List.filled(40, :reap(0)), []])
  expect watch.audit.profile.total() == Counts {}
}

test "rounding the earlier kernel time up costs a process a tick at most" {
  var watch = watch_after(work(0, each(0..10)))
  _ = watch.play([work(0, 100)])
  expect 290 <= watch.audit.profile.total().kernel_ms <= 300
}

test "a hidden child's counts are left out, but not its parent's own, nor a later child's" {
  var watch = watch_after([Event.fork(0), :exec(1, 0), :toggle_denied(1)] + work(1, 20))
  expect watch.play([work(1, 7) + [:exit(1), :reap(0)] + work(0, 2), brief_child(1, 3)])
    == calls_of(5)
  expect watch.left_out() == ["1", "0"]
}

test "a zombie's counts are hidden from any user but root, and it's named" {
  var watch = watch_after([Event.fork(0), :exec(1, 0)] + work(1, 20) + [:exit(1)], is_root: false)
  expect watch.play([[:reap(0)]]) == calls_of(0) and watch.left_out() == ["1", "0"]
}

test "an old process that the first sample misses counts from the next, and is named" {
  var watch = watch_after([Event.fork(0), :exec(1, 0), :skip_a_child] + work(1, 20))
  expect watch.play([work(1, 2)]) == calls_of(2) and watch.left_out() == ["1"]
}

test "a hidden child counts from when Linux first shows it" {
  var watch = watch_after([Event.fork(0), :exec(1, 0), :toggle_denied(1)] + work(1, 20))
  expect watch.play([work(1, 7) + [:toggle_denied(1)], work(1, 2) + [:exit(1), :reap(0)]])
    == calls_of(2)
  expect watch.left_out() == ["1"]
}

test "an orphan stays in the job, and takes nothing from the others' counts as it ends" {
  var watch = watch_after([Event.fork(0), :fork(1)] + work(2, 50))
  expect watch.play([
    [:exit(1), :reap(0)],
    work(1, 2),
    [Event.exit(1), :reap(0)] + brief_child(1, 3),
  ]) == calls_of(5)
}

test "an orphan that ends before it's seen to be one doesn't hide later work" {
  var watch = watch_after([Event.fork(0), :fork(1)] + work(2, 50) + [:exit(2)])
  expect watch.play([[:exit(1), :reap(1), :reap(0)], [], brief_child(1, 3)]) == calls_of(3)
}

test "nor is its earlier work charged to an ancestor that adopts it" {
  line: List<Event> = [:become_subreaper(0), :fork(0), :fork(1), :fork(2)]
  var watch = watch_after(line + work(3, 50) + [:exit(3)])
  expect watch.play([[:exit(2), :reap(1), :reap(0)], [], [], brief_child(2, 3)]) == calls_of(3)
}

test "a child whose counts Linux discards doesn't hide another branch's later work" {
  var watch = watch_after([Event.fork(0), :ignore_children(1), :fork(1)] + work(2, 50))
  expect watch.play([[:exit(2)], [], [], brief_child(2, 3)]) == calls_of(3)
}

// Plays the script in between the questions, and checks after each sample.
//
// Linux only skips a child as another is reaped, which the model doesn't know. A list that skips an
// unseen child for no cause is just like one from before that child was born, so no program could
// tell. That's only let happen in the watch's first list, if the history ends with a skip pending.
fn Watch.run(edit self, script: [Event]) {
  @system.queue(script.filter(event => event is not :skip_a_child))
  var spare_samples = 3
  while spare_samples > 0 {
    if @system.is_done() { spare_samples -= 1 }
    @sample()
    works = @system.works - @earlier_works
    done = Counts { ..work_of(works), kernel_ms: ms_per_work * works }
    expect @audit.profile.total().beyond(done) == Counts {}
    if not @audit.processes().any(id => @named.has(id)) { return }
  }
}

// A tree of processes with threads and zombies, each of which has done some work.
fn history(seed: u32) -> List<Event> {
  var rng = random.new(u64(seed))
  busy_script(seed).first_items(rng.below(200)).filter(event => event is not :pause(_))
}

// New work could cover for earlier work that was counted, so some jobs do none.
fn idle_if(is_idle: Bool, script: [Event]) -> List<Event> {
  script.filter(event => not is_idle or event is not :work(_, _))
}

test "nothing earlier is counted, whenever things happen" (
  before: List<Event>,
  script: List<Event>,
  is_root: Bool,
  is_idle: Bool,
  exits: Exits,
) {
  var watch = watch_after(before, is_root, exits)
  watch.run(idle_if(is_idle, script))
}

test "an unread thread's earlier work isn't counted when it takes the main one's place" {
  var watch = watch_after([:start_thread(0), :work(0, 1)])
  watch.run([
    :pause(4),
    :exec(0, 1),
    :pause(5),
    :start_thread(0),
    :pause(3),
    :toggle_denied(0),
    :pause(1),
    :toggle_denied(0),
  ])
}

test "nothing earlier is counted in a long, busy job" (past: u32, seed: u32, is_root: Bool) {
  var watch = watch_after(history(past), is_root)
  watch.run(idle_if(each(true, false), busy_script(seed)))
}

test "all that's done in the watch is counted, if Linux hides and discards none of it" (
  past: u32,
  seed: u32,
) {
  before = history(past).filter(it => it is not :toggle_denied(_))
  var watch = watch_after(before, exits: :childless_descendants)
  watch.sample()
  watch.run(busy_script(seed).filter(it => it is not :toggle_denied(_)))
  expect watch.play([]) == calls_of(watch.system.works - watch.earlier_works)

  // A child that the first list skips is named, since it could have worked until it was found.
  if not before.has(:skip_a_child) { expect watch.left_out().is_empty() }
}

test "once the watch has opened, no work is left out unless a step is named" (
  past: u32,
  seed: u32,
  is_root: Bool,
) {
  before = history(past).filter(it => it is not :toggle_denied(_))
  var watch = watch_after(before, is_root, :childless_descendants)
  watch.system.queue(busy_script(seed).filter(it => it is not :toggle_denied(_) | :skip_a_child))

  // Work in the opening samples may have come before its process was read. And as much as a parent
  // does between two of them may be taken for what it had inherited.
  watch.sample()
  opened_at = watch.system.works
  watch.run([])
  counted = watch.play([List.filled(100, :reap(0))])
  if watch.left_out().is_empty() { expect counted.read_calls >= watch.system.works - opened_at }
}

// Names these processes, in this order.
fn Watch.name(edit self, pids: [Int]) {
  @named = []
  for pid in pids {
    status = @system.status(pid) else panic("there's no such process")
    @named.push(ProcessId { pid, start_time: status.start_time })
  }
}

// Before the history, init has three children.
fn side_by_side(history: [Event], is_root: Bool = true) -> Watch {
  var system = Model.new()
  (system.shows_zombies, system.ms_per_work) = (is_root, ms_per_work)
  for _ in 0..2 { system.start_child() }
  system.apply(history)
  watch_of(system)
}

test "named processes are counted together, and not their sibling, even once one has ended" {
  var watch = side_by_side(work(0, 50) + work(1, 50) + work(2, 50))
  watch.name(each([2, 4], [4, 2]))
  expect watch.play([
    work(0, 2) + work(1, 30) + work(2, 3),
    [Event.exit(2), :reap(0)] + brief_child(2, 4),
  ]) == calls_of(9)
  expect watch.left_out().is_empty()
}

test "a named descendant of another is counted once, in either order, even if a list skips it" {
  var watch = watch_after([Event.fork(0), :fork(1)] + work(1, 20) + work(2, 50))
  watch.system.apply(List.filled(each(0, 1), :skip_a_child))
  watch.name(each<List<Int>>([2, 4], [4, 2], [4, 3, 2], [3, 2]))
  expect watch.play([work(2, 2), work(2, 3) + [:exit(2), :reap(0)], [:exit(1), :reap(0)]])
    == calls_of(5)
}

// Any of the model's processes but init.
fn Watch.pids_at(self, picks: [u8]) -> List<Int> {
  pids = @system.pids()
  picks.map(pick => pids[1 + Int(pick) % (pids.size - 1)])
}

test "nothing earlier is counted, whichever processes are named" (
  past: u32,
  seed: u32,
  is_root: Bool,
  picks: [u8; 3],
) {
  var watch = side_by_side(history(past), is_root)
  watch.system.start_child()  // The others may all have ended.
  watch.start_time = watch.system.next_start_time()
  watch.name(watch.pids_at(picks))
  watch.run(idle_if(each(true, false), busy_script(seed)))
}

test "naming some of a job's descendants as well loses none of its work" (
  past: u32,
  seed: u32,
  picks: [u8; 3],
) {
  before = history(past).filter(it => it is not :toggle_denied(_))
  var watch = watch_after(before, exits: :childless_descendants)
  watch.name(watch.pids_at(picks) + [first_child.pid])
  watch.sample()
  watch.run(busy_script(seed).filter(it => it is not :toggle_denied(_)))
  expect watch.play([]) == calls_of(watch.system.works - watch.earlier_works)
}

test "a process in the job may take the pid of a named one's parent, in the first sample" {
  var watch = side_by_side([Event.fork(2)] + work(3, 50))
  watch.name([5, 2])
  watch.run(List.filled(each(0..60), Event.pause(1)) + [:exit(2), :reap(0), :fork(0)])
}

// 5 is read as a child of 4, which is outside the job. That ends, and a descendant of 2 takes its
// pid in time for the same sample. The new 4 mustn't be taken for 5's parent.
test "so may one in a busy job, whose zombies are hidden" {
  var watch = side_by_side(history(1), is_root: false)
  watch.system.start_child()
  watch.start_time = watch.system.next_start_time()
  watch.name([5, 2, 2])
  script = idle_if(true, busy_script(4)).filter(event => event is not :skip_a_child)

  // The seeds are only of use for as long as they lead to that moment.
  var rehearsal = copy watch
  rehearsal.system.queue(script)
  known = rehearsal.first_known()
  first = take_sample(edit rehearsal.system, known, :counts_and_files)
  expect first[0].id.pid == 5 and first[0].status.parent == 4
  expect first.any(reading => reading.id.pid == 4 and reading.id.start_time >= watch.start_time)

  watch.run(script)
}
