// The job is in a fake machine's /proc.
import sim
import sockets { FakeSignals }
import system { Disks, FakeDisk }
import unix { FakeProcess }

const job = 4312
const second = 4400
const third = 4500

fn stat(pid: Int, is_exiting: Bool = false, threads: Int = 1, start_time: Int = 0) -> Text {
  flags = if is_exiting { 4 } else { 0 }
  "{pid} (convert) S 1 1 1 0 -1 {flags} 0 0 0 0 0 0 0 0 20 0 {threads} 0 {start_time}"
    + " 0 0 0 0 0 0 0 0 0 0 0\n"
}

fn counters(writes: Int) -> Text { "rchar: 0\nwchar: {writes}\nsyscr: 0\nsyscw: {writes}\n" }

// It has this program, the job, a thread of the job's, and two more processes beside it.
fn disk_with_proc() -> FakeDisk {
  var disk = FakeDisk.new()
  for (pid, leader) in [
    (4242, 4242),
    (job, job),
    (job + 1, job),
    (second, second),
    (third, third),
  ] {
    disk.write_file("/proc/{pid}/stat", stat(pid))
    disk.write_file("/proc/{pid}/status", "Name:\tconvert\nTgid:\t{leader}\nPid:\t{pid}\n")
    disk.write_file("/proc/{pid}/io", counters(9000))
    disk.write_file("/proc/{pid}/task/{pid}/io", counters(9000))
    disk.write_file("/proc/{pid}/task/{pid}/children", "")
  }

  disk
}

with Fs, Disk, Disks, FileInfo, FileControl = disk_with_proc()
with Process = FakeProcess.new(), Signals = FakeSignals.new()

// The watch begins 10 ms from now. After `delay`, these files of the job's get these texts.
fn watch_job(
  interval: Duration,
  limit: Duration = forever,
  delay: Duration = 0s,
  changes: [(Text, Text)] = [],
) -> (Visit, Profile) {
  sim.set_max_delay(0ms)  // The fakes take no time, so that the times here are exact.
  sockets.receive_signals(caught, signals => {
    named = find_all(["{job}"])
    tasks.all(
      () => watch(named, signals, interval, limit, :counts_and_files),
      () => {
        _ = tasks.sleep(delay)
        for (file, text) in changes { Fs.write_file("/proc/{job}/{file}", text) }
      },
    ).0
  })
}

test "a watch ends when its time has passed, however long the interval" {
  (interval, samples) = each((1h, 1), (1s, 3), (500ms, 5))
  (visit, profile) = watch_job(interval, 2.5s)
  expect visit == Visit { named: [Named { pid: job, has_ended: false }], samples }
  expect profile.elapsed == 2.5s
}

test "Ctrl-C, SIGTERM or SIGHUP ends it, with a last sample" {
  run_as_written()  // Damage would change the counts.
  Signals.after(1.51s, each(unix.SignalKind.int, :term, :hup))
  changes: List<(Text, Text)> = [("io", counters(9005)), ("task/{job}/io", counters(9005))]
  (visit, profile) = watch_job(1h, delay: 1s, changes: changes)
  expect not visit.is_over() and profile.elapsed == 1.5s and profile.total().write_calls == 5
}

test "it ends as the process does, whether that's left a zombie or its pid is used again" {
  ended = each(stat(job, is_exiting: true), stat(job, start_time: 50))
  (visit, profile) = watch_job(1h, delay: 505ms, changes: [("stat", ended)])
  expect visit.is_over() and profile.elapsed == 500ms
}

test "a process hasn't ended just because its main thread has" {
  (visit, profile) = watch_job(1h, 2s, changes: [("stat", stat(job, is_exiting: true, threads: 2))])
  expect not visit.is_over() and profile.elapsed == 2s
}

test "if sampling fails, so does the watch, at once" {
  change: (Text, Text) = each(("stat", "garbled"), ("io", "garbled"))
  began = Clock.monotonic()
  expect watch_job(10ms, delay: 505ms, changes: [change]) fails :cannot_watch(_)
  expect Clock.monotonic() - began == 510ms
}

test "no process, a thread and this program are all no such process" {
  number = "{each(77, job + 1, 4242)}"
  expect find(number) fails :no_such_process(number)
}

test "so is one that has ended, even though its counts are denied" {
  Fs.denied = ["/proc/{job}/io"]
  expect find("{job}") fails :cannot_watch("Linux won't show you the counts of process 4312")
  Fs.write_file("/proc/{job}/stat", stat(job, is_exiting: true))
  expect find("{job}") fails :no_such_process("4312")
}

test "a missing process is refused before a hidden one, and the first of each kind is the one given" {
  Fs.denied = ["/proc/{second}/io", "/proc/{third}/io"]
  huge = "99999999999999999999"
  expect find_all(["4400", "4312", "78", huge, "77"]) fails :no_such_process("78")
  expect find_all(["4400", huge, "77"]) fails :no_such_process(huge)
  expect find_all(["4312", "4500", "4400"]) fails :cannot_watch(
    "Linux won't show you the counts of process 4500"
  )
}

test "a number that's given twice keeps its first place, however it's spelled" {
  expect find_all(["4400", "4312", "+4400", "04312"]).map(id => id.pid) == [second, job]
}

// Watches all three. Each makes 5 writes and ends, that long into the watch, unless it's `forever`.
fn watch_three(lives: [Duration], interval: Duration, limit: Duration) -> (Visit, Profile) {
  run_as_written()  // Damage would change the counts.
  sim.set_max_delay(0ms)
  pids: List<Int> = [third, job, second]
  sockets.receive_signals(caught, signals => {
    named = find_all(pids.map(pid => "{pid}"))
    tasks.all(
      () => watch(named, signals, interval, limit, :counts_and_files),
      () => tasks.map([0, 1, 2], at => {
        if lives[at] == forever { return }
        _ = tasks.sleep(5ms + lives[at])
        pid = pids[at]
        Fs.write_file("/proc/{pid}/io", counters(9005))
        Fs.write_file("/proc/{pid}/task/{pid}/io", counters(9005))
        Fs.write_file("/proc/{pid}/stat", stat(pid, is_exiting: true))
      }),
    ).0
  })
}

test "a watch lasts until the last named process has ended, or else until its time has passed" {
  lives = List.filled_by(3, _ => each(100ms, 300ms, forever))
  (visit, profile) = watch_three(lives, each(40ms, 1h), 500ms)
  expect profile.elapsed == min(lives.max() else panic("there are three"), 500ms)
  expect visit.named.map(it => it.pid) == [third, job, second]
  expect visit.named.map(it => it.has_ended) == lives.map(life => life != forever)
  expect profile.total().write_calls == 5 * lives.count(life => life != forever)
}

test "a signal ends it while some are still running" {
  Signals.after(210ms, :term)
  (visit, profile) = watch_three([100ms, forever, 100ms], 1h, forever)
  expect profile.elapsed == 200ms and visit.named.map(it => it.has_ended) == [true, false, true]
}

test "a process that only seemed to have ended is still waited for" {
  run_as_written()
  sim.set_max_delay(0ms)
  (visit, profile) = sockets.receive_signals(caught, signals => {
    named = find_all(["{job}", "{second}"])
    tasks.all(
      () => watch(named, signals, 1h, 1s, :counts_and_files),
      () => {
        for (pid, is_exiting) in [(job, true), (job, false), (second, true)] {
          _ = tasks.sleep(105ms)
          Fs.write_file("/proc/{pid}/stat", stat(pid, is_exiting))
        }
      },
    ).0
  })

  expect profile.elapsed == 1s and visit.named.map(it => it.has_ended) == [false, true]
}
