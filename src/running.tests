// The job is one process in a fake machine's /proc.
import sim
import sockets { FakeSignals }
import system { Disks, FakeDisk }
import unix { FakeProcess }

const job = 4312

fn stat(pid: Int, is_exiting: Bool = false, threads: Int = 1, start_time: Int = 0) -> Text {
  flags = if is_exiting { 4 } else { 0 }
  "{pid} (convert) S 1 1 1 0 -1 {flags} 0 0 0 0 0 0 0 0 20 0 {threads} 0 {start_time}"
    + " 0 0 0 0 0 0 0 0 0 0 0\n"
}

fn counters(writes: Int) -> Text { "rchar: 0\nwchar: {writes}\nsyscr: 0\nsyscw: {writes}\n" }

// It has this program, the job, and a thread of the job's.
fn disk_with_proc() -> FakeDisk {
  var disk = FakeDisk.new()
  for (pid, leader) in [(4242, 4242), (job, job), (job + 1, job)] {
    disk.write_file("/proc/{pid}/stat", stat(pid))
    disk.write_file("/proc/{pid}/status", "Name:\tconvert\nTgid:\t{leader}\nPid:\t{pid}\n")
    disk.write_file("/proc/{pid}/io", counters(9000))
    disk.write_file("/proc/{pid}/task/{pid}/io", counters(9000))
    disk.write_file("/proc/{pid}/task/{pid}/children", "")
  }

  disk
}

with Fs, Disk, Disks, FileInfo, FileControl = disk_with_proc()
with Process = FakeProcess.new(), Signals = FakeSignals.new()

// The watch begins 10 ms from now. After `delay`, these files of the job's get these texts.
fn watch_job(
  interval: Duration,
  limit: Duration = forever,
  delay: Duration = 0s,
  changes: [(Text, Text)] = [],
) -> (Visit, Profile) {
  sim.set_max_delay(0ms)  // The fakes take no time, so that the times here are exact.
  sockets.receive_signals(caught, signals => {
    id = find(job)
    tasks.all(
      () => watch(id, signals, interval, limit),
      () => {
        _ = tasks.sleep(delay)
        for (file, text) in changes { Fs.write_file("/proc/{job}/{file}", text) }
      },
    ).0
  })
}

test "a watch ends when its time has passed, however long the interval" {
  (interval, samples) = each((1h, 1), (1s, 3), (500ms, 5))
  (visit, profile) = watch_job(interval, 2.5s)
  expect visit == Visit { named: [Named { pid: job, has_ended: false }], samples }
  expect profile.elapsed == 2.5s
}

test "Ctrl-C, SIGTERM or SIGHUP ends it, with a last sample" {
  run_as_written()  // Damage would change the counts.
  Signals.after(1.51s, each(unix.SignalKind.int, :term, :hup))
  changes: List<(Text, Text)> = [("io", counters(9005)), ("task/{job}/io", counters(9005))]
  (visit, profile) = watch_job(1h, delay: 1s, changes: changes)
  expect not visit.is_over() and profile.elapsed == 1.5s and profile.total().write_calls == 5
}

test "it ends as the process does, whether that's left a zombie or its pid is used again" {
  ended = each(stat(job, is_exiting: true), stat(job, start_time: 50))
  (visit, profile) = watch_job(1h, delay: 505ms, changes: [("stat", ended)])
  expect visit.is_over() and profile.elapsed == 500ms
}

test "a process hasn't ended just because its main thread has" {
  (visit, profile) = watch_job(1h, 2s, changes: [("stat", stat(job, is_exiting: true, threads: 2))])
  expect not visit.is_over() and profile.elapsed == 2s
}

test "if sampling fails, so does the watch, at once" {
  change: (Text, Text) = each(("stat", "garbled"), ("io", "garbled"))
  began = Clock.monotonic()
  expect watch_job(10ms, delay: 505ms, changes: [change]) fails :cannot_watch(_)
  expect Clock.monotonic() - began == 510ms
}

test "no process, a thread and this program are all no such process" {
  expect find(each(77, job + 1, 4242)) fails :no_such_process
}

test "so is one that has ended, even though its counts are denied" {
  Fs.denied = ["/proc/{job}/io"]
  expect find(job) fails :cannot_watch("Linux won't show you the counts of process 4312")
  Fs.write_file("/proc/{job}/stat", stat(job, is_exiting: true))
  expect find(job) fails :no_such_process
}
