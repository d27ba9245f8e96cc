// The job is a script on a fake machine, whose /proc has only this program in it.
import exec { FakeExec, FakeStreams, Script, Scripts }
import sim
import sockets { FakeSignals }
import system { Disks, FakeDisk }
import unix { FakeProcess }

const own = "/proc/4242"
const status = "4242 (fewbytes) R 1 1 1 0 -1 0 0 0 0 0 0 0 0 0 20 0 1 0 99 0 0 0 0 0 0 0 0 0 0 0\n"
const counters = "rchar: 0\nwchar: 0\nsyscr: 0\nsyscw: 0\n"

fn disk_with_proc() -> FakeDisk {
  var disk = FakeDisk.new()
  disk.write_file("{own}/stat", status)
  disk.write_file("{own}/io", counters)
  disk.write_file("{own}/task/4242/io", counters)
  disk.write_file("{own}/task/4242/children", "")
  disk
}

with Fs, Disk, Disks, FileInfo, FileControl = disk_with_proc()
with Exec, Scripts = FakeExec.new(), Net = FakeStreams.new()
with Process = FakeProcess.new(), Signals = FakeSignals.new()

// Watches a job that takes 10.5 s and exits with 3, with a sample each second.
fn watch_job() -> (Ending, Profile) {
  sim.set_max_delay(0ms)  // The fakes take no time, so that the times here are exact.
  Exec.register("convert", Script { steps: [:sleep(10.5s)], code: 3 })
  watch(exec.any_program("convert", []), 1s, :counts_and_files)
}

// Does the same, and has one of the files in /proc hold this text after so many samples.
fn watch_job_until(good_samples: Int, file: Str, text: Str) -> (Ending, Profile) {
  (watched, _) = tasks.all(
    () => watch_job(),
    () => {
      _ = tasks.sleep(1s * good_samples + 0.1s)
      Fs.write_file("{own}/{file}", text)
    },
  )

  watched
}

test "a job is sampled until it ends, and then once more" {
  (ending, profile) = watch_job()
  expect ending == :exited(3) and profile.samples == 11 and profile.elapsed == 10.5s
}

test "if sampling fails partway, the job still runs to its end" {
  run_as_written()  // Damage would have this program read 8 EiB before its job starts.
  began = Clock.monotonic()
  expect watch_job_until(
    each(0..=10),
    each("stat", "io", "task/4242/io"),
    "garbled",
  ) fails :cannot_watch(_)
  expect Clock.monotonic() - began == 10.5s and Exec.signals.is_empty()
}

test "if sampling panics, the job still runs to its end" {
  run_as_written()  // Linux could never count this high. It's only here to cause a panic.
  sim.allow_panics(1)
  began = Clock.monotonic()
  overflowing = counters.replace("rchar: 0", "rchar: {Int.max_value()}")
  expect watch_job_until(each(0..=10), "io", overflowing) fails :cannot_watch(_)
  expect Clock.monotonic() - began == 10.5s and Exec.signals.is_empty()
}

test "if sampling can't begin, the job isn't started" {
  Fs.denied = ["{own}/{each("stat", "io", "task/4242/io", "task/4242/children")}"]
  expect watch_job() fails :cannot_watch(_)
  expect Exec.calls.is_empty()
}

test "SIGTERM is passed on to the job, even once sampling has failed" {
  Signals.after(5.2s, :term)
  began = Clock.monotonic()
  expect watch_job_until(1, "stat", "garbled") fails :cannot_watch(_)
  expect Clock.monotonic() - began == 5.2s and Exec.signals == [:term]
}

// By signal(7), these only stop a process or continue it, or do nothing.
const harmless: List<unix.SignalKind> = [:chld, :cont, :tstp, :urg, :winch]

test "every signal that would end this program is caught, and reaches the job if it's the job's" {
  run_as_written()  // Damage would have this program read 8 EiB before its job starts.
  kind = each(unix.SignalKind.all.filter(it => it.can_be_received and not harmless.has(it)))
  Signals.after(5.2s, kind)
  Exec.register("convert", Script { steps: [:sleep(10.5s)], code: 3, ignores_signals: true })
  expect watch(exec.any_program("convert", []), 1s, :counts_and_files).0 == :exited(3)
  expect Signals.scheduled.is_empty() and Signals.timed.is_empty()
  expect Exec.signals == if kind is :int | :quit | :xcpu { [] } else { [kind] }
}
