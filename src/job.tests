// The job is a script on a fake machine, whose /proc has only this program in it.
import exec { FakeExec, FakeStreams, Script, Scripts }
import sim
import sockets { FakeSignals }
import system { Disks, FakeDisk }
import unix { FakeProcess }

const own = "/proc/4242"
const counters = "rchar: 0\nwchar: 0\nsyscr: 0\nsyscw: 0\n"

fn disk_with_proc() -> FakeDisk {
  var disk = FakeDisk.new()
  disk.write_file("{own}/stat", "4242 (fewbytes) R 1 1 1 0 -1 0 0 0 0 0 0 0 0 0 20 0 1 0 99 0 0\n")
  disk.write_file("{own}/io", counters)
  disk.write_file("{own}/task/4242/io", counters)
  disk.write_file("{own}/task/4242/children", "")
  disk
}

with Fs, Disk, Disks, FileInfo, FileControl = disk_with_proc()
with Exec, Scripts = FakeExec.new(), Net = FakeStreams.new()
with Process = FakeProcess.new(), Signals = FakeSignals.new()

// Watches a job that takes 10.5 s and exits with 3, with a sample each second.
fn watch_job(record: fn(Sample)) -> Ending {
  sim.set_max_delay(0ms)  // The fakes take no time, so that the times here are exact.
  Exec.register("convert", Script { steps: [:sleep(10.5s)], code: 3 })
  watch(exec.any_program("convert", []), 1s, record)
}

test "a job is sampled until it ends, and then once more" {
  var times = List<Duration>()
  expect watch_job(sample => times.push(sample.time)) == :exited(3)
  expect times == List.filled_by(10, n => 1s * (n + 1)) + [10.5s]
}

test "if sampling fails partway, the job still runs to its end" {
  (good_samples, file) = (each(1..=10), each("stat", "io", "task/4242/io"))
  began = Clock.monotonic()
  var samples = 0
  expect watch_job(_ => {
    samples += 1
    if samples == good_samples { Fs.write_file("{own}/{file}", "garbled") }
  }) fails :cannot_watch(_)

  expect samples == good_samples
  expect Clock.monotonic() - began == 10.5s and Exec.signals.is_empty()
}

test "if sampling can't begin, the job isn't started" {
  Fs.denied = ["{own}/{each("stat", "io", "task/4242/io", "task/4242/children")}"]
  expect watch_job(_ => {}) fails :cannot_watch(_)
  expect Exec.calls.is_empty()
}

test "SIGTERM is passed on to the job, even once sampling has failed" {
  Signals.after(5.2s, :term)
  began = Clock.monotonic()
  expect watch_job(_ => Fs.write_file("{own}/stat", "garbled")) fails :cannot_watch(_)
  expect Clock.monotonic() - began == 5.2s and Exec.signals == [:term]
}
