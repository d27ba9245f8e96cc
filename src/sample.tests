import ./model { Event, Model, watcher }

test "finds every descendant, each after its parent" {
  var system = Model.new()
  system.apply([:fork(0), :fork(1), :fork(0)])
  expect take_sample(edit system, [watcher], :counts_and_files).map(reading => reading.id.pid)
    == [1, 2, 3, 5, 4]
}

test "a known process is read even if its parent's list skips it" {
  var system = Model.new()
  known = take_sample(edit system, [watcher], :counts_and_files).map(reading => reading.id)
  system.apply([:skip_a_child])
  expect take_sample(edit system, known, :counts_and_files).map(reading => reading.id) == known
}

test "a pid that's used again is another process" {
  var system = Model.new()
  system.apply([:fork(0)])
  known = take_sample(edit system, [watcher], :counts_and_files).map(reading => reading.id)
  system.apply([:exit(1), :reap(0), :fork(0)])
  after = take_sample(edit system, known, :counts_and_files).map(reading => reading.id)
  expect after.size == 3 and after[2].pid == known[2].pid and after[2] != known[2]
}

test "a process that can't be read is reported, unless it's only exiting" {
  var system = Model.new()
  system.apply([:fork(0), :toggle_denied(0), :exit(1)])
  readings = take_sample(edit system, [watcher], :counts_and_files)
  expect readings.map(reading => reading.is_denied) == [false, true, false]
}

test "one sample never shows more calls than were made" (script: List<Event>) {
  var system = Model.new(script), known: List<ProcessId> = [watcher]
  while not system.is_done() {
    readings = take_sample(edit system, known, :counts_and_files)
    expect readings.sum(reading => reading.whole?.read_calls else 0) <= system.works
    known = readings.map(reading => reading.id)
  }
}

test "the offsets in a reading are its own program's, wherever in the sample an exec falls" {
  var system = Model.new(List.filled(each(0..30), Event.pause(1)) + [Event.exec(0, 0)])
  for reading in take_sample(edit system, [watcher], :counts_and_files) {
    expect reading.open.regular.all((_, it) => reading.command == ["{it.offset}"])
    expect reading.command == if reading.image is some(it) { ["{it.code_start}"] } else { [] }
  }
}

test "a child comes after its parent, even if both take their pids in the middle of the sample" {
  replacing: List<Event> = [:exit(2), :reap(0), :exit(1), :reap(0), :fork(0), :fork(1)]
  var system = Model.new(List.filled(each(0..40), Event.pause(1)) + replacing)
  system.apply([:fork(0), :fork(1)])
  found = take_sample(edit system, [watcher], :counts_and_files).map(reading => reading.id)
  (parent, child) = (ProcessId { pid: 3, start_time: 4 }, ProcessId { pid: 4, start_time: 5 })
  if found.find(child) is some(at) { expect found[..at].has(parent) }
}

test "a process's command and files are read as long as it has a thread" (script: List<Event>) {
  var system = Model.new()
  system.apply(script)
  for reading in take_sample(edit system, [watcher], :counts_and_files) {
    if reading.threads.size > 1 {
      expect not reading.command.is_empty() and not reading.open.regular.is_empty()
    }
  }
}

test "a sample of counts only is the usual one without its open files" (script: List<Event>) {
  var system = Model.new()
  system.apply(script)
  var twin = copy system
  usual = take_sample(edit twin, [watcher], :counts_and_files)
    .map(it => Reading { ..it, open: OpenFiles {} })
  expect take_sample(edit system, [watcher], :counts_only) == usual
}
