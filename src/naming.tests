// Jobs whose calls to each file are known, and the files that are named for them.
import ./counts { Count, Counts, Direction }
import ./kernel { Access, Descriptor }
import ./savings { rank }
import ./scenes { Seen, at, profile_of, reads, usual_prices, writes }

const log = 1

// Returns the inodes of the files that are named in any finding, or only for tiny calls that go one
// way.
fn named(samples: [List<Seen>], only: Direction? = none) -> List<Int> {
  offenders = rank(profile_of(samples).steps(), usual_prices)
  offenders.flat_map(offender => offender.findings).flat_map(finding => match finding.waste {
    :tiny(tiny) if only is none or only == tiny.direction => tiny.files.map(file => file.id.inode)
    :rereading(it) if only is none and it.file is some(file) => [file.id.inode]
    else => []
  })
}

fn calls(direction: Direction, number: Count, each_of: Count) -> Counts {
  if direction == :reading { reads(number, each_of) } else { writes(number, each_of) }
}

// A descriptor that reads, or that has written its file up to this offset.
fn reached(direction: Direction, offset: Count, file: Int = log) -> Descriptor {
  match direction {
    :reading => at(offset, file: file, size: 1 << 30)
    :writing => at(offset, file: file, size: offset, access: :write_only, modified: offset)
  }
}

const idle = at(0, file: 99)

test "the busy files are named, and not an idle or a creeping one" {
  open = [at(3000, file: 1), at(0, file: 2), at(20, file: 3), at(6000, file: 4)]
  expect named(Seen { own: reads(10_000, 1), open }.from_start()) == [4, 1]
  expect named(Seen { own: reads(10_000, 1), open: [at(20)] }.from_start()).is_empty()
}

test "many small files are named if together they account for the calls" {
  samples = List.filled_by(20, file => Seen { own: reads(500, 1), open: [at(400, file: file)] })
  expect named(samples.flat_map(seen => seen.from_start())).size == 20
}

test "a file that was read in large pieces isn't named for the tiny reads that follow" {
  expect named([
    [Seen { own: reads(2, 4096), open: [at(8192)] }],
    [Seen { own: reads(10_000, 1), open: [at(8192)] }],
  ]).is_empty()
}

test "an offset isn't counted again when its process becomes another program" {
  expect named([
    [Seen { command: "first", own: reads(2, 4096), open: [at(8192)] }],
    [Seen { command: "second", own: reads(10_000, 1), open: [at(8192)] }],
  ]).is_empty()
}

test "a log that the shell keeps moving to another descriptor isn't named" {
  night_log = at(19, size: 19, access: :write_only)
  samples = List.filled_by(40, n => {
    open: List<Descriptor> = if n % 2 == 0 { [night_log] } else { [at(0, file: 2), night_log] }
    Seen { own: writes(1000, 13), open }.alone()
  })

  expect named(samples).is_empty()
}

test "a log that brief processes inherit isn't named" {
  night_log = at(18_893, size: 18_893, access: :write_only)
  samples = List.filled_by(
    40,
    run => Seen { pid: 2 + run, own: writes(20_000, 1), open: [night_log] }.alone(),
  )

  expect named(samples).is_empty()
}

// What one of a process's descriptors is open on, in one sample.
type Slot = idle_file | other_file

// One program's time in one process. Whoever had the idle file before left it at this offset.
data Stay { is_new_process: Bool, offset: u16, access: Access, samples: List<List<Slot>> }

test "a file whose offset stands still isn't named, however a step came by it" (stays: List<Stay>) {
  var samples = List<List<Seen>>(), pid = 2
  for number, stay in stays {
    if stay.is_new_process { pid += 1 }
    for slots in stay.samples {
      open = slots.map(slot => match slot {
        :idle_file => at(stay.offset, size: 1 << 16, access: stay.access, modified: samples.size)
        :other_file => at(0, file: 2)
      })

      command = if stay.is_new_process { "copy" } else { "program{number}" }
      samples.push([Seen { command, pid, own: reads(2000, 900).plus(writes(2000, 20)), open }])
    }
  }

  expect named(samples).is_empty()
}

// A shell that opens the log again for one command has it at 0 for that long.
test "a file that never changes isn't named for writes" (offsets: List<u8>, access: Access) {
  samples =
    offsets.map(offset => Seen { own: writes(1000, 1), open: [at(offset, access: access)] }.alone())

  expect named(samples).is_empty()
}

test "a file that a step works through is named, whenever it was opened" (
  samples_before: u8,
  first_offset: u32,
  is_written: Bool,
) {
  own = if is_written { writes(1000, 1) } else { reads(1000, 1) }
  access: Access = if is_written { :write_only } else { :read_only }
  var samples = List<List<Seen>>()
  for _ in 0..samples_before { samples.push([Seen {}]) }
  for n in 0..2 {
    offset = Int(first_offset) + 1000 * n
    samples.push([Seen { own, open: [at(offset, access: access, modified: n)] }])
  }

  expect named(samples) == [1]
}

// In each sample, a step makes tiny calls to something else, while another makes large ones on a
// file whose offset they share.
test "a file isn't named for a step when another step moved its offset" (
  samples: List<(u16, u8)>,
  is_written: Bool,
  is_mover_first: Bool,
) {
  access: Access = if is_written { :write_only } else { :read_only }
  var scene = List<List<Seen>>(), offset = 0
  for (tiny_calls, large_calls) in samples {
    offset += 4096 * Int(large_calls)
    open: List<Descriptor> = [
      at(offset, size: 1 << 40, access: access, modified: if is_written { offset } else { 0 }),
    ]

    (tiny, large) = if is_written {
      (writes(tiny_calls, 20), writes(large_calls, 4096))
    } else {
      (reads(tiny_calls, 20), reads(large_calls, 4096))
    }

    both: List<Seen> = [Seen { own: tiny, open }, Seen { command: "tr", pid: 3, own: large, open }]
    scene.push(if is_mover_first { both.reversed() } else { both })
  }

  expect named(scene).is_empty()
}

test "a file is still named beside a waiting shell, its own step's processes and another reader" {
  beside = each(
    Seen { command: "sh", pid: 3, own: reads(1, 80) },
    Seen { pid: 3, own: reads(5000, 1) },
    Seen { command: "tr", pid: 3, own: reads(100, 4096) },
  )

  samples = List.filled_by(3, n => {
    other = at(if beside.command == "tr" { 409_600 * n } else { 5000 * n })
    seen: List<Seen> = [
      Seen { own: reads(5000, 1), open: [at(5000 * n)] },
      Seen { ..beside, open: [other] },
    ]

    seen
  })

  expect named(samples) == [1]
}

test "a progress log isn't named when the shell has it on several descriptors" {
  samples = List.filled_by(80, n => {
    progress = reached(:writing, 11 * (n / 4))
    open = if n % 2 == 0 { [idle, idle, progress] } else { [progress, idle, progress] }
    Seen { own: writes(2500, 13), open: copy open }.alone()
  })

  expect named(samples).is_empty()
}

type UpToATenth = Int where 0 <= it <= 100

// One sample of 1,000 calls: how many were the log's, and which descriptors it was then on.
data Turn { to_log: UpToATenth, is_on: [Bool; 3] }

test "a file with a tenth of the calls at most isn't named, whichever descriptors it's on" (
  direction: Direction,
  turns: List<Turn>,
  rounds: u8,
) {
  var samples = List<List<Seen>>(), offset = 0
  for _ in 0..=rounds % 8 {
    for turn in turns {
      offset += 10 * turn.to_log
      open = turn.is_on.map(is_on => if is_on { reached(direction, offset) } else { idle })
      samples.push([Seen { own: calls(direction, 1000, 10), open }])
    }
  }

  expect named(samples).is_empty()
}

test "a log isn't named when a step's processes share it" {
  samples = List.filled_by(20, n => List.filled_by(8, worker => {
    Seen { pid: 2 + worker, own: writes(1000, 10), open: [reached(:writing, 80 * (n / 5))] }
  }))

  expect named(samples).is_empty()
}

type Workers = Int where 1 <= it <= 50

// In each sample, each process makes 1,000 calls, and the step as a whole makes these to the log.
test "a file with a tenth of the calls at most isn't named, however many processes have it" (
  direction: Direction,
  workers: Workers,
  to_log: List<UpToATenth>,
) {
  is_shared = each(true, false)
  var samples = List<List<Seen>>(), offset = 0
  for number in to_log {
    // Many readers that keep up with one offset look just like many that each read the whole file.
    sharers = if direction == :reading { min(workers, 5) } else { workers }
    offset += 10 * number * if is_shared { sharers } else { 1 }
    open: List<Descriptor> = [reached(direction, offset)]
    own = calls(direction, 1000, 10)
    samples.push(List.filled_by(workers, worker => Seen { pid: 2 + worker, own, open }))
  }

  // Without a shared offset, they take turns, and each begins the file again.
  if not is_shared {
    samples = samples.flat_map(seen => seen).sorted_by(one => one.pid).map(one => one.alone())
  }

  expect named(samples).is_empty()
}

// The calls go round and round a file of 1,000 bytes, which is caught anywhere in a pass.
fn racing(direction: Direction, sample: Size) -> Descriptor {
  offset = 1 + sample * 618 % 1000
  match direction {
    :reading => at(offset, file: 2, size: 1000)
    :writing => at(offset, file: 2, size: 1000, access: :write_only, modified: sample)
  }
}

test "a small file that's gone through many times in each sample is named, and its log isn't" (
  direction: Direction,
  workers: Workers,
) {
  samples = List.filled_by(20, n => List.filled_by(workers, worker => {
    open: List<Descriptor> = [reached(direction, 20 * n), racing(direction, n + worker)]
    Seen { pid: 2 + worker, own: calls(direction, 50_000, 1), open }
  }))

  expect named(samples, only: direction) == [2]
}

test "a file that a step's processes each work through, side by side, is named" (
  direction: Direction,
  workers: Workers,
) {
  samples = List.filled_by(5, n => List.filled_by(workers, worker => {
    start = if direction == :writing { 100_000 * worker } else { 0 }
    open: List<Descriptor> = [reached(direction, start + 10_000 * n)]
    Seen { pid: 2 + worker, own: calls(direction, 1000, 10), open }
  }))

  expect named(samples) == [1]
}

type Copies = Int where 1 <= it <= 3

// Each part has an offset of its own, which is on one descriptor or several.
test "a file that's worked through in parts is named if they have the calls between them" (
  direction: Direction,
  parts: Workers,
  copies: Copies,
) {
  percent = each(5, 60)
  samples = List.filled_by(5, n => {
    open = List.filled_by(parts * copies, number => {
      reached(direction, 100_000 * (number % parts) + 100 * percent * n)
    })

    Seen { own: calls(direction, 1000 * parts, 10), open }.alone()
  })

  expect named(samples) == if percent == 60 { [log] } else { [] }
}

type Corrections = Int where 0 <= it <= 10

// In each sample, 1,000 calls go one way on a draft that's open both ways and keeps its size, and
// a few correct it. Another file may have 1,000 calls the other way.
test "a file that's changed in place is named for the calls that moved it, and for no others" (
  direction: Direction,
  corrections: [Corrections; 10],
  has_other_file: Bool,
  is_draft_first: Bool,
) {
  opposite: Direction = if direction == :reading { :writing } else { :reading }
  samples = List.filled_by(10, n => {
    modified = corrections[..n + 1].sum() + if direction == :writing { n } else { 0 }
    var own = calls(direction, 1000, 10).plus(writes(corrections[n], 10))
    var open: List<Descriptor> = [at(10_000 * n, access: :read_write, modified: modified)]
    if has_other_file {
      own = own.plus(calls(opposite, 1000, 10))
      open.insert(if is_draft_first { 1 } else { 0 }, reached(opposite, 10_000 * n, 2))
    }

    Seen { own, open }.alone()
  })

  expect named(samples, only: direction) == [1]
  expect named(samples, only: opposite) == if has_other_file { [2] } else { [] }
}

// A descriptor that `>>` has opened on a file of this size. It's at 0 until it has written.
fn appending(size: Count, has_written: Bool, file: Int = log) -> Descriptor {
  offset = if has_written { size } else { 0 }
  Descriptor { ..reached(:writing, size, file), offset, is_appending: true }
}

test "a file that's appended to isn't named for more than it gained, however often it's opened" (
  first_size: u16,
  turns: List<(UpToATenth, Bool)>,
) {
  var samples = List<List<Seen>>(), size = Int(first_size)
  for (to_log, has_written) in turns {
    size += 10 * to_log
    samples.push([Seen { own: writes(1000, 10), open: [appending(size, has_written)] }])
  }

  expect named(samples).is_empty()
}

test "a file that's kept open for appending, and gets the writes, is named" (first_size: u32) {
  samples = List.filled_by(3, n => {
    open: List<Descriptor> = [appending(Int(first_size) + 10_000 * n, has_written: n > 0)]
    Seen { own: writes(1000, 10), open }.alone()
  })

  expect named(samples) == [1]
}

type Rest = Int where 2 <= it <= 30

// After this many samples, one call takes the offset anywhere, and may have moved all the bytes.
data Touch { rest: Rest, offset: u16, is_seek: Bool }

test "a file that gets a call now and then isn't named, wherever that takes its offset" (
  direction: Direction,
  first_offset: u16,
  touches: List<Touch>,
) {
  own = calls(direction, 1000, 10)
  var last = reached(direction, first_offset)
  var samples: List<List<Seen>> = [[Seen { own, open: [last] }]]
  for touch in touches {
    for _ in 0..touch.rest { samples.push([Seen { own, open: [last] }]) }
    bytes = if touch.is_seek { 1 } else { (touch.offset - last.offset).abs() }
    last = reached(direction, touch.offset)
    samples.push([Seen { own: own.plus(calls(direction, 1, bytes)), open: [last] }])
  }

  expect named(samples).is_empty()
}

test "a buffered file isn't named for the tiny calls beside it, and their own file is" (
  direction: Direction,
  blocks: [u8; 10],
) {
  each_of = each(1, 13, 81)
  var samples: List<List<Seen>> = [
    [Seen { open: [reached(direction, 0), reached(direction, 0, 2)] }],
  ]
  var in_log = 0, in_book = 0
  for number in blocks {
    in_log += 4096 * Int(number)
    in_book += 5000 * each_of
    own = calls(direction, 5000, each_of).plus(calls(direction, number, 4096))
    samples.push([Seen { own, open: [reached(direction, in_log), reached(direction, in_book, 2)] }])
  }

  expect named(samples) == [2]
}

test "tiny calls that happen to come in whole blocks still get their file named" {
  (direction, each_of) = (each(Direction.all), each(1, 16, 512))
  samples = List.filled_by(10, n => {
    own = calls(direction, 4096, each_of).plus(calls(direction, 1, 40))
    open: List<Descriptor> = [reached(direction, 40 * n), reached(direction, 4096 * each_of * n, 2)]
    Seen { own, open }.alone()
  })

  expect named(samples) == [2]
}

// Each turn is a sample's hundreds of calls to the file, and to a pipe.
test "a file that's kept open and has most of the calls is named, however they take turns" (
  direction: Direction,
  drawn: List<(u8, u8)>,
) {
  in_pipe = drawn.sum(turn => Int(turn.1))
  turns = drawn.map(turn => (Int(turn.0), Int(turn.1)))
    + List.filled(max(in_pipe - drawn.sum(turn => Int(turn.0)), 0) + 10, (1, 0))
  var samples: List<List<Seen>> = [[Seen { open: [reached(direction, 0)] }]], offset = 0
  for (to_file, to_pipe) in turns {
    offset += 1300 * to_file
    own = calls(direction, 100 * (to_file + to_pipe), 13)
    samples.push([Seen { own, open: [reached(direction, offset)] }])
  }

  expect named(samples) == [log]
}

test "a log that's often begun again isn't named while a file that's only glimpsed gets the bytes" (
  log_sizes: [u8; 30],
  is_glimpsed: [Bool; 30],
  is_caught_open: Bool,
) {
  samples = List.filled_by(30, n => {
    var seen = Seen { own: writes(1000, 10), open: [reached(:writing, log_sizes[n])] }
    book = appending(10_000 * n, has_written: false, file: 2)
    if is_glimpsed[n] or n % 10 == 5 {
      if is_caught_open { seen.open.push(book) } else { seen.glimpsed.push(book.file) }
    }

    seen.alone()
  })

  expect named(samples).is_empty()
}

test "a log that's begun again isn't named if the writes often go on without it" (
  log_sizes: [u8; 30],
) {
  samples = List.filled_by(30, n => {
    size = log_sizes[if n % 3 == 2 { n - 1 } else { n }]
    Seen { own: writes(1000, 10), open: [reached(:writing, size)] }.alone()
  })

  expect named(samples).is_empty()
}

test "a small file that's read again and again is named, though another grows meanwhile" {
  samples = List.filled_by(20, n => {
    book = appending(50_000 * n, has_written: false, file: 3).file
    Seen { own: reads(50_000, 1), open: [racing(:reading, n)], glimpsed: [book] }.alone()
  })

  expect named(samples) == [2]
}

// A step makes 100,000 calls, of which each file gets this many, and a pipe the rest.
fn named_of(parts: [Count]) -> List<Int> {
  open = List.filled_by(parts.size, file => at(parts[file], file: file))
  named(Seen { own: reads(100_000, 1), open }.from_start())
}

test "a sliver isn't named beside a file that has just over a tenth, nor in a crowd" {
  expect named_of([1500, 11_000]) == [1]
  expect named_of(List.filled(500, 190)).is_empty()
}

test "files that are left out don't help another to its tenth" {
  expect named_of([3000] + List.filled(100, 290)).is_empty()
}
