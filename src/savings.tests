import ./kernel { Access, Descriptor }
import ./scenes { Seen, at, profile_of, reads, writes }

const machine = Prices { read_ns: 1000, write_ns: 2000, mebibyte_ns: 100_000 }

// Returns each offender's name, and the savings of its findings.
fn savings(samples: [List<Seen>]) -> List<(StepName, List<Int>)> {
  rank(profile_of(samples).steps(), machine).map(offender => {
    (offender.name, offender.findings.map(finding => Int(finding.saving_us)))
  })
}

test "a buffer saves every call but those that it would make itself" {
  expect savings([[Seen { own: reads(65_537, 1, kernel_ms: 900) }]])
    == [(:program("convert"), [65_535])]
  expect savings([[Seen { own: writes(1024, 64, kernel_ms: 900) }]])
    == [(:program("convert"), [2046])]
}

test "large transfers and a handful of tiny ones are no offense" {
  expect savings([[Seen { own: reads(1_000_000, 1024, kernel_ms: 900) }]]).is_empty()
  expect savings([[Seen { own: reads(999, 1, kernel_ms: 900) }]]).is_empty()
}

test "many processes that only start up are no offense" {
  expect savings([List.filled_by(500, run => Seen { pid: 2 + run, own: reads(10, 700) })])
    .is_empty()
}

test "large transfers don't hide a tiny stretch between them" {
  bulk = Seen { own: reads(10_000, 1 << 20, kernel_ms: 900) }
  expect savings([[bulk], [Seen { own: reads(5001, 1) }], [bulk]])
    == [(:program("convert"), [5000])]
}

test "steps are ranked by what they'd save, and not by their calls" {
  expect savings([
    [
      Seen { command: "many", pid: 2, own: reads(900_000, 1, kernel_ms: 10) },
      Seen { command: "dear", pid: 3, own: writes(20_001, 1, kernel_ms: 900) },
    ],
  ]) == [(:program("dear"), [40_000]), (:program("many"), [10_000])]
}

test "findings share the kernel time when there isn't enough for both" {
  both = reads(50_001, 1, kernel_ms: 30).plus(writes(50_001, 1))
  expect savings([[Seen { own: both }]]) == [(:program("convert"), [20_000, 10_000])]
  expect savings([[Seen { own: reads(50_001, 1) }]]) == [(:program("convert"), [0])]
}

// Returns the inodes of the files that are named in any finding.
fn named(samples: [List<Seen>]) -> List<Int> {
  findings = rank(profile_of(samples).steps(), machine).flat_map(offender => offender.findings)
  findings.flat_map(finding => match finding.waste {
    :tiny(tiny) => tiny.files.map(file => file.id.inode)
    :rereading(rereading) => if rereading.file is some(file) { [file.id.inode] } else { [] }
  })
}

test "the busy files are named, and not an idle or a creeping one" {
  open = [at(3000, file: 1), at(0, file: 2), at(20, file: 3), at(6000, file: 4)]
  expect named(Seen { own: reads(10_000, 1), open }.from_start()) == [4, 1]
  expect named(Seen { own: reads(10_000, 1), open: [at(20)] }.from_start()).is_empty()
}

test "many small files are named if together they account for the calls" {
  samples = List.filled_by(20, file => Seen { own: reads(500, 1), open: [at(400, file: file)] })
  expect named(samples.flat_map(seen => seen.from_start())).size == 20
}

test "a file that was read in large pieces isn't named for the tiny reads that follow" {
  expect named([
    [Seen { own: reads(2, 4096), open: [at(8192)] }],
    [Seen { own: reads(10_000, 1), open: [at(8192)] }],
  ]).is_empty()
}

test "an offset isn't counted again when its process becomes another program" {
  expect named([
    [Seen { command: "first", own: reads(2, 4096), open: [at(8192)] }],
    [Seen { command: "second", own: reads(10_000, 1), open: [at(8192)] }],
  ]).is_empty()
}

test "a log that the shell keeps moving to another descriptor isn't named" {
  log = at(19, size: 19, access: :write_only)
  samples = List.filled_by(40, n => {
    open: List<Descriptor> = if n % 2 == 0 { [log] } else { [at(0, file: 2), log] }
    Seen { own: writes(1000, 13), open }.alone()
  })

  expect named(samples).is_empty()
}

test "a log that brief processes inherit isn't named" {
  log = at(18_893, size: 18_893, access: :write_only)
  samples =
    List.filled_by(40, run => Seen { pid: 2 + run, own: writes(20_000, 1), open: [log] }.alone())

  expect named(samples).is_empty()
}

// What one of a process's descriptors is open on, in one sample.
type Slot = idle_file | other_file

// One program's time in one process. Whoever had the idle file before left it at this offset.
data Stay { is_new_process: Bool, offset: u16, access: Access, samples: List<List<Slot>> }

test "a file whose offset stands still isn't named, however a step came by it" (stays: List<Stay>) {
  var samples = List<List<Seen>>(), pid = 2
  for number, stay in stays {
    if stay.is_new_process { pid += 1 }
    for slots in stay.samples {
      open = slots.map(slot => match slot {
        :idle_file => at(stay.offset, size: 1 << 16, access: stay.access, modified: samples.size)
        :other_file => at(0, file: 2)
      })

      command = if stay.is_new_process { "copy" } else { "program{number}" }
      samples.push([Seen { command, pid, own: reads(2000, 900).plus(writes(2000, 20)), open }])
    }
  }

  expect named(samples).is_empty()
}

// A shell that opens the log again for one command has it at 0 for that long.
test "a file that never changes isn't named for writes" (offsets: List<u8>, access: Access) {
  samples =
    offsets.map(offset => Seen { own: writes(1000, 1), open: [at(offset, access: access)] }.alone())

  expect named(samples).is_empty()
}

test "a file that a step works through is named, whenever it was opened" (
  samples_before: u8,
  first_offset: u32,
  is_written: Bool,
) {
  own = if is_written { writes(1000, 1) } else { reads(1000, 1) }
  access: Access = if is_written { :write_only } else { :read_only }
  var samples = List<List<Seen>>()
  for _ in 0..samples_before { samples.push([Seen {}]) }
  for n in 0..2 {
    offset = Int(first_offset) + 1000 * n
    samples.push([Seen { own, open: [at(offset, access: access, modified: n)] }])
  }

  expect named(samples) == [1]
}

// In each sample, a step makes tiny calls to something else, while another makes large ones on a
// file whose offset they share.
test "a file isn't named for a step when another step moved its offset" (
  samples: List<(u16, u8)>,
  is_written: Bool,
  is_mover_first: Bool,
) {
  access: Access = if is_written { :write_only } else { :read_only }
  var scene = List<List<Seen>>(), offset = 0
  for (tiny_calls, large_calls) in samples {
    offset += 4096 * Int(large_calls)
    open: List<Descriptor> = [
      at(offset, size: 1 << 40, access: access, modified: if is_written { offset } else { 0 }),
    ]

    (tiny, large) = if is_written {
      (writes(tiny_calls, 20), writes(large_calls, 4096))
    } else {
      (reads(tiny_calls, 20), reads(large_calls, 4096))
    }

    both: List<Seen> = [Seen { own: tiny, open }, Seen { command: "tr", pid: 3, own: large, open }]
    scene.push(if is_mover_first { both.reversed() } else { both })
  }

  expect named(scene).is_empty()
}

test "a file is still named beside a waiting shell, its own step's processes and another reader" {
  beside = each(
    Seen { command: "sh", pid: 3, own: reads(1, 80) },
    Seen { pid: 3, own: reads(5000, 1) },
    Seen { command: "tr", pid: 3, own: reads(100, 4096) },
  )

  samples = List.filled_by(3, n => {
    other = at(if beside.command == "tr" { 409_600 * n } else { 5000 * n })
    seen: List<Seen> = [
      Seen { own: reads(5000, 1), open: [at(5000 * n)] },
      Seen { ..beside, open: [other] },
    ]

    seen
  })

  expect named(samples) == [1]
}

// Three whole passes over a file of 1 MiB, in calls of this size.
fn three_passes(each_of: Count) -> List<List<Seen>> {
  own = reads((1 << 20) / each_of, each_of, kernel_ms: 9000)
  [2, 3, 4].flat_map(pid => Seen { pid, own, open: [at(1 << 20)] }.from_start())
}

test "not rereading saves the copying and the calls of every pass but one" {
  expect savings(three_passes(4096)) == [(:program("convert"), [2 * 100 + 2 * 256])]
}

test "a tiny call that rereads is only saved once" {
  expect savings(three_passes(1024 / 2)) == [(:program("convert"), [3 * (2048 - 16), 2 * 100])]
}
