import ./scenes { Seen, at, profile_of, reads, writes }

const machine = Prices { read_ns: 1000, write_ns: 2000, mebibyte_ns: 100_000 }

// Returns each offender's name, and the savings of its findings.
fn savings(samples: [List<Seen>]) -> List<(StepName, List<Int>)> {
  rank(profile_of(samples).steps(), machine).map(offender => {
    (offender.name, offender.findings.map(finding => Int(finding.saving_us)))
  })
}

test "a buffer saves every call but those that it would make itself" {
  expect savings([[Seen { own: reads(65_537, 1, kernel_ms: 900) }]])
    == [(:program("convert"), [65_535])]
  expect savings([[Seen { own: writes(1024, 64, kernel_ms: 900) }]])
    == [(:program("convert"), [2046])]
}

test "large transfers and a handful of tiny ones are no offense" {
  expect savings([[Seen { own: reads(1_000_000, 1024, kernel_ms: 900) }]]).is_empty()
  expect savings([[Seen { own: reads(999, 1, kernel_ms: 900) }]]).is_empty()
}

test "many processes that only start up are no offense" {
  expect savings([List.filled_by(500, run => Seen { pid: 2 + run, own: reads(10, 700) })])
    .is_empty()
}

test "large transfers don't hide a tiny stretch between them" {
  bulk = Seen { own: reads(10_000, 1 << 20, kernel_ms: 900) }
  expect savings([[bulk], [Seen { own: reads(5001, 1) }], [bulk]])
    == [(:program("convert"), [5000])]
}

test "steps are ranked by what they'd save, and not by their calls" {
  expect savings([
    [
      Seen { command: "many", pid: 2, own: reads(900_000, 1, kernel_ms: 10) },
      Seen { command: "dear", pid: 3, own: writes(20_001, 1, kernel_ms: 900) },
    ],
  ]) == [(:program("dear"), [40_000]), (:program("many"), [10_000])]
}

test "findings share the kernel time when there isn't enough for both" {
  both = reads(50_001, 1, kernel_ms: 30).plus(writes(50_001, 1))
  expect savings([[Seen { own: both }]]) == [(:program("convert"), [20_000, 10_000])]
  expect savings([[Seen { own: reads(50_001, 1) }]]) == [(:program("convert"), [0])]
}

// Three whole passes over a file of 1 MiB, in calls of this size.
fn three_passes(each_of: Count) -> List<List<Seen>> {
  own = reads((1 << 20) / each_of, each_of, kernel_ms: 9000)
  [2, 3, 4].flat_map(pid => Seen { pid, own, open: [at(1 << 20)] }.from_start())
}

test "not rereading saves the copying and the calls of every pass but one" {
  expect savings(three_passes(4096)) == [(:program("convert"), [2 * 100 + 2 * 256])]
}

test "a tiny call that rereads is only saved once" {
  expect savings(three_passes(1024 / 2)) == [(:program("convert"), [3 * (2048 - 16), 2 * 100])]
}
