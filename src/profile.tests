import ./scenes { Seen, profile_of, reads }

fn reads_by_step(samples: [List<Seen>]) -> List<(StepName, Int)> {
  steps = profile_of(samples).steps().filter(step => step.total() != Counts {})
  steps.map(step => (step.name, step.total().read_calls))
}

test "the runs of one program are one step, and two scripts are two" {
  expect reads_by_step([
    [Seen { command: "grep a", own: reads(1, 1) }],
    [Seen { command: "grep b", pid: 3, own: reads(2, 1) }],
    [Seen { command: "perl a.pl", pid: 4, own: reads(4, 1) }],
    [Seen { command: "perl b.pl", pid: 4, own: reads(8, 1) }],
    [Seen { command: "", pid: 4, own: reads(16, 1) }],
  ]) == [(:program("grep"), 3), (:program("perl a.pl"), 4), (:program("perl b.pl"), 24)]
}

test "what's inherited is the children's after a reaping, and otherwise the process's own" {
  expect reads_by_step([
    [Seen { inherited: reads(1, 1) }],
    [Seen { own: reads(2, 1), inherited: reads(4, 1), children_faults: 9 }],
    [Seen { inherited: reads(8, 1), children_faults: 9 }],
    [Seen { inherited: reads(16, 1), children_faults: 9 }],
  ]) == [(:program("convert"), 19), (:children_of("convert"), 12)]
}

test "each charge goes to exactly one step" (charges: List<(Bool, Bool, u8, u8, u8)>) {
  samples = charges.map(((is_first, is_sed, own, inherited, children_faults)) => {
    Seen {
      command: if is_sed { "sed" } else { "tr" },
      pid: if is_first { 2 } else { 3 },
      own: reads(own, 1),
      inherited: reads(inherited, 1),
      children_faults,
    }.alone()
  })

  expect reads_by_step(samples).sum(step => step.1) == charges.sum(it => Int(it.2) + it.3)
}
