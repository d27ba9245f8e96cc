import ./counts { Count }
import ./kernel { Descriptor }
import ./scenes { Seen, at, profile_of, reads }

const mebibyte = 1 << 20

// Reading 100 MiB takes all of a sample's second.
const machine = Prices { read_ns: 0, write_ns: 0, mebibyte_ns: 10_000_000 }

// Returns the inode that each finding names, and its mebibytes, to the nearest. The process is
// first seen with its files just opened.
fn findings(samples: [Seen]) -> List<(Int?, Int)> {
  first = samples.first() else return []
  steps = profile_of(first.from_start() + samples[1..].map(seen => seen.alone())).steps()
  found = steps.flat_map(step => rereadings(step.clues(:reading), step.scripts, machine))
  found.map(it => (it.file?.id.inode, (it.repeated.bytes + mebibyte / 2) / mebibyte))
}

// Each sample is the mebibytes that were read, and the descriptor after that. A pipe is open too,
// so only the offsets can show anything.
fn repeated(samples: [(Count, Descriptor)]) -> List<Int> {
  found = findings(samples.map(((mebibytes, descriptor)) => {
    Seen { own: reads(mebibytes, mebibyte), open: [descriptor], has_stream: true }
  }))

  expect found.all(finding => finding.0 == 1)
  found.map(finding => finding.1)
}

// A descriptor this many mebibytes into a file of ten.
fn in_ten(mebibytes: Count, modified: Int = 0) -> Descriptor {
  at(mebibytes * mebibyte, size: 10 * mebibyte, modified: modified)
}

test "slow passes are followed by their offsets" {
  expect repeated([(4, in_ten(4)), (4, in_ten(8)), (4, in_ten(2)), (8, in_ten(10))]) == [10]
}

test "passes that are quicker than the samples are found by their bytes" {
  expect repeated([
    (107, in_ten(7)),
    (106, in_ten(3)),
    (106, in_ten(9)),
    (101, in_ten(0)),
    (105, in_ten(5)),
  ]) == [515]
}

test "a file that's read whole by each call rests at its ends" {
  ends = [10, 0, 0, 0, 10, 10, 0, 10]
  expect repeated(ends.map(end => (100, in_ten(end)))) == [790]
}

test "what's read long after the passes isn't put down to them" {
  var samples: List<(Count, Descriptor)> = [(9, in_ten(9)), (9, in_ten(8)), (9, in_ten(7))]
  samples.append(List.filled(50, (100, in_ten(7))))
  samples.push((3, in_ten(10)))
  expect repeated(samples) == [20]
}

test "one pass isn't rereading, however much else is read meanwhile" (steps: List<(u8, u8)>) {
  var samples = List<(Count, Descriptor)>(), offset = 0
  size = steps.sum(step => Int(step.0)) * mebibyte
  for (from_file, from_elsewhere) in steps {
    offset += Int(from_file) * mebibyte
    samples.push((Int(from_file) + from_elsewhere, at(offset, size: size)))
  }

  expect repeated(samples).is_empty()
}

test "two slow passes beside a busy pipe are only two" {
  samples = List.filled_by(20, step => (101, in_ten(step % 10 + 1)))
  expect repeated(samples.map(((mebibytes, descriptor)) => (Count(mebibytes), descriptor))) == [10]
}

// Each process reads from one of these mebibytes to the other, and is seen there and halfway.
fn repeated_by_processes(ranges: [(Count, Count)]) -> List<Int> {
  var samples = List<Seen>()
  for number, (from, to) in ranges {
    own = reads((to - from) / 2, mebibyte)
    for offset in [(from + to) / 2, to] {
      samples.push(Seen { pid: 3 + number, own, open: [in_ten(offset)], has_stream: true })
    }
  }

  findings([Seen {}] + samples).map(finding => finding.1)
}

test "a pass that's first seen under way counts whole" {
  expect repeated_by_processes([(0, 10), (0, 10), (0, 10)]) == [20]
}

test "processes that each carry on from the last make one pass" {
  expect repeated_by_processes([(0, 2), (2, 4), (4, 6), (6, 8), (8, 10)]).is_empty()
}

test "jumping about in a large file isn't rereading" {
  expect repeated([9, 2, 7, 1, 8, 3, 2, 1].map(place => (1, in_ten(place)))).is_empty()
}

test "a file that's rewritten between passes holds new data" {
  expect repeated([9, 8, 7, 6].map(place => (99, in_ten(place, modified: place)))).is_empty()
}

test "a file in /proc holds new data" {
  expect repeated([9, 8, 7, 6].map(place => (99, at(place, size: 0)))).is_empty()
}

const busy = reads(100, mebibyte)

test "reading far more than the open files hold is rereading, but names none of them" {
  seen = Seen { own: busy, open: [in_ten(0), at(0, file: 2)] }
  expect findings(List.filled(20, seen)) == [(none, 2000 - 11)]
}

test "it isn't, if the data could have come from anywhere else" {
  expect findings(List.filled(20, Seen { own: busy, open: [in_ten(0)], has_stream: true })) == []
  expect findings(List.filled(20, Seen { own: busy })) == []
  expect findings(List.filled(20, Seen { own: busy, open: [at(0, size: 0)] })) == []
  expect findings(List.filled_by(20, n => Seen { own: busy, open: [in_ten(0, modified: n)] })) == []
}

test "it isn't, if new files keep turning up beside an idle one" {
  samples = List.filled_by(20, n => Seen { own: busy, open: [in_ten(0), at(0, file: 2 + n)] })
  expect findings(samples) == []
}

test "it isn't, if other files were unlikely to be caught open" {
  expect findings(List.filled(20, Seen { own: reads(9, mebibyte), open: [in_ten(0)] })) == []
}

test "a burst from a file that no sample caught isn't rereading of the one before" {
  var samples = List.filled_by(20, n => Seen {
    own: busy,
    open: [at(100 * mebibyte * (n + 1), size: 2000 * mebibyte)],
  })

  samples.push(Seen { own: reads(8000, mebibyte) })
  expect findings(samples) == []
}

type BurstLength = Int where 1 <= it <= 7

// After this many more samples of the steady pass, it also reads files that no sample catches.
data Burst { after: u8, samples: BurstLength, mebibytes: u16, is_paused_for: Bool }

test "bursts of under 8 samples are never rereading, whatever comes before and after" (
  bursts: List<Burst>,
  pace: u8,
  moves_offset: Bool,
) {
  // Each sample is the mebibytes that are read from the open file, and from the others.
  var amounts = List<(Int, Int)>()
  for burst in bursts {
    amounts.append(List.filled(Int(burst.after), (Int(pace), 0)))
    amounts.append(List.filled(burst.samples, (Int(pace), 100 * Int(burst.mebibytes))))
    amounts.push((if burst.is_paused_for { 0 } else { Int(pace) }, 0))
  }

  size = (amounts.sum(amount => amount.0) + 1) * mebibyte
  var samples = List<Seen>(), offset = 0
  for (from_file, from_others) in amounts {
    if moves_offset { offset += from_file * mebibyte }
    own = reads(16 * (from_file + from_others), mebibyte / 16)
    samples.push(Seen { own, open: [at(offset, size: size)] })
  }

  expect findings(samples) == []
}

test "an excess is reported from its eighth sample on, wherever it comes" (
  before: u8,
  after: u8,
  is_pausing: Bool,
) {
  length = each(6..=10)
  calm = Seen { own: reads(if is_pausing { 0 } else { 1 }, 1024), open: [in_ten(0)] }
  samples = List.filled(Int(before), calm)
    + List.filled(length, Seen { own: reads(1000, mebibyte), open: [in_ten(0)] })
    + List.filled(Int(after), calm)
  expected: List<(Int?, Int)> = if length < 8 { [] } else { [(none, 1000 * length - 10)] }
  expect findings(samples) == expected
}

test "rereading that an offset shows isn't found a second time by its bytes" {
  samples = List.filled_by(20, n => Seen { own: busy, open: [in_ten(9 - n % 9)] })
  expect findings(samples) == [(1, 2000 - 10)]
}

test "two passes that an offset shows don't hide the many that it doesn't" {
  samples =
    List.filled_by(20, n => Seen { own: busy, open: [in_ten(if n % 10 == 5 { 10 } else { 0 })] })
  expect findings(samples) == [(1, 10), (none, 2000 - 20 - 10)]
}

test "rereading is found beside a sparse file of nearly the largest size" {
  sparse = at(0, file: 2, size: Int.max_value() - each(0..=40) * mebibyte)
  samples = List.filled_by(20, n => {
    Seen { own: busy, open: [in_ten(if n % 10 == 5 { 10 } else { 0 }), sparse] }
  })

  expect findings(samples) == [(1, 10)]
}

test "what children read isn't rereading by a parent whose brief threads are given those calls" {
  samples = List.filled_by(30, n => Seen {
    own: reads(5, 1),
    threads: Map.of_pairs([(100 + n, reads(5, 1))]),
    inherited: busy,
    children_faults: n + 1,
    open: [in_ten(0)],
  })

  expect findings(samples) == []
}
