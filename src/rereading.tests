import ./kernel { Descriptor }
import ./scenes { Seen, at, profile_of, reads }

const mebibyte = 1 << 20

// Each sample is the mebibytes that were read, and the descriptor after that. Returns each
// finding's mebibytes, to the nearest.
fn repeated(samples: [(Count, Descriptor)]) -> List<Int> {
  profile = profile_of(samples.map(((mebibytes, descriptor)) => {
    seen: List<Seen> = [Seen { own: reads(mebibytes, mebibyte), open: [descriptor] }]
    seen
  }))

  found = profile.steps().flat_map(step => rereadings(step.stretches(:reading)))
  found.map(rereading => (rereading.repeated_bytes + mebibyte / 2) / mebibyte)
}

// A descriptor this many mebibytes into a file of ten.
fn in_ten(mebibytes: Count, modified: Int = 0) -> Descriptor {
  at(mebibytes * mebibyte, size: 10 * mebibyte, modified: modified)
}

test "slow passes are followed by their offsets" {
  expect repeated([(4, in_ten(4)), (4, in_ten(8)), (4, in_ten(2)), (8, in_ten(10))]) == [10]
}

test "passes that are quicker than the samples are found by their bytes" {
  expect repeated([
    (107, in_ten(7)),
    (106, in_ten(3)),
    (106, in_ten(9)),
    (101, in_ten(0)),
    (105, in_ten(5)),
  ]) == [515]
}

test "a file that's read whole by each call rests at its ends" {
  ends = [10, 0, 0, 0, 10, 10, 0, 10]
  expect repeated(ends.map(end => (100, in_ten(end)))) == [790]
}

test "what's read long after the passes isn't put down to them" {
  var samples: List<(Count, Descriptor)> = [(9, in_ten(9)), (9, in_ten(8)), (9, in_ten(7))]
  samples.append(List.filled(50, (100, in_ten(7))))
  samples.push((3, in_ten(10)))
  expect repeated(samples) == [20]
}

test "one pass isn't rereading, however much else is read meanwhile" (steps: List<(u8, u8)>) {
  var samples = List<(Count, Descriptor)>(), offset = 0
  size = steps.sum(step => Int(step.0)) * mebibyte
  for (from_file, from_elsewhere) in steps {
    offset += Int(from_file) * mebibyte
    samples.push((Int(from_file) + from_elsewhere, at(offset, size: size)))
  }

  expect repeated(samples).is_empty()
}

test "two slow passes beside a busy pipe are only two" {
  samples = List.filled_by(20, step => (101, in_ten(step % 10 + 1)))
  expect repeated(samples.map(((mebibytes, descriptor)) => (Count(mebibytes), descriptor))) == [10]
}

test "jumping about in a large file isn't rereading" {
  expect repeated([9, 2, 7, 1, 8, 3, 2, 1].map(place => (1, in_ten(place)))).is_empty()
}

test "a file that's rewritten between passes holds new data" {
  expect repeated([9, 8, 7, 6].map(place => (99, in_ten(place, modified: place)))).is_empty()
}

test "a file in /proc holds new data" {
  expect repeated([9, 8, 7, 6].map(place => (99, at(place, size: 0)))).is_empty()
}
