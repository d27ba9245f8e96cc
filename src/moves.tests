import ./counts { Transfers }
import ./kernel { Descriptor }
import ./scenes { at, opened }
import ./sightings { Sightings }
import ./trails { Trails }

// Returns each move as its file's inode and its bytes. The process read and wrote `bytes` alike.
fn moved(
  before: [Descriptor],
  after: [Descriptor],
  bytes: Count,
  direction: Direction = :reading,
) -> List<(Int, Int)> {
  var sightings = Sightings.new(), trails = Trails.new()
  sightings.add(opened(before), Transfers {}, [], edit trails)
  counts = Counts { read_bytes: bytes, write_bytes: bytes }
  found = moves(sightings.shifts(opened(after)), direction, counts)
  found.map(move => (move.shift.now.file.id.inode, Int(move.bytes)))
}

test "an offset that keeps pace with the bytes accounts for them" {
  expect moved([at(100)], [at(600)], 500) == [(1, 500)]
  expect moved([at(0), at(0, file: 2)], [at(100), at(400, file: 2)], 500) == [(1, 100), (2, 400)]
}

test "an offset that's a little ahead accounts for no more than was moved" {
  expect moved([at(100)], [at(610)], 500) == [(1, 500)]
}

test "an offset that stands still or leaps ahead accounts for nothing" {
  expect moved([at(100)], [at(100)], 500).is_empty()
  expect moved([], [at(0)], 500).is_empty()
  expect moved([at(100)], [at(90_000)], 500).is_empty()
  expect moved([at(100)], [at(101)], 0).is_empty()
}

test "a descriptor that's new, or new to its file, accounts for nothing yet" {
  expect moved([], [at(500)], 500).is_empty()
  expect moved([at(400)], [at(500, file: 2)], 500).is_empty()
}

test "an offset that went back may have gone round by the end of the file" {
  expect moved([at(900, size: 1000)], [at(200, size: 1000)], 300) == [(1, 300)]
  expect moved([at(900)], [at(200)], 300) == [(1, 0)]
}

test "two descriptors that share an offset count once" {
  expect moved([at(0), at(0)], [at(100), at(100)], 500) == [(1, 100)]
}

test "a file isn't blamed for calls in the other direction" {
  expect moved([at(0)], [at(500)], 500, :writing).is_empty()
  expect moved([at(0, access: :write_only)], [at(500, access: :write_only)], 500).is_empty()

  start = at(0, access: :read_write)
  same = at(500, access: :read_write)
  changed = at(500, access: :read_write, modified: 1)
  expect moved([start], [same], 500) == [(1, 500)]
  expect moved([start], [same], 500, :writing).is_empty()
  expect moved([start], [changed], 500).is_empty()
  expect moved([start], [changed], 500, :writing) == [(1, 500)]
  expect moved([], [same], 500).is_empty()
}
