// Works out which files a process's calls went to, from how its offsets moved between two samples.
import ./counts { Count, Direction }
import ./kernel { Access, Descriptor, File, OpenFiles }

// A file whose offset moved, and how many of the sample's bytes that accounts for.
pub data Move { file: File, bytes: Count, begins_pass: Bool }

// The descriptor is open in this direction, and was seen on the same file at another offset, from
// which it hasn't gone far beyond the bytes.
spec fn supports(then: Descriptor?, now: Descriptor, direction: Direction, bytes: Int) -> Bool {
  forbidden: Access = if direction == :reading { :write_only } else { :read_only }
  then is some(start)
    and start.file.id == now.file.id
    and now.access != forbidden
    and now.offset != start.offset
    and now.offset - start.offset <= 2 * bytes + 1
}

// Returns at most one move for each file. `bytes` is what the process moved in that direction.
pub fn moves(
  before: OpenFiles,
  after: OpenFiles,
  direction: Direction,
  bytes: Count,
) -> List<Move> {
  claim result.sum(move => move.bytes) <= bytes
  claim if bytes == 0 { result.is_empty() }
  claim every move in result {
    any number, now in after.regular {
      now.file == move.file and supports(before.regular.get(number), now, direction, bytes)
    }
  }

  var found = List<Move>(), unexplained = bytes
  for number, now in after.regular {
    // Standard output and standard error often share one offset.
    if found.any(move => move.file.id == now.file.id) { continue }
    then = earlier(before, number, now)
    distance = travel(then, now, direction, bytes) else continue
    explained = min(distance, unexplained)
    unexplained -= explained
    found.push(Move { file: now.file, bytes: explained, begins_pass: begins_pass(then, now) })
  }

  found
}

fn earlier(before: OpenFiles, number: Int, now: Descriptor) -> Descriptor? {
  then = try before.regular.get(number)
  if then.file.id == now.file.id { then } else { none }
}

// Returns how far the calls carried the offset, or none if it gives no sign of them. An offset that
// went back shows that the file is in use, even where it doesn't show how much.
fn travel(then: Descriptor?, now: Descriptor, direction: Direction, bytes: Count) -> Count? {
  from = then?.offset else 0
  if bytes == 0 or now.offset == from or not can_carry(then, now, direction) { return none }
  if now.offset > from {
    return if fits(now.offset - from, bytes) { now.offset - from } else { none }
  }

  to_the_end = max(now.file.version.size - from, 0)
  around = to_the_end.checked_add(now.offset)
  if around is some(distance) and fits(distance, bytes) { distance } else { 0 }
}

// A pass is counted when it's first seen under way, so going back to 0 doesn't yet begin one.
fn begins_pass(then: Descriptor?, now: Descriptor) -> Bool {
  from = then?.offset else 0
  now.offset > 0 and (from == 0 or now.offset < from)
}

// An offset is read a moment after the counters, so it may be a little ahead of them. One that's
// far ahead was moved by a seek, or by another process that shares it.
fn fits(distance: Count, bytes: Count) -> Bool { distance / 2 <= bytes }

// Where a descriptor allows both, it was writing if the file changed, and otherwise reading.
fn can_carry(then: Descriptor?, now: Descriptor, direction: Direction) -> Bool {
  match now.access {
    :read_only => direction == :reading
    :write_only => direction == :writing
    :read_write => {
      earlier_version = then?.file.version else return false
      (direction == :writing) == (earlier_version != now.file.version)
    }
  }
}
