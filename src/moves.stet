// Shares out a sample's bytes among the files whose offsets shifted in it.
import ./counts { Count, Counts, Direction }
import ./kernel { Access, FileId }
import ./shifts { Shift, is_in_reach }

// A shift that fits the calls, and how many of the sample's bytes it accounts for.
pub data Move { shift: Shift, bytes: Count }

// Returns its bytes and its head start's, where they took the offset on by a quarter of the file at
// most, perhaps round by the end. Anything more is a jump.
pub fn Move.crept(self) -> Count {
  (from, to, size) = (@shift.then.offset, @shift.now.offset, @shift.now.file.version.size)
  step = size / 4
  is_creeping = if to > from { to - from <= step } else { max(size - from, 0) <= step - to }
  if not is_creeping { return 0 }
  @bytes + if @shift.head_start.bytes <= step { @shift.head_start.bytes } else { 0 }
}

pub spec fn is_among(id: FileId, moves: [Move]) -> Bool {
  any move in moves { move.shift.now.file.id == id }
}

// The descriptor is open in this direction, its offset hasn't gone far beyond the bytes, and if
// those were written, the file has changed.
pub spec fn supports(shift: Shift, direction: Direction, bytes: Int) -> Bool {
  forbidden: Access = if direction == :reading { :write_only } else { :read_only }
  shift.now.access != forbidden
    and shift.now.offset - shift.then.offset <= 2 * bytes + 1
    and (direction == :reading or shift.now.file.version != shift.then.file.version)
}

// Returns at most one move for each file. `counts` is what the process did in the sample.
pub fn moves(shifts: [Shift], direction: Direction, counts: Counts) -> List<Move> {
  spec bytes = counts.transfers(direction).bytes
  claim result.sum(move => move.bytes) <= bytes
  claim if bytes == 0 { result.is_empty() }
  claim every move in result {
    shifts.has(move.shift) and supports(move.shift, direction, bytes)
  }

  // A few corrections change a file as much as rewriting it does. So if it's changed in place, it
  // was read if only the reads have enough bytes left over for its shift.
  (spare_reads, spare_writes) = (spare(shifts, :reading, counts), spare(shifts, :writing, counts))
  carried = shifts.filter(shift => {
    if shift.is_in_place() and not is_in_reach(shift.length(), spare_writes) {
      direction == :reading and is_in_reach(shift.length(), spare_reads)
    } else {
      shift.can_carry(direction)
    }
  })

  share_out(carried, counts.transfers(direction).bytes, direction)
}

// Returns the bytes that the shifts whose direction is plain don't account for.
fn spare(shifts: [Shift], direction: Direction, counts: Counts) -> Count {
  bytes = counts.transfers(direction).bytes
  plain = shifts.filter(shift => shift.can_carry(direction) and not shift.is_in_place())
  bytes - share_out(plain, bytes, direction).sum(move => move.bytes)
}

// A file's move has the first of its shifts, and the bytes of them all.
fn share_out(shifts: [Shift], bytes: Count, direction: Direction) -> List<Move> {
  claim result.sum(move => move.bytes) <= bytes
  claim every move in result {
    shifts.has(move.shift) and move.shift.travel(bytes) is not none
  }

  var found = List<Move>(), counted = Map<FileId, List<Shift>>(), unexplained = bytes
  for shift in shifts {
    // Standard output and standard error often share one offset.
    edit earlier = counted.get_or_insert(shift.now.file.id, [])
    if not earlier.all(it => it.is_before(shift) or shift.is_before(it)) { continue }
    distance = shift.travel(bytes) else continue
    var explained = min(distance, unexplained)

    // An appending offset leaps over what the file held already.
    if direction == :writing and shift.now.is_appending {
      explained = min(explained, shift.now.file.growth_since(shift.then.file))
    }

    unexplained -= explained
    if earlier.is_empty() {
      found.push(Move { shift, bytes: explained })
    } else {
      at = found.find_where(move => move.shift.now.file.id == shift.now.file.id)
        else panic("a file's first shift made its move")
      found[at].bytes += explained
    }

    earlier.push(shift)
  }

  found
}
