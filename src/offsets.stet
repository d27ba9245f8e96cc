// Works out which files a process's calls went to, from how its offsets moved between two samples.
import ./counts { Count, Counts, Direction, Transfers }
import ./kernel { Access, Descriptor, FileId, OpenFiles }
import ./trails { Trails }

// Two sightings of one descriptor. One alone shows nothing, since the descriptor may have been
// inherited or duplicated with its offset already there.
pub data Shift {
  then: Descriptor,
  now: Descriptor,
  head_start: Transfers = Transfers {},
  lap: Size = 0,
}

// `head_start` is the reads that may have brought a new descriptor to where it was first seen.
// They're held back until it's seen to move. So is `lap`, its place in the step's trail.
data Sighting { descriptor: Descriptor, sample: Size, head_start: Transfers, lap: Size = 0 }

// Where one run's descriptors were last seen, by their numbers and files. Closed ones are kept,
// since a loop that opens a file again and again is only now and then caught with it.
pub type Sightings {
  last: Map<(Int, FileId), Sighting> = Map(),
  last_shifted: Map<FileId, Size> = Map(),  // in which sample, on any descriptor
  samples: Size = 0,
}
  claim every key, sighting in @last { sighting.descriptor.file.id == key.1 }

pub spec fn Sightings.has(self, number: Int, descriptor: Descriptor) -> Bool {
  @last.get((number, descriptor.file.id))?.descriptor == descriptor
}

pub fn Sightings.new() -> Sightings { Sightings {} }

// Returns a shift for each descriptor that was last seen on the same file at another offset.
//
// A shell keeps moving a file from one descriptor to another. So a sighting from before the file's
// last shift is out of date: it would show the same bytes again, and look like another pass.
pub fn Sightings.shifts(self, open: OpenFiles) -> List<Shift> {
  claim every shift in result {
    shift.then.file.id == shift.now.file.id
      and shift.then.offset != shift.now.offset
      and any number, now in open.regular { now == shift.now and @has(number, shift.then) }
  }

  var shifts = List<Shift>()
  for number, now in open.regular {
    last = @last.get((number, now.file.id)) else continue
    shifted = @last_shifted.get(now.file.id)
    if last.descriptor.offset != now.offset and last.sample >= (shifted else 0) {
      head_start = if shifted is none { last.head_start } else { Transfers {} }
      shifts.push(Shift { then: last.descriptor, now, head_start, lap: last.lap })
    }
  }

  shifts
}

// `reads` is what the process read in this sample. `trails` mustn't yet have these shifts.
pub fn Sightings.add(edit self, open: OpenFiles, reads: Transfers, trails: Trails = Trails.new()) {
  claim every number: Int, descriptor: Descriptor {
    if @has(number, descriptor) {
      (old self).has(number, descriptor) or open.regular.get(number) == descriptor
    }
  }

  @samples += 1
  for shift in @shifts(open) { @last_shifted[shift.now.file.id] = @samples }
  for number, now in open.regular {
    first = Sighting { descriptor: now, sample: @samples, head_start: head_start(now, reads) }
    edit last = @last.get_or_insert((number, now.file.id), first)
    last.descriptor = now
    last.sample = @samples
    last.lap = trails.lap_of(now)
  }
}

fn head_start(first: Descriptor, reads: Transfers) -> Transfers {
  if first.access != :read_only or reads.bytes == 0 or not is_in_reach(first.offset, reads.bytes) {
    return Transfers {}
  }

  reads.part(min(first.offset, reads.bytes), reads.bytes)
}

// What one process was seen to do in a sample.
pub data Activity { pid: Int, program: Text, counts: Counts, shifts: List<Shift> }

// Processes that inherit a descriptor share its offset, and all see it move. So this leaves out the
// shifts that count for another process.
pub fn Activity.own_shifts(self, everyone: [Activity]) -> List<Shift> {
  claim every shift in result { @shifts.has(shift) }

  @shifts.filter(shift => not Direction.all.any(direction => {
    shift.can_carry(direction)
      and (@is_another_steps(shift, direction, everyone) or @is_a_peers(shift, direction, everyone))
  }))
}

// Other steps saw it too, and their transfers could account for it.
fn Activity.is_another_steps(
  self,
  shift: Shift,
  direction: Direction,
  everyone: [Activity],
) -> Bool {
  by_others = everyone.sum(other => {
    if other.program != @program and other.saw(shift) { other.bytes(direction) } else { 0 }
  })

  by_others > 0 and is_in_reach(shift.length(), by_others)
}

// Within a step, a shift counts once, for the busiest process that saw it. But shifts that jump
// back may be separate passes that only happen to be alike, and so may reads that keep up with the
// bytes.
fn Activity.is_a_peers(self, shift: Shift, direction: Direction, everyone: [Activity]) -> Bool {
  if shift.now.offset < shift.then.offset { return false }
  if direction == :reading and shift.length() > @bytes(direction) / 2 { return false }
  everyone.any(other => {
    is_busier = (other.bytes(direction), other.pid) > (@bytes(direction), @pid)
    is_busier and other.program == @program and other.saw(shift)
  })
}

fn Activity.bytes(self, direction: Direction) -> Count { @counts.transfers(direction).bytes }

fn Activity.saw(self, shift: Shift) -> Bool { @shifts.any(it => shift.is_like(it)) }

fn Shift.length(self) -> Count { (@now.offset - @then.offset).abs() }

const block_bytes = 4096  // Most libraries' buffers are a multiple of this.

pub fn Shift.is_in_blocks(self) -> Bool { @length() % block_bytes == 0 }

// Two processes are sampled a moment apart, so they don't see quite the same offsets.
fn Shift.is_like(self, other: Shift) -> Bool {
  other.now.file.id == @now.file.id
    and (other.then.offset - @then.offset).abs() < @length()
    and (other.now.offset - @now.offset).abs() < @length()
}

// A shift that fits the calls, and how many of the sample's bytes it accounts for.
pub data Move { shift: Shift, bytes: Count }

// Returns its bytes and its head start's, where they took the offset on by a quarter of the file at
// most, perhaps round by the end. Anything more is a jump.
pub fn Move.crept(self) -> Count {
  (from, to, size) = (@shift.then.offset, @shift.now.offset, @shift.now.file.version.size)
  step = size / 4
  is_creeping = if to > from { to - from <= step } else { max(size - from, 0) <= step - to }
  if not is_creeping { return 0 }
  @bytes + if @shift.head_start.bytes <= step { @shift.head_start.bytes } else { 0 }
}

pub spec fn is_among(id: FileId, moves: [Move]) -> Bool {
  any move in moves { move.shift.now.file.id == id }
}

// The descriptor is open in this direction, its offset hasn't gone far beyond the bytes, and if
// those were written, the file has changed.
pub spec fn supports(shift: Shift, direction: Direction, bytes: Int) -> Bool {
  forbidden: Access = if direction == :reading { :write_only } else { :read_only }
  shift.now.access != forbidden
    and shift.now.offset - shift.then.offset <= 2 * bytes + 1
    and (direction == :reading or shift.now.file.version != shift.then.file.version)
}

// Returns at most one move for each file. `counts` is what the process did in the sample.
pub fn moves(shifts: [Shift], direction: Direction, counts: Counts) -> List<Move> {
  spec bytes = counts.transfers(direction).bytes
  claim result.sum(move => move.bytes) <= bytes
  claim if bytes == 0 { result.is_empty() }
  claim every move in result {
    shifts.has(move.shift) and supports(move.shift, direction, bytes)
  }

  // A few corrections change a file as much as rewriting it does. So if it's changed in place, it
  // was read if only the reads have enough bytes left over for its shift.
  (spare_reads, spare_writes) = (spare(shifts, :reading, counts), spare(shifts, :writing, counts))
  carried = shifts.filter(shift => {
    if shift.is_in_place() and not is_in_reach(shift.length(), spare_writes) {
      direction == :reading and is_in_reach(shift.length(), spare_reads)
    } else {
      shift.can_carry(direction)
    }
  })

  share_out(carried, counts.transfers(direction).bytes, direction)
}

// It went forward in a file that's open both ways, and that changed but kept its size.
fn Shift.is_in_place(self) -> Bool {
  (before, after) = (@then.file.version, @now.file.version)
  @now.access == :read_write
    and @now.offset > @then.offset
    and before != after
    and before.size == after.size
}

// Returns the bytes that the shifts whose direction is plain don't account for.
fn spare(shifts: [Shift], direction: Direction, counts: Counts) -> Count {
  bytes = counts.transfers(direction).bytes
  plain = shifts.filter(shift => shift.can_carry(direction) and not shift.is_in_place())
  bytes - share_out(plain, bytes, direction).sum(move => move.bytes)
}

// A file's move has the first of its shifts, and the bytes of them all.
fn share_out(shifts: [Shift], bytes: Count, direction: Direction) -> List<Move> {
  claim result.sum(move => move.bytes) <= bytes
  claim every move in result {
    shifts.has(move.shift) and move.shift.travel(bytes) is not none
  }

  var found = List<Move>(), counted = Map<FileId, List<Shift>>(), unexplained = bytes
  for shift in shifts {
    // Standard output and standard error often share one offset.
    edit earlier = counted.get_or_insert(shift.now.file.id, [])
    if not earlier.all(it => it.is_before(shift) or shift.is_before(it)) { continue }
    distance = shift.travel(bytes) else continue
    var explained = min(distance, unexplained)

    // An appending offset leaps over what the file held already.
    if direction == :writing and shift.now.is_appending {
      explained = min(explained, shift.now.file.growth_since(shift.then.file))
    }

    unexplained -= explained
    if earlier.is_empty() {
      found.push(Move { shift, bytes: explained })
    } else {
      at = found.find_where(move => move.shift.now.file.id == shift.now.file.id)
        else panic("a file's first shift made its move")
      found[at].bytes += explained
    }

    earlier.push(shift)
  }

  found
}

// Both went forward, over different bytes. One that went back may have passed over any.
fn Shift.is_before(self, other: Shift) -> Bool {
  @then.offset < @now.offset <= other.then.offset < other.now.offset
}

// Returns how far the calls carried the offset, or none if it gives no sign of them. An offset that
// went back shows that the file is in use, even where it doesn't show how much.
fn Shift.travel(self, bytes: Count) -> Count? {
  (from, to) = (@then.offset, @now.offset)
  if bytes == 0 { return none }
  if to > from {
    return if is_in_reach(to - from, bytes) { to - from } else { none }
  }

  to_the_end = max(@now.file.version.size - from, 0)
  around = to_the_end.checked_add(to)
  if around is some(distance) and is_in_reach(distance, bytes) { distance } else { 0 }
}

// Returns the most that it could account for, with its head start. If it went forward, that may be
// the reads of another process that shares it.
pub fn Shift.most_bytes(self, bytes: Count) -> Count {
  distance = if @now.offset > @then.offset { @length() } else { @travel(bytes) else 0 }
  distance.saturating_add(@head_start.bytes)
}

// An offset is read a moment after the counters, so it may be a little ahead of them. One that's
// far ahead was moved by a seek, or by another process that shares it.
fn is_in_reach(distance: Count, bytes: Count) -> Bool { distance / 2 <= bytes }

// Writing changes a file. Where a descriptor allows both, it was otherwise reading.
fn Shift.can_carry(self, direction: Direction) -> Bool {
  has_changed = @then.file.version != @now.file.version
  match @now.access {
    :read_only => direction == :reading
    :write_only => direction == :writing and has_changed
    :read_write => (direction == :writing) == has_changed
  }
}
