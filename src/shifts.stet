// What two sightings of a descriptor can show about the calls that were made between them.
import ./counts { Count, Direction, Transfers }
import ./kernel { Descriptor }

// Two sightings of one descriptor. One alone shows nothing, since the descriptor may have been
// inherited or duplicated with its offset already there.
pub data Shift {
  then: Descriptor,
  now: Descriptor,
  head_start: Transfers = Transfers {},  // the reads that may have brought the offset to `then`
  rewinds_due: Size = 0,                 // what `Trails.rewinds_due` gave for `then`
}

pub fn Shift.length(self) -> Count { (@now.offset - @then.offset).abs() }

// The offset went back.
pub fn Shift.is_rewind(self) -> Bool { @now.offset < @then.offset }

const block_bytes = 4096  // Most libraries' buffers are a multiple of this.

pub fn Shift.is_in_blocks(self) -> Bool { @length() % block_bytes == 0 }

// Two processes are sampled a moment apart, so they don't see quite the same offsets.
pub fn Shift.is_like(self, other: Shift) -> Bool {
  other.now.file.id == @now.file.id
    and (other.then.offset - @then.offset).abs() < @length()
    and (other.now.offset - @now.offset).abs() < @length()
}

// It went forward in a file that's open both ways, and that changed but kept its size.
pub fn Shift.is_in_place(self) -> Bool {
  (before, after) = (@then.file.version, @now.file.version)
  @now.access == :read_write
    and @now.offset > @then.offset
    and before != after
    and before.size == after.size
}

// Both went forward, over different bytes. One that went back may have passed over any.
pub fn Shift.is_before(self, other: Shift) -> Bool {
  @then.offset < @now.offset <= other.then.offset < other.now.offset
}

// Returns how far the calls carried the offset, or none if it gives no sign of them. An offset that
// went back shows that the file is in use, even where it doesn't show how much.
pub fn Shift.travel(self, bytes: Count) -> Count? {
  (from, to) = (@then.offset, @now.offset)
  if bytes == 0 { return none }
  if to > from {
    return if is_in_reach(to - from, bytes) { to - from } else { none }
  }

  to_the_end = max(@now.file.version.size - from, 0)
  around = to_the_end.checked_add(to)
  if around is some(distance) and is_in_reach(distance, bytes) { distance } else { 0 }
}

// Returns the most that it could account for, with its head start. If it went forward, that may be
// the reads of another process that shares it.
pub fn Shift.most_bytes(self, bytes: Count) -> Count {
  distance = if @now.offset > @then.offset { @length() } else { @travel(bytes) else 0 }
  distance.saturating_add(@head_start.bytes)
}

// An offset is read a moment after the counters, so it may be a little ahead of them. One that's
// far ahead was moved by a seek, or by another process that shares it.
pub fn is_in_reach(distance: Count, bytes: Count) -> Bool { distance / 2 <= bytes }

// Writing changes a file. Where a descriptor allows both, it was otherwise reading.
pub fn Shift.can_carry(self, direction: Direction) -> Bool {
  has_changed = @then.file.version != @now.file.version
  match @now.access {
    :read_only => direction == :reading
    :write_only => direction == :writing and has_changed
    :read_write => (direction == :writing) == has_changed
  }
}
