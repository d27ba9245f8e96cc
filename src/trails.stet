// Follows each file's offset through all of a step's processes, in the order they were looked at.
//
// Processes that inherit a descriptor share its offset, so each of them sees the same pass, a
// moment after the last. Taken together, their sightings go over each byte once, and only go back
// when the offset does. So a trail shows the most that their shares of a file can come to.
import ./counts { Count }
import ./kernel { Descriptor, FileId }
import ./shifts { Shift }

pub data Trail {
  offset: Count = 0,  // where its latest shift ended
  rewinds: Size = 0,  // how often an offset that moves was seen further back than that
  // A sparse file's offset can move by any amount, and all that matters is whether this is less
  // than what was read.
  bytes: Count = 0,
}

// `read_bytes` is what the process that saw the shift read meanwhile.
fn Trail.follow(edit self, shift: Shift, read_bytes: Count) {
  // An offset that only goes forward makes one pass, whoever sees it.
  claim if shift.rewinds_due <= old @rewinds and shift.now.offset >= old @offset {
    @rewinds == old @rewinds and @bytes - old @bytes <= @offset - old @offset
  }

  earlier_rewinds = @rewinds

  // The descriptor was behind the trail when it was last seen, and no other has shown that rewind
  // since. So another pass began from there, even if the shift has overtaken the trail by now.
  if shift.rewinds_due > @rewinds { (@rewinds, @offset) = (@rewinds + 1, shift.then.offset) }

  // It's behind now, so either it went back, or it's another offset that's going over the same
  // bytes.
  if shift.now.offset < @offset { @rewinds += 1 }

  // On the same pass, a process that shares the offset has already added the bytes up to `@offset`.
  most = shift.most_bytes(read_bytes)
  added = if @rewinds > earlier_rewinds { most } else { min(most, shift.now.offset - @offset) }
  @bytes = @bytes.saturating_add(added)
  @offset = shift.now.offset
}

pub type Trails { by_file: Map<FileId, Trail> = Map() }

pub fn Trails.new() -> Trails { Trails {} }

pub fn Trails.of(self, id: FileId) -> Trail? { @by_file.get(id) }

// Adds what one process was seen to do in a sample.
pub fn Trails.add(edit self, shifts: [Shift], read_bytes: Count) {
  if read_bytes == 0 { return }
  for shift in shifts {
    if shift.now.access == :write_only { continue }
    @by_file.get_or_insert(shift.now.file.id, Trail {}).follow(shift, read_bytes)
  }
}

// Returns how many rewinds its file's trail will have had once this descriptor is seen to move. One
// that's behind makes a rewind, but many that have just inherited it only make one between them.
pub fn Trails.rewinds_due(self, descriptor: Descriptor) -> Size {
  trail = @of(descriptor.file.id) else return 0
  trail.rewinds + if descriptor.offset < trail.offset { 1 } else { 0 }
}
