// Follows each file's offset through all of a step's processes, in the order they were looked at.
//
// Processes that inherit a descriptor share its offset, so each of them sees the same pass, a
// moment after the last. Taken together, their sightings go over each byte once, and only go back
// when the offset does. So a trail shows the most that their shares of a file can come to.
import ./counts { Count }
import ./kernel { Descriptor, FileId }
import ./shifts { Shift }

pub data Trail {
  offset: Count = 0,  // where its latest shift ended
  returns: Size = 0,  // how often an offset that moves was seen further back than that
  // A sparse file's offset can move by any amount, and all that matters is whether this is less
  // than what was read.
  bytes: Count = 0,
}

// `read_bytes` is what the process that saw the shift read meanwhile.
fn Trail.follow(edit self, shift: Shift, read_bytes: Count) {
  // An offset that only goes forward makes one pass, whoever sees it.
  claim if shift.lap <= old @returns and shift.now.offset >= old @offset {
    @returns == old @returns and @bytes - old @bytes <= @offset - old @offset
  }

  earlier_returns = @returns
  if shift.lap > @returns { (@returns, @offset) = (@returns + 1, shift.then.offset) }
  if shift.now.offset < @offset { @returns += 1 }
  most = shift.most_bytes(read_bytes)
  is_new_lap = @returns > earlier_returns
  @bytes =
    @bytes.saturating_add(if is_new_lap { most } else { min(most, shift.now.offset - @offset) })
  @offset = shift.now.offset
}

pub type Trails { by_file: Map<FileId, Trail> = Map() }

pub fn Trails.new() -> Trails { Trails {} }

pub fn Trails.of(self, id: FileId) -> Trail? { @by_file.get(id) }

// Adds what one process was seen to do in a sample.
pub fn Trails.add(edit self, shifts: [Shift], read_bytes: Count) {
  if read_bytes == 0 { return }
  for shift in shifts {
    if shift.now.access == :write_only { continue }
    @by_file.get_or_insert(shift.now.file.id, Trail {}).follow(shift, read_bytes)
  }
}

// Returns how many returns its file's trail will have had once this descriptor is seen to move. One
// that's behind begins a lap, but many that have just inherited it only begin one between them.
pub fn Trails.lap_of(self, descriptor: Descriptor) -> Size {
  trail = @of(descriptor.file.id) else return 0
  trail.returns + if descriptor.offset < trail.offset { 1 } else { 0 }
}
