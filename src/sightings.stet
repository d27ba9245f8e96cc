// Remembers where a process's offsets were, to find those that have shifted by the next sample.
import ./counts { Transfers }
import ./kernel { Descriptor, FileId, OpenFiles }
import ./shifts { Shift, is_in_reach }
import ./trails { Trails }

// `head_start` is the reads that may have brought a new descriptor to where it was first seen.
// They're held back until it's seen to move. So is `rewinds_due`, its place in the step's trail.
data Sighting { descriptor: Descriptor, sample: Size, head_start: Transfers, rewinds_due: Size = 0 }

// Where one run's descriptors were last seen, by their numbers and files. Closed ones are kept,
// since a loop that opens a file again and again is only now and then caught with it.
pub type Sightings {
  last: Map<(Int, FileId), Sighting> = Map(),
  last_shifted: Map<FileId, Size> = Map(),  // in which sample, on any descriptor
  samples: Size = 0,
}
  claim every key, sighting in @last { sighting.descriptor.file.id == key.1 }

pub spec fn Sightings.has(self, number: Int, descriptor: Descriptor) -> Bool {
  @last.get((number, descriptor.file.id))?.descriptor == descriptor
}

pub fn Sightings.new() -> Sightings { Sightings {} }

// Returns a shift for each descriptor that was last seen on the same file at another offset.
//
// A shell keeps moving a file from one descriptor to another. So a sighting from before the file's
// last shift is out of date: it would show the same bytes again, and look like another pass.
pub fn Sightings.shifts(self, open: OpenFiles) -> List<Shift> {
  claim every shift in result {
    shift.then.file.id == shift.now.file.id
      and shift.then.offset != shift.now.offset
      and any number, now in open.regular { now == shift.now and @has(number, shift.then) }
  }

  var shifts = List<Shift>()
  for number, now in open.regular {
    last = @last.get((number, now.file.id)) else continue
    shifted = @last_shifted.get(now.file.id)
    if last.descriptor.offset != now.offset and last.sample >= (shifted else 0) {
      head_start = if shifted is none { last.head_start } else { Transfers {} }
      shifts.push(Shift { then: last.descriptor, now, head_start, rewinds_due: last.rewinds_due })
    }
  }

  shifts
}

// Adds one sample to these, and to the trails of the process's step. `reads` is what the process
// read in it, and `own_shifts` is those of its shifts that don't count for another process.
pub fn Sightings.add(
  edit self,
  open: OpenFiles,
  reads: Transfers,
  own_shifts: [Shift],
  edit trails: Trails,
) {
  claim every number: Int, descriptor: Descriptor {
    if @has(number, descriptor) {
      (old self).has(number, descriptor) or open.regular.get(number) == descriptor
    }
  }

  @samples += 1
  for shift in @shifts(open) { @last_shifted[shift.now.file.id] = @samples }
  for number, now in open.regular {
    first = Sighting { descriptor: now, sample: @samples, head_start: head_start(now, reads) }
    edit last = @last.get_or_insert((number, now.file.id), first)
    last.descriptor = now
    last.sample = @samples
    last.rewinds_due = trails.rewinds_due(now)
  }

  // This comes last, since a sighting's place is in the trail as the process found it.
  trails.add(own_shifts, reads.bytes)
}

fn head_start(first: Descriptor, reads: Transfers) -> Transfers {
  if first.access != :read_only or reads.bytes == 0 or not is_in_reach(first.offset, reads.bytes) {
    return Transfers {}
  }

  reads.part(min(first.offset, reads.bytes), reads.bytes)
}
