// Keeps track of what a process had open for reading during a stretch.
//
// Some rereading never shows in an offset: `pread` doesn't move one, and a file that's read whole
// by one call is nearly always caught at 0. It still shows as more bytes than the open files hold.
import ./counts { Count }
import ./kernel { FileId, OpenFiles, Version }

// With fewer chances than this, a run of other files could easily have gone unseen.
const least_chances = 8

data Sighted { version: Version, times: Size = 0 }

pub type Census {
  samples: Size = 0,
  files: Map<FileId, Sighted> = Map(),
  has_endless_source: Bool = false,  // one that could give any amount of new data
}

pub fn Census.new() -> Census { Census {} }

// Children read from files of their own, which aren't among those that are open here.
pub fn Census.add(edit self, open: OpenFiles, may_have_childrens_reads: Bool) {
  @samples += 1
  if open.has_stream or may_have_childrens_reads { @has_endless_source = true }
  var counted = Set<FileId>()
  for _, descriptor in open.regular {
    file = descriptor.file
    if descriptor.access == :write_only or counted.has(file.id) { continue }
    counted.add(file.id)
    edit sighted = @files.get_or_insert(file.id, Sighted { version: file.version })
    sighted.times += 1

    // A file in /proc gives its size as 0.
    if sighted.version != file.version or file.version.size == 0 { @has_endless_source = true }
  }
}

// How much data the process was seen to have to read from, and how well the samples covered it.
pub data Stock { bytes: Count, samples: Size, sightings: Count, files_seen_once: Size }

// Returns none if there may have been any amount more.
pub fn Census.stock(self) -> Stock? {
  if @has_endless_source { return none }
  files = @files.values()
  var bytes: Count = 0
  for file in files { bytes = try bytes.checked_add(file.version.size) }
  Stock {
    bytes,
    samples: @samples,
    sightings: files.sum(file => file.times),
    files_seen_once: files.count(file => file.times == 1),
  }
}

// `chances` is how many samples must have caught the process in the middle of a read, with that
// read's file open. If those kept finding new files, there were probably others that they missed.
pub fn Stock.is_complete(self, chances: Count) -> Bool {
  chances >= least_chances
    and @files_seen_once <= chances / least_chances
    and @sightings >= chances / 2
}
