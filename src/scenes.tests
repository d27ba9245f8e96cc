// Helpers that make up samples, for the tests of all that comes after the ledger.
import system { FileTime }
import ./counts { Count, Counts }
import ./kernel { Access, Descriptor, File, FileId, Image, OpenFiles, Status, Version }
import ./ledger { Charge }
import ./prices { Prices }
import ./profile { Profile, Sample }
import ./sample { ProcessId, Reading }

pub const usual_prices = Prices { read_ns: 300, write_ns: 400, mebibyte_ns: 90_000 }

// One process in one sample.
pub data Seen {
  command: Text = "convert",
  image: u64? = none,
  pid: Int = 2,
  own: Counts = Counts {},
  inherited: Counts = Counts {},
  threads: Map<Int, Counts> = Map(),
  open: List<Descriptor> = [],
  numbered: Map<Int, Descriptor> = Map(),  // more of them, where their numbers matter
  glimpsed: List<File> = [],
  has_stream: Bool = false,
  children_faults: Count = 0,
  is_denied: Bool = false,
  short_name: Text = "short-name",
  ignores_sigchld: Bool = false,
}

pub fn reads(calls: Count, each_of: Count, kernel_ms: Count = 0) -> Counts {
  Counts { read_calls: calls, read_bytes: calls * each_of, kernel_ms }
}

pub fn writes(calls: Count, each_of: Count, kernel_ms: Count = 0) -> Counts {
  Counts { write_calls: calls, write_bytes: calls * each_of, kernel_ms }
}

// A descriptor on /books/1, or on the book with another number.
pub fn at(
  offset: Count,
  file: Int = 1,
  size: Count = 1 << 20,
  access: Access = :read_only,
  modified: Int = 0,
  inode: Int? = none,
) -> Descriptor {
  id = FileId { device: 1, inode: inode else file, path: "/books/{file}" }
  version = Version { size, modified: FileTime.from_seconds(modified) }
  Descriptor { file: File { id, version }, access, offset }
}

pub fn opened(descriptors: [Descriptor]) -> OpenFiles {
  var open = OpenFiles {}
  for number, descriptor in descriptors { open.regular[number] = descriptor }
  open
}

// A sample of just this process.
pub fn Seen.alone(self) -> List<Seen> { [self] }

// Two samples: one of the process when it had only just opened its files, and then this one.
pub fn Seen.from_start(self) -> List<List<Seen>> {
  open = @open.map(descriptor => Descriptor { ..descriptor, offset: 0 })
  [[Seen { command: @command, pid: @pid, open }], [self]]
}

fn Seen.process(self) -> (Reading, Charge) {
  var open = OpenFiles { ..opened(@open), glimpsed: @glimpsed, has_stream: @has_stream }
  for number, descriptor in @numbered { open.regular[number] = descriptor }
  reading = Reading {
    id: ProcessId { pid: @pid, start_time: 0 },
    status: Status {
      name: @short_name,
      parent: 1,
      start_time: 0,
      ignores_sigchld: @ignores_sigchld,
      children_faults: @children_faults,
    },
    command: @command.words().map(word => copy word),
    image: @image.map(place => Image { code_start: place, code_end: place, stack_start: place }),
    open,
    threads: @threads,
    whole: @own.plus(@inherited),
    is_denied: @is_denied,
  }

  (reading, Charge { own: @own, inherited: @inherited })
}

// The samples are a second apart.
pub fn profile_of(samples: [List<Seen>]) -> Profile {
  var profile = Profile.new()
  for index, seen in samples {
    profile.add(Sample { time: 1s * (index + 1), processes: seen.map(one => one.process()) })
  }

  profile
}
