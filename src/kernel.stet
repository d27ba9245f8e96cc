// What can be asked about a running process. The job runs on between any two questions, so every
// answer may be "it's gone".
import io
import system { FileTime }
import ./counts { Count, Counts }

// Linux rounds a process's times down to these. It fixes USER_HZ at 100, whatever its timer's rate.
pub const ms_per_tick = 10

// Where a program was loaded. An exec changes this, but a new title doesn't.
pub data Image { code_start: u64, code_end: u64, stack_start: u64 }

pub data Status {
  name: Text,
  parent: Int,
  start_time: Int,  // With the pid, this tells a process from a later one that has the same pid.
  is_exiting: Bool = false,  // This is about the main thread.
  threads: Count = 1,  // The main one is counted until the process is reaped.
  ignores_sigchld: Bool = false,
  image: Image? = none,  // Linux hides it from other users, and there's none partway through exec.
  kernel_ms: Count = 0,
  children_kernel_ms: Count = 0,
  children_faults: Count = 0,  // This rises whenever the process reaps a child.
}

pub fn Status.has_ended(self) -> Bool { @is_exiting and @threads <= 1 }

// The kernel time in these is always 0, since that's in the Status.
pub type Counters = counted(Counts) | denied | gone

// An inode is used again as soon as its file is deleted, so a file goes by its path too. It has
// none once it has been deleted.
pub data FileId { device: Int, inode: Int, path: Text? }

// If two of these are equal, the file is taken to hold the same data.
pub data Version { size: Count, modified: FileTime }

// A regular file.
pub data File { id: FileId, version: Version }

pub fn File.growth_since(self, earlier: File) -> Count {
  max(@version.size - earlier.version.size, 0)
}

pub type Access = read_only | write_only | read_write

pub data Descriptor {
  file: File,
  access: Access,
  offset: Count,
  is_appending: Bool = false,  // Each write first takes the offset to the end of the file.
}

pub data OpenFiles {
  regular: Map<Int, Descriptor> = Map(),  // by each descriptor's number
  glimpsed: List<File> = [],  // Each had gone from its descriptor before an offset could be read.
  has_stream: Bool = false,  // It can read from a pipe, a socket or a device that gives data.
}

pub trait Kernel {
  // Returns none once the process has been reaped.
  status(edit self, pid: Int) -> Status? fails io.Error

  // Includes the threads that have ended and the children that the process has reaped.
  whole_counters(edit self, pid: Int) -> Counters fails io.Error

  // Includes only what this thread did itself.
  thread_counters(edit self, pid: Int, thread: Int) -> Counters fails io.Error
  threads(edit self, pid: Int) -> List<Int> fails io.Error

  // May leave out a child while others are exiting.
  children(edit self, pid: Int, thread: Int) -> List<Int> fails io.Error

  // These two ask one of the process's threads, and are empty if that one is exiting. A program can
  // put a title of its own in place of its command.
  command(edit self, pid: Int, thread: Int) -> List<Text> fails io.Error
  open_files(edit self, pid: Int, thread: Int) -> OpenFiles fails io.Error
}
