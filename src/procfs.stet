// Answers the Kernel's questions from /proc. The formats are in proc(5).
import io
import system
import unix
import ./counts { Count, Counts }
import ./kernel {
  Access, Counters, Descriptor, File, FileId, Image, Kernel, OpenFiles, Status, Version,
  ms_per_tick,
}
import ./watcher { Look, OwnCounters }

pub data Procfs { own_pid: Int }

const exiting_flag = 4      // PF_EXITING
const append_flag = 0o2000  // O_APPEND

// A descriptor that changes while it's read is read again, to catch the files that it flits
// between.
const looks = 4

pub Procfs is Kernel {
  fn status(edit self, pid: Int) -> Status? {
    path: Path = "/proc/{pid}/stat"
    :found(text) = look(() => io.read(path)) else return none
    (state, status) = parse_status(text) else fail io.error(path, :invalid)

    // In state X, its counts may already have been added to its parent's.
    if state == 'X' { none } else { status }
  }

  fn whole_counters(edit self, pid: Int) -> Counters { read_counters("/proc/{pid}/io") }

  fn thread_counters(edit self, pid: Int, thread: Int) -> Counters {
    read_counters("/proc/{pid}/task/{thread}/io")
  }

  fn threads(edit self, pid: Int) -> List<Int> { list_numbers("/proc/{pid}/task") }

  fn children(edit self, pid: Int, thread: Int) -> List<Int> {
    :found(text) = look(() => io.read("/proc/{pid}/task/{thread}/children")) else return []
    text.words().filter_map(word => word.to_int())
  }

  fn command(edit self, pid: Int, thread: Int) -> List<Text> {
    :found(text) = look(() => io.read("/proc/{pid}/task/{thread}/cmdline")) else return []
    parse_command(text)
  }

  fn open_files(edit self, pid: Int, thread: Int) -> OpenFiles {
    var open = OpenFiles {}
    if pid == @own_pid { return open }  // Its own files are never the job's.
    for number in list_numbers("/proc/{pid}/task/{thread}/fd") {
      for _ in 0..looks {
        // One that was just closed, or is on a mount that has gone stale, is no evidence either
        // way.
        match (read_descriptor(pid, thread, number) catch _ { continue }) {
          :regular(descriptor) => open.regular[number] = descriptor
          :glimpsed(file) => {
            open.glimpsed.push(file)
            continue
          }
          :stream => open.has_stream = true
          :other => {}
        }

        break
      }
    }

    open
  }
}

// This program's own part of /proc.
pub data Own { pid: Int }

pub Own is OwnCounters {
  fn whole(edit self) -> Look {
    path: Path = "/proc/{@pid}/io"
    look_at_counters(path) else fail io.error(path, :missing)
  }

  fn thread(edit self, thread: Int) -> Look? { look_at_counters("/proc/{@pid}/task/{thread}/io") }

  fn threads(edit self) -> List<Int> {
    list_numbers("/proc/{@pid}/task").sorted_by(thread => thread != @pid)
  }
}

// It takes one call to get the text, and another to find its end.
fn look_at_counters(path: Path) -> Look? {
  :found(text) = look(() => io.read(path)) else return none
  Look {
    counts: parse_counters(text) else fail io.error(path, :invalid),
    cost: Counts { read_calls: 2, read_bytes: text.size },
  }
}

// Fails if this kernel was built without I/O accounting or without lists of children. Later, a
// missing file could only be taken for a process that has gone.
pub fn check_support(own_pid: Int) {
  _ = io.read("/proc/{own_pid}/task/{own_pid}/io")
  _ = io.read("/proc/{own_pid}/task/{own_pid}/children")
}

// A thread has a folder in /proc too, though it isn't listed there.
pub fn is_process(pid: Int) -> Bool {
  path: Path = "/proc/{pid}/status"
  match look(() => io.read(path)) {
    :found(text) => (field(text, "Tgid") else fail io.error(path, :invalid)).to_int() == pid
    :denied => fail io.error(path, :denied)
    :gone => false
  }
}

type Answer<T> = found(T) | denied | gone

// A process that ends between an open and a read gives an error that looks like any other, so a
// failure is only believed the second time. By then that process's files are plainly missing.
fn look<T: Owned>(fetch: fn() -> T fails io.Error) -> Answer<T> {
  var is_retry = false
  loop {
    return :found(fetch() catch e {
      if e.reason is :missing { return :gone }
      if e.reason is :denied { return :denied }
      if is_retry { fail e }
      is_retry = true
      continue
    })
  }
}

fn list_numbers(folder: Path) -> List<Int> {
  :found(names) = look(() => io.list_names(folder)) else return []
  names.filter_map(name => name.to_int())
}

fn read_counters(path: Path) -> Counters {
  match look(() => io.read(path)) {
    :found(text) => :counted(parse_counters(text) else fail io.error(path, :invalid))
    :denied => :denied
    :gone => :gone
  }
}

type Opened = regular(Descriptor) | glimpsed(File) | stream | other

// The file itself is never read. A shell can give the number to another file and back between any
// two of these calls, so the offset and the name each have to show whose they are.
fn read_descriptor(pid: Int, thread: Int, number: Int) -> Opened {
  name: Path = "/proc/{pid}/task/{thread}/fd/{number}"
  link = name.any_links()
  before = io.stat(link) else fail io.error(link, :missing)
  info = io.read("/proc/{pid}/task/{thread}/fdinfo/{number}")
  (access, offset, is_appending) = parse_position(info) else return :other
  if before.kind != :file {
    if access == :write_only or before.kind == :folder { return :other }
    is_silent = before.kind == :char_device and is_silent_device(io.real_path(link))
    return if is_silent { :other } else { :stream }
  }

  path: Text? = io.real_path(link) catch io.Error { reason: :missing, .. } { none }
  after = io.stat(if path is some(found) { from_root(found) else return :other } else { link })
  if after is some(stat) and stat.is_same_file(before) and not is_about_another(info, stat.inode) {
    file = file_of(stat, path) else return :other
    return :regular(Descriptor { file, access, offset, is_appending })
  }

  :glimpsed(file_of(before, none) else return :other)
}

fn file_of(stat: system.Stat, path: Text?) -> File? {
  File {
    id: FileId { device: stat.device, inode: stat.inode, path },
    version: Version { size: try Count.of(stat.size), modified: stat.modified },
  }
}

fn from_root(path: Str) -> Path? {
  root: Path = "/"
  root.inside(path.trim_prefix("/"))
}

// Linux gives the inode from 5.14 on.
fn is_about_another(info: [u8], inode: Int) -> Bool {
  field(info, "ino") is some(digits) and digits.to_u64() != u64.wrap(inode)
}

// Most jobs have one of these as their input, and nobody types megabytes.
fn is_silent_device(path: Str) -> Bool {
  path == "/dev/null" or path.starts_with("/dev/tty") or path.starts_with("/dev/pts/")
}

// Also returns whether the descriptor appends.
fn parse_position(text: [u8]) -> (Access, Count, Bool)? {
  flags = try (try field(text, "flags")).parse_digits(8)
  access: Access = match flags & 3 {  // O_ACCMODE
    0 => :read_only
    1 => :write_only
    2 => :read_write
    else => return none
  }

  (access, try parse_count(try field(text, "pos")), (flags & append_flag) != 0)
}

fn parse_count(digits: [u8]) -> Count? { Count.of(try digits.to_int()) }

// Finds the value on a line such as "rchar: 12".
fn field(text: [u8], name: Str) -> [u8]? {
  for line in text.split('\n') {
    if line.cut(':') is (key, some(value)) and key == name.bytes { return value.trim() }
  }

  none
}

fn parse_counters(text: [u8]) -> Counts? {
  Counts {
    read_calls: try parse_count(try field(text, "syscr")),
    read_bytes: try parse_count(try field(text, "rchar")),
    write_calls: try parse_count(try field(text, "syscw")),
    write_bytes: try parse_count(try field(text, "wchar")),
  }
}

// Returns the state's letter too. A process chooses its own name, which may hold spaces and
// parentheses, so the name runs to the last ")".
fn parse_status(text: [u8]) -> (u8, Status)? {
  (head, some(tail)) = text.cut_last(')') else return none
  (_, some(name)) = head.cut('(') else return none
  fields = tail.words().list()
  [
    [state],
    parent,
    _,
    _,
    _,
    _,
    flags,
    _,
    faults,
    _,
    _,
    _,
    own,
    _,
    children,
    _,
    _,
    threads,
    _,
    start,
    ..,
  ] = fields else return none
  status = Status {
    name: name.utf8_lossy(),
    parent: try parse_count(parent),
    start_time: try parse_count(start),
    is_exiting: ((try parse_count(flags)) & exiting_flag) != 0,
    threads: try parse_count(threads),
    ignores_sigchld: try parse_ignores_sigchld(fields),
    image: parse_image(fields),
    kernel_ms: try parse_ticks(own),
    children_kernel_ms: try parse_ticks(children),
    children_faults: try parse_count(faults),
  }

  (state, status)
}

// Takes the fields after the name, of which proc(5) calls the first (3). It shows 0 or 1 for an
// address that it can't give.
fn parse_image(fields: [[u8]]) -> Image? {
  [code_start, code_end, stack_start] = try fields.slice(26 - 3, 29 - 3) else return none
  image = Image {
    code_start: try code_start.to_u64(),
    code_end: try code_end.to_u64(),
    stack_start: try stack_start.to_u64(),
  }

  if image.code_start > 1 { image } else { none }
}

// Takes the same fields. The lowest bit of this mask is signal 1.
fn parse_ignores_sigchld(fields: [[u8]]) -> Bool? {
  ignored = try (try fields.get(33 - 3)).to_u64()
  ((ignored >> (unix.SignalKind.chld.number - 1)) & 1) == 1
}

fn parse_ticks(digits: [u8]) -> Count? {
  Count.of(try (try parse_count(digits)).checked_mul(ms_per_tick))
}

fn parse_command(text: [u8]) -> List<Text> {
  if text.is_empty() { return [] }
  (text.strip_suffix([0]) else text).split(0).map(word => word.utf8_lossy())
}
