// Takes one sample of a tree of processes. The job doesn't stand still for it, so the order of the
// questions here is what keeps a call from being seen in two places.
import ./counts { Counts }
import ./kernel { Image, Kernel, OpenFiles, Status }

pub data ProcessId { pid: Int, start_time: Int }

pub data Reading {
  id: ProcessId,
  status: Status,
  command: List<Text> = [],
  image: Image? = none,  // the one that had that command, if that's known
  open: OpenFiles = OpenFiles {},
  threads: Map<Int, Counts> = Map(),
  // This is none unless every thread was read too, since the two are only useful side by side.
  whole: Counts? = none,
  is_denied: Bool = false,
}

// Linux holds a file open for a moment while another process looks at its descriptor, or even lists
// it. So a lock or a port that the job closes just then is still taken.
pub type Scope = counts_and_files | counts_only

// Reads the `known` processes that still exist, in their order, and then their new descendants.
//
// Counts only ever move up the tree, and each process comes after its ancestors. So a child that's
// reaped partway through may be missed until the next sample, but it's never seen both by itself
// and in its parent. The known processes are asked for by name, because a list of children can skip
// one, which would then look finished.
pub fn take_sample<K: Kernel>(edit system: K, known: [ProcessId], scope: Scope) -> List<Reading> {
  var readings = List<Reading>(), start_times = Map<Int, Int>(), listed = Deque<Int>()
  for id in known {
    reading = read_process(edit system, id, scope, edit listed) else continue
    start_times[id.pid] = id.start_time
    readings.push(reading)
  }

  while listed.pop_front() is some(pid) {
    if start_times.has(pid) { continue }
    status = system.status(pid) else continue

    // Another process may have taken the pid, or the parent's.
    parent_start_time = start_times.get(status.parent) else continue
    if system.status(status.parent)?.start_time != parent_start_time { continue }
    id = ProcessId { pid, start_time: status.start_time }
    reading = read_process(edit system, id, scope, edit listed) else continue
    start_times[pid] = id.start_time
    readings.push(reading)
  }

  readings
}

// Adds the process's children to `listed`. Returns none if it has been reaped.
fn read_process<K: Kernel>(
  edit system: K,
  id: ProcessId,
  scope: Scope,
  edit listed: Deque<Int>,
) -> Reading? {
  // The whole comes before the threads, so that what it has beyond them is never their later work.
  whole = system.whole_counters(id.pid)

  // The main thread comes first, because another one that calls exec takes its place.
  thread_ids = system.threads(id.pid).sorted_by(thread => thread != id.pid)
  var threads = Map<Int, Counts>()
  for thread in thread_ids {
    if system.thread_counters(id.pid, thread) is :counted(counts) { threads[thread] = counts }
    for child in system.children(id.pid, thread) { listed.push_back(child) }
  }

  // The main thread may end before the others, which then have the command and the files.
  earlier = try system.status(id.pid)
  asked = if earlier.is_exiting { thread_ids.get(1) else id.pid } else { id.pid }
  var command = system.command(id.pid, asked), image = earlier.image
  var open = if scope == :counts_only { OpenFiles {} } else { system.open_files(id.pid, asked) }

  // The status comes last, to show that all of the above was about this same, unreaped process.
  status = try system.status(id.pid)
  if status.start_time != id.start_time { return none }

  // If it called exec meanwhile, there's no telling which program had the command or the offsets.
  if status.image != image {
    image = none
    command.clear()
    open.regular.clear()
  }

  has_every_thread = threads.size == thread_ids.size
  Reading {
    id,
    command,
    image,
    open,
    threads,
    whole: if whole is :counted(counts) and has_every_thread { counts } else { none },
    // Only root may read an exiting process's counters, but its parent is about to show them.
    is_denied: whole is :denied and not status.is_exiting,
    status,
  }
}
