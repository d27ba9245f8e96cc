// Finds out which of the named processes descend from others.
//
// A sample has to have each process after its ancestors, or a child's counts would be charged again
// as they're inherited. Neither the user's order nor the pids nor the start times can show that.
import ./kernel { Kernel }
import ./sample { ProcessId }

// Returns the processes that a watch's first sample asks for: the named ones, and those that stand
// between two of them. Each comes once, after its ancestors. That order lasts, since an orphan is
// adopted by an ancestor.
pub fn in_descent<K: Kernel>(edit system: K, named: [ProcessId]) -> List<ProcessId> {
  wanted = Set.of(named)
  var placed = Set<ProcessId>()
  for id in named {
    line = climb(edit system, id, placed)
    top = line.find_last_where(it => wanted.has(it) or placed.has(it))
      else panic("a line begins with a named process")
    for it in reverse line[..top + 1] { placed.add(it) }
  }

  placed.keys()
}

// Returns the process, its parent and so on, as far as one that's `placed` or that has no parent.
fn climb<K: Kernel>(edit system: K, id: ProcessId, placed: Set<ProcessId>) -> List<ProcessId> {
  var line: List<ProcessId> = [id]
  while not placed.has(line[line.size - 1]) {
    match parent_of(edit system, line[line.size - 1]) {
      :found(parent) => line.push(parent)
      :child_has_gone if line.size > 1 => _ = line.pop()  // The one below it has been adopted.
      :child_has_gone | :unseen => break
    }
  }

  line
}

type Parent = found(ProcessId) | unseen | child_has_gone

// The parent may end, and another process take its pid. So the child is asked again afterward.
fn parent_of<K: Kernel>(edit system: K, child: ProcessId) -> Parent {
  var asked: Int? = none, parent = Parent.unseen
  loop {
    status = system.status(child.pid) else return :child_has_gone
    if status.start_time != child.start_time { return :child_has_gone }
    pid = status.parent
    if asked == pid { return parent }
    asked = pid
    parent = if system.status(pid) is some(its) {
      :found(ProcessId { pid, start_time: its.start_time })
    } else {
      :unseen
    }
  }
}
