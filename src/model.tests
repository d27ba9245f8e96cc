// A model of how Linux keeps its counters, written from wait(2), proc(5) and ptrace(2)'s account of
// exec. It plays a script of events in between the questions that it's asked.
import random
import ./counts { Counts }
import ./kernel { Counters, Image, Kernel, OpenFiles, Status }
import ./sample { ProcessId }
import ./scenes

// Picks one of the processes or threads that there are, counting round.
pub type Pick = Int where 0 <= it <= 5

pub type Event =
  | fork(Pick)
  | work(Pick, Pick)  // One of the process's threads makes some calls.
  | start_thread(Pick)
  | end_thread(Pick, Pick)
  | end_main_thread(Pick)  // It stays as a zombie, with its counters, until the others have ended.
  | exec(Pick, Pick)
  | exit(Pick)
  | reap(Pick)
  | become_subreaper(Pick)
  | ignore_children(Pick)  // It ignores SIGCHLD, so its children's counts go nowhere.
  | toggle_denied(Pick)
  | skip_a_child  // The next list of children leaves one out.
  | pause(Pick)   // The job stands still for this many questions.

// Generated lists are mostly too short to grow a deep tree and then tear it down mid-sample.
pub fn busy_script(seed: u32) -> List<Event> {
  var rng = random.new(u64(seed)), script = List<Event>()
  calm = rng.below(4)
  for _ in 0..300 {
    // A calmer job lasts for more samples.
    for _ in 0..calm { script.push(:pause(rng.below(6))) }
    (a, b): (Pick, Pick) = (rng.below(6), rng.below(6))
    script.push(match rng.below(40) {
      0..=5 => :fork(a)
      6..=15 => :work(a, b)
      16..=17 => :start_thread(a)
      18 => :end_thread(a, b)
      19 => :exec(a, b)
      20..=22 => :exit(max(a, 1))
      23..=26 => :reap(a)
      27 => :become_subreaper(a)
      28 => :toggle_denied(a)
      29 => :skip_a_child
      else => :pause(b)
    })
  }

  script
}

data Process {
  pid: Int,
  status: Status,
  threads: Map<Int, Counts>,
  departed: Counts = Counts {},
  is_subreaper: Bool = false,
  is_denied: Bool = false,
  has_main_thread: Bool = true,
  execs: Size = 0,
}

pub const watcher = ProcessId { pid: 1, start_time: 0 }

// Which processes obey `exit`. The last two spare the watcher's first child.
pub type Exits = anyone | descendants | childless_descendants

pub type Model {
  processes: List<Process>,
  script: Deque<Event> = Deque(),
  pause: Int = 0,
  clock: Int = 0,
  skips_a_child: Bool = false,
  pub shows_zombies: Bool = false,  // as it does to root
  pub ms_per_work: Size = 10,       // of kernel time, which is only shown in whole ticks
  pub exits: Exits = :anyone,
  pub readonly works: Int = 0,
  pub readonly has_dropped_counts: Bool = false,
}

// What the job has really done after this many `work` events.
pub fn work_of(times: Int) -> Counts {
  Counts {
    read_calls: times,
    read_bytes: 3 * times,
    write_calls: 2 * times,
    write_bytes: 7 * times,
    kernel_ms: 10 * times,
  }
}

fn new_process(pid: Int, parent: Int, start_time: Int) -> Process {
  status = Status { name: "p{pid}", parent, start_time }
  Process { pid, status, threads: Map.of_pairs([(pid, Counts {})]) }
}

// Starts with the watcher and its one child.
pub fn Model.new(script: [Event] = []) -> Model {
  var model = Model { processes: [Process { ..new_process(1, 0, 0), is_subreaper: true }] }
  model.fork(0)
  model.queue(script)
  model
}

pub fn Model.queue(edit self, script: [Event]) {
  for event in script { @script.push_back(event) }
}

// No process that there has been so far has a start time as late as this.
pub fn Model.next_start_time(self) -> Int { @clock + 1 }

// The watcher starts another child, which is then the last to be picked.
pub fn Model.start_child(edit self) { @fork(0) }

pub fn Model.is_done(self) -> Bool { @script.is_empty() }

pub fn Model.pids(self) -> List<Int> { @processes.map(process => process.pid) }

// Ends and reaps whatever is left of the job.
pub fn Model.finish(edit self) {
  while @processes.size > 1 { @apply([:exit(0), :reap(0)]) }
}

pub fn Model.apply(edit self, events: [Event]) {
  for event in events { @apply_one(event) }
}

fn Model.index_of(self, pid: Int) -> Int? { @processes.find_where(process => process.pid == pid) }

fn Model.pick(self, pick: Pick, is_zombie: Bool = false) -> Int? {
  found = @processes[1..].filter(process => process.status.is_exiting == is_zombie)
  if found.is_empty() { none } else { @index_of(found[pick % found.size].pid) }
}

fn Process.thread(self, pick: Pick) -> Int { @threads.keys()[pick % @threads.size] }

fn Process.whole(self) -> Counts {
  var whole = @departed
  for _, counts in @threads { whole = whole.plus(counts) }
  whole
}

fn Process.end_threads_but(edit self, kept: Int) {
  for thread, counts in @threads {
    if thread != kept { @departed = @departed.plus(counts) }
  }

  @threads.retain((thread, _) => thread == kept)
}

// Pids are used again at once, which is as bad as it can be.
fn Model.fork(edit self, parent: Int) {
  var pid = 2
  while @index_of(pid) is not none { pid += 1 }
  @clock += 1
  @processes.push(new_process(pid, @processes[parent].pid, @clock))
}

fn Model.parent_of(self, at: Int) -> Int {
  @index_of(@processes[at].status.parent) else panic("every process has a parent")
}

fn Model.exit(edit self, at: Int) {
  has_children = @processes.any(it => it.status.parent == @processes[at].pid)
  if (@exits != :anyone and at == 1) or (@exits == :childless_descendants and has_children) {
    return
  }

  var heir = @parent_of(at)
  while not @processes[heir].is_subreaper { heir = @parent_of(heir) }
  (pid, heir_pid) = (@processes[at].pid, @processes[heir].pid)
  for edit process in @processes {
    if process.status.parent == pid { process.status.parent = heir_pid }
  }

  @processes[at].end_threads_but(pid)
  @processes[at].status.is_exiting = true
  if @processes[@parent_of(at)].status.ignores_sigchld {
    _ = @processes.remove(at)
    @has_dropped_counts = true
  }
}

fn Model.reap(edit self, at: Int) {
  parent_at = @parent_of(at)
  child = @processes.remove(at)
  edit parent = @processes[parent_at]
  parent.departed = parent.departed.plus(child.whole())
  parent.status.children_kernel_ms += child.status.kernel_ms + child.status.children_kernel_ms
  parent.status.children_faults += 1
}

fn Model.apply_one(edit self, event: Event) {
  match event {
    :fork(pick) => @fork(@pick(pick) else return)
    :work(pick, thread_pick) => {
      at = @pick(pick) else return
      @works += 1
      edit process = @processes[at]
      thread = process.thread(thread_pick)
      before = process.threads.get(thread) else panic("it was picked from these")
      process.threads[thread] = before.plus(Counts { ..work_of(1), kernel_ms: 0 })
      process.status.kernel_ms += @ms_per_work
    }
    :start_thread(pick) => {
      at = @pick(pick) else return
      @clock += 1
      @processes[at].threads[1000 + @clock] = Counts {}
    }
    :end_thread(pick, thread_pick) => {
      edit process = @processes[@pick(pick) else return]
      thread = process.thread(thread_pick)
      if thread != process.pid and process.threads.swap_remove(thread) is some(counts) {
        process.departed = process.departed.plus(counts)
      }
    }
    :end_main_thread(pick) => {
      edit process = @processes[@pick(pick) else return]
      if process.threads.size > 1 { process.has_main_thread = false }
    }
    :exec(pick, thread_pick) => {
      edit process = @processes[@pick(pick) else return]
      process.end_threads_but(process.thread(thread_pick))
      process.threads = Map.of_pairs([(process.pid, process.threads.values()[0])])
      process.has_main_thread = true
      process.execs += 1
    }
    :exit(pick) => @exit(@pick(pick) else return)
    :reap(pick) => @reap(@pick(pick, is_zombie: true) else return)
    :become_subreaper(pick) => @processes[@pick(pick) else return].is_subreaper = true
    :ignore_children(pick) => @processes[@pick(pick) else return].status.ignores_sigchld = true
    :toggle_denied(pick) => {
      edit process = @processes[@pick(pick) else return]
      process.is_denied = not process.is_denied
    }
    :skip_a_child => @skips_a_child = true
    :pause(questions) => @pause = questions
  }
}

// Lets the job run on for a moment, and then finds the process that's being asked about.
fn Model.ask(edit self, pid: Int) -> Process? {
  while @pause == 0 and @script.pop_front() is some(event) { @apply_one(event) }
  if @pause > 0 { @pause -= 1 }
  @processes[try @index_of(pid)]
}

// Like any user but root, the watcher may not read a zombie's counters.
fn Model.shows(self, process: Process, counts: Counts) -> Counters {
  is_hidden = process.is_denied or (process.status.is_exiting and not @shows_zombies)
  if is_hidden { :denied } else { :counted(counts) }
}

pub Model is Kernel {
  fn status(edit self, pid: Int) -> Status? {
    process = try @ask(pid)
    status = Status {
      ..process.status,
      kernel_ms: process.status.kernel_ms / 10 * 10,
      children_kernel_ms: process.status.children_kernel_ms / 10 * 10,
    }

    if not process.has_main_thread { return Status { ..status, is_exiting: true } }
    place = u64(process.execs)
    Status { ..status, image: Image { code_start: place, code_end: 0, stack_start: 0 } }
  }

  fn whole_counters(edit self, pid: Int) -> Counters {
    process = @ask(pid) else return :gone
    @shows(process, process.whole())
  }

  fn thread_counters(edit self, pid: Int, thread: Int) -> Counters {
    process = @ask(pid) else return :gone
    @shows(process, process.threads.get(thread) else return :gone)
  }

  fn threads(edit self, pid: Int) -> List<Int> {
    process = @ask(pid) else return []
    process.threads.keys().reversed()
  }

  fn children(edit self, pid: Int, thread: Int) -> List<Int> {
    if @ask(pid) is none or thread != pid { return [] }
    var children = @processes.filter(child => child.status.parent == pid).map(child => child.pid)
    if replace(edit @skips_a_child, false) { _ = children.pop() }
    children
  }

  // A process's programs are numbered. Each is loaded at its number, and has a file open there too.
  fn command(edit self, pid: Int, thread: Int) -> List<Text> {
    process = @ask(pid) else return []
    if thread == pid and not process.has_main_thread { return [] }
    ["{process.execs}"]
  }

  fn open_files(edit self, pid: Int, thread: Int) -> OpenFiles {
    process = @ask(pid) else return OpenFiles {}
    if thread == pid and not process.has_main_thread { return OpenFiles {} }
    scenes.opened([scenes.at(process.execs)])
  }
}
