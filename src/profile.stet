// Gathers the job's samples into steps.
import ./activity { Activity }
import ./clues { Clues }
import ./commands { Program, program_name }
import ./counts { Count, Counts, Direction, Measure, Transfers }
import ./departures { Departures, Finished, Split }
import ./evidence { has_shifted, is_running, was_loaded, was_moved, was_seen }
import ./ignorers { Ignorers }
import ./kernel { Descriptor, FileId, Image, OpenFiles }
import ./ledger { Charge }
import ./moves { moves, supports }
import ./sample { ProcessId, Reading }
import ./shifts { Shift }
import ./sightings { Sightings }
import ./stretches { Span, Stretch, Track }
import ./trails { Trails }

pub data Sample {
  time: Duration,  // since the watch began
  processes: List<(Reading, Charge)>,
  unsampled: Counts = Counts {},  // What the watcher has inherited and hadn't yet charged.
}

pub spec fn Sample.charged(self, m: Measure) -> Int {
  @processes.sum(it => it.1.own.of(m) + it.1.inherited.of(m)) + @unsampled.of(m)
}

pub type StepName =
  | program(Text)
  | children_of(Text)  // what a program's children did after their last sample, or before any
  | last_moments       // the same, for the job's first process and for orphans

// One process, for as long as it runs one program.
pub type Run {
  pub readonly step: StepName,
  pub readonly counts: Counts = Counts {},
  reads: Track = Track.new(:reading),
  writes: Track = Track.new(:writing),
}
  // Each of its calls and bytes is in exactly one stretch.
  claim @reads.holds(@counts.transfers(:reading)) and @writes.holds(@counts.transfers(:writing))

spec fn Run.can_name(self, direction: Direction, id: FileId) -> Bool {
  if direction == :reading { @reads.can_name(id) } else { @writes.can_name(id) }
}

pub data Step { name: StepName, runs: List<Run>, trails: Trails, scripts: Set<FileId> }

pub spec fn Step.can_name(self, direction: Direction, id: FileId) -> Bool {
  any run in @runs { run.can_name(direction, id) }
}

// What's known of a program from all of its runs together.
data Pooled {
  is_by_path: Bool = false,  // for any of the command lines that gave its name
  trails: Trails = Trails.new(),
  scripts: Set<FileId> = Set(),  // the files that were its own script, if it's a shell
}

// What has to be remembered about a process from one sample to the next.
data Followed {
  program: Program,
  image: Image? = none,  // the latest that was seen with that program's command
  own_run: Size,
  children_run: Size? = none,
  departures: Departures,
  sightings: Sightings = Sightings.new(),
}

pub type Profile {
  runs: List<Run> = [Run { step: :last_moments }],
  followed: Map<ProcessId, Followed> = Map(),
  programs: Map<Text, Pooled> = Map(),
  pub readonly denied: Set<Text> = Set(),    // the programs whose counters couldn't be read
  pub readonly left_out: Set<Text> = Set(),  // those with work that may be older than the watch
  pub readonly ignorers: Ignorers = Ignorers.new(),
  pub readonly still_running: Size = 0,
  pub readonly elapsed: Duration = 0s,
  pub readonly samples: Size = 0,
  // Every sample so far. A running program keeps none of them.
  pub readonly history: ProofOnly<List<Sample>> = proof_only([]),
}
  // No run can name a file whose offset the samples didn't show its step to move.
  claim every run in @runs {
    every direction: Direction, id: FileId {
      if run.can_name(direction, id) { was_moved(@history, run.step, direction, id) }
    }
  }

  claim every id, process in @followed { process.is_true_to(@runs, @history, id) }

fn Followed.step(self) -> StepName { :program(@program.name) }

// Its run is its program's, and each of its sightings is one of this process in that program.
spec fn Followed.is_true_to(self, runs: [Run], history: [Sample], id: ProcessId) -> Bool {
  @own_run < runs.size
    and runs[@own_run].step == @step()
    and (if @image is some(image) { was_loaded(history, id, image, @program.name) })
    and every number: Int, descriptor: Descriptor {
      if @sightings.has(number, descriptor) { was_seen(history, id, @step(), number, descriptor) }
    }
}

// Runs are only ever added, and never change their step.
spec fn keeps_steps(before: [Run], after: [Run]) -> Bool {
  before.size <= after.size and every at in 0..before.size { after[at].step == before[at].step }
}

pub fn Profile.new() -> Profile { Profile {} }

// All that's been charged to any step.
pub spec fn Profile.charged(self, m: Measure) -> Int { @runs.sum(run => run.counts.of(m)) }

pub fn Profile.add(edit self, sample: Sample) {
  // Each charge is added to the steps exactly once.
  claim every m: Measure { @charged(m) == (old self).charged(m) + sample.charged(m) }
  claim identical(@history, old @history + [sample])

  span = Span { from: @elapsed, to: sample.time }
  var processes = List<Followed>(), activities = List<Activity>()
  for at, (reading, charge) in sample.processes {
    invariant processes.size == at and activities.size == at
    invariant identical(@history, old @history)
    invariant every i in 0..at {
      processes[i].is_true_to(@runs, @history, sample.processes[i].0.id)
        and is_running(@history, sample.processes[i].0, processes[i].step())
    }

    invariant every i in 0..at {
      every shift in activities[i].shifts {
        has_shifted(@history, sample.processes[i].0, processes[i].step(), shift)
      }
    }

    process = @follow(reading)
    shifts = process.sightings.shifts(reading.open)
    pid = reading.id.pid
    activities.push(Activity { pid, program: process.program.name, counts: charge.own, shifts })
    processes.push(process)
  }

  // `follow` has taken out all that are in this sample.
  finished = @end_followed()

  spec begun = @runs
  @history = proof_only(@history + [sample])
  var followed = Map<ProcessId, Followed>()
  for at, one in take processes {
    invariant identical(@history, old @history + [sample])
    invariant keeps_steps(begun, @runs)
    invariant every id, process in followed { process.is_true_to(@runs, @history, id) }
    invariant every m: Measure {
      @charged(m)
        == (old self).charged(m)
          + sample.processes[..at].sum(it => it.1.own.of(m) + it.1.inherited.of(m))
    }

    var process = one
    (reading, charge) = sample.processes[at]
    split = process.departures.split(reading, charge, finished)
    shifts = activities[at].own_shifts(activities)
    @charge(edit process, span, split, shifts, reading.open)
    @remember(edit process, reading, split.own.transfers(:reading), shifts)
    followed[reading.id] = process
  }

  @runs[0].add(span, sample.unsampled)
  @followed = followed
  @still_running = sample.processes.count(((reading, _)) => not reading.status.is_exiting)
  @elapsed = sample.time
  @samples += 1
}

fn Profile.end_followed(edit self) -> Finished {
  claim every m: Measure { @charged(m) == (old self).charged(m) }
  claim identical(@history, old @history) and keeps_steps(old @runs, @runs)

  processes = replace(edit @followed, Map())
  for _, process in processes { @end_runs(process) }
  Finished.of(processes.map((id, process) => (id.pid, process.departures)))
}

// Takes processes from the last sample.
pub fn Profile.note_left_out(edit self, processes: Set<ProcessId>) {
  for id, process in @followed {
    if processes.has(id) { @left_out.add(process.program.name) }
  }
}

// Begins a run if the process is new, or has become another program.
fn Profile.follow(edit self, reading: Reading) -> Followed {
  claim every m: Measure { @charged(m) == (old self).charged(m) }
  claim identical(@history, old @history) and keeps_steps(old @runs, @runs)
  claim result.is_true_to(@runs, @history, reading.id)
  claim is_running(@history, reading, result.step())

  process = @followed.swap_remove(reading.id) else return @begin_program(reading, Departures.new())
  if not process.has_changed_program(reading) { return process }

  // Its children outlast an exec. Its sightings don't, as a move may be the old program's doing.
  @end_runs(process)
  @begin_program(reading, process.departures)
}

// Without an exec, a new command is only a title.
fn Followed.has_changed_program(self, reading: Reading) -> Bool {
  is_same_image = @image is not none and @image == reading.image
  program_name(reading.command) is some(name) and name != @program.name and not is_same_image
}

fn Profile.begin_program(edit self, reading: Reading, take departures: Departures) -> Followed {
  program = Program.of(reading.command, reading.status.name)
  edit pooled = @programs.get_or_insert(program.name, Pooled {})
  if program.is_by_path { pooled.is_by_path = true }
  Followed { own_run: @begin_run(:program(program.name)), program, departures }
}

fn Profile.begin_run(edit self, take step: StepName) -> Size {
  @runs.push(Run { step })
  @runs.size - 1
}

fn Profile.end_runs(edit self, process: Followed) {
  claim every m: Measure { @charged(m) == (old self).charged(m) }
  claim identical(@history, old @history) and keeps_steps(old @runs, @runs)

  @runs[process.own_run].end()
  if process.children_run is some(at) { @runs[at].end() }
}

// Adds what a process did in one sample to its run, and what its children did to theirs.
fn Profile.charge(
  edit self,
  edit process: Followed,
  span: Span,
  split: Split,
  shifts: [Shift],
  open: OpenFiles,
) {
  proved require process.own_run < @runs.size and @runs[process.own_run].step == process.step()
  proved require every shift in shifts {
    every direction: Direction {
      bytes = split.own.transfers(direction).bytes
      if bytes > 0 and supports(shift, direction, bytes) {
        was_moved(@history, process.step(), direction, shift.now.file.id)
      }
    }
  }

  claim identical(@history, old @history) and keeps_steps(old @runs, @runs)
  claim identical(process, Followed { ..old process, children_run: process.children_run })
  claim every m: Measure { @charged(m) == (old self).charged(m) + split.total(m) }

  if split.children is some(counts) {
    children_run = process.children_run else @begin_run(:children_of(process.program.name))
    process.children_run = children_run
    @runs[children_run].add(span, counts)
  }

  @runs[process.own_run].add(span, split.own, shifts, open, split.may_have_childrens_reads)
}

// Keeps what a sample showed of a process, apart from its counts.
fn Profile.remember(
  edit self,
  edit process: Followed,
  reading: Reading,
  reads: Transfers,
  shifts: [Shift],
) {
  proved require process.is_true_to(@runs, @history, reading.id)
  proved require if reading.image is some(image) {
    if program_name(reading.command) returns some(named) {
      was_loaded(@history, reading.id, image, named)
    }
  }

  proved require every number, descriptor in reading.open.regular {
    was_seen(@history, reading.id, process.step(), number, descriptor)
  }

  claim identical(@history, old @history) and identical(@runs, old @runs)
  claim process.is_true_to(@runs, @history, reading.id)

  edit program = process.program
  if program_name(reading.command) == program.name { process.image = reading.image }
  if reading.is_denied { @denied.add(program.name) }
  @ignorers.add(program.name, reading)

  edit pooled = @programs.get(program.name) else panic("its program was begun")
  process.sightings.add(reading.open, reads, shifts, edit pooled.trails)
  if edit program.script is some(script) { pooled.scripts.extend(script.find(reading.open)) }
}

fn Run.add(
  edit self,
  span: Span,
  counts: Counts,
  shifts: [Shift] = [],
  open: OpenFiles = OpenFiles {},
  may_have_childrens_reads: Bool = false,
) {
  claim every m: Measure { @counts.of(m) == (old @counts).of(m) + counts.of(m) }
  claim @step == old @step
  claim every direction: Direction, id: FileId {
    if @can_name(direction, id) and not (old self).can_name(direction, id) {
      counts.transfers(direction).bytes > 0 and any shift in shifts {
        shift.now.file.id == id and supports(shift, direction, counts.transfers(direction).bytes)
      }
    }
  }

  @counts = @counts.plus(counts)
  (read_moves, write_moves) = (moves(shifts, :reading, counts), moves(shifts, :writing, counts))
  @reads.add(span, counts.transfers(:reading), read_moves, open, may_have_childrens_reads)
  @writes.add(span, counts.transfers(:writing), write_moves, open)
}

fn Run.end(edit self) {
  claim @step == old @step and @counts == old @counts
  claim every direction: Direction, id: FileId {
    if @can_name(direction, id) { (old self).can_name(direction, id) }
  }

  @reads.end()
  @writes.end()
}

pub fn Profile.total(self) -> Counts {
  claim every m: Measure { result.of(m) == @charged(m) }

  total_of(@runs)
}

pub fn Profile.unsampled(self) -> Counts {
  total_of(@runs.filter(run => run.step is not :program(_)))
}

pub fn Profile.steps(self) -> List<Step> {
  // The steps add up to the total, and none comes twice.
  claim every m: Measure {
    result.sum(step => step.runs.sum(run => run.counts.of(m))) == @charged(m)
  }

  claim every i in 0..result.size {
    every j in 0..i { result[i].name != result[j].name }
  }

  claim every step in result {
    every direction: Direction, id: FileId {
      if step.can_name(direction, id) { was_moved(@history, step.name, direction, id) }
    }
  }

  by_name = @runs.group_by(run => run.step)
  prove every m: Measure {
    by_name.entry_list().sum(entry => entry.value.sum(run => run.counts.of(m))) == @charged(m)
  } by {
    sum_by_groups(@runs, run => run.step, by_name, run => run.counts.of(m))
  }

  by_name.map((name, runs) => {
    pooled = @pooled(name)
    Step { name, runs, trails: pooled.trails, scripts: pooled.scripts }
  })
}

// Unsampled work has no program, and no files.
fn Profile.pooled(self, step: StepName) -> Pooled {
  :program(name) = step else return Pooled {}
  @programs.get(name) else panic("each program with a run was begun")
}

pub fn Profile.is_by_path(self, program: Str) -> Bool { @programs.get(program)?.is_by_path == true }

pub fn Step.total(self) -> Counts {
  claim every m: Measure { result.of(m) == @runs.sum(run => run.counts.of(m)) }

  total_of(@runs)
}

fn total_of(runs: [Run]) -> Counts {
  var total = Counts {}
  for run in runs { total = total.plus(run.counts) }
  total
}

pub fn Step.stretches(self, direction: Direction) -> List<Stretch> {
  // Each of the step's calls and bytes is in exactly one of these.
  claim result.sum(it => it.transfers.calls)
    == @runs.sum(it => it.counts.transfers(direction).calls)
  claim result.sum(it => it.transfers.bytes)
    == @runs.sum(it => it.counts.transfers(direction).bytes)

  @runs.flat_map(run => match direction {
    :reading => run.reads.stretches
    :writing => run.writes.stretches
  })
}

pub fn Step.clues(self, direction: Direction) -> Clues {
  claim every id: FileId {
    if result.can_name(id) { @can_name(direction, id) }
  }

  var clues = Clues {}
  for run in @runs {
    clues.merge(match direction {
      :reading => run.reads.clues()
      :writing => run.writes.clues()
    })
  }

  clues.shares.hold_to(@trails)
  clues
}
