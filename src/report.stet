// Words the findings for a person.
import printf
import ./counts { Count, Direction, Transfers }
import ./evidence { was_moved }
import ./kernel { File, FileId }
import ./prices { Prices }
import ./profile { Profile, StepName }
import ./rereading { Rereading }
import ./sample { Scope }
import ./savings { Finding, Offender, Tiny }
import ./stretches { Span }
import ./visit { Named, Visit }

const listed = 3  // A longer list is cut to its largest items.
const listed_findings = 5
const least_unsampled_ms = 100
const longest_name = 60
const unnamed = "no file's offset accounts for these"

pub fn report(
  profile: Profile,
  prices: Prices,
  visit: Visit? = none,
  scope: Scope = :counts_and_files,
) -> Text {
  // Each file that's listed under a step was seen to be moved by that step, in that direction.
  claim before offender_lines(_, offender, _) {
    every finding in offender.findings {
      every direction: Direction, id: FileId {
        if finding.waste.names(direction, id) {
          was_moved(profile.history, offender.name, direction, id)
        }
      }
    }
  }

  claim never uses file_name except [offender_lines]

  total = profile.total()
  offenders = worth_listing(savings.rank(profile.steps(), prices))
  subject: Text = if visit is some(it) { watched(it.named) } else { "The job ran" }
  samples = visit?.samples else profile.samples
  var lines: List<Text> = [
    "{subject} for {time(profile.elapsed.micros())} and used {time(total.kernel_ms * 1000)} of "
      + "kernel time ({samples.with_noun("sample", "samples")}).",
    "  reads   {amount(total.transfers(:reading))}",
    "  writes  {amount(total.transfers(:writing))}",
    "On this machine a read costs {prices.read_ns} ns, a write {prices.write_ns} ns, "
      + "and reading a MiB {time(prices.mebibyte_ns / 1000)}.",
    "",
    if not offenders.is_empty() {
      "Buffering could save about {time(offenders.sum(offender => offender.saving_us()))} in all."
    } else if scope == :counts_only {
      "No tiny transfers to speak of were found."
    } else {
      "No tiny transfers or rereading to speak of were found."
    },
  ]

  for at, offender in offenders {
    lines.append(offender_lines("{at + 1}. {title(profile, offender.name)}", offender, scope))
  }

  lines.append(caveats(profile, visit, scope))
  lines.map(line => printf.replace_control_chars(line) + "\n").join("")
}

fn watched(named: [Named]) -> Text {
  pids = named.map(process => "{process.pid}").join(", ")
  if named.size == 1 { "Process {pids} was watched" } else { "Processes {pids} were watched" }
}

// Every wasteful step leaves a sliver of unsampled work as it ends, which tells the reader nothing.
fn worth_listing(offenders: [Offender]) -> List<Offender> {
  sliver_us = offenders.sum(offender => offender.saving_us()) / 20
  offenders.filter(offender => offender.name is :program(_) or offender.saving_us() >= sliver_us)
}

fn offender_lines(heading: Str, offender: Offender, scope: Scope) -> List<Text> {
  // It lists no file but those that its findings name.
  claim before file_name(file) {
    any finding in offender.findings {
      finding.waste.names(:reading, file.id) or finding.waste.names(:writing, file.id)
    }
  }

  runs = if offender.runs > 1 and offender.name is :program(_) {
    " ({offender.runs.with_commas()} processes)"
  } else {
    ""
  }

  kernel_time = time(offender.kernel_ms * 1000)
  saving = if offender.kernel_ms == 0 {
    "too brief to show any kernel time, so no saving is claimed"
  } else if offender.is_capped {
    "could save up to all {kernel_time} of its kernel time"
  } else {
    "could save about {time(offender.saving_us())} of its {kernel_time} of kernel time"
  }

  var lines: List<Text> = ["", "{heading}{runs}: {saving}"]
  for finding in offender.findings.first_items(listed_findings) {
    lines.append(finding_lines(offender.name, finding, scope))
  }

  more = offender.findings.size - listed_findings
  if more > 0 {
    lines.push("   and {more.with_noun("smaller finding", "smaller findings")}")
  }

  lines
}

fn finding_lines(step: StepName, finding: Finding, scope: Scope) -> List<Text> {
  (summary, details) = match finding.waste {
    :tiny(tiny) => tiny_lines(step, tiny, scope)
    :rereading(rereading) => rereading_lines(rereading)
  }

  var lines: List<Text> = ["   {summary} (save {time(finding.saving_us)})"]
  for detail in details { lines.push("     {detail}") }
  lines
}

fn tiny_lines(step: StepName, tiny: Tiny, scope: Scope) -> (Text, List<Text>) {
  largest = tiny.stretches.sorted_by(stretch => -stretch.transfers.calls).first_items(listed)
  var details = largest
    .sorted_by(stretch => stretch.span.from)
    .map(stretch => { "{during(stretch.span)}: {amount(stretch.transfers)}" })

  if tiny.stretches.size > listed {
    details.push("and {(tiny.stretches.size - listed).with_noun("more stretch", "more stretches")}")
  }

  for file in tiny.files.first_items(listed) {
    details.push("probably {tiny.direction.preposition} {file_name(file)}")
  }

  if tiny.files.size > listed {
    details.push("and {(tiny.files.size - listed).with_noun("more file", "more files")}")
  }

  if tiny.files.is_empty() and scope != :counts_only { details.push(unnamed) }

  // Unsampled processes can't be counted, so their startup reads can't be allowed for.
  if tiny.direction == :reading and step is not :program(_) {
    details.push(
      "these may be the reads that each program makes as it starts, which no buffer would save"
    )
  }

  ("Tiny {tiny.direction.noun}s: {amount(tiny.transfers)}", details)
}

fn rereading_lines(rereading: Rereading) -> (Text, List<Text>) {
  heading = if rereading.may_be_one_pass { "Possible rereading" } else { "Rereading" }
  summary = "{heading}: {size(rereading.repeated.bytes)} that had been read before"
  file = rereading.file
    else return (summary, ["{during(rereading.span)}: far more than its open files hold", unnamed])

  passes = (1.0 + F64(rereading.repeated.bytes) / F64(file.version.size)).to_fixed(0)
  var details: List<Text> = [
    "{during(rereading.span)}: about {passes} passes over {size(file.version.size)}",
    "probably from {file_name(file)}",
  ]

  if rereading.may_be_one_pass {
    details.push("a single pass out of order, beside other reads, would look the same")
  }

  (summary, details)
}

fn caveats(profile: Profile, visit: Visit?, scope: Scope) -> List<Text> {
  var lines = List<Text>()

  // The kernel reports its time in ticks of 10 ms, so a brief process shows none while it lasts.
  unsampled_ms = profile.unsampled().kernel_ms
  if unsampled_ms >= least_unsampled_ms and unsampled_ms > profile.total().kernel_ms / 4 {
    lines.push(
      "{time(unsampled_ms * 1000)} of the kernel time only showed after its processes had ended,"
    )
    lines.push("so programs that ran briefly may have more to save than is shown.")
  }

  for program in profile.denied {
    lines.push("Linux wouldn't show the counts of {label(profile, program)} while it ran.")
  }

  for program in profile.left_out {
    name = label(profile, program)
    lines.push("Some work by {name} or its children is left out, as it may predate the watch.")
  }

  for program in profile.ignorers.programs() {
    lines.push("{label(profile, program)} ignored SIGCHLD, so its children's work may be missing.")
  }

  lines.append(left_running(profile, visit))
  if scope == :counts_only {
    lines.push("Open files weren't looked at, so no file is named and rereading wasn't looked for.")
  }

  if not lines.is_empty() { lines.insert(0, "") }
  lines
}

fn left_running(profile: Profile, visit: Visit?) -> List<Text> {
  var lines = List<Text>()
  if visit is some(it) {
    lines = it.named.map(process => closing_line(process))

    // A job that's still going hasn't left anything behind.
    if not it.is_over() { return lines }
  }

  if profile.still_running > 0 {
    processes = profile.still_running.with_noun("process", "processes")
    lines.push("The job left {processes} running, whose later work isn't counted.")
  }

  lines
}

fn closing_line(process: Named) -> Text {
  if process.has_ended {
    "Process {process.pid} has ended, and its last moments may be missing."
  } else {
    "Process {process.pid} is still running, and its later work isn't counted."
  }
}

fn title(profile: Profile, name: StepName) -> Text {
  match name {
    :program(program) => label(profile, program)
    :children_of(program) => "unsampled work by the children of {label(profile, program)}"
    :last_moments => "unsampled work as the job or its orphans ended"
  }
}

fn file_name(file: File) -> Text { file.id.path else "a deleted file (inode {file.id.inode})" }

fn label(profile: Profile, program: Str) -> Text {
  if profile.is_by_path(program) { program } else { shortened(program) }
}

// A script that's given on the command line can be pages long.
fn shortened(program: Str) -> Text {
  line = program.words().list().join(" ")
  if line.size <= longest_name { line } else { "{line.first_bytes(longest_name - 3)}..." }
}

fn amount(transfers: Transfers) -> Text {
  if transfers.calls == 0 { return "none" }
  tenths = transfers.average_tenths()
  average = if tenths < 10_240 { "{tenths / 10}.{tenths % 10} B" } else { size(tenths / 10) }
  calls = if transfers.calls == 1 { "call" } else { "calls" }
  "{transfers.calls.with_commas()} {calls} averaging {average}"
}

fn size(bytes: Count) -> Text { printf.format_size(bytes, :binary) }

fn during(span: Span) -> Text {
  "{span.from.float_seconds().to_fixed(2)} to {span.to.float_seconds().to_fixed(2)} s"
}

// This rounds down, so that no saving is printed as more than the kernel time that it's within.
fn time(us: Int) -> Text {
  if us == 0 { return "0 ms" }
  if us < 1000 { return "{us} µs" }
  if us < 1_000_000 { return "{us / 1000} ms" }
  "{us / 1_000_000}.{(us / 10_000 % 100).zero_pad(2)} s"
}
