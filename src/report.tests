import ./profile { Sample }
import ./sample { ProcessId }
import ./scenes { Seen, at, profile_of, reads, usual_prices, writes }

test "a job with nothing to mend" {
  profile = profile_of([[Seen { own: reads(50, 1 << 16, kernel_ms: 10) }], []])
  expect report(profile, usual_prices) == """
    The job ran for 2.00 s and used 10 ms of kernel time (2 samples).
      reads   50 calls averaging 64.0 KiB
      writes  none
    On this machine a read costs 300 ns, a write 400 ns, and reading a MiB 90 µs.

    No tiny transfers or rereading to speak of were found.

    """
}

test "a job with two wasteful steps" {
  profile = profile_of([
    [
      Seen {
        command: "perl split.pl",
        own: reads(3_000_000, 1, kernel_ms: 1500),
        open: [at(3_000_000)],
      },
    ],
    [Seen { command: "perl split.pl", own: reads(10, 1 << 16) }],
    [
      Seen {
        command: "perl split.pl",
        own: reads(1_000_000, 3, kernel_ms: 500),
        open: [at(6_000_000)],
      },
    ],
    [Seen { command: "typeset", pid: 3, own: writes(200_000, 72, kernel_ms: 50) }],
    [Seen { command: "sudo", pid: 4, is_denied: true }],
  ])

  expect report(profile, usual_prices) == """
    The job ran for 5.00 s and used 2.05 s of kernel time (5 samples).
      reads   4,000,010 calls averaging 1.7 B
      writes  200,000 calls averaging 72.0 B
    On this machine a read costs 300 ns, a write 400 ns, and reading a MiB 90 µs.

    Buffering could save about 1.24 s in all.

    1. perl split.pl: could save about 1.19 s of its 2.00 s of kernel time
       Tiny reads: 4,000,000 calls averaging 1.5 B (save 1.19 s)
         0.00 to 1.00 s: 3,000,000 calls averaging 1.0 B
         2.00 to 3.00 s: 1,000,000 calls averaging 3.0 B
         probably from /books/1

    2. typeset: could save up to all 50 ms of its kernel time
       Tiny writes: 200,000 calls averaging 72.0 B (save 50 ms)
         3.00 to 4.00 s: 200,000 calls averaging 72.0 B
         no file's offset accounts for these

    Linux wouldn't show the counts of sudo while it ran.
    The job left 1 process running, whose later work isn't counted.

    """
}

test "a long list of stretches is cut to the largest" {
  samples =
    [1000, 5000, 2000, 4000, 3000].map(calls => Seen { pid: calls, own: reads(calls, 1) }.alone())

  text = report(profile_of(samples), usual_prices)
  expect text.contains("convert (5 processes)") and text.contains("and 2 more stretches")
  expect text.contains("5,000 calls") and not text.contains("2,000 calls")
}

test "a program's name can't take over the terminal" {
  text = report(profile_of([[Seen { command: "a\u{1b}[2J", own: reads(5000, 1) }]]), usual_prices)
  expect text.contains("1. a\u{fffd}[2J:")
}

expect shortened("sh for x\n  do") == "sh for x do"
expect shortened("é".repeat(40)) == "é".repeat(28) + "..."

test "rereading is told apart from the tiny reads before it" {
  passes = [700_000, 300_000, 900_000, 100_000, 50_000].map(
    offset => Seen { own: reads(1600, 1 << 16, kernel_ms: 100), open: [at(offset)] }.alone()
  )

  tiny: List<List<Seen>> = [
    [Seen { open: [at(0, file: 2)] }],
    [Seen { own: reads(5000, 1), open: [at(5000, file: 2)] }],
    [Seen { open: [at(0)] }],
  ]

  expect report(profile_of(tiny + passes), usual_prices).contains("""
    1. convert: could save about 48 ms of its 500 ms of kernel time
       Possible rereading: 499.0 MiB that had been read before (save 47 ms)
         3.00 to 8.00 s: about 500 passes over 1.0 MiB
         probably from /books/1
         a single pass out of order, beside other reads, would look the same
       Tiny reads: 5,000 calls averaging 1.0 B (save 1 ms)
         1.00 to 2.00 s: 5,000 calls averaging 1.0 B
         probably from /books/2
    """)
}

test "a step that rereads many files is cut to its largest findings" {
  open = List.filled_by(7, file => at(1 << 20, file: file))
  samples = [2, 3].flat_map(pid => Seen { pid, own: reads(7, 1 << 20), open }.from_start())
  text = report(profile_of(samples), usual_prices)
  expect text.count("Possible rereading") == 5 and text.contains("and 2 smaller findings")
}

test "it's said when much of the kernel time can't be put down to a program" {
  brief = Seen { inherited: reads(10, 1 << 20, kernel_ms: 500), children_faults: 1 }
  expect report(profile_of([[brief]]), usual_prices)
    .contains("500 ms of the kernel time only showed")

  long = Seen { pid: 3, own: reads(10, 1 << 20, kernel_ms: 5000) }
  expect not report(profile_of([[brief, long]]), usual_prices).contains("only showed")
}

fn warnings(samples: [List<Seen>]) -> List<Text> {
  lines = report(profile_of(samples), usual_prices).lines().map(line => copy line)
  lines.filter(line => line.contains("SIGCHLD"))
}

test "a script that ignores SIGCHLD has one warning, even if its children are caught as they exit" {
  script = Seen { command: "perl split.pl", short_name: "perl", ignores_sigchld: true }
  both: List<Seen> = [script, Seen { ..script, pid: 3, command: each("", "perl split.pl") }]
  expect warnings(each(both, both.reversed()).map(seen => seen.alone()) + [[Seen { pid: 4 }]])
    == ["perl split.pl ignored SIGCHLD, so its children's work may be missing."]
}

test "a step has its warning even if it's only seen to ignore SIGCHLD as it exits" {
  script = Seen { command: "perl split.pl", short_name: "perl" }
  exiting = Seen { ..script, command: "", ignores_sigchld: true }
  expect warnings([[script], [exiting]]).map(line => line.starts_with("perl split.pl ")) == [true]
  expect warnings([[exiting]]).map(line => line.starts_with("perl ignored ")) == [true]
}

test "no saving is claimed for a step that showed no kernel time" {
  text = report(profile_of([[Seen { own: reads(5000, 1) }]]), usual_prices)
  expect text.contains("1. convert: too brief to show any kernel time")
    and text.contains("(save 0 ms)")
}

test "unsampled work is listed unless it's a sliver of the whole" {
  tail = Seen { inherited: reads(5000, 1, kernel_ms: 10), children_faults: 1 }
  expect report(profile_of([[tail]]), usual_prices)
    .contains("1. unsampled work by the children of convert")

  long = Seen { pid: 3, own: reads(500_000, 1, kernel_ms: 900) }
  expect not report(profile_of([[tail, long]]), usual_prices).contains("unsampled")
}

test "what only shows as the job ends is in the totals, and in one step" {
  var profile = Profile.new()
  profile.add(Sample { time: 1s, processes: [], unsampled: reads(5000, 1, kernel_ms: 10) })
  text = report(profile, usual_prices)
  expect text.contains("  reads   5,000 calls averaging 1.0 B\n") and not text.contains("\n2. ")
  expect text.contains("1. unsampled work as the job or its orphans ended: ")
}

type Doer = program | its_children | last_moments

test "the tiny reads of unsampled work may be those of starting, and no other calls may" {
  (doer, each_of) = (each(Doer.all), each(1, 1 << 16))
  (read_calls, write_calls) = (each(0, 5000), each(0, 5000, 50_000))
  work = reads(read_calls, each_of, kernel_ms: 900).plus(writes(write_calls, 1))
  var profile = match doer {
    :program => profile_of([[Seen { own: work }]])
    :its_children => profile_of([[Seen { inherited: work, children_faults: 1 }]])
    :last_moments => Profile.new()
  }

  if doer == :last_moments {
    profile.add(Sample { time: 1s, processes: [], unsampled: work })
  }

  var heading = "", noted = List<Text>()
  for line in report(profile, usual_prices).lines() {
    if not line.starts_with("     ") { heading = line.cut(':').0 }
    if line.contains("as it starts") { noted.push(heading) }
  }

  has_note = doer != :program and read_calls > 0 and each_of == 1
  expect noted == if has_note { ["   Tiny reads"] } else { [] }
}

test "rereading that no offset shows names no file, though one is open" {
  seen = Seen { own: reads(20_000, 1 << 20, kernel_ms: 1000), open: [at(0)] }
  text = report(profile_of(List.filled(20, seen.alone())), usual_prices)
  expect text.contains("0.00 to 20.00 s: far more than its open files hold\n     {unnamed}\n")
  expect not text.contains("/books")
  expect text.contains("\n   Rereading: ") and not text.contains("out of order")
}

test "a long list of files is cut to the busiest" {
  open = List.filled_by(5, file => at(1800 + 100 * file, file: file))
  expect report(profile_of(Seen { own: reads(10_000, 1), open }.from_start()), usual_prices)
    .contains(
      "from /books/4\n     probably from /books/3\n     probably from /books/2\n     and 2 more files"
    )
}

fn printed_us(us: Int) -> Int {
  [number, unit] = time(us).words().list() else panic("a time is a number and a unit")
  digits = number.replace(".", "").to_int() else panic("that's not a number")
  digits * if unit == "s" { 10_000 } else if unit == "ms" { 1000 } else { 1 }
}

test "a saving is never printed as more than it is, or than its kernel time" (a: u32, b: u32) {
  (saving, kernel) = (Int(min(a, b)), Int(max(a, b)))
  expect saving / 2 <= printed_us(saving) <= min(saving, printed_us(kernel))
}

// A file that's created, worked on and deleted. Each of its samples has these hundreds of calls,
// which go round and round it.
data Temporary { is_written: Bool, is_tiny: Bool, is_new_process: Bool, samples: List<u8> }

fn report_on(files: [Temporary], inode: Int?) -> Text {
  var samples = List<List<Seen>>(), pid = 2
  for number, file in files {
    if file.is_new_process { pid += 1 }
    each_of = if file.is_tiny { 10 } else { 10_000 }
    var done = 0
    for hundreds in file.samples {
      done += 100 * Int(hundreds) * each_of
      (own, descriptor) = if file.is_written {
        (writes(100 * Int(hundreds), each_of), at(done, number, done, :write_only, inode: inode))
      } else {
        (reads(100 * Int(hundreds), each_of), at(done % (9 << 20), number, 9 << 20, inode: inode))
      }

      samples.push([Seen { pid, own, open: [descriptor] }])
    }
  }

  report(profile_of(samples), usual_prices)
}

test "the report is the same whether or not files get one another's inodes" (
  files: List<Temporary>,
) {
  expect report_on(files, inode: 7) == report_on(files, inode: none)
}

type Program = sed | tr

// One sample of a process that works through a file. It may have called exec first.
data Stage { exec: Program?, title: Text?, hundreds: u8 }

fn report_with_titles(stages: [Stage], has_titles: Bool) -> Text {
  var samples = List<List<Seen>>(), program = "sed", image: u64 = 0, done = 0
  for stage in stages {
    if stage.exec is some(next) { (program, image) = (next.name, image + 1) }
    is_settled = stage.exec is none and not samples.is_empty()
    command = if has_titles and is_settled { stage.title else program } else { program }
    own = reads(100 * Int(stage.hundreds), 1, kernel_ms: 10)
    done += own.read_bytes
    samples.push([Seen { command, image, own, open: [at(done)] }])
  }

  report(profile_of(samples), usual_prices)
}

test "the report is the same whatever titles a program gives itself" (stages: List<Stage>) {
  expect report_with_titles(stages, has_titles: true)
    == report_with_titles(stages, has_titles: false)
}

test "a job that was already running, and still is" {
  profile = profile_of([[Seen {}], [Seen { own: reads(50, 1 << 16, kernel_ms: 980) }]])
  visit = Visit { named: [Named { pid: 4312, has_ended: false }], samples: 178 }
  expect report(profile, usual_prices, visit) == """
    Process 4312 was watched for 2.00 s and used 980 ms of kernel time (178 samples).
      reads   50 calls averaging 64.0 KiB
      writes  none
    On this machine a read costs 300 ns, a write 400 ns, and reading a MiB 90 µs.

    No tiny transfers or rereading to speak of were found.

    Process 4312 is still running, and its later work isn't counted.

    """
}

test "a job that was already running, and ended in the watch" {
  visit = Visit { named: [Named { pid: 4312, has_ended: true }], samples: 1 }
  ended = "found.\n\nProcess 4312 has ended, and its last moments may be missing.\n"
  expect report(profile_of([[]]), usual_prices, visit).ends_with(ended)
  expect report(profile_of([[Seen {}]]), usual_prices, visit)
    .ends_with(ended + "The job left 1 process running, whose later work isn't counted.\n")
}

test "several named processes are listed in the order given, each with its closing line" {
  profile = profile_of([[Seen {}], [Seen { own: reads(50, 1 << 16, kernel_ms: 980) }]])
  named = [Named { pid: 4313, has_ended: true }, Named { pid: 4312, has_ended: false }]
  expect report(profile, usual_prices, Visit { named, samples: 178 }) == """
    Processes 4313, 4312 were watched for 2.00 s and used 980 ms of kernel time (178 samples).
      reads   50 calls averaging 64.0 KiB
      writes  none
    On this machine a read costs 300 ns, a write 400 ns, and reading a MiB 90 µs.

    No tiny transfers or rereading to speak of were found.

    Process 4313 has ended, and its last moments may be missing.
    Process 4312 is still running, and its later work isn't counted.

    """
}

test "what's left running is only counted once all the named processes have ended" {
  ended = [each(true, false), each(true, false), each(true, false)]
  named = List.filled_by(3, at => Named { pid: 4312 + at, has_ended: ended[at] })
  text = report(profile_of([[Seen {}]]), usual_prices, Visit { named, samples: 1 })
  expect text.contains("The job left 1 process running") == (ended == [true, true, true])
}

const not_looked_at =
  "Open files weren't looked at, so no file is named and rereading wasn't looked for.\n"

test "a watch of counts only that finds nothing says so, and ends with what it didn't look at" {
  visit = Visit { named: [Named { pid: 4312, has_ended: false }], samples: 1 }
  expect report(profile_of([[Seen {}]]), usual_prices, visit, :counts_only).ends_with(
    "\n\nNo tiny transfers to speak of were found.\n\n"
      + "Process 4312 is still running, and its later work isn't counted.\n{not_looked_at}"
  )
}

// A process reads at one pace for some samples.
data Spell { pid: u8, samples: u8, calls: u16, is_tiny: Bool }

test "counts alone give the usual findings, and no word of files, offsets or rereading" (
  spells: List<Spell>,
) {
  profile = profile_of(spells.flat_map(spell => {
    own = reads(spell.calls, if spell.is_tiny { 1 } else { 1 << 20 }, kernel_ms: 900)
    List.filled(Int(spell.samples), Seen { pid: spell.pid, own }.alone())
  }))

  text = report(profile, usual_prices, scope: :counts_only).strip_suffix(not_looked_at)
    else panic("that's the last line")
  expect ["probably", "offset", "ereading"].all(word => not text.contains(word))
  usual = report(profile, usual_prices).replace("     {unnamed}\n", "").replace(" or rereading", "")
  expect text.trim_end() == usual.trim_end()
}

// Ways to give a script, from each interpreter's manual.
const by_path: List<Text> = [
  "awk -f SCRIPT",
  "mawk -fSCRIPT",
  "gawk --file=SCRIPT",
  "gawk -f SCRIPT -f main.awk",
  "bash SCRIPT",
  "sh -eu -- SCRIPT",
  "java -jar SCRIPT",
  "lua SCRIPT",
  "node SCRIPT",
  "perl -w -Mfeature SCRIPT",
  "php -f SCRIPT",
  "python3 -u SCRIPT",
  "ruby SCRIPT",
  "tclsh SCRIPT",
]

const by_text: List<Text> = [
  "awk SCRIPT",
  "gawk -e SCRIPT",
  "gawk --source=SCRIPT",
  "sh -c SCRIPT",
  "bash -ce SCRIPT",
  "bash --norc -c -x SCRIPT",
  "lua -e SCRIPT",
  "node -pe SCRIPT",
  "node --print SCRIPT",
  "node --eval SCRIPT",
  "perl -laneSCRIPT",
  "perl -E SCRIPT",
  "php -r SCRIPT",
  "php -R SCRIPT",
  "python3 -uc SCRIPT",
  "ruby -e SCRIPT",
]

// The step has findings of its own and of its children's, and all three closing remarks.
fn report_naming(command: Text) -> Text {
  work = reads(5000, 1, kernel_ms: 10)
  var profile = profile_of([
    [
      Seen {
        command,
        own: work,
        inherited: work,
        children_faults: 1,
        is_denied: true,
        ignores_sigchld: true,
      },
    ],
  ])

  profile.note_left_out(Set.of([ProcessId { pid: 2, start_time: 0 }]))
  report(profile, usual_prices)
}

test "a script's path is whole wherever its step is named, and a script's text is cut" (
  folders: u8,
) {
  usage = each(by_path + by_text)
  command = usage.replace("SCRIPT", "{"book/".repeat(folders)}count")
  is_whole = by_path.has(usage) or command.size <= 60
  name = if is_whole { command } else { "{command.first_bytes(57)}..." }
  expect report_naming(command).count(name) == 5
}
