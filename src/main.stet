// fewbytes [OPTIONS] PROGRAM [ARGUMENT...]
// fewbytes [OPTIONS] --pid PID [--pid PID...] [--for TIME]
import cli
import exec
import file_changes
import io
import sockets
import system
import ./job
import ./prices
import ./procfs { Procfs }
import ./profile { Profile }
import ./report { report }
import ./running
import ./sample { Scope }
import ./visit { Visit }

// Runs a job, or watches one that's running, and reports the steps that waste effort on tiny reads
// and writes or on rereading.
data JobCommand { options: Options, program: cli.Setting, arguments: cli.Rest }

JobCommand is cli.Cli { program as "PROGRAM", arguments as "ARGUMENT" }

// With --pid, these are the whole command line.
data Options {
  interval: Interval = 10ms,  // the time between samples
  scratch: cli.File?,  // the folder to measure prices in, in place of $TMPDIR
  out: cli.File?,  // where to write the report, in place of standard error
  pids: List<Pid>,  // a running process to watch, with its descendants, in place of a PROGRAM
  limit: Interval?,  // how long to watch those processes for, at most
  // don't look at open files. Use it if the job closes a lock or a port and needs it again at once
  counts_only: Bool,
}

type Interval = Duration where it > 0s, "has to be more than 0"

// This is text, since a number that's too large for an Int is only one that no process has.
type Pid = Text where is_above_zero(it), "has to be a whole number above 0"

fn is_above_zero(number: Str) -> Bool {
  digits = number.trim_prefix("+").bytes
  digits.all(c => c.is_digit()) and digits.any(c => c != '0')
}

Options is cli.Cli {
  interval as "-i --interval",
  scratch as "--scratch FOLDER",
  out as "-o --out FILE",
  pids as "-p --pid PID",
  limit as "--for TIME"
}

fn Options.scope(self) -> Scope {
  if @counts_only { :counts_only } else { :counts_and_files }
}

// All that's ever started is the program on the command line, with the arguments that follow it.
claim before exec.start(started, _) {
  any cli.read<JobCommand>(_, _, _, _, _) returned it {
    started == exec.any_program(it.program.setting(), it.arguments.texts())
  }
}

// No other folder, PATH or name can make those words mean another program.
claim before exec.start(_, how) {
  how.folder is none
    and how.open_folder is none
    and how.argv0 is none
    and how.inherits
    and how.env.is_empty()
    and how.settings.is_empty()
}

claim before exec.start(_, _) { not exec.start called }
claim never uses Exec.spawn except [exec.start]

// A job that was already running is left alone: with --pid, nothing is started or signaled.
claim before exec.start(_, _) {
  any cli.read<JobCommand>(_, _, _, _, _) returned it { it.options.pids.is_empty() }
}

// A watch is of every number that was given, and has no limit on its time but --for.
claim before running.watch(named, _, _, limit, _) {
  any cli.read<Options>(_, _, _, _, _) returned options {
    limit == (options.limit else forever) and every number in options.pids {
      any id in named { number.to_int() == id.pid }
    }
  }
}

// With --counts-only, no process is asked what it has open.
claim before Procfs.open_files(_, _, _) {
  (any cli.read<JobCommand>(_, _, _, _, _) returned it { not it.options.counts_only })
    or any cli.read<Options>(_, _, _, _, _) returned it { not it.counts_only }
}

claim never uses procfs.read_descriptor except [Procfs.open_files]

// All that's ever written is the report, to --out, and scratch files that have no name.
claim never uses files except [files.read, io.save_or_print, prices.measure, exec.start]

claim before io.save_or_print(out, _) {
  (any cli.read<JobCommand>(_, _, _, _, _) returned it { identical(out, it.options.out?.path()) })
    or any cli.read<Options>(_, _, _, _, _) returned it { identical(out, it.out?.path()) }
}

// Each scratch file is in --scratch. The temporary folder will only do if there's no such option.
claim before file_changes.create_unnamed(folder) {
  (any cli.read<JobCommand>(_, _, _, _, _) returned it {
    is_for_scratch(folder, it.options.scratch)
  }) or any cli.read<Options>(_, _, _, _, _) returned it { is_for_scratch(folder, it.scratch) }
}

spec fn is_for_scratch(folder: Path, scratch: cli.File?) -> Bool {
  if scratch is some(chosen) {
    identical(folder, chosen.path())
  } else {
    any io.temp_folder returned usual { identical(folder, usual) }
  }
}

// Starting the job opens no file for it.
claim before exec.start(_, how) {
  how.input is :inherit and how.output is :inherit and how.error is :inherit
}

// These are the codes that `env` and `timeout` use, since the lower ones are the job's.
const own_failure: u8 = 125
const not_started: u8 = 126
const not_found: u8 = 127

fn complain(exit_code: u8, message: Str) -> u8 {
  io.report(exit_code, "fewbytes: {system.unquoted_line(message)}")
}

fn exit_code(ending: job.Ending) -> u8 {
  match ending {
    :exited(code) => u8(code)
    :killed(signal) => u8(128 + signal)
  }
}

fn main() -> u8 {
  match read_request() catch e { return cli.report(e) } {
    :start(command) => watch_new_job(command)
    :visit(options) => watch_running_job(options)
  }
}

type Request = start(JobCommand) | visit(Options)

// An operand that has a Rest after it can't be optional. So a command line that has no PROGRAM is
// read again, as options alone.
fn read_request() -> Request {
  command = cli.read<JobCommand>("fewbytes") catch e {
    if e.reason is not :too_few { fail e }
    options = cli.read<Options>("fewbytes")
    check_limit(options)
    if options.pids.is_empty() { fail e }
    return :visit(options)
  }

  check_limit(command.options)
  if not command.options.pids.is_empty() {
    fail cli.invalid("fewbytes", "--pid can't be given with a PROGRAM")
  }

  :start(command)
}

fn check_limit(options: Options) {
  if options.limit is not none and options.pids.is_empty() {
    fail cli.invalid("fewbytes", "--for needs --pid")
  }
}

fn watch_new_job(command: JobCommand) -> u8 {
  options = command.options
  report_on(options, () => {
    program = exec.any_program(command.program.setting(), command.arguments.texts())
    (ending, profile) = job.watch(program, options.interval, options.scope())
    Watched { profile, visit: none, exit_code: exit_code(ending) }
  }) catch failure {
    match failure {
      :not_found => complain(not_found, "{command.program.text()}: no such program")
      :not_started(reason) => complain(not_started, "{command.program.text()}: {reason}")
      :cannot_watch(reason) => cannot_watch(reason)
    }
  }
}

fn watch_running_job(options: Options) -> u8 {
  claim never uses programs
  claim never uses Exec
  claim never uses ProcessControl

  // The signal that ends the watch often comes twice, so they stay caught for the report.
  sockets.receive_signals(running.caught, signals => {
    named = running.find_all(options.pids)
    report_on(options, () => {
      limit = options.limit else forever
      (visit, profile) = running.watch(named, signals, options.interval, limit, options.scope())
      Watched { profile, visit, exit_code: 0 }
    })
  }) catch failure {
    match failure {
      :no_such_process(pid) => complain(not_found, "{pid}: no such process")
      :cannot_watch(reason) => cannot_watch(reason)
    }
  }
}

fn cannot_watch(reason: Str) -> u8 { complain(own_failure, "can't watch the job: {reason}") }

// What either kind of watch found, and the code to exit with once that's been reported.
data Watched { profile: Profile, visit: Visit?, exit_code: u8 }

// The prices are measured before the watch, so that neither slows the other.
fn report_on<E>(options: Options, watch: fn() -> Watched fails E) -> u8 {
  measured = prices.measure(options.scratch?.path() else io.temp_folder()) catch e {
    return complain(own_failure, "can't measure the price of a call: {e}")
  }

  watched = watch()
  text = report(watched.profile, measured, watched.visit, options.scope())
  if deliver(options.out?.path(), text) { watched.exit_code } else { own_failure }
}

// Returns false if the report couldn't go where it was asked for. Standard output is the job's.
fn deliver(out: Path?, text: Str) -> Bool {
  if out is some(path) {
    io.save_or_print(path, add => add(text)) catch e {
      io.print_error(text.trim_end())
      _ = complain(own_failure, "can't save the report: {e}")
      return false
    }
  } else {
    io.print_error(text.trim_end())
  }

  true
}
