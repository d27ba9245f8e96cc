// fewbytes [OPTIONS] PROGRAM [ARGUMENT...]
// fewbytes [OPTIONS] --pid PID [--pid PID...] [--for TIME]
import cli
import exec
import file_changes
import io
import sockets
import system
import ./job
import ./prices { Prices }
import ./procfs { Procfs }
import ./report { report }
import ./running
import ./sample { Scope }

// Runs a job, or watches one that's running, and reports the steps that waste effort on tiny reads
// and writes or on rereading.
data Options {
  interval: Interval = usual_interval,  // the time between samples
  scratch: cli.File?,  // the folder to measure prices in, in place of $TMPDIR
  out: cli.File?,  // where to write the report, in place of standard error
  pids: List<Pid>,  // a running process to watch, with its descendants, in place of a PROGRAM
  limit: Interval?,  // how long to watch those processes for, at most
  // don't look at open files. Use it if the job closes a lock or a port and needs it again at once
  counts_only: Bool,
  program: cli.Setting,
  arguments: cli.Rest,
}

const usual_interval = 10ms

type Interval = Duration where it > 0s, "has to be more than 0"

// This is text, since a number that's too large for an Int is only one that no process has.
type Pid = Text where is_above_zero(it), "has to be a whole number above 0"

fn is_above_zero(number: Str) -> Bool {
  digits = number.trim_prefix("+").bytes
  digits.all(c => c.is_digit()) and digits.any(c => c != '0')
}

Options is cli.Cli {
  interval as "-i --interval",
  scratch as "--scratch FOLDER",
  out as "-o --out FILE",
  pids as "-p --pid PID",
  limit as "--for TIME",
  program as "PROGRAM",
  arguments as "ARGUMENT"
}

// The same, with no PROGRAM. An operand that has a Rest after it can't be optional, so a command
// line that lacks one is read again as this.
data PidOptions {
  interval: Interval = usual_interval,
  scratch: cli.File?,
  out: cli.File?,
  pids: List<Pid>,
  limit: Interval?,
  counts_only: Bool,
}

PidOptions is cli.Cli {
  interval as "-i --interval",
  scratch as "--scratch FOLDER",
  out as "-o --out FILE",
  pids as "-p --pid PID",
  limit as "--for TIME"
}

// All that's ever started is the program on the command line, with the arguments that follow it.
claim before exec.start(started, _) {
  any cli.read<Options>(_, _, _, _, _) returned options {
    started == exec.any_program(options.program.setting(), options.arguments.texts())
  }
}

// No other folder, PATH or name can make those words mean another program.
claim before exec.start(_, how) {
  how.folder is none
    and how.open_folder is none
    and how.argv0 is none
    and how.inherits
    and how.env.is_empty()
    and how.settings.is_empty()
}

claim before exec.start(_, _) { not exec.start called }
claim never uses Exec.spawn except [exec.start]

// A job that was already running is left alone: with --pid, nothing is started or signaled.
claim before exec.start(_, _) {
  any cli.read<Options>(_, _, _, _, _) returned options { options.pids.is_empty() }
}

// A watch is of every number that was given, and has no limit on its time but --for.
claim before running.watch(named, _, _, limit, _) {
  any cli.read<PidOptions>(_, _, _, _, _) returned options {
    limit == (options.limit else forever) and every number in options.pids {
      any id in named { number.to_int() == id.pid }
    }
  }
}

// With --counts-only, no process is asked what it has open.
claim before Procfs.open_files(_, _, _) {
  (any cli.read<Options>(_, _, _, _, _) returned options { not options.counts_only })
    or any cli.read<PidOptions>(_, _, _, _, _) returned it { not it.counts_only }
}

claim never uses procfs.read_descriptor except [Procfs.open_files]

// All that's ever written is the report, to --out, and scratch files that have no name.
claim never uses files except [files.read, io.save_or_print, prices.measure, exec.start]

claim before io.save_or_print(out, _) {
  (any cli.read<Options>(_, _, _, _, _) returned options { identical(out, options.out?.path()) })
    or any cli.read<PidOptions>(_, _, _, _, _) returned it { identical(out, it.out?.path()) }
}

// Each scratch file is in --scratch. The temporary folder will only do if there's no such option.
claim before file_changes.create_unnamed(folder) {
  (any cli.read<Options>(_, _, _, _, _) returned it { is_for_scratch(folder, it.scratch) })
    or any cli.read<PidOptions>(_, _, _, _, _) returned it { is_for_scratch(folder, it.scratch) }
}

spec fn is_for_scratch(folder: Path, scratch: cli.File?) -> Bool {
  if scratch is some(chosen) {
    identical(folder, chosen.path())
  } else {
    any io.temp_folder returned usual { identical(folder, usual) }
  }
}

// Starting the job opens no file for it.
claim before exec.start(_, how) {
  how.input is :inherit and how.output is :inherit and how.error is :inherit
}

// These are the codes that `env` and `timeout` use, since the lower ones are the job's.
const own_failure: u8 = 125
const not_started: u8 = 126
const not_found: u8 = 127

fn complain(exit_code: u8, message: Str) -> u8 {
  io.report(exit_code, "fewbytes: {system.unquoted_line(message)}")
}

fn exit_code(ending: job.Ending) -> u8 {
  match ending {
    :exited(code) => u8(code)
    :killed(signal) => u8(128 + signal)
  }
}

fn main() -> u8 {
  options = cli.read<Options>("fewbytes") catch e {
    return if e.reason is :too_few { without_program(e) } else { cli.report(e) }
  }

  if not options.pids.is_empty() { return refuse("--pid can't be given with a PROGRAM") }
  if options.limit is not none { return refuse("--for needs --pid") }
  measured = measure(options.scratch?.path()) else return own_failure
  command = exec.any_program(options.program.setting(), options.arguments.texts())
  scope = scope_of(options.counts_only)
  (ending, profile) = job.watch(command, options.interval, scope) catch failure {
    return match failure {
      :not_found => complain(not_found, "{options.program.text()}: no such program")
      :not_started(reason) => complain(not_started, "{options.program.text()}: {reason}")
      :cannot_watch(reason) => complain(own_failure, "can't watch the job: {reason}")
    }
  }

  text = report(profile, measured, scope: scope)
  if deliver(options.out?.path(), text) { exit_code(ending) } else { own_failure }
}

fn scope_of(counts_only: Bool) -> Scope {
  if counts_only { :counts_only } else { :counts_and_files }
}

fn refuse(message: LogLine) -> u8 { cli.report(cli.invalid("fewbytes", message)) }

// `no_program` is the error to give if there's no --pid either.
fn without_program(no_program: cli.Error) -> u8 {
  claim never uses programs
  claim never uses Exec
  claim never uses ProcessControl

  options = cli.read<PidOptions>("fewbytes") catch e { return cli.report(e) }
  if options.pids.is_empty() {
    return if options.limit is none { cli.report(no_program) } else { refuse("--for needs --pid") }
  }

  // The signal that ends the watch often comes twice, so they stay caught for the report.
  sockets.receive_signals(running.caught, signals => {
    named = running.find_all(options.pids)
    measured = measure(options.scratch?.path()) else return own_failure
    (limit, scope) = (options.limit else forever, scope_of(options.counts_only))
    (visit, profile) = running.watch(named, signals, options.interval, limit, scope)
    text = report(profile, measured, visit, scope)
    if deliver(options.out?.path(), text) { 0 } else { own_failure }
  }) catch failure {
    match failure {
      :no_such_process(pid) => complain(not_found, "{pid}: no such process")
      :cannot_watch(reason) => complain(own_failure, "can't watch the job: {reason}")
    }
  }
}

// This comes before the watch, so that neither slows the other. If it fails, it says why.
fn measure(scratch: Path?) -> Prices? {
  prices.measure(scratch else io.temp_folder()) catch e {
    _ = complain(own_failure, "can't measure the price of a call: {e}")
    return none
  }
}

// Returns false if the report couldn't go where it was asked for. Standard output is the job's.
fn deliver(out: Path?, text: Str) -> Bool {
  if out is some(path) {
    io.save_or_print(path, add => add(text)) catch e {
      io.print_error(text.trim_end())
      _ = complain(own_failure, "can't save the report: {e}")
      return false
    }
  } else {
    io.print_error(text.trim_end())
  }

  true
}
