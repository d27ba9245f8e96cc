// fewbytes [OPTIONS] PROGRAM [ARGUMENT...]
import cli
import exec
import io
import system
import ./job
import ./prices
import ./report { report }

// Runs a job, and reports the steps that waste effort on tiny reads and writes or on rereading.
data Options {
  interval: Interval = 10ms,  // the time between samples
  scratch: cli.File?,         // the folder to measure prices in, in place of $TMPDIR
  out: cli.File?,             // where to write the report, in place of standard error
  program: cli.Setting,
  arguments: cli.Rest,
}

type Interval = Duration where it > 0s, "has to be more than 0"

Options is cli.Cli {
  interval as "-i --interval",
  scratch as "--scratch FOLDER",
  out as "-o --out FILE",
  program as "PROGRAM",
  arguments as "ARGUMENT"
}

// All that's ever started is the program on the command line, with the arguments that follow it.
claim before exec.start(started, _) {
  any cli.read<Options>(_, _, _, _, _) returned options {
    started == exec.any_program(options.program.setting(), options.arguments.texts())
  }
}

// No other folder, PATH or name can make those words mean another program.
claim before exec.start(_, how) {
  how.folder is none
    and how.open_folder is none
    and how.argv0 is none
    and how.inherits
    and how.env.is_empty()
    and how.settings.is_empty()
}

claim before exec.start(_, _) { not exec.start called }
claim never uses Exec.spawn except [exec.start]

// These are the codes that `env` and `timeout` use, since the lower ones are the job's.
const own_failure: u8 = 125
const not_started: u8 = 126
const not_found: u8 = 127

fn complain(exit_code: u8, message: Str) -> u8 {
  io.report(exit_code, "fewbytes: {system.unquoted_line(message)}")
}

fn exit_code(ending: job.Ending) -> u8 {
  match ending {
    :exited(code) => u8(code)
    :killed(signal) => u8(128 + signal)
  }
}

fn main() -> u8 {
  options = cli.read<Options>("fewbytes") catch e { return cli.report(e) }

  // This comes first, so that neither it nor the job slows the other.
  measured = prices.measure(options.scratch?.path() else io.temp_folder()) catch e {
    return complain(own_failure, "can't measure the price of a call: {e}")
  }

  command = exec.any_program(options.program.setting(), options.arguments.texts())
  (ending, profile) = job.watch(command, options.interval) catch failure {
    return match failure {
      :not_found => complain(not_found, "{options.program.text()}: no such program")
      :not_started(reason) => complain(not_started, "{options.program.text()}: {reason}")
      :cannot_watch(reason) => complain(own_failure, "can't watch the job: {reason}")
    }
  }

  // Standard output is the job's.
  text = report(profile, measured)
  if options.out is some(file) {
    io.save_or_print(file.path(), add => add(text)) catch e {
      io.print_error(text.trim_end())
      return complain(own_failure, "can't save the report: {e}")
    }
  } else {
    io.print_error(text.trim_end())
  }

  exit_code(ending)
}
