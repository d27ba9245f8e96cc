// Finds the waste in each step, puts a price on it, and ranks the steps.
import ./counts { Count, Direction, Transfers }
import ./kernel { File, FileId }
import ./prices { Prices, buffer_bytes }
import ./profile { Step, StepName }
import ./rereading { Rereading, rereadings }
import ./stretches { Stretch, is_tiny }

// Any program makes some tiny calls as it starts, and no buffer of its own would spare it those.
const least_tiny_calls = 1000
const least_tiny_calls_per_run = 100

pub data Tiny {
  direction: Direction,
  transfers: Transfers,
  stretches: List<Stretch>,
  files: List<File>,
}

pub type Waste = tiny(Tiny) | rereading(Rereading)

pub data Finding { waste: Waste, saving_us: Count }

pub data Offender {
  name: StepName,
  runs: Size,
  kernel_ms: Count,
  findings: List<Finding>,
  is_capped: Bool,  // The prices alone would have promised more than the kernel time.
}

pub fn Offender.saving_us(self) -> Count { @findings.sum(finding => finding.saving_us) }

// Whether the finding names this file, for calls in this direction.
pub spec fn Waste.names(self, direction: Direction, id: FileId) -> Bool {
  match self {
    :tiny(tiny) => direction == tiny.direction and any file in tiny.files { file.id == id }
    :rereading(it) => direction == :reading and it.file is some(file) and file.id == id
  }
}

// It names only the step's own files, and has no more tiny calls or bytes than the step was
// charged.
spec fn is_within(waste: Waste, step: Step) -> Bool {
  has_own_files = every direction: Direction, id: FileId {
    if waste.names(direction, id) { step.can_name(direction, id) }
  }

  :tiny(tiny) = waste else return has_own_files
  has_own_files
    and tiny.transfers.calls <= step.runs.sum(run => run.counts.transfers(tiny.direction).calls)
    and tiny.transfers.bytes <= step.runs.sum(run => run.counts.transfers(tiny.direction).bytes)
}

// Returns the steps that waste something, with the largest saving first.
pub fn rank(steps: [Step], prices: Prices) -> List<Offender> {
  claim every offender in result {
    any step in steps {
      step.name == offender.name and offender.saving_us() <= 1000 * step.total().kernel_ms
    }
  }

  claim result.sum(offender => offender.findings.sum(finding => finding.saving_us))
    <= 1000 * steps.sum(step => step.total().kernel_ms)
  claim every i in 1..result.size { result[i - 1].saving_us() >= result[i].saving_us() }

  claim every offender in result {
    any step in steps {
      step.name == offender.name and every it in offender.findings { is_within(it.waste, step) }
    }
  }

  var offenders = List<Offender>()
  for step in steps {
    offender = assess(step, prices)
    if not offender.findings.is_empty() { offenders.push(offender) }
  }

  offenders.sorted_by(offender => -offender.saving_us())
}

fn assess(step: Step, prices: Prices) -> Offender {
  claim result.name == step.name and result.kernel_ms == step.total().kernel_ms
  claim result.findings.sum(finding => finding.saving_us) <= 1000 * result.kernel_ms
  claim every it in result.findings { is_within(it.waste, step) }

  kernel_ms = step.total().kernel_ms
  estimates =
    wastes(step, prices).map(waste => Finding { saving_us: estimate_us(waste, prices), waste })
  Offender {
    name: step.name,
    runs: step.runs.size,
    kernel_ms,
    is_capped: estimates.sum(finding => finding.saving_us) > kernel_ms * 1000,
    findings: scaled_to_fit(estimates, kernel_ms * 1000).sorted_by(finding => -finding.saving_us),
  }
}

fn wastes(step: Step, prices: Prices) -> List<Waste> {
  claim every waste in result { is_within(waste, step) }

  var found = List<Waste>()
  for direction in Direction.all {
    if tiny_calls(step, direction) is some(tiny) { found.push(:tiny(tiny)) }
  }

  for rereading in rereadings(step.clues(:reading), step.scripts, prices) {
    found.push(:rereading(rereading))
  }

  found
}

fn tiny_calls(step: Step, direction: Direction) -> Tiny? {
  claim if result is some(tiny) { is_within(:tiny(tiny), step) }

  stretches = step.stretches(direction).filter(stretch => is_tiny(stretch.transfers))
  var transfers = Transfers {}
  for at, stretch in stretches {
    invariant transfers.calls == stretches[..at].sum(it => it.transfers.calls)
    invariant transfers.bytes == stretches[..at].sum(it => it.transfers.bytes)

    transfers = transfers.plus(stretch.transfers)
  }

  if transfers.calls < max(least_tiny_calls, least_tiny_calls_per_run * step.runs.size) {
    return none
  }

  files = step.clues(direction).suspects.involved(direction, transfers)
  Tiny { direction, transfers, stretches, files }
}

fn estimate_us(waste: Waste, prices: Prices) -> Count {
  match waste {
    :tiny(tiny) => {
      call_ns = match tiny.direction {
        :reading => prices.read_ns
        :writing => prices.write_ns
      }

      tiny.stretches.sum(stretch => needless_calls(stretch.transfers)) * call_ns / 1000
    }
    :rereading(rereading) => prices.reading_us(rereading.repeated)
  }
}

// A buffer would still have to be filled or emptied now and then.
fn needless_calls(transfers: Transfers) -> Count {
  max(transfers.calls - transfers.bytes.ceil_div(buffer_bytes), 0)
}

// If the savings add up to more than the limit, shrinks them all in proportion.
fn scaled_to_fit(findings: [Finding], limit_us: Count) -> List<Finding> {
  claim result.sum(finding => finding.saving_us) <= limit_us
  claim every it in result {
    any finding in findings { identical(it.waste, finding.waste) }
  }

  total = findings.sum(finding => finding.saving_us)
  if total <= limit_us { return copy findings }
  var scaled = List<Finding>()
  for at, finding in findings {
    invariant scaled.sum(it => it.saving_us) * total
      <= findings[..at].sum(it => it.saving_us) * limit_us

    saving_us = finding.saving_us.mul_div(limit_us, total, :floor) else never
    scaled.push(Finding { ..finding, saving_us })
  }

  scaled
}
