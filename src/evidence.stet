// What the samples must have shown before a file may be named. This is only for claims. It's worded
// in what was read from Linux, and in none of the bookkeeping that it checks.
import ./commands { program_name }
import ./counts { Direction }
import ./kernel { Descriptor, FileId, Image }
import ./ledger { Charge }
import ./moves { supports }
import ./profile { Sample, StepName }
import ./sample { ProcessId, Reading }
import ./shifts { Shift }

// One of the samples had this process with this image, and with this program's command.
pub spec fn was_loaded(samples: [Sample], process: ProcessId, image: Image, program: Text) -> Bool {
  any sample in samples {
    any it in sample.processes {
      it.0.id == process
        and it.0.image == image
        and (if program_name(it.0.command) returns named { named == program })
    }
  }
}

// A process stays in its step if it only changes its title. It has no command while it's exiting,
// and is then taken to be what it was.
pub spec fn is_running(samples: [Sample], reading: Reading, step: StepName) -> Bool {
  opaque
  :program(program) = step else return false
  if program_name(reading.command) returns some(named) {
    named == program
      or (reading.image is some(image) and was_loaded(samples, reading.id, image, program))
  }
}

// One of the samples had this process in this step, with this descriptor under this number.
pub spec fn was_seen(
  samples: [Sample],
  process: ProcessId,
  step: StepName,
  number: Int,
  descriptor: Descriptor,
) -> Bool {
  any sample in samples {
    any it in sample.processes {
      it.0.id == process
        and is_running(samples, it.0, step)
        and it.0.open.regular.get(number) == descriptor
    }
  }
}

// The process has a descriptor that an earlier sample had on the same file at another offset.
pub spec fn has_shifted(earlier: [Sample], reading: Reading, step: StepName, shift: Shift) -> Bool {
  is_running(earlier, reading, step)
    and shift.then.file.id == shift.now.file.id
    and shift.then.offset != shift.now.offset
    and any number, now in reading.open.regular {
      now == shift.now and was_seen(earlier, reading.id, step, number, shift.then)
    }
}

// The process moved bytes in this direction, and they fit the shift.
pub spec fn fits(shift: Shift, direction: Direction, charge: Charge) -> Bool {
  bytes = charge.own.transfers(direction).bytes + charge.inherited.transfers(direction).bytes
  bytes > 0 and supports(shift, direction, bytes)
}

// One of the step's processes was seen to move this file's offset, in a way that fits its calls.
pub spec fn was_moved(samples: [Sample], step: StepName, direction: Direction, id: FileId) -> Bool {
  latest = samples.last() else return false
  earlier = samples[..samples.size - 1]
  was_moved(earlier, step, direction, id) or any it in latest.processes {
    any shift: Shift {
      shift.now.file.id == id
        and has_shifted(earlier, it.0, step, shift)
        and fits(shift, direction, it.1)
    }
  }
}
