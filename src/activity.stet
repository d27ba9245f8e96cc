// Decides whose a shift is, when several processes have seen it.
import ./counts { Count, Counts, Direction }
import ./shifts { Shift, is_in_reach }

// What one process was seen to do in a sample.
pub data Activity { pid: Int, program: Text, counts: Counts, shifts: List<Shift> }

// Processes that inherit a descriptor share its offset, and all see it move. So this leaves out the
// shifts that count for another process.
pub fn Activity.own_shifts(self, everyone: [Activity]) -> List<Shift> {
  claim every shift in result { @shifts.has(shift) }

  @shifts.filter(shift => not Direction.all.any(direction => {
    shift.can_carry(direction)
      and (@is_another_steps(shift, direction, everyone) or @is_a_peers(shift, direction, everyone))
  }))
}

// Other steps saw it too, and their transfers could account for it.
fn Activity.is_another_steps(
  self,
  shift: Shift,
  direction: Direction,
  everyone: [Activity],
) -> Bool {
  by_others = everyone.sum(other => {
    if other.program != @program and other.saw(shift) { other.bytes(direction) } else { 0 }
  })

  by_others > 0 and is_in_reach(shift.length(), by_others)
}

// Within a step, a shift counts once, for the busiest process that saw it. But shifts that jump
// back may be separate passes that only happen to be alike, and so may reads that keep up with the
// bytes.
fn Activity.is_a_peers(self, shift: Shift, direction: Direction, everyone: [Activity]) -> Bool {
  if shift.is_rewind() { return false }
  if direction == :reading and shift.length() > @bytes(direction) / 2 { return false }
  everyone.any(other => {
    is_busier = (other.bytes(direction), other.pid) > (@bytes(direction), @pid)
    is_busier and other.program == @program and other.saw(shift)
  })
}

fn Activity.bytes(self, direction: Direction) -> Count { @counts.transfers(direction).bytes }

fn Activity.saw(self, shift: Shift) -> Bool { @shifts.any(it => shift.is_like(it)) }
