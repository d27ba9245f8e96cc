// Tells the reading that goes on for many samples from bursts, whose files no sample may catch.
//
// A sample's level is the most that was read in each of some 8 samples in a row that include it. So
// a shorter burst raises no level, however large it is and whatever is read around it.
import ./counts { Count, Transfers }

const least_samples = 8

// A call is only counted when it returns, and even a slow one moves this much.
const slowest_bytes_per_ms = 512 << 10

data Leveled { bytes: Count, level: Count = 0 }

pub data Sustained {
  levels: Count = 0,  // their sum
  peak: Count = 0,    // the highest, which at least 8 samples have
  bytes: Count = 0,   // what was read, apart from bursts
}

// A steady pace wavers from sample to sample, so only what's far above its level is a burst.
fn Sustained.plus(self, sample: Leveled) -> Sustained {
  Sustained {
    levels: @levels + sample.level,
    peak: max(@peak, sample.level),
    bytes: @bytes + if sample.bytes / 2 <= sample.level { sample.bytes } else { sample.level },
  }
}

// Whether it would still come to more than this without its 7 busiest samples.
pub fn Sustained.stays_beyond(self, bytes: Count) -> Bool {
  @levels - (least_samples - 1) * @peak > bytes
}

// Only the latest samples' levels can still rise, so the earlier ones are kept as totals.
pub type Pace { earlier: Sustained = Sustained {}, latest: List<Leveled> = [] }

pub fn Pace.new() -> Pace { Pace {} }

// Adds a sample that has calls. `gap` is how long the samples just before it had none, which is a
// pause unless one of these calls may have taken that long.
pub fn Pace.add(edit self, gap: Duration, transfers: Transfers) {
  call_bytes = transfers.bytes / max(transfers.calls, 1)
  if gap > Duration.from_ms(call_bytes / slowest_bytes_per_ms) {
    self = Pace { earlier: @sustained() }
  }

  @latest.push(Leveled { bytes: transfers.bytes })
  if @latest.size < least_samples { return }
  level = @latest.map(sample => sample.bytes).min() else never
  for edit sample in @latest { sample.level = max(sample.level, level) }
  @earlier = @earlier.plus(@latest.remove(0))
}

pub fn Pace.sustained(self) -> Sustained {
  var total = @earlier
  for sample in @latest { total = total.plus(sample) }
  total
}
