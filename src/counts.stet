// The five things that the kernel counts for a process, and arithmetic on all of them at once.

pub type Count = Int where 0 <= it

pub data Counts {
  read_calls: Count = 0,
  read_bytes: Count = 0,
  write_calls: Count = 0,
  write_bytes: Count = 0,
  kernel_ms: Count = 0,
}

// Lets a claim speak of every field of a Counts.
pub type Measure = read_calls | read_bytes | write_calls | write_bytes | kernel_ms

pub fn Counts.of(self, measure: Measure) -> Count {
  match measure {
    :read_calls => @read_calls
    :read_bytes => @read_bytes
    :write_calls => @write_calls
    :write_bytes => @write_bytes
    :kernel_ms => @kernel_ms
  }
}

inline fn combine(a: Counts, b: Counts, f: fn(Count, Count) -> Count) -> Counts {
  Counts {
    read_calls: f(a.read_calls, b.read_calls),
    read_bytes: f(a.read_bytes, b.read_bytes),
    write_calls: f(a.write_calls, b.write_calls),
    write_bytes: f(a.write_bytes, b.write_bytes),
    kernel_ms: f(a.kernel_ms, b.kernel_ms),
  }
}

pub fn Counts.plus(self, other: Counts) -> Counts {
  claim every m: Measure { result.of(m) == @of(m) + other.of(m) }

  combine(self, other, (a, b) => a + b)
}

// Returns how far each count is above the other's, which is 0 where it isn't above it.
pub fn Counts.beyond(self, other: Counts) -> Counts {
  claim every m: Measure { result.of(m) == max(@of(m) - other.of(m), 0) }

  combine(self, other, (a, b) => max(a - b, 0))
}

pub fn Counts.at_least(self, other: Counts) -> Counts {
  claim every m: Measure { result.of(m) == max(@of(m), other.of(m)) }

  combine(self, other, (a, b) => max(a, b))
}

pub fn Counts.at_most(self, other: Counts) -> Counts {
  claim every m: Measure { result.of(m) == min(@of(m), other.of(m)) }

  combine(self, other, (a, b) => min(a, b))
}

pub table Direction | noun: Str | preposition: Str {
  reading           | "read"    | "from"
  writing           | "write"   | "to"
}

// The calls in one direction, and the bytes that they moved.
pub data Transfers { calls: Count = 0, bytes: Count = 0 }

pub fn Counts.transfers(self, direction: Direction) -> Transfers {
  match direction {
    :reading => Transfers { calls: @read_calls, bytes: @read_bytes }
    :writing => Transfers { calls: @write_calls, bytes: @write_bytes }
  }
}

pub fn Transfers.plus(self, other: Transfers) -> Transfers {
  Transfers { calls: @calls + other.calls, bytes: @bytes + other.bytes }
}

// Returns this fraction of the calls and of the bytes.
pub fn Transfers.part(self, numerator: Count, denominator: Count) -> Transfers {
  require numerator <= denominator, denominator > 0

  Transfers {
    calls: @calls.mul_div(numerator, denominator, :floor) else never,
    bytes: @bytes.mul_div(numerator, denominator, :floor) else never,
  }
}

// Returns the bytes for each call, in tenths of a byte and rounded to the nearest.
pub fn Transfers.average_tenths(self) -> Count {
  require @calls > 0
  claim 2 * (result * @calls - 10 * @bytes).abs() <= @calls

  Int((20 * i128(@bytes) + @calls) / (2 * i128(@calls)))
}
