// Finds the data that a step read more than once.
import ./counts { Count, Transfers }
import ./kernel { File }
import ./shares { Share, Shares }
import ./stretches { Span, Stretch, is_tiny }

const least_repeated_bytes = 1 << 20

pub data Rereading {
  file: File,
  span: Span,
  size: Count,
  repeated_bytes: Count,
  repeated_calls: Count,  // This leaves out tiny calls, which are a finding of their own.
}

// Takes all of one step's stretches of reads.
pub fn rereadings(stretches: [Stretch]) -> List<Rereading> {
  var shares = Shares.new()
  for stretch in stretches { shares.merge(stretch.shares) }
  shares.all().filter_map(share => rereading_of(share, stretches))
}

// A file only holds so much, so whatever was read from it beyond its size was read before. But that
// isn't so of one that changes, or of one in /proc, whose size is given as 0.
fn repeated_bytes(share: Share) -> Count? {
  size = share.file.version.size
  if share.passes < 2 or share.has_changed or size == 0 { return none }
  repeated = share.likely().bytes - size
  if repeated >= max(least_repeated_bytes, size / 2) { repeated } else { none }
}

fn rereading_of(share: Share, stretches: [Stretch]) -> Rereading? {
  repeated = try repeated_bytes(share)
  var span: Span? = none, large = Transfers {}
  for stretch in stretches {
    part = stretch.shares.of(share.file.id) else continue
    span = if span is some(so_far) { so_far.joined(stretch.span) } else { stretch.span }
    if is_tiny(stretch.transfers) { continue }
    large = large.plus(part.shown)
    if share.is_racing() { large = large.plus(part.nearby) }
  }

  Rereading {
    file: share.file,
    span: span else panic("the share came from these stretches"),
    size: share.file.version.size,
    repeated_bytes: repeated,
    repeated_calls: large.part(repeated, share.likely().bytes).calls,
  }
}
