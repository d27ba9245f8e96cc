// Finds the data that a step read more than once.
import ./counts { Count, Transfers }
import ./kernel { File, FileId }
import ./prices { Prices }
import ./shares { Share, Shares }
import ./stretches { Span, Stretch, can_name, is_tiny }

const least_repeated_bytes = 1 << 20

pub data Rereading {
  file: File?,  // This is none if no offset shows which file it was.
  span: Span,
  repeated: Transfers,            // This leaves out tiny calls, which are a finding of their own.
  may_be_one_pass: Bool = false,  // One pass out of order, beside other reads, would look the same.
}

// Takes all of one step's stretches of reads.
pub fn rereadings(stretches: [Stretch], prices: Prices) -> List<Rereading> {
  claim every rereading in result {
    if rereading.file is some(file) { can_name(stretches, file.id) }
  }

  var shares = Shares.new()
  for stretch in stretches {
    invariant every id: FileId {
      if shares.has(id) { can_name(stretches, id) }
    }

    shares.merge(stretch.shares)
  }

  var found = shares.all().filter_map(share => rereading_of(share, stretches))
  named = found.filter_map(rereading => shares.of(try rereading.file?.id))

  var unnamed: Rereading? = none
  for stretch in stretches {
    // Where offsets account for most of a stretch, the rest is only what they happened to miss.
    claimed = named.sum(share => part_in(stretch, share).bytes)
    if claimed > stretch.transfers.bytes / 2 { continue }
    repeated = beyond_supply(stretch, claimed, prices) else continue
    so_far = unnamed else Rereading { file: none, span: stretch.span, repeated: Transfers {} }
    unnamed = Rereading {
      file: none,
      span: so_far.span.joined(stretch.span),
      repeated: so_far.repeated.plus(repeated),
    }
  }

  if unnamed is some(rereading) { found.push(rereading) }
  found
}

// Data only goes so far, so whatever was read beyond its size was read before. This returns none
// unless that's enough to matter.
fn excess(bytes: Count, size: Count) -> Count? {
  if bytes - size >= max(least_repeated_bytes, size / 2) { bytes - size } else { none }
}

fn rereading_of(share: Share, stretches: [Stretch]) -> Rereading? {
  // A file is never said to be reread unless its offset began two passes and more was read from it
  // than it holds.
  claim if result is some(rereading) {
    rereading.file == share.file
      and share.passes() >= 2
      and not share.has_changed
      and 0
        < rereading.repeated.bytes
        <= share.shown.bytes + share.nearby.bytes - share.file.version.size
  }

  // It's only certain if none of its bytes are guessed, and creeping alone went beyond the size.
  claim if result is some(rereading) and not rereading.may_be_one_pass {
    rereading.repeated.bytes == share.shown.bytes - share.file.version.size
      and share.crept >= share.file.version.size * 3 / 2
  }

  // A file that changes holds new data, and so does one in /proc, whose size is given as 0.
  size = share.file.version.size
  if share.passes() < 2 or share.has_changed or size == 0 { return none }
  bytes = try excess(share.likely().bytes, size)

  var span: Span? = none, large = Transfers {}
  for stretch in stretches {
    if stretch.shares.of(share.file.id) is none { continue }
    span = (span else stretch.span).joined(stretch.span)
    if not is_tiny(stretch.transfers) { large = large.plus(part_in(stretch, share)) }
  }

  Rereading {
    file: share.file,
    span: span else panic("the share came from these stretches"),
    repeated: Transfers { calls: large.part(bytes, share.likely().bytes).calls, bytes },
    may_be_one_pass: not share.is_followed(),
  }
}

// Returns the part of a file's likely transfers that fell in this stretch.
fn part_in(stretch: Stretch, share: Share) -> Transfers {
  part = stretch.shares.of(share.file.id) else return Transfers {}
  if share.is_racing() { part.shown.plus(part.nearby) } else { part.shown }
}

// Returns what a stretch read beyond all the data that it had to read from, leaving out its bursts
// and the bytes that another finding has `claimed`.
fn beyond_supply(stretch: Stretch, claimed: Count, prices: Prices) -> Transfers? {
  length_us = (stretch.span.to - stretch.span.from).micros()
  if length_us <= 0 { return none }
  busy_us = min(prices.reading_us(stretch.transfers), length_us)
  chances = stretch.census.samples.mul_div(busy_us, length_us, :floor) else never
  supply = try stretch.census.supply(chances)
  sustained = stretch.pace.sustained()
  if not sustained.stays_beyond(supply.saturating_add(claimed)) { return none }
  bytes = try excess(sustained.bytes - claimed, supply)
  calls = stretch.transfers.part(bytes, stretch.transfers.bytes).calls
  Transfers { calls: if is_tiny(stretch.transfers) { 0 } else { calls }, bytes }
}
