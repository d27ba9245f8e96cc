// Joins one process's samples into stretches of tiny transfers and stretches of larger ones.
import ./census { Census }
import ./counts { Transfers }
import ./kernel { FileId, OpenFiles }
import ./offsets { Move, is_among }
import ./pace { Pace }
import ./shares { Shares }
import ./suspects { Suspects }

const tiny_bytes = 1024

pub fn is_tiny(transfers: Transfers) -> Bool {
  claim result == (transfers.bytes < 1024 * transfers.calls)

  transfers.bytes / tiny_bytes < transfers.calls
}

// Times since the job started.
pub data Span { from: Duration, to: Duration }

pub fn Span.joined(self, other: Span) -> Span {
  Span { from: min(@from, other.from), to: max(@to, other.to) }
}

pub data Stretch {
  span: Span,
  transfers: Transfers = Transfers {},
  shares: Shares = Shares.new(),
  suspects: Suspects = Suspects.new(),  // only in a tiny stretch
  census: Census = Census.new(),
  pace: Pace = Pace.new(),
}

// Whether a finding that's made from these could name the file.
pub spec fn can_name(stretches: [Stretch], id: FileId) -> Bool {
  any stretch in stretches { stretch.shares.has(id) or stretch.suspects.has(id) }
}

// A process's reads or its writes. It keeps only totals, and never a sample's own average.
pub type Track { pub readonly stretches: List<Stretch> = [] }

pub fn Track.new() -> Track { Track {} }

pub spec fn Track.holds(self, transfers: Transfers) -> Bool {
  @stretches.sum(it => it.transfers.calls) == transfers.calls
    and @stretches.sum(it => it.transfers.bytes) == transfers.bytes
}

spec fn tiny_calls(stretches: [Stretch]) -> Int {
  stretches.sum(it => if it.transfers.bytes < 1024 * it.transfers.calls {
    it.transfers.calls
  } else {
    0
  })
}

// Adds one sample. A pause doesn't end a stretch, but transfers of the other size do.
pub fn Track.add(
  edit self,
  span: Span,
  transfers: Transfers,
  moves: [Move] = [],
  open: OpenFiles = OpenFiles {},
) {
  claim @stretches.sum(it => it.transfers.calls)
    == (old @stretches).sum(it => it.transfers.calls) + transfers.calls
  claim @stretches.sum(it => it.transfers.bytes)
    == (old @stretches).sum(it => it.transfers.bytes) + transfers.bytes

  // Large transfers never add to the tiny stretches, nor tiny ones to the others.
  claim tiny_calls(@stretches)
    == tiny_calls(old @stretches) + if is_tiny(transfers) { transfers.calls } else { 0 }

  // Nothing but a move lets a file be named.
  claim every id: FileId {
    if can_name(@stretches, id) { can_name(old @stretches, id) or is_among(id, moves) }
  }

  if transfers == Transfers {} { return }
  if not (@stretches.last() is some(last) and is_tiny(last.transfers) == is_tiny(transfers)) {
    @stretches.push(Stretch { span })
  }

  edit stretch = @stretches[@stretches.size - 1]
  stretch.pace.add(span.from - stretch.span.to, transfers)
  stretch.span.to = span.to
  stretch.transfers = stretch.transfers.plus(transfers)
  stretch.shares.add(transfers, moves)
  if is_tiny(transfers) { stretch.suspects.add(transfers, moves, open) }
  stretch.census.add(open)
}
