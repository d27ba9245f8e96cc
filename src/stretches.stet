// Joins one process's samples into stretches of tiny transfers and stretches of larger ones.
import ./census { Census }
import ./counts { Transfers }
import ./kernel { OpenFiles }
import ./offsets { Move }
import ./shares { Shares }

const tiny_bytes = 1024

pub fn is_tiny(transfers: Transfers) -> Bool { transfers.bytes / tiny_bytes < transfers.calls }

// Times since the job started.
pub data Span { from: Duration, to: Duration }

pub fn Span.joined(self, other: Span) -> Span {
  Span { from: min(@from, other.from), to: max(@to, other.to) }
}

pub data Stretch {
  span: Span,
  transfers: Transfers = Transfers {},
  shares: Shares = Shares.new(),
  census: Census = Census.new(),
}

// A process's reads or its writes. It keeps only totals, and never a sample's own average.
pub type Track { pub readonly stretches: List<Stretch> = [] }

pub fn Track.new() -> Track { Track {} }

// Adds one sample. A pause doesn't end a stretch, but transfers of the other size do.
pub fn Track.add(
  edit self,
  span: Span,
  transfers: Transfers,
  moves: [Move] = [],
  open: OpenFiles = OpenFiles {},
) {
  if transfers == Transfers {} { return }
  if not (@stretches.last() is some(last) and is_tiny(last.transfers) == is_tiny(transfers)) {
    @stretches.push(Stretch { span })
  }

  edit stretch = @stretches[@stretches.size - 1]
  stretch.span.to = span.to
  stretch.transfers = stretch.transfers.plus(transfers)
  stretch.shares.add(transfers, moves)
  stretch.census.add(open)
}
