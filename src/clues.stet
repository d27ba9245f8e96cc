// Keeps what the samples have shown about files.
//
// A job can have millions of stretches. So only one that's under way has its own notes on each
// file, and those are added to the rest as it ends.
import ./census { Census }
import ./counts { Direction, Transfers }
import ./kernel { FileId, OpenFiles }
import ./moves { Move, is_among }
import ./pace { Pace }
import ./shares { Shares }
import ./stretches { Span, Stretch, is_tiny }
import ./surplus { Surplus }
import ./suspects { Suspects }

// A file may take a few stretches to show that it's reread, so the latest are kept in full.
const detailed_surpluses = 16

pub type Notes {
  suspects: Suspects = Suspects.new(),  // only in a tiny stretch
  shares: Shares = Shares.new(),        // This and the rest are only for reads.
  census: Census = Census.new(),
  pace: Pace = Pace.new(),
}

pub spec fn Notes.can_name(self, id: FileId) -> Bool { @shares.has(id) or @suspects.has(id) }

pub fn Notes.new() -> Notes { Notes {} }

// Adds one sample. `gap` is how long the samples just before it had no calls.
pub fn Notes.add(
  edit self,
  direction: Direction,
  span: Span,
  gap: Duration,
  transfers: Transfers,
  moves: [Move],
  open: OpenFiles,
  may_have_childrens_reads: Bool,
) {
  claim every id: FileId {
    if @can_name(id) { (old self).can_name(id) or is_among(id, moves) }
  }

  if is_tiny(transfers) { @suspects.add(transfers, moves, open) }
  if direction == :writing { return }
  @shares.add(span, transfers, moves)
  @census.add(open, may_have_childrens_reads)
  @pace.add(gap, transfers)
}

// What any number of stretches have shown, all of reads or all of writes.
pub data Clues {
  suspects: Suspects = Suspects.new(),
  shares: Shares = Shares.new(),
  surpluses: List<Surplus> = [],
}

// Whether a finding that's made from these could name the file.
pub spec fn Clues.can_name(self, id: FileId) -> Bool { @shares.has(id) or @suspects.has(id) }

// Adds a stretch that has ended.
pub fn Clues.add(edit self, stretch: Stretch, take notes: Notes) {
  claim every id: FileId {
    if @can_name(id) { (old self).can_name(id) or (old notes).can_name(id) }
  }

  notes.shares.end(stretch)
  @shares.merge(notes.shares)
  @suspects.merge(notes.suspects)
  @surpluses.push(surplus.of(stretch, notes.census, notes.pace, notes.shares) else return)
  if @surpluses.size > detailed_surpluses {
    @surpluses[@surpluses.size - 1 - detailed_surpluses].condense(@shares)
  }
}

pub fn Clues.merge(edit self, later: Clues) {
  claim every id: FileId {
    if @can_name(id) { (old self).can_name(id) or later.can_name(id) }
  }

  @shares.merge(later.shares)
  @suspects.merge(later.suspects)
  @surpluses.extend(later.surpluses)
}
