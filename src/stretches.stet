// Joins one process's samples into stretches of tiny transfers and stretches of larger ones.
import ./clues { Clues, Notes }
import ./counts { Direction, Transfers }
import ./kernel { FileId, OpenFiles }
import ./moves { Move, is_among }

const tiny_bytes = 1024

pub fn is_tiny(transfers: Transfers) -> Bool {
  claim result == (transfers.bytes < 1024 * transfers.calls)

  transfers.bytes / tiny_bytes < transfers.calls
}

// Times since the watch began.
pub data Span { from: Duration, to: Duration }

pub fn Span.joined(self, other: Span) -> Span {
  Span { from: min(@from, other.from), to: max(@to, other.to) }
}

// One is kept for every change between tiny and large transfers, so it holds nothing about files.
pub data Stretch { span: Span, transfers: Transfers = Transfers {} }

// A process's reads or its writes. It keeps only totals, and never a sample's own average.
pub type Track {
  direction: Direction,
  pub readonly stretches: List<Stretch> = [],
  notes: Box<Notes>? = none,  // on the last stretch, until it ends
  ended: Clues = Clues {},
}

pub fn Track.new(direction: Direction) -> Track { Track { direction } }

// Whether a finding that's made from it could name the file.
pub spec fn Track.can_name(self, id: FileId) -> Bool {
  @ended.can_name(id) or (@notes is some(notes) and notes.value.can_name(id))
}

pub spec fn Track.holds(self, transfers: Transfers) -> Bool {
  @stretches.sum(it => it.transfers.calls) == transfers.calls
    and @stretches.sum(it => it.transfers.bytes) == transfers.bytes
}

spec fn tiny_calls(stretches: [Stretch]) -> Int {
  stretches.sum(it => if it.transfers.bytes < 1024 * it.transfers.calls {
    it.transfers.calls
  } else {
    0
  })
}

// Adds one sample. A pause doesn't end a stretch, but transfers of the other size do.
pub fn Track.add(
  edit self,
  span: Span,
  transfers: Transfers,
  moves: [Move] = [],
  open: OpenFiles = OpenFiles {},
  may_have_childrens_reads: Bool = false,
) {
  claim @stretches.sum(it => it.transfers.calls)
    == (old @stretches).sum(it => it.transfers.calls) + transfers.calls
  claim @stretches.sum(it => it.transfers.bytes)
    == (old @stretches).sum(it => it.transfers.bytes) + transfers.bytes

  // Large transfers never add to the tiny stretches, nor tiny ones to the others.
  claim tiny_calls(@stretches)
    == tiny_calls(old @stretches) + if is_tiny(transfers) { transfers.calls } else { 0 }

  // Nothing but a move lets a file be named.
  claim every id: FileId {
    if @can_name(id) { (old self).can_name(id) or is_among(id, moves) }
  }

  if transfers == Transfers {} { return }
  if @stretches.last() is some(last) and is_tiny(last.transfers) != is_tiny(transfers) { @end() }
  if @notes is none {
    @stretches.push(Stretch { span })
    @notes = Box.of(Notes.new())
  }

  edit stretch = @stretches[@stretches.size - 1]
  edit notes = @notes else never
  gap = span.from - stretch.span.to
  notes.value.add(@direction, span, gap, transfers, moves, open, may_have_childrens_reads)
  stretch.span.to = span.to
  stretch.transfers = stretch.transfers.plus(transfers)
}

// Ends the stretch that's under way, if there is one.
pub fn Track.end(edit self) {
  claim identical(@stretches, old @stretches) and @notes is none
  claim every id: FileId {
    if @can_name(id) { (old self).can_name(id) }
  }

  notes = @notes.take() else return
  @ended.add(@stretches.last() else panic("the notes are on a stretch"), notes.value)
}

pub fn Track.clues(self) -> Clues {
  claim every id: FileId {
    if result.can_name(id) { @can_name(id) }
  }

  var track = copy self
  track.end()
  track.ended
}
