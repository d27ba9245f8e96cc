// Works out which files a step's tiny calls went to.
//
// Linux counts calls by the process, and an offset only shows bytes. So a file's part of a sample's
// calls is taken to be its part of the bytes, unless there's a sign that it had far fewer.
import ./counts { Count, Direction, Transfers }
import ./kernel { Descriptor, File, FileId, OpenFiles }
import ./moves { Move, is_among }

// What the samples have shown of one file.
data Signs {
  shown_calls: Count = 0,    // those that its offset accounted for
  nearby_calls: Count = 0,   // those that no offset accounted for, in the samples in which it moved
  calls_at_rest: Count = 0,  // those of each sample in which it last stood still before a move
  moves: Size = 0,
  rewinds: Size = 0,  // the moves that went back, other than to append
}

fn Signs.plus(self, other: Signs) -> Signs {
  Signs {
    shown_calls: @shown_calls + other.shown_calls,
    nearby_calls: @nearby_calls + other.nearby_calls,
    calls_at_rest: @calls_at_rest + other.calls_at_rest,
    moves: @moves + other.moves,
    rewinds: @rewinds + other.rewinds,
  }
}

// A small file can be gone through many times between two samples. Its offset then shows few of its
// calls, and goes back about every second time. Writes leave more signs: such a file is hardly ever
// seen unchanged, and there's no rival that grows by their bytes.
fn Signs.earns_nearby_calls(self, direction: Direction, has_rival: Bool) -> Bool {
  @rewinds >= max(2, @moves / 4)
    and (direction == :reading or (@calls_at_rest <= @nearby_calls / 5 and not has_rival))
}

// One call can move an offset as far as thousands do. So if the calls went on while a file stood
// still, its next move hardly counts. Taking off only four fifths leaves a file that had over half
// of the calls with over a tenth.
fn Signs.calls(self, direction: Direction, has_rival: Bool) -> Count {
  calls = @shown_calls + if @earns_nearby_calls(direction, has_rival) { @nearby_calls } else { 0 }
  max(calls - @calls_at_rest * 4 / 5, 0)
}

data Suspect { file: File, signs: Signs = Signs {} }

pub type Suspects {
  by_file: Map<FileId, Suspect> = Map(),
  last_seen: Map<FileId, Descriptor> = Map(),
  resting: Map<FileId, Count> = Map(),      // the calls while it last stood still, until it moves
  beside_blocks: Transfers = Transfers {},  // the rest of each sample that moved whole blocks
  last_glimpsed: Map<FileId, File> = Map(),
  // A sparse file can grow by any amount, and all that matters is whether this passes a limit.
  glimpsed_growth: Count = 0,
}
  claim every id, suspect in @by_file { suspect.file.id == id }

pub spec fn Suspects.has(self, id: FileId) -> Bool { @by_file.has(id) }

pub fn Suspects.new() -> Suspects { Suspects {} }

// Adds one sample.
pub fn Suspects.add(edit self, transfers: Transfers, moves: [Move], open: OpenFiles) {
  claim every id: FileId {
    if @has(id) { (old self).has(id) or is_among(id, moves) }
  }

  (unbuffered, their_moves) = @without_buffers(transfers, moves)
  if unbuffered.bytes > 0 { @share_out(unbuffered, their_moves) }
  @note_rests(transfers.calls, moves, open)
  @note_glimpses(open)
}

// Moves of whole blocks are taken to be a buffer's few calls, if there are enough other bytes for
// half of the calls to have moved one. Offsets are read a little late, so that's judged on totals.
fn Suspects.without_buffers(
  edit self,
  transfers: Transfers,
  moves: [Move],
) -> (Transfers, List<Move>) {
  blocks = moves.filter(move => move.shift.is_in_blocks())
  rest = Transfers { ..transfers, bytes: transfers.bytes - blocks.sum(move => move.bytes) }
  if not blocks.is_empty() { @beside_blocks = @beside_blocks.plus(rest) }
  if @beside_blocks.bytes < @beside_blocks.calls / 2 { return (transfers, copy moves) }
  (rest, moves.filter(move => not move.shift.is_in_blocks()))
}

fn Suspects.share_out(edit self, transfers: Transfers, moves: [Move]) {
  claim every id: FileId {
    if @has(id) { (old self).has(id) or is_among(id, moves) }
  }

  unexplained = transfers.bytes - moves.sum(move => move.bytes)
  for move in moves {
    now = move.shift.now
    calls = min(transfers.part(move.bytes, transfers.bytes).calls, move.bytes)
    calls_at_rest = @resting.swap_remove(now.file.id) else 0

    // Where a descriptor was first seen may be where another process left it.
    head_start = if calls_at_rest == 0 { min(move.shift.head_start.calls, calls) } else { 0 }
    @absorb(now.file, Signs {
      shown_calls: calls + head_start,
      nearby_calls: transfers.part(unexplained, transfers.bytes).calls / moves.size,
      calls_at_rest,
      moves: 1,
      rewinds: if move.shift.is_rewind() and not now.is_appending { 1 } else { 0 },
    })
  }
}

fn Suspects.note_rests(edit self, calls: Count, moves: [Move], open: OpenFiles) {
  for _, now in open.regular {
    id = now.file.id
    if @last_seen.get(id) == now and not moves.any(move => move.shift.now.file.id == id) {
      @resting[id] = calls
    }
  }

  for _, now in open.regular { @last_seen[now.file.id] = now }
}

// A file that `>>` opens for each line is caught too briefly for an offset, or else at 0. But it
// can be seen to grow.
fn Suspects.note_glimpses(edit self, open: OpenFiles) {
  just_opened = open.regular.values().filter(it => it.is_appending and it.offset == 0)
  for file in open.glimpsed + just_opened.map(it => it.file) {
    id = FileId { ..file.id, path: none }  // A glimpse is too brief for a path.
    growth = file.growth_since(@last_glimpsed.get(id) else file)
    @glimpsed_growth = @glimpsed_growth.saturating_add(growth)
    @last_glimpsed[id] = file
  }
}

pub fn Suspects.merge(edit self, other: Suspects) {
  claim every id: FileId {
    if @has(id) { (old self).has(id) or other.has(id) }
  }

  @glimpsed_growth = @glimpsed_growth.saturating_add(other.glimpsed_growth)
  for _, suspect in other.by_file { @absorb(suspect.file, suspect.signs) }
}

fn Suspects.absorb(edit self, file: File, signs: Signs) {
  claim every id: FileId {
    if @has(id) { (old self).has(id) or id == file.id }
  }

  edit suspect = @by_file.get_or_insert(file.id, Suspect { file })
  suspect.signs = suspect.signs.plus(signs)
}

data Estimate { file: File, calls: Count }

// Returns the files that many of these calls probably went to, the busiest first.
pub fn Suspects.involved(self, direction: Direction, transfers: Transfers) -> List<File> {
  claim every file in result { @has(file.id) }

  has_rival = @glimpsed_growth > transfers.bytes / 10
  estimates =
    @by_file.map((_, it) => Estimate { file: it.file, calls: it.signs.calls(direction, has_rival) })

  worth_naming(estimates, transfers.calls).sorted_by(it => -it.calls).map(it => it.file)
}

// Where no one file has over a tenth of the calls, a book's chapters may have that between them.
fn worth_naming(estimates: [Estimate], all_calls: Count) -> List<Estimate> {
  claim every it in result { estimates.has(it) and 100 * it.calls > all_calls }
  claim result.is_empty() or 10 * result.sum(it => it.calls) > all_calls
  claim every it in estimates {
    if 10 * it.calls > all_calls { result.has(it) }
  }

  claim if estimates.any(it => 10 * it.calls > all_calls) {
    every it in result { 10 * it.calls > all_calls }
  }

  busy = estimates.filter(it => it.calls > all_calls / 10)
  if not busy.is_empty() { return busy }
  crowd = estimates.filter(it => it.calls > all_calls / 100)
  if crowd.sum(it => it.calls) > all_calls / 10 { crowd } else { [] }
}
