// Adds up, for each file, the transfers that its offset accounts for.
//
// A cached file can be read many times over between two samples. Its offset then jumps about, and
// shows only a sliver of the bytes. So a file that's seen to do that is also given the transfers
// that no offset accounted for while it was going on.
import ./counts { Count, Transfers }
import ./kernel { File, FileId }
import ./moves { Move, is_among }
import ./stretches { Span, Stretch, is_tiny }
import ./trails { Trails }

const least_repeated_bytes = 1 << 20

// By chance, a busy file's offset may be in the same place for this many samples running.
const longest_lull = 20

pub data Share {
  file: File,
  span: Span,
  shown: Transfers = Transfers {},   // what its offset accounted for
  nearby: Transfers = Transfers {},  // what no offset accounted for, while this one was moving
  crept: Count = 0,                  // the shown bytes that its offset went over in small steps
  moves: Size = 0,
  first_offset: Count,
  last_offset: Count,
  lowest_offset: Count,  // These two are the range that its moves ended in.
  highest_offset: Count,
  rewinds: Size = 0,  // how often its offset was seen further back than before
  has_changed: Bool = false,
}

// The samples since any offset last moved, and whose offsets those were.
data Lull { after: List<FileId> = [], samples: Size = 0, transfers: Transfers = Transfers {} }

pub type Shares { by_file: Map<FileId, Share> = Map(), lull: Lull = Lull {} }
  claim every id, share in @by_file { share.file.id == id }

pub spec fn Shares.has(self, id: FileId) -> Bool { @by_file.has(id) }

pub fn Shares.new() -> Shares { Shares {} }

// Adds one sample. A file's part of the calls is taken to be its part of the bytes.
pub fn Shares.add(edit self, span: Span, transfers: Transfers, moves: [Move]) {
  claim every id: FileId {
    if @has(id) { (old self).has(id) or is_among(id, moves) }
  }

  if moves.is_empty() {
    @lull.samples += 1
    @lull.transfers = @lull.transfers.plus(transfers)
    return
  }

  unexplained = transfers.part(transfers.bytes - moves.sum(move => move.bytes), transfers.bytes)
  lull = replace(edit @lull, Lull { after: moves.map(move => move.shift.now.file.id) })
  for move in moves {
    (then, now) = (move.shift.then, move.shift.now)
    has_resumed = lull.samples <= longest_lull and lull.after.has(now.file.id)
    nearby = if has_resumed { unexplained.plus(lull.transfers) } else { unexplained }
    @absorb(Share {
      file: now.file,
      span,
      shown: transfers.part(move.bytes, transfers.bytes).plus(move.shift.head_start),
      nearby: nearby.part(1, moves.size),
      crept: move.crept(),
      moves: 1,
      first_offset: then.offset,
      last_offset: now.offset,
      lowest_offset: now.offset,
      highest_offset: now.offset,
      rewinds: if move.shift.is_rewind() { 1 } else { 0 },
    })
  }
}

// Gives each share the whole stretch's span. Tiny calls are a finding of their own, so only their
// bytes are kept.
pub fn Shares.end(edit self, stretch: Stretch) {
  claim every id: FileId { @has(id) == (old self).has(id) }

  for _, edit share in @by_file {
    share.span = stretch.span
    if is_tiny(stretch.transfers) { (share.shown.calls, share.nearby.calls) = (0, 0) }
  }
}

pub fn Shares.merge(edit self, other: Shares) {
  claim every id: FileId {
    if @has(id) { (old self).has(id) or other.has(id) }
  }

  for _, share in other.by_file { @absorb(share) }
}

fn Shares.absorb(edit self, later: Share) {
  claim every id: FileId {
    if @has(id) { (old self).has(id) or id == later.file.id }
  }

  edit share = @by_file.get(later.file.id) else {
    @by_file[later.file.id] = later
    return
  }

  share.span = share.span.joined(later.span)
  share.shown = share.shown.plus(later.shown)
  share.nearby = share.nearby.plus(later.nearby)
  share.crept += later.crept
  share.moves += later.moves
  share.rewinds += later.rewinds + if later.first_offset < share.last_offset { 1 } else { 0 }
  share.last_offset = later.last_offset
  share.lowest_offset = min(share.lowest_offset, later.lowest_offset)
  share.highest_offset = max(share.highest_offset, later.highest_offset)
  if later.has_changed or later.file.version != share.file.version { share.has_changed = true }
}

// Takes out what a step's shares have more than once, because its processes share an offset.
pub fn Shares.hold_to(edit self, trails: Trails) {
  claim every id: FileId { @has(id) == (old self).has(id) }

  for id, edit share in @by_file {
    trail = trails.of(id) else panic("each move of a step's is in its trails")
    if share.shown.bytes > trail.bytes {
      share.shown = share.shown.part(trail.bytes, share.shown.bytes)
    }

    share.crept = min(share.crept, trail.bytes)
    if share.rewinds > trail.rewinds {
      share.moves = share.moves * trail.rewinds / share.rewinds
      share.rewinds = trail.rewinds
    }
  }
}

pub fn Shares.all(self) -> List<Share> {
  claim every share in result { @has(share.file.id) }

  @by_file.values()
}

pub fn Shares.of(self, id: FileId) -> read Share? { @by_file.get(id) }

// A pass is counted when it's first seen under way, so going back to 0 doesn't yet begin one.
pub fn Share.passes(self) -> Count {
  @rewinds + if @last_offset > 0 { 1 } else { 0 }
}

// An offset that's sampled at random in a quick loop goes back about every second time. One that
// mostly creeps forward is being followed closely enough to speak for itself.
pub fn Share.is_racing(self) -> Bool { @passes() >= 3 and @passes() >= @moves / 4 }

pub fn Share.likely(self) -> Transfers {
  if @is_racing() { @shown.plus(@nearby) } else { @shown }
}

// Returns none unless the file looks reread.
pub fn Share.repeated_bytes(self) -> Count? {
  // A file that changes holds new data, and so does one in /proc, whose size is given as 0.
  size = @file.version.size
  if @passes() < 2 or @has_changed or size == 0 { return none }
  excess(@likely().bytes, size)
}

// Data only goes so far, so whatever was read beyond its size was read before. This returns none
// unless that's enough to matter.
pub fn excess(bytes: Count, size: Count) -> Count? {
  if bytes - size >= max(least_repeated_bytes, size / 2) { bytes - size } else { none }
}

// A jump may be a seek, and its bytes another file's. So passes are only taken as seen if the
// offset crept half again as far as the file goes, and over half of its own range for each of them.
pub fn Share.is_followed(self) -> Bool {
  size = @file.version.size
  not @is_racing()
    and @crept - size >= size / 2
    and @crept / max(@passes(), 1) >= (@highest_offset - @lowest_offset) / 2
}
