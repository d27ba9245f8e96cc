// Adds up, for each file, the transfers that its offset accounts for.
import ./counts { Transfers }
import ./kernel { File, FileId }
import ./offsets { Move }

pub data Share { file: File, shown: Transfers = Transfers {} }

pub type Shares { by_file: Map<FileId, Share> = Map() }

pub fn Shares.new() -> Shares { Shares {} }

// Adds one sample. A file's part of the calls is taken to be its part of the bytes.
pub fn Shares.add(edit self, transfers: Transfers, moves: [Move]) {
  for move in moves {
    @absorb(Share { file: move.file, shown: transfers.part(move.bytes, transfers.bytes) })
  }
}

pub fn Shares.merge(edit self, other: Shares) {
  for _, share in other.by_file { @absorb(share) }
}

fn Shares.absorb(edit self, later: Share) {
  edit share = @by_file.get_or_insert(later.file.id, Share { file: later.file })
  share.shown = share.shown.plus(later.shown)

  // An inode is used again once its file is deleted, so the latest name is the best one.
  if later.file.path is not none { share.file.path = later.file.path }
}

// Returns the files that many of these calls probably went to, the busiest first. A log that creeps
// along beside a busy pipe or a busy file isn't one of them.
pub fn Shares.involved(self, transfers: Transfers) -> List<File> {
  shares = @by_file.values().sorted_by(share => -share.shown.calls)
  busiest = shares.first()?.shown.calls else return []
  if shares.sum(share => share.shown.calls) <= transfers.calls / 10 { return [] }
  shares.filter(share => share.shown.calls > busiest / 10).map(share => share.file)
}
