// Finds the data that a step read more than once.
import ./clues { Clues }
import ./counts { Transfers }
import ./kernel { File, FileId }
import ./prices { Prices }
import ./shares { Share }
import ./stretches { Span }

pub data Rereading {
  file: File?,  // This is none if no offset shows which file it was.
  span: Span,
  repeated: Transfers,            // This leaves out tiny calls, which are a finding of their own.
  may_be_one_pass: Bool = false,  // One pass out of order, beside other reads, would look the same.
}

// Takes what all of one step's reads have shown. If it's a shell, `scripts` is its own script.
pub fn rereadings(clues: Clues, scripts: Set<FileId>, prices: Prices) -> List<Rereading> {
  claim every rereading in result {
    if rereading.file is some(file) { clues.can_name(file.id) and not scripts.has(file.id) }
  }

  shares = clues.shares.all().filter(share => not scripts.has(share.file.id))
  var found = shares.filter_map(share => rereading_of(share))
  named = Set.of(found.filter_map(rereading => rereading.file?.id))
  var unnamed: Rereading? = none
  for surplus in clues.surpluses {
    repeated = surplus.unnamed(clues.shares, named, prices) else continue
    span = surplus.stretch.span
    so_far = unnamed else Rereading { file: none, span, repeated: Transfers {} }
    unnamed = Rereading {
      file: none,
      span: so_far.span.joined(span),
      repeated: so_far.repeated.plus(repeated),
    }
  }

  if unnamed is some(rereading) { found.push(rereading) }
  found
}

fn rereading_of(share: Share) -> Rereading? {
  // A file is never said to be reread unless its offset began two passes and more was read from it
  // than it holds.
  claim if result is some(rereading) {
    rereading.file == share.file
      and share.passes() >= 2
      and not share.has_changed
      and 0
        < rereading.repeated.bytes
        <= share.shown.bytes + share.nearby.bytes - share.file.version.size
  }

  // It's only certain if none of its bytes are guessed, and creeping alone went beyond the size.
  claim if result is some(rereading) and not rereading.may_be_one_pass {
    rereading.repeated.bytes == share.shown.bytes - share.file.version.size
      and share.crept >= share.file.version.size * 3 / 2
  }

  (bytes, likely) = (try share.repeated_bytes(), share.likely())
  Rereading {
    file: share.file,
    span: share.span,
    repeated: Transfers { calls: likely.part(bytes, likely.bytes).calls, bytes },
    may_be_one_pass: not share.is_followed(),
  }
}
