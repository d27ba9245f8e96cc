// What's kept of a stretch that read far more than its open files hold. Only the whole step can
// show how much of that goes to a file that's named for rereading.
import ./census { Census, Stock }
import ./counts { Count, Transfers }
import ./kernel { FileId }
import ./pace { Pace, Sustained }
import ./prices { Prices }
import ./shares { Shares, excess }
import ./stretches { Stretch, is_tiny }

// The bytes of one file's share of the stretch.
data Part { id: FileId, shown: Count, nearby: Count }

pub type Surplus {
  pub readonly stretch: Stretch,
  stock: Stock,
  sustained: Sustained,
  parts: List<Part>,
}

// Returns none if the stretch can't have such rereading, whatever the rest of its step does.
pub fn of(stretch: Stretch, census: Census, pace: Pace, shares: Shares) -> Surplus? {
  (stock, sustained) = (try census.stock(), pace.sustained())
  if excess(sustained.bytes, stock.bytes) is none { return none }
  parts = shares.all().map(share => {
    Part { id: share.file.id, shown: share.shown.bytes, nearby: share.nearby.bytes }
  })

  Surplus { stretch, stock, sustained, parts }
}

// Leaves at most four parts. Files that have fared alike `so_far` go by the busiest of them from
// now on, so `unnamed` only changes if they later fare differently.
pub fn Surplus.condense(edit self, so_far: Shares) {
  busiest_first = @parts.sorted_by(part => -(part.shown + part.nearby))
  alike = busiest_first.group_by(part => {
    share = so_far.of(part.id) else panic("the stretch's shares are among these")
    (share.repeated_bytes() is not none, share.is_racing())
  })

  @parts = alike.map((_, parts) => Part {
    id: parts[0].id,
    shown: parts.sum(part => part.shown),
    nearby: parts.sum(part => part.nearby),
  })
}

// Returns the bytes that are put down to the `named` files.
fn Surplus.claimed(self, of_step: Shares, named: Set<FileId>) -> Count {
  @parts.sum(part => {
    if not named.has(part.id) { return 0 }
    share = of_step.of(part.id) else panic("the stretch's shares are among its step's")
    if share.is_racing() { part.shown + part.nearby } else { part.shown }
  })
}

// Returns what the stretch read beyond all the data that it had to read from, leaving out its
// bursts and the bytes of the files that are `named` for the step's rereading.
pub fn Surplus.unnamed(self, of_step: Shares, named: Set<FileId>, prices: Prices) -> Transfers? {
  // Where offsets account for most of a stretch, the rest is only what they happened to miss.
  (claimed, transfers) = (@claimed(of_step, named), @stretch.transfers)
  if claimed > transfers.bytes / 2 { return none }

  length_us = (@stretch.span.to - @stretch.span.from).micros()
  if length_us <= 0 { return none }
  busy_us = min(prices.reading_us(transfers), length_us)
  chances = @stock.samples.mul_div(busy_us, length_us, :floor) else never
  if not @stock.is_complete(chances) { return none }
  if not @sustained.stays_beyond(@stock.bytes.saturating_add(claimed)) { return none }
  bytes = try excess(@sustained.bytes - claimed, @stock.bytes)
  calls = transfers.part(bytes, transfers.bytes).calls
  Transfers { calls: if is_tiny(transfers) { 0 } else { calls }, bytes }
}
