// Keeps what a job did before the watch began out of the ledger's charges.
//
// Earlier work is treated as if it had been charged already, so that it's never charged, whoever
// inherits it. That takes a reading of the process that did it. If one is reaped with no such
// reading, there's no telling how much of what its ancestors then inherit is new.
part of ledger

// Stands in the watcher's account, for the processes outside the job that reap its orphans.
pub const outside = ProcessId { pid: 0, start_time: 0 }

// As processes end, a list of children can miss one of the others. That one can then be reaped in
// the next sample, just after its parent is read. So its counts may only show in the third.
const settling_samples = 3

// What's known of a process's past.
data Past {
  is_old: Bool = false,       // It was there before the watch.
  is_unread: Bool = false,    // It's old, and no sample has had all of its counters.
  doubts: Size = 0,           // for how many more readings what it inherits may be earlier work
  is_settling: Bool = false,  // It can be read, so those needn't be long in coming.
  // The nearest of its ancestors that's left, even if it has since been adopted by another.
  forebear: ProcessId = outside,
  status: Status? = none,  // in the last sample
}

pub data SetAside {
  outside: Reading,          // This has to go in front of the sample's readings.
  left_out: Set<ProcessId>,  // Some of their counts may have been new, but that can't be told.
}

// Takes a sample of the job, before `record` does. `start_time` is the least that a process has if
// it started during the watch.
pub fn Ledger.set_aside(edit self, start_time: Int, readings: [Reading]) -> SetAside {
  // No charge is forgotten, even if its credit goes to `outside`.
  claim every m: Measure { @charged(m) >= (old self).charged(m) }

  is_first = @accounts.size == 1
  places = Map.of_pairs(List.filled_by(readings.size, at => (readings[at].id, at)))
  open_accounts(edit @accounts, start_time, readings)
  spread_doubt(edit @accounts, readings, places)
  var left_out = Set<ProcessId>()
  for account in @accounts {
    place = places.get(account.id) else continue
    if account.past.hides_new_work(readings[place], is_first) { left_out.add(account.id) }
  }

  revise_credits(edit @accounts, readings, places)
  close_finished(edit @accounts, Set.of(places.keys()))

  // What has left the job will never show in it, and its credit mustn't stand against other work.
  whole = @accounts[0].credit
  status = Status { name: "", parent: 0, start_time: 0, children_kernel_ms: whole.kernel_ms }
  SetAside { outside: Reading { id: outside, status, whole }, left_out }
}

// Whether some doubt is only waiting for more samples.
pub fn Ledger.is_settling(self) -> Bool { @accounts.any(account => account.past.is_settling) }

fn open_accounts(edit accounts: List<Account>, start_time: Int, readings: [Reading]) {
  claim every m: Measure { charged(accounts, m) >= charged(old accounts, m) }
  claim accounts.size >= old accounts.size

  known = Set.of(accounts.map(account => account.id))

  // A parent is read before its child. One that's read later has only taken the parent's pid.
  var by_pid = Map<Int, ProcessId>()
  for reading in readings {
    (id, parent) = (reading.id, reading.status.parent)
    by_pid[id.pid] = id
    if known.has(id) { continue }
    var account = Account { id, parent, past: Past { forebear: by_pid.get(parent) else outside } }
    if id.start_time < start_time {
      // What Linux rounds off would otherwise show later, and add up in a parent of many.
      account.tally = Tally.new(reading.status.kernel_ms + ms_per_tick)
      account.past = Past {
        ..account.past,
        is_old: true,
        is_unread: true,
        doubts: settling_samples,
      }
    }

    accounts.push(account)
  }
}

// Any ancestor may adopt a process and reap it, so a doubt spreads to them all. It lasts until the
// old processes below them have stood still for long enough.
fn spread_doubt(edit accounts: List<Account>, readings: [Reading], places: Map<ProcessId, Int>) {
  claim every m: Measure { charged(accounts, m) == charged(old accounts, m) }
  claim accounts.size == old accounts.size

  var doubted = Set<ProcessId>(), stirred = Set<ProcessId>()
  for at in reverse 1..accounts.size {
    id = accounts[at].id
    edit past = accounts[at].past
    if doubted.has(id) { past.doubts = max(past.doubts, 1) }
    if stirred.has(id) and past.doubts > 0 { past.doubts = settling_samples }

    // For as long as its counts stay hidden in it, they're no other process's concern.
    place = places.get(id)
    is_hidden = place is some(it) and readings[it].whole is none
    if doubted.has(id) or (past.doubts > 0 and not is_hidden) { doubted.add(past.forebear) }
    is_as_it_was = place is some(it) and readings[it].status.is_exiting == past.status?.is_exiting
    if stirred.has(id) or (past.is_old and not is_as_it_was) { stirred.add(past.forebear) }
  }
}

// An old process loses nothing if the watch's first sample reads all of it, and it reaps nothing
// while it's in doubt.
fn Past.hides_new_work(self, reading: Reading, is_first: Bool) -> Bool {
  if @is_unread { return not is_first or reading.whole is none }
  @doubts > 0 and reading.status.children_faults != @status?.children_faults
}

// An orphan can end and be reaped before any sample sees that it's one, so its credit may be with a
// process that never inherits from it. What a process turns out not to have goes to its forebear,
// which is judged in the next sample, and so in the end to `outside`.
fn revise_credits(edit accounts: List<Account>, readings: [Reading], places: Map<ProcessId, Int>) {
  claim every m: Measure { charged(accounts, m) >= charged(old accounts, m) }
  claim accounts.size == old accounts.size

  var heirs = Map.of_pairs([(outside, 0)])  // each process's own account, or else its forebear's
  for at in 1..accounts.size {
    id = accounts[at].id
    forebear = heirs.get(accounts[at].past.forebear) else panic("a forebear has an earlier account")
    accounts[at].past.forebear = accounts[forebear].id

    // If it's in doubt then so are its ancestors, whose credits have been replaced too.
    place = places.get(id)
    heir = if place is not none and accounts[at].past.doubts > 0 { 0 } else { forebear }
    before = accounts[at].credit
    if place is some(it) {
      accounts[at].set_aside(readings[it])
    } else {
      accounts[at].credit = before.at_most(accounts[at].tally.inherited)
    }

    accounts[heir].credit = accounts[heir].credit.plus(before.beyond(accounts[at].credit))
    heirs[id] = if place is none { forebear } else { at }
  }
}

fn Account.set_aside(edit self, reading: Reading) {
  claim every m: Measure { @tally.own.of(m) >= (old self).tally.own.of(m) }

  // While a process is in doubt, all that Linux has just shown it to inherit is set aside. Only one
  // that has been read before, and has never reaped a child, is let off.
  claim if old @past.doubts > 0 and (old @past.is_unread or reading.status.children_faults > 0) {
    @credit.kernel_ms >= reading.status.children_kernel_ms and every m: Measure {
      if m != :kernel_ms and reading.whole is some(whole) {
        @tally.own.of(m) + @credit.of(m) >= whole.of(m)
      }
    }
  }

  if @past.is_unread { @tally.set_aside(reading) }
  has_no_doubtful_counts = not @past.is_unread and reading.status.children_faults == 0
  most = @most_inherited(reading)
  @credit = if @past.doubts > 0 and not has_no_doubtful_counts {
    most
  } else {
    @credit.at_most(most)
  }

  is_read = reading.whole is not none or has_no_doubtful_counts
  if is_read {
    @past.is_unread = false
    if @past.doubts > 0 { @past.doubts -= 1 }
  }

  @past.is_settling = is_read and @past.doubts > 0
  @past.status = reading.status
}

// A tally falls short by what the threads do while they're read. This takes their work from the
// sample before, so it errs the other way. With no whole reading, the credit can't be judged.
fn Account.most_inherited(self, reading: Reading) -> Counts {
  rounded_off = if reading.status.children_faults > 0 { ms_per_tick } else { 0 }
  kernel_ms = reading.status.children_kernel_ms + rounded_off
  whole = reading.whole else return @credit.at_least(Counts { kernel_ms })
  Counts { ..whole.beyond(@tally.own), kernel_ms }.at_least(@tally.inherited)
}
