// Turns samples into charges, so that each call is charged once.
//
// When a parent reaps a child, Linux adds all the child's counts to the parent's. Some of those
// were charged while the child ran. The rest are news: the child's last moments, and children that
// came and went between two samples. So a finished process leaves its parent a credit for what it
// was charged, and a parent is charged only for what it inherits beyond its credit.
part outset

import ./counts { Counts, Measure }
import ./kernel { Status, ms_per_tick }
import ./sample { ProcessId, Reading }
import ./tally { Tally }

// What one process is charged for the time since the last sample.
pub data Charge { own: Counts, inherited: Counts }

data Account {
  id: ProcessId,
  parent: Int,
  tally: Tally = Tally.new(),
  credit: Counts = Counts {},  // The part of what it inherits that has been charged already.
  past: Past = Past {},        // This is only kept for a job that was already running.
}

// The first account is the watcher's, which outlives the others.
pub type Ledger { accounts: List<Account> } where accounts.size > 0

pub fn Ledger.new(watcher: ProcessId) -> Ledger {
  Ledger { accounts: [Account { id: watcher, parent: 0 }] }
}

pub fn Ledger.processes(self) -> List<ProcessId> { @accounts.map(account => account.id) }

// All that the job has been charged so far, including its finished processes.
spec fn charged(accounts: [Account], m: Measure) -> Int {
  accounts.sum(account => account.tally.own.of(m) + account.credit.of(m))
}

// All that the counters of the processes that are left have shown.
spec fn shown(accounts: [Account], m: Measure) -> Int {
  accounts.sum(account => account.tally.own.of(m) + account.tally.inherited.of(m))
}

pub spec fn Ledger.charged(self, m: Measure) -> Int { charged(@accounts, m) }

pub spec fn Ledger.shown(self, m: Measure) -> Int { shown(@accounts, m) }

// Takes a sample of `processes()`, and returns a charge for each of its readings.
pub fn Ledger.record(edit self, readings: [Reading]) -> List<Charge> {
  claim result.size == readings.size

  // No charge is forgotten, even once its process has finished.
  claim every m: Measure {
    charged(@accounts, m)
      == charged(old @accounts, m) + result.sum(charge => charge.own.of(m) + charge.inherited.of(m))
  }

  // Inherited counts are charged only as far as the counters show more than all the charges so far.
  claim every m: Measure {
    result.sum(charge => charge.inherited.of(m)) == max(
      0,
      shown(@accounts, m) - charged(old @accounts, m) - result.sum(charge => charge.own.of(m)),
    )
  }

  close_finished(edit @accounts, Set.of(readings.map(reading => reading.id)))
  own = charge_own(edit @accounts, readings)
  inherited = charge_inherited(edit @accounts)
  List.filled_by(readings.size, at => Charge { own: own[at], inherited: inherited[at] })
}

// Descendants go first, so that a credit passes up through a whole line that has finished.
fn close_finished(edit accounts: List<Account>, living: Set<ProcessId>) {
  claim every m: Measure { charged(accounts, m) == charged(old accounts, m) }
  claim min(old accounts.size, 1) <= accounts.size

  var at = accounts.size
  while at > 1 {
    at -= 1
    if living.has(accounts[at].id) { continue }
    closed = accounts.remove(at)
    heir = accounts[..at].find_last_where(account => account.id.pid == closed.parent) else 0
    accounts[heir].credit = accounts[heir].credit.plus(closed.tally.own.plus(closed.credit))
  }
}

fn charge_own(edit accounts: List<Account>, readings: [Reading]) -> List<Counts> {
  require accounts.size <= readings.size
  claim result.size == accounts.size == readings.size
  claim every m: Measure {
    charged(accounts, m) == charged(old accounts, m) + result.sum(it => it.of(m))
  }

  var charges = List<Counts>()
  for at, reading in readings {
    if at == accounts.size { accounts.push(Account { id: reading.id, parent: 0 }) }
    edit account = accounts[at]
    if account.id != reading.id { panic("a sample keeps the order of the known processes") }
    before = account.tally.own
    account.tally.update(reading)
    account.parent = reading.status.parent
    charges.push(account.tally.own.beyond(before))
  }

  charges
}

// A credit can be with the wrong process, if an orphan was adopted and reaped between two samples.
// So besides each account's own limit, the job as a whole is held to what it has inherited beyond
// all its credits.
fn charge_inherited(edit accounts: List<Account>) -> List<Counts> {
  claim result.size == accounts.size == old accounts.size
  claim every m: Measure { shown(accounts, m) == shown(old accounts, m) }
  claim every m: Measure {
    charged(accounts, m) == charged(old accounts, m) + result.sum(it => it.of(m))
  }

  claim every m: Measure {
    result.sum(it => it.of(m)) == max(0, shown(accounts, m) - charged(old accounts, m))
  }

  var inherited = Counts {}, credit = Counts {}
  for at, account in accounts {
    invariant every m: Measure {
      inherited.of(m) - credit.of(m) == shown(accounts[..at], m) - charged(accounts[..at], m)
    }

    inherited = inherited.plus(account.tally.inherited)
    credit = credit.plus(account.credit)
  }

  var uncharged = inherited.beyond(credit), charges = List.filled(accounts.size, Counts {})
  for at in reverse 0..accounts.size {
    invariant every m: Measure {
      charges.sum(it => it.of(m)) + uncharged.of(m) == inherited.beyond(credit).of(m)
    }

    invariant every m: Measure {
      uncharged.of(m) <= max(0, shown(accounts[..at], m) - charged(accounts[..at], m))
    }

    edit account = accounts[at]
    charge = account.tally.inherited.beyond(account.credit).at_most(uncharged)
    account.credit = account.credit.plus(charge)
    uncharged = uncharged.beyond(charge)
    charges[at] = charge
  }

  charges
}
