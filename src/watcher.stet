// Reads this program's own counters. What they hold beyond its threads' is what it has inherited,
// which is all that ever shows of the job's last moments. But a look at a counter is itself a read,
// and the runtime's other threads make a few too, most of all as the job ends.
import io
import ./counts { Counts }

// What a counter showed, and the reads that it took to find out, which aren't yet in that.
pub data Look { counts: Counts, cost: Counts }

pub trait OwnCounters {
  whole(edit self) -> Look fails io.Error

  // Returns none if the thread has ended.
  thread(edit self, thread: Int) -> Look? fails io.Error

  // The one that's asking comes first.
  threads(edit self) -> List<Int> fails io.Error
}

pub data Snapshot { whole: Counts, threads: Map<Int, Counts> }

const most_tries = 8

// Returns the counters as they all stood at one moment. If they never stand still, the threads'
// are a little ahead of the whole, so that no read of this program's can pass for the job's.
pub fn snapshot<C: OwnCounters>(edit counters: C) -> Snapshot {
  var tries = 0
  loop {
    first = counters.whole()
    whole = first.counts.plus(first.cost)
    var threads = Map<Int, Counts>(), expected = whole
    for thread in counters.threads() {
      look = counters.thread(thread) else continue
      threads[thread] = look.counts
      expected = expected.plus(look.cost)
    }

    tries += 1
    if tries == most_tries or counters.whole().counts == expected {
      return Snapshot { whole, threads }
    }
  }
}
