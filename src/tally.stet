// Splits one process's counters into what its threads were seen to do and what it has inherited
// from children and threads that have ended.
import ./counts { Count, Counts }
import ./sample { Reading }

pub type Tally {
  pub readonly own: Counts = Counts {},
  pub readonly inherited: Counts = Counts {},
  threads: Map<Int, Counts> = Map(),
}

// `kernel_ms` is the time that the process had used before it was watched.
pub fn Tally.new(kernel_ms: Count = 0) -> Tally { Tally { own: Counts { kernel_ms } } }

pub fn Tally.update(edit self, reading: Reading) {
  claim every m: counts.Measure { @own.of(m) >= (old self).own.of(m) }

  // What's inherited only rises as far as Linux has just shown, with its own work taken off.
  claim every m: counts.Measure {
    if @inherited.of(m) != (old self).inherited.of(m) {
      if m == :kernel_ms {
        @inherited.of(m) == reading.status.children_kernel_ms
      } else {
        reading.whole is some(whole) and @own.of(m) + @inherited.of(m) == whole.of(m)
      }
    }
  }

  worked = @work_of_threads(reading)
  @own = Counts { ..@own.plus(worked), kernel_ms: max(@own.kernel_ms, reading.status.kernel_ms) }

  // The threads were read after the whole, so this can fall a little short. The highest is nearest.
  beyond_own = (reading.whole else Counts {}).beyond(@own)
  @inherited =
    @inherited.at_least(Counts { ..beyond_own, kernel_ms: reading.status.children_kernel_ms })

  // A thread that's missing from a partial reading may still be there.
  if reading.whole is not none { @threads.clear() }
  for thread, counts in reading.threads { @threads[thread] = counts }
}

// Takes in all that each thread that's new to it has done, so that `update` won't find that again.
// The main thread may have been replaced by a new one, unless another has lived on to rule out
// exec.
pub fn Tally.set_aside(edit self, reading: Reading) {
  claim every m: counts.Measure { @own.of(m) >= (old self).own.of(m) }

  main = reading.id.pid
  has_survivor = reading.threads.any((thread, _) => thread != main and @threads.has(thread))
  if not has_survivor and not reading.threads.has(main) { _ = @threads.swap_remove(main) }
  for thread, counts in reading.threads {
    if @threads.has(thread) and (thread != main or has_survivor) { continue }
    before = if thread == main { @main_thread_baseline(reading) } else { Counts {} }
    @own = @own.plus(counts.beyond(before))
    @threads[thread] = counts
  }
}

fn Tally.work_of_threads(self, reading: Reading) -> Counts {
  var worked = Counts {}
  for thread, counts in reading.threads {
    before = if thread == reading.id.pid {
      @main_thread_baseline(reading)
    } else {
      @threads.get(thread) else Counts {}
    }

    worked = worked.plus(counts.beyond(before))
  }

  worked
}

// A thread that calls exec takes the main thread's id, and brings its counters along. So if any
// thread has gone, the main one may be it. What this leaves out turns up as inherited.
fn Tally.main_thread_baseline(self, reading: Reading) -> Counts {
  var baseline = Counts {}
  for thread, counts in @threads {
    if thread == reading.id.pid or not reading.threads.has(thread) {
      baseline = baseline.at_least(counts)
    }
  }

  baseline
}
