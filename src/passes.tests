// Jobs whose passes over a book are known, and how sure the report is that they reread it.
import random
import ./counts { Count }
import ./kernel { Descriptor }
import ./report { report }
import ./scenes { Seen, at, profile_of, reads, usual_prices }

const book_bytes = 12 << 20

data Range { from: Count, size: Count }

// One process reads all the ranges, or each has its own. Every sample also has this many eighths of
// a MiB from a pipe.
data Reader { is_one_process: Bool, from_pipe: u8 }

// Each range is read from its start to its end, in this many samples.
fn Reader.report(self, ranges: [Range], pieces: Size) -> Text {
  var samples: List<List<Seen>> = [[Seen { open: [at(0, size: book_bytes)] }]]
  for number, range in ranges {
    piece = range.size / pieces
    for done in 1..=pieces {
      samples.push([
        Seen {
          pid: if @is_one_process { 2 } else { 2 + number },
          own: reads(1, piece).plus(reads(@from_pipe, 128 << 10)),
          open: [at(range.from + done * piece, size: book_bytes)],
          has_stream: true,
        },
      ])
    }
  }

  report_of(samples)
}

fn report_of(samples: [List<Seen>]) -> Text { report(profile_of(samples), usual_prices) }

type Pieces = Int where 1 <= it <= 12

// A shuffle of a number in between can come out as a few passes that skip a little, which is the
// limit that README.md gives.
test "chapters that are read once each are never certain to be reread, whatever their order" (
  reader: Reader,
  pieces: Pieces,
  seed: u32,
) {
  number = each(2, 3, 4, 32, 64)
  size = book_bytes / number
  var chapters = List.filled_by(number, n => Range { from: n * size, size })
  var rng = random.new(u64(seed))
  if each(true, false) { rng.shuffle(edit chapters) } else { chapters.reverse() }

  text = reader.report(chapters, pieces)
  expect not text.contains("Rereading")
  expect text.count("out of order") == text.count("Possible rereading: ")
}

type Passes = Int where 2 <= it <= 6
type Steps = Int where 8 <= it <= 40

test "passes that the samples follow are certain, over the whole book or any part of it" (
  reader: Reader,
  passes: Passes,
  steps: Steps,
) {
  parts = each(1, 2, 6)
  size = book_bytes / parts
  range = Range { from: each(0, book_bytes - size), size }
  text = reader.report(List.filled(passes * parts, range), steps)
  expect text.count("\n   Rereading: ") == 1 and not text.contains("out of order")
}

// A process that inherited the book, on one descriptor or two, and is there for some of the
// samples. In each of those, it reads about this many quarters of what the offset goes over, from
// anywhere.
data Heir { is_sed: Bool, arrives: u8, stays: u8, has_two: Bool, quarters: Quarters }

type Quarters = Int where 0 <= it <= 12

// The offset moves on between any two looks at it, evenly or in a few leaps.
test "one pass in order is never rereading, however many processes inherit the file" (
  heirs: List<Heir>,
  steps: Pieces,
  seed: u32,
) {
  (one_in, each_of) = (each(1, 10), each(1, 4096))
  var rng = random.new(u64(seed)), offset = 0, samples = List<List<Seen>>()
  stride = one_in * book_bytes / steps / max(heirs.size, 1)
  for now in 0..=2 * steps {
    var seen = List<Seen>()
    for number, heir in heirs {
      age = now - Int(heir.arrives) % steps
      if age < 0 or age > heir.stays { continue }
      var open = List<Descriptor>()
      for _ in 0..if heir.has_two { 2 } else { 1 } {
        if rng.below(one_in) == 0 { offset = min(offset + rng.below(stride + 1), book_bytes) }
        open.push(at(offset, size: book_bytes))
      }

      seen.push(Seen {
        command: if heir.is_sed { "sed" } else { "tr" },
        pid: 2 + number,
        own: reads(heir.quarters * book_bytes / steps / 4 / each_of, each_of),
        open,
        has_stream: true,
      })
    }

    samples.push(seen)
  }

  expect not report_of(samples).contains("ereading: ")
}

type Sharers = Int where 1 <= it <= 8

// One sharer reads the book, and the others read as much from pipes.
test "passes that several processes see through one offset are counted once" (
  passes: Passes,
  steps: Steps,
  sharers: Sharers,
  has_idle_parent: Bool,
) {
  piece = book_bytes / steps
  samples = List.filled_by(passes * steps + 1, now => {
    open: List<Descriptor> = [
      at(if now == 0 { 0 } else { ((now - 1) % steps + 1) * piece }, size: book_bytes),
    ]

    parent: List<Seen> = if has_idle_parent { [Seen { pid: 2, open }] } else { [] }
    parent + List.filled_by(sharers, number => {
      Seen { pid: 3 + number, own: reads(1, piece), open, has_stream: true }
    })
  })

  text = report_of(samples)
  expect text.contains("\n   Rereading: ") and text.contains("about {passes} passes")
}

type Lag = Int where 2 <= it <= 50

test "workers that each read the book through are rereading, unless they keep in step" (
  workers: Passes,
  steps: Steps,
  lag: Lag,
  is_last_ahead: Bool,
) {
  piece = book_bytes / steps
  samples = List.filled_by(workers * lag + steps, now => List.filled_by(workers, number => {
    done = now - lag * if is_last_ahead { workers - 1 - number } else { number }
    Seen {
      pid: 2 + number,
      own: reads(if 1 <= done <= steps { 1 } else { 0 }, piece),
      open: [at(done.clamp(0, steps) * piece, size: book_bytes)],
    }
  }))

  text = report_of(samples)
  expect text.contains("\n   Rereading: ") and text.contains("about {workers} passes")
}
