// Jobs whose passes over a book are known, and how sure the report is that they reread it.
import random
import ./counts { Count }
import ./prices { Prices }
import ./report { report }
import ./scenes { Seen, at, profile_of, reads }

const book_bytes = 12 << 20

data Range { from: Count, size: Count }

// One process reads all the ranges, or each has its own. Every sample also has this many eighths of
// a MiB from a pipe.
data Reader { is_one_process: Bool, from_pipe: u8 }

// Each range is read from its start to its end, in this many samples.
fn Reader.report(self, ranges: [Range], pieces: Size) -> Text {
  var samples: List<List<Seen>> = [[Seen { open: [at(0, size: book_bytes)] }]]
  for number, range in ranges {
    piece = range.size / pieces
    for done in 1..=pieces {
      samples.push([
        Seen {
          pid: if @is_one_process { 2 } else { 2 + number },
          own: reads(1, piece).plus(reads(@from_pipe, 128 << 10)),
          open: [at(range.from + done * piece, size: book_bytes)],
          has_stream: true,
        },
      ])
    }
  }

  report(profile_of(samples), Prices { read_ns: 300, write_ns: 400, mebibyte_ns: 90_000 })
}

type Pieces = Int where 1 <= it <= 12

// A shuffle of a number in between can come out as a few passes that skip a little, which is the
// limit that README.md gives.
test "chapters that are read once each are never certain to be reread, whatever their order" (
  reader: Reader,
  pieces: Pieces,
  seed: u32,
) {
  number = each(2, 3, 4, 32, 64)
  size = book_bytes / number
  var chapters = List.filled_by(number, n => Range { from: n * size, size })
  var rng = random.new(u64(seed))
  if each(true, false) { rng.shuffle(edit chapters) } else { chapters.reverse() }

  text = reader.report(chapters, pieces)
  expect not text.contains("Rereading")
  expect text.count("out of order") == text.count("Possible rereading: ")
}

type Passes = Int where 2 <= it <= 6
type Steps = Int where 8 <= it <= 40

test "passes that the samples follow are certain, over the whole book or any part of it" (
  reader: Reader,
  passes: Passes,
  steps: Steps,
) {
  parts = each(1, 2, 6)
  size = book_bytes / parts
  range = Range { from: each(0, book_bytes - size), size }
  text = reader.report(List.filled(passes * parts, range), steps)
  expect text.count("\n   Rereading: ") == 1 and not text.contains("out of order")
}
