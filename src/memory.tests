// Long jobs with many files: what the profile holds on to, and what it can still tell.
import bytes
import ./counts { Count, Direction }
import ./kernel { Descriptor }
import ./prices { Prices }
import ./report { report }
import ./scenes { Seen, at, profile_of, reads, usual_prices, writes }

const mebibyte = 1 << 20

// What a file's offset does from sample to sample.
type Use = idle | creeping | jumping

fn descriptor(use: Use, file: Int, sample: Size, direction: Direction) -> Descriptor {
  offset = match use {
    :idle => 0
    :creeping => 10 * sample
    :jumping => (1 + sample * 618 % 1000) * 1000
  }

  match direction {
    :reading => at(offset, file)
    :writing => at(offset, file, access: :write_only, modified: offset)
  }
}

type Length = Int where 1 <= it <= 10

// A job whose calls are tiny for one sample, and then large for `length`.
data Job { direction: Direction, uses: [Use; 4], length: Length, has_stream: Bool }

// Returns this many rounds of that. The files take turns at the uses.
fn Job.samples(self, rounds: Size, files: Size) -> List<Seen> {
  List.filled_by(rounds * (@length + 1), n => {
    each_of = if n % (@length + 1) == 0 { 100 } else { mebibyte }
    Seen {
      own: if @direction == :reading { reads(2000, each_of) } else { writes(2000, each_of) },
      open: List.filled_by(files, file => descriptor(@uses[file % 4], file, n, @direction)),
      has_stream: @has_stream,
    }
  })
}

fn memory_after(samples: [Seen]) -> Int {
  profile = profile_of(samples.map(seen => seen.alone()))
  bytes.memory_size(profile) else panic("a profile can be measured")
}

test "a change of size costs a few hundred bytes, whatever is done with the open files" (job: Job) {
  files = each(1, 24)
  growth = memory_after(job.samples(30, files)) - memory_after(job.samples(20, files))
  expect growth <= 20 * 400
}

test "a process that has ended costs nothing for the files that it only had open" (job: Job) {
  samples = Job { ..job, uses: [:idle; 4] }.samples(1, each(1, 24))
  bare = samples.map(seen => Seen { ..seen, open: seen.open.first_items(1) })
  next: List<Seen> = [Seen { pid: 3 }]
  expect memory_after(samples + next) == memory_after(bare + next)
}

fn report_on(samples: [Seen]) -> Text {
  profile = profile_of(samples.map(seen => seen.alone()))
  report(profile, Prices { ..usual_prices, mebibyte_ns: 1_000_000 })
}

test "every call and byte is in the totals, however often the size changes" (job: Job) {
  samples = job.samples(20, 8)
  profile = profile_of(samples.map(seen => seen.alone()))
  stretches = profile.steps().flat_map(step => step.stretches(job.direction))
  expect stretches.size == 40 and stretches.sum(it => it.transfers.calls) == 2000 * samples.size
  expect stretches.sum(it => it.transfers.bytes) == 20 * 2000 * (100 + job.length * mebibyte)
}

// In this many long stretches, a job reads 2,000 MiB a sample with twelve files of 1 MiB open.
fn rereading_report(rounds: Size, uses: [Use; 4]) -> Text {
  report_on(Job { direction: :reading, uses, length: 10, has_stream: false }.samples(rounds, 12))
}

test "rereading that names no file is found in every stretch, beside files that creep" {
  text = rereading_report(40, [:idle, :creeping, :creeping, :creeping])
  expect text.contains("Rereading: 780.8 GiB that") and text.contains("1.00 to 440.00 s: far more")
}

test "rereading that names its files isn't found a second time in any stretch" {
  text = rereading_report(each(1, 40), [:jumping, :jumping, :idle, :jumping])
  expect text.contains("Possible rereading") and not text.contains("far more")
}

test "passes are counted across stretches, and only the large ones' calls are priced with them" {
  samples = List.filled_by(41, n => Seen {
    own: if n % 2 == 0 { reads(1024, 512) } else { reads(128, 4096) },
    open: [at(n % 8 * mebibyte / 2, size: 4 * mebibyte)],
  })

  expect report_on([Seen { own: reads(1, 4096, kernel_ms: 900) }] + samples).contains("""
       Rereading: 16.0 MiB that had been read before (save 16 ms)
         2.00 to 42.00 s: about 5 passes over 4.0 MiB
         probably from /books/1
    """)
}
