// A job can give a sparse file any size, and seek anywhere in it, at no cost.
import ./counts { Count }
import ./kernel { Access, Descriptor }
import ./prices { Prices }
import ./report { report }
import ./scenes { Seen, at, profile_of, reads, usual_prices, writes }

type Place = start | near | far | last

table offset(place: Place) -> Count {
  :start => 0
  :near  => 5000
  :far   => 1 << 62
  :last  => Int.max_value()
}

data Open {
  is_first: Bool,
  offset: Place,
  size: Place,
  access: Access,
  is_appending: Bool,
  is_glimpsed: Bool,
}

fn Open.descriptor(self) -> Descriptor {
  file = if @is_first { 1 } else { 2 }
  Descriptor { ..at(offset(@offset), file, offset(@size), @access), is_appending: @is_appending }
}

fn check_reported(samples: [List<Open>], each_of: Count) {
  own = reads(2000, each_of, kernel_ms: 900).plus(writes(2000, each_of))
  scene = List.filled_by(2 * samples.size, n => {
    open = samples[n % samples.size]
    Seen {
      pid: 2 + n / samples.size,
      own,
      open: open.filter(it => not it.is_glimpsed).map(it => it.descriptor()),
      glimpsed: open.filter(it => it.is_glimpsed).map(it => it.descriptor().file),
    }.alone()
  })

  text = report(profile_of(scene), Prices { ..usual_prices, mebibyte_ns: 9_000_000 })
  expect text.contains("({scene.size.with_noun("sample", "samples")})")
}

test "there's a report, whatever the job's offsets and sizes" (samples: List<List<Open>>) {
  check_reported(samples, each(1, 1 << 16))
}

test "there's a report when one file goes back and forth between two extremes" (a: Open, b: Open) {
  length = each(1, 10)
  turns = [a, b, a, b].flat_map(open => List.filled(length, List.filled(1, open)))
  check_reported(turns, each(1, 1 << 16))
}

// Writing to /dev/null costs nothing, so a job can do this much in 15 seconds.
test "there's a report of 500 PB in calls of the largest size" {
  own = writes(230_000_000, 0x7fff_f000)
  expect report(profile_of([[Seen { own }]]), usual_prices)
    .contains("writes  230,000,000 calls averaging 2.0 GiB")
}

type CallSize = Int where 0 <= it <= 0x7fff_f000  // Linux moves no more than this in one call.

test "there's a report, however much the calls moved" (calls: u32, each_of: CallSize) {
  own = reads(calls, each_of).plus(writes(calls, each_of))
  expect report(profile_of([[Seen { own }]]), usual_prices).contains("(1 sample)")
}
