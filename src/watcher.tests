const inherited = Counts { read_calls: 4, read_bytes: 818, write_calls: 1, write_bytes: 9 }

// A program with two threads. Before each question, the second makes the next number of reads.
data Program { asker: Counts = Counts {}, helper: Counts = Counts {}, strays: List<u8> }

fn Program.run_on(edit self) {
  if not @strays.is_empty() { @helper.read_calls += @strays.remove(0) }
}

// A counter's text grows with its numbers, so no two looks need cost the same.
fn Program.look_at(edit self, counts: Counts) -> Look {
  cost = Counts { read_calls: 2, read_bytes: 90 + "{counts.read_bytes}".size }
  @asker = @asker.plus(cost)
  Look { counts, cost }
}

Program is OwnCounters {
  fn whole(edit self) -> Look {
    @run_on()
    @look_at(inherited.plus(@asker).plus(@helper))
  }

  fn thread(edit self, thread: Int) -> Look? {
    @run_on()
    match thread {
      1 => @look_at(@asker)
      2 => @look_at(@helper)
      else => none
    }
  }

  fn threads(edit self) -> List<Int> { [1, 3, 2] }
}

fn seen_as_inherited(strays: [u8]) -> Counts {
  var program = Program { strays: copy strays }
  Snapshot { whole, threads } = snapshot(edit program)
  var rest = whole
  for _, counts in threads { rest = rest.beyond(counts) }
  rest
}

test "looking at the counters hides nothing that was inherited" {
  expect seen_as_inherited([]) == inherited
}

test "nor do another thread's reads, wherever they fall" {
  var strays = List.filled(15, u8(0))
  for at in [each(0..5), each(0..10), each(0..15)] { strays[at] += 1 }
  expect seen_as_inherited(strays) == inherited
}

test "this program's own reads never pass for inherited ones" (strays: List<u8>) {
  never_still = List.filled(each(0, 100), u8(1))
  expect seen_as_inherited(strays + never_still).beyond(inherited) == Counts {}
}
