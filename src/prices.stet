// Measures what a call costs on this machine, with a scratch file that has no name.
import file_changes
import io
import unix
import ./counts { Count, Transfers }

// The size of the buffer that would replace tiny transfers.
pub const buffer_bytes = 64 << 10

// Each is processor time, with the data in the page cache.
pub data Prices { read_ns: Count, write_ns: Count, mebibyte_ns: Count }

pub fn Prices.reading_us(self, transfers: Transfers) -> Count {
  copying_ns = (transfers.bytes / 1024).mul_div(@mebibyte_ns, 1024, :floor)
    else panic("no job reads for centuries")
  (transfers.calls * @read_ns + copying_ns) / 1000
}

const rounds = 9
const tiny_calls = 2048
const bulk_mebibytes = 4
const bulk_calls = (bulk_mebibytes << 20) / buffer_bytes

// How long one round of each kind of call took.
data Round { tiny_reads_ns: Count, tiny_writes_ns: Count, bulk_reads_ns: Count }

pub fn measure(folder: Path) -> Prices {
  // It opens no file but those that it makes, which have no name.
  claim never uses files except [files.read, file_changes.create_unnamed, io.File.write_at]
  claim before io.File.write_at(file, _, _) {
    any file_changes.create_unnamed returned made { identical(file, made) }
  }

  tiny = file_changes.create_unnamed(folder)
  bulk = file_changes.create_unnamed(folder)
  var byte = List.filled(1, u8('x')), buffer = List.filled(buffer_bytes, u8('x'))
  for call in 0..bulk_calls { bulk.write_at(call * buffer_bytes, buffer) }

  var timed = List<Round>()
  for round in 0..rounds {
    start = round * tiny_calls  // Each round's writes extend the file, as a job's mostly do.
    tiny_writes_ns = time(tiny_calls, call => tiny.write_at(start + call, byte))
    tiny_reads_ns = time(tiny_calls, call => read_once(tiny, start + call, edit byte))
    bulk_reads_ns = time(bulk_calls, call => read_once(bulk, call * buffer_bytes, edit buffer))
    timed.push(Round { tiny_reads_ns, tiny_writes_ns, bulk_reads_ns })
  }

  prices_from(timed)
}

// `File.read_at` may suspend the task, and what that costs would be counted in the price.
fn read_once(file: io.File, at: Size, edit into: [u8]) {
  match Disk.read_at(file.handle, at, edit into) {
    :ok(size) => if size != into.size { fail file.error(:changed) }
    :failed(reason) => fail file.error(reason)
  }
}

fn time(calls: Size, call: fn(Size) fails io.Error) -> Count {
  start = Process.read_clock(:thread)
  for number in 0..calls { call(number) }
  Process.read_clock(:thread) - start
}

// Interruptions only ever add time, so the quickest round of each kind is the truest.
fn prices_from(timed: [Round]) -> Prices {
  read_ns = quickest(timed, round => round.tiny_reads_ns) / tiny_calls
  copying_ns = max(quickest(timed, round => round.bulk_reads_ns) - bulk_calls * read_ns, 0)
  Prices {
    read_ns,
    write_ns: quickest(timed, round => round.tiny_writes_ns) / tiny_calls,
    mebibyte_ns: copying_ns / bulk_mebibytes,
  }
}

fn quickest(timed: [Round], kind: fn(Round) -> Count) -> Count {
  timed.map(kind).min() else panic("there's always a round")
}
