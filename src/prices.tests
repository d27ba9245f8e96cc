test "an interrupted round doesn't raise a price, and a byte's price leaves out its call's" {
  calm = Round {
    tiny_reads_ns: 200 * tiny_calls,
    tiny_writes_ns: 500 * tiny_calls,
    bulk_reads_ns: 200 * bulk_calls + 90_000 * bulk_mebibytes,
  }

  timed = [
    Round { ..calm, tiny_reads_ns: 9_000_000 },
    Round { ..calm, tiny_writes_ns: 9_000_000, bulk_reads_ns: 9_000_000 },
  ]

  expect prices_from(timed) == Prices { read_ns: 200, write_ns: 500, mebibyte_ns: 90_000 }
}

test "a petabyte has a price, even on a slow machine" {
  slow = Prices { read_ns: 0, write_ns: 0, mebibyte_ns: 10_000_000 }
  expect slow.reading_us(Transfers { bytes: 1 << 50 }) == 10_000 << 30
}
