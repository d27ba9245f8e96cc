const zombie = "2325 (sh) Z 2322 2314 1421 0 -1 4227084 66 77 0 1 5 6 7 8 20 0 1 0 36189 0 0 -1 0 0 0 0 0 0 0 0\n"

test "reads a status" {
  expected = Status {
    name: "sh",
    parent: 2322,
    start_time: 36189,
    is_exiting: true,
    kernel_ms: 60,
    children_kernel_ms: 80,
    children_faults: 77,
  }

  expect parse_status(zombie) == ('Z', expected)
}

test "reads where a program was loaded, unless Linux doesn't show it" {
  head = "9653 (cat) R 9643 9643 1429 0 -1 4194304 101 0 0 0 0 0 0 0 20 0 1 0 34170 3133440 385 -1"
  expect parse_status("{head} 4096 8192 65536 0 0 0 0 0\n")?.1.image
    == Image { code_start: 4096, code_end: 8192, stack_start: 65536 }
  expect parse_status("{head} {each("1 1 0", "0 0 0")} 0 0 0 0 0\n") is some((_, hidden))
    and hidden.image is none
}

test "reads whether SIGCHLD is ignored, and not whether it's pending, blocked or caught" {
  head = "7 (perl) S 3 7 7 0 -1 4194304 1 2 3 4 5 6 7 8 20 0 1 0 99 0 0 -1 0 0 0 0 0"
  signal = each(1..=31)
  status = parse_status("{head} 65536 65536 {1 << (signal - 1)} 65536 0\n")?.1
  expect status?.ignores_sigchld == (signal == 17)
}

test "a process's name can't pass for its other fields" (name: Text) {
  for hostile in [name, "a) R 1 (b"] {
    text = "7 ({hostile}) S 3 7 7 0 -1 4194304 1 2 3 4 5 6 7 8 20 0 1 0 99 0 0 -1 0 0 0 0 0 0 0 0\n"
    (state, status) = parse_status(text) else panic("it wasn't read")
    expect state == 'S' and status.name == hostile and status.parent == 3 and not status.is_exiting
  }
}

test "reads the calls and their bytes, and not the disk's traffic" {
  text = "rchar: 1\nwchar: 2\nsyscr: 3\nsyscw: 4\nread_bytes: 5\nwrite_bytes: 6\n"
  expect parse_counters(text)
    == Counts { read_bytes: 1, write_bytes: 2, read_calls: 3, write_calls: 4 }
}

expect parse_status("2325 (sh) S 2322") is none
expect parse_counters("rchar: 1\nwchar: 2\nsyscr: 3\n") is none
expect parse_counters("rchar: -1\nwchar: 2\nsyscr: 3\nsyscw: 4\n") is none
expect parse_position("pos:\t12\nflags:\t0100000\nmnt_id:\t32\n") == (:read_only, 12, false)
expect parse_position("pos:\t0\nflags:\t02102001\n") == (:write_only, 0, true)
expect parse_position("pos:\t-4096\nflags:\t02\n") is none
expect is_about_another("pos:\t12\nino:\t7\n", 8)
expect not is_about_another("pos:\t12\nino:\t7\n", 7)
expect not is_about_another("pos:\t12\nino:\t18446744073709551615\n", -1)
expect not is_about_another("pos:\t12\n", 7)
expect parse_command("sh\0-c\0\0") == ["sh", "-c", ""]
expect parse_command("nginx: worker") == ["nginx: worker"]
expect parse_command("").is_empty()

test "an odd failure is tried again, and believed the second time" {
  var tries = 0
  answer = look<Int>(() => {
    tries += 1
    fail io.error("stat", if tries == 1 { :other } else { :missing })
  })

  expect answer is :gone
  expect look<Int>(() => fail io.error("stat", :denied)) is :denied
  expect look<Int>(() => fail io.error("stat", :too_many)) fails io.Error { reason: :too_many, .. }
}
