// Programs that keep going back in one file, and whether it's named for rereading.
import ./report { report }
import ./scenes { Seen, at, profile_of, reads, usual_prices }

// /books/1 is on this descriptor, at each of the offsets in turn, while much else is read. It's on
// standard input as well, if `is_input_too`.
fn is_named(command: Text, number: Int, offsets: [u16], is_input_too: Bool = false) -> Bool {
  racing: List<u16> = [900, 700, 800, 500, 600, 300]
  samples = (offsets + racing).map(offset => {
    script = at(offset, size: 1 << 16)
    var numbered = Map.of_pairs([(number, script)])
    if is_input_too { numbered[0] = script }
    Seen { command, own: reads(10_000, 4096), numbered }.alone()
  })

  report(profile_of(samples), usual_prices).contains("probably from /books/1")
}

// bash keeps its script on 255, and other shells on 10 or just above.
test "a shell's own script is never named for rereading, however its offset moves" (
  offsets: List<u16>,
  is_input_too: Bool,
) {
  shell = each("bash", "/bin/sh", "dash -e", "zsh -o errexit")
  (rest, number) =
    each(("1", 10), ("./1 chapter", 11), ("../books/1", 254), ("link", 255), ("", 0), ("-s a", 10))
  expect not is_named("{shell} {rest}", number, offsets, is_input_too)
}

test "any other file is, whether a shell reads it or another program's script has its name" {
  (command, number) = each(
    ("bash convert.sh 1", 0),
    ("bash convert.sh 1", 10),
    ("bash scripts/1", 3),
    ("bash -c 1", 10),
    ("bash -s 1", 3),
    ("perl 1", 10),
    ("grep a 1", 255),
  )

  expect is_named(command, number, [])
}
