#!/bin/sh
# Real jobs with a log, which is named only for a step that writes to it.
set -e
. "$(dirname "$0")/helpers.sh"

cat >night.sh <<'END'
seq 200000 >manuscript.txt
{ echo "Conversion started"; bash tag.sh; } >night.log
wc -c <night.log
END
cat >tag.sh <<'END'
while IFS= read -r line; do echo "<p>$line</p>" >>book.html; done <manuscript.txt
END
cat >parts.sh <<'END'
seq 6000 >chapter.txt
{
  seq 4000
  for part in $(seq 40); do dd if=chapter.txt of=/dev/null bs=1 status=none; done
} >night.log 2>&1
wc -c <night.log
END

# What the samples catch varies from run to run.
for _ in 1 2 3; do
  # The shell moves the log to another descriptor and back for each line.
  output=$("$PROGRAM" -o report sh night.sh)
  [ "$output" = 19 ]
  has 'Tiny writes'
  lacks 'probably.*night.log'

  # Each brief copy inherits a log that already has some text.
  output=$("$PROGRAM" -o report sh parts.sh)
  [ "$output" = 18893 ]
  has 'Tiny writes'
  lacks 'probably.*night.log'
done

# A log that a step does work through is named.
"$PROGRAM" -o report sh -c '
  { echo started; dd if=manuscript.txt bs=1 status=none; } >night.log 2>&1'
has "probably to $here/night.log\$"

# A descriptor flits between a busy file and an idle one, in each direction, and so changes files
# while it's being sampled. The idle ones take neither the busy ones' offsets nor their place.
echo idle >notes
"$PROGRAM" -i 5ms -o report python3 -c '
import os
book, notes = os.open("manuscript.txt", os.O_RDONLY), os.open("notes", os.O_RDONLY)
proof, log = os.open("proof", os.O_WRONLY | os.O_CREAT), os.open("night.log", os.O_WRONLY)
source, sink = 30, 31
for call in range(500000):
    os.dup2(book, source)
    os.dup2(proof, sink)
    if call % 100 == 0:
        os.lseek(source, 0, os.SEEK_SET)
        os.lseek(sink, 0, os.SEEK_SET)
    os.write(sink, os.read(source, 1))
    os.dup2(notes, source)
    os.dup2(log, sink)
    sum(range(60))'
lacks "$here/notes"
lacks "$here/night.log"
has "probably from $here/manuscript.txt\$"
has "probably to $here/proof\$"

# Two steps share the log, and the one whose tiny writes go to a pipe keeps pace with its offset.
"$PROGRAM" -o report sh -c '
  { dd if=manuscript.txt bs=1 status=none | tr 1 2; } >night.log 2>&1'
has 'Tiny writes'
has "probably from $here/manuscript.txt\$"
lacks 'probably.*night.log'
