#!/bin/sh
# Real processes that read the same data again, and others that only read a lot.
set -e
. "$(dirname "$0")/helpers.sh"

head -c 4000000 /dev/urandom >manuscript

# One process rewinds, in calls that aren't tiny.
"$PROGRAM" -o report python3 -c '
import os
book = os.open("manuscript", os.O_RDONLY)
for _ in range(1000):
    os.lseek(book, 0, os.SEEK_SET)
    while os.read(book, 8192):
        pass'
has 'Possible rereading: '
has 'passes over 3.8 MiB'
has "probably from $here/manuscript\$"
passes=$(sed -n 's/.*about \([0-9]*\) passes.*/\1/p' report)
[ "$passes" -gt 700 ] && [ "$passes" -le 1010 ] || { echo "$passes passes, not 1000"; exit 1; }

# A loop starts a new process for each pass.
"$PROGRAM" -i 2ms -o report sh -c 'for _ in $(seq 100); do sha256sum manuscript; done >/dev/null'
has '\. sha256sum ([0-9]* processes)'
has "probably from $here/manuscript\$"

# No offset moves, so no file is named.
"$PROGRAM" -i 2ms -o report python3 -c '
import os
os.closerange(3, 1024)  # An inherited pipe could be where the bytes come from.
book = os.open("manuscript", os.O_RDONLY)
for _ in range(2000):
    os.pread(book, 4000000, 0)' </dev/null >/dev/null 2>&1
has 'far more than its open files hold'
lacks "$here/manuscript"

# Each call lasts several samples, so most samples show none.
truncate -s 100M large
"$PROGRAM" -i 2ms -o report python3 -c '
import os
os.closerange(3, 1024)
book = os.open("large", os.O_RDONLY)
whole = bytearray(100 << 20)
for _ in range(150):
    os.preadv(book, [whole], 0)' </dev/null >/dev/null 2>&1
has 'far more than its open files hold'

# As much is read from a pipe, with the manuscript open but idle.
"$PROGRAM" -o report sh -c 'head -c 2000000000 /dev/zero | cat 5<manuscript >/dev/null'
lacks '[Rr]ereading:'
lacks "$here/manuscript"

# One pass over a large file.
truncate -s 300M archive
"$PROGRAM" -i 2ms -o report dd if=archive of=/dev/null bs=8k status=none
lacks '[Rr]ereading:'

# Two scripts make one pass each, and their interpreter has an option with a value.
echo 'open BOOK, "archive" or die; 1 while sysread BOOK, $piece, 1100' | tee count.pl >index.pl
"$PROGRAM" -i 2ms -o report sh -c 'perl -I . count.pl; perl -I . index.pl'
lacks '[Rr]ereading:'

# One script makes every pass, though that value differs each time.
seq 2000000 >lines
echo '{ total += length($0) }' >chapter.awk
"$PROGRAM" -i 2ms -o report sh -c 'for n in 1 2 3 4 5; do awk -v n=$n -f chapter.awk lines; done'
has '\. awk -f chapter.awk (5 processes)'
has "probably from $here/lines\$"

# One pass over each of some volumes that have the same size and date, and on most disks one inode.
"$PROGRAM" -i 2ms -o report sh -c '
  for volume in 1 2 3; do
    truncate -s 50M volume$volume
    touch -d 2020-01-01 volume$volume
    sha256sum volume$volume
    rm volume$volume
  done >/dev/null'
lacks '[Rr]ereading:'

# One pass in tiny reads, and then one over another file that's too quick for any sample to catch.
seq 200000 >manuscript.txt
head -c 8000000 /dev/zero >cover.bin
cat >once.pl <<'END'
open TEXT, "manuscript.txt" or die; 1 while sysread TEXT, $byte, 1; close TEXT;
open COVER, "cover.bin" or die; $size += $got while $got = sysread COVER, $piece, 65536; close COVER;
select undef, undef, undef, 0.1;
print "$size\n";
END
for _ in 1 2 3 4 5; do
  python3 -c '
import subprocess, sys
subprocess.run(sys.argv[1:], check=True)  # This closes any inherited pipe, which would hide the fault.
' "$PROGRAM" -o report sh -c 'perl once.pl </dev/null' >size 2>&1
  [ "$(cat size)" = 8000000 ]
  has "probably from $here/manuscript.txt\$"
  lacks '[Rr]ereading:'
done

# A book's chapters are read once each, out of order, beside artwork from a pipe or from many files.
# Each chapter is read in this many pieces, with a pause after each.
head -c 4194304 /dev/zero >book
for plate in $(seq 0 63); do truncate -s 4M plate$plate; done
cat >order.pl <<'END'
($artwork, $pieces) = @ARGV;
open BOOK, "book" or die;
open ART, "head -c 268435456 /dev/zero |" or die if $artwork eq "pipe";
for $n (0 .. 63) {
  sysseek BOOK, ($n * 37 % 64) * 65536, 0;
  open ART, "plate$n" or die if $artwork eq "files";
  read ART, $plate, 4194304;
  close ART if $artwork eq "files";
  for (1 .. $pieces) { sysread BOOK, $piece, 65536 / $pieces; select undef, undef, undef, 0.004 }
}
END
for how in 'pipe 1' 'files 1' 'pipe 8'; do
  "$PROGRAM" -i 2ms -o report perl order.pl $how </dev/null
  lacks 'Rereading'
  has '^   Possible rereading: '
  has 'out of order'
  has "probably from $here/book\$"
done

# Passes that the samples follow are certain.
"$PROGRAM" -o report perl -e '
  open BOOK, "book" or die;
  for (1 .. 4) { sysseek BOOK, 0, 0; select undef, undef, undef, 0.005 while sysread BOOK, $_, 65536 }'
has '^   Rereading: '
lacks 'out of order'
