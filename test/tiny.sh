#!/bin/sh
# Real processes that make tiny reads and writes.
set -e
. "$(dirname "$0")/helpers.sh"

head -c 1000000 /dev/zero >manuscript
echo notes >notes

# The files are named, and one that's merely open isn't.
"$PROGRAM" -o report sh -c 'dd if=manuscript of=proof bs=1 status=none 5<notes; true'
has '^1\. dd: '
has "probably from $here/manuscript\$"
has "probably to $here/proof\$"
lacks "$here/notes"

# Nor is a log that creeps along while the calls go elsewhere.
"$PROGRAM" -o report python3 -c '
import os
log = os.open("log", os.O_WRONLY | os.O_CREAT)
sink = os.open("/dev/null", os.O_WRONLY)
for call in range(1000000):
    os.write(log if call % 1000 == 0 else sink, b"x")'
has 'Tiny writes: '
lacks 'probably'

# Nor a file that's read without moving its offset.
"$PROGRAM" -o report python3 -c '
import os
book = os.open("manuscript", os.O_RDONLY)
for at in range(1000000):
    os.pread(book, 1, at)'
has 'Tiny reads: '
lacks "$here/manuscript"

# A temporary file that has already been deleted is still accounted for.
"$PROGRAM" -o report sh -c 'exec >gone; rm gone; dd if=manuscript bs=1 status=none'
has 'probably to a deleted file'

# A merge works through 20 parts of one file side by side, with a descriptor for each.
"$PROGRAM" -i 2ms -o report perl -e '
  for (0 .. 19) { open $parts[$_], "manuscript" or die; sysseek $parts[$_], 50000 * $_, 0 }
  for (1 .. 50000) { sysread $_, $byte, 1 for @parts }'
has "probably from $here/manuscript\$"
lacks '[Rr]ereading:'

# A script that shows its progress in its title is still one step, until it becomes another.
cat >titled.pl <<'END'
open BOOK, "manuscript" or die;
select undef, undef, undef, 0.2;
while (sysread BOOK, $byte, 1) { $0 = "convert: byte $done" unless ++$done % 10 }
exec "perl", "next.pl";
END
echo 'open PROOF, ">proof" or die; syswrite PROOF, "x" for 1 .. 500000' >next.pl
"$PROGRAM" -o report perl titled.pl
lacks 'convert: byte'
grep -A3 '\. perl titled.pl: ' report | grep -q "probably from $here/manuscript\$"
grep -A9 '\. perl next.pl: ' report | grep -q "probably to $here/proof\$"

# The same copy with a buffer is no offense.
"$PROGRAM" -o report dd if=manuscript of=proof bs=64k status=none
has 'No tiny transfers or rereading'

# A loop of brief programs is listed, with a word on the reads that each makes as it starts.
"$PROGRAM" -o report sh -c 'for _ in $(seq 2000); do /bin/true; done'
grep -A7 '\. unsampled work by the children of sh' report | grep -q '^     .*as it starts'

# Two scripts in a deep folder each have their whole path, and a script's text is cut.
folder=agency/manuscripts/conversion/scripts/second-edition
mkdir -p $folder
seq 150000 >book.txt
echo 'open BOOK, "book.txt" or die; 1 while sysread BOOK, $letter, 1' |
  tee $folder/count.pl >$folder/index.pl
"$PROGRAM" -o report sh -c "perl $folder/count.pl; perl $folder/index.pl
  perl -e 'open BOOK, q(book.txt) or die; 1 while sysread BOOK, \$letter, 1'" </dev/null
has "^[0-9]\. perl $folder/count.pl: "
has "^[0-9]\. perl $folder/index.pl: "
has '^[0-9]\. perl -e open BOOK, q(book.txt) or die; 1 while sysread BO\.\.\.: '

# A script that changes its title, and then becomes one in that folder, is two steps.
cat >first.pl <<'END'
open OUT, ">", "book.html" or die;
select undef, undef, undef, 0.3;
for (1 .. 50) { $0 = "chapter $_"; syswrite OUT, "four" for 1 .. 400; select undef, undef, undef, 0.01 }
select undef, undef, undef, 0.3;
exec "perl", "agency/manuscripts/conversion/scripts/second-edition/proofs.pl";
END
cat >$folder/proofs.pl <<'END'
open OUT, ">", "proof.txt" or die;
select undef, undef, undef, 0.3;
for (1 .. 50) { syswrite OUT, "four" for 1 .. 400; select undef, undef, undef, 0.01 }
select undef, undef, undef, 0.3;
END
"$PROGRAM" -o report perl first.pl </dev/null
has '^  writes  40,000 calls averaging 4.0 B$'
lines 2 '^[0-9]\. '
has '^[0-9]\. perl first.pl: '
has "^[0-9]\. perl $folder/proofs.pl: "
lines 1 "probably to $here/book.html\$"
lines 1 "probably to $here/proof.txt\$"

# A finding takes 1,000 calls, of under 1 KiB each.
echo 'open OUT, ">", "out.txt" or die; syswrite OUT, "x" x $ARGV[0] for 1 .. $ARGV[1]' >put.pl
put() { "$PROGRAM" -i 1h -o report perl put.pl "$@" </dev/null; }
put 1023 1000
has '^  writes  1,000 calls averaging 1023.0 B$'
lines 1 'Tiny writes:'
put 1024 1000
has '^  writes  1,000 calls averaging 1.0 KiB$'
lacks 'Tiny writes:'
put 1 999
has '^  writes  999 calls averaging 1.0 B$'
lacks 'Tiny writes:'
