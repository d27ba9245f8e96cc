#!/bin/sh
# Real processes that inherit a file, and others that each open it for themselves.
set -e
. "$(dirname "$0")/helpers.sh"

seq 4000000 >ms.txt

# The parent reads the file once, and hands its lines to two workers.
cat >pool.py <<'END'
import multiprocessing
with open('ms.txt') as book, multiprocessing.Pool(2) as pool:
    print(sum(pool.imap(len, book, 2000)))
END
[ "$("$PROGRAM" -o report python3 pool.py </dev/null)" = 30888896 ]
lacks '[Rr]ereading:'

# Only the first of these reads it.
"$PROGRAM" -o report sh -c 'exec 3<ms.txt; sed s/1/a/ <&3 | sed s/2/b/ | sed s/3/c/ >out.txt' </dev/null
lacks '[Rr]ereading:'

# Workers that each open it and read it through do reread it.
seq 1000000 >ms.txt
cat >workers.pl <<'END'
for $worker (0 .. 2) {
  next if fork;
  select undef, undef, undef, 0.25 * $worker;
  open BOOK, "ms.txt" or die;
  select undef, undef, undef, 0.01 while sysread BOOK, $piece, 65536;
  exit;
}
1 while wait > 0;
END
"$PROGRAM" -o report perl workers.pl </dev/null
has '^   Rereading: '
has 'about 3 passes'
has "probably from $here/ms.txt\$"

# A parent's passes are counted once, though its child has the file too and reads as much.
head -c 4194304 /dev/zero >book.txt
cat >shared.pl <<'END'
open BOOK, "book.txt" or die;
pipe FROM, TO or die;
if (!fork) { close TO; 1 while sysread FROM, $piece, 65536; exit }
close FROM; select undef, undef, undef, 0.1;
for (1 .. 3) {
  sysseek BOOK, 0, 0;
  while (sysread BOOK, $piece, 65536) { syswrite TO, $piece; select undef, undef, undef, 0.008 }
}
close TO; wait;
END
"$PROGRAM" -o report perl shared.pl </dev/null
lines 1 '^   Rereading: '
has 'about 3 passes over 4.0 MiB$'
lines 1 "probably from $here/book.txt\$"
