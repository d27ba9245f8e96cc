#!/bin/sh
# Real jobs in which one file has only a sliver of a step's tiny calls.
set -e
. "$(dirname "$0")/helpers.sh"

# Runs a shell line, whose tiny writes have to be found and not put down to its log.
spares_log() {
  rm -f book.html night.log
  "$PROGRAM" -o report sh -c "$1"
  has 'Tiny writes'
  lacks 'probably.*night.log'
}

seq 200000 >manuscript.txt
for chapter in $(seq 30); do seq 4000 >chapter$chapter.txt; done

cat >tag.sh <<'END'
n=0
while read -r line; do
  echo "<p>$line</p>" >>book.html
  n=$((n + 1))
  if [ $((n % 10000)) = 0 ]; then echo "done $n"; fi
done <manuscript.txt
END
cat >chapters.sh <<'END'
for chapter in $(seq 30); do
  echo "Converting chapter $chapter"
  while read -r line; do echo "<p>$line</p>" >>book.html; done <chapter$chapter.txt
done
END

# The shell has the log on several descriptors in turn. What the samples catch varies.
for _ in 1 2 3; do
  spares_log 'sh tag.sh >night.log 2>&1'
  has "probably from $here/manuscript.txt\$"
  [ "$(wc -l <night.log) $(wc -c <night.log) $(wc -l <book.html)" = '20 231 200000' ]

  spares_log 'bash chapters.sh >>night.log 2>&1'
  [ "$(wc -l <night.log) $(wc -l <book.html)" = '30 120000' ]
done

# Several processes of one step all see the log move.
cat >workers.sh <<'END'
for worker in 1 2 3 4 5 6 7 8; do
  for line in $(seq 60000); do
    echo "<p>$line</p>" >&3
    if [ $worker = 1 ] && [ $((line % 15000)) = 0 ]; then echo "done $line"; fi
  done &
done 3>/dev/null
wait
END
spares_log 'sh workers.sh >night.log 2>&1'

# Each part opens the log again, and writes to it between the book's lines.
cat >parts.sh <<'END'
tag() {
  line=0
  while [ $((line += 1)) -le "$1" ]; do echo "<p>$line</p>" >>book.html; done
}
END

# Its offset leaps from 0 over all that's there already.
spares_log '. ./parts.sh; seq 3000 >night.log
  for part in $(seq 150); do { tag 500; echo halfway; tag 500; } >>night.log; done'

# It's begun again each time, so its offset really does go back.
spares_log '. ./parts.sh
  for part in $(seq 15); do { echo begun; tag 9000; echo halfway; tag 9000; } >night.log; done'

# It has a large part of the bytes, in a few calls: now and then, and through a buffer.
cat >bursts.pl <<'END'
open BOOK, ">book.html" or die;
for (1 .. 2000000) { syswrite BOOK, "x"; syswrite STDOUT, "y" x 900001 unless $_ % 125000 }
END
spares_log 'perl bursts.pl >night.log'
has "probably to $here/book.html\$"

cat >buffered.pl <<'END'
open BOOK, ">book.html" or die;
for (1 .. 2000000) { syswrite BOOK, "x"; print "line $_ is fine\n" }
END
spares_log 'perl buffered.pl >night.log'
has "probably to $here/book.html\$"

# The same for reads.
cat >compare.pl <<'END'
open LOG, "night.log" or die; open TEXT, "manuscript.txt" or die;
sysread TEXT, $byte, 1 while <LOG> and $. < 1000000;
END
"$PROGRAM" -o report perl compare.pl
has "probably from $here/manuscript.txt\$"
lacks 'probably.*night.log'

# On most disks, a log that's created just after the busy file is deleted gets that one's inode.
cat >scratch.pl <<'END'
open WORK, ">work.tmp" or die; syswrite WORK, "x" for 1 .. 1000000; close WORK; unlink "work.tmp";
open LOG, ">night.log" or die;
for (1 .. 5) { syswrite LOG, "done\n"; select undef, undef, undef, 0.03 }
END
spares_log 'perl scratch.pl'
has "probably to $here/work.tmp\$"

# A small file that's gone through many times in each sample is still named.
"$PROGRAM" -o report perl -e 'open BOOK, "+>book.html" or die;
  for (1 .. 2000) { sysseek BOOK, 0, 0; syswrite BOOK, "x" for 1 .. 500 }
  for (1 .. 2000) { sysseek BOOK, 0, 0; 1 while sysread BOOK, $byte, 1 }'
grep -A2 'Tiny writes' report | grep -q "probably to $here/book.html\$"
grep -A2 'Tiny reads' report | grep -q "probably from $here/book.html\$"

# A file that's read through, and corrected here and there, has the reads and not the writes.
cp manuscript.txt draft.txt
"$PROGRAM" -o report perl -e 'open DRAFT, "+<draft.txt" or die; open BOOK, ">book.html" or die;
  while (sysread DRAFT, $byte, 1) {
    syswrite BOOK, $byte;
    unless (++$done % 2000) { sysseek DRAFT, -1, 1; syswrite DRAFT, $byte }
  }'
lacks "probably to $here/draft.txt"
has "probably from $here/draft.txt\$"
has "probably to $here/book.html\$"

# A log that really gets the writes is named.
cat >check.sh <<'END'
n=0
while read -r line; do
  echo "line $line is fine"
  n=$((n + 1))
  if [ $((n % 10000)) = 0 ]; then echo "$n" >>milestones.txt; fi
done <manuscript.txt
END
"$PROGRAM" -o report sh -c 'sh check.sh >night.log 2>&1'
has "probably to $here/night.log\$"
lacks milestones
[ "$(wc -l <night.log)" = 200000 ]
