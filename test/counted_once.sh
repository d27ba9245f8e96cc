#!/bin/sh
# However a job arranges its processes, each of its reads and writes is counted once.
set -e
. "$(dirname "$0")/helpers.sh"

python=$(real_python)

# Every program makes some reads of its own as it starts. So this runs the job without the tool, and
# prints the reads that Linux counted for it and its orphans, as a report would word them.
reads_alone() {
  "$python" -c '
import ctypes, os, sys
ctypes.CDLL(None).prctl(36, 1, 0, 0, 0)  # PR_SET_CHILD_SUBREAPER
def inherited():
    whole, own = (os.open(f"/proc/{who}/io", os.O_RDONLY) for who in ("self", "thread-self"))
    first, second = os.read(whole, 999), os.read(own, 999)
    whole, own = (text.split() for text in (first, second))
    return int(whole[5]) + 1 - int(own[5]), int(whole[1]) + len(first) - int(own[1])
before = inherited()
os.posix_spawnp(sys.argv[1], sys.argv[1:], os.environ)
try:
    while os.wait():
        pass
except ChildProcessError:
    calls, size = (now - then for now, then in zip(inherited(), before))
tenths = (20 * size + calls) // (2 * calls)
print(f"{calls:,} calls averaging", f"{tenths / 10} B" if tenths < 10240 else "")' "$@"
}

expect_counts() {
  writes=$1
  shift
  reads=$(reads_alone "$@")
  for interval in 1ms 10ms 1h; do
    "$PROGRAM" -i $interval -o report "$@"
    grep -q "^  reads   $reads" report &&
      grep -q "^  writes  $writes calls averaging 1.0 B" report ||
      { echo "$interval, not $reads and $writes writes: $*"; return 1; }
  done
}

export WRITE='dd if=/dev/zero of=/dev/null bs=1 status=none'
HUNDRED=$(seq 100)
export HUNDRED

# Three generations inherit the same counts.
expect_counts 300,000 sh -c 'sh -c "sh -c \"\$WRITE count=300000; :\"; :"; :'

# Many children end at the same time, and most are never sampled.
expect_counts 400,000 sh -c '
  for _ in 1 2 3 4; do
    (for _ in $HUNDRED; do $WRITE count=1000; done) &
  done
  wait'

# An orphan.
expect_counts 200,000 sh -c '
  (setsid $WRITE count=200000 5>&1 &) | cat
  sleep 0.5'

# Threads come and go, and then one takes the main thread's place. Without this limit, glibc makes
# one more read, of the list of processors, in the runs in which enough threads happen to overlap.
export MALLOC_ARENA_MAX=1
expect_counts 250,000 "$python" -B -c '
import os, threading
sink = os.open("/dev/null", os.O_WRONLY)
def write(calls):
    for _ in range(calls):
        os.write(sink, b"x")
def last():
    write(100000)
    os.execvp("sh", ["sh", "-c", "exec $WRITE count=100000"])
threads = [threading.Thread(target=write, args=[1000]) for _ in range(50)]
for thread in threads:
    thread.start()
for thread in threads:
    thread.join()
threading.Thread(target=last).start()'

# What a shell did before it became the tool isn't the job's.
sh -c '$WRITE count=50000; exec "$PROGRAM" -o report $WRITE count=2000'
grep -q '^  writes  2,000 calls' report
reads=$(reads_alone $WRITE count=2000)
grep -q "^  reads   $reads" report

# Nor is what the shell's other children do meanwhile, though they and their children end first.
for interval in 1ms 10ms 1h; do
  rm -f pipe
  mkfifo pipe
  job='exec <pipe; read line; sleep 0.2; exec $WRITE count=2000' interval=$interval sh -c '
    (exec >pipe; $WRITE count=100000; :) &
    exec "$PROGRAM" -i $interval -o report sh -c "$job"'
  grep -q '^  writes  2,000 calls' report
done

# A job that ends at once is counted too, though the tool's own reads are mixed in with it. With so
# few calls, the average shows even a few bytes that are lost.
reads=$(reads_alone $WRITE count=2)
for interval in $(yes '1ms 10ms 1h' | head -10); do
  "$PROGRAM" -i $interval -o report $WRITE count=2
  grep -q "^  reads   $reads" report || { echo "$interval: not $reads"; exit 1; }
done

# A grandchild is reaped in the job, and another is orphaned, each with writes of its own size.
cat >family.pl <<'END'
open OUT, ">", "/dev/null" or die;
sub put { syswrite OUT, "x" x $_[1] for 1 .. $_[0] }
pipe DONE, HELD or die;
if (!fork) {
  if (!fork) { put 30000, 3; exit }
  wait;
  if (!fork) { select undef, undef, undef, 0.1; put 40000, 4; exit }
  put 20000, 2; exit;
}
close HELD; wait; put 10000, 1;
sysread DONE, $nothing, 1; select undef, undef, undef, 0.3;
END
for interval in 1ms 10ms 1h; do
  "$PROGRAM" -i $interval -o report perl family.pl </dev/null
  has '^  writes  100,000 calls averaging 3.0 B$'
done
