#!/bin/sh
# However a job arranges its processes, each of its writes is counted once.
set -e
trap '[ $? = 0 ] || cat report' EXIT

# It's the writes that are checked, since every program makes some reads of its own as it starts.
expect_writes() {
  wanted=$1
  shift
  for interval in 1ms 10ms 1h; do
    "$PROGRAM" -i $interval -o report "$@"
    grep -q "^  writes  $wanted calls averaging 1.0 B" report || { echo "$interval: $*"; return 1; }
  done
}

# The python3 on the PATH may be a wrapper script, which makes writes of its own.
python=$(python3 -c 'import sys; print(sys.executable)')

export WRITE='dd if=/dev/zero of=/dev/null bs=1 status=none'
HUNDRED=$(seq 100)
export HUNDRED

# Three generations inherit the same counts.
expect_writes 300,000 sh -c 'sh -c "sh -c \"\$WRITE count=300000; :\"; :"; :'

# Many children end at the same time, and most are never sampled.
expect_writes 400,000 sh -c '
  for _ in 1 2 3 4; do
    (for _ in $HUNDRED; do $WRITE count=1000; done) &
  done
  wait'

# An orphan.
expect_writes 200,000 sh -c '
  (setsid $WRITE count=200000 5>&1 &) | cat
  sleep 0.5'

# Threads come and go, and then one takes the main thread's place.
expect_writes 250,000 "$python" -B -c '
import os, threading
sink = os.open("/dev/null", os.O_WRONLY)
def write(calls):
    for _ in range(calls):
        os.write(sink, b"x")
def last():
    write(100000)
    os.execvp("sh", ["sh", "-c", "exec $WRITE count=100000"])
threads = [threading.Thread(target=write, args=[1000]) for _ in range(50)]
for thread in threads:
    thread.start()
for thread in threads:
    thread.join()
threading.Thread(target=last).start()'

# What a shell did before it became the tool isn't the job's.
sh -c '$WRITE count=50000; exec "$PROGRAM" -o report $WRITE count=2000'
grep -q '^  writes  2,000 calls' report
