#!/bin/sh
# The watch of a job that's already running: how it's refused, how it ends, and that the job lives.
set -e
. "$(dirname "$0")/helpers.sh"

is_zombie() { grep -q '^State:.Z' "/proc/$1/status"; }

# It notes any signal that it gets, and exits with 7 when it's told to.
cat >job.pl <<'END'
$SIG{$_} = sub { open SIGNALED, ">signaled" } for qw(HUP INT QUIT TERM USR1 USR2 CONT);
open READY, ">ready";
select undef, undef, undef, 0.01 until -e "stop" or time > $^T + 120;
exit 7;
END

refuses PROGRAM 2 --pid 4194304 echo started
refuses --for 2 --for 1s echo started
refuses '--for needs --pid' 2 --for 1s
refuses PROGRAM 2 --counts-only
refuses --interval 2 -i 0s --pid $$
for pid in 0 00 -1 1.5 1e3 x ''; do refuses --pid 2 --pid "$pid"; done
for time in 0s -1s; do refuses --for 2 --pid 4194304 --for "$time"; done
for pid in 4194304 99999999999999999999; do
  refuses "$pid: no such process" 127 --scratch nowhere --pid $pid --for 1s
done
expect_exit 127 sh -c 'exec "$PROGRAM" --pid $$'
[ "$("$PROGRAM" echo --pid 1 --for 1s 2>errors)" = '--pid 1 --for 1s' ]

# It fails like the watch of a PROGRAM if there's no scratch file, or the report can't be saved.
refuses "can't measure" 125 --scratch nowhere --pid $$ --for 100ms
expect_exit 125 "$PROGRAM" -o nowhere/report --pid $$ --for 100ms
grep -q "^Process $$ was watched" errors
grep -q "can't save" errors

# The tool is no part of the job, and the time is kept however long the interval.
cat >alone.sh <<'END'
"$PROGRAM" -o report -i $1 --pid $$ --for 500ms
true
END
for interval in 60s 1ms; do
  timeout 30 sh alone.sh $interval
  lines 1 '^Process [0-9]* was watched for .* and used 0 ms of kernel time ([0-9]* samples\?)\.$'
  lines 0 'watched for [0-4]\?[0-9]\?[0-9] ms'
  lines 2 '^  \(reads \|writes\)  none$'
  lines 1 'still running'
  lines 0 'last moments\|The job left'
done

# Several can watch at once. A signal ends the watch, and no way of ending it touches the job.
perl job.pl & job=$!
await test -e ready
for signal in INT TERM HUP KILL; do
  perl -e '$SIG{HUP} = "DEFAULT"; exec @ARGV' "$PROGRAM" -o $signal -p $job &
  eval "tool_$signal=$!"
done
for signal in INT TERM HUP KILL; do
  eval "tool=\$tool_$signal"
  await_first_samples $tool
  kill -$signal $tool
  if [ $signal = KILL ]; then expect_exit 137 wait $tool; continue; fi
  expect_exit 0 wait $tool
  grep -q "^Process $job was watched for " $signal
done

# If sampling fails, here for want of descriptors, the tool doesn't wait for the job.
rm report
"$PROGRAM" -o report -p $job 2>starved & tool=$!
await_first_samples $tool
prlimit --pid $tool --nofile=3:
expect_exit 125 wait $tool
grep -q "can't watch the job: .*too many files" starved
[ ! -e report ]

# The tool's code isn't the job's.
"$PROGRAM" -o report -p $job --for 60s & tool=$!
await_first_samples $tool
: >stop
expect_exit 0 wait $tool
expect_exit 7 wait $job
lines 1 'last moments'
lines 0 'still running'
[ ! -e signaled ]

# A shell that becomes the tool leaves it the job as a child, which nothing then reaps.
rm stop
timeout 30 sh -c 'sleep 1 & exec "$PROGRAM" -o report -i 1h -p $!'
lines 1 'last moments'
sh -c 'perl job.pl & echo $! >pid; exec "$PROGRAM" -o report -p $! --for 100ms'
sleep 0.2
grep -q '^State:.[RS]' "/proc/$(cat pid)/status"
[ ! -e signaled ]

# A process that has ended is refused, though it's still in /proc.
perl -e '$child = fork or exit; open PID, ">zombie"; print PID $child; close PID; do "./job.pl"' &
await test -s zombie
await is_zombie "$(cat zombie)"
refuses 'no such process' 127 --pid "$(cat zombie)"

# So is a thread. But a process lasts as long as any of its threads.
cat >threads.c <<'END'
#include <pthread.h>
#include <unistd.h>
static void *linger(void *unused) {
  for (int i = 0; i < 6000 && access("stop", F_OK); i++) usleep(10000);
  return unused;
}
int main(void) {
  pthread_t thread;
  pthread_create(&thread, NULL, linger, NULL);
  pthread_exit(NULL);
}
END
cc -pthread threads.c -o threads || { echo "there's no compiler for C" >"$SKIP_FILE"; exit 0; }
./threads & job=$!
await is_zombie $job
refuses 'no such process' 127 --pid "$(ls /proc/$job/task | grep -vx $job)"
[ "$(id -u)" = 0 ] || exit 0  # Linux hides this process's counts from anyone else.
"$PROGRAM" -o report -p $job --for 100ms
lines 1 'still running'
