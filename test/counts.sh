#!/bin/sh
# With --counts-only, jobs that a look at their open files would bring down.
set -e
. "$(dirname "$0")/helpers.sh"

names_no_file() {
  lines 0 'probably\|offset\|ereading:'
  [ "$(tail -n 1 report)" = \
    "Open files weren't looked at, so no file is named and rereading wasn't looked for." ]
}

# Any other program that looks at a job's descriptors, such as a monitor, can bring these jobs down
# too, in a few runs of a hundred. An ordinary watch does so every time.
survives() { "$@" || "$@" || "$@" || "$@" || "$@"; }

# It fails if a lock that it has just given up is still taken.
cat >log.pl <<'END'
use Fcntl ":flock";
select undef, undef, undef, 0.01 until -e "go" or -e "stop" or time > $^T + 30;
unlink "index.txt";
for (1 .. 200000) {
  open my $index, ">>", "index.txt" or die;
  flock $index, LOCK_EX | LOCK_NB or exit 1;
  syswrite $index, "line\n";
  close $index;
}
END

: >go
survives "$PROGRAM" --counts-only -i 1ms -o report perl log.pl </dev/null
[ "$(wc -l <index.txt)" = 200000 ]
lines 1 '^  writes  200,000 calls averaging 5.0 B$'
lines 1 '^1\. perl log.pl: '
lines 1 'Tiny writes:'
names_no_file

# The same job is already running.
watch_running() {
  rm go
  perl log.pl </dev/null & job=$!
  "$PROGRAM" --counts-only -i 1ms -o report --pid $job & watch=$!
  await_first_samples $watch
  : >go
  wait $watch || exit 1
  wait $job
}

survives watch_running
[ "$(wc -l <index.txt)" = 200000 ]
lines 1 'Tiny writes:'
names_no_file

# A port that has just been closed is free again.
survives "$PROGRAM" --counts-only -i 1ms -o report python3 -c '
import socket
with socket.socket() as probe:
    probe.bind(("127.0.0.1", 0))
    address = probe.getsockname()
for _ in range(100000):
    with socket.socket() as again:
        again.bind(address)'

# Rereading isn't looked for.
seq 1000000 >ms.txt
"$PROGRAM" --counts-only -o report perl -e '
  for (1 .. 8) { open BOOK, "ms.txt" or die; $n++ while <BOOK> }' </dev/null
lines 1 '^No tiny transfers to speak of were found\.$'
names_no_file

"$PROGRAM" --help | grep -q -- '--counts-only .*lock.*port'

# Of each process's folder in /proc, the tool names only the parts that hold no descriptor or link.
strace -o calls true || { echo "strace can't be used" >"$SKIP_FILE"; exit 0; }
looks_at_counts_only() {
  strace -f -e trace=%file -o calls "$PROGRAM" --counts-only -o report "$@"
  sed -n 's|/\./|/|g; s|.*"/proc/[0-9][0-9]*/\(task/[0-9]*/\)\{0,1\}\([^"]*\)".*|\2|p' calls >parts
  grep -qx cmdline parts
  ! grep -vx -e stat -e status -e io -e task -e children -e cmdline parts
}

looks_at_counts_only sh -c 'exec <ms.txt; sleep 0.2 | cat'
perl -e 'select undef, undef, undef, 0.01 until -e "stop" or time > $^T + 30' <ms.txt &
looks_at_counts_only --pid $! --for 200ms
: >stop
wait
