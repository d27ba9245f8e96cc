#!/bin/sh
# Several running processes in one watch.
set -e
. "$(dirname "$0")/helpers.sh"

running() { echo "Process $1 is still running, and its later work isn't counted."; }
ended() { echo "Process $1 has ended, and its last moments may be missing."; }
closes_with() { [ "$(grep -e '^Process ' -e '^The job left' report)" = "$(printf '%s\n' "$@")" ]; }

watch() {
  "$PROGRAM" -o report "$@" & tool=$!
  await_first_samples $tool
}

interrupt() { kill -TERM $tool; wait $tool; }
clear_up() { : >stop; wait; rm -f go later stop ./*.ready ./*.done ./*.pid; }

script() { cat common.pl - >"$1"; }
echo "$perl_cues" >common.pl
cat >>common.pl <<'END'
sub tell_pid { open my $file, ">", "$_[0].pid" or die; print $file "$$\n" }
END

"$PROGRAM" --help | grep -q -- '--pid PID .*can be repeated'
refuses '4194304: no such process' 127 -p 4194304 -p $$ --for 100ms
refuses '4194304: no such process' 127 -p $$ -p 4194304 --for 100ms
refuses '4194305: no such process' 127 -p 4194305 -p 4194304
refuses --pid 2 -p 4194304 -p 0 -p 4194305
refuses PROGRAM 2 -p $$ -p 4194304 echo started

# A pipeline is watched whole, without the rest of what its shell runs.
script make.pl <<'END'
tell_pid "make"; mark "make.ready"; await "go";
for (1 .. 100) { syswrite STDOUT, "ten bytes." for 1 .. 200; pause 0.005 }
await "stop";
END
script copy.pl <<'END'
open BOOK, ">", "book.txt" or die;
syswrite BOOK, "x" for 1 .. 50000;
await "make.ready"; mark "copy.ready";
for (1 .. 20000) { sysread STDIN, $piece, 10; syswrite BOOK, $piece }
mark "copy.done"; await "stop";
END
script other.pl <<'END'
open OTHER, ">", "other.txt" or die; await "go";
for (1 .. 100) { syswrite OTHER, "x" for 1 .. 200; pause 0.005 }
END
perl make.pl </dev/null | perl copy.pl & last=$!
perl other.pl </dev/null &
await test -e copy.ready
first=$(cat make.pid)
watch -p $last --pid $first
: >go
await test -e copy.done
interrupt
lines 1 "^Processes $last, $first were watched for "
lines 1 '^  reads   20,000 calls averaging 10.0 B'
lines 1 '^  writes  40,000 calls averaging 10.0 B'
for words in ' perl make.pl: ' ' perl copy.pl: ' 'probably to .*/book.txt'; do lines 1 "$words"; done
lines 0 'other[.]'
closes_with "$(running $last)" "$(running $first)"

# The time is kept however long the interval, and a number that's given twice counts once.
timeout 30 "$PROGRAM" -o report -i 60s -p $last -p $first -p $last --for 300ms
lines 2 '^  \(reads \|writes\)  none$'
closes_with "$(running $last)" "$(running $first)"
clear_up

# The watch outlasts the first process and the last, and ends with the one between them.
script job.pl <<'END'
($name, $cue) = @ARGV;
open OUT, ">", "$name.txt" or die;
syswrite OUT, "x" for 1 .. 50000;
mark "$name.ready"; await $cue;
syswrite OUT, "four" for 1 .. 3000;
mark "$name.done"; await "$name.seen"; exit 7;
END
finish() {
  await test -e $1.done
  await_more_samples $tool
  : >$1.seen
  wait $2 || [ $? = 7 ]
}
perl job.pl a go </dev/null & a=$!
perl job.pl b later </dev/null & b=$!
perl job.pl c go </dev/null & c=$!
for name in a b c; do await test -e $name.ready; done
watch -p $a -p $b -p $c
: >go
finish a $a
finish c $c
await_more_samples $tool
: >later
finish b $b
wait $tool
lines 1 "^Processes $a, $b, $c were watched for "
lines 1 '^  writes  9,000 calls averaging 4.0 B'
closes_with "$(ended $a)" "$(ended $b)" "$(ended $c)"
clear_up

# What an ended process leaves is still counted. It's only remarked on once all have ended.
script leave.pl <<'END'
if (fork) { await "go"; exit }
tell_pid "a"; mark "a.ready";
open OUT, ">", "a.txt" or die; await "later";
syswrite OUT, "four" for 1 .. 5000;
mark "a.done"; await "stop";
END
for ending in interrupt finish; do
  rm -f b.seen
  perl leave.pl </dev/null & a=$!
  perl job.pl b later </dev/null & b=$!
  for name in a b; do await test -e $name.ready; done
  watch -p $a -p $b
  : >go
  wait $a
  await_more_samples $tool
  : >later
  for name in a b; do await test -e $name.done; done
  if [ $ending = interrupt ]; then
    interrupt
    closes_with "$(ended $a)" "$(running $b)"
  else
    finish b $b
    wait $tool
    left="The job left 1 process running, whose later work isn't counted."
    closes_with "$(ended $a)" "$(ended $b)" "$left"
  fi
  lines 1 '^  writes  8,000 calls averaging 4.0 B'
  kill $(cat a.pid)
  clear_up
done

# A named grandchild is counted once, though it's named first and then reaped inside the job.
script line.pl <<'END'
open OUT, ">>", "line.txt" or die;
if (fork) { wait; mark "line.done"; await "stop"; exit }
if (fork) { wait; exit }
syswrite OUT, "x" for 1 .. 50000;
tell_pid "line"; mark "line.ready"; await "go";
syswrite OUT, "four" for 1 .. 3000; pause 0.2;
END
perl line.pl </dev/null & top=$!
await test -e line.ready
bottom=$(cat line.pid)
watch -p $bottom -p $top
: >go
await test -e line.done
interrupt
lines 1 '^  writes  3,000 calls averaging 4.0 B'
closes_with "$(ended $bottom)" "$(running $top)"
clear_up

# Hundreds of them.
script idle.pl <<'END'
for (1 .. 300) { push @children, fork || do { sleep 120; exit } }
open PIDS, ">", "idle.pid" or die; print PIDS "-p $_\n" for @children; close PIDS;
mark "idle.ready"; await "go"; kill TERM => @children; 1 while wait > 0;
END
perl idle.pl </dev/null &
await test -e idle.ready
watch $(cat idle.pid)
: >go
wait $tool
lines 300 'last moments'
clear_up

# Without this capability, root too is denied the counts of a process that has it.
[ "$(id -u)" = 0 ] || exit 0
confined='setpriv --bounding-set=-sys_ptrace --inh-caps=-sys_ptrace'
$confined true || { echo "a capability can't be given up" >"$SKIP_FILE"; exit 0; }
perl job.pl a stop </dev/null & a=$!
perl job.pl b stop </dev/null & b=$!
refuses "the counts of process $b\$" 125 -p $b -p $a
refuses '4194304: no such process' 127 -p $b -p 4194304
clear_up
