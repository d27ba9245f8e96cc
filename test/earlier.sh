#!/bin/sh
# Real jobs that have done much before the watch begins, of which nothing may be counted.
set -e
. "$(dirname "$0")/helpers.sh"

# Earlier writes have 1 byte, and those in the watch have 10.
echo "$perl_cues" >common.pl
cat >>common.pl <<'END'
sub earlier { syswrite OLD, "x" for 1 .. $_[0] }
sub later { syswrite NEW, "ten bytes." for 1 .. $_[0] }
sub child(&) { my $pid = fork; if (!$pid) { $_[0]->(); exit } $pid }
open OLD, ">>", "old.txt" or die; open NEW, ">>", "new.txt" or die;
END

# Watches a script from when it's `ready` until it's `done`. It's told to `go` once the tool has made
# enough calls for several samples.
watch() {
  rm -f ready go done stop
  { cat common.pl -; echo 'mark "done"; await "stop"; exit 7;'; } >job.pl
  $confined perl job.pl </dev/null & job=$!
  await test -e ready
  $confined "$PROGRAM" -o report --pid $job & tool=$!
  await_first_samples $tool $1
  : >go
  await test -e done
  kill -TERM $tool
  wait $tool
  : >stop
  wait $job || [ $? = 7 ]
}

watch <<'END'
earlier 300000; mark "ready"; await "go";
for (1 .. 100) { later 200; pause 0.005 }
END
lines 1 '^  reads   none'
lines 1 '^  writes  20,000 calls averaging 10.0 B'
lines 1 'probably to .*/new.txt'
lines 0 'old.txt\|left out'

# An orphan stays in the job. Neither its counts nor a lost zombie's stand against later work.
watch <<'END'
child {
  child { earlier 50000; mark "first"; await "go"; pause 0.2; later 2000; mark "end"; await "seen" };
  await "first"; mark "ready"; await "go";
};
await "go"; wait; await "end"; pause 0.5; mark "seen";
child { later 3000 }; wait;
END
lines 1 '^  writes  5,000 calls averaging 10.0 B'

# A pass that's partway through counts for its rest alone, and passes in the watch are found.
head -c 4194304 /dev/zero >book.txt
head -c 4194304 /dev/zero >notes.txt
cat >last.pl <<'END'
open BOOK, "book.txt" or die;
for (1 .. 50) { sysseek BOOK, 0, 0; 1 while sysread BOOK, $piece, 65536 }
sysseek BOOK, 0, 0; sysread BOOK, $piece, 1048576; open READY, ">ready";
select undef, undef, undef, 0.03 while sysread BOOK, $piece, 65536;
END
watch <<'END'
child { exec "perl", "last.pl" };
open NOTES, "notes.txt" or die;
sub pass { sysseek NOTES, 0, 0; pause 0.005 while sysread NOTES, $piece, 65536 }
pass until -e "go"; pass for 1 .. 4; wait;
END
lines 1 'probably from .*/notes.txt'
lines 0 'book.txt'
lines 1 '[Rr]ereading:'

# Children keep ending as the watch begins, and none of them has anything more to write.
for _ in 1 2 3; do
  watch <<'END'
for $n (1 .. 200) {
  child {
    waitpid child { earlier 200 }, 0;
    child { earlier 200; mark "c$n"; await "ready"; pause $n / 400 };
    wait;
  };
}
await "c$_" for 1 .. 200; unlink <c[0-9]*>; mark "ready";
1 while wait > 0;
await "go";
END
  lines 1 '^  writes  none'
done

# Threads come and go all the while, so that few samples can read them all.
cat >churn.c <<'END'
#include <fcntl.h>
#include <pthread.h>
#include <unistd.h>
static void *earlier(void *unused) {
  for (int old = open("old.txt", O_WRONLY), i = 0; i < 50000; i++) write(old, "x", 1);
  return unused;
}
static void *idle(void *unused) { return unused; }
static void run(void *(*body)(void *)) {
  pthread_t thread;
  if (!pthread_create(&thread, NULL, body, NULL)) pthread_join(thread, NULL);
}
static void *churn(void *unused) { for (;;) run(idle); }
int main(void) {
  pthread_t thread;
  run(earlier);
  earlier(NULL);
  for (int i = 0; i < 2; i++) pthread_create(&thread, NULL, churn, NULL);
  creat("ready", 0644);
  for (int i = 0; i < 6000 && access("go", F_OK); i++) usleep(10000);
  for (int new = open("new.txt", O_WRONLY), i = 0; i < 5000; i++) write(new, "ten bytes.", 10);
}
END
cc -pthread churn.c -o churn || { echo "there's no compiler for C" >"$SKIP_FILE"; exit 0; }
watch <<'END'
child { exec "./churn" }; wait;
END
lines 1 '^  writes  5,000 calls averaging 10.0 B'

# Only root can read a zombie's counts. The tests below leave them out, and name the step.
if [ "$(id -u)" = 0 ]; then
  watch <<'END'
$zombie = child { earlier 100000 };
child { earlier 200000; pause 0.01 until `cat /proc/$zombie/stat` =~ / Z /; mark "ready"; await "go"; later 2000 };
await "go"; wait; wait;
child { later 3000 }; wait;
END
  lines 1 '^  writes  5,000 calls averaging 10.0 B'
  lines 0 'left out'

  # Each of these has too little kernel time to show, until their parent adds it all up.
  watch 30000 <<'END'
for (1 .. 300) { $last = child { earlier 3000 }; pause 0.001 until `cat /proc/$last/stat` =~ / Z / }
mark "ready"; await "go"; 1 while wait > 0;
END
  lines 1 '^  writes  none'
  lines 1 'used [0-9]\?[0-9] ms of kernel time'

  # Without this capability, root too is denied the counts of a process that isn't dumpable.
  confined='setpriv --bounding-set=-sys_ptrace --inh-caps=-sys_ptrace'
  $confined true || { echo "a capability can't be given up" >"$SKIP_FILE"; exit 0; }
fi

cat >secret.c <<'END'
#include <fcntl.h>
#include <sys/prctl.h>
#include <unistd.h>
int main(void) {
  prctl(PR_SET_DUMPABLE, 0);
  for (int old = open("old.txt", O_WRONLY), i = 0; i < 50000; i++) write(old, "x", 1);
  creat("ready", 0644);
  for (int i = 0; i < 6000 && access("go", F_OK); i++) usleep(10000);
}
END
cc secret.c -o secret
watch <<'END'
child { exec "./secret" }; wait;
later 2000; pause 1;
child { later 3000 }; wait;
END
lines 1 '^  writes  5,000 calls averaging 10.0 B'
lines 1 '^Some work by secret .* is left out'

rm ready go
./secret & job=$!
await test -e ready
refuses "Linux won't show you the counts of process $job" 125 --pid $job
: >go
