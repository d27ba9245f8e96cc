#!/bin/sh
# Linux discards the counts of a child whose parent ignores SIGCHLD, and the report says so.
set -e
. "$(dirname "$0")/helpers.sh"

cat >split.pl <<'END'
$SIG{CHLD} = $ARGV[0] eq "handle" ? sub {} : $ARGV[0];
$SIG{$_} = "IGNORE" for qw(STKFLT CONT);  # These are its neighbors in the mask.
select undef, undef, undef, 0.1;
for (1 .. 100) { if (!fork) { open OUT, ">>out"; syswrite OUT, "x" for 1 .. 2000; exit } wait }
END

# The children inherit the setting, and some are only caught as they exit, with no command.
for interval in 1ms 1ms 1ms 10ms; do
  "$PROGRAM" -i $interval -o report sh -c 'perl split.pl IGNORE; true'
  [ "$(grep -c SIGCHLD report)" = 1 ]
  grep -q '^perl split.pl .*SIGCHLD.* may be missing' report
done

for setting in DEFAULT handle; do
  "$PROGRAM" -o report perl split.pl $setting
  grep -q '^  writes  200,000 calls' report
  [ "$(grep -c SIGCHLD report)" = 0 ]
done

# The warning comes before the other closing remarks.
cat >leave.pl <<'END'
$SIG{CHLD} = "IGNORE";
for (1, 2) {
  next if fork;
  close STDOUT; close STDERR;
  select undef, undef, undef, 0.02 until -e "stop" or time > $^T + 30;
  exit;
}
select undef, undef, undef, 0.4;
exit 4;
END
expect_exit 4 "$PROGRAM" --counts-only -o report perl leave.pl </dev/null
: >stop
[ "$(tail -n 5 report)" = "No tiny transfers to speak of were found.

perl leave.pl ignored SIGCHLD, so its children's work may be missing.
The job left 2 processes running, whose later work isn't counted.
Open files weren't looked at, so no file is named and rereading wasn't looked for." ]
sleep 0.1  # for those two to see `stop`
