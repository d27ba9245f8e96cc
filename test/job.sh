#!/bin/sh
# A watched job behaves as it would alone.
set -e
. "$(dirname "$0")/helpers.sh"

# It keeps its input, output, arguments, environment and other descriptors.
[ "$(echo manuscript | "$PROGRAM" cat 2>errors)" = manuscript ]
[ "$("$PROGRAM" printf '%s|' -i --help '' 'a b' 2>errors)" = '-i|--help||a b|' ]
[ "$("$PROGRAM" -- printf '%s|' -- -o '*' '$HOME' 2>errors)" = '--|-o|*|$HOME|' ]
[ "$("$PROGRAM" printf %s "$(printf '\377\nx')" 2>errors)" = "$(printf '\377\nx')" ]
[ "$(GENRE=crime "$PROGRAM" sh -c 'echo $GENRE' 2>errors)" = crime ]
[ "$(STET_GENRE=crime "$PROGRAM" sh -c 'echo ${STET_GENRE-unset}' 2>errors)" = unset ]
[ "$("$PROGRAM" env STET_GENRE=crime sh -c 'echo $STET_GENRE' 2>errors)" = crime ]
"$PROGRAM" sh -c 'echo extra >&7' 7>seven 2>errors
[ "$(cat seven)" = extra ]

expect_exit 0 "$PROGRAM" true
expect_exit 42 "$PROGRAM" sh -c 'exit 42'
expect_exit 137 "$PROGRAM" sh -c 'kill -KILL $$'
expect_exit 126 "$PROGRAM" ./seven
expect_exit 127 "$PROGRAM" ./no-such-program
expect_exit 2 "$PROGRAM"
expect_exit 2 "$PROGRAM" --interval 0s true

# The tool's own options are the job's once they follow it, and a job that's killed has its report.
echo 'chapter one' | expect_exit 137 "$PROGRAM" \
  sh -c 'cat; printf "%s|" "$@"; kill -KILL $$' sh --pid 1 --counts-only -o '' 'a b' >output
[ "$(cat output)" = 'chapter one
--pid|1|--counts-only|-o||a b|' ]
grep -q 'kernel time' errors

# A script with no #! line is refused, since there's no telling which shell it's for.
printf 'echo converted\nexit 3\n' >plain.sh
chmod +x plain.sh
expect_exit 126 "$PROGRAM" ./plain.sh >output
grep -q 'A script needs a #! line, or its shell in front of it' errors
[ ! -s output ]
expect_exit 3 "$PROGRAM" sh ./plain.sh >output
grep -q 'kernel time' errors
[ "$(cat output)" = converted ]

# No scratch file is left, and the job isn't started if none can be made.
mkdir scratch
expect_exit 0 "$PROGRAM" --scratch scratch true
rmdir scratch
expect_exit 125 "$PROGRAM" --scratch scratch touch started
grep -q "can't measure" errors
[ ! -e started ]

# A report that can't be saved isn't lost.
expect_exit 0 "$PROGRAM" --out saved true
grep -q 'The job ran' saved
[ ! -s errors ]
expect_exit 125 "$PROGRAM" --out nowhere/saved true
grep -q 'The job ran' errors
expect_exit 125 "$PROGRAM" --out nowhere/saved sh -c 'exit 3'
grep -q '^The job ran' errors
grep -q "can't save" errors

# The end of the job is noticed at once, however long the interval.
expect_exit 0 timeout 60 "$PROGRAM" --interval 1h sleep 0.1

# SIGTERM reaches the job, and there's still a report.
"$PROGRAM" sh -c ': >ready; exec sleep 60' 2>stopped &
await test -e ready
kill -TERM $!
expect_exit 143 wait $!
grep -q 'The job ran' stopped

# A job that handles SIGUSR1 carries on after it, whether it's sent to the tool or to their group.
for target in '$PPID' 0; do
  expect_exit 3 setsid --wait "$PROGRAM" sh -c "
    trap 'told=3' USR1
    kill -USR1 $target
    for _ in \$(seq 300); do [ -n \"\$told\" ] || sleep 0.1; done
    exit \$told"
  grep -q 'The job ran' errors
done

# If sampling fails partway, here for want of descriptors, the job still runs to its end. There's no
# report, even if sampling could have gone on later, since it would have a hole in it.
cat >starve.sh <<'END'
echo begun
limit=$(prlimit --pid $PPID --nofile --output SOFT --noheadings --raw)
prlimit --pid $PPID --nofile=3:
sleep 1
prlimit --pid $PPID --nofile=$limit:
cat
END
echo finished | expect_exit 125 timeout 60 "$PROGRAM" --out holed sh starve.sh >output
[ "$(xargs <output)" = 'begun finished' ]
grep -q "can't watch the job: .*too many files" errors
[ ! -e holed ]

# And SIGTERM still reaches it.
"$PROGRAM" sh -c '. ./starve.sh; sleep 60 & trap "kill $!; : >told" TERM; : >armed; wait' \
  2>unwatched >output &
await test -e armed
kill -TERM $!
expect_exit 125 wait $!
[ -e told ]

# A process that the job leaves behind is neither waited for nor killed.
expect_exit 0 "$PROGRAM" sh -c '(timeout 30 sh -c "until [ -e go ]; do sleep 0.1; done"; : >done) &'
[ ! -e done ]
: >go
await test -e done

# Nor is one whose group's leader was an orphan, which the tool reaped.
rm go done
cat >daemon.sh <<'END'
(timeout --foreground 30 sh -c 'until [ -e go ]; do sleep 0.1; done'; : >done) &
echo $$ >leader
END
expect_exit 0 timeout 60 "$PROGRAM" sh -c '
  (setsid sh -c "sleep 0.1; exec sh daemon.sh" &)
  until [ -s leader ] && [ ! -e /proc/$(cat leader) ]; do sleep 0.1; done'
: >go
await test -e done
