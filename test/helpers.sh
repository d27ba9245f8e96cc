# What the scripts share. Each has the tool write to `report`, in the folder that it starts in.

# A job that waits is written to give up once there's a file called `stop`.
trap 'code=$?; : >stop; [ $code = 0 ] || cat report' EXIT

here=$(pwd -P)

fail() { echo "$*" >&2; exit 1; }

has() { grep -q -- "$1" report || fail "missing: $1"; }
lacks() { if grep -q -- "$1" report; then fail "unwanted: $1"; fi; }
lines() { [ "$(grep -c -- "$2" report)" = "$1" ] || fail "not $1 of: $2"; }

# Runs a command, and leaves its standard error in `errors`.
expect_exit() {
  wanted=$1 code=0
  shift
  "$@" 2>errors || code=$?
  [ $code = "$wanted" ] || fail "exit $code, not $wanted: $*" "$(cat errors)"
}

# Takes words of the tool's message, its exit code and its arguments. If `confined` is set, the tool
# is run by that command.
refuses() {
  words=$1 wanted=$2
  shift 2
  rm -f report
  expect_exit "$wanted" $confined "$PROGRAM" -o report "$@" >output
  grep -q -- "$words" errors && [ ! -e report ] && [ ! -s output ] ||
    fail "not refused with $words: $*" "$(cat errors)"
}

# Waits for a command to succeed, for about a minute at most.
await() {
  for _ in $(seq 1200); do
    "$@" && return
    sleep 0.05
  done
  fail "never true: $*"
}

calls_by() { awk '/^sysc/ { calls += $2 } END { print calls }' "/proc/$1/io"; }
has_made() { [ "$(calls_by "$1")" -ge "$2" ]; }

# Measuring the prices makes this many calls, and the rest are samples.
pricing_calls=37504
several_samples=2000

# These take the pid of a tool that's watching. The first may also be told how many calls to await.
await_first_samples() { await has_made "$1" $((pricing_calls + ${2:-$several_samples})); }
await_more_samples() { await has_made "$1" $(($(calls_by "$1") + several_samples)); }

# The python3 on the PATH may be a wrapper script, which makes writes of its own.
real_python() { python3 -c 'import sys; print(sys.executable)'; }

# What a job in Perl needs to keep in step with its test, to go in front of it.
perl_cues='sub pause { select undef, undef, undef, $_[0] }
sub await { pause 0.01 until -e $_[0] or -e "stop" or time > $^T + 120 }
sub mark { open my $mark, ">", $_[0] or die }'
