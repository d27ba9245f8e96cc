#!/bin/sh
# A job runs wherever its program is, even in a place that the tool may write to.
set -e
. "$(dirname "$0")/helpers.sh"

printf '#!/bin/sh\necho converted\nexit 3\n' >convert.sh
chmod +x convert.sh

expect_converted() {
  code=0
  output=$("$@" 2>errors) || code=$?
  [ "$code $output" = '3 converted' ] || { echo "exit $code: $*"; cat errors; exit 1; }
}

expect_converted "$PROGRAM" --scratch . ./convert.sh
grep -q 'kernel time' errors
[ "$(ls -A | xargs)" = 'convert.sh errors' ]

# Each place that a scratch file may be in, and below it, however the program is named.
shared=$(mktemp -d /tmp/fewbytes-test.XXXXXX)
trap 'rm -r "$shared"' EXIT
export TMPDIR="$here/temporary"
mkdir "$TMPDIR"
for folder in "$here/scratch" "$here/scratch/tools" "$TMPDIR" "$TMPDIR/tools" "$shared"; do
  mkdir -p "$folder"
  cp convert.sh "$folder/job"
  ln -sf "$folder/job" link
  for options in '' '--scratch scratch'; do
    expect_converted "$PROGRAM" $options "$folder/job"
    expect_converted "$PROGRAM" $options ./link
    expect_converted env PATH="$folder:$PATH" "$PROGRAM" $options job
    grep -q 'kernel time' errors
  done

  [ "$(ls -A "$folder" | grep -v '^tools$')" = job ]
done

cp convert.sh report
expect_converted "$PROGRAM" --out report ./report
grep -q 'kernel time' report

# What can't run by itself gets the same codes there as anywhere.
: >scratch/notes
for case in 126:notes 126:tools 127:missing; do
  expect_exit "${case%:*}" "$PROGRAM" --scratch scratch "scratch/${case#*:}"
done
