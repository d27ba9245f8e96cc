#!/bin/sh
# A job runs wherever its program is, even in a place that the tool may write to.
set -e

printf '#!/bin/sh\necho converted\nexit 3\n' >convert.sh
chmod +x convert.sh

expect_converted() {
  code=0
  output=$("$@" 2>errors) || code=$?
  [ "$code $output" = '3 converted' ] || { echo "exit $code: $*"; cat errors; exit 1; }
}

expect_converted "$PROGRAM" --scratch . ./convert.sh
grep -q 'kernel time' errors
[ "$(ls -A | xargs)" = 'convert.sh errors' ]
