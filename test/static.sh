#!/bin/sh
# A job so small that every one of its reads shows in the report.
set -e

cat >twice.c <<'END'
#include <fcntl.h>
#include <unistd.h>
int main(void) {
  char byte;
  int zero = open("/dev/zero", O_RDONLY);
  return read(zero, &byte, 1) + read(zero, &byte, 1) != 2;
}
END
cc -static twice.c -o twice || { echo "there's no compiler for static C" >"$SKIP_FILE"; exit 0; }

# Linux makes two more as it starts the program: 256 bytes, and then 56 for each program header.
headers=$(od -An -tu2 -j56 -N2 twice)
tenths=$(((10 * (256 + 56 * headers + 2) + 2) / 4))
for interval in $(yes '1ms 10ms 1h' | head -10); do
  "$PROGRAM" -i $interval -o report ./twice
  grep -q "^  reads   4 calls averaging $((tenths / 10)).$((tenths % 10)) B" report &&
    grep -q '^  writes  none' report || { cat report; exit 1; }
done
