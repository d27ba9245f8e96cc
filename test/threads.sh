#!/bin/sh
# Real jobs whose threads make the tiny calls.
set -e
. "$(dirname "$0")/helpers.sh"

cat >parts.c <<'END'
#include <fcntl.h>
#include <pthread.h>
#include <stdlib.h>
#include <unistd.h>
static long part_size;
static void *read_part(void *part) {
  char byte;
  int book = open("manuscript", O_RDONLY);
  lseek(book, (long)part * part_size, SEEK_SET);
  for (long at = 0; at < part_size && read(book, &byte, 1) == 1; at++) {}
  return NULL;
}
int main(int count, char **arguments) {
  long parts = atol(arguments[1]);
  part_size = 2000000 / parts;
  pthread_t thread;
  for (long part = 0; part < parts; part++) pthread_create(&thread, NULL, read_part, (void *)part);
  pthread_exit(NULL);
}
END
cc -pthread parts.c -o parts || { echo "there's no compiler for C" >"$SKIP_FILE"; exit 0; }
truncate -s 2000000 manuscript

# The main thread ends first.
"$PROGRAM" -i 2ms -o report ./parts 1
has "probably from $here/manuscript\$"
