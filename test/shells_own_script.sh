#!/bin/sh
# Real shells, which jump about in their own scripts while they read other files.
set -e
. "$(dirname "$0")/helpers.sh"

for i in $(seq 30); do
  seq ${i}00000 ${i}04000 >ch$i.txt
  echo "while read -r l; do echo \"<p>\$l</p>\"; done <ch$i.txt >ch$i.html"
  echo "gzip -f ch$i.html"
done >convert.sh

"$PROGRAM" -o report bash convert.sh </dev/null
lines 0 'probably from .*/convert.sh'
lines 1 '^1\. bash convert.sh'
lines 1 'Tiny writes:'

# The same script goes by another name, and is then the shell's input.
ln -s convert.sh tonight
"$PROGRAM" -o report bash tonight </dev/null
lines 0 'probably from .*/convert.sh'
lines 1 '^1\. bash tonight'
"$PROGRAM" -o report bash <convert.sh
lines 0 'probably from .*/convert.sh'
lines 1 'Tiny writes:'

# A file that the script does reread is still named.
seq 200000 >list.txt
echo 'for _ in 1 2 3; do while read -r l; do :; done <list.txt; done' >passes.sh
"$PROGRAM" -i 2ms -o report sh passes.sh </dev/null
grep -A2 'ereading: ' report | grep -q "probably from $here/list.txt\$"
