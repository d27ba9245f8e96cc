#!/bin/sh
# Real jobs with brief threads and brief children, whose counts Linux puts in the same place.
set -e
. "$(dirname "$0")/helpers.sh"

# Each job makes 2,000,000 tiny writes, and the steps with this title have to have most of them.
has_most() {
  awk -v title="^[0-9]+[.] ($1)" '
    /^[0-9]+[.] / { is = $0 ~ title }
    is && /^   Tiny writes:/ { gsub(",", "", $3); calls += $3 }
    END { exit calls <= 1000000 }' report || { echo "not most: $1"; return 1; }
  has '^  writes  2,000,000 calls averaging 1.0 B$'
}

python=$(real_python)

cat >th.py <<'END'
import os, subprocess, threading
book = os.open('book.html', os.O_WRONLY | os.O_CREAT | os.O_TRUNC)
def chapter():
    for _ in range(2000): os.write(book, b'x')
for _ in range(1000):
    t = threading.Thread(target=chapter); t.start(); t.join()
    subprocess.run(['/bin/true'])
END
"$PROGRAM" -o report "$python" -B th.py </dev/null
has '^1\. python.* th.py'
has_most 'python.* th.py'
has "probably to $here/book.html\$"

"$PROGRAM" --counts-only -o report "$python" -B th.py </dev/null
has_most 'python.* th.py'

cat >kids.py <<'END'
import subprocess, threading
for _ in range(400):
    t = threading.Thread(target=lambda: None); t.start(); t.join()
    subprocess.run(['dd', 'if=/dev/zero', 'of=/dev/null', 'bs=1', 'count=5000', 'status=none'])
END
"$PROGRAM" -o report "$python" -B kids.py </dev/null
has_most 'dd|unsampled work'
