# Reviews

Since these were written, bugs 1, 2 and 12 and the second review's first gap have been fixed. Bug 8
is now a limit that README.md gives, and `--counts-only` avoids it. The rest still stand.

## 2027-01-09, of 39ed0c3

I ran the built program on real jobs, as root, and found seven bugs. I didn't try it as another
user, or with anything that needs a mount or a namespace.

These went right: several `--pid` in any order, repeated, nested or stopped, with exact totals and
none of their earlier work; a process whose threads keep changing; arguments, variables and file
names that aren't UTF-8; relative folders in PATH; `--out` as a link, a pipe or a standard stream;
files that are cut short, replaced or linked while they're read; `sort`, `tac`, `cmp`, `gzip` and
3,000 files read once; the tool watching itself; and 10,000 open files, 1,500 processes on one log
and 8,000 brief ones, each in seconds.

### Bugs, worst first
The inputs use `seq 4000000 >ms.txt` (29.5 MiB) and `seq 1000000 >list.txt`.

**1. A file that's read once is called "Rereading", as a certainty, if the step has workers.**

    # pool.py, run as: fewbytes python3 pool.py
    import multiprocessing
    with open('ms.txt') as book, multiprocessing.Pool(2) as pool:
        print(sum(pool.imap(len, book, 2000)))

- Right: no rereading, by rule 5. `strace` shows that only the parent reads ms.txt, once and in
  order. README.md's limits have no such case.
- Seen, in 10 runs of 10: "Rereading: 40.3 MiB that had been read before", "about 2 passes over
  29.5 MiB", "probably from ms.txt". With `Pool(4)`, one run had no such finding.
- This gives "Rereading" too, of 57 MiB, in 10 runs of 10:
  `fewbytes sh -c 'exec 3<ms.txt; sed s/1/a/ <&3 | sed s/2/b/ | sed s/3/c/ >out.txt'`

**2. A program's own tiny writes are put down to its children, and most of the saving is lost.**

    # th.py, run as: fewbytes python3 th.py
    import os, subprocess, threading
    book = os.open('book.html', os.O_WRONLY | os.O_CREAT | os.O_TRUNC)
    def chapter():
        for _ in range(2000): os.write(book, b'x')
    for _ in range(2000):
        t = threading.Thread(target=chapter); t.start(); t.join()
        subprocess.run(['/bin/true'])

- Right: `python3 th.py` has 4,000,000 tiny writes, to book.html (rule 8), and could save about
  730 ms. That's the report when the last line is left out, and /bin/true writes nothing.
- Seen, in 10 runs of 10: the step has about 100,000 writes, no file is named, and "Buffering could
  save about 30 ms in all". The other 3,900,000 are "unsampled work by the children of python3
  th.py", said to save 9 ms. No closing remark warns of it.
- With `--pid` and `--for 1s`, 2,324,000 of the 2,400,000 writes were in no finding at all.

**3. One step that ignores SIGCHLD wipes a later step's work out of the totals.**

    # ign.pl
    $SIG{CHLD} = "IGNORE";
    if (!fork) { open F, ">/dev/null"; syswrite F, "x" for 1..1e6; sleep 1; exit } wait
    # brief.sh
    for i in $(seq 300); do dd if=/dev/zero of=/dev/null bs=1 count=2000 status=none; done

- Right: `fewbytes sh -c 'perl ign.pl; sh brief.sh'` counts 1,600,001 writes, as it does with the
  two in the other order. brief.sh doesn't ignore SIGCHLD, and Linux keeps its 600,000 writes.
  README.md only allows for losing what Linux discards.
- Seen, in 5 runs of 5: about 1,010,000 writes, with all of Perl's and hardly any of the loop's. The
  one warning is that Perl's children's work may be missing, which points at the wrong step.

**4. What a script does just before `exec` is blamed on the program that it becomes.**

    # wrap.sh, after: seq 3000 >settings.txt
    while read line; do :; done <settings.txt
    exec sleep 0.03

- Right: with a `#!/bin/sh` line, `fewbytes sh -c 'for i in $(seq 50); do ./wrap.sh; done'` puts the
  tiny reads down to wrap.sh, or else to unsampled work. `sleep` reads only as it starts.
- Seen, in 10 runs of 10: the first step is "sleep (50 processes)", with over 600,000 tiny reads.
  Nothing says that they may be another program's, and README.md has no such limit.
- With `-i 200ms`, and `seq 100000 >settings.txt` before `exec sleep 0.2`, one run of the script
  gave "sleep: could save up to all 40 ms", with all 588,915 reads.

**5. An empty lock file hides real rereading.** With `while read l; do :; done <list.txt` in br.sh,
run `fewbytes flock job.lock bash br.sh </dev/null`.
- Right: "Rereading: 3.8 GiB", as it says without `flock`, or once job.lock has a byte in it. The
  process has no pipe, socket or device to read from, and spends far over 8 samples on the reads.
- Seen, in 5 runs of 5: "No tiny transfers or rereading to speak of were found". It said the same of
  a script that had an empty file open and read ms.txt 2,000 times by `pread`, in 3.9 s of kernel
  time.

**6. At a terminal, a job under `timeout` loses its input and Ctrl-C.** Type these at a bash prompt.
- `fewbytes timeout 5 sed 's/^/got /;q'`, and then a line. Right: the line comes back and it exits
  with 0, as it does without the tool (rule 6). Seen: it hangs until the time is up and exits with
  124, and the line goes to the shell as a command.
- `fewbytes timeout 5 sleep 20`, and then Ctrl-C. Right: "Ctrl-C stops the job", with 130, as it
  does without the tool. Seen: nothing happens until the time is up, and it exits with 124.

**7. Two different programs with the same name are one step.** Put `open F, "../ms.txt"; $n++ while
<F>` in a/main.pl, and the same with `$n += length` in b/main.pl. Then run
`fewbytes sh -c 'cd a; perl main.pl; cd ../b; perl main.pl'`.
- Right: no rereading. NOTES.md says "two programs that each read a file once aren't rereading".
- Seen, in 5 runs of 5: "perl main.pl (2 processes)", with "Rereading: 28 MiB". It's the same for
  copies of md5sum and sha256sum that are called s1/run and s2/run.

### Known gaps that could hurt, for the owner to decide
- **A pipe as the job's input hides rereading that names no file,** even if it's never read.
  `echo | fewbytes bash br.sh` reads 3.8 GiB of a 6.6 MiB file, and says that nothing was found. A
  job under ssh or CI often has such an input. Only NOTES.md gives this limit.
- **A few large calls hide any number of tiny ones.** 2,000,000 one-byte writes to a file, with a
  write of 1 MiB elsewhere after each 500, gave "No tiny transfers or rereading to speak of".
- **Rereading one part of a large file is missed, or misdescribed.** 200 passes over the first 2 MiB
  of 295 MiB gave no finding. 3,000 passes gave "about 20 passes over 294.6 MiB".
- **Programs that each use under 10 ms of kernel time are said to save nothing.** 200 runs of
  wrap.sh made 2,780,000 tiny reads in 270 ms of kernel time, and "could save about 0 ms in all". A
  closing remark does say that there may be more.
- **`SA_NOCLDWAIT` loses work with no warning.** 100 children made 200,000 writes, and the report
  had 7,537.
- **With `--pid` and a long interval, "last moments" can be the whole watch.** With `-i 5s`, a `dd`
  that made millions of tiny calls in its last second was reported with 906 reads and no finding.
- **SIGABRT kills the tool, and the job's first process with it,** even if the job handles that
  signal. So do SIGILL, SIGTRAP, SIGBUS, SIGFPE, SIGSEGV, SIGSTKFLT and SIGSYS. NOTES.md says that a
  signal that would end the tool is passed on, and excepts only SIGKILL and three others.
- **A report that can't be written to standard error is lost quietly.** With `2>/dev/full`, the tool
  exits with the job's 0. If `--out` can't be written, it says so.

## 2027-01-09, of 4326484

This second review looked where the first didn't, and found seven more bugs, numbered on from its
own. The code is the same, so bugs 1 to 7 still stand. I ran the built program as root.

These went right: odd and huge values of each option, and options after PROGRAM; the job's limits,
umask, ignored signals and closed output; real-time signals; a PATH that's unset or has decoys;
`--out` over a private file; 200 s with no sample; a script that's written and then run, 20,000
times; tiny calls by Java, Node and `split`; passes by `awk`, parallel workers and threads; and no
false finding for `zip`, `tar`, `xz`, `zstd`, `bzip2` or `sqlite3`.

### Bugs, worst first
The inputs use `seq 4000000 >ms.txt` (29.5 MiB) and `seq 600000 >book.txt` (3.9 MiB).

**8. Watching makes a correct job fail: a lock or a port that it has closed is still taken.**

    # log.py, run as: fewbytes python3 log.py
    import fcntl
    for n in range(300000):
        with open('index.txt', 'a') as index:
            fcntl.flock(index, fcntl.LOCK_EX | fcntl.LOCK_NB)
            index.write(f'{n}\n')

- Right: it writes 300,000 lines and exits with 0, as it did in 30 runs of 30 without the tool.
  Nothing else uses the file. Rule 6 and README.md say that watching doesn't change a job.
- Seen, in 10 runs of 10: it dies of `BlockingIOError` and exits with 1, after 1,714 to 74,221 lines.
- `--pid` brought it down too, in 10 runs of 10, and the tool exited with 0. That also breaks rule
  13, by which a job that was already running outlives the tool.
- A loop of 300,000 `with socket.socket() as s: s.bind(('127.0.0.1', 28731))` dies of "Address
  already in use", in 5 runs of 5. Without the tool, it never did in 5.

**9. Different data that passes through one working file is called "Rereading", as a certainty.**

    mkdir scans; for i in $(seq 8); do head -c 4M /dev/urandom >scans/p$i.raw; done
    tar cf scans.tar scans; rm -r scans; tar xf scans.tar   # They now have one time, to the second.
    fewbytes sh -c 'for f in scans/*.raw; do cp -p $f page.raw; gzip <page.raw >$f.gz; done'

- Right: no rereading, as with a plain `cp`. gzip reads eight different scans once each (rule 5),
  and NOTES.md says that a file that changes is never said to be reread.
- Seen, in 5 runs of 5: "Rereading: 26.7 MiB that had been read before" or near it, "about 8 passes
  over 4.0 MiB", "probably from page.raw".

**10. Input from a terminal device is called "Rereading", as a certainty.**

    # take.sh
    while read l; do [ "$l" = end ] && break; done
    # feed.py, run as: python3 feed.py
    import pty, subprocess, tty
    m, s = pty.openpty(); tty.setraw(s)
    job = subprocess.Popen(['fewbytes', 'sh', 'take.sh'], stdin=s)
    with open(m, 'wb', closefd=False) as f:
        f.write(b''.join(b'%d\n' % n for n in range(400000)) + b'end\n')
    job.wait()

- Right: tiny reads alone, as through a pipe. Each line is new (rule 5), and NOTES.md says that such
  rereading is only reported if the process has no device to read from. `ssh -tt` and `expect` feed
  a job this way.
- Seen, in 5 runs of 5: "Rereading: 2.6 MiB that had been read before" or near it, "far more than
  its open files hold". It's the same if the terminal isn't raw.

**11. No file is named if two steps of a pipeline each open it for themselves.** Run
`fewbytes sh -c 'dd if=book.txt bs=1 status=none | cmp - book.txt'`.
- Right: dd's 4,000,000 tiny reads are "probably from book.txt", as they are when `cmp` is given a
  copy. dd's own offset accounts for every one. README.md's limit is for steps that share an
  offset, and these don't.
- Seen, in 6 runs of 6: "no file's offset accounts for these".

**12. A long path cuts the script's name out of the report.** Put `open F, "book.txt"; 1 while
sysread F, $c, 1` in count.pl and index.pl, in agency/manuscripts/conversion/scripts/second-edition.
Have one job run `perl` on each by that path.
- Right: the report says which script each step is, since ranking the steps is its purpose.
- Seen: steps 1 and 2 are both "perl agency/manuscripts/conversion/scripts/second-edition...", and
  neither script's name appears. Neither README.md nor NOTES.md says that names are cut.

**13. One script is several steps if its path is spelled differently, which hides its rereading.**
With `open F, "ms.txt"; $n++ while <F>` in count.pl, run
`fewbytes sh -c 'perl count.pl; perl ./count.pl; perl $PWD/count.pl'`.
- Right: "Rereading: 56.3 MiB", "about 3 passes", as with `perl count.pl` three times. NOTES.md says
  that a step is all the runs of one script. This is the converse of bug 7.
- Seen, in 5 runs of 5: no rereading.

**14. Passes that one process makes side by side aren't found.** Run
`fewbytes paste ms.txt ms.txt ms.txt >/dev/null`.
- Right: about 3 passes over ms.txt, as when they come one after another. README.md's limit on
  descriptors in step is for ten or more, and for naming the file of tiny calls.
- Seen, in 5 runs of 5: no rereading. With eight of them, it read 236 MiB of the 29.5 MiB file, and
  said "No tiny transfers or rereading to speak of were found".

### Known gaps that could hurt, for the owner to decide
- **An ordinary bash script is named as the file that's reread.** README.md allows for a process that
  jumps about in one file while it reads others, but bash does that to its own script. In 10 runs of
  10, `fewbytes bash convert.sh` gave "Possible rereading" of 50 to 130 MiB, in 21,000 to 56,000
  "passes over 2.4 KiB", "probably from convert.sh". `strace` shows 37 KiB read from it.

      for i in $(seq 30); do
        seq ${i}00000 ${i}04000 >ch$i.txt
        echo "while read -r l; do echo \"<p>\$l</p>\"; done <ch$i.txt >ch$i.html"
        echo "gzip -f ch$i.html"
      done >convert.sh

- **Node's `readFileSync` hides rereading.** 1,000 calls on book.txt read 3.8 GiB. Four runs of 5
  had no rereading, and one had "about 2 passes". The same loop in Python is found.
- **A loop that puts its variable into a one-line script is never found to reread,** since each run
  is a step of its own. `for i in $(seq 20); do awk "NR==$i" ms.txt; done` has no rereading. With
  `awk -v`, it has 538 MiB.
- **Workers that each read their own part of a file once can be said to reread it.** Sixteen, in
  shuffled order, each read a 4 MiB picture of its own and then a sixteenth of book.txt. That gave
  "Possible rereading: 29.1 MiB", "about 8 passes", "probably from book.txt".
