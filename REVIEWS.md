# Reviews

## 2027-01-09, of 39ed0c3

I ran the built program on real jobs, as root, and found seven bugs. I didn't try it as another
user, or with anything that needs a mount or a namespace.

These went right: several `--pid` in any order, repeated, nested or stopped, with exact totals and
none of their earlier work; a process whose threads keep changing; arguments, variables and file
names that aren't UTF-8; relative folders in PATH; `--out` as a link, a pipe or a standard stream;
files that are cut short, replaced or linked while they're read; `sort`, `tac`, `cmp`, `gzip` and
3,000 files read once; the tool watching itself; and 10,000 open files, 1,500 processes on one log
and 8,000 brief ones, each in seconds.

### Bugs, worst first
The inputs use `seq 4000000 >ms.txt` (29.5 MiB) and `seq 1000000 >list.txt`.

**1. A file that's read once is called "Rereading", as a certainty, if the step has workers.**

    # pool.py, run as: fewbytes python3 pool.py
    import multiprocessing
    with open('ms.txt') as book, multiprocessing.Pool(2) as pool:
        print(sum(pool.imap(len, book, 2000)))

- Right: no rereading, by rule 5. `strace` shows that only the parent reads ms.txt, once and in
  order. README.md's limits have no such case.
- Seen, in 10 runs of 10: "Rereading: 40.3 MiB that had been read before", "about 2 passes over
  29.5 MiB", "probably from ms.txt". With `Pool(4)`, one run had no such finding.
- This gives "Rereading" too, of 57 MiB, in 10 runs of 10:
  `fewbytes sh -c 'exec 3<ms.txt; sed s/1/a/ <&3 | sed s/2/b/ | sed s/3/c/ >out.txt'`

**2. A program's own tiny writes are put down to its children, and most of the saving is lost.**

    # th.py, run as: fewbytes python3 th.py
    import os, subprocess, threading
    book = os.open('book.html', os.O_WRONLY | os.O_CREAT | os.O_TRUNC)
    def chapter():
        for _ in range(2000): os.write(book, b'x')
    for _ in range(2000):
        t = threading.Thread(target=chapter); t.start(); t.join()
        subprocess.run(['/bin/true'])

- Right: `python3 th.py` has 4,000,000 tiny writes, to book.html (rule 8), and could save about
  730 ms. That's the report when the last line is left out, and /bin/true writes nothing.
- Seen, in 10 runs of 10: the step has about 100,000 writes, no file is named, and "Buffering could
  save about 30 ms in all". The other 3,900,000 are "unsampled work by the children of python3
  th.py", said to save 9 ms. No closing remark warns of it.
- With `--pid` and `--for 1s`, 2,324,000 of the 2,400,000 writes were in no finding at all.

**3. One step that ignores SIGCHLD wipes a later step's work out of the totals.**

    # ign.pl
    $SIG{CHLD} = "IGNORE";
    if (!fork) { open F, ">/dev/null"; syswrite F, "x" for 1..1e6; sleep 1; exit } wait
    # brief.sh
    for i in $(seq 300); do dd if=/dev/zero of=/dev/null bs=1 count=2000 status=none; done

- Right: `fewbytes sh -c 'perl ign.pl; sh brief.sh'` counts 1,600,001 writes, as it does with the
  two in the other order. brief.sh doesn't ignore SIGCHLD, and Linux keeps its 600,000 writes.
  README.md only allows for losing what Linux discards.
- Seen, in 5 runs of 5: about 1,010,000 writes, with all of Perl's and hardly any of the loop's. The
  one warning is that Perl's children's work may be missing, which points at the wrong step.

**4. What a script does just before `exec` is blamed on the program that it becomes.**

    # wrap.sh, after: seq 3000 >settings.txt
    while read line; do :; done <settings.txt
    exec sleep 0.03

- Right: with a `#!/bin/sh` line, `fewbytes sh -c 'for i in $(seq 50); do ./wrap.sh; done'` puts the
  tiny reads down to wrap.sh, or else to unsampled work. `sleep` reads only as it starts.
- Seen, in 10 runs of 10: the first step is "sleep (50 processes)", with over 600,000 tiny reads.
  Nothing says that they may be another program's, and README.md has no such limit.
- With `-i 200ms`, and `seq 100000 >settings.txt` before `exec sleep 0.2`, one run of the script
  gave "sleep: could save up to all 40 ms", with all 588,915 reads.

**5. An empty lock file hides real rereading.** With `while read l; do :; done <list.txt` in br.sh,
run `fewbytes flock job.lock bash br.sh </dev/null`.
- Right: "Rereading: 3.8 GiB", as it says without `flock`, or once job.lock has a byte in it. The
  process has no pipe, socket or device to read from, and spends far over 8 samples on the reads.
- Seen, in 5 runs of 5: "No tiny transfers or rereading to speak of were found". It said the same of
  a script that had an empty file open and read ms.txt 2,000 times by `pread`, in 3.9 s of kernel
  time.

**6. At a terminal, a job under `timeout` loses its input and Ctrl-C.** Type these at a bash prompt.
- `fewbytes timeout 5 sed 's/^/got /;q'`, and then a line. Right: the line comes back and it exits
  with 0, as it does without the tool (rule 6). Seen: it hangs until the time is up and exits with
  124, and the line goes to the shell as a command.
- `fewbytes timeout 5 sleep 20`, and then Ctrl-C. Right: "Ctrl-C stops the job", with 130, as it
  does without the tool. Seen: nothing happens until the time is up, and it exits with 124.

**7. Two different programs with the same name are one step.** Put `open F, "../ms.txt"; $n++ while
<F>` in a/main.pl, and the same with `$n += length` in b/main.pl. Then run
`fewbytes sh -c 'cd a; perl main.pl; cd ../b; perl main.pl'`.
- Right: no rereading. NOTES.md says "two programs that each read a file once aren't rereading".
- Seen, in 5 runs of 5: "perl main.pl (2 processes)", with "Rereading: 28 MiB". It's the same for
  copies of md5sum and sha256sum that are called s1/run and s2/run.

### Known gaps that could hurt, for the owner to decide
- **A pipe as the job's input hides rereading that names no file,** even if it's never read.
  `echo | fewbytes bash br.sh` reads 3.8 GiB of a 6.6 MiB file, and says that nothing was found. A
  job under ssh or CI often has such an input. Only NOTES.md gives this limit.
- **A few large calls hide any number of tiny ones.** 2,000,000 one-byte writes to a file, with a
  write of 1 MiB elsewhere after each 500, gave "No tiny transfers or rereading to speak of".
- **Rereading one part of a large file is missed, or misdescribed.** 200 passes over the first 2 MiB
  of 295 MiB gave no finding. 3,000 passes gave "about 20 passes over 294.6 MiB".
- **Programs that each use under 10 ms of kernel time are said to save nothing.** 200 runs of
  wrap.sh made 2,780,000 tiny reads in 270 ms of kernel time, and "could save about 0 ms in all". A
  closing remark does say that there may be more.
- **`SA_NOCLDWAIT` loses work with no warning.** 100 children made 200,000 writes, and the report
  had 7,537.
- **With `--pid` and a long interval, "last moments" can be the whole watch.** With `-i 5s`, a `dd`
  that made millions of tiny calls in its last second was reported with 906 reads and no finding.
- **SIGABRT kills the tool, and the job's first process with it,** even if the job handles that
  signal. So do SIGILL, SIGTRAP, SIGBUS, SIGFPE, SIGSEGV, SIGSTKFLT and SIGSYS. NOTES.md says that a
  signal that would end the tool is passed on, and excepts only SIGKILL and three others.
- **A report that can't be written to standard error is lost quietly.** With `2>/dev/full`, the tool
  exits with the job's 0. If `--out` can't be written, it says so.
