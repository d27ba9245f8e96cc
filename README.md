# A Few Bytes at a Time

A job can take minutes over a few megabytes because it reads or writes a few bytes at a time, or
because it reads the same data again and again. `fewbytes` runs such a job on Linux, or watches one
that's already running. It tells you which steps waste effort in those ways, which files are probably
involved, and how much time buffering would save on this machine. It works by sampling /proc, so it
doesn't trace the job and doesn't need root.

**A lock or a port that the job has just closed can stay taken for a moment,** since Linux holds a
file open while the tool looks at it. So a job that takes one again without waiting can fail, with
`--pid` too. Watch such a job with `--counts-only`. Even then, as under `timeout`, a descriptor that
the job inherits from the tool stays open until the tool ends.

## Running a job
Build the tool, and put it in front of any command. Here `dd` copies a file one byte at a time:

    $ stet release -o out/fewbytes
    $ PATH="$PWD/out:$PATH"
    $ mkdir -p /tmp/agency && cd /tmp/agency
    $ seq 600000 >manuscript.txt
    $ fewbytes dd if=manuscript.txt of=proof.txt bs=1 status=none
    The job ran for 2.34 s and used 1.97 s of kernel time (227 samples).
      reads   4,088,906 calls averaging 1.0 B
      writes  4,088,895 calls averaging 1.0 B
    On this machine a read costs 327 ns, a write 403 ns, and reading a MiB 49 µs.

    Buffering could save about 1.95 s in all.

    1. dd: could save up to all 1.96 s of its kernel time
       Tiny writes: 4,087,949 calls averaging 1.0 B (save 1.08 s)
         0.00 to 2.35 s: 4,087,949 calls averaging 1.0 B
         probably to /tmp/agency/proof.txt
       Tiny reads: 4,087,960 calls averaging 1.0 B (save 877 ms)
         0.00 to 2.35 s: 4,087,960 calls averaging 1.0 B
         probably from /tmp/agency/manuscript.txt

The report goes to standard error when the job ends. Your figures will differ a little.

- **The first three lines are the whole job's totals.** Kernel time is the time that Linux spent
  working for the job, added up over all cores. A sample is one look at the job's processes.
- **"On this machine" gives the prices,** which the tool measured on scratch files before the job.
- **"Buffering could save" adds up the savings of the steps below it.** Savings are kernel time, so
  what a program does between its calls isn't in them.
- **Each numbered line is a step,** which is all the runs of one program or script. The step with the
  most to save comes first. "Up to all" means that the prices promised more than the kernel time that
  was measured, so the saving was cut to fit.
- **"Tiny writes" and "Tiny reads" are that step's findings.** Calls are tiny if they average under
  1 KiB, and the saving is what a buffer of 64 KiB would spare. These have slightly fewer calls than
  the totals, since `dd` made its last ones after its last sample.
- **"0.00 to 2.35 s" is a stretch of the job** in which the step made such calls.
- **"Probably to" and "probably from" name the files** whose offsets moved along with those calls. An
  offset is a process's place in a file that it has open.

So the cure here is a buffer, and with `bs=64k` the report finds nothing to mend.

A step that reads the same data more than once has a finding like this one, from a script that went
through the manuscript 20 times:

       Rereading: 73.7 MiB that had been read before (save 5 ms)
         0.00 to 1.06 s: about 20 passes over 3.9 MiB
         probably from /tmp/agency/manuscript.txt

It's headed "Possible rereading" if the samples couldn't follow the passes. A report may also have a
step called "unsampled work", which is what processes did after their last sample, or in a life too
short for one. Remarks at the end of the report say what the tool knows it may have missed.

### Options and exit codes
The options go before the command.

| Option | What it does |
|-|-|
| `-i`, `--interval TIME` | Sets the time between samples, which is 10ms by default. At that rate, watching a small job takes about a tenth of one core. |
| `--scratch FOLDER` | Measures the price of a call in this folder, in place of $TMPDIR. Choose one on the job's own disk. The job's own folder will do. |
| `-o`, `--out FILE` | Writes the report to this file, in place of standard error. |
| `-p`, `--pid PID` | Watches a running process, in place of a command. Give it more than once to watch several together. |
| `--for TIME` | Watches those processes for this long at most. |
| `--counts-only` | Never looks at the job's open files. Totals, steps, tiny findings and their savings are as usual, but no file is named and rereading isn't looked for. |

When it runs a job, the tool exits with the job's code, or 128 plus the signal that killed the job.
Its own codes are 2 for a wrong option, 125 if it couldn't do its work, 126 if the job couldn't be
started and 127 if there's no such program. A script with no `#!` line gives 126, so add one, or put
its shell in front of it. Ctrl-C stops the job and still gives a report, unless the job has
[left the tool's process group](#why-did-the-job-or-the-tool-behave-differently).

The job gets the tool's environment, except for the variables whose names begin with `STET_`, such
as `STET_ROOT`. Of those, only `STET_TREAT_AS_PRIVATE` is passed on. To give the job one, put `env`
in front of it, as in `fewbytes env STET_ROOT="$STET_ROOT" make`.

A minute of a job that changes between tiny and large calls every 30 ms takes about 6 MB of memory.
That grows by a few hundred bytes at most for each change, however many files are open. It also grows
by a few kB for each process that's sampled, and with the files that each is seen to use.

## Watching a job that's already running
Give the tool the process's number in place of a command:

    $ fewbytes --pid 4312 --for 2s
    Process 4312 was watched for 2.00 s and used 1.75 s of kernel time (189 samples).
    ...
    Process 4312 is still running, and its later work isn't counted.

The job is that process and its descendants, apart from the tool. It's sent no signal, and only what
it does during the watch counts. Watching ends when that process does, when TIME has passed, or at
Ctrl-C, SIGTERM or SIGHUP. A sample that's under way is finished first, and one of 3,000 processes
takes about 0.4 s.

It then exits with 0, whatever the job's code. It exits with 2 for a wrong option, and with 127 if
the number is no process's, an ended one's, only a thread's or the tool's own. It exits with 125 if
Linux won't show you the process's counts, or if the tool couldn't do its work.

To watch several processes together, such as those of a pipeline, name each of them:

    $ fewbytes -p 4312 -p 4313 --for 2s
    Processes 4312, 4313 were watched for 2.00 s and used 980 ms of kernel time (178 samples).
    ...
    Process 4312 has ended, and its last moments may be missing.
    Process 4313 is still running, and its later work isn't counted.

The job is then all of them and their descendants, in one report, and watching goes on until they've
all ended, unless TIME or a signal comes first. If any number is refused, nothing is watched.

## Limits
The tool only sees what Linux shows at each sample, so it can miss things or be misled.

### Why wasn't my waste found, or why is its saving off?
- **Only the `read` and `write` families are counted,** and not `mmap`, `send`, `recv` or io_uring.
- **A few large calls can hide any number of tiny ones,** since only a sample's average is known. One
  write of 1 MiB after every 500 of one byte is enough.
- **Programs that each use under 10 ms of kernel time are said to save nothing,** since Linux shows
  no finer while they run. If much time shows only afterward, a closing remark says so.
- **Prices come from a cached regular file,** by calls that name their own offset. Those cost
  somewhat more than a plain `read`, and pipes and network disks have other prices.
- **Quick passes can be missed or undercounted if they're all over in about ten samples,** since the
  offset has to be seen to go back a few times.
- **Processes that keep in step on one file are taken for one pass,** even if each opened it for
  itself, since they look just like processes that inherited it and share its offset. So workers'
  rereading is missed or undercounted while they stay within about a sample's reading of each other.
- **Passes that one process makes side by side aren't found either,** as in `paste book book book`.
- **Rereading one part of a large file can be missed,** since the bytes are held against the whole
  file's size. If it's found, it's described as fewer passes over all of the file.
- **Rereading is only looked for within a step, and a step goes by its command line.** So
  `perl count.pl` and `perl ./count.pl` are two steps, and neither rereads what the other read. The
  same goes for a loop that puts its variable into a one-line script, as in `awk "NR==$i"`. With
  `awk -v`, that's one step.
- **A file that's opened, read whole and closed each time can be missed,** as it usually is with
  Node's `readFileSync`.
- **A shell's own script is never named for rereading,** since a shell reads ahead in it and seeks
  back. What the shell does reread may then go unfound. The script is known by its name, by the
  descriptor that bash keeps it on, or as the input of a shell that was given no script.
- **Rereading that names no file is reported only if the excess goes on through 8 samples in a
  row.** Samples can't tell what a shorter burst read, so it never counts, however often it comes.
- **Such rereading is also missed if the process has a pipe or a socket to read from,** even if it
  never reads it, or a device other than a terminal or /dev/null. A job under ssh or CI often has a
  pipe as its input, so try it with `</dev/null`. An open file that changes hides it too, and so does
  an empty one, such as the lock file of `flock`.

### Why is no file named, or the wrong one?
- **A file is named only if one run of the step was seen with it at two different offsets,** on the
  same descriptor. One sighting can't show that an offset moved, so a file that each process has for
  less than two samples isn't named, nor found to be reread. A shorter `--interval` helps.
- **A file that's opened for each line, as by `>>`, is seldom named.** It's gone before its offset
  can be read, so the report says that no file's offset accounts for the calls.
- **A file whose path is over 4,096 bytes is never named.**
- **Samples show that an offset moved, and not who moved it.** If two steps share one, as with a
  pipeline's log, and either's transfers could account for the move, it counts for neither. A move by
  a process that's too brief to be sampled twice, or that's outside the job, can still be put down
  to a step that shares the offset and whose calls fit it. Before Linux 5.14, a descriptor that
  keeps changing files can also be read with the other file's offset.
- **Two steps that go through one file at the same pace look as if they shared an offset,** even if
  each opened it for itself. So no file is named for `dd if=book bs=1 | cmp - book`.
- **A file's part of the tiny calls is estimated,** since an offset only shows bytes. It's taken to
  be its part of the bytes, but not where it moves by whole blocks of 4 KiB, as a buffered file does,
  or just after a sample in which it stood still. Samples can still be misled:
  - A file with few calls can be named if it's used in over half of the samples, and either takes
    much of the bytes in odd sizes, as Python's buffered text does, or keeps going back to its
    start. So can one that dozens of a step's processes read through one shared offset, and one
    that's read and now and then corrected in place, while as much is written to a pipe or a device.
  - A file with most of the calls can be missed if it has under a tenth of the bytes, if three or
    more processes share its offset and its calls, or if it's only ever caught between batches of
    whole blocks, beside other traffic. So, now and then, is one that each call reads whole. Ten or
    more descriptors that go over the same bytes in step are taken for one, so their file is missed
    too, and a file that's rewritten as it's read is named for its writes alone.

### Why is waste reported that isn't there?
- **"Possible rereading" means that the file's offset jumped about,** and wasn't seen to creep
  forward through each pass. Passes that last only a few samples look like that. So does one pass
  backward or out of order, beside a pipe or many other files, and samples can't tell the two apart.
  The figures are those for real passes, and a shorter `--interval` may let the samples follow them.
  A skip forward of up to a quarter of the file looks like creeping. So one pass that mostly skips
  like that, such as the odd chapters and then the even ones, can still be headed "Rereading".
- **Linux counts bytes by the process and not by the file.** So a process that jumps about in one
  file, while it also reads a pipe or many other files, is said to reread more than it does. And
  reading many small files once each looks like tiny reads, though no buffer would help.
- **Workers that each read their own part of a file once can be given "Possible rereading",** if they
  take the parts out of order and read other files too.
- **A file is taken to be unchanged if its size and its time of change are.** So different data that
  `cp -p` puts through one working file is called "Rereading", if it all has one size and one date.
- **A terminal isn't taken for a source of much data.** So megabytes that come through one, as from
  `ssh -tt` or `expect`, can be called "Rereading", with no file named.
- **A steady run of files that no sample catches open can look like rereading** of one that is.

### Why is work missing, or under the wrong step?
- **"Unsampled work" is counted, but can't be put down to a program or a file.** Its tiny reads may be
  those that each program makes as it starts, which no buffer would save, and the report says so.
- **What a process does just before it calls `exec` goes to the program that it becomes,** if no
  sample comes in between. So a wrapper script's reads can be put down to the program that it starts.
- **Two different programs with the same name are one step,** as `s1/run` and `s2/run` are, or
  `perl main.pl` in two folders. If each reads a file once, that's then called rereading.
- **Linux doesn't tell a finished thread's calls from a finished child's.** So while a program's
  children are ending, those calls go to whichever of the two the samples have lately caught making
  more of them, for reads and writes separately. That's the children until a thread has been caught.
  If both are busy, one gets the other's unsampled calls too, and when they change places it can
  take a few dozen samples to follow. The totals are the same either way.
- **Linux discards a child's counts if its parent ignores SIGCHLD,** so the totals have only what the
  samples caught. The closing remarks name each step that a sample found ignoring it. Work can still
  go missing with no warning if a parent is too brief to be sampled, if it only ignores the signal
  between two samples, or if it uses `SA_NOCLDWAIT`, which /proc doesn't show.
- **Discarded counts can take another step's unsampled work with them.** As much as the samples had
  caught of the discarded children can be missing from a later step, even one that doesn't ignore
  SIGCHLD. The warning only names the step that does.

With `--pid`, the tool isn't the job's parent, so more can go unseen:
- **A named process's last moments are lost once it's reaped outside the job.** That's all that it
  did or inherited since the last sample, which with a long `--interval` can be the whole watch.
- **An orphan that no sample caught is missed,** such as a daemon that had left its parent before the
  watch. One that was caught stays in the job, but its last moments are lost too.
- **A child's last moments are lost if it still isn't reaped when the watch ends,** unless you're
  root.
- **Work that may be older than the watch is left out.** Linux hides the counts of a setuid program,
  and of a child that has ended, from all but root. If one was there at the start, all that its
  ancestors inherit as it's reaped is left out. So is what's inherited in the watch's first few
  samples, which are taken in quick succession, and for longer if the job's old processes keep
  ending. The closing remarks name those steps. Without a remark, a process that has had children
  can still lose as much unsampled work as it does itself in those first samples.
- **Unsampled work is lost just after a child's counts have gone astray,** as when an orphan ends
  before any sample has seen that it's one. For a few samples, that's taken for the child's counts
  arriving.
- **Up to 10 ms of kernel time is lost for each process that was there at the start,** and as much for
  its children. Linux shows no finer, so the earlier time is rounded up.

Linux can't list a job's processes at one instant. So earlier work could still be counted if its
process slipped past two samples in a row, as others ended, and was then reaped without being seen.
It could also be counted if a container's first process adopts an orphan that didn't descend from
it, or if a process that /proc hides stands between two named ones. Where /proc is mounted with
`hidepid`, a named process that turns into another user's looks as if it had ended.

### Why did the job or the tool behave differently?
The usual cause is a lock or a port, as the top of this page says. These are rarer:
- **At a terminal, a job that makes its own process group loses its input and Ctrl-C.** `timeout`
  does that, so use `timeout --foreground`.
- **Some signals kill the tool, and the first process of a job that it started,** even if the job
  would have handled them. Those are SIGKILL, SIGABRT, SIGILL, SIGTRAP, SIGBUS, SIGFPE, SIGSEGV,
  SIGSTKFLT and SIGSYS.
- **A report that can't be written to standard error is lost quietly,** and the exit code doesn't
  show it. If `--out` can't be written, the tool says so, prints the report and exits with 125.

## What's proved and what's tested
The proofs start from what was read from /proc, and stop before the report is worded. They limit
what it may say. None shows that waste is found, or that an estimate is close. The limits above are all
in the parts that are only tested.

These things are proved of the counts:
- **A finished child's work isn't counted again when its parent inherits it.** What's inherited is
  only counted as far as Linux's counts, over the whole job, exceed all that's been counted already.
  Working out how much a process did itself, and that it has finished, is only tested.
- **The figures add up.** Each call that's counted for the job is in the totals once. The steps add
  up to the totals, no step comes twice, and a step's stretches add up to its calls and bytes. A
  finding of tiny calls has no more than its step.
- **An average is total bytes over total calls,** to the nearest tenth.
- **A process's sample that averages 1 KiB or more never joins a tiny stretch.** That a finding of
  tiny calls takes only those stretches is only tested.
- **No step's saving exceeds the kernel time counted for it,** nor does their sum exceed the steps'
  total. The largest saving comes first.

These are proved of the files that are named:
- **Each file that's listed under a step was seen to move.** Two samples found one of the step's
  descriptors on that file, under that name, at different offsets. In the later one, the process
  or its finished children had read or written, as the finding says, and the descriptor allowed
  that. The offset hadn't gone forward by more than twice those bytes, plus one, and for writes the
  file had changed. This doesn't show who moved the offset.
- **A file is only said to be reread if it's estimated to have had two passes,** more bytes read
  than it holds, and no change. It's only "Rereading", and not "Possible rereading", if its offset
  accounts for all those bytes, and is estimated to have crept over one and a half times its size.
  The estimates are only tested, so it isn't proved that data that's read once is never called
  rereading.
- **Files that are named for tiny calls are estimated to have over a hundredth of them each,** and
  over a tenth together. Any that has over a tenth is chosen, and then none with less is. These
  estimates are only tested too.

These are proved of what the tool does:
- **It starts one program at most:** your PROGRAM, with exactly its ARGUMENTs, from the tool's own
  folder and with its PATH.
- **It writes no file but the one given to `--out` and its scratch files.** Those are made in the
  folder given to `--scratch`, or in the temporary one if none is given. The proof trusts the
  library's calls that make these files, each of which uses a temporary name in the same folder for
  a moment.
- **With `--counts-only`, it never calls its code that lists or reads a process's descriptors.**
  That the rest of it touches none of the job's files or sockets, and that the report then names no
  file and no rereading, are only tested.
- **It waits for a job that it started to end,** even if sampling fails. It passes on no signal but
  one that it has just received, and never a SIGINT or a SIGQUIT.
- **With `--pid`, it starts nothing, sends no signal, and leaves its own process out of the
  samples.**
- **A watch by `--pid` gives no report until a signal comes, TIME is up, or each named process has
  been seen to end.** A process has ended if /proc shows it gone, its last thread exiting, or
  another start time for its pid. Noting the right start time, and looking again at a process that
  only seemed gone for an instant, are only tested.

What it starts and where it writes are proved of its code, and aren't checked again as it runs. Its
limits in package.stet are `may run anything` and `may edit anything`, since narrower ones would
refuse some jobs or can't name its options.

The rest is only tested:
- A job's counts add up to exactly what it did. That's tried on a model kernel that forks, execs,
  reaps and reuses pids in the middle of a sample, and on real processes, whose reads and writes are
  held against Linux's own counts. What the job's leftover processes do later is left out. Once Linux
  has discarded a child's counts, the tests only check that the totals aren't too high.
- The right processes are taken for the job's, and their work is put down to the right step.
- Nothing from before a watch is counted, nothing later is lost beyond the limits above, and a step
  is named when its work is left out. That's tried on the same model and on real processes. The
  model's lists of children only skip one at the start of a watch. One part is proved: the function
  that sets aside what a process may have inherited from before the watch sets aside all that Linux
  shows. When it's used, and for how long, isn't.
- One pass in order isn't called rereading, however many processes inherit the file, and a shell's
  own script is recognized.
- A named process that descends from another is counted once, in whichever order they're given.
- A watch by `--pid` does end, and soon enough. The right numbers are refused, and the job outlives
  the tool, even after SIGKILL.
- The tool survives the signals that it catches.
- It takes as little memory as this page says, and each step that's seen to ignore SIGCHLD gets its
  warning.
- A panic in sampling leaves the job running, and no offset or file size causes one.
- The command line is split into options, PROGRAM and ARGUMENTs as it was typed.
- The job runs wherever its program is, and keeps its input, output, variables and exit code.
- Tests are also the only check on reading /proc, allowing for the tool's own reads, setting aside
  other processes' moves, rereading that names no file, the prices, and the wording of the report,
  including how figures are printed.

The real processes were all run as root. What Linux hides from other users is only tried on the
model, and for `--pid` by a root that has given up the right to trace.
