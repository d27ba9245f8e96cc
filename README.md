# A Few Bytes at a Time

`fewbytes` runs a job on Linux, or watches one that's already running. It finds the steps that waste
effort on tiny reads and writes or on rereading, and estimates what buffering would save on this
machine. It samples /proc, so the job isn't traced, and it doesn't call for root.

The job isn't changed, except that **a lock or a port that it has just closed can stay taken for a
moment,** since Linux holds a file open while the tool looks at it. So a job that takes one again
without waiting can fail, with `--pid` too. Watch such a job with `--counts-only`. Even then, as
under `timeout`, a descriptor that the job inherits from the tool stays open until the tool ends.

Build it with `stet release -o out/fewbytes`, and put it in front of any command:

    $ seq 600000 >manuscript.txt
    $ out/fewbytes dd if=manuscript.txt of=proof.txt bs=1 status=none

Here's its report on a conversion with two wasteful steps:

    The job ran for 2.38 s and used 980 ms of kernel time (208 samples).
      reads   3,848,847 calls averaging 316.7 B
      writes  50,000 calls averaging 81.0 B
    On this machine a read costs 296 ns, a write 365 ns, and reading a MiB 58 µs.

    Buffering could save about 830 ms in all.

    1. sh convert.sh: could save up to all 720 ms of its kernel time
       Tiny reads: 3,700,010 calls averaging 1.0 B (save 708 ms)
         0.00 to 0.94 s: 3,700,010 calls averaging 1.0 B
         probably from /agency/manuscript.txt
       Tiny writes: 50,000 calls averaging 81.0 B (save 11 ms)
         0.00 to 0.94 s: 50,000 calls averaging 81.0 B
         probably to /agency/book.html

    2. python3 index.py: could save about 110 ms of its 260 ms of kernel time
       Possible rereading: 1.1 GiB that had been read before (save 110 ms)
         0.93 to 2.38 s: about 297 passes over 3.9 MiB
         probably from /agency/book.html
         a single pass out of order, beside other reads, would look the same

| Option | |
|-|-|
| `-i`, `--interval TIME` | The time between samples, 10ms by default. At that rate, watching a small job takes about a tenth of one core. |
| `--scratch FOLDER` | Where to measure the price of a call, in place of $TMPDIR. Choose a folder on the job's own disk. The job's own folder will do. |
| `-o`, `--out FILE` | Where to write the report, in place of standard error. |
| `-p`, `--pid PID` | A running process to watch, in place of a command to run. Give it more than once to watch several together. |
| `--for TIME` | How long to watch those processes for, at most. |
| `--counts-only` | Never look at the job's open files. Totals, steps, tiny findings and their savings are as usual, but no file is named and rereading isn't looked for. |

When it runs a job, it exits with the job's code, or 128 plus the signal that killed the job. Its
own codes are 2 for a wrong option, 125 if it couldn't do its work, 126 if the job couldn't be
started and 127 if there's no such program. Ctrl-C stops the job and still gives a report. A script
with no `#!` line gives 126, so add one, or put its shell in front of it.

The job gets the tool's environment, except for the variables whose names begin with `STET_`, such
as `STET_ROOT`. Of those, only `STET_TREAT_AS_PRIVATE` is passed on. To give the job one, put `env`
in front of it, as in `fewbytes env STET_ROOT="$STET_ROOT" make`.

A minute of a job that changes between tiny and large calls every 30 ms takes about 6 MB of memory.
That grows by a few hundred bytes at most for each change, however many files are open. It also grows
by a few kB for each process that's sampled, and with the files that each is seen to use.

## Watching a job that's already running
    $ out/fewbytes --pid 4312 --for 2s
    Process 4312 was watched for 2.00 s and used 1.75 s of kernel time (189 samples).
      reads   2,931,611 calls averaging 1.0 B
      writes  2,931,611 calls averaging 1.0 B
    On this machine a read costs 380 ns, a write 507 ns, and reading a MiB 141 µs.

    Buffering could save about 1.74 s in all.

    1. dd: could save up to all 1.75 s of its kernel time
       Tiny writes: 2,931,611 calls averaging 1.0 B (save 1.00 s)
         0.00 to 2.00 s: 2,931,611 calls averaging 1.0 B
         probably to /agency/proof.txt
       Tiny reads: 2,931,611 calls averaging 1.0 B (save 749 ms)
         0.00 to 2.00 s: 2,931,611 calls averaging 1.0 B
         probably from /agency/manuscript.txt

    Process 4312 is still running, and its later work isn't counted.

The job is that process and its descendants, apart from the tool. It's sent no signal, and only what
it does during the watch counts. Watching ends when that process does, when TIME has passed, or at
Ctrl-C, SIGTERM or SIGHUP. A sample that's under way is finished first, and one of 3,000 processes
takes about 0.4 s.

It then exits with 0, whatever the job's code. It exits with 2 for a wrong option, and with 127 if
the number is no process's, an ended one's, only a thread's or the tool's own. It exits with 125 if
Linux won't show you the process's counts, or if the tool couldn't do its work.

To watch several processes together, such as those of a pipeline, name each of them:

    $ out/fewbytes -p 4312 -p 4313 --for 2s
    Processes 4312, 4313 were watched for 2.00 s and used 980 ms of kernel time (178 samples).
    ...
    Process 4312 has ended, and its last moments may be missing.
    Process 4313 is still running, and its later work isn't counted.

The job is then all of them and their descendants, in one report, and watching goes on until they've
all ended, unless TIME or a signal comes first. If any number is refused, nothing is watched.

The tool isn't this job's parent, so more can go unseen than in one that it starts:
- **A named process's last moments.** Once it's reaped outside the job, what it did or inherited
  since the last sample is gone. That can be a whole `--interval`.
- **An orphan that no sample caught,** such as a daemon that had left its parent before the watch.
  One that was caught stays in the job, but its last moments are lost too.
- **A child's last moments, if it still isn't reaped when the watch ends,** unless you're root.
- **Work that may be older than the watch.** Linux hides the counts of a setuid program, and of a
  child that has ended, from all but root. If one was there at the start, all that its ancestors
  inherit as it's reaped is left out. So is what's inherited in the watch's first few samples, which
  are taken in quick succession, and for longer if the job's old processes keep ending. The closing
  remarks name those steps. Without a remark, a process that has had children can still lose as much
  unsampled work as it does itself in those first samples.
- **Unsampled work just after a child's counts have gone astray,** as when an orphan ends before any
  sample has seen that it's one. For a few samples, that's taken for the child's counts arriving.
- **Up to 10 ms of kernel time for each process that was there at the start,** and as much for its
  children. Linux shows no finer, so the earlier time is rounded up.

Linux can't list a job's processes at one instant. So earlier work could still be counted if its
process slipped past two samples in a row, as others ended, and was then reaped without being seen.
It could also be counted if a container's first process adopts an orphan that didn't descend from
it, or if a process that /proc hides stands between two named ones. Where /proc is mounted with
`hidepid`, a named process that turns into another user's looks as if it had ended.

## Reading a report
- **Savings are kernel time,** added up over all cores. What a program does between its calls isn't
  in them. "Up to all" means that the prices promised more than was measured, so the saving was cut.
- **Prices come from a cached regular file,** by calls that name their own offset. Those cost
  somewhat more than a plain `read`, and pipes and network disks have other prices.
- **"Unsampled work"** is what processes did after their last sample, or in a life too short for
  one. It's counted, but can't be put down to a program or a file. Its tiny reads may be those that
  each program makes as it starts, which no buffer would save, and the report says so.
- **Linux doesn't tell a finished thread's calls from a finished child's.** So while a program's
  children are ending, those calls go to whichever of the two the samples have lately caught making
  more of them, for reads and writes separately. That's the children until a thread has been caught.
  If both are busy, one gets the other's unsampled calls too, and when they change places it can
  take a few dozen samples to follow. The totals are the same either way.
- **A file is named only if one run of the step was seen with it at two different offsets,** on the
  same descriptor. One sighting can't show that an offset moved, so a file that each process has for
  less than two samples isn't named, nor found to be reread. A shorter `--interval` helps.
- **Samples show that an offset moved, and not who moved it.** If two steps share one, as with a
  pipeline's log, and either's transfers could account for the move, it counts for neither. A move by
  a process that's too brief to be sampled twice, or that's outside the job, can still be put down
  to a step that shares the offset and whose calls fit it. Before Linux 5.14, a descriptor that
  keeps changing files can also be read with the other file's offset.
- **A file's part of the tiny calls is estimated,** since an offset only shows bytes. It's taken to
  be its part of the bytes, but not where it moves by whole blocks of 4 KiB, as a buffered file does,
  or just after a sample in which it stood still. Samples can still be misled:
  - A file with few calls can be named if it's used in over half of the samples, and either takes
    much of the bytes in odd sizes, as Python's buffered text does, or keeps going back to its
    start. So can one that dozens of a step's processes read through one shared offset, and one
    that's read and now and then corrected in place, while as much is written to a pipe or a device.
  - A file with most of the calls can be missed if it has under a tenth of the bytes, if three or
    more processes share its offset and its calls, or if it's only ever caught between batches of
    whole blocks, beside other traffic. So, now and then, is one that each call reads whole. Ten or
    more descriptors that go over the same bytes in step are taken for one, so their file is missed
    too, and a file that's rewritten as it's read is named for its writes alone.
- **A file whose path is over 4,096 bytes is never named.**
- **A file that's opened for each line, as by `>>`, is seldom named.** It's gone before its offset
  can be read, so the report says that no file's offset accounts for the calls.
- **"Possible rereading" means that the file's offset jumped about,** and wasn't seen to creep
  forward through each pass. Passes that last only a few samples look like that. So does one pass
  backward or out of order, beside a pipe or many other files, and samples can't tell the two apart.
  The figures are those for real passes, and a shorter `--interval` may let the samples follow them.
  A skip forward of up to a quarter of the file looks like creeping. So one pass that mostly skips
  like that, such as the odd chapters and then the even ones, can still be headed "Rereading".
- **Processes that keep in step on one file are taken for one pass,** even if each opened it for
  itself, since they look just like processes that inherited it and share its offset. So workers'
  rereading is missed or undercounted while they stay within about a sample's reading of each other.
- **A shell's own script is never named for rereading,** since a shell reads ahead in it and seeks
  back. What the shell does reread may then go unfound. The script is known by its name, by the
  descriptor that bash keeps it on, or as the input of a shell that was given no script.
- **Quick passes can be missed or undercounted if they're all over in about ten samples,** since the
  offset has to be seen to go back a few times.
- **Rereading that names no file is reported only if the excess goes on through 8 samples in a
  row.** Samples can't tell what a shorter burst read, so it never counts, however often it comes.
  A steady run of files that no sample catches open can still look like rereading of one that is.
- **Linux discards a child's counts if its parent ignores SIGCHLD,** so the totals have only what the
  samples caught. The closing remarks name each step that a sample found ignoring it. Work can still
  go missing with no warning if a parent is too brief to be sampled, if it only ignores the signal
  between two samples, or if it uses `SA_NOCLDWAIT`, which /proc doesn't show.
- **Only the `read` and `write` families are counted,** and not `mmap`, `send`, `recv` or io_uring.
- **Linux counts bytes by the process and not by the file.** So a process that jumps about in one
  file, while it also reads a pipe or many other files, is said to reread more than it does. And
  reading many small files once each looks like tiny reads, though no buffer would help.

## What's proved and what's tested
The proofs start from what was read from /proc, and stop before the report is worded. They limit
what it may say. None shows that waste is found, or that an estimate is close. REVIEWS.md lists the
known faults, which are in the parts that are only tested.

Proved of the counts:
- **A finished child's work isn't counted again when its parent inherits it.** What's inherited is
  only counted as far as Linux's counts, over the whole job, exceed all that's been counted already.
  Working out how much a process did itself, and that it has finished, is only tested.
- **The figures add up.** Each call that's counted for the job is in the totals once. The steps add
  up to the totals, no step comes twice, and a step's stretches add up to its calls and bytes. A
  finding of tiny calls has no more than its step.
- **An average is total bytes over total calls,** to the nearest tenth.
- **A process's sample that averages 1 KiB or more never joins a tiny stretch.** That a finding of
  tiny calls takes only those stretches is only tested.
- **No step's saving exceeds the kernel time counted for it,** nor does their sum exceed the steps'
  total. The largest saving comes first.

Proved of the files that are named:
- **Each file that's listed under a step was seen to move.** Two samples found one of the step's
  descriptors on that file, under that name, at different offsets. In the later one, the process
  or its finished children had read or written, as the finding says, and the descriptor allowed
  that. The offset hadn't gone forward by more than twice those bytes, plus one, and for writes the
  file had changed. This doesn't show who moved the offset.
- **A file is only said to be reread if it's estimated to have had two passes,** more bytes read
  than it holds, and no change. It's only "Rereading", and not "Possible rereading", if its offset
  accounts for all those bytes, and is estimated to have crept over one and a half times its size.
  The estimates are only tested, so it isn't proved that data that's read once is never called
  rereading.
- **Files that are named for tiny calls are estimated to have over a hundredth of them each,** and
  over a tenth together. Any that has over a tenth is chosen, and then none with less is. These
  estimates are only tested too.

Proved of what the tool does:
- **It starts one program at most:** your PROGRAM, with exactly its ARGUMENTs, from the tool's own
  folder and with its PATH.
- **It writes no file but the one given to `--out` and its scratch files.** Those are made in the
  folder given to `--scratch`, or in the temporary one if none is given. The proof trusts the
  library's calls that make these files, each of which uses a temporary name in the same folder for
  a moment.
- **With `--counts-only`, it never calls its code that lists or reads a process's descriptors.**
  That the rest of it touches none of the job's files or sockets, and that the report then names no
  file and no rereading, are only tested.
- **It waits for a job that it started to end,** even if sampling fails. It passes on no signal but
  one that it has just received, and never a SIGINT or a SIGQUIT.
- **With `--pid`, it starts nothing, sends no signal, and leaves its own process out of the
  samples.**
- **A watch by `--pid` gives no report until a signal comes, TIME is up, or each named process has
  been seen to end.** A process has ended if /proc shows it gone, its last thread exiting, or
  another start time for its pid. Noting the right start time, and looking again at a process that
  only seemed gone for an instant, are only tested.

What it starts and where it writes are proved of its code, and aren't checked again as it runs. Its
limits in package.stet are `may run anything` and `may edit anything`, since narrower ones would
refuse some jobs or can't name its options.

Only tested:
- That a job's counts add up to exactly what it did. That's tried on a model kernel that forks,
  execs, reaps and reuses pids in the middle of a sample, and on real processes, whose reads and
  writes are held against Linux's own counts. What the job's leftover processes do later is left
  out. Once Linux has discarded a child's counts, the tests only check that the totals aren't too
  high, and other steps' work can then go missing too.
- Which processes are the job's, and which step their work is put down to.
- That nothing from before a watch is counted, that nothing later is lost beyond the limits above,
  and that a step is named when its work is left out. That's tried on the same model and on real
  processes. The model's lists of children only skip one at the start of a watch. One part is
  proved: the function that sets aside what a process may have inherited from before the watch sets
  aside all that Linux shows. When it's used, and for how long, isn't.
- That one pass in order isn't called rereading, however many processes inherit the file, and
  that a shell's own script is recognized.
- That a named process that descends from another is counted once, in whichever order they're given.
- That a watch by `--pid` does end, and how soon. Also which numbers are refused, and that the job
  outlives the tool, even after SIGKILL.
- That the tool survives the signals that it catches. It doesn't catch SIGABRT or a fault such as
  SIGSEGV. Like SIGKILL, those end it, and the first process of a job that it started.
- How much memory it takes, and that each step that's seen to ignore SIGCHLD gets its warning.
- That a panic in sampling leaves the job running, and that no offset or file size causes one.
- Reading /proc, allowing for the tool's own reads, setting aside other processes' moves, rereading
  that names no file, the prices, and the wording of the report, including how figures are printed.
- That the command line is split into options, PROGRAM and ARGUMENTs as it was typed.
- That the job runs wherever its program is, and keeps its input, output, variables and exit code.

The real processes were all run as root. What Linux hides from other users is only tried on the
model, and for `--pid` by a root that has given up the right to trace.
