# Notes

## Open questions about the spec
None.

## Rules that must always hold
Each of these stops at what Linux and the samples can show. README.md gives those limits.

1. What a finished child did is never charged twice, though Linux adds it to its parent's counts.
   Whichever step gets a call, the totals stay the same.
2. An average is total bytes over total calls, however long or short the samples were.
3. No step is said to save more than the kernel time that was measured for it.
4. A file is never named for a step that didn't move its offset in a way that fits its calls, nor
   for tiny calls of which it's estimated to have had only a sliver. A file that one step alone keeps
   open, and works through with most of its tiny calls, is named. So is one that samples can't tell
   from such a file.
5. Data that's read once is never stated to be reread, and one pass in order is never rereading,
   however many processes inherit the file. Rereading that rests on an offset that jumps about is
   never stated as certain, and a shell's own script is never named for that shell's rereading.
6. Large transfers are never called tiny.
7. Watching a job doesn't change it. One that the tool starts runs wherever its program is, and keeps
   its input, its output and its exit code. One that was already running gets no signal from the
   tool, and outlives it. With `--counts-only`, the tool never touches a file or socket that the job
   has open. The main exceptions are these:
   - Without `--counts-only`, a lock or a port that the job has just closed can stay taken for a
     moment. That can make either kind of job fail.
   - A job that leaves the tool's process group, as `timeout` does, loses a terminal's input and
     Ctrl-C.
   - If sampling fails or the report can't be saved to `--out`, the tool exits with 125.
8. The tool starts only the program that the user named, with the user's arguments. With `--pid`, it
   starts nothing.
9. The tool writes no file but the report and its scratch files, each where the user asked.
10. A change between tiny and large calls costs a few hundred bytes of memory at most, and nothing for
    each open file. Saving memory loses no call and no byte from any total.
11. A step that's seen to ignore SIGCHLD always gets its warning, in one line, and no other step does.
12. Nothing that a job did before the watch began is ever counted, even when Linux adds it to a
    parent's counts later.
13. Short of TIME, a signal or a failure, a watch by `--pid` never ends while a named process is
    running.

## Other rules that a user would notice
- A step is all the runs whose command lines give the same name. That's the last part of the
  program's path and, for the interpreters in src/commands.stet, its arguments as far as the script,
  as they were typed. Options that are listed there as settings, such as `awk -v`, don't split it.
- A step's name is cut to 60 bytes, unless it goes by a script's path, a module or a Java class.
  That's shown whole, wherever the report names the step.
- A process that changes its title stays in its step. If it does so before any sample has seen its
  command line, the step goes by the title that's first seen.
- A step has a tiny finding only with 1,000 such calls, and 100 for each of its processes. Unsampled
  processes can't be counted, so a loop of brief programs is listed even if they only start.
- A pause doesn't end a stretch.
- A sliver of a step's tiny calls is a hundredth or less. The parts that a file needs in order to be
  named are the same for reads and writes, however the job redirects its files.
- A file is named for writes only if its size or its time of change is seen to differ too.
- A move of a file that's open both ways counts for writes if the file changed, and otherwise for
  reads. But if it kept its size, and only the reads have the bytes for the move, it's theirs.
- Rereading is reported only if it comes to 1 MiB and to half the data's size.
- An offset creeps where it goes on by at most a quarter of its file between two sightings. A named
  file's rereading is certain only if creeping comes to one and a half times its size, and to half
  of the offset's range for each pass. Three or more passes also need over about 4 moves each.
- A file goes by its inode and its name together. So one that's renamed, deleted while it's open or
  reached by another hard link counts as another file from then on.
- A shell's script is what it has open for reading on descriptor 255, or under the script's name on
  one from 10 up. If it was given no script, it's the file on the lowest of those, or else its input
  when it's first sampled. Another program that rereads the script still has it named.
- Rereading that no offset shows is only reported if the process spent about 8 samples' time on the
  reads. Nor is it reported if those may include its children's, as when they're put down to its
  finished threads.
- Such rereading leaves out the bytes of the files that are named for it. That's worked out file by
  file for a process's latest 16 such stretches. In earlier ones, files that had fared alike go
  together, so its figure can be off if one of them only later turns out to be reread, or changes.
- A sample with no reads ends a run of 8, unless it may be the middle of one long call, at up to
  2 ms for each MiB.
- A tiny call that also rereads is priced once, as a tiny call.
- In telling finished threads' calls from finished children's, what was caught of each counts for an
  eighth less after every sample that had such calls to place. A tie goes to the children.
- Unsampled work isn't listed if it would save less than a twentieth of the whole.
- A program that inherits an ignored SIGCHLD has its own warning, whether or not it has children.
- A process that's only caught as it exits has no command, and goes by a short name such as `perl`.
  If a step with that short name is warned of SIGCHLD, as `perl split.pl` is, one line does for both.

### For a job that the tool starts
- Watching ends when the job's first process does. What it leaves running is neither waited for nor
  killed, and the report says so.
- A signal that would end the tool, such as SIGTERM or SIGUSR1, is passed on to the job instead. So
  the job gets it twice if it's sent to their whole group. SIGINT and SIGQUIT aren't passed on, since
  a terminal sends them to the job itself, and nor is SIGXCPU, which is about the tool's own time.
  Nor are those that README.md says kill the tool, such as SIGKILL and SIGABRT.
- The job starts with no signal blocked, and with SIGPIPE, SIGCHLD and SIGXFSZ no longer ignored.
- If sampling fails or panics, the job still runs to its end, and then there's an error in place of
  a report.
- A shell that becomes the tool by `exec` may leave it other children. They and their descendants
  aren't the job's, except for one that's orphaned before any sample sees it, which looks the same.

### For a job that was already running
- A number that's given twice counts once, in its first place.
- A named process that descends from another still has its own place in the first line, and its own
  closing line.
- The line about processes left running comes only once all the named ones have ended.
- The named processes are checked every 10 ms for having ended, reaped or not, however long the
  interval. Only the last one's end brings a sample forward.
- Once the watch has ended, Ctrl-C, SIGTERM and SIGHUP can't cut the report short. Under `nohup`,
  SIGHUP stays ignored. Any other signal does to the tool what it does to any program.
- The refusals with 2, 127 and 125 come in that order over all the numbers, and before any trouble
  with `--scratch`. The message for 127 or 125 gives the first number that fails that way.
- A watch opens with three samples, one straight after another, and takes more like that while it's
  unsure what a process has inherited. Those aren't in the report's count of samples.
- When a process whose earlier counts weren't read is reaped, all that its ancestors inherit in that
  sample and the next two is left out. So is all that's inherited in the opening samples. Either
  lasts until no old descendant has ended or turned up for two samples. Their own work still counts.
- A step has one closing remark that work is left out if one of its old processes couldn't be read
  in full in the first sample, or reaped a child while what it inherited was being left out.
