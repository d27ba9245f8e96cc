# Notes

## Open questions about the spec
None.

## Rules that must always hold
1. What a finished child did is never charged twice, though Linux adds it to its parent's counts.
2. An average is total bytes over total calls, however long or short the samples were.
3. No step is said to save more than the kernel time that was measured for it.
4. A file is never named for a step that didn't move its offset in a way that fits its calls.
5. Data that's read once is never stated to be reread, within the limits that README.md gives, and
   large transfers aren't called tiny. Rereading that rests on an offset that jumps about is never
   stated as certain. The owner has agreed that this rule stops at what samples can see.
6. Watching a job doesn't change it: it runs wherever its program is, and keeps its input, its output
   and its exit code. But if sampling fails, the tool exits with 125. And without
   `--counts-only`, a lock or a port that the job has just closed can stay taken for a moment, which
   can make the job fail.
7. A file that had only a sliver of a step's tiny calls is never named for them. That goes by the
   estimate, whose limits README.md gives. Where samples can't tell a busy file from a sliver, the
   file is named.
8. A file that one step alone keeps open, and works through with most of its tiny calls, is named.
9. The tool starts only the program that the user named, with the user's arguments. With `--pid`, it
   starts nothing.
10. A change between tiny and large calls costs a few hundred bytes of memory at most, and nothing for
    each open file. Saving memory loses no call and no byte from any total.
11. A step that's seen to ignore SIGCHLD always gets its warning, in one line, and no other step does.
12. Nothing that a job did before the watch began is ever counted, even when Linux adds it to a
    parent's counts later. The owner has agreed that this rule stops at what Linux can show, with
    the limit that README.md gives.
13. A job that was already running gets no signal from the tool, and outlives it. That has rule
    6's limit: without `--counts-only`, it can fail on a lock or a port that it has just closed.
14. Short of TIME, a signal or a failure, watching never ends while a named process is running.
15. The tool writes no file but the report and its scratch files, each where the user asked.
16. With `--counts-only`, the tool never touches a file or socket that the job has open.
17. One pass in order is never rereading, however many processes inherit the file.
18. Whichever step gets a call, the totals stay the same.
19. A shell's own script is never named for that shell's rereading.

## Other rules that a user would notice
- A step is all the runs of one program, or of one script if the program is one of the interpreters
  in src/commands.stet. Options that are listed there as settings, such as `awk -v`, don't split it.
- A step's name is cut to 60 bytes, unless it goes by a script's path, a module or a Java class.
  That's shown whole, wherever the report names the step.
- A process that changes its title stays in its step. If it does so before any sample has seen its
  command line, the step goes by the title that's first seen.
- Tiny is under 1 KiB a call on average. The buffer that would replace such calls is 64 KiB.
- A step has a tiny finding only with 1,000 such calls, and 100 for each of its processes. Unsampled
  processes can't be counted, so a loop of brief programs is listed even if they only start.
- A pause doesn't end a stretch. Within one sample, tiny and large transfers can't be told apart.
- Files are named for tiny calls only if they account for over a tenth of those calls, for reads and
  writes, however the job redirects its files. A sliver is a hundredth or less. Where no one file
  has a tenth, it's asked of the named files together, with over a hundredth each.
- A file is named for writes only if its size or its time of change is seen to differ too.
- A move of a file that's open both ways counts for writes if the file changed, and otherwise for
  reads. But if it kept its size, and only the reads have the bytes for the move, it's theirs.
- Rereading is reported only if it comes to 1 MiB and to half the data's size. It's looked for within
  a step, so two programs that each read a file once aren't rereading.
- An offset creeps where it goes on by at most a quarter of its file between two sightings. A named
  file's rereading is certain only if creeping comes to one and a half times its size, and to half
  of the offset's range for each pass. Three or more passes also need over about 4 moves each.
- A file goes by its inode and its name together. So one that's renamed, deleted while it's open or
  reached by another hard link counts as another file from then on.
- A file that changes while a step reads it is never said to be reread.
- A shell's script is what it has open for reading on descriptor 255, or under the script's name on
  one from 10 up. If it was given no script, it's the file on the lowest of those, or else its input
  when it's first sampled. Another program that rereads the script still has it named.
- Rereading that no offset shows is reported without a file. That's only done if the process has no
  pipe, socket or device to read from, and it spent about 8 samples' time on the reads. Nor is
  it done if those may include its children's, as when they're put down to its finished threads.
- Such rereading leaves out the bytes of the files that are named for it. That's worked out file by
  file for a process's latest 16 such stretches. In earlier ones, files that had fared alike go
  together, so its figure can be off if one of them only later turns out to be reread, or changes.
- A sample with no reads ends a run of 8, unless it may be the middle of one long call, at up to
  2 ms for each MiB.
- A tiny call that also rereads is priced once, as a tiny call.
- In telling finished threads' calls from finished children's, what was caught of each counts for an
  eighth less after every sample that had such calls to place. A tie goes to the children.
- Unsampled work isn't listed if it would save less than a twentieth of the whole.
- Watching ends when the job's first process does. What it leaves running is neither waited for nor
  killed, and the report says so.
- A program that inherits an ignored SIGCHLD has its own warning, whether or not it has children.
- A process that's only caught as it exits has no command, and goes by a short name such as `perl`.
  If a step with that short name is warned of SIGCHLD, as `perl split.pl` is, one line does for both.

### For a job that the tool starts
- A signal that would end the tool, such as SIGTERM or SIGUSR1, is passed on to the job instead. So
  the job gets it twice if it's sent to their whole group. SIGINT and SIGQUIT aren't passed on, since
  a terminal sends them to the job itself, and nor is SIGXCPU, which is about the tool's own time.
- The job starts with no signal blocked, and with SIGPIPE, SIGCHLD and SIGXFSZ no longer ignored.
- If sampling fails or panics, the job still runs to its end, and then there's an error in place of
  a report.
- SIGKILL of the tool kills the job's first process.
- A shell that becomes the tool by `exec` may leave it other children. They and their descendants
  aren't the job's, except for one that's orphaned before any sample sees it, which looks the same.

### For a job that was already running
- A process that a sample has seen stays in the job if its parent ends, even if that was named.
- A number that's given twice counts once, in its first place.
- A named process may descend from another, in either order. It's counted once, and still has its
  own place in the first line and its own closing line.
- The line about processes left running comes only once all the named ones have ended.
- A process has ended once all of its threads have, whether or not it's reaped. That's looked for
  every 10 ms, however long the interval. Only the last named one's end brings a sample forward.
- Ctrl-C, SIGTERM and SIGHUP end the watch, and can't then cut the report short. Under `nohup`,
  SIGHUP stays ignored. Any other signal does to the tool what it does to any program.
- The refusals with 2, 127 and 125 come in that order over all the numbers, and before any trouble
  with `--scratch`. The message for 127 or 125 gives the first number that fails that way.
- A watch opens with three samples, one straight after another, and takes more like that while it's
  unsure what a process has inherited. Those aren't in the report's count of samples.
- When a process whose earlier counts weren't read is reaped, all that its ancestors inherit in that
  sample and the next two is left out. So is all that's inherited in the opening samples. Either
  lasts until no old descendant has ended or turned up for two samples. Their own work still counts.
- A step has one closing remark that work is left out if one of its old processes couldn't be read
  in full in the first sample, or reaped a child while what it inherited was being left out.
- Linux shows kernel time in ticks of 10 ms, so a process's earlier time is rounded up to the next.
