# Notes

## Open questions about the spec
- **What is a "step"?** The spec doesn't say. Here it's all the runs of one program, or of one
  script if the program is an interpreter, since that's the thing that somebody would go and mend.
- **How small is "tiny"?** Here, under 1 KiB a call on average. The buffer that would replace such
  calls is taken to be 64 KiB.
- **How is the job named?** The tool starts it, as `time` does. It doesn't attach to a job that's
  already running.

## Rules that must always hold
1. What a finished child did is never charged twice, though Linux adds it to its parent's counts.
2. An average is total bytes over total calls, however long or short the samples were.
3. No step is said to save more than the kernel time that was measured for it.
4. A file is named only when its offset moved in a way that fits the calls.
5. Reading a lot of data once isn't called rereading, and large transfers aren't called tiny.
6. Watching a job doesn't change it: it keeps its input, its output and its exit code.
