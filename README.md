# A Few Bytes at a Time

`fewbytes` runs a job on Linux, finds the steps that waste effort on tiny reads and writes or on
rereading, and estimates what buffering would save on this machine.
