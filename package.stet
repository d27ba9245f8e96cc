stet 55 sha384:26ddffcae810c9e652173bd82c143449b901fbec22662ef3d37be99e9c436ea6b13803723d2f2c6d0cbd96cded67af8a

// All that this program may access. If its code needs more, stet check says what to add.
limits src/main.stet
  // The job is whatever the user names. With `$1 *` here, the runtime would refuse one that's in a
  // place on the `may edit` line. The claims at the top of src/main.stet keep it to the job.
  may run anything
  // The links in /proc/PID/fd lead to the job's files, wherever those are. Only their names and
  // sizes are read.
  may read anything
  // A limit can only name --out or --scratch if the command line is one type, and std/cli has no
  // type for a PROGRAM that's optional and ends the options. So claims in src/main.stet do that job.
  may edit anything
  only src/main may use exec.any_program
  only src/job may use programs
  // The command line that those claims speak of is the real one.
  nobody may use Env.implement
  // They trust three of std's calls with files, so no code of ours may answer a port inside those.
  nobody may use Fs.implement, Disk.implement, FileInfo.implement, FileControl.implement
  nobody may use Exec.implement, Process.implement, Random.implement, Tasks.implement
  nobody may use Stdout.implement, Log.implement, Clock.implement, Timer.implement
