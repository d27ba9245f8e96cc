#!/bin/sh
# Memory must not grow by every open file, each time that a job changes the size of its calls.
set -e
. "$(dirname "$0")/helpers.sh"

cat >parts.pl <<'END'
($direction) = @ARGV;
sub peak { open my $status, "/proc/" . getppid . "/status" or die; /^VmHWM:\s*(\d+)/ and return $1 while <$status>; die }
sub tiny { $direction eq "write" ? syswrite $_, "x" : sysread $_, $byte, 1 for @parts; select undef, undef, undef, 0.001 }
sub large { if ($direction eq "write") { syswrite SINK, $plate } else { sysseek PLATE, 0, 0; sysread PLATE, $plate, 65536 } }
sub round { tiny for 1 .. 15; for (1 .. 30) { large for 1 .. 20; tiny } }

$plate = "x" x 65536;
open SINK, ">/dev/null" or die;
open PLATE, "part0" or die;
open $parts[$_], $direction eq "write" ? ">" : "<", "part$_" or die for 1 .. 60;
round for 1 .. 20;
$before = peak;
round for 1 .. 60;
print peak() - $before, "\n";
END

for direction in read write; do
  for part in $(seq 0 60); do truncate -s 64K part$part; done
  grown=$("$PROGRAM" -i 1ms -o report perl parts.pl $direction </dev/null)
  grep -q "Tiny ${direction}s" report
  [ "$grown" -lt 1500 ] || { echo "it grew by $grown kB for ${direction}s"; exit 1; }
done
