#!/bin/sh
# Checkpoints, freezes and restores large jobs of several shapes with the built program, $PROGRAM.
# Each job sets up its state, sleeps through the checkpoint, and then prints what it finds.
set -eu
. "$(dirname "$0")/helpers.sh"

sleep_through_checkpoint='timer 0, 2000000000, 0
await r0, 0'

# Takes a job's name and the most bytes that its image may have, and reads the job's source.
check() {
  cat > "$1.job"
  "$PROGRAM" run "$1.job" > expected
  "$PROGRAM" run "$1.job" --every 1500000000 --save "$1" 2> report | cmp expected -
  grep -q '^ptc: checkpoint 1 at tick 1500000000: ' report
  rm "$1/checkpoint.img"
  "$PROGRAM" run "$1.job" --freeze-after 1000000000 --save "$1" > actual
  "$PROGRAM" restore "$1" >> actual
  test -s expected
  cmp expected actual

  size=$(wc -c < "$1/checkpoint.img")
  [ "$size" -le "$2" ] || fail "$1: the image has $size bytes"
  rm -r "$1"
}

# A chain of 100,000 generations, each of which leads a session.
check deep 15000000 <<EOF
again: setsid r0
fork r0
jne r0, 0, sleep
add r3, r3, 1
jlt r3, 100000, again
sleep: $sleep_through_checkpoint
getppid r1
getsid r2
print 1, "{r1} {r2}\n"
EOF

# 100,000 orphans, each with unread bytes, and in a session whose founder has exited.
check orphans 18000000 <<EOF
again: fork r0
jeq r0, 0, founder
wait r0, r1
add r3, r3, 1
jlt r3, 100000, again
exit 0
founder: setsid r0
pipe r1, r2
print r2, "{r3}"
fork r0
jeq r0, 0, orphan
exit 0
orphan: $sleep_through_checkpoint
getsid r4
read r5, r1, 0, 8
write r0, 1, 0, r5
print 1, " {r4}\n"
EOF

# A chain of 50,000 generations, each of which has a pipe from an orphan.
check daemons 15000000 <<EOF
again: pipe r1, r2
fork r0
jeq r0, 0, launcher
wait r0, r0
close r2
add r3, r3, 1
jeq r3, 50000, listen
fork r0
jne r0, 0, listen
close r1
jump again
listen: read r5, r1, 0, 8
write r0, 1, 0, r5
read r5, r1, 0, 8
print 1, " {r5}\n"
exit 0
launcher: fork r0
jeq r0, 0, daemon
exit 0
daemon: $sleep_through_checkpoint
print r2, "{r3}"
EOF

# 100,000 workers that wait at one queue, which gets its items slowly.
check pool 15000000 <<EOF
pipe r1, r2
hire: fork r0
jeq r0, 0, worker
add r3, r3, 1
jlt r3, 100000, hire
$sleep_through_checkpoint
offer: timer 0, 100, 0
await r0, 0
store 0, r3
write r0, r2, 0, 8
sub r3, r3, 1
jne r3, 0, offer
exit 0
worker: read r0, r1, 0, 8
load r1, 0
print 1, "{r3} {r1}\n"
EOF

# Two processes that share 50,000 files and 50,000 pipes. One moves each position, and the other
# adds them up.
check descriptors 7000000 <<EOF
again: pipe r1, r2
open r4, "f{r3}", write
print r4, "{r3}"
add r3, r3, 1
jlt r3, 50000, again
fork r5
$sleep_through_checkpoint
jeq r5, 0, child
wait r0, r1
sum: tell r0, r4
add r6, r6, r0
sub r4, r4, 3
jlt 2, r4, sum
print 1, "{r6}\n"
exit 0
child: print r4, "more"
sub r4, r4, 3
jlt 2, r4, child
EOF

# 256 MiB of small numbers, which 65 processes have. That's 16 GiB if it isn't shared.
check memory 120000000 <<EOF
fill: mul r1, r2, 2654435761
mod r1, r1, 1000003
store r2, r1
add r2, r2, 8
jlt r2, 0x10000000, fill
again: fork r0
jeq r0, 0, sleep
add r3, r3, 1
jlt r3, 64, again
sleep: $sleep_through_checkpoint
mul r2, r3, 8
sum: load r1, r2
add r4, r4, r1
add r2, r2, 4096
jlt r2, 0x10000000, sum
print 1, "{r4}\n"
EOF
