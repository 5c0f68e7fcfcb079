#!/bin/sh
# Times crowds of writers at one pipe with the built program, $PROGRAM. It runs in an empty folder.
set -eu
. "$(dirname "$0")/helpers.sh"

# Takes the bytes in all, and the code of each of 50,000 workers, which has its number in r5. Each
# job needs under a second of the processor.
check() {
  cat > many.job <<EOF
pipe r1, r2
more: add r5, r5, 1
fork r0
jeq r0, 0, worker
jlt r5, 50000, more
close r2
drain: read r0, r1, 0, 65536
add r6, r6, r0
jne r0, 0, drain
print 1, "{r6}\n"
exit 0
worker: $2
EOF
  total=$(ulimit -t 20 && "$PROGRAM" run many.job) || fail "failed or too slow: $2"
  [ "$total" = "$1" ] || fail "$total bytes from: $2"
}

check 1250000000 'write r0, r2, 0, 25000'
check 1250025000 'write r0, r2, 0, r5'

# The same amounts in falling order, and scattered.
check 1250025000 'sub r5, 50001, r5
write r0, r2, 0, r5'
check 1250025000 'mul r5, r5, 30011
mod r5, r5, 50000
write r0, r2, 0, r5 + 1'
