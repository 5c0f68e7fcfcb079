# Notes

## Open questions about the spec
- SPEC.md doesn't say how a job is described. Here it's a small assembly program, which runs on a
  simulated machine with Linux's rules for descriptors, pipes, groups and sessions.
- It doesn't say whether files outlast the machine. Here they don't, so the image holds their
  contents too.
- It doesn't say whether timers run while a job is frozen. Here they stand still.

## Rules that must always hold
1. Descriptors that shared a file position before the checkpoint share one afterward, and separate
   ones stay separate.
2. Unread pipe bytes and remaining timer intervals are restored exactly.
3. No restored task runs until the whole family is ready and every helper is gone.
4. Any family that a job can make can be restored, with the same ids, parents, groups and sessions.
5. A job prints the same results, however often and whenever it's frozen.
6. Whatever is shared is stored once.
7. A damaged image is refused, and a failed save never costs me my previous image.
