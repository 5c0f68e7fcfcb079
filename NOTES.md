# Notes

## Open questions about the spec
- SPEC.md doesn't say how a job is described. Here it's a small assembly program, which runs on a
  simulated machine with Linux's rules for descriptors, pipes, groups and sessions.
- It doesn't say whether files outlast the machine. Here they don't, so the image holds their
  contents too.
- It doesn't say whether timers run while a job is frozen. Here they stand still.
- It doesn't say whether a save should try a whole restoration before it replaces the old image.
  Here it only checks that the new one reads back and has a plan, since a trial made large freezes
  take 35% to 95% longer.
- It doesn't say what to keep if there's room for the new image but not its steps. Here the new image
  is kept, since it holds the work, and the command exits with 5. It could keep the old one instead.
- It doesn't say whether images can come from strangers. Here they're trusted with memory: a made-up
  one of 261 bytes took 1.4 GiB to restore, and could ask for more. A limit would also refuse the
  images of real jobs that are that large.
- It doesn't say how many mappings a process may have. Here there's no limit, but making them from
  the top down takes time in their square: 1 s for 50,000, and 35 s for 200,000. Linux stops at
  65,530. The choices are such a limit, or a tree that every load and store would have to search.

## Rules that must always hold
1. Descriptors that shared a file position before the checkpoint share one afterward, and separate
   ones stay separate.
2. Unread pipe bytes and remaining timer intervals are restored exactly.
3. No restored task runs until the whole family is ready and every helper is gone.
4. Any family that a job can make can be restored, with the same ids, parents, groups and sessions.
5. A job prints the same results, however often and whenever it's frozen.
6. Whatever is shared is stored once.
7. A damaged image is refused, and a failed save never costs me my previous image: that only goes
   once the new one is in its place, and a failure after that has its own exit code.

## Other rules that a user would notice
- A name begins with a letter. An instruction can use any name, but a definition only earlier ones.
  A hex number gives all 64 bits, so 0xffffffffffffffff is -1, and a sum has to fit in 64 bits.
- Opening a file to write creates it if it's missing, and never empties it. Files only grow, up to
  2^48 bytes, and `map` extends one to cover the mapping. They can't be removed, nor pages unmapped.
- A pipe holds 64 KiB. A write waits until all of it fits, and a write with no reader is refused.
- The console is named `/dev/console`. Reading it gives the end of the file.
- A child doesn't inherit timers. `await` gives 0 at once for a timer that will never expire, and
  the count of expirations stops at 2^63 - 1.
- `wait` reaps the exited child with the lowest id. An exit status is the low eight bits of its value.
- Process ids are never reused. Init (1) adopts and reaps orphans, but the first process stays a
  zombie, because its status is the job's. A job ends when its last process does.
- A process that's killed, for a refused call or a bad division, address or jump, exits with 255,
  and the reason is printed on the console.
- When every process is waiting and some wait for timers, the clock skips ahead, and the skipped
  ticks count toward `--freeze-after`.
- A job that gets stuck on the very tick of its freeze is saved, and is reported when it's restored.
- Restoring doesn't use up an image, and a job that ends or fails leaves its folder's old one alone.
- The folder for `--save` is made, and refused if it can't take an image, before the job runs. A lack
  of room is only found at the save.
- An image that wouldn't read back isn't saved. The command exits with 3, and the old one stays.
- A save that's interrupted may leave an image with no `steps.txt`, but never with another image's.
  `show` prints the steps again.
