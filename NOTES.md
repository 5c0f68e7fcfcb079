# Notes

## Rules that must always hold
1. Descriptors that shared a file position before the checkpoint share one afterward, and separate
   ones stay separate, however far apart their processes are.
2. Unread pipe bytes and remaining timer intervals are restored exactly.
3. No restored task runs until the whole family is ready and every helper is gone.
4. Any family that a job can make can be restored, with the same ids, parents, groups and sessions.
5. Freezes, signals and checkpoints, failed or saved, never change what a job computes or prints,
   tick for tick, however often and whenever they come.
6. Whatever is shared is stored once.
7. A damaged image is refused.
8. A save never costs me my previous image: that only goes once a new one that can be restored is in
   its place, and a failure after that has its own exit code.
9. Once a checkpoint has been reported, however the command ends, even by SIGKILL, the folder
   restores to that point or a later one, and nothing printed before the restored point is missing
   from the output.
10. Only one command at a time saves to a folder.
11. `run` never replaces an image that was in its folder when it started.
12. What a folder for `--save` holds at the start never spoils a save. If it would, the folder is
    refused before the job runs.
13. An exported file has exactly the bytes that the job left in it, so no half-written file is ever
    left under a job's file name.
14. An export writes nothing outside its folder.

## Other rules that a user would notice
- A name begins with a letter. An instruction can use any name, but a definition only earlier ones.
  A hex number gives all 64 bits, so 0xffffffffffffffff is -1, and a sum has to fit in 64 bits.
- Opening a file to write creates it if it's missing, and never empties it. Files only grow, up to
  2^48 bytes, and `map` extends one to cover the mapping. They can't be removed, nor pages unmapped.
- A pipe holds 64 KiB. A write waits until all of it fits, and a write with no reader is refused.
- The console is named `/dev/console`. Reading it gives the end of the file.
- A child doesn't inherit timers. `await` gives 0 at once for a timer that will never expire, and
  the count of expirations stops at 2^63 - 1.
- `wait` reaps the exited child with the lowest id. An exit status is the low eight bits of its value.
- Process ids are never reused. Init (1) adopts and reaps orphans, but the first process stays a
  zombie, because its status is the job's. A job ends when its last process does.
- A process that's killed, for a refused call or a bad division, address or jump, exits with 255,
  and the reason is printed on the console.
- When every process is waiting and some wait for timers, the clock skips ahead, and the skipped
  ticks count toward `--freeze-after` and `--every`.
- A job that gets stuck on the very tick of its freeze is saved, and is reported when it's restored.
  One that gets stuck on the tick of a checkpoint is saved too, and then reported at once.
- The folder for `--save` is made and held, or refused, after a job's source is read but before an
  image is.
- A save follows a `checkpoint.img` that's a link, so long as it ends up in the folder. One that goes
  by way of `steps.txt`, or of a name beside it like a temporary file's, is refused.
- Links outside the folder can't be read. So if `checkpoint.img` leaves it and comes back by one,
  saves and exports take a name to be on its way if that leads to a folder, out of the folder, or
  straight to the image's file. An export keeps such a link, and exits with 3.
- If `checkpoint.img` leaves its folder for good, an export that replaces a link or an image there
  works, but standard error says that a link was denied.
- An empty folder named `steps.txt` is removed when the folder for `--save` is accepted.
- `run` takes any file named `checkpoint.img` for an image, even one that a job exported, and so a
  link that leads to a file. It only looks when it starts.
- If the folder is removed or replaced while a command runs, a save fails unless there's a new one
  that no other command holds. The new one is only held during each save.
- A span's number has to fit in 64 bits, and `--freeze-after 0s` freezes a job before it runs.
- If a real `--freeze-after` runs out during a restoration or a checkpoint, that finishes, and then
  the job is frozen. If a signal came meanwhile too, the exit code is 6.
- A signal during a checkpoint is followed by a whole freeze, though the job hasn't moved.
- A checkpoint that fails isn't tried again until the next is due. Like a freeze that fails, it may
  leave the last image without its `steps.txt`.
- If a file that takes the output fails to sync, the output counts as lost, and the exit code is 3.
  If it can't be opened again, or its disk can't sync, the save goes ahead.
- A save that's interrupted may leave an image with no `steps.txt`, but never with another image's.
  `show` prints the steps again.
- The folder for `--export` is made last, once the job has been read or restored. If it's removed
  while the job runs, it's made again.
- An export replaces a read-only file, which keeps its permissions. It never replaces a folder.
- An export isn't a save, so it may go to a folder that another command holds. Only a file named
  `checkpoint.img` is then refused, with "is in use". A later save replaces an exported
  `checkpoint.img` or `steps.txt`.
- A job's `steps.txt` is exported over the image's steps, since `show` prints them again.
- If output is lost, the job's files are exported only if it had already ended or was stuck.
- With `--save`, a signal during an export changes nothing.
- A job's file may have the name of another's hidden temporary file, `.NAME.HASH.saving~`. It's
  exported, but a kill while NAME is being written can leave part of NAME there.
- Control characters in a file's name are escaped in messages.
