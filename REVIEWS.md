# Reviews

## 2027-01-07, of b7b85ce
Two bugs: one of speed, and a small one in exports. I found no wrong output or exported byte.

### Bugs
**1. Many workers that write different amounts to one pipe take minutes.** Here worker N of 50,000
writes N bytes, and the parent counts them. Run it with `ptc run` and no options.

    pipe r1, r2
    more: add r5, r5, 1
    fork r0
    jeq r0, 0, worker
    jlt r5, 50000, more
    close r2
    drain: read r0, r1, 0, 65536
    add r6, r6, r0
    jne r0, 0, drain
    print 1, "{r6}\n"
    exit 0
    worker: write r0, r2, 0, r5

It should take seconds at most. With `25000` in place of the last `r5`, as many workers send as many
bytes in 0.2 s, and with `50000` they send twice as many in 0.3 s. README.md speaks of jobs with
200,000 processes, and doesn't warn of this. The program printed the right total, 1250025000, but
took **433 s**. With 15,000 workers it took 3 s, and with 30,000, 40 s. 8,000 workers that write
`r5 + 30000` bytes took 22 s, against 0.04 s for `34000`.

**2. A file isn't exported if a link to the image has its name.** This is unlikely, and is reported.

    printf 'open r1, "res", write\nprint r1, "data"\ntimer 0, 1000, 0\nawait r0, 0\n' > a.job
    ptc run a.job --freeze-after 100 --save ck
    ln -s checkpoint.img ck/res    # or: ln ck/checkpoint.img ck/res
    ptc restore ck --export ck

`ck/res` should hold `data`, with exit code 0. NOTES.md says that an export replaces a link, and not
what it leads to, so the image isn't at risk. The program exported nothing, exited with 3, and said
`couldn't export "res": it would replace the folder's image`.

### For the owner to decide
I saw each of these. Most look deliberate, but could cost a user work.
- **A failed export loses the results, if there was no checkpoint.** A job that writes
  `out/results.txt`, run with `--save ck --export ck`, runs to its end, exits with 3 and leaves `ck`
  empty. A checkpoint wouldn't help with that name, which every folder refuses.
- **A failed freeze loses the work since the last image.** If the folder for `--save` is removed
  during the run, it isn't made again, as the one for `--export` is. If the output's reader goes
  while a SIGTERM's freeze waits for it, nothing is saved either. Both exit with 3.
- **An export can replace printed output without a word.** If the job has a file `res`, then
  `run a.job --export out > out/res` exits with 0, and what was printed is gone. With `--every`, the
  same happens to `| tee -ia out/res` and to `2>> out/res`.
- **A save replaces without a word** another job's image, or an exported `steps.txt`.
- **A shared table that repeats makes the image and the steps grow with each worker.** Fill 256 MiB
  with each word's address modulo 3, and fork. Its 3 pages are stored once, but where they go is
  stored for every process. One process gives an image of 133 KB and 1.4 MB of steps, and 256 give
  34 MB and 387 MB. Does "whatever is shared is stored once" cover this?
- **More links are refused than README.md lists.** `--save ck --export ck/out` exits with 3 if
  `ck/out` links elsewhere, as to a larger disk. `restore link --export .` exits with 2 if the link
  leaves the current folder. Nothing runs, and the message tells the user to edit package.stet.
- **The gap in "never half-written" that NOTES.md names is real.** After a kill, a job's file named
  `.big.00541119134fd259.saving~` was the unfinished `big`. No job would pick that name by chance.
- **Mappings from the top down** are slow, as README.md says: 7 s here for 200,000.

### What else I tried, and found right
- 3,000 random jobs, frozen and restored about 19,000 times in all, some with checkpoints too. Output,
  exit code and exports matched an unbroken run's. 750 of them mixed seeks, appends and mappings of
  one file, and also matched a separate model, byte for byte.
- 54 odd names, such as 255 and 256 bytes, NUL, newlines, backslashes and rare Unicode, each twice.
- A 4 GiB mapped file with every page written, frozen partway and compared in full. SIGKILL or SIGTERM
  during its export left the old file, and with `--save`, SIGTERM let it finish.
- Four exports to one folder at once. Folders inside each other, reached by links or `..`, and
  removed, renamed or replaced during the run.
- Dangling and looping links and a FIFO in a file's place, a limit on file size, and output that's
  full or closed.
- An image cut short at every length, and with a bit flipped in each byte. All were refused.

## 2027-01-07, a second look, of 62051c0
The code hasn't changed, so the two bugs above are still open. I found two more, which both lose work
but need an unusual folder for `--save`. I found no wrong output or restoration step.

### Bugs
Both use this job.

    printf 'print 1, "ran\\n"\nspin: jump spin\n' > a.job

**3. A folder that can't take an image is accepted, and the job's work is lost at the freeze.**

    mkdir ck && ln -s old/v1.img ck/checkpoint.img    # as if ck/old had been cleared away
    ptc run a.job --freeze-after 100 --save ck

It should exit with 3 and run nothing. NOTES.md says that a folder that can't take an image is refused
beforehand, and excepts only a lack of room. The program printed `ran`, ran up to the freeze, and then
exited with 3 and `"ck/checkpoint.img": access is denied`. Nothing was saved. With `--every`, each
checkpoint failed too. It also runs and then fails if `checkpoint.img` is a link to a folder in `ck`,
or if `steps.txt` is a folder with something in it.

**4. A save reports success and leaves no image, if `checkpoint.img` is a link to `steps.txt`.** This
is very unlikely.

    mkdir ck && ln -s steps.txt ck/checkpoint.img
    ptc run a.job --every 1s --freeze-after 3s --save ck
    ptc show ck

By rule 9, a checkpoint that's reported can be restored, so the command should leave an image or refuse
the folder. It reported two checkpoints and a freeze, and exited with 0. Then `show` said
`it isn't an image`.

### For the owner to decide
I saw each of these. README.md allows them, but they could cost a user work.
- **Ctrl-C on a mistaken `run` destroys the image.** Type `run a.job --save ck` in place of
  `restore ck --save ck`, and press Ctrl-C at once. That freezes the new job over the old one. Here an
  image at tick 500,000,000 gave way to one at tick 17,140,000, with no warning.
- **Closing the terminal doesn't freeze a job that's busy printing to it.** With `--save` and a line
  every 10,000 ticks, all 20 hangups gave "output was lost", exit code 3 and no image. A quieter job
  was frozen, as was one whose output went to a file.
- **A checkpoint can end a job that would have finished.** One with 256 MiB of data ran to its end
  under a memory limit of 900 MiB. With `--every`, it died at its first checkpoint, with a stack trace
  and exit code 102, which README.md doesn't list. A freeze did the same. The old image stayed.
- **The warning about a stranger's image is real.** `show` took 3.2 GiB for a forged one of 15 KB.

### What else I tried, and found right
- 25,000 random jobs against a separate model of the machine, with groups, sessions, deep families,
  crowded pipes and timers. Output and exit code matched, tick for tick, unbroken and over 100,000
  freezes. Each `steps.txt` was also replayed on the model, and gave the same family, registers,
  sharing, positions, pipe lengths and timers. The model leaves out the contents of memory and files.
- One job stopped 369 times by SIGKILL, SIGTERM, SIGINT or SIGHUP at random moments, with `show`
  reading its folder. No output was missing, its export was right, and no temporary file was left.
- Images of 2.3 GB and 4.4 GB. A million timers, descriptors, files or lines of source, 500,000
  zombies, 262,144 scattered pages or mappings, and a pipeline of 200,000 processes each took seconds.
- Output to a deleted or renamed file, a socket and a stalled non-blocking pipe. Standard error full,
  closed or gone. A signal froze each of seven kinds of busy job within 0.4 s.
- 24,000 damaged images with their checksums put right. Each was refused or restored, with no crash.
- Images saved by two earlier versions, odd folder names, the largest spans, and sources with CRLF, a
  byte-order mark or extreme numbers.

I didn't try a folder that's shared between users, or a real power cut.
