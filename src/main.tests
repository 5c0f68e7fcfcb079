// These tests run the real main on a simulated machine.
import server/scenarios {
  CommandResult, main_host, read_file, read_file_bytes, run_command, start_command, wait,
  write_file,
}
import ./helpers { image_after }

// Jobs that the tests share, and their images

const curves_job: [u8] = embed "../examples/curves.job"

// The counts were worked out separately, by Euler's criterion.
const curves_output = """
  0 of 8 curves done
  3 of 8 curves done
  6 of 8 curves done
  8 of 8 curves done
  y^2 = x^3 + x + 1 has 10065 points
  y^2 = x^3 + x + 2 has 10136 points
  y^2 = x^3 + x + 3 has 10092 points
  y^2 = x^3 + x + 4 has 10064 points
  y^2 = x^3 + x + 5 has 9880 points
  y^2 = x^3 + x + 6 has 10112 points
  y^2 = x^3 + x + 7 has 9936 points
  y^2 = x^3 + x + 8 has 9912 points

  """

const short_job = `
  pipe r1, r2
  print r2, "unread"
  fork r0
  store 0, r0
  timer 0, 1000, 0
  await r0, 0
  `

const spin_job = `
  print 1, "start\n"
  spin: add r1, r1, 1
  jump spin
  `

const pair_job = `
  open r8, "log", write
  pipe r1, r2
  fork r0
  jeq r0, 0, child
  close r2
  take: read r0, r1, 0, 8
  jeq r0, 0, end
  load r3, 0
  print r8, "p"
  tell r4, r8
  print 1, "{r3} at {r4}\n"
  jump take
  end: wait r0, r5
  rest: add r6, r6, 1
  jlt r6, 2, rest
  print 1, "done\n"
  exit 0
  child: timer 0, 45, 45
  give: await r0, 0
  add r3, r3, 1
  mul r4, r3, r3
  store 0, r4
  print r8, "cc"
  write r0, r2, 0, 8
  jlt r3, 6, give
  `

const pair_output = "1 at 3\n4 at 6\n9 at 9\n16 at 12\n25 at 15\n36 at 18\ndone\n"

// Writes a file of this name and one named "a", and then sleeps.
fn writer_of(name: Str) -> Text {
  "open r1, \"{name}\", write\nprint r1, \"the job's\"\nopen r1, \"a\", write\n"
    + "timer 0, 1000, 0\nawait r0, 0"
}

fn image_file_after(ticks: Int, source: Str) -> List<u8> {
  images.encode(image_after(ticks, source))
}

// How a message describes the image of a job at some tick.
fn description(tick: Int, source: Str) -> Text {
  image = image_after(tick, source)
  "{reports.summary(image)} into {images.encode(image).size} bytes"
}

// Helpers that run the command

// Runs a test's commands on a machine that has these jobs.
fn with_tool(scene: fn()) {
  scenarios.run(
    main,
    autostart: false,
    files: [("curves.job", curves_job), ("short.job", short_job), ("spin.job", spin_job)],
    scene,
  )
}

fn expect_run(command: Str, exit_code: Int, output: Str, error_part: Str) {
  result = run_command(command)
  expect (result.exit_code, result.stdout) == (exit_code, output)
  expect result.stderr.contains(error_part)
}

fn run_source(source: Str) -> CommandResult {
  write_file("a.job", source)
  run_command("run a.job")
}

// Returns a command that runs a job from its first tick, and unlike `run`, may replace an image.
fn from_start(source: Str) -> Str {
  write_file("start/checkpoint.img", image_file_after(0, source))
  "restore start"
}

fn output_of_freeze(command: Str) -> Text {
  result = run_command(command)
  expect result.exit_code == 0 and result.stderr.starts_with("ptc: froze ")
  result.stdout
}

// Freezes a job into the folder ck, and returns what it printed.
fn freeze_source(source: Str, ticks: Int) -> Text {
  write_file("a.job", source)
  output_of_freeze("run a.job --freeze-after {ticks} --save ck")
}

fn freeze_short_job(ticks: Int = 2) {
  expect output_of_freeze("run short.job --freeze-after {ticks} --save ck") == ""
}

fn start_spinning(options: Str) -> scenarios.HostProcess {
  process = start_command("run spin.job {options}")
  wait(50ms)
  expect process.stdout() == "start\n" and process.exit_code() is none
  process
}

// Helpers that read and arrange the disk

fn saved_image() -> List<u8>? { read_file_bytes("ck/checkpoint.img") }

fn saved_steps() -> Text? { read_file("ck/steps.txt") }

fn names_in(folder: Path) -> List<Text> { main_host().run_function(() => io.list_names(folder)) }

fn link(target: Path, at: Path) {
  main_host().run_function(() => file_details.make_symlink(target, at))
}

// Moves ck's image to ck/moved, and leaves a link in its place.
fn put_image_behind_link() {
  io.rename("ck/checkpoint.img", "ck/moved")
  file_details.make_symlink("moved", "ck/checkpoint.img")
}

// The scene's standard output isn't a file, so this one stands in for it.
fn redirect_output(contents: Str) {
  main_host().run_function(() => {
    io.make_folders("/dev")
    file_details.make_symlink("/here/log", "/dev/stdout")
    io.sync_parent("/dev/stdout")
    io.open_to_write("log").add(contents)
  })
}

test "the example counts the points on its curves" with scenarios {
  with_tool(() => {
    expect run_command("run curves.job") == CommandResult { stdout: curves_output }
  })
}

test "a job that fails, is stuck or can't be read says so, with its exit code" with scenarios {
  with_tool(() => {
    expect run_source("print 1, \"a\"\nexit 9")
      == CommandResult { exit_code: 1, stdout: "a", stderr: "ptc: the job exited with status 9\n" }
    expect run_source("pipe r0, r1\nread r0, r0, 0, 1") == CommandResult {
      exit_code: 1,
      stderr: "ptc: the job is stuck: all of its processes are waiting\n",
    }

    expect run_source("\nfrok r0")
      == CommandResult { exit_code: 2, stderr: "ptc: line 2: there's no instruction named frok\n" }
    expect run_command("run x")
      == CommandResult { exit_code: 2, stderr: "ptc: \"x\": no such file or folder\n" }
  })
}

const killed_job = `
  div r1, -7, 2
  mod r2, -7, 5
  open r3, "missing", read
  print 1, "{r1} {r2} {r3}\n"
  fork r0
  div r1, 1, r0
  wait r0, r4
  print 1, "{r0} gave {r4}\n"
  close 9
  `

test "a process that's killed says why, and exits with 255" with scenarios {
  with_tool(() => {
    expect run_source(killed_job) == CommandResult {
      exit_code: 1,
      stdout: "-4 3 -1\nprocess 3 was killed at line 6: division by zero\n3 gave 255\n"
        + "process 2 was killed at line 9: the descriptor isn't open\n",
      stderr: "ptc: the job exited with status 255\n",
    }
  })
}

test "the example gives the same results over several maintenance windows" with scenarios {
  with_tool(() => {
    var last = run_command("run curves.job --freeze-after 150000 --save ck")
    var printed = copy last.stdout
    var checkpoints = 0
    while last.exit_code == 0 {
      expect last.stderr.starts_with("ptc: froze ")
      expect run_command("show ck").stdout.ends_with(saved_steps() else panic("it was just saved"))
      checkpoints += 1
      last = run_command("restore ck --freeze-after 150000 --save ck")
      printed.add(last.stdout)
    }

    expect last.exit_code == 4 and checkpoints == 5 and printed == curves_output
    expect last.stderr == "ptc: the job has finished, so there's nothing to freeze\n"
    expect run_command("restore ck") == CommandResult { stdout: last.stdout }
  })
}

// A process shares a log with a descendant ten generations down.
const far_job = `
  open r1, "log", update
  print r1, "ab"
  fork r0
  jeq r0, 0, down
  timer 0, 1000, 0
  await r0, 0
  print r1, "cde"
  wait r0, r2
  exit 0
  down: add r3, r3, 1
  jeq r3, 10, last
  fork r0
  jeq r0, 0, down
  close r1
  wait r0, r2
  exit 0
  last: timer 0, 2000, 0
  await r0, 0
  tell r0, r1
  print 1, "{r0}\n"
  `

test "processes that are far apart go on sharing a position" with scenarios {
  with_tool(() => {
    expect freeze_source(far_job, 500) == ""
    expect run_command("restore ck") == CommandResult { stdout: "5\n" }
  })
}

// The same over twelve generations, with a log that's open once to append and once to read.
const two_modes_job = `
  open r1, "log", append
  open r4, "log", read
  print r1, "abcdef"
  read r0, r4, 0, 1
  fork r0
  jeq r0, 0, down
  timer 0, 1000, 0
  await r0, 0
  print r1, "gh"
  read r0, r4, 0, 2
  wait r0, r2
  tell r5, r1
  tell r6, r4
  print 1, "first {r5} {r6}\n"
  exit 0
  down: add r3, r3, 1
  jeq r3, 12, last
  fork r0
  jeq r0, 0, down
  close r1
  close r4
  wait r0, r2
  exit 0
  last: timer 0, 2000, 0
  await r0, 0
  read r0, r4, 0, 2
  write r0, 1, 0, r0
  write r7, r4, 0, 1
  seek r1, 0
  print r1, "i"
  tell r5, r1
  tell r6, r4
  print 1, " last {r5} {r6} {r7}\n"
  `

test "processes that are far apart keep two opens of one file separate" with scenarios {
  with_tool(() => {
    expect freeze_source(two_modes_job, 500) == ""
    expect output_of_freeze("restore ck --freeze-after 1000 --save ck") == ""
    expect run_command("restore ck") == CommandResult { stdout: "de last 9 5 -1\nfirst 9 5\n" }
  })
}

// At tick 200 it has a zombie, uncollected expirations and a group whose founder has exited.
const family_job = `
  pipe r1, r2
  print r2, "11a1"
  timer 1, 30, 40
  fork r0
  jeq r0, 0, founder
  wait r0, r3
  fork r0
  jeq r0, 0, leave
  timer 0, 1000, 0
  await r0, 0
  await r4, 1
  remaining r5, 1
  wait r0, r3
  print 1, "reaped {r0} with {r3}, {r4} expirations, {r5} left\n"
  exit 0
  leave: exit 263
  founder: setpgid r0, 0
  fork r0
  jne r0, 0, leave
  timer 0, 500, 0
  await r0, 0
  read r0, r1, 0, 9
  write r0, 1, 0, r0
  getppid r5
  getpgid r6
  print 1, " in group {r6}, parent {r5}\n"
  `

const family_shown = `
  3 processes, 3 open files, 1 pipe, 0 pages

  process 2: parent 1, group 1, session 1
    descriptors 0=#0 1=#0 2=#0 3=#1 4=#2
    timer 0: 815 ticks left, interval 0, 0 uncollected
    timer 1: 32 ticks left, interval 40, 5 uncollected
  process 4: parent 1, group 3, session 1
    descriptors 0=#0 1=#0 2=#0 3=#1 4=#2
    timer 0: 311 ticks left, interval 0, 0 uncollected
  process 5: parent 2, group 1, session 1, exited with status 7

  open file #0: update the console
  open file #1: read pipe 0, with 4 bytes unread
  open file #2: write pipe 0, with 4 bytes unread

     1  [1] open("/dev/console", update) = 0
     2  [1] pipe() = 1, 2
     3  [1] write(2, 4 unread bytes)
     4  [1] dup2(1, 3)
     5  [1] close(1)
     6  [1] dup2(2, 4)
     7  [1] close(2)
     8  [1] spawn(2, inherit [0, 3, 4])
     9  [1] spawn(4, inherit [0, 3, 4])
    10  [1] close(4)
    11  [1] close(3)
    12  [1] close(0)
    13  [2] spawn(5, inherit [])
    14  [2] dup2(0, 1)
    15  [2] dup2(1, 2)
    16  [2] set_timer(0, remaining 815, interval 0, expirations 0)
    17  [2] set_timer(1, remaining 32, interval 40, expirations 5)
    18  [2] set_context(instruction 9, [5, 3, 4, 7, 0, 0, 0, 0, 0, 0, 0, 0, 0, 0, 0, 0])
    19  [4] dup2(0, 1)
    20  [4] dup2(1, 2)
    21  [4] set_timer(0, remaining 311, interval 0, expirations 0)
    22  [4] set_context(instruction 20, [0, 3, 4, 0, 0, 0, 0, 0, 0, 0, 0, 0, 0, 0, 0, 0])
    23  [4] spawn(3, inherit [])  # a helper, in place of the group's founder
    24  [3] setpgid(3)
    25  [4] setpgid(3)
    26  [3] exit(0)
    27  [4] wait(3)
    28  [5] exit(7)
    29  [1] set_next_pid(6)
    30  [1] set_turn(6, used 0)
    31  [1] resume()  # once the family is found to match the image

  `

test "show lists a zombie, expirations and a founder's helper, and restore rebuilds them"
    with scenarios {
  with_tool(() => {
    expect freeze_source(family_job, 200) == ""
    expect run_command("show ck") == CommandResult { stdout: family_shown }
    expect run_command("restore ck") == CommandResult {
      stdout: "11a1 in group 3, parent 1\nreaped 5 with 7, 25 expirations, 15 left\n",
    }
  })
}

test "a source with an unknown label is refused, and none of it runs" with scenarios {
  with_tool(() => {
    write_file("typo.job", "print 1, \"never\\n\"\njump nowhere\n")
    expect_run("run typo.job", 2, "", "nowhere")
  })
}

test "a file that only begins like an image is refused as damaged" with scenarios {
  with_tool(() => {
    write_file("ck/checkpoint.img", "PTC1 and then the wrong bytes\n")
    expect_run("restore ck", 2, "", "damaged")
  })
}

test "a damaged or missing image is refused" with scenarios {
  with_tool(() => {
    command = each("show ck", "restore ck")
    expect run_command(command) == CommandResult {
      exit_code: 2,
      stderr: "ptc: \"ck/checkpoint.img\": no such file or folder\n",
    }

    freeze_short_job(ticks: 0)
    var file = saved_image() else panic("it was just saved")
    file.pop()
    write_file("ck/checkpoint.img", file)
    expect run_command(command) == CommandResult {
      exit_code: 2,
      stderr: "ptc: the image can't be restored: it's damaged or incomplete\n",
    }
  })
}

test "an image that reads back but can't be rebuilt is refused, and nothing runs" with scenarios {
  with_tool(() => {
    var image = image_after(2, `store 0, 1; fork r0; print 1, "ran"`)
    reason = match each(0..4) {
      0 => {
        image.processes[1].identity.session = 2
        "process 3 can't have got into its session"
      }
      1 => {
        image.pages[0].push(0)
        "page 0 is malformed"
      }
      2 => {
        image.processes[1].identity.session = 3
        "step 13 was refused: that id is in use"
      }
      else => {
        image.pages.push(image.pages[0])
        "the rebuilt job differs from it"
      }
    }

    write_file("ck/checkpoint.img", images.encode(image))
    expect run_command(each("show ck", "restore ck"))
      == CommandResult { exit_code: 2, stderr: "ptc: the image can't be restored: {reason}\n" }
  })
}

test "a job that ends, fails or is stuck leaves the old checkpoint alone" with scenarios {
  with_tool(() => {
    freeze_short_job()
    saved = (saved_image(), saved_steps())
    (source, exit_code) = each(("exit 0", 4), ("exit 9", 1), ("pipe r0, r1\nread r0, r0, 0, 1", 1))
    expect run_command("{from_start(source)} --freeze-after 50 --save ck").exit_code == exit_code
    expect (saved_image(), saved_steps()) == saved
  })
}

test "bad options are refused before the job starts" with scenarios {
  with_tool(() => {
    (options, exit_code) = each(
      ("--freeze-after 5", 2),
      ("--freeze-after -1 --save ck", 2),
      ("--every 5", 2),
      ("--every 0 --save ck", 2),
      ("--every -1 --save ck", 2),
      ("--freeze-after 900000 --save short.job", 3),
    )
    result = run_command("run curves.job {options}")
    expect result.exit_code == exit_code and result.stdout == ""
  })
}

test "with --save alone, a job runs to its end" with scenarios {
  with_tool(() => {
    expect run_command("run curves.job --save ck") == CommandResult { stdout: curves_output }
    expect saved_image() is none
  })
}

test "a mistyped name leaves no folder for --save" with scenarios {
  with_tool(() => {
    command = each("run typo", "restore typo", "restore ck")
    expect run_command("{command} --save ck").exit_code == 2
    expect not main_host().edit_disk(disk => disk.is_folder("ck"))
  })
}

test "a job goes on after its checkpoints, and the last one stays" with scenarios {
  with_tool(() => {
    write_file("pair.job", pair_job)
    expect run_command("run pair.job --every 100 --save ck") == CommandResult {
      stdout: pair_output,
      stderr: "ptc: checkpoint 1 at tick 100: {description(100, pair_job)}\n"
        + "ptc: checkpoint 2 at tick 200: {description(200, pair_job)}\n",
    }

    expect description(200, pair_job).starts_with("2 processes")
    expect saved_image() == image_file_after(200, pair_job)
    expect saved_steps() == steps_of(image_after(200, pair_job))

    command = "restore ck --every 20 --freeze-after 80 --save ck"
    expect_run(command, 0, "25 at 15\n", "checkpoint 2 at tick 60:")
    expect run_command("restore ck --save ck") == CommandResult { stdout: "36 at 18\ndone\n" }
    expect_run(command, 4, "36 at 18\ndone\n", "nothing to freeze")
  })
}

const sleep_job = `
  print 1, "asleep\n"
  timer 0, 1000000000000000, 0
  await r0, 0
  print 1, "awake\n"
  spin: add r1, r1, 1
  jlt r1, 600, spin
  print 1, "{r1}\n"
  exit 7
  `

test "a long wait has one checkpoint, and a job that fails keeps its last" with scenarios {
  with_tool(() => {
    write_file("sleep.job", sleep_job)
    expect_run(
      "run sleep.job --every 1000 --save ck",
      1,
      "asleep\nawake\n600\n",
      "checkpoint 2 at tick 1000000000001000:",
    )
    expect run_command("restore ck --every 10m --freeze-after 6h --save ck") == CommandResult {
      exit_code: 1,
      stdout: "600\n",
      stderr: "ptc: the job exited with status 7\n",
    }
  })
}

test "a restored job that only waits has no checkpoint" with scenarios {
  with_tool(() => {
    expect freeze_source(sleep_job, 10) == "asleep\n"
    expect output_of_freeze("restore ck --every 1 --freeze-after 1000000000000 --save ck") == ""
  })
}

test "if output is lost, the command stops and saves no checkpoint" with scenarios {
  with_tool(() => {
    write_file("pair.job", pair_job)
    process = start_command("run pair.job --every 100 --save ck")
    process.close_output()
    expect process.wait_for_exit(1m) == 3 and process.stderr().starts_with("ptc: output was lost")
    expect saved_image() is none
  })
}

test "a bad span, or one with nowhere to save, is refused by name" with scenarios {
  with_tool(() => {
    expect freeze_source(spin_job, 0) == ""
    (options, message) = each(
      ("--every 0s --save ck", "--every: has to be above 0"),
      ("--every 10m", "--every needs --save"),
      ("--freeze-after 6h", "--freeze-after needs --save"),
      ("--every 1.5s --save ck", "--every {Span.misfit}"),
      ("--freeze-after 1h30m --save ck", "--freeze-after {Span.misfit}"),
    )
    expect_run("{each("run a.job", "restore ck")} {options}", 2, "", message)
  })
}

test "a freeze after no time runs nothing" with scenarios {
  with_tool(() => {
    expect output_of_freeze("run spin.job --freeze-after 0s --every 1s --save ck") == ""
    expect saved_image() == image_file_after(0, spin_job)
  })
}

test "a signal freezes a job that makes no system calls" with scenarios {
  with_tool(() => {
    process = start_spinning(each("--save ck", "--save ck --every 1h --freeze-after 6h"))
    process.signal(each(:term, :int, :hup))
    expect process.wait_for_exit(1s) == 6 and process.stderr().starts_with("ptc: froze 1 process")
    expect output_of_freeze("restore ck --freeze-after 100 --save ck") == ""
  })
}

test "a signal's freeze that can't be saved has the code of any other" with scenarios {
  with_tool(() => {
    process = start_spinning("--save ck")
    image_size = image_file_after(1_000_000, spin_job).size
    (room, exit_code) = each((image_size - 10, 3), (image_size + 10, 5))
    main_host().edit_disk(disk => { disk.max_file_size = room })
    process.signal(:term)
    expect process.wait_for_exit(1s) == exit_code
  })
}

test "wherever signals stop a job, its outputs add up to the same" with scenarios {
  with_tool(() => {
    var process = start_command("run curves.job --every 70000 --save ck"), printed = "", freezes = 0
    loop {
      wait(freezes * 1ms + 3ms)  // The first signals come during a restoration, before any work.
      process.signal(:term)
      exit_code = process.wait_for_exit(1m)
      printed.add(process.stdout())
      if exit_code == 0 { break }
      expect exit_code == 6
      freezes += 1
      process = start_command("restore ck --every 70000 --save ck")
    }

    expect printed == curves_output and freezes > 1
  })
}

test "a job that makes no system calls is saved by the real clock" with scenarios {
  with_tool(() => {
    result = run_command("run spin.job --every 1s --freeze-after 3s --save ck")
    expect (result.exit_code, result.stdout) == (0, "start\n")
    [first, second, last] = result.stderr.lines() else panic("{result.stderr}")
    expect first.starts_with("ptc: checkpoint 1 at tick ")
    expect second.starts_with("ptc: checkpoint 2 at tick ") and last.starts_with("ptc: froze ")
  })
}

test "output that goes to a file is on the disk before an image is" with scenarios {
  with_tool(() => {
    redirect_output("printed")
    options = each("--every 50", "--freeze-after 50")
    expect run_command("run short.job {options} --save ck").exit_code == 0
    main_host().edit_disk(disk => disk.restart(each(0..8)))
    expect read_file("log") == "printed"
  })
}

test "if the output's file can't be synced, the command stops and saves nothing" with scenarios {
  with_tool(() => {
    freeze_short_job()
    saved = saved_image()
    redirect_output("printed")
    process = start_command("{from_start(spin_job)} --every 1s --save ck")
    wait(50ms)
    main_host().edit_disk(disk => { disk.failing_syncs = 1 })
    expect process.wait_for_exit(2s) == 3 and process.stderr().starts_with("ptc: output was lost")
    expect saved_image() == saved
  })
}
