// These tests run the real main on a simulated machine.
import server/scenarios {
  CommandResult, main_host, read_file, read_file_bytes, run_command, start_command, wait,
  write_file,
}
import ./helpers { image_after }

// Jobs that the tests share, and their images

const curves_job: [u8] = embed "../examples/curves.job"

// The counts were worked out separately, by Euler's criterion.
const curves_output = """
  0 of 8 curves done
  3 of 8 curves done
  6 of 8 curves done
  8 of 8 curves done
  y^2 = x^3 + x + 1 has 10065 points
  y^2 = x^3 + x + 2 has 10136 points
  y^2 = x^3 + x + 3 has 10092 points
  y^2 = x^3 + x + 4 has 10064 points
  y^2 = x^3 + x + 5 has 9880 points
  y^2 = x^3 + x + 6 has 10112 points
  y^2 = x^3 + x + 7 has 9936 points
  y^2 = x^3 + x + 8 has 9912 points

  """

const short_job = `
  pipe r1, r2
  print r2, "unread"
  fork r0
  store 0, r0
  timer 0, 1000, 0
  await r0, 0
  `

const spin_job = `
  print 1, "start\n"
  spin: add r1, r1, 1
  jump spin
  `

const pair_job = `
  open r8, "log", write
  pipe r1, r2
  fork r0
  jeq r0, 0, child
  close r2
  take: read r0, r1, 0, 8
  jeq r0, 0, end
  load r3, 0
  print r8, "p"
  tell r4, r8
  print 1, "{r3} at {r4}\n"
  jump take
  end: wait r0, r5
  rest: add r6, r6, 1
  jlt r6, 2, rest
  print 1, "done\n"
  exit 0
  child: timer 0, 45, 45
  give: await r0, 0
  add r3, r3, 1
  mul r4, r3, r3
  store 0, r4
  print r8, "cc"
  write r0, r2, 0, 8
  jlt r3, 6, give
  `

const pair_output = "1 at 3\n4 at 6\n9 at 9\n16 at 12\n25 at 15\n36 at 18\ndone\n"

// Writes a file of this name and one named "a", and then sleeps.
fn writer_of(name: Str) -> Text {
  "open r1, \"{name}\", write\nprint r1, \"the job's\"\nopen r1, \"a\", write\n"
    + "timer 0, 1000, 0\nawait r0, 0"
}

fn image_file_after(ticks: Int, source: Str) -> List<u8> {
  images.encode(image_after(ticks, source))
}

// How a message describes the image of a job at some tick.
fn description(tick: Int, source: Str) -> Text {
  image = image_after(tick, source)
  "{reports.summary(image)} into {images.encode(image).size} bytes"
}

// Helpers that run the command

// Runs a test's commands on a machine that has these jobs.
fn with_tool(scene: fn()) {
  scenarios.run(
    main,
    autostart: false,
    files: [("curves.job", curves_job), ("short.job", short_job), ("spin.job", spin_job)],
    scene,
  )
}

fn expect_run(command: Str, exit_code: Int, output: Str, error_part: Str) {
  result = run_command(command)
  expect (result.exit_code, result.stdout) == (exit_code, output)
  expect result.stderr.contains(error_part)
}

fn run_source(source: Str) -> CommandResult {
  write_file("a.job", source)
  run_command("run a.job")
}

// Returns a command that runs a job from its first tick, and unlike `run`, may replace an image.
fn from_start(source: Str) -> Str {
  write_file("start/checkpoint.img", image_file_after(0, source))
  "restore start"
}

fn output_of_freeze(command: Str) -> Text {
  result = run_command(command)
  expect result.exit_code == 0 and result.stderr.starts_with("ptc: froze ")
  result.stdout
}

// Freezes a job into the folder ck, and returns what it printed.
fn freeze_source(source: Str, ticks: Int) -> Text {
  write_file("a.job", source)
  output_of_freeze("run a.job --freeze-after {ticks} --save ck")
}

fn freeze_short_job(ticks: Int = 2) {
  expect output_of_freeze("run short.job --freeze-after {ticks} --save ck") == ""
}

fn start_spinning(options: Str) -> scenarios.HostProcess {
  process = start_command("run spin.job {options}")
  wait(50ms)
  expect process.stdout() == "start\n" and process.exit_code() is none
  process
}

// Helpers that read and arrange the disk

fn saved_image() -> List<u8>? { read_file_bytes("ck/checkpoint.img") }

fn saved_steps() -> Text? { read_file("ck/steps.txt") }

fn names_in(folder: Path) -> List<Text> { main_host().run_function(() => io.list_names(folder)) }

fn link(target: Path, at: Path) {
  main_host().run_function(() => file_details.make_symlink(target, at))
}

// Moves ck's image to ck/moved, and leaves a link in its place.
fn put_image_behind_link() {
  io.rename("ck/checkpoint.img", "ck/moved")
  file_details.make_symlink("moved", "ck/checkpoint.img")
}

// The scene's standard output isn't a file, so this one stands in for it.
fn redirect_output(contents: Str) {
  main_host().run_function(() => {
    io.make_folders("/dev")
    file_details.make_symlink("/here/log", "/dev/stdout")
    io.sync_parent("/dev/stdout")
    io.open_to_write("log").add(contents)
  })
}

test "the example counts the points on its curves" with scenarios {
  with_tool(() => {
    expect run_command("run curves.job") == CommandResult { stdout: curves_output }
  })
}

test "a job that fails, is stuck or can't be read says so, with its exit code" with scenarios {
  with_tool(() => {
    expect run_source("print 1, \"a\"\nexit 9")
      == CommandResult { exit_code: 1, stdout: "a", stderr: "ptc: the job exited with status 9\n" }
    expect run_source("pipe r0, r1\nread r0, r0, 0, 1") == CommandResult {
      exit_code: 1,
      stderr: "ptc: the job is stuck: all of its processes are waiting\n",
    }

    expect run_source("\nfrok r0")
      == CommandResult { exit_code: 2, stderr: "ptc: line 2: there's no instruction named frok\n" }
    expect run_command("run x")
      == CommandResult { exit_code: 2, stderr: "ptc: \"x\": no such file or folder\n" }
  })
}

const killed_job = `
  div r1, -7, 2
  mod r2, -7, 5
  open r3, "missing", read
  print 1, "{r1} {r2} {r3}\n"
  fork r0
  div r1, 1, r0
  wait r0, r4
  print 1, "{r0} gave {r4}\n"
  close 9
  `

test "a process that's killed says why, and exits with 255" with scenarios {
  with_tool(() => {
    expect run_source(killed_job) == CommandResult {
      exit_code: 1,
      stdout: "-4 3 -1\nprocess 3 was killed at line 6: division by zero\n3 gave 255\n"
        + "process 2 was killed at line 9: the descriptor isn't open\n",
      stderr: "ptc: the job exited with status 255\n",
    }
  })
}

test "the example gives the same results over several maintenance windows" with scenarios {
  with_tool(() => {
    var last = run_command("run curves.job --freeze-after 150000 --save ck")
    var printed = copy last.stdout
    var checkpoints = 0
    while last.exit_code == 0 {
      expect last.stderr.starts_with("ptc: froze ")
      expect run_command("show ck").stdout.ends_with(saved_steps() else panic("it was just saved"))
      checkpoints += 1
      last = run_command("restore ck --freeze-after 150000 --save ck")
      printed.add(last.stdout)
    }

    expect last.exit_code == 4 and checkpoints == 5 and printed == curves_output
    expect last.stderr == "ptc: the job has finished, so there's nothing to freeze\n"
    expect run_command("restore ck") == CommandResult { stdout: last.stdout }
  })
}

test "a job that ends, fails or is stuck leaves the old checkpoint alone" with scenarios {
  with_tool(() => {
    freeze_short_job()
    saved = (saved_image(), saved_steps())
    (source, exit_code) = each(("exit 0", 4), ("exit 9", 1), ("pipe r0, r1\nread r0, r0, 0, 1", 1))
    expect run_command("{from_start(source)} --freeze-after 50 --save ck").exit_code == exit_code
    expect (saved_image(), saved_steps()) == saved
  })
}

test "bad options are refused before the job starts" with scenarios {
  with_tool(() => {
    (options, exit_code) = each(
      ("--freeze-after 5", 2),
      ("--freeze-after -1 --save ck", 2),
      ("--every 5", 2),
      ("--every 0 --save ck", 2),
      ("--every -1 --save ck", 2),
      ("--freeze-after 900000 --save short.job", 3),
    )
    result = run_command("run curves.job {options}")
    expect result.exit_code == exit_code and result.stdout == ""
  })
}

test "with --save alone, a job runs to its end" with scenarios {
  with_tool(() => {
    expect run_command("run curves.job --save ck") == CommandResult { stdout: curves_output }
    expect saved_image() is none
  })
}

test "a job goes on after its checkpoints, and the last one stays" with scenarios {
  with_tool(() => {
    write_file("pair.job", pair_job)
    expect run_command("run pair.job --every 100 --save ck") == CommandResult {
      stdout: pair_output,
      stderr: "ptc: checkpoint 1 at tick 100: {description(100, pair_job)}\n"
        + "ptc: checkpoint 2 at tick 200: {description(200, pair_job)}\n",
    }

    expect description(200, pair_job).starts_with("2 processes")
    expect saved_image() == image_file_after(200, pair_job)
    expect saved_steps() == steps_of(image_after(200, pair_job))

    command = "restore ck --every 20 --freeze-after 80 --save ck"
    expect_run(command, 0, "25 at 15\n", "checkpoint 2 at tick 60:")
    expect run_command("restore ck --save ck") == CommandResult { stdout: "36 at 18\ndone\n" }
    expect_run(command, 4, "36 at 18\ndone\n", "nothing to freeze")
  })
}

const sleep_job = `
  print 1, "asleep\n"
  timer 0, 1000000000000000, 0
  await r0, 0
  print 1, "awake\n"
  spin: add r1, r1, 1
  jlt r1, 600, spin
  print 1, "{r1}\n"
  exit 7
  `

test "a long wait has one checkpoint, and a job that fails keeps its last" with scenarios {
  with_tool(() => {
    write_file("sleep.job", sleep_job)
    expect_run(
      "run sleep.job --every 1000 --save ck",
      1,
      "asleep\nawake\n600\n",
      "checkpoint 2 at tick 1000000000001000:",
    )
    expect run_command("restore ck --every 10m --freeze-after 6h --save ck") == CommandResult {
      exit_code: 1,
      stdout: "600\n",
      stderr: "ptc: the job exited with status 7\n",
    }
  })
}

test "a restored job that only waits has no checkpoint" with scenarios {
  with_tool(() => {
    expect freeze_source(sleep_job, 10) == "asleep\n"
    expect output_of_freeze("restore ck --every 1 --freeze-after 1000000000000 --save ck") == ""
  })
}

test "a bad span, or one with nowhere to save, is refused by name" with scenarios {
  with_tool(() => {
    expect freeze_source(spin_job, 0) == ""
    (options, message) = each(
      ("--every 0s --save ck", "--every: has to be above 0"),
      ("--every 10m", "--every needs --save"),
      ("--freeze-after 6h", "--freeze-after needs --save"),
      ("--every 1.5s --save ck", "--every {Span.misfit}"),
      ("--freeze-after 1h30m --save ck", "--freeze-after {Span.misfit}"),
    )
    expect_run("{each("run a.job", "restore ck")} {options}", 2, "", message)
  })
}

test "a freeze after no time runs nothing" with scenarios {
  with_tool(() => {
    expect output_of_freeze("run spin.job --freeze-after 0s --every 1s --save ck") == ""
    expect saved_image() == image_file_after(0, spin_job)
  })
}

test "a signal freezes a job that makes no system calls" with scenarios {
  with_tool(() => {
    process = start_spinning(each("--save ck", "--save ck --every 1h --freeze-after 6h"))
    process.signal(each(:term, :int, :hup))
    expect process.wait_for_exit(1s) == 6 and process.stderr().starts_with("ptc: froze 1 process")
    expect output_of_freeze("restore ck --freeze-after 100 --save ck") == ""
  })
}

test "a signal's freeze that can't be saved has the code of any other" with scenarios {
  with_tool(() => {
    process = start_spinning("--save ck")
    image_size = image_file_after(1_000_000, spin_job).size
    (room, exit_code) = each((image_size - 10, 3), (image_size + 10, 5))
    main_host().edit_disk(disk => { disk.max_file_size = room })
    process.signal(:term)
    expect process.wait_for_exit(1s) == exit_code
  })
}

test "wherever signals stop a job, its outputs add up to the same" with scenarios {
  with_tool(() => {
    var process = start_command("run curves.job --every 70000 --save ck"), printed = "", freezes = 0
    loop {
      wait(freezes * 1ms + 3ms)  // The first signals come during a restoration, before any work.
      process.signal(:term)
      exit_code = process.wait_for_exit(1m)
      printed.add(process.stdout())
      if exit_code == 0 { break }
      expect exit_code == 6
      freezes += 1
      process = start_command("restore ck --every 70000 --save ck")
    }

    expect printed == curves_output and freezes > 1
  })
}

test "a job that makes no system calls is saved by the real clock" with scenarios {
  with_tool(() => {
    result = run_command("run spin.job --every 1s --freeze-after 3s --save ck")
    expect (result.exit_code, result.stdout) == (0, "start\n")
    [first, second, last] = result.stderr.lines() else panic("{result.stderr}")
    expect first.starts_with("ptc: checkpoint 1 at tick ")
    expect second.starts_with("ptc: checkpoint 2 at tick ") and last.starts_with("ptc: froze ")
  })
}
