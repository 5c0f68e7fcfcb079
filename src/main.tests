// The command's tests run the real main on a simulated machine. Each part in command/ has its own
// beside it, and what they share is here.
import server/scenarios {
  CommandResult, main_host, read_file, read_file_bytes, run_command, start_command, wait,
  write_file,
}
import ./helpers { image_after }

// Jobs that the tests share, and their images

const curves_job: [u8] = embed "../examples/curves.job"

// The counts were worked out separately, by Euler's criterion.
const curves_output = """
  0 of 8 curves done
  3 of 8 curves done
  6 of 8 curves done
  8 of 8 curves done
  y^2 = x^3 + x + 1 has 10065 points
  y^2 = x^3 + x + 2 has 10136 points
  y^2 = x^3 + x + 3 has 10092 points
  y^2 = x^3 + x + 4 has 10064 points
  y^2 = x^3 + x + 5 has 9880 points
  y^2 = x^3 + x + 6 has 10112 points
  y^2 = x^3 + x + 7 has 9936 points
  y^2 = x^3 + x + 8 has 9912 points

  """

const short_job = `
  pipe r1, r2
  print r2, "unread"
  fork r0
  store 0, r0
  timer 0, 1000, 0
  await r0, 0
  `

const spin_job = `
  print 1, "start\n"
  spin: add r1, r1, 1
  jump spin
  `

const pair_job = `
  open r8, "log", write
  pipe r1, r2
  fork r0
  jeq r0, 0, child
  close r2
  take: read r0, r1, 0, 8
  jeq r0, 0, end
  load r3, 0
  print r8, "p"
  tell r4, r8
  print 1, "{r3} at {r4}\n"
  jump take
  end: wait r0, r5
  rest: add r6, r6, 1
  jlt r6, 2, rest
  print 1, "done\n"
  exit 0
  child: timer 0, 45, 45
  give: await r0, 0
  add r3, r3, 1
  mul r4, r3, r3
  store 0, r4
  print r8, "cc"
  write r0, r2, 0, 8
  jlt r3, 6, give
  `

const pair_output = "1 at 3\n4 at 6\n9 at 9\n16 at 12\n25 at 15\n36 at 18\ndone\n"

// Writes a file of this name and one named "a", and then sleeps.
fn writer_of(name: Str) -> Text {
  "open r1, \"{name}\", write\nprint r1, \"the job's\"\nopen r1, \"a\", write\n"
    + "timer 0, 1000, 0\nawait r0, 0"
}

fn image_file_after(ticks: Int, source: Str) -> List<u8> {
  images.encode(image_after(ticks, source))
}

// How a message describes the image of a job at some tick.
fn description(tick: Int, source: Str) -> Text {
  image = image_after(tick, source)
  "{reports.summary(image)} into {images.encode(image).size} bytes"
}

// Helpers that run the command

// Runs a test's commands on a machine that has these jobs.
fn with_tool(scene: fn()) {
  scenarios.run(
    main,
    autostart: false,
    files: [("curves.job", curves_job), ("short.job", short_job), ("spin.job", spin_job)],
    scene,
  )
}

fn expect_run(command: Str, exit_code: Int, output: Str, error_part: Str) {
  result = run_command(command)
  expect (result.exit_code, result.stdout) == (exit_code, output)
  expect result.stderr.contains(error_part)
}

// Returns a command that runs a job from its first tick, and unlike `run`, may replace an image.
fn from_start(source: Str) -> Str {
  write_file("start/checkpoint.img", image_file_after(0, source))
  "restore start"
}

fn output_of_freeze(command: Str) -> Text {
  result = run_command(command)
  expect result.exit_code == 0 and result.stderr.starts_with("ptc: froze ")
  result.stdout
}

// Freezes a job into the folder ck, and returns what it printed.
fn freeze_source(source: Str, ticks: Int) -> Text {
  write_file("a.job", source)
  output_of_freeze("run a.job --freeze-after {ticks} --save ck")
}

fn freeze_short_job(ticks: Int = 2) {
  expect output_of_freeze("run short.job --freeze-after {ticks} --save ck") == ""
}

fn start_spinning(options: Str) -> scenarios.HostProcess {
  process = start_command("run spin.job {options}")
  wait(50ms)
  expect process.stdout() == "start\n" and process.exit_code() is none
  process
}

// Helpers that read and arrange the disk

fn saved_image() -> List<u8>? { read_file_bytes("ck/checkpoint.img") }

fn saved_steps() -> Text? { read_file("ck/steps.txt") }

fn names_in(folder: Path) -> List<Text> { main_host().run_function(() => io.list_names(folder)) }

fn link(target: Path, at: Path) {
  main_host().run_function(() => file_details.make_symlink(target, at))
}

// Moves ck's image to ck/moved, and leaves a link in its place.
fn put_image_behind_link() {
  io.rename("ck/checkpoint.img", "ck/moved")
  file_details.make_symlink("moved", "ck/checkpoint.img")
}

// The scene's standard output isn't a file, so this one stands in for it.
fn redirect_output(contents: Str) {
  main_host().run_function(() => {
    io.make_folders("/dev")
    file_details.make_symlink("/here/log", "/dev/stdout")
    io.sync_parent("/dev/stdout")
    io.open_to_write("log").add(contents)
  })
}

// The command line

test "the example counts the points on its curves" with scenarios {
  with_tool(() => {
    expect run_command("run curves.job") == CommandResult { stdout: curves_output }
  })
}

test "bad options are refused before the job starts" with scenarios {
  with_tool(() => {
    (options, exit_code) = each(
      ("--freeze-after 5", 2),
      ("--freeze-after -1 --save ck", 2),
      ("--every 5", 2),
      ("--every 0 --save ck", 2),
      ("--every -1 --save ck", 2),
      ("--freeze-after 900000 --save short.job", 3),
    )
    result = run_command("run curves.job {options}")
    expect result.exit_code == exit_code and result.stdout == ""
  })
}

test "a bad span, or one with nowhere to save, is refused by name" with scenarios {
  with_tool(() => {
    expect freeze_source(spin_job, 0) == ""
    (options, message) = each(
      ("--every 0s --save ck", "--every: has to be above 0"),
      ("--every 10m", "--every needs --save"),
      ("--freeze-after 6h", "--freeze-after needs --save"),
      ("--every 1.5s --save ck", "--every {Span.misfit}"),
      ("--freeze-after 1h30m --save ck", "--freeze-after {Span.misfit}"),
    )
    expect_run("{each("run a.job", "restore ck")} {options}", 2, "", message)
  })
}
