import server/scenarios { CommandResult, check_all_or_nothing, main_host, run_command, write_file }
import /src/helpers { image_after, start }

// The trial

const trial_failed = "nothing was saved, because the new image can't be restored: "

// Its job has used up every id that an image allows, and is about to fork.
fn image_file_with_no_ids_left() -> List<u8> {
  var image = image_after(0, short_job)
  image.next_pid = 1 << 62
  images.encode(image)
}

test "an image that wouldn't read back doesn't replace the old one" with scenarios {
  with_tool(() => {
    file = image_file_with_no_ids_left()
    write_file("ck/checkpoint.img", file)
    write_file("ck/steps.txt", "old steps")

    expect run_command("restore ck --freeze-after 50 --save ck")
      == CommandResult { exit_code: 3, stderr: "ptc: {trial_failed}its parts don't fit together\n" }

    expect saved_image() == file and saved_steps() == "old steps"
    expect run_command("restore ck") == CommandResult {}
  })
}

test "a checkpoint that fails its trial is reported, and the job goes on" with scenarios {
  with_tool(() => {
    file = image_file_with_no_ids_left()
    write_file("ck/checkpoint.img", file)
    expect run_command("restore ck --every 50 --save ck") == CommandResult {
      stderr: "ptc: checkpoint failed at tick 50: {trial_failed}its parts don't fit together\n",
    }

    expect saved_image() == file
  })
}

// No job is known to get into these states, so the test makes them by hand.
table Flaw        | reason: Str {
  no_plan         | "process 3 can't have got into its session"
  refused_step    | "step 2 was refused: it isn't a file on the disk"
  rebuilt_wrongly | "the rebuilt job differs from it"
}

fn Flaw.job(self) -> Job {
  var job = start(`print 1, "ran"`)
  edit machine = job.machine
  match self {
    :no_plan => {
      // This leaves an orphan that's older than its session.
      machine.family.next_pid = 5
      machine.spawn(2, 4, [])
      machine.family.setsid(4)
      machine.spawn(4, 3, [])
      machine.exit(4, 0)
    }
    :refused_step => machine.files.disk.push(DiskFile { path: "/dev/console", size: 1 })
    :rebuilt_wrongly => machine.files.disk.grow_by(2, DiskFile { path: "twin" })
  }

  job
}

test "an image that fails its trial isn't saved, and the reason is restore's" with scenarios {
  with_tool(() => {
    flaw = each(Flaw.all)
    write_file("bad/checkpoint.img", images.encode(freezer.freeze(flaw.job())))
    expect run_command("restore bad").stderr == "ptc: the image can't be restored: {flaw.reason}\n"

    freeze_short_job()
    saved = (saved_image(), saved_steps())
    main_host().run_function(() => {
      identity = io.stat("ck") else panic("it was just saved to")
      folder = HeldFolder { path: "ck", lock: lock_folder("ck"), identity }
      expect freeze_into(folder, flaw.job()) fails :write_failed("{trial_failed}{flaw.reason}")
    })

    expect (saved_image(), saved_steps()) == saved
  })
}

test "the trial runs none of the job, and leaves no mark on what's saved" with scenarios {
  with_tool(() => {
    source = "print 1, \"before\"\nprint 1, \"after\"\nexit 9"
    image = image_after(1, source)
    file = images.encode(image)
    write_file("a.job", source)
    expect run_command("run a.job --freeze-after 1 --save ck") == CommandResult {
      stdout: "before",
      stderr: "ptc: froze 1 process, 1 open file, 0 pipes, 0 pages into {file.size} bytes\n",
    }

    expect saved_image() == file
    expect saved_steps() == steps_of(image)
  })
}

test "a job that's stuck on the tick of its freeze passes its trial" with scenarios {
  with_tool(() => {
    expect freeze_source("print 1, \"once\\n\"\npipe r1, r2\nread r0, r1, 0, 1\n", 2) == "once\n"
    expect run_command("restore ck") == CommandResult {
      exit_code: 1,
      stderr: "ptc: the job is stuck: all of its processes are waiting\n",
    }
  })
}

// Freezes on a failing disk

test "whatever fails during a save, the old image or the new one is left" with scenarios {
  with_tool(() => {
    freeze_short_job()
    check_all_or_nothing("{from_start(short_job)} --freeze-after 50 --save ck", reads: ["show ck"])
  })
}

// Runs a command again and again. Its first call to the disk fails, then its second, and so on up
// to a run in which none does.
fn with_each_disk_call_failing(command: Str, prepare: fn(), check: fn(CommandResult)) {
  for good_calls in 0..1000 {
    prepare()
    main_host().edit_disk(disk => { disk.failing_calls = [good_calls] })
    result = run_command(command)
    has_met_fault = main_host().edit_disk(disk => replace(edit disk.failing_calls, []).is_empty())
    check(result)
    if not has_met_fault { break }
  }
}

test "whichever call to the disk fails, the exit code says which image is left" with scenarios {
  with_tool(() => {
    (early, late) = (image_after(2, short_job), image_after(50, short_job))
    var exit_codes = Set<Int>()
    with_each_disk_call_failing(
      "restore ck --freeze-after 48 --save ck",
      prepare: () => {
        _ = output_of_freeze("{from_start(short_job)} --freeze-after 2 --save ck")
      },
      check: result => {
        expect saved_image() == images.encode(if result.exit_code is 0 | 5 { late } else { early })
        if result.exit_code == 0 { expect saved_steps() == steps_of(late) }
        exit_codes.add(result.exit_code)
      },
    )

    expect exit_codes == Set.of([0, 2, 3, 5])
  })
}

test "if there's room for the image but not its steps, the command says that it was saved"
    with scenarios {
  with_tool(() => {
    freeze_short_job()
    image = image_file_after(50, short_job)
    main_host().edit_disk(disk => { disk.max_file_size = image.size })

    expect run_command("restore ck --freeze-after 48 --save ck") == CommandResult {
      exit_code: 5,
      stderr: "ptc: the image was saved, but not its steps: \"ck/steps.txt\": it's too large\n",
    }

    expect saved_image() == image and saved_steps() is none
  })
}

// Checkpoints on a failing disk

test "checkpoints that find the disk full don't harm the job or the old image" with scenarios {
  with_tool(() => {
    expect freeze_source(pair_job, 0) == ""
    saved = saved_image()
    main_host().edit_disk(disk => { disk.fullness = :full })
    reason = "\"ck/checkpoint.img\": the disk is full"
    expect run_command("restore ck --every 100 --save ck") == CommandResult {
      stdout: pair_output,
      stderr: "ptc: checkpoint failed at tick 100: {reason}\n"
        + "ptc: checkpoint failed at tick 200: {reason}\n",
    }

    expect saved_image() == saved
  })
}

test "whichever call to the disk fails, only the saved checkpoints are counted" with scenarios {
  with_tool(() => {
    command = "{from_start(pair_job)} --every 100 --save ck"
    var histories = Set<List<Text>>()
    with_each_disk_call_failing(command, prepare: () => {}, check: result => {
      if result.stdout != "" {
        expect (result.exit_code, result.stdout) == (0, pair_output)
        histories.add(result.stderr.lines().map(line => copy line.trim_prefix("ptc: ").cut(':').0))
      }
    })

    expect histories == Set.of([
      ["checkpoint failed at tick 100", "checkpoint 1 at tick 200"],
      ["checkpoint 1 at tick 100", "checkpoint failed at tick 200"],
      ["checkpoint 1 at tick 100", "checkpoint 2 at tick 200"],
    ])
  })
}

test "after any crash, the folder has the last checkpoint reported or a later one" with scenarios {
  with_tool(() => {
    expect freeze_source(pair_job, 0) == ""
    crashed = simulate(() => run_command("restore ck --every 100 --save ck"))
    main_host().power_loss()

    saved = saved_image()
    ticks = [0, 100, 200]
    tick = ticks.first_where(tick => saved == image_file_after(tick, pair_job))
      else panic("the image is of none of the checkpoints")
    for later in ticks.filter(other => other > tick) {
      expect not crashed.stderr.contains("tick {later}: {description(later, pair_job)}")
    }

    // The two outputs may overlap, but they leave no gap.
    rest = run_command("restore ck --save ck")
    expect rest.exit_code == 0 and pair_output.ends_with(rest.stdout)
    expect crashed.stdout.starts_with(pair_output.trim_suffix(rest.stdout))
  })
}
