import server/scenarios { CommandResult, main_host, run_command, start_command, wait, write_file }
import /src/helpers { image_after }

// Freezes

test "the example gives the same results over several maintenance windows" with scenarios {
  with_tool(() => {
    var last = run_command("run curves.job --freeze-after 150000 --save ck")
    var printed = copy last.stdout
    var checkpoints = 0
    while last.exit_code == 0 {
      expect last.stderr.starts_with("ptc: froze ")
      expect run_command("show ck").stdout.ends_with(saved_steps() else panic("it was just saved"))
      checkpoints += 1
      last = run_command("restore ck --freeze-after 150000 --save ck")
      printed.add(last.stdout)
    }

    expect last.exit_code == 4 and checkpoints == 5 and printed == curves_output
    expect last.stderr == "ptc: the job has finished, so there's nothing to freeze\n"
    expect run_command("restore ck") == CommandResult { stdout: last.stdout }
  })
}

test "a job that ends, fails or is stuck leaves the old checkpoint alone" with scenarios {
  with_tool(() => {
    freeze_short_job()
    saved = (saved_image(), saved_steps())
    (source, exit_code) = each(("exit 0", 4), ("exit 9", 1), ("pipe r0, r1\nread r0, r0, 0, 1", 1))
    expect run_command("{from_start(source)} --freeze-after 50 --save ck").exit_code == exit_code
    expect (saved_image(), saved_steps()) == saved
  })
}

test "with --save alone, a job runs to its end" with scenarios {
  with_tool(() => {
    expect run_command("run curves.job --save ck") == CommandResult { stdout: curves_output }
    expect saved_image() is none
  })
}

test "a freeze after no time runs nothing" with scenarios {
  with_tool(() => {
    expect output_of_freeze("run spin.job --freeze-after 0s --every 1s --save ck") == ""
    expect saved_image() == image_file_after(0, spin_job)
  })
}

// Checkpoints

test "a job goes on after its checkpoints, and the last one stays" with scenarios {
  with_tool(() => {
    write_file("pair.job", pair_job)
    expect run_command("run pair.job --every 100 --save ck") == CommandResult {
      stdout: pair_output,
      stderr: "ptc: checkpoint 1 at tick 100: {description(100, pair_job)}\n"
        + "ptc: checkpoint 2 at tick 200: {description(200, pair_job)}\n",
    }

    expect description(200, pair_job).starts_with("2 processes")
    expect saved_image() == image_file_after(200, pair_job)
    expect saved_steps() == steps_of(image_after(200, pair_job))

    command = "restore ck --every 20 --freeze-after 80 --save ck"
    expect_run(command, 0, "25 at 15\n", "checkpoint 2 at tick 60:")
    expect run_command("restore ck --save ck") == CommandResult { stdout: "36 at 18\ndone\n" }
    expect_run(command, 4, "36 at 18\ndone\n", "nothing to freeze")
  })
}

const sleep_job = `
  print 1, "asleep\n"
  timer 0, 1000000000000000, 0
  await r0, 0
  print 1, "awake\n"
  spin: add r1, r1, 1
  jlt r1, 600, spin
  print 1, "{r1}\n"
  exit 7
  `

test "a long wait has one checkpoint, and a job that fails keeps its last" with scenarios {
  with_tool(() => {
    write_file("sleep.job", sleep_job)
    expect_run(
      "run sleep.job --every 1000 --save ck",
      1,
      "asleep\nawake\n600\n",
      "checkpoint 2 at tick 1000000000001000:",
    )
    expect run_command("restore ck --every 10m --freeze-after 6h --save ck") == CommandResult {
      exit_code: 1,
      stdout: "600\n",
      stderr: "ptc: the job exited with status 7\n",
    }
  })
}

test "a restored job that only waits has no checkpoint" with scenarios {
  with_tool(() => {
    expect freeze_source(sleep_job, 10) == "asleep\n"
    expect output_of_freeze("restore ck --every 1 --freeze-after 1000000000000 --save ck") == ""
  })
}

test "a job that makes no system calls is saved by the real clock" with scenarios {
  with_tool(() => {
    result = run_command("run spin.job --every 1s --freeze-after 3s --save ck")
    expect (result.exit_code, result.stdout) == (0, "start\n")
    [first, second, last] = result.stderr.lines() else panic("{result.stderr}")
    expect first.starts_with("ptc: checkpoint 1 at tick ")
    expect second.starts_with("ptc: checkpoint 2 at tick ") and last.starts_with("ptc: froze ")
  })
}

// Signals

test "a signal freezes a job that makes no system calls" with scenarios {
  with_tool(() => {
    process = start_spinning(each("--save ck", "--save ck --every 1h --freeze-after 6h"))
    process.signal(each(:term, :int, :hup))
    expect process.wait_for_exit(1s) == 6 and process.stderr().starts_with("ptc: froze 1 process")
    expect output_of_freeze("restore ck --freeze-after 100 --save ck") == ""
  })
}

test "a signal's freeze that can't be saved has the code of any other" with scenarios {
  with_tool(() => {
    process = start_spinning("--save ck")
    image_size = image_file_after(1_000_000, spin_job).size
    (room, exit_code) = each((image_size - 10, 3), (image_size + 10, 5))
    main_host().edit_disk(disk => { disk.max_file_size = room })
    process.signal(:term)
    expect process.wait_for_exit(1s) == exit_code
  })
}

test "wherever signals stop a job, its outputs add up to the same" with scenarios {
  with_tool(() => {
    var process = start_command("run curves.job --every 70000 --save ck"), printed = "", freezes = 0
    loop {
      wait(freezes * 1ms + 3ms)  // The first signals come during a restoration, before any work.
      process.signal(:term)
      exit_code = process.wait_for_exit(1m)
      printed.add(process.stdout())
      if exit_code == 0 { break }
      expect exit_code == 6
      freezes += 1
      process = start_command("restore ck --every 70000 --save ck")
    }

    expect printed == curves_output and freezes > 1
  })
}
