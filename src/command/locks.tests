import server/scenarios { CommandResult, check_concurrent, main_host, run_command, wait }

table Concurrent | arguments: Str {
  save_early     | "restore start --freeze-after 3 --save ck"
  save_late      | "restore start --freeze-after 50 --save ck"
  new_job        | "run short.job --freeze-after 4 --save ck"
  carry_on       | "restore ck --freeze-after 1 --save ck"
  show           | "show ck"
}

test "two commands at once act as if one ran after the other" (
  first: Concurrent,
  second: Concurrent,
) with scenarios {
  with_tool(() => {
    expect run_command("{from_start(short_job)} --freeze-after 2 --save ck").exit_code == 0
    check_concurrent(first.arguments, second.arguments, busy: ["is in use"])
  })
}

test "a new job doesn't replace an image that's saved just as it starts" with scenarios {
  with_tool(() => {
    other = "{each("run short.job", from_start(short_job))} --freeze-after 50 --save ck"
    check_concurrent(Concurrent.new_job.arguments, other, busy: ["is in use"])
  })
}

test "a folder that's held refuses other writers, but not readers" with scenarios {
  with_tool(() => {
    freeze_short_job()
    _lock = main_host().run_function(() => io.lock("ck/"))
    for command in ["run curves.job", "restore ck"] {
      expect run_command("{command} --save ck")
        == CommandResult { exit_code: 3, stderr: "ptc: \"ck\" is in use by another command\n" }
    }

    for command in ["show ck", "restore ck", "restore ck --freeze-after 1 --save other"] {
      expect run_command(command).exit_code == 0
    }
  })
}

test "a running command holds its folder, and one that's killed leaves it free" with scenarios {
  with_tool(() => {
    process = start_spinning("--save ck")
    for command in ["run curves.job --save ck", "restore ck --save ./ck/"] {
      expect_run(command, 3, "", "is in use")
    }

    process.signal(:kill)
    expect process.wait_for_exit(1s) is not none
    freeze_short_job()
  })
}

test "a folder that's replaced is only saved to while no other command holds it" with scenarios {
  with_tool(() => {
    first = start_spinning("--every 1s --save ck")
    main_host().run_function(() => io.remove_tree("ck"))
    second = start_spinning("--save ck")
    wait(1s)
    expect first.stderr().starts_with("ptc: checkpoint failed at tick ")
    expect first.stderr().contains("is in use") and saved_image() is none

    second.signal(:kill)
    first.signal(:term)
    expect first.wait_for_exit(1s) == 6
  })
}
