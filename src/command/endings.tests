import server/scenarios { CommandResult, run_command, write_file }

fn run_source(source: Str) -> CommandResult {
  write_file("a.job", source)
  run_command("run a.job")
}

test "a job that fails, is stuck or can't be read says so, with its exit code" with scenarios {
  with_tool(() => {
    expect run_source("print 1, \"a\"\nexit 9")
      == CommandResult { exit_code: 1, stdout: "a", stderr: "ptc: the job exited with status 9\n" }
    expect run_source("pipe r0, r1\nread r0, r0, 0, 1") == CommandResult {
      exit_code: 1,
      stderr: "ptc: the job is stuck: all of its processes are waiting\n",
    }

    expect run_source("\nfrok r0")
      == CommandResult { exit_code: 2, stderr: "ptc: line 2: there's no instruction named frok\n" }
    expect run_command("run x")
      == CommandResult { exit_code: 2, stderr: "ptc: \"x\": no such file or folder\n" }
  })
}

const killed_job = `
  div r1, -7, 2
  mod r2, -7, 5
  open r3, "missing", read
  print 1, "{r1} {r2} {r3}\n"
  fork r0
  div r1, 1, r0
  wait r0, r4
  print 1, "{r0} gave {r4}\n"
  close 9
  `

test "a process that's killed says why, and exits with 255" with scenarios {
  with_tool(() => {
    expect run_source(killed_job) == CommandResult {
      exit_code: 1,
      stdout: "-4 3 -1\nprocess 3 was killed at line 6: division by zero\n3 gave 255\n"
        + "process 2 was killed at line 9: the descriptor isn't open\n",
      stderr: "ptc: the job exited with status 255\n",
    }
  })
}
