// These tests run the real main on a simulated machine.
import server/scenarios { CommandResult, run_command, write_file }

const curves_job: [u8] = embed "../examples/curves.job"

// The counts were worked out separately, by Euler's criterion.
const curves_output = """
  0 of 8 curves done
  3 of 8 curves done
  6 of 8 curves done
  8 of 8 curves done
  y^2 = x^3 + x + 1 has 10065 points
  y^2 = x^3 + x + 2 has 10136 points
  y^2 = x^3 + x + 3 has 10092 points
  y^2 = x^3 + x + 4 has 10064 points
  y^2 = x^3 + x + 5 has 9880 points
  y^2 = x^3 + x + 6 has 10112 points
  y^2 = x^3 + x + 7 has 9936 points
  y^2 = x^3 + x + 8 has 9912 points

  """

// Runs a test's commands on a machine that has these jobs.
fn with_tool(scene: fn()) {
  scenarios.run(main, autostart: false, files: [("curves.job", curves_job)], scene)
}

test "the example counts the points on its curves" with scenarios {
  with_tool(() => {
    expect run_command("run curves.job") == CommandResult { stdout: curves_output }
  })
}

fn run_source(source: Str) -> CommandResult {
  write_file("a.job", source)
  run_command("run a.job")
}

test "a job that fails, is stuck or can't be read" with scenarios {
  with_tool(() => {
    expect run_source("print 1, \"a\"\nexit 9")
      == CommandResult { exit_code: 1, stdout: "a", stderr: "ptc: the job exited with status 9\n" }
    expect run_source("pipe r0, r1\nread r0, r0, 0, 1") == CommandResult {
      exit_code: 1,
      stderr: "ptc: the job is stuck: all of its processes are waiting\n",
    }

    expect run_source("\nfrok r0")
      == CommandResult { exit_code: 2, stderr: "ptc: line 2: there's no instruction named frok\n" }
    expect run_command("run x")
      == CommandResult { exit_code: 2, stderr: "ptc: \"x\": no such file or folder\n" }
  })
}
