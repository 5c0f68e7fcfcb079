import server/scenarios { CommandResult, main_host, run_command, wait, write_file }
import /src/helpers { image_after }

// Images that are restored

// At tick 200 it has a zombie, uncollected expirations and a group whose founder has exited.
const family_job = `
  pipe r1, r2
  print r2, "11a1"
  timer 1, 30, 40
  fork r0
  jeq r0, 0, founder
  wait r0, r3
  fork r0
  jeq r0, 0, leave
  timer 0, 1000, 0
  await r0, 0
  await r4, 1
  remaining r5, 1
  wait r0, r3
  print 1, "reaped {r0} with {r3}, {r4} expirations, {r5} left\n"
  exit 0
  leave: exit 263
  founder: setpgid r0, 0
  fork r0
  jne r0, 0, leave
  timer 0, 500, 0
  await r0, 0
  read r0, r1, 0, 9
  write r0, 1, 0, r0
  getppid r5
  getpgid r6
  print 1, " in group {r6}, parent {r5}\n"
  `

const family_shown = `
  3 processes, 3 open files, 1 pipe, 0 pages

  process 2: parent 1, group 1, session 1
    descriptors 0=#0 1=#0 2=#0 3=#1 4=#2
    timer 0: 815 ticks left, interval 0, 0 uncollected
    timer 1: 32 ticks left, interval 40, 5 uncollected
  process 4: parent 1, group 3, session 1
    descriptors 0=#0 1=#0 2=#0 3=#1 4=#2
    timer 0: 311 ticks left, interval 0, 0 uncollected
  process 5: parent 2, group 1, session 1, exited with status 7

  open file #0: update the console
  open file #1: read pipe 0, with 4 bytes unread
  open file #2: write pipe 0, with 4 bytes unread

     1  [1] open("/dev/console", update) = 0
     2  [1] pipe() = 1, 2
     3  [1] write(2, 4 unread bytes)
     4  [1] dup2(1, 3)
     5  [1] close(1)
     6  [1] dup2(2, 4)
     7  [1] close(2)
     8  [1] spawn(2, inherit [0, 3, 4])
     9  [1] spawn(4, inherit [0, 3, 4])
    10  [1] close(4)
    11  [1] close(3)
    12  [1] close(0)
    13  [2] spawn(5, inherit [])
    14  [2] dup2(0, 1)
    15  [2] dup2(1, 2)
    16  [2] set_timer(0, remaining 815, interval 0, expirations 0)
    17  [2] set_timer(1, remaining 32, interval 40, expirations 5)
    18  [2] set_context(instruction 9, [5, 3, 4, 7, 0, 0, 0, 0, 0, 0, 0, 0, 0, 0, 0, 0])
    19  [4] dup2(0, 1)
    20  [4] dup2(1, 2)
    21  [4] set_timer(0, remaining 311, interval 0, expirations 0)
    22  [4] set_context(instruction 20, [0, 3, 4, 0, 0, 0, 0, 0, 0, 0, 0, 0, 0, 0, 0, 0])
    23  [4] spawn(3, inherit [])  # a helper, in place of the group's founder
    24  [3] setpgid(3)
    25  [4] setpgid(3)
    26  [3] exit(0)
    27  [4] wait(3)
    28  [5] exit(7)
    29  [1] set_next_pid(6)
    30  [1] set_turn(6, used 0)
    31  [1] resume()  # once the family is found to match the image

  `

test "show lists a zombie, expirations and a founder's helper, and restore rebuilds them"
    with scenarios {
  with_tool(() => {
    expect freeze_source(family_job, 200) == ""
    expect run_command("show ck") == CommandResult { stdout: family_shown }
    expect run_command("restore ck") == CommandResult {
      stdout: "11a1 in group 3, parent 1\nreaped 5 with 7, 25 expirations, 15 left\n",
    }
  })
}

// A process shares a log with a descendant ten generations down.
const far_job = `
  open r1, "log", update
  print r1, "ab"
  fork r0
  jeq r0, 0, down
  timer 0, 1000, 0
  await r0, 0
  print r1, "cde"
  wait r0, r2
  exit 0
  down: add r3, r3, 1
  jeq r3, 10, last
  fork r0
  jeq r0, 0, down
  close r1
  wait r0, r2
  exit 0
  last: timer 0, 2000, 0
  await r0, 0
  tell r0, r1
  print 1, "{r0}\n"
  `

test "processes that are far apart go on sharing a position" with scenarios {
  with_tool(() => {
    expect freeze_source(far_job, 500) == ""
    expect run_command("restore ck") == CommandResult { stdout: "5\n" }
  })
}

// The same over twelve generations, with a log that's open once to append and once to read.
const two_modes_job = `
  open r1, "log", append
  open r4, "log", read
  print r1, "abcdef"
  read r0, r4, 0, 1
  fork r0
  jeq r0, 0, down
  timer 0, 1000, 0
  await r0, 0
  print r1, "gh"
  read r0, r4, 0, 2
  wait r0, r2
  tell r5, r1
  tell r6, r4
  print 1, "first {r5} {r6}\n"
  exit 0
  down: add r3, r3, 1
  jeq r3, 12, last
  fork r0
  jeq r0, 0, down
  close r1
  close r4
  wait r0, r2
  exit 0
  last: timer 0, 2000, 0
  await r0, 0
  read r0, r4, 0, 2
  write r0, 1, 0, r0
  write r7, r4, 0, 1
  seek r1, 0
  print r1, "i"
  tell r5, r1
  tell r6, r4
  print 1, " last {r5} {r6} {r7}\n"
  `

test "processes that are far apart keep two opens of one file separate" with scenarios {
  with_tool(() => {
    expect freeze_source(two_modes_job, 500) == ""
    expect output_of_freeze("restore ck --freeze-after 1000 --save ck") == ""
    expect run_command("restore ck") == CommandResult { stdout: "de last 9 5 -1\nfirst 9 5\n" }
  })
}

// Bad sources and images

test "a source with an unknown label is refused, and none of it runs" with scenarios {
  with_tool(() => {
    write_file("typo.job", "print 1, \"never\\n\"\njump nowhere\n")
    expect_run("run typo.job", 2, "", "nowhere")
  })
}

test "a file that only begins like an image is refused as damaged" with scenarios {
  with_tool(() => {
    write_file("ck/checkpoint.img", "PTC1 and then the wrong bytes\n")
    expect_run("restore ck", 2, "", "damaged")
  })
}

test "a damaged or missing image is refused" with scenarios {
  with_tool(() => {
    command = each("show ck", "restore ck")
    expect run_command(command) == CommandResult {
      exit_code: 2,
      stderr: "ptc: \"ck/checkpoint.img\": no such file or folder\n",
    }

    freeze_short_job(ticks: 0)
    var file = saved_image() else panic("it was just saved")
    file.pop()
    write_file("ck/checkpoint.img", file)
    expect run_command(command) == CommandResult {
      exit_code: 2,
      stderr: "ptc: the image can't be restored: it's damaged or incomplete\n",
    }
  })
}

test "an image that reads back but can't be rebuilt is refused, and nothing runs" with scenarios {
  with_tool(() => {
    var image = image_after(2, `store 0, 1; fork r0; print 1, "ran"`)
    reason = match each(0..4) {
      0 => {
        image.processes[1].identity.session = 2
        "process 3 can't have got into its session"
      }
      1 => {
        image.pages[0].push(0)
        "page 0 is malformed"
      }
      2 => {
        image.processes[1].identity.session = 3
        "step 13 was refused: that id is in use"
      }
      else => {
        image.pages.push(image.pages[0])
        "the rebuilt job differs from it"
      }
    }

    write_file("ck/checkpoint.img", images.encode(image))
    expect run_command(each("show ck", "restore ck"))
      == CommandResult { exit_code: 2, stderr: "ptc: the image can't be restored: {reason}\n" }
  })
}

test "a mistyped name leaves no folder for --save" with scenarios {
  with_tool(() => {
    command = each("run typo", "restore typo", "restore ck")
    expect run_command("{command} --save ck").exit_code == 2
    expect not main_host().edit_disk(disk => disk.is_folder("ck"))
  })
}
