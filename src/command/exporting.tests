import random
import server/scenarios {
  CommandResult, check_all_or_nothing, check_concurrent, main_host, read_file, read_file_bytes,
  run_command, start_command, wait, write_file,
}

// What's exported

fn export_source(source: Str, options: Str = "") -> CommandResult {
  write_file("a.job", source)
  run_command("run a.job --export out {options}".trim())
}

test "the example's results are exported" with scenarios {
  with_tool(() => {
    expect run_command("run curves.job --export out")
      == CommandResult { stdout: curves_output, stderr: "ptc: exported 2 files\n" }
    expect read_file("out/results.txt") == curves_output.cut_text("8 of 8 curves done\n").1
    expect read_file_bytes("out/progress")
      == concat([[0], List.filled(8, u8(1)), List.filled(4087, u8(0))])
  })
}

const make_job = `
  open r1, "next.job", write
  open r2, "empty", write
  close r2
  set r3, 42
  fork r0
  jeq r0, 0, child
  wait r0, r4
  print r1, "print 1, \"parent {r4}\\n\"\n"
  close r1
  print 1, "made\n"
  exit 0
  child: print r1, "print 1, \"child {r3}\\n\"\n"
  exit 7
  `

test "closed and empty files are exported over those of their names, and others stay"
    with scenarios {
  with_tool(() => {
    write_file("out/next.job", "print 1, \"an older file, which is longer than the new one\\n\"\n")
    write_file("out/other", "kept")
    expect export_source(make_job)
      == CommandResult { stdout: "made\n", stderr: "ptc: exported 2 files\n" }
    expect run_command("run out/next.job") == CommandResult { stdout: "child 42\nparent 7\n" }
    expect read_file("out/empty") == "" and read_file("out/other") == "kept"
    expect names_in("out") == ["empty", "next.job", "other"]
  })
}

test "a job with no files exports none" with scenarios {
  with_tool(() => {
    expect export_source("exit 0").stderr == "ptc: exported 0 files\n"
  })
}

test "an odd name is exported exactly, even that of another file's temporary file" with scenarios {
  with_tool(() => {
    name = each("-x", "a".repeat(255), "\u{10feff}", ".f0.08988c07b54229eb.saving~")
    expect export_source("{writer_of(name)}\nopen r1, \"f0\", write").exit_code == 0
    expect Set.of(names_in("out")) == Set.of([system.decode_file_name(name), "a", "f0"])
  })
}

// The model is a plain list of bytes for each file.
test "exported files have the job's bytes, however often it's frozen" (seed: u32) with scenarios {
  set_time_limit(120s)
  var rng = random.new(seed), model = [List<u8>(), List<u8>()]
  var source = "open r1, \"f0\", update\nopen r2, \"f1\", update\n"
  for at in 0..rng.below(12) {
    (number, start) = (rng.below(2), rng.below(5) * 4096 + [0, 1, 4090, 4095][rng.below(4)])
    edit expected = model[number]
    if rng.below(3) == 0 {
      (address, byte) = (at * 4096, u8(rng.below(2) * rng.below(256)))
      source.add("map r{number + 1}, {address}, 4096, {start - start % 4096}\n")
      source.add("storeb {address + start % 4096}, {byte}\n")
      expected.grow_to(max(expected.size, (start + 1).round_up(4096)), 0)
      expected[start] = byte
    } else {
      text = "{at}".repeat([1, 6, 4100][rng.below(3)])
      source.add("seek r{number + 1}, {start}\nprint r{number + 1}, \"{text}\"\n")
      expected.grow_to(max(expected.size, start + text.size), 0)
      expected[start..start + text.size].copy_from(text)
    }
  }

  with_tool(() => {
    write_file("a.job", source)
    var command = "run a.job"
    loop {
      result = run_command("{command} --freeze-after {1 + rng.below(12)} --save ck --export out")
      if result.exit_code == 4 { break }
      expect result.exit_code == 0 and names_in("out").is_empty()
      command = "restore ck"
    }

    for number, expected in model { expect read_file_bytes("out/f{number}") == expected }
  })
}

// When it's exported

const slow_job = `
  open r1, "next.job", update
  print r1, "print 1, \"before 0\\n\"\n"
  map r1, 0x1000, 4096, 0
  print 1, "asleep\n"
  timer 0, 1000, 0
  await r0, 0
  storeb 0x1000 + 17, 57
  print r1, "print 1, \"after\\n\"\n#"
  print 1, "awake\n"
  `

test "a mapped file is exported beside its image, but only once the job ends" with scenarios {
  with_tool(() => {
    write_file("slow.job", slow_job)
    command = "run slow.job --every 100 --freeze-after 500 --save ck --export ck"
    expect_run(command, 0, "asleep\n", "froze")
    expect names_in("ck") == ["checkpoint.img", "steps.txt"]

    expect run_command("restore ck --freeze-after 5000 --save ck --export ck") == CommandResult {
      exit_code: 4,
      stdout: "awake\n",
      stderr: "ptc: exported 1 file\nptc: the job has finished, so there's nothing to freeze\n",
    }

    expect run_command("run ck/next.job") == CommandResult { stdout: "before 9\nafter\n" }
    expect_run("restore ck --export ck", 0, "awake\n", "ptc: exported 1 file\n")
  })
}

test "a signal's freeze exports nothing" with scenarios {
  with_tool(() => {
    write_file("a.job", "open r1, \"a\", write\nspin: jump spin")
    process = start_command("run a.job --save ck --export out")
    wait(50ms)
    process.signal(:term)
    expect process.wait_for_exit(1s) == 6 and names_in("out").is_empty()
    expect not process.stderr().contains("exported")
  })
}

const bad_name = "its name is empty, \".\" or \"..\", or holds a \"/\""

test "however a job ends, it's exported and reported, with 3 if a file is left out" with scenarios {
  with_tool(() => {
    (ending, options, exit_code, report) = each(
      ("exit 0", "", 0, ""),
      ("exit 0", "--every 1000 --save ck", 0, ""),
      ("exit 0", "--freeze-after 50 --save ck", 4, "ptc: {Failure.nothing_to_freeze.message()}\n"),
      ("exit 9", "--save ck", 1, "ptc: the job exited with status 9\n"),
      (
        "pipe r0, r1\nread r0, r0, 0, 1",
        each("", "--save ck"),
        1,
        "ptc: the job is stuck: all of its processes are waiting\n",
      ),
    )
    source = "open r1, \"a\", write\nprint r1, \"text\"\n{ending}"
    expect export_source(source, options)
      == CommandResult { exit_code, stderr: "ptc: exported 1 file\n{report}" }
    expect read_file("out/a") == "text"

    expect export_source("open r1, \"\", write\n{source}", options) == CommandResult {
      exit_code: 3,
      stderr: "ptc: couldn't export \"\": {bad_name}\nptc: exported 1 file\n{report}",
    }
  })
}

test "if output is lost, a job's files are exported only if it's over" with scenarios {
  with_tool(() => {
    (ending, is_over) = each(("exit 0", true), ("spin: jump spin", false))
    write_file("a.job", "open r1, \"a\", write\nprint 1, \"lost\"\n{ending}")
    process = start_command("run a.job --export out{each("", " --save ck")}")
    process.close_output()
    expect process.wait_for_exit(1m) == 3 and process.stderr().contains("ptc: output was lost")
    expect names_in("out").has("a") == is_over
  })
}

// The folder, and what's already in it

test "a folder that can't take an export is refused before the job starts" with scenarios {
  with_tool(() => {
    expect freeze_source(pair_job, 0) == ""
    main_host().run_function(() => {
      io.make_folders("locked")
      file_details.chmod("locked", 0o555)
    })

    folder = each("short.job", "short.job/out", "locked", "locked/out")
    expect_run("{each("run a.job", "restore ck")} --export {folder}", 3, "", "ptc: \"")
  })
}

test "a mistyped name leaves no folder for --export" with scenarios {
  with_tool(() => {
    expect run_command("{each("run typo", "restore typo", "restore out")} --export out").exit_code
      == 2
    expect not main_host().edit_disk(disk => disk.is_folder("out"))
  })
}

test "a folder for --export that's removed while the job runs is made again" with scenarios {
  with_tool(() => {
    write_file("a.job", "open r1, \"a\", write\nspin: add r2, r2, 1\njlt r2, 3000000, spin")
    process = start_command("run a.job --save ck --export out")
    wait(50ms)
    expect process.exit_code() is none
    main_host().run_function(() => io.remove("out"))
    expect process.wait_for_exit(1m) == 0 and names_in("out") == ["a"]
  })
}

test "a job's checkpoint.img is exported like any other file where there's no image"
    with scenarios {
  with_tool(() => {
    options = each("", "--save out", "--save ck --every 100")
    write_file("a.job", writer_of("checkpoint.img"))
    for command in ["run a.job", from_start(writer_of("checkpoint.img"))] {
      expect run_command("{command} --export out {options}".trim()).exit_code == 0
      expect read_file("out/checkpoint.img") == "the job's"
    }
  })
}

test "a job's steps.txt replaces the image's, which show still prints" with scenarios {
  with_tool(() => {
    expect freeze_source(writer_of("steps.txt"), 100) == ""
    shown = run_command("show ck")
    expect_run("restore ck --export ck", 0, "", "exported 2 files")
    expect saved_steps() == "the job's" and run_command("show ck") == shown
  })
}

test "an export doesn't replace output that a checkpoint won't print again" with scenarios {
  with_tool(() => {
    expect freeze_source(writer_of("log"), 100) == ""
    redirect_output("printed")
    message = "ptc: couldn't export \"log\": it would replace the file that takes the output\n"
    command = each("restore ck", "run a.job --every 100 --save new")
    expect_run("{command} --export .", 3, "", message)
    expect read_file("log") == "printed"

    expect_run("run a.job --export .", 0, "", "exported 2 files")
    expect read_file("log") == "the job's"
  })
}

test "an export to another command's folder writes every file but a checkpoint.img" with scenarios {
  with_tool(() => {
    holder = start_spinning("--save out")
    expect export_source(writer_of("checkpoint.img")) == CommandResult {
      exit_code: 3,
      stderr: "ptc: couldn't export \"checkpoint.img\": \"out\" is in use by another command\n"
        + "ptc: exported 1 file\n",
    }

    holder.signal(:term)
    expect holder.wait_for_exit(1s) == 6 and read_file("out/a") == ""
  })
}

test "an export and a save at once act as if one ran after the other" with scenarios {
  with_tool(() => {
    write_file("a.job", writer_of("checkpoint.img"))
    (exporting, saving) = ("run a.job --export ck", "run short.job --freeze-after 2 --save ck")
    (first, second) = each((exporting, saving), (saving, exporting))
    check_concurrent(first, second, busy: ["is in use"])
  })
}

table Occupant   | is_replaced: Bool {
  read_only_file | true
  symbolic_link  | true
  broken_link    | true
  hard_link      | true
  folder         | false
}

fn Occupant.put_in_place(self) {
  io.make_folders("out")
  match self {
    :read_only_file => {
      io.save("out/b", "old")
      file_details.chmod("out/b", 0o444)
    }
    :symbolic_link => file_details.make_symlink("../outside/file", "out/b")
    :broken_link => file_details.make_symlink("../outside/missing", "out/b")
    :hard_link => file_details.make_hard_link("outside/file", "out/b")
    :folder => io.make_folders("out/b")
  }
}

test "whatever has a file's name, an export writes nothing outside its folder" with scenarios {
  with_tool(() => {
    write_file("outside/file", "untouched")
    occupant = each(Occupant.all)
    main_host().run_function(() => occupant.put_in_place())
    result = export_source(writer_of("b"))
    if occupant.is_replaced {
      expect result == CommandResult { stderr: "ptc: exported 2 files\n" }
      expect read_file("out/b") == "the job's"
    } else {
      expect result.exit_code == 3 and result.stderr.starts_with("ptc: couldn't export \"b\": ")
      expect result.stderr.ends_with("ptc: exported 1 file\n")
    }

    expect names_in("out") == ["a", "b"]
    expect names_in("outside") == ["file"] and read_file("outside/file") == "untouched"
  })
}

// Files that can't be exported

const bad_job = `
  open r1, "../escape.job", write
  print r1, "exit 0\n"
  open r2, "a_huge", write
  seek r2, 0x10000000000
  print r2, "x"
  open r3, "good.job", write
  print r3, "print 1, \"kept\\n\"\n"
  print 1, "failing\n"
  exit 9
  `

test "files that can't be exported are reported, and the rest are written" with scenarios {
  with_tool(() => {
    write_file("bad.job", bad_job)
    expect run_command("run bad.job --export new/out") == CommandResult {
      exit_code: 3,
      stdout: "failing\n",
      stderr: "ptc: couldn't export \"../escape.job\": {bad_name}\n"
        + "ptc: couldn't export \"a_huge\": it's over 4 GiB\n"
        + "ptc: exported 1 file\nptc: the job exited with status 9\n",
    }

    expect run_command("run new/out/good.job") == CommandResult { stdout: "kept\n" }
    expect names_in("new") == ["out"] and names_in("new/out") == ["good.job"]
  })
}

test "a file's name can't add a line to an export's messages" with scenarios {
  with_tool(() => {
    expect export_source(writer_of("é/\\nptc: x")).stderr
      == "ptc: couldn't export \"é/\\x0aptc: x\": {bad_name}\nptc: exported 1 file\n"
  })
}

// The file has two pages with a hole between them, and replaces an older one.
const holed_job = `
  open r1, "a", write
  print r1, "first"
  seek r1, 9000
  print r1, "last"
  `

test "whatever fails during an export, the old file or the new one is left" with scenarios {
  with_tool(() => {
    write_file("a.job", holed_job)
    write_file("out/a", "old")
    check_all_or_nothing("run a.job --export out")
  })
}

test "a file whose export fails leaves no part, and doesn't stop the next" with scenarios {
  with_tool(() => {
    write_file("out/a", "old")
    write_file("a.job", "{holed_job}\nopen r1, \"b\", write\nprint r1, \"small\"")
    main_host().edit_disk(disk => { disk.free_bytes = 2000 })
    expect run_command("run a.job --export out") == CommandResult {
      exit_code: 3,
      stderr: "ptc: couldn't export \"a\": \"out/a\": the disk is full\nptc: exported 1 file\n",
    }

    expect read_file("out/a") == "old" and read_file("out/b") == "small"
    expect names_in("out") == ["a", "b"]
  })
}
