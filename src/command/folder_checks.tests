import random
import server/scenarios { CommandResult, main_host, read_file, run_command, write_file }
import /src/helpers { image_after }
import /src/layouts

// A folder that already has an image

const laps_job = `
  print 1, "start\n"
  timer 0, 1000, 1000
  lap: await r0, 0
  add r1, r1, 1
  print 1, "lap {r1}\n"
  jlt r1, 4, lap
  `

fn has_image_message(folder: Str) -> Text {
  "ptc: \"{folder}\" already has a checkpoint.img: restore it, remove the image or save elsewhere\n"
}

test "run refuses a folder that has an image, and restore goes on from it" with scenarios {
  with_tool(() => {
    write_file("ck/about.txt", "The folder has no image yet.\n")
    write_file("ck/steps.txt", "Left from another job.\n")
    expect freeze_source(laps_job, 2500) == "start\nlap 1\nlap 2\n"
    expect run_command("run a.job --every 100 --freeze-after 500 --save ./ck/")
      == CommandResult { exit_code: 3, stderr: has_image_message("./ck/") }
    expect run_command("restore ck --save ck") == CommandResult { stdout: "lap 3\nlap 4\n" }
  })
}

test "run refuses a folder with a damaged or linked image, but reports a bad source first"
    with scenarios {
  with_tool(() => {
    (name, contents) = (each("checkpoint.img", "v1.img"), each("damaged\n", ""))
    write_file("ck/{name}", contents)
    write_file("ck/steps.txt", "old steps")
    if name != "checkpoint.img" { link("v1.img", "ck/checkpoint.img") }

    names = names_in(".") + names_in("ck")
    options = each("", " --freeze-after 100", " --every 100 --export out")
    expect run_command("run curves.job --save ck{options}")
      == CommandResult { exit_code: 3, stderr: has_image_message("ck") }
    expect run_command("run typo --save ck{options}").exit_code == 2
    expect read_file("ck/{name}") == contents and saved_steps() == "old steps"
    expect names_in(".") + names_in("ck") == names
  })
}

// A folder that would spoil a save

test "a folder for --save that can't be written is refused before the job starts" with scenarios {
  with_tool(() => {
    (command, name) = each(("run curves.job", "other"), (from_start(spin_job), "checkpoint.img"))
    write_file("ck/{name}", "old")
    main_host().run_function(() => file_details.chmod("ck", 0o555))
    expect run_command("{command} --freeze-after 400000 --save ck")
      == CommandResult { exit_code: 3, stderr: "ptc: \"ck/checkpoint.img\": access is denied\n" }
  })
}

table Obstacle     | allows_save: Bool {
  read_only_folder | false
  read_only_image  | false
  read_only_steps  | true
  folder_as_image  | false
  link_to_outside  | false
  link_to_inside   | true
  linked_folder    | true
}

fn Obstacle.put_in_place(self) {
  match self {
    :read_only_folder => file_details.chmod("ck", 0o555)
    :read_only_image => file_details.chmod("ck/checkpoint.img", 0o444)
    :read_only_steps => file_details.chmod("ck/steps.txt", 0o444)
    :folder_as_image => {
      io.remove("ck/checkpoint.img")
      io.make_folders("ck/checkpoint.img")
    }
    :link_to_outside => {
      io.rename("ck/checkpoint.img", "moved")
      file_details.make_symlink("../moved", "ck/checkpoint.img")
    }
    :link_to_inside => put_image_behind_link()
    :linked_folder => {
      io.rename("ck", "moved")
      file_details.make_symlink("moved", "ck")
    }
  }
}

test "whatever is in the folder, a job either gets saved or doesn't start" with scenarios {
  with_tool(() => {
    freeze_short_job()
    obstacle = each(Obstacle.all)
    main_host().run_function(() => obstacle.put_in_place())
    result = run_command("{from_start(spin_job)} --freeze-after 50 --save ck")
    expect (result.exit_code, result.stdout)
      == if obstacle.allows_save { (0, "start\n") } else { (3, "") }
  })
}

fn expect_refusal(culprit: Str) {
  command = each("run spin.job", from_start(spin_job))
  expect_run("{command} --every 50 --freeze-after 120 --save ck", 3, "", "ptc: \"ck/{culprit}\"")
}

test "a link that leads nowhere to save is refused before the job starts" with scenarios {
  with_tool(() => {
    write_file("ck/folder/kept", "x")
    write_file("ck/locked/kept", "x")
    main_host().run_function(() => file_details.chmod("ck/locked", 0o555))
    link(each("old/v1.img", "folder", "folder/kept/v1.img", "locked/v1.img"), "ck/checkpoint.img")
    expect_refusal("checkpoint.img")
  })
}

test "a folder whose steps can't be removed is refused before the job starts" with scenarios {
  with_tool(() => {
    write_file("ck/steps.txt/kept", "x")
    expect_refusal("steps.txt")
    expect read_file("ck/steps.txt/kept") == "x"
  })
}

test "a folder is refused if saving its steps would remove or cut off its image" with scenarios {
  with_tool(() => {
    write_file("ck/folder/kept", "x")
    link("ck", "alias")
    link("ck/steps.txt", "outside")
    main_host().edit_disk(disk => { disk.ignores_case = true })
    (image_target, steps_target): (Path, Path?) = each(
      ("steps.txt", none),
      ("STEPS.TXT", none),
      ("/here/ck/steps.txt", none),
      ("../alias/steps.txt", none),
      ("../outside", none),
      ("steps.txt", "v1.img"),
      ("../outside", "v1.img"),
      ("steps.txt/v1.img", "folder"),
      (".steps.txt.931e15fc7c9b85c2.saving~", none),
    )
    link(image_target, "ck/checkpoint.img")
    if steps_target is some(target) { link(target, "ck/steps.txt") }
    expect_refusal("checkpoint.img")
  })
}

test "a folder for --export that gets in the way of a save is refused" with scenarios {
  with_tool(() => {
    (folder, culprit) = each(("checkpoint.img", "checkpoint.img"), ("steps.txt/out", "steps.txt"))
    expect_run("run curves.job --save ck --export ck/{folder}", 3, "", "ptc: \"ck/{culprit}\"")
  })
}

fn has_saved(image_file: [u8], listing: Str) -> Bool {
  main_host().run_function(() => {
    (io.read("ck/checkpoint.img") == image_file
        and io.read_text("ck/steps.txt") == listing) catch _ {
      false
    }
  })
}

test "a random folder is refused beforehand just if a save to it would go wrong" (seed: u32)
    with scenarios {
  set_time_limit(120s)
  var rng = random.new(seed)
  (earlier, image) = (image_file_after(0, spin_job), image_after(120, spin_job))
  (file, listing) = (images.encode(image), steps_of(image))
  with_tool(() => {
    command = "{from_start(spin_job)} --every 50 --freeze-after 120 --save ck"
    for _ in 0..20 {
      uses_alias = main_host().run_function(() => layouts.fill_folder(edit rng, earlier))
      result = run_command(command)
      if result.stdout != "" {
        expect result.exit_code == 0 and not result.stderr.contains("failed")
        expect has_saved(file, listing)
        continue
      }

      expect result.exit_code == 3
      expect ["checkpoint.img", "steps.txt"].any(name => result.stderr.contains("\"ck/{name}\""))

      // What lies outside the folder can't be looked at, so it may be refused just to be safe.
      if uses_alias { continue }
      is_saved = main_host().run_function(() => {
        {
          save("ck", file, listing)

          // Unlike a test, the command can't save elsewhere.
          io.is_within("ck/checkpoint.img", "ck")
        } catch _ {
          false
        }
      })

      expect not (is_saved and has_saved(file, listing))
    }
  })
}
