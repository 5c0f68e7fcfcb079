import random
import server/scenarios {
  CommandResult, main_host, read_file, read_file_bytes, run_command, write_file,
}
import /src/layouts

fn kept_image(name: Str) -> Text {
  "ptc: couldn't export \"{name}\": it would replace the folder's image\nptc: exported 1 file\n"
}

test "an export never replaces an image, whichever command saved it" with scenarios {
  with_tool(() => {
    source = writer_of("checkpoint.img")
    write_file("a.job", source)
    command =
      each("run a.job --every 100 --save ck", "restore ck --save ck", "restore ck", "run a.job")
    if not command.contains("--every") { expect freeze_source(source, 100) == "" }
    expect_run("{command} --export {each("ck", "./ck/")}", 3, "", kept_image("checkpoint.img"))
    expect saved_image() == image_file_after(100, source)
    expect read_file("ck/a") == ""
  })
}

test "an export doesn't replace an image that has another name" with scenarios {
  with_tool(() => {
    name = each("moved", "CHECKPOINT.IMG")
    main_host().edit_disk(disk => { disk.ignores_case = true })
    expect freeze_source(writer_of(name), 100) == ""
    if name == "moved" { main_host().run_function(() => put_image_behind_link()) }

    expect_run("restore ck --export ck", 3, "", kept_image(name))
    expect run_command("restore ck") == CommandResult {}
  })
}

test "an export replaces a link to the image, and the image stays" with scenarios {
  with_tool(() => {
    expect freeze_source(writer_of("res"), 100) == ""
    if each(true, false) {
      link("checkpoint.img", "ck/res")
    } else {
      main_host().run_function(() => file_details.make_hard_link("ck/checkpoint.img", "ck/res"))
    }

    expect run_command("restore ck --export ck")
      == CommandResult { stderr: "ptc: exported 2 files\n" }
    expect read_file("ck/res") == "the job's"
    expect saved_image() == image_file_after(100, writer_of("res"))
  })
}

test "an export keeps a link that the image goes by, even by way of a link outside" with scenarios {
  with_tool(() => {
    write_file("ck/old/v1", image_file_after(0, spin_job))
    write_file("a.job", writer_of("res"))
    link("ck", "alias")
    (image_target, target, is_needed): (Str, Path, Bool) = each(
      ("res", "old/v1", true),
      ("res", "../alias/old/v1", true),
      ("res/v1", "old", true),
      ("old/v1", "checkpoint.img", false),
      ("old/v1", "other", false),
    )
    link(system.any_path("{each("", "../alias/")}{image_target}"), "ck/checkpoint.img")
    link(target, "ck/res")
    expect run_command("run a.job --export ck").stderr
      == if is_needed { kept_image("res") } else { "ptc: exported 2 files\n" }
    expect run_command("show ck").exit_code == 0
  })
}

test "an export replaces a file that only shares its name with the image's file" with scenarios {
  with_tool(() => {
    for folder in ["ck", "ck/old"] { write_file("{folder}/v1", image_file_after(0, spin_job)) }

    link("ck", "alias")
    link("../alias/old/v1", "ck/checkpoint.img")
    write_file("a.job", writer_of("v1"))
    expect_run("run a.job --export ck", 0, "", "exported 2 files")
  })
}

// Whether ck's image can be shown while one of its entries is moved aside.
fn shows_without(name: Str) -> Bool {
  is_present = names_in("ck").has(name)
  if is_present {
    main_host().run_function(() => io.rename("ck/{name}", "ck/aside"))
  }

  is_shown = run_command("show ck").exit_code == 0
  if is_present {
    main_host().run_function(() => io.rename("ck/aside", "ck/{name}"))
  }

  is_shown
}

test "an export to a random folder refuses just the names that the image needs" (seed: u32)
    with scenarios {
  set_time_limit(120s)
  var rng = random.new(seed)
  image_file = image_file_after(0, spin_job)
  with_tool(() => {
    for _ in 0..20 {
      uses_alias = main_host().run_function(() => layouts.fill_folder(edit rng, image_file))
      name = layouts.entry_names[rng.below(layouts.entry_names.size)]
      kind = main_host().run_function(() => io.Folder.open_to_read("ck").stat(name)?.kind)
      shown = run_command("show ck")
      is_needed = shown.exit_code == 0 and not shows_without(name)

      write_file("a.job", writer_of(name))
      result = run_command("run a.job --export ck")
      refusal = CommandResult { exit_code: 3, stderr: kept_image(name) }
      if shown.exit_code == 0 { expect run_command("show ck") == shown }
      expect read_file_bytes("outside") == image_file and read_file_bytes("ck/spare") == image_file

      // What lies outside the folder can't be looked at, so a link may be kept just to be safe.
      if shown.exit_code == 0 and uses_alias and kind == :link and result == refusal { continue }
      if kind == :folder {
        expect result.exit_code == 3
      } else if is_needed {
        expect result == refusal
      } else {
        expect result == CommandResult { stderr: "ptc: exported 2 files\n" }
        expect read_file("ck/{name}") == "the job's"
      }
    }
  })
}
