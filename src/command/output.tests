import server/scenarios { main_host, read_file, run_command, start_command, wait, write_file }

test "if output is lost, the command stops and saves no checkpoint" with scenarios {
  with_tool(() => {
    write_file("pair.job", pair_job)
    process = start_command("run pair.job --every 100 --save ck")
    process.close_output()
    expect process.wait_for_exit(1m) == 3 and process.stderr().starts_with("ptc: output was lost")
    expect saved_image() is none
  })
}

test "output that goes to a file is on the disk before an image is" with scenarios {
  with_tool(() => {
    redirect_output("printed")
    options = each("--every 50", "--freeze-after 50")
    expect run_command("run short.job {options} --save ck").exit_code == 0
    main_host().edit_disk(disk => disk.restart(each(0..8)))
    expect read_file("log") == "printed"
  })
}

test "if the output's file can't be synced, the command stops and saves nothing" with scenarios {
  with_tool(() => {
    freeze_short_job()
    saved = saved_image()
    redirect_output("printed")
    process = start_command("{from_start(spin_job)} --every 1s --save ck")
    wait(50ms)
    main_host().edit_disk(disk => { disk.failing_syncs = 1 })
    expect process.wait_for_exit(2s) == 3 and process.stderr().starts_with("ptc: output was lost")
    expect saved_image() == saved
  })
}
