import ./helpers { advance, image_after, sample_image, start }

test "a job with one of everything is restored, and its processes are ready to run" {
  image = sample_image()
  var job = restore(image)
  expect freezer.freeze(job) == image
  expect job.machine.scheduler.next_turn(0) == image.turn
}

test "shared positions stay shared, and separate ones stay separate" {
  var job = restore(image_after(300, `
    open r0, "a", update; print 3, "0123456789"; seek 3, 2
    open r0, "a", update; seek 4, 2; dup2 3, 5
    fork r0; jeq r0, 0, child
    wait r0, r0; tell r3, 3; tell r4, 4; tell r5, 5; print 1, "{r3} {r4} {r5}"; exit 0
    child: close 4; open r0, "a", update; seek 4, 2
    timer 0, 500, 0; await r0, 0; read r0, 3, 0, 5; read r0, 4, 0, 1
    `))
  expect advance(edit job) == ("7 2 7", :ended(0))
}

test "a full pipe keeps its bytes, and its writer goes on waiting" {
  var job = restore(image_after(300, `
    pipe r1, r2; store 65528, 77; write r0, r2, 0, 65536
    fork r0; jeq r0, 0, child
    print r2, "late"; print 1, " wrote"; exit 0
    child: close r2; timer 0, 500, 0; await r0, 0
    read r3, r1, 8, 65536; load r4, 65536; print 1, "{r3} {r4}"
    read r3, r1, 0, 9; write r0, 1, 0, r3
    `))
  expect advance(edit job) == ("65536 77 wrotelate", :ended(0))
}

test "a timer expires on the very tick that it would have" {
  var job =
    restore(image_after(400, `timer 0, 1000, 300; again: await r0, 0; print 1, "."; jump again`))
  expect advance(edit job, 601) == ("", :time_up)
  expect advance(edit job, 1) == (".", :time_up)
  expect advance(edit job, 299) == ("", :time_up)
  expect advance(edit job, 1) == (".", :time_up)
}

test "pages that a fork shared take no more memory after a restoration, and are still private" {
  var job = start(`
    store 0, 1; store 4096, 2; fork r0; fork r1
    timer 0, 500, 0; await r0, 0; load r0, 0; store 0, 9; print 1, "{r0}"
    `)
  _ = advance(edit job, 100)
  var restored = restore(freezer.freeze(job))
  expect job.machine.memory.in_use() == 2 and restored.machine.memory.in_use() == 2
  expect advance(edit restored) == ("1111", :ended(0)) and restored.machine.memory.in_use() == 0
}

test "an image that no job could have left is refused" {
  var image = sample_image()
  image.processes[1].identity.session = 3
  expect restore(image) fails :refused(_, :id_in_use)  // Its group is still init's.

  image = sample_image()
  image.pages.push(image.pages[0])
  expect restore(image) fails :differs

  image = sample_image()
  image.processes[1].identity.session = 2
  expect restore(image) fails :impossible_family(3)

  image = sample_image()
  image.pages[1].push(0)
  expect restore(image) fails :bad_page(1)

  image = sample_image()
  image.pipes[0].grow_by(70_000, 0)
  expect restore(image) fails :refused(_, :out_of_range)
}
