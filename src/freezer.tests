import ./helpers { advance, image_after, start }
import ./random_jobs { random_job }
import ./restorer
import ./snapshots { User, snapshot }
import ./timers { Setting }

fn Image.task(self, at: Int) -> SavedTask { @processes[at].task else panic("it's a zombie") }

test "an inherited open file is stored once, and a second open separately" {
  image = image_after(
    500,
    `open r0, "a", write; print 3, "abc"; fork r1; open r0, "a", write; spin: jump spin`,
  )
  expect image.task(0).descriptors.map(entry => entry.file) == [0, 0, 0, 1, 2]
  expect image.task(1).descriptors.map(entry => entry.file) == [0, 0, 0, 1, 3]
  expect image.open_files.map(file => Int(file.position)) == [0, 3, 0, 0]
  expect image.disk.map(file => Int(file.size)) == [3]
}

test "only a pipe's unread bytes and a timer's remaining ticks are kept" {
  image = image_after(
    30,
    `timer 9, 50, 7; pipe r0, r1; print r1, "abcde"; read r2, r0, 0, 2; timer 1, 5, 10; await r0, 9`,
  )
  expect image.pipes == [copy "cde".bytes]
  expect image.task(0).timers == [
    (1, Setting { remaining: 9, interval: 10, expirations: 3 }),
    (9, Setting { remaining: 20, interval: 7 }),
  ]
}

test "equal pages are stored once, whoever has them, and zeros not at all" {
  image = image_after(500, `
    store 0x5000, 1; store 0x6000, 2; store 0x7000, 2; store 0x8000, 2; store 0x9000, 0
    open r0, "a", write; write r0, r0, 0x6000, 8
    fork r0; jne r0, 0, spin; store 0x4000, 3; store 0x5000, 1
    spin: jump spin
    `)
  expect image.pages.size == 3
  expect image.disk[0].runs == [Run { first_page: 0, page_count: 1, first_stored: 0 }]
  shared = [
    Run { first_page: 5, page_count: 1, first_stored: 1 },
    Run { first_page: 6, page_count: 3, first_stored: 0, repeats: true },
  ]
  expect image.task(0).runs == shared
  expect image.task(1).runs[0] == Run { first_page: 4, page_count: 1, first_stored: 2 }
  expect image.task(1).runs[1..] == shared
}

test "a zombie is only an identity" {
  image = image_after(500, `fork r0; jne r0, 0, spin; exit 4; spin: jump spin`)
  expect image.processes[1].identity.exit_status == 4 and image.processes[1].task is none
}

test "a random job's pages, open files and pipes are each stored once" (seed: u32, ticks: u8) {
  var job = start(random_job(seed))
  _ = advance(edit job, 3 * Int(ticks))
  state = snapshot(job.machine)
  var contents = Set<List<u8>>(), open_files = Set<User>(), pipes = Set<User>()
  for (_, _, file_pages) in state.disk { contents.extend(file_pages.values()) }
  for _, task in state.tasks { contents.extend(task.pages.values()) }
  for _, descriptor in state.descriptors {
    open_files.add(descriptor.open_file)
    if descriptor.reached is :pipe(pipe, _) { pipes.add(pipe) }
  }

  image = freeze(job)
  expect image.pages.size == contents.size
  expect image.open_files.size == open_files.size and image.pipes.size == pipes.size
  expect restorer.restore(image).machine.memory.in_use() == contents.size
}
