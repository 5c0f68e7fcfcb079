import ./helpers { image_after }
import ./planner

fn example() -> Image {
  image_after(400, `
    close 0; close 2; open r0, "a\n", update; print 0, "abc"; map 0, 0x8000, 4096, 0
    pipe r0, r1; print r1, "x"; store 0, 1; store 4096, 2
    fork r0; jeq r0, 0, founder; wait r0, r1; fork r0; jeq r0, 0, done
    timer 3, 900, 7; await r0, 3
    founder: setsid r0; fork r0; jne r0, 0, done; dup2 0, 9
    close 0; close 1; close 3; read r0, 2, 0, 9; read r0, 2, 0, 9
    done:
    `)
}

test "an image's contents" {
  expect contents(example()) == `
    3 processes, 4 open files, 1 pipe, 4 pages

    process 2: parent 1, group 1, session 1
      descriptors 0=#0 1=#1 2=#2 3=#3
      timer 3: 525 ticks left, interval 7, 0 uncollected
    process 4: parent 1, group 3, session 3
      descriptors 2=#2 9=#0
    process 5: parent 2, group 1, session 1, exited with status 0

    open file #0: update "a\n" at 3 of 4096
    open file #1: update the console
    open file #2: read pipe 0, with 0 bytes unread
    open file #3: write pipe 0, with 0 bytes unread

    `
}

test "a restoration's steps" {
  expect listing(example(), planner.plan(example())) == `
       1  [1] open("a\n", write) = 0
       2  [1] grow(0, 4096)
       3  [1] clone_pages(0, 0x0..0x1000, stored page 0)
       4  [1] close(0)
       5  [1] open("a\n", update) = 0
       6  [1] seek(0, 3)
       7  [1] pipe() = 1, 2
       8  [1] dup2(2, 3)
       9  [1] close(2)
      10  [1] spawn(2, inherit [0, 1, 3])
      11  [1] close(3)
      12  [1] dup2(1, 2)
      13  [1] close(1)
      14  [1] spawn(3, inherit [0, 2])  # a helper, in place of the session's founder
      15  [1] close(2)
      16  [1] close(0)
      17  [2] spawn(5, inherit [])
      18  [2] open("/dev/console", update) = 2
      19  [2] dup2(2, 4)
      20  [2] dup2(1, 2)
      21  [2] dup2(4, 1)
      22  [2] close(4)
      23  [2] map_private(0x0..0x2000, stored pages 1 to 2)
      24  [2] open("a\n", update) = 4
      25  [2] map_shared(4, 0x8000..0x9000, offset 0)
      26  [2] close(4)
      27  [2] set_timer(3, remaining 525, interval 7, expirations 0)
      28  [2] set_context(instruction 15, [5, 0, 0, 0, 0, 0, 0, 0, 0, 0, 0, 0, 0, 0, 0, 0])
      29  [3] setsid()
      30  [3] spawn(4, inherit [0, 2])
      31  [3] close(2)
      32  [3] close(0)
      33  [4] dup2(0, 9)
      34  [4] close(0)
      35  [4] map_private(0x0..0x1000, stored page 3)
      36  [4] map_private(0x1000..0x2000, stored page 2)
      37  [4] open("a\n", update) = 0
      38  [4] map_shared(0, 0x8000..0x9000, offset 0)
      39  [4] close(0)
      40  [4] set_context(instruction 24, [1, 3, 0, 0, 0, 0, 0, 0, 0, 0, 0, 0, 0, 0, 0, 0])
      41  [3] exit(0)
      42  [5] exit(0)
      43  [1] set_next_pid(6)
      44  [1] set_turn(6, used 0)
      45  [1] resume()  # once the family is found to match the image

    `
}
