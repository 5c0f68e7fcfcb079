// Writes random jobs. Each is a series of fragments, and each fragment does something that an image
// has to keep, or shows what a process can see of it.
//
// A fragment leaves its result in r0, and r4 is a running hash of the results. `NEXT` stands for
// the label of the next fragment, and `SELF` for one of its own.
import random
import ./files { max_file_size }
import ./freezer
import ./helpers { advance, start }
import ./pages { page_size }
import ./programs { Operation }
import ./spaces { space_pages }

// Jobs keep to this many pages, so that they often come back to one.
const busy_pages = 8

// Most jobs begin with a file and a pipe, so that more of their calls succeed.
const opening = "open r0, \"f0\", update; pipe r0, r1\n"

type Author { rng: random.Rng, mapped_pages: Set<Int> = Set() }

// After each fragment, the job prints a hash of every result so far.
pub fn random_job(seed: u32) -> Text {
  var author = Author { rng: random.new(seed) }
  var source: Text = if author.rng.below(4) > 0 { opening } else { "" }
  for at in 0..10 + author.rng.below(40) {
    source.add(author.fragment().replace("NEXT", "next{at}").replace("SELF", "self{at}"))
    source.add("; next{at}: mul r4, r4, 31; add r4, r4, r0; getpid r0; print 1, \"\{r0}:\{r4} \"\n")
  }

  source
}

fn Author.pick(edit self, choices: [Int]) -> Int { choices[@rng.below(choices.size)] }

fn Author.fragment(edit self) -> Text {
  match @rng.below(10) {
    0 | 1 => @family_fragment()
    2 | 3 | 4 | 5 => @file_fragment()
    6 | 7 | 8 => @memory_fragment()
    else => @time_fragment()
  }
}

fn Author.family_fragment(edit self) -> Text {
  status = @rng.below(4)
  match @rng.below(9) {
    0 | 1 | 2 => "fork r0"
    3 => "fork r0; jeq r0, 0, NEXT; exit {status}"
    4 => "fork r0; jne r0, 0, NEXT; setpgid r0, 0; fork r0; jeq r0, 0, NEXT; exit {status}"
    5 => "setsid r0"
    6 => "setpgid r0, {@rng.below(7)}"
    7 => "wait r0, r5; add r4, r4, r5"
    else => "getppid r5; getpgid r6; getsid r7; print 1, \"<\{r5} \{r6} \{r7}>\""
  }
}

fn Author.file_fragment(edit self) -> Text {
  descriptor = 3 + @rng.below(5)
  address = @address()
  match @rng.below(16) {
    0 | 1 => "open r0, \"f{@rng.below(2)}\", {["read", "write", "append", "update"][@rng.below(4)]}"
    2 | 3 => "pipe r1, r0"
    4 => "pipe r1, r0; dup2 r1, {descriptor}"
    5 => "open r1, \"f0\", update; dup2 r1, {descriptor}"
    6 => "dup2 1, {descriptor}; close {descriptor}"
    7 | 8 | 9 => "write r0, {descriptor}, {address}, {@pick([1, 9, 5000, 40_000])}"
    10 | 11 => "read r0, {descriptor}, {address}, {@pick([1, 3, 9, 30_000])}"
    12 => "tell r0, {descriptor}"
    13 | 14 => @seek_fragment(descriptor)
    else => "{@seek_fragment(descriptor)}; write r0, {descriptor}, {address}, 9"
  }
}

// A refused seek would kill the process, so this first asks whether the file has a position.
fn Author.seek_fragment(edit self, descriptor: Int) -> Text {
  position = @pick([0, page_size - 1, 3 * page_size, 1 << 40, max_file_size - 1]) + @rng.below(2)
  "tell r0, {descriptor}; jlt r0, 0, NEXT; seek {descriptor}, {position}"
}

fn Author.memory_fragment(edit self) -> Text {
  word = @address()
  byte = word + @pick([0, 3, 7])
  match @rng.below(11) {
    0 | 1 => @map_fragment()
    2 | 3 => "store {word}, r4"
    4 => {
      // These make pages that are equal, or all zeros, or have only a top bit.
      "store {word}, {["0", "1", "-1", "0x8000000000000000"][@rng.below(4)]}"
    }
    5 | 6 => "storeb {byte}, r4 + {@rng.below(256)}"
    7 | 8 => "load r0, {word}"
    else => "loadb r0, {byte}"
  }
}

// An overlap kills the process, so few are let through.
fn Author.map_fragment(edit self) -> Text {
  first_page = @rng.below(busy_pages)
  page_count = 1 + @rng.below(4)
  pages = List.filled_by(page_count, offset => first_page + offset)
  if pages.any(page => @mapped_pages.has(page)) and @rng.below(8) > 0 { return "getpid r0" }

  @mapped_pages.extend(pages)
  place = "{first_page * page_size}, {page_count * page_size}, {@rng.below(4) * page_size}"
  "open r1, \"f{@rng.below(2)}\", update; map r1, {place}"
}

fn Author.time_fragment(edit self) -> Text {
  id = @rng.below(4)
  match @rng.below(5) {
    0 | 1 => "timer {id}, {1 + @rng.below(400)}, {@rng.below(2) * @rng.below(90)}"
    2 => "await r0, {id}"
    3 => "remaining r0, {id}"
    else => "set r0, {@rng.below(150)}; SELF: sub r0, r0, 1; jlt 0, r0, SELF"
  }
}

// The first or last word of a page, which now and then is the very last page.
fn Author.address(edit self) -> Int {
  page = if @rng.below(12) == 0 { space_pages - 1 } else { @rng.below(busy_pages) }
  page * page_size + @pick([0, page_size - 8])
}

test "the jobs use every instruction but those that only compute or jump" {
  var used = Set<Operation>()
  for seed in 0..40 {
    for instruction in start(random_job(u32(seed))).program.code { used.add(instruction.operation) }
  }

  expect Operation.all.filter(operation => not used.has(operation))
    == [:div, :mod, :band, :bor, :bxor, :shl, :shr, :jump, :jge, :call]
}

test "the jobs live long enough to reach the states that are hard to save" {
  images = List.filled_by(40, seed => {
    var job = start(random_job(u32(seed)))
    _ = advance(edit job, 250)
    freezer.freeze(job)
  })

  tasks = images.flat_map(image => image.processes.filter_map(process => process.task))
  expect tasks.any(task => task.mappings.any(it => it.page_count > 1 and it.file_page > 0))
  expect tasks.any(task => task.mappings.size > 1)
  expect tasks.any(task => task.runs.any(run => run.first_page + run.page_count == space_pages))
  expect tasks.any(task => task.timers.size > 1)
  expect images.any(image => image.pipes.any(unread => not unread.is_empty()))
  expect images.any(image => image.processes.any(process => process.task is none))
  expect images.any(image => image.disk.any(file => file.size > 1 << 40))
  expect images.any(image => image.open_files.any(file => {
    file.target is :disk(number) and file.position > image.disk[number].size
  }))
}
