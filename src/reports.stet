// Describes an image and its restoration, for people to read.
import codec
import ./family { Pid }
import ./images { Image, Run, SavedProcess }
import ./pages { page_size }
import ./steps { Call, Role, Step }

pub fn summary(image: Image) -> Text {
  [
    image.processes.size.with_noun("process", "processes"),
    image.open_files.size.with_noun("open file", "open files"),
    image.pipes.size.with_noun("pipe", "pipes"),
    image.pages.size.with_noun("page", "pages"),
  ].join(", ")
}

pub fn contents(image: Image) -> Text {
  var text = "{summary(image)}\n\n"
  for process in image.processes { add_process(edit text, process) }
  text.add("\n")
  for number, file in image.open_files {
    text.add("open file #{number}: {file.mode.name} ")
    text.add(match file.target {
      :console => "the console\n"
      :disk(at) => "{quoted(image.disk[at].path)} at {file.position} of {image.disk[at].size}\n"
      :pipe(at) => "pipe {at}, with {image.pipes[at].size.with_noun("byte", "bytes")} unread\n"
    })
  }

  text
}

fn add_process(edit text: Text, process: SavedProcess) {
  own = process.identity
  text.add("process {own.pid}: parent {own.parent}, group {own.group}, session {own.session}")
  if own.exit_status is some(status) { text.add(", exited with status {status}") }
  text.add("\n")

  task = process.task else return
  if not task.descriptors.is_empty() {
    pairs = task.descriptors.map(entry => "{entry.descriptor}=#{entry.file}")
    text.add("  descriptors {pairs.join(" ")}\n")
  }

  for (id, timer) in task.timers {
    text.add("  timer {id}: {timer.remaining} ticks left, interval {timer.interval}, ")
    text.add("{timer.expirations} uncollected\n")
  }
}

// Has a line for each step, with its number and the process that makes the call.
pub fn listing(image: Image, plan: [Step]) -> Text {
  var text = ""
  for at, step in plan {
    add_margin(edit text, at + 1, step.pid)
    add_call(edit text, image, step.call)
    text.add("\n")
  }

  add_margin(edit text, plan.size + 1, family.init_pid)
  text.add("resume()  # once the family is found to match the image\n")
  text
}

fn add_margin(edit text: Text, number: Int, pid: Pid) {
  text.add("{"{number}".pad_start(4)}  [{pid}] ")
}

fn add_call(edit text: Text, image: Image, call: Call) {
  match call {
    :spawn(child, inherited, role) => text.add("spawn({child}, inherit {inherited}){note(role)}")
    :setsid => text.add("setsid()")
    :setpgid(group) => text.add("setpgid({group})")
    :exit(status) => text.add("exit({status})")
    :wait(child) => text.add("wait({child})")
    :set_next_pid(pid) => text.add("set_next_pid({pid})")
    :open(file, mode, opened) =>
      text.add("open({quoted(steps.path_of(image, file))}, {mode.name}) = {opened}")
    :pipe(read_end, write_end) => text.add("pipe() = {read_end}, {write_end}")
    :refill(write_end, pipe) => {
      text.add(
        "write({write_end}, {image.pipes[pipe].size.with_noun("unread byte", "unread bytes")})"
      )
    }
    :seek(descriptor, position) => text.add("seek({descriptor}, {position})")
    :dup2(source, target) => text.add("dup2({source}, {target})")
    :dup_from(owner, source, opened) => text.add("dup_from(process {owner}, {source}) = {opened}")
    :close(descriptor) => text.add("close({descriptor})")
    :grow(descriptor, size) => text.add("grow({descriptor}, {size})")
    :clone_pages(descriptor, run) => text.add("clone_pages({descriptor}, {describe(run)})")
    :map_private(run) => text.add("map_private({describe(run)})")
    :map_shared(descriptor, mapping) => {
      text.add("map_shared({descriptor}, {span(mapping.first_page, mapping.page_count)}, ")
      text.add("offset {mapping.file_page * page_size})")
    }
    :set_timer(id, timer) => {
      text.add("set_timer({id}, remaining {timer.remaining}, interval {timer.interval}, ")
      text.add("expirations {timer.expirations})")
    }
    :set_context(context) =>
      text.add("set_context(instruction {context.next_instruction}, {context.registers})")
    :set_turn(turn) => text.add("set_turn({turn.pid}, used {turn.used})")
  }
}

table note(role: Role) -> Str {
  :member          => ""
  :session_founder => "  # a helper, in place of the session's founder"
  :group_founder   => "  # a helper, in place of the group's founder"
  :orphan_parent   => "  # a helper, to be the parent of the session's orphans"
  :group_holder    => "  # a helper, to hold the group while its founder leaves"
}

fn describe(run: Run) -> Text {
  last = run.stored(run.page_count - 1)
  source = if last == run.first_stored {
    "page {last}"
  } else {
    "pages {run.first_stored} to {last}"
  }

  "{span(run.first_page, run.page_count)}, stored {source}"
}

fn span(first_page: Size, page_count: Size) -> Text {
  "0x{(first_page * page_size).hex(1)}..0x{((first_page + page_count) * page_size).hex(1)}"
}

// A job chooses its own file names, so they may hold anything.
fn quoted(path: Str) -> Text { "\"{codec.escape_bytes(path)}\"" }
