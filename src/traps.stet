// Carries out the instructions that are system calls.
import ./family { Pid }
import ./files { Mode }
import ./kernel { Context, Kernel }
import ./pages { page_size }
import ./pipes
import ./programs { Instruction, Operand, Piece, Program }
import ./refusals { Refusal }
import ./spaces
import ./timers { Setting }

// One read or write moves at most this many bytes, so a write to a pipe is never split.
const max_transfer = pipes.capacity

// A call that has to wait has done nothing, and is tried again when its process is woken.
pub type Progress = done | must_wait | exited

// The call works on a copy of the registers, which is dropped if it has to wait.
type Caller { pid: Pid, context: Context }

// Makes the call at which the process has stopped. If the kernel refuses, a call that has a result
// gives -1, and any other fails.
pub fn trap(program: Program, edit machine: Kernel, pid: Pid) -> Progress fails Refusal {
  var caller = Caller { pid, context: machine.tasks[pid].context }
  instruction = program.code[caller.context.next_instruction]
  caller.context.next_instruction += 1
  progress = dispatch(program, instruction, edit machine, edit caller) catch refusal {
    if not instruction.operation.shape.starts_with("r") { fail refusal }
    caller.set(instruction.operands[0], -1)
    Progress.done
  }

  if progress == :done { machine.tasks[pid].context = caller.context }
  progress
}

fn dispatch(
  program: Program,
  instruction: Instruction,
  edit machine: Kernel,
  edit caller: Caller,
) -> Progress fails Refusal {
  pid = caller.pid
  [first, second, third, fourth] = instruction.operands
  (a, b, c, d) = (caller.get(first), caller.get(second), caller.get(third), caller.get(fourth))
  match instruction.operation {
    :fork => {
      child = machine.fork(pid)
      caller.set(first, 0)
      machine.tasks[child].context = caller.context
      caller.set(first, child)
    }
    :exit => {
      machine.exit(pid, u8.wrap(a))
      return :exited
    }
    :wait => {
      (child, status) = machine.wait(pid) else return :must_wait
      caller.set(second, status)
      caller.set(first, child)
    }
    :getpid => caller.set(first, pid)
    :getppid => caller.set(first, machine.family.identity(pid).parent)
    :getpgid => caller.set(first, machine.family.identity(pid).group)
    :getsid => caller.set(first, machine.family.identity(pid).session)
    :setsid => {
      machine.family.setsid(pid)
      caller.set(first, pid)
    }
    :setpgid => {
      machine.family.setpgid(pid, if b == 0 { pid } else { b })
      caller.set(first, 0)
    }
    :open => {
      path = caller.render(program.texts[second.offset])
      caller.set(first, machine.open(pid, path, Mode.all[third.offset]))
    }
    :pipe => {
      (read_end, write_end) = machine.pipe(pid)
      caller.set(first, read_end)
      caller.set(second, write_end)
    }
    :dup2 => machine.dup2(pid, a, b)
    :close => machine.close(pid, a)
    :read => {
      bytes = machine.read(pid, b, transfer_size(c, d)) else return :must_wait
      machine.tasks[pid].space.write(edit machine.memory, edit machine.files.disk, c, bytes)
      caller.set(first, bytes.size)
    }
    :write => {
      size = transfer_size(c, d)
      bytes = machine.tasks[pid].space.read(machine.memory, machine.files.disk, c, size)
      if not machine.write(pid, b, bytes) { return :must_wait }
      caller.set(first, size)
    }
    :print => {
      text = caller.render(program.texts[second.offset])
      if not machine.write(pid, a, text) { return :must_wait }
    }
    :seek => machine.seek(pid, a, b)
    :tell => caller.set(first, machine.tell(pid, b))
    :map => machine.map(pid, a, whole_pages(b), whole_pages(c), whole_pages(d))
    :timer => {
      if b < 0 or c < 0 { fail Refusal.out_of_range }
      machine.set_timer(pid, a, Setting { remaining: b, interval: c })
    }
    :await => caller.set(first, machine.await_timer(pid, b) else return :must_wait)
    :remaining => caller.set(first, machine.timer(pid, b).remaining)
    else => panic("the processor runs every other instruction itself")
  }

  :done
}

// The range is checked before a read, so that a refused one doesn't use up any bytes.
fn transfer_size(address: Int, size: Int) -> Size {
  spaces.check_range(address, size)
  min(size, max_transfer)
}

fn whole_pages(bytes: Int) -> Size {
  if bytes < 0 or bytes % page_size != 0 { fail Refusal.out_of_range }
  bytes / page_size
}

fn Caller.get(self, operand: Operand) -> Int {
  if operand.register == programs.zero_register { return operand.offset }
  @context.registers[operand.register] +% operand.offset
}

fn Caller.set(edit self, operand: Operand, value: Int) {
  @context.registers[operand.register] = value
}

fn Caller.render(self, pieces: [Piece]) -> Text {
  var text = ""
  for piece in pieces {
    match piece {
      :literal(literal) => text.add(literal)
      :number(operand) => text.add_int(@get(operand))
    }
  }

  text
}
