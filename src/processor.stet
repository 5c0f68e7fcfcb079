// Runs a task's instructions until one of them needs the kernel. Each takes one tick.
import ./files { DiskFile }
import ./kernel { Task, register_count }
import ./pages { Frames, page_size }
import ./programs { Instruction }
import ./spaces { space_size }

pub table Fault | message: Str {
  zero_divisor  | "division by zero"
  bad_address   | "the address is out of range, or a word's isn't a multiple of 8"
  bad_jump      | "the jump leaves the program"
}

// Unless it ran out of time, the task is left at the instruction that stopped it.
pub type Stop = out_of_time | end_of_code | system_call | fault(Fault)

// Returns the number of instructions that were completed, which is at most `budget`.
pub fn compute(
  code: [Instruction],
  edit task: Task,
  edit memory: Frames,
  edit disk: [DiskFile],
  budget: Size,
) -> (Size, Stop) {
  var registers = [0; register_count + 1], next = task.context.next_instruction
  registers[..register_count].copy_from(task.context.registers)

  var ticks: Size = 0, stop = Stop.out_of_time
  while ticks < budget {
    if next == code.size {
      stop = :end_of_code
      break
    }

    next = execute(
      code,
      next,
      edit registers,
      edit task.space,
      edit memory,
      edit disk,
    ) catch reason {
      stop = reason
      break
    }

    ticks += 1
  }

  task.context.registers.copy_from(registers[..register_count])
  task.context.next_instruction = next
  (ticks, stop)
}

// Returns the position of the next instruction. Arithmetic wraps, as it does in hardware.
inline fn execute(
  code: [Instruction],
  at: Int,
  edit registers: [Int; register_count + 1],
  edit space: spaces.Space,
  edit memory: Frames,
  edit disk: [DiskFile],
) -> Int fails Stop {
  operands = code[at].operands
  result = operands[0].register
  a = registers[operands[0].register] +% operands[0].offset
  b = registers[operands[1].register] +% operands[1].offset
  c = registers[operands[2].register] +% operands[2].offset
  match code[at].operation {
    :set => registers[result] = b
    :add => registers[result] = b +% c
    :sub => registers[result] = b -% c
    :mul => registers[result] = b *% c
    :div => registers[result] = if c == -1 { 0 -% b } else { b.floor_div(divisor(c)) }
    :mod => registers[result] = if c == -1 { 0 } else { b.floor_mod(divisor(c)) }
    :band => registers[result] = b & c
    :bor => registers[result] = b | c
    :bxor => registers[result] = b ^ c
    :shl => registers[result] = b <<% (c & 63)
    :shr => registers[result] = b >> (c & 63)
    :load => {
      frame = space.frame(disk, page_of(b, 8))
      registers[result] = Int.wrap(memory.page(frame).load_le64(b % page_size))
    }
    :loadb => registers[result] = memory.page(space.frame(disk, page_of(b, 1)))[b % page_size]
    :store => {
      frame = space.writable_frame(edit memory, edit disk, page_of(a, 8))
      memory.page(frame).store_le64(a % page_size, u64.wrap(b))
    }
    :storeb => {
      frame = space.writable_frame(edit memory, edit disk, page_of(a, 1))
      memory.page(frame)[a % page_size] = u8.wrap(b)
    }
    :jump => return destination(code, a)
    :jeq => if a == b { return destination(code, c) }
    :jne => if a != b { return destination(code, c) }
    :jlt => if a < b { return destination(code, c) }
    :jge => if a >= b { return destination(code, c) }
    :call => {
      routine = destination(code, b)
      registers[result] = at + 1
      return routine
    }
    else => fail Stop.system_call
  }

  at + 1
}

inline fn divisor(value: Int) -> Int fails Stop {
  if value == 0 { fail Stop.fault(:zero_divisor) }
  value
}

inline fn page_of(address: Int, alignment: Int) -> Int fails Stop {
  if not 0 <= address < space_size or address % alignment != 0 { fail Stop.fault(:bad_address) }
  address / page_size
}

inline fn destination(code: [Instruction], target: Int) -> Int fails Stop {
  if not 0 <= target <= code.size { fail Stop.fault(:bad_jump) }
  target
}
