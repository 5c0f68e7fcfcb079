// A job's code. All of a job's processes run the same program. README.md describes each operation.
import ./files { Mode }
import ./kernel { register_count }

// An operation's shape has a letter for each operand: r for a register that it writes, v for a
// value, t for a text and m for a file's mode.
pub table Operation | shape: Str {
  set               | "rv"
  add               | "rvv"
  sub               | "rvv"
  mul               | "rvv"
  div               | "rvv"
  mod               | "rvv"
  band              | "rvv"
  bor               | "rvv"
  bxor              | "rvv"
  shl               | "rvv"
  shr               | "rvv"
  load              | "rv"
  store             | "vv"
  loadb             | "rv"
  storeb            | "vv"
  jump              | "v"
  jeq               | "vvv"
  jne               | "vvv"
  jlt               | "vvv"
  jge               | "vvv"
  call              | "rv"
  fork              | "r"
  exit              | "v"
  wait              | "rr"
  getpid            | "r"
  getppid           | "r"
  getpgid           | "r"
  getsid            | "r"
  setsid            | "r"
  setpgid           | "rv"
  open              | "rtm"
  pipe              | "rr"
  dup2              | "vv"
  close             | "v"
  read              | "rvvv"
  write             | "rvvv"
  print             | "vt"
  seek              | "vv"
  tell              | "rv"
  map               | "vvvv"
  timer             | "vvv"
  await             | "rv"
  remaining         | "rv"
}

// One past the real registers is one that always reads as zero.
pub const zero_register = register_count

pub type Register = u8 where it <= zero_register

// Every operand is a register plus an offset, so the processor never has to ask which kind it has.
// For a text or a mode, the offset is its position in `Program.texts` or `Mode.all`.
pub data Operand { register: Register = zero_register, offset: Int = 0 }

pub data Instruction { operation: Operation, operands: [Operand; 4], line: Int }

// A text is joined from pieces as it's used, so it can show the values of registers.
pub type Piece = literal(Text) | number(Operand)

pub data Program { code: List<Instruction> = [], texts: List<List<Piece>> = [] }

// Whether each operand is of the kind that its operation needs. The processor relies on this.
pub fn Program.is_well_formed(self) -> Bool {
  for instruction in @code {
    for at, kind in instruction.operation.shape.bytes {
      operand = instruction.operands[at]
      is_suitable = match kind {
        'r' => operand.register != zero_register
        't' => 0 <= operand.offset < @texts.size
        'm' => 0 <= operand.offset < Mode.all.size
        else => true
      }

      if not is_suitable { return false }
    }
  }

  true
}
