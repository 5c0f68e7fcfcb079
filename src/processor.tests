import ./assembler

// Runs instructions that are separated by semicolons, and returns r0 and why they stopped.
fn outcome(source: Str) -> (Int, Stop) {
  program = assembler.assemble(source.replace(";", "\n"))
  var task = Task {}, memory = Frames.new(), disk = List<DiskFile>()
  (_, stop) = compute(program.code, edit task, edit memory, edit disk, 100)
  (task.context.registers[0], stop)
}

test outcome {
  "set r15, 6; mul r0, r15, r15 + 1; sub r0, r0, 2" => (40, :end_of_code)
  "add r0, 0x7fffffffffffffff, 1"                  => (Int.min_value(), :end_of_code)
  "div r0, -7, 2"                                  => (-4, :end_of_code)
  "mod r0, -7, 5"                                  => (3, :end_of_code)
  "div r0, 0x8000000000000000, -1"                 => (Int.min_value(), :end_of_code)
  "mod r0, 0x8000000000000000, -1"                 => (0, :end_of_code)
  "mod r0, 1, 0"                                   => (0, :fault(:zero_divisor))
  "band r0, 12, 10; bor r0, r0, 3; bxor r0, r0, 1" => (10, :end_of_code)
  "shl r0, -3, 68; shr r0, r0, 1"                  => (-24, :end_of_code)
  "store 0xfffffff8, -2; load r0, 0xfffffff8"      => (-2, :end_of_code)
  "store 8, 0x0102; storeb 10, 0x103; load r0, 8"  => (0x030102, :end_of_code)
  "store 8, -1; loadb r0, 15"                      => (255, :end_of_code)
  "load r0, 4"                                     => (0, :fault(:bad_address))
  "storeb 0x100000000, 1"                          => (0, :fault(:bad_address))
  "loadb r0, -1"                                   => (0, :fault(:bad_address))
  "again: add r0, r0, 1; jlt r0, 5, again"         => (5, :end_of_code)
  "again: add r0, r0, 1; jge 5, r0, again"         => (6, :end_of_code)
  "jeq 1, 2, end; jne 1, 1, end; set r0, 1; jeq 1, 1, end; set r0, 2; end:" => (1, :end_of_code)
  "call r1, f; getpid r0; f: set r0, 9; jump r1"   => (9, :system_call)
  "jump 2"                                         => (0, :fault(:bad_jump))
  "again: add r0, r0, 1; jump again"               => (50, :out_of_time)
}
