test "labels, definitions and sums become operands" {
  program = assemble("""
    # Counts down.
    count = r3
    again: store count + base - 8, -1   # A name can be defined later.
           jne count, 0xffffffffffffffff, done
    base = 0x1000
    done:
    """)
  expect program.is_well_formed()
  expect program.code.map(instruction => (instruction.operation, instruction.line))
    == [(Operation.store, 3), (Operation.jne, 4)]
  expect program.code[0].operands[..2]
    == [Operand { register: 3, offset: 4088 }, Operand { offset: -1 }]
  expect program.code[1].operands[1..3] == [Operand { offset: -1 }, Operand { offset: 2 }]
}

test "a text can have escapes, values and a comment sign" {
  program = assemble(`open r0, "#\{{r1 + 1}é\n", append`)
  expect program.texts
    == [[:literal("#\{"), :number(Operand { register: 1, offset: 1 }), :literal("é\n")]]
  expect program.code[0].operands[2].offset == Int(Mode.append)
}

fn complaint(line: Str) -> Text {
  _ = assemble("start:\n{line}") catch error { return "{error.line}: {error.message}" }
  "accepted"
}

test complaint {
  "frok r0"                      => "2: there's no instruction named frok"
  "7: exit 0"                    => "2: expected a label, a definition or an instruction"
  "start: exit 0"                => "2: start is already defined"
  "r1 = 5"                       => "2: r1 is already defined"
  "add r0, r1"                   => "2: add takes 3 operands, with commas between"
  "exit 0, 1"                    => "2: expected the end of the line"
  "exit"                         => "2: expected a number or a name"
  "set r0 + 1, 1"                => "2: expected a register"
  "set r16, 1"                   => "2: r16 isn't defined"
  "exit r1 + r2"                 => "2: a value can only add one register"
  "exit 1 - r2"                  => "2: a value can only add one register"
  "exit 9223372036854775808"     => "2: 9223372036854775808 isn't a 64-bit number"
  "exit -9223372036854775809"    => "2: 9223372036854775809 isn't a 64-bit number"
  "exit 1_000"                   => "2: 1_000 isn't a 64-bit number"
  "exit 9223372036854775807 + 1" => "2: the sum doesn't fit in 64 bits"
  `open r0, "a", erase`          => "2: expected read, write, append or update"
  `print 1, a`                   => "2: expected a text in double quotes"
  `print 1, "a`                  => "2: the text has no closing quote"
  `print 1, "{r1"`               => "2: expected a closing brace"
  `print 1, "\q"`                => "2: a backslash goes before n, t, a quote, a backslash or an opening brace"
}

fn value_of(expression: Str) -> Operand { assemble("exit {expression}").code[0].operands[0] }

test "the lowest number can be written in decimal" {
  expect value_of("-9223372036854775808") == Operand { offset: Int.min_value() }
}

test "any number that a job can print can be written in one" (drawn: Int) {
  number = each(drawn, Int.min_value(), Int.max_value())
  expect value_of("{number}") == Operand { offset: number }
  expect value_of("{number} + r1") == Operand { register: 1, offset: number }
  expect value_of("0x{u64.wrap(number).hex(1)}") == Operand { offset: number }
}
