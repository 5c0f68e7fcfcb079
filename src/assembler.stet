// Turns the text of a job into a Program. README.md describes the language.
import scan { Scanner }
import ./files { Mode }
import ./kernel { register_count }
import ./programs { Instruction, Operand, Operation, Piece, Program, zero_register }

pub data SyntaxError { line: Int, message: Text }

const word_bytes = ascii_set_where(c => c is 'a'..='z' | 'A'..='Z' | '0'..='9' | '_')
const special_in_text = ascii_set("\"\\\{")

// What each register's name, label and definition stands for.
type Names = Map<Text, Operand>

// The part of a line that hasn't been read yet.
type Line { number: Int, scanner: Scanner }

pub fn assemble(source: Str) -> Program fails SyntaxError {
  var names: Names = Map()
  for register in 0..register_count { names["r{register}"] = Operand { register: u8(register) } }

  // The names are collected first, so that an instruction can use a later one.
  var statements = List<(Operation, Line)>()
  for index, text in source.lines() {
    var line = Line { number: index + 1, scanner: scan.new(text, scan.Comments { line: "#" }) }
    if line.read_head(edit names, statements.size) is some(operation) {
      statements.push((operation, line))
    }
  }

  var program = Program {}
  for edit statement in statements {
    instruction = statement.1.read_operands(statement.0, names, edit program.texts)
    program.code.push(instruction)
  }

  program
}

fn Line.error(self, message: Str) -> SyntaxError { SyntaxError { line: @number, message } }

fn Line.expect_end(edit self) {
  if @scanner.skip_to_token() is not none { fail @error("expected the end of the line") }
}

// Reads a line's labels, and then its definition or the name of its operation, if it has either.
fn Line.read_head(edit self, edit names: Names, address: Int) -> Operation? {
  while @scanner.skip_to_token() is some(first) {
    if not first.is_letter() {
      fail @error("expected a label, a definition or an instruction")
    }

    word = @scanner.eat_word(word_bytes)
    meaning = if @scanner.eat_token(":") {
      Operand { offset: address }
    } else if @scanner.eat_token("=") {
      value = @read_value(names)
      @expect_end()
      value
    } else {
      return Operation.from_name(word) else fail @error("there's no instruction named {word}")
    }

    if names.put(word, meaning) is not none { fail @error("{word} is already defined") }
  }

  none
}

fn Line.read_operands(
  edit self,
  operation: Operation,
  names: Names,
  edit texts: List<List<Piece>>,
) -> Instruction {
  var operands = [Operand {}; 4]
  for at, kind in operation.shape.bytes {
    if at > 0 and not @scanner.eat_token(",") {
      fail @error("{operation.name} takes {operation.shape.size} operands, with commas between")
    }

    operands[at] = match kind {
      'r' => @read_register(names)
      'm' => Operand { offset: Int(@read_mode()) }
      't' => {
        texts.push(@read_text(names))
        Operand { offset: texts.size - 1 }
      }
      else => @read_value(names)
    }
  }

  @expect_end()
  Instruction { operation, operands, line: @number }
}

fn Line.read_register(edit self, names: Names) -> Operand {
  operand = @read_value(names)
  if operand.register == zero_register or operand.offset != 0 { fail @error("expected a register") }
  operand
}

fn Line.read_mode(edit self) -> Mode {
  word = @scanner.eat_word(word_bytes)
  Mode.from_name(word) else fail @error("expected read, write, append or update")
}

// Reads a sum of numbers and names, which can include one register.
fn Line.read_value(edit self, names: Names) -> Operand {
  var register: programs.Register = zero_register, total = i128(0)
  var is_negative = @scanner.eat_token("-")
  loop {
    word = @scanner.eat_word(word_bytes)
    first = word.get(0) else fail @error("expected a number or a name")
    if first.is_digit() {
      total += parse_number(word, is_negative) else fail @error("{word} isn't a 64-bit number")
    } else {
      term = names.get(word) else fail @error("{word} isn't defined")
      if term.register != zero_register {
        if is_negative or register != zero_register {
          fail @error("a value can only add one register")
        }

        register = term.register
      }

      total += signed(term.offset, is_negative)
    }

    is_negative = @scanner.eat_token("-")
    if not is_negative and not @scanner.eat_token("+") { break }
  }

  Operand { register, offset: Int.of(total) else fail @error("the sum doesn't fit in 64 bits") }
}

// A decimal is read with its sign, since the lowest one doesn't fit without it. Hex gives all 64
// bits, including the sign.
fn parse_number(word: Str, is_negative: Bool) -> i128? {
  digits = word.strip_prefix("0x")
    else return i128(try if is_negative { "-{word}".to_int() } else { word.to_int() })

  signed(Int.wrap(try digits.bytes.parse_digits_u64(16)), is_negative)
}

fn signed(value: Int, is_negative: Bool) -> i128 {
  if is_negative { -i128(value) } else { value }
}

fn Line.read_text(edit self, names: Names) -> List<Piece> {
  if not @scanner.eat_token("\"") { fail @error("expected a text in double quotes") }
  var pieces = List<Piece>(), literal = ""
  loop {
    literal.add(@scanner.eat_until_one_of(special_in_text))
    if @scanner.eat("\\") {
      literal.push_char(@read_escape())
      continue
    }

    if not literal.is_empty() { pieces.push(:literal(replace(edit literal, ""))) }
    if @scanner.eat("\"") { return pieces }
    if not @scanner.eat("\{") { fail @error("the text has no closing quote") }
    pieces.push(:number(@read_value(names)))
    if not @scanner.eat_token("}") { fail @error("expected a closing brace") }
  }
}

fn Line.read_escape(edit self) -> Char {
  match @scanner.next() {
    some('n') => '\n'
    some('t') => '\t'
    some(char) if char is '"' | '\\' | '{' => char
    else => fail @error("a backslash goes before n, t, a quote, a backslash or an opening brace")
  }
}
