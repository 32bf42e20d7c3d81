// Reads a module from text. It resolves names, and leaves every other rule to the checker.
import scan { ParseError, Scanner }
import /src/bytecode {
  Block, Convention, Exit, Extern, Field, Function, Instruction, Kind, Module, Operator, Parameter,
  Value,
}

const digits = ascii_set("0123456789")
const number_characters = ascii_set("-0123456789")
const name_characters = ascii_set_where(c => c is 'a'..='z' | 'A'..='Z' | '0'..='9' | '_')

// A label or a function can be mentioned before it's defined. So each name is numbered when it's
// first seen, and that number is swapped for the definition's position once they've all been read.
type Names { numbers: Map<Text, u32> = Map(), mentions: List<Mention> = [] }
data Mention { offset: Size, position: u32? = none }

fn Names.mention(edit self, edit scanner: Scanner) -> u32 {
  name = read_name(edit scanner)
  number = @numbers.get_or_insert(name, u32(@mentions.size))
  if number == @mentions.size {
    @mentions.push(Mention { offset: scanner.offset() - name.size })
  }

  number
}

// Records where a name that was just read is defined.
fn Names.define(edit self, scanner: Scanner, name: Str, position: Size) {
  number = @numbers.get_or_insert(name, u32(@mentions.size))
  if number == @mentions.size { @mentions.push(Mention { offset: scanner.offset() }) }
  if @mentions[number].position is not none {
    fail word_error(scanner, name, "{name} is defined twice")
  }

  @mentions[number].position = u32(position)
}

fn Names.positions(self, scanner: Scanner) -> List<u32> {
  @numbers.map((name, number) => {
    mention = @mentions[number]
    mention.position else fail scanner.error_at(mention.offset, "{name} isn't defined")
  })
}

type Parser {
  scanner: Scanner,
  functions: Names = Names {},
  labels: Names = Names {},
  values: Map<Text, Value> = Map(),
}

pub fn parse(text: Str) -> Module fails ParseError {
  var parser = Parser { scanner: scan.new(text, scan.Comments { line: "//" }) }
  var functions = List<Function>()
  while parser.scanner.skip_to_token() is not none {
    functions.push(parser.function(functions.size))
  }

  positions = parser.functions.positions(parser.scanner)
  for edit function in functions {
    for edit block in function.blocks {
      for edit instruction in block.instructions {
        if edit instruction is :call(_, callee, _) { callee = positions[callee] }
      }
    }
  }

  Module { functions }
}

fn Parser.function(edit self, position: Size) -> Function {
  @labels = Names {}
  @values = Map()
  is_exported = @scanner.eat_keyword("export", name_characters)
  is_extern = not is_exported and @scanner.eat_keyword("extern", name_characters)
  if not @scanner.eat_keyword("fn", name_characters) { fail @scanner.error("expected fn") }

  name = read_name(edit @scanner)
  @functions.define(@scanner, name, position)
  @scanner.expect_token("(")
  parameters = @parameters()
  @scanner.expect_token("->")
  word = @scanner.eat_word(name_characters)
  kind = Kind.from_name(word) else fail word_error(@scanner, word, "expected number or object")
  if is_extern {
    extern = Extern { parameters, no_store: @scanner.eat_keyword("no_store", name_characters) }
    return Function { name, result: kind, value_names: @values.keys(), extern }
  }

  @scanner.expect_token("\{")
  blocks = @blocks(parameters)
  Function { name, is_exported, result: kind, value_names: @values.keys(), blocks }
}

fn Parser.blocks(edit self, take entry_parameters: List<Parameter>) -> List<Block> {
  @labels.define(@scanner, "entry", 0)
  var blocks: List<Block> = [@block("entry", entry_parameters)]
  while not @scanner.eat_token("}") {
    label = read_name(edit @scanner)
    @labels.define(@scanner, label, blocks.size)
    parameters = if @scanner.eat_token("(") { @parameters() } else { [] }
    @scanner.expect_token(":")
    blocks.push(@block(label, parameters))
  }

  positions = @labels.positions(@scanner)
  for edit block in blocks {
    match edit block.exit {
      :jump(target, _) => target = positions[target]
      :branch(_, if_nonzero, if_zero) => {
        if_nonzero = positions[if_nonzero]
        if_zero = positions[if_zero]
      }
      :return(_) => {}
    }
  }

  blocks
}

fn Parser.block(edit self, label: Str, take parameters: List<Parameter>) -> Block {
  var instructions = List<Instruction>()
  loop {
    word = @scanner.eat_word(name_characters)
    if word.is_empty() { fail @scanner.error("expected an instruction") }
    start = @scanner.offset() - word.size

    // Looking for the = first lets a value have any name, even that of an instruction.
    if @scanner.eat_token("=") {
      instructions.push(@definition(@value_named(word)))
    } else if @effect(word) is some(instruction) {
      instructions.push(instruction)
    } else {
      exit = @exit(word) else fail @scanner.error_at(start, "expected an instruction")
      return Block { label, parameters, instructions, exit }
    }
  }
}

// Reads what follows `value =`.
fn Parser.definition(edit self, value: Value) -> Instruction {
  word = @scanner.eat_word(name_characters)
  match word {
    "constant" => :constant(value, @number())
    "nil" => :nil(value)
    "is_nil" => :is_nil(value, @value())
    "load" => :load(value, @field())
    "get" => :get(value, @field())
    "new" => {
      @scanner.expect_token("(")
      :new(value, @arguments())
    }
    "call" => {
      callee = @functions.mention(edit @scanner)
      @scanner.expect_token("(")
      :call(value, callee, @arguments())
    }
    else => {
      operator =
        Operator.from_name(word) else fail word_error(@scanner, word, "expected an operation")
      :compute(value, operator, @value(), @value_after_comma())
    }
  }
}

// Reads the rest of an instruction that defines no value, if the word starts one.
fn Parser.effect(edit self, word: Str) -> Instruction? {
  match word {
    "set" => :set(@field(), @value_after_comma())
    "retain" => :retain(@value())
    "release" => :release(@value())
    else => none
  }
}

fn Parser.exit(edit self, word: Str) -> Exit? {
  match word {
    "jump" => {
      target = @labels.mention(edit @scanner)
      :jump(target, if @scanner.eat_token("(") { @arguments() } else { [] })
    }
    "branch" => {
      condition = @value()
      @scanner.expect_token(",")
      if_nonzero = @labels.mention(edit @scanner)
      @scanner.expect_token(",")
      :branch(condition, if_nonzero, @labels.mention(edit @scanner))
    }
    "return" => :return(@value())
    else => none
  }
}

// Reads a list whose opening parenthesis has been read.
fn Parser.parameters(edit self) -> List<Parameter> {
  var parameters = List<Parameter>()
  while not @scanner.eat_token(")") {
    if not parameters.is_empty() { @scanner.expect_token(",") }
    value = @value()
    @scanner.expect_token(":")
    parameters.push(Parameter { value, convention: @convention() })
  }

  parameters
}

// Reads a list whose opening parenthesis has been read.
fn Parser.arguments(edit self) -> List<Value> {
  var values = List<Value>()
  while not @scanner.eat_token(")") {
    values.push(if values.is_empty() { @value() } else { @value_after_comma() })
  }

  values
}

fn Parser.convention(edit self) -> Convention {
  word = @scanner.eat_word(name_characters)
  match word {
    "number" => :number
    "owned" => :owned
    "borrowed" => {
      if @scanner.eat_keyword("from", name_characters) {
        :borrowed_from(@value())
      } else {
        :borrowed
      }
    }
    else => fail word_error(@scanner, word, "expected number, owned or borrowed")
  }
}

fn Parser.field(edit self) -> Field {
  object = @value()
  @scanner.expect_token(".")
  word = @scanner.eat_word(digits)
  if word.to_int() is some(number) and u32.of(number) is some(index) {
    return Field { object, index }
  }

  fail word_error(@scanner, word, "expected a field's position, which fits in 32 bits")
}

fn Parser.number(edit self) -> Int {
  word = @scanner.eat_word(number_characters)
  word.to_int() else fail word_error(@scanner, word, "expected a number that fits in 64 bits")
}

fn Parser.value(edit self) -> Value { @value_named(read_name(edit @scanner)) }

fn Parser.value_after_comma(edit self) -> Value {
  @scanner.expect_token(",")
  @value()
}

fn Parser.value_named(edit self, name: Str) -> Value {
  @values.get_or_insert(name, u32(@values.size))
}

fn read_name(edit scanner: Scanner) -> Str {
  name = scanner.eat_word(name_characters)
  if name.is_empty() { fail scanner.error("expected a name") }
  name
}

// An error that points at the start of the word that was just read.
fn word_error(scanner: Scanner, word: Str, message: Str) -> ParseError {
  scanner.error_at(scanner.offset() - word.size, message)
}
