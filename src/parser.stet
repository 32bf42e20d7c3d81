// Reads a module from text. It resolves names, and leaves every other rule to the checker.
import parallel
import scan { ParseError }
import ./batches { BatchSize, batch_bounds }
import ./bytecode {
  Block, Convention, Exit, Extern, Field, Function, Instruction, Kind, Module, Operator, Parameter,
  Value,
}
import ./lexer { Lexer, Mistake, Word, mistake }
import ./names { Names }
import ./outline { Heading, Outline, eat_no_store, read_heading }

// Each core takes about `batch_size` bytes at a time.
pub fn parse(text: Str, batch_size: BatchSize = 256 * 1024) -> Module fails ParseError {
  read_module(text, batch_size) catch Mistake { offset, message } {
    fail scan.new(text).error_at(offset, message)
  }
}

data Batch { functions: List<Function>, unknown_callee: Word? }

fn read_module(text: Str, batch_size: BatchSize) -> Module fails Mistake {
  outline = Outline.of(text, batch_size)
  count = outline.bounds.size - 1
  bounds = batch_bounds(count, batch_size, id => outline.bounds[id + 1] - outline.bounds[id])
  batches = parallel.filled_by(bounds.size - 1, batch => {
    var parser = Parser { text, outline }
    first = bounds[batch]
    functions = List.filled_by(bounds[batch + 1] - first, index => parser.function(first + index))
    Batch { functions, unknown_callee: parser.unknown_callee }
  })

  var functions = List<Function>()
  functions.reserve_exact(count)
  for batch in take batches {
    if batch.unknown_callee is some(name) { fail misnamed(text, name, "isn't defined") }
    functions.append(batch.functions)
  }

  Module { functions }
}

type Parser {
  text: Str,
  outline: read Outline,
  // Any other mistake comes first, since it may be why the name wasn't found.
  unknown_callee: Word? = none,
  values: Names = Names.new(),
  // A label can be mentioned before it's defined. So a jump holds the label's number until the
  // function's end, and then gets the block's position from `positions`.
  labels: Names = Names.new(),
  positions: List<u32?> = [],
  // Callees are looked up at the function's end too, where their cache misses can overlap.
  calls: List<Call> = [],
  // Lists are gathered here, and then moved to ones of just the right size.
  blocks: List<Block> = [],
  instructions: List<Instruction> = [],
  parameters: List<Parameter> = [],
  arguments: List<Value> = [],
}

data Call { name: Word, block: Size, position: Size }

pub const entry_label = "entry"

// These only size the tables of names.
const bytes_per_value = 48
const bytes_per_label = 128

simd fn Parser.function(edit self, id: Size) -> Function fails Mistake {
  text = @text
  var lexer = Lexer { text, at: @outline.bounds[id] }
  size = @outline.bounds[id + 1] - lexer.at
  @values.reset(size / bytes_per_value)
  @labels.reset(size / bytes_per_label)
  @positions.clear()

  heading = read_heading(edit lexer)
  if @outline.find(text, heading.name) != u32(id) {
    fail misnamed(text, heading.name, "is defined twice")
  }

  lexer.expect_mark('(')
  var label: Text = entry_label, parameters = @parameter_list(edit lexer)
  lexer.expect_arrow()
  word = lexer.word()
  kind =
    Kind.from_name(word.spelling(text)) else fail mistake(word.start, "expected number or object")

  if heading.is_extern {
    return @finished(heading, kind, Extern { parameters, no_store: eat_no_store(edit lexer) })
  }

  lexer.expect_mark('{')
  loop {
    exit = @block_body(edit lexer)
    @blocks.push(Block { label, parameters, instructions: @instructions.split_off(0), exit })
    lexer.skip_usual("\n")
    if lexer.eat('}') { break }

    name = lexer.name()
    number = @label_number(name)
    if @positions[number] is not none { fail misnamed(text, name, "is defined twice") }
    @positions[number] = u32(@blocks.size)
    label = name.spelling(text)
    parameters = if lexer.eat('(') { @parameter_list(edit lexer) } else { [] }
    lexer.expect_mark(':')
  }

  @resolve_labels()
  @resolve_calls()
  @finished(heading, kind, none)
}

fn Parser.finished(edit self, heading: Heading, kind: Kind, take extern: Extern?) -> Function {
  text = @text
  Function {
    name: heading.name.spelling(text),
    is_exported: heading.is_exported,
    result: kind,
    value_names: @values.words.map(name => copy name.spelling(text)),
    blocks: @blocks.split_off(0),
    extern,
  }
}

inline fn Parser.label_number(edit self, name: Word) -> u32 {
  number = @labels.number(@text, name)
  if number == @positions.size {
    @positions.push(if name.spells(entry_label) { 0 } else { none })
  }

  number
}

fn Parser.resolve_labels(edit self) fails Mistake {
  for edit block in @blocks {
    match edit block.exit {
      :jump(target, _) => target = @positions[target] else fail undefined(@text, @labels, target)
      :branch(_, if_nonzero, if_zero) => {
        if_nonzero = @positions[if_nonzero] else fail undefined(@text, @labels, if_nonzero)
        if_zero = @positions[if_zero] else fail undefined(@text, @labels, if_zero)
      }
      :return(_) => {}
    }
  }
}

fn Parser.resolve_calls(edit self) {
  for call in @calls { @outline.prefetch(call.name) }
  for Call { name, block, position } in @calls {
    found = @outline.find(@text, name) else {
      if @unknown_callee is none { @unknown_callee = name }
      continue
    }

    if edit @blocks[block].instructions[position] is :call(_, callee, _) { callee = found }
  }

  @calls.clear()
}

fn undefined(text: Str, labels: Names, number: u32) -> Mistake {
  misnamed(text, labels.words[number], "isn't defined")
}

fn misnamed(text: Str, name: Word, complaint: Str) -> Mistake {
  Mistake { offset: name.start, message: "{name.spelling(text)} {complaint}" }
}

// Gathers a block's instructions, and returns its exit.
inline fn Parser.block_body(edit self, edit lexer: Lexer) -> Exit fails Mistake {
  loop {
    lexer.skip_usual("\n  ")
    if lexer.eat_before_name("retain ") {
      @instructions.push(:retain(@value(edit lexer)))
      continue
    }

    if lexer.eat_before_name("release ") {
      @instructions.push(:release(@value(edit lexer)))
      continue
    }

    word = lexer.word()
    if word.size == 0 { fail mistake(word.start, "expected an instruction") }

    // Looking for the = first lets a value have any name, even that of an instruction.
    if lexer.eat_usual(" = ") or lexer.eat_after_space('=') {
      instruction = @definition(edit lexer, @values.number(@text, word))
      @instructions.push(instruction)
    } else if word.spells("retain") {
      @instructions.push(:retain(@value(edit lexer)))
    } else if word.spells("release") {
      @instructions.push(:release(@value(edit lexer)))
    } else if word.spells("set") {
      @instructions.push(:set(@field(edit lexer), @value_after_comma(edit lexer)))
    } else {
      return @exit(edit lexer, word)
    }
  }
}

// Reads what follows `value =`.
inline fn Parser.definition(edit self, edit lexer: Lexer, value: Value) -> Instruction
    fails Mistake {
  _ = lexer.peek()
  if lexer.eat_keyword("constant") {
    _ = lexer.peek()
    start = lexer.at
    number = lexer.number() else fail mistake(start, "expected a number that fits in 64 bits")
    :constant(value, number)
  } else if lexer.eat_keyword("load") {
    :load(value, @field(edit lexer))
  } else if lexer.eat_keyword("get") {
    :get(value, @field(edit lexer))
  } else if lexer.eat_keyword("call") {
    @calls.push(Call { name: lexer.name(), block: @blocks.size, position: @instructions.size })
    lexer.expect_mark('(')
    :call(value, 0, @argument_list(edit lexer))
  } else if lexer.eat_keyword("new") {
    lexer.expect_mark('(')
    :new(value, @argument_list(edit lexer))
  } else if lexer.eat_keyword("is_nil") {
    :is_nil(value, @value(edit lexer))
  } else if lexer.eat_keyword("nil") {
    :nil(value)
  } else {
    operator = read_operator(edit lexer)
    :compute(value, operator, @value(edit lexer), @value_after_comma(edit lexer))
  }
}

inline fn read_operator(edit lexer: Lexer) -> Operator fails Mistake {
  if lexer.eat_keyword("add") { return :add }
  if lexer.eat_keyword("less") { return :less }
  if lexer.eat_keyword("equal") { return :equal }
  if lexer.eat_keyword("subtract") { return :subtract }
  if lexer.eat_keyword("multiply") { return :multiply }
  fail mistake(lexer.at, "expected an operation")
}

inline fn Parser.exit(edit self, edit lexer: Lexer, word: Word) -> Exit fails Mistake {
  if word.spells("jump") {
    target = @label_number(lexer.name())
    lexer.skip_usual("\n")
    :jump(target, if lexer.eat('(') { @argument_list(edit lexer) } else { [] })
  } else if word.spells("branch") {
    condition = @value(edit lexer)
    lexer.expect_comma()
    if_nonzero = @label_number(lexer.name())
    lexer.expect_comma()
    :branch(condition, if_nonzero, @label_number(lexer.name()))
  } else if word.spells("return") {
    :return(@value(edit lexer))
  } else {
    fail mistake(word.start, "expected an instruction")
  }
}

// Reads a list whose opening parenthesis has been read.
inline fn Parser.parameter_list(edit self, edit lexer: Lexer) -> List<Parameter> fails Mistake {
  @parameters.clear()
  while not lexer.eat(')') {
    if not @parameters.is_empty() { lexer.expect_comma() }
    value = @value(edit lexer)
    lexer.expect_mark(':')
    lexer.skip_usual(" ")
    @parameters.push(Parameter { value, convention: @convention(edit lexer) })
  }

  copy @parameters[..]
}

// Reads a list whose opening parenthesis has been read.
inline fn Parser.argument_list(edit self, edit lexer: Lexer) -> List<Value> fails Mistake {
  @arguments.clear()
  while not lexer.eat(')') {
    if not @arguments.is_empty() { lexer.expect_comma() }
    @arguments.push(@value(edit lexer))
  }

  copy @arguments[..]
}

inline fn Parser.convention(edit self, edit lexer: Lexer) -> Convention fails Mistake {
  word = lexer.word()
  if word.spells("owned") { return :owned }
  if word.spells("number") { return :number }
  if not word.spells("borrowed") {
    fail mistake(word.start, "expected number, owned or borrowed")
  }

  _ = lexer.peek()
  if lexer.eat_keyword("from") { :borrowed_from(@value(edit lexer)) } else { :borrowed }
}

inline fn Parser.field(edit self, edit lexer: Lexer) -> Field fails Mistake {
  object = @value(edit lexer)
  lexer.expect_mark('.')
  _ = lexer.peek()
  start = lexer.at
  index = lexer.small_number()
    else fail mistake(start, "expected a field's position, which fits in 32 bits")

  Field { object, index }
}

inline fn Parser.value(edit self, edit lexer: Lexer) -> Value fails Mistake {
  @values.number(@text, lexer.name())
}

inline fn Parser.value_after_comma(edit self, edit lexer: Lexer) -> Value fails Mistake {
  lexer.expect_comma()
  @value(edit lexer)
}
