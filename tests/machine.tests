// A plain interpreter with real counts, which says what the bytecode means. It shares nothing with
// the pass but the types. Memory is never reused, so it sees every use of a freed object.
//
// To keep random programs running, nil's fields read as nil or 0, and writing one drops the value.
import random
import /src/bytecode { Extern, Function, Instruction, Module, Operator }
import /src/parser { parse }

pub type Fault = used_after_free | leaked

pub data Options {
  // The function that the host calls. An extern always calls the first one back.
  start: Size = 0,
  // Each object argument is a list of this many cells, and each number argument is this number.
  size: Size = 10,
  // With a seed, branches go either way at random, which tries paths that the numbers wouldn't.
  branch_seed: Int? = none,
  // How many instructions and branches may run, apart from updates.
  fuel: Size = 100_000,
}

pub data Run {
  behavior: Behavior,
  updates: Size,
  most_alive: Size,
  // If it came to an endless loop of jumps, the number of objects that were still alive.
  never_freed: Size? = none,
}

// All that the pass has to leave alone.
pub data Behavior {
  // The result of every instruction, in order.
  results: List<Word>,
  // This is none if the fuel ran out.
  returned: Word?,
  // The objects that cycles kept alive to the end.
  survivors: List<Size>,
}

pub type Word = number(Int) | nil | object(Size)
data Object { count: Size, fields: List<Word> }
data OutOfFuel { is_endless: Bool = false }

type Machine {
  fuel: Size,
  coin: random.Rng?,
  heap: List<Object> = [],
  results: List<Word> = [],
  updates: Size = 0,
  alive: Size = 0,
  most_alive: Size = 0,
  // The jumps since the last use of fuel, or the last return.
  idle_jumps: Size = 0,
  kept_by_externs: List<Word> = [],
  is_in_callback: Bool = false,
}

// Calls one of the module's functions as a host would, and then drops all that the host owns.
pub fn run(module: Module, options: Options = Options {}) -> Run {
  var machine = Machine {
    fuel: options.fuel,
    coin: options.branch_seed.map(seed => random.new(seed)),
  }

  returned = machine.call_as_host(module, options.start, options.size) catch OutOfFuel(stop) {
    behavior = Behavior { results: machine.results, returned: none, survivors: [] }
    never_freed: Size? = if stop.is_endless { machine.alive } else { none }
    return Run { behavior, updates: machine.updates, most_alive: machine.most_alive, never_freed }
  }

  machine.release(returned)
  for word in machine.kept_by_externs.take() { machine.release(word) }
  behavior = Behavior { results: machine.results, returned, survivors: machine.survivors() }
  Run { behavior, updates: machine.updates, most_alive: machine.most_alive }
}

fn Machine.call_as_host(edit self, module: Module, id: Size, size: Size) -> Word {
  function = module.functions[id]
  arguments = function.parameters().map(parameter => {
    if parameter.convention is :number { Word.number(size) } else { @list(size) }
  })

  returned = @call(module, function, arguments)
  for index, parameter in function.parameters() {
    if parameter.convention is :borrowed { @release(arguments[index]) }
  }

  returned
}

// Each extern does all that its declaration allows. It drops what the last one kept, and keeps its
// own owned arguments. If it may store, it also clears a field of each argument, and calls back.
fn Machine.call_extern(edit self, module: Module, extern: Extern, arguments: [Word]) {
  for word in @kept_by_externs.take() { @release(word) }
  if not extern.no_store {
    for word in arguments {
      if word is :object(address) and @heap[address].fields.size > 1 { @write(word, 1, :nil) }
    }

    if not replace(edit @is_in_callback, true) {
      @release(@call_as_host(module, 0, 1))
      @is_in_callback = false
    }
  }

  for index, word in arguments {
    _ = @touch(word)
    if extern.parameters[index].convention is :owned { @kept_by_externs.push(word) }
  }
}

// A cell holds a number, an item and the next cell. An item is a list of one cell, with no item.
fn Machine.list(edit self, size: Size) -> Word {
  var head = Word.nil
  for number in 1..=size {
    item = @allocate([:number(number), :nil, :nil])
    head = @allocate([:number(number), item, head])
  }

  head
}

fn Machine.allocate(edit self, take fields: List<Word>) -> Word {
  @heap.push(Object { count: 1, fields })
  @alive += 1
  @most_alive = max(@most_alive, @alive)
  :object(@heap.size - 1)
}

// By now an object's only owners should be the fields of other objects.
fn Machine.survivors(self) -> List<Size> {
  var owners = List.filled(@heap.size, 0), survivors = List<Size>()
  for object in @heap {
    for field in object.fields {
      if field is :object(address) { owners[address] += 1 }
    }
  }

  for address, object in @heap {
    if object.count > owners[address] { fail Fault.leaked }
    if object.count < owners[address] { fail Fault.used_after_free }
    if object.count > 0 { survivors.push(address) }
  }

  survivors
}

fn Machine.touch(self, word: Word) -> Word {
  if word is :object(address) and @heap[address].count == 0 { fail Fault.used_after_free }
  word
}

fn Machine.release(edit self, word: Word) {
  var pending: List<Word> = [word]
  while pending.pop() is some(next) {
    :object(address) = @touch(next) else continue
    @heap[address].count -= 1
    if @heap[address].count > 0 { continue }
    @alive -= 1
    pending.append(replace(edit @heap[address].fields, []))
  }
}

fn Machine.call(edit self, module: Module, function: Function, take arguments: List<Word>) -> Word {
  if function.extern is some(extern) {
    @call_extern(module, extern, arguments)
    return if function.result == :object { @list(2) } else { :number(1) }
  }

  var values = List.filled(function.value_names.size, Word.nil), at = 0, incoming = arguments
  loop {
    block = function.blocks[at]
    for index, parameter in block.parameters { values[parameter.value] = incoming[index] }
    for instruction in block.instructions { @execute(module, edit values, instruction) }

    match block.exit {
      :jump(target, passed) => {
        // The pass adds jumps, so they cost no fuel. After this many, the loop has no way out.
        @idle_jumps += 1
        if @idle_jumps > function.blocks.size { fail OutOfFuel { is_endless: true } }
        incoming = passed.map(value => values[value])
        at = target
      }
      :branch(condition, if_nonzero, if_zero) => {
        @burn_fuel()
        is_taken = if edit @coin is some(coin) {
          coin.chance(0.5)
        } else {
          values[condition] != :number(0)
        }

        at = if is_taken { if_nonzero } else { if_zero }
      }
      :return(value) => {
        @idle_jumps = 0
        return @touch(values[value])
      }
    }
  }
}

fn Machine.burn_fuel(edit self) {
  if @fuel == 0 { fail OutOfFuel {} }
  @fuel -= 1
  @idle_jumps = 0
}

fn Machine.execute(edit self, module: Module, edit values: [Word], instruction: Instruction) {
  if instruction is :retain(_) | :release(_) { @updates += 1 } else { @burn_fuel() }

  match instruction {
    :constant(to, number) => values[to] = :number(number)
    :compute(to, operator, left, right) =>
      values[to] = :number(compute(operator, values[left], values[right]))
    :nil(to) => values[to] = :nil
    :is_nil(to, object) => values[to] = :number(Int(@touch(values[object]) == :nil))
    :new(to, fields) => values[to] = @allocate(fields.map(field => @touch(values[field])))
    :load(to, field) => values[to] = @read(values[field.object], field.index) else :number(0)
    :get(to, field) => values[to] = @read(values[field.object], field.index) else :nil
    :set(field, value) => @write(values[field.object], field.index, @touch(values[value]))
    :call(to, callee, arguments) => {
      words = arguments.map(argument => @touch(values[argument]))
      values[to] = @call(module, module.functions[callee], words)
    }
    :retain(object) => if @touch(values[object]) is :object(address) { @heap[address].count += 1 }
    :release(object) => @release(values[object])
  }

  if instruction.result() is some(value) { @results.push(values[value]) }
}

fn Machine.read(self, object: Word, index: u32) -> Word? {
  :object(address) = @touch(object) else return none
  @heap[address].fields[index]
}

fn Machine.write(edit self, object: Word, index: u32, word: Word) {
  dropped = if @touch(object) is :object(address) {
    replace(edit @heap[address].fields[index], word)
  } else {
    word
  }

  @release(dropped)
}

fn compute(operator: Operator, left: Word, right: Word) -> Int {
  (:number(a), :number(b)) = (left, right) else panic("arithmetic is on numbers")
  match operator {
    :add => a +% b
    :subtract => a -% b
    :multiply => a *% b
    :less => Int(a < b)
    :equal => Int(a == b)
  }
}

fn run_body(body: Str) -> Run { run(parse("fn f(x: owned) -> number \{ {body} return n }")) }

test "the machine counts updates, and catches each kind of fault" {
  good = run_body("retain x  release x  n = load x.0  release x")
  expect good.updates == 3 and good.behavior.returned == :number(10)
  expect run_body("n = load x.0") fails Fault.leaked
  expect run_body("release x  n = load x.0") fails Fault.used_after_free
  expect run_body("n = load x.0  release x  release x") fails Fault.used_after_free
  expect run_body("y = get x.1  release x  n = load y.0") fails Fault.used_after_free
  expect run_body("y = get x.1  z = nil  set x.1, z  n = load y.0") fails Fault.used_after_free
}

test "a cycle survives, with all that it holds" {
  expect run_body("n = load x.0  set x.2, x").behavior.survivors == [18, 19]
}

test "an extern keeps what it takes until the next one is called, and may store" {
  body = each(
    "n = call keep(x)  z = nil  m = call keep(z)  k = load x.0",
    "y = get x.1  n = call clear(x)  k = load y.0  release x",
  )

  text = """
    fn f(x: owned) -> number \{ {body}  return n }
    extern fn keep(x: owned) -> number no_store
    extern fn clear(x: borrowed) -> number
    """

  expect run(parse(text)) fails Fault.used_after_free
  expect run(parse(text.replace("load x.0", "nil").replace("load y.0", "nil"))) succeeds
}
