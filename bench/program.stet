// Writes a whole program as a simple compiler would, with a retain for each copy of a variable and
// a release at the end of each scope. Field 0 holds a number, 1 an item and 2 the next cell.
import random { Rng }

// The defaults are the benchmark of README.md.
pub data Plan {
  seed: Int = 1,
  // These have 10 to 300 instructions each.
  small_functions: Size = 30_000,
  large_functions: Size = 40,
  large_size: Size = 25_000,
  // The start-up function holds this many objects across as many joins.
  start_up_objects: Size = 2_000,
}

const verbs: List<Text> = ["get", "make", "find", "update", "visit", "merge", "check", "render"]

const nouns: List<Text> = [
  "x", "key", "item", "node", "entry", "result", "options", "parent_scope", "pending_requests",
]

data Signature { name: Text, takes_object: List<Bool>, returns_object: Bool }

pub fn whole_program(plan: Plan) -> Text {
  var rng = random.new(plan.seed)
  signatures = List.filled_by(plan.small_functions, id => random_signature(edit rng, id))
  var writer = Writer { rng, signatures }
  for id, signature in signatures {
    // Short functions are more common than long ones.
    size = 10 + writer.rng.below(if writer.rng.chance(0.8) { 280 } else { 150 })
    is_exported = writer.rng.chance(0.2)
    writer.function(id, signature, is_exported, size, most_held: 12)
  }

  for number in 0..plan.large_functions {
    signature = Signature {
      name: "generated_{number}",
      takes_object: [true, true],
      returns_object: true,
    }

    most_held = 100 + writer.rng.below(300)
    writer.function(0, signature, true, plan.large_size, most_held)
  }

  writer.start_up(plan.start_up_objects)
  writer.out
}

fn random_signature(edit rng: Rng, id: Size) -> Signature {
  name = "{verbs[rng.below(verbs.size)]}_{nouns[rng.below(nouns.size)]}_{id}"
  takes_object = List.filled_by(1 + rng.below(4), index => index == 0 or rng.chance(0.6))
  Signature { name, takes_object, returns_object: rng.chance(0.5) }
}

type Writer {
  rng: Rng,
  signatures: [Signature],
  out: Text = "",
  id: Size = 0,
  returns_object: Bool = false,
  most_held: Size = 0,
  written: Size = 0,
  names_used: Size = 0,
  // The variables in scope. Each object has a reference.
  objects: List<Text> = [],
  numbers: List<Text> = [],
}

fn Writer.function(
  edit self,
  id: Size,
  signature: Signature,
  is_exported: Bool,
  size: Size,
  most_held: Size,
) {
  (@id, @returns_object, @most_held) = (id, signature.returns_object, most_held)
  (@written, @names_used, @objects, @numbers) = (0, 0, [], ["zero"])
  var parameters = List<Text>()
  for is_object in signature.takes_object {
    name = if is_object { @variable() } else { @temporary() }
    parameters.push("{name}: {if is_object { "owned" } else { "number" }}")
    if is_object { @objects.push(name) } else { @numbers.push(name) }
  }

  if is_exported { @out.add("export ") }
  kind = if signature.returns_object { "object" } else { "number" }
  @out.add("fn {signature.name}({parameters.join(", ")}) -> {kind} \{\n")
  @emit("zero = constant 0")
  @statements(size, depth: 0)
  @leave()
  @out.add("}\n\n")
}

// Writes statements until the function, with the releases that it owes, has `end` instructions.
// allow(may-not-terminate): Scopes nest at most four deep, and `end` limits each one.
fn Writer.statements(edit self, end: Int, depth: Size) {
  while @written + @objects.size < end {
    room = min(end - @written - @objects.size, 120)
    can_nest = depth < 4 and room >= 12
    has_room = @objects.size < @most_held + 3 * depth
    match @rng.below(100) {
      0..=10 if can_nest => @choice(room, depth)
      11..=16 if can_nest => @list_loop(room, depth)
      17..=30 if has_room => @objects.push(@copied())
      31..=40 if has_room => @objects.push(@child(@pick(), 1 + @rng.below(2)))
      41..=46 if has_room => @objects.push(@allocation())
      47..=62 => @call(keeps_result: has_room)
      63 if @rng.chance(0.2) => {
        value = @copied()
        @emit("set {@pick()}.1, {value}")
      }
      64..=81 => @arithmetic()
      82..=99 => @read_field()
      else => {}
    }
  }
}

fn Writer.scope(edit self, size: Int, depth: Size) {
  (objects, numbers) = (@objects.size, @numbers.size)
  @statements(@written + objects + size, depth)
  for name in reverse @objects.split_off(objects) { @emit("release {name}") }
  @numbers.truncate(numbers)
}

fn Writer.choice(edit self, room: Int, depth: Size) {
  (test, label) = (@temporary(), @names_used)
  @emit("{test} = less {@number()}, {@number()}")
  form = @rng.below(10)
  has_else = form >= 5
  @emit("branch {test}, then{label}, {if has_else { "else" } else { "end_if" }}{label}")
  @out.add("then{label}:\n")
  @scope(1 + @rng.below(room / 2), depth + 1)

  // An early return releases every variable, so a function that has hundreds seldom takes one.
  if form < 2 and @rng.below(@objects.size) < 16 {
    @leave()
  } else if form >= 8 {
    // Each side gives a value to a new variable.
    @emit("jump end_if{label}({@copied()})")
    @out.add("else{label}:\n")
    @scope(@rng.below(room / 3), depth + 1)
    @emit("jump end_if{label}({if @rng.chance(0.5) { @allocation() } else { @copied() }})")
    chosen = @variable()
    @out.add("end_if{label}({chosen}: owned):\n")
    if @objects.size < @most_held { @objects.push(chosen) } else { @emit("release {chosen}") }
    return
  } else {
    @emit("jump end_if{label}")
    if has_else {
      @out.add("else{label}:\n")
      @scope(1 + @rng.below(room / 3), depth + 1)
      @emit("jump end_if{label}")
    }
  }

  @out.add("end_if{label}:\n")
}

// Some loops build a new list as they go, and the others add up a number.
fn Writer.list_loop(edit self, room: Int, depth: Size) {
  builds = @objects.size < @most_held and @rng.chance(0.25)
  (cell, total, is_end, start) = (@variable(), @variable(), @temporary(), @temporary())
  label = @names_used
  @emit("{start} = {if builds { "nil" } else { "constant 0" }}")
  @emit("jump loop{label}({@copied()}, {start})")
  @out.add("loop{label}({cell}: owned, {total}: {if builds { "owned" } else { "number" }}):\n")
  @emit("{is_end} = is_nil {cell}")
  @emit("branch {is_end}, end_loop{label}, body{label}")
  @out.add("body{label}:\n")
  if builds { @objects.push(total) } else { @numbers.push(total) }
  @objects.push(cell)
  item = @child(cell, 1)
  @objects.push(item)
  @scope(@rng.below(room - 8), depth + 1)

  more = @temporary()
  if builds {
    @emit("retain {item}")
    @emit("retain {total}")
    @emit("{more} = new({@number()}, {item}, {total})")
    @emit("release {total}")
  } else {
    @emit("{more} = add {total}, {@number()}")
  }

  @emit("release {item}")
  next = @child(cell, 2)
  @emit("release {cell}")
  @emit("jump loop{label}({next}, {more})")
  @objects.truncate(@objects.size - 2)
  @out.add("end_loop{label}:\n")
  @emit("release {cell}")
}

// Most calls go to a nearby function that comes later, or to the helpers at the program's end.
fn Writer.call(edit self, keeps_result: Bool) {
  later = @signatures.size - @id - 1
  callee = match @rng.below(200) {
    0 | 1 => @id
    2 => max(@id - @rng.below(5), 0)
    _ if later == 0 => return
    3..=59 => @id + 1 + @rng.below(min(later, 50))
    60..=99 => @id + 1 + @rng.below(later)
    else => @signatures.size - 1 - @rng.below(min(later, 500))
  }

  signature = @signatures[callee]
  var arguments = List<Text>()
  for is_object in signature.takes_object {
    arguments.push(if is_object { @copied() } else { @number() })
  }

  result = if signature.returns_object { @variable() } else { @temporary() }
  @emit("{result} = call {signature.name}({arguments.join(", ")})")
  if not signature.returns_object {
    @numbers.push(result)
  } else if keeps_result {
    @objects.push(result)
  } else {
    @emit("release {result}")
  }
}

fn Writer.start_up(edit self, count: Size) {
  (@objects, @numbers) = ([], ["mode"])
  @out.add("export fn start_up(mode: number) -> number \{\n")
  for number in 0..count {
    @emit("global{number} = new(mode)")
    @objects.push("global{number}")
  }

  for number in 0..count {
    @emit("branch mode, set_up{number}, ready{number}")
    @out.add("set_up{number}:\n")
    @call(keeps_result: false)
    @numbers.truncate(1)
    @emit("jump ready{number}")
    @out.add("ready{number}:\n")
  }

  @returns_object = false
  @leave()
  @out.add("}\n")
}

fn Writer.leave(edit self) {
  result = if @returns_object { @copied() } else { @number() }
  for index in reverse 0..@objects.size { @emit("release {@objects[index]}") }
  @emit("return {result}")
}

fn Writer.arithmetic(edit self) {
  (literal, result) = (@temporary(), @temporary())
  @emit("{literal} = constant {@rng.below(1000)}")
  operator = ["add", "subtract", "multiply", "equal"][@rng.below(4)]
  @emit("{result} = {operator} {@number()}, {literal}")
  @numbers.push(result)
}

fn Writer.read_field(edit self) {
  result = @temporary()
  @emit("{result} = load {@pick()}.0")
  @numbers.push(result)
}

fn Writer.allocation(edit self) -> Text {
  (item, next, result) = (@copied(), @copied(), @variable())
  @emit("{result} = new({@number()}, {item}, {next})")
  result
}

fn Writer.child(edit self, object: Str, field: Int) -> Text {
  result = @variable()
  @emit("{result} = get {object}.{field}")
  @emit("retain {result}")
  result
}

fn Writer.copied(edit self) -> Text {
  object = @pick()
  @emit("retain {object}")
  object
}

// Half of the picks are among the newest variables.
fn Writer.pick(edit self) -> Text {
  among = if @rng.chance(0.5) { min(@objects.size, 3) } else { @objects.size }
  back = @rng.below(among)
  @objects[@objects.size - 1 - back]
}

fn Writer.number(edit self) -> Text {
  back = @rng.below(min(@numbers.size, 4))
  @numbers[@numbers.size - 1 - back]
}

fn Writer.variable(edit self) -> Text {
  @names_used += 1
  "{nouns[min(@rng.below(nouns.size), @rng.below(nouns.size))]}_{@names_used}"
}

fn Writer.temporary(edit self) -> Text {
  @names_used += 1
  "t{@names_used}"
}

fn Writer.emit(edit self, instruction: Str) {
  @out.add("  {instruction}\n")
  @written += 1
}
