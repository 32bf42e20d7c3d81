// Optimizes large modules of several shapes with limits on memory and time, checks what's left of
// their updates, and prints how long each took. An argument sets the n of `scaled_shapes`.
import refcount { Module, Optimized }
import tasks
import /tests/exits { exits, take_function }
import /tests/numbering { numbered, numbered_down, with_number }
import /tests/report { Report }

fn main() -> u8 {
  n = Env.args().first()?.to_int() else 100_000
  var report = Report.new()
  for Shape { title, text, updates_left, held } in scaled_shapes(n) + fixed_shapes() {
    module = refcount.parse(text)
    limits = limits_for(module, held)
    tasks.isolated(
      limits: limits,
      () => _ = refcount.optimize(module),
    ) catch tasks.StopReport(stop) {
      report.add_failure(title, "{stop}")
      continue
    }

    // That call had only one core, so this is the one that's timed.
    report.measure(
      "{title}, {size_of(module)} instructions",
      module,
      refcount.optimize,
      optimized => "{updates_in(optimized)} updates left",
      expected: "{updates_left} updates left",
    )
  }

  report.exit_code()
}

// `held` is the number of objects that the module holds at once, if there are many.
data Shape { title: Text, text: Text, updates_left: Int, held: Int }

fn Shape.new(take title: Text, take text: Text, updates_left: Int, held: Int = 0) -> Shape {
  Shape { title, text, updates_left, held }
}

fn scaled_shapes(n: Int) -> List<Shape> {
  [
    Shape("many functions", many_functions(n), updates_left: 0),
    Shape("a chain of calls", call_chain(n), updates_left: 0),
    Shape("loops in a row", loops_in_a_row(n), updates_left: 0),
    Shape("nested loops", nested_loops(n / 25), updates_left: 0),
    Shape("a chain of fields", field_chain(n), updates_left: 0),
    Shape("a chain of choices", choice_chain(n), updates_left: 2 * n + 1),
    Shape("searches in a row", searches_in_a_row(n), updates_left: 2 * n),
    Shape("a chain of searches", search_chain(n / 2), updates_left: 2 * (n / 2 + 1)),
    Shape("many live objects", many_live(n / 25), updates_left: n / 25, held: n / 25),
  ]
}

fn fixed_shapes() -> List<Shape> {
  shapes: List<Shape> = [
    Shape("loops after one with two entries", after_two_entries(), many, held: many),
    Shape("exits to one cleanup block", exits(10_000), updates_left: 19_999),
    Shape("three times as many", exits(30_000), updates_left: 59_999),
  ]

  shapes + every_flow() + lost_transfers()
}

const bytes_per_instruction = 1000

// None should take more than about 0.5 s, so only a shape that has become quadratic reaches this.
const time_limit = 8s

// If the module holds many objects at once, it's also allowed half a byte for each in each block.
fn limits_for(module: Module, held: Int) -> tasks.Limits {
  blocks = module.functions.sum(function => function.blocks.size)
  tasks.Limits {
    cpu: :total(time_limit),
    memory: size_of(module) * bytes_per_instruction + held * blocks / 2,
  }
}

fn size_of(module: Module) -> Int {
  module.functions.sum(function => function.blocks.sum(block => block.instructions.size + 1))
}

fn updates_in(optimized: Optimized) -> Int {
  optimized.tallies.sum(tally => tally.after.retains + tally.after.releases)
}

// A loop over the cells of x.
const walk = """
  retain x  jump head#(x)
  head#(c#: owned): e# = is_nil c#  branch e#, done#, step#
  step#: d# = get c#.2  retain d#  release c#  jump head#(d#)
  done#: release c#
  """

fn many_functions(n: Int) -> Text {
  numbered(n, "fn f#(x: owned) -> number \{ {with_number(walk, 0)} release x  return e0 }")
}

// Only the last function shows that they all have to own their parameters.
fn call_chain(n: Int) -> Text {
  numbered(n, "fn f#(x: owned) -> object \{ retain x  y = call f#+(x)  release x  return y }")
    + "fn f{n}(x: owned) -> object \{ return x }"
}

fn loops_in_a_row(n: Int) -> Text {
  "fn f(x: owned, n: number) -> number \{ {numbered(n, walk)} release x  return n }"
}

fn nested_loops(n: Int) -> Text {
  heads = numbered(n, """
    retain c#  jump head#(c#)
    head#(c#+: owned): branch n, done#, body#
    body#:
    """)

  tails =
    numbered_down(n, "d# = get c#+.2  retain d#  release c#+  jump head#(d#)  done#: release c#+")

  "fn f(c0: borrowed, n: number) -> number \{ {heads} {tails} return n }"
}

fn field_chain(n: Int) -> Text {
  reads = numbered(n, "x#+ = get x#.2  retain x#+  release x#")
  "fn f(x0: owned, n: number) -> number \{ {reads} release x{n}  return n }"
}

// A variable starts as a new object, and may be set to the parameter again and again. That none of
// its versions can be borrowed follows from the one before.
fn choice_chain(n: Int) -> Text {
  choices = numbered(n, """
    branch n, set#, leave#
    set#: release x#  retain p  jump join#(p)
    leave#: jump join#(x#)
    join#(x#+: owned):
    """)

  "fn f(p: borrowed, n: number) -> number \{ x0 = new() {choices} release x{n}  return n }"
}

// A loop that takes a reference to its start, and leaves with its cursor.
fn search(start: Str) -> Text {
  """
    jump head#({start})
    head#(c#: owned): e# = is_nil c#  branch e#, done#, step#
    step#: d# = get c#.2  retain d#  release c#  jump head#(d#)
    done#:
    """
}

fn searches_in_a_row(n: Int) -> Text {
  searches = numbered(n, """
    retain x  {search("x")}  branch n, hit#, miss#
    hit#: release x  return c#
    miss#: release c#
    """)

  "export fn f(x: owned, n: number) -> object \{ {searches} return x }"
}

// Each starts with what the one before found, and the first has no retain. So none is paid for.
fn search_chain(n: Int) -> Text {
  searches = numbered(n, """
    {search("x#")}  jump out#(c#)
    out#(x#+: owned): branch n, hit#, miss#
    hit#: retain x#+  release x#+  return x#+
    miss#:
    """)

  last = with_number(search("x#"), n)
  "fn f(x0: owned, n: number) -> object \{ {searches} {last} return c{n} }"
}

// Each of n objects is held across each of n joins.
fn many_live(n: Int) -> Text {
  objects = numbered(n, "x# = new()")
  joins = numbered(n, "branch n, a#, b#  a#: retain x#  release x#  jump b#  b#:")
  "fn f(n: number) -> number \{ {objects} {joins} {numbered(n, "release x#")} return n }"
}

const many = 4000

// The body runs while x0, x1 and so on are held, and they're all used after it.
fn holding_many(body: Str) -> Text {
  objects = numbered(many, "x# = new()")
  uses = numbered(many, "u# = is_nil x#  release x#")
  "fn f(n: number) -> number \{ {objects} {body} jump out  out: {uses} return n }"
}

fn after_two_entries() -> Text {
  loops = numbered(many, "jump a#  a#: branch n, a#, b#  b#:")
  holding_many("branch n, p, q  p: jump q  q: branch n, p, r  r: {loops}")
}

// Ways to reach a step's work. Each step ends in its block b, and # stands for its number.
table Flow        | text: Str                                         | side: Str {
  branches        | "branch n, SIDES  a#: WORK  jump b#"              | "a#"
  loops           | "jump h#  h#: branch n, SIDES  a#: WORK  jump h#" | "a#"
  two_entry_loops | "branch n, h#, a#  h#: branch n, SIDES  a#: WORK  jump h#" | "a#"
  switch_cases    | "branch n, SIDES  a#: WORK  jump end"             | "a#"
  early_exits     | "WORK  branch n, SIDES"                           | "end"
  event_handlers  | "branch n, SIDES  a#: WORK  jump top"             | "a#"
  retries         | "WORK  branch n, SIDES"                           | "top"
}

table Work | text: Str                               | updates_left: Int {
  read     | "retain x#  m# = is_nil x#  release x#" | 0
  share    | "retain x#  y# = new(x#)  release y#"   | 2
}

table Setting         | before: Str            | after: Str {
  alone               | ""                     | ""
  in_a_loop           | ""                     | "branch n, top, r  r:"
  in_a_two_entry_loop | "branch n, p, end  p:" | "branch n, top, r  r:"
}

// Each step touches one object, so it shouldn't cost much for all the others that are held.
fn every_flow() -> List<Shape> {
  var shapes = List<Shape>()
  for flow in Flow.all {
    for work in Work.all {
      // Which side comes first decides the order in which blocks are visited.
      for sides in ["{flow.side}, b#", "b#, {flow.side}"] {
        step = flow.text.replace("WORK", work.text).replace("SIDES", sides) + "  b#:"
        steps = numbered(many, step)
        for setting in Setting.all {
          title = "{flow.name} ({sides}) that {work.name}, {setting.name}"
          body = "{setting.before} jump top  top: {steps} jump end  end: {setting.after}"
          left = many * (1 + work.updates_left)
          shapes.push(Shape(title, holding_many(body), left, held: many))
        }
      }
    }
  }

  shapes
}

// Transferring these objects would take a release of nearly every one on nearly every side. Each
// step gives one away, and then either goes on to its block b or leaves for its block j.
table Way         | step: Str                      | side: Str {
  straight        | "branch k, SIDES"              | "j#"
  through_a_block | "branch k, SIDES  a#: jump j#" | "a#"
}

fn lost_transfers() -> List<Shape> {
  gift = "retain x#  r# = call take(x#)"
  apart = "jump end  {numbered(many, "j#: jump end")}  end:"
  nested = numbered_down(many, "jump j#  j#:")

  var shapes = List<Shape>()
  for way in Way.all {
    for sides in ["{way.side}, b#", "b#, {way.side}"] {
      steps = numbered(many, "{gift}  {way.step.replace("SIDES", sides)}  b#:")
      for (name, joins) in [("apart", apart), ("nested", nested)] {
        text = releasing_many("{steps}  {joins}")
        shapes.push(Shape("exits ({sides}), {name}", text, 2 * many - 1, held: many))
      }
    }
  }

  // Every j is a join of a path that has given all the objects away, and one that has given none.
  two_paths = releasing_many("""
    branch k, given, kept
    given: {numbered(many, gift)}  {numbered(many, "branch k, j#, a#  a#:")}  jump end
    kept: {numbered(many, "branch k, j#, b#  b#:")}  {apart}
    """)

  // With or without transfers, the verifier lists what's held for each join that awaits an edge.
  shapes.push(Shape("two paths that share their exits", two_paths, 2 * many + 1, held: 4 * many))
  shapes
}

// The body runs while x0, x1 and so on are held, and none is used after it.
fn releasing_many(body: Str) -> Text {
  (objects, releases) = (numbered(many, "x# = new(k)"), numbered(many, "release x#"))
  "fn f(k: number) -> number \{ {objects} {body} {releases} return k } {take_function}"
}
