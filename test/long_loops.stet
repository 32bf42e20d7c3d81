// Optimizes long rings of looping calls within a limit on time, and prints how long each took. In
// all of them, one new object has to keep every parameter owned. An argument sets their size.
import refcount
import /tests/numbering { numbered }
import /tests/report { Report }

fn main() -> u8 {
  n = Env.args().first()?.to_int() else 100_000
  var cases: List<(Text, Text)> = [
    ("a loop that shifts its parameters along", shifting(n / 2)),
    ("exports that each tail-call an extern", through_externs(n / 3)),
  ]

  for relay in Relay.all {
    functions = ring(n, relay)
    cases.push(("a ring that {relay.title}", functions.join("\n")))
    cases.push(("the same in reverse", functions.reversed().join("\n")))
  }

  var report = Report.new(time_limit: 2s)
  for (title, text) in cases {
    module = refcount.parse(text)
    report.measure(
      title,
      module,
      refcount.optimize,
      optimized => if optimized.module == module { "unchanged" } else { "changed" },
      expected: "unchanged",
    )
  }

  report.exit_code()
}

table Relay | title: Str                  | body: Str {
  direct    | "passes its state on"       | "r = call NEXT(s)"
  field     | "passes a field on"         | "t = get s.1  retain t  release s  r = call NEXT(t)"
  block     | "passes it through a block" | "jump j(s)  j(t: owned): r = call NEXT(t)"
}

fn ring(relays: Int, relay: Relay) -> List<Text> {
  evolve = """
    fn evolve(s: owned) -> number \{
      n = load s.0  release s  branch n, step, done
      step: one = constant 1  m = subtract n, one  t = new(m)  r = call relay0(t)  return r
      done: return n
    }
    """

  [evolve] + List.filled_by(relays, i => {
    next = if i == relays - 1 { "evolve" } else { "relay{i + 1}" }
    "fn relay{i}(s: owned) -> number \{ {relay.body.replace("NEXT", next)}  return r }"
  })
}

// That each parameter has to be owned follows from the one before.
fn shifting(count: Int) -> Text {
  """
    fn shift({numbered(count, "p#: owned,")} last: owned) -> number \{
      release last  t = new()  r = call shift(t{numbered(count, ", p#")})  return r
    }
    """
}

// Each extern counts as tail-calling each export, which mustn't take an edge for each pair.
fn through_externs(count: Int) -> Text {
  numbered(count, """
    extern fn pong#(s: owned) -> number
    export fn ping#(s: owned) -> number \{ r = call step#(s)  return r }
    fn step#(s: owned) -> number \{ release s  t = new()  r = call pong#(t)  return r }
    """)
}
