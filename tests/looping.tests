// Looping calls, which have to come back with their `return` straight after them.
import refcount { Invalid, link, optimize, parse, print }
import ./machine { Options, run }
import ./toolbox { checked_optimize, expect_no_change, expect_rewrite }

// An export that either does the step, or releases s and stops.
fn turn(step: Str) -> Text {
  """
    export fn turn(s: owned, b: borrowed) -> number \{
      n = load s.0  branch n, step, done
      step: {step}
      done: release s  return n
    }
    """
}

fn expect_step(before: Str, after: Str) {
  _ = expect_rewrite(turn("{before}  return r"), turn("{after}  return r"))
}

test "what's released after a looping call is released before it, in the same order" {
  expect_step(
    "t = new(n)  u = new(n)  r = call turn(t, b)  release u  release s",
    "t = new(n)  u = new(n)  release u  release s  r = call turn(t, b)",
  )
}

test "an argument is retained before its lender is released" {
  expect_step(
    "t = get s.2  retain t  r = call turn(t, b)  release s",
    "t = get s.2  retain t  release s  r = call turn(t, b)",
  )
}

test "a pair after a looping call keeps nothing alive" {
  pair = each("retain s  release s", "retain y  release y", "retain z  release z")
  expect_step(
    "y = get s.1  z = nil  retain s  r = call turn(s, b)  {pair}  release s",
    "y = get s.1  z = nil  r = call turn(s, b)",
  )
}

test "a looping call's result may be retained and released" {
  text = "export fn f(s: owned) -> object \{ t = new()  ENDING  return r }"
  _ = expect_rewrite(
    text.replace("ENDING", "r = call f(t)  retain r  release s  release r"),
    text.replace("ENDING", "release s  r = call f(t)"),
  )
}

test "only what keeps a borrowed parameter's argument alive is still released after the call" {
  start = "t = new(n)  u = new(n)  y = get s.1"
  expect_step(
    "{start}  retain y  r = call turn(t, y)  release y  release s  release u",
    "{start}  release u  r = call turn(t, y)  release s",
  )

  both = "retain s  r = call turn(s, s)  release s"
  expect_step(both, both)
}

test "if the call might store, such an argument keeps itself alive, and its lender can go" {
  start = "t = new(n)  y = get s.1  retain y  z = nil  set s.1, z"
  expect_step(
    "{start}  r = call turn(t, y)  release y  release s",
    "{start}  release s  r = call turn(t, y)  release y",
  )
}

test "a call that doesn't loop keeps its releases after it" {
  ending = each(
    "r = call turn(t, b)  release s  return n",
    "r = call turn(t, b)  k = constant 0  release s  return r",
    "r = call turn(t, b)  release s  jump out  out: return r",
    "r = call doubled(t, b)  release s  return r",
    "r = call never_back(t, b)  release s  return r",
    "r = call own_loop(t, b)  release s  return r",
  )

  text = turn("z = nil  t = new(n, z)  {ending}") + """
    export fn doubled(s: owned, b: borrowed) -> number \{
      r = call turn(s, b)  sum = add r, r  return sum
    }
    export fn never_back(s: owned, b: borrowed) -> number \{
      n = load s.0  release s  return n
      dead: r = call turn(s, b)  return r
    }
    export fn own_loop(s: owned, b: borrowed) -> number \{ r = call own_loop(s, b)  return r }
    """

  expect_no_change(text)
}

test "wrong counts after a looping call are still refused" {
  text = turn("t = new(n)  r = call turn(t, b)  UPDATES  return r")
  expect optimize(parse(text.replace("UPDATES", ""))) fails Invalid { problem: :leaked(0), .. }
  expect optimize(parse(text.replace("UPDATES", "release s  release s"))) fails Invalid {
    problem: :not_owned(0),
    ..,
  }
}

const evolve = """
  fn evolve(s: owned) -> number \{
    n = load s.0  release s  branch n, step, done
    step: one = constant 1  m = subtract n, one  t = new(m)  r = call evolve(t)  return r
    done: return n
  }
  """

const drain = """
  fn drain(cell: owned) -> number \{
    e = is_nil cell  branch e, done, step
    step: next = get cell.2  retain next  release cell  n = call drain(next)  return n
    done: release cell  return e
  }
  """

const borrowing_drain = """
  fn drain(cell: borrowed) -> number \{
    e = is_nil cell  branch e, done, step
    step: next = get cell.2  n = call drain(next)  return n
    done: return e
  }
  """

test "a loop that makes a new state on each turn keeps it owned, and so does its caller" {
  text = evolve + "fn begin(s: owned) -> number \{ r = call evolve(s)  return r }"
  expect expect_rewrite(text, text).map(tally => "{tally}") == [
    "evolve: retains 0 -> 0, releases 1 -> 1, in loops 0 -> 0, borrowed 0, transfers 0",
    "begin: retains 0 -> 0, releases 0 -> 0, in loops 0 -> 0, borrowed 0, transfers 0",
  ]
}

test "such a loop has one object alive at a time" {
  main = "export fn main(n: number) -> number \{ s = new(n)  r = call evolve(s)  return r }"
  outcome = run(optimize(parse(main + evolve)).module, Options { size: 100 })
  expect (outcome.most_alive, outcome.updates) == (1, 101)
}

test "a simple compiler's version of that loop transfers its state" {
  late = each("", "export ") + evolve.replace("release s", "").replace("done:", "done: release s")
  tallies = expect_rewrite(
    late.replace("r = call evolve(t)", "retain t  r = call evolve(t)  release t  release s"),
    late.replace("r = call evolve(t)", "release s  r = call evolve(t)"),
  )

  expect "{tallies[0]}"
    == "evolve: retains 1 -> 0, releases 3 -> 2, in loops 0 -> 0, borrowed 0, transfers 1"
}

test "a loop that only walks a list borrows it, and a call into the loop doesn't loop" {
  start = "export fn start(list: owned) -> number \{ n = call drain(list)  return n }"
  _ = expect_rewrite(
    start + drain,
    start.replace("return", "release list  return") + borrowing_drain,
  )
}

test "a store in that loop keeps its cell owned" {
  expect_no_change(drain.replace("retain next", "retain next  z = nil  set cell.1, z"))
}

test "each parameter is decided on its own" {
  (before, after) = (with_accumulator(drain), with_accumulator(borrowing_drain))
  expect expect_rewrite(before, after)[0].borrowed == [0]
}

fn with_accumulator(text: Str) -> Text {
  text
    .replace(") -> number \{", ", acc: owned) -> number \{ k = load acc.0  release acc")
    .replace("n = call drain(next)", "t = new(k)  n = call drain(next, t)")
}

const relay = "fn relay(s: owned) -> number \{ r = call evolve(s)  return r }"

test "a loop may go through several functions" {
  expect_no_change(each("", "export ") + evolve.replace("call evolve", "call relay") + relay)
}

test "one call that isn't a tail call breaks the ring" {
  text = evolve.replace("call evolve", "call relay")
    + relay.replace("return r", "sum = add r, r  return sum")

  _ = expect_rewrite(
    text,
    text.replace("owned", "borrowed").replace("release s", "").replace("(t)", "(t)  release t"),
  )
}

test "a tail call from one loop into another doesn't loop" {
  leaving = evolve.replace("done: return n", "done: u = new(n)  k = call drain(u)  return k")
  expect print(optimize(parse(leaving + drain)).module)
    == print(parse(leaving.replace("return k", "release u  return k") + borrowing_drain))
}

// Returns what's borrowed in a loop that does this step, and then releases its parameters.
fn borrowed_with(step: Str) -> List<Size> {
  module = parse("""
    fn f(a: owned, b: owned, c: owned) -> number \{
      n = is_nil a  z = nil  branch n, done, step
      step: {step}  release a  release b  release c  return r
      done: release a  release b  release c  return n
    }
    """)

  checked_optimize(module).tallies[0].borrowed
}

// What's passed on, or read from a field.
test borrowed_with {
  "retain a  retain b  retain c  r = call f(b, c, a)"                => [0, 1, 2]
  "t = new(n, z)  retain b  retain c  r = call f(t, c, b)"           => [1, 2]
  "t = new(n, z)  retain a  retain b  r = call f(t, a, b)"           => []
  "t = new(n, z)  y = get a.1  retain y  r = call f(t, y, z)"        => [2]
  "t = new(n, z)  y = get b.1  retain y  r = call f(t, y, z)"        => [1, 2]
  "retain a  set c.1, a  retain a  r = call f(z, a, z)"              => [2]
  "y = get z.1  retain y  r = call f(y, z, z)"                       => [0, 1, 2]
  "set a.1, z  y = get b.1  retain y  retain a  r = call f(a, y, z)" => [0, 2]
}

test "a block's parameter can be passed on for as long as its lender is borrowed" {
  start = each(
    "y = get a.1  retain y  jump j(y)  j(k: owned):",
    "y = get a.1  jump j(y)  j(k: borrowed from a): retain k",
  )

  expect borrowed_with("{start}  r = call f(z, k, z)") == [0, 1, 2]
  expect borrowed_with("{start}  t = new(n, z)  r = call f(t, k, z)") == [2]
}

test "a block's parameter whose loan fails can't lend to a looping call" {
  expect borrowed_with("""
    branch n, l, m
    l: t = new(n, z)  jump j(t)
    m: jump j(z)
    j(k: owned): y = get k.1  retain y  w = get a.1  retain w  r = call f(y, w, z)  release k
    """)
    == [2]
}

test "a lender whose own loan fails is kept for what it lends to a borrowed parameter" {
  text = """
    export fn f(b: borrowed, n: number) -> number \{
      branch n, l, m
      l: t = new(n)  jump outer(t)
      m: retain b  jump outer(b)
      outer(o: owned): retain o  jump inner(o)
      inner(i: owned): r = call f(i, n)  release i  release o  return r
    }
    """

  _ = expect_rewrite(
    text,
    text.replace("retain o", "").replace("release i", "").replace("i: owned", "i: borrowed from o"),
  )
}

const pong = "extern fn pong(s: owned) -> number"
const ping = """
  export fn ping(s: owned) -> number \{ r = call step(s)  return r }
  fn step(s: owned) -> number \{ n = load s.0  release s  t = new(n)  r = call pong(t)  return r }
  {pong}
  """

test "a loop through two modules keeps its jumps when they're optimized apart" {
  other = """
    extern fn ping(s: owned) -> number
    export fn pong(s: owned) -> number \{ r = call ping(s)  return r }
    """

  text = ping.replace(pong, "{pong} {each("", "no_store")}")
  expect_no_change(text)
  modules = [parse(text), parse(other)]
  expect link(modules.map(module => optimize(module).module)) == link(modules)
}

test "an extern closes no ring unless it's tail-called, and an export leads to that call" {
  borrowing_step = ping.replace("step(s: owned)", "step(s: borrowed)").replace("release s", "")

  (ending, doubled) = ("pong(t)  return r", "pong(t)  sum = add r, r  return sum")
  _ = expect_rewrite(
    ping.replace(ending, doubled),
    borrowing_step.replace(ending, doubled).replace("call step(s)", "call step(s)  release s"),
  )

  _ = expect_rewrite(
    ping.replace("export", ""),
    borrowing_step.replace("export fn ping(s: owned)", "fn ping(s: borrowed)"),
  )
}

fn hand(extern: Str, body: Str) -> Text {
  "export fn hand(x: owned, y: owned) -> number \{ {body}  return r }  {extern}"
}

test "releases move before an export's tail call to an extern, unless the extern borrows them" {
  _ = expect_rewrite(
    hand(pong, "r = call pong(x)  release y"),
    hand(pong, "release y  r = call pong(x)"),
  )

  borrows = pong.replace("owned", "borrowed")
  _ = expect_rewrite(
    hand(borrows, "r = call pong(x)  release y  release x"),
    hand(borrows, "release y  r = call pong(x)  release x"),
  )
}

test "a private function's tail call to an extern only loops once an export leads to it" {
  text = """
    {pong}
    fn hand(x: owned, k: number) -> number \{ y = new(k)  r = call pong(x)  release y  return r }
    """

  expect_no_change(text)

  go = "export fn go(x: owned, k: number) -> number \{ r = call hand(x, k)  return r }"
  moved = text.replace("r = call pong(x)  release y", "release y  r = call pong(x)")
  _ = expect_rewrite(text + go, moved + go)
}

// Only an extern's mark lets one function of a ring store while the next doesn't.
test "a looping call that doesn't store can lend a field that's read after the last store" {
  (store, field) = ("z = nil  set b.1, z  jump on  on:", "y = get b.2  retain y")
  (body, borrowed) = each(("{store}  {field}", 1), ("{field}  {store}", 0))
  module = parse("""
    export fn ping(b: borrowed) -> number \{ {body}  r = call step(y)  return r }
    fn step(s: owned) -> number \{ n = load s.0  release s  r = call pong(n)  return r }
    extern fn pong(n: number) -> number no_store
    """)

  expect checked_optimize(module).tallies[1].borrowed.size == borrowed
}
