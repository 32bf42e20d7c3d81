// Looping calls, which have to come back with their `return` straight after them.
import refcount { Invalid, Tally, optimize, parse, print }
import ./plain/optimizer as plain_optimizer
import ./rules { expect_rules }

fn expect_rewrite(before: Str, after: Str) -> List<Tally> {
  module = parse(before)
  optimized = optimize(module)
  expect print(optimized.module) == print(parse(after))
  expect (optimized.module, optimized.tallies) == plain_optimizer.optimize(module)
  expect_rules(module, optimized.module)
  optimized.tallies
}

// An export that either does the step, or releases s and stops.
fn turn(step: Str) -> Text {
  """
    export fn turn(s: owned, b: borrowed) -> number \{
      n = load s.0  branch n, step, done
      step: {step}
      done: release s  return n
    }
    """
}

fn expect_step(before: Str, after: Str) {
  _ = expect_rewrite(turn("{before}  return r"), turn("{after}  return r"))
}

test "what's released after a looping call is released before it, in the same order" {
  expect_step(
    "t = new(n)  u = new(n)  r = call turn(t, b)  release u  release s",
    "t = new(n)  u = new(n)  release u  release s  r = call turn(t, b)",
  )
}

test "an argument is retained before its lender is released" {
  expect_step(
    "t = get s.2  retain t  r = call turn(t, b)  release s",
    "t = get s.2  retain t  release s  r = call turn(t, b)",
  )
}

test "a pair after a looping call keeps nothing alive" {
  pair = each("retain s  release s", "retain y  release y", "retain z  release z")
  expect_step(
    "y = get s.1  z = nil  retain s  r = call turn(s, b)  {pair}  release s",
    "y = get s.1  z = nil  r = call turn(s, b)",
  )
}

test "a looping call's result may be retained and released" {
  text = "export fn f(s: owned) -> object \{ t = new()  ENDING  return r }"
  _ = expect_rewrite(
    text.replace("ENDING", "r = call f(t)  retain r  release s  release r"),
    text.replace("ENDING", "release s  r = call f(t)"),
  )
}

test "only what keeps a borrowed parameter's argument alive is still released after the call" {
  start = "t = new(n)  u = new(n)  y = get s.1"
  expect_step(
    "{start}  retain y  r = call turn(t, y)  release y  release s  release u",
    "{start}  release u  r = call turn(t, y)  release s",
  )

  both = "retain s  r = call turn(s, s)  release s"
  expect_step(both, both)
}

test "if the call might store, such an argument keeps itself alive, and its lender can go" {
  start = "t = new(n)  y = get s.1  retain y  z = nil  set s.1, z"
  expect_step(
    "{start}  r = call turn(t, y)  release y  release s",
    "{start}  release s  r = call turn(t, y)  release y",
  )
}

test "a call that doesn't loop keeps its releases after it" {
  ending = each(
    "r = call turn(t, b)  release s  return n",
    "r = call turn(t, b)  k = constant 0  release s  return r",
    "r = call turn(t, b)  release s  jump out  out: return r",
    "r = call outside(t, b)  release s  return r",
    "r = call doubled(t, b)  release s  return r",
    "r = call never_back(t, b)  release s  return r",
    "r = call own_loop(t, b)  release s  return r",
  )

  text = turn("z = nil  t = new(n, z)  {ending}") + """
    extern fn outside(s: owned, b: borrowed) -> number
    export fn doubled(s: owned, b: borrowed) -> number \{
      r = call turn(s, b)  sum = add r, r  return sum
    }
    export fn never_back(s: owned, b: borrowed) -> number \{
      n = load s.0  release s  return n
      dead: r = call turn(s, b)  return r
    }
    export fn own_loop(s: owned, b: borrowed) -> number \{ r = call own_loop(s, b)  return r }
    """

  _ = expect_rewrite(text, text)
}

test "wrong counts after a looping call are still refused" {
  text = turn("t = new(n)  r = call turn(t, b)  UPDATES  return r")
  expect optimize(parse(text.replace("UPDATES", ""))) fails Invalid { problem: :leaked(0), .. }
  expect optimize(parse(text.replace("UPDATES", "release s  release s"))) fails Invalid {
    problem: :not_owned(0),
    ..,
  }
}
