import refcount { optimize, parse, print }

fn borrowed_in(text: Str) -> List<List<Size>> {
  optimize(parse(text)).tallies.map(tally => tally.borrowed)
}

fn expect_rewrite(before: Str, after: Str) {
  expect print(optimize(parse(before)).module) == print(parse(after))
}

test "a parameter that's only read is borrowed, and its caller's loop loses its updates" {
  expect_rewrite(
    """
      export fn f(x: owned) -> number \{
        jump again
        again: retain x  n = call look(x)  branch n, again, done
        done: release x  return n
      }
      fn look(a: owned) -> number \{ n = load a.0  release a  return n }
      """,
    """
      export fn f(x: owned) -> number \{
        jump again
        again: n = call look(x)  branch n, again, done
        done: release x  return n
      }
      fn look(a: borrowed) -> number \{ n = load a.0  return n }
      """,
  )
}

test "an exported function keeps its conventions, and so what's passed to it stays owned" {
  text = """
    export fn look(a: owned, b: borrowed) -> number \{ n = load a.0  release a  return n }
    fn pass(a: owned, b: owned) -> number \{ n = call look(a, b)  release b  return n }
    """

  expect borrowed_in(text) == [[], [1]]
  expect optimize(parse(text)).module.functions[0] == parse(text).functions[0]
}

test "a parameter that's returned or stored stays owned, through any number of calls" {
  text = """
    fn same(a: owned) -> object \{ return a }
    fn wrap(a: owned) -> object \{ box = new(a)  return box }
    fn put(into: owned, a: owned) -> number \{ set into.1, a  n = load into.0  release into  return n }
    fn outer(a: owned) -> object \{ box = call inner(a)  return box }
    fn inner(a: owned) -> object \{ box = call wrap(a)  return box }
    """

  expect borrowed_in(text) == [[], [], [0], [], []]
}

test "functions that call each other borrow together, and lend fields with no updates" {
  expect_rewrite(
    """
      fn even(a: owned) -> number \{
        n = is_nil a  branch n, done, more
        done: release a  return n
        more: b = get a.2  retain b  release a  m = call odd(b)  return m
      }
      fn odd(a: owned) -> number \{ n = call even(a)  return n }
      """,
    """
      fn even(a: borrowed) -> number \{
        n = is_nil a  branch n, done, more
        done: return n
        more: b = get a.2  m = call odd(b)  return m
      }
      fn odd(a: borrowed) -> number \{ n = call even(a)  return n }
      """,
  )
}
