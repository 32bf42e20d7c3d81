import ./tests/machine as interpreter { Options, run }

const lists: Str = embed "demo/lists.rc"

test "the demo's loop runs one update for each item that it keeps" {
  module = parse(lists)
  before = run(module, Options { size: 100 })
  after = run(optimize(module).module, Options { size: 100 })
  expect after.behavior == before.behavior

  // 99 items are kept, and the list is released once.
  expect (before.updates, after.updates) == (900, 100)
}

test "the tally counts updates before and after, and those in loops" {
  module = parse("""
    export fn wrap(x: owned, n: number) -> object \{
      jump again
    again:
      retain x  m = load x.0  release x
      branch n, again, done
    done:
      retain x  box = new(x)  release x
      return box
    }
    """)

  expect optimize(module).tallies.map(line => "{line}")
    == ["wrap: retains 2 -> 0, releases 2 -> 0, in loops 2 -> 0, borrowed 0, transfers 1"]
}

test "a module with wrong counts is refused" {
  module = parse("fn f(x: owned, n: number) -> number \{ return n }")
  expect check(module) fails Invalid { problem: :leaked(0), .. }
  expect optimize(module) fails Invalid { problem: :leaked(0), .. }
}

expect optimize(parse("")).tallies.is_empty()
