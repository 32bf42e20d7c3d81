// Which parameters are borrowed, of functions and of their blocks.
import refcount { parse, print }
import ./state_machine { state_machine }
import ./toolbox { checked_optimize, expect_no_change, expect_rewrite, first_tally }

fn borrowed_in(text: Str) -> List<List<Size>> {
  checked_optimize(parse(text)).tallies.map(tally => tally.borrowed)
}

test "a parameter that's only read is borrowed, and its caller's loop loses its updates" {
  _ = expect_rewrite(
    """
      export fn f(x: owned) -> number \{
        jump again
        again: retain x  n = call look(x)  branch n, again, done
        done: release x  return n
      }
      fn look(a: owned) -> number \{ n = load a.0  release a  return n }
      """,
    """
      export fn f(x: owned) -> number \{
        jump again
        again: n = call look(x)  branch n, again, done
        done: release x  return n
      }
      fn look(a: borrowed) -> number \{ n = load a.0  return n }
      """,
  )
}

test "an exported function keeps its conventions, and so what's passed to it stays owned" {
  text = """
    export fn look(a: owned, b: borrowed) -> number \{ n = load a.0  release a  return n }
    fn pass(a: owned, b: owned) -> number \{ n = call look(a, b)  release b  return n }
    """

  expect borrowed_in(text) == [[], [1]]
  expect checked_optimize(parse(text)).module.functions[0] == parse(text).functions[0]
}

test "a parameter that's returned or stored stays owned, through any number of calls" {
  text = """
    fn same(a: owned) -> object \{ return a }
    fn wrap(a: owned) -> object \{ box = new(a)  return box }
    fn put(into: owned, a: owned) -> number \{ set into.1, a  n = load into.0  release into  return n }
    fn outer(a: owned) -> object \{ box = call inner(a)  return box }
    fn inner(a: owned) -> object \{ box = call wrap(a)  return box }
    """

  expect borrowed_in(text) == [[], [], [0], [], []]
}

test "functions that call each other borrow together, and lend fields with no updates" {
  _ = expect_rewrite(
    """
      fn even(a: owned) -> number \{
        n = is_nil a  branch n, done, more
        done: release a  return n
        more: b = get a.2  retain b  release a  m = call odd(b)  return m
      }
      fn odd(a: owned) -> number \{ n = call even(a)  return n }
      """,
    """
      fn even(a: borrowed) -> number \{
        n = is_nil a  branch n, done, more
        done: return n
        more: b = get a.2  m = call odd(b)  return m
      }
      fn odd(a: borrowed) -> number \{ n = call even(a)  return n }
      """,
  )
}

// A function that walks a list, with some more work to do before, in and after its loop.
fn walk(before: Str, inside: Str, after: Str) -> Text {
  """
    fn walk(list: owned) -> number \{
      retain list  {before}  jump head(list)
      head(cell: owned): n = is_nil cell  branch n, done, step
      step: {inside}  next = get cell.2  retain next  release cell  jump head(next)
      done: release cell  {after}  return n
    }
    """
}

fn optimized(text: Str) -> Text { print(checked_optimize(parse(text)).module) }

test "a loop's cursor is borrowed from its list" {
  _ = expect_rewrite(walk("", "", "release list"), """
    fn walk(list: borrowed) -> number \{
      jump head(list)
      head(cell: borrowed from list): n = is_nil cell  branch n, done, step
      step: next = get cell.2  jump head(next)
      done: return n
    }
    """)
}

test "an owned list lends its cells only if it outlives the loop" {
  expect optimized("export " + walk("", "", "release list")).contains("cell: borrowed from list")
  expect optimized("export " + walk("release list", "", "")).contains("cell: owned")
}

test "a store in the loop keeps the cursor owned, and the list with it" {
  text = walk("", "z = nil  set cell.1, z", "release list")
    + "fn caller(a: owned) -> number \{ n = call walk(a)  return n }"

  expect optimized(text).contains("cell: owned")
  expect borrowed_in(text) == [[], []]
}

test "an inner loop borrows from an outer cursor that has to stay owned" {
  inner_loop = """
    z = nil  set list.1, z  row = get cell.1  retain row  jump inner(row)
    inner(item: owned): e = is_nil item  branch e, out, on
    on: rest = get item.2  retain rest  release item  jump inner(rest)
    out: release item
    """

  text = optimized(walk("", inner_loop, "release list"))
  expect text.contains("cell: owned") and text.contains("item: borrowed from row")
  expect not text.contains(each("retain row", "retain rest", "release item"))
}

test "a choice between two parameters is borrowed, unless one turns out to be owned" {
  choice = """
    fn f(a: owned, b: owned, n: number) -> number \{
      branch n, l, r
      l: release b  jump j(a)
      r: release a  jump j(b)
      j(c: owned): m = load c.0  release c  return m
    }
    """

  expect optimized(choice).contains("j(c: borrowed)") and not optimized(choice).contains("release")
  expect_no_change("export {choice}")
}

test "a block's parameter stays owned if its loan ends before its last use" {
  text = """
    fn f(x: borrowed) -> number \{
      y = get x.1  retain y  jump j(y)
      j(c: owned): z = nil  set x.1, z  n = load c.0  release c  return n
    }
    """

  expect_no_change(text)
}

test "a state machine's cursors stay owned if the last is read after a store" {
  text = state_machine(4)
  expect "{expect_rewrite(text, text)[0]}"
    == "f: retains 1 -> 1, releases 2 -> 2, in loops 2 -> 2, borrowed 0, transfers 0"
}

test "they're all borrowed if its last state moves the cursor" {
  n = each(3, 6, 30)
  expect optimized(state_machine(n)).count(": borrowed") == n + 1
}

test "a caller is tried again when its callee turns out to take the lender" {
  // The two call each other, so that the caller can be tried first.
  text = """
    fn callee(a: owned, b: borrowed) -> number \{
      n = load b.0  branch n, l, r
      l: jump j(a)
      r: release a  fresh = new()  jump j(fresh)
      j(d: owned): release d  z = nil  m = call caller(z)  return m
    }
    export fn caller(x: owned) -> number \{
      y = get x.1  retain y  jump j(y)
      j(c: owned): n = call callee(x, c)  release c  return n
    }
    """

  expect_no_change(text)
}

test "a block that can't be reached is left as it is, and changes no loan or tally" {
  live = walk("", "", "release list")
  dead = "dead(lost: owned): retain lost  set cell.1, list  jump head(lost) }"
  both = live.replace("}", dead)
  _ = expect_rewrite(both, optimized(live).replace("}", dead))
  expect first_tally(both) == first_tally(live)
}
