import refcount { Updates, optimize, parse, print }

fn borrowed_in(text: Str) -> List<List<Size>> {
  optimize(parse(text)).tallies.map(tally => tally.borrowed)
}

fn expect_rewrite(before: Str, after: Str) {
  expect print(optimize(parse(before)).module) == print(parse(after))
}

test "a parameter that's only read is borrowed, and its caller's loop loses its updates" {
  expect_rewrite(
    """
      export fn f(x: owned) -> number \{
        jump again
        again: retain x  n = call look(x)  branch n, again, done
        done: release x  return n
      }
      fn look(a: owned) -> number \{ n = load a.0  release a  return n }
      """,
    """
      export fn f(x: owned) -> number \{
        jump again
        again: n = call look(x)  branch n, again, done
        done: release x  return n
      }
      fn look(a: borrowed) -> number \{ n = load a.0  return n }
      """,
  )
}

test "an exported function keeps its conventions, and so what's passed to it stays owned" {
  text = """
    export fn look(a: owned, b: borrowed) -> number \{ n = load a.0  release a  return n }
    fn pass(a: owned, b: owned) -> number \{ n = call look(a, b)  release b  return n }
    """

  expect borrowed_in(text) == [[], [1]]
  expect optimize(parse(text)).module.functions[0] == parse(text).functions[0]
}

test "a parameter that's returned or stored stays owned, through any number of calls" {
  text = """
    fn same(a: owned) -> object \{ return a }
    fn wrap(a: owned) -> object \{ box = new(a)  return box }
    fn put(into: owned, a: owned) -> number \{ set into.1, a  n = load into.0  release into  return n }
    fn outer(a: owned) -> object \{ box = call inner(a)  return box }
    fn inner(a: owned) -> object \{ box = call wrap(a)  return box }
    """

  expect borrowed_in(text) == [[], [], [0], [], []]
}

test "functions that call each other borrow together, and lend fields with no updates" {
  expect_rewrite(
    """
      fn even(a: owned) -> number \{
        n = is_nil a  branch n, done, more
        done: release a  return n
        more: b = get a.2  retain b  release a  m = call odd(b)  return m
      }
      fn odd(a: owned) -> number \{ n = call even(a)  return n }
      """,
    """
      fn even(a: borrowed) -> number \{
        n = is_nil a  branch n, done, more
        done: return n
        more: b = get a.2  m = call odd(b)  return m
      }
      fn odd(a: borrowed) -> number \{ n = call even(a)  return n }
      """,
  )
}

// A function that walks a list, with some more work to do before, in and after its loop.
fn walk(before: Str, inside: Str, after: Str) -> Text {
  """
    fn walk(list: owned) -> number \{
      retain list  {before}  jump head(list)
      head(cell: owned): n = is_nil cell  branch n, done, step
      step: {inside}  next = get cell.2  retain next  release cell  jump head(next)
      done: release cell  {after}  return n
    }
    """
}

fn optimized(text: Str) -> Text { print(optimize(parse(text)).module) }

test "a loop's cursor is borrowed from its list" {
  expect_rewrite(walk("", "", "release list"), """
    fn walk(list: borrowed) -> number \{
      jump head(list)
      head(cell: borrowed from list): n = is_nil cell  branch n, done, step
      step: next = get cell.2  jump head(next)
      done: return n
    }
    """)
}

test "an owned list lends its cells only if it outlives the loop" {
  expect optimized("export " + walk("", "", "release list")).contains("cell: borrowed from list")
  expect optimized("export " + walk("release list", "", "")).contains("cell: owned")
}

test "a store in the loop keeps the cursor owned, and the list with it" {
  text = walk("", "z = nil  set cell.1, z", "release list")
    + "fn caller(a: owned) -> number \{ n = call walk(a)  return n }"

  expect optimized(text).contains("cell: owned")
  expect borrowed_in(text) == [[], []]
}

test "an inner loop borrows from an outer cursor that has to stay owned" {
  inner_loop = """
    z = nil  set list.1, z  row = get cell.1  retain row  jump inner(row)
    inner(item: owned): e = is_nil item  branch e, out, on
    on: rest = get item.2  retain rest  release item  jump inner(rest)
    out: release item
    """

  text = optimized(walk("", inner_loop, "release list"))
  expect text.contains("cell: owned") and text.contains("item: borrowed from row")
  expect not text.contains(each("retain row", "retain rest", "release item"))
}

test "a choice between two parameters is borrowed, unless one turns out to be owned" {
  choice = """
    fn f(a: owned, b: owned, n: number) -> number \{
      branch n, l, r
      l: release b  jump j(a)
      r: release a  jump j(b)
      j(c: owned): m = load c.0  release c  return m
    }
    """

  expect optimized(choice).contains("j(c: borrowed)") and not optimized(choice).contains("release")
  expect_rewrite("export {choice}", "export {choice}")
}

fn search(ending: Str) -> Text {
  """
    fn find(list: owned) -> object \{
      jump head(list)
      head(cell: owned): n = load cell.0  branch n, step, found
      step: next = get cell.2  retain next  release cell  jump head(next)
      found: {ending}  return cell
    }
    """
}

test "a search retains only the cell that it returns" {
  tally = optimize(parse(search("retain cell  release cell"))).tallies[0]
  expect tally.after == Updates { retains: 1, releases: 0, in_loops: 0 }
}

test "a search that can end with no updates is left alone, since borrowing would add two" {
  expect_rewrite(search(""), search(""))
}

test "a block's parameter stays owned if its loan ends before its last use" {
  text = """
    fn f(x: borrowed) -> number \{
      y = get x.1  retain y  jump j(y)
      j(c: owned): z = nil  set x.1, z  n = load c.0  release c  return n
    }
    """

  expect_rewrite(text, text)
}

test "a caller is tried again when its callee turns out to take the lender" {
  // The two call each other, so that the caller can be tried first.
  text = """
    fn callee(a: owned, b: borrowed) -> number \{
      n = load b.0  branch n, l, r
      l: jump j(a)
      r: release a  fresh = new()  jump j(fresh)
      j(d: owned): release d  z = nil  m = call caller(z)  return m
    }
    export fn caller(x: owned) -> number \{
      y = get x.1  retain y  jump j(y)
      j(c: owned): n = call callee(x, c)  release c  return n
    }
    """

  expect_rewrite(text, text)
}

test "a block that can't be reached is left as it is, and changes no loan or tally" {
  live = walk("", "", "release list")
  dead = "dead(lost: owned): retain lost  set cell.1, list  jump head(lost) }"
  both = live.replace("}", dead)
  expect_rewrite(both, optimized(live).replace("}", dead))
  expect optimize(parse(both)).tallies == optimize(parse(live)).tallies
}
