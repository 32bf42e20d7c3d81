// Loops that return their cursors.
import random { Rng }
import refcount { Updates, parse }
import ./machine { Options, run }
import ./mutation { mutated }
import ./toolbox { checked_optimize, expect_no_change, expect_rewrite, first_tally, is_accepted }

const list_step = "next = get c.2  retain next  release c  jump head(next)"
const tree_step = """
  is_left = less key, k  branch is_left, left, right
  left: l = get c.1  retain l  release c  jump head(l)
  right: {list_step}
  """

fn find(done: Str, step: Str = list_step) -> Text {
  """
    fn find(list: owned, key: number) -> object \{
      retain list  jump head(list)
      head(c: owned): e = is_nil c  branch e, done, look
      look: k = load c.0  same = equal k, key  branch same, done, step
      step: {step}
      done: {done}  return c
    }
    """
}

// The same with no updates but those in `done`.
fn borrowing_find(done: Str, step: Str = list_step) -> Text {
  var text = find("DONE", step).replace("c: owned", "c: borrowed from list")
  for update in ["retain list", "retain next", "retain l", "release c"] {
    text = text.replace(update, "")
  }

  text.replace("DONE", done)
}

fn with_borrowed_list(text: Str) -> Text { text.replace("list: owned", "list: borrowed") }

test "a search of an owned list retains what it found, just before it releases the list" {
  text = find(each("retain c  release c  release list", "release list"))
  _ = expect_rewrite("export {text}", "export {borrowing_find("retain c  release list")}")
  _ = expect_rewrite(text, with_borrowed_list(borrowing_find("retain c")))
}

test "that search runs two updates on 100 cells" {
  text = find("retain c  release c  release list").replace("equal k, key", "less key, k")
  optimized = checked_optimize(parse("export {text}"))
  expect run(optimized.module, Options { size: 100 }).updates == 2
  expect "{optimized.tallies[0]}"
    == "find: retains 3 -> 1, releases 3 -> 1, in loops 2 -> 0, borrowed 0, transfers 0"
}

test "a search of a borrowed list or tree only retains what it found" {
  (mark, step) = (each("", "export "), each(list_step, tree_step))
  _ = expect_rewrite(
    mark + with_borrowed_list(find("", step)),
    mark + with_borrowed_list(borrowing_find("retain c", step)),
  )
}

test "a search that takes its list's only reference is left alone" {
  expect_no_change(each("", "export ") + find("").replace("retain list", ""))
}

test "so is one that may start at nil, since that run would gain a retain" {
  start = "branch key, one, two  one: z = nil  jump head(z)  two: retain list"
  expect_no_change(with_borrowed_list(find("")).replace("retain list", start))

  // Here it's the run that misses which would gain.
  done = """
    release list  branch e, miss, hit
    miss: release c  nothing = nil  return nothing
    hit: retain c  release c
    """

  expect left_in("export {find(done).replace("retain list", start)}").in_loops == 2
}

test "so is one whose start has to be retained for another path's sake" {
  start = """
    s = get list.2  retain s  branch key, clear, go
    clear: z = nil  set list.2, z  return s
    go: jump head(s)
    """

  expect_no_change(with_borrowed_list(find("")).replace("retain list  jump head(list)", start))
}

test "so is one whose list's only reference comes in through a block, or by a side entry" {
  start = each(
    "jump go(list)  go(s: owned): jump head(s)",
    "branch key, one, two  one: retain list  release list  jump head(list)  two: jump side(list)",
  )

  step = list_step.replace("jump head(next)", "jump side(next)  side(t: owned): jump head(t)")
  text = find("", step).replace("retain list  jump head(list)", start)
  expect left_in(text).in_loops == 2
}

fn left_in(text: Str) -> Updates { first_tally(text).after }

test "a store in a search's loop, or before its list's release, keeps the cursor owned" {
  store = "z = nil  set list.2, z"
  text = each(find("release list", "{store}  {list_step}"), find("{store}  release list"))
  expect left_in("export {text}").in_loops == 2
}

test "a loop's parameter that never moves is no cursor, and keeps its transfer" {
  expect left_in("export {find("release list", "jump head(c)")}") == Updates {}
}

test "a search may return a second cursor, which trails the first" {
  text = find("release c  release list")
    .replace("jump head(list)", "retain list  jump head(list, list)")
    .replace("head(c: owned)", "head(previous: owned, c: owned)")
    .replace("release c  jump head(next)", "release previous  jump head(c, next)")
    .replace("return c", "return previous")

  expect left_in("export {text}") == Updates { retains: 1, releases: 1 }
}

test "a private search may pass its list round the loop too" {
  text = find("release whole")
    .replace("jump head(list)", "jump head(list, list)")
    .replace("head(c: owned)", "head(whole: owned, c: owned)")
    .replace("head(next)", "head(whole, next)")

  expect left_in(text) == Updates { retains: 1 }
}

test "a search of a list of lists has no updates in either loop" {
  releases = each("release row  release list", "release list  release row")
  text = """
    export fn find(list: owned, key: number) -> object \{
      retain list  jump rows(list)
      rows(row: owned): s = get row.1  retain s  jump head(s)
      head(c: owned): e = is_nil c  branch e, next_row, look
      look: k = load c.0  branch k, done, step
      step: {list_step}
      next_row: release c  rest = get row.2  retain rest  release row  jump rows(rest)
      done: {releases}  return c
    }
    """

  expect left_in(text) == Updates { retains: 1, releases: 1 }
}

test "what was found is retained before its list is given away" {
  text = find("box = new(key, list, list)  release box").replace("done:", "done: retain list")
  expect left_in("export {text}") == Updates { retains: 2, releases: 1 }
}

test "it may be retained on each way into a later loop with two entries" {
  ways = """
    branch key, one, two  one: release list  jump p  two: release list  jump q
    p: jump q  q: branch e, p, out  out:
    """

  expect left_in("export {find(ways)}") == Updates { retains: 2, releases: 2 }
}

test "a field that was found may be retained on just one way into such a loop" {
  text = """
    export fn find(list: owned, key: number) -> object \{
      retain list  jump head(list)
      head(c: owned): {advance}  branch key, again, done
      again: jump head(n)
      done: branch key, {each("one, two", "two, one")}
      one: release list  branch key, hit, p
      hit: return n
      two: release list  jump q
      p: jump q
      q: branch key, p, miss
      miss: release n  z = nil  return z
    }
    """

  expect checked_optimize(parse(text)) succeeds
}

test "a cursor stays owned if it would have its own reference on only one way to a join" {
  sides = """
    branch key, {each("maybe, lost", "lost, maybe")}
    maybe: release list  branch e, miss, hit
    lost: release list  jump miss
    miss: release c  z = nil  return z
    hit:
    """

  expect left_in("export {find(sides)}") == Updates { retains: 1, releases: 2, in_loops: 2 }
}

// A private search whose cursor takes its list's only reference.
fn taking_find(ending: Str) -> Text {
  """
    fn find(list: owned) -> object \{
      jump head(list)
      head(cell: owned): n = load cell.0  branch n, step, found
      step: next = get cell.2  retain next  release cell  jump head(next)
      found: {ending}  return cell
    }
    """
}

test "a search retains only the cell that it returns" {
  tally = first_tally(taking_find("retain cell  release cell"))
  expect tally.after == Updates { retains: 1, releases: 0, in_loops: 0 }
}

test "a search that can end with no updates is left alone, since borrowing would add two" {
  expect_no_change(taking_find(""))
}

// A search that asks an extern about each cell.
fn weighing_find(done: Str, work: Str = "") -> Text {
  """
    export fn find(list: borrowed, key: number) -> object \{
      retain list  jump head(list)
      head(c: owned): k = call weigh(c)  branch k, done, step
      step: {work}  {list_step}
      done: {done}
    }
    extern fn weigh(x: borrowed) -> number no_store
    """
}

// Borrows a search's cursor, and leaves its start and its loop with no updates.
fn with_borrowed_cursor(text: Str) -> Text {
  text
    .replace("retain list", "")
    .replace("c: owned", "c: borrowed from list")
    .replace("retain next  release c", "")
}

test "a search may call an extern that doesn't store, and may set a number" {
  work = each("", "set c.0, key")
  tallies = expect_rewrite(
    weighing_find("return c", work),
    with_borrowed_cursor(weighing_find("retain c  return c", work)),
  )

  expect "{tallies[0]}"
    == "find: retains 2 -> 1, releases 1 -> 0, in loops 2 -> 0, borrowed 0, transfers 0"
}

test "a search that calls an extern which might store is left alone" {
  expect_no_change(weighing_find("return c").replace("no_store", ""))
}

test "so is one that may give its cursor away with its own reference" {
  expect_no_change(
    weighing_find("branch key, hit, wrap  hit: return c  wrap: p = new(c)  return p")
  )
}

test "if that gift has a retain, the cursor is borrowed, and is retained on each side" {
  before = "hit: return c  wrap: retain c  p = new(c)  release c  return p"
  after = "hit: retain c  return c  wrap: retain c  p = new(c)  return p"
  tallies = expect_rewrite(
    weighing_find("branch key, hit, wrap  {before}"),
    with_borrowed_cursor(weighing_find("branch key, hit, wrap  {after}")),
  )

  expect "{tallies[0]}"
    == "find: retains 3 -> 2, releases 2 -> 0, in loops 2 -> 0, borrowed 0, transfers 0"
}

// The parts of a search. DROP stands for the list's release, and IT for what was found.
table Owner | parameter: Str   | prologue: Str              | drop: Str {
  function  | "list: owned"    | ""                         | "release list"
  caller    | "list: borrowed" | ""                         | ""
  maker     | "rest: owned"    | "list = new(key, z, rest)" | "release list"
}

const from_field = "s = get list.2  retain s"

const starts: List<Text> = [
  "retain list  jump head(list)",
  "{from_field}  jump head(s)",
  "{from_field}  branch key, go, stop  stop: release s  DROP  return z  go: jump head(s)",
  "retain list  jump go(list)  go(s: owned): jump head(s)",
  "branch key, one, two  one: retain list  jump head(list)  two: {from_field}  jump head(s)",
]

const advance = "n = get c.2  retain n  release c"
const maybe_advance = "branch k, stay, move  stay: jump on(c)  move: {advance}  jump on(n)"
const step_or_quit = "branch key, step, quit  quit: release c  jump head(z)  step: {list_step}"

table Walk    | found: Str | text: Text {
  list        | "c"        | "branch k, step, done  step: {list_step}"
  tree        | "c"        | "branch k, step, done  step: {tree_step}"
  calls       | "c"        | "retain c  w = call weigh(c)  branch w, step, done  step: {list_step}"
  gives_up    | "c"        | "branch k, on, done  on: {step_or_quit}"
  joins       | "m"        | "{maybe_advance}  on(m: owned): branch key, again, done  again: jump head(m)"
  steps_first | "n"        | "{advance}  e = is_nil n  branch e, done, again  again: jump head(n)"
}

const or_miss = "branch key, hit, miss  miss: release IT"

const endings: List<Text> = [
  "DROP  return IT",
  "retain IT  release IT  DROP  return IT",
  "retain IT  DROP  release IT  return IT",
  "DROP  last = load IT.0  return IT",
  "DROP  jump out  out: return IT",
  "DROP  {or_miss}  return z  hit: return IT",
  "{or_miss}  DROP  return z  hit: DROP  return IT",
  "{or_miss}  DROP  jump out(z)  hit: DROP  jump out(IT)  out(r: owned): return r",
  "{or_miss}  jump out(z)  hit: jump out(IT)  out(r: owned): DROP  return r",
]

fn random_search(edit rng: Rng) -> Text {
  (owner, walk) = (Owner.all[rng.below(Owner.all.size)], Walk.all[rng.below(Walk.all.size)])
  (start, ending) = (starts[rng.below(starts.size)], endings[rng.below(endings.size)])
  mark = if rng.chance(0.5) { "export" } else { "" }
  text = """
    {mark} fn find({owner.parameter}, key: number) -> object \{
      z = nil  {owner.prologue}  {start}
      head(c: owned): k = load c.0  {walk.text}
      done: {ending}
    }
    fn weigh(x: owned) -> number \{ n = load x.0  release x  return n }
    """

  text.replace("DROP", owner.drop).replace("IT", walk.found)
}

test "any search that retains its start has no updates in its loop, and one retain" (seed: u32) {
  set_time_limit(120s)
  var rng = random.new(seed)
  for _ in 0..10 {
    after = left_in(random_search(edit rng))
    expect (after.in_loops, after.retains) == (0, 1)
  }
}

test "a search keeps every rule, wherever its updates are" (seed: u32) {
  set_time_limit(120s)
  var rng = random.new(seed), module = parse(random_search(edit rng))
  for _ in 0..30 {
    changed = mutated(module, edit rng)
    if changed == module or not is_accepted(changed) { continue }
    expect checked_optimize(changed) succeeds
    module = changed
  }
}
