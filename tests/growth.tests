// The limit on the updates that a function gains.
import refcount { Tally, Updates }
import ./exits { exits }
import ./numbering { numbered }
import ./toolbox { first_tally }

fn updates_left(tally: Tally) -> Size { tally.after.retains + tally.after.releases }

test "a function that's within the limit keeps all its transfers" {
  (n, releases) = each((17, 136), (18, 153), (19, 171))
  tally = first_tally(exits(n))
  expect (tally.after, tally.transfers) == (Updates { releases }, n)
}

test "a shared cleanup block doesn't take a function past the limit" {
  expect first_tally(exits(20)).after == Updates { retains: 19, releases: 19 }
  expect updates_left(first_tally(exits(100))) <= 802
}

const list_loop = """
  retain list  jump head(list)
  head(cell: owned): is_end = is_nil cell  branch is_end, done, step
  step: rest = get cell.2  retain rest  release cell  jump head(rest)
  done: release cell
  """

test "a loop keeps its savings in a function that gives up its transfers" {
  tally = first_tally(exits(100, "k: number, list: borrowed", list_loop))
  expect updates_left(tally) <= 818 and tally.after.in_loops == 0
}

test "a transfer that puts no release on a side is always kept" {
  both_sides = """
    y = new(k)  branch k, left, right
    left: retain y  a = call take(y)  jump join
    right: retain y  b = call take(y)  jump join
    join: release y
    """

  // The third is x0's, which comes before any exit.
  tally = first_tally(exits(100, prologue: both_sides))
  expect (tally.after, tally.transfers) == (Updates { retains: 99, releases: 99 }, 3)
}

test "a function may just reach the limit, and code that can't be reached counts in its size" {
  (constants, left) = each((6, 190), (5, 38))
  padding = "jump on  dead: {numbered(constants, "c# = constant 0")}  return k  on:"
  expect updates_left(first_tally(exits(20, prologue: padding))) == left
}

// It retains x 30 times, and then each of 30 sides puts all those references in a new object.
fn wide_objects(prologue: Str, before_new: Str = "", after_new: Str = "") -> Text {
  side = "{before_new}  y# = new(k{", x".repeat(30)})  {after_new}  return y#"
  """
    export fn f(k: number, list: borrowed) -> object \{
      {prologue}  {numbered(30, "retain x")}
      {numbered(29, "branch k, side#, next#  side#: {side}  next#:")}
      {side.replace("#", "")}
    }
    """
}

test "retains are copied to many sides, since the fields that take them count in the size" {
  tally = first_tally(wide_objects("{list_loop}  x = get list.1"))
  expect tally.after == Updates { retains: 900 }
}

const cursor = "retain list  jump next(list)  next(x: owned):"

test "a block's parameter is still borrowed when its retains are copied" {
  expect first_tally(wide_objects(cursor, after_new: "release x")).after == Updates { retains: 900 }
}

test "such a parameter is retained for its last gift too" {
  expect first_tally(wide_objects(cursor, before_new: "release x")).after
    == Updates { retains: 900 }
}

test "such a parameter's lender is transferred once only a needless pair is left" {
  prologue = "box = new(k)  retain box  jump next(box)  next(x: owned):"
  ending = "retain box  t# = new(box)  release t#  retain x  release x  release x  release box"
  expect first_tally(wide_objects(prologue, after_new: ending)).transfers == 30
}

// One of the sides does the work, and then they all join.
fn switch(name: Str, sides: Size, work: Str) -> Text {
  side = "branch k, {name}#, not_{name}#  {name}#: {work}  jump {name}  not_{name}#:"
  "{numbered(sides - 1, side)}  {work.replace("#", "")}  jump {name}  {name}:"
}

test "many such parameters and their lenders keep within the limit too" {
  (cursors, boxes) = (numbered(20, ", x#".repeat(6)), numbered(20, ", box#"))
  tally = first_tally("""
    export fn f(k: number) -> number \{
      {numbered(20, "box# = new(k)  retain box#  retain box#  jump to#(box#)  to#(x#: owned):")}
      {numbered(20, "retain x#  ".repeat(7))}
      {switch("first", 20, "y# = new(k{cursors})  release y#  {numbered(20, "release x#")}")}
      {switch("second", 100, "z# = new(k{boxes})  release z#")}
      {numbered(20, "retain x#  release x#  release x#  release box#")}
      return k
    }
    """)

  // Each of the first 20 sides has 120 fields to retain, and the boxes are all transferred.
  expect (tally.before.retains, tally.after.retains) == (200, 2400)
}
