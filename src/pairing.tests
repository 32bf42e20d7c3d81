import ./analysis { Analysis, analyze }
import ./bytecode { Module }
import ./limit { extent_of }
import ./parser { parse }
import ./printer { print }

fn module_with(body: Str, last_blocks: Str = "") -> Module {
  parse("""
    fn f(x: owned, b: borrowed, n: number) -> number \{ {body} return n {last_blocks} }
    fn eat(a: owned) -> number \{ n = load a.0  release a  return n }
    fn clear(a: borrowed) -> number \{ z = nil  set a.1, z  n = load a.0  return n }
    fn both(a: owned, b: borrowed) -> number \{ release a  n = load b.0  return n }
    """)
}

// This runs the pairing alone, so no parameter becomes borrowed.
fn expect_pairing(before: Str, after: Str, transfers: Size = 0, new_blocks: Str = "") {
  var module = module_with(before)
  Analysis { timelines, signatures, .. } = analyze(module)
  var pairer = Pairer.new(), owners = Owners.new()
  size = extent_of(module.functions[0]).size
  expect pairer.cancel_pairs(edit owners, edit module.functions[0], timelines[0], signatures, size)
    == transfers
  expect print(module) == print(module_with(after, new_blocks))
}

test "a pair goes if the function, its caller or an object is another owner" {
  expect_pairing("retain x  m = load x.0  release x  release x", "m = load x.0  release x")
  expect_pairing(
    "release x  retain b  m = call clear(b)  release b",
    "release x  m = call clear(b)",
  )
  expect_pairing(
    "y = get x.1  retain y  m = load y.0  release y  release x",
    "y = get x.1  m = load y.0  release x",
  )
}

test "one retain pairs with a release on each branch" {
  expect_pairing(
    "retain b  branch n, l, r  l: release b  jump j  r: release b  jump j  j: release x",
    "branch n, l, r  l: jump j  r: jump j  j: release x",
  )
}

test "only the last use becomes a transfer" {
  expect_pairing(
    "retain x  k = call eat(x)  retain x  m = call eat(x)  release x",
    "retain x  k = call eat(x)  m = call eat(x)",
    transfers: 1,
  )
}

test "a transfer on one branch moves the release to the other" {
  expect_pairing(
    "branch n, l, r  l: retain x  m = call eat(x)  jump j  r: jump j  j: release x",
    "branch n, l, r  l: m = call eat(x)  jump j  r: release x  jump j  j:",
    transfers: 1,
  )
}

test "a branch straight to the join gets a block for its release, with an unused label" {
  expect_pairing(
    "branch n, entry_to_j, j  entry_to_j: retain x  m = call eat(x)  jump j  j: release x",
    "branch n, entry_to_j, entry_to_j_3  entry_to_j: m = call eat(x)  jump j  j:",
    transfers: 1,
    new_blocks: "entry_to_j_3: release x  jump j",
  )
}

test "a lent value is retained only on the branch that gives it away" {
  expect_pairing(
    "retain b  branch n, l, r  l: m = call eat(b)  jump j  r: release b  jump j  j: release x",
    "branch n, l, r  l: retain b  m = call eat(b)  jump j  r: jump j  j: release x",
  )
}

test "an object isn't transferred while a field is on loan from it" {
  expect_pairing(
    "y = get x.1  retain y  retain x  k = call eat(x)  m = load y.0  release y  release x",
    "y = get x.1  retain x  k = call eat(x)  m = load y.0  release x",
  )
}

test "a field that has to be retained anyway doesn't hold up its object's transfer" {
  rest = "m = load y.0  c = call clear(b)  e = is_nil y  release y"
  expect_pairing(
    "y = get x.1  retain y  retain x  k = call eat(x)  d = load y.0  release x  {rest}",
    "y = get x.1  retain y  k = call eat(x)  d = load y.0  {rest}",
    transfers: 1,
  )
}

test "updates that are needed stay where they are" {
  body = each(
    "y = get x.1  retain y  release x  m = load y.0  release y",
    "y = get x.1  retain y  k = call clear(b)  m = load y.0  release y  release x",
    "y = get b.1  retain y  k = call clear(y)  release y  release x",
    "retain x  m = call both(x, x)  release x",
    "jump a  a: retain x  m = call eat(x)  branch n, a, done  done: release x",
    "branch n, l, j  l: m = load x.0  jump j  j: release x",
  )

  expect_pairing(body, body)
}

test "a block can gain more updates than it loses" {
  expect_pairing(
    "retain b  retain b  jump a  a: k = call eat(b)  e = is_nil x  m = call eat(b)  release x",
    "jump a  a: retain b  k = call eat(b)  e = is_nil x  retain b  m = call eat(b)  release x",
  )
}
