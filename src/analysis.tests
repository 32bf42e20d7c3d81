import /tests/verification { is_verified }
import ./parser { parse }

const callees = """
  fn look(a: borrowed) -> number \{ n = load a.0  return n }
  fn clear(a: borrowed) -> number \{ z = nil  set a.1, z  n = load a.0  return n }
  fn drop_first(a: owned, b: borrowed) -> number \{ release a  n = load b.0  return n }
  """

fn verdict(body: Str) -> Text {
  module = parse("fn f(x: owned, b: borrowed, n: number) -> number \{ {body} return n } {callees}")
  _ = analyze(module) catch error {
    expect not is_verified(module)
    return error.problem.name
  }

  expect is_verified(module)
  "accepted"
}

// Counts.
test verdict {
  "release x"                                => "accepted"
  ""                                         => "leaked"
  "release x  release x"                     => "not_owned"
  "release x  release b"                     => "not_owned"
  "y = new(x, x)  release y"                 => "not_owned"
  "release x  retain x  release x"           => "may_be_freed"
  "z = nil  release z  y = new(z, x)  release y" => "accepted"
  "branch n, a, c  a: release x  jump c  c:" => "unbalanced"
  "release x  jump a  a: retain b  branch n, a, c  c: release b" => "unbalanced"
}

// Loans.
test verdict {
  "y = get x.1  z = get y.1  m = load z.0  release x"       => "accepted"
  "y = get x.1  release x  m = load y.0"                    => "may_be_freed"
  "y = get x.1  z = get y.1  retain y  release x  m = load z.0  release y" => "accepted"
  "y = get b.1  set b.1, x  m = load y.0"                   => "may_be_freed"
  "y = get x.1  k = call look(b)  m = load y.0  release x"  => "accepted"
  "y = get x.1  k = call clear(b)  m = load y.0  release x" => "may_be_freed"
  "y = get x.1  k = call clear(y)  release x"               => "may_be_freed"
  "k = call drop_first(x, x)"                               => "may_be_freed"
  "y = get x.1  k = call drop_first(x, y)"                  => "may_be_freed"
  "y = get x.1  jump a  a: m = load y.0  k = call clear(b)  branch n, a, c  c: release x" => "may_be_freed"
  "jump a  a: y = get x.1  jump d  d: m = load y.0  k = call clear(b)  branch n, a, c  c: release x" => "accepted"
}

// Borrowed parameters of blocks.
test verdict {
  "jump a(x)  a(y: borrowed from x): m = load y.0  release x"        => "accepted"
  "jump a(b)  a(y: borrowed from x): m = load y.0  release x"        => "accepted"
  "jump a(x)  a(y: borrowed from x): release x  m = load y.0"        => "may_be_freed"
  "jump a(x)  a(y: borrowed): release x"                             => "not_lent"
  "z = get b.1  set b.1, x  jump a(z)  a(y: borrowed):"              => "not_lent"
  "z = get b.1  jump a(z)  a(y: borrowed): set b.1, x  m = load y.0" => "may_be_freed"
}

test "a refusal names the place and the value" {
  module = parse("fn f(x: owned) -> number \{ jump a  a: release x  n = load x.0  return n }")
  expect analyze(module) fails Invalid {
    message: "fn f, block a, position 1: x may have been freed",
    ..,
  }
}
