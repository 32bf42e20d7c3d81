import /tests/exits { exits }
import ./parser { parse }

expect extent_of(parse(exits(17)).functions[0]) == Extent { size: 121, updates: 34 }

fn function_with(body: Str) -> Function {
  parse("fn f(x: owned, n: number) -> number \{ {body} }").functions[0]
}

fn size_and_updates(body: Str) -> (Int, Int) {
  Extent { size, updates } = extent_of(function_with(body))
  (size, updates)
}

test size_and_updates {
  "return n"                                       => (1, 0)
  "release x  return n"                            => (2, 1)
  "y = new(x, n)  return n"                        => (4, 0)
  "m = call f(x, n)  return m"                     => (4, 0)
  "jump a(x, n)  a(y: owned, m: number): return m" => (4, 0)
  "return n  dead: retain x  jump dead"            => (3, 1)
}

expect Extent { size: 1, updates: 1 }.allows(function_with("retain x  release x  return n"))
expect not Extent { size: 1, updates: 0 }.allows(function_with("retain x  release x  return n"))
