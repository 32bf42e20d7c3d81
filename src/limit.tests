import /tests/exits { exits }
import ./parser { parse }

expect most_updates(parse(exits(17)).functions[0]) == 138

fn limit_for(body: Str) -> Int {
  most_updates(parse("fn f(x: owned, n: number) -> number \{ {body} }").functions[0])
}

test limit_for {
  "return n"                                       => 1
  "release x  return n"                            => 3
  "y = new(x, n)  return n"                        => 2
  "m = call f(x, n)  return m"                     => 4
  "jump a(x, n)  a(y: owned, m: number): return m" => 4
  "return n  dead: retain x  jump dead"            => 4
}
