import /src/parser { parse }

fn module_with(body: Str) -> Module { parse("fn f(x: owned, n: number) -> object \{ {body} }") }

fn verdict(body: Str) -> Text {
  module = module_with(body)
  _ = shapes_of(module) catch error { return error.message.trim_prefix("fn f, block ") }
  "accepted"
}

test verdict {
  "return x"                                        => "accepted"
  "return x  dead: return x"                        => "accepted"
  "x = nil  return x"                               => "entry, position 0: x is defined twice"
  "return y"                                        => "entry, position 0: y isn't defined on every path to here"
  "y = new(y)  return y"                            => "entry, position 0: y isn't defined on every path to here"
  "branch n, a, b  a: y = nil  jump b  b: return y" => "b, position 0: y isn't defined on every path to here"
  "return n"                                        => "entry, position 0: n is the wrong kind of value"
  "retain x  retain n  return x"                    => "entry, position 1: n is the wrong kind of value"
  "y = add n, x  return x"                          => "entry, position 0: x is the wrong kind of value"
  "y = get n.0  return x"                           => "entry, position 0: n is the wrong kind of value"
  "set n.0, x  return x"                            => "entry, position 0: n is the wrong kind of value"
  "y = call f(n, n)  return y"                      => "entry, position 0: n is the wrong kind of value"
  "branch x, a, a  a: return x"                     => "entry, position 0: x is the wrong kind of value"
  "y = call f(x)  return y"                         => "entry, position 0: the arguments and the parameters differ in number"
  "branch n, a, a  a(y: owned): return y"           => "entry, position 0: the arguments and the parameters differ in number"
  "jump entry(x, n)"                                => "entry, position 0: the first block can't be a target"
}

test "a lender has to be an object from an earlier block" {
  expect verdict("jump a(x)  a(y: borrowed from {each("n", "y")}): return x")
    == "a, position 0: the lender of y isn't an object that's defined before this block"
}

test "positions that are out of range are refused" {
  var module = module_with("return x")
  module.functions[0].blocks[0].exit = :return(2)
  expect shapes_of(module) fails Invalid { problem: :no_such_value(2), .. }
  module.functions[0].blocks[0].exit = :jump(1, [])
  expect shapes_of(module) fails Invalid { problem: :no_such_block(1), .. }
  module.functions[0].blocks[0].instructions = [:call(0, 1, [])]
  expect shapes_of(module) fails Invalid { problem: :no_such_function(1), .. }
  module.functions[0].blocks[0].instructions = [:nil(9)]
  expect shapes_of(module) fails Invalid { problem: :no_such_value(9), .. }
  module.functions[0].blocks = []
  expect shapes_of(module) fails Invalid { message: "fn f: it has no blocks", .. }
}

test "a shape leaves out dead blocks, and doesn't count numbers or nil" {
  shapes = shapes_of(module_with("y = nil  jump b  a: return x  dead: jump a  b: jump a"))
  expect shapes[0].order == [0, 3, 1]
  expect shapes[0].is_counted == [true, false, false]
}
