import ./bytecode { Module }
import ./parser { parse }
import ./problems { Invalid }

fn module_with(body: Str) -> Module { parse("fn f(x: owned, n: number) -> object \{ {body} }") }

fn lowered(module: Module) -> Timeline {
  signatures = Signatures.of(module)
  var lowerer = Lowerer.new()
  lowerer.lower(module.functions[0], signatures) catch fault { fail fault.in_function(module, 0) }
  lowerer.timeline
}

fn verdict(body: Str) -> Text {
  module = module_with(body)
  _ = lowered(module) catch error { return error.message.trim_prefix("fn f, block ") }
  "accepted"
}

test verdict {
  "return x"                                        => "accepted"
  "return x  dead: return x"                        => "accepted"
  "x = nil  return x"                               => "entry, position 0: x is defined twice"
  "return y"                                        => "entry, position 0: y isn't defined on every path to here"
  "y = new(y)  return y"                            => "entry, position 0: y isn't defined on every path to here"
  "branch n, a, b  a: y = nil  jump b  b: return y" => "b, position 0: y isn't defined on every path to here"
  "return n"                                        => "entry, position 0: n is the wrong kind of value"
  "retain x  retain n  return x"                    => "entry, position 1: n is the wrong kind of value"
  "y = add n, x  return x"                          => "entry, position 0: x is the wrong kind of value"
  "y = get n.0  return x"                           => "entry, position 0: n is the wrong kind of value"
  "set n.0, x  return x"                            => "entry, position 0: n is the wrong kind of value"
  "y = call f(n, n)  return y"                      => "entry, position 0: n is the wrong kind of value"
  "branch x, a, a  a: return x"                     => "entry, position 0: x is the wrong kind of value"
  "y = call f(x)  return y"                         => "entry, position 0: the arguments and the parameters differ in number"
  "branch n, a, a  a(y: owned): return y"           => "entry, position 0: the arguments and the parameters differ in number"
  "jump entry(x, n)"                                => "entry, position 0: the first block can't be a target"
}

test "a lender has to be an object from an earlier block" {
  expect verdict("jump a(x)  a(y: borrowed from {each("n", "y")}): return x")
    == "a, position 0: the lender of y isn't an object that's defined before this block"
}

test "positions that are out of range are refused" {
  var module = module_with("return x")
  module.functions[0].blocks[0].exit = :return(2)
  expect lowered(module) fails Invalid { problem: :no_such_value(2), .. }
  module.functions[0].blocks[0].exit = :jump(1, [])
  expect lowered(module) fails Invalid { problem: :no_such_block(1), .. }
  module.functions[0].blocks[0].instructions = [:call(0, 1, [])]
  expect lowered(module) fails Invalid { problem: :no_such_function(1), .. }
  module.functions[0].blocks[0].instructions = [:nil(9)]
  expect lowered(module) fails Invalid { problem: :no_such_value(9), .. }
  module.functions[0].blocks = []
  expect lowered(module) fails Invalid { message: "fn f: it has no blocks", .. }
}

// Of several faults, a definition's comes first, and then the earliest as the blocks are written.
test verdict {
  "jump b  a: return n  b: retain n  jump a" => "a, position 0: n is the wrong kind of value"
  "retain n  jump a  a: x = nil  return x"   => "a, position 0: x is defined twice"
}

// A block that can't be reached may use any value but its own later ones.
test verdict {
  "return x  a: return y  b: y = nil  return y" => "accepted"
  "return x  a: retain y  y = nil  return y"    => "a, position 0: y isn't defined on every path to here"
  "return y  a: y = nil  return y"              => "entry, position 0: y isn't defined on every path to here"
}

test "a timeline leaves out dead blocks, numbers and the updates of nil" {
  timeline = lowered(module_with("""
    y = nil  retain y  m = add n, n  jump b
    a: return x
    dead: jump a
    b: set x.0, m  set x.1, y  jump a
    """))

  expect timeline.spans.map(span => span.block) == [0, 3, 1]
  expect timeline.steps == [
    :nil(2),
    :jump(1, 0),
    :read(0, 0),
    :read(0, 1),
    :call(0, 1),
    :jump(2, 0),
    :call(1, at_exit),
    :finish,
  ]
}

test "the parameters of a block that can't be reached count as numbers, so none is ever borrowed" {
  module =
    module_with("jump live(x)  dead(y: owned, z: borrowed): jump live(y)  live(w: owned): return w")
  expect lowered(module).inputs.map(input => input.passing)
    == [:owned, :number, :number, :number, :owned]
}

test "neither side of a branch can be the first block, even if that has no parameters" {
  sides = each("entry, a", "a, entry")
  module = parse("fn f() -> number \{ n = constant 1  branch n, {sides}  a: return n }")
  expect lowered(module) fails Invalid { problem: :jump_to_entry, .. }
}
