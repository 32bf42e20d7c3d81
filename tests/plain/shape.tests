import /src/parser { parse }

fn module_with(body: Str) -> Module { parse("fn f(x: owned, n: number) -> object \{ {body} }") }

test "a shape leaves out dead blocks, and doesn't count numbers or nil" {
  shapes = shapes_of(module_with("y = nil  jump b  a: return x  dead: jump a  b: jump a"))
  expect shapes[0].order == [0, 3, 1]
  expect shapes[0].is_counted == [true, false, false]
}
