import ./checker { check }
import /src/parser { parse }
import ./timeline { timeline_of }

fn cut_up(body: Str) -> Stretches {
  module = parse("fn f(x: owned, n: number) -> number \{ {body} return n }")
  analysis = check(module)
  stretches_of(timeline_of(module, analysis, 0, module.functions[0]), analysis.shapes[0])
}

test "a second reference starts no stretch" {
  stretches = cut_up("retain x  release x  release x")
  expect stretches.flow.node_count == 1
  expect stretches.boundaries.map(boundary => boundary.cause) == [:last_release]
}

test "a loop's head starts a stretch that follows itself" {
  stretches = cut_up("jump head  head: branch n, head, done  done: release x")
  expect stretches.flow.to_lists() == [[1], [1]]
}

test "a field's uses fall to its object until that's released" {
  stretches = cut_up("y = get x.1  retain y  a = load y.0  release x  b = load y.0  release y")
  expect stretches.uses.last_items(2) == [Use { own: 1, keeper: 0 }, Use { own: 1, keeper: 1 }]
}
