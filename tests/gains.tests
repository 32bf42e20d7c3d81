import /src/parser { parse }

// The numbers say how many updates are before a loop, in it, and in a function that's called last.
fn module_with(counts: (Int, Int, Int)) -> Module {
  update = "retain x  "
  parse("""
    export fn f(x: borrowed, n: number) -> number \{
      {update.repeat(counts.0)} jump head
      head: branch n, body, done
      body: {update.repeat(counts.1)} jump head
      done: m = call g(x, n)  return m
    }
    fn g(x: borrowed, n: number) -> number \{ {update.repeat(counts.2)} return n }
    """)
}

fn gains(before: (Int, Int, Int), after: (Int, Int, Int)) -> Bool {
  function_that_gains(module_with(before), module_with(after)) is not none
}

test gains {
  (1, 1, 1), (1, 1, 1)  => false
  (0, 0, 1), (1, 0, 0)  => false
  (0, 0, 1), (2, 0, 0)  => true
  (0, 9, 0), (1, 0, 0)  => true
  (99, 0, 0), (0, 1, 0) => true
}
