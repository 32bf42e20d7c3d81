// Functions that never return. A caller's release after a call to one would never run.
import ./rules { expect_rewrite }

fn server(ending: Str) -> Text {
  """
    export fn main(k: number) -> number \{ c = new(k)  r = call serve(c)  return r }
    fn serve(c: owned) -> number \{ n = load c.0  release c  jump spin  spin: {ending} }
    """
}

test "a function that can't reach a return keeps its parameter owned, and so do its callers" {
  text = server(each("jump spin", "jump spin  out: return n"))
    + "fn start(c: owned) -> number \{ r = call serve(c)  return r }"

  expect expect_rewrite(text, text).all(tally => tally.borrowed.is_empty())
}

test "one that can reach a return borrows it" {
  text = server("branch n, spin, out  out: return n")
  _ = expect_rewrite(
    text,
    text.replace("owned", "borrowed").replace("release c", "").replace("(c)", "(c)  release c"),
  )
}
