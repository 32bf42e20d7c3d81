// The tally's count of the last uses that became transfers.
import ./rules { expect_rewrite }

fn pair(body: Str) -> Text {
  """
    fn pair(x: owned) -> object \{ {body}  return p }
    export fn two(a: owned, b: owned) -> object \{ p = new(a, b)  return p }
    """
}

const double_uses: List<Text> = [
  "p = new(x, x)",
  "p = call two(x, x)",
  "jump j(x, x)  j(a: owned, b: owned): p = new(a, b)",
]

test "a use that already took the last reference is no transfer, though it names the object twice" {
  text = pair("retain x  {each(double_uses)}")
  expect "{expect_rewrite(text, text)[0]}"
    == "pair: retains 1 -> 1, releases 0 -> 0, in loops 0 -> 0, borrowed 0, transfers 0"
}

test "if a release followed that use, it's one transfer" {
  use = each(double_uses)
  tallies = expect_rewrite(pair("retain x  retain x  {use}  release x"), pair("retain x  {use}"))
  expect "{tallies[0]}"
    == "pair: retains 2 -> 1, releases 1 -> 0, in loops 0 -> 0, borrowed 0, transfers 1"
}

test "a looping call that took the last reference for a parameter that's now borrowed is none" {
  text = """
    fn f(b: borrowed, n: number) -> number \{
      x = get b.1  retain x  branch n, again, done
      again: retain x  r = call g(x, x)  return r
      done: z = nil  set b.1, z  m = load x.0  release x  return m
    }
    fn g(kept: owned, seen: owned) -> number \{ release seen  r = call outside(kept)  return r }
    export fn start(b: borrowed, n: number) -> number \{ r = call f(b, n)  return r }
    extern fn outside(x: owned) -> number no_store
    """

  after = text.replace("again: retain x", "again:").replace("release seen", "")
  expect expect_rewrite(text, after.replace("seen: owned", "seen: borrowed"))[0].transfers == 0
}
