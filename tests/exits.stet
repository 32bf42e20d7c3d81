// A module whose transfers would each put a release on many sides of branches.

pub const take_function =
  "export fn take(x: owned) -> number \{ n = load x.0  release x  return n }"

// Its f makes n objects, and hands each to a call in turn. After each call it may leave for one
// cleanup block. Without a prologue, f has 2n updates, and its size is 7n + 2.
pub fn exits(n: Size, parameters: Str = "k: number", prologue: Str = "") -> Text {
  """
    export fn f({parameters}) -> number \{
      {prologue}
      {numbered(n, "x# = new(k)")}
      {numbered(n, "retain x#  r# = call take(x#)  branch r#, cleanup, next#  next#:")}
      jump cleanup
      cleanup: {numbered(n, "release x#")}
      return k
    }
    {take_function}
    """
}

// Repeats a line, with 0, 1 and so on in place of each #.
pub fn numbered(count: Size, line: Str) -> Text {
  List.filled_by(count, i => line.replace("#", "{i}")).join("\n")
}
