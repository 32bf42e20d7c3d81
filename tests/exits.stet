// A module whose transfers would each put a release on many sides of branches.
import ./numbering { numbered }

pub const take_function =
  "export fn take(x: owned) -> number \{ n = load x.0  release x  return n }"

// Its f makes n objects, and hands each to a call in turn. After each call it may leave for one
// cleanup block. Without a prologue, f has 2n updates, and its size is 7n + 2.
pub fn exits(n: Size, parameters: Str = "k: number", prologue: Str = "") -> Text {
  """
    export fn f({parameters}) -> number \{
      {prologue}
      {numbered(n, "x# = new(k)")}
      {numbered(n, "retain x#  r# = call take(x#)  branch r#, cleanup, next#  next#:")}
      jump cleanup
      cleanup: {numbered(n, "release x#")}
      return k
    }
    {take_function}
    """
}
