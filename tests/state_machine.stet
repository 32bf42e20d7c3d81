// A function whose loans fail a few at a time, so that the pass audits it again and again.
import ./numbering { with_number }

// Each of its n states passes a cursor to the next state or the one before, and every third first
// moves it to a field. The block after the last state stores, and then reads the cursor.
pub fn state_machine(n: Size) -> Text {
  """
    fn f(x: owned, k: number) -> number \{
      jump s0(x)
      {List.filled_by(n, state).join("\n")}
      s{n}(e: owned): z = nil  set e.1, z  r = load e.0  release e  return r
    }
    """
}

fn state(number: Int) -> Text {
  (move, cursor) = if number % 3 == 2 {
    ("d# = get c#.1  retain d#  release c#", "d#")
  } else {
    ("", "c#")
  }

  lines = """
    s#(c#: owned): {move}  branch k, a#, b#
    a#: jump s#+({cursor})
    b#: jump s{max(number - 1, 0)}({cursor})
    """

  with_number(lines, number)
}
