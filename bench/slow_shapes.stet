// Prints a module for each of README.md's slow shapes, after a comment that names it.
import /tests/exits { exits, take_function }
import /tests/numbering { numbered, numbered_down }
import /tests/state_machine { state_machine }

// It's large enough for the square to be most of the work, and small enough for valgrind.
const n = 4000

fn main() {
  step = "retain x#  release x#"
  nest = numbered(n, "jump h#  h#: branch k, a#, b#  a#:") + numbered_down(n, " jump h#  b#:")
  shapes: List<(Text, Text)> = [
    ("held_across_joins", holding(numbered(n, "branch k, a#, b#  a#: {step}  jump b#  b#:"))),
    ("held_across_loops", holding(numbered(n, "jump a#  a#: {step}  branch k, a#, b#  b#:"))),
    ("nested_loops", holding(nest)),
    ("chain_released_early", chain_released_early()),
    ("chain_passed_to_one_block", chain_passed_to_one_block()),
    ("shifting_loop", shifting_loop(1000)),
    ("state_machine", state_machine(1000)),
    ("state_machine_that_borrows", state_machine(6000)),
    ("exits", exits(n)),
    ("nested_exits", holding(nested_exits(), ending: "release x#")),
    ("nested_exits_with_no_transfers", holding(nested_exits())),
    ("two_paths", holding(two_paths(), ending: "release x#")),
    ("passed_through_blocks", passed_through_blocks()),
    ("held_at_once", holding("")),
  ]

  for (name, text) in shapes { Console.print("// {name}\n{text}") }
}

// The body runs while x0, x1 and so on are held.
fn holding(body: Str, ending: Str = "u# = is_nil x#  release x#") -> Text {
  objects = numbered(n, "x# = new(k)")
  "fn f(k: number) -> number \{ {objects} {body} {numbered(n, ending)} return k } {take_function}"
}

fn chain_released_early() -> Text {
  """
    export fn f(p: owned, k: number) -> number \{
      x0 = get p.1  retain x0  {numbered(n, "x#+ = get x#.1")}
      release p  {numbered(n, "u# = is_nil x#")}  release x0  return k
    }
    """
}

const last_block = "last(e: owned): r = load e.0  release e  return r"

fn chain_passed_to_one_block() -> Text {
  links = numbered(n, "x#+ = get x#.1  branch k, a#, b#  a#: retain x#+  jump last(x#+)  b#:")
  "fn f(x0: borrowed, k: number) -> number \{ {links} return k  {last_block} }"
}

fn passed_through_blocks() -> Text {
  blocks = numbered(n, "branch k, a#, b#  a#: jump last(x#)  b#: jump s#(x#)  s#(x#+: owned):")
  "fn f(x0: owned, k: number) -> number \{ {blocks} jump last(x{n})  {last_block} }"
}

fn shifting_loop(count: Size) -> Text {
  """
    fn f(p: borrowed, k: number) -> number \{
      {numbered(count + 1, "retain p")}  jump head({numbered(count, "p,")} p)
      head({numbered(count, "x#: owned,")} oldest: owned): branch k, step, done
      step: release oldest  t = new()  jump head(t{numbered(count, ", x#")})
      done: {numbered(count, "release x#")}  release oldest  return k
    }
    """
}

const gift = "retain x#  r# = call take(x#)"

fn nested_exits() -> Text {
  "{numbered(n, "{gift}  branch k, j#, b#  b#:")} {numbered_down(n, "jump j#  j#:")}"
}

fn two_paths() -> Text {
  """
    branch k, given, kept
    given: {numbered(n, gift)}  {numbered(n, "branch k, j#, a#  a#:")}  jump end
    kept: {numbered(n, "branch k, j#, b#  b#:")}  jump end
    {numbered(n, "j#: jump end")}  end:
    """
}
