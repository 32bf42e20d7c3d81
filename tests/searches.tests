// Loops that return their cursors.
import refcount { parse }
import ./machine { Options, run }
import ./rules { checked_optimize, expect_no_change, expect_rewrite }

const list_step = "next = get c.2  retain next  release c  jump head(next)"
const tree_step = """
  is_left = less key, k  branch is_left, left, right
  left: l = get c.1  retain l  release c  jump head(l)
  right: {list_step}
  """

fn find(done: Str, step: Str = list_step) -> Text {
  """
    fn find(list: owned, key: number) -> object \{
      retain list  jump head(list)
      head(c: owned): e = is_nil c  branch e, done, look
      look: k = load c.0  same = equal k, key  branch same, done, step
      step: {step}
      done: {done}  return c
    }
    """
}

// The same with no updates but those in `done`.
fn borrowing_find(done: Str, step: Str = list_step) -> Text {
  var text = find("DONE", step).replace("c: owned", "c: borrowed from list")
  for update in ["retain list", "retain next", "retain l", "release c"] {
    text = text.replace(update, "")
  }

  text.replace("DONE", done)
}

fn with_borrowed_list(text: Str) -> Text { text.replace("list: owned", "list: borrowed") }

test "a search of an owned list retains what it found, just before it releases the list" {
  text = find(each("retain c  release c  release list", "release list"))
  _ = expect_rewrite("export {text}", "export {borrowing_find("retain c  release list")}")
  _ = expect_rewrite(text, with_borrowed_list(borrowing_find("retain c")))
}

test "that search runs two updates on 100 cells" {
  text = find("retain c  release c  release list").replace("equal k, key", "less key, k")
  optimized = checked_optimize(parse("export {text}"))
  expect run(optimized.module, Options { size: 100 }).updates == 2
  expect "{optimized.tallies[0]}"
    == "find: retains 3 -> 1, releases 3 -> 1, in loops 2 -> 0, borrowed 0, transfers 0"
}

test "a search of a borrowed list or tree only retains what it found" {
  (mark, step) = (each("", "export "), each(list_step, tree_step))
  _ = expect_rewrite(
    mark + with_borrowed_list(find("", step)),
    mark + with_borrowed_list(borrowing_find("retain c", step)),
  )
}

test "a search that takes its list's only reference is left alone" {
  expect_no_change(each("", "export ") + find("").replace("retain list", ""))
}
