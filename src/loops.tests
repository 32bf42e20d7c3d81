import ./analysis { analyze }
import ./parser { parse }

// Names the values that are found for the loop whose head is labeled `head`.
fn touched(body: Str, budget: Int = 100) -> Text {
  module = parse("fn f(a: borrowed, b: borrowed, c: borrowed, n: number) -> number \{ {body} }")
  (function, timeline) = (module.functions[0], copy analyze(module).timelines[0])
  head = timeline.spans.find_where(span => function.blocks[span.block].label == "head")
    else panic("the body has that label")

  top = timeline.spans[head].loop_top else return "no loop"
  var loops = LoopSearch.new()
  loops.begin(timeline)
  if not loops.search(timeline, u32(head), top, budget) { return "gave up" }
  Set.of(loops.touched).keys().sorted().map(value => function.value_names[value]).join(" ")
}

const nested = """
  jump outer
  outer: retain a  release a  jump head
  head: branch n, body, done
  body: retain b  release b  jump head
  done: retain c  release c  branch n, outer, end
  end: return n
  """

expect touched(nested) == "b"
expect touched(nested, budget: 4) == "gave up"

test "a loop with two entries also counts what's given away on the way to either" {
  body = """
    retain a  retain c  branch n, l, r
    l: release a  jump head
    r: box = new(a)  release box  jump body
    head: branch n, body, done
    body: retain b  release b  jump head
    done: release c  return n
    """

  expect touched(body) == "a b"
}
