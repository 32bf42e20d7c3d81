import ./analysis { analyze }
import ./parser { parse }

// Names the values that are found for the loop whose head is labeled `head`.
fn touched(body: Str) -> Text {
  module = parse("fn f(a: borrowed, b: borrowed, c: borrowed, n: number) -> number \{ {body} }")
  (function, timeline) = (module.functions[0], copy analyze(module).timelines[0])
  head = timeline.spans.find_where(span => function.blocks[span.block].label == "head")
    else panic("the body has that label")

  top = timeline.spans[head].loop_top else return "no loop"
  var loops = LoopSearch.new(), holdings = Holdings.new()
  holdings.reset(timeline.caller)
  for value in 0..u32(3) { holdings.add(value, 0) }
  loops.begin(timeline)
  loops.find(timeline, u32(head), top, holdings)
  Set.of(loops.touched).keys().sorted().map(value => function.value_names[value]).join(" ")
}

const nested = """
  jump outer
  outer: retain a  release a  jump head
  head: branch n, body, done
  body: retain b  release b  jump head
  done: retain c  release c  branch n, outer, end
  end: return n
  """

expect touched(nested) == "b"

test "a loop that's too long to search counts the blocks after it, but not those before" {
  long = nested.replace("body:", "body:" + " retain b  release b".repeat(100))
  expect touched(long) == "b c"
}

test "a loop with two entries also counts what's given away on the way to either" {
  body = """
    retain a  retain c  branch n, l, r
    l: release a  jump head
    r: box = new(a)  release box  jump body
    head: branch n, body, done
    body: retain b  release b  jump head
    done: release c  return n
    """

  expect touched(body) == "a b"
}
