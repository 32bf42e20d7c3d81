import ./analysis { analyze }
import /src/parser { parse }

fn first_timeline(text: Str) -> Timeline {
  module = parse(text)
  timeline_of(module, analyze(module), 0, module.functions[0])
}

test "a borrowed argument is read after all that the callee and its callees do" {
  timeline = first_timeline("""
    fn f(a: owned, b: borrowed) -> object \{ c = call g(b, a)  return c }
    fn g(x: borrowed, y: owned) -> object \{ z = call h(x, y)  return z }
    fn h(x: borrowed, y: owned) -> object \{ set x.1, y  z = nil  return z }
    """)

  expect timeline.steps.map(step => step.event) == [
    :enter(0),
    :own(0),
    :lend_throughout(1),
    :read(0),
    :give(0),
    :store,
    :read(1),
    :own(2),
    :read(2),
    :give(2),
    :finish,
  ]
}

test "a store in a loop comes after a value from outside it, and before one from inside" {
  timeline = first_timeline("""
    fn f(x: borrowed, n: number) -> number \{
      outside = get x.1  jump head
      head: inside = get x.1  branch n, body, done
      body: nothing = nil  set x.1, nothing  jump head
      done: return n
    }
    """)

  outside = timeline.steps.find_where(step => step.event is :lend(2, _)) else panic("it's lent")
  inside = timeline.steps.find_where(step => step.event is :lend(3, _)) else panic("it's lent")
  expect outside < timeline.last_store_before[each(1, 2, 3)] < inside
}

test "writing a number isn't a store" {
  timeline = first_timeline("fn f(x: borrowed, n: number) -> number \{ set x.0, n  return n }")
  expect not timeline.steps.any(step => step.event is :store)
}
