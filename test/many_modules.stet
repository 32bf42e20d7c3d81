// Links a long chain of modules within a limit on time, and prints how long that took. An argument
// sets their number.
import refcount { Module }
import /tests/report { Report }

fn main() -> u8 {
  count = Env.args().first()?.to_int() else 10_000
  cases: List<(Text, Text, Text)> = [
    ("a chain", "", "{2 * count} functions, {count} marked"),
    (
      "a chain that ends in a store",
      "z = nil  set x.1, z",
      "module 0, fn f1: it's marked no_store, but the export might store",
    ),
  ]

  var report = Report.new(time_limit: 2s)
  for (title, last_work, expected) in cases {
    report.measure(title, chain(count, last_work), verdict, text => text, expected)
  }

  report.exit_code()
}

fn verdict(take modules: List<Module>) -> Text {
  linked = refcount.link(modules) catch error { return "{error}" }
  marked = refcount.interface(linked).functions.count(function => function.extern?.no_store == true)
  "{linked.functions.size} functions, {marked} marked"
}

// Each module's export calls its own helper, and then the next module's export.
fn chain(count: Int, last_work: Str) -> List<Module> {
  List.filled_by(count, i => {
    is_last = i == count - 1
    refcount.parse("""
      {if is_last { "" } else { "extern fn f{i + 1}(x: borrowed) -> number no_store" }}
      fn helper(x: borrowed) -> number \{
        {if is_last { last_work } else { "" }}  n = load x.0  return n
      }
      export fn f{i}(x: borrowed) -> number \{
        n = call helper(x)  {if is_last { "" } else { "m = call f{i + 1}(x)" }}  return n
      }
      """)
  })
}
