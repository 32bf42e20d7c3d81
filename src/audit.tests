import ./analysis { Analysis, analyze }
import ./parser { parse }

// Assumes that each block's owned parameters are borrowed, and names those that one walk refuses.
fn Auditor.failures_in(edit self, first_argument: Str) -> List<Text> {
  module = parse("""
    fn f(p: borrowed, n: number) -> number \{
      {first_argument}  jump one(x)
      one(a: owned): branch n, keep, change
      keep: jump two(a)
      change: release a  retain p  jump two(p)
      two(b: owned): jump three(b)
      three(c: owned): m = load c.0  release c  return m
    }
    """)

  Analysis { timelines, signatures, .. } = analyze(module, finds_searches_and_lenders: true)
  var timeline = copy timelines[0], owners = Owners.new()
  for edit input in timeline.inputs {
    if input.passing == :owned { input.passing = :newly_borrowed }
  }

  failed = @failed_loans(edit owners, timeline, signatures)
  failed.map(input => module.functions[0].value_names[timeline.inputs[input].value])
}

// With a walk for each link, a long chain would take quadratic time.
test "one walk finds a whole chain of failed loans, and the next function doesn't inherit them" {
  var auditor = Auditor.new()
  expect auditor.failures_in("x = new()") == ["a", "b", "c"]
  expect auditor.failures_in("x = get p.1  retain x").is_empty()
}
