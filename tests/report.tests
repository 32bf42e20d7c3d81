import tasks

// Measures one case that should answer 7 within 2 s, and then one that does.
fn exit_code_after(answer: Int, seconds: Int) -> u8 {
  var report = Report.new(time_limit: 2s)
  for case in [(answer, seconds), (7, 0)] {
    report.measure("a case", case, answer_late, found => "{found}", expected: "7")
  }

  report.exit_code()
}

fn answer_late(take case: (Int, Int)) -> Int {
  (answer, seconds) = case
  _ = tasks.sleep(Duration.from_seconds(seconds))
  answer
}

test exit_code_after {
  7, 1 => 0
  8, 1 => 1
  7, 2 => 1
}
