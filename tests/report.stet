// Times the cases of a script in test/, prints a line for each, and remembers whether any failed.

pub type Report { time_limit: Duration?, has_failed: Bool = false }

// With a limit, each case has to take less than that by the clock.
pub fn Report.new(time_limit: Duration? = none) -> Report { Report { time_limit } }

// Only the work is timed. The case passes if its result is described just as expected.
pub fn Report.measure<Input, Output, E>(
  edit self,
  title: Str,
  take input: Input,
  work: fn(take Input) -> Output fails E,
  describe: fn(Output) -> Text,
  expected: Str,
) fails E {
  start = Clock.monotonic()
  output = work(input)
  elapsed = Clock.monotonic() - start
  found = describe(output)
  Console.print("{title}: {found}, in {elapsed.ms()} ms")
  if found != expected { @add_failure(title, "expected {expected}") }
  if @time_limit is some(limit) and elapsed >= limit { @add_failure(title, "the limit is {limit}") }
}

pub fn Report.add_failure(edit self, title: Str, reason: Str) {
  Console.print("{title}: FAILED, {reason}")
  @has_failed = true
}

pub fn Report.exit_code(self) -> u8 { u8(@has_failed) }
