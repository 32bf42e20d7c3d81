// Optimizes large state machines, checks their tallies, and prints how long each took. Some take
// seconds, so there's no limit on time that a busy machine would always meet.
import refcount
import /tests/report { Report }
import /tests/state_machine { state_machine }

const tallies: List<(Size, Text)> = [
  (1000, "retains 333 -> 333, releases 334 -> 334, in loops 666 -> 666, borrowed 0"),
  (10_000, "retains 3333 -> 3333, releases 3334 -> 3334, in loops 6666 -> 6666, borrowed 0"),
  // Its last state moves the cursor, so each state can borrow its own.
  (6000, "retains 2000 -> 1, releases 2001 -> 1, in loops 4000 -> 0, borrowed 1"),
]

fn main() -> u8 {
  var report = Report.new()
  for (n, tally) in tallies {
    report.measure(
      "{n} states",
      refcount.parse(state_machine(n)),
      refcount.optimize,
      optimized => "{optimized.tallies[0]}",
      expected: "f: {tally}, transfers 0",
    )
  }

  report.exit_code()
}
