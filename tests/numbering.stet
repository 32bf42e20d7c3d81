// Writes the long, repetitive texts of large modules.

// Repeats a line, with 0, 1 and so on in place of each #, and the next number in place of each #+.
pub fn numbered(count: Size, line: Str) -> Text {
  List.filled_by(count, number => with_number(line, number)).join("\n")
}

// The same lines, from the last to the first.
pub fn numbered_down(count: Size, line: Str) -> Text {
  List.filled_by(count, number => with_number(line, count - 1 - number)).join("\n")
}

pub fn with_number(line: Str, number: Int) -> Text {
  line.replace("#+", "{number + 1}").replace("#", "{number}")
}
