// How a failure comes to name a line of one of the files.

// This row can't be read, or its customer can't be billed from it on.
pub data BadRow { line: Int, reason: Text }

pub BadRow is Shown {
  fn text(self) -> Text { "line {@line}: {@reason}" }
}

// Does the work, and blames the row at `line` if it fails. It's inline so that a caller's proof
// can see the work.
pub inline fn at_line<T, E: Shown>(line: Int, work: fn() -> T fails E) -> T {
  work() catch e { fail BadRow { line, reason: "{e}" } }
}
