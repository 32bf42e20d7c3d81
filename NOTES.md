# Notes

## Open questions about the spec
- **Should a `new`'s fields count in a function's size?** They don't, going by the ticket's cases. So
  a function can pass the limit with no release on any side: if 30 retains come before 30 sides that
  each put those references in a `new`, the pass would write 900. The ticket says that such objects
  keep their savings, but rule 7 comes first, so they lose them (see below). If fields counted, no
  object would have to.

## Rules that must always hold
1. No object is released for the last time while it can still be used.
2. No object is leaked: the counts balance on every path, including those that no test runs.
3. An exported function is called just as it was before.
4. My program still computes the same answers.
5. No call of an exported function that returns runs more retains and releases than it did before.
6. A module whose counts are already wrong is refused, and I'm told where.
7. No function gains more written updates than its size.
8. If `check` accepts a module whose functions have distinct plain names, its printed text reads back
   as the same program, but for the names and numbering of values and the labels.

## Other rules
- The bytecode has no finalizers, weak references, threads or way to read a count, so a program can't
  tell when an object is freed.
- "Fewer updates" counts those that run, within the limit of rule 7.
- A cycle isn't the pass's leak. A program that drops one loses the same objects before and after.
- A number may not be `set` over an object. That's the compiler's duty, and setting a number ends no
  loan.
- A function that would pass the limit gives up all the savings that put releases on the sides of its
  branches, and not just enough of them.
- If it would still pass the limit, each object that would gain more updates than it adds to the size
  keeps its updates where they were written, even pairs in loops. The others keep their savings.
- An object may be freed at a different time: sooner after a transfer, or later if it's passed to a
  parameter that's now borrowed, since the caller releases it after the call.
- A function's parameter stays owned if a `new`, `set` or `return` takes it, or if it's passed to a
  parameter that stays owned.
- A loop's cursor that's given away stays owned if borrowing it could add an update to some run.
- A store to any field ends the loans from all fields.
- A parameter that's declared borrowed never becomes owned.
- If one side of a branch needs a release and leads straight to a join, it gets a new block at the
  function's end, labeled like `entry_to_done`.
- A block that can't be reached has to be well formed. Otherwise it's left as it is, and isn't tallied.
  It does count in its function's size.
- Nothing may jump to a function's first block, whose label in the text form is `entry`.
