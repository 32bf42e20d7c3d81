# Notes

## Open questions about the spec
- **What else does the bytecode have?** The spec names only retain and release. This one is in SSA
  form, with mutable fields and direct calls inside one module. It has no finalizers, weak
  references, threads or way to read a count, so a program can't tell when an object is freed.
- **Does "fewer updates" count instructions that are written, or ones that run?** Ones that run.
  Cancelling a pair on one branch can take a release on each of the others, so a function's text can
  gain updates while no run does, and nothing limits that. If 100 objects are given away in turn, with
  an exit to one shared cleanup block after each, 300 updates become 5,050. With 10,000 objects, the
  call takes 3.4 GB. The alternative is to give up transfers once they add too much code.
- **May one field hold an object at one time and a number at another?** No, but `check` can't tell,
  since fields have no declared types. In `y = get x.1  retain y  set x.1, n  m = load y.0  release y`,
  the pass removes the pair. If the runtime's `set` releases what was there, y is then used after it's
  freed, and if it doesn't, y was always leaked. The alternatives are to declare fields' types, or to
  let a number's `set` end loans too, which keeps the updates in each loop that changes a counter.
- **Is a cycle of objects a leak?** Not one of the pass's. Counting never frees a cycle, so a program
  that drops one loses the same objects before and after.

## Rules that must always hold
1. No object is released for the last time while it can still be used.
2. No object is leaked: the counts balance on every path, including those that no test runs.
3. An exported function is called just as it was before.
4. My program still computes the same answers.
5. No call of an exported function that returns runs more retains and releases than it did before.
6. A module whose counts are already wrong is refused, and I'm told where.

## Other rules
- An object may be freed at a different time: sooner after a transfer, or later if it's passed to a
  parameter that's now borrowed, since the caller releases it after the call.
- A function's parameter stays owned if a `new`, `set` or `return` takes it, or if it's passed to a
  parameter that stays owned.
- A loop's cursor that's given away stays owned if borrowing it could add an update to some run.
- A store to any field ends the loans from all fields.
- A parameter that's declared borrowed never becomes owned.
- If one side of a branch needs a release and leads straight to a join, it gets a new block at the
  function's end, labeled like `entry_to_done`.
- A block that can't be reached has to be well formed. Otherwise it's left as it is, and isn't tallied.
- Nothing may jump to a function's first block, whose label in the text form is `entry`.
- `print` writes names and labels as they are. So the text of a module that was built directly only
  reads back if they're distinct, and made of ASCII letters, digits and underscores.
