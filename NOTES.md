# Notes

## Open questions about the spec
None.

## Rules that must always hold
1. No object is released for the last time while it can still be used.
2. No object is leaked: the counts balance on every path, including those that no test runs.
3. An exported function is called just as it was before. The pass never changes a module's interface, or
   an extern's declaration.
4. My program still computes the same answers.
5. No call of an exported function that returns runs more retains and releases than it did before.
6. A module whose counts are already wrong is refused, and I'm told where.
7. No function gains more written updates than its size.
8. If `check` accepts a module whose functions have distinct plain names, its printed text reads back
   as the same program, but for the names and numbering of values and the labels.
9. Whatever `link` returns passes `check`.
10. Modules that link still link once any of them are optimized apart. The joined program then computes
    the same answers, with no early free, no leak and no more updates run.
11. A looping call that had nothing between it and its `return` never gains an update there. That
    includes a call that only loops once my modules are joined, when I optimize them apart.
12. A function that comes back as it was written has no transfers in its tally.

## Other rules
These are the ones that neither SPEC.md nor README.md gives.

### When objects are freed
- An object may be freed sooner than it was, after a transfer or at a looping call, or later, if it's
  passed to a parameter that's now borrowed. A program can't tell, since the bytecode has no finalizers,
  weak references, threads or way to read a count.
- A program that drops a cycle loses the same objects before and after the pass.

### What's borrowed
- A parameter that's declared borrowed never becomes owned.
- A function's parameter stays owned if a `new`, `set` or `return` takes it, or if it's passed to a
  parameter that stays owned.
- A parameter stays owned for a looping call's sake even if that call has to keep a release for another
  parameter.
- In a function that can't reach a `return`, the blocks' parameters can still be borrowed.
- A loop's cursor that's given away stays owned if borrowing it could add an update to some run. Only
  for one that's returned does the retain of its starting point count as a saving.
- A search's cursor is borrowed even if a transfer of the list would be cheaper for a run that stops at
  the first cell. A loop's parameter that never moves is no cursor, and gets the transfer.

### Where updates go
- "Fewer updates" counts those that run, within the limit of rule 7.
- A function that would pass that limit gives up all the savings that put releases on the sides of its
  branches, and not just enough of them.
- A search that releases its list before it chooses whether to return its cursor retains the cursor
  either way.
- If one side of a branch needs a release and leads straight to a join, it gets a new block at the
  function's end, labeled like `entry_to_done`.
- In a tally, an instruction or a jump counts as at most one transfer of each object, and as none if it
  already took the function's last reference, however many times it names that object.

### A module's form
- A block that can't be reached has to be well formed. Otherwise it's left as it is, and isn't tallied.
  It does count in its function's size.
- Nothing may jump to a function's first block.
- `check` refuses an extern that's exported or has blocks. As in any function, its parameters have to be
  distinct values, and none can be `borrowed from` another.

### Linking
- A text can't use one name twice, even for externs. A built module can, and `link` treats those
  functions as it would if they were in different modules.
- When `link` asks whether an export might store, an extern's calls go to the first export of its name,
  even if their parameters differ, or else to the first extern of its name, with that one's mark.
- An interface's extern has only its parameters as values, numbered from 0.
