# Notes

## Open questions about the spec
- **What else does the bytecode have?** The spec names only retain and release. This one is in SSA
  form, with mutable fields and direct calls inside one module. It has no finalizers, weak
  references, threads or way to read a count, so a program can't tell when an object is freed.
- **Does "fewer updates" count instructions that are written, or ones that run?** Ones that run.
  Cancelling a pair on one branch can take a release on each of the others, so a function's text can
  gain updates while no run does.
- **Is a cycle of objects a leak?** Not one of the pass's. Counting never frees a cycle, so a program
  that drops one loses the same objects before and after.

## Rules that must always hold
1. No object is released for the last time while it can still be used.
2. No object is leaked: the counts balance on every path, including those that no test runs.
3. An exported function is called just as it was before.
4. My program still computes the same answers.
5. No call of an exported function that returns runs more retains and releases than it did before.
6. A module whose counts are already wrong is refused, and I'm told where.

## Other rules
