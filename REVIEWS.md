# Reviews

## 2027-01-08, at 1054729
One small bug, in the tally. No module that keeps README.md's rules came back wrong.

### Bug: the tally reports a transfer that the pass didn't make
Give the demo this module:

    fn pair(x: owned) -> object { retain x  p = new(x, x)  return p }

- **Right answer:** `transfers 0`. The tally counts "the last uses that became transfers", and this function comes back exactly as it was written. It already gave x away. So does `retain x  p = new(x)  q = new(p, x)  return q`, which gets 0, as does the ticket's `evolve`.
- **What it did:** `pair: retains 1 -> 1, releases 0 -> 0, in loops 0 -> 0, borrowed 0, transfers 1`.

`call two(x, x)` and `jump j(x, x)` do the same, if both parameters stay owned. Optimizing the result reports the transfer again. The code that's returned is right.

### Gaps for the owner to decide
Each was tried, and none is counted as a bug. README.md or NOTES.md names the first four.

1. **A number that's `set` over an object.** With p borrowed, `y = get p.1  retain y  set p.1, k  n = load y.0  release y` passes `check`, and loses its pair. If the runtime releases what the field held, the load may then read a freed object.
2. **A host that lends an object from a field.** An export with p and y borrowed loses the pair in `retain y  z = nil  set p.1, z  n = load y.0  release y`. If the host passes p's field as y, with no reference of its own, that was safe before the pass and isn't after.
3. **A loop through two modules.** The export `ping` tail-calls a private `step`, which tail-calls another module's `pong` with a new object, which tail-calls `ping`. Linked and then optimized, all three keep their jumps. Optimized apart, `ping` gains `release s` after its call, so each turn keeps a frame and an object, with no warning. Optimizing again after the link doesn't mend it.
4. **A looping call to a parameter declared `borrowed`.** `t = new(m)  r = call evolve(t)  release t  return r` keeps its release, and so gets no jump. This is NOTES.md's open question.
5. **A loop that returns through a shared block.** End `evolve`'s step with `r = call evolve(t)  jump out(r)`, where `out` only returns its parameter. By the ticket that's no tail call, so it gains `release t`, and keeps an object alive for each turn.
6. **A cursor that takes its list's only reference.** An export that walks its owned list from `jump head(x)` keeps both updates on each turn. With `retain x` before the loop and `release x` after it, it keeps none there.
7. **Very large functions take a minute or more,** where `check` takes under 0.2 s. The time grows with the square of n, or a little faster.

| One function | `optimize` | In README.md? |
|-|-|-|
| n states that pass one owned cursor to the next state or the one before. States 2, 5, 8 and so on move it to a field. The last stores, and then reads it. | 2.6 s at 10,000, and 98 s at 50,000 | No |
| n states that each move the cursor to a field, and go to the next state or the first | 0.4 s at 10,000, and 61 s at 100,000 | Up to 10,000 |
| n objects that are made, and then put in one `new` | 0.2 s at 64,000, and 66 s at a million | Up to 100,000 |

### What else was tried, with no finding
- About 220,000 random modules from a new generator, with loops, stores, declared loans and damaged counts. Two in five had looping calls, and 16,000 came from a version that adds enough exits to pass the limit on added code. A separate interpreter ran 1.4 million calls before and after, and found no early free, leak, changed behavior or gained update. No looping call gained an update, or kept one without a parameter declared `borrowed`. The tallies' retains, releases and borrowed parameters were right.
- The same modules on the code from before looping calls. Those with no looping call came back the same.
- Declaring `borrowed` each parameter that now stays owned, and isn't passed to another owned one. In about 27,000 tries, all but 58 left a release after a looping call. In the six of those that I read, the argument came through a block's parameter that stays owned, which the rules allow.
- Optimizing twice, one core against four, and 3,000 modules as one. Reversing the functions changed which parameter is borrowed in 3 modules of 30,000, which no rule forbids.
- 150,000 texts that were cut short, or had swapped names or stray marks, with no panic. Also keywords as names, a brace in a comment and the extreme numbers.
- Linking a module with itself, and with an export that breaks its `no_store`.
- About 25 shapes at up to 64,000 parts, and 1,500 random state machines, for time.

## 2027-01-08, second review, at 70ed612
No new bug. The tally bug above is still there. This review used the package from another project, and looked mostly at `link`, `interface`, modules that are built directly, and savings that the pass misses.

### More gaps for the owner to decide
Each was seen, and none is counted as a bug. README.md or NOTES.md allows the first four, and neither promises every possible saving.

1. **An extern that finds no export links with no warning, and its `no_store` goes unchecked.** A client declares `w` as `no_store`, and loses the pair in `y = get p.1  retain y  n = call w(p)  m = load y.0  release y`. The library's `w` overwrites that field, but its `export` was left off. `link` succeeds, keeps the extern and renames the library's `w`. If a host later supplies a `w` that stores, the load may read a freed object.
2. **An object that's passed to a call which never returns is no longer freed.** A private `serve(c: owned)` loads from c, releases it and then loops forever. It comes back borrowing c, and its caller's `release c` follows the call. So a server would keep its start-up data for good.
3. **Modules that link all at once may not link in stages.** Of 11,290 random lists that linked, 219 had a leading part that was refused. Either two externs' marks differed, or a `no_store` relied on an export that came later.
4. **An interface doesn't read back if an export is named like `List.map`.** README.md's way to make a header, by `print` and `parse`, then fails at the dot.
5. **A variable that's passed to a block only to be released gets no transfer.** `retain x  p = new(x)  jump out(x)`, with `out(v: owned): release v  return p`, comes back unchanged. The same shape in a loop keeps both updates on each turn. If `out` has no parameter and releases x, both go. This matters to a compiler that passes every variable in scope to each block.
6. **An exported search that returns its cursor keeps both updates on each turn.** `find(list: owned)` retains list for its cursor c, and ends with `retain c  release c  release list  return c`. Its tally has `in loops 2 -> 2`, where the same function gets `2 -> 0` if it's private. So the retain that helps in the first review's gap 6 doesn't help here.
7. **One run of the pass may leave savings that a second finds.** Optimizing again removed more retains in 861 of 9,000 random modules, and borrowed another parameter in 29.

### What else was tried, with no finding
- 6.8 million built modules, each made from the one before by random edits, and mended until `check` took it. They had jumps between any blocks, declared loans and blocks that can't be reached. None made `optimize` panic, changed its interface or failed to read back. None gained an update on any path, as judged by tests/gains.stet.
- `link` against a separate version written for this review, on 20,000 lists, both as given and partly optimized. They had clashing names, rings through several modules and each kind of refusal. The interfaces of those that linked were compared too.
- `check` against a separate checker that follows every path, on 135,000 modules with a moved or dropped instruction or an added store. They always agreed, and refused 49,000.
- 80,000 built modules with odd names, most of them damaged too, by positions up to 2^32 - 1 or missing parts. No call panicked, and all four calls refused alike. The 22,000 that passed printed as README.md says, and read back with random spacing, CR LF and comments that look like code, also in texts of 8 MB.
- The tally's updates in loops, and that blocks which can't be reached stay as they are, on 9,000 modules.
- Both of README.md's programs, an empty text, an empty list of modules, and the line number of a mistake on line 100,001.
- 23 shapes at up to 50,000 parts, for time, such as cleanup ladders, dispatch loops, long headers and rings of modules. The slowest passes one value through n blocks, each of which may leave for one last block. It took 5 s at 50,000.
