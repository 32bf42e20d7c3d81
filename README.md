# refcount
This is a Stet package for the compiler of a language that counts references. Such a compiler writes a `retain` each time an object gains an owner, and a `release` each time it loses one. Many of those *updates* are needless, and in an inner loop they cost a lot of time.

You give the package a module of bytecode. It returns a module that does the same work with fewer updates, and a tally of what it did to each function. It saves them in three ways:
- It finds the parameters that are only *borrowed*, which means that another owner keeps their objects alive. That includes a loop's variable that walks along a list.
- It turns an object's last use into a *transfer*, which hands over the function's own reference in place of a new one.
- It cancels the pairs of updates that another owner makes unnecessary, across branches and loops.

Exported functions are called just as they were before.

## A first example
Make an empty project, and add the package to it. These commands assume that the package is in a folder called refcount, and that you start in the folder above it.

    stet new parcels tool empty
    cd parcels
    stet add ../refcount local/refcount

Replace src/main.stet with this program. In a Stet string, `\{` stands for a plain brace.

```stet
import local/refcount

const source = """
  export fn wrap(item: owned) -> object \{
    retain item
    grams = call weight(item)
    retain item
    parcel = new(grams, item)
    release item
    return parcel
  }

  fn weight(item: owned) -> number \{
    grams = load item.0
    release item
    return grams
  }
  """

fn main() {
  optimized = refcount.optimize(refcount.parse(source))
  Console.print(refcount.print(optimized.module))
  for tally in optimized.tallies { Console.print("{tally}") }
}
```

Now `stet run` prints the module with no updates left, and then the tallies:

    export fn wrap(item: owned) -> object {
      grams = call weight(item)
      parcel = new(grams, item)
      return parcel
    }

    fn weight(item: borrowed) -> number {
      grams = load item.0
      return grams
    }
    wrap: retains 2 -> 0, releases 1 -> 0, in loops 0 -> 0, borrowed 0, transfers 1
    weight: retains 0 -> 0, releases 1 -> 0, in loops 0 -> 0, borrowed 1, transfers 0

`weight` only reads its item, so it now borrows it, and `wrap` transfers its own reference to the parcel. A tally counts the updates that are written in a function before and after the pass, and how many of those are inside loops. Then it counts the function's parameters that became borrowed, and the last uses that became transfers.

For a larger example, run the demo from this package's folder. It optimizes demo/lists.rc, or a file that you name. On a list of 100 items, that sample runs 900 updates before the pass and 100 after.

    stet build demo/main.stet -o tmp/demo && tmp/demo

## The calls
| Call | What it does |
|-|-|
| `optimize(module)` | Returns the new module and a `Tally` for each function. It fails just when `check` does. |
| `check(module)` | Fails with an `Invalid` that says where the module is malformed, could use a freed object or could leak. |
| `interface(module)` | Returns a module with an extern for each export. It fails just when `check` does. |
| `link(modules)` | Joins modules, optimized or not, into one. It fails with a `LinkError` that names a module and a function. |
| `parse(text)`, `print(module)` | Read and write the text form. A compiler can build a `Module` directly, from the types in src/bytecode.stet. |

## The bytecode
A module is a list of functions. An *export* can be called from outside the module, by code that's called the *host*. An *extern* is declared with no body, since that's outside the module. The other functions are private.

A function is a list of blocks, and in the text form the first one's label is `entry`. It's in SSA form, so each value is defined once, and blocks take parameters. A value is a number or an object. The function holds some number of references to each object value. That number has to be the same on every path into a block, and 0 once the function returns. An instruction that *takes* a reference uses up one of them.

| Instruction | Ownership |
|-|-|
| `retain x`, `release x` | Adds or drops one reference. |
| `x = new(a, b)` | Takes a reference to each object, and gives one to x. |
| `y = get x.1` | Lends the object in a field, with no reference. |
| `n = load x.0`, `n = is_nil x` | Only reads x. `load` is for a field that holds a number. |
| `set x.1, y` | If y is an object, this is a *store*: it takes a reference to y, and releases what was there. |
| `r = call f(a, b)` | Takes a reference for each `owned` parameter, and gives one to an object result. |
| `x = nil` | None. This x needs no updates, and any that it has are removed. |
| `n = constant 5`, `n = add a, b` | None. There are also `subtract`, `multiply`, `less` and `equal`. |
| `jump label(a, b)` | Takes a reference for each `owned` parameter. |
| `branch n, if_nonzero, if_zero` | None. Its targets have no parameters. |
| `return x` | Takes a reference to an object. |

A parameter is `number`, `owned` or `borrowed`. An owned one comes with a reference, and a borrowed one is kept alive by the function's caller. A block's parameter can also be `borrowed from x`, if each argument is x or was reached through x's fields.

A *loan* lets a function use an object with no reference of its own, because a *lender* keeps it alive. A borrowed parameter is on loan, and so is the result of a `get`. A function's borrowed parameter lasts for the whole call. Any other loan lasts while its lender is alive, and ends at the next store, or call that might store. A store to any field ends the loans from all fields, and setting a number ends none. An extern might store, unless it's marked `no_store`.

The pass relies on three things that `check` can't see. Without them, it may remove a pair that was needed.
- A host holds a reference of its own to each borrowed argument until the call returns. One in a field isn't enough, since the call may overwrite that field.
- A number is never `set` over an object.
- An extern keeps its declaration. `link` checks that for those which it finds an export for.

## What's proved, checked and tested
It's proved that the pass changes nothing but ownership. A proved verifier checks on every call that the result frees nothing too soon and leaks nothing, under the assumptions below. That the result runs no more updates than before, and computes the same answers, is only tested.

The claims on `optimize`, `interface` and `link`, in refcount.stet, are about every call that returns a module. That a call does return one, and doesn't refuse or panic, is only tested.

### Proved
- An exported function keeps its position, its name, its kind of result, its parameters and their conventions.
- The pass leaves an extern just as it was, in the same position.
- The pass changes nothing but ownership. No function or block is lost or moved, and each block keeps all its other instructions, in order. A parameter can only go from owned to borrowed. An exit stays as it was, except that a side of a branch may go through a new block, which has only releases and jumps to the old target.
- An interface has one extern for each export, in order, with its name, its conventions and its kind of result. Whether it's marked `no_store`, and its parameters' names, are only tested.

### Checked on every call
No run of `optimize`'s result uses a freed object, and none that returns leaks one, so long as your compiler, your host and your externs keep the rules on this page. `optimize` panics if its verifier refuses any function. The proof is that whatever the verifier accepts is safe on a model machine with real counts, for every heap, path and depth of calls. After a call, each object's count is exactly the host's references, those that externs keep, the result, and the fields of live objects. The verifier trusts nothing that the pass or `check` works out, so a bug in those can cause a panic, but not an unsafe result.

That the result is well formed, and that no function has gained more updates than its [size](#the-limit-on-added-code), are also checked on every call. So is that whatever `link` returns passes `check`. But `check` itself, and the code that checks the form and counts the size, are only tested.

The verifier's proof stops here:
- It's about the machine in src/model, whose counts never overflow. Your runtime has to behave as that does, and your host has to keep to the conventions, with its own reference to each borrowed argument.
- Leaks are counted when a call returns, so the claim doesn't cover one that never does. That `check` refuses a loop which leaks on each turn is only tested.
- Fields have no declared types. The proof says nothing past a `set` of a number over an object. Nothing checks that a field exists, that it holds the kind that's read or written, or that its object isn't nil. That's up to your compiler.
- A cycle's objects own each other, so they don't count as leaked.
- It covers one module at a time. A wrong `no_store` can make a caller use a freed object, and it's only tested that `link` refuses an extern which doesn't match its export. `link` doesn't run the verifier, so the proof covers a joined module only once that's optimized.
- It assumes that each extern keeps its declaration, as [What an extern has to do](#what-an-extern-has-to-do) spells out.

### Only tested
- `optimize` ends without a panic on each module that `check` accepts, and refuses the others as `check` does.
- `check` refuses just the modules that are malformed or have wrong counts, and says where. It's compared with the verifier, and with a checker that follows every path, on randomly damaged modules.
- Programs compute the same results. That should follow from the claims, but the model has no arithmetic. So random modules are run before and after the pass, on an interpreter.
- No call that returns runs more updates than before. For each random module, and for the whole benchmark, the test covers all paths at once.
- The pass removes the updates that this page says it does. Nothing proves that it removes any.
- Blocks that can't be reached are left alone.
- The tallies are right. Each transfer in one is a use that takes the function's last reference now, and didn't before. So a function that comes back as it was written has none.
- The text form is read and written as this page says. Printed text reads back as the same program, whatever its values and blocks are called.
- Every module, tally, text and refusal is the same as that of the *plain version*, a slower and simpler one in tests/plain. The two are compared on random, reshaped, crowded and damaged input, and on the whole benchmark.

These rules, which the later sections explain, are only tested too:
- A function gives up savings only if it would pass the limit, and then only those that NOTES.md names.
- A looping call has its `return` straight after it, but for the releases that a parameter declared `borrowed` needs. One that had nothing there gains nothing. A parameter stays owned for a looping call's sake only if it has to, and a tail call that doesn't loop is treated as any other call.
- A function that can't reach a `return` keeps its parameters owned, and frees as much as it did before.
- A search that retains its start has no updates in its loop. That's tried on random mixes of owners, starts, walks and endings.
- But for looping calls, an extern's callers are optimized just as an export's are, and optimizing never changes an interface.
- `link` keeps, renames and refuses the functions that it should. It's compared with a plain version, on random programs that are cut into modules and damaged.
- Modules that link still link once any of them are optimized apart, and then compute the same results, with no early free, no leak and no more updates. A call that loops once they're joined, and had nothing before its `return`, gains nothing there.
- Time and memory stay within limits, for the large shapes in test/large.stet. So does the time to link test/many_modules.stet's 10,000 modules, and to optimize test/long_loops.stet's rings.

## Externs and linking
In the text form, an extern is written as below. To build one directly, give a `Function` an `extern` and no `blocks`.

    extern fn keep(x: owned, slot: number) -> number
    extern fn weigh(x: borrowed) -> number no_store

It's called as an export is. It may keep references of its own, drop them in later calls, and call exports back. It might store, unless it's marked `no_store`, which promises that no store happens during the call, even in a callback. An export *might store* if a block of it that can be reached has a store, or calls something that might store. `interface` marks all the others.

This program optimizes two modules apart, and then links them. You can run it in place of the first example.

```stet
import local/refcount

const library_source = """
  export fn weigh(item: borrowed) -> number \{
    grams = load item.0
    return grams
  }
  """

const client_source = """
  export fn peek(parcel: borrowed) -> number \{
    item = get parcel.1
    retain item
    grams = call weigh(item)
    release item
    return grams
  }
  """

fn main() {
  library = refcount.optimize(refcount.parse(library_source)).module

  // extern fn weigh(item: borrowed) -> number no_store
  header = refcount.print(refcount.interface(library))
  client = refcount.optimize(refcount.parse("{header}\n{client_source}")).module

  Console.print(refcount.print(refcount.link([client, library])))
}
```

That prints `peek` with no updates, and then `weigh`. If `weigh` later gains a store, linking it with the same client fails:

    module 0, fn weigh: it's marked no_store, but the export might store

`link` keeps the functions in order, and adds and removes no updates.
- An extern with an export's name goes, and its calls go to that export. Of the other externs, the first of each name stays.
- A private function keeps its name unless an export, an extern or an earlier private function has it. Then it gets `_` and its new position, and does so again while that's a name which another function keeps.

It refuses the earliest module that `check` refuses, as `invalid`. Then it refuses the earliest function that has one of these problems, with the first that fits. Parameters' names never matter.

| Problem | The function is |
|-|-|
| `second_export` | an export with the name of an earlier export |
| `differs_from_export` | an extern whose parameters or result differ from its export's |
| `export_might_store` | an extern marked `no_store`, whose export might store once all the modules are joined |
| `differs_from_first_extern` | an extern with no export, whose parameters, result or mark differ from the first of that name |

An extern that finds no export isn't refused, and nothing checks its `no_store`. Modules that link all at once may not link in stages, since a mark can rely on an export that comes later.

### What an extern has to do
The verifier's proof assumes that each extern keeps its declaration. An extern may do anything to the heap, so long as these hold when it returns:
- It took one reference from its caller for each owned argument, and gave one to an object result. Each other change to a count goes with a field, or with a reference that the externs keep. So it never drops a reference of its callers', or one that the host holds for a borrowed argument.
- It returned a number, if that's its result.
- If it's marked `no_store`, no store happened to an object that existed before the call.

In return, its borrowed arguments are proved to stay alive until it returns. A callback counts as a call from a host, so the proof covers it if the extern holds a reference of its own to each borrowed argument that it passes. What an extern keeps and never drops doesn't count as a leak.

## The finer rules
NOTES.md has a few more, along with the rules that must always hold.

### How long an argument is held
When a parameter becomes borrowed, its caller releases the argument after the call. So if no block of a function that can be reached ends in `return`, its owned parameters stay owned, for its callers and in the tally. A server that releases its start-up data, and then loops forever, still frees it.

An argument may still be held for the whole of any other call, however long that runs. That includes a function whose `return` is never taken, or only comes after a call that never ends.

### Looping calls
A *tail call* is a call, in a block that can be reached, whose result that same block returns, with nothing between but retains and releases. It's a *looping call* if it calls its own function, or one that leads back to that function by tail calls alone. Both are judged on the module as you gave it. One module can't tell what an extern does, so each extern, whatever its mark, counts as tail-calling each export of the module. A loop through several modules then keeps its jumps when they're optimized apart.

A looping call comes back with its `return` straight after it, so that your back end can make it a jump. What you released in between is released before the call, or transferred to it:

    retain t                        release s
    r = call evolve(t)              r = call evolve(t)
    release t              ->       return r
    release s
    return r

A parameter stays owned if borrowing it would leave a release after a looping call. It's then like any other owned one, for its callers and in the tally. That's decided for each parameter, so a loop that only walks a list still borrows it, while the new state that it makes on each turn stays owned. A looping call can lend nil and its function's borrowed parameters. It can lend their fields too, unless a store might run between the `get` and the call's end.

There's one exception. If you declared a parameter `borrowed`, and a reference of the calling function's keeps its argument alive, that reference is still released after the call. Any sooner, and the argument could be freed. Declare the parameter `owned` to get the jump.

Other calls, including tail calls that don't loop, get no special treatment, and may gain a release after them. A call whose result is returned by a later block is no tail call.

### Searches
A *cursor* is a loop's parameter that moves from field to field, along a list or down a tree. A *search* is a loop that may return its cursor. The loop loses its updates, and the search retains only what it returns, if all of these hold:
- On each way into the loop, the starting point is retained for the cursor.
- The list has another owner for the whole loop. That's the caller, or one value from before the loop that the function still holds.
- Nothing stores.

That goes for exported and private functions, for owned and borrowed lists, and whether the cursor is returned with its own reference or with a new one. If the function releases the list first, the cursor is retained just before that:

      retain list                               jump head(list)
      jump head(list)                         head(c: borrowed from list):
    head(c: owned):                   ->        ...
      ...                                     done:
    done:                                       retain c
      release list                              release list
      return c                                  return c

A search stays as it is if borrowing its cursor could add an update to some run. So one that's returned with its own reference stays owned if it takes the list's only reference, may start at a `nil`, or starts at a field whose retain another path needs.

A few unusual endings also keep the cursor owned:
- On a path that doesn't return it, it's given away with its own reference, or used after the list's release.
- The list is released before the choice of what to return, and either that's between two cursors, or a side that drops the cursor first joins a path on which it couldn't be returned.
- Inside an outer loop, it's passed with its own reference to a block's parameter that stays owned.
- It's used after the list's release, but before that of an outer cursor which it came from.

### Names in the text form
A *plain* name is one or more ASCII letters, digits and underscores. In each function, the value at the lowest position with a given plain name keeps it. `print` writes any other value with `_` for each character that isn't allowed. Then it adds `_` and the value's position, and does so again while that's a name which another value keeps. So `x`, `x` and `x.addr` print as `x`, `x_1` and `x_addr_2`. Labels follow the same rule, apart from values, and the first block counts as `entry`. Modules and refusals keep the names that you gave.

Functions' names are printed as they are, since hosts link by them. So the text only reads back if those are plain and distinct.

## Limits
### The limit on added code
A transfer on one side of a branch can take a release on each of the others, so a function's text can gain updates while no run does. It never gains more than its *size*, which is one for each instruction, each exit, each field of a `new`, and each argument of a call or jump, as it was given. A function that would pass that limit isn't refused. It gives up the savings that add the code (NOTES.md says which), and its tally describes what's returned.

### Savings that the pass misses
It doesn't promise every possible saving, and a second run may find more.
- A loop whose cursor takes the only reference to an export's list keeps its updates. Retain the list before the loop, and release it after, to lose them.
- An object that's passed to a block only to be released there gets no transfer before that jump. This matters if your compiler passes every variable in scope to each block.

## Speed
All the calls share a large module's functions among the cores, and give the same answers on any number of them. The benchmark is a program of 5.2 million instructions in 30,041 functions, which is 130 MB of text.

    stet build bench/main.stet -o tmp/bench && tmp/bench > tmp/program.rc
    tmp/bench tmp/program.rc > /dev/null

| | `parse` | `optimize` | `print` | Peak memory |
|-|-|-|-|-|
| Four cores | 0.10 s | 0.26 s | 0.06 s | 560 MB |
| One core | 0.3 s | 0.9 s | 0.15 s | 550 MB |
| The plain version | 0.9 s | 5.1 s | 0.6 s | 1,050 MB |

About 390 MB of that is the `Module` itself, and freeing it takes another 0.12 s.

On four cores, `check` and `interface` each take 0.09 s on that program. `link` takes 0.22 s, since it checks its result too. It joins 10,000 small modules in about 20 ms, and 300,000 in under a second.

A ring of 100,000 functions that loop by tail calls is optimized in about 0.1 s.

### Slow shapes
Some shapes of a single function still cost the square of their size:

| Shape | n = 4,000 | n = 10,000 |
|-|-|-|
| n objects held across n joins or loops | 10 ms | 70 ms and 40 MB. At 100,000, it's 9 s and 2.5 GB. |
| n loops inside one another, with n objects held | 0.2 s | 1.6 s |
| A chain of n `get`s, if its first object is released early or each link is passed to one block | 70 ms | 0.4 s |
| A loop that shifts n variables along by one on each turn | 0.3 s | 1.7 s |
| n states that each pass an owned cursor to the next state or the one before. Every third moves it to a field, and the last stores and then reads it. | 0.4 s | 2 to 3 s. At 20,000, it's 11 to 14 s. |
| n transfers, each followed by an exit to one block | 15 ms | 50 ms and 20 MB. At 100,000, it's 5 s and 150 MB. |
| The same, with the exits' joins inside one another | 60 ms | 0.4 s and 110 MB |
| Those nested joins, if the objects are used after them, so that there are no transfers | 0.7 s and 600 MB | 6 to 8 s and 3.7 GB |
| n objects held on two paths that share n joins | 80 ms and 100 MB | 0.4 s and 500 MB |

Passing one value through 50,000 blocks, each of which may leave for one last block, takes 5 to 8 s.

The verifier also keeps what's held in a sorted list, so a function that holds 100,000 objects at once can take 0.5 s, and one that holds a million can take a minute.

## Working on the package
The plain version in tests/plain has all the calls but `interface`, and is easier to read first. In src/, start with optimizer.stet.

| In src/ | Its job |
|-|-|
| outline, lexer, names, parser, printer, spellings | Find where each function's text starts, and read and write the functions. |
| signatures, flow, dominators, lowering | Check a function's form, and cut it down to a *timeline* of what matters to ownership. |
| walk, holdings, owners, stores, checker | Follow a timeline, track what keeps each value alive, and refuse wrong counts. |
| derivations, searches, lenders | Find where each object comes from, which loops return their cursors, and what each block's parameter could be borrowed from. |
| looping | Mark the looping calls, so that a walk puts their releases before them, and find the parameters that they keep owned. |
| candidates, gifts, demands | Number the parameters that might be borrowed, and find those that are given away, or would leave a release after a call that loops or can't return. |
| borrowing, audit, payments | Borrow all the others. Take that back for those that outlive their loans, and for searches that a loan could give more updates. |
| cutter, loops, stretches, boundaries, pairing | Find where a reference is really needed, and write back only the updates for that. |
| transfers, tally | Count what the pass did. |
| limit, fitting | Count those updates first, and give up savings until they're within the limit. |
| verifier, ledger, loans, hints, route | Check each finished function again, straight from its bytecode. |
| analysis, optimizer, batches, prefetch | Run those stages over a whole module. |
| interface, linker | Declare a module's exports as externs, and join modules. |
| changes, model/ | Say what the claims mean, and prove that the ownership rules are safe. Start with model/machine. |

A .tests file in src/ tests the module beside it. The suites in tests/ test the whole package, and share the checks in tests/toolbox.tests. The scripts in test/ run the large inputs. These commands prove the claims, and run all of those:

    stet prove --thorough
    stet test --thorough --scripts

Those only notice a large loss of speed. So after a change to src/, run slow/instructions.sh too, which needs valgrind and takes over a minute. It fails if the benchmark or one of the slow shapes runs over 1% more processor instructions than at an earlier commit, which it names, or gives another answer.

Some code is written twice on purpose. tests/plain, tests/path_checker.tests, the interpreter in tests/machine.tests, the verifier, src/model and the spec functions each check other code. Don't merge any of them with what it checks, since a slip would then change both.
