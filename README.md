# refcount
A Stet package that removes needless `retain` and `release` instructions from a module of bytecode. It
- finds the parameters that are only borrowed, including a loop's cursor,
- turns last uses into transfers of ownership, and
- cancels the pairs that another owner makes unnecessary, across branches and loops.

Add it to your project with `stet add PATH_TO_THIS_FOLDER local/refcount`.

```stet
import local/refcount

const source = """
  export fn wrap(item: owned) -> object \{
    retain item
    grams = call weight(item)
    retain item
    parcel = new(grams, item)
    release item
    return parcel
  }

  fn weight(item: owned) -> number \{
    grams = load item.0
    release item
    return grams
  }
  """

fn main() {
  optimized = refcount.optimize(refcount.parse(source))
  Console.print(refcount.print(optimized.module))
  for tally in optimized.tallies { Console.print("{tally}") }
}
```

That prints the module with no updates left, and then:

    wrap: retains 2 -> 0, releases 1 -> 0, in loops 0 -> 0, borrowed 0, transfers 1
    weight: retains 0 -> 0, releases 1 -> 0, in loops 0 -> 0, borrowed 1, transfers 0

| Call | What it does |
|-|-|
| `optimize(module)` | Returns the new module and a `Tally` for each function. It fails just when `check` does. |
| `check(module)` | Fails with an `Invalid` that says where the module is malformed, could use a freed object or could leak. |
| `parse(text)`, `print(module)` | Read and write the text form. A compiler can build a `Module` directly, from the types in src/bytecode.stet. |

The demo optimizes demo/lists.rc, or a file that you name. On a list of 100 items, that sample runs 900 updates before the pass and 100 after.

    stet build demo/main.stet -o tmp/demo && tmp/demo

## The bytecode
A function is a list of blocks in SSA form, and blocks take parameters. A value is a number or an object. The function holds some number of references to each object value. That number has to be the same on every path into a block, and 0 once the function returns.

| Instruction | Ownership |
|-|-|
| `retain x`, `release x` | Adds or drops one reference. |
| `x = new(a, b)` | Takes a reference to each object, and gives one to x. |
| `y = get x.1` | Lends the object in a field, with no reference. |
| `n = load x.0`, `n = is_nil x` | Only reads x. `load` is for a field that holds a number. |
| `set x.1, y` | If y is an object, this is a *store*: it takes a reference to y, and releases what was there. |
| `r = call f(a, b)` | Takes a reference for each `owned` parameter, and gives one to an object result. |
| `x = nil` | None. This x needs no updates, and any that it has are removed. |
| `n = constant 5`, `n = add a, b` | None. There are also `subtract`, `multiply`, `less` and `equal`. |
| `jump label(a, b)` | Takes a reference for each `owned` parameter. |
| `branch n, if_nonzero, if_zero` | None. Its targets have no parameters. |
| `return x` | Takes a reference to an object. |

A parameter is `number`, `owned` or `borrowed`, which means that the function's caller keeps it alive. A block's can also be `borrowed from x`, if each argument is x or was reached through x's fields. A function's borrowed parameter lasts for the whole call. Any other loan lasts while its lender is alive, and ends at the next store, or call that might store.

## How it works
| In src/ | Its job |
|-|-|
| outline, lexer, names, parser, printer | Find where each function's text starts, and read and write the functions. |
| signatures, flow, dominators, lowering | Check a function's form, and cut it down to a *timeline* of what matters to ownership. |
| walk, holdings, owners, stores, checker | Follow a timeline, track what keeps each value alive, and refuse wrong counts. |
| candidates, lenders, borrowing | Assume that every parameter can be borrowed, and take that back for those that are given away or outlive their loans. |
| cutter, stretches, pairing | Find where a reference is really needed, and write back only the updates for that. |
| analysis, optimizer, batches, prefetch | Run those stages over a whole module. |

tests/plain has a slower and simpler version of the whole package, which is easier to read first.

## Speed
All four calls share a large module's functions among the cores, and give the same answers on any number of them. The benchmark is a program of 5.2 million instructions in 30,041 functions, which is 130 MB of text.

    stet build bench/main.stet -o tmp/bench && tmp/bench > tmp/program.rc
    tmp/bench tmp/program.rc > /dev/null

| | `parse` | `optimize` | `print` | Peak memory |
|-|-|-|-|-|
| Four cores | 0.10 s | 0.25 s | 0.05 s | 560 MB |
| One core | 0.3 s | 0.8 s | 0.14 s | 550 MB |
| The plain version | 0.9 s | 5.1 s | 0.43 s | 1,050 MB |

About 390 MB of that is the `Module` itself, and freeing it takes another 0.12 s.

A join costs little for the objects that its branches leave alone, so holding 4,000 objects across 4,000 joins takes 6 ms. But each loop's head costs something for every held object that's retained anywhere in its outermost loop. So 4,000 loops inside one another, each with its own cursor, take about 1.3 s and 600 MB.

## What's proved, checked and tested
**Proved:** only one small step. Given whether a reference is held before a point, given away there and held after it, the update chosen for that point balances the count. The pass as a whole isn't proved.

**Checked on every call:** no object can be used after it's freed, and the counts balance on every path, so none is leaked. `optimize` runs the checker on each function of its own result, and panics if that's refused.

**Only tested:**
- That checker. It's compared with a plain one that follows every path, on randomly damaged modules.
- Exported functions keep their conventions, programs compute the same results, and no call of an export that returns runs more updates than before. Random modules are run before and after the pass, on an interpreter with real counts.
- Which updates are removed, the tallies and the text form.
- Every module, tally, text and refusal is the same as the plain version's. The two are compared on random and damaged input, and on the whole benchmark.

Fields have no declared types, so nothing checks that a field exists, that it holds the kind that's read or written, or that its object isn't nil. That's up to your compiler.
