// Removes needless retain and release instructions from a module of bytecode.

pub module

import scan
import ./src/borrowing { infer_borrows }
import ./src/bytecode
import ./src/checker
import ./src/pairing { cancel_pairs }
import ./src/parser
import ./src/printer
import ./src/problems
import ./src/tally { changed_parameters, count_updates }
import ./src/timeline { timeline_of }

pub type Module = bytecode.Module
pub type Function = bytecode.Function
pub type FunctionId = bytecode.FunctionId
pub type Block = bytecode.Block
pub type BlockId = bytecode.BlockId
pub type Parameter = bytecode.Parameter
pub type Convention = bytecode.Convention
pub type Instruction = bytecode.Instruction
pub type Exit = bytecode.Exit
pub type Field = bytecode.Field
pub type Operator = bytecode.Operator
pub type Kind = bytecode.Kind
pub type Value = bytecode.Value

pub type Invalid = problems.Invalid
pub type Problem = problems.Problem
pub type Site = problems.Site
pub type ParseError = scan.ParseError

pub type Tally = tally.Tally
pub type Updates = tally.Updates

// There's a tally for each function, in the module's order.
pub data Optimized { module: Module, tallies: List<Tally> }

// Returns a module that does the same work with no more updates, and usually far fewer. It fails
// just when `check` does. Functions, blocks and values keep their positions.
pub fn optimize(take module: Module) -> Optimized fails Invalid {
  // An exported function is called just as it was before.
  tested claim if succeeds {
    every id, function in (old module).functions {
      if function.is_exported {
        result.module.functions[id].parameters() == function.parameters()
      }
    }
  }

  analysis = checker.check(module)
  count = module.functions.size
  before = List.filled_by(count, id => count_updates(module.functions[id], analysis.shapes[id]))
  signatures = module.functions.map(function => copy function.parameters())

  infer_borrows(edit module, analysis)
  var transfers = List<Size>()
  for id in 0..count {
    timeline = timeline_of(module, analysis, u32(id), module.functions[id])
    transfers.push(cancel_pairs(edit module.functions[id], timeline, analysis.shapes[id]))
  }

  // A bug in the pass would corrupt memory in someone else's program, so its work is checked too.
  checked = checker.check(module) catch error { panic("the pass broke the counts: {error}") }
  tallies = List.filled_by(count, id => {
    function = module.functions[id]
    after = count_updates(function, checked.shapes[id])
    borrowed = changed_parameters(signatures[id], function.parameters())
    Tally { name: function.name, before: before[id], after, borrowed, transfers: transfers[id] }
  })

  Optimized { module, tallies }
}

// Fails with the first place where the module is malformed, could use a freed object or could leak.
pub fn check(module: Module) fails Invalid { _ = checker.check(module) }

// Reads a module from text, without checking it.
pub fn parse(text: Str) -> Module fails ParseError { parser.parse(text) }

// Writes a module as text.
pub fn print(module: Module) -> Text { printer.print(module) }
