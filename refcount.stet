// Removes needless retain and release instructions from a module of bytecode.

pub module

import scan
import ./src/analysis { analyze }
import ./src/bytecode
import ./src/changes { does_the_same_work, is_called_alike }
import ./src/interface { declare_exports, interface_of }
import ./src/limit { extent_of }
import ./src/linker
import ./src/model/machine { is_memory_safe }
import ./src/optimizer
import ./src/parser

import ./src/printer
import ./src/problems
import ./src/tally

pub type Module = bytecode.Module
pub type Function = bytecode.Function
pub type FunctionId = bytecode.FunctionId
pub type Extern = bytecode.Extern
pub type Block = bytecode.Block
pub type BlockId = bytecode.BlockId
pub type Parameter = bytecode.Parameter
pub type Convention = bytecode.Convention
pub type Instruction = bytecode.Instruction
pub type Exit = bytecode.Exit
pub type Field = bytecode.Field
pub type Operator = bytecode.Operator
pub type Kind = bytecode.Kind
pub type Value = bytecode.Value

pub type Invalid = problems.Invalid
pub type Problem = problems.Problem
pub type Site = problems.Site
pub type LinkError = problems.LinkError
pub type LinkProblem = problems.LinkProblem
pub type ParseError = scan.ParseError

pub type Tally = tally.Tally
pub type Updates = tally.Updates

// There's a tally for each function, in the module's order.
pub data Optimized { module: Module, tallies: List<Tally> }

// Returns a module that does the same work with no more updates, and usually far fewer. It fails
// just when `check` does. Functions, blocks and values keep their positions.
pub fn optimize(take module: Module) -> Optimized fails Invalid {
  // No run of the result uses a freed object or leaks one. That's because a proved verifier checks
  // each function, and the call panics if one is refused.
  claim if succeeds { is_memory_safe(result.module) }

  // No function is lost, added or moved. Each keeps its name, its result and whether it's exported,
  // and only its updates, its conventions and the blocks on its edges change.
  claim if succeeds {
    result.module.functions.size == (old module).functions.size
      and every id, function in (old module).functions {
        does_the_same_work(function, result.module.functions[id])
      }
  }

  // An exported function keeps its conventions too.
  claim if succeeds {
    every id, function in (old module).functions {
      if function.is_exported { is_called_alike(function, result.module.functions[id]) }
    }
  }

  // An extern doesn't change at all.
  claim if succeeds {
    every id, function in (old module).functions {
      if function.extern is not none { result.module.functions[id] == function }
    }
  }

  // No function gains more written updates than its size. That's checked on every call too.
  claim if succeeds {
    every id, function in (old module).functions {
      extent_of(function).allows(result.module.functions[id])
    }
  }

  tallies = optimizer.optimize(edit module)
  Optimized { module, tallies }
}

// Fails with the first place where the module is malformed, could use a freed object or could leak.
pub fn check(module: Module) fails Invalid { _ = analyze(module) }

// Returns the externs by which other modules can call this one. Each is marked `no_store` unless
// its export might store. It fails just when `check` does.
pub fn interface(module: Module) -> Module fails Invalid {
  // There's one extern for each export, in order, with its name, its conventions and its result.
  claim if succeeds { declare_exports(result.functions, module.functions) }

  interface_of(module)
}

// Joins modules into one, in which calls to an extern go to the export of that name, if there is
// one. It fails with the first module that `check` refuses, or else with the first function that
// clashes.
pub fn link(take modules: List<Module>) -> Module fails LinkError {
  // The result passes `check`. That's checked on every call.
  claim if succeeds { check(result) succeeds }

  linked = linker.link(modules)
  check(linked) catch refusal { panic("linking broke the module: {refusal}") }
  linked
}

// Reads a module from text, without checking it.
pub fn parse(text: Str) -> Module fails ParseError { parser.parse(text) }

// Writes a module as text.
pub fn print(module: Module) -> Text { printer.print(module) }
