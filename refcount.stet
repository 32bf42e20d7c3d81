// Removes needless retain and release instructions from a module of bytecode.

pub module

import scan
import ./src/bytecode
import ./src/checker
import ./src/parser
import ./src/printer
import ./src/problems

pub type Module = bytecode.Module
pub type Function = bytecode.Function
pub type FunctionId = bytecode.FunctionId
pub type Block = bytecode.Block
pub type BlockId = bytecode.BlockId
pub type Parameter = bytecode.Parameter
pub type Convention = bytecode.Convention
pub type Instruction = bytecode.Instruction
pub type Exit = bytecode.Exit
pub type Field = bytecode.Field
pub type Operator = bytecode.Operator
pub type Kind = bytecode.Kind
pub type Value = bytecode.Value

pub type Invalid = problems.Invalid
pub type Problem = problems.Problem
pub type Site = problems.Site
pub type ParseError = scan.ParseError

// Fails with the first place where the module is malformed, could use a freed object or could leak.
pub fn check(module: Module) fails Invalid { _ = checker.check(module) }

// Reads a module from text, without checking it.
pub fn parse(text: Str) -> Module fails ParseError { parser.parse(text) }

// Writes a module as text.
pub fn print(module: Module) -> Text { printer.print(module) }
