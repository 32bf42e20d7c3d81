// Removes needless retain and release instructions from a module of bytecode.

pub module

import scan
import ./src/bytecode
import ./src/parser
import ./src/printer

pub type Module = bytecode.Module
pub type Function = bytecode.Function
pub type FunctionId = bytecode.FunctionId
pub type Block = bytecode.Block
pub type BlockId = bytecode.BlockId
pub type Parameter = bytecode.Parameter
pub type Convention = bytecode.Convention
pub type Instruction = bytecode.Instruction
pub type Exit = bytecode.Exit
pub type Field = bytecode.Field
pub type Operator = bytecode.Operator
pub type Kind = bytecode.Kind
pub type Value = bytecode.Value

pub type ParseError = scan.ParseError

// Reads a module from text, without checking it.
pub fn parse(text: Str) -> Module fails ParseError { parser.parse(text) }

// Writes a module as text.
pub fn print(module: Module) -> Text { printer.print(module) }
