// The bytecode. It's in SSA form: each value is defined once, and blocks take parameters.
//
// A value is a number or an object. An instruction that *takes* an object uses up one of the
// function's references to it. One that *lends* an object gives the function no reference.

// A position in a function's `value_names`.
pub type Value = u32

// A position in a function's `blocks`.
pub type BlockId = u32

// A position in a module's `functions`.
pub type FunctionId = u32

pub data Module { functions: List<Function> }

// A function starts at its first block, whose parameters are the function's own. Names and labels
// are only for people to read.
pub data Function {
  name: Text,
  is_exported: Bool = false,
  result: Kind,
  value_names: List<Text>,
  blocks: List<Block> = [],
  // An extern has this in place of blocks, and isn't exported.
  extern: Extern? = none,
}

// The declaration of a function whose body is outside the module.
pub data Extern {
  parameters: List<Parameter>,
  // It promises that no store happens during a call, even in a callback.
  no_store: Bool = false,
}

pub type Kind = number | object

pub data Block {
  label: Text,
  parameters: List<Parameter> = [],
  instructions: List<Instruction> = [],
  exit: Exit,
}

pub data Parameter { value: Value, convention: Convention }

pub type Convention =
  | number
  // The call or jump takes the argument.
  | owned
  // The function's caller keeps the object alive.
  | borrowed
  // For a block only. The argument is the lender, or was reached through the lender's fields.
  | borrowed_from(lender: Value)

pub data Field { object: Value, index: u32 }

pub type Operator = add | subtract | multiply | less | equal

pub type Instruction =
  | constant(result: Value, number: Int)
  | compute(result: Value, operator: Operator, left: Value, right: Value)
  // Nil stands for no object, and has no count.
  | nil(result: Value)
  | is_nil(result: Value, object: Value)
  // Takes the fields that are objects. The function owns the result.
  | new(result: Value, fields: List<Value>)
  // Reads a field that holds a number.
  | load(result: Value, field: Field)
  // Lends the object that a field holds.
  | get(result: Value, field: Field)
  // If the value is an object, this takes it, and releases the one that was in the field.
  | set(field: Field, value: Value)
  // Takes the arguments whose parameters are owned. The function owns the result.
  | call(result: Value, callee: FunctionId, arguments: List<Value>)
  | retain(object: Value)
  | release(object: Value)

pub type Exit =
  | jump(target: BlockId, arguments: List<Value>)
  // Both targets have to be blocks without parameters.
  | branch(condition: Value, if_nonzero: BlockId, if_zero: BlockId)
  // Takes the value, if it's an object.
  | return(value: Value)

pub fn Function.is_extern(self) -> Bool { @extern is not none }

// Nothing outside the module relies on a private function's name or conventions.
pub fn Function.is_private(self) -> Bool { not @is_exported and not @is_extern() }

pub fn Function.parameters(self) -> [Parameter] {
  if @extern is some(extern) { extern.parameters } else { @blocks[0].parameters }
}

pub fn Convention.kind(self) -> Kind {
  if self is :number { :number } else { :object }
}

// The value that the instruction defines.
pub fn Instruction.result(self) -> Value? {
  match self {
    :constant(value, _) | :compute(value, _, _, _) | :nil(value) | :is_nil(value, _) => value
    :new(value, _) | :load(value, _) | :get(value, _) | :call(value, _, _) => value
    :set(_, _) | :retain(_) | :release(_) => none
  }
}
