// Why a module is refused, or a list of them doesn't link.
import ./bytecode { BlockId, Function, FunctionId, Module, Value }

// A block's exit comes just after its instructions. Its parameters count as position 0, and an
// extern's count as block 0.
pub data Site { function: FunctionId, block: BlockId, position: Size }

pub type Problem =
  | no_blocks
  | bad_extern
  | no_such_value(Value)
  | no_such_block(BlockId)
  | no_such_function(FunctionId)
  | defined_twice(Value)
  | undefined(Value)
  | wrong_kind(Value)
  | wrong_argument_count
  | jump_to_entry
  | bad_lender(parameter: Value)
  | may_be_freed(Value)
  | not_owned(Value)
  | not_lent(Value)
  | leaked(Value)
  | unbalanced(value: Value, target: BlockId)

pub data Invalid { site: Site, problem: Problem, message: Text }

Invalid is Shown {
  fn text(self) -> Text { @message }
}

// A problem inside one function. Any position past the block's instructions means its exit.
pub data Fault { block: BlockId, position: u32, problem: Problem }

pub fn Fault.in_function(self, module: Module, id: FunctionId) -> Invalid {
  function = module.functions[id]
  last = if function.is_extern() { 0 } else { function.blocks[@block].instructions.size }
  position = min(@position, last)
  invalid(module, Site { function: id, block: @block, position }, @problem)
}

pub fn invalid(module: Module, site: Site, problem: Problem) -> Invalid {
  function = module.functions[site.function]
  var message = "fn {function.name}"
  if function.blocks.get(site.block) is some(block) {
    message.add(", block {block.label}, position {site.position}")
  }

  message.add(": {describe(function, problem)}")
  Invalid { site, problem, message }
}

fn describe(function: Function, problem: Problem) -> Text {
  names = function.value_names
  match problem {
    :no_blocks => "it has no blocks"
    :bad_extern => "an extern can't be exported or have blocks"
    :no_such_value(value) => "there's no value {value}"
    :no_such_block(block) => "there's no block {block}"
    :no_such_function(callee) => "there's no function {callee}"
    :defined_twice(value) => "{names[value]} is defined twice"
    :undefined(value) => "{names[value]} isn't defined on every path to here"
    :wrong_kind(value) => "{names[value]} is the wrong kind of value"
    :wrong_argument_count => "the arguments and the parameters differ in number"
    :jump_to_entry => "the first block can't be a target"
    :bad_lender(value) =>
      "the lender of {names[value]} isn't an object that's defined before this block"
    :may_be_freed(value) => "{names[value]} may have been freed"
    :not_owned(value) => "there's no reference to {names[value]} to give up"
    :not_lent(value) => "{names[value]} isn't kept alive by its parameter's lender"
    :leaked(value) => "{names[value]} is never released"
    :unbalanced(value, target) =>
      "the paths to {function.blocks[target].label} have different counts for {names[value]}"
  }
}

// The module is a position in the list, and the name is that of the function at fault.
pub data LinkError { module: Size, name: Text, problem: LinkProblem }

pub type LinkProblem =
  | invalid(Invalid)
  | second_export
  | differs_from_export
  | export_might_store
  | differs_from_first_extern

LinkError is Shown {
  fn text(self) -> Text {
    reason = match @problem {
      :invalid(refusal) => return "module {@module}, {refusal}"
      :second_export => "an earlier export has this name"
      :differs_from_export => "its parameters or its result differ from the export's"
      :export_might_store => "it's marked no_store, but the export might store"
      :differs_from_first_extern =>
        "its parameters, its result or its mark differ from the first extern's"
    }

    "module {@module}, fn {@name}: {reason}"
  }
}
