// What the verifier is told about a function, so that it needs only one pass. It trusts none of
// this: a wrong hint can get a good function refused, but never a bad one accepted.
import ./bytecode { BlockId, Function }
import ./lowering { Lowerer }
import ./model/rules { Sort }

// The lowerer has to have just lowered the function, and had its stores spread.
pub data Hints { lowerer: read Lowerer }

pub fn Hints.list_sorts(self, function: Function, edit sorts: List<Sort>) {
  sorts.clear()
  sorts.grow_to(function.value_names.size, :number)
  for value, edit sort in sorts {
    sort = match @lowerer.sort_of(u32(value)) {
      :number => :number
      :nil => :nil
      :counted => :counted
    }
  }

  for parameter in function.parameters() {
    if parameter.convention == :borrowed { sorts[parameter.value] = :kept_by_caller }
  }
}

// Whether every path to the target goes through the source, and stores nothing after it.
pub inline fn Hints.do_loans_last(self, source: BlockId, target: BlockId) -> Bool {
  (from, to, spans) =
    (@lowerer.flow.nodes[source], @lowerer.flow.nodes[target], @lowerer.timeline.spans)
  from.region.has(to.region.start)
    and spans[to.place].last_store_before < spans[from.place].step_end
}
