// Says when a state of the rules describes a frame of the machine, and proves that each step inside
// a function keeps it that way.
import ../bytecode { Field, Instruction, Parameter, Value }
import ./heap { Heap, Object, Word, is_unstored }
import ./heap_laws {
  keeps, kept_is_usable, new_balances, release_balances, retain_balances, same_references_balance,
  store_balances,
}
import ./machine { Frame, chosen, operands, owned_flags, stored }
import ./rules {
  Loan, Setting, Sort, State, all_flags, are_lenders_outside, is_kept, lender_of, sort_of,
}

// What stays the same during one call. `outer` has the references of its callers and the host.
pub spec data Context { sorts: List<Sort>, may_store: Bool, outer: List<Word> }

// `moving` has the references that have left one owner, and haven't reached the next.
pub spec fn Context.describes(self, state: State, frame: Frame, moving: [Word]) -> Bool {
  frame.heap.is_balanced(@roots(state, frame) + moving)
    and @has_sorts(frame)
    and @has_loans(state.loans, frame)
}

pub spec fn Context.roots(self, state: State, frame: Frame) -> [Word] {
  @outer + frame.words(state.held)
}

pub spec fn Context.has_sorts(self, frame: Frame) -> Bool {
  opaque

  every value: Value {
    @is_of_sort(frame.heap, frame.word(value), sort_of(@sorts, value))
  }
}

pub spec fn Context.is_of_sort(self, heap: Heap, word: Word, sort: Sort) -> Bool {
  match sort {
    :number => word == :number
    :nil => word is not :object(_)
    :kept_by_caller => lasts_for_call(heap, @outer, @may_store, word)
    :counted => true
  }
}

pub spec fn lasts_for_call(heap: Heap, outer: [Word], may_store: Bool, word: Word) -> Bool {
  word is not :object(_) or outer.has(word) or (not may_store and keeps(heap, outer, word))
}

pub spec fn Context.has_loans(self, loans: [Loan], frame: Frame) -> Bool {
  opaque

  every loan in loans { @lends(frame, loan.lender, frame.word(loan.value)) }
}

pub spec fn Context.lends(self, frame: Frame, lender: Value, word: Word) -> Bool {
  keeps(frame.heap, @outer + [frame.word(lender)], word)
}

pub proof fn chain_keeps(
  context: Context,
  loans: [Loan],
  frame: Frame,
  keepers: [Value],
  holders: [Word],
  value: Value,
) {
  require context.has_sorts(frame), context.has_loans(loans, frame)
  require is_kept(context.sorts, loans, keepers, value)
  require every keeper in keepers { holders.has(frame.word(keeper)) }
  claim keeps(frame.heap, context.outer + holders, frame.word(value))
  decreases loans.size

  if sort_of(context.sorts, value) != :counted or keepers.has(value) { return }

  (earlier, loan) = (loans[..loans.size - 1], loans[loans.size - 1])
  if is_kept(context.sorts, earlier, keepers, value) {
    chain_keeps(context, earlier, frame, keepers, holders, value)
  } else {
    chain_keeps(context, earlier, frame, keepers, holders, loan.lender)
  }
}

pub proof fn use_is_safe(
  context: Context,
  state: State,
  frame: Frame,
  moving: [Word],
  value: Value,
) {
  require context.describes(state, frame, moving)
  require is_kept(context.sorts, state.loans, state.held, value)
  claim frame.heap.is_usable(frame.word(value))

  chain_keeps(context, state.loans, frame, state.held, frame.words(state.held) + moving, value)
  kept_is_usable(frame.heap, context.roots(state, frame) + moving, frame.word(value))
}

pub proof fn loans_last(context: Context, loans: [Loan], frame: Frame, heap: Heap) {
  require context.has_sorts(frame)
  require (context.has_loans(loans, frame) and is_unstored(frame.heap, heap))
    or (context.may_store and loans.is_empty())
  claim context.has_sorts(frame.on(heap)) and context.has_loans(loans, frame.on(heap))
}

pub proof fn give_is_sound(
  context: Context,
  state: State,
  frame: Frame,
  moving: [Word],
  value: Value,
) {
  require context.describes(state, frame, moving)
  claim if state.given(context.sorts, value) is some(next) {
    context.describes(next, frame, moving + [frame.word(value)])
  }

  next = state.given(context.sorts, value) else return
  same_references_balance(
    frame.heap,
    context.roots(state, frame) + moving,
    context.roots(next, frame) + (moving + [frame.word(value)]),
  )
}

pub proof fn gives_are_sound(
  context: Context,
  state: State,
  frame: Frame,
  values: [Value],
  flags: [Bool],
  count: Int,
) {
  require context.describes(state, frame, []), 0 <= count <= values.size, flags.size == values.size
  claim if state.all_given(context.sorts, values, flags, count) is some(next) {
    context.describes(next, frame, chosen(frame.words(values), flags, count))
      and every index in 0..count {
        not flags[index] or frame.heap.is_usable(frame.word(values[index]))
      }
  }

  if count == 0 { return }
  gives_are_sound(context, state, frame, values, flags, count - 1)
  middle = state.all_given(context.sorts, values, flags, count - 1) else return
  (moving, value) = (chosen(frame.words(values), flags, count - 1), values[count - 1])
  give_is_sound(context, middle, frame, moving, value)
}

pub proof fn definition_is_sound(
  context: Context,
  state: State,
  frame: Frame,
  moving: [Word],
  value: Value,
  word: Word,
) {
  spec sort = sort_of(context.sorts, value)

  require context.describes(state, frame, moving), context.is_of_sort(frame.heap, word, sort)
  require sort == :number or not state.mentions(value)

  claim context.describes(state, frame.bound(value, word), moving)
}

pub proof fn owning_is_sound(
  context: Context,
  state: State,
  frame: Frame,
  moving: [Word],
  value: Value,
  word: Word,
) {
  require context.describes(state, frame, moving + [word])
  claim if state.owned(context.sorts, value) is some(next) {
    context.describes(next, frame.bound(value, word), moving)
  }

  next = state.owned(context.sorts, value) else return
  definition_is_sound(context, state, frame, moving + [word], value, word)
  after = frame.bound(value, word)
  same_references_balance(
    frame.heap,
    context.roots(state, after) + (moving + [word]),
    context.roots(next, after) + moving,
  )
}

pub proof fn lending_is_sound(
  context: Context,
  state: State,
  frame: Frame,
  moving: [Word],
  loan: Loan,
  word: Word,
) {
  require context.describes(state, frame, moving), context.lends(frame, loan.lender, word)
  claim if state.lent(context.sorts, loan.value, loan.lender) is some(next) {
    context.describes(next, frame.bound(loan.value, word), moving)
  }

  if state.lent(context.sorts, loan.value, loan.lender) is none { return }

  // The value is new, so binding it disturbs no reference and no earlier loan.
  definition_is_sound(context, state, frame, moving, loan.value, word)
}

pub spec fn Context.can_receive(
  self,
  frame: Frame,
  parameter: Parameter,
  word: Word,
  is_entry: Bool,
) -> Bool {
  lender = lender_of(parameter) else return parameter.convention == :owned or word == :number
  if is_entry {
    lasts_for_call(frame.heap, @outer, @may_store, word)
  } else {
    @lends(frame, lender, word)
  }
}

pub proof fn receiving_is_sound(
  context: Context,
  state: State,
  frame: Frame,
  moving: [Word],
  parameters: [Parameter],
  words: [Word],
  is_entry: Bool,
  count: Int,
) {
  require 0 <= count <= words.size, words.size == parameters.size, are_lenders_outside(parameters)
  require every index, word in words {
    context.can_receive(frame, parameters[index], word, is_entry)
  }

  require context.describes(state, frame, moving + chosen(words, owned_flags(parameters), count))
  claim if state.received(context.sorts, parameters, is_entry, count) is some(next) {
    context.describes(next, frame.all_bound(parameters, words, count), moving)
  }

  decreases count

  if count == 0 { return }
  middle = state.received(context.sorts, parameters, is_entry, count - 1) else return
  (parameter, word, flags) = (parameters[count - 1], words[count - 1], owned_flags(parameters))
  if middle.received_one(context.sorts, parameter, is_entry) is none { return }

  later = if flags[count - 1] { moving + [word] } else { moving }
  receiving_is_sound(context, state, frame, later, parameters, words, is_entry, count - 1)

  before = frame.all_bound(parameters, words, count - 1)
  if flags[count - 1] {
    owning_is_sound(context, middle, before, moving, parameter.value, word)
  } else if not is_entry and lender_of(parameter) is some(lender) {
    others_stay(frame, parameters, words, count - 1, lender)
    lending_is_sound(context, middle, before, moving, Loan { value: parameter.value, lender }, word)
  } else {
    definition_is_sound(context, middle, before, moving, parameter.value, word)
  }
}

proof fn others_stay(
  frame: Frame,
  parameters: [Parameter],
  words: [Word],
  count: Int,
  value: Value,
) {
  require every parameter in parameters { parameter.value != value }
  claim frame.all_bound(parameters, words, count).word(value) == frame.word(value)
}

pub spec fn context_of(setting: Setting, outer: [Word]) -> Context {
  Context { sorts: setting.sorts, may_store: setting.may_store, outer }
}

// The machine can run the instruction, and is then in the next state.
pub spec fn Context.runs_to(self, frame: Frame, instruction: Instruction, next: State) -> Bool {
  opaque

  after = frame.executed(instruction) catch why {
    return frame.can_use(operands(instruction)) and why == :number_set_over_object
  }

  frame.can_use(operands(instruction))
    and @describes(next, after, [])
    and (@may_store or is_unstored(frame.heap, after.heap))
}

pub proof fn instruction_is_sound(
  setting: Setting,
  outer: [Word],
  state: State,
  frame: Frame,
  instruction: Instruction,
  next: State,
) {
  spec context = context_of(setting, outer)

  require context.describes(state, frame, []), state.after(setting, instruction) == next
  require instruction is not :call(_, _, _)

  claim context.runs_to(frame, instruction, next)

  (heap, roots) = (frame.heap, context.roots(state, frame))
  match instruction {
    :constant(to, _) | :compute(to, _, _, _) =>
      definition_is_sound(context, state, frame, [], to, :number)
    :nil(to) => definition_is_sound(context, state, frame, [], to, :nil)
    :is_nil(to, object) | :load(to, Field { object, .. }) => {
      use_is_safe(context, state, frame, [], object)
      definition_is_sound(context, state, frame, [], to, :number)
    }
    :get(to, Field { object, index }) => {
      parent = frame.word(object)
      word = heap.fields(parent).get(index) else :nil
      lending_is_sound(context, state, frame, [], Loan { value: to, lender: object }, word)
    }
    :new(to, fields) => new_is_sound(setting, outer, state, frame, to, fields, next)
    :set(field, value) => set_is_sound(setting, outer, state, frame, field, value, next)
    :retain(object) => {
      word = frame.word(object)
      after = heap.with_count(word, heap.count(word) + 1)
      retain_balances(heap, roots, word)
      same_references_balance(after, roots + [word], context.roots(next, frame))
      loans_last(context, state.loans, frame, after)
    }
    :release(object) => {
      give_is_sound(context, state, frame, [], object)
      release_balances(heap, context.roots(next, frame), [frame.word(object)])
    }
    :call(_, _, _) => {}
  }
}

proof fn new_is_sound(
  setting: Setting,
  outer: [Word],
  state: State,
  frame: Frame,
  to: Value,
  fields: [Value],
  next: State,
) {
  spec context = context_of(setting, outer)

  require context.describes(state, frame, []), state.after(setting, :new(to, fields)) == next

  claim context.runs_to(frame, :new(to, fields), next)

  (words, flags) = (frame.words(fields), all_flags(fields.size))
  gives_are_sound(context, state, frame, fields, flags, fields.size)
  all_are_chosen(words, flags, fields.size)
  given = state.all_given(context.sorts, fields, flags, fields.size) else return
  after = frame.heap.with_object(words)
  new_balances(frame.heap, context.roots(given, frame), words)
  loans_last(context, given.loans, frame, after)
  owning_is_sound(context, given, frame.on(after), [], to, :object(frame.heap.objects.size))
}

proof fn all_are_chosen(words: [Word], flags: [Bool], count: Int) {
  require 0 <= count <= words.size, flags.size == words.size, every flag in flags { flag }
  claim chosen(words, flags, count) == words[..count]
}

proof fn set_is_sound(
  setting: Setting,
  outer: [Word],
  state: State,
  frame: Frame,
  field: Field,
  value: Value,
  next: State,
) {
  spec context = context_of(setting, outer)

  require context.describes(state, frame, []), state.after(setting, :set(field, value)) == next

  claim context.runs_to(frame, :set(field, value), next)

  use_is_safe(context, state, frame, [], value)
  (heap, parent, word) = (frame.heap, frame.word(field.object), frame.word(value))
  if sort_of(context.sorts, value) == :number { return }

  // The value's reference moves into the field, and no loan is left to keep true.
  give_is_sound(context, state, frame, [], value)
  stored_balances(heap, context.roots(next, frame), parent, field.index, word)
  if stored(heap, parent, field.index, word) returns after { loans_last(context, [], frame, after) }
}

proof fn stored_balances(heap: Heap, roots: [Word], parent: Word, index: Int, word: Word) {
  require heap.is_balanced(roots + [word]), heap.is_usable(parent)
  claim if stored(heap, parent, index, word) returns after { after.is_balanced(roots) }
  claim if stored(heap, parent, index, word) fails why { why == :number_set_over_object }

  release_balances(heap, roots, [word])
  fields = heap.fields(parent)
  previous = fields.get(index) else return

  // The word that was overwritten takes the new one's place among the roots, until it's released.
  store_balances(heap, roots, parent, index, word)
  contents = Object { count: heap.count(parent), fields: fields.with_item_at(index, word) }
  release_balances(heap.with_contents(parent, contents), roots, [previous])
}
