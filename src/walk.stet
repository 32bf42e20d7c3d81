// Follows a timeline's blocks in order, keeps the owners up to date and tells an observer. This is
// the one place in the pass that says what a call or a jump reads, takes and lends, and in what
// order.
import ./bytecode { Value }
import ./flow { Place }
import ./holdings { Holding, Holdings, Slot }
import ./owners { Owners, after_every_store }
import ./problems { Fault }
import ./signatures { Signatures }
import ./timeline { Argument, Call, Input, Position, Timeline, at_exit, no_result }

// Each member sees the owners as they stand before its event. A u32 that it returns is the tag of
// the holding that the event leaves.
pub trait Observer {
  // False leaves late retains out of the walk, so it's only for a function that borrows no search's
  // cursor.
  const follows_searches: Bool = true

  enter(edit self, edit _holdings: Holdings, _timeline: Timeline, _place: Place) {}

  // The value is defined, and comes with a reference.
  own(edit self) -> u32 { 0 }

  // The value has to be alive.
  use(edit self, owners: Owners, value: Value, position: Position) fails Fault
  first_retain(edit self, _value: Value, _position: Position) -> u32 { 0 }
  later_retain(edit self, _owners: Owners, _value: Value, _position: Position) fails Fault {}
  last_release(edit self, _holding: Holding, _position: Position) {}

  // What a search found is about to lose its keeper, and has a reference of its own from here on.
  retain_late(edit self, _holding: Holding, _position: Position) -> u32 { 0 }

  // An instruction or a jump is about to take some of these arguments. The test says which
  // receivers still account for a reference, whether it's given or released. This is only for
  // the tally's transfers, which depend on all of an instruction's gives together.
  preview_gives(edit self, _arguments: [Argument], _uses_reference: pure fn(u32) -> Bool) {}

  // An instruction takes one of the holding's references.
  give(edit self, _holding: Holding, _position: Position) -> u32 { 0 }

  // A jump passes an argument to a borrowed parameter.
  pass(edit self, _owners: Owners, _argument: Argument, _input: Input) fails Fault {}

  // Whether a block's borrowed parameter, at this position in the inputs, gets its loan.
  is_lent(self, _input: Size) -> Bool { true }

  // `side` is 1 for a branch's second target, and otherwise 0. It may save a snapshot.
  leave_for(edit self, edit _owners: Owners, _timeline: Timeline, _target: Place, _side: u32)
    fails Fault {}

  finish(edit self, _owners: Owners) fails Fault {}
}

// Apart from the observer's failures, it fails if there's no reference to release or give.
pub simd fn walk<O: Observer>(
  edit owners: Owners,
  edit observer: O,
  timeline: Timeline,
  signatures: Signatures,
) fails Fault {
  owners.reset(timeline)
  var place: Place = 0
  enter(edit owners, edit observer, timeline, place)
  for index, step in timeline.steps {
    match step {
      :read(value, position) => observer.use(owners, value, position)
      :retain(value, position) => retain(edit owners, edit observer, value, position)
      :release(value, position) => release(edit owners, edit observer, value, position)
      :moved(_) => {}
      :lend(value, lender) => owners.define_lent(value, lender, u32(index + 1))
      :nil(value) => owners.define_lent(value, timeline.caller, after_every_store)
      :call(number, position) =>
        call(edit owners, edit observer, timeline, signatures, timeline.calls[number], position)
      :jump(_, _) | :branch(_, _) | :finish => {
        if step is :jump(target, first) {
          arguments = timeline.arguments[first..timeline.spans[place].argument_end]
          if not arguments.is_empty() {
            jump(edit owners, edit observer, timeline.inputs, arguments)
          }

          leave_for(edit owners, edit observer, timeline, place, target, 0)
        } else if step is :branch(first, second) {
          leave_for(edit owners, edit observer, timeline, place, first, 0)
          if second != 0 {
            leave_for(edit owners, edit observer, timeline, place, second, 1)
          }
        } else {
          observer.finish(owners)
        }

        place += 1
        if place < timeline.spans.size { enter(edit owners, edit observer, timeline, place) }
      }
    }
  }
}

inline fn enter<O: Observer>(
  edit owners: Owners,
  edit observer: O,
  timeline: Timeline,
  place: Place,
) fails Fault {
  span = timeline.spans[place]
  if owners.entries[place] is some(snapshot) { owners.holdings.restore(snapshot) }
  (owners.block, owners.last_store) = (span.block, span.last_store_before)
  if O.follows_searches {
    owners.found = none
    if timeline.find_at(place) is some(find) and timeline.is_borrowed(find) {
      owners.found = find.value
    }
  }

  observer.enter(edit owners.holdings, timeline, place)

  // The caller's loan lasts for the whole call.
  since = if place == 0 { after_every_store } else { timeline.step_start(place) }
  inputs = timeline.inputs_at(place)
  var owes_retains = false
  for index, Input { value, passing, lender, .. } in inputs {
    if passing == :number { continue }
    owes_retains = owes_retains | (passing == :newly_borrowed)
    if passing == :owned {
      own(edit owners, edit observer, value)
    } else if observer.is_lent(span.input_start + index) {
      owners.define_lent(value, lender, since)
    } else {
      owners.define_unlent(value)
    }
  }

  if not owes_retains { return }
  for input in inputs {
    if input.passing == :newly_borrowed { retain(edit owners, edit observer, input.value, 0) }
  }
}

inline fn call<O: Observer>(
  edit owners: Owners,
  edit observer: O,
  timeline: Timeline,
  signatures: Signatures,
  details: Call,
  position: Position,
) fails Fault {
  arguments = timeline.arguments[details.start..details.end]
  var owned = 0
  for Argument { value, receiver } in arguments {
    if signatures.passing[receiver] != :owned { continue }
    observer.use(owners, value, position)
    owned += 1
  }

  if owned > 0 {
    observer.preview_gives(arguments, receiver => signatures.passing[receiver] != :borrowed)
    for Argument { value, receiver } in arguments {
      if signatures.passing[receiver] == :owned {
        give(edit owners, edit observer, value, position)
      }
    }
  }

  owners.last_store = if details.may_store { details.time } else { owners.last_store }
  if details.is_looping {
    release_before_looping_call(edit owners, edit observer, timeline, signatures, details, position)
  }

  // These come last, since a borrowed argument has to outlast whatever the callee frees.
  if owned < arguments.size {
    for Argument { value, receiver } in arguments {
      if signatures.passing[receiver] != :owned { observer.use(owners, value, position) }
    }
  }

  if details.result != no_result { own(edit owners, edit observer, details.result) }

  // Only a borrowed argument can leave something to release after the call.
  if owned == arguments.size { return }
  if details.is_looping {
    release_due(edit owners, edit observer, timeline, signatures, details, position + 1, _ => true)
  } else {
    for Argument { value, receiver } in arguments {
      if signatures.passing[receiver] == :newly_borrowed {
        release(edit owners, edit observer, value, position + 1)
      }
    }
  }
}

// Only what keeps a borrowed argument alive has to wait until after the call.
fn release_before_looping_call<O: Observer>(
  edit owners: Owners,
  edit observer: O,
  timeline: Timeline,
  signatures: Signatures,
  details: Call,
  position: Position,
) fails Fault {
  var keepers = Set<Value>()
  for Argument { value, receiver } in timeline.arguments[details.start..details.end] {
    if signatures.passing[receiver] == :owned { continue }
    if owners.keeper(value) is some(keeper) and keeper != owners.caller { _ = keepers.add(keeper) }
  }

  release_due(edit owners, edit observer, timeline, signatures, details, position, value => {
    not keepers.has(value)
  })
}

// Once a looping call has taken its owned arguments, all that's still held is due to be released,
// but for its result. Each is a newly borrowed argument, or had an update after the call. This
// releases every reference to those that can go.
fn release_due<O: Observer>(
  edit owners: Owners,
  edit observer: O,
  timeline: Timeline,
  signatures: Signatures,
  details: Call,
  position: Position,
  can_go: fn(Value) -> Bool,
) fails Fault {
  for Argument { value, receiver } in timeline.arguments[details.start..details.end] {
    slot = owners.holdings.slot_of(value) else continue
    if signatures.passing[receiver] == :newly_borrowed and can_go(value) {
      release_all(edit owners, edit observer, slot, position)
    }
  }

  for step in timeline.steps[details.time..] {
    :moved(value) = step else break
    slot = owners.holdings.slot_of(value) else continue
    if value != details.result and can_go(value) {
      release_all(edit owners, edit observer, slot, position)
    }
  }
}

fn jump<O: Observer>(edit owners: Owners, edit observer: O, inputs: [Input], arguments: [Argument])
    fails Fault {
  for Argument { value, receiver } in arguments {
    if inputs[receiver].passing == :newly_borrowed {
      release(edit owners, edit observer, value, at_exit)
    }
  }

  for argument in arguments {
    input = inputs[argument.receiver]
    if input.passing != :owned { observer.pass(owners, argument, input) }
  }

  for Argument { value, receiver } in arguments {
    if inputs[receiver].passing == :owned { observer.use(owners, value, at_exit) }
  }

  observer.preview_gives(arguments, receiver => inputs[receiver].passing == :owned)
  for Argument { value, receiver } in arguments {
    if inputs[receiver].passing == :owned { give(edit owners, edit observer, value, at_exit) }
  }
}

inline fn leave_for<O: Observer>(
  edit owners: Owners,
  edit observer: O,
  timeline: Timeline,
  source: Place,
  target: Place,
  side: u32,
) fails Fault {
  observer.leave_for(edit owners, timeline, target, side)

  // If the next block can only be entered from here, it just carries on with these holdings.
  if target == source + 1 and timeline.spans[target].edges_in == 1 { return }
  if owners.entries[target] is none { owners.entries[target] = owners.holdings.save() }
}

inline fn own<O: Observer>(edit owners: Owners, edit observer: O, value: Value) {
  owners.define_unlent(value)
  owners.holdings.add(value, observer.own())
}

inline fn retain<O: Observer>(
  edit owners: Owners,
  edit observer: O,
  value: Value,
  position: Position,
) fails Fault {
  if owners.holdings.slot_of(value) is some(slot) {
    observer.later_retain(owners, value, position)
    owners.holdings.set_count(slot, owners.holdings.at(slot).count + 1)
  } else {
    observer.use(owners, value, position)
    owners.holdings.add(value, observer.first_retain(value, position))
  }
}

inline fn release<O: Observer>(
  edit owners: Owners,
  edit observer: O,
  value: Value,
  position: Position,
) fails Fault {
  slot = owners.holdings.slot_of(value) else fail owners.fault(position, :not_owned(value))
  holding = owners.holdings.at(slot)
  if holding.count > 1 {
    owners.holdings.set_count(slot, holding.count - 1)
  } else {
    release_all(edit owners, edit observer, slot, position)
  }
}

// Ends the holding in this slot, however many references it has.
inline fn release_all<O: Observer>(
  edit owners: Owners,
  edit observer: O,
  slot: Slot,
  position: Position,
) fails Fault {
  holding = owners.holdings.at(slot)
  retain_find_late(edit owners, edit observer, holding, position)
  observer.last_release(holding, position)
  owners.holdings.remove(slot)
}

inline fn give<O: Observer>(edit owners: Owners, edit observer: O, value: Value, position: Position)
    fails Fault {
  slot = owners.holdings.slot_of(value) else fail owners.fault(position, :not_owned(value))
  holding = owners.holdings.at(slot)
  retain_find_late(edit owners, edit observer, holding, position)
  tag = observer.give(holding, position)
  if holding.count > 1 {
    owners.holdings.set_count(slot, holding.count - 1)
    owners.holdings.set_tag(slot, tag)
  } else {
    owners.holdings.remove(slot)
  }
}

// Call this before one of the holding's references goes. If that's the last, and it kept the
// block's find alive, the find gets a reference of its own here. That's a search's *late retain*.
inline fn retain_find_late<O: Observer>(
  edit owners: Owners,
  edit observer: O,
  holding: Holding,
  position: Position,
) fails Fault {
  if not O.follows_searches { return }
  found = owners.found else return
  slot = owners.holdings.slot_of(found) else return
  if holding.count > 1 or not owners.is_first_keeper(holding.value, found) { return }
  observer.use(owners, found, position)
  owners.holdings.set_tag(slot, observer.retain_late(owners.holdings.at(slot), position))
}
