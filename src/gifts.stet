// A candidate that's given away is better owned, since whoever passes it can then transfer it.
import ./candidates { Candidate, Candidates, DemandList, first_changeable }
import ./flow { Place }
import ./signatures { Signatures }
import ./timeline { Argument, Span, Timeline, no_input }

// A candidate that an instruction or a jump takes, and the one that gets it, if one does.
data Gift { input: u32, receiver: Candidate? }

// One of these is reused for many functions.
pub type GiftRule {
  candidates: read Candidates,
  signatures: read Signatures,
  // For each of the function's values that's a candidate, its position in the inputs.
  inputs: List<u32> = [],
  // The current block's.
  gifts: List<Gift> = [],
  // For each input that the block gives away, its gifts less its retains, or none if it's released.
  net_gifts: List<Int?> = [],
}

pub fn GiftRule.new(candidates: Candidates, signatures: Signatures) -> GiftRule {
  GiftRule { candidates, signatures }
}

pub fn GiftRule.add_demands(edit self, edit demands: DemandList, id: Size, timeline: Timeline) {
  @begin(id, timeline)
  (first, own_count) = (@candidates.firsts[id], @signatures.functions[id].count)
  var start = 0
  for place, span in timeline.spans {
    @collect_gifts(timeline, first, start, span)
    start = span.argument_end
    if @gifts.any(gift => gift.input >= own_count) { @count_net_gifts(timeline, u32(place)) }

    for Gift { input, receiver } in @gifts {
      if input >= own_count and @is_better_retained(timeline, u32(place), input) { continue }
      if receiver is some(cause) {
        demands.add_if(first + input, cause)
      } else {
        demands.add(first + input)
      }
    }
  }
}

inline fn GiftRule.begin(edit self, id: Size, timeline: Timeline) {
  @inputs.clear()
  @inputs.grow_to(timeline.caller, no_input)
  @net_gifts.grow_to(timeline.inputs.size, none)
  for index in first_changeable(@signatures, id)..timeline.inputs.size {
    input = timeline.inputs[index]
    if input.passing == :owned { @inputs[input.value] = u32(index) }
  }
}

// Owning a block's parameter costs two updates on each turn of its loop, so it's better to retain
// it where it's given. That's free if the block can't give away its last reference without ever
// releasing one. Or a search's start may pay for the retain, which the audit decides.
inline fn GiftRule.is_better_retained(self, timeline: Timeline, place: Place, input: u32) -> Bool {
  is_free = (@net_gifts[input] else 0) <= 0
  is_free or timeline.find_at(place)?.value == timeline.inputs[input].value
}

inline fn GiftRule.collect_gifts(
  edit self,
  timeline: Timeline,
  first: u32,
  start: Size,
  span: Span,
) {
  @gifts.clear()
  jump_start = span.argument_end - timeline.jump_arguments(span).size
  for index in start..span.argument_end {
    Argument { value, receiver } = timeline.arguments[index]
    input = @inputs[value]
    if input == no_input { continue }
    if index < jump_start {
      if @signatures.passing[receiver] != :owned { continue }
      @gifts.push(Gift { input, receiver: @candidates.find(receiver) })
    } else if timeline.inputs[receiver].passing == :owned {
      @gifts.push(Gift { input, receiver: first + receiver })
    }
  }
}

fn GiftRule.count_net_gifts(edit self, timeline: Timeline, place: Place) {
  for gift in @gifts { @net_gifts[gift.input] = 0 }
  for gift in @gifts {
    @net_gifts[gift.input] = @net_gifts[gift.input].map(count => count + 1)
  }

  for step in timeline.steps_at(place) {
    // A moved retain counts as a release too, since one followed it.
    (:retain(value, _) | :release(value, _) | :moved(value)) = step else continue
    input = @inputs[value]
    if input == no_input { continue }
    @net_gifts[input] = if step is :retain(_, _) {
      @net_gifts[input].map(count => count - 1)
    } else {
      none
    }
  }
}
