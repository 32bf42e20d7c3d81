// Finds the *looping calls*: the tail calls whose callees lead back to their callers by tail calls
// alone. A back end turns one into a jump, but only if nothing comes between it and its `return`.
// So this also finds the candidates that have to stay owned, to leave no release there.
//
// One module can't tell what an extern does, so each counts as tail-calling each export.
import graph { Graph }
import ./analysis { Analysis }
import ./candidates { Candidate, Candidates, DemandList, first_changeable }
import ./flow { Place }
import ./owners { after_every_store }
import ./signatures { Signatures }
import ./timeline { Argument, Input, Time, Timeline }

// The counts have to have been checked, since a walk no longer follows those after such a call.
pub fn mark_looping_calls(edit analysis: Analysis) {
  rings = analysis.tail_callees.cycles()
  for id, edit timeline in analysis.timelines {
    ring = rings[id] else continue
    timeline.has_looping_call = true
    for number in 0..timeline.calls.size {
      call = timeline.calls[number]
      if call.is_tail and rings[call.callee] == ring { mark(edit timeline, number) }
    }
  }
}

fn mark(edit timeline: Timeline, number: Size) {
  timeline.calls[number].is_looping = true
  for edit step in timeline.steps[timeline.calls[number].time..] {
    (:retain(object, _) | :release(object, _)) = step else break
    step = :moved(object)
  }
}

// A looping call can only lend what its function's caller keeps alive. Whether that's so may depend
// on other candidates, so each has a second node in the graph of demands, its *shadow*. That's
// reached once the candidate is known to depend on a reference of its function's: its own, or a
// lender's.
inline fn shadow_of(candidates: Candidates, number: Candidate) -> Int {
  candidates.count() + number
}

// How many nodes this rule needs in that graph, after those of the candidates.
pub fn looping_node_count(candidates: Candidates) -> Size { candidates.count() }

// Carries on a search of that graph from candidates that have just been kept owned. It returns the
// others that then have to be, by number.
pub fn keep_for_looping_calls(
  candidates: Candidates,
  graph: Graph,
  edit is_reached: [Bool],
  kept: [Candidate],
) -> List<Candidate> {
  shadows = kept.map(number => shadow_of(candidates, number))

  // allow(slow-guard): The search visits each start anyway.
  reached = graph.mark_reached(edit is_reached, shadows, (_, _) => true)
  reached.filter(node => node < candidates.count()).sorted()
}

// Whose reference keeps a value alive during a looping call: the caller's, the function's, or
// whichever does so for a candidate.
type Supporter = caller | function | like(Candidate)

// A store that's later than `since` ends it.
data Support { supporter: Supporter, since: Time = after_every_store }

fn Support.passed_on(self, now: Time) -> Support { Support { ..self, since: min(@since, now) } }

// One of these is reused for many functions.
pub type LoopingRule {
  candidates: read Candidates,
  signatures: read Signatures,
  // There's one for each value, and one for the caller.
  supports: List<Support> = [],
}

pub fn LoopingRule.new(candidates: Candidates, signatures: Signatures) -> LoopingRule {
  LoopingRule { candidates, signatures }
}

pub fn LoopingRule.add_demands(edit self, edit demands: DemandList, id: Size, timeline: Timeline) {
  if not timeline.has_looping_call { return }

  @supports.clear()
  @supports.grow_to(timeline.caller, Support { supporter: :function })
  @supports.push(Support { supporter: :caller })
  for place in 0..u32(timeline.spans.size) {
    @add_inputs(edit demands, id, timeline, place)
    var last_store = timeline.spans[place].last_store_before
    for index in timeline.step_start(place)..timeline.spans[place].step_end {
      match timeline.steps[index] {
        :nil(value) => @supports[value] = Support { supporter: :caller }
        :lend(value, lender) => @supports[value] = @supports[lender].passed_on(index + 1)
        :call(number, _) => {
          call = timeline.calls[number]
          if call.may_store { last_store = call.time }
          if call.is_looping {
            @add_call(edit demands, timeline.arguments[call.start..call.end], last_store)
          }
        }
        else => {}
      }
    }
  }
}

fn LoopingRule.add_inputs(
  edit self,
  edit demands: DemandList,
  id: Size,
  timeline: Timeline,
  place: Place,
) {
  now = if place == 0 { after_every_store } else { timeline.step_start(place) }
  for index in timeline.spans[place].input_start..timeline.spans[place].input_end {
    Input { value, passing, lender, .. } = timeline.inputs[index]
    if passing == :borrowed {
      @supports[value] = @supports[lender].passed_on(now)
    } else if passing == :owned and index >= first_changeable(@signatures, id) {
      number = @candidates.firsts[id] + index
      @supports[value] = Support { ..@supports[lender].passed_on(now), supporter: :like(number) }
      shadow = shadow_of(@candidates, number)
      demands.add_if(shadow, cause: number)
      @add_unless_caller(edit demands, shadow, @supports[lender].supporter)
    }
  }
}

fn LoopingRule.add_call(
  edit self,
  edit demands: DemandList,
  arguments: [Argument],
  last_store: Time,
) {
  for Argument { value, receiver } in arguments {
    if @signatures.passing[receiver] == :owned and @candidates.find(receiver) is some(number) {
      Support { supporter, since } = @supports[value]
      if last_store <= since {
        @add_unless_caller(edit demands, number, supporter)
      } else {
        demands.add(number)
      }
    }
  }
}

// The node will be reached unless the supporter turns out to be the caller.
fn LoopingRule.add_unless_caller(self, edit demands: DemandList, node: Int, supporter: Supporter) {
  match supporter {
    :caller => {}
    :function => demands.add(node)
    :like(number) => demands.add_if(node, cause: shadow_of(@candidates, number))
  }
}
