// The owned parameters that might be borrowed instead, and what forces each to stay owned.
import graph { Graph }
import parallel
import ./analysis { Analysis }
import ./bytecode { FunctionId }
import ./owners { after_every_store }
import ./prefetch { prefetch_timeline }
import ./signatures { ParameterId, Signatures }
import ./timeline { Argument, Input, Span, Time, Timeline }

// Every input in the module has a number, whether or not it's a candidate.
pub type Candidate = u32

const no_candidate = Candidate.max_value()

pub type Candidates {
  // For each function, the number of its first input.
  pub readonly firsts: List<Candidate> = [],
  // For each number, the function that it's in.
  pub readonly functions: List<FunctionId> = [],
  // For each `ParameterId`, its number if it's a candidate.
  receivers: List<Candidate>,
}

pub fn Candidates.of(analysis: Analysis) -> Candidates {
  signatures = analysis.signatures
  var candidates = Candidates { receivers: List.filled(signatures.passing.size, no_candidate) }
  for id, signature in signatures.functions {
    first = u32(candidates.functions.size)
    candidates.firsts.push(first)
    candidates.functions.grow_by(analysis.timelines[id].inputs.size, u32(id))
    if not signature.is_private { continue }
    for index in 0..signature.count {
      candidates.receivers[signature.first + index] = first + index
    }
  }

  candidates
}

// Returns none for a parameter that can't change, even if it's owned.
pub inline fn Candidates.find(self, parameter: ParameterId) -> Candidate? {
  if @receivers[parameter] == no_candidate { none } else { @receivers[parameter] }
}

// Each candidate also has a *shadow* in the demands. It's reached once the candidate is known to
// depend on a reference of its function's: its own, or a lender's.
pub inline fn Candidates.shadow(self, number: Int) -> Int { @functions.size + number }

pub inline fn Candidates.is_shadow(self, node: Int) -> Bool { node >= @functions.size }

// Where the inputs that may be candidates start. We can't change what other modules rely on.
pub inline fn first_changeable(signatures: Signatures, id: Size) -> Size {
  if signatures.functions[id].is_private { 0 } else { signatures.functions[id].count }
}

// A parameter that's given away is better owned, since its callers can then transfer it. It has to
// be owned if borrowing it would leave a release after a looping call, or one that can't return.
pub data Demands {
  // The candidates that stay owned whatever else is borrowed.
  starts: List<Int>,
  // An edge from each candidate to those that are passed to it, and stay owned if it does. Paths
  // through its shadow lead to those that a looping call would then have to keep alive.
  sources: Graph,
}

pub fn Candidates.demands(self, analysis: Analysis) -> Demands {
  batches = analysis.batches
  found = parallel.filled_by(batches.size - 1, batch => {
    var collector = Collector { candidates: self, signatures: analysis.signatures }
    for id in batches[batch]..batches[batch + 1] {
      if analysis.timelines.get(id + 1) is some(next) { prefetch_timeline(next) }
      collector.add_function(id, analysis.timelines[id])
    }

    (collector.starts, collector.edges)
  })

  var starts = List<Int>(), edges = List<(Int, Int)>()
  edges.reserve_exact(found.sum(batch => batch.1.size))
  for batch in found {
    starts.extend(batch.0)
    edges.extend(batch.1)
  }

  sources =
    Graph.from_edges(2 * @functions.size, edges) else panic("a module has under 2^29 arguments")

  Demands { starts, sources }
}

// A candidate that an instruction takes, and the one that gets it, if one does.
data Gift { input: u32, receiver: Candidate }

// What keeps a value alive during a looping call: the function's caller, a reference of the
// function's, or whatever does so for a candidate.
type Support = caller | function | like(Candidate)

// A store that's later than `since` ends the support.
data Loan { support: Support, since: Time = after_every_store }

fn Loan.passed_on(self, now: Time) -> Loan { Loan { ..self, since: min(@since, now) } }

type Collector {
  candidates: read Candidates,
  signatures: read Signatures,
  starts: List<Int> = [],
  edges: List<(Int, Int)> = [],
  // For each of the function's values that's a candidate, its position in the inputs.
  inputs: List<u32> = [],
  gifts: List<Gift> = [],
  // For each input that the block gives away, its gifts less its retains, or none if it's released.
  unpaid: List<Int?> = [],
  // There's one for each value, and one for the caller.
  loans: List<Loan> = [],
}

fn Collector.add_function(edit self, id: Size, timeline: Timeline) {
  @inputs.clear()
  @inputs.grow_to(timeline.caller, no_candidate)
  @unpaid.grow_to(timeline.inputs.size, none)
  for index in first_changeable(@signatures, id)..timeline.inputs.size {
    input = timeline.inputs[index]
    if input.passing == :owned { @inputs[input.value] = u32(index) }
  }

  (first, own_count) = (@candidates.firsts[id], @signatures.functions[id].count)

  // A caller's release would never run.
  if not timeline.can_return() {
    for index in first_changeable(@signatures, id)..own_count { @starts.push(first + index) }
  }

  var start = 0
  for place, span in timeline.spans {
    @collect_gifts(timeline, first, start, span)
    start = span.argument_end
    if @gifts.any(gift => gift.input >= own_count) { @count_unpaid(timeline, u32(place)) }

    for Gift { input, receiver } in @gifts {
      // Owning a cursor costs two updates on each turn of its loop, so it's better to retain it
      // where it's given. That's only free if the block can't give away its last reference without
      // ever releasing one.
      if input >= own_count and (@unpaid[input] else 0) <= 0 { continue }

      // A search's start may pay for that retain instead, which the audit decides.
      if timeline.find_at(u32(place))?.value == timeline.inputs[input].value { continue }
      if receiver == no_candidate {
        @starts.push(first + input)
      } else {
        @edges.push((receiver, first + input))
      }
    }
  }

  if timeline.has_looping_call { @add_looping_calls(id, timeline) }
}

// A looping call can only lend what the function's caller keeps alive.
fn Collector.add_looping_calls(edit self, id: Size, timeline: Timeline) {
  @loans.clear()
  @loans.grow_to(timeline.caller, Loan { support: :function })
  @loans.push(Loan { support: :caller })
  for place in 0..u32(timeline.spans.size) {
    @lend_inputs(id, timeline, place)
    var last_store = timeline.spans[place].last_store_before
    for index in timeline.step_start(place)..timeline.spans[place].step_end {
      match timeline.steps[index] {
        :nil(value) => @loans[value] = Loan { support: :caller }
        :lend(value, lender) => @loans[value] = @loans[lender].passed_on(index + 1)
        :call(number, _) => {
          call = timeline.calls[number]
          if call.may_store { last_store = call.time }
          if call.is_looping {
            @add_looping_call(timeline.arguments[call.start..call.end], last_store)
          }
        }
        else => {}
      }
    }
  }
}

fn Collector.lend_inputs(edit self, id: Size, timeline: Timeline, place: u32) {
  now = if place == 0 { after_every_store } else { timeline.step_start(place) }
  for Input { value, passing, lender, .. } in timeline.inputs_at(place) {
    if passing == :borrowed {
      @loans[value] = @loans[lender].passed_on(now)
    } else if @inputs[value] != no_candidate {
      number = @candidates.firsts[id] + @inputs[value]
      @loans[value] = Loan { ..@loans[lender].passed_on(now), support: :like(number) }
      @edges.push((number, @candidates.shadow(number)))
      @depend_on(@loans[lender].support, @candidates.shadow(number))
    }
  }
}

fn Collector.add_looping_call(edit self, arguments: [Argument], last_store: Time) {
  for Argument { value, receiver } in arguments {
    if @signatures.passing[receiver] == :owned and @candidates.find(receiver) is some(number) {
      Loan { support, since } = @loans[value]
      @depend_on(if last_store <= since { support } else { :function }, number)
    }
  }
}

// The node will be reached unless the support turns out to be the caller.
fn Collector.depend_on(edit self, support: Support, node: Int) {
  match support {
    :caller => {}
    :function => @starts.push(node)
    :like(number) => @edges.push((@candidates.shadow(number), node))
  }
}

inline fn Collector.collect_gifts(
  edit self,
  timeline: Timeline,
  first: u32,
  start: Size,
  span: Span,
) {
  @gifts.clear()
  jump_start = span.argument_end - timeline.jump_arguments(span).size
  for index in start..span.argument_end {
    Argument { value, receiver } = timeline.arguments[index]
    input = @inputs[value]
    if input == no_candidate { continue }
    if index < jump_start {
      if @signatures.passing[receiver] != :owned { continue }
      @gifts.push(Gift { input, receiver: @candidates.receivers[receiver] })
    } else if timeline.inputs[receiver].passing == :owned {
      @gifts.push(Gift { input, receiver: first + receiver })
    }
  }
}

fn Collector.count_unpaid(edit self, timeline: Timeline, place: u32) {
  for gift in @gifts { @unpaid[gift.input] = 0 }
  for gift in @gifts {
    @unpaid[gift.input] = @unpaid[gift.input].map(count => count + 1)
  }

  for step in timeline.steps_at(place) {
    // A moved retain counts as a release too, since one followed it.
    (:retain(value, _) | :release(value, _) | :moved(value)) = step else continue
    input = @inputs[value]
    if input == no_candidate { continue }
    @unpaid[input] = if step is :retain(_, _) {
      @unpaid[input].map(count => count - 1)
    } else {
      none
    }
  }
}
