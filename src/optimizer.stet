// Runs the whole pass. Once the conventions are settled, each function is finished on its own.
import ./analysis { Analysis, analyze, default_batch_size }
import ./batches { BatchSize, split_up }
import ./borrowing { infer_borrows, write_conventions }
import ./bytecode { Function, Module }
import ./changes { are_allowed_changes, is_allowed_change }
import ./hints { Hints }
import ./limit { extent_of }
import ./looping { mark_looping_calls }
import ./lowering { Lowerer }
import ./model/machine { is_memory_safe }
import ./model/rules { follows_the_rules }
import ./model/soundness { all_follow_the_rules, rules_are_sound }
import ./owners { Owners }
import ./pairing { Pairer }
import ./prefetch { prefetch_blocks, prefetch_code, prefetch_timeline }
import ./problems { Invalid }
import ./signatures { Signatures }
import ./stores { spread_stores }
import ./tally { Tally, Updates }
import ./timeline { Timeline }
import ./verifier { Verifier }

pub fn optimize(edit module: Module, batch_size: BatchSize = default_batch_size) -> List<Tally>
    fails Invalid {
  claim if succeeds { are_allowed_changes(old module.functions, module.functions) }
  claim if succeeds { is_memory_safe(module) }

  var analysis = analyze(module, batch_size, finds_searches_and_lenders: true)
  mark_looping_calls(edit analysis)
  infer_borrows(edit analysis)

  Analysis { signatures, timelines, batches, .. } = take analysis
  settled = signatures.settled()
  var parts = List<Part>(), timeline_runs = split_up(timelines, batches)
  runs = split_up(module.functions.take(), batches)
  spec originals = runs
  for batch, functions in take runs {
    invariant parts.size == batch
    invariant every index in 0..batch { parts[index].functions == originals[index] }

    parts.push(Part { functions, timelines: timeline_runs[batch].take() })
  }

  parts.parallel_each((batch, edit part) => {
    invariant every index in 0..batch {
      are_allowed_changes(originals[index], parts[index].functions)
    }

    invariant every index in 0..batch {
      all_follow_the_rules(parts[index].functions, batches[index], settled)
    }

    part.finish(batches[batch], signatures, settled)
  })

  // If the timelines went sooner, small things that last would be scattered through their memory,
  // and it couldn't be used for anything large.
  parts.parallel_each((_, edit part) => part.timelines = [])

  var tallies = List<Tally>()
  tallies.reserve_exact(signatures.functions.size)
  module.functions.reserve_exact(signatures.functions.size)
  for batch, part in take parts {
    invariant are_allowed_changes(originals[..batch].flat_map(run => run), module.functions)
    invariant batch >= originals.size or module.functions.size == batches[batch]

    module.functions.append(part.functions)
    tallies.append(part.tallies)
  }

  proof rules_are_sound(module, settled)
  tallies
}

data Part { functions: List<Function>, timelines: List<Timeline>, tallies: List<Tally> = [] }

fn Part.finish(edit self, first_id: Int, signatures: Signatures, settled: Signatures) {
  require @timelines.size == @functions.size  // Otherwise a function could go unchecked.
  claim are_allowed_changes(old @functions, @functions)
  claim all_follow_the_rules(@functions, first_id, settled)

  var finisher = Finisher { signatures, settled }
  for index, timeline in @timelines {
    if @timelines.get(index + 1) is some(next) {
      prefetch_timeline(next)
      prefetch_blocks(@functions[index + 1])
    }

    @tallies.push(finisher.finish(edit @functions[index], u32(first_id + index), timeline))
  }
}

type Finisher {
  signatures: read Signatures,
  // The same, as the finished module has them, with nothing left that's newly borrowed.
  settled: read Signatures,
  owners: Owners = Owners.new(),
  pairer: Pairer = Pairer.new(),
  lowerer: Lowerer = Lowerer.new(),
  verifier: Verifier = Verifier.new(),
}

fn Finisher.finish(edit self, edit function: Function, id: u32, timeline: Timeline) -> Tally {
  claim is_allowed_change(old function, function) and follows_the_rules(function, id, @settled)

  if function.is_extern() {
    @check(function, id)
    return Tally {
      name: function.name,
      before: Updates {},
      after: Updates {},
      borrowed: [],
      transfers: 0,
    }
  }

  for block in function.blocks { prefetch_code(block) }
  given = extent_of(function)
  write_conventions(edit function, timeline)
  transfers = @pairer.cancel_pairs(edit @owners, edit function, timeline, @signatures, given.size)

  // A bug in the pass would corrupt memory in someone else's program, so its work is checked too.
  @check(function, id)
  if not given.allows(function) { panic("the pass added too much to {function.name}") }

  var borrowed = List<Size>()
  for position, input in timeline.inputs_at(0) {
    if input.passing == :newly_borrowed { borrowed.push(position) }
  }

  (before, after) = (timeline.updates, @lowerer.timeline.updates)
  Tally { name: function.name, before, after, borrowed, transfers }
}

// This starts again from the function's bytecode, and holds it to what its callers were told.
fn Finisher.check(edit self, function: Function, id: u32) {
  @lowerer.lower(function, @settled) catch fault {
    panic("the pass broke the form: {fault.in_function(Module { functions: [function] }, 0)}")
  }

  spread_stores(edit @lowerer.timeline, @settled)
  @verifier.verify(function, id, @settled, Hints { lowerer: @lowerer }) catch _ {
    panic("the pass broke the counts or the signature of {function.name}")
  }
}
