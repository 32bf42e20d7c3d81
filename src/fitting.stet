// Cuts a function into stretches whose updates fit within its limit, and gives up savings if it has
// to. The updates are only counted here, since there could be far too many to list.
import ./bytecode { Value }
import ./cutter { Boundary, Cutter, Pin, Restraints, all_values, no_values }
import ./owners { Owners }
import ./signatures { Signatures }
import ./timeline { Timeline, no_callee, no_result }

pub fn cut_to_fit(
  edit cutter: Cutter,
  edit owners: Owners,
  timeline: Timeline,
  signatures: Signatures,
  most_gained: Int,
) {
  limit = timeline.updates.retains + timeline.updates.releases + most_gained
  if cut_freely(edit cutter, edit owners, timeline, signatures, limit) { return }

  // A pinned retain can cost its lender a transfer, so one round of pins may not be enough.
  var restraints = Restraints { merged: no_values }
  loop {
    cutter.cut(edit owners, timeline, signatures, restraints)
    if fits(cutter, timeline, limit) { return }

    pinned = restraints.pins.size
    pin_costly_values(edit restraints.pins, cutter, timeline)
    if restraints.pins.size == pinned { panic("a pinned value keeps within its share") }
  }
}

// A sample says little about one that's much larger.
const most_growth = 8

// Cuts the function with all its savings, and returns whether that fits.
fn cut_freely(
  edit cutter: Cutter,
  edit owners: Owners,
  timeline: Timeline,
  signatures: Signatures,
  limit: Int,
) -> Bool {
  cutter.cut(edit owners, timeline, signatures, Restraints { patience: 2 * limit })

  // If that gave up, there may be a merge for each release that will never be written. So this
  // tries a sample of a few values, and then larger ones, until one has too many releases by
  // itself.
  var sample = most_growth * all_values / (Int(timeline.caller) + 1)
  while cutter.restraints.merged != all_values {
    if sample > all_values / 4 { sample = all_values }  // It would cost more than it could save.
    cutter.cut(edit owners, timeline, signatures, Restraints { merged: sample })
    releases = count_edge_releases(cutter, timeline)
    if releases > limit { return false }
    sample *= if releases == 0 { most_growth } else { min(limit / releases + 1, most_growth) }
  }

  fits(cutter, timeline, limit)
}

// A retain moves to each `new` that takes it, and a `new`'s fields don't add to the limit. This
// pins the values that have more updates than their share of it, which is two for each update that
// they were written with, and one for each other time that they're passed.
fn pin_costly_values(edit pins: Map<Value, Pin>, cutter: Cutter, timeline: Timeline) {
  var room = List.filled(timeline.caller, 0)
  for step in timeline.steps {
    if step is :retain(value, _) | :release(value, _) { room[value] += 2 }
  }

  for argument in timeline.arguments { room[argument.value] += 1 }
  for call in timeline.calls {
    is_new = call.callee == no_callee and call.result != no_result
    if not is_new { continue }
    for field in timeline.arguments[call.start..call.end] { room[field.value] -= 1 }
  }

  for boundary in cutter.boundaries { room[boundary.value] -= Int(has_update(cutter, boundary)) }
  for value, left in room {
    if left < 0 { pins[u32(value)] = :every_reference }
  }

  for input in timeline.inputs {
    if input.passing == :newly_borrowed and room[input.value] < 0 {
      pins[input.value] = :all_but_first
    }
  }
}

fn fits(cutter: Cutter, timeline: Timeline, limit: Int) -> Bool {
  room = limit - count_edge_releases(cutter, timeline)
  cutter.boundaries.size <= room or cutter.boundaries.count(it => has_update(cutter, it)) <= room
}

fn count_edge_releases(cutter: Cutter, timeline: Timeline) -> Int {
  var count = 0
  cutter.each_edge_release(timeline, (_, start, end) => count += end - start)
  count
}

fn has_update(cutter: Cutter, boundary: Boundary) -> Bool {
  Boundary { before, after, gives, .. } = boundary
  Int(cutter.stretches.is_held(before)) != Int(gives) + Int(cutter.stretches.is_held(after))
}
