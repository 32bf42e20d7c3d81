// Cuts a function into stretches whose updates fit within its limit, and gives up savings if it has
// to. The updates are only counted here, since there could be far too many to list.
import ./cutter { Boundary, Cutter }
import ./owners { Owners }
import ./signatures { Signatures }
import ./timeline { Timeline }

pub fn cut_to_fit(
  edit cutter: Cutter,
  edit owners: Owners,
  timeline: Timeline,
  signatures: Signatures,
  most_gained: Int,
) {
  limit = timeline.updates.retains + timeline.updates.releases + most_gained
  cutter.cut(edit owners, timeline, signatures)
  if not fits(cutter, timeline, limit) { cutter.cut(edit owners, timeline, signatures, ties: true) }
}

fn fits(cutter: Cutter, timeline: Timeline, limit: Int) -> Bool {
  room = limit - count_edge_releases(cutter, timeline)
  cutter.boundaries.size <= room or cutter.boundaries.count(it => has_update(cutter, it)) <= room
}

fn count_edge_releases(cutter: Cutter, timeline: Timeline) -> Int {
  var count = 0
  cutter.each_edge_release(timeline, (_, start, end) => count += end - start)
  count
}

fn has_update(cutter: Cutter, boundary: Boundary) -> Bool {
  Boundary { before, after, gives, .. } = boundary
  Int(cutter.stretches.is_held(before)) != Int(gives) + Int(cutter.stretches.is_held(after))
}
