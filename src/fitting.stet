// Cuts a function into stretches whose updates fit within its limit, and gives up savings if it has
// to. The updates are only counted here, since there could be far too many to list.
import ./cutter { Cutter, Restraints, all_values, no_values }
import ./owners { Owners }
import ./signatures { Signatures }
import ./timeline { Timeline }

pub fn cut_to_fit(
  edit cutter: Cutter,
  edit owners: Owners,
  timeline: Timeline,
  signatures: Signatures,
  most_gained: Int,
) {
  limit = timeline.updates.retains + timeline.updates.releases + most_gained
  if cut_freely(edit cutter, edit owners, timeline, signatures, limit) { return }

  // With no release on a side, each update stands for one that was written, or for a value that an
  // instruction or an exit passes on. The size counts each of those, so this fits.
  cutter.cut(edit owners, timeline, signatures, Restraints { merged: no_values })
}

// A sample says little about one that's much larger.
const most_growth = 8

// Cuts the function with all its savings, and returns whether that fits.
fn cut_freely(
  edit cutter: Cutter,
  edit owners: Owners,
  timeline: Timeline,
  signatures: Signatures,
  limit: Int,
) -> Bool {
  cutter.cut(edit owners, timeline, signatures, Restraints { patience: 2 * limit })

  // If that gave up, there may be a merge for each release that will never be written. So this
  // tries a sample of a few values, and then larger ones, until one has too many releases by
  // itself.
  var sample = most_growth * all_values / (Int(timeline.caller) + 1)
  while cutter.restraints.merged != all_values {
    if sample > all_values / 4 { sample = all_values }  // It would cost more than it could save.
    cutter.cut(edit owners, timeline, signatures, Restraints { merged: sample })
    releases = count_edge_releases(cutter, timeline)
    if releases > limit { return false }
    sample *= if releases == 0 { most_growth } else { min(limit / releases + 1, most_growth) }
  }

  fits(cutter, timeline, limit)
}

fn fits(cutter: Cutter, timeline: Timeline, limit: Int) -> Bool {
  room = limit - count_edge_releases(cutter, timeline)
  cutter.boundaries.size <= room
    or cutter.boundaries.count(boundary => boundary.change(cutter.stretches) != 0) <= room
}

fn count_edge_releases(cutter: Cutter, timeline: Timeline) -> Int {
  var count = 0
  cutter.each_edge_release(timeline, (_, start, end) => count += end - start)
  count
}
