import random

const value_count = 80

fn changed(before: [Holding], now: [Holding], aspect: Aspect) -> List<Holding> {
  var found = List<Holding>()
  for slot, holding in before {
    is_same = now.get(slot) is some(it)
      and it.value == holding.value
      and (if aspect == :count { it.count == holding.count } else { it.tag == holding.tag })

    if not is_same { found.push(holding) }
  }

  found
}

test "holdings and their snapshots behave as plain lists and their copies do" (seed: u32) {
  var rng = random.new(seed), holdings = Holdings.new()
  for _ in 0..2 {
    var model = List<Holding>(), snapshots = List<(Snapshot, List<Holding>)>()
    holdings.reset(value_count)
    for _ in 0..300 {
      value = u32(rng.below(value_count))
      slot = model.find_where(holding => holding.value == value).map(at => u32(at))
      expect holdings.slot_of(value) == slot and holdings.has(value) == (slot is not none)
      match (rng.below(20), slot) {
        (0, _) if snapshots.find_where(it => it.1.size == model.size) is some(at) => {
          holdings.save_over(snapshots[at].0)
          snapshots[at].1 = model
        }
        (0 | 1, _) => snapshots.push((holdings.save(), model))
        (2, _) => if rng.choice(snapshots.last_items(3)) is some((snapshot, listed)) {
          for aspect in Aspect.all {
            var visited = List<Holding>()
            holdings.each_changed(snapshot, aspect, holding => visited.push(holding))
            expect visited == changed(listed, model, aspect)
          }

          expect holdings.listed_in(snapshot) == listed
          holdings.restore(snapshot)
          model = listed
        }
        (_, none) => {
          holdings.add(value, tag: 7)
          model.push(Holding { value, count: 1, tag: 7 })
        }
        (3..=5, some(at)) => {
          model[at].count += 1
          holdings.set_count(at, model[at].count)
        }
        (6..=8, some(at)) => {
          model[at].tag += 1
          holdings.set_tag(at, model[at].tag)
        }
        (_, some(at)) => {
          holdings.remove(at)
          model.swap_remove(at)
        }
      }

      expect holdings.list() == model
    }
  }
}

test "a change of tag is only skipped once it has been settled" (seed: u32) {
  var rng = random.new(seed), holdings = Holdings.new(), settled = Settled.new()
  holdings.reset(value_count)
  for value in 0..u32(20) { holdings.add(value, tag: 0) }

  var snapshots: List<Snapshot> = [holdings.save()], done = Set<(Value, u32, u32)>()
  for _ in 0..300 {
    slot = u32(rng.below(20))
    match rng.below(5) {
      0 => snapshots.push(holdings.save())
      1 => holdings.restore(snapshots[rng.below(snapshots.size)])
      2 if rng.chance(0.2) => {
        Holding { value, tag, .. } = holdings.at(slot)
        holdings.remove(slot)
        holdings.add(value, tag)
      }
      else => holdings.set_tag(slot, u32(rng.below(100)))
    }

    // Value 0 is never settled.
    snapshot = snapshots[rng.below(min(snapshots.size, 3))]
    done.retain(change => change.0 != 0)
    holdings.each_unsettled(snapshot, edit settled, (holding, tag) => {
      done.add((holding.value, holding.tag, tag))
      holding.value != 0
    })

    tags = Map.of(holdings.list(), holding => (holding.value, holding.tag))
    for Holding { value, tag, .. } in holdings.listed_in(snapshot) {
      expect tags[value] == tag or done.has((value, tag, tags[value]))
    }
  }
}
