// The time for which a function holds each value is cut into *stretches*. This finds which of them
// a use depends on, and which can be dropped.
//
// A stretch starts where a count leaves 0, after a reference is given away, where different
// stretches merge, or where what a search found loses its keeper. How many references are held in
// it doesn't matter, since one is as good as many.
//
// A stretch that no use needs is dropped if that saves a retain: the one that starts it, or the one
// that pays for the give that starts it. What follows goes with it. Other unneeded stretches stay,
// since releasing them sooner would only copy the release into more branches.
import graph { UnionFind }

pub type Stretch = u32

// It stands for a count of 0, and is always dropped.
pub const unheld: Stretch = 0

data Node {
  // The stretches that lead or are tied to this one are a linked list in `sources`, which 0 ends.
  last_source: u32 = 0,
  // A step toward the stretch that stands for all those which are connected to this one.
  group: Stretch,
  is_dropped: Bool,
  is_needed: Bool = false,
  // Whether it's a keeper for some use, or stands for a group that has one.
  is_keeper: Bool = false,
  // The latest link from this stretch to a merge that may be dropped.
  last_link: u32 = 0,
}

// At a join, it comes on this edge and on each later one, until the next source's.
data Source { stretch: Stretch, first_edge: u32, previous: u32 }

// A use of a value that has a stretch of its own, and another keeper.
data SharedUse { own: Stretch, keeper: Stretch }

data Link { merge: Stretch, previous: u32 }

// One of these is reused for many functions.
pub type Stretches {
  nodes: List<Node> = [],
  sources: List<Source> = [],
  merges: List<Stretch> = [],
  ties: UnionFind = UnionFind.new(),
  shared_uses: List<SharedUse> = [],
  links: List<Link> = [],
  pending: List<Stretch> = [],
}

pub fn Stretches.new() -> Stretches { Stretches {} }

pub fn Stretches.reset(edit self) {
  @nodes.clear()
  @sources.clear()
  _ = @add_source(unheld)
  @merges.clear()
  @ties.truncate(0)
  @shared_uses.clear()
  @nodes.push(Node { group: unheld, is_dropped: true, is_needed: true, is_keeper: true })
}

// Starts a stretch at a definition, or at a retain, which dropping it would save.
pub inline fn Stretches.start(edit self, saves_retain: Bool) -> Stretch {
  stretch = u32(@nodes.size)
  @nodes.push(Node { group: stretch, is_dropped: saves_retain })
  stretch
}

pub inline fn Stretches.after_give(edit self, before: Stretch) -> Stretch {
  last_source = @add_source(before)
  @nodes.push(Node { last_source, group: @nodes[before].group, is_dropped: true })
  u32(@nodes.size - 1)
}

// Starts a stretch at a join. Each edge brings the same stretch as the one before it, unless
// `connect` says otherwise.
pub fn Stretches.merge(edit self, first: Stretch) -> Stretch {
  (stretch, last_source) = (u32(@nodes.size), @add_source(first))
  @nodes.push(Node { last_source, group: @nodes[first].group, is_dropped: false })
  @merges.push(stretch)
  stretch
}

// A merge's edges have to be connected in order.
pub fn Stretches.connect(edit self, merge: Stretch, edge: u32, source: Stretch) {
  previous = @nodes[merge].last_source
  if @sources[previous].stretch == source { return }
  @nodes[merge].last_source = @add_source(source, edge, previous)
  if @nodes[merge].is_needed { @need(source) }
  @join_groups(merge, source)
}

// Makes two stretches that meet at a join both held or both dropped, so that they need no merge and
// neither edge needs a release.
pub fn Stretches.tie(edit self, one: Stretch, other: Stretch) {
  if not @ties.union(one, other) { return }
  for (from, to) in [(one, other), (other, one)] {
    @nodes[to].last_source = @add_source(from, previous: @nodes[to].last_source)
    if @nodes[to].is_needed { @need(from) }
  }

  @join_groups(one, other)
}

inline fn Stretches.join_groups(edit self, first: Stretch, second: Stretch) {
  (one, other) = (@group_of(first), @group_of(second))
  (older, newer) = (min(one, other), max(one, other))
  @nodes[newer].group = older
  @nodes[older].is_keeper = @nodes[older].is_keeper | @nodes[newer].is_keeper
}

inline fn Stretches.add_source(
  edit self,
  stretch: Stretch,
  first_edge: u32 = 0,
  previous: u32 = 0,
) -> u32 {
  @sources.push(Source { stretch, first_edge, previous })
  u32(@sources.size - 1)
}

inline fn each_source(sources: [Source], last: u32, visit: fn(Source)) {
  var next = last
  while next != 0 {
    visit(sources[next])
    next = sources[next].previous
  }
}

// Visits the start and end of each run of edges to a merge on which the value is still held.
pub inline fn Stretches.each_held_run(self, merge: Stretch, edge_count: u32, visit: fn(u32, u32)) {
  var end = edge_count
  each_source(@sources, @nodes[merge].last_source, source => {
    if @is_held(source.stretch) { visit(source.first_edge, end) }
    end = source.first_edge
  })
}

// Each use is served by its keeper, which frees the value's own stretch. But a group of connected
// stretches that's a keeper anywhere has to be retained anyway. So it serves its own uses, and
// leaves its lender free to be transferred. If the keeper is the caller, pass `unheld`.
pub inline fn Stretches.use(edit self, own: Stretch, keeper: Stretch) {
  if own == unheld or own == keeper {
    if not (@nodes[keeper].is_keeper & @nodes[keeper].is_needed) {
      @mark_keeper(keeper)
      @need(keeper)
    }
  } else {
    @shared_uses.push(SharedUse { own, keeper })
  }
}

// Call this once every use is known.
pub fn Stretches.decide(edit self) {
  for index in 0..@shared_uses.size { @mark_keeper(@shared_uses[index].keeper) }
  for index in 0..@shared_uses.size {
    SharedUse { own, keeper } = @shared_uses[index]
    group = @group_of(own)
    @need(if @nodes[group].is_keeper { own } else { keeper })
  }

  @drop_merges()
}

pub inline fn Stretches.is_held(self, stretch: Stretch) -> Bool { not @nodes[stretch].is_dropped }

inline fn Stretches.mark_keeper(edit self, stretch: Stretch) {
  group = @group_of(stretch)
  @nodes[group].is_keeper = true
  @nodes[stretch].is_keeper = true
}

inline fn Stretches.group_of(edit self, stretch: Stretch) -> Stretch {
  var at = @nodes[stretch].group
  while @nodes[at].group != at {
    @nodes[at].group = @nodes[@nodes[at].group].group
    at = @nodes[at].group
  }

  at
}

// Marks a stretch as needed, along with all that lead to it.
inline fn Stretches.need(edit self, stretch: Stretch) {
  if @nodes[stretch].is_needed { return }
  var next = stretch
  loop {
    edit node = @nodes[next]
    (node.is_needed, node.is_dropped) = (true, false)
    each_source(@sources, node.last_source, source => {
      if not @nodes[source.stretch].is_needed { @pending.push(source.stretch) }
    })

    loop {
      next = @pending.pop() else return
      if not @nodes[next].is_needed { break }
    }
  }
}

// Any other stretch that follows a dropped one isn't needed, so it's dropped already.
fn Stretches.drop_merges(edit self) {
  @links.clear()
  @links.push(Link { merge: unheld, previous: 0 })
  for merge in @merges {
    if @nodes[merge].is_needed { continue }
    each_source(@sources, @nodes[merge].last_source, Source { stretch, .. } => {
      if @nodes[stretch].is_dropped {
        @pending.push(merge)
      } else {
        @links.push(Link { merge, previous: @nodes[stretch].last_link })
        @nodes[stretch].last_link = u32(@links.size - 1)
      }
    })
  }

  while @pending.pop() is some(merge) {
    if replace(edit @nodes[merge].is_dropped, true) { continue }
    var link = @nodes[merge].last_link
    while link != 0 {
      @pending.push(@links[link].merge)
      link = @links[link].previous
    }
  }
}
