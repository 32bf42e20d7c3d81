// The verifier's lists of loans. Each list is an earlier one with one more loan, so that one number
// stands for it, and a block can remember it without a copy.
import ./bytecode { BlockId, Value }
import ./model/rules { Loan }

pub type ListId = u32

pub const no_loans: ListId = 0

// A list's last loan, made in this block. The keeper is some value along its chain of lenders.
pub data Link { loan: Loan, block: BlockId, keeper: Value, previous: ListId }

// A shorter list, chosen as in Myers's random-access stack, so that a search takes log n steps.
data Skip { list: ListId, depth: u32 }

pub type Loans {
  pub readonly links: List<Link>,
  pub readonly lists: ProofOnly<List<List<Loan>>>,
  skips: List<Skip>,
  // For each value, the list that ends with its loan. It's checked, so it needn't be cleared.
  made_in: List<ListId>,
}
  claim @links.size > 0 and @lists.size == @links.size and @skips.size == @links.size
  claim @lists[0].is_empty() and @skips[0].list == 0
  claim every id in 1..@links.size {
    @links[id].previous < id and @lists[id] == @lists[@links[id].previous] + [@links[id].loan]
  }
  claim every id in 1..@links.size {
    @skips[id].list < id and @lists[@skips[id].list].is_prefix_of(@lists[id])
  }

pub fn Loans.new() -> Loans {
  unused = Link { loan: Loan { value: 0, lender: 0 }, block: 0, keeper: 0, previous: no_loans }
  Loans {
    links: [unused],
    lists: proof_only([[]]),
    skips: [Skip { list: no_loans, depth: 0 }],
    made_in: [],
  }
}

// Forgets every list but the empty one.
pub fn Loans.reset(edit self, value_count: Size) {
  @links.truncate(1)
  @skips.truncate(1)
  @lists = proof_only(@lists[..1])
  @made_in.grow_to(value_count, no_loans)
}

pub fn Loans.add(edit self, link: Link) -> ListId {
  claim result == old @links.size and @links == old @links + [link]
  claim link.previous < result
    and @lists == old @lists + [(old @lists)[link.previous] + [link.loan]]

  near = @skips[link.previous]
  far = @skips[near.list]
  are_even = near.depth + @skips[far.list].depth == 2 * far.depth
  id = u32(@links.size)
  @lists = proof_only(@lists + [@lists[link.previous] + [link.loan]])
  @skips.push(Skip { list: if are_even { far.list } else { link.previous }, depth: near.depth + 1 })
  @links.push(link)
  @made_in[link.loan.value] = id
  id
}

// Returns the part of the list that ends with the value's loan, if it has one.
pub fn Loans.find(self, list: ListId, value: Value) -> ListId? {
  require list < @links.size
  claim if result is some(id) {
    0 < id <= list and @links[id].loan.value == value and @lists[id].is_prefix_of(@lists[list])
  }

  wanted = try @made_in.get(value)
  id = @shortened(list, id => id <= wanted)
  if id != no_loans and @links[id].loan.value == value { id } else { none }
}

// Drops loans from the list's end until it's short enough.
pub inline fn Loans.shortened(
  self,
  list: ListId,
  is_short_enough: pure fn(ListId) -> Bool,
) -> ListId {
  require list < @links.size
  claim result <= list and @lists[result].is_prefix_of(@lists[list])

  var at = list
  while at != no_loans and not is_short_enough(at) {
    skip = @skips[at].list
    at = if skip == no_loans or is_short_enough(skip) { @links[at].previous } else { skip }
  }

  at
}
