// The senders that an auction hasn't yet looked at, best first.

import sorted { SortedMap }
import ./ranking { Bidder }
import ./runs { Rank }

pub type Waiting<Sender: Key + Copy + Owned> {
  pub readonly first: read sorted.Entry<Rank, Bidder<Sender>>?,
  rest: sorted.Iter<Rank, Bidder<Sender>>,
  pub readonly index: ProofOnly<SortedMap<Rank, Bidder<Sender>>>,
}
  claim @index.is_valid() and @rest.is_valid() and @rest.is_reversed()
  claim @rest.entries().size <= @index.entries().size
  claim every at, entry in @rest.entries() { identical(entry, @index.entries()[at]) }
  claim if @first is some(entry) {
    identical(@index.entries().get(@rest.entries().size), some(entry))
  } else {
    @rest.entries().size == 0
  }

internal fn Waiting.all(index: SortedMap<Rank, Bidder<Sender>>) -> Waiting<Sender> {
  proved require index.is_valid()

  claim identical(result.index, index)
  claim every rank: Rank { result.has(rank) == (index.value_of(rank) is not none) }

  var rest = index.iter().descending()
  first = rest.next()
  Waiting { first, rest, index: proof_only(index) }
}

internal fn Waiting.drop_first(edit self) {
  proved require @first is not none

  claim identical(@index, old @index) and @count() < (old self).count()
  claim (old @first) is some(dropped)
    and identical(@index.value_of(dropped.key), some(dropped.value))
  claim every rank: Rank {
    @has(rank) == ((old self).has(rank) and rank != (old @first)?.key)
  }

  @first = @rest.next()
}

pub spec fn Waiting.has(self, rank: Rank) -> Bool {
  @first is some(entry) and rank <= entry.key and @index.value_of(rank) is not none
}

pub spec fn Waiting.count(self) -> Int {
  if @first is none { 0 } else { @rest.entries().size + 1 }
}
