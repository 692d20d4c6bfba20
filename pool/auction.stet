// Chooses the runs for one batch, best first.
//
// A sender's best run can only get worse as the room runs out. So a sender stays in the ranking,
// unread, until its first run would beat all the offers that are already in play.
//
// Positions count from where a sender's queue began when the auction opened.

part lemmas/auction

import ./amount { Amount, pays_at_most }
import ./item { TotalSize }
import ./ranking { Ranking }
import ./runs { Rank, Run, Runs }
import ./waiting { Waiting }

pub type Auction<Sender: Key + Copy + Owned> {
  pub readonly ranking: read Ranking<Sender>,
  pub readonly room: Size,
  waiting: Waiting<Sender>,
  in_play: Heap<Offer<Sender>>,
  won: ProofOnly<SpecMap<Sender, Size>>,  // How many of each sender's items are in the batch.
}
  claim identical(@waiting.index, @ranking.by_first_run) and is_heap(@in_play.items(), is_better)
  claim every offer in @in_play.items() {
    @ranking.on_offer(offer.sender) is some(runs)
      and offer.is_sound(runs, @room)
      and offer.start == (@won.get(offer.sender) else 0)
      and not is_waiting(runs, @waiting)
  }
  claim every sender: Sender { offers_from(sender, @in_play.items()) <= 1 }

  // Nobody is overlooked. A sender is waiting, or has an offer in play, or has nothing that fits.
  claim every sender: Sender {
    if @ranking.on_offer(sender) is some(runs) {
      if is_waiting(runs, @waiting) {
        (@won.get(sender) else 0) == 0
      } else {
        offers_from(sender, @in_play.items()) == 1 or is_stuck(runs, @won.get(sender) else 0, @room)
      }
    }
  }

// A sender's next run.
type Offer<Sender: Owned> {
  sender: Sender,
  rank: Rank,
  size: TotalSize,
  start: Size,
  end: Size,
  later_ends: List<Size>,  // Where the runs after this one end, last run first.
}

// A sender's next `count` items go in the batch, which already has `start` of them.
pub data Award<Sender: Owned> { sender: Sender, start: Size, count: Size }

pub fn Auction.open(ranking: Ranking<Sender>, room: Size) -> Auction<Sender> {
  claim identical(result.ranking, ranking) and result.room == room
  claim every sender: Sender { result.position(sender) == 0 }

  waiting = Waiting.all(ranking.by_first_run)
  Auction { ranking, room, waiting, in_play: Heap(), won: proof_only(SpecMap<Sender, Size>()) }
}

// Awards room to the best run that fits, or returns none if no item does.
pub fn Auction.next_award(edit self) -> Award<Sender>? {
  claim identical(@ranking, old @ranking)
  claim if result is some(award) {
    @has_awarded(old self, award) and (old self).is_best(award)
  } else {
    @room == old @room and identical(@won, old @won) and @is_over()
  }

  while @room > 0 {
    decreases (@waiting.count(), @in_play.items().count(offer => offer.size > @room))

    if @waiting.first is some(bidder)
        and not (@in_play.peek() is some(best) and best.rank > bidder.key) {
      @call_first_waiting()
    } else if (try @in_play.peek()).size > @room {
      @shorten_best()
    } else {
      proof @best_offer_is_best()
      return @award_best()
    }
  }

  none
}

fn Auction.call_first_waiting(edit self) {
  proved require @waiting.first is not none

  claim identical(@ranking, old @ranking) and @room == old @room and identical(@won, old @won)
  claim @waiting.count() < (old @waiting).count()

  bidder = (@waiting.first else never).value
  @waiting.drop_first()
  prove offers_from(bidder.sender, @in_play.items()) == 0
  if bidder.next_size <= @room {
    runs = @ranking.runs_of(bidder.sender)
    enter(edit @in_play, runs, bidder.sender, 0, runs.ends_between(0, runs.ready_count()))
  }
}

// Only some of the best run's items fit. They compete again on their own bids, since the item that
// lifted them won't be in this batch.
fn Auction.shorten_best(edit self) {
  proved require @in_play.peek() is some(best) and best.size > @room

  claim identical(@ranking, old @ranking) and @room == old @room and identical(@won, old @won)
  claim identical(@waiting, old @waiting)
  claim @in_play.items().count(offer => offer.size > @room)
    < (old @in_play).items().count(offer => offer.size > @room)

  offer = take_best(edit @in_play)
  runs = @ranking.runs_of(offer.sender)
  end = runs.fit(offer.start, offer.end, @room)
  enter(edit @in_play, runs, offer.sender, offer.start, runs.ends_between(offer.start, end))
}

// The best run goes in the batch, and its sender offers the next one.
fn Auction.award_best(edit self) -> Award<Sender> {
  proved require @in_play.peek() is some(best) and best.size <= @room

  claim identical(@ranking, old @ranking) and @has_awarded(old self, result)
  claim (old @in_play).peek() is some(best)
    and result.sender == best.sender
    and result.count == best.end - best.start

  offer = take_best(edit @in_play)
  runs = @ranking.runs_of(offer.sender)
  prove offers_from(offer.sender, @in_play.items()) == 0
  prove every other in @in_play.items() { other.sender != offer.sender }
  @room -= offer.size
  @won = proof_only(@won.with_entry(offer.sender, offer.end))
  enter(edit @in_play, runs, offer.sender, offer.end, offer.later_ends)
  Award { sender: offer.sender, start: offer.start, count: offer.end - offer.start }
}

fn take_best<Sender: Key + Copy + Owned>(edit offers: Heap<Offer<Sender>>) -> Offer<Sender> {
  proved require offers.size > 0 and is_heap(offers.items(), is_better)

  spec before = (old offers).items()

  claim is_heap(offers.items(), is_better) and identical(result, before[0])
  claim every offer in offers.items() {
    any earlier in before { identical(earlier, offer) }
  }

  claim is_permutation(offers.items() + [result], before)
  claim every sender: Sender {
    offers_from(sender, offers.items())
      == offers_from(sender, before) - if sender == result.sender { 1 } else { 0 }
  }

  offers.pop(is_better) else never
}

// Puts the first of these runs in play, if there is one.
fn enter<Sender: Key + Copy + Owned>(
  edit offers: Heap<Offer<Sender>>,
  runs: Runs,
  take sender: Sender,
  start: Size,
  take ends: List<Size>,
) {
  spec stop = (old ends).first() else start
  spec before = (old offers).items()

  proved require is_heap(offers.items(), is_better)
  proved require runs.are_ends(ends, start, ends.first() else start)
    and (ends.first() else start) <= runs.ready_count()

  claim is_heap(offers.items(), is_better)
  claim if (old ends).is_empty() { identical(offers, old offers) } else { start < stop }
  claim every offer in offers.items() {
    (any earlier in before { identical(earlier, offer) })
      or (offer.sender == old sender
        and offer.start == start
        and offer.stop() == stop
        and offer.is_run_of(runs))
  }

  claim every other: Sender {
    offers_from(other, offers.items())
      == offers_from(other, before) + if other == old sender and start < stop { 1 } else { 0 }
  }

  claim every room: Size {
    if runs.between(start, stop).size <= room {
      offers.items().count(offer => offer.size > room) == before.count(offer => offer.size > room)
    }
  }

  end = ends.pop() else return
  run = runs.ending_at(end)
  offers.push(
    Offer { sender, rank: run.rank, size: run.size, start, end, later_ends: ends },
    is_better,
  )
}

fn is_better<Sender: Owned>(a: Offer<Sender>, b: Offer<Sender>) -> Bool { a.rank > b.rank }

// How many of a sender's items are in the batch.
pub spec fn Auction.position(self, sender: Sender) -> Int { @won.get(sender) else 0 }

pub spec fn Auction.has_awarded(self, before: Auction<Sender>, award: Award<Sender>) -> Bool {
  start = before.position(award.sender)
  before.ranking.on_offer(award.sender) is some(runs)
    and award.start == start
    and start < start + award.count <= runs.ready_count()
    and @room == before.room - runs.between(start, start + award.count).size
    and @room < before.room
    and @position(award.sender) == start + award.count
    and every other: Sender {
      other == award.sender or @position(other) == before.position(other)
    }
}

// Whether nothing that fits pays more than these items do.
pub spec fn Auction.is_best(self, award: Award<Sender>) -> Bool {
  start = @position(award.sender)
  @ranking.on_offer(award.sender) is some(runs) and every sender: Sender {
    @offers_at_most(sender, runs.between(start, start + award.count))
  }
}

pub spec fn Auction.offers_at_most(self, sender: Sender, bound: Amount) -> Bool {
  start = @position(sender)
  runs = @ranking.on_offer(sender) else return true
  every end in start + 1..=runs.ready_count() {
    if runs.between(start, end).size <= @room { pays_at_most(runs.between(start, end), bound) }
  }
}

pub spec fn Auction.is_over(self) -> Bool {
  every sender: Sender {
    if @ranking.on_offer(sender) is some(runs) { is_stuck(runs, @position(sender), @room) }
  }
}

// Whether the item at this position isn't ready, or doesn't fit.
pub spec fn is_stuck(runs: Runs, at: Int, room: Int) -> Bool {
  at >= runs.ready_count() or runs.between(at, at + 1).size > room
}

spec fn is_waiting<Sender: Key + Copy + Owned>(runs: Runs, waiting: Waiting<Sender>) -> Bool {
  runs.first_rank() is some(rank) and waiting.has(rank)
}

spec fn offers_from<Sender: Key + Copy + Owned>(sender: Sender, offers: [Offer<Sender>]) -> Int {
  offers.count(offer => offer.sender == sender)
}

// Where the last of the runs that are still on offer ends.
spec fn Offer.stop(self) -> Int { @later_ends.first() else @end }

spec fn Offer.is_run_of(self, runs: Runs) -> Bool {
  @start < @end <= @stop() <= runs.ready_count()
    and runs.start_of(@end) == @start
    and @rank == runs.ending_at(@end).rank
    and @size == runs.between(@start, @end).size
    and runs.splits(@end, @stop())
    and runs.are_ends(@later_ends, @end, @stop())
}

// An offer only leaves out items that can't fit.
spec fn Offer.is_sound(self, runs: Runs, room: Int) -> Bool {
  @is_run_of(runs)
    and (@stop() == runs.ready_count() or runs.between(@start, @stop() + 1).size > room)
}
