// Chooses the runs for one batch, best first.
//
// A sender's best run can only get worse as the room runs out. So a sender stays in the ranking,
// unread, until its first run would beat all the offers that are already in play.

import sorted
import ./ranking { Bidder, Ranking }
import ./runs { Rank }

pub type Auction<Sender: Key + Copy + Owned> {
  ranking: read Ranking<Sender>,
  waiting: sorted.Iter<Rank, Bidder<Sender>>,
  first_waiting: read sorted.Entry<Rank, Bidder<Sender>>?,
  in_play: Heap<Offer<Sender>>,
}

// A sender's next run. Positions count from where its queue began when the auction opened.
pub type Offer<Sender: Owned> {
  pub readonly sender: Sender,
  rank: Rank,
  start: Size,
  end: Size,
  later_ends: List<Size>,  // Where the runs after this one end, last run first.
}

// How many items the run has.
pub fn Offer.count(self) -> Size { @end - @start }

pub fn Auction.open(ranking: Ranking<Sender>) -> Auction<Sender> {
  var waiting = ranking.by_first_run.iter().descending()
  first_waiting = waiting.next()
  Auction { ranking, waiting, first_waiting, in_play: Heap() }
}

// Returns the best run that's left, which may not fit in the room. Its sender is out of the auction
// until the offer is passed to `move_past` or `shorten`.
pub fn Auction.take_best(edit self, room: Size) -> Offer<Sender>? {
  while @first_waiting is some(bidder) {
    if @in_play.peek() is some(best) and best.rank > bidder.key { break }
    @first_waiting = @waiting.next()
    if bidder.value.next_size <= room {
      runs = @ranking.runs_of(bidder.value.sender)
      @enter(bidder.value.sender, 0, runs.ends_between(0, runs.ready_count()))
    }
  }

  @in_play.pop(is_better)
}

// The run was served, so its sender offers the next one.
pub fn Auction.move_past(edit self, take offer: Offer<Sender>) {
  @enter(offer.sender, offer.end, offer.later_ends)
}

// Only the run's first `count` items fit. They compete again on their own bids, since the item that
// lifted them won't be in this batch.
pub fn Auction.shorten(edit self, take offer: Offer<Sender>, count: Size) {
  ends = @ranking.runs_of(offer.sender).ends_between(offer.start, offer.start + count)
  @enter(offer.sender, offer.start, ends)
}

fn Auction.enter(edit self, take sender: Sender, start: Size, take ends: List<Size>) {
  end = ends.pop() else return
  rank = @ranking.runs_of(sender).ending_at(end).rank
  @in_play.push(Offer { sender, rank, start, end, later_ends: ends }, is_better)
}

fn is_better<Sender: Owned>(a: Offer<Sender>, b: Offer<Sender>) -> Bool { a.rank > b.rank }
