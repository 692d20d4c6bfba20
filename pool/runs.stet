// Finds runs among a sender's ready items. A run is a stretch of items that's scored as one, so
// that a valuable item lifts the ones before it.

import ./amount { Amount, Total, pays_at_most, pays_more }
import ./item { Arrival, Entry, NextNumber, Number, max_total_size }
import ./score { Score, scores_keep_order }
import ./tree { Tree }

// Higher is better. Of two equal scores, the one whose last item arrived first is better.
pub type Rank { pub readonly score: Score, seniority: Seniority }

Rank is Ordered

// An arrival, negated so that an earlier one is higher.
type Seniority = Int where Int.min_value() < it <= 0

// The arrival of the run's last item.
pub spec fn Rank.arrival(self) -> Arrival { -@seniority }

pub type Run {
  pub readonly rank: Rank,
  pub readonly last: Number,
  pub readonly size: Int,
  bid: ProofOnly<i128>,
}
  claim @size > 0 and @rank.score.is_for(@bid, @size)

pub spec fn Run.amount(self) -> Amount { Amount { bid: @bid, size: @size } }

// Whether this is the run of these entries from `start` to its last.
pub spec fn Run.is_from<Sender: Owned, Payload: Owned>(
  self,
  entries: Tree<Sender, Payload>,
  start: NextNumber,
) -> Bool {
  @last >= start
    and entries.entry(@last) is some(entry)
    and @rank.arrival() == entry.arrival
    and @amount() == entries.between(start, @last)
}

// Returns the run that's just this entry.
pub fn Run.of<Sender: Owned, Payload: Owned>(entry: Entry<Sender, Payload>) -> Run {
  claim result.rank.arrival() == entry.arrival

  Run.ending_at(entry.item.number, entry.arrival, Total.of(entry.item))
}

fn Run.ending_at(last: Number, arrival: Arrival, total: Total) -> Run {
  proved require total.bid >= 0 and total.size > 0

  rank = Rank { score: Score.of(total.bid, total.size), seniority: -arrival }
  Run { rank, last, size: total.size, bid: proof_only(total.bid) }
}

// Returns the total size of the entries from `start` up to the first gap.
pub fn ready_size<Sender: Owned, Payload: Owned>(
  entries: Tree<Sender, Payload>,
  start: NextNumber,
) -> Int {
  claim is_ready_size(entries, start, result)

  gap = entries.first_gap(start)
  prove every last: Int {
    if entries.has(last) {
      (entries.through(last).size <= entries.through(gap - 1).size) == (last < gap)
    }
  } by {
    entries.through_rises(last, gap - 1)
    entries.through_rises(gap - 1, last)
  }

  entries.size_between(start, gap)
}

// Whether the entries from `start` that fit in this size are just those before the first gap.
pub spec fn is_ready_size<Sender: Owned, Payload: Owned>(
  entries: Tree<Sender, Payload>,
  start: NextNumber,
  size: Int,
) -> Bool {
  is_ready_to(entries, start, size) and every last: Int {
    if entries.has_all(start, last) { entries.between(start, last).size <= size }
  }
}

// Whether the entries from `start` that fit in the room have no gap.
pub spec fn is_ready_to<Sender: Owned, Payload: Owned>(
  entries: Tree<Sender, Payload>,
  start: NextNumber,
  room: Int,
) -> Bool {
  every last: Int {
    if last >= start and entries.has(last) and entries.between(start, last).size <= room {
      entries.has_all(start, last)
    }
  }
}

// Returns the best run that starts at `start`, fits in the room and is larger than `over`. If
// several tie, it's the shortest. The room mustn't reach past a gap.
internal fn best_run<Sender: Owned, Payload: Owned>(
  entries: Tree<Sender, Payload>,
  start: NextNumber,
  room: Int,
  over: Int = 0,
) -> Run? {
  proved require over >= 0 and over <= max_total_size

  claim if result is some(run) { run.is_from(entries, start) and over < run.size <= room }
  claim every last: Int {
    if entries.has(last) and over < entries.between(start, last).size <= room {
      result is some(run) and pays_at_most(entries.between(start, last), run.amount())
    }
  }

  peak = try entries.peak(entries.total_below(start).negated(), over + 1, room)
  proof entries.through_rises(peak.number, start - 1)
  proof entries.through_rises(start - 1, peak.number)
  Run.ending_at(peak.number, (entries.get(peak.number) else never).arrival, peak.total)
}

// Returns the size of the shortest run that starts at `start` and doesn't fit in the room.
internal fn next_size<Sender: Owned, Payload: Owned>(
  entries: Tree<Sender, Payload>,
  start: NextNumber,
  room: Int,
) -> Int {
  proved require 0 <= room < entries.total.size - entries.through(start - 1).size

  claim result > room
  claim every last: Int {
    entries.between(start, last).size <= room or entries.between(start, last).size >= result
  }

  below = entries.total_below(start).size
  entries.first_size_over(below + room) - below
}

// Returns the worst run that ends at the last entry, and starts no earlier than `start`.
internal fn last_run<Sender: Owned, Payload: Owned>(
  entries: Tree<Sender, Payload>,
  start: NextNumber,
  last: Entry<Sender, Payload>,
) -> Run {
  proved require entries.has(start)

  claim result.rank.arrival() == last.arrival

  proof entries.through_rises(start - 1, start)
  whole = entries.total.plus(entries.total_below(start).negated())

  // Look back from the last entry, as pool/search describes. Each earlier entry's point is then the
  // negated total of the run that follows it, and the peak is the point before the worst run. The
  // search leaves out size 0, which is the last entry itself, and size -whole.size, since there may
  // be no entry before `start` to have that point. So the whole run is compared separately.
  shorter = entries.peak(entries.total.negated(), 1 - whole.size, -1)?.total.negated()
  worst = if shorter is some(total) and pays_more(whole, total) { total } else { whole }
  Run.ending_at(last.item.number, last.arrival, worst)
}

pub proof fn scores_follow_amounts(a: Run, b: Run) {
  claim (a.rank.score <= b.rank.score) == pays_at_most(a.amount(), b.amount())

  scores_keep_order(b.rank.score, b.bid, b.size, a.rank.score, a.bid, a.size)
}
