// Divides a sender's ready items into runs. A run is a stretch of items that's scored as one, so
// that a valuable item lifts the ones before it. An item starts as a run of its own, and absorbs
// the run before it for as long as it has the higher score. So scores never rise from one run to
// the next.

import ./item { Entry, Number }
import ./queue { Queue }
import ./score { Score }

// Higher is better. Of two equal scores, the one whose last item arrived first is better.
pub type Rank { score: Score, seniority: Int }

Rank is Ordered

pub data Run { count: Size, size: Int, bid: i128, rank: Rank }

// Returns the run that's just this entry.
pub fn Run.of<Sender: Owned, Payload: Owned>(entry: Entry<Sender, Payload>) -> Run {
  rank = Rank { score: Score.of(entry.item.bid, entry.item.size), seniority: -entry.arrival }
  Run { count: 1, size: entry.item.size, bid: entry.item.bid, rank }
}

fn Run.absorb(edit self, earlier: Run) {
  @count += earlier.count
  @size += earlier.size
  @bid += earlier.bid
  @rank.score = Score.of(@bid, @size)
}

// The runs of every prefix of the ready items. Keeping them all means that nothing has to be scored
// again when the last item is evicted, or when only some of the items fit in a batch.
pub type Runs {
  prefixes: List<Prefix>,  // One for each ready item, which is the prefix's last.
  peak: Size,              // The most prefixes that it has held since it last gave memory back.
}

// The run before `last_run` is the last run of a shorter prefix, and so on back to the first.
type Prefix { last_run: Run, first_run_count: Size }

pub fn Runs.new() -> Runs { Runs { prefixes: [], peak: 0 } }

pub fn Runs.ready_count(self) -> Size { @prefixes.size }

// Returns the last run of the first `end` items.
pub fn Runs.ending_at(self, end: Size) -> read Run { @prefixes[end - 1].last_run }

// Returns the first run, which is the best.
pub fn Runs.first(self) -> read Run? { @ending_at((try @prefixes.last()).first_run_count) }

// Returns where each run ends, last run first, if the items from `end` on are left out. It stops at
// `start`, which has to be where one of those runs starts.
pub fn Runs.ends_between(self, start: Size, end: Size) -> List<Size> {
  var ends = List<Size>(), at = end
  while at > start {
    ends.push(at)
    at -= @ending_at(at).count
  }

  ends
}

// Catches up with a queue whose first `unchanged` entries are as they were at the last call.
pub fn Runs.update<Sender: Owned, Payload: Owned>(
  edit self,
  queue: Queue<Sender, Payload>,
  unchanged: Number,
) {
  @prefixes.truncate(unchanged)
  while queue.is_ready(@prefixes.size) { @push(Run.of(queue.entries[@prefixes.size])) }

  @peak = max(@peak, @prefixes.size)
  if @prefixes.size * 4 < @peak {
    @prefixes.shrink_to_fit()
    @peak = @prefixes.size
  }
}

fn Runs.push(edit self, single: Run) {
  var run = single, start = @prefixes.size
  while start > 0 and run.rank.score > @ending_at(start).rank.score {
    earlier = @ending_at(start)
    run.absorb(earlier)
    start -= earlier.count
  }

  first_run_count = if start == 0 { run.count } else { @prefixes[start - 1].first_run_count }
  @prefixes.push(Prefix { last_run: run, first_run_count })
}
