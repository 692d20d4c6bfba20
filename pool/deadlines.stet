// The entries that can expire, soonest first.

import sorted { SortedMap }
import ./item { Entry, Number }

pub type Deadlines<Sender: Copy + Owned> {
  by_time_and_arrival: SortedMap<(Moment, Int), (Sender, Number)>,
}

pub fn Deadlines.new() -> Deadlines<Sender> { Deadlines { by_time_and_arrival: SortedMap.new() } }

pub fn Deadlines.add<Sender: Copy + Owned, Payload: Owned>(
  edit self,
  entry: Entry<Sender, Payload>,
) {
  time = entry.item.expires else return
  _ = @by_time_and_arrival.put((time, entry.arrival), (entry.item.sender, entry.item.number))
}

pub fn Deadlines.remove<Sender: Copy + Owned, Payload: Owned>(
  edit self,
  entry: Entry<Sender, Payload>,
) {
  time = entry.item.expires else return
  _ = @by_time_and_arrival.remove((time, entry.arrival))
}

// Returns the sender and number of the entry that expires first, if it has by `now`.
pub fn Deadlines.first_due(self, now: Moment) -> (Sender, Number)? {
  first = try @by_time_and_arrival.first()
  if first.key.0 <= now { first.value } else { none }
}
