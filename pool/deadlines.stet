// The entries that can expire, soonest first.

import sorted { SortedMap }
import ./item { Entry, Number }

pub type Deadlines<Sender: Copy + Owned> {
  by_time_and_arrival: SortedMap<(Moment, Int), (Sender, Number)>,
}
  claim @by_time_and_arrival.is_valid()

pub fn Deadlines.new() -> Deadlines<Sender> {
  claim every key: (Moment, Int) { result.get(key) is none }

  Deadlines { by_time_and_arrival: SortedMap.new() }
}

pub fn Deadlines.add<Sender: Copy + Owned, Payload: Owned>(
  edit self,
  entry: Entry<Sender, Payload>,
) {
  claim every key: (Moment, Int) {
    if is_key_of(key, entry) {
      identical(@get(key), some((entry.item.sender, entry.item.number)))
    } else {
      identical(@get(key), (old self).get(key))
    }
  }

  time = entry.item.expires else return
  _ = @by_time_and_arrival.put((time, entry.arrival), (entry.item.sender, entry.item.number))
}

pub fn Deadlines.remove<Sender: Copy + Owned, Payload: Owned>(
  edit self,
  entry: Entry<Sender, Payload>,
) {
  claim every key: (Moment, Int) {
    if is_key_of(key, entry) {
      @get(key) is none
    } else {
      identical(@get(key), (old self).get(key))
    }
  }

  time = entry.item.expires else return
  _ = @by_time_and_arrival.remove((time, entry.arrival))
}

// Returns the sender and number of the entry that expires first, if it has by `now`.
pub fn Deadlines.first_due(self, now: Moment) -> (Sender, Number)? {
  claim if result is none {
    every key: (Moment, Int) { @get(key) is none or key.0 > now }
  } else {
    any key: (Moment, Int) {
      identical(@get(key), result)
        and key.0 <= now
        and every other: (Moment, Int) { @get(other) is none or key.0 <= other.0 }
    }
  }

  first = try @by_time_and_arrival.first()
  if first.key.0 <= now { first.value } else { none }
}

// The sender and number of the entry that has this deadline and arrival.
pub spec fn Deadlines.get(self, key: (Moment, Int)) -> (Sender, Number)? {
  opaque
  @by_time_and_arrival.value_of(key)
}

pub spec fn is_key_of<Sender: Owned, Payload: Owned>(
  key: (Moment, Int),
  entry: Entry<Sender, Payload>,
) -> Bool {
  entry.item.expires == key.0 and entry.arrival == key.1
}
