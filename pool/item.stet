// What a pool holds.

// The largest Int is left out, so that every number has a next one.
pub type Number = Int where 0 <= it < Int.max_value()

pub type NextNumber = Int where it >= 0

pub type ItemSize = Size where it > 0
pub type Bid = Int where it >= 0
pub type Arrival = Int where it >= 0
pub type BatchId = Int

// The most that a pool ever holds: its capacity, and a newcomer that it's making room for.
pub const max_total_size = 1 << 57
pub type TotalSize = Int where 0 <= it <= max_total_size

// The bid is for the whole item. The pool never looks at the payload.
pub data Item<Sender: Owned, Payload: Owned> {
  sender: Sender,
  number: Number,
  size: ItemSize,
  bid: Bid,
  payload: Payload,
  expires: Moment? = none,
}

// An item, and its place in the order that items arrived in, which settles ties.
pub data Entry<Sender: Owned, Payload: Owned> { item: Item<Sender, Payload>, arrival: Arrival }

// An item's sender and number.
pub type Name<Sender: Owned> = (Sender, Number)

// The name of every item that has ever arrived, by its arrival.
pub type History<Sender: Key + Owned> = SpecMap<Int, Name<Sender>>

// Whether this arrival belongs to the item that has this sender and number. Whatever holds arrivals
// has an `agrees_with`, which says this of each of them.
pub spec fn is_arrival_of<Sender: Key + Owned>(
  arrival: Arrival,
  sender: Sender,
  number: Int,
  history: History<Sender>,
) -> Bool {
  history.get(arrival) is some(name) and name.0 == sender and name.1 == number
}

pub spec fn Entry.agrees_with<Sender: Key + Owned, Payload: Owned>(
  self,
  history: History<Sender>,
) -> Bool {
  is_arrival_of(@arrival, @item.sender, @item.number, history)
}

pub spec fn are_names_of<Sender: Key + Owned, Payload: Owned>(
  names: [Name<Sender>],
  items: [Item<Sender, Payload>],
) -> Bool {
  names.size == items.size and every at in 0..names.size {
    names[at].0 == items[at].sender and names[at].1 == items[at].number
  }
}

// No two of these items have the same sender and number.
pub spec fn are_distinct<Sender: Key + Owned, Payload: Owned>(
  items: [Item<Sender, Payload>],
) -> Bool {
  every j in 0..items.size {
    every i in 0..j {
      items[i].sender != items[j].sender or items[i].number != items[j].number
    }
  }
}

pub spec fn are_in_order<Sender: Owned, Payload: Owned>(items: [Item<Sender, Payload>]) -> Bool {
  every j in 0..items.size {
    every i in 0..j { items[i].number < items[j].number }
  }
}

pub spec fn has_expired<Sender: Owned, Payload: Owned>(
  item: Item<Sender, Payload>,
  now: Moment,
) -> Bool {
  item.expires is some(time) and time <= now
}

pub spec fn are_soonest_first<Sender: Owned, Payload: Owned>(
  items: [Item<Sender, Payload>],
) -> Bool {
  every j in 0..items.size {
    every i in 0..j {
      items[j].expires is some(time) and has_expired(items[i], time)
    }
  }
}
