// Every sender's queue. All changes go through here, so that the totals stay in step with them.

import ./item { Entry, Number }
import ./queue { Queue }

pub type Contents<Sender: Key + Copy + Owned, Payload: Owned> {
  queues: Map<Sender, Queue<Sender, Payload>>,
  pub readonly count: Int,
  pub readonly used: Int,
}

pub fn Contents.new() -> Contents<Sender, Payload> { Contents { queues: Map(), count: 0, used: 0 } }

pub fn Contents.next_number(self, sender: Sender) -> Int { @queues.get(sender)?.next else 0 }

pub fn Contents.get(self, sender: Sender, number: Int) -> read Entry<Sender, Payload>? {
  (try @queues.get(sender)).get(number)
}

pub fn Contents.is_ready(self, sender: Sender, number: Int) -> Bool {
  queue = @queues.get(sender) else return false
  queue.get(number) is not none and queue.is_ready(queue.position(number))
}

// Adds an entry whose number is free.
pub fn Contents.insert(edit self, take entry: Entry<Sender, Payload>) {
  @count += 1
  @used += entry.item.size
  edit queue = @queues.get_or_insert_by(entry.item.sender, () => Queue.new())
  queue.insert(entry)
}
