// What the ranking says of a sender's runs is true of its items in the store.

part of contents

proof fn Contents.tail_shows_gap(self, sender: Sender) {
  claim @ranking.has_gap(sender) == not @store.has_no_gap(sender)

  if @store.last_number(sender) is some(last) { prove @store.get(sender, last) is not none }
}

proof fn Contents.holds_ready(self, sender: Sender) {
  claim every number: Int {
    if @store.next_number(sender)
        <= number
        < @store.unreserved(sender) + @ranking.ready_count(sender) {
      @store.get(sender, number) is not none
    }
  }
}

proof fn Contents.lacks_first_gap(self, sender: Sender) {
  spec gap = @store.unreserved(sender) + @ranking.ready_count(sender)

  claim gap <= Int.max_value() and @store.get(sender, gap) is none

  prove follows(@ranking.runs(sender), @store.queue(sender))
}

proof fn Contents.has_total_of(self, sender: Sender, start: Int, run: [Item<Sender, Payload>]) {
  require @store.holder(sender) is none
  require run.size > 0, 0 <= start <= (@ranking.runs(sender)?.ready_count() else 0)
  require every at, item in run {
    item.number == @store.next_number(sender) + start + at
      and identical(@store.get(sender, item.number)?.item, some(item))
  }

  claim @ranking.on_offer(sender) is some(runs)
    and start + run.size <= runs.ready_count()
    and runs.between(start, start + run.size) == amount_of(run)

  if @ranking.runs(sender) is some(runs) and @store.queue(sender) is some(queue) {
    runs.has_total_of(queue, start, run)
  }
}

proof fn Contents.award_is_best_run(
  self,
  auction: Auction<Sender>,
  award: Award<Sender>,
  served: [Item<Sender, Payload>],
  run: [Item<Sender, Payload>],
  limit: Int,
) {
  require identical(auction.ranking, @ranking), auction.room == limit - amount_of(served).size
  require every sender: Sender {
    auction.position(sender) == served.count(item => item.sender == sender)
      and auction.position(sender) <= (@ranking.on_offer(sender)?.ready_count() else 0)
  }

  require auction.is_best(award), @store.is_next_run(served, run)
  require run.size == award.count, run[0].sender == award.sender

  claim @store.is_best_run(served, run, limit)

  @has_total_of(award.sender, auction.position(award.sender), run)
  prove every other: List<Item<Sender, Payload>> {
    if @store.is_next_run(served, other) and amount_of(other).size <= auction.room {
      pays_at_most(amount_of(other), amount_of(run))
    }
  } by {
    @has_total_of(other[0].sender, auction.position(other[0].sender), other)
  }
}

proof fn Contents.ranking_ignores_reserved(self, after: Store<Sender, Payload>, sender: Sender) {
  require @store.holder(sender) is not none, after.unreserved(sender) == @store.unreserved(sender)
  require after.keeps_all_but(@store, sender, @store.next_number(sender))

  claim follows(@ranking.runs(sender), after.queue(sender))
  claim @ranking.knows_gap(sender, after.queue(sender))

  prove follows(@ranking.runs(sender), @store.queue(sender))

  if @store.queue(sender) is some(was) and after.queue(sender) is some(now) {
    prove every number: Int {
      number < was.unreserved or identical(now.get(number), was.get(number))
    } by {
      prove number < was.unreserved
        or identical(after.get(sender, number), @store.get(sender, number))
    }
  }
}

proof fn names_were_reserved<Sender: Key + Copy + Owned, Payload: Owned>(
  after: Store<Sender, Payload>,
  before: Store<Sender, Payload>,
  names: [Name<Sender>],
  items: [Item<Sender, Payload>],
  batch: BatchId,
) {
  require are_names_of(names, items),
    before.can_serve(items),
    after.has_reserved(before, items, batch)

  claim rise_by_sender(names) and after.reserves_just(before, names, batch)
  claim every name in names { after.batch_of(name.0, name.1) == batch }

  names_are_consecutive(before, names, items)
}

proof fn names_are_consecutive<Sender: Key + Copy + Owned, Payload: Owned>(
  store: Store<Sender, Payload>,
  names: [Name<Sender>],
  items: [Item<Sender, Payload>],
) {
  require are_names_of(names, items), store.is_in_sequence(items)

  claim rise_by_sender(names)
  claim every sender: Sender {
    every number: Number {
      names.has((sender, number))
        == (0 <= number - store.next_number(sender) < items.count(item => item.sender == sender))
    }
  }

  decreases names.size

  if names.size > 0 {
    names_are_consecutive(store, names[..names.size - 1], items[..names.size - 1])
  }
}
