// The best runs of the items that are left after expiry are the best of those that hadn't expired.

part of bidpool

spec fn Pool.is_expired_from(self, before: Pool<Sender, Payload>, now: Moment) -> Bool {
  every sender: Sender {
    @next_number(sender) == before.next_number(sender)
      and @is_on_hold(sender) == before.is_on_hold(sender)
      and every number: Int {
        if before.get(sender, number) is some(item)
            and (not has_expired(item, now) or before.batch_of(sender, number) is not none) {
          identical(@get(sender, number), some(item))
        } else {
          @get(sender, number) is none
        }
      }
  }
}

proof fn Pool.greedy_is_best_first(
  self,
  unexpired: Pool<Sender, Payload>,
  batch: [Item<Sender, Payload>],
  limit: Int,
  now: Moment,
) {
  require unexpired.is_expired_from(self, now), unexpired.contents.store.is_greedy(batch, limit)

  spec store = unexpired.contents.store

  claim @is_best_first(batch, limit, now)

  decreases batch.size

  prove every start in 0..batch.size {
    if store.is_greedy(batch[..start], limit)
        and store.is_best_run(batch[..start], batch[start..], limit) {
      @is_best_first(batch[..start], limit, now)
        and @is_best_run(batch[..start], batch[start..], limit, now)
    }
  } by {
    @greedy_is_best_first(unexpired, batch[..start], limit, now)
    @expiry_keeps_best_run(unexpired, batch[..start], batch[start..], limit, now)
  }
}

proof fn Pool.expiry_keeps_best_run(
  self,
  unexpired: Pool<Sender, Payload>,
  served: [Item<Sender, Payload>],
  run: [Item<Sender, Payload>],
  limit: Int,
  now: Moment,
) {
  require unexpired.is_expired_from(self, now),
    unexpired.contents.store.is_best_run(served, run, limit)

  claim @is_best_run(served, run, limit, now)

  prove every other: List<Item<Sender, Payload>> {
    if @can_follow(served, other, now) { unexpired.contents.store.is_next_run(served, other) }
  }
}
