// Items come from senders that nobody trusts, so every guard and loop in the package is proved.
//
// These lines can't go in bidpool.stet. A user's release would then have to prove the guards in our
// generic code without the help of our claims, and would fail. test/releases.sh checks for that.
//
// The functions here state the rules that aren't about any one call.

must only panic explicitly
must terminate

import ./bidpool { Pool }
import ./pool/item { are_names_of }

pub fn reserving_chooses_as_taking_does(
  pool: Pool<Int, Int>,
  limit: Size,
  now: Moment,
) -> ProofOnly<Bool> {
  claim result

  var taking = copy pool, reserving = copy pool
  batch = taking.take_batch(limit, now)
  reservation = reserving.reserve_batch(limit, now)
  proof_only(
    identical(reservation.expired, batch.expired)
      and if reservation.id is some(id) {
        reserving.listed(id) is some(names) and are_names_of(names, batch.items)
      } else {
        batch.items.is_empty()
      }
  )
}

pub proof fn no_sender_is_in_two_batches(
  pool: Pool<Int, Int>,
  sender: Int,
  number: Int,
  other: Int,
) {
  claim if pool.batch_of(sender, number) is some(id) {
    (pool.batch_of(sender, other) else id) == id
  }
}

pub proof fn a_reserved_item_is_ready(pool: Pool<Int, Int>, sender: Int, number: Int) {
  claim if pool.batch_of(sender, number) is not none { pool.is_ready(sender, number) }
}

// That the items also keep their places in ties is only tested.
pub fn giving_up_at_once_only_expires(
  pool: Pool<Int, Int>,
  limit: Size,
  now: Moment,
) -> ProofOnly<Bool> {
  claim succeeds and result

  var expiring = copy pool, reserving = copy pool
  expired = expiring.expire(now)
  reservation = reserving.reserve_batch(limit, now)
  prove identical(reservation.expired, expired)
  if reservation.id is some(id) {
    // The id is new, so closing it leaves the batches that were open before.
    prove pool.listed(id) is none
    served = reserving.settle(id, [])
    prove served.is_empty()
  }

  proof_only(
    identical(reservation.expired, expired)
      and hold_the_same(reserving, expiring)
      and reserve_the_same(reserving, expiring)
  )
}

// The pool is just as it was, down to its places in ties, so every later answer is the same.
pub fn changing_the_capacity_back_leaves_no_trace(
  pool: Pool<Int, Int>,
  capacity: Size,
) -> ProofOnly<Bool> {
  claim succeeds and result

  var changed = copy pool
  evicted = changed.set_capacity(capacity) catch _ { return proof_only(identical(changed, pool)) }
  if not evicted.is_empty() { return proof_only(pool.used() > capacity) }
  evicted_later = changed.set_capacity(pool.capacity)
  proof_only(evicted_later.is_empty() and identical(changed, pool))
}

spec fn hold_the_same(a: Pool<Int, Int>, b: Pool<Int, Int>) -> Bool {
  every sender: Int {
    a.next_number(sender) == b.next_number(sender)
      and every number: Int { identical(a.get(sender, number), b.get(sender, number)) }
  }
}

spec fn reserve_the_same(a: Pool<Int, Int>, b: Pool<Int, Int>) -> Bool {
  (every id: Int { identical(a.listed(id), b.listed(id)) }) and every sender: Int {
    every number: Int { a.batch_of(sender, number) == b.batch_of(sender, number) }
  }
}
