import random
import ./helpers { TestTree, entry, tree_of }
import ./item { Bid }
import ./score { Score }

// Only proofs read it.
fn history() -> ProofOnly<History<Int>> { proof_only(History<Int>()) }

test "an item behind a gap lifts nothing" {
  var entries = TestTree.new(), offers = Offers<Int, ()>.new()
  entries.insert(entry(0, bid: 1))
  entries.insert(entry(2, bid: 99))
  offers.update(0, entries, 0, all_changed, history())
  expect offers.first(9)?.run.last == 0 and offers.first(9)?.run.rank.score == Score.of(1, 1)

  entries.insert(entry(1, bid: 0))
  offers.update(0, entries, 0, 1, history())
  expect offers.first(9)?.run.last == 2 and offers.first(9)?.run.rank.score == Score.of(100, 3)
}

test "a long run is split once for a room, and a short one never" {
  entries = tree_of(List.filled_by(100, number => Bid(number)), size: 10)
  var offers = Offers<Int, ()>.new()
  offers.update(0, entries, 0, all_changed, history())
  expect offers.first(9) is none

  whole = try offers.first(505)
  expect whole.run.last == 99
  offers.split(whole, entries, 505, history())
  expect offers.first(each(500, 509))?.run.last == 49

  offers.update(0, entries, 100 - short_run, all_changed, history())
  for room in 10..=10 * short_run { expect offers.first(room)?.run.size == room / 10 * 10 }

  offers.remove(0)
  expect offers.first(1000) is none
}

test "items that arrive in order need no splitting, as far as their offers are kept" {
  var entries = TestTree.new(), offers = Offers<Int, ()>.new()
  for number in 0..2 * max_kept {
    entries.insert(entry(number, bid: number))
    offers.update(0, entries, 0, number, history())
  }

  for room in 1..=max_kept { expect offers.first(room)?.run.size == room }
  expect offers.first(max_kept + 1)?.run.size == 2 * max_kept
  expect offers.listings[0].runs.size == max_kept + 1
}

test "the first offer that fits is the best run, however the entries have changed" {
  var rng = random.new(each(0..6))
  var entries = TestTree.new()
  var offers = Offers<Int, ()>.new()
  var start = 0
  noise = each(3, 100)
  for _ in 0..400 {
    changed = max(start, entries.end - if rng.below(3) == 0 { rng.below(40) } else { 0 })
    if entries.get(changed) is not none { _ = entries.remove(changed) }
    size = 1 + rng.below(3)
    entries.insert(entry(changed, size, size * (changed + rng.below(noise))))
    if rng.below(10) == 0 { start += 1 }
    offers.update(0, entries, start, changed, history())

    ready = entries.size_between(start, entries.first_gap(start))
    room = rng.below(ready + 1)
    while offers.first(room) is some(offer) and offer.run.size > room {
      offers.split(offer, entries, room, history())
    }

    expect offers.first(room)?.run.last == best_run(entries, start, room)?.last
  }
}
