// A print shop that can queue 10 pages, and prints 6 at a time. Each customer's documents have to
// come out in order, and customers bid in cents to go first.

import bidpool { Bid, Item, ItemSize, Number, Pool }

type Job = Item<Text, Text>

fn job(customer: Str, number: Number, title: Str, pages: ItemSize, cents: Bid) -> Job {
  Job { sender: customer, number, size: pages, bid: cents, payload: title }
}

fn describe(each_job: Job) -> Text {
  "{each_job.sender}'s {each_job.payload} (#{each_job.number}, {each_job.bid}c)"
}

fn submit(edit shop: Pool<Text, Text>, take new_job: Job, now: Moment) {
  name = describe(new_job)
  new_job.expires = now + 10m
  displaced = shop.add(new_job) catch refusal {
    Console.print("refused {name}: {refusal}")
    return
  }

  Console.print("queued {name}")
  if displaced.replaced is some(earlier) { Console.print("  it replaces {describe(earlier)}") }
  for evicted in displaced.evicted { Console.print("  it evicts {describe(evicted)}") }
}

fn print_pages(edit shop: Pool<Text, Text>, pages: Size, now: Moment) {
  batch = shop.take_batch(pages, now)
  for expired in batch.expired { Console.print("expired {describe(expired)}") }
  Console.print("printing up to {pages} pages")
  for printed in batch.items { Console.print("  {describe(printed)}") }
}

fn main() {
  var shop = Pool<Text, Text>.new(capacity: 10, margin_percent: 10, max_item_size: 6)
  now = Clock.now()

  // Ann's report waits for her cover. Once that's here, the report lifts it above Bob's flyer.
  submit(edit shop, job("Ann", 1, "report", pages: 3, cents: 90), now)
  submit(edit shop, job("Bob", 0, "flyer", pages: 2, cents: 20), now)
  submit(edit shop, job("Bob", 1, "menu", pages: 2, cents: 10), now)
  submit(edit shop, job("Ann", 0, "cover", pages: 1, cents: 1), now)

  // Bob has to add 10% to replace his flyer.
  submit(edit shop, job("Bob", 0, "flyer", pages: 2, cents: 21), now)
  submit(edit shop, job("Bob", 0, "flyer", pages: 2, cents: 22), now)

  // There's no room for Cy's poster, so the last item of the weakest run goes.
  submit(edit shop, job("Cy", 0, "poster", pages: 4, cents: 32), now)

  print_pages(edit shop, 6, now)
  print_pages(edit shop, 6, now + 1h)
}
