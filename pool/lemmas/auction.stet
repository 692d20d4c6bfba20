// The best offer in play beats every stretch that fits, from every sender.

part of auction

proof fn Auction.best_offer_is_best(self) {
  require @in_play.size > 0
  require if @waiting.first is some(bidder) { @in_play.items()[0].rank > bidder.key }

  spec best = @in_play.items()[0]

  claim @is_best(Award { sender: best.sender, start: best.start, count: best.end - best.start })

  heap_root_is_minimum(@in_play.items(), is_better)
  if @ranking.on_offer(best.sender) is some(best_runs) {
    spec run = best_runs.ending_at(best.end)
    prove every sender: Sender { @offers_at_most(sender, run.amount()) } by {
      @sender_is_beaten(sender, run)
    }
  }
}

proof fn Auction.sender_is_beaten(self, sender: Sender, bound: Run) {
  require every offer in @in_play.items() { offer.rank <= bound.rank }
  require if @waiting.first is some(bidder) { bidder.key <= bound.rank }

  claim @offers_at_most(sender, bound.amount())

  if @ranking.on_offer(sender) is some(runs) {
    spec start = @position(sender)
    prove every end in start + 1..=runs.ready_count() {
      if runs.between(start, end).size <= @room {
        pays_at_most(runs.between(start, end), bound.amount())
      }
    } by {
      if is_waiting(runs, @waiting) {
        runs.first_run_beats(end, bound)
      } else if @in_play.items().first_where(offer => offer.sender == sender) is some(offer) {
        runs.run_beats(offer.end, offer.stop(), end, bound)
      }
    }
  }
}
