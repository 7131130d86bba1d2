// Trades are found best first, so a search that stops early has the best ones.
part of circles

// The search gets to this trade before the circles of this size whose oldest offer is `first`.
spec fn Circles.comes_before(self, trade: Trade, size: Int, first: Int) -> Bool {
  trade.seats.size < size or (trade.seats.size == size and trade.oldest_offer(@seats) < first)
}

// Any trades that `later` has added are of this size, and have `first` as their oldest offer.
spec fn Circles.adds_only(
  self,
  earlier: Shortlist,
  later: Shortlist,
  size: Int,
  first: Int,
) -> Bool {
  later.continues(earlier) and every at in earlier.trades.size..later.trades.size {
    later.trades[at].seats.size == size and later.trades[at].oldest_offer(@seats) == first
  }
}

// There's room for the trade, or it's better than one that's listed.
internal spec fn Circles.deserves_place(self, trade: Trade, shortlist: Shortlist) -> Bool {
  not shortlist.is_full() or any listed in shortlist.trades { trade.outranks(listed, @seats) }
}

// Leaving out the offers that are out of play doesn't change which of two trades is better.
internal proof fn unusable_offers_dont_count(circles: Circles, roster: Roster, squad: Squad) {
  require circles.describes(roster, squad)
  claim every one: Trade {
    every other: Trade {
      if one.is_agreed(roster) and other.is_agreed(roster) {
        one.outranks(other, circles.seats) == one.outranks(other, roster.offers.keys())
      }
    }
  } by {
    filter_keeps_oldest(roster.offers.keys(), one, other, roster)
  }
}

proof fn filter_keeps_oldest(offers: [Seat], one: Trade, other: Trade, roster: Roster) {
  require every seat in one.seats + other.seats { roster.is_in_play(seat) }

  spec live = offers.filter(seat => roster.is_in_play(seat))
  claim (one.oldest_offer(live) < other.oldest_offer(live))
    == (one.oldest_offer(offers) < other.oldest_offer(offers))

  if offers.size > 0 {
    filter_keeps_oldest(offers[1..], one, other, roster)
    first_or_later(offers, one)    // This trade has the oldest offer, or its place moves by one.
    first_or_later(offers, other)  // Both trades take the same step.
  }
}

proof fn first_or_later(offers: [Seat], trade: Trade) {
  require offers.size > 0
  claim trade.oldest_offer(offers)
    == if trade.seats.has(offers[0]) { 0 } else { 1 + trade.oldest_offer(offers[1..]) }
}
