// Finds the trades that a roster allows.
import ./circles { Circles, unusable_offers_dont_count }
import ./roster { Roster }
import ./shortlist { Shortlist }
import ./squad { Squad }
import ./trade { Trade, are_ranked }

pub type CircleSize = Int where it >= 2
pub type Limit = Int where it >= 1

// Each extra person multiplies the search, and is one more who might back out.
pub const default_max_people = 4

// Lists the trades of up to `max_people`, best first: those with the fewest people, and then those
// with the oldest offer. With a `limit`, the search stops when it has that many.
//
// Each trade is judged by itself, so applying one may spoil others.
pub fn find_trades(
  roster: Roster,
  squad: Squad,
  max_people: CircleSize = default_max_people,
  limit: Limit? = none,
) -> List<Trade> {
  claim every trade in result { trade.is_allowed(roster, squad) }
  claim every b in 0..result.size {
    every a in 0..b { not result[a].has_same_moves(result[b]) }
  }

  claim every trade in result { trade.seats.size <= max_people }
  claim if limit is some(most) { result.size <= most }
  claim are_ranked(result, roster.offers.keys())

  // A trade is only left out if the limit was reached, with trades that are at least as good.
  claim every trade: Trade {
    if trade.is_allowed(roster, squad) and trade.seats.size <= max_people {
      (any listed in result { listed.has_same_moves(trade) })
        or (result.size == limit
          and every listed in result { not trade.outranks(listed, roster.offers.keys()) })
    }
  }

  circles = Circles(roster, squad, max_people)
  var shortlist = Shortlist(roster, squad, limit)
  circles.propose(edit shortlist)
  proof unusable_offers_dont_count(circles, roster, squad)
  shortlist.trades
}
