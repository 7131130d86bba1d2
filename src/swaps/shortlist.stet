// Collects the trades that a search proposes, if they're allowed and not already listed.
import ./roster { Roster }
import ./squad { Squad }
import ./trade { Trade }

internal type Shortlist {
  pub readonly roster: read Roster,
  pub readonly squad: read Squad,
  pub readonly limit: Int?,
  pub readonly trades: List<Trade>,
  outcomes: Set<List<(Text, Text, Text)>>,
}
  claim every trade in @trades { trade.is_allowed(@roster, @squad) }

internal fn Shortlist.new(roster: Roster, squad: Squad, limit: Int?) -> Shortlist {
  Shortlist { roster, squad, limit, trades: [], outcomes: Set() }
}

internal fn Shortlist.is_full(self) -> Bool { @trades.size == @limit }

internal fn Shortlist.consider(edit self, take trade: Trade) {
  if trade.refusal(@roster, @squad) is none and @outcomes.put(outcome(trade)) {
    @trades.push(trade)
  }
}

// Who gives up and takes which shift. Circles that pass through a shift more than once can do the
// same thing in different orders.
fn outcome(trade: Trade) -> List<(Text, Text, Text)> {
  var moves = List<(Text, Text, Text)>()
  for at, seat in trade.seats {
    moves.push((seat.volunteer, seat.shift, trade.destination(at)))
  }

  moves.sort()
  moves
}
