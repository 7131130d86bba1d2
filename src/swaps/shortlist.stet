// Collects the trades that a search proposes, if they're allowed and not already listed.
import ./roster { Roster }
import ./squad { Squad }
import ./trade { Trade }

internal type Shortlist {
  pub readonly roster: read Roster,
  pub readonly squad: read Squad,
  pub readonly limit: Int?,
  pub readonly trades: List<Trade>,
  outcomes: Set<List<(Text, Text, Text)>>,
}
  claim every trade in @trades { trade.is_allowed(@roster, @squad) }
  claim every b in 0..@trades.size {
    every a in 0..b { not @trades[a].has_same_moves(@trades[b]) }
  }
  claim every trade in @trades { @outcomes.has(trade.moves().sorted()) }
  claim every moves in @outcomes {
    any trade in @trades { moves == trade.moves().sorted() }
  }

// If the trade is allowed, it's listed, though perhaps as another circle with the same moves.
internal spec fn Shortlist.covers(self, trade: Trade) -> Bool {
  if trade.is_allowed(@roster, @squad) {
    any listed in @trades { listed.has_same_moves(trade) }
  }
}

// It's the earlier shortlist, with any new trades at the end.
internal spec fn Shortlist.continues(self, earlier: Shortlist) -> Bool {
  identical(@roster, earlier.roster)
    and identical(@squad, earlier.squad)
    and @limit == earlier.limit
    and earlier.trades.is_prefix_of(@trades)
}

internal spec fn Shortlist.has_room(self) -> Bool {
  if @limit is some(most) { @trades.size < most }
}

internal fn Shortlist.new(roster: Roster, squad: Squad, limit: Int?) -> Shortlist {
  Shortlist { roster, squad, limit, trades: [], outcomes: Set() }
}

internal fn Shortlist.is_full(self) -> Bool { @trades.size == @limit }

internal fn Shortlist.consider(edit self, take trade: Trade) {
  claim @covers(old trade) and @continues(old self)
  claim @trades == old @trades or @trades == old @trades + [old trade]

  prove every listed in @trades {
    listed.has_same_moves(trade) == (listed.moves().sorted() == trade.moves().sorted())
  } by {
    sorting_tells_moves_apart(listed.moves(), trade.moves())
  }

  if trade.refusal(@roster, @squad) is none and @outcomes.put(outcome(trade)) {
    @trades.push(trade)
  }
}

// Who gives up and takes which shift. Circles that pass through a shift more than once can do the
// same thing in different orders.
fn outcome(trade: Trade) -> List<(Text, Text, Text)> {
  claim result == trade.moves().sorted()

  var moves = List<(Text, Text, Text)>()
  for at, seat in trade.seats {
    invariant moves == trade.moves()[..at]

    moves.push((seat.volunteer, seat.shift, trade.destination(at)))
  }

  moves.sort()
  moves
}

proof fn sorting_tells_moves_apart(a: [(Text, Text, Text)], b: [(Text, Text, Text)]) {
  claim is_permutation(a, b) == (a.sorted() == b.sorted())
}
