// Every allowed trade is one of the routes that the search proposes.
part of circles

proof fn routes_cover_trade(circles: Circles, trade: Trade, shortlist: Shortlist) {
  require circles.describes(shortlist.roster, shortlist.squad)
  require trade.seats.size <= circles.max_people

  spec first = trade.oldest_offer(circles.seats)

  require every route: List<Int> {
    if circles.is_route(route) and route.size == trade.seats.size and route[0] == first {
      circles.is_covered(route, shortlist)
    }
  }

  claim shortlist.covers(trade)

  if trade.is_allowed(shortlist.roster, shortlist.squad) {
    seats_are_offers(circles, trade, shortlist.roster, shortlist.squad)
    prove first < circles.seats.size and trade.seats.has(circles.seats[first])
    start = trade.seats.find(circles.seats[first]) else 0
    turned = Trade { seats: trade.seats[start..] + trade.seats[..start] }
    any_seat_can_start(trade, turned, start, shortlist.roster, shortlist.squad)

    route = turned.seats.map(seat => circles.seats.find(seat) else 0)
    prove every seat in turned.seats { trade.seats.has(seat) and circles.seats.has(seat) }
    prove circles.spells(route, turned)
    prove route[0] == first and every offer in route { offer >= first }
    allowed_trade_is_route(circles, turned, route, shortlist.roster, shortlist.squad)
    prove circles.is_covered(route, shortlist)
    prove shortlist.covers(turned)
    prove every listed in shortlist.trades {
      if listed.has_same_moves(turned) { listed.has_same_moves(trade) }
    } by {
      permutation_transitive(listed.moves(), turned.moves(), trade.moves())
    }
  }
}

proof fn seats_are_offers(circles: Circles, trade: Trade, roster: Roster, squad: Squad) {
  require circles.describes(roster, squad), trade.is_agreed(roster)
  claim every seat in trade.seats { circles.seats.has(seat) }
}

proof fn allowed_trade_is_route(
  circles: Circles,
  trade: Trade,
  route: [Int],
  roster: Roster,
  squad: Squad,
) {
  require circles.describes(roster, squad), trade.is_allowed(roster, squad)
  require circles.spells(route, trade), every offer in route { offer >= route[0] }
  require trade.seats.size <= circles.max_people
  claim circles.is_route(route)

  prove every at, from in route { circles.links_to(route, from, next(at, route.size)) } by {
    only_change_decides_mix(trade, at, roster, squad)
    allowed_move_may_keep_mix(trade, at, circles.max_people, roster, squad)
  }
}
