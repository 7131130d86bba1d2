// What an allowed trade must be like if it changes a crew twice.
part of partners

// It's allowed, and has four seats, of which the first and the third are on this shift.
spec fn is_figure_eight(trade: Trade, id: Text, roster: Roster, squad: Squad) -> Bool {
  trade.is_allowed(roster, squad)
    and trade.seats.size == 4
    and trade.seats[0].shift == id
    and trade.seats[2].shift == id
}

// Its second and fourth seats share a shift too.
spec fn has_two_shifts(trade: Trade) -> Bool {
  trade.seats.size == 4 and trade.seats[1].shift == trade.seats[3].shift
}

// These people leave the shift, and exactly those join it.
spec fn replaces(trade: Trade, id: Text, leaving: [Text], joining: [Text]) -> Bool {
  leaving.size > 0
    and (every volunteer in leaving { trade.seats.has(Seat { volunteer, shift: id }) })
    and (every volunteer in joining {
      any at, seat in trade.seats { seat.volunteer == volunteer and trade.destination(at) == id }
    })
    and every at, seat in trade.seats {
      if trade.destination(at) == id { joining.has(seat.volunteer) }
    }
}

spec fn pair(a: Text, b: Text) -> [Text; 2] {
  if a < b { [a, b] } else { [b, a] }
}

proof fn short_joint_trade_is_figure_eight(
  trade: Trade,
  taken: Seat,
  roster: Roster,
  squad: Squad,
) {
  require trade.is_allowed(roster, squad), is_joint_at(trade, taken)
  claim trade.seats.size >= 4
  claim trade.seats.size > 4
    or any turned: Trade { is_figure_eight(turned, taken.shift, roster, squad) }

  // Seats on one shift are never next to each other in the circle.
  prove every at, seat in trade.seats { trade.destination(at) != seat.shift }

  if trade.seats.size == 4 and not is_figure_eight(trade, taken.shift, roster, squad) {
    turned = Trade { seats: trade.seats[1..] + trade.seats[..1] }
    any_seat_can_start(trade, turned, 1, roster, squad)
  }
}

// A trade keeps a crew's size, and fills it from those who stay and those who join it.
proof fn new_crew_is_among(trade: Trade, taken: Seat, group: [Text], roster: Roster, squad: Squad) {
  require trade.is_allowed(roster, squad), trade.seats.has(taken)

  spec shift = roster.shifts[taken.shift]

  require every volunteer in shift.crew {
    trade.seats.has(Seat { volunteer, shift: taken.shift }) or group.has(volunteer)
  }

  require every at, seat in trade.seats {
    if trade.destination(at) == taken.shift { group.has(seat.volunteer) }
  }

  claim shift.crew.size >= shift.needs.size and mix.has_lineup(squad, group, shift.needs)

  crew = shift.crew.map(member => trade.successor(member, taken.shift))
  mix.more_people_have_lineup(squad, crew, group, shift.needs)
}
