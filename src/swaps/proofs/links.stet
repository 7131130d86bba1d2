// The links leave out no move that could be part of a trade.
part of circles

// It has each offer that's in play, and that offer's links.
internal spec fn Circles.describes(self, roster: Roster, squad: Squad) -> Bool {
  @seats == roster.offers.keys().filter(seat => roster.is_in_play(seat))
    and every from, seat in @seats {
      are_links_of(seat, @links[from], @seats, @max_people, roster, squad)
    }
}

internal spec fn are_links_of(
  seat: Seat,
  links: [Link],
  seats: [Seat],
  max_people: Int,
  roster: Roster,
  squad: Squad,
) -> Bool {
  (every link in links { is_fair(link, seat, seats, roster, squad) }) and every to, taken in seats {
    if may_move(roster, squad, seat, taken.shift)
        and may_keep_mix(seat, taken, max_people, roster, squad) {
      reaches(links, to)
    }
  }
}

// The shift can have its mix with the volunteer from `seat` in `taken`, or with several changes to
// its crew.
internal spec fn may_keep_mix(
  seat: Seat,
  taken: Seat,
  max_people: Int,
  roster: Roster,
  squad: Squad,
) -> Bool {
  can_replace(seat.volunteer, taken, roster, squad)
    or can_have_partner(seat, taken, max_people, roster, squad)
}

internal spec fn reaches(links: [Link], to: Int) -> Bool {
  any link in links { link.to == to }
}

// The link leads to an offer, and only asks for a partner if the shift really needs one.
spec fn is_fair(link: Link, seat: Seat, seats: [Seat], roster: Roster, squad: Squad) -> Bool {
  seats.get(link.to) is some(taken)
    and link.needs_partner == not can_replace(seat.volunteer, taken, roster, squad)
}

// The shift has its mix if this volunteer takes the seat, and the rest of its crew stays.
spec fn can_replace(volunteer: Text, taken: Seat, roster: Roster, squad: Squad) -> Bool {
  opaque
  roster.shifts.get(taken.shift) is some(shift)
    and mix.has_lineup(
      squad,
      shift.crew.map(member => if member == taken.volunteer { volunteer } else { member }),
      shift.needs,
    )
}

internal spec fn are_in_order(links: [Link], offer_count: Int) -> Bool {
  links.sorted((a, b) => a.to < b.to) and every link in links { 0 <= link.to < offer_count }
}

// Each shift has the numbers of its offers, and no others.
internal spec fn indexes_shifts(offers_of: Map<Text, List<Int>>, seats: [Seat]) -> Bool {
  (every offer, seat in seats {
    offers_of.get(seat.shift) is some(offers) and offers.has(offer)
  })
    and every id, offers in offers_of {
      every offer in offers { seats.get(offer) is some(seat) and seat.shift == id }
    }
}

// The place after `at` in a circle of this size.
spec fn next(at: Int, size: Int) -> Int {
  if at + 1 == size { 0 } else { at + 1 }
}

// If the volunteer in seat `at` is the only one to join their new shift, that move decides its mix.
internal proof fn only_change_decides_mix(trade: Trade, at: Int, roster: Roster, squad: Squad) {
  require 0 <= at < trade.seats.size

  spec taken = trade.seats[next(at, trade.seats.size)]
  claim if every seat in trade.seats { seat == taken or seat.shift != taken.shift } {
    trade.would_staff(roster, squad, taken.shift)
      == can_replace(trade.seats[at].volunteer, taken, roster, squad)
  }
}

internal proof fn allowed_move_may_keep_mix(
  trade: Trade,
  at: Int,
  max_people: Int,
  roster: Roster,
  squad: Squad,
) {
  require trade.is_allowed(roster, squad), 0 <= at < trade.seats.size <= max_people

  spec taken = trade.seats[next(at, trade.seats.size)]
  claim may_keep_mix(trade.seats[at], taken, max_people, roster, squad)

  only_change_decides_mix(trade, at, roster, squad)
  turned = Trade { seats: trade.seats[at..] + trade.seats[..at] }
  any_seat_can_start(trade, turned, at, roster, squad)
  prove turned.seats[0] == trade.seats[at] and turned.seats[1] == taken
  prove every seat in trade.seats { turned.seats.has(seat) }
}
