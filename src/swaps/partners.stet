// Rules out the seats where a second change to the same crew can't make up for the first.
//
// A move that leaves a shift without its mix needs such a partner. If the search had to find out by
// itself that there's none, it would try every circle through the seat, which can be billions.
import ./mix
import ./roster { Roster, Seat }
import ./squad { Squad }
import ./trade { Trade }

// Some allowed trade has this seat, and another on the same shift.
internal spec fn is_in_joint_trade(taken: Seat, roster: Roster, squad: Squad) -> Bool {
  any trade: Trade {
    trade.is_allowed(roster, squad)
      and trade.seats.has(taken)
      and any mate in trade.seats { mate != taken and mate.shift == taken.shift }
  }
}

// It may say yes in vain, but never says no to a seat that's in such a trade.
internal fn might_help(taken: Seat, roster: Roster, squad: Squad) -> Bool {
  claim if is_in_joint_trade(taken, roster, squad) { result }

  shift = roster.shifts.get(taken.shift) else return false
  group = candidates(taken, roster)
  prove every trade: Trade {
    if trade.is_allowed(roster, squad) and trade.seats.has(taken) {
      shift.crew.size >= shift.needs.size and mix.has_lineup(squad, group, shift.needs)
    }
  } by {
    new_crew_is_among(trade, taken, group, roster, squad)
  }

  shift.crew.any(
    volunteer => volunteer != taken.volunteer
      and roster.offers.has(Seat { volunteer, shift: taken.shift })
  )
    and shift.crew.size >= shift.needs.size
    and mix.has_mix(squad, group, shift.needs)
}

// Everyone who could be on the shift once this seat is given up.
fn candidates(taken: Seat, roster: Roster) -> List<Text> {
  claim every volunteer: Text {
    if volunteer != taken.volunteer and roster.works(volunteer, taken.shift) {
      result.has(volunteer)
    }
  }

  claim every seat, accepted in roster.offers {
    if seat.volunteer != taken.volunteer and accepted.has(taken.shift) {
      result.has(seat.volunteer)
    }
  }

  var names = Set.of(roster.shifts[taken.shift].crew)
  for seat, accepted in roster.offers {
    invariant every done, wanted in roster.offers {
      if wanted.has(taken.shift) { _rest.has(done) or names.has(done.volunteer) }
    }

    if accepted.has(taken.shift) { names.add(seat.volunteer) }
  }

  names.keys().filter(name => name != taken.volunteer)
}

// A trade keeps a crew's size, and fills it from those who stay and those who join it.
proof fn new_crew_is_among(trade: Trade, taken: Seat, group: [Text], roster: Roster, squad: Squad) {
  require trade.is_allowed(roster, squad), trade.seats.has(taken)

  spec shift = roster.shifts[taken.shift]

  require every volunteer in shift.crew {
    trade.seats.has(Seat { volunteer, shift: taken.shift }) or group.has(volunteer)
  }

  require every at, seat in trade.seats {
    if trade.destination(at) == taken.shift { group.has(seat.volunteer) }
  }

  claim shift.crew.size >= shift.needs.size and mix.has_lineup(squad, group, shift.needs)

  crew = shift.crew.map(member => trade.successor(member, taken.shift))
  prove every member in shift.crew { group.has(trade.successor(member, taken.shift)) }
  prove crew.all_distinct(member => member)
  prove trade.would_staff(roster, squad, taken.shift)
  mix.more_people_have_lineup(squad, crew, group, shift.needs)
}
