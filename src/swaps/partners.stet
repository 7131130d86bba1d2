// Rules out the seats where a second change to the same crew can't make up for the first.
//
// A move that leaves a shift without its mix needs such a partner. If the search had to find out by
// itself that there's none, it would try every circle through the seat, which can be billions.
// These tests may say yes in vain, but never say no to a trade that's allowed.
import ./mix
import ./roster { Roster, Seat }
import ./squad { Squad }
import ./trade { Trade }

// Some allowed trade moves the volunteer from `seat` to `taken`, and changes that crew again.
internal spec fn is_in_joint_trade(
  seat: Seat,
  taken: Seat,
  max_people: Int,
  roster: Roster,
  squad: Squad,
) -> Bool {
  any trade: Trade {
    trade.is_allowed(roster, squad)
      and trade.seats.size <= max_people
      and trade.seats[0] == seat
      and trade.seats[1] == taken
      and is_joint_at(trade, taken)
  }
}

internal spec fn is_joint_at(trade: Trade, taken: Seat) -> Bool {
  trade.seats.has(taken) and any mate in trade.seats { mate != taken and mate.shift == taken.shift }
}

// Says for each seat whether a partner might help there. Nobody moves within a shift, so it takes a
// circle of at least four to change a crew twice.
internal fn might_help(seats: [Seat], max_people: Int, roster: Roster, squad: Squad) -> List<Bool> {
  claim result.size == seats.size and every at, taken in seats {
    every seat: Seat {
      if is_in_joint_trade(seat, taken, max_people, roster, squad) { result[at] }
    }
  }

  if max_people < 4 { return List.filled(seats.size, false) }

  var by_shift = Map<Text, List<Text>>(), answers = List<Bool>()
  for at, taken in seats {
    invariant every id, names in by_shift { has_candidates(names, id, roster) }
    invariant answers.size == at and every done in 0..at {
      every seat: Seat {
        if is_in_joint_trade(seat, seats[done], max_people, roster, squad) { answers[done] }
      }
    }

    if not by_shift.has(taken.shift) { by_shift[taken.shift] = candidates(taken.shift, roster) }
    answers.push(might_be_staffed_without(taken, by_shift[taken.shift], roster, squad))
  }

  answers
}

// Someone else could leave the shift too, and there are enough people to make up its mix.
fn might_be_staffed_without(taken: Seat, everyone: [Text], roster: Roster, squad: Squad) -> Bool {
  proved require has_candidates(everyone, taken.shift, roster)
  claim every trade: Trade {
    if trade.is_allowed(roster, squad) and is_joint_at(trade, taken) { result }
  }

  shift = roster.shifts.get(taken.shift) else return false
  group = everyone.filter(name => name != taken.volunteer)
  prove every trade: Trade {
    if trade.is_allowed(roster, squad) and trade.seats.has(taken) {
      shift.crew.size >= shift.needs.size and mix.has_lineup(squad, group, shift.needs)
    }
  } by {
    new_crew_is_among(trade, taken, group, roster, squad)
  }

  shift.crew.any(
    volunteer => volunteer != taken.volunteer
      and roster.offers.has(Seat { volunteer, shift: taken.shift })
  )
    and shift.crew.size >= shift.needs.size
    and mix.has_mix(squad, group, shift.needs)
}

// The names include the shift's crew, and everyone who could join it.
spec fn has_candidates(names: [Text], id: Text, roster: Roster) -> Bool {
  (every volunteer: Text {
    if roster.works(volunteer, id) { names.has(volunteer) }
  })
    and every seat, accepted in roster.offers {
      if accepted.has(id) and roster.is_in_play(seat) { names.has(seat.volunteer) }
    }
}

fn candidates(id: Text, roster: Roster) -> List<Text> {
  claim has_candidates(result, id, roster)

  var names = Set.of(roster.shifts[id].crew)
  for seat, accepted in roster.offers {
    invariant every done, wanted in roster.offers {
      if wanted.has(id) and roster.is_in_play(done) { _rest.has(done) or names.has(done.volunteer) }
    }

    if accepted.has(id) and roster.is_in_play(seat) { names.add(seat.volunteer) }
  }

  names.keys()
}

// A trade keeps a crew's size, and fills it from those who stay and those who join it.
proof fn new_crew_is_among(trade: Trade, taken: Seat, group: [Text], roster: Roster, squad: Squad) {
  require trade.is_allowed(roster, squad), trade.seats.has(taken)

  spec shift = roster.shifts[taken.shift]

  require every volunteer in shift.crew {
    trade.seats.has(Seat { volunteer, shift: taken.shift }) or group.has(volunteer)
  }

  require every at, seat in trade.seats {
    if trade.destination(at) == taken.shift { group.has(seat.volunteer) }
  }

  claim shift.crew.size >= shift.needs.size and mix.has_lineup(squad, group, shift.needs)

  crew = shift.crew.map(member => trade.successor(member, taken.shift))
  mix.more_people_have_lineup(squad, crew, group, shift.needs)
}
