// Rules out the seats where a second change to the same crew can't make up for the first.
//
// A move that leaves a shift without its mix needs such a partner. If the search had to find out by
// itself that there's none, it would try every circle through the seat, which can be billions.
// These tests may say yes in vain, but never say no to a trade that's allowed.
import ./mix
import ./roster { Roster, Seat }
import ./squad { Squad }
import ./trade { Trade, any_seat_can_start }

part proofs/partners

// Some allowed trade has this seat, and another on the same shift.
internal spec fn is_in_joint_trade(
  taken: Seat,
  max_people: Int,
  roster: Roster,
  squad: Squad,
) -> Bool {
  any trade: Trade {
    trade.is_allowed(roster, squad) and trade.seats.size <= max_people and is_joint_at(trade, taken)
  }
}

spec fn is_joint_at(trade: Trade, taken: Seat) -> Bool {
  trade.seats.has(taken) and any mate in trade.seats { mate != taken and mate.shift == taken.shift }
}

// Says for each seat whether a partner might help there. The cheaper test comes first.
internal fn might_help(seats: [Seat], max_people: Int, roster: Roster, squad: Squad) -> List<Bool> {
  claim result.size == seats.size and every at, taken in seats {
    if is_in_joint_trade(taken, max_people, roster, squad) { result[at] }
  }

  var by_shift = Map<Text, Bool>(), answers = List<Bool>()
  for at, seat in seats {
    invariant answers.size == at and every done, taken in seats[..at] {
      if is_in_joint_trade(taken, max_people, roster, squad) { answers[done] }
    }

    invariant every taken: Seat {
      if is_in_joint_trade(taken, max_people, roster, squad) { by_shift.get(taken.shift) != false }
    }

    is_hopeful = might_be_staffed_without(seat, roster, squad)
    if is_hopeful and not by_shift.has(seat.shift) {
      by_shift[seat.shift] = might_change_twice(seat.shift, max_people, roster, squad)
    }

    answers.push(is_hopeful and by_shift[seat.shift])
  }

  answers
}

// Nobody moves within a shift, so it takes a circle of at least four to change a crew twice.
fn might_change_twice(id: Text, max_people: Int, roster: Roster, squad: Squad) -> Bool {
  claim every taken: Seat {
    if taken.shift == id and is_in_joint_trade(taken, max_people, roster, squad) { result }
  }

  prove every trade: Trade {
    every taken: Seat {
      if taken.shift == id and trade.is_allowed(roster, squad) and is_joint_at(trade, taken) {
        trade.seats.size > 4
          or (trade.seats.size == 4
            and any turned: Trade { is_figure_eight(turned, id, roster, squad) })
      }
    }
  } by {
    short_joint_trade_is_figure_eight(trade, taken, roster, squad)
  }

  max_people > 4 or (max_people == 4 and fits_circle_of_four(id, roster, squad))
}

// A circle of four that comes to this shift twice is a figure eight: two of its crew go out, to one
// other shift or to two, and two people come back.
fn fits_circle_of_four(id: Text, roster: Roster, squad: Squad) -> Bool {
  claim every trade: Trade {
    if is_figure_eight(trade, id, roster, squad) { result }
  }

  roster.shifts.keys()
      .any(other => not roster.has_started(other) and can_exchange_two(id, other, roster, squad))
    or can_make_two_swaps(id, roster, squad)
}

// The shift would have its mix if two of its crew each swapped with someone on another shift.
fn can_make_two_swaps(id: Text, roster: Roster, squad: Squad) -> Bool {
  claim every trade: Trade {
    if is_figure_eight(trade, id, roster, squad) and not has_two_shifts(trade) { result }
  }

  crew = roster.shifts[id].crew
  swaps = crew.map(volunteer => swap_partners(Seat { volunteer, shift: id }, roster, squad))
  places = List.filled_by(crew.size, at => at)
  is_possible = places.any(
    a => places[..a].any(
      b => any_two_keep_mix(id, [crew[a], crew[b]], swaps[a], swaps[b], roster, squad)
    )
  )
  prove every trade: Trade {
    if is_figure_eight(trade, id, roster, squad) and not has_two_shifts(trade) { is_possible }
  } by {
    turned = Trade { seats: trade.seats[2..] + trade.seats[..2] }
    any_seat_can_start(trade, turned, 2, roster, squad)
    prove is_figure_eight(turned, id, roster, squad) and not has_two_shifts(turned)
    first = crew.find(trade.seats[0].volunteer) else 0
    second = crew.find(trade.seats[2].volunteer) else 0
    prove crew[first] == trade.seats[0].volunteer and crew[second] == turned.seats[0].volunteer
    prove swaps[first].has(trade.seats[1].volunteer)
      and swaps[second].has(turned.seats[1].volunteer)
    prove replaces(
      trade,
      id,
      [crew[first], crew[second]],
      [trade.seats[1].volunteer, turned.seats[1].volunteer],
    )
    prove replaces(
      trade,
      id,
      [crew[second], crew[first]],
      [turned.seats[1].volunteer, trade.seats[1].volunteer],
    )
    prove places[first] == first and places[second] == second and first != second
  }

  is_possible
}

// The shift would have its mix if someone from each list replaced those who leave.
fn any_two_keep_mix(
  id: Text,
  leaving: [Text],
  ones: [Text],
  others: [Text],
  roster: Roster,
  squad: Squad,
) -> Bool {
  claim every trade: Trade {
    every one in ones {
      every other in others {
        if trade.is_allowed(roster, squad) and replaces(trade, id, leaving, [one, other]) { result }
      }
    }
  }

  ones.any(one => others.any(other => keeps_mix(id, leaving, [one, other], roster, squad)))
}

// Those who'd swap with this seat's volunteer, and whose own shift would keep its mix.
fn swap_partners(seat: Seat, roster: Roster, squad: Squad) -> List<Text> {
  claim every trade: Trade {
    if is_figure_eight(trade, seat.shift, roster, squad)
        and not has_two_shifts(trade)
        and trade.seats[0] == seat {
      result.has(trade.seats[1].volunteer)
    }
  } by {
    prove replaces(trade, trade.seats[1].shift, [trade.seats[1].volunteer], [seat.volunteer])
  }

  accepted = roster.offers.get(seat) else return []
  var names = Set<Text>()
  for other, wanted in roster.offers {
    invariant every trade: Trade {
      if is_figure_eight(trade, seat.shift, roster, squad)
          and not has_two_shifts(trade)
          and trade.seats[0] == seat {
        replaces(trade, trade.seats[1].shift, [trade.seats[1].volunteer], [seat.volunteer])
          and (_rest.has(trade.seats[1]) or names.has(trade.seats[1].volunteer))
      }
    }

    if names.has(other.volunteer) or not (accepted.has(other.shift) and wanted.has(seat.shift)) {
      continue
    }

    if roster.is_in_play(other)
        and keeps_mix(other.shift, [other.volunteer], [seat.volunteer], roster, squad) {
      names.add(other.volunteer)
    }
  }

  names.keys()
}

// Both shifts would have their mix if two from each crew changed places.
fn can_exchange_two(id: Text, other: Text, roster: Roster, squad: Squad) -> Bool {
  claim every trade: Trade {
    if is_figure_eight(trade, id, roster, squad)
        and has_two_shifts(trade)
        and trade.seats[1].shift == other {
      result
    }
  }

  ours = pairs(movers(id, other, roster))
  theirs = pairs(movers(other, id, roster))
  prove every trade: Trade {
    if is_figure_eight(trade, id, roster, squad)
        and has_two_shifts(trade)
        and trade.seats[1].shift == other {
      any going in ours {
        any coming in theirs {
          replaces(trade, id, going, coming) and replaces(trade, other, coming, going)
        }
      }
    }
  } by {
    going = pair(trade.seats[0].volunteer, trade.seats[2].volunteer)
    coming = pair(trade.seats[1].volunteer, trade.seats[3].volunteer)
    prove ours.has(going) and theirs.has(coming)
    prove replaces(trade, id, going, coming) and replaces(trade, other, coming, going)
  }

  ours.any(
    going => theirs.any(
      coming => keeps_mix(id, going, coming, roster, squad)
        and keeps_mix(other, coming, going, roster, squad)
    )
  )
}

fn accepts(seat: Seat, id: Text, roster: Roster) -> Bool {
  roster.offers.get(seat) is some(accepted) and accepted.has(id)
}

// Those who would leave one shift for the other.
fn movers(from: Text, to: Text, roster: Roster) -> List<Text> {
  claim every volunteer: Text {
    result.has(volunteer)
      == (roster.works(volunteer, from) and accepts(Seat { volunteer, shift: from }, to, roster))
  }

  roster.shifts[from].crew.filter(volunteer => accepts(Seat { volunteer, shift: from }, to, roster))
}

fn pairs(names: [Text]) -> List<[Text; 2]> {
  claim every a in names {
    every b in names {
      if a < b { result.has([a, b]) }
    }
  }

  names.flat_map(a => names.filter(b => a < b).map(b => [a, b]))
}

// Those who join are new to the shift, and it would have its mix after the change.
fn keeps_mix(id: Text, leaving: [Text], joining: [Text], roster: Roster, squad: Squad) -> Bool {
  claim every trade: Trade {
    if trade.is_allowed(roster, squad) and replaces(trade, id, leaving, joining) { result }
  }

  shift = roster.shifts.get(id) else return false
  if joining.any(volunteer => shift.crew.has(volunteer)) { return false }

  crew = shift.crew.filter(member => not leaving.has(member)) + joining
  prove every trade: Trade {
    if trade.is_allowed(roster, squad) and replaces(trade, id, leaving, joining) {
      mix.has_lineup(squad, crew, shift.needs)
    }
  } by {
    new_crew_is_among(trade, Seat { volunteer: leaving[0], shift: id }, crew, roster, squad)
  }

  mix.has_mix(squad, crew, shift.needs)
}

// Someone else could leave the shift too, and there are enough people to make up its mix.
fn might_be_staffed_without(taken: Seat, roster: Roster, squad: Squad) -> Bool {
  claim every trade: Trade {
    if trade.is_allowed(roster, squad) and is_joint_at(trade, taken) { result }
  }

  shift = roster.shifts.get(taken.shift) else return false
  group = candidates(taken, roster)
  prove every trade: Trade {
    if trade.is_allowed(roster, squad) and trade.seats.has(taken) {
      shift.crew.size >= shift.needs.size and mix.has_lineup(squad, group, shift.needs)
    }
  } by {
    new_crew_is_among(trade, taken, group, roster, squad)
  }

  shift.crew.any(
    volunteer => volunteer != taken.volunteer
      and roster.offers.has(Seat { volunteer, shift: taken.shift })
  )
    and shift.crew.size >= shift.needs.size
    and mix.has_mix(squad, group, shift.needs)
}

// Everyone who could be on the shift once this seat is given up.
fn candidates(taken: Seat, roster: Roster) -> List<Text> {
  claim every volunteer: Text {
    if volunteer != taken.volunteer and roster.works(volunteer, taken.shift) {
      result.has(volunteer)
    }
  }

  claim every seat, accepted in roster.offers {
    if seat.volunteer != taken.volunteer and accepted.has(taken.shift) and roster.is_in_play(seat) {
      result.has(seat.volunteer)
    }
  }

  var names = Set.of(roster.shifts[taken.shift].crew)
  for seat, accepted in roster.offers {
    invariant every done, wanted in roster.offers {
      if wanted.has(taken.shift) and roster.is_in_play(done) {
        _rest.has(done) or names.has(done.volunteer)
      }
    }

    if accepted.has(taken.shift) and roster.is_in_play(seat) { names.add(seat.volunteer) }
  }

  names.keys().filter(name => name != taken.volunteer)
}
