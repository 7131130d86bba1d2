// How a circle can change one crew twice, and the first test of whether it might.
//
// Say that a `joiner` takes the seat of a `leaver`, and the shift would then lack its mix. The move
// can still be made if it has a `partner`: someone else in the circle, who takes the seat of a
// `mate` in the same crew and makes up for it. A medic can replace the driver, for instance, if a
// driver replaces one of the medics.
//
// The smallest such circle is a figure eight, in which each takes the seat of the next:
//
//   joiner -> leaver -> partner -> mate -> joiner
//
// The leaver and the mate go out from one crew, and the joiner and the partner come into it. Those
// two may be from different crews, or from one, which then changes twice as well.
//
// A search that had to find out by itself that a move has no partner would try every circle through
// that seat, which can be billions. Three modules spare it that:
// - This one rules out the seats where no partner could help, in a circle of any size.
// - eights.stet goes on to rule out the moves that are in no figure eight, if the search is for
//   nothing larger. Both may keep a move in vain, but are proved never to drop one that's needed.
// - openings.stet finds the figure eights that still fit a plan in the making. The other two only
//   look at the roster, so they can't know which mixes the plan has used up.
import ./mix
import ./roster { Roster, Seat }
import ./squad { Squad }
import ./trade { Trade }

// Nobody moves within a shift, so a smaller circle can't come to one twice.
internal const eight_size = 4

// Which of the circles up to some size can give a move a partner.
internal type Partnering = impossible | only_in_eights | in_any_shape

internal fn partnering(size: Int) -> Partnering {
  if size < eight_size { return :impossible }
  if size == eight_size { :only_in_eights } else { :in_any_shape }
}

// Some allowed trade moves the joiner to the leaver's seat, and changes that crew again.
internal spec fn can_have_partner(
  joiner: Seat,
  leaver: Seat,
  max_people: Int,
  roster: Roster,
  squad: Squad,
) -> Bool {
  any trade: Trade {
    trade.is_allowed(roster, squad)
      and trade.seats.size <= max_people
      and trade.seats[0] == joiner
      and trade.seats[1] == leaver
      and changes_crew_twice(trade, leaver)
  }
}

internal spec fn changes_crew_twice(trade: Trade, leaver: Seat) -> Bool {
  trade.seats.has(leaver)
    and any mate in trade.seats { mate != leaver and mate.shift == leaver.shift }
}

// Says for each seat whether a partner might help whoever takes it.
internal fn might_help(seats: [Seat], max_people: Int, roster: Roster, squad: Squad) -> List<Bool> {
  claim result.size == seats.size and every at, leaver in seats {
    every joiner: Seat {
      if can_have_partner(joiner, leaver, max_people, roster, squad) { result[at] }
    }
  }

  if partnering(max_people) is :impossible { return List.filled(seats.size, false) }

  var by_shift = Map<Text, List<Text>>(), answers = List<Bool>()
  for at, leaver in seats {
    invariant every id, names in by_shift { has_candidates(names, id, roster) }
    invariant answers.size == at and every done in 0..at {
      every joiner: Seat {
        if can_have_partner(joiner, seats[done], max_people, roster, squad) { answers[done] }
      }
    }

    if not by_shift.has(leaver.shift) { by_shift[leaver.shift] = candidates(leaver.shift, roster) }
    answers.push(might_be_staffed_without(leaver, by_shift[leaver.shift], roster, squad))
  }

  answers
}

// A mate could leave the shift too, and there are enough people to make up its mix.
fn might_be_staffed_without(leaver: Seat, everyone: [Text], roster: Roster, squad: Squad) -> Bool {
  proved require has_candidates(everyone, leaver.shift, roster)
  claim every trade: Trade {
    if trade.is_allowed(roster, squad) and changes_crew_twice(trade, leaver) { result }
  }

  shift = roster.shifts.get(leaver.shift) else return false
  group = everyone.filter(name => name != leaver.volunteer)
  prove every trade: Trade {
    if trade.is_allowed(roster, squad) and trade.seats.has(leaver) {
      shift.crew.size >= shift.needs.size and mix.has_lineup(squad, group, shift.needs)
    }
  } by {
    new_crew_is_among(trade, leaver, group, roster, squad)
  }

  shift.crew.any(
    volunteer => volunteer != leaver.volunteer
      and roster.offers.has(Seat { volunteer, shift: leaver.shift })
  )
    and shift.crew.size >= shift.needs.size
    and mix.has_mix(squad, group, shift.needs)
}

// The names include the shift's crew, and everyone who could join it.
spec fn has_candidates(names: [Text], id: Text, roster: Roster) -> Bool {
  (every volunteer: Text {
    if roster.works(volunteer, id) { names.has(volunteer) }
  })
    and every seat, accepted in roster.offers {
      if accepted.has(id) and roster.is_in_play(seat) { names.has(seat.volunteer) }
    }
}

fn candidates(id: Text, roster: Roster) -> List<Text> {
  claim has_candidates(result, id, roster)

  var names = Set.of(roster.shifts[id].crew)
  for seat, accepted in roster.offers {
    invariant every done, wanted in roster.offers {
      if wanted.has(id) and roster.is_in_play(done) { _rest.has(done) or names.has(done.volunteer) }
    }

    if accepted.has(id) and roster.is_in_play(seat) { names.add(seat.volunteer) }
  }

  names.keys()
}

// A trade keeps a crew's size, and fills it from those who stay and those who join it.
proof fn new_crew_is_among(
  trade: Trade,
  leaver: Seat,
  group: [Text],
  roster: Roster,
  squad: Squad,
) {
  require trade.is_allowed(roster, squad), trade.seats.has(leaver)

  spec shift = roster.shifts[leaver.shift]

  require every volunteer in shift.crew {
    trade.seats.has(Seat { volunteer, shift: leaver.shift }) or group.has(volunteer)
  }

  require every at, seat in trade.seats {
    if trade.destination(at) == leaver.shift { group.has(seat.volunteer) }
  }

  claim shift.crew.size >= shift.needs.size and mix.has_lineup(squad, group, shift.needs)

  crew = shift.crew.map(member => trade.successor(member, leaver.shift))
  mix.more_people_have_lineup(squad, crew, group, shift.needs)
}
