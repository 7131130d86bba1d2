// Sorts offers by what their volunteers could do in a crew, so that a question about a mix needn't
// be asked again for each person.
import ./roster { Roster, Seat }
import ./squad { Squad }

// Either volunteer could fill any position that the other could.
spec fn are_alike(one: Text, other: Text, roster: Roster, squad: Squad) -> Bool {
  every _, shift in roster.shifts {
    every need in shift.needs { squad.holds(one, need) == squad.holds(other, need) }
  }
}

internal spec fn are_kinds(kinds: [Int], seats: [Seat], roster: Roster, squad: Squad) -> Bool {
  kinds.size == seats.size and every offer, kind in kinds {
    0 <= kind < seats.size
      and are_alike(seats[offer].volunteer, seats[kind].volunteer, roster, squad)
  }
}

// An offer's kind is the number of the first offer whose volunteer is alike.
internal fn kinds_of(seats: [Seat], roster: Roster, squad: Squad) -> List<Int> {
  claim are_kinds(result, seats, roster, squad)

  var needed = Set<Text>()
  for _, shift in roster.shifts { needed.extend(shift.needs) }

  needs = needed.keys()
  held = seats.map(seat => needs.map(need => squad.holds(seat.volunteer, need)))
  held.map(own => held.find(own) else panic("it's in the list"))
}
