// The steps that a trade and a plan share, in judging their moves and in making them.
//
// The command only ever applies plans, and makes a single trade as a plan of one. A trade has a
// judgment of its own for the search's sake. Nobody moves twice in it, so each person's rest can be
// judged from their one move, which is how the search rules out links before it has any circle. In
// a plan, someone's rest depends on all of their moves. `Trade.apply` is for the library's callers.
// `one_trade_is_that_trade` proves that the two ways agree.
//
// The spec functions of trades and plans say the same things in their own words. They don't use
// `leaves_mix` or `move_everyone`, so that a slip here can't change what's claimed too.
import ./mix
import ./roster { Roster, Seat }
import ./squad { Squad }
import ./trade { Refusal }

// Says why one of these seats can't be given up. Each shift that's taken is one that's given up, so
// this covers those too.
internal fn seat_refusal(seats: [Seat], roster: Roster) -> Refusal? {
  claim match result {
    none => every seat in seats { roster.is_in_play(seat) }
    some(:not_on_shift(seat)) => seats.has(seat) and not roster.works(seat.volunteer, seat.shift)
    some(:already_started(id)) => roster.has_started(id) and any seat in seats { seat.shift == id }
    else => false
  }

  if seats.first_where(seat => not roster.works(seat.volunteer, seat.shift)) is some(lost) {
    return :not_on_shift(lost)
  }

  late = try seats.first_where(seat => roster.has_started(seat.shift))
  :already_started(late.shift)
}

// Says why the volunteer's offer doesn't cover this move, or that the destination isn't new to
// them.
internal fn disagreement(roster: Roster, seat: Seat, destination: Str) -> Refusal? {
  accepted = roster.offers.get(seat) else return :not_offered(seat)
  if not accepted.has(destination) { return :not_accepted(seat, destination) }
  if not roster.works(seat.volunteer, destination) { return none }
  :already_on_shift(Seat { ..seat, shift: destination })
}

// The shift has its mix once each of its crew has been replaced by their successor.
internal fn leaves_mix(
  roster: Roster,
  squad: Squad,
  id: Str,
  successor: pure fn(Str) -> Text,
) -> Bool {
  roster.shifts.get(id) is some(shift)
    and mix.has_mix(squad, shift.crew.map(member => successor(member)), shift.needs)
}

// Replaces everyone by their successor on that shift, and removes the offers that end.
internal fn move_everyone(
  edit roster: Roster,
  successor: pure fn(Str, Str) -> Text,
  ends_offer: pure fn(Seat) -> Bool,
) {
  claim every id, _ in roster.shifts { (old roster).shifts.has(id) }
  claim every id, was in (old roster).shifts {
    roster.shifts.get(id) is some(now)
      and now.hours == was.hours
      and now.needs == was.needs
      and now.crew == was.crew.map(member => successor(member, id))
  }

  for id, edit shift in roster.shifts {
    shift.crew = shift.crew.map(member => successor(member, id))
  }

  roster.offers.retain((seat, _) => not ends_offer(seat))
}
