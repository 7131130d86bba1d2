// What a trade's verdict says about the roster that it leaves.
part of trade

// Each trader loses the shift they offered and gains the one they accepted, and that's all.
pub proof fn moves_only_the_traders(trade: Trade, before: Roster, after: Roster) {
  require trade.is_agreed(before), trade.leads_to(before, after)
  claim every at, seat in trade.seats {
    every id: Text {
      after.works(seat.volunteer, id)
        == (id == trade.destination(at) or (id != seat.shift and before.works(seat.volunteer, id)))
    }
  }

  claim every volunteer: Text {
    every id: Text {
      if trade.seats.all(seat => seat.volunteer != volunteer) {
        after.works(volunteer, id) == before.works(volunteer, id)
      }
    }
  }
}

// An agreed trade is allowed exactly if, in the roster that it leaves, nobody has a new short rest
// and its shifts are staffed.
pub proof fn judgment_is_of_the_result(trade: Trade, before: Roster, after: Roster, squad: Squad) {
  require trade.is_agreed(before), trade.leads_to(before, after)
  claim trade.is_allowed(before, squad)
    == (after.has_no_new_short_rest(before, squad)
      and every seat in trade.seats { after.is_staffed(squad, seat.shift) })

  new_short_rests_are_at_destinations(trade, before, after, squad)
}

// Each trader's destination is the only shift that's new to them, so a short rest is new exactly if
// that's one of its two shifts.
proof fn new_short_rests_are_at_destinations(
  trade: Trade,
  before: Roster,
  after: Roster,
  squad: Squad,
) {
  require trade.is_agreed(before), trade.leads_to(before, after)
  claim after.has_no_new_short_rest(before, squad)
    == every at, seat in trade.seats { would_rest(before, squad, seat, trade.destination(at)) }

  moves_only_the_traders(trade, before, after)
  prove every at, seat in trade.seats {
    every id: Text {
      if would_keep(before, seat, id) and before.are_too_close(squad, id, trade.destination(at)) {
        fault = Fault.short_rest(seat.volunteer, id, trade.destination(at))
        after.has_fault(squad, fault) and not before.has_fault(squad, fault)
      }
    }
  }

  prove every first: Text {
    every second: Text {
      after.are_too_close(squad, first, second) == before.are_too_close(squad, first, second)
        and after.are_too_close(squad, first, second) == before.are_too_close(squad, second, first)
    }
  }
}

// A shift is either judged with the trade, or keeps its crew.
proof fn staffed_stay_staffed(trade: Trade, before: Roster, after: Roster, squad: Squad) {
  require trade.is_allowed(before, squad), trade.leads_to(before, after)
  claim every id: Text {
    if before.is_staffed(squad, id) { after.is_staffed(squad, id) }
  }
}

// The fault that an agreed trade is refused for is one that `check` would find once it was made.
// If it's a short rest, `check` doesn't find it now.
pub proof fn predicted_fault_is_real(
  trade: Trade,
  before: Roster,
  after: Roster,
  squad: Squad,
  fault: Fault,
) {
  require trade.is_agreed(before), trade.leads_to(before, after)
  claim if trade.deserves(before, squad, :would_leave(fault)) { after.has_fault(squad, fault) }
  claim if trade.deserves(before, squad, :would_leave(fault)) and fault is :short_rest(_, _, _) {
    not before.has_fault(squad, fault)
  }

  moves_only_the_traders(trade, before, after)
}

// It makes no difference which seat a circle is written from.
pub proof fn any_seat_can_start(
  trade: Trade,
  turned: Trade,
  start: Int,
  roster: Roster,
  squad: Squad,
) {
  require 0 <= start < trade.seats.size
  require turned.seats == trade.seats[start..] + trade.seats[..start]
  claim turned.has_same_moves(trade)
  claim if trade.is_allowed(roster, squad) { turned.is_allowed(roster, squad) }

  size = trade.seats.size
  prove every at in 0..size {
    was = if at + start < size { at + start } else { at + start - size }
    turned.seats[at] == trade.seats[was] and turned.destination(at) == trade.destination(was)
  }

  prove turned.moves() == trade.moves()[start..] + trade.moves()[..start]
  prove every id: Text {
    every member: Text { turned.successor(member, id) == trade.successor(member, id) }
  }

  prove every id, shift in roster.shifts {
    turned.would_staff(roster, squad, id) == trade.would_staff(roster, squad, id)
  } by {
    map_same(
      shift.crew,
      member => turned.successor(member, id),
      member => trade.successor(member, id),
    )
  }
}
