// What a plan's verdict says about the roster that it leaves.
part of plan

// Everyone loses the shifts that they give up and gains those that they take, and that's all.
pub proof fn moves_only_the_traders(plan: Plan, before: Roster, after: Roster) {
  require plan.is_agreed(before), plan.leads_to(before, after)
  claim every volunteer: Text {
    every id: Text {
      after.works(volunteer, id) == plan.would_work(before, Seat { volunteer, shift: id })
    }
  } by {
    place_after(plan, before, after, Seat { volunteer, shift: id })
  }
}

proof fn place_after(plan: Plan, before: Roster, after: Roster, place: Seat) {
  require plan.is_agreed(before), plan.leads_to(before, after)
  claim after.works(place.volunteer, place.shift) == plan.would_work(before, place)

  prove every trade in plan.trades {
    every at, seat in trade.seats {
      taken = trade.seats[if at + 1 == trade.seats.size { 0 } else { at + 1 }]
      plan.successor(taken.volunteer, taken.shift) == seat.volunteer
        and after.works(seat.volunteer, trade.destination(at))
    }
  } by {
    only_trade_decides(
      plan,
      trade,
      trade.seats[if at + 1 == trade.seats.size { 0 } else { at + 1 }],
    )
  }

  prove every member: Text {
    if plan.successor(member, place.shift) == place.volunteer {
      plan.takes(place) or (member == place.volunteer and not plan.gives_up(place))
    }
  }
}

// A seat that's given up just once goes to whoever that trade says.
proof fn only_trade_decides(plan: Plan, trade: Trade, seat: Seat) {
  require plan.trades.has(trade), trade.seats.has(seat), not plan.gives_up_twice(seat)
  claim plan.successor(seat.volunteer, seat.shift) == trade.successor(seat.volunteer, seat.shift)
}

// An agreed plan is allowed exactly if, in the roster that it leaves, nobody has a new short rest
// and its shifts are staffed.
pub proof fn judgment_is_of_the_result(plan: Plan, before: Roster, after: Roster, squad: Squad) {
  require plan.is_agreed(before), plan.leads_to(before, after)
  claim plan.is_allowed(before, squad)
    == (after.has_no_new_short_rest(before, squad) and every trade in plan.trades {
      every seat in trade.seats { after.is_staffed(squad, seat.shift) }
    })

  new_short_rests_are_at_destinations(plan, before, after, squad)
}

proof fn new_short_rests_are_at_destinations(
  plan: Plan,
  before: Roster,
  after: Roster,
  squad: Squad,
) {
  require plan.is_agreed(before), plan.leads_to(before, after)
  claim after.has_no_new_short_rest(before, squad) == every trade in plan.trades {
    every at, seat in trade.seats {
      plan.would_rest(before, squad, seat.volunteer, trade.destination(at))
    }
  }

  moves_only_the_traders(plan, before, after)
  prove every first: Text {
    every second: Text {
      after.are_too_close(squad, first, second) == before.are_too_close(squad, first, second)
        and after.are_too_close(squad, first, second) == before.are_too_close(squad, second, first)
    }
  }

  prove every trade in plan.trades {
    every at, seat in trade.seats {
      every id: Text {
        if after.works(seat.volunteer, id)
            and before.are_too_close(squad, id, trade.destination(at)) {
          fault = Fault.short_rest(seat.volunteer, id, trade.destination(at))
          after.has_fault(squad, fault) and not before.has_fault(squad, fault)
        }
      }
    }
  }
}

// The fault that an agreed plan is refused for is one that `check` would find once it was made.
// If it's a short rest, `check` doesn't find it now.
pub proof fn predicted_fault_is_real(
  plan: Plan,
  before: Roster,
  after: Roster,
  squad: Squad,
  fault: Fault,
) {
  require plan.is_agreed(before), plan.leads_to(before, after)
  claim if plan.deserves(before, squad, :would_leave(fault)) { after.has_fault(squad, fault) }
  claim if plan.deserves(before, squad, :would_leave(fault)) and fault is :short_rest(_, _, _) {
    not before.has_fault(squad, fault)
  }

  moves_only_the_traders(plan, before, after)
}

// The order of the trades changes neither the verdict nor the roster that the plan leaves.
pub proof fn order_doesnt_matter(
  plan: Plan,
  other: Plan,
  before: Roster,
  after: Roster,
  squad: Squad,
) {
  require is_permutation(plan.trades, other.trades), plan.is_allowed(before, squad)
  claim other.is_allowed(before, squad)
  claim plan.leads_to(before, after) == other.leads_to(before, after)
  claim plan.keeps_other_offers(before, after) == other.keeps_other_offers(before, after)

  prove every trade: Trade { plan.trades.has(trade) == other.trades.has(trade) }
  prove every seat: Seat {
    not other.gives_up_twice(seat) and not other.takes_twice(seat)
  } by {
    permutation_all_pairs(
      other.trades,
      plan.trades,
      (a, b) => not (a.seats.has(seat) and b.seats.has(seat)),
    )
    permutation_all_pairs(
      other.trades,
      plan.trades,
      (a, b) => not (a.takes(seat) and b.takes(seat)),
    )
  }

  prove every seat: Seat {
    plan.would_work(before, seat) == other.would_work(before, seat)
      and plan.ends_offer(seat) == other.ends_offer(seat)
  }

  prove every id: Text {
    every member: Text { plan.successor(member, id) == other.successor(member, id) }
  } by {
    seat = Seat { volunteer: member, shift: id }
    if other.trades.first_where(trade => trade.seats.has(seat)) is some(trade) {
      only_trade_decides(plan, trade, seat)
    }
  }

  prove every id, shift in before.shifts {
    shift.crew.map(member => plan.successor(member, id))
      == shift.crew.map(member => other.successor(member, id))
  } by {
    map_same(
      shift.crew,
      member => plan.successor(member, id),
      member => other.successor(member, id),
    )
  }

  filter_same(
    before.offers.entry_list(),
    offer => not plan.ends_offer(offer.key),
    offer => not other.ends_offer(offer.key),
  )
}

// The plan has the trade's verdict and effect.
pub spec fn Plan.acts_as(self, trade: Trade, before: Roster, after: Roster, squad: Squad) -> Bool {
  @is_allowed(before, squad) == trade.is_allowed(before, squad)
    and (every refusal: Refusal {
      if @deserves(before, squad, refusal) { trade.deserves(before, squad, refusal) }
    })
    and @leads_to(before, after) == trade.leads_to(before, after)
    and @keeps_other_offers(before, after) == trade.keeps_other_offers(before, after)
}

pub proof fn one_trade_is_that_trade(
  plan: Plan,
  trade: Trade,
  before: Roster,
  after: Roster,
  squad: Squad,
) {
  require plan.trades == [trade]
  claim plan.acts_as(trade, before, after, squad)

  prove every id: Text {
    every member: Text { plan.successor(member, id) == trade.successor(member, id) }
  }

  prove every id, shift in before.shifts {
    shift.crew.map(member => plan.successor(member, id))
      == shift.crew.map(member => trade.successor(member, id))
  } by {
    map_same(
      shift.crew,
      member => plan.successor(member, id),
      member => trade.successor(member, id),
    )
  }

  prove every at, seat in trade.seats {
    every id: Text {
      plan.would_work(before, Seat { ..seat, shift: id })
        == (id == trade.destination(at) or (id != seat.shift and before.works(seat.volunteer, id)))
    }
  }

  filter_same(
    before.offers.entry_list(),
    offer => not plan.ends_offer(offer.key),
    offer => not trade.ends_offer(offer.key),
  )
}
