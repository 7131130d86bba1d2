// Several trades that are made as one, and the judgment of whether a roster allows them.
// moving.stet says how the job is divided between trades and plans.
import ./mix
import ./moving { disagreement, move_everyone, seat_refusal }
import ./roster { Fault, Roster, Seat }
import ./squad { Squad }
import ./trade { Refusal, Trade, move_deserves }

part proofs/plan

// Everyone in these trades moves at once.
pub data Plan { trades: List<Trade> }

pub fn Plan.gives_up(self, seat: Seat) -> Bool { @trades.any(trade => trade.seats.has(seat)) }

pub fn Plan.takes(self, place: Seat) -> Bool { @trades.any(trade => trade.takes(place)) }

pub fn Plan.served_count(self) -> Int { @trades.sum(trade => trade.seats.size) }

// The offers that the plan doesn't use, oldest first, apart from the stale ones and those of shifts
// that have started.
pub fn Plan.unserved_offers(self, roster: Roster) -> List<Seat> {
  claim every seat: Seat {
    result.has(seat)
      == (roster.offers.has(seat) and roster.is_in_play(seat) and not @gives_up(seat))
  }

  roster.offers.keys().filter(seat => roster.is_in_play(seat) and not @gives_up(seat))
}

// Who has this volunteer's place on a shift once everyone has moved.
internal fn Plan.successor(self, volunteer: Str, id: Str) -> Text {
  seat = Seat { volunteer, shift: id }
  trade = @trades.first_where(trade => trade.seats.has(seat)) else return volunteer
  trade.successor(volunteer, id)
}

// A plan ends the offers that each of its trades would.
internal fn Plan.ends_offer(self, offered: Seat) -> Bool {
  @trades.any(trade => trade.ends_offer(offered))
}

// The volunteer would be on this shift once everyone has moved.
pub fn Plan.would_work(self, roster: Roster, place: Seat) -> Bool {
  @takes(place) or (roster.works(place.volunteer, place.shift) and not @gives_up(place))
}

pub spec fn Plan.gives_up_twice(self, seat: Seat) -> Bool {
  any b in 0..@trades.size {
    any a in 0..b { @trades[a].seats.has(seat) and @trades[b].seats.has(seat) }
  }
}

pub spec fn Plan.takes_twice(self, place: Seat) -> Bool {
  any b in 0..@trades.size {
    any a in 0..b { @trades[a].takes(place) and @trades[b].takes(place) }
  }
}

// Each trade is agreed on this roster, and nobody gives up or takes the same shift twice.
pub spec fn Plan.is_agreed(self, roster: Roster) -> Bool {
  (every trade in @trades { trade.is_agreed(roster) })
    and every seat: Seat { not @gives_up_twice(seat) and not @takes_twice(seat) }
}

// The destination is a full rest away from each other shift that the volunteer ends up with.
pub spec fn Plan.would_rest(
  self,
  roster: Roster,
  squad: Squad,
  volunteer: Text,
  destination: Str,
) -> Bool {
  every id, _ in roster.shifts {
    if @would_work(roster, Seat { volunteer, shift: id }) {
      not roster.are_too_close(squad, id, destination)
    }
  }
}

// The shift would have its mix once everyone has moved.
pub spec fn Plan.would_staff(self, roster: Roster, squad: Squad, id: Str) -> Bool {
  roster.shifts.get(id) is some(shift)
    and mix.has_lineup(squad, shift.crew.map(member => @successor(member, id)), shift.needs)
}

pub spec fn Plan.is_allowed(self, roster: Roster, squad: Squad) -> Bool {
  @is_agreed(roster) and every trade in @trades {
    every at, seat in trade.seats {
      @would_rest(roster, squad, seat.volunteer, trade.destination(at))
        and @would_staff(roster, squad, seat.shift)
    }
  }
}

// What the refusal says is true, and it's about one of this plan's moves or shifts.
pub spec fn Plan.deserves(self, roster: Roster, squad: Squad, refusal: Refusal) -> Bool {
  match refusal {
    :gives_up_twice(seat) => @gives_up_twice(seat)
    :takes_twice(place) => @takes_twice(place)
    else => any trade in @trades {
      any at, seat in trade.seats {
        @move_deserves(roster, squad, seat, trade.destination(at), refusal)
      }
    }
  }
}

// What the refusal says is true of one move, when it's made along with the rest of the plan.
pub spec fn Plan.move_deserves(
  self,
  roster: Roster,
  squad: Squad,
  seat: Seat,
  destination: Str,
  refusal: Refusal,
) -> Bool {
  match refusal {
    :would_leave(:lacks_mix(id)) =>
      id == seat.shift and roster.shifts.has(id) and not @would_staff(roster, squad, id)
    :would_leave(:short_rest(volunteer, first, second)) => volunteer == seat.volunteer
      and @would_work(roster, Seat { volunteer, shift: first })
      and second == destination
      and roster.are_too_close(squad, first, second)
    else => move_deserves(roster, squad, seat, destination, refusal)
  }
}

// Says why the plan can't be made, or returns none if it can.
pub fn Plan.refusal(self, roster: Roster, squad: Squad) -> Refusal? {
  claim (result is none) == @is_allowed(roster, squad)
  claim if result is some(refusal) { @deserves(roster, squad, refusal) }

  seats = @seats()
  if seat_refusal(seats, roster) is some(refusal) { return refusal }
  if @repetition() is some(refusal) { return refusal }
  for done, trade in @trades {
    invariant every earlier in @trades[..done] { @lets_move(earlier, roster, squad) }

    if @trade_refusal(trade, roster, squad) is some(refusal) { return refusal }
  }

  short = try seats.first_where(seat => not @leaves_mix(roster, squad, seat.shift))
  :would_leave(:lacks_mix(short.shift))
}

// The seats that are given up, in the order of the trades.
fn Plan.seats(self) -> List<Seat> {
  claim every seat: Seat { result.has(seat) == @gives_up(seat) }

  @trades.flat_map(trade => trade.seats)
}

// Finds someone who gives up or takes the same shift in two trades.
fn Plan.repetition(self) -> Refusal? {
  claim match result {
    none => every seat: Seat { not @gives_up_twice(seat) and not @takes_twice(seat) }
    some(:gives_up_twice(seat)) => @gives_up_twice(seat)
    some(:takes_twice(place)) => @takes_twice(place)
    else => false
  }

  for done, trade in @trades {
    earlier = @trades[..done]
    for at, seat in trade.seats {
      if earlier.any(other => other.seats.has(seat)) { return :gives_up_twice(seat) }

      place = Seat { ..seat, shift: trade.destination(at) }
      if earlier.any(other => other.takes(place)) { return :takes_twice(place) }
    }
  }

  none
}

// Judges the moves of one of the plan's trades.
fn Plan.trade_refusal(self, trade: Trade, roster: Roster, squad: Squad) -> Refusal? {
  proved require every seat in trade.seats { roster.is_in_play(seat) }
  claim (result is none) == @lets_move(trade, roster, squad)
  claim if result is some(refusal) {
    any at, seat in trade.seats {
      @move_deserves(roster, squad, seat, trade.destination(at), refusal)
    }
  }

  for at, seat in trade.seats {
    if @move_refusal(roster, squad, seat, trade.destination(at)) is some(refusal) { return refusal }
  }

  none
}

spec fn Plan.lets_move(self, trade: Trade, roster: Roster, squad: Squad) -> Bool {
  trade.is_agreed(roster) and every at, seat in trade.seats {
    @would_rest(roster, squad, seat.volunteer, trade.destination(at))
  }
}

// Judges one move. The destination has to be a full rest away from each other shift that the
// volunteer ends up with, whether they keep it or take it in another trade.
fn Plan.move_refusal(self, roster: Roster, squad: Squad, seat: Seat, destination: Str) -> Refusal? {
  require roster.shifts.has(destination)
  claim (result is none)
    == (disagreement(roster, seat, destination) is none
      and @would_rest(roster, squad, seat.volunteer, destination))
  claim if result is some(refusal) { @move_deserves(roster, squad, seat, destination, refusal) }

  if disagreement(roster, seat, destination) is some(refusal) { return refusal }

  hours = roster.shifts[destination].hours
  for id, shift in roster.shifts {
    if id != destination
        and not shift.hours.is_clear_of(hours, squad.min_rest)
        and @would_work(roster, Seat { ..seat, shift: id }) {
      return :would_leave(:short_rest(seat.volunteer, id, destination))
    }
  }

  none
}

fn Plan.leaves_mix(self, roster: Roster, squad: Squad, id: Str) -> Bool {
  claim result == @would_staff(roster, squad, id)

  moving.leaves_mix(roster, squad, id, member => @successor(member, id))
}

// `after` has the same shifts as `before`, with everyone in the plan moved, and nobody else.
pub spec fn Plan.leads_to(self, before: Roster, after: Roster) -> Bool {
  (every id, _ in after.shifts { before.shifts.has(id) }) and every id, was in before.shifts {
    after.shifts.get(id) is some(now)
      and now.hours == was.hours
      and now.needs == was.needs
      and now.crew == was.crew.map(member => @successor(member, id))
  }
}

// `after` has the offers that the plan doesn't end, as they were and in the same order.
pub spec fn Plan.keeps_other_offers(self, before: Roster, after: Roster) -> Bool {
  kept = before.offers.entry_list().filter(offer => not @ends_offer(offer.key))
  after.offers.size == kept.size and every at, offer in after.offers.entry_list() {
    offer.key == kept[at].key and offer.value == kept[at].value
  }
}

// Checks the plan against the roster as it is now. Then it moves everyone and removes the offers
// that it ends, or else fails and changes nothing.
pub fn Plan.apply(self, edit roster: Roster, squad: Squad) fails Refusal {
  claim succeeds == @is_allowed(old roster, squad)
  claim if fails { identical(roster, old roster) }
  claim if fails refusal { @deserves(old roster, squad, refusal) }
  claim if succeeds {
    @leads_to(old roster, roster) and @keeps_other_offers(old roster, roster)
  }

  claim if succeeds {
    every seat: Seat {
      roster.offers.has(seat) == ((old roster).offers.has(seat) and not @ends_offer(seat))
    }
  }

  // Whatever the plan, nobody gains a short rest, and each shift that it touches has its mix.
  claim roster.has_no_new_short_rest(old roster, squad)
  claim if succeeds {
    every seat: Seat {
      if @gives_up(seat) or @takes(seat) { roster.is_staffed(squad, seat.shift) }
    }
  }

  claim every id: Text {
    if (old roster).is_staffed(squad, id) { roster.is_staffed(squad, id) }
  }

  // Whatever the plan, nobody finds a shift that they've just taken on offer in their name.
  claim roster.offers_no_new_seat(old roster)

  // Whatever the plan, nobody gives up or takes a shift that has started.
  claim roster.keeps_started_crews(old roster) and roster.now == (old roster).now

  if @refusal(roster, squad) is some(refusal) { fail refusal }

  move_everyone(edit roster, (member, id) => @successor(member, id), seat => @ends_offer(seat))
  prove @leads_to(old roster, roster)
  proof judgment_is_of_the_result(self, old roster, roster, squad)
  proof moves_only_the_traders(self, old roster, roster)
}
