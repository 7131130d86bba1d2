// Several trades that are made as one, and the judgment of whether a roster allows them.
import ./mix
import ./roster { Roster, Seat }
import ./squad { Squad }
import ./trade { Refusal, Trade, disagreement }

// Everyone in these trades moves at once.
pub data Plan { trades: List<Trade> }

pub fn Plan.gives_up(self, seat: Seat) -> Bool { @trades.any(trade => trade.seats.has(seat)) }

pub fn Plan.takes(self, place: Seat) -> Bool { @trades.any(trade => trade.takes(place)) }

// Who has this volunteer's place on a shift once everyone has moved.
internal fn Plan.successor(self, volunteer: Str, id: Str) -> Text {
  seat = Seat { volunteer, shift: id }
  trade = @trades.first_where(trade => trade.seats.has(seat)) else return volunteer
  trade.successor(volunteer, id)
}

// A plan ends the offers that each of its trades would.
internal fn Plan.ends_offer(self, offered: Seat) -> Bool {
  @trades.any(trade => trade.ends_offer(offered))
}

// Says why the plan can't be made, or returns none if it can.
pub fn Plan.refusal(self, roster: Roster, squad: Squad) -> Refusal? {
  for trade in @trades {
    lost =
      trade.seats.first_where(seat => not roster.works(seat.volunteer, seat.shift)) else continue
    return :not_on_shift(lost)
  }

  if @repetition() is some(refusal) { return refusal }
  for trade in @trades {
    for at, seat in trade.seats {
      if @move_refusal(roster, squad, seat, trade.destination(at)) is some(refusal) {
        return refusal
      }
    }
  }

  for trade in @trades {
    short =
      trade.seats.first_where(seat => not @leaves_mix(roster, squad, seat.shift)) else continue
    return :would_leave(:lacks_mix(short.shift))
  }

  none
}

// Finds someone who gives up or takes the same shift in two trades.
fn Plan.repetition(self) -> Refusal? {
  for done, trade in @trades {
    earlier = @trades[..done]
    for at, seat in trade.seats {
      if earlier.any(other => other.seats.has(seat)) { return :gives_up_twice(seat) }

      place = Seat { ..seat, shift: trade.destination(at) }
      if earlier.any(other => other.takes(place)) { return :takes_twice(place) }
    }
  }

  none
}

// Judges one move. The destination has to be a full rest away from each other shift that the
// volunteer ends up with, whether they keep it or take it in another trade.
fn Plan.move_refusal(self, roster: Roster, squad: Squad, seat: Seat, destination: Str) -> Refusal? {
  require roster.shifts.has(destination)

  if disagreement(roster, seat, destination) is some(refusal) { return refusal }

  hours = roster.shifts[destination].hours
  for id, shift in roster.shifts {
    if id != destination
        and not shift.hours.is_clear_of(hours, squad.min_rest)
        and @would_work(roster, Seat { ..seat, shift: id }) {
      return :would_leave(:short_rest(seat.volunteer, id, destination))
    }
  }

  none
}

// The volunteer would be on this shift once everyone has moved.
pub fn Plan.would_work(self, roster: Roster, place: Seat) -> Bool {
  @takes(place) or (roster.works(place.volunteer, place.shift) and not @gives_up(place))
}

fn Plan.leaves_mix(self, roster: Roster, squad: Squad, id: Str) -> Bool {
  roster.shifts.get(id) is some(shift)
    and mix.has_mix(squad, shift.crew.map(member => @successor(member, id)), shift.needs)
}

// Checks the plan against the roster as it is now. Then it moves everyone and removes the offers
// that it ends, or else fails and changes nothing.
pub fn Plan.apply(self, edit roster: Roster, squad: Squad) fails Refusal {
  if @refusal(roster, squad) is some(refusal) { fail refusal }

  for id, edit shift in roster.shifts {
    shift.crew = shift.crew.map(member => @successor(member, id))
  }

  roster.offers.retain((seat, _) => not @ends_offer(seat))
}
