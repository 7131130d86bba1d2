// A trade, and the judgment of whether a roster allows it. moving.stet says how the job is divided
// between trades and plans.
import ./mix
import ./moving { disagreement, move_everyone, seat_refusal }
import ./roster { Fault, Roster, Seat, rested_stay_rested }
import ./squad { Squad }

part proofs/trade

// Each volunteer leaves their seat and takes the next one's, and the last takes the first's.
pub data Trade { seats: List<Seat> } where is_circle(seats)

pub fn is_circle(seats: [Seat]) -> Bool {
  seats.size >= 2 and every a in 0..seats.size {
    every b in 0..a { seats[a].volunteer != seats[b].volunteer }
  }
}

pub type Refusal =
  | not_on_shift(Seat)
  | already_started(shift: Text)
  | not_offered(Seat)
  | not_accepted(Seat, wanted: Text)
  | already_on_shift(Seat)
  | would_leave(Fault)
  | gives_up_twice(Seat)  // These two take a plan of several trades.
  | takes_twice(Seat)

// The shift that the volunteer in seat `at` moves to.
pub fn Trade.destination(self, at: Int) -> Str {
  require 0 <= at < @seats.size

  @seats[if at + 1 == @seats.size { 0 } else { at + 1 }].shift
}

// The trade puts this volunteer on this shift.
pub fn Trade.takes(self, place: Seat) -> Bool {
  claim result == any at, seat in @seats {
    seat.volunteer == place.volunteer and @destination(at) == place.shift
  }

  @seats.find_where(seat => seat.volunteer == place.volunteer) is some(at)
    and @destination(at) == place.shift
}

// Each volunteer, the shift that they give up and the one that they take.
pub spec fn Trade.moves(self) -> [(Text, Text, Text)] {
  range_list(0, @seats.size)
    .map(at => (@seats[at].volunteer, @seats[at].shift, "{@destination(at)}"))
}

// Circles count as one trade if the same people give up and take the same shifts.
pub spec fn Trade.has_same_moves(self, other: Trade) -> Bool {
  is_permutation(@moves(), other.moves())
}

// Where the first of the trade's offers is, in a list that has the oldest first.
pub spec fn Trade.oldest_offer(self, offers: [Seat]) -> Int {
  offers.find_where(seat => @seats.has(seat)) else offers.size
}

// It has fewer people than the other, or as many and an older offer.
pub spec fn Trade.outranks(self, other: Trade, offers: [Seat]) -> Bool {
  @seats.size < other.seats.size
    or (@seats.size == other.seats.size and @oldest_offer(offers) < other.oldest_offer(offers))
}

pub spec fn are_ranked(trades: [Trade], offers: [Seat]) -> Bool {
  every b in 0..trades.size {
    every a in 0..b { not trades[b].outranks(trades[a], offers) }
  }
}

// Who has this volunteer's place on a shift once everyone has moved.
internal fn Trade.successor(self, volunteer: Str, id: Str) -> Text {
  at = @seats.find_where(seat => seat.volunteer == volunteer and seat.shift == id)
    else return volunteer
  @seats[if at == 0 { @seats.size - 1 } else { at - 1 }].volunteer
}

// Everyone gives up a shift that they work and have offered, for a new one that they'd accept, and
// none of those shifts has started.
pub spec fn Trade.is_agreed(self, roster: Roster) -> Bool {
  every at, seat in @seats {
    roster.is_in_play(seat)
      and not roster.works(seat.volunteer, @destination(at))
      and roster.offers.get(seat) is some(accepted)
      and accepted.has(@destination(at))
  }
}

// The destination is a full rest away from each shift that this seat's volunteer keeps. A short
// rest between two of those isn't the trade's doing.
pub spec fn would_rest(roster: Roster, squad: Squad, seat: Seat, destination: Str) -> Bool {
  every id, _ in roster.shifts {
    if would_keep(roster, seat, id) { not roster.are_too_close(squad, id, destination) }
  }
}

spec fn would_keep(roster: Roster, seat: Seat, id: Str) -> Bool {
  id != seat.shift and roster.works(seat.volunteer, id)
}

// The shift would have its mix once everyone has moved.
pub spec fn Trade.would_staff(self, roster: Roster, squad: Squad, id: Str) -> Bool {
  roster.shifts.get(id) is some(shift)
    and mix.has_lineup(squad, shift.crew.map(member => @successor(member, id)), shift.needs)
}

pub spec fn Trade.is_allowed(self, roster: Roster, squad: Squad) -> Bool {
  @is_agreed(roster) and every at, seat in @seats {
    would_rest(roster, squad, seat, @destination(at)) and @would_staff(roster, squad, seat.shift)
  }
}

// What the refusal says is true, and it's about one of this trade's moves or shifts.
pub spec fn Trade.deserves(self, roster: Roster, squad: Squad, refusal: Refusal) -> Bool {
  any at, seat in @seats {
    if refusal is :would_leave(:lacks_mix(id)) {
      id == seat.shift and roster.shifts.has(id) and not @would_staff(roster, squad, id)
    } else {
      move_deserves(roster, squad, seat, @destination(at), refusal)
    }
  }
}

// What the refusal says is true of one volunteer's move from this seat to the destination.
pub spec fn move_deserves(
  roster: Roster,
  squad: Squad,
  seat: Seat,
  destination: Str,
  refusal: Refusal,
) -> Bool {
  match refusal {
    :not_on_shift(named) => named == seat and not roster.works(seat.volunteer, seat.shift)
    :already_started(id) => id == seat.shift and roster.has_started(id)
    :not_offered(named) => named == seat and not roster.offers.has(seat)
    :not_accepted(named, wanted) => named == seat
      and wanted == destination
      and roster.offers.get(seat) is some(accepted)
      and not accepted.has(wanted)
    :already_on_shift(named) => named.volunteer == seat.volunteer
      and named.shift == destination
      and roster.works(seat.volunteer, destination)
    :would_leave(:short_rest(volunteer, first, second)) => volunteer == seat.volunteer
      and would_keep(roster, seat, first)
      and second == destination
      and roster.are_too_close(squad, first, second)
    :would_leave(:lacks_mix(_)) => false  // That depends on the whole trade.
    :gives_up_twice(_) | :takes_twice(_) => false
  }
}

// Says why the trade can't be made, or returns none if it can.
pub fn Trade.refusal(self, roster: Roster, squad: Squad) -> Refusal? {
  claim (result is none) == @is_allowed(roster, squad)
  claim if result is some(refusal) { @deserves(roster, squad, refusal) }

  if seat_refusal(@seats, roster) is some(refusal) { return refusal }
  for at, seat in @seats {
    if move_refusal(roster, squad, seat, @destination(at)) is some(refusal) { return refusal }
  }

  short = try @seats.first_where(seat => not @leaves_mix(roster, squad, seat.shift))
  :would_leave(:lacks_mix(short.shift))
}

// The volunteer would give up this seat for the destination, which is new to them, and still rest.
internal spec fn may_move(roster: Roster, squad: Squad, seat: Seat, destination: Str) -> Bool {
  roster.offers.get(seat) is some(accepted)
    and accepted.has(destination)
    and not roster.works(seat.volunteer, destination)
    and would_rest(roster, squad, seat, destination)
}

// The shifts that the volunteer may move to from this seat. An offer can accept hundreds, so the
// shifts that they keep are found just once.
internal fn destinations(roster: Roster, squad: Squad, seat: Seat) -> List<Text> {
  claim every id: Text {
    result.has(id) == (roster.shifts.has(id) and may_move(roster, squad, seat, id))
  }

  accepted = roster.offers.get(seat) else return []
  busy = kept_shifts(roster, seat).map(id => roster.shifts[id].hours)
  accepted.keys().filter(
    id => roster.shifts.get(id) is some(shift)
      and not shift.crew.has(seat.volunteer)
      and busy.all(hours => hours.is_clear_of(shift.hours, squad.min_rest))
  )
}

// The shifts that the volunteer still works after leaving this seat.
fn kept_shifts(roster: Roster, seat: Seat) -> List<Text> {
  claim every id: Text { result.has(id) == would_keep(roster, seat, id) }

  roster.shifts_of(seat.volunteer).filter(id => id != seat.shift)
}

// Judges one volunteer's part in a trade. Nobody moves twice in a circle, so this doesn't depend on
// the rest of it.
fn move_refusal(roster: Roster, squad: Squad, seat: Seat, destination: Str) -> Refusal? {
  require roster.shifts.has(destination)
  claim (result is none) == may_move(roster, squad, seat, destination)
  claim if result is some(refusal) { move_deserves(roster, squad, seat, destination, refusal) }

  if disagreement(roster, seat, destination) is some(refusal) { return refusal }

  hours = roster.shifts[destination].hours
  kept = kept_shifts(roster, seat)
  too_close =
    try kept.first_where(id => not roster.shifts[id].hours.is_clear_of(hours, squad.min_rest))
  :would_leave(:short_rest(seat.volunteer, too_close, destination))
}

internal fn Trade.leaves_mix(self, roster: Roster, squad: Squad, id: Str) -> Bool {
  claim result == @would_staff(roster, squad, id)

  moving.leaves_mix(roster, squad, id, member => @successor(member, id))
}

// `after` has the same shifts as `before`, with everyone in the trade moved, and nobody else.
pub spec fn Trade.leads_to(self, before: Roster, after: Roster) -> Bool {
  (every id, _ in after.shifts { before.shifts.has(id) }) and every id, was in before.shifts {
    after.shifts.get(id) is some(now)
      and now.hours == was.hours
      and now.needs == was.needs
      and now.crew == was.crew.map(member => @successor(member, id))
  }
}

// The trade ends each volunteer's offer of the shift that they give up, and of the one that they
// take. The second is stale, and would otherwise count again as soon as they had moved.
internal fn Trade.ends_offer(self, offered: Seat) -> Bool {
  claim result == any at, seat in @seats {
    offered == seat or (offered.volunteer == seat.volunteer and offered.shift == @destination(at))
  }

  at = @seats.find_where(seat => seat.volunteer == offered.volunteer) else return false
  offered.shift == @seats[at].shift or offered.shift == @destination(at)
}

// `after` has the offers that the trade doesn't end, as they were and in the same order.
pub spec fn Trade.keeps_other_offers(self, before: Roster, after: Roster) -> Bool {
  kept = before.offers.entry_list().filter(offer => not @ends_offer(offer.key))
  after.offers.size == kept.size and every at, offer in after.offers.entry_list() {
    offer.key == kept[at].key and offer.value == kept[at].value
  }
}

// Checks the trade against the roster as it is now. Then it moves everyone and removes the offers
// that it ends, or else fails and changes nothing.
pub fn Trade.apply(self, edit roster: Roster, squad: Squad) fails Refusal {
  claim succeeds == @is_allowed(old roster, squad)
  claim if fails { identical(roster, old roster) }
  claim if fails refusal { @deserves(old roster, squad, refusal) }
  claim if succeeds {
    @leads_to(old roster, roster) and @keeps_other_offers(old roster, roster)
  }

  claim if succeeds {
    every seat: Seat {
      if @ends_offer(seat) {
        not roster.offers.has(seat)
      } else {
        identical(roster.offers.get(seat), (old roster).offers.get(seat))
      }
    }
  }

  // Whatever the trade, nobody gains a short rest and no shift loses its mix.
  claim roster.has_no_new_short_rest(old roster, squad)
  claim every volunteer: Text {
    if (old roster).is_rested(squad, volunteer) { roster.is_rested(squad, volunteer) }
  }

  claim every id: Text {
    if (old roster).is_staffed(squad, id) { roster.is_staffed(squad, id) }
  }

  // Whatever the trade, nobody finds a shift that they've just taken on offer in their name.
  claim roster.offers_no_new_seat(old roster)

  // Whatever the trade, nobody gives up or takes a shift that has started.
  claim roster.keeps_started_crews(old roster) and roster.now == (old roster).now

  if @refusal(roster, squad) is some(refusal) { fail refusal }

  move_everyone(edit roster, (member, id) => @successor(member, id), seat => @ends_offer(seat))
  proof moves_only_the_traders(self, old roster, roster)

  // This spares the prover a long search.
  proof staffed_stay_staffed(self, old roster, roster, squad)
  proof rested_stay_rested(old roster, roster, squad)  // So does this.
}
