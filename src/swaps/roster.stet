// The roster: who works which shift, which shifts are on offer, and where it breaks the rules.
import ./mix
import ./squad { Squad }

pub data Hours { start: Moment, end: Moment } where start < end

pub data Shift {
  hours: Hours,
  needs: List<Text>,  // a qualification for each position, as in ["driver", "medic", "medic"]
  crew: Crew,
}

// A name that appeared twice could fill two positions.
pub type Crew = List<Text>
  where every a in 0..it.size {
    every b in 0..a { it[a] != it[b] }
  }

// One volunteer's place on one shift.
pub data Seat { volunteer: Text, shift: Text }

pub data Roster {
  shifts: Map<Text, Shift>,  // by id
  // the shifts that would be accepted for each seat, oldest offer first
  offers: Map<Seat, Set<Text>>,
  now: Moment? = none,  // Shifts that have started by then can't be traded.
}

pub type Fault = short_rest(volunteer: Text, first: Text, second: Text) | lacks_mix(shift: Text)

pub fn Roster.works(self, volunteer: Str, id: Str) -> Bool {
  @shifts.get(id) is some(shift) and shift.crew.has(volunteer)
}

pub fn Roster.has_started(self, id: Str) -> Bool {
  @now is some(now) and @shifts.get(id) is some(shift) and shift.hours.start <= now
}

// The volunteer is on this shift, and it's still to come.
pub fn Roster.is_in_play(self, seat: Seat) -> Bool {
  @works(seat.volunteer, seat.shift) and not @has_started(seat.shift)
}

// The offers whose volunteer isn't on the shift, oldest first. No trade can use them.
pub fn Roster.stale_offers(self) -> List<Seat> {
  claim every seat: Seat {
    result.has(seat) == (@offers.has(seat) and not @works(seat.volunteer, seat.shift))
  }

  @offers.keys().filter(seat => not @works(seat.volunteer, seat.shift))
}

// No seat is on offer that its volunteer has taken since the earlier roster.
pub spec fn Roster.offers_no_new_seat(self, earlier: Roster) -> Bool {
  every seat, _ in @offers {
    if @works(seat.volunteer, seat.shift) { earlier.works(seat.volunteer, seat.shift) }
  }
}

// Nobody has left or joined a shift that began at or before the earlier roster's time.
pub spec fn Roster.keeps_started_crews(self, earlier: Roster) -> Bool {
  every id, was in earlier.shifts {
    if earlier.now is some(now) and was.hours.start <= now {
      @shifts.get(id) is some(shift) and shift.crew == was.crew
    }
  }
}

// Of any two shifts that the volunteer works, one starts a full rest after the other ends.
pub spec fn Roster.is_rested(self, squad: Squad, volunteer: Text) -> Bool {
  every id, shift in @shifts {
    every other_id, other in @shifts {
      if id != other_id and shift.crew.has(volunteer) and other.crew.has(volunteer) {
        other.hours.start - shift.hours.end >= squad.min_rest
          or shift.hours.start - other.hours.end >= squad.min_rest
      }
    }
  }
}

pub spec fn Roster.is_staffed(self, squad: Squad, id: Text) -> Bool {
  @shifts.get(id) is some(shift) and mix.has_lineup(squad, shift.crew, shift.needs)
}

// Everyone gets their rest, and every shift has its mix.
pub spec fn Roster.is_sound(self, squad: Squad) -> Bool {
  (every volunteer: Text { @is_rested(squad, volunteer) })
    and every id, _ in @shifts { @is_staffed(squad, id) }
}

// What the fault says is true of this roster.
pub spec fn Roster.has_fault(self, squad: Squad, fault: Fault) -> Bool {
  match fault {
    :lacks_mix(id) => @shifts.has(id) and not @is_staffed(squad, id)
    :short_rest(volunteer, first, second) => @works(volunteer, first)
      and @works(volunteer, second)
      and @are_too_close(squad, first, second)
  }
}

// Each short rest was in the earlier roster, for the same volunteer and the same two shifts.
pub spec fn Roster.has_no_new_short_rest(self, earlier: Roster, squad: Squad) -> Bool {
  every fault: Fault {
    if fault is :short_rest(_, _, _) and @has_fault(squad, fault) {
      earlier.has_fault(squad, fault)
    }
  }
}

// These are two shifts, and neither starts a full rest after the other ends.
pub spec fn Roster.are_too_close(self, squad: Squad, first: Text, second: Text) -> Bool {
  first != second
    and @shifts.get(first) is some(one)
    and @shifts.get(second) is some(other)
    and other.hours.start - one.hours.end < squad.min_rest
    and one.hours.start - other.hours.end < squad.min_rest
}

// The list has the fault, which may name a short rest's two shifts in either order.
pub spec fn reports(faults: [Fault], fault: Fault) -> Bool {
  faults.has(fault) or match fault {
    :lacks_mix(_) => false
    :short_rest(volunteer, first, second) => faults.has(:short_rest(volunteer, second, first))
  }
}

// Lists each shift that lacks its mix, and then each pair of shifts that costs someone their rest.
pub fn Roster.faults(self, squad: Squad) -> List<Fault> {
  claim every fault in result { @has_fault(squad, fault) }
  claim every fault: Fault {
    if @has_fault(squad, fault) { reports(result, fault) }
  }

  claim result.is_empty() == @is_sound(squad)

  var faults = List<Fault>(), volunteers = Set<Text>()
  for id, shift in @shifts {
    invariant every fault in faults { @has_fault(squad, fault) }
    invariant every done, _ in @shifts {
      _rest.has(done) or @is_staffed(squad, done) or faults.has(:lacks_mix(done))
    }

    invariant every done, seen in @shifts {
      _rest.has(done) or every member in seen.crew { volunteers.has(member) }
    }

    if not mix.has_mix(squad, shift.crew, shift.needs) { faults.push(:lacks_mix(id)) }
    volunteers.extend(shift.crew)
  }

  for volunteer in volunteers {
    invariant every fault in faults { @has_fault(squad, fault) }
    invariant every fault: Fault {
      if @has_fault(squad, fault) {
        reports(faults, fault) or (fault is :short_rest(tired, _, _) and _rest.has(tired))
      }
    }

    faults += @rest_faults(squad, volunteer, @shifts_of(volunteer))
  }

  proof sound_means_faultless(self, squad)
  faults
}

proof fn sound_means_faultless(roster: Roster, squad: Squad) {
  claim roster.is_sound(squad) == every fault: Fault { not roster.has_fault(squad, fault) }

  prove every id, _ in roster.shifts {
    roster.is_staffed(squad, id) or roster.has_fault(squad, :lacks_mix(id))
  }

  prove every volunteer: Text {
    roster.is_rested(squad, volunteer) or any first, _ in roster.shifts {
      any second, _ in roster.shifts {
        roster.has_fault(squad, :short_rest(volunteer, first, second))
      }
    }
  }
}

internal proof fn rested_stay_rested(before: Roster, after: Roster, squad: Squad) {
  require after.has_no_new_short_rest(before, squad)
  claim every volunteer: Text {
    if before.is_rested(squad, volunteer) { after.is_rested(squad, volunteer) }
  } by {
    prove every first, _ in after.shifts {
      every second, _ in after.shifts {
        not after.has_fault(squad, :short_rest(volunteer, first, second))
      }
    }
  }
}

pub fn Roster.shifts_of(self, volunteer: Str) -> List<Text> {
  claim every id: Text { result.has(id) == @works(volunteer, id) }

  var ids = List<Text>()
  for id, shift in @shifts {
    if shift.crew.has(volunteer) { ids.push(id) }
  }

  ids
}

// The rests that would be too short if the volunteer worked exactly these shifts.
fn Roster.rest_faults(self, squad: Squad, volunteer: Str, ids: [Text]) -> List<Fault> {
  proved require every id in ids { @shifts.has(id) }
  claim every fault in result { @is_short_rest_among(squad, volunteer, ids, fault) }
  claim every a in ids {
    every b in ids {
      if @are_too_close(squad, a, b) { reports(result, :short_rest(volunteer, a, b)) }
    }
  }

  claim result.is_empty() == every a in ids {
    every b in ids {
      a == b or @shifts[a].hours.is_clear_of(@shifts[b].hours, squad.min_rest)
    }
  }

  hours = ids.map(id => @shifts[id].hours)
  var faults = List<Fault>()
  for second in 0..ids.size {
    invariant every fault in faults { @is_short_rest_among(squad, volunteer, ids, fault) }
    invariant every b in 0..second {
      every a in 0..b {
        if @are_too_close(squad, ids[a], ids[b]) {
          faults.has(:short_rest(volunteer, ids[a], ids[b]))
        }
      }
    }

    spec earlier = faults
    for first in 0..second {
      invariant every fault in faults { @is_short_rest_among(squad, volunteer, ids, fault) }
      invariant every fault in earlier { faults.has(fault) }
      invariant every a in 0..first {
        if @are_too_close(squad, ids[a], ids[second]) {
          faults.has(:short_rest(volunteer, ids[a], ids[second]))
        }
      }

      if not hours[first].is_clear_of(hours[second], squad.min_rest) and ids[first] != ids[second] {
        faults.push(:short_rest(volunteer, ids[first], ids[second]))
      }
    }
  }

  faults
}

spec fn Roster.is_short_rest_among(
  self,
  squad: Squad,
  volunteer: Str,
  ids: [Text],
  fault: Fault,
) -> Bool {
  fault is :short_rest(tired, first, second)
    and tired == volunteer
    and ids.has(first)
    and ids.has(second)
    and @are_too_close(squad, first, second)
}

internal fn Hours.is_clear_of(self, other: Hours, rest: Duration) -> Bool {
  max(@start, other.start) - min(@end, other.end) >= rest
}
