// The roster: who works which shift, which shifts are on offer, and where it breaks the rules.
import ./mix
import ./squad { Squad }

pub data Hours { start: Moment, end: Moment } where start < end

pub data Shift {
  hours: Hours,
  needs: List<Text>,  // a qualification for each position, as in ["driver", "medic", "medic"]
  crew: Crew,
}

// A name that appeared twice could fill two positions.
pub type Crew = List<Text>
  where every a in 0..it.size {
    every b in 0..a { it[a] != it[b] }
  }

// One volunteer's place on one shift.
pub data Seat { volunteer: Text, shift: Text }

pub data Roster {
  shifts: Map<Text, Shift>,  // by id
  // the shifts that would be accepted for each seat, oldest offer first
  offers: Map<Seat, Set<Text>>,
}

pub type Fault = short_rest(volunteer: Text, first: Text, second: Text) | lacks_mix(shift: Text)

pub fn Roster.works(self, volunteer: Str, id: Str) -> Bool {
  @shifts.get(id) is some(shift) and shift.crew.has(volunteer)
}

// Of any two shifts that the volunteer works, one starts a full rest after the other ends.
pub spec fn Roster.is_rested(self, squad: Squad, volunteer: Text) -> Bool {
  every id, shift in @shifts {
    every other_id, other in @shifts {
      if id != other_id and shift.crew.has(volunteer) and other.crew.has(volunteer) {
        other.hours.start - shift.hours.end >= squad.min_rest
          or shift.hours.start - other.hours.end >= squad.min_rest
      }
    }
  }
}

pub spec fn Roster.is_staffed(self, squad: Squad, id: Text) -> Bool {
  @shifts.get(id) is some(shift) and mix.has_lineup(squad, shift.crew, shift.needs)
}

// Everyone gets their rest, and every shift has its mix.
pub spec fn Roster.is_sound(self, squad: Squad) -> Bool {
  (every volunteer: Text { @is_rested(squad, volunteer) })
    and every id, _ in @shifts { @is_staffed(squad, id) }
}

// Lists each shift that lacks its mix, and then each pair of shifts that costs someone their rest.
pub fn Roster.faults(self, squad: Squad) -> List<Fault> {
  claim result.is_empty() == @is_sound(squad)

  var faults = List<Fault>(), volunteers = Set<Text>()
  for id, shift in @shifts {
    invariant faults.is_empty()
      == every done, _ in @shifts { _rest.has(done) or @is_staffed(squad, done) }
    invariant every done, seen in @shifts {
      _rest.has(done) or every member in seen.crew { volunteers.has(member) }
    }

    if not mix.has_mix(squad, shift.crew, shift.needs) { faults.push(:lacks_mix(id)) }
    volunteers.extend(shift.crew)
  }

  spec is_staffed = faults.is_empty()
  for volunteer in volunteers {
    invariant faults.is_empty()
      == (is_staffed and every done in volunteers { _rest.has(done) or @is_rested(squad, done) })

    faults += @rest_faults(squad, volunteer, @shifts_of(volunteer))
  }

  faults
}

pub fn Roster.shifts_of(self, volunteer: Str) -> List<Text> {
  claim every id: Text { result.has(id) == @works(volunteer, id) }

  var ids = List<Text>()
  for id, shift in @shifts {
    if shift.crew.has(volunteer) { ids.push(id) }
  }

  ids
}

// The rests that would be too short if the volunteer worked exactly these shifts.
internal fn Roster.rest_faults(self, squad: Squad, volunteer: Str, ids: [Text]) -> List<Fault> {
  proved require every id in ids { @shifts.has(id) }
  claim result.is_empty() == every a in ids {
    every b in ids {
      a == b or @shifts[a].hours.is_clear_of(@shifts[b].hours, squad.min_rest)
    }
  }

  hours = ids.map(id => @shifts[id].hours)
  var faults = List<Fault>()
  for second in 0..ids.size {
    invariant faults.is_empty() == every b in 0..second {
      every a in 0..b {
        ids[a] == ids[b] or hours[a].is_clear_of(hours[b], squad.min_rest)
      }
    }

    spec was_empty = faults.is_empty()
    for first in 0..second {
      invariant faults.is_empty()
        == (was_empty and every a in 0..first {
          ids[a] == ids[second] or hours[a].is_clear_of(hours[second], squad.min_rest)
        })

      if not hours[first].is_clear_of(hours[second], squad.min_rest) and ids[first] != ids[second] {
        faults.push(:short_rest(volunteer, ids[first], ids[second]))
      }
    }
  }

  faults
}

internal fn Hours.is_clear_of(self, other: Hours, rest: Duration) -> Bool {
  max(@start, other.start) - min(@end, other.end) >= rest
}
