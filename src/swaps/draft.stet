// A plan in the making, in a form that's quick to change and to test.
//
// An offer is its number in `Circles.seats`, and a circle is a list of offers. A draft only holds
// trades that are allowed by themselves. Each of those already keeps its people clear of their
// other shifts, so just two things are left to test: the shifts that one person takes, and the mix.
import ./circles { Circles }
import ./kinds { kinds_of }
import ./mix
import ./roster { Hours, Roster }
import ./squad { Squad }
import ./work { per_qualification, per_question_item }

// For each offer that's served, the offer whose seat it takes.
internal type Moves = List<Int?>

// What a draft needs to know of an offer. Equal values have equal numbers, and a shift's is its
// place in `Circles.offers_of`.
internal data Offer { volunteer: Int, kind: Int, shift: Int, hours: Hours }

internal type Draft {
  roster: read Roster,
  squad: read Squad,
  circles: read Circles,
  pub readonly offers: List<Offer>,
  pub readonly moves: Moves,
  pub readonly served: Int = 0,
  pub work: Int = 0,               // done by whatever search is using the draft (see work.stet)
  taken_by: List<Int?>,            // for each offer that's served, the offer that takes its seat
  taken_hours: List<List<Hours>>,  // by volunteer
  known_mixes: Map<List<Int>, Bool> = Map(),
}

internal fn Draft.new(circles: Circles, roster: Roster, squad: Squad) -> Draft {
  seats = circles.seats[..]
  var volunteers = Map<Text, Int>()
  kinds = kinds_of(seats, roster, squad)
  offers = List.filled_by(seats.size, number => {
    seat = seats[number]
    Offer {
      volunteer: number_of(seat.volunteer, edit volunteers),
      kind: kinds[number],
      shift: circles.offers_of.position(seat.shift) else panic("the shift has this offer"),
      hours: roster.shifts[seat.shift].hours,
    }
  })

  moves: Moves = List.filled(seats.size, none)
  taken_hours = List.filled(volunteers.size, List<Hours>())
  Draft { roster, squad, circles, offers, moves, taken_by: moves, taken_hours }
}

fn number_of(name: Text, edit numbers: Map<Text, Int>) -> Int {
  next = numbers.size
  numbers.get_or_insert(name, next)
}

internal fn Draft.serves(self, offer: Int) -> Bool { @moves[offer] is not none }

internal fn Draft.shift_count(self) -> Int { @circles.offers_of.size }

internal fn Draft.offers_of(self, shift: Int) -> [Int] { @circles.offers_of.value_at(shift) }

// The offers of this one's shift.
internal fn Draft.crew_of(self, offer: Int) -> [Int] { @offers_of(@offers[offer].shift) }

// The offer whose seat is taken by the one at this place in the circle.
internal fn next_in(circle: [Int], at: Int) -> Int {
  circle[if at + 1 == circle.size { 0 } else { at + 1 }]
}

// The offer isn't used yet, and the other one's shift is a full rest away from each shift that its
// volunteer takes so far. No shift is that far from itself, so none is taken twice.
internal fn Draft.is_free_to_move(self, offer: Int, to: Int) -> Bool {
  not @serves(offer)
    and @taken_hours[@offers[offer].volunteer].all(
      hours => hours.is_clear_of(@offers[to].hours, @squad.min_rest)
    )
}

// Asks `is_free_to_move`, and counts the work.
internal fn Draft.can_move(edit self, offer: Int, to: Int) -> Bool {
  @work += 1
  if @serves(offer) { return false }

  @work += @taken_hours[@offers[offer].volunteer].size
  @is_free_to_move(offer, to)
}

// Unlike a missing mix, a clash can't be mended by adding more trades.
internal fn Draft.clashes_with(edit self, circle: [Int]) -> Bool {
  for at, offer in circle {
    if not @can_move(offer, next_in(circle, at)) { return true }
  }

  false
}

// Adds a circle that doesn't clash, whatever it does to the mix.
internal fn Draft.add(edit self, circle: [Int]) {
  for at, offer in circle {
    to = next_in(circle, at)
    (@moves[offer], @taken_by[to]) = (to, offer)
    @taken_hours[@offers[offer].volunteer].push(@offers[to].hours)
  }

  @served += circle.size
  @work += circle.size
}

internal fn Draft.remove(edit self, circle: [Int]) {
  for at, offer in circle {
    to = next_in(circle, at)
    (@moves[offer], @taken_by[to]) = (none, none)
    edit taken = @taken_hours[@offers[offer].volunteer]
    _ = taken.swap_remove(taken.find(@offers[to].hours) else panic("the circle was added"))
  }

  @served -= circle.size
  @work += circle.size
}

// Adding the circle would make no clash, and leave its shifts with their mix.
internal fn Draft.fits(edit self, circle: [Int]) -> Bool {
  if @clashes_with(circle) { return false }

  @add(circle)
  is_staffed = @keeps_mixes(circle)
  @remove(circle)
  is_staffed
}

internal fn Draft.keeps_mixes(edit self, offers: [Int]) -> Bool {
  offers.all(offer => @keeps_mix(@offers[offer].shift))
}

// As `keeps_mix`, if these offers also took those seats, which are free and in one crew.
internal fn Draft.keeps_mix_with(edit self, moves: [(Int, Int)]) -> Bool {
  for (offer, to) in moves { @taken_by[to] = offer }
  is_staffed = @keeps_mix(@offers[moves[0].1].shift)
  for (_, to) in moves { @taken_by[to] = none }
  is_staffed
}

// The draft leaves this shift alone, or with its mix.
internal fn Draft.keeps_mix(edit self, shift: Int) -> Bool {
  offers = @circles.offers_of.value_at(shift)[..]
  @work += offers.size

  // A crew that changes just once does so in a trade that's allowed by itself.
  if offers.count(offer => @taken_by[offer] is not none) < 2 { return true }

  // Only the crew's qualifications matter, so the same few questions keep coming up.
  var question = offers.map(offer => @offers[@taken_by[offer] else offer].kind)
  question.push(shift)
  @work += per_question_item * question.size
  if @known_mixes.get(question) is some(answer) { return answer }

  seats = @circles.seats[..]
  was = @roster.shifts[seats[offers[0]].shift]
  crew = was.crew.map(member => {
    offer = offers.first_where(offer => seats[offer].volunteer == member) else return member
    seats[@taken_by[offer] else offer].volunteer
  })

  answer = mix.has_mix(@squad, crew, was.needs)
  @work += per_qualification * crew.size * (was.needs.size + 1)
  @known_mixes[question] = answer
  answer
}

// The circle that serves this offer, starting from it.
internal fn circle_of(moves: Moves, first: Int) -> List<Int> {
  var circle: List<Int> = [first]
  while moves[circle[circle.size - 1]] is some(to) and to != first { circle.push(to) }
  circle
}

// The circles that make these moves, in the form and order of `list`.
internal fn circles_of(moves: Moves) -> List<List<Int>> {
  List
    .filled_by(moves.size, offer => circle_of(moves, offer))
    .filter(circle => circle.size > 1 and circle.min() == circle[0])
    .sorted_by(circle => circle.size)
}
