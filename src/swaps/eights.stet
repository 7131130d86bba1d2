// Drops the links that need a partner, if no circle of four could give them one.
//
// A circle of four that comes to a shift twice is a figure eight: two of its crew go out, to one
// other shift or to two, and two people come back. Here a `joiner` takes the seat of `taken`, who
// takes that of some `other`, who takes that of a `mate` in the first crew, who takes the joiner's.
import ./circles {
  Link, allowed_move_may_keep_mix, are_in_order, are_links_of, indexes_shifts, may_keep_mix,
  only_change_decides_mix, reaches, takers_by,
}
import ./kinds { are_kinds, kinds_of }
import ./mix
import ./partners { is_in_joint_trade, is_joint_at }
import ./roster { Roster, Seat }
import ./squad { Squad }
import ./trade { Trade }

part proofs/eights

type Eights {
  roster: read Roster,
  squad: read Squad,
  seats: [Seat],
  links: [List<Link>],
  takers: [List<Int>],
  offers_of: read Map<Text, List<Int>>,
  kinds: [Int],
  peers: List<Int>,  // for each offer, the first of its kind in its crew
}
  claim indexes_shifts(@offers_of, @seats) and are_kinds(@kinds, @seats, @roster, @squad)
  claim @seats.all_distinct(seat => seat) and every seat in @seats { @roster.is_in_play(seat) }
  claim are_peers(@peers, @kinds, @seats)
  claim every taker, from in @links {
    every link in from { @takers.get(link.to) is some(takers) and takers.has(taker) }
  }

// What `keeps_mix` has answered. A large crew has few kinds of people, so questions recur.
type Answers = Map<(Int, Int, Int, Int), Bool>

internal fn drop_hopeless(
  edit links: List<List<Link>>,
  seats: [Seat],
  offers_of: Map<Text, List<Int>>,
  roster: Roster,
  squad: Squad,
) {
  proved require indexes_shifts(offers_of, seats) and are_all_links(links, seats, roster, squad)
  proved require seats.all_distinct(seat => seat)
    and every seat in seats { roster.is_in_play(seat) }
  proved require every seat, _ in roster.offers {
    if roster.is_in_play(seat) { seats.has(seat) }
  }

  claim are_all_links(links, seats, roster, squad)

  kinds = kinds_of(seats, roster, squad)
  takers = takers_by(links)
  eights = Eights {
    roster,
    squad,
    seats,
    links,
    takers,
    offers_of,
    kinds,
    peers: peers_of(kinds, seats),
  }

  hopeless = eights.hopeless_kinds()
  prove every from, seat in seats {
    every to, taken in seats {
      if is_in_joint_trade(seat, taken, 4, roster, squad) { not hopeless[to].has(kinds[from]) }
    }
  } by {
    joint_trade_is_eight(eights, from, to)
  }

  for from, kind in kinds {
    invariant are_all_links(links, seats, roster, squad)

    spec earlier = links[from]
    links[from].retain(link => not (link.needs_partner and hopeless[link.to].has(kind)))
    prove every link in earlier {
      if may_keep_mix(seats[from], seats[link.to], 4, roster, squad) { links[from].has(link) }
    }

    prove are_in_order(links[from], seats.size)
  }
}

fn peers_of(kinds: [Int], seats: [Seat]) -> List<Int> {
  proved require kinds.size == seats.size
  claim are_peers(result, kinds, seats)

  var firsts = Map<(Text, Int), Int>(), peers = List<Int>()
  for offer, seat in seats {
    invariant every role, first in firsts {
      0 <= first < offer and seats[first].shift == role.0 and kinds[first] == role.1
    }

    peers.push(firsts.get_or_insert((seat.shift, kinds[offer]), offer))
  }

  peers
}

// For each offer, the kinds of people whose links to it need a partner, and can't have one.
fn Eights.hopeless_kinds(self) -> List<List<Int>> {
  claim result.size == @seats.size and every taken, kinds in result {
    every kind in kinds { not @has_eight(kind, taken) }
  }

  var needy = List.filled(@seats.size, List<Int>())
  for from, kind in @kinds {
    for link in @links[from] {
      if link.needs_partner { needy[link.to].push_unique(kind) }
    }
  }

  var hopeless = List<List<Int>>(), answers = Answers()
  for taken, seat in @seats {
    invariant @are_right(answers) and hopeless.size == taken and every done, kinds in hopeless {
      every kind in kinds { not @has_eight(kind, done) }
    }

    var left = copy needy[taken]
    mates = @offers_of[seat.shift]
    for tried, mate in mates {
      invariant @are_right(answers) and every kind in left {
        every done in mates[..tried] { not @has_eight_with(kind, taken, done) }
      }

      if mate != taken and not left.is_empty() { left = @unhelped(left, taken, mate, edit answers) }
    }

    hopeless.push(left)
  }

  hopeless
}

// Those of these kinds that aren't the joiner's in any figure eight with this mate.
fn Eights.unhelped(self, kinds: [Int], taken: Int, mate: Int, edit answers: Answers) -> List<Int> {
  proved require @are_right(answers) and @are_mates(taken, mate)
  claim @are_right(answers)
    and every kind in result { kinds.has(kind) and not @has_eight_with(kind, taken, mate) }

  ways = Ways { taken, mate, out: @links_between(taken, mate), back: @links_between(mate, taken) }
  var left = List<Int>()
  for kind in kinds {
    if not @might_seat(kind, ways, edit answers) { left.push(kind) }
  }

  left
}

// How `taken` could go out to another's seat, and `mate` could go back to a joiner's.
data Ways { taken: Int, mate: Int, out: List<Link>, back: List<Link> }

// A figure eight by these ways might have a joiner of this kind.
fn Eights.might_seat(self, kind: Int, ways: Ways, edit answers: Answers) -> Bool {
  proved require @are_right(answers) and @are_mates(ways.taken, ways.mate)
  proved require @are_between(ways.out, ways.taken, ways.mate)
  proved require @are_between(ways.back, ways.mate, ways.taken)
  claim @are_right(answers) and (result or not @has_eight_with(kind, ways.taken, ways.mate))

  (taken, mate) = (ways.taken, ways.mate)
  ways_back = ways.back.filter(link => @kinds[link.to] == kind)
  if ways_back.is_empty() { return false }

  joiners = Set.of(ways_back.map(link => link.to))
  has_plain_way_back = ways_back.any(link => not link.needs_partner)
  for tried, link in ways.out {
    invariant @are_right(answers)
    invariant every done in ways.out[..tried] {
      every joiner in joiners { not @is_eight(joiner, taken, done.to, mate) }
    }

    other = link.to
    if not @keeps_mix(taken, mate, kind, @kinds[other], edit answers) { continue }
    if has_plain_way_back and not link.needs_partner { return true }

    // That leaves the two crews exchanging two people each.
    crew = @offers_of[@seats[other].shift]
    for at, joiner in crew {
      invariant @are_right(answers)
      invariant every done in crew[..at] {
        not (joiners.has(done) and @is_eight(done, taken, other, mate))
      }

      if joiner != other
          and joiners.has(joiner)
          and @keeps_mix(other, joiner, @kinds[taken], @kinds[mate], edit answers) {
        return true
      }
    }
  }

  false
}

// The links from one offer to those that have a link to the other.
fn Eights.links_between(self, from: Int, to: Int) -> List<Link> {
  claim @are_between(result, from, to)

  takers = Set.of(@takers[to])
  @links[from].filter(link => takers.has(link.to))
}

// The shift of offers `a` and `b` has its mix, if those of `for_a` and `for_b` take their seats.
fn Eights.keeps_mix(self, a: Int, b: Int, for_a: Int, for_b: Int, edit answers: Answers) -> Bool {
  proved require @are_right(answers) and @are_mates(a, b)
  claim @are_right(answers) and (result or not @would_staff(a, b, for_a, for_b))

  question = (@peers[a], @peers[b], for_a, for_b)
  if answers.get(question) is some(answer) { return answer }

  shift = @roster.shifts[@seats[a].shift]
  crew = replaced(shift.crew, @seats[a], @seats[b], @seats[for_a], @seats[for_b])
  answer = mix.has_mix(@squad, crew, shift.needs)
  prove every one: Int {
    every two: Int {
      if @asks(question, one, two) and @would_staff(one, two, for_a, for_b) { answer }
    }
  } by {
    peers_may_leave_instead(self, one, two, a, b, for_a, for_b)
  }

  answers[question] = answer
  answer
}

fn replaced(crew: [Text], a: Seat, b: Seat, for_a: Seat, for_b: Seat) -> List<Text> {
  crew.map(member => {
    if member == a.volunteer { return for_a.volunteer }
    if member == b.volunteer { for_b.volunteer } else { member }
  })
}
