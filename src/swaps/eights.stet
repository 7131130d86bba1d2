// Drops the links that need a partner, if no figure eight could give them one. partners.stet
// explains the idea, and the words for the four people in it.
import ./circles {
  Link, allowed_move_may_keep_mix, are_in_order, are_links_of, indexes_shifts, may_keep_mix,
  only_change_decides_mix, reaches, takers_by,
}
import ./kinds { are_kinds, kinds_of }
import ./mix
import ./partners { can_have_partner, changes_crew_twice, eight_size }
import ./roster { Roster, Seat }
import ./squad { Squad }
import ./trade { Trade }

part proofs/eights

type Eights {
  roster: read Roster,
  squad: read Squad,
  seats: [Seat],
  links: [List<Link>],
  takers: [List<Int>],
  offers_of: read Map<Text, List<Int>>,
  kinds: [Int],
  peers: List<Int>,  // for each offer, the first of its kind in its crew
}
  claim indexes_shifts(@offers_of, @seats) and are_kinds(@kinds, @seats, @roster, @squad)
  claim @seats.all_distinct(seat => seat) and every seat in @seats { @roster.is_in_play(seat) }
  claim are_peers(@peers, @kinds, @seats)
  claim every taker, from in @links {
    every link in from { @takers.get(link.to) is some(takers) and takers.has(taker) }
  }

// What `can_replace_both` has answered. A large crew has few kinds of people, so questions recur.
type Answers = Map<(Int, Int, Int, Int), Bool>

internal fn drop_hopeless(
  edit links: List<List<Link>>,
  seats: [Seat],
  offers_of: Map<Text, List<Int>>,
  roster: Roster,
  squad: Squad,
) {
  proved require indexes_shifts(offers_of, seats) and are_all_links(links, seats, roster, squad)
  proved require seats.all_distinct(seat => seat)
    and every seat in seats { roster.is_in_play(seat) }
  proved require every seat, _ in roster.offers {
    if roster.is_in_play(seat) { seats.has(seat) }
  }

  claim are_all_links(links, seats, roster, squad)

  kinds = kinds_of(seats, roster, squad)
  takers = takers_by(links)
  eights = Eights {
    roster,
    squad,
    seats,
    links,
    takers,
    offers_of,
    kinds,
    peers: peers_of(kinds, seats),
  }

  hopeless = eights.hopeless_kinds()
  prove every from, joiner in seats {
    every to, leaver in seats {
      if can_have_partner(joiner, leaver, eight_size, roster, squad) {
        not hopeless[to].has(kinds[from])
      }
    }
  } by {
    partner_is_in_eight(eights, from, to)
  }

  for from, kind in kinds {
    invariant are_all_links(links, seats, roster, squad)

    spec earlier = links[from]
    links[from].retain(link => not (link.needs_partner and hopeless[link.to].has(kind)))
    prove every link in earlier {
      if may_keep_mix(seats[from], seats[link.to], eight_size, roster, squad) {
        links[from].has(link)
      }
    }

    prove are_in_order(links[from], seats.size)
  }
}

fn peers_of(kinds: [Int], seats: [Seat]) -> List<Int> {
  proved require kinds.size == seats.size
  claim are_peers(result, kinds, seats)

  var firsts = Map<(Text, Int), Int>(), peers = List<Int>()
  for offer, seat in seats {
    invariant every role, first in firsts {
      0 <= first < offer and seats[first].shift == role.0 and kinds[first] == role.1
    }

    peers.push(firsts.get_or_insert((seat.shift, kinds[offer]), offer))
  }

  peers
}

// For each offer, the kinds of people whose links to it need a partner, and can't have one.
fn Eights.hopeless_kinds(self) -> List<List<Int>> {
  claim result.size == @seats.size and every leaver, kinds in result {
    every kind in kinds { not @has_eight(kind, leaver) }
  }

  var needy = List.filled(@seats.size, List<Int>())
  for from, kind in @kinds {
    for link in @links[from] {
      if link.needs_partner { needy[link.to].push_unique(kind) }
    }
  }

  var hopeless = List<List<Int>>(), answers = Answers()
  for leaver, seat in @seats {
    invariant @are_right(answers) and hopeless.size == leaver and every done, kinds in hopeless {
      every kind in kinds { not @has_eight(kind, done) }
    }

    var left = copy needy[leaver]
    mates = @offers_of[seat.shift]
    for tried, mate in mates {
      invariant @are_right(answers) and every kind in left {
        every done in mates[..tried] { not @has_eight_with(kind, leaver, done) }
      }

      if mate != leaver and not left.is_empty() {
        left = @unhelped(left, leaver, mate, edit answers)
      }
    }

    hopeless.push(left)
  }

  hopeless
}

// Those of these kinds that aren't the joiner's in any figure eight with this mate.
fn Eights.unhelped(self, kinds: [Int], leaver: Int, mate: Int, edit answers: Answers) -> List<Int> {
  proved require @are_right(answers) and @are_mates(leaver, mate)
  claim @are_right(answers)
    and every kind in result { kinds.has(kind) and not @has_eight_with(kind, leaver, mate) }

  ways = Ways {
    leaver,
    mate,
    out: @links_between(leaver, mate),
    back: @links_between(mate, leaver),
  }

  var left = List<Int>()
  for kind in kinds {
    if not @might_seat(kind, ways, edit answers) { left.push(kind) }
  }

  left
}

// How the leaver could go out to a partner's seat, and the mate could go back to a joiner's.
data Ways { leaver: Int, mate: Int, out: List<Link>, back: List<Link> }

// A figure eight by these ways might have a joiner of this kind.
fn Eights.might_seat(self, kind: Int, ways: Ways, edit answers: Answers) -> Bool {
  proved require @are_right(answers) and @are_mates(ways.leaver, ways.mate)
  proved require @are_between(ways.out, ways.leaver, ways.mate)
  proved require @are_between(ways.back, ways.mate, ways.leaver)
  claim @are_right(answers) and (result or not @has_eight_with(kind, ways.leaver, ways.mate))

  (leaver, mate) = (ways.leaver, ways.mate)
  ways_back = ways.back.filter(link => @kinds[link.to] == kind)
  if ways_back.is_empty() { return false }

  joiners = Set.of(ways_back.map(link => link.to))
  has_plain_way_back = ways_back.any(link => not link.needs_partner)
  for tried, link in ways.out {
    invariant @are_right(answers)
    invariant every done in ways.out[..tried] {
      every joiner in joiners { not @is_eight(joiner, leaver, done.to, mate) }
    }

    partner = link.to
    if not @can_replace_both(leaver, mate, kind, @kinds[partner], edit answers) { continue }
    if has_plain_way_back and not link.needs_partner { return true }

    // One of the moves out of this crew needs a partner too, so the joiner and the partner have to
    // be from one crew. Seen from there, they're the ones who leave.
    crew = @offers_of[@seats[partner].shift]
    for at, joiner in crew {
      invariant @are_right(answers)
      invariant every done in crew[..at] {
        not (joiners.has(done) and @is_eight(done, leaver, partner, mate))
      }

      if joiner != partner
          and joiners.has(joiner)
          and @can_replace_both(partner, joiner, @kinds[leaver], @kinds[mate], edit answers) {
        return true
      }
    }
  }

  false
}

// The links from one offer to those that have a link to the other.
fn Eights.links_between(self, from: Int, to: Int) -> List<Link> {
  claim @are_between(result, from, to)

  takers = Set.of(@takers[to])
  @links[from].filter(link => takers.has(link.to))
}

// The crew has its mix once the joiner and the partner, or people of their kinds, have replaced the
// leaver and the mate.
fn Eights.can_replace_both(
  self,
  leaver: Int,
  mate: Int,
  joiner: Int,
  partner: Int,
  edit answers: Answers,
) -> Bool {
  proved require @are_right(answers) and @are_mates(leaver, mate)
  claim @are_right(answers) and (result or not @would_staff(leaver, mate, joiner, partner))

  question = (@peers[leaver], @peers[mate], joiner, partner)
  if answers.get(question) is some(answer) { return answer }

  shift = @roster.shifts[@seats[leaver].shift]
  crew = replaced(shift.crew, @seats[leaver], @seats[mate], @seats[joiner], @seats[partner])
  answer = mix.has_mix(@squad, crew, shift.needs)
  prove every like_leaver: Int {
    every like_mate: Int {
      if @asks(question, like_leaver, like_mate)
          and @would_staff(like_leaver, like_mate, joiner, partner) {
        answer
      }
    }
  } by {
    peers_may_leave_instead(self, like_leaver, like_mate, leaver, mate, joiner, partner)
  }

  answers[question] = answer
  answer
}

fn replaced(crew: [Text], leaver: Seat, mate: Seat, joiner: Seat, partner: Seat) -> List<Text> {
  crew.map(member => {
    if member == leaver.volunteer { return joiner.volunteer }
    if member == mate.volunteer { partner.volunteer } else { member }
  })
}
