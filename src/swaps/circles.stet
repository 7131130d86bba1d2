// Proposes circles of offers. It skips those that can't work, and leaves the verdict on the rest to
// Trade.refusal.
import ./mix
import ./roster { Roster, Seat }
import ./shortlist { Shortlist }
import ./squad { Squad }
import ./trade { Trade, may_move, move_refusal }

part proofs/links

// Who could take whose seat. An offer is numbered by its place in `seats`, oldest first.
internal type Circles { seats: List<Seat>, links: List<List<Link>>, takers: List<List<Int>> }
  claim @links.size == @seats.size and @takers.size == @seats.size
  claim every from in @links { are_in_order(from, @seats.size) }
  claim every taker, from in @links {
    every link in from { @takers.get(link.to) is some(takers) and takers.has(taker) }
  }

// A move to the seat of offer `to`. One that would leave that shift without its mix is kept, with
// `needs_partner` set, since a second change to the same crew may restore the mix.
type Link { to: Int, needs_partner: Bool }

internal fn Circles.new(roster: Roster, squad: Squad) -> Circles {
  claim result.describes(roster, squad)

  seats = roster.offers.keys().filter(seat => roster.works(seat.volunteer, seat.shift))
  var offers_of = Map<Text, List<Int>>()
  for offer, seat in seats {
    invariant indexes_shifts(offers_of, seats[..offer])

    offers_of.get_or_insert(seat.shift, []).push(offer)
  }

  links = seats.map(seat => links_from(seat, seats, offers_of, roster, squad))
  takers = takers_by(links)
  Circles { seats, links, takers }
}

// The moves that the volunteer in this seat could make, in the order of the offers they lead to.
fn links_from(
  seat: Seat,
  seats: [Seat],
  offers_of: Map<Text, List<Int>>,
  roster: Roster,
  squad: Squad,
) -> List<Link> {
  proved require indexes_shifts(offers_of, seats)
  claim are_in_order(result, seats.size)
  claim are_links_of(seat, result, seats, roster, squad)

  var found = List<Link>()
  accepted = roster.offers[seat]
  for id in accepted {
    invariant every link in found { is_fair(link, seat, seats, roster, squad) }
    invariant every to, taken in seats {
      if may_move(roster, squad, seat, taken.shift) { _rest.has(taken.shift) or reaches(found, to) }
    }

    offers = offers_of.get(id) else continue
    if move_refusal(roster, squad, seat, id) is not none { continue }

    spec earlier = found
    for at, to in offers {
      invariant every link in found { is_fair(link, seat, seats, roster, squad) }
      invariant every link in earlier { found.has(link) }
      invariant every done in offers[..at] { reaches(found, done) }

      // allow(slow-guard): there are only two seats.
      swap = Trade { seats: [seat, seats[to]] }
      proof only_change_decides_mix(swap, 0, roster, squad)
      found.push(Link { to, needs_partner: not swap.leaves_mix(roster, squad, id) })
    }
  }

  found.sort_by_int(link => link.to)
  found
}

// For each offer, those that have a link to it.
fn takers_by(links: [List<Link>]) -> List<List<Int>> {
  claim result.size == links.size
  claim every taker, from in links {
    every link in from { result.get(link.to) is some(takers) and takers.has(taker) }
  }

  var takers = List.filled(links.size, List<Int>())
  for taker, from in links {
    invariant every done, theirs in links[..taker] {
      every link in theirs { takers.get(link.to) is some(listed) and listed.has(done) }
    }

    for at, link in from {
      invariant every done, theirs in links[..taker] {
        every other in theirs { takers.get(other.to) is some(listed) and listed.has(done) }
      }

      invariant every other in from[..at] {
        takers.get(other.to) is some(listed) and listed.has(taker)
      }

      takers[link.to].push(taker)
    }
  }

  takers
}

// Proposes each circle once, starting at its oldest offer, until the shortlist is full. Smaller
// circles come first, and those of one size are in the order of their offers.
internal fn Circles.propose(self, max_people: Int, edit shortlist: Shortlist) {
  volunteers = Set.of(@seats.map(seat => seat.volunteer))
  for size in 2..=min(max_people, volunteers.size) {
    for first in 0..@seats.size {
      var path: List<Link> = [Link { to: first, needs_partner: false }]
      @propose_from(edit path, size, @moves_back_to(first, size), edit shortlist)
      if shortlist.is_full() { return }
    }
  }
}

// Proposes the circles of this size that begin with the path, by a depth-first search.
fn Circles.propose_from(
  self,
  edit path: List<Link>,
  size: Int,
  moves_back: [Int?],
  edit shortlist: Shortlist,
) {
  if path.size == size {
    if @close(path) is some(trade) { shortlist.consider(trade) }
    return
  }

  if path.size + @missing_partners(path) > size { return }

  for link in @links[path[path.size - 1].to] {
    if not (moves_back[link.to] is some(moves) and path.size + moves <= size) { continue }
    if path.any(step => @seats[step.to].volunteer == @seats[link.to].volunteer) { continue }

    path.push(link)
    @propose_from(edit path, size, moves_back, edit shortlist)
    path.truncate(path.size - 1)
    if shortlist.is_full() { return }
  }
}

// Joins the ends of a path whose last offer is one move from its first.
fn Circles.close(self, path: [Link]) -> Trade? {
  links = @links[path[path.size - 1].to]
  var circle = copy path
  circle[0] = links[links.partition_point(link => link.to < path[0].to)]
  if @missing_partners(circle) > 0 { return none }

  // allow(slow-guard): a circle has only a few seats.
  Trade { seats: circle.map(link => @seats[link.to]) }
}

// How many of the path's shifts lack their mix unless the circle comes back to them.
fn Circles.missing_partners(self, path: [Link]) -> Int {
  path.count(
    link => link.needs_partner
      and path.count(other => @seats[other.to].shift == @seats[link.to].shift) == 1
  )
}

// The fewest moves from each offer to `first`, by way of newer offers. It's none for an older
// offer, and for one that's too far away to be in a circle of this size.
fn Circles.moves_back_to(self, first: Int, size: Int) -> List<Int?> {
  var moves: List<Int?> = List.filled(@seats.size, none), queue = Deque<(Int, Int)>()
  moves[first] = 0
  queue.push_back((first, 0))
  while queue.pop_front() is some((offer, distance)) and distance + 1 < size {
    for taker in @takers[offer] {
      if taker > first and moves[taker] is none {
        moves[taker] = distance + 1
        queue.push_back((taker, distance + 1))
      }
    }
  }

  moves
}
