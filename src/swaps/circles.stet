// Proposes circles of offers. It skips those that can't work, and leaves the verdict on the rest to
// Trade.refusal.
import graph { Graph }
import ./roster { Roster, Seat }
import ./squad { Squad }
import ./trade { Trade, move_refusal }

// Who could take whose seat. An offer is numbered by its place in `seats`, oldest first.
internal type Circles { seats: List<Seat>, links: List<List<Link>>, takers: Graph }

// A move to the seat of offer `to`. One that would leave that shift without its mix is kept, with
// `needs_partner` set, since a second change to the same crew may restore the mix.
type Link { to: Int, needs_partner: Bool }

internal fn Circles.new(roster: Roster, squad: Squad) -> Circles {
  seats = roster.offers.keys().filter(seat => roster.works(seat.volunteer, seat.shift))
  var offers_of = Map<Text, List<Int>>()
  for offer, seat in seats { offers_of.get_or_insert(seat.shift, []).push(offer) }

  links = seats.map(seat => {
    var found = List<Link>()
    for id in roster.offers[seat] {
      offers = offers_of.get(id) else continue
      if move_refusal(roster, squad, seat, id) is not none { continue }
      for to in offers {
        // allow(slow-guard): there are only two seats.
        keeps_mix = Trade { seats: [seat, seats[to]] }.leaves_mix(roster, squad, id)
        found.push(Link { to, needs_partner: not keeps_mix })
      }
    }

    found.sort_by_int(link => link.to)
    found
  })

  takes = Graph.of_lists(links.map(from => from.map(link => link.to)))
  Circles { seats, links, takers: takes.reversed() }
}

// Visits each circle once, starting at its oldest offer, for as long as `visit` returns true.
// Smaller circles come first, and those of one size are in the order of their offers.
internal fn Circles.each(self, max_people: Int, visit: fn(Trade) -> Bool) {
  volunteers = Set.of(@seats.map(seat => seat.volunteer))
  for size in 2..=min(max_people, volunteers.size) {
    for first in 0..@seats.size {
      if not @each_from(first, size, visit) { return }
    }
  }
}

// Visits the circles of this size whose oldest offer is `first`, by a depth-first search. Returns
// false once `visit` has.
fn Circles.each_from(self, first: Int, size: Int, visit: fn(Trade) -> Bool) -> Bool {
  moves_back = @moves_back_to(first, size)
  var path: List<Link> = [Link { to: first, needs_partner: false }]
  var tried = List.filled(size, 0)  // how many links have been tried from each step of the path
  while not path.is_empty() {
    depth = path.size - 1
    link = @links[path[depth].to].get(tried[depth]) else {
      tried[depth] = 0
      path.truncate(depth)
      continue
    }

    tried[depth] += 1
    if not (moves_back[link.to] is some(moves) and path.size + moves <= size) { continue }
    if path.any(step => @seats[step.to].volunteer == @seats[link.to].volunteer) { continue }

    path.push(link)
    if path.size == size and @close(path) is some(trade) and not visit(trade) { return false }
    if path.size == size or path.size + @missing_partners(path) > size { path.truncate(depth + 1) }
  }

  true
}

// Joins the ends of a path whose last offer is one move from its first.
fn Circles.close(self, path: [Link]) -> Trade? {
  links = @links[path[path.size - 1].to]
  var circle = copy path
  circle[0] = links[links.partition_point(link => link.to < path[0].to)]
  if @missing_partners(circle) > 0 { return none }

  // allow(slow-guard): a circle has only a few seats.
  Trade { seats: circle.map(link => @seats[link.to]) }
}

// How many of the path's shifts lack their mix unless the circle comes back to them.
fn Circles.missing_partners(self, path: [Link]) -> Int {
  path.count(
    link => link.needs_partner
      and path.count(other => @seats[other.to].shift == @seats[link.to].shift) == 1
  )
}

// The fewest moves from each offer to `first`, by way of newer offers. It's none for an older
// offer, and for one that's too far away to be in a circle of this size.
fn Circles.moves_back_to(self, first: Int, size: Int) -> List<Int?> {
  var moves: List<Int?> = List.filled(@seats.size, none), queue = Deque<(Int, Int)>()
  moves[first] = 0
  queue.push_back((first, 0))
  while queue.pop_front() is some((offer, distance)) and distance + 1 < size {
    for taker in @takers.successors(offer) {
      if taker > first and moves[taker] is none {
        moves[taker] = distance + 1
        queue.push_back((Int(taker), distance + 1))
      }
    }
  }

  moves
}
