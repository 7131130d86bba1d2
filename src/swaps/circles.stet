// Proposes circles of offers. It skips those that can't work, and leaves the verdict on the rest to
// Trade.refusal.
import ./eights
import ./mix
import ./partners { can_have_partner, partnering }
import ./roster { Roster, Seat }
import ./shortlist { Shortlist }
import ./squad { Squad }
import ./trade { Trade, any_seat_can_start, are_ranked, destinations, may_move }

part proofs/links, proofs/pruning, proofs/routes, proofs/ranking

// Who could take whose seat. An offer is numbered by its place in `seats`, oldest first.
internal type Circles {
  pub readonly max_people: Int,
  pub readonly seats: List<Seat>,
  pub readonly offers_of: Map<Text, List<Int>>,  // by shift
  pub readonly links: List<List<Link>>,          // by offer, the seats that it could take
  pub readonly takers: List<List<Int>>,          // by offer, everyone who could take its seat
}
  claim @seats.all_distinct(seat => seat)
  claim @links.size == @seats.size and @takers.size == @seats.size
  claim every from in @links { are_in_order(from, @seats.size) }
  claim every taker, from in @links {
    every link in from { @takers.get(link.to) is some(takers) and takers.has(taker) }
  }

// A move to the seat of offer `to`. One that would leave that shift without its mix is kept, with
// `needs_partner` set, if it might have a partner, as partners.stet explains.
internal data Link { to: Int, needs_partner: Bool }

internal fn Circles.new(roster: Roster, squad: Squad, max_people: Int) -> Circles {
  claim result.describes(roster, squad) and result.max_people == max_people

  seats = roster.offers.keys().filter(seat => roster.is_in_play(seat))
  var offers_of = Map<Text, List<Int>>()
  for offer, seat in seats {
    invariant indexes_shifts(offers_of, seats[..offer])

    offers_of.get_or_insert(seat.shift, []).push(offer)
  }

  partner_helps = partners.might_help(seats, max_people, roster, squad)
  var links =
    seats.map(seat => links_from(seat, seats, offers_of, partner_helps, max_people, roster, squad))
  if partnering(max_people) is :only_in_eights {
    eights.drop_hopeless(edit links, seats, offers_of, roster, squad)
  }

  takers = takers_by(links)
  Circles { max_people, seats, offers_of, links, takers }
}

// The moves that the volunteer in this seat could make, in the order of the offers they lead to.
fn links_from(
  seat: Seat,
  seats: [Seat],
  offers_of: Map<Text, List<Int>>,
  partner_helps: [Bool],
  max_people: Int,
  roster: Roster,
  squad: Squad,
) -> List<Link> {
  proved require indexes_shifts(offers_of, seats)
  proved require every taken in seats { roster.shifts.has(taken.shift) }
  proved require partner_helps.size == seats.size and every to, taken in seats {
    if can_have_partner(seat, taken, max_people, roster, squad) { partner_helps[to] }
  }

  claim are_in_order(result, seats.size)
  claim are_links_of(seat, result, seats, max_people, roster, squad)

  var found = List<Link>()
  ids = destinations(roster, squad, seat)
  for tried, id in ids {
    invariant every link in found { is_fair(link, seat, seats, roster, squad) }
    invariant every to, taken in seats {
      if ids[..tried].has(taken.shift) and may_keep_mix(seat, taken, max_people, roster, squad) {
        reaches(found, to)
      }
    }

    offers = offers_of.get(id) else continue
    spec earlier = found
    for at, to in offers {
      invariant every link in found { is_fair(link, seat, seats, roster, squad) }
      invariant every link in earlier { found.has(link) }
      invariant every done in offers[..at] {
        if may_keep_mix(seat, seats[done], max_people, roster, squad) { reaches(found, done) }
      }

      // allow(slow-guard): there are only two seats.
      swap = Trade { seats: [seat, seats[to]] }
      proof only_change_decides_mix(swap, 0, roster, squad)
      needs_partner = not swap.leaves_mix(roster, squad, id)
      if not needs_partner or partner_helps[to] { found.push(Link { to, needs_partner }) }
    }
  }

  found.sort_by_int(link => link.to)
  found
}

internal fn Circles.link(self, from: Int, to: Int) -> Link? {
  claim match result {
    some(link) => link.to == to and @links[from].has(link)
    none => not reaches(@links[from], to)
  }

  link = try @links[from].get(@links[from].partition_point(link => link.to < to))
  if link.to == to { link } else { none }
}

// For each offer, those that have a link to it.
internal fn takers_by(links: [List<Link>]) -> List<List<Int>> {
  claim result.size == links.size
  claim every taker, from in links {
    every link in from { result.get(link.to) is some(takers) and takers.has(taker) }
  }

  var takers = List.filled(links.size, List<Int>())
  for taker, from in links {
    for link in from { takers[link.to].push(taker) }
  }

  takers
}

// Proposes each circle once, starting at its oldest offer, until the shortlist is full. Smaller
// circles come first, and those of one size are in the order of their offers.
internal fn Circles.propose(self, edit shortlist: Shortlist) {
  proved require @describes(shortlist.roster, shortlist.squad)
  proved require shortlist.trades.is_empty() and shortlist.has_room()
  claim shortlist.continues(old shortlist) and (shortlist.has_room() or shortlist.is_full())
  claim are_ranked(shortlist.trades, @seats)
  claim every listed in shortlist.trades { listed.seats.size <= @max_people }
  claim every trade: Trade {
    if trade.seats.size <= @max_people and @deserves_place(trade, shortlist) {
      shortlist.covers(trade)
    }
  }

  volunteers = Set.of(@seats.map(seat => seat.volunteer))
  for size in 2..min(@max_people, volunteers.size) + 1 {
    // Only smaller circles are listed so far.
    invariant every listed in shortlist.trades {
      listed.seats.size < size and listed.seats.size <= @max_people
    }

    // No smaller circle has been missed.
    invariant every route: List<Int> {
      if @is_route(route) and route.size < size { @is_covered(route, shortlist) }
    }

    for first in 0..@seats.size {
      invariant are_ranked(shortlist.trades, @seats)
      invariant every route: List<Int> {
        if @is_route(route) and (route.size < size or (route.size == size and route[0] < first)) {
          @is_covered(route, shortlist)
        }
      }

      var path: List<Link> = [Link { to: first, needs_partner: false }]
      way_back = @way_back_to(first, size, (_, _) => true)
      @propose_from(edit path, size, way_back.moves, edit shortlist)
      prove every listed in shortlist.trades { @comes_before(listed, size, first + 1) }
      if shortlist.is_full() {
        prove every trade: Trade {
          if @comes_before(trade, size, first) { shortlist.covers(trade) }
        } by {
          routes_cover_trade(self, trade, shortlist)
        }

        return
      }
    }
  }

  prove every route: List<Int> {
    if @is_route(route) { route.size <= volunteers.size }
  } by {
    pigeonhole(route, offer => @seats[offer].volunteer, volunteers.keys())
  }

  prove every trade: Trade {
    if trade.seats.size <= @max_people { shortlist.covers(trade) }
  } by {
    routes_cover_trade(self, trade, shortlist)
  }
}

// Proposes the circles of this size that begin with the path, by a depth-first search.
fn Circles.propose_from(
  self,
  edit path: List<Link>,
  size: Int,
  moves_back: [Int?],
  edit shortlist: Shortlist,
) {
  proved require 1 <= path.size <= size and @are_moves_back(moves_back, path[0].to, size)
  proved require @has_offers(path) and shortlist.has_room()
  claim path == old path and @adds_only(old shortlist, shortlist, size, path[0].to)
  claim shortlist.has_room() or shortlist.is_full()
  claim shortlist.is_full() or every route: List<Int> {
    if @can_become(path, route, size) { @is_covered(route, shortlist) }
  }

  if path.size == size {
    if @closed_trade(path) is some(trade) { shortlist.consider(trade) }
    return
  }

  if path.size + @missing_partners(path) > size {
    prove every route: List<Int> { not @can_become(path, route, size) } by {
      partners_have_room(self, path, route)
    }

    return
  }

  links = @links[path[path.size - 1].to]
  for tried, link in links {
    invariant path == old path and @adds_only(old shortlist, shortlist, size, path[0].to)
    invariant every route: List<Int> {
      if @can_become(path, route, size) and reaches(links[..tried], route[path.size]) {
        @is_covered(route, shortlist)
      }
    }

    prove every route: List<Int> {
      if @can_become(path, route, size) and route[path.size] == link.to {
        is_within(moves_back, link.to, size - path.size)
          and @can_become(path + [link], route, size)
          and every step in path { @seats[step.to].volunteer != @seats[link.to].volunteer }
      }
    } by {
      route_is_near(self, route, moves_back, path.size)
    }

    if not (moves_back[link.to] is some(moves) and path.size + moves <= size) { continue }
    if path.any(step => @seats[step.to].volunteer == @seats[link.to].volunteer) { continue }

    path.push(link)
    spec earlier = shortlist
    @propose_from(edit path, size, moves_back, edit shortlist)
    proof stays_covered(self, earlier, shortlist)
    path.truncate(path.size - 1)
    if shortlist.is_full() { return }
  }
}

// The trade that a path makes, if its ends can be joined.
fn Circles.closed_trade(self, path: [Link]) -> Trade? {
  proved require @has_offers(path)
  claim if result is some(trade) {
    trade.seats.size == path.size and trade.oldest_offer(@seats) == path[0].to
  }

  claim every route: List<Int> {
    if @can_become(path, route, path.size) { result is some(trade) and @spells(route, trade) }
  }

  if @can_close(path) { @trade(path.map(link => link.to)) } else { none }
}

// The path's last offer has a link to its first, and no move of that circle lacks a partner.
internal fn Circles.can_close(self, path: [Link]) -> Bool {
  claim every route: List<Int> {
    if @can_become(path, route, path.size) { result }
  }

  back = @link(path[path.size - 1].to, path[0].to) else return false
  var circle = copy path
  circle[0] = back
  prove every route: List<Int> {
    if @can_become(path, route, path.size) {
      @can_become(circle, route, path.size) and @lacking(circle) <= 0
    }
  } by {
    partners_have_room(self, circle, route)
  }

  @missing_partners(circle) == 0
}

// The trade in which each of these offers takes the seat of the next.
internal fn Circles.trade(self, circle: [Int]) -> Trade {
  // allow(slow-guard): a circle has only a few seats.
  Trade { seats: circle.map(offer => @seats[offer]) }
}

// How many of the path's shifts lack their mix unless the circle comes back to them.
internal fn Circles.missing_partners(self, path: [Link]) -> Int {
  claim result == @lacking(path)

  path.count(
    link => link.needs_partner
      and path.count(other => @seats[other.to].shift == @seats[link.to].shift) == 1
  )
}

internal data WayBack {
  moves: List<Int?>,  // by offer
  work: Int,  // a unit for each offer, each link that was looked at and each that was followed
}

// The fewest moves from each offer to `first`, by way of newer offers and of links that are open.
// It's none for an older offer, and for one that's too far away to be in a circle of this size.
internal fn Circles.way_back_to(
  self,
  first: Int,
  size: Int,
  is_open: pure fn(Int, Int) -> Bool,
) -> WayBack {
  spec all_are_open = every from in 0..@seats.size {
    every to in 0..@seats.size { is_open(from, to) }
  }

  claim if all_are_open { @are_moves_back(result.moves, first, size) }

  var moves: List<Int?> = List.filled(@seats.size, none), queue = Deque<(Int, Int)>()
  var work = moves.size
  moves[first] = 0
  queue.push_back((first, 0))
  while queue.pop_front() is some((offer, distance)) and distance + 1 < size {
    invariant moves.size == @seats.size and moves[first] == 0
    invariant is_frontier(queue.items(), moves)
    invariant every older in 0..first { moves[older] is none }
    invariant every reached, count in moves {
      if all_are_open and count is some(steps) {
        queue.items().has((reached, steps)) or @has_takers_within(moves, reached, steps + 1, first)
      }
    }

    work += @takers[offer].size
    spec earlier = moves
    for at, taker in @takers[offer] {
      invariant every other in 0..@seats.size {
        moves[other] == earlier[other]
          or (earlier[other] is none
            and other > first
            and moves[other] == distance + 1
            and queue.items().has((other, distance + 1)))
      }

      invariant is_frontier([(offer, distance)] + queue.items(), moves)
      invariant every reached, count in moves {
        if all_are_open and count is some(steps) and reached != offer {
          queue.items().has((reached, steps))
            or @has_takers_within(earlier, reached, steps + 1, first)
        }
      }

      invariant every done in @takers[offer][..at] {
        if all_are_open and done > first { is_within(moves, done, distance + 1) }
      }

      if taker > first and moves[taker] is none and is_open(taker, offer) {
        work += 1
        moves[taker] = distance + 1
        queue.push_back((taker, distance + 1))
      }
    }
  }

  WayBack { moves, work }
}
