// The search only abandons a path that can't become a trade.
part of circles

// A circle of offers that the search has to propose. It starts at its oldest offer, has nobody
// twice, and comes back to each shift that needs a second change.
spec fn Circles.is_route(self, route: [Int]) -> Bool {
  route.size >= 2
    and (every offer in route { 0 <= offer < @seats.size })
    and (every b in 1..route.size {
      route[b] > route[0]
        and every a in 0..b { @seats[route[a]].volunteer != @seats[route[b]].volunteer }
    })
    and every at, from in route { @links_to(route, from, next(at, route.size)) }
}

// Offer `from` has a link to the route's offer at `at`, and any partner it needs is in the route.
spec fn Circles.links_to(self, route: [Int], from: Int, at: Int) -> Bool {
  @links.get(from) is some(links)
    and route.get(at) is some(to)
    and reaches(links, to)
    and every link in links {
      if link.to == to and link.needs_partner { @has_partner(route, at) }
    }
}

// Another of the route's offers is of the same shift as the one at `at`.
spec fn Circles.has_partner(self, route: [Int], at: Int) -> Bool {
  any other, offer in route {
    other != at and @seats.get(offer)?.shift == @seats.get(route.get(at) else -1)?.shift
  }
}

// The counts are never too high, as far back from `first` as a circle of this size can reach.
spec fn Circles.are_moves_back(self, moves: [Int?], first: Int, size: Int) -> Bool {
  moves.size == @seats.size and is_within(moves, first, 0) and every offer, count in moves {
    if count is some(steps) {
      offer >= first and (steps + 1 >= size or @has_takers_within(moves, offer, steps + 1, first))
    }
  }
}

spec fn Circles.has_takers_within(self, moves: [Int?], offer: Int, steps: Int, first: Int) -> Bool {
  @takers.get(offer) is some(takers) and every taker in takers {
    if taker > first { is_within(moves, taker, steps) }
  }
}

spec fn is_within(moves: [Int?], offer: Int, steps: Int) -> Bool {
  0 <= offer < moves.size and moves[offer] is some(count) and count <= steps
}

// A breadth-first queue is in order of distance, and nothing is more than a step beyond its front.
spec fn is_frontier(queue: [(Int, Int)], moves: [Int?]) -> Bool {
  queue.sorted((a, b) => a.1 < b.1) and every item in queue {
    0 <= item.0 < moves.size and moves[item.0] == item.1 and every count in moves {
      if count is some(steps) { steps <= item.1 + 1 }
    }
  }
}

// Each offer of a route is near enough to the route's start.
proof fn route_is_near(circles: Circles, route: [Int], moves: [Int?], at: Int) {
  require circles.is_route(route), 1 <= at < route.size
  require circles.are_moves_back(moves, route[0], route.size)
  decreases route.size - at
  claim is_within(moves, route[at], route.size - at)

  if at + 1 < route.size { route_is_near(circles, route, moves, at + 1) }
  prove circles.links_to(route, route[at], next(at, route.size))
}

// Each step leads to an offer, and the first is the oldest.
spec fn Circles.has_offers(self, path: [Link]) -> Bool {
  every link in path { 0 <= path[0].to <= link.to < @seats.size }
}

// The path is the start of this route, and only waits for partners that the route has.
spec fn Circles.can_become(self, path: [Link], route: [Int], size: Int) -> Bool {
  @is_route(route) and route.size == size and path.size <= size and every at, link in path {
    link.to == route[at] and (not link.needs_partner or @has_partner(route, at))
  }
}

// The trade's seats are those of the route's offers, in the same order.
spec fn Circles.spells(self, route: [Int], trade: Trade) -> Bool {
  trade.seats.size == route.size
    and every at, offer in route { @seats.get(offer) == trade.seats[at] }
}

// The route's trade is listed, if it's allowed.
spec fn Circles.is_covered(self, route: [Int], shortlist: Shortlist) -> Bool {
  every trade: Trade {
    if @spells(route, trade) { shortlist.covers(trade) }
  }
}

proof fn stays_covered(circles: Circles, earlier: Shortlist, later: Shortlist) {
  require later.continues(earlier)
  claim every route: List<Int> {
    if circles.is_covered(route, earlier) { circles.is_covered(route, later) }
  }
}

spec fn Circles.shift_of(self, link: Link) -> Text? { @seats.get(link.to)?.shift }

spec fn Circles.visits(self, path: [Link], link: Link) -> Int {
  path.count(other => @shift_of(other) == @shift_of(link))
}

// What `missing_partners` counts, for a path of any length.
spec fn Circles.lacking(self, path: [Link]) -> Int {
  path.count(link => link.needs_partner and @visits(path, link) == 1)
}

// Each further step can be the partner of only one shift.
proof fn step_supplies_one_partner(circles: Circles, path: [Link], step: Link) {
  claim circles.lacking(path + [step]) >= circles.lacking(path) - 1

  longer = path + [step]

  prove every link in path {
    if circles.shift_of(step) == circles.shift_of(link) {
      circles.visits(path, link) == circles.visits(path, step)
    }
  }

  if circles.visits(path, step) == 1 {
    count_is_shared_out(
      path,
      link => link.needs_partner and circles.visits(path, link) == 1,
      link => link.needs_partner and circles.visits(longer, link) == 1,
      link => circles.shift_of(link) == circles.shift_of(step),
    )
  }
}

// So a route has a step left for each partner that its start still lacks.
proof fn partners_have_room(circles: Circles, path: [Link], route: [Int]) {
  decreases route.size - path.size
  claim if circles.can_become(path, route, route.size) {
    path.size + circles.lacking(path) <= route.size
  }

  if circles.can_become(path, route, route.size) {
    if path.size < route.size {
      step = Link { to: route[path.size], needs_partner: false }
      partners_have_room(circles, path + [step], route)
      step_supplies_one_partner(circles, path, step)
    }
  }
}

proof fn count_is_shared_out(
  path: [Link],
  whole: fn(Link) -> Bool,
  one: fn(Link) -> Bool,
  other: fn(Link) -> Bool,
) {
  require every link in path {
    if whole(link) { one(link) or other(link) }
  }

  claim path.count(whole) <= path.count(one) + path.count(other)

  if path.size > 0 {
    count_is_shared_out(path[..path.size - 1], whole, one, other)
  }
}
