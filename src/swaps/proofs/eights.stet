// An allowed circle of four that changes a crew twice is among the figure eights that are tried.
part of eights

// These are each offer's links, for circles of up to four.
spec fn are_all_links(links: [List<Link>], seats: [Seat], roster: Roster, squad: Squad) -> Bool {
  links.size == seats.size and every from, seat in seats {
    are_in_order(links[from], seats.size)
      and are_links_of(seat, links[from], seats, 4, roster, squad)
  }
}

spec fn Eights.has_eight(self, kind: Int, taken: Int) -> Bool {
  any mate: Int { @has_eight_with(kind, taken, mate) }
}

spec fn Eights.has_eight_with(self, kind: Int, taken: Int, mate: Int) -> Bool {
  any joiner: Int {
    any other: Int {
      @is_eight(joiner, taken, other, mate) and @kinds.get(joiner) == kind
    }
  }
}

// The four offers are linked in a figure eight, and each of its shifts would have its mix.
spec fn Eights.is_eight(self, joiner: Int, taken: Int, other: Int, mate: Int) -> Bool {
  @leads(joiner, taken)
    and @leads(taken, other)
    and @leads(other, mate)
    and @leads(mate, joiner)
    and @replaces_both(taken, mate, joiner, other)
    and (@replaces_both(other, joiner, taken, mate)
      or (@needs_no_partner(taken, other) and @needs_no_partner(mate, joiner)))
}

spec fn Eights.leads(self, from: Int, to: Int) -> Bool {
  @links.get(from) is some(links) and reaches(links, to)
}

// These are links from the offer, and include all of those whose offer has a link to `to`.
spec fn Eights.are_between(self, found: [Link], from: Int, to: Int) -> Bool {
  @links.get(from) is some(links)
    and (every link in found { links.has(link) })
    and every link in links {
      if @leads(link.to, to) { found.has(link) }
    }
}

spec fn Eights.needs_no_partner(self, from: Int, to: Int) -> Bool {
  @links.get(from) is some(links)
    and every link in links { link.to != to or not link.needs_partner }
}

// `a` and `b` are in one crew, which has its mix with people like `for_a` and `for_b` instead.
spec fn Eights.replaces_both(self, a: Int, b: Int, for_a: Int, for_b: Int) -> Bool {
  @are_mates(a, b)
    and @kinds.get(for_a) is some(like_a)
    and @kinds.get(for_b) is some(like_b)
    and @would_staff(a, b, like_a, like_b)
}

spec fn Eights.are_mates(self, a: Int, b: Int) -> Bool {
  a != b and @seats.get(a) is some(one) and @seats.get(b) is some(two) and one.shift == two.shift
}

spec fn Eights.would_staff(self, a: Int, b: Int, for_a: Int, for_b: Int) -> Bool {
  opaque
  @seats.get(a) is some(one)
    and @seats.get(b) is some(two)
    and @seats.get(for_a) is some(for_one)
    and @seats.get(for_b) is some(for_two)
    and @roster.shifts.get(one.shift) is some(shift)
    and mix.has_lineup(@squad, replaced(shift.crew, one, two, for_one, for_two), shift.needs)
}

spec fn Eights.are_right(self, answers: Answers) -> Bool {
  every question, answer in answers {
    answer or every a: Int {
      every b: Int {
        not (@asks(question, a, b) and @would_staff(a, b, question.2, question.3))
      }
    }
  }
}

// The question is about these two leaving, or their peers.
spec fn Eights.asks(self, question: (Int, Int, Int, Int), a: Int, b: Int) -> Bool {
  @are_mates(a, b) and @peers.get(a) == question.0 and @peers.get(b) == question.1
}

spec fn are_peers(peers: [Int], kinds: [Int], seats: [Seat]) -> Bool {
  peers.size == seats.size and kinds.size == seats.size and every offer, peer in peers {
    0 <= peer < seats.size
      and seats[peer].shift == seats[offer].shift
      and kinds[peer] == kinds[offer]
  }
}

spec fn Eights.is_complete(self) -> Bool {
  are_all_links(@links, @seats, @roster, @squad) and every seat, _ in @roster.offers {
    if @roster.is_in_play(seat) { @seats.has(seat) }
  }
}

proof fn joint_trade_is_eight(eights: Eights, joiner: Int, taken: Int) {
  require eights.is_complete(), 0 <= joiner < eights.seats.size, 0 <= taken < eights.seats.size

  spec seats = eights.seats

  claim if is_in_joint_trade(seats[joiner], seats[taken], 4, eights.roster, eights.squad) {
    eights.has_eight(eights.kinds[joiner], taken)
  }

  prove every trade: Trade {
    if trade.is_allowed(eights.roster, eights.squad)
        and trade.seats.size <= 4
        and trade.seats[0] == seats[joiner]
        and trade.seats[1] == seats[taken]
        and is_joint_at(trade, seats[taken]) {
      eights.has_eight(eights.kinds[joiner], taken)
    }
  } by {
    // Seats on one shift are never next to each other in the circle.
    prove every at, seat in trade.seats { trade.destination(at) != seat.shift }

    // So the only way to come to a shift twice is by the second and fourth of four seats.
    prove trade.seats.size == 4 and trade.seats[3].shift == trade.seats[1].shift
    prove seats.has(trade.seats[2]) and seats.has(trade.seats[3])
    other = seats.find(trade.seats[2]) else 0
    mate = seats.find(trade.seats[3]) else 0
    step_is_link(eights, trade, 0, joiner, taken)
    step_is_link(eights, trade, 1, taken, other)
    step_is_link(eights, trade, 2, other, mate)
    step_is_link(eights, trade, 3, mate, joiner)
    alike_people_will_do(eights, trade, 1, 3, taken, mate, joiner, other)
    if trade.seats[0].shift == trade.seats[2].shift {
      alike_people_will_do(eights, trade, 2, 0, other, joiner, taken, mate)
    }
  }
}

// Each move of an allowed circle has a link, which only needs a partner if the circle has one.
proof fn step_is_link(eights: Eights, trade: Trade, at: Int, from: Int, to: Int) {
  require eights.is_complete(), trade.is_allowed(eights.roster, eights.squad)
  require trade.seats.size == 4, 0 <= at < 4

  spec taken = trade.seats[if at == 3 { 0 } else { at + 1 }]

  require eights.seats.get(from) == trade.seats[at], eights.seats.get(to) == taken

  claim eights.leads(from, to) and (eights.needs_no_partner(from, to) or is_joint_at(trade, taken))

  allowed_move_may_keep_mix(trade, at, 4, eights.roster, eights.squad)
  only_change_decides_mix(trade, at, eights.roster, eights.squad)
}

// The trade changes a crew at these two of its seats, and people like those who join would do too.
proof fn alike_people_will_do(
  eights: Eights,
  trade: Trade,
  first: Int,
  second: Int,
  a: Int,
  b: Int,
  for_a: Int,
  for_b: Int,
) {
  require trade.is_allowed(eights.roster, eights.squad), trade.seats.size == 4
  require (first == 1 and second == 3) or (first == 2 and second == 0)
  require trade.seats[first].shift == trade.seats[second].shift
  require eights.seats.get(a) == trade.seats[first], eights.seats.get(b) == trade.seats[second]
  require eights.seats.get(for_a) == trade.seats[first - 1]
  require eights.seats.get(for_b) == trade.seats[first + 1]
  claim eights.replaces_both(a, b, for_a, for_b)

  seats = eights.seats
  id = seats[a].shift
  shift = eights.roster.shifts[id]
  prove every at, seat in trade.seats { trade.destination(at) != seat.shift }
  real = shift.crew.map(member => trade.successor(member, id))
  alike =
    replaced(shift.crew, seats[a], seats[b], seats[eights.kinds[for_a]], seats[eights.kinds[for_b]])
  prove every member in shift.crew {
    trade.successor(member, id)
      == if member == seats[a].volunteer {
        seats[for_a].volunteer
      } else if member == seats[b].volunteer {
        seats[for_b].volunteer
      } else {
        member
      }
  }

  mix.alike_people_have_lineup(eights.squad, real, alike, shift.needs, member => member)
}

// If a crew can lose offers `a` and `b`, it can lose their peers `c` and `d`.
proof fn peers_may_leave_instead(
  eights: Eights,
  a: Int,
  b: Int,
  c: Int,
  d: Int,
  for_a: Int,
  for_b: Int,
) {
  require eights.are_mates(a, b), eights.are_mates(c, d), eights.would_staff(a, b, for_a, for_b)
  require eights.peers[a] == eights.peers[c], eights.peers[b] == eights.peers[d]
  claim eights.would_staff(c, d, for_a, for_b)

  seats = eights.seats
  shift = eights.roster.shifts[seats[a].shift]
  prove seats[a].shift == seats[c].shift
    and eights.kinds[a] == eights.kinds[c]
    and eights.kinds[b] == eights.kinds[d]
  prove every need in shift.needs {
    eights.squad.holds(seats[a].volunteer, need) == eights.squad.holds(seats[c].volunteer, need)
      and eights.squad.holds(seats[b].volunteer, need)
        == eights.squad.holds(seats[d].volunteer, need)
  }

  prove seats[a] != seats[b] and seats[c] != seats[d]
  at_a = shift.crew.find(seats[a].volunteer) else 0
  at_b = shift.crew.find(seats[b].volunteer) else 0
  at_c = shift.crew.find(seats[c].volunteer) else 0
  at_d = shift.crew.find(seats[d].volunteer) else 0
  prove shift.crew[at_a] == seats[a].volunteer and shift.crew[at_b] == seats[b].volunteer
  prove shift.crew[at_c] == seats[c].volunteer and shift.crew[at_d] == seats[d].volunteer
  mix.alike_people_have_lineup(
    eights.squad,
    replaced(shift.crew, seats[a], seats[b], seats[for_a], seats[for_b]),
    replaced(shift.crew, seats[c], seats[d], seats[for_a], seats[for_b]),
    shift.needs,
    member => swapped(swapped(member, at_a, at_c), swapped(at_b, at_a, at_c), at_d),
  )
}

spec fn swapped(member: Int, one: Int, other: Int) -> Int {
  if member == one { other } else if member == other { one } else { member }
}
