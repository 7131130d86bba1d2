// An allowed circle of four that changes a crew twice is among the figure eights that are tried.
part of eights

// These are each offer's links, for circles of up to four.
spec fn are_all_links(links: [List<Link>], seats: [Seat], roster: Roster, squad: Squad) -> Bool {
  links.size == seats.size and every from, seat in seats {
    are_in_order(links[from], seats.size)
      and are_links_of(seat, links[from], seats, eight_size, roster, squad)
  }
}

spec fn Eights.has_eight(self, kind: Int, leaver: Int) -> Bool {
  any mate: Int { @has_eight_with(kind, leaver, mate) }
}

spec fn Eights.has_eight_with(self, kind: Int, leaver: Int, mate: Int) -> Bool {
  any joiner: Int {
    any partner: Int {
      @is_eight(joiner, leaver, partner, mate) and @kinds.get(joiner) == kind
    }
  }
}

// The four offers are linked in a figure eight, and each of its shifts would have its mix.
spec fn Eights.is_eight(self, joiner: Int, leaver: Int, partner: Int, mate: Int) -> Bool {
  @leads(joiner, leaver)
    and @leads(leaver, partner)
    and @leads(partner, mate)
    and @leads(mate, joiner)
    and @replaces_both(leaver, mate, joiner, partner)
    and (@replaces_both(partner, joiner, leaver, mate)
      or (@needs_no_partner(leaver, partner) and @needs_no_partner(mate, joiner)))
}

spec fn Eights.leads(self, from: Int, to: Int) -> Bool {
  @links.get(from) is some(links) and reaches(links, to)
}

// These are links from the offer, and include all of those whose offer has a link to `to`.
spec fn Eights.are_between(self, found: [Link], from: Int, to: Int) -> Bool {
  @links.get(from) is some(links)
    and (every link in found { links.has(link) })
    and every link in links {
      if @leads(link.to, to) { found.has(link) }
    }
}

spec fn Eights.needs_no_partner(self, from: Int, to: Int) -> Bool {
  @links.get(from) is some(links)
    and every link in links { link.to != to or not link.needs_partner }
}

// The leaver's and the mate's crew has its mix with people like the joiner and the partner instead.
spec fn Eights.replaces_both(self, leaver: Int, mate: Int, joiner: Int, partner: Int) -> Bool {
  @are_mates(leaver, mate)
    and @kinds.get(joiner) is some(joiner_kind)
    and @kinds.get(partner) is some(partner_kind)
    and @would_staff(leaver, mate, joiner_kind, partner_kind)
}

spec fn Eights.are_mates(self, leaver: Int, mate: Int) -> Bool {
  leaver != mate
    and @seats.get(leaver) is some(leaver_seat)
    and @seats.get(mate) is some(mate_seat)
    and leaver_seat.shift == mate_seat.shift
}

spec fn Eights.would_staff(self, leaver: Int, mate: Int, joiner: Int, partner: Int) -> Bool {
  opaque
  @seats.get(leaver) is some(leaver_seat)
    and @seats.get(mate) is some(mate_seat)
    and @seats.get(joiner) is some(joiner_seat)
    and @seats.get(partner) is some(partner_seat)
    and @roster.shifts.get(leaver_seat.shift) is some(shift)
    and mix.has_lineup(
      @squad,
      replaced(shift.crew, leaver_seat, mate_seat, joiner_seat, partner_seat),
      shift.needs,
    )
}

spec fn Eights.are_right(self, answers: Answers) -> Bool {
  every question, answer in answers {
    answer or every leaver: Int {
      every mate: Int {
        not (@asks(question, leaver, mate) and @would_staff(leaver, mate, question.2, question.3))
      }
    }
  }
}

// The question is about these two leaving, or their peers.
spec fn Eights.asks(self, question: (Int, Int, Int, Int), leaver: Int, mate: Int) -> Bool {
  @are_mates(leaver, mate) and @peers.get(leaver) == question.0 and @peers.get(mate) == question.1
}

spec fn are_peers(peers: [Int], kinds: [Int], seats: [Seat]) -> Bool {
  peers.size == seats.size and kinds.size == seats.size and every offer, peer in peers {
    0 <= peer < seats.size
      and seats[peer].shift == seats[offer].shift
      and kinds[peer] == kinds[offer]
  }
}

spec fn Eights.is_complete(self) -> Bool {
  are_all_links(@links, @seats, @roster, @squad) and every seat, _ in @roster.offers {
    if @roster.is_in_play(seat) { @seats.has(seat) }
  }
}

proof fn partner_is_in_eight(eights: Eights, joiner: Int, leaver: Int) {
  require eights.is_complete(), 0 <= joiner < eights.seats.size, 0 <= leaver < eights.seats.size

  spec seats = eights.seats

  claim if can_have_partner(seats[joiner], seats[leaver], eight_size, eights.roster, eights.squad) {
    eights.has_eight(eights.kinds[joiner], leaver)
  }

  prove every trade: Trade {
    if trade.is_allowed(eights.roster, eights.squad)
        and trade.seats.size <= eight_size
        and trade.seats[0] == seats[joiner]
        and trade.seats[1] == seats[leaver]
        and changes_crew_twice(trade, seats[leaver]) {
      eights.has_eight(eights.kinds[joiner], leaver)
    }
  } by {
    // Seats on one shift are never next to each other in the circle.
    prove every at, seat in trade.seats { trade.destination(at) != seat.shift }

    // So the only way to come to a shift twice is by the second and fourth of four seats.
    prove trade.seats.size == eight_size and trade.seats[3].shift == trade.seats[1].shift
    prove seats.has(trade.seats[2]) and seats.has(trade.seats[3])
    partner = seats.find(trade.seats[2]) else 0
    mate = seats.find(trade.seats[3]) else 0
    step_is_link(eights, trade, 0, joiner, leaver)
    step_is_link(eights, trade, 1, leaver, partner)
    step_is_link(eights, trade, 2, partner, mate)
    step_is_link(eights, trade, 3, mate, joiner)
    alike_people_will_do(eights, trade, 1, 3, leaver, mate, joiner, partner)
    if trade.seats[0].shift == trade.seats[2].shift {
      alike_people_will_do(eights, trade, 2, 0, partner, joiner, leaver, mate)
    }
  }
}

// Each move of an allowed circle has a link, which only needs a partner if the circle has one.
proof fn step_is_link(eights: Eights, trade: Trade, at: Int, from: Int, to: Int) {
  require eights.is_complete(), trade.is_allowed(eights.roster, eights.squad)
  require trade.seats.size == eight_size, 0 <= at < eight_size

  spec taken = trade.seats[if at == 3 { 0 } else { at + 1 }]

  require eights.seats.get(from) == trade.seats[at], eights.seats.get(to) == taken

  claim eights.leads(from, to)
    and (eights.needs_no_partner(from, to) or changes_crew_twice(trade, taken))

  allowed_move_may_keep_mix(trade, at, eight_size, eights.roster, eights.squad)
  only_change_decides_mix(trade, at, eights.roster, eights.squad)
}

// The trade changes a crew at these two of its seats, and people like those who join would do too.
proof fn alike_people_will_do(
  eights: Eights,
  trade: Trade,
  first: Int,
  second: Int,
  leaver: Int,
  mate: Int,
  joiner: Int,
  partner: Int,
) {
  require trade.is_allowed(eights.roster, eights.squad), trade.seats.size == eight_size
  require (first == 1 and second == 3) or (first == 2 and second == 0)
  require trade.seats[first].shift == trade.seats[second].shift
  require eights.seats.get(leaver) == trade.seats[first],
    eights.seats.get(mate) == trade.seats[second]
  require eights.seats.get(joiner) == trade.seats[first - 1]
  require eights.seats.get(partner) == trade.seats[first + 1]
  claim eights.replaces_both(leaver, mate, joiner, partner)

  seats = eights.seats
  id = seats[leaver].shift
  shift = eights.roster.shifts[id]
  prove every at, seat in trade.seats { trade.destination(at) != seat.shift }
  real = shift.crew.map(member => trade.successor(member, id))
  alike = replaced(
    shift.crew,
    seats[leaver],
    seats[mate],
    seats[eights.kinds[joiner]],
    seats[eights.kinds[partner]],
  )
  prove every member in shift.crew {
    trade.successor(member, id)
      == if member == seats[leaver].volunteer {
        seats[joiner].volunteer
      } else if member == seats[mate].volunteer {
        seats[partner].volunteer
      } else {
        member
      }
  }

  mix.alike_people_have_lineup(eights.squad, real, alike, shift.needs, member => member)
}

// If a crew can lose the leaver and the mate, it can lose their peers.
proof fn peers_may_leave_instead(
  eights: Eights,
  leaver: Int,
  mate: Int,
  leaver_peer: Int,
  mate_peer: Int,
  joiner: Int,
  partner: Int,
) {
  require eights.are_mates(leaver, mate),
    eights.are_mates(leaver_peer, mate_peer),
    eights.would_staff(leaver, mate, joiner, partner)
  require eights.peers[leaver] == eights.peers[leaver_peer],
    eights.peers[mate] == eights.peers[mate_peer]
  claim eights.would_staff(leaver_peer, mate_peer, joiner, partner)

  seats = eights.seats
  shift = eights.roster.shifts[seats[leaver].shift]
  prove seats[leaver].shift == seats[leaver_peer].shift
    and eights.kinds[leaver] == eights.kinds[leaver_peer]
    and eights.kinds[mate] == eights.kinds[mate_peer]
  prove every need in shift.needs {
    eights.squad.holds(seats[leaver].volunteer, need)
        == eights.squad.holds(seats[leaver_peer].volunteer, need)
      and eights.squad.holds(seats[mate].volunteer, need)
        == eights.squad.holds(seats[mate_peer].volunteer, need)
  }

  prove seats[leaver] != seats[mate] and seats[leaver_peer] != seats[mate_peer]
  at_leaver = shift.crew.find(seats[leaver].volunteer) else 0
  at_mate = shift.crew.find(seats[mate].volunteer) else 0
  at_leaver_peer = shift.crew.find(seats[leaver_peer].volunteer) else 0
  at_mate_peer = shift.crew.find(seats[mate_peer].volunteer) else 0
  prove shift.crew[at_leaver] == seats[leaver].volunteer
    and shift.crew[at_mate] == seats[mate].volunteer
  prove shift.crew[at_leaver_peer] == seats[leaver_peer].volunteer
    and shift.crew[at_mate_peer] == seats[mate_peer].volunteer
  mix.alike_people_have_lineup(
    eights.squad,
    replaced(shift.crew, seats[leaver], seats[mate], seats[joiner], seats[partner]),
    replaced(shift.crew, seats[leaver_peer], seats[mate_peer], seats[joiner], seats[partner]),
    shift.needs,
    member => swapped(
      swapped(member, at_leaver, at_leaver_peer),
      swapped(at_mate, at_leaver, at_leaver_peer),
      at_mate_peer,
    ),
  )
}

spec fn swapped(member: Int, one: Int, other: Int) -> Int {
  if member == one { other } else if member == other { one } else { member }
}
