part of mix

// How many members have this position.
spec fn headcount(posts: [Int?], position: Int) -> Int { posts.count_of(position) }

// Every member who has a position is qualified for it.
spec fn are_qualified(squad: Squad, crew: [Text], needs: [Text], posts: [Int?]) -> Bool {
  posts.size == crew.size and every member, post in posts {
    if post is some(position) {
      0 <= position < needs.size and squad.holds(crew[member], needs[position])
    }
  }
}

// Everyone with this qualification has been asked.
spec fn is_exhausted(squad: Squad, crew: [Text], need: Text, asked: [Bool]) -> Bool {
  asked.size == crew.size and every member in 0..crew.size {
    if squad.holds(crew[member], need) { asked[member] }
  }
}

// The member has a position, and everyone who could relieve them has been asked.
spec fn is_tied_down(squad: Squad, crew: [Text], needs: [Text], post: Int?, asked: [Bool]) -> Bool {
  post is some(position)
    and 0 <= position < needs.size
    and is_exhausted(squad, crew, needs[position], asked)
}

proof fn full_posts_give_lineup(squad: Squad, crew: [Text], needs: [Text], posts: [Int?]) {
  require are_qualified(squad, crew, needs, posts)
  require every position in 0..needs.size { headcount(posts, position) == 1 }
  claim has_lineup(squad, crew, needs)

  lineup = range_list(0, needs.size).map(position => posts.find(position) else 0)
  prove every position, member in lineup { 0 <= member < posts.size and posts[member] == position }
}

// Hall's argument: the members who were asked are the only ones who can fill their own positions
// and the open one, which is one position too many for them.
proof fn dead_end_has_no_lineup(
  squad: Squad,
  crew: [Text],
  needs: [Text],
  open: Int,
  posts: [Int?],
  asked: [Bool],
  lineup: [Int],
) {
  require are_qualified(squad, crew, needs, posts), 0 <= open < needs.size
  require is_exhausted(squad, crew, needs[open], asked)
  require headcount(posts, open) == 0,
    every position in 0..needs.size { headcount(posts, position) <= 1 }
  require every member in 0..crew.size {
    if asked[member] { is_tied_down(squad, crew, needs, posts[member], asked) }
  }

  claim not is_lineup(squad, crew, needs, lineup)

  if is_lineup(squad, crew, needs, lineup) {
    prove every a in 0..crew.size {
      every b in 0..a { posts[a] is none or posts[a] != posts[b] }
    } by {
      if posts[a] is some(position) { prove headcount(posts, position) <= 1 }
    }

    pigeonhole_in_range(
      range_list(0, crew.size + 1),
      member => stand_in(open, posts, asked, lineup, member),
      0,
      crew.size,
    )
  }
}

// Who the lineup puts in the position of a member who was asked. One extra member stands for the
// open position, and those who weren't asked stand for themselves.
spec fn stand_in(open: Int, posts: [Int?], asked: [Bool], lineup: [Int], member: Int) -> Int {
  if not (0 <= member < posts.size and member < asked.size) { return lineup.get(open) else member }
  if asked[member] and posts[member] is some(post) { lineup.get(post) else member } else { member }
}

// A crew that has its mix has someone for each position, and so does any group that it's part of.
internal proof fn more_people_have_lineup(
  squad: Squad,
  crew: [Text],
  group: [Text],
  needs: [Text],
) {
  require has_lineup(squad, crew, needs), crew.all_distinct(member => member)
  require every member in crew { group.has(member) }
  claim crew.size >= needs.size and has_lineup(squad, group, needs)

  prove every lineup: List<Int> {
    if is_lineup(squad, crew, needs, lineup) {
      crew.size >= needs.size and has_lineup(squad, group, needs)
    }
  } by {
    pigeonhole_in_range(lineup, member => member, 0, crew.size)
    prove is_lineup(squad, group, needs, lineup.map(member => group.find(crew[member]) else 0))
  }
}

// Only the qualifications that are needed matter, and not who holds them, or in which order.
internal proof fn alike_people_have_lineup(
  squad: Squad,
  crew: [Text],
  alike: [Text],
  needs: [Text],
  place: fn(Int) -> Int,
) {
  require has_lineup(squad, crew, needs)
  require every member in 0..crew.size {
    0 <= place(member) < alike.size
      and (every other in 0..member { place(other) != place(member) })
      and every need in needs {
        squad.holds(crew[member], need) == squad.holds(alike[place(member)], need)
      }
  }

  claim has_lineup(squad, alike, needs)

  prove every lineup: List<Int> {
    if is_lineup(squad, crew, needs, lineup) { has_lineup(squad, alike, needs) }
  } by {
    prove is_lineup(squad, alike, needs, lineup.map(place))
  }
}
