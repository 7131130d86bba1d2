// Decides whether a crew can fill all of a shift's positions, with nobody in two of them.
//
// Counting qualifications isn't enough, since the only driver may also be one of the only two
// medics. So this matches members to positions, by augmenting paths (Kuhn's algorithm). A member is
// an index into `crew`, and a position is an index into `needs`, which has its qualification.
import ./squad { Squad }

part proofs/mix

// A lineup gives each position a member of its own, who is qualified for it.
pub spec fn is_lineup(squad: Squad, crew: [Text], needs: [Text], lineup: [Int]) -> Bool {
  lineup.size == needs.size
    and lineup.all_distinct(member => member)
    and every position, member in lineup {
      0 <= member < crew.size and squad.holds(crew[member], needs[position])
    }
}

pub spec fn has_lineup(squad: Squad, crew: [Text], needs: [Text]) -> Bool {
  any lineup: List<Int> { is_lineup(squad, crew, needs, lineup) }
}

pub fn has_mix(squad: Squad, crew: [Text], needs: [Text]) -> Bool {
  claim result == has_lineup(squad, crew, needs)

  var posts: List<Int?> = List.filled(crew.size, none)
  for position in 0..needs.size {
    invariant every other in 0..needs.size {
      headcount(posts, other) == if other < position { 1 } else { 0 }
    }

    var asked = List.filled(crew.size, false)
    if not fill(squad, crew, needs, position, edit posts, edit asked) {
      prove every lineup: List<Int> { not is_lineup(squad, crew, needs, lineup) } by {
        dead_end_has_no_lineup(squad, crew, needs, position, posts, asked, lineup)
      }

      return false
    }
  }

  proof full_posts_give_lineup(squad, crew, needs, posts)
  true
}

// Gives `position` one more member, who is either free or can be relieved by someone else.
// `posts` has each member's position so far, and `asked` marks those whom this search has tried.
fn fill(
  squad: Squad,
  crew: [Text],
  needs: [Text],
  position: Int,
  edit posts: List<Int?>,
  edit asked: List<Bool>,
) -> Bool {
  proved require 0 <= position < needs.size and asked.size == crew.size
  proved require are_qualified(squad, crew, needs, posts)
  claim are_qualified(squad, crew, needs, posts) and asked.size == crew.size
  claim every member in 0..crew.size {
    if (old asked)[member] { asked[member] and posts[member] == (old posts)[member] }
  }

  claim if result {
    every other in 0..needs.size {
      headcount(posts, other) == headcount(old posts, other) + if other == position { 1 } else { 0 }
    }
  }

  claim if not result {
    posts == old posts
      and is_exhausted(squad, crew, needs[position], asked)
      and every member in 0..crew.size {
        if asked[member] and not (old asked)[member] {
          is_tied_down(squad, crew, needs, posts[member], asked)
        }
      }
  }

  // Moving the others about only as a last resort keeps a large crew quick.
  for member, volunteer in crew {
    if posts[member] is none and not asked[member] and squad.holds(volunteer, needs[position]) {
      posts[member] = position
      return true
    }
  }

  for member, volunteer in crew {
    invariant every other in 0..crew.size {
      if (old asked)[other] { asked[other] }
    }

    // Nobody who has been asked in vain can be relieved, which is why nobody is asked twice.
    invariant every other in 0..crew.size {
      if asked[other] and not (old asked)[other] {
        is_tied_down(squad, crew, needs, posts[other], asked)
      }
    }

    if asked[member] or not squad.holds(volunteer, needs[position]) { continue }
    asked[member] = true
    if posts[member] is some(post) and not fill(squad, crew, needs, post, edit posts, edit asked) {
      continue
    }

    posts[member] = position
    return true
  }

  false
}
