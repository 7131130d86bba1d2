import ./circles { Circles }
import ./listing { Listing }
import ./model { World }
import ./plan { Plan }

test "an improved plan is allowed, and nearly always serves as many as the best" {
  var behind_at_first = 0, behind_at_last = 0
  for seed in 0..300 {
    world = World(u64(seed))
    (roster, squad) = (world.as_roster(), world.as_squad())
    circles = Circles(roster, squad, 4)
    blank = Draft(circles, roster, squad)
    var listing = Listing(circles, blank), draft = copy blank
    listing.add_what_fits(edit draft)

    moves = improved(listing.pool(1000, Int.max_value()).circles, draft.moves, blank, 20_000)
    plan = Plan { trades: circles_of(moves).map(circle => circles.trade(circle)) }
    expect plan.refusal(roster, squad) is none
    expect plan.served_count() > draft.served or moves == draft.moves

    most = world.best_plan(4).sum(circle => circle.size)
    if draft.served < most { behind_at_first += 1 }
    if plan.served_count() < most { behind_at_last += 1 }
  }

  expect behind_at_first >= 30 and behind_at_last <= 2
}
