import ./draft { circles_of }
import ./model { World, as_plan }
import ./search
import ./trade { Trade }

fn as_trades(found: [List<Int>], circles: Circles) -> List<Trade> {
  found.map(circle => circles.trade(circle))
}

test "a whole pool is what find_trades lists, and one that's cut short says so" {
  for seed in 0..400 {
    world = World(u64(seed))
    (roster, squad) = (world.as_roster(), world.as_squad())
    circles = Circles(roster, squad, 2 + seed % 6)
    listed = search.find_trades(roster, squad, circles.max_people)
    var listing = Listing(circles, Draft(circles, roster, squad))
    whole = listing.pool(listed.size, Int.max_value())
    expect whole.is_whole and as_trades(whole.circles, circles) == listed

    for pool in [listing.pool(listed.size / 2, Int.max_value()), listing.pool(listed.size, 300)] {
      trades = as_trades(pool.circles, circles)
      expect trades == if pool.is_whole { listed } else { listed.filter(one => trades.has(one)) }
    }
  }
}

test "adding what fits agrees with the model" {
  for seed in 0..400 {
    world = World(u64(seed))
    (roster, squad) = (world.as_roster(), world.as_squad())
    circles = Circles(roster, squad, 4)
    var draft = Draft(circles, roster, squad)
    var listing = Listing(circles, draft)
    listing.add_what_fits(edit draft)
    expect as_trades(circles_of(draft.moves), circles) == as_plan(world.first_come_plan(4)).trades
  }
}
