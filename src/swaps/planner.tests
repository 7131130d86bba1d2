import ./model { World, as_plan }
import ./search

fn expect_best_plan(world: World, max_people: Int) {
  expect best_plan(world.as_roster(), world.as_squad(), max_people)
    == Proposal { plan: as_plan(world.best_plan(max_people)), is_best: true }
}

type SmallCircle = Int where 2 <= it <= 4

test "the plan is the model's best" (seed: u64, max_people: SmallCircle) {
  expect_best_plan(each(World(seed), World.under_way(seed)), max_people)
}

test "it's the model's best with long circles too" {
  set_time_limit(120s)
  for seed in 0..150 {
    expect_best_plan(World(u64(seed)), 6)
    expect_best_plan(World.under_way(u64(seed)), 6)
  }
}

test "a plan that's cut short has listed trades, and serves as many as taking what fits" {
  var cut_short = 0
  for seed in 0..150 {
    world = World(u64(seed))
    (roster, squad) = (world.as_roster(), world.as_squad())
    listed = search.find_trades(roster, squad)
    at_least = world.first_come_plan(4).sum(circle => circle.size)
    best = best_plan(roster, squad).plan
    for effort in [0, 2000, 5000, 20_000, 50_000] {
      Proposal { plan, is_best } = best_plan(roster, squad, effort: effort)
      expect plan.trades == listed.filter(trade => plan.trades.has(trade))
      expect plan.served_count() >= at_least
      if is_best { expect plan == best } else { cut_short += 1 }
    }
  }

  expect 150 <= cut_short <= 600
}
