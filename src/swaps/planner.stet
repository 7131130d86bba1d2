// Chooses the best plan from the trades that a roster allows.
import ./circles { Circles }
import ./draft { Draft, circles_of }
import ./exact { Exact }
import ./improve { improved }
import ./listing { Listing }
import ./plan { Plan }
import ./roster { Roster }
import ./search { CircleSize, default_max_people }
import ./squad { Squad }

pub data Proposal {
  plan: Plan,     // with its trades in the order of `find_trades`
  is_best: Bool,  // false if the search was cut short
}

// How many steps the exact search may take, at a few nanoseconds each. The other parts of the
// search get limits in proportion.
pub const default_effort = 400_000_000

// Makes the best plan that's allowed from the trades that `find_trades` lists. The better of two
// plans serves more offers, or else the oldest offer that only one of them serves, or else has the
// first trade that only one of them has.
//
// A search that's cut short still serves as many offers as going down the list, and keeping each
// trade that fits.
pub fn best_plan(
  roster: Roster,
  squad: Squad,
  max_people: CircleSize = default_max_people,
  effort: Size = default_effort,
) -> Proposal {
  claim result.plan.is_allowed(roster, squad)

  circles = Circles(roster, squad, max_people)
  blank = Draft(circles, roster, squad)
  var listing = Listing(circles, blank), draft = copy blank
  listing.add_what_fits(edit draft)

  pool = listing.pool(effort / 2000, effort / 2)
  var exact = Exact(pool.circles, draft.moves, blank, effort)
  is_best = pool.is_whole and exact.finishes()
  moves = if is_best { exact.best } else { improved(pool.circles, exact.best, blank, effort / 4) }
  plan = Plan { trades: circles_of(moves).map(circle => circles.trade(circle)) }
  if plan.refusal(roster, squad) is not none { panic("the search made a plan that isn't allowed") }
  Proposal { plan, is_best }
}
