// Chooses the best plan from the trades that a roster allows.
import ./circles { Circles }
import ./draft { Draft, circles_of }
import ./exact { Exact }
import ./improve { improved }
import ./listing { Listing }
import ./plan { Plan }
import ./roster { Roster }
import ./search { CircleSize, default_max_people }
import ./squad { Squad }

pub data Proposal {
  plan: Plan,     // with its trades in the order of `find_trades`
  is_best: Bool,  // false if the search was cut short
}

// How much work the exact search may do, in the units of work.stet, at a few nanoseconds each. The
// other parts of the search get limits in proportion.
pub const default_effort = 400_000_000

// How many trades the pool has room for. The exact search can go through all of them at each choice
// that it makes, at about ten units a trade, so this leaves it some 200 choices. It would seldom
// finish with more trades, and they'd take more memory.
fn pool_room(effort: Size) -> Int { effort / 2000 }

// Collecting the pool has a limit of its own, since a roster can have many dead ends and few
// trades. It only prepares for the exact search, so it gets less than that does.
fn pool_effort(effort: Size) -> Int { effort / 2 }

// Improving a plan nearly always uses all that it's given, and most of its gains come early. On
// drawn years, four times as much added a second or so, and at most a few percent more offers.
fn improving_effort(effort: Size) -> Int { effort / 4 }

// Makes the best plan that's allowed from the trades that `find_trades` lists. The better of two
// plans serves more offers, or else the oldest offer that only one of them serves, or else has the
// first trade that only one of them has.
//
// A search that's cut short still serves as many offers as going down the list, and keeping each
// trade that fits.
pub fn best_plan(
  roster: Roster,
  squad: Squad,
  max_people: CircleSize = default_max_people,
  effort: Size = default_effort,
) -> Proposal {
  claim result.plan.is_allowed(roster, squad)

  circles = Circles(roster, squad, max_people)
  blank = Draft(circles, roster, squad)
  var listing = Listing(circles, blank), draft = copy blank
  listing.add_what_fits(edit draft)

  pool = listing.pool(pool_room(effort), pool_effort(effort))
  var exact = Exact(pool.circles, draft.moves, blank, effort)
  is_best = pool.is_whole and exact.finishes()
  moves = if is_best {
    exact.best
  } else {
    improved(pool.circles, exact.best, blank, improving_effort(effort))
  }

  plan = Plan { trades: circles_of(moves).map(circle => circles.trade(circle)) }
  if plan.refusal(roster, squad) is not none { panic("the search made a plan that isn't allowed") }
  Proposal { plan, is_best }
}
