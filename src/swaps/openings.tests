import random
import ./draft { circles_of }
import ./listing { Listing }
import ./plan { Plan }
import ./roster { Roster }
import ./samples { roster_of, shift_at, squad_of }
import ./search
import ./squad { Squad }
import ./trade { Trade }

// The model's crews are too small for many figure eights. These are larger, and have people to
// spare as often as they fall short.
fn drawn_roster(seed: Int) -> (Roster, Squad) {
  var rng = random.new(u64(seed)), offers = List<Text>()
  people = List.filled_by(14, person => "p{person}")
  ids = List.filled_by(3 + seed % 4, day => "d{day}")
  held = people.map(name => "{name} {rng.sample(["a", "b", "c"], 1 + rng.below(4) / 3).join(" ")}")
  shifts = List.filled_by(ids.size, day => {
    crew = rng.sample(people, 3 + rng.below(3))
    for name in crew {
      offers.push("{name} {ids[day]} {rng.sample(ids, 2).join(" ")}")
    }

    needs = List.filled_by(1 + rng.below(3), _ => ["a", "b", "c"][rng.below(3)])
    shift_at(ids[day], 24 * day - rng.below(3), needs.join(" "), crew.join(" "))
  })

  rng.shuffle(edit offers)
  (roster_of(shifts, offers.map(offer => offer[..])), squad_of(held.map(line => line[..])))
}

test "adding what fits keeps the same figure eights as going down the list" {
  set_time_limit(120s)
  var shift_counts = List<Int>()
  for seed in 0..8000 {
    (roster, squad) = drawn_roster(seed)
    circles = Circles(roster, squad, 4 + seed % 5 / 4)
    var kept = List<Trade>()
    for trade in search.find_trades(roster, squad, circles.max_people) {
      if Plan { trades: kept + [trade] }.refusal(roster, squad) is none { kept.push(trade) }
    }

    var draft = Draft(circles, roster, squad)
    var listing = Listing(circles, draft)
    listing.add_what_fits(edit draft)
    expect circles_of(draft.moves).map(circle => circles.trade(circle)) == kept

    for trade in kept {
      if trade.seats.size == 4 {
        shift_counts.push(Set.of(trade.seats.map(seat => seat.shift)).size)
      }
    }
  }

  expect [2, 3].all(shifts => shift_counts.count(count => count == shifts) >= 50)
}
