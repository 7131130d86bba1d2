// Puts trades, plans, faults, stale offers and refusals into words for the coordinator.
// parsing.stet reads trades and plans back.
import shlex
import ./swaps/planner { Proposal }
import ./swaps/roster { Fault, Roster, Seat }
import ./swaps/trade { Refusal, Trade }

pub fn fault(found: Fault) -> Text {
  match found {
    :short_rest(volunteer, first, second) =>
      "{volunteer} has too little rest between {first} and {second}"
    :lacks_mix(shift) => "{shift} lacks its required mix"
  }
}

pub fn stale_offer(seat: Seat) -> Text { "{seat.volunteer} offers {seat.shift} but isn't on it" }

pub fn refusal(reason: Refusal) -> Text {
  match reason {
    :not_on_shift(seat) => "{seat.volunteer} isn't on {seat.shift}"
    :already_started(shift) => "{shift} has already started"
    :not_offered(seat) => "{seat.volunteer} hasn't offered {seat.shift}"
    :not_accepted(seat, wanted) => "{seat.volunteer} hasn't accepted {wanted} for {seat.shift}"
    :already_on_shift(seat) => "{seat.volunteer} is already on {seat.shift}"
    :would_leave(found) => "in the roster it would leave, {fault(found)}"
    :gives_up_twice(seat) => "{seat.volunteer} would give up {seat.shift} twice"
    :takes_twice(seat) => "{seat.volunteer} would take {seat.shift} twice"
  }
}

// A line for each volunteer.
pub fn moves(trade: Trade) -> Text {
  var lines = List<Text>()
  for at, seat in trade.seats {
    lines.push("  {seat.volunteer} gives up {seat.shift} and takes {trade.destination(at)}")
  }

  lines.join("\n")
}

// The words that name a trade on a command line. A number in a list wouldn't do, since it could
// mean another trade by the time it's used.
pub fn arguments(trade: Trade) -> Text {
  words =
    trade.seats.map(seat => "{shlex.quote(seat.volunteer)} {shlex.quote(seat.shift)}").join(" ")
  looks_like_option =
    trade.seats.any(seat => seat.volunteer.starts_with("-") or seat.shift.starts_with("-"))
  if looks_like_option { "-- {words}" } else { words }
}

// The lines that follow a plan's trades. They're comments, so that the plan can be read back.
pub fn plan_summary(proposal: Proposal, roster: Roster) -> Text {
  unserved = proposal.plan.unserved_offers(roster)
  var lines = unserved.map(seat => "# {seat.volunteer} keeps {seat.shift}")

  served = proposal.plan.served_count()
  lines.push("# Offers served: {served} of {served + unserved.size}")
  if not proposal.is_best {
    lines.push("# The search was cut short, so a better plan may exist.")
  }

  lines.join("\n")
}
