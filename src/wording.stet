// Puts trades, faults, stale offers and refusals into words for the coordinator, and reads
// trades back.
import shlex
import ./swaps/plan { Plan }
import ./swaps/roster { Fault, Seat }
import ./swaps/trade { Refusal, Trade, is_circle }

pub fn fault(found: Fault) -> Text {
  match found {
    :short_rest(volunteer, first, second) =>
      "{volunteer} has too little rest between {first} and {second}"
    :lacks_mix(shift) => "{shift} lacks its required mix"
  }
}

pub fn stale_offer(seat: Seat) -> Text { "{seat.volunteer} offers {seat.shift} but isn't on it" }

pub fn refusal(reason: Refusal) -> Text {
  match reason {
    :not_on_shift(seat) => "{seat.volunteer} isn't on {seat.shift}"
    :already_started(shift) => "{shift} has already started"
    :not_offered(seat) => "{seat.volunteer} hasn't offered {seat.shift}"
    :not_accepted(seat, wanted) => "{seat.volunteer} hasn't accepted {wanted} for {seat.shift}"
    :already_on_shift(seat) => "{seat.volunteer} is already on {seat.shift}"
    :would_leave(found) => "in the roster it would leave, {fault(found)}"
    :gives_up_twice(seat) => "{seat.volunteer} would give up {seat.shift} twice"
    :takes_twice(seat) => "{seat.volunteer} would take {seat.shift} twice"
  }
}

// A line for each volunteer.
pub fn moves(trade: Trade) -> Text {
  var lines = List<Text>()
  for at, seat in trade.seats {
    lines.push("  {seat.volunteer} gives up {seat.shift} and takes {trade.destination(at)}")
  }

  lines.join("\n")
}

// The words that name a trade on a command line. A number in a list wouldn't do, since it could
// mean another trade by the time it's used.
pub fn arguments(trade: Trade) -> Text {
  words =
    trade.seats.map(seat => "{shlex.quote(seat.volunteer)} {shlex.quote(seat.shift)}").join(" ")
  looks_like_option =
    trade.seats.any(seat => seat.volunteer.starts_with("-") or seat.shift.starts_with("-"))
  if looks_like_option { "-- {words}" } else { words }
}

pub const trade_usage =
  "a trade is two or more different volunteers, each followed by the shift they give up"

pub fn read_trade(words: [Text]) -> Trade? {
  if words.size % 2 != 0 { return none }
  seats = words.chunks(2).map(pair => Seat { volunteer: pair[0], shift: pair[1] })
  if is_circle(seats) { Trade { seats } } else { none }
}

// Reads what `arguments` wrote.
fn read_arguments(line: Str) -> Trade? {
  words = try shlex.split(line)
  read_trade(if words.first() == "--" { words[1..] } else { words[..] })
}

pub data NotATrade { line_number: Int }

// A name that begins with a space or a # is quoted, so its trade is never skipped.
pub fn read_plan(source: Str) -> Plan fails NotATrade {
  var trades = List<Trade>()
  for index, line in source.lines() {
    if line.is_blank() or line[0] is ' ' | '\t' | '#' { continue }
    trades.push(read_arguments(line) else fail NotATrade { line_number: index + 1 })
  }

  Plan { trades }
}
