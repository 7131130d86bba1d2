// Puts trades, faults, stale offers and refusals into words for the coordinator, and reads
// trades back.
import shlex
import ./swaps/plan { Plan }
import ./swaps/roster { Fault, Seat }
import ./swaps/squad { Squad }
import ./swaps/trade { Refusal, Trade, is_circle }

pub fn fault(found: Fault) -> Text {
  match found {
    :short_rest(volunteer, first, second) =>
      "{volunteer} has too little rest between {first} and {second}"
    :lacks_mix(shift) => "{shift} lacks its required mix"
  }
}

pub fn stale_offer(seat: Seat) -> Text { "{seat.volunteer} offers {seat.shift} but isn't on it" }

pub fn refusal(reason: Refusal) -> Text {
  match reason {
    :not_on_shift(seat) => "{seat.volunteer} isn't on {seat.shift}"
    :already_started(shift) => "{shift} has already started"
    :not_offered(seat) => "{seat.volunteer} hasn't offered {seat.shift}"
    :not_accepted(seat, wanted) => "{seat.volunteer} hasn't accepted {wanted} for {seat.shift}"
    :already_on_shift(seat) => "{seat.volunteer} is already on {seat.shift}"
    :would_leave(found) => "in the roster it would leave, {fault(found)}"
    :gives_up_twice(seat) => "{seat.volunteer} would give up {seat.shift} twice"
    :takes_twice(seat) => "{seat.volunteer} would take {seat.shift} twice"
  }
}

// A line for each volunteer.
pub fn moves(trade: Trade) -> Text {
  var lines = List<Text>()
  for at, seat in trade.seats {
    lines.push("  {seat.volunteer} gives up {seat.shift} and takes {trade.destination(at)}")
  }

  lines.join("\n")
}

// The words that name a trade on a command line. A number in a list wouldn't do, since it could
// mean another trade by the time it's used.
pub fn arguments(trade: Trade) -> Text {
  words =
    trade.seats.map(seat => "{shlex.quote(seat.volunteer)} {shlex.quote(seat.shift)}").join(" ")
  looks_like_option =
    trade.seats.any(seat => seat.volunteer.starts_with("-") or seat.shift.starts_with("-"))
  if looks_like_option { "-- {words}" } else { words }
}

pub const trade_usage =
  "a trade is two or more different volunteers, each followed by the shift they give up"

pub fn read_trade(words: [Text]) -> Trade? {
  if words.size % 2 != 0 { return none }
  seats = words.chunks(2).map(pair => Seat { volunteer: pair[0], shift: pair[1] })
  if is_circle(seats) { Trade { seats } } else { none }
}

// Reads what `arguments` wrote.
fn read_arguments(line: Str) -> Trade? {
  words = try shlex.split(line)
  read_trade(if words.first() == "--" { words[1..] } else { words[..] })
}

// The text reads as a line of `moves`. Names can have any words in them, so a trade between the
// squad's volunteers might read that way too, and then it's a trade.
fn is_move(text: Str, squad: Squad) -> Bool {
  (_, some(shifts)) = text.cut_text(" gives up ") else return false
  is_trade = read_arguments(text) is some(trade)
    and trade.seats.all(seat => squad.qualifications.has(seat.volunteer))
  shifts.trim().contains(" and takes ") and not is_trade
}

pub data BadLine { line_number: Int, reason: Text }

const indent = ascii_set(" \t")

// A name that begins with a space or a # is quoted, so its trade is never taken for a comment.
pub fn read_plan(source: Str, squad: Squad) -> Plan fails BadLine {
  var trades = List<Trade>()
  for index, line in source.replace("\r\n", "\n").replace("\r", "\n").lines() {
    line_number = index + 1
    text = line.trim_start_chars(indent)
    if text.is_blank() or text.starts_with("#") { continue }

    if text == line {
      trades.push(read_arguments(line) else fail BadLine { line_number, reason: trade_usage })
    } else if not is_move(text, squad) {
      fail BadLine { line_number, reason: "it's indented; remove the indent, or begin it with #" }
    }
  }

  Plan { trades }
}
