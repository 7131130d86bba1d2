// Reads a trade from the command line, and a plan from its file, as wording.stet wrote them.
import shlex
import ./swaps/plan { Plan }
import ./swaps/roster { Seat }
import ./swaps/squad { Squad }
import ./swaps/trade { Trade, is_circle }

pub const trade_usage =
  "a trade is two or more different volunteers, each followed by the shift they give up"

pub fn read_trade(words: [Text]) -> Trade? {
  if words.size % 2 != 0 { return none }
  seats = words.chunks(2).map(pair => Seat { volunteer: pair[0], shift: pair[1] })
  if is_circle(seats) { Trade { seats } } else { none }
}

// Reads what `wording.arguments` wrote.
fn read_arguments(line: Str) -> Trade? {
  words = try shlex.split(line)
  read_trade(if words.first() == "--" { words[1..] } else { words[..] })
}

// The text reads as a line of `wording.moves`. Names can have any words in them, so a trade between
// the squad's volunteers might read that way too, and then it's a trade.
fn is_move(text: Str, squad: Squad) -> Bool {
  (_, some(shifts)) = text.cut_text(" gives up ") else return false
  is_trade = read_arguments(text) is some(trade)
    and trade.seats.all(seat => squad.qualifications.has(seat.volunteer))
  shifts.trim().contains(" and takes ") and not is_trade
}

pub data BadLine { line_number: Int, reason: Text }

const indent = ascii_set(" \t")

// A name that begins with a space or a # is quoted, so its trade is never taken for a comment.
pub fn read_plan(source: Str, squad: Squad) -> Plan fails BadLine {
  var trades = List<Trade>()
  for index, line in source.replace("\r\n", "\n").replace("\r", "\n").lines() {
    line_number = index + 1
    text = line.trim_start_chars(indent)
    if text.is_blank() or text.starts_with("#") { continue }

    if text == line {
      trades.push(read_arguments(line) else fail BadLine { line_number, reason: trade_usage })
    } else if not is_move(text, squad) {
      fail BadLine { line_number, reason: "it's indented; remove the indent, or begin it with #" }
    }
  }

  Plan { trades }
}
