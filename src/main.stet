// The command, which does all the reading, saving and printing for the library in swaps/.
import cli
import io
import system
import ./swaps/documents { Rules }
import ./swaps/roster { Roster, Seat }
import ./swaps/search
import ./swaps/trade { Refusal, Trade, is_circle }
import ./wording

claim never uses files except [files.read, save_trade]

// Finds and applies circles of shift trades.
type Command =
  | check(squad: cli.File, roster: cli.File)              // report short rests and missing mixes
  | list(squad: cli.File, roster: cli.File, ListOptions)  // list the possible trades, best first
  // make a trade, named as list prints it
  | apply(squad: cli.File, roster: cli.File, trade: List<Text>)

data ListOptions {
  max_people: search.CircleSize = search.default_max_people,  // the longest circle to search for
  top: Top = 20,                                              // how many trades to list
  all: Bool,                                                  // list every trade
}

type Top = Int where 1 <= it < Int.max_value()  // The search is asked for one more.

Command is cli.Cli

// A file that can't be read, understood or saved, or a command line that makes no sense.
type Unusable { message: Text }

fn load_rules(file: cli.File) -> Rules fails Unusable {
  source = read(file)
  documents.read_rules(source) catch e { fail mistake_in(file, e.reason) }
}

fn load_roster(file: cli.File, rules: Rules) -> Roster fails Unusable {
  source = read(file)
  documents.read_roster(source, rules) catch e { fail mistake_in(file, e.reason) }
}

fn read(file: cli.File) -> Text fails Unusable {
  io.read_text(file.path()) catch e { fail Unusable { message: "{e.unquoted()}" } }
}

fn mistake_in(file: cli.File, reason: Str) -> Unusable {
  Unusable { message: "{file.text()}: {reason}" }
}

fn check_roster(rules: Rules, roster_file: cli.File) -> u8 {
  roster = load_roster(roster_file, rules)
  faults = roster.faults(rules.squad)
  for fault in faults { Console.print(wording.fault(fault)) }
  warn_of_stale_offers(roster)
  if not faults.is_empty() { return 1 }

  Console.print("Everyone gets their rest, and every shift has its mix.")
  0
}

fn list_trades(rules: Rules, roster_file: cli.File, options: ListOptions) -> u8 {
  roster = load_roster(roster_file, rules)
  warn_of_faults(roster, rules)
  warn_of_stale_offers(roster)

  limit: search.Limit? = if options.all { none } else { options.top + 1 }
  trades = search.find_trades(roster, rules.squad, options.max_people, limit)
  shown = if options.all { trades[..] } else { trades.first_items(options.top) }
  for trade in shown {
    Console.print("{wording.arguments(trade)}\n{wording.moves(trade)}")
  }

  if trades.is_empty() {
    Console.print("No trade of up to {options.max_people} people is possible.")
  }

  if shown.size < trades.size {
    Console.print("There are more trades. Use --top or --all to see them.")
  }

  0
}

fn apply_trade(rules: Rules, roster_file: cli.File, trade: Trade) -> u8 {
  claim before Console.print(_) { save_trade returned _ }

  save_trade(rules, roster_file, trade) catch e {
    match e {
      Refusal(reason) => return report(1, "trade refused: {wording.refusal(reason)}")
      documents.Invalid(mistake) => fail mistake_in(roster_file, mistake.reason)
      io.Error(error) => fail Unusable { message: "{error.unquoted()}" }
    }
  }

  Console.print("Applied:\n{wording.moves(trade)}")
  0
}

// The trade is checked inside the update, so that another run can't spoil it before it's saved.
fn save_trade(rules: Rules, roster_file: cli.File, trade: Trade) {
  claim never uses files except [io.update]
  claim io.update.calls.size <= 1
  claim if succeeds { io.update returned _ }

  path = roster_file.path()
  io.update(path, contents => {
    // What's saved is what the library makes of this trade and the file's contents.
    claim if succeeds {
      contents is some(found)
        and found.utf8() is some(text)
        and result == documents.apply_trade(text, rules, trade).bytes
    }

    bytes = contents else fail io.error(path, :missing)
    source = bytes.utf8() else fail io.error(path, :not_utf8)
    documents.apply_trade(source, rules, trade).into_bytes()
  })
}

fn parse_trade(words: [Text]) -> Trade fails Unusable {
  usage = Unusable {
    message: "a trade is two or more different volunteers, each followed by the shift they give up",
  }

  if words.size % 2 != 0 { fail usage }
  seats = words.chunks(2).map(pair => Seat { volunteer: pair[0], shift: pair[1] })
  if not is_circle(seats) { fail usage }
  Trade { seats }
}

fn warn_of_faults(roster: Roster, rules: Rules) {
  count = roster.faults(rules.squad).size
  if count > 0 {
    io.print_error(
      "swaps: warning: the roster has {count.with_noun("fault", "faults")}; see `swaps check`"
    )
  }
}

fn warn_of_stale_offers(roster: Roster) {
  for seat in roster.stale_offers() {
    io.print_error("swaps: warning: {wording.stale_offer(seat)}")
  }
}

fn run(command: Command) -> u8 fails Unusable {
  claim if command is not :apply(_, _, _) { save_trade never called }

  match command {
    :check(squad, roster) => check_roster(load_rules(squad), roster)
    :list(squad, roster, options) => list_trades(load_rules(squad), roster, options)
    :apply(squad, roster, words) => apply_trade(load_rules(squad), roster, parse_trade(words))
  }
}

fn report(exit_code: u8, message: Str) -> u8 {
  io.report(exit_code, "swaps: {system.unquoted_line(message)}")
}

fn main() -> u8 {
  command = cli.read<Command>("swaps") catch e { return cli.report(e) }
  run(command) catch e { report(2, e.message) }
}
