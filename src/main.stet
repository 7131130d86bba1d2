// The command, which does all the reading, saving and printing for the library in swaps/. Each
// subcommand has a function that's named for it, such as `run_list`.
import cli
import io
import system
import time
import ./parsing
import ./swaps/documents { Rules }
import ./swaps/plan { Plan }
import ./swaps/planner
import ./swaps/roster { Roster }
import ./swaps/search
import ./swaps/trade { Refusal, Trade }
import ./wording

claim never uses files except [files.read, update_roster_file]

// Finds and applies circles of shift trades.
type Command =
  | check(squad: cli.File, roster: cli.File)              // report short rests and missing mixes
  | list(squad: cli.File, roster: cli.File, ListOptions)  // list the possible trades, best first
  // choose the trades that serve most offers
  | plan(squad: cli.File, roster: cli.File, PlanOptions)
  // make a trade, named as list prints it
  | apply(squad: cli.File, roster: cli.File, trade: List<Text>, ApplyOptions)
  // make all the trades in a file, or none
  | apply_plan(squad: cli.File, roster: cli.File, plan: cli.File, ApplyOptions)

data ListOptions {
  max_people: search.CircleSize = search.default_max_people,  // the longest circle to search for
  top: Top = 20,  // how many trades to list
  all: Bool,  // list every trade
  now: Time?,  // leave out the shifts that have started by then
}

data PlanOptions {
  max_people: search.CircleSize = search.default_max_people,  // the longest circle to search for
  now: Time?,  // leave out the shifts that have started by then
}

data ApplyOptions {
  now: Time?,  // refuse to trade a shift that has started by then
}

type Top = Int where 1 <= it < Int.max_value()  // The search is asked for one more.

// This reads just what the roster's times do. A Moment would also take years such as +002027.
type Time = time.Timestamp

Command is cli.Cli
ListOptions is cli.Cli { now as "--now TIME" }
PlanOptions is cli.Cli { now as "--now TIME" }
ApplyOptions is cli.Cli { now as "--now TIME" }

// A file that can't be read, understood or saved, or a command line that makes no sense.
type Unusable { message: Text }

fn load_rules(file: cli.File) -> Rules fails Unusable {
  source = read(file)
  documents.read_rules(source) catch e { fail mistake_in(file, e.reason) }
}

fn load_roster(file: cli.File, rules: Rules, now: Moment? = none) -> Roster fails Unusable {
  source = read(file)
  documents.read_roster(source, rules, now) catch e { fail mistake_in(file, e.reason) }
}

fn read(file: cli.File) -> Text fails Unusable {
  io.read_text(file.path()) catch e { fail Unusable { message: "{e.unquoted()}" } }
}

fn mistake_in(file: cli.File, reason: Str) -> Unusable {
  Unusable { message: "{file.text()}: {reason}" }
}

// The warnings help to explain a search that finds less than was hoped for.
fn load_roster_and_warn(file: cli.File, rules: Rules, now: Moment?) -> Roster fails Unusable {
  roster = load_roster(file, rules, now)
  warn_of_faults(roster, rules)
  warn_of_stale_offers(roster)
  roster
}

fn warn_of_faults(roster: Roster, rules: Rules) {
  count = roster.faults(rules.squad).size
  if count > 0 {
    io.print_error(
      "swaps: warning: the roster has {count.with_noun("fault", "faults")}; see `swaps check`"
    )
  }
}

fn warn_of_stale_offers(roster: Roster) {
  for seat in roster.stale_offers() {
    io.print_error("swaps: warning: {wording.stale_offer(seat)}")
  }
}

fn print_trades(trades: [Trade]) {
  for trade in trades {
    Console.print("{wording.arguments(trade)}\n{wording.moves(trade)}")
  }
}

fn run_check(rules: Rules, roster_file: cli.File) -> u8 {
  roster = load_roster(roster_file, rules)
  faults = roster.faults(rules.squad)
  for fault in faults { Console.print(wording.fault(fault)) }
  warn_of_stale_offers(roster)
  if not faults.is_empty() { return 1 }

  Console.print("Everyone gets their rest, and every shift has its mix.")
  0
}

fn run_list(rules: Rules, roster_file: cli.File, options: ListOptions) -> u8 {
  roster = load_roster_and_warn(roster_file, rules, options.now?.moment())
  limit: search.Limit? = if options.all { none } else { options.top + 1 }
  trades = search.find_trades(roster, rules.squad, options.max_people, limit)
  shown = if options.all { trades[..] } else { trades.first_items(options.top) }
  print_trades(shown)

  if trades.is_empty() {
    Console.print("No trade of up to {options.max_people} people is possible.")
  }

  if shown.size < trades.size {
    Console.print("There are more trades. Use --top or --all to see them.")
  }

  0
}

fn run_plan(rules: Rules, roster_file: cli.File, options: PlanOptions) -> u8 {
  roster = load_roster_and_warn(roster_file, rules, options.now?.moment())
  proposal = planner.best_plan(roster, rules.squad, options.max_people)
  print_trades(proposal.plan.trades)
  Console.print(wording.plan_summary(proposal, roster))
  0
}

// A single trade is made as a plan of one, so that there's just one way to change the roster file.
fn run_apply(rules: Rules, roster_file: cli.File, words: [Text], now: Moment?) -> u8 {
  trade = parsing.read_trade(words) else fail Unusable { message: parsing.trade_usage }
  save_and_report(rules, roster_file, Plan { trades: [trade] }, now, "trade")
}

fn run_apply_plan(
  squad_file: cli.File,
  roster_file: cli.File,
  plan_file: cli.File,
  now: Moment?,
) -> u8 {
  source = read(plan_file)
  rules = load_rules(squad_file)
  plan = parsing.read_plan(source, rules.squad) catch e {
    fail mistake_in(plan_file, "line {e.line_number}: {e.reason}")
  }

  if not plan.trades.is_empty() {
    return save_and_report(rules, roster_file, plan, now, "plan")
  }

  _ = load_roster(roster_file, rules)
  Console.print("Nothing to apply.")
  0
}

// Makes the plan's trades, and prints either their moves or the refusal, which calls it a `noun`.
fn save_and_report(rules: Rules, roster_file: cli.File, plan: Plan, now: Moment?, noun: Str) -> u8 {
  claim before Console.print(_) { update_roster_file returned _ }

  update_roster_file(rules, roster_file, plan, now) catch e {
    match e {
      Refusal(reason) => return report(1, "{noun} refused: {wording.refusal(reason)}")
      documents.Invalid(mistake) => fail mistake_in(roster_file, mistake.reason)
      io.Error(error) => fail Unusable { message: "{error.unquoted()}" }
    }
  }

  Console.print("Applied:\n{plan.trades.map(wording.moves).join("\n")}")
  0
}

// The plan is checked inside the update, so that another run can't spoil it before it's saved.
fn update_roster_file(rules: Rules, roster_file: cli.File, plan: Plan, now: Moment?) {
  claim never uses files except [io.update]
  claim io.update.calls.size <= 1
  claim if succeeds { io.update returned _ }

  path = roster_file.path()
  io.update(path, contents => {
    // What's saved is what the library makes of this plan, the time and the file's contents.
    claim if succeeds {
      contents is some(found)
        and found.utf8() is some(text)
        and result == documents.apply_plan(text, rules, plan, now).bytes
    }

    bytes = contents else fail io.error(path, :missing)
    source = bytes.utf8() else fail io.error(path, :not_utf8)
    documents.apply_plan(source, rules, plan, now).into_bytes()
  })
}

fn run(command: Command) -> u8 fails Unusable {
  claim if command is not (:apply(_, _, _, _) | :apply_plan(_, _, _, _)) {
    update_roster_file never called
  }

  claim update_roster_file.calls.size <= 1
  claim before update_roster_file(_, _, plan, _) { not plan.trades.is_empty() }

  // What's saved is judged at the time that was given.
  claim before update_roster_file(_, _, _, now) {
    command is (:apply(_, _, _, options) | :apply_plan(_, _, _, options))
      and now == options.now?.moment()
  }

  // A plan can be slow to arrive, so it's judged by rules that were loaded once all of it had.
  claim before update_roster_file(rules, _, _, _) { last load_rules returned rules }
  claim before load_rules(_) {
    if command is :apply_plan(_, _, plan_file, _) { read(plan_file) returned _ }
  }

  match command {
    :check(squad, roster) => run_check(load_rules(squad), roster)
    :list(squad, roster, options) => run_list(load_rules(squad), roster, options)
    :plan(squad, roster, options) => run_plan(load_rules(squad), roster, options)
    :apply(squad, roster, words, options) =>
      run_apply(load_rules(squad), roster, words, options.now?.moment())
    :apply_plan(squad, roster, plan, options) =>
      run_apply_plan(squad, roster, plan, options.now?.moment())
  }
}

fn report(exit_code: u8, message: Str) -> u8 {
  io.report(exit_code, "swaps: {system.unquoted_line(message)}")
}

fn main() -> u8 {
  command = cli.read<Command>("swaps") catch e { return cli.report(e) }
  run(command) catch e { report(2, e.message) }
}
