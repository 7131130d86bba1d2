// The helpers for the command's tests, which are in commands/, with a file for each subject. They
// run the real main on a simulated machine, which starts with the files in example/.
import server/scenarios { CommandResult, read_file, run_command, write_file }
import ./swaps/samples { example_roster, example_squad }

pub fn with_example(scene: fn()) {
  scenarios.run(
    main,
    autostart: false,
    files: [("squad", example_squad), ("roster", example_roster)],
    scene,
  )
}

pub const apply_swap = "apply squad roster Dee fri-night Gus wed-day"

// Unless the plan is applied, this also checks that the roster is as it was.
pub fn apply_lines(plan: Str, options: Str = "") -> CommandResult {
  before = read_file("roster")
  write_file("plan", plan)
  ran = run_command("apply-plan squad roster plan {options}")
  if not ran.stdout.starts_with("Applied:") { expect read_file("roster") == before }
  ran
}

pub fn listed_trades() -> List<Text> { unindented(run_command("list squad roster").stdout) }

pub fn unindented(text: Str) -> List<Text> {
  text.lines().filter(line => not line.starts_with(" ")).map(line => "{line}")
}

fn saved_roster() -> Roster {
  source = read_file("roster") else panic("there's a roster file")
  documents.read_roster(source, documents.read_rules(example_squad))
}

pub fn saved_offers() -> List<Text> {
  saved_roster().offers.map((seat, _) => "{seat.volunteer} {seat.shift}")
}

pub fn saved_crews() -> List<Text> {
  saved_roster().shifts.map((id, shift) => "{id} {shift.crew.join(" ")}")
}

// What's printed when the trades of this listing are applied.
pub fn applied(listing: Str) -> CommandResult {
  moves = listing.lines().filter(line => line.starts_with(" "))
  CommandResult { stdout: "Applied:\n{moves.join("\n")}\n" }
}

pub fn nothing_to_apply() -> CommandResult { CommandResult { stdout: "Nothing to apply.\n" } }

// `noun` is "trade" or "plan".
pub fn refused(noun: Str, reason: Str) -> CommandResult {
  CommandResult { exit_code: 1, stderr: "swaps: {noun} refused: {reason}\n" }
}

pub fn unusable(message: Str) -> CommandResult {
  CommandResult { exit_code: 2, stderr: "swaps: {message}\n" }
}

// Cy and Fay would swap too, but Fay also works fri-night.
pub const drivers_swap = """
  Dee fri-night Gus wed-day
    Dee gives up fri-night and takes wed-day
    Gus gives up wed-day and takes fri-night

  """

pub const circle = """
  Ann mon-day Bob wed-day Cy fri-day
    Ann gives up mon-day and takes wed-day
    Bob gives up wed-day and takes fri-day
    Cy gives up fri-day and takes mon-day

  """

pub const example_plan = "{drivers_swap}{circle}# Fay keeps mon-day\n# Offers served: 5 of 6\n"

pub const what_a_trade_is =
  "a trade is two or more different volunteers, each followed by the shift they give up"

pub const stale_warnings = [
  "swaps: warning: Gus offers fri-night but isn't on it\n",
  "swaps: warning: Gus offers fri-day but isn't on it\n",
  "swaps: warning: Ann offers fri-night but isn't on it\n",
]
