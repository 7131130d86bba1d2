// These tests run the real main on a simulated machine, which starts with the files in example/.
import json
import random
import server/scenarios {
  CommandResult, check_all_or_nothing, check_concurrent, read_file, run_command, write_file,
}
import time
import ./swaps/model { Offer, World }
import ./swaps/samples { example_roster, example_squad, names }

fn with_example(scene: fn()) {
  scenarios.run(
    main,
    autostart: false,
    files: [("squad", example_squad), ("roster", example_roster)],
    scene,
  )
}

// Cy and Fay would swap too, but Fay also works fri-night.
const drivers_swap = """
  Dee fri-night Gus wed-day
    Dee gives up fri-night and takes wed-day
    Gus gives up wed-day and takes fri-night

  """

const circle = """
  Ann mon-day Bob wed-day Cy fri-day
    Ann gives up mon-day and takes wed-day
    Bob gives up wed-day and takes fri-day
    Cy gives up fri-day and takes mon-day

  """

const what_a_trade_is =
  "a trade is two or more different volunteers, each followed by the shift they give up"

const all_is_well = "Everyone gets their rest, and every shift has its mix.\n"

test "list shows the best trades, and says if there are more" with scenarios {
  with_example(() => {
    for options in ["", "--top 2", "--top 1 --all"] {
      expect run_command("list squad roster {options}")
        == CommandResult { stdout: "{drivers_swap}{circle}" }
    }

    expect run_command("list squad roster --max-people 2").stdout == drivers_swap
    expect run_command("list squad roster --top 1").stdout
      == "{drivers_swap}There are more trades. Use --top or --all to see them.\n"
  })
}

test "check reports faults, and list warns of them" with scenarios {
  with_example(() => {
    expect run_command("check squad roster") == CommandResult { stdout: all_is_well }

    write_file("squad", example_squad.replace("11h", "40h").replace(`"Cy": ["medic"]`, `"Cy": []`))
    expect run_command("check squad roster") == CommandResult {
      exit_code: 1,
      stdout: "fri-day lacks its required mix\nEli has too little rest between wed-day and fri-day\n",
    }

    expect run_command("list squad roster") == CommandResult {
      stdout: "No trade of up to 4 people is possible.\n",
      stderr: "swaps: warning: the roster has 2 faults; see `swaps check`\n",
    }
  })
}

test "list says when there's no trade" with scenarios {
  with_example(() => {
    write_file("roster", `{"shifts": []}`)
    expect run_command("list squad roster")
      == CommandResult { stdout: "No trade of up to 4 people is possible.\n" }
  })
}

fn unusable(message: Str) -> CommandResult {
  CommandResult { exit_code: 2, stderr: "swaps: {message}\n" }
}

test "bad input exits with 2" with scenarios {
  with_example(() => {
    expect run_command("list squad x") == unusable("x: no such file or folder")
    expect run_command("list squad roster --max-people 1").exit_code == 2
    expect run_command("list squad roster --top 0").exit_code == 2
    write_file("roster", example_roster.replace("Eli", "Zed"))
    expect run_command("list squad roster")
      == unusable("roster: shift wed-day: Zed isn't in the squad")
  })
}

test "apply leaves a file that it can't understand as it was" with scenarios {
  with_example(() => {
    mistaken = example_roster.replace("Eli", "Zed")
    write_file("roster", mistaken)
    expect run_command(apply_swap) == unusable("roster: shift wed-day: Zed isn't in the squad")
    expect read_file("roster") == mistaken

    latin1 = example_roster.bytes.replace("Eli", [0xc9, 'l', 'i'])
    write_file("roster", latin1)
    expect run_command(apply_swap) == unusable("roster: it isn't UTF-8 text")
    expect scenarios.read_file_bytes("roster") == latin1

    write_file("roster", example_roster)
    write_file("squad", example_squad.replace("11h", "-1h"))
    expect run_command(apply_swap) == unusable("squad: min_rest can't be negative")
    expect read_file("roster") == example_roster
  })
}

// `noun` is "trade" or "plan".
fn refused(noun: Str, reason: Str) -> CommandResult {
  CommandResult { exit_code: 1, stderr: "swaps: {noun} refused: {reason}\n" }
}

test "a listed trade is applied, and only once" with scenarios {
  with_example(() => {
    (words, some(moves)) = circle.cut('\n') else panic("a listing has several lines")
    expect run_command("apply squad roster {words}")
      == CommandResult { stdout: "Applied:\n{moves}" }
    expect run_command("check squad roster").exit_code == 0
    expect run_command("list squad roster").stdout == drivers_swap
    expect run_command("apply squad roster {words}") == refused("trade", "Ann isn't on mon-day")
  })
}

test "a trade that's refused or misspelled leaves the file as it was" with scenarios {
  with_example(() => {
    for (words, reason) in [
      (
        "Cy fri-day Fay mon-day",
        "in the roster it would leave, Fay has too little rest between fri-night and fri-day",
      ),
      ("Ann mon-day Bob wed-day", "Bob hasn't accepted mon-day for wed-day"),
      ("Ann mon-day Eli wed-day", "Eli hasn't offered wed-day"),
    ] {
      expect run_command("apply squad roster {words}") == refused("trade", reason)
    }

    for words in ["", "Ann mon-day", "Ann mon-day Bob", "Dee mon-day Dee fri-night"] {
      expect run_command("apply squad roster {words}").exit_code == 2
    }

    expect run_command("apply squad x Dee fri-night Gus wed-day")
      == unusable("x: no such file or folder")
    expect read_file("roster") == example_roster and read_file("x") is none
  })
}

test "a refusal names the shift that someone is already on, or that would lack its mix"
    with scenarios {
  with_example(() => {
    write_file(
      "roster",
      example_roster.replace(`"accepts": ["fri-day"]`, `"accepts": ["fri-night"]`),
    )
    expect run_command("apply squad roster Fay mon-day Dee fri-night")
      == refused("trade", "Fay is already on fri-night")

    write_file("roster", example_roster)
    write_file("squad", example_squad.replace(`"Gus": ["driver"]`, `"Gus": ["medic"]`))
    expect run_command("apply squad roster Gus wed-day Dee fri-night")
      == refused("trade", "in the roster it would leave, fri-night lacks its required mix")
  })
}

test "a fault elsewhere doesn't stop a trade" with scenarios {
  with_example(() => {
    write_file("squad", example_squad.replace(`"Cy": ["medic"]`, `"Cy": []`))
    expect run_command(apply_swap).exit_code == 0
  })
}

// The example, with these shifts and offers at the ends of its lists.
fn example_with(shifts: [Text] = [], offers: [Str] = []) -> Text {
  example_roster
    .replace("\n  ],", shifts.map(entry => ",{entry}").join("") + "],")
    .replace("\n  ]\n", offers.map(offer => ",{offer_json(offer)}").join("") + "]")
}

// Of these, only Dee is on the shift that's offered.
const extra_offers = [
  "Gus fri-night for mon-day",
  "Dee mon-day for fri-night",
  "Gus fri-day for mon-day",
  "Ann fri-night for wed-day",
]

const apply_swap = "apply squad roster Dee fri-night Gus wed-day"

fn saved_roster() -> Roster {
  source = read_file("roster") else panic("there's a roster file")
  documents.read_roster(source, documents.read_rules(example_squad))
}

fn saved_offers() -> List<Text> {
  saved_roster().offers.map((seat, _) => "{seat.volunteer} {seat.shift}")
}

fn saved_crews() -> List<Text> {
  saved_roster().shifts.map((id, shift) => "{id} {shift.crew.join(" ")}")
}

test "a forgotten offer doesn't trade away a shift that was just taken" with scenarios {
  with_example(() => {
    write_file("roster", example_with(offers: extra_offers))
    expect run_command(apply_swap).exit_code == 0
    expect run_command("list squad roster").stdout == circle
    expect run_command("apply squad roster Gus fri-night Dee mon-day")
      == refused("trade", "Gus hasn't offered fri-night")
    expect saved_offers() == [
      "Ann mon-day", "Bob wed-day", "Cy fri-day", "Fay mon-day", "Dee mon-day", "Gus fri-day",
      "Ann fri-night",
    ]
  })
}

const stale_warnings = [
  "swaps: warning: Gus offers fri-night but isn't on it\n",
  "swaps: warning: Gus offers fri-day but isn't on it\n",
  "swaps: warning: Ann offers fri-night but isn't on it\n",
]

test "check and list warn of each stale offer, and apply doesn't" with scenarios {
  with_example(() => {
    write_file("roster", example_with(offers: extra_offers))
    all_three = stale_warnings.join("")
    expect run_command("check squad roster")
      == CommandResult { stdout: all_is_well, stderr: all_three }
    expect run_command("list squad roster")
      == CommandResult { stdout: "{drivers_swap}{circle}", stderr: all_three }

    ran = run_command(apply_swap)
    expect ran.exit_code == 0 and ran.stderr == ""

    last_two = stale_warnings[1..].join("")
    expect run_command("check squad roster")
      == CommandResult { stdout: all_is_well, stderr: last_two }
    expect run_command("list squad roster") == CommandResult { stdout: circle, stderr: last_two }
  })
}

test "an offer counts again if its volunteer is put back on the shift by hand" with scenarios {
  with_example(() => {
    write_file(
      "roster",
      example_with(offers: extra_offers).replace(`["Dee", "Fay"]`, `["Gus", "Fay"]`),
    )
    expect run_command("check squad roster").stderr
      == "swaps: warning: Dee offers fri-night but isn't on it\n" + stale_warnings[1..].join("")
    expect run_command("apply squad roster Gus fri-night Dee mon-day").exit_code == 0
  })
}

fn shift_json(id: Str, start: Str, end: Str, crew: [Text]) -> Text {
  hours = "\"start\": \"{start}\", \"end\": \"{end}\""
  "\{\"id\": \"{id}\", {hours}, \"mix\": \"car\", \"crew\": {json.encode(copy crew)}}"
}

const dee_and_fay: List<Text> = ["Dee", "Fay"]

const jan_day =
  shift_json("jan-day", "2027-01-04T07:00:00-05:00", "2027-01-04T19:00:00-05:00", dee_and_fay)

const jan_night =
  shift_json("jan-night", "2027-01-04T19:00:00-05:00", "2027-01-05T07:00:00-05:00", dee_and_fay)

const tue_late =
  shift_json("tue-late", "2027-02-02T12:00:00-05:00", "2027-02-02T20:01:00-05:00", dee_and_fay)

const sat_day =
  shift_json("sat-day", "2027-02-06T07:00:00-05:00", "2027-02-06T19:00:00-05:00", dee_and_fay)

fn expect_tue_late_stops_the_swap() {
  saved = read_file("roster")
  expect run_command("list squad roster").stdout == circle
  expect run_command(apply_swap) == refused(
    "trade",
    "in the roster it would leave, Dee has too little rest between tue-late and wed-day",
  )
  expect read_file("roster") == saved
}

test "an old short rest doesn't stop a trade, and check still reports it" with scenarios {
  with_example(() => {
    write_file("roster", example_with([jan_day, jan_night]))
    expect run_command("list squad roster") == CommandResult {
      stdout: "{drivers_swap}{circle}",
      stderr: "swaps: warning: the roster has 2 faults; see `swaps check`\n",
    }

    expect run_command(apply_swap).exit_code == 0
    expect run_command("check squad roster") == CommandResult {
      exit_code: 1,
      stdout: "Dee has too little rest between jan-day and jan-night\n"
        + "Fay has too little rest between jan-day and jan-night\n",
    }
  })
}

test "a refusal names the short rest that the trade would add, and not an old one" with scenarios {
  with_example(() => {
    write_file("roster", example_with([jan_day, jan_night, tue_late]))
    expect_tue_late_stops_the_swap()

    write_file("roster", example_with([jan_day, jan_night, tue_late.replace("20:01", "20:00")]))
    expect run_command("list squad roster").stdout == "{drivers_swap}{circle}"
    expect run_command(apply_swap).exit_code == 0
  })
}

test "a trade can end a short rest, but not exchange it for another" with scenarios {
  with_example(() => {
    write_file("roster", example_with([sat_day]))
    expect run_command(apply_swap).exit_code == 0
    expect run_command("check squad roster") == CommandResult {
      exit_code: 1,
      stdout: "Fay has too little rest between fri-night and sat-day\n",
    }

    write_file("roster", example_with([sat_day, tue_late]))
    expect_tue_late_stops_the_swap()
  })
}

test "a refused trade neither removes a stale offer nor warns of it" with scenarios {
  with_example(() => {
    write_file("roster", example_with([tue_late], extra_offers))
    expect_tue_late_stops_the_swap()
  })
}

// d5 is 07:00 to 19:00 UTC on 5 March 2027, and n5 is the twelve hours after it.
fn march_shift(text: Str) -> Text {
  words = names(text)
  day = words[0][1..].to_int() else panic("a shift is named for its day")
  start = (time.parse("2027-02-28T07:00:00Z") else panic("it's a time"))
    + 24h * day
    + if words[0].starts_with("n") { 12h } else { 0h }
  shift_json(words[0], time.format(start), time.format(start + 12h), words[1..])
}

// An offer is written as in "Ann d1 for n1".
fn offer_json(text: Str) -> Text {
  [name, given, "for", wanted] = text.words().list() else panic("it's an offer")
  "\{\"volunteer\": \"{name}\", \"shift\": \"{given}\", \"accepts\": [\"{wanted}\"]}"
}

// The shifts are written as in "d1 Dee Ann, n1 Gus Bob", and the offers likewise.
fn march(shifts: Str, offers: Str) -> Text {
  shift_list = shifts.split(',').map(march_shift).join(",")
  "\{\"shifts\": [{shift_list}], \"offers\": [{offers.split(',').map(offer_json).join(",")}]}"
}

// Unless the plan is applied, this also checks that the roster is as it was.
fn apply_lines(plan: Str, options: Str = "") -> CommandResult {
  before = read_file("roster")
  write_file("plan", plan)
  ran = run_command("apply-plan squad roster plan {options}")
  if not ran.stdout.starts_with("Applied:") { expect read_file("roster") == before }
  ran
}

fn nothing_to_apply() -> CommandResult { CommandResult { stdout: "Nothing to apply.\n" } }

// What's printed when the trades of this listing are applied.
fn applied(listing: Str) -> CommandResult {
  moves = listing.lines().filter(line => line.starts_with(" "))
  CommandResult { stdout: "Applied:\n{moves.join("\n")}\n" }
}

const example_plan = "{drivers_swap}{circle}# Fay keeps mon-day\n# Offers served: 5 of 6\n"

test "a plan's trades are all applied, and only once" with scenarios {
  with_example(() => {
    plan = each(example_plan, "{circle}\n\t # a note\n{drivers_swap}")
    expect apply_lines(plan) == applied(plan)
    expect saved_crews()
      == ["mon-day Dee Cy Fay", "wed-day Dee Ann Eli", "fri-day Eli Bob", "fri-night Gus Fay"]
    expect saved_offers() == ["Fay mon-day"]
    expect apply_lines(example_plan) == refused("plan", "Dee isn't on fri-night")
  })
}

test "a plan can be saved with a byte-order mark and CR LF" with scenarios {
  with_example(() => {
    expect apply_lines("\u{feff}" + example_plan.replace("\n", "\r\n")) == applied(example_plan)
  })
}

test "a plan without trades writes nothing, but needs a roster" with scenarios {
  with_example(() => {
    expect apply_lines(each("", "\n  # Ann mon-day Bob wed-day\n# Offers served: 0 of 1\n"))
      == nothing_to_apply()
    expect run_command("apply-plan squad x plan") == unusable("x: no such file or folder")
  })
}

test "a plan that can't be read, or has a line that isn't a trade, exits with 2" with scenarios {
  with_example(() => {
    expect run_command("apply-plan squad roster x") == unusable("x: no such file or folder")
    for line in ["Ann mon-day Bob", "Ann mon-day", "Ann d1 Ann d3", "Ann mon-day Bob 'wed", "--"] {
      expect apply_lines("Dee fri-night Gus wed-day\n\n{line}")
        == unusable("plan: line 3: {what_a_trade_is}")
    }
  })
}

fn indented(line_number: Int) -> CommandResult {
  unusable("plan: line {line_number}: it's indented; remove the indent, or begin it with #")
}

test "an indented trade or note stops the whole plan" with scenarios {
  with_example(() => {
    for indent in [" ", "\t"] {
      expect apply_lines(example_plan.replace("Ann mon-day", "{indent}Ann mon-day")) == indented(4)
    }

    expect apply_lines(example_plan.lines().map(line => "    {line}\n").join("")) == indented(1)
    for note in ["Dee agreed by phone", "Dee gives up fri-night", "Dee gives up a and takes "] {
      expect apply_lines("{example_plan}  {note}\n") == indented(10)
    }
  })
}

test "a trade can be commented out, and its moves left in" with scenarios {
  with_example(() => {
    expect apply_lines("# {example_plan}   \n  # Dee said no\n") == applied(circle)
  })
}

test "a plan's lines may end in CR alone" with scenarios {
  with_example(() => {
    plan = "# February\n{example_plan}".replace("\n", each("\r", "\r\n"))
    expect apply_lines(plan.replace("Ann mon-day", " Ann mon-day")) == indented(5)
    expect apply_lines(plan) == applied(example_plan)
  })
}

const bob_accepts_monday = example_roster.replace(
  `"wed-day", "accepts": ["fri-day"]`,
  `"wed-day", "accepts": ["fri-day", "mon-day"]`,
)

test "nobody gives up a shift twice" with scenarios {
  with_example(() => {
    write_file("roster", bob_accepts_monday)
    expect apply_lines("Ann mon-day Bob wed-day\n{circle}")
      == refused("plan", "Ann would give up mon-day twice")
  })
}

fn one_shift_twice() -> Text {
  march(
    "d1 Dee Ann, d3 Gus Ann, d5 Dee Bob Cy",
    "Bob d5 for d3, Ann d1 for d5, Ann d3 for d5, Cy d5 for d1",
  )
}

test "nobody takes a shift twice" with scenarios {
  with_example(() => {
    write_file("roster", one_shift_twice())
    expect apply_lines("Bob d5 Ann d3\nAnn d1 Cy d5") == refused("plan", "Ann would take d5 twice")
  })
}

fn day_and_night(other: Str = "n5") -> Text {
  march(
    "d1 Dee Ann, d3 Gus Ann, d5 Dee Bob, {other} Gus Cy",
    "Ann d3 for {other}, Ann d1 for d5, Bob d5 for d1, Cy {other} for d3",
  )
}

test "two trades that are fine alone are refused if together they cost a rest" with scenarios {
  with_example(() => {
    write_file("roster", day_and_night())
    expect apply_lines("Ann d3 Cy n5\nAnn d1 Bob d5")
      == refused("plan", "in the roster it would leave, Ann has too little rest between d5 and n5")
  })
}

fn whole_new_crew() -> Text {
  march(
    "d1 Dee Gus Ann, d3 Eli Bob, d5 Eli Cy, d7 Dee Eli",
    "Dee d1 for d3, Bob d3 for d1, Gus d1 for d5, Cy d5 for d1, Ann d1 for d7, Eli d7 for d1",
  )
}

test "a third trade can restore the mix that two others take away" with scenarios {
  with_example(() => {
    write_file("roster", whole_new_crew())
    expect apply_lines("Dee d1 Bob d3\nGus d1 Cy d5")
      == refused("plan", "in the roster it would leave, d1 lacks its required mix")
    expect apply_lines("Dee d1 Bob d3\nGus d1 Cy d5\nAnn d1 Eli d7").exit_code == 0
    expect saved_crews()[0] == "d1 Bob Cy Eli"
  })
}

fn night_after_a_day_given_up() -> Text {
  march(
    "d1 Dee Ann, d3 Dee Ann, n3 Gus Bob, d7 Gus Cy",
    "Ann d1 for n3, Bob n3 for d1, Ann d3 for d7, Cy d7 for d3",
  )
}

test "trades that only work together are accepted, in either order" with scenarios {
  with_example(() => {
    write_file("roster", night_after_a_day_given_up())
    expect apply_lines("Ann d1 Bob n3")
      == refused("plan", "in the roster it would leave, Ann has too little rest between d3 and n3")
    expect apply_lines(each("Ann d1 Bob n3\nAnn d3 Cy d7", "Ann d3 Cy d7\nAnn d1 Bob n3")).exit_code
      == 0
    expect saved_crews() == ["d1 Dee Bob", "d3 Dee Cy", "n3 Gus Ann", "d7 Gus Ann"]
  })
}

test "a plan can't pass a shift on, and removes the forgotten offer of it" with scenarios {
  with_example(() => {
    write_file("roster", example_with(offers: extra_offers[..2]))
    expect apply_lines("{drivers_swap}Gus fri-night Dee mon-day")
      == refused("plan", "Gus isn't on fri-night")
    expect apply_lines(example_plan) == applied(example_plan)
    expect saved_offers() == ["Fay mon-day", "Dee mon-day"]
  })
}

// What `plan` prints, without the lines for the moves.
fn planned() -> List<Text> {
  printed = run_command("plan squad roster")
  expect printed.exit_code == 0
  unindented(printed.stdout)
}

fn listed_trades() -> List<Text> { unindented(run_command("list squad roster").stdout) }

fn unindented(text: Str) -> List<Text> {
  text.lines().filter(line => not line.starts_with(" ")).map(line => "{line}")
}

test "plan prints the best plan, changes nothing, and may have no trades" with scenarios {
  with_example(() => {
    expect run_command("plan squad roster") == CommandResult { stdout: example_plan }
    expect run_command("plan squad roster --max-people 2").stdout
      == drivers_swap
        + "# Ann keeps mon-day\n# Bob keeps wed-day\n# Cy keeps fri-day\n# Fay keeps mon-day\n"
        + "# Offers served: 2 of 6\n"
    expect run_command("plan squad roster --max-people 1").exit_code == 2
    expect read_file("roster") == example_roster

    expect apply_lines(example_plan).exit_code == 0
    nothing = "# Fay keeps mon-day\n# Offers served: 0 of 1\n"
    expect run_command("plan squad roster") == CommandResult { stdout: nothing }
    expect apply_lines(nothing) == nothing_to_apply()
  })
}

test "plan leaves out the top trade if another serves more" with scenarios {
  with_example(() => {
    write_file("roster", bob_accepts_monday)
    expect listed_trades()[0] == "Ann mon-day Bob wed-day"
    expect run_command("plan squad roster") == CommandResult { stdout: example_plan }
  })
}

test "of two trades that clash, plan has the one with the oldest offer" with scenarios {
  with_example(() => {
    write_file("roster", day_and_night())
    expect listed_trades() == ["Ann d3 Cy n5", "Ann d1 Bob d5"]
    expect planned()
      == ["Ann d3 Cy n5", "# Ann keeps d1", "# Bob keeps d5", "# Offers served: 2 of 4"]

    write_file("roster", day_and_night(other: "d7"))
    expect planned() == ["Ann d3 Cy d7", "Ann d1 Bob d5", "# Offers served: 4 of 4"]

    write_file("roster", one_shift_twice())
    expect listed_trades() == ["Bob d5 Ann d3", "Ann d1 Cy d5"]
    expect planned()
      == ["Bob d5 Ann d3", "# Ann keeps d1", "# Cy keeps d5", "# Offers served: 2 of 4"]
  })
}

test "plan finds trades whose mix needs them all, but uses only listed ones" with scenarios {
  with_example(() => {
    write_file("roster", whole_new_crew())
    expect planned()
      == ["Dee d1 Bob d3", "Gus d1 Cy d5", "Ann d1 Eli d7", "# Offers served: 6 of 6"]

    write_file("roster", night_after_a_day_given_up())
    expect planned()
      == ["Ann d3 Cy d7", "# Ann keeps d1", "# Bob keeps n3", "# Offers served: 2 of 4"]
  })
}

test "plan warns of a stale offer, and doesn't name or count it" with scenarios {
  with_example(() => {
    write_file("roster", example_with(offers: extra_offers[..2]))
    expect run_command("plan squad roster") == CommandResult {
      stdout: "{drivers_swap}{circle}# Fay keeps mon-day\n# Dee keeps mon-day\n# Offers served: 5 of 7\n",
      stderr: stale_warnings[0],
    }
  })
}

fn rename_ann(name: Str) {
  write_file("squad", example_squad.replace(`"Ann"`, json.quote(name)))
  write_file("roster", example_roster.replace(`"Ann"`, json.quote(name)))
}

fn expect_plan_applies_for(name: Str) {
  with_example(() => {
    rename_ann(name)
    expect apply_lines(run_command("plan squad roster").stdout)
      == applied(example_plan.replace("  Ann", "  {name}"))
  })
}

test "a printed plan applies, however odd its names are" with scenarios {
  expect_plan_applies_for(each("#1 O'Neil", "#1", " Ann", "--", "-a", `"A\n" $'x'`, "\u{feff}Änn"))
}

// With two words to a name, a move's line has the form of a trade. With the last name, a trade's
// line has the form of a move.
const awkward_names = [
  "Ann",
  "#1 O'Neil",
  " Ann",
  "-a",
  "Ann Lee",
  "Ann gives up tea and takes milk",
]

test "however a plan is edited, all its trades that aren't commented out are made, or none" (
  seed: u64,
) with scenarios {
  with_example(() => {
    var rng = random.new(seed), edited = "", wanted = List<Text>()
    var is_wanted = false, first_indented: Int? = none
    rename_ann(awkward_names[rng.below(awkward_names.size)])
    for index, line in run_command("plan squad roster").stdout.lines() {
      indent = if rng.below(4) == 0 { [" ", "\t", "    ", " \t"][rng.below(4)] } else { "" }
      mark = if rng.below(4) == 0 { ["#", "# "][rng.below(2)] } else { "" }
      edited.add("{indent}{mark}{line}{["\n", "\r\n", "\r"][rng.below(3)]}")
      if line.starts_with(" ") {
        if is_wanted { wanted.push("{line}\n") }
      } else {
        is_wanted = mark == "" and not line.starts_with("#")
        if is_wanted and indent != "" { first_indented = first_indented else (index + 1) }
      }
    }

    expect apply_lines(edited) == match first_indented {
      some(line_number) => indented(line_number)
      none if wanted.is_empty() => nothing_to_apply()
      none => applied(wanted.join(""))
    }
  })
}

const tuesday = "--now 2027-02-02T09:00:00-05:00"
const wednesday = "--now 2027-02-03T08:00:00-05:00"
const next_month = "--now 2027-03-01T00:00:00Z"

test "list leaves out a shift from the instant that it starts" with scenarios {
  with_example(() => {
    for now in ["2027-02-01T06:59:59-05:00", "2027-02-01T11:59:59Z"] {
      expect run_command("list squad roster --now {now}")
        == CommandResult { stdout: "{drivers_swap}{circle}" }
    }

    for now in ["2027-02-01T07:00:00-05:00", "2027-02-01T12:00:00Z"] {
      expect run_command("list squad roster --now {now}") == CommandResult { stdout: drivers_swap }
    }

    expect run_command("list squad roster {wednesday}")
      == CommandResult { stdout: "No trade of up to 4 people is possible.\n" }
  })
}

test "--top counts only the trades that are still to come" with scenarios {
  with_example(() => {
    write_file("roster", bob_accepts_monday)
    expect listed_trades().size == 4
    expect run_command("list squad roster --top 1 {tuesday}")
      == CommandResult { stdout: drivers_swap }
  })
}

const tuesday_plan =
  "{drivers_swap}# Bob keeps wed-day\n# Cy keeps fri-day\n# Offers served: 2 of 4\n"

test "plan names and counts only the offers of shifts that are still to come" with scenarios {
  with_example(() => {
    expect run_command("plan squad roster {tuesday}") == CommandResult { stdout: tuesday_plan }
    expect run_command("plan squad roster {wednesday}") == CommandResult {
      stdout: "# Cy keeps fri-day\n# Dee keeps fri-night\n# Offers served: 0 of 2\n",
    }

    expect run_command("plan squad roster {next_month}")
      == CommandResult { stdout: "# Offers served: 0 of 0\n" }
  })
}

test "apply refuses a trade that has a started shift, wherever it is in the circle" with scenarios {
  with_example(() => {
    words = each("Ann mon-day Bob wed-day Cy fri-day", "Bob wed-day Cy fri-day Ann mon-day")
    expect run_command("apply squad roster {words} {tuesday}")
      == refused("trade", "mon-day has already started")
    expect run_command("{apply_swap} {wednesday}")
      == refused("trade", "wed-day has already started")
    expect read_file("roster") == example_roster
    expect run_command("apply squad roster {words}").exit_code == 0
  })
}

test "apply-plan refuses the whole of a plan that has a started shift" with scenarios {
  with_example(() => {
    expect apply_lines(example_plan, tuesday) == refused("plan", "mon-day has already started")
    expect apply_lines("# Offers served: 0 of 0\n", next_month) == nothing_to_apply()
    expect apply_lines(example_plan, "--now 2027-01-31T09:00:00-05:00") == applied(example_plan)
    expect saved_crews()
      == ["mon-day Dee Cy Fay", "wed-day Dee Ann Eli", "fri-day Eli Bob", "fri-night Gus Fay"]
  })
}

test "the time isn't saved, and removes nothing from the roster" with scenarios {
  with_example(() => {
    expect run_command(apply_swap).exit_code == 0
    without_time = read_file("roster")

    write_file("roster", example_roster)
    expect run_command("{apply_swap} {tuesday}") == applied(drivers_swap)
    expect read_file("roster") == without_time

    write_file("roster", example_roster)
    expect apply_lines(tuesday_plan, tuesday) == applied(drivers_swap)
    expect read_file("roster") == without_time
    expect saved_offers() == ["Ann mon-day", "Bob wed-day", "Cy fri-day", "Fay mon-day"]
    expect run_command("list squad roster").stdout == circle
  })
}

test "the warnings cover shifts that have started" with scenarios {
  with_example(() => {
    write_file("roster", example_with([jan_day, jan_night], extra_offers))
    expect run_command("{each("list", "plan")} squad roster {next_month}").stderr
      == "swaps: warning: the roster has 2 faults; see `swaps check`\n" + stale_warnings.join("")
  })
}

test "a time that the roster wouldn't take exits with 2" with scenarios {
  with_example(() => {
    write_file("plan", example_plan)
    for command in [
      "list squad roster",
      "plan squad roster",
      apply_swap,
      "apply-plan squad roster plan",
    ] {
      for now in ["2027-02-02", "2027-02-02T09:00:00", "tomorrow", "+002027-02-02T09:00:00Z", ""] {
        ran = run_command("{command} --now {now}")
        expect ran.exit_code == 2 and ran.stdout == "" and read_file("roster") == example_roster
      }
    }

    expect run_command("check squad roster {tuesday}").exit_code == 2
  })
}

test "when several things are wrong, the first to be needed is named" with scenarios {
  with_example(() => {
    expect run_command("apply-plan no-squad roster no-plan")
      == unusable("no-plan: no such file or folder")

    write_file("plan", "Ann mon-day Bob")
    expect run_command("apply-plan no-squad roster plan")
      == unusable("no-squad: no such file or folder")
    expect run_command("apply-plan squad no-roster plan")
      == unusable("plan: line 1: {what_a_trade_is}")

    expect run_command("apply no-squad roster Ann") == unusable("no-squad: no such file or folder")
    expect run_command("apply squad no-roster Ann") == unusable(what_a_trade_is)
    expect read_file("roster") == example_roster
  })
}

test "a name that the files don't have is a reason to refuse the trade" with scenarios {
  with_example(() => {
    for (words, reason) in [
      ("Zed mon-day Bob wed-day", "Zed isn't on mon-day"),
      ("Ann sun Bob wed-day", "Ann isn't on sun"),
      ("dee fri-night Gus wed-day", "dee isn't on fri-night"),
    ] {
      expect run_command("apply squad roster {words}") == refused("trade", reason)
      expect read_file("roster") == example_roster
    }
  })
}

test "what list prints is a plan, unless it says that there are more trades" with scenarios {
  with_example(() => {
    expect apply_lines(run_command("list squad roster --top 1").stdout)
      == unusable("plan: line 4: {what_a_trade_is}")
    expect apply_lines(run_command("list squad roster").stdout) == applied(example_plan)
    expect saved_offers() == ["Fay mon-day"]
  })
}

test "a plan that was cut off between two trades is applied as it stands" with scenarios {
  with_example(() => {
    first_lines = run_command("plan squad roster").stdout.lines()[..3].join("\n") + "\n"
    expect apply_lines(first_lines) == applied(drivers_swap)
    expect run_command("plan squad roster")
      == CommandResult { stdout: "{circle}# Fay keeps mon-day\n# Offers served: 3 of 4\n" }
  })
}

test "a trade that's joined onto a move's line is read as part of the move" with scenarios {
  with_example(() => {
    expect apply_lines(example_plan.replace("\nAnn mon-day", " Ann mon-day"))
      == applied(drivers_swap)
  })
}

test "digits finer than a microsecond are dropped, in --now and in the roster" with scenarios {
  with_example(() => {
    expect run_command("list squad roster --now 2027-02-01T11:59:59.9999999Z")
      == CommandResult { stdout: "{drivers_swap}{circle}" }

    for (start, shown) in [
      ("2027-02-01T07:00:00.0000009-05:00", "{drivers_swap}"),
      ("2027-02-01T07:00:00.000001-05:00", "{drivers_swap}{circle}"),
    ] {
      write_file("roster", example_roster.replace("2027-02-01T07:00:00-05:00", start))
      expect run_command("list squad roster --now 2027-02-01T12:00:00Z")
        == CommandResult { stdout: shown }
    }
  })
}

fn write_files_of(world: World) {
  write_file("squad", world.squad_json())
  write_file("roster", world.roster_json())
}

fn words_for(offers: [Offer]) -> Text {
  offers.map(offer => "{offer.person} {offer.gives}").join(" ")
}

fn moves_for(offers: [Offer]) -> Text {
  var lines = ""
  for at, offer in offers {
    taken = offers[(at + 1) % offers.size].gives
    lines.add("  {offer.person} gives up {offer.gives} and takes {taken}\n")
  }

  lines
}

fn listing_for(circles: [List<Offer>]) -> Text {
  circles.map(offers => "{words_for(offers)}\n{moves_for(offers)}").join("")
}

fn stale_warnings_for(world: World) -> Text {
  world.stale_offers()
    .map(offer => "swaps: warning: {offer.person} offers {offer.gives} but isn't on it\n")
    .join("")
}

fn fault_warning_for(world: World) -> Text {
  count = world.faults().size
  if count == 0 { return "" }
  "swaps: warning: the roster has {count.with_noun("fault", "faults")}; see `swaps check`\n"
}

fn expect_faults_of(world: World) {
  faults = world.faults().map(fault => wording.fault(fault))
  checked = run_command("check squad roster")
  expect checked.exit_code == if faults.is_empty() { 0 } else { 1 }
  expect checked.stderr == stale_warnings_for(world)
  if not faults.is_empty() {
    expect checked.stdout.lines().map(line => "{line}").sorted() == faults.sorted()
  }
}

// Returns the circles that were listed.
fn expect_listing_of(world: World) -> List<List<Offer>> {
  ranked = world.circles(4)
  best = copy ranked.first_items(20)
  var expected = listing_for(best)
  if ranked.is_empty() { expected.add("No trade of up to 4 people is possible.\n") }
  if ranked.size > 20 {
    expected.add("There are more trades. Use --top or --all to see them.\n")
  }

  listed = run_command("list squad roster {world.now_option()}")
  expect listed.exit_code == 0 and listed.stdout == expected
  expect listed.stderr == fault_warning_for(world) + stale_warnings_for(world)
  best
}

// Every trade that's listed is tried in turn, so that many have been spoiled by then.
fn compare_commands_with_model(drawn: World) {
  var world = copy drawn
  with_example(() => {
    write_files_of(world)
    expect_faults_of(world)
    for offers in reverse expect_listing_of(world) {
      saved = read_file("roster")
      ran = run_command("apply squad roster {words_for(offers)} {world.now_option()}")
      if world.after(offers) is some(next) {
        world = next
        expect ran == CommandResult { stdout: "Applied:\n{moves_for(offers)}" }
        expect read_file("roster") == json.pretty(world.roster_json()) + "\n"
      } else {
        expect ran.exit_code == 1 and read_file("roster") == saved
      }
    }

    expect_faults_of(world)
    _ = expect_listing_of(world)
  })
}

test "the commands, and the file they save, agree with the model" (seed: u64) with scenarios {
  compare_commands_with_model(each(World(seed), World.under_way(seed)))
}

test "the plan that's printed, and the file that applying it saves, agree with the model" (
  seed: u64,
) with scenarios {
  world = each(World(seed), World.under_way(seed))
  best = world.best_plan(4)
  var expected = listing_for(best)
  for offer in world.live_offers() {
    if not best.any(offers => offers.has(offer)) {
      expected.add("# {offer.person} keeps {offer.gives}\n")
    }
  }

  expected.add("# Offers served: {best.sum(offers => offers.size)} of {world.live_offers().size}\n")
  with_example(() => {
    write_files_of(world)
    expect run_command("plan squad roster {world.now_option()}") == CommandResult {
      stdout: expected,
      stderr: fault_warning_for(world) + stale_warnings_for(world),
    }

    if best.is_empty() { return }

    expect apply_lines(expected, world.now_option()) == applied(expected)
    expect read_file("roster")
      == world.after_plan(best).map(next => json.pretty(next.roster_json()) + "\n")
  })
}

test "they agree on a roster that has more trades than list shows" with scenarios {
  crowded = List
      .filled_by(1000, seed => u64(seed))
      .first_where(seed => World(seed).circles(4).size > 21)
    else panic("some roster has that many")
  compare_commands_with_model(World(crowded))
}

test "whatever fails, the roster is the old one or the new one" with scenarios {
  with_example(() => check_all_or_nothing("apply squad roster Ann mon-day Bob wed-day Cy fri-day"))
}

test "whatever fails, a plan happens completely or not at all" with scenarios {
  with_example(() => {
    write_file("plan", example_plan)
    check_all_or_nothing("apply-plan squad roster plan")
  })
}

// With no minimum rest, Cy and Fay can swap, which competes with the circle for Cy's seat.
table Concurrent | arguments: Str {
  circle         | "apply squad roster Ann mon-day Bob wed-day Cy fri-day"
  rival          | "apply squad roster Cy fri-day Fay mon-day"
  unrelated      | "apply squad roster Dee fri-night Gus wed-day"
  list           | "list squad roster"
  whole_plan     | "apply-plan squad roster plan"
}

test "two commands at once act as if one ran after the other" (
  first: Concurrent,
  second: Concurrent,
) with scenarios {
  with_example(() => {
    write_file("squad", example_squad.replace("11h", "0h"))
    write_file("plan", example_plan)
    check_concurrent(first.arguments, second.arguments)
  })
}
