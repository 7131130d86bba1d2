// How `apply-plan` reads a plan's file.
import json
import random
import server/scenarios { CommandResult, run_command, write_file }
import ../main {
  applied, apply_lines, circle, drivers_swap, example_plan, nothing_to_apply, saved_offers,
  unusable, what_a_trade_is, with_example,
}
import ../swaps/samples { example_roster, example_squad }

fn indented(line_number: Int) -> CommandResult {
  unusable("plan: line {line_number}: it's indented; remove the indent, or begin it with #")
}

fn rename_ann(name: Str) {
  write_file("squad", example_squad.replace(`"Ann"`, json.quote(name)))
  write_file("roster", example_roster.replace(`"Ann"`, json.quote(name)))
}

fn expect_plan_applies_for(name: Str) {
  with_example(() => {
    rename_ann(name)
    expect apply_lines(run_command("plan squad roster").stdout)
      == applied(example_plan.replace("  Ann", "  {name}"))
  })
}

// With two words to a name, a move's line has the form of a trade. With the last name, a trade's
// line has the form of a move.
const awkward_names = [
  "Ann",
  "#1 O'Neil",
  " Ann",
  "-a",
  "Ann Lee",
  "Ann gives up tea and takes milk",
]

test "a plan that can't be read, or has a line that isn't a trade, exits with 2" with scenarios {
  with_example(() => {
    expect run_command("apply-plan squad roster x") == unusable("x: no such file or folder")
    for line in ["Ann mon-day Bob", "Ann mon-day", "Ann d1 Ann d3", "Ann mon-day Bob 'wed", "--"] {
      expect apply_lines("Dee fri-night Gus wed-day\n\n{line}")
        == unusable("plan: line 3: {what_a_trade_is}")
    }
  })
}

test "what list prints is a plan, unless it says that there are more trades" with scenarios {
  with_example(() => {
    expect apply_lines(run_command("list squad roster --top 1").stdout)
      == unusable("plan: line 4: {what_a_trade_is}")
    expect apply_lines(run_command("list squad roster").stdout) == applied(example_plan)
    expect saved_offers() == ["Fay mon-day"]
  })
}

test "an indented trade or note stops the whole plan" with scenarios {
  with_example(() => {
    for indent in [" ", "\t"] {
      expect apply_lines(example_plan.replace("Ann mon-day", "{indent}Ann mon-day")) == indented(4)
    }

    expect apply_lines(example_plan.lines().map(line => "    {line}\n").join("")) == indented(1)
    for note in ["Dee agreed by phone", "Dee gives up fri-night", "Dee gives up a and takes "] {
      expect apply_lines("{example_plan}  {note}\n") == indented(10)
    }
  })
}

test "a trade can be commented out, and its moves left in" with scenarios {
  with_example(() => {
    expect apply_lines("# {example_plan}   \n  # Dee said no\n") == applied(circle)
  })
}

test "a plan can be saved with a byte-order mark and CR LF" with scenarios {
  with_example(() => {
    expect apply_lines("\u{feff}" + example_plan.replace("\n", "\r\n")) == applied(example_plan)
  })
}

test "a plan's lines may end in CR alone" with scenarios {
  with_example(() => {
    plan = "# February\n{example_plan}".replace("\n", each("\r", "\r\n"))
    expect apply_lines(plan.replace("Ann mon-day", " Ann mon-day")) == indented(5)
    expect apply_lines(plan) == applied(example_plan)
  })
}

test "a plan that was cut off between two trades is applied as it stands" with scenarios {
  with_example(() => {
    first_lines = run_command("plan squad roster").stdout.lines()[..3].join("\n") + "\n"
    expect apply_lines(first_lines) == applied(drivers_swap)
    expect run_command("plan squad roster")
      == CommandResult { stdout: "{circle}# Fay keeps mon-day\n# Offers served: 3 of 4\n" }
  })
}

test "a trade that's joined onto a move's line is read as part of the move" with scenarios {
  with_example(() => {
    expect apply_lines(example_plan.replace("\nAnn mon-day", " Ann mon-day"))
      == applied(drivers_swap)
  })
}

test "a printed plan applies, however odd its names are" with scenarios {
  expect_plan_applies_for(each("#1 O'Neil", "#1", " Ann", "--", "-a", `"A\n" $'x'`, "\u{feff}Änn"))
}

test "however a plan is edited, all its trades that aren't commented out are made, or none" (
  seed: u64,
) with scenarios {
  with_example(() => {
    var rng = random.new(seed), edited = "", wanted = List<Text>()
    var is_wanted = false, first_indented: Int? = none
    rename_ann(awkward_names[rng.below(awkward_names.size)])
    for index, line in run_command("plan squad roster").stdout.lines() {
      indent = if rng.below(4) == 0 { [" ", "\t", "    ", " \t"][rng.below(4)] } else { "" }
      mark = if rng.below(4) == 0 { ["#", "# "][rng.below(2)] } else { "" }
      edited.add("{indent}{mark}{line}{["\n", "\r\n", "\r"][rng.below(3)]}")
      if line.starts_with(" ") {
        if is_wanted { wanted.push("{line}\n") }
      } else {
        is_wanted = mark == "" and not line.starts_with("#")
        if is_wanted and indent != "" { first_indented = first_indented else (index + 1) }
      }
    }

    expect apply_lines(edited) == match first_indented {
      some(line_number) => indented(line_number)
      none if wanted.is_empty() => nothing_to_apply()
      none => applied(wanted.join(""))
    }
  })
}
