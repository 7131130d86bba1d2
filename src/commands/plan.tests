// Which trades `plan` chooses.
import server/scenarios { CommandResult, read_file, run_command, write_file }
import ../main {
  apply_lines, drivers_swap, example_plan, listed_trades, nothing_to_apply, unindented,
  with_example,
}
import ./rosters {
  bob_accepts_monday, day_and_night, night_after_a_day_given_up, one_shift_twice, whole_new_crew,
}
import ../swaps/samples { example_roster }

// What `plan` prints, without the lines for the moves.
fn planned() -> List<Text> {
  printed = run_command("plan squad roster")
  expect printed.exit_code == 0
  unindented(printed.stdout)
}

test "plan prints the best plan, changes nothing, and may have no trades" with scenarios {
  with_example(() => {
    expect run_command("plan squad roster") == CommandResult { stdout: example_plan }
    expect run_command("plan squad roster --max-people 2").stdout
      == drivers_swap
        + "# Ann keeps mon-day\n# Bob keeps wed-day\n# Cy keeps fri-day\n# Fay keeps mon-day\n"
        + "# Offers served: 2 of 6\n"
    expect run_command("plan squad roster --max-people 1").exit_code == 2
    expect read_file("roster") == example_roster

    expect apply_lines(example_plan).exit_code == 0
    nothing = "# Fay keeps mon-day\n# Offers served: 0 of 1\n"
    expect run_command("plan squad roster") == CommandResult { stdout: nothing }
    expect apply_lines(nothing) == nothing_to_apply()
  })
}

test "plan leaves out the top trade if another serves more" with scenarios {
  with_example(() => {
    write_file("roster", bob_accepts_monday)
    expect listed_trades()[0] == "Ann mon-day Bob wed-day"
    expect run_command("plan squad roster") == CommandResult { stdout: example_plan }
  })
}

test "of two trades that clash, plan has the one with the oldest offer" with scenarios {
  with_example(() => {
    write_file("roster", day_and_night())
    expect listed_trades() == ["Ann d3 Cy n5", "Ann d1 Bob d5"]
    expect planned()
      == ["Ann d3 Cy n5", "# Ann keeps d1", "# Bob keeps d5", "# Offers served: 2 of 4"]

    write_file("roster", day_and_night(other: "d7"))
    expect planned() == ["Ann d3 Cy d7", "Ann d1 Bob d5", "# Offers served: 4 of 4"]

    write_file("roster", one_shift_twice())
    expect listed_trades() == ["Bob d5 Ann d3", "Ann d1 Cy d5"]
    expect planned()
      == ["Bob d5 Ann d3", "# Ann keeps d1", "# Cy keeps d5", "# Offers served: 2 of 4"]
  })
}

test "plan finds trades whose mix needs them all, but uses only listed ones" with scenarios {
  with_example(() => {
    write_file("roster", whole_new_crew())
    expect planned()
      == ["Dee d1 Bob d3", "Gus d1 Cy d5", "Ann d1 Eli d7", "# Offers served: 6 of 6"]

    write_file("roster", night_after_a_day_given_up())
    expect planned()
      == ["Ann d3 Cy d7", "# Ann keeps d1", "# Bob keeps n3", "# Offers served: 2 of 4"]
  })
}
