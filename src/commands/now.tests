// How `--now` keeps each command away from the shifts that have started.
import server/scenarios { CommandResult, read_file, run_command, write_file }
import ../main {
  applied, apply_lines, apply_swap, circle, drivers_swap, example_plan, listed_trades,
  nothing_to_apply, refused, saved_crews, saved_offers, stale_warnings, with_example,
}
import ./rosters { bob_accepts_monday, example_with, extra_offers, jan_day, jan_night }
import ../swaps/samples { example_roster }

const tuesday = "--now 2027-02-02T09:00:00-05:00"
const wednesday = "--now 2027-02-03T08:00:00-05:00"
const next_month = "--now 2027-03-01T00:00:00Z"

const tuesday_plan =
  "{drivers_swap}# Bob keeps wed-day\n# Cy keeps fri-day\n# Offers served: 2 of 4\n"

test "list leaves out a shift from the instant that it starts" with scenarios {
  with_example(() => {
    for now in ["2027-02-01T06:59:59-05:00", "2027-02-01T11:59:59Z"] {
      expect run_command("list squad roster --now {now}")
        == CommandResult { stdout: "{drivers_swap}{circle}" }
    }

    for now in ["2027-02-01T07:00:00-05:00", "2027-02-01T12:00:00Z"] {
      expect run_command("list squad roster --now {now}") == CommandResult { stdout: drivers_swap }
    }

    expect run_command("list squad roster {wednesday}")
      == CommandResult { stdout: "No trade of up to 4 people is possible.\n" }
  })
}

test "digits finer than a microsecond are dropped, in --now and in the roster" with scenarios {
  with_example(() => {
    expect run_command("list squad roster --now 2027-02-01T11:59:59.9999999Z")
      == CommandResult { stdout: "{drivers_swap}{circle}" }

    for (start, shown) in [
      ("2027-02-01T07:00:00.0000009-05:00", "{drivers_swap}"),
      ("2027-02-01T07:00:00.000001-05:00", "{drivers_swap}{circle}"),
    ] {
      write_file("roster", example_roster.replace("2027-02-01T07:00:00-05:00", start))
      expect run_command("list squad roster --now 2027-02-01T12:00:00Z")
        == CommandResult { stdout: shown }
    }
  })
}

test "--top counts only the trades that are still to come" with scenarios {
  with_example(() => {
    write_file("roster", bob_accepts_monday)
    expect listed_trades().size == 4
    expect run_command("list squad roster --top 1 {tuesday}")
      == CommandResult { stdout: drivers_swap }
  })
}

test "plan names and counts only the offers of shifts that are still to come" with scenarios {
  with_example(() => {
    expect run_command("plan squad roster {tuesday}") == CommandResult { stdout: tuesday_plan }
    expect run_command("plan squad roster {wednesday}") == CommandResult {
      stdout: "# Cy keeps fri-day\n# Dee keeps fri-night\n# Offers served: 0 of 2\n",
    }

    expect run_command("plan squad roster {next_month}")
      == CommandResult { stdout: "# Offers served: 0 of 0\n" }
  })
}

test "apply refuses a trade that has a started shift, wherever it is in the circle" with scenarios {
  with_example(() => {
    words = each("Ann mon-day Bob wed-day Cy fri-day", "Bob wed-day Cy fri-day Ann mon-day")
    expect run_command("apply squad roster {words} {tuesday}")
      == refused("trade", "mon-day has already started")
    expect run_command("{apply_swap} {wednesday}")
      == refused("trade", "wed-day has already started")
    expect read_file("roster") == example_roster
    expect run_command("apply squad roster {words}").exit_code == 0
  })
}

test "apply-plan refuses the whole of a plan that has a started shift" with scenarios {
  with_example(() => {
    expect apply_lines(example_plan, tuesday) == refused("plan", "mon-day has already started")
    expect apply_lines("# Offers served: 0 of 0\n", next_month) == nothing_to_apply()
    expect apply_lines(example_plan, "--now 2027-01-31T09:00:00-05:00") == applied(example_plan)
    expect saved_crews()
      == ["mon-day Dee Cy Fay", "wed-day Dee Ann Eli", "fri-day Eli Bob", "fri-night Gus Fay"]
  })
}

test "the time isn't saved, and removes nothing from the roster" with scenarios {
  with_example(() => {
    expect run_command(apply_swap).exit_code == 0
    without_time = read_file("roster")

    write_file("roster", example_roster)
    expect run_command("{apply_swap} {tuesday}") == applied(drivers_swap)
    expect read_file("roster") == without_time

    write_file("roster", example_roster)
    expect apply_lines(tuesday_plan, tuesday) == applied(drivers_swap)
    expect read_file("roster") == without_time
    expect saved_offers() == ["Ann mon-day", "Bob wed-day", "Cy fri-day", "Fay mon-day"]
    expect run_command("list squad roster").stdout == circle
  })
}

test "the warnings cover shifts that have started" with scenarios {
  with_example(() => {
    write_file("roster", example_with([jan_day, jan_night], extra_offers))
    expect run_command("{each("list", "plan")} squad roster {next_month}").stderr
      == "swaps: warning: the roster has 2 faults; see `swaps check`\n" + stale_warnings.join("")
  })
}

test "a time that the roster wouldn't take exits with 2" with scenarios {
  with_example(() => {
    write_file("plan", example_plan)
    for command in [
      "list squad roster",
      "plan squad roster",
      apply_swap,
      "apply-plan squad roster plan",
    ] {
      for now in ["2027-02-02", "2027-02-02T09:00:00", "tomorrow", "+002027-02-02T09:00:00Z", ""] {
        ran = run_command("{command} --now {now}")
        expect ran.exit_code == 2 and ran.stdout == "" and read_file("roster") == example_roster
      }
    }

    expect run_command("check squad roster {tuesday}").exit_code == 2
  })
}
