// Which trades `apply` makes, and why it refuses the others.
import server/scenarios { CommandResult, read_file, run_command, write_file }
import ../main { apply_swap, circle, drivers_swap, refused, saved_offers, unusable, with_example }
import ./rosters { example_with, extra_offers, jan_day, jan_night, sat_day, tue_late }
import ../swaps/samples { example_roster, example_squad }

fn expect_tue_late_stops_the_swap() {
  saved = read_file("roster")
  expect run_command("list squad roster").stdout == circle
  expect run_command(apply_swap) == refused(
    "trade",
    "in the roster it would leave, Dee has too little rest between tue-late and wed-day",
  )
  expect read_file("roster") == saved
}

test "a listed trade is applied, and only once" with scenarios {
  with_example(() => {
    (words, some(moves)) = circle.cut('\n') else panic("a listing has several lines")
    expect run_command("apply squad roster {words}")
      == CommandResult { stdout: "Applied:\n{moves}" }
    expect run_command("check squad roster").exit_code == 0
    expect run_command("list squad roster").stdout == drivers_swap
    expect run_command("apply squad roster {words}") == refused("trade", "Ann isn't on mon-day")
  })
}

test "a trade that's refused or misspelled leaves the file as it was" with scenarios {
  with_example(() => {
    for (words, reason) in [
      (
        "Cy fri-day Fay mon-day",
        "in the roster it would leave, Fay has too little rest between fri-night and fri-day",
      ),
      ("Ann mon-day Bob wed-day", "Bob hasn't accepted mon-day for wed-day"),
      ("Ann mon-day Eli wed-day", "Eli hasn't offered wed-day"),
    ] {
      expect run_command("apply squad roster {words}") == refused("trade", reason)
    }

    for words in ["", "Ann mon-day", "Ann mon-day Bob", "Dee mon-day Dee fri-night"] {
      expect run_command("apply squad roster {words}").exit_code == 2
    }

    expect run_command("apply squad x Dee fri-night Gus wed-day")
      == unusable("x: no such file or folder")
    expect read_file("roster") == example_roster and read_file("x") is none
  })
}

test "a name that the files don't have is a reason to refuse the trade" with scenarios {
  with_example(() => {
    for (words, reason) in [
      ("Zed mon-day Bob wed-day", "Zed isn't on mon-day"),
      ("Ann sun Bob wed-day", "Ann isn't on sun"),
      ("dee fri-night Gus wed-day", "dee isn't on fri-night"),
    ] {
      expect run_command("apply squad roster {words}") == refused("trade", reason)
      expect read_file("roster") == example_roster
    }
  })
}

test "a refusal names the shift that someone is already on, or that would lack its mix"
    with scenarios {
  with_example(() => {
    write_file(
      "roster",
      example_roster.replace(`"accepts": ["fri-day"]`, `"accepts": ["fri-night"]`),
    )
    expect run_command("apply squad roster Fay mon-day Dee fri-night")
      == refused("trade", "Fay is already on fri-night")

    write_file("roster", example_roster)
    write_file("squad", example_squad.replace(`"Gus": ["driver"]`, `"Gus": ["medic"]`))
    expect run_command("apply squad roster Gus wed-day Dee fri-night")
      == refused("trade", "in the roster it would leave, fri-night lacks its required mix")
  })
}

test "a fault elsewhere doesn't stop a trade" with scenarios {
  with_example(() => {
    write_file("squad", example_squad.replace(`"Cy": ["medic"]`, `"Cy": []`))
    expect run_command(apply_swap).exit_code == 0
  })
}

test "an old short rest doesn't stop a trade, and check still reports it" with scenarios {
  with_example(() => {
    write_file("roster", example_with([jan_day, jan_night]))
    expect run_command("list squad roster") == CommandResult {
      stdout: "{drivers_swap}{circle}",
      stderr: "swaps: warning: the roster has 2 faults; see `swaps check`\n",
    }

    expect run_command(apply_swap).exit_code == 0
    expect run_command("check squad roster") == CommandResult {
      exit_code: 1,
      stdout: "Dee has too little rest between jan-day and jan-night\n"
        + "Fay has too little rest between jan-day and jan-night\n",
    }
  })
}

test "a refusal names the short rest that the trade would add, and not an old one" with scenarios {
  with_example(() => {
    write_file("roster", example_with([jan_day, jan_night, tue_late]))
    expect_tue_late_stops_the_swap()

    write_file("roster", example_with([jan_day, jan_night, tue_late.replace("20:01", "20:00")]))
    expect run_command("list squad roster").stdout == "{drivers_swap}{circle}"
    expect run_command(apply_swap).exit_code == 0
  })
}

test "a trade can end a short rest, but not exchange it for another" with scenarios {
  with_example(() => {
    write_file("roster", example_with([sat_day]))
    expect run_command(apply_swap).exit_code == 0
    expect run_command("check squad roster") == CommandResult {
      exit_code: 1,
      stdout: "Fay has too little rest between fri-night and sat-day\n",
    }

    write_file("roster", example_with([sat_day, tue_late]))
    expect_tue_late_stops_the_swap()
  })
}

test "a forgotten offer doesn't trade away a shift that was just taken" with scenarios {
  with_example(() => {
    write_file("roster", example_with(offers: extra_offers))
    expect run_command(apply_swap).exit_code == 0
    expect run_command("list squad roster").stdout == circle
    expect run_command("apply squad roster Gus fri-night Dee mon-day")
      == refused("trade", "Gus hasn't offered fri-night")
    expect saved_offers() == [
      "Ann mon-day", "Bob wed-day", "Cy fri-day", "Fay mon-day", "Dee mon-day", "Gus fri-day",
      "Ann fri-night",
    ]
  })
}

test "a refused trade neither removes a stale offer nor warns of it" with scenarios {
  with_example(() => {
    write_file("roster", example_with([tue_late], extra_offers))
    expect_tue_late_stops_the_swap()
  })
}
