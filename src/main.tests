// These tests run the real main on a simulated machine, which starts with the files in example/.
import server/scenarios { CommandResult, run_command, write_file }
import ./swaps/samples { example_roster, example_squad }

fn with_example(scene: fn()) {
  scenarios.run(
    main,
    autostart: false,
    files: [("squad", example_squad), ("roster", example_roster)],
    scene,
  )
}

// Cy and Fay would swap too, but Fay also works fri-night.
const drivers_swap = """
  Dee fri-night Gus wed-day
    Dee gives up fri-night and takes wed-day
    Gus gives up wed-day and takes fri-night

  """

const circle = """
  Ann mon-day Bob wed-day Cy fri-day
    Ann gives up mon-day and takes wed-day
    Bob gives up wed-day and takes fri-day
    Cy gives up fri-day and takes mon-day

  """

test "list shows the best trades, and says if there are more" with scenarios {
  with_example(() => {
    for options in ["", "--top 2", "--top 1 --all"] {
      expect run_command("list squad roster {options}")
        == CommandResult { stdout: "{drivers_swap}{circle}" }
    }

    expect run_command("list squad roster --max-people 2").stdout == drivers_swap
    expect run_command("list squad roster --top 1").stdout
      == "{drivers_swap}There are more trades. Use --top or --all to see them.\n"
  })
}

test "check reports faults, and list warns of them" with scenarios {
  with_example(() => {
    expect run_command("check squad roster")
      == CommandResult { stdout: "Everyone gets their rest, and every shift has its mix.\n" }

    write_file("squad", example_squad.replace("11h", "40h").replace(`"Cy": ["medic"]`, `"Cy": []`))
    expect run_command("check squad roster") == CommandResult {
      exit_code: 1,
      stdout: "fri-day lacks its required mix\nEli has too little rest between wed-day and fri-day\n",
    }

    expect run_command("list squad roster") == CommandResult {
      stdout: "No trade of up to 4 people is possible.\n",
      stderr: "swaps: warning: the roster has 2 faults; see `swaps check`\n",
    }
  })
}

test "list says when there's no trade" with scenarios {
  with_example(() => {
    write_file("roster", `{"shifts": []}`)
    expect run_command("list squad roster")
      == CommandResult { stdout: "No trade of up to 4 people is possible.\n" }
  })
}

fn unusable(message: Str) -> CommandResult {
  CommandResult { exit_code: 2, stderr: "swaps: {message}\n" }
}

test "bad input exits with 2" with scenarios {
  with_example(() => {
    expect run_command("list squad x") == unusable("x: no such file or folder")
    expect run_command("list squad roster --max-people 1").exit_code == 2
    expect run_command("list squad roster --top 0").exit_code == 2
    write_file("roster", example_roster.replace("Eli", "Zed"))
    expect run_command("list squad roster")
      == unusable("roster: shift wed-day: Zed isn't in the squad")
  })
}
