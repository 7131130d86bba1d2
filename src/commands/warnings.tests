// The faults that `check` reports, and the warnings of faults and of stale offers.
import server/scenarios { CommandResult, run_command, write_file }
import ../main { apply_swap, circle, drivers_swap, stale_warnings, with_example }
import ./rosters { example_with, extra_offers }
import ../swaps/samples { example_squad }

const all_is_well = "Everyone gets their rest, and every shift has its mix.\n"

test "check reports faults, and list warns of them" with scenarios {
  with_example(() => {
    expect run_command("check squad roster") == CommandResult { stdout: all_is_well }

    write_file("squad", example_squad.replace("11h", "40h").replace(`"Cy": ["medic"]`, `"Cy": []`))
    expect run_command("check squad roster") == CommandResult {
      exit_code: 1,
      stdout: "fri-day lacks its required mix\nEli has too little rest between wed-day and fri-day\n",
    }

    expect run_command("list squad roster") == CommandResult {
      stdout: "No trade of up to 4 people is possible.\n",
      stderr: "swaps: warning: the roster has 2 faults; see `swaps check`\n",
    }
  })
}

test "check and list warn of each stale offer, and apply doesn't" with scenarios {
  with_example(() => {
    write_file("roster", example_with(offers: extra_offers))
    all_three = stale_warnings.join("")
    expect run_command("check squad roster")
      == CommandResult { stdout: all_is_well, stderr: all_three }
    expect run_command("list squad roster")
      == CommandResult { stdout: "{drivers_swap}{circle}", stderr: all_three }

    ran = run_command(apply_swap)
    expect ran.exit_code == 0 and ran.stderr == ""

    last_two = stale_warnings[1..].join("")
    expect run_command("check squad roster")
      == CommandResult { stdout: all_is_well, stderr: last_two }
    expect run_command("list squad roster") == CommandResult { stdout: circle, stderr: last_two }
  })
}

test "plan warns of a stale offer, and doesn't name or count it" with scenarios {
  with_example(() => {
    write_file("roster", example_with(offers: extra_offers[..2]))
    expect run_command("plan squad roster") == CommandResult {
      stdout: "{drivers_swap}{circle}# Fay keeps mon-day\n# Dee keeps mon-day\n# Offers served: 5 of 7\n",
      stderr: stale_warnings[0],
    }
  })
}

test "an offer counts again if its volunteer is put back on the shift by hand" with scenarios {
  with_example(() => {
    write_file(
      "roster",
      example_with(offers: extra_offers).replace(`["Dee", "Fay"]`, `["Gus", "Fay"]`),
    )
    expect run_command("check squad roster").stderr
      == "swaps: warning: Dee offers fri-night but isn't on it\n" + stale_warnings[1..].join("")
    expect run_command("apply squad roster Gus fri-night Dee mon-day").exit_code == 0
  })
}
