// Files and command lines that can't be used.
import server/scenarios { read_file, run_command, write_file }
import ../main { apply_swap, unusable, what_a_trade_is, with_example }
import ../swaps/samples { example_roster, example_squad }

test "bad input exits with 2" with scenarios {
  with_example(() => {
    expect run_command("list squad x") == unusable("x: no such file or folder")
    expect run_command("list squad roster --max-people 1").exit_code == 2
    expect run_command("list squad roster --top 0").exit_code == 2
    write_file("roster", example_roster.replace("Eli", "Zed"))
    expect run_command("list squad roster")
      == unusable("roster: shift wed-day: Zed isn't in the squad")
  })
}

test "apply leaves a file that it can't understand as it was" with scenarios {
  with_example(() => {
    mistaken = example_roster.replace("Eli", "Zed")
    write_file("roster", mistaken)
    expect run_command(apply_swap) == unusable("roster: shift wed-day: Zed isn't in the squad")
    expect read_file("roster") == mistaken

    latin1 = example_roster.bytes.replace("Eli", [0xc9, 'l', 'i'])
    write_file("roster", latin1)
    expect run_command(apply_swap) == unusable("roster: it isn't UTF-8 text")
    expect scenarios.read_file_bytes("roster") == latin1

    write_file("roster", example_roster)
    write_file("squad", example_squad.replace("11h", "-1h"))
    expect run_command(apply_swap) == unusable("squad: min_rest can't be negative")
    expect read_file("roster") == example_roster
  })
}

test "when several things are wrong, the first to be needed is named" with scenarios {
  with_example(() => {
    expect run_command("apply-plan no-squad roster no-plan")
      == unusable("no-plan: no such file or folder")

    write_file("plan", "Ann mon-day Bob")
    expect run_command("apply-plan no-squad roster plan")
      == unusable("no-squad: no such file or folder")
    expect run_command("apply-plan squad no-roster plan")
      == unusable("plan: line 1: {what_a_trade_is}")

    expect run_command("apply no-squad roster Ann") == unusable("no-squad: no such file or folder")
    expect run_command("apply squad no-roster Ann") == unusable(what_a_trade_is)
    expect read_file("roster") == example_roster
  })
}
