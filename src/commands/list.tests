// What `list` shows.
import server/scenarios { CommandResult, run_command, write_file }
import ../main { circle, drivers_swap, with_example }

test "list shows the best trades, and says if there are more" with scenarios {
  with_example(() => {
    for options in ["", "--top 2", "--top 1 --all"] {
      expect run_command("list squad roster {options}")
        == CommandResult { stdout: "{drivers_swap}{circle}" }
    }

    expect run_command("list squad roster --max-people 2").stdout == drivers_swap
    expect run_command("list squad roster --top 1").stdout
      == "{drivers_swap}There are more trades. Use --top or --all to see them.\n"
  })
}

test "list says when there's no trade" with scenarios {
  with_example(() => {
    write_file("roster", `{"shifts": []}`)
    expect run_command("list squad roster")
      == CommandResult { stdout: "No trade of up to 4 people is possible.\n" }
  })
}
